// Words the manager's replies about a load and about a treatment.
import time
import ./affected_loads { Affected }
import ./loads { Load }
import ./names { Tag }
import ./treatments { Treatment }
import ./verdict { Finding }

// The reply to a LOAD or an EMPTIED.
pub fn about_load(load: Load, finding: Finding) -> Text {
  state = if load.ended is some(emptying) { "emptied {time.format(emptying.at)}" } else { "open" }
  "OK load {load.number} {state} {finding_words(finding)}"
}

pub fn finding_words(finding: Finding) -> Text {
  match finding.verdict {
    :spoiled(tags) => "cows {finding.cows} spoiled {tags.join(" ")}"
    :suspect(tags) => "cows {finding.cows} suspect {tags.join(" ")}"
    :incomplete => "cows {finding.cows} incomplete"
    :clear => "cows {finding.cows} clear"
  }
}

pub fn about_treatment(tag: Tag, treatment: Treatment, now: Moment, affected: Affected) -> Text {
  // A period that has ended already may come from a mistyped date, so the reply points it out.
  tense = if now < treatment.ends() { "ends" } else { "ended" }
  "OK {tag} withdrawal-{tense} {time.format(treatment.ends())}{affected_words(affected)}"
}

// This is empty, or begins with a space.
pub fn affected_words(affected: Affected) -> Text {
  listed("spoils", affected.spoiled) + listed("suspects", affected.suspect)
}

fn listed(word: Str, loads: [Int]) -> Text {
  if loads.is_empty() { "" } else { " {word} {loads.map(number => "{number}").join(" ")}" }
}
