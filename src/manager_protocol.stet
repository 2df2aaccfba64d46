// Reads the herd manager's requests.
import time
import ./grammar
import ./names { Name, Tag }
import ./request_line
import ./treatments { Treatment }

pub type Command =
  | register(Tag)
  | remove(Tag)
  | treat(Tag, Treatment)
  | emptied(Moment)
  | load(number: Int?)  // With no number, it's the open load.

// What's wrong with a request. The manager gets "ERR" and the word.
pub table RequestError | word: Str {
  garbled              | "garbled"
  bad_tag              | "bad-tag"
  bad_drug             | "bad-drug"
  bad_time             | "bad-time"
  bad_period           | "bad-period"
  unknown_cow          | "unknown-cow"
  unknown_load         | "unknown-load"
}

// Returns the token, or none if this isn't a LOGIN line.
pub fn parse_login(line: [u8]) -> Text? {
  ["LOGIN", token] = (try request_line.words(line)) else return none
  token
}

pub fn parse(line: [u8]) -> Command fails RequestError {
  // Every valid request is accepted, and no other.
  claim succeeds == grammar.is_command(line)

  // The cow, the drug, the times, the period and the load are the ones that the manager typed.
  claim if succeeds {
    match result {
      :register(tag) => grammar.registers(line, tag)
      :remove(tag) => grammar.removes(line, tag)
      :treat(tag, treatment) => grammar.reports(line, tag, treatment)
      :emptied(at) => grammar.emptying_micros(line) == at.micros()
      :load(none) => grammar.asks_for_open_load(line)
      :load(some(number)) => grammar.load_asked_for(line) == number
    }
  }

  words = request_line.words(line) else fail RequestError.garbled
  match words {
    ["REGISTER", tag] => :register(parse_tag(tag))
    ["REMOVE", tag] => :remove(parse_tag(tag))
    ["TREAT", tag, drug, last_dose, period] =>
      :treat(parse_tag(tag), parse_treatment(drug, last_dose, period, first_word: last_dose))
    ["TREAT", tag, drug, last_dose, period, "from", first_dose] =>
      :treat(parse_tag(tag), parse_treatment(drug, last_dose, period, first_word: first_dose))
    ["EMPTIED", at] => :emptied(time.parse(at) else fail RequestError.bad_time)
    ["LOAD"] => :load(none)
    ["LOAD", number] => :load(parse_number(number) else fail RequestError.unknown_load)
    else => fail RequestError.garbled
  }
}

// Returns the tag if the line's first two words are TREAT and a tag. This is for a line that was
// refused, so the case doesn't matter, and any byte that can't be in a tag separates words.
pub fn treated_tag(line: [u8]) -> Tag? {
  spaced: List<u8> = line.map(c => if c.is_letter() or c.is_digit() or c == '-' { c } else { ' ' })
  [command, tag, ..] = (try request_line.words(spaced)) else return none
  if command.equals_no_case_ascii("TREAT") { names.parse_tag(tag) } else { none }
}

fn parse_tag(word: Str) -> Tag fails RequestError {
  names.parse_tag(word) else fail RequestError.bad_tag
}

fn parse_treatment(drug_word: Str, last_word: Str, period_word: Str, first_word: Str) -> Treatment
    fails RequestError {
  drug = Name.of(drug_word) else fail RequestError.bad_drug
  last_dose = time.parse(last_word) else fail RequestError.bad_time
  withdrawal = parse_period(period_word) else fail RequestError.bad_period
  if not treatments.is_valid_period(last_dose, withdrawal) { fail RequestError.bad_period }
  first_dose = time.parse(first_word) else fail RequestError.bad_time
  if first_dose > last_dose { fail RequestError.bad_time }
  Treatment { drug, last_dose, withdrawal, course: last_dose - first_dose }
}

// The unit is required, since a label's 4 days mustn't be taken for 4 hours.
fn parse_period(word: Str) -> Duration? {
  if word.strip_suffix("h") is some(hours) { return parse_count_of(hours, 1h) }
  parse_count_of(try word.strip_suffix("d"), 24h)
}

fn parse_count_of(digits: Str, unit: Duration) -> Duration? {
  count = try parse_number(digits)
  Duration.checked_from_micros(try count.checked_mul(unit.micros()))
}

fn parse_number(digits: Str) -> Int? { Int.of(try digits.parse_digits(10)) }
