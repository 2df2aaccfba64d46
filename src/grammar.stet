// What the lines of the protocol mean, as the claims see them. This is written from README.md, and
// calls none of the parsers' code, so that a slip there can't change what's claimed.
import time
import ./treatments { Treatment }

// Returns a line's words, or none of them if it has a control character other than a tab.
pub spec fn words(line: [u8]) -> List<List<u8>> {
  if every c in line { c == '\t' or 32 <= c <= 126 or c >= 128 } { line.word_list() } else { [] }
}

pub spec fn is_tag(word: [u8]) -> Bool {
  1 <= word.size <= 32 and every c in word { c is 'a'..='z' | 'A'..='Z' | '0'..='9' | '-' }
}

// The word is this tag, apart from the case of its letters.
pub spec fn spells(word: [u8], tag: [u8]) -> Bool {
  word.size == tag.size and every i, c in word {
    tag[i] == if c is 'a'..='z' { c - 32 } else { c }
  }
}

pub spec fn is_name(word: [u8]) -> Bool {
  1 <= word.size <= 64 and every c in word { 33 <= c <= 126 }
}

// ## A stall's lines

pub spec fn is_hello(line: [u8]) -> Bool {
  words(line) is [command, stall] and command == "HELLO" and is_name(stall)
}

pub spec fn is_ping(line: [u8]) -> Bool { words(line) is [command] and command == "PING" }

pub spec fn is_question(line: [u8]) -> Bool {
  words(line) is [command, word] and command == "MILK" and is_tag(word)
}

pub spec fn asks_about(line: [u8], tag: [u8]) -> Bool {
  is_question(line) and spells(words(line)[1], tag)
}

pub spec fn is_garbled(line: [u8]) -> Bool {
  not (is_hello(line) or is_ping(line) or is_question(line))
}

// ## The manager's lines

// Returns the microseconds in a period such as 96h or 4d, or none if the word isn't one.
pub spec fn period_micros(word: [u8]) -> Int? {
  if word.size < 2 { return none }
  digits = word[..word.size - 1]
  if not every c in digits { '0' <= c <= '9' } { return none }
  match word[word.size - 1] {
    'h' => value_of_digits(digits, 10) * 3_600_000_000
    'd' => value_of_digits(digits, 10) * 86_400_000_000
    else => none
  }
}

// Returns an RFC 3339 time in microseconds since 1970, or none if the word isn't one.
pub spec fn time_micros(word: [u8]) -> Int? {
  if not time.is_valid_timestamp(word) { return none }
  (seconds, nanos, _) = try time.parsed_timestamp(word)
  seconds * 1_000_000 + nanos / 1000
}

pub spec fn is_registration(line: [u8]) -> Bool {
  words(line) is [command, word] and command == "REGISTER" and is_tag(word)
}

pub spec fn registers(line: [u8], tag: [u8]) -> Bool {
  is_registration(line) and spells(words(line)[1], tag)
}

pub spec fn is_removal(line: [u8]) -> Bool {
  words(line) is [command, word] and command == "REMOVE" and is_tag(word)
}

pub spec fn removes(line: [u8], tag: [u8]) -> Bool {
  is_removal(line) and spells(words(line)[1], tag)
}

// Returns the time of a TREAT's first dose, which is its last unless the line ends with another.
spec fn first_dose_micros(line: [u8]) -> Int? {
  match words(line) {
    [_, _, _, last_dose, _] => time_micros(last_dose)
    [_, _, _, _, _, keyword, first_dose] if keyword == "from" => time_micros(first_dose)
    else => none
  }
}

// The period has to end by 9999-12-31T23:59:59Z.
pub spec fn is_treatment(line: [u8]) -> Bool {
  is_utf8(line)
    and words(line) is [command, word, drug, last_dose, period, ..]
    and command == "TREAT"
    and is_tag(word)
    and is_name(drug)
    and time_micros(last_dose) is some(start)
    and period_micros(period) is some(length)
    and start + length <= 253_402_300_799_000_000
    and first_dose_micros(line) is some(first)
    and first <= start
}

// The line reports just this treatment, of the cow that has this tag.
pub spec fn reports(line: [u8], tag: [u8], treatment: Treatment) -> Bool {
  is_treatment(line)
    and words(line) is [_, word, drug, last_dose, period, ..]
    and spells(word, tag)
    and treatment.drug == drug
    and time_micros(last_dose) == treatment.last_dose.micros()
    and period_micros(period) == treatment.withdrawal.micros()
    and first_dose_micros(line) == treatment.last_dose.micros() - treatment.course.micros()
}

// Returns the time in an EMPTIED, or none if the line isn't one.
pub spec fn emptying_micros(line: [u8]) -> Int? {
  if is_utf8(line) and words(line) is [command, at] and command == "EMPTIED" {
    time_micros(at)
  } else {
    none
  }
}

pub spec fn asks_for_open_load(line: [u8]) -> Bool {
  words(line) is [command] and command == "LOAD"
}

// Returns the number in a `LOAD n`, or none if the line isn't one or no load could have the number.
pub spec fn load_asked_for(line: [u8]) -> Int? {
  [command, digits] = words(line) else return none
  if command != "LOAD" or digits.size == 0 { return none }
  if not every c in digits { '0' <= c <= '9' } { return none }
  number = value_of_digits(digits, 10)
  if number <= Int.max_value() { number } else { none }
}

pub spec fn is_command(line: [u8]) -> Bool {
  is_registration(line)
    or is_removal(line)
    or is_treatment(line)
    or emptying_micros(line) is not none
    or asks_for_open_load(line)
    or load_asked_for(line) is not none
}
