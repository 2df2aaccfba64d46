// The names that clients send. Each is checked once, where it's read from a request or the disk.
import ./grammar

const max_tag_size = 32
const max_name_size = 64

// A cow's ear tag. It's kept in upper case, so that one cow can't be registered twice under two
// spellings, with her treatments under only one of them.
pub type Tag = Text where is_tag(it)

fn is_tag(text: Str) -> Bool {
  1 <= text.size <= max_tag_size and text.bytes.all(c => c is 'A'..='Z' | '0'..='9' | '-')
}

pub fn parse_tag(word: Str) -> Tag? {
  claim (result is not none) == grammar.is_tag(word)
  claim if result is some(tag) { grammar.spells(word, tag) }

  Tag.of(word.upper_ascii())
}

// The name of a drug or a stall. It's only for people to read, and has nothing that could break a
// line.
pub type Name = Text where is_name(it)

fn is_name(text: Str) -> Bool {
  1 <= text.size <= max_name_size and text.bytes.all(c => c is '!'..='~')
}

expect Name.of("pen/strep-20%") is not none
expect Name.of(each("", "a b", "a\n", "x".repeat(65))) is none

expect parse_tag("uk-0123") == "UK-0123"
expect parse_tag("7".repeat(32)) is not none
expect parse_tag(each("", "?", "1 2", "12\r", "é", "7".repeat(33))) is none
