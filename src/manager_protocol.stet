// Reads the herd manager's requests.
import ./names { Tag }

pub type Command = register(Tag)

// Why a request was refused. The manager gets "ERR" and the word.
pub table Refusal | word: Str {
  garbled         | "garbled"
  bad_tag         | "bad-tag"
}

pub fn parse(line: [u8]) -> Command fails Refusal {
  text = line.utf8() else fail Refusal.garbled
  match text.words().list() {
    ["REGISTER", tag] => :register(parse_tag(tag))
    else => fail Refusal.garbled
  }
}

fn parse_tag(word: Str) -> Tag fails Refusal { names.parse_tag(word) else fail Refusal.bad_tag }

expect parse("REGISTER uk12") == :register("UK12")
expect parse("REGISTER 12?") fails :bad_tag
expect parse(each("", "REGISTER", "REGISTER 1 2", "register 12")) fails :garbled
