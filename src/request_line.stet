// Splits a request from a stall or the manager into its words.
import ./grammar

// Only spaces and tabs separate words. Any other control character is noise on the line, so this
// returns none for it, as it does for bytes that aren't text.
pub fn words(line: [u8]) -> List<Str>? {
  claim if result is some(found) {
    found.size == grammar.words(line).size
      and every i, word in found { word == grammar.words(line)[i] }
  }

  claim if result is none { grammar.words(line).size == 0 or not is_utf8(line) }

  if line.any(c => c != '\t' and (c < ' ' or c == 0x7f)) { return none }
  (try line.utf8()).words().list()
}

test "words are separated by any run of spaces and tabs" {
  expect words(each("a b", "a\tb", " \ta  b\t ")) is some(["a", "b"])
}

test "no other control character is allowed anywhere in a line" {
  for code in 0..=0x7f {
    if code == '\t' or ' ' <= code <= '~' { continue }
    noise = Char(u8(code))
    for line in ["{noise}a b", "a{noise}b", "a b{noise}"] { expect words(line) is none }
  }
}
