// What the lines of the protocol mean, as the claims see them. This is written from README.md, and
// calls none of the parsers' code, so that a slip there can't change what's claimed.

// Returns a line's words, or none of them if it has a control character other than a tab.
pub spec fn words(line: [u8]) -> List<List<u8>> {
  if every c in line { c == '\t' or 32 <= c <= 126 or c >= 128 } { line.word_list() } else { [] }
}

pub spec fn is_tag(word: [u8]) -> Bool {
  1 <= word.size <= 32 and every c in word { c is 'a'..='z' | 'A'..='Z' | '0'..='9' | '-' }
}

// The word is this tag, apart from the case of its letters.
pub spec fn spells(word: [u8], tag: [u8]) -> Bool {
  word.size == tag.size and every i, c in word {
    tag[i] == if c is 'a'..='z' { c - 32 } else { c }
  }
}

pub spec fn is_name(word: [u8]) -> Bool {
  1 <= word.size <= 64 and every c in word { 33 <= c <= 126 }
}

// ## A stall's lines

pub spec fn is_hello(line: [u8]) -> Bool {
  words(line) is [command, stall] and command == "HELLO" and is_name(stall)
}

pub spec fn is_ping(line: [u8]) -> Bool { words(line) is [command] and command == "PING" }

pub spec fn is_question(line: [u8]) -> Bool {
  words(line) is [command, word] and command == "MILK" and is_tag(word)
}

pub spec fn asks_about(line: [u8], tag: [u8]) -> Bool {
  is_question(line) and spells(words(line)[1], tag)
}

pub spec fn is_garbled(line: [u8]) -> Bool {
  not (is_hello(line) or is_ping(line) or is_question(line))
}
