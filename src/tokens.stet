// Splits what people write into words, numbers and punctuation.
import unicode

// `split` makes the first four. The rest depend on what's around them, and come from
// `layout.split`.
pub type Kind =
  | word
  | number
  | mark
  | literal         // text between backticks, which is never read as a citation
  | blank_line      // between two paragraphs
  | bullet          // or the number of a line, in an aside's list
  | number_in_name  // as in "to 2 Kings", which doesn't carry on the citation before it

// What separates a token from the one before it.
pub type Gap = touching | space | line_break

// `start` and `end` are byte offsets. A word's `key` has no capitals, accents or apostrophes.
pub data Token { kind: Kind, key: Text, gap: Gap, start: Size, end: Size, first_char: Char }

pub fn Token.is_one_of(self, keys: [Str]) -> Bool { keys.any(key => key == @key) }

pub fn split(text: Str) -> List<Token> {
  var tokens = List<Token>(), gap = Gap.line_break, at: Size = 0
  while text.decode_char(at) is some((first_char, size)) {
    if unicode.is_default_ignorable(first_char) {
      at += size  // such as the direction marks that surround Hebrew
    } else if unicode.trim(text[at..at + size]).is_empty() {
      gap = if first_char == '\n' or gap is :line_break { :line_break } else { :space }
      at += size
    } else {
      (kind, written) = first_token(text[at..], first_char)
      key = if kind is :word { word_key(written) } else { copy written }
      tokens.push(Token { kind, key, gap, start: at, end: at + written.size, first_char })
      gap = :touching
      at += written.size
    }
  }

  tokens
}

fn first_token(rest: Str, first_char: Char) -> (Kind, Str) {
  if first_char.is_digit() {
    return (:number, unicode.split_prefix_where(rest, c => c.is_digit()).0)
  }

  if unicode.is_letter(first_char) { return (:word, first_word(rest, first_char is 'א'..='ת')) }
  if first_char == '`' and rest[1..].find('`') is some(size) and not rest[1..size + 1].has('\n') {
    return (:literal, rest[..size + 2])
  }

  (:mark, rest[..first_char.utf8_size()])
}

const geresh = '\u{05f3}'  // It ends a Hebrew abbreviation.

// An apostrophe belongs to a word if a letter follows it, as in Sh'mot, or if it's typed for a
// geresh.
fn first_word(rest: Str, is_hebrew: Bool) -> Str {
  var end = 0
  for (at, c) in unicode.char_indices(rest) {
    if unicode.is_letter(c) or is_accent(c) or c == geresh or (is_hebrew and c is '\'' | '’') {
      end = at + c.utf8_size()
    } else if at > end or not is_apostrophe(c) {
      break
    }
  }

  rest[..end]
}

// People type all of these for an alef, an ayin or the gershayim of an acronym.
fn is_apostrophe(c: Char) -> Bool {
  c is '\'' | '’' | '‘' | '`' | '"' | '”' | '\u{05f4}' | '\u{05f3}' | 'ʼ' | 'ʾ' | 'ʿ'
}

// This includes Hebrew's vowel points.
fn is_accent(c: Char) -> Bool { unicode.category(c).label == "Mn" }

fn word_key(word: Str) -> Text {
  var key = ""
  for c in unicode.nfd(word).chars {
    if not is_accent(c) and not is_apostrophe(c) { key.push_char(unicode.fold_char(c)) }
  }

  key
}
