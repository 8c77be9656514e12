// Splits a text into tokens as a person would read it, and not as it's typed. The citation reader
// gets all of its tokens from here, and nothing changes them afterwards.
import unicode
import ./asides
import ./emphasis
import ./library { Library }
import ./mentions
import ./tokens { Token }

pub fn split(tables: Library, text: Str) -> List<Token> {
  var all = with_blank_lines(text, without_emphasis(text))
  mark_bullets(edit all)
  mark_numbers_in_names(tables, edit all)
  all
}

// The tokens are those of the text without its italics and bold, so nothing that reads them can
// tell that it had any. Their offsets are still in the text as it's written.
fn without_emphasis(text: Str) -> List<Token> {
  hidden = emphasis.offsets(text)
  var plain = "", origins = List<Size>()
  for (at, c) in unicode.char_indices(text) {
    if hidden.has(at) { continue }
    plain.push_char(c)
    for offset in at..at + c.utf8_size() { origins.push(offset) }
  }

  tokens.split(plain).map(token => {
    Token { ..token, start: origins[token.start], end: origins[token.end - 1] + 1 }
  })
}

// A blank line gets a token of its own. Nothing in one paragraph is then next to anything in
// another, so no form of citation can run from one to the other.
fn with_blank_lines(text: Str, take others: List<Token>) -> List<Token> {
  var all = List<Token>()
  for token in take others {
    (start, end) = (all.last()?.end else token.start, token.start)
    if text[start..end].count("\n") > 1 {
      all.push(Token { kind: :blank_line, key: "", gap: :line_break, start, end, first_char: '\n' })
    }

    all.push(token)
  }

  all
}

// Turns what begins each line of an aside's list into a `bullet`, which is no part of any citation.
fn mark_bullets(edit all: List<Token>) {
  var may_be_item = false
  for at in 0..all.size {
    if may_be_item and all[at].gap is :line_break and all[at].kind is not :blank_line {
      size = bullet_size(all[at..])
      for edit token in all[at..at + size] { token = Token { ..token, kind: :bullet, key: "" } }
      may_be_item = size > 0
    }

    if asides.may_open_list(all, at) { may_be_item = true }
  }
}

// How many tokens the line's bullet or number takes, or 0 if it has none. "2.3" is a verse.
fn bullet_size(line: [Token]) -> Size {
  if line[0].is_one_of(["-", "•", "*"]) { return 1 }
  [number, mark, ..] = line else return 0
  is_verse = line.get(2) is some(next) and next.kind is :number and next.gap is :touching
  is_numbered = number.kind is :number and mark.gap is :touching
  if is_numbered and (mark.key == ")" or (mark.key == "." and not is_verse)) { 2 } else { 0 }
}

// Marks each number that could carry on a citation, but begins a work's name, as the 2 of
// "Gen 1:1, 2 Kings" does. One after a dash is left alone, since "1 Sam 3:1-2 Samuel is a boy" ends
// at verse 2.
fn mark_numbers_in_names(tables: Library, edit all: List<Token>) {
  for at in 1..all.size - 1 {
    // A name has a word in it, and no mark after a number. That saves looking most numbers up.
    if all[at].kind is not :number or all[at + 1].kind is not :word | :number { continue }
    carries_on = all[at - 1].is_one_of([",", ";", "and", "&", "to", "through"])
      or (all[at - 1].key == ":" and all[at].gap is :space)
    if carries_on and mentions.begins_name(tables, all, at) { all[at].kind = :number_in_name }
  }
}
