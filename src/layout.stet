// Splits a text into tokens as a person would read it, and not as it's typed.
import unicode
import ./asides
import ./emphasis
import ./tokens { Token }

// A blank line gets a token of its own. Nothing in one paragraph is then next to anything in
// another, so no form of citation can run from one to the other.
pub fn split(text: Str) -> List<Token> {
  var all = List<Token>()
  for token in take without_emphasis(text) {
    (start, end) = (all.last()?.end else token.start, token.start)
    if text[start..end].count("\n") > 1 {
      all.push(Token { kind: :blank_line, key: "", gap: :line_break, start, end, first_char: '\n' })
    }

    all.push(token)
  }

  asides.mark_bullets(edit all)
  all
}

// The tokens are those of the text without its italics and bold, so nothing that reads them can
// tell that it had any. Their offsets are still in the text as it's written.
fn without_emphasis(text: Str) -> List<Token> {
  hidden = emphasis.offsets(text)
  var plain = "", origins = List<Size>()
  for (at, c) in unicode.char_indices(text) {
    if hidden.has(at) { continue }
    plain.push_char(c)
    for offset in at..at + c.utf8_size() { origins.push(offset) }
  }

  tokens.split(plain).map(token => {
    Token { ..token, start: origins[token.start], end: origins[token.end - 1] + 1 }
  })
}
