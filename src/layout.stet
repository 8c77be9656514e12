// Splits a text into tokens as a person would read it, and not as it's typed.
import unicode
import ./emphasis
import ./tokens { Token }

// The tokens are those of the text without its italics and bold, so nothing that reads them can
// tell that it had any. Their offsets are still in the text as it's written.
pub fn split(text: Str) -> List<Token> {
  hidden = emphasis.offsets(text)
  var plain = "", origins = List<Size>()
  for (at, c) in unicode.char_indices(text) {
    if hidden.has(at) { continue }
    plain.push_char(c)
    for offset in at..at + c.utf8_size() { origins.push(offset) }
  }

  tokens.split(plain).map(token => {
    Token { ..token, start: origins[token.start], end: origins[token.end - 1] + 1 }
  })
}
