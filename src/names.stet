// How the name of a book or a commentary is recognized, in full or abbreviated.
import ./tokens { Token }

const max_words = 8
pub const max_tokens = 2 * max_words  // Each word may have a mark after it.

// The fewest letters that a word can be cut down to, unless the rabbi lists the abbreviation.
const stem_size = 3

const inner_marks: [Str; 6] = [".", ",", "-", "‐", "‑", "\u{05be}"]  // The last is Hebrew's maqaf.

// A name's words and numbers, without its case, accents and punctuation.
pub data Name { words: List<Text> }

// Returns none unless the tokens have the shape of a name: a few words and numbers, where a word
// may be followed by a period, a comma or a hyphen.
pub fn Name.of(parts: [Token]) -> Name? {
  var words = List<Text>()
  for at, token in parts {
    if token.kind is :word | :number | :number_in_name {
      words.push(token.key)
    } else if at == 0 or parts[at - 1].kind is not :word or not token.is_one_of(inner_marks) {
      return none
    }
  }

  if words.size > max_words or not parts.any(token => token.kind is :word) { return none }
  words[0] = without_roman_numeral(words[0])
  Name { words }
}

fn without_roman_numeral(word: Str) -> Text {
  match word {
    "i" => "1"
    "ii" => "2"
    else => word
  }
}

// This is the same for a name's first word as for that of anything that it abbreviates.
pub fn opening(first_word: Str) -> Text { word_stem(without_roman_numeral(first_word)) }

pub fn Name.read(text: Str) -> Name? { Name.of(tokens.split(text)) }

pub fn Name.key(self) -> Text { @words.join(" ") }

// A name has the same stem as everything that it abbreviates.
pub fn Name.stem(self) -> Text { @words.map(word => word_stem(word)).join(" ") }

fn word_stem(word: Str) -> Text {
  var stem = ""
  for c in word.char_list().first_items(stem_size) { stem.push_char(c) }
  stem
}

// As Gen. Rab. does Genesis Rabbah.
pub fn Name.abbreviates(self, full: Name) -> Bool {
  if @words.size != full.words.size { return false }
  for at, word in @words {
    if not full.words[at].starts_with(word) { return false }
  }

  @stem() == full.stem()
}
