// Finds the names of works among a text's tokens, and tells one that's cited from one in prose.
import unicode
import ./library { Library, Work }
import ./names { Name }
import ./numbers { chapter_words, Point }
import ./tokens { Token }

// A name in the text, which may mean any of `works`. `says_chapter` is whether a chapter word
// follows it, and `has_period` is whether a period comes before any such word.
pub data Mention {
  name: Name,
  works: List<(Text, Work)>,
  next: Size,
  says_chapter: Bool,
  has_period: Bool,
  commentator: Text? = none,
}

fn Mention.is_full_name(self) -> Bool {
  @works.any(((_, work)) => Name.read(work.name) == some(@name))
}

// A period after any other name may only say that it's short.
fn Mention.ends_sentence(self) -> Bool { @has_period and @is_full_name() }

// Whether it's written as the rabbi gave it, and isn't cut down.
fn Mention.is_listed_name(self) -> Bool { @works.any(((_, work)) => work.names().has(@name)) }

// Whether it can only mean a commentary that's cited by a book's verses.
pub fn Mention.is_commentator(self) -> Bool { @works.all(((_, work)) => work.chapters is none) }

// Returns the name that begins here and is followed by a number. It may be a book's name that comes
// after a commentator's, as in "Rashi on Gen 1:1".
pub fn cited_at(tables: Library, all: [Token], start: Size) -> Mention? {
  claim result is not some(mention) or tables.has_works(mention.works)

  if not may_begin_name(tables, all, start) { return none }
  direct = longest_at(tables, all, start, before_number: true)
  if direct is some(mention) and not mention.is_commentator() { return direct }
  book_after_commentator(tables, all, start) else direct
}

// If the commentator's name fits several, the mention's `works` are those.
fn book_after_commentator(tables: Library, all: [Token], start: Size) -> Mention? {
  if not tables.may_open_a_commentator(all[start].key) { return none }
  first = try longest_at(tables, all, start, before_number: false)
  if not first.is_commentator() or first.ends_sentence() { return none }
  has_preposition = (try all.get(first.next)).is_one_of(["on", "to", "al", "על"])
  if not has_preposition and all[first.next - 1].key == "." { return none }

  // The ram of "a ram (Gen 22:13)" isn't short for Ramban.
  may_be_short = has_preposition and not unicode.is_lower(all[start].first_char)
  if not may_be_short and not first.is_listed_name() { return none }

  book_at = if has_preposition { first.next + 1 } else { first.next }
  if not may_begin_name(tables, all, book_at) { return none }
  book = try longest_at(tables, all, book_at, before_number: true)
  if book.works.any(((_, work)) => work.is_commentary) { return none }
  [(commentator, _)] = first.works else return Mention { ..book, works: first.works }
  Mention { ..book, commentator }
}

// Whether a work's name begins here, with or without numbers after it.
pub fn begins_name(tables: Library, all: [Token], start: Size) -> Bool {
  may_begin_name(tables, all, start)
    and longest_at(tables, all, start, before_number: false) is not none
}

// `longest_at` is slow, so ask this first.
fn may_begin_name(tables: Library, all: [Token], start: Size) -> Bool {
  all.get(start) is some(token) and tables.may_open_a_name(token.key)
}

// Returns the longest name that begins here. If it's a work of one chapter, its number may have a
// verse word before it.
fn longest_at(tables: Library, all: [Token], start: Size, before_number: Bool) -> Mention? {
  claim result is not some(mention) or tables.has_works(mention.works)

  for next in reverse start + 1..min(start + names.max_tokens, all.size) + 1 {
    lacks_number = before_number and not has_own_number(all, next)
    if lacks_number and numbers.verse_at(all, next) is none { continue }

    // What looks like a lead-in may be the end of the name, as in "2 Ch".
    for end in start + without_lead_in(all[start..next]).size..=next {
      name = Name.of(all[start..end]) else continue
      works = tables.works_called(name)
      if works.any(((_, work)) => not lacks_number or work.chapters?.size == 1) {
        lead_in = all[end..next]
        word_at = lead_in.find_where(token => token.is_one_of(chapter_words))
        has_period = lead_in[..word_at else lead_in.size].any(token => token.key == ".")
        return Mention { name, works, next, says_chapter: word_at is not none, has_period }
      }
    }
  }

  none
}

// Whether a name that ends here is followed by its number. After a comma, that may also begin
// another name, as it may after a space. But "To 2 Kings" doesn't cite Tobit, even if "To" is short
// for it.
fn has_own_number(all: [Token], at: Size) -> Bool {
  kind = (all.get(at) else return false).kind
  kind is :number or (kind is :number_in_name and not all[at - 1].is_one_of(["to", "through"]))
}

// Reads the numbers that follow a name. "Obadiah, v. 15" is Obadiah 1:15.
pub fn Mention.point(self, all: [Token]) -> Point? {
  if numbers.verse_at(all, @next) is some(point) {
    return if point.minor is none { Point { ..point, major: 1, minor: point.major } } else { point }
  }

  Point { ..try numbers.chapter_at(all, @next), says_chapter: @says_chapter }
}

// Where the name that begins at `start` ends, without what leads in to its numbers.
pub fn Mention.name_end(self, all: [Token], start: Size) -> Size {
  start + without_lead_in(all[start..@next]).size
}

// Drops what may stand between a name and its numbers, as in "Genesis (1:1)" or "Genesis ch. 1".
// Italics are gone by now, but a star or an underscore that stands alone is still a token, and
// "Genesis * 3:1" is a citation.
fn without_lead_in(parts: [Token]) -> [Token] {
  last = parts.find_last_where(token => {
    not token.is_one_of([".", ",", "*", "_", "(", "["]) and not token.is_one_of(chapter_words)
  })

  if last is some(at) { parts[..at + 1] } else { parts }
}

// Tells "Am 2" from "I am 2", "Genesis 3" from "…in Genesis. 3 people agreed", and "Obad. verse 3"
// from "…in Obadiah. Verse 3 of the psalm".
pub fn Mention.is_citation(self, all: [Token], start: Size, point: Point) -> Bool {
  is_in_words = @says_chapter or all[@next].kind is :word
  if is_in_words and @ends_sentence() { return false }

  first_word = all[start..].first_where(token => token.kind is :word) else return false
  is_lower_case = unicode.is_lower(first_word.first_char)
  if point.minor is not none { return not (is_lower_case and point.ending is :time) }

  if @says_chapter { return true }

  last = all[@next - 1]
  is_detached =
    all[@next].gap is :line_break or (last.kind is :mark and (@is_full_name() or last.key != "."))
  not is_lower_case and not is_detached and point.ending is not :time | :ordinal
}

// These often begin a sentence, as in "In 12:10 he leaves".
const ordinary_words: [Str; 28] = [
  "after", "also", "and", "at", "before", "but", "by", "cf", "chapter", "compare", "for", "from",
  "in", "like", "now", "of", "on", "see", "since", "so", "then", "to", "unlike", "until", "verse",
  "verses", "with", "yet",
]

// Any other capitalized word before a chapter and verse is likely to be a misspelled book. If it
// were passed over, the note would silently be missing from that book's pages. Returns where its
// numbers end.
pub fn unknown_name_at(all: [Token], start: Size) -> Size? {
  word = all[start]
  if word.kind is not :word or not unicode.is_upper(word.first_char) { return none }
  at = if all.get(start + 1)?.key == "." { start + 2 } else { start + 1 }
  point = try numbers.point_at(all, at)
  has_colon = point.minor is not none and all[at + 1].key == ":" and all[at + 2].gap is :touching
  if not has_colon or point.ending is :time or all[at].gap is :line_break { return none }
  if word.is_one_of(ordinary_words) { return none }

  point.next
}
