// Reads the numbers of a citation, such as 1:26ff or "1, verse 26", and works out the range that
// they mean.
part number_forms

import ./tokens { Token }
import ./verses { Place, Range }

// What's written just after the numbers. `following` is "ff", `time` is "am" or "pm", and `ordinal`
// is as in "2nd".
pub type Ending = plain | following | time | ordinal | garbled

// One end of a range as it's written: a number, or two with a colon, a period or a verse word
// between them. `next` is the first token after it. `says_chapter` is whether it comes after a
// chapter word, which keeps a lone number from being taken for a verse. `in_words` is whether its
// citation has had "verse" or "v" for a colon.
pub data Point {
  major: Int,
  minor: Int?,
  ending: Ending,
  next: Size,
  says_chapter: Bool = false,
  in_words: Bool = false,
}

pub const chapter_words: [Str; 4] = ["chapter", "chapters", "chap", "ch"]
const verse_words: [Str; 4] = ["verse", "verses", "v", "vv"]
const short_words: [Str; 4] = ["chap", "ch", "v", "vv"]  // A period may follow these.

// If one of the words is here, and then a number, returns where the number is.
fn number_after(all: [Token], at: Int, words: [Str]) -> Int? {
  word = try all.get(at)
  if not word.is_one_of(words) { return none }
  has_period = word.is_one_of(short_words) and all.get(at + 1)?.key == "."
  next = if has_period { at + 2 } else { at + 1 }
  if all.get(next)?.kind is some(:number) { next } else { none }
}

// Reads "26" or "1:26", and no words.
pub fn point_at(all: [Token], at: Int) -> Point? {
  read_point(all, at, if is_divider(all, at + 1, allows_space: true) { at + 2 } else { none })
}

// Reads "verse 26".
pub fn verse_at(all: [Token], at: Int) -> Point? {
  point_at(all, try number_after(all, at, verse_words))
}

// Reads from a number that may be a chapter's, so that "1, verse 26" is 1:26.
pub fn chapter_at(all: [Token], at: Int) -> Point? {
  word_at = if all.get(at + 1)?.key == "," { at + 2 } else { at + 1 }
  minor_at = number_after(all, word_at, verse_words) else return point_at(all, at)
  Point { ..try read_point(all, at, minor_at), in_words: all[word_at].is_one_of(["verse", "v"]) }
}

// Reads a number that carries on a range or a list, from `verse` if that had reached one. In
// "1:1-5, verse 3 above all" the 5 is a later verse, and the rest is prose. The 2 of
// "1:26-2, verse 3" or "1v1-2v3" can't be one, so it's a chapter. So is the 6 of
// "1, verse 1 to 6, verse 8", whose author writes a colon in that way.
pub fn continuation_at(all: [Token], at: Int, verse: Int?, in_words: Bool) -> Point? {
  if all.get(at)?.kind is some(:number_in_name) { return none }
  if in_words and all.get(at + 1)?.gap is not some(:line_break) { return chapter_at(all, at) }

  point = try point_at(all, at)
  is_later_verse =
    verse is some(previous) and point.major > previous and point.ending is not :garbled
  if is_later_verse { point } else { chapter_at(all, at) }
}

// Reads the far end of a range. `verse` is the one that its near end names, if any.
pub fn far_end_at(all: [Token], at: Int, verse: Int?, in_words: Bool) -> Point? {
  if number_after(all, at, chapter_words) is some(number_at) {
    return Point { ..try chapter_at(all, number_at), says_chapter: true }
  }

  if verse is not none and verse_at(all, at) is some(point) { return point }
  continuation_at(all, at, verse, in_words)
}

// A number that begins a name gets here only as another name's own, by `Mention.point`.
fn read_point(all: [Token], at: Int, minor_at: Int?) -> Point? {
  first = try all.get(at)
  if first.kind is not :number | :number_in_name { return none }

  end = (minor_at else at) + 1
  major = first.key.to_int() else return garbled_point(end)
  minor: Int? = if minor_at is some(second) {
    all[second].key.to_int() else return garbled_point(end)
  } else {
    none
  }

  (ending, size) = ending_at(all, end)
  Point { major, minor, ending, next: end + size }
}

fn garbled_point(next: Size) -> Point { Point { major: 0, minor: none, ending: :garbled, next } }

// Whether this token stands between two numbers, as the colon does in 1:26.
fn is_divider(all: [Token], at: Int, allows_space: Bool) -> Bool {
  mark = all.get(at) else return false
  after = all.get(at + 1) else return false
  if mark.gap is not :touching or after.kind is not :number { return false }
  match after.gap {
    :touching => mark.is_one_of([":", "."])
    :space => allows_space and mark.key == ":"
    :line_break => false
  }
}

// Whether it's a period that a list goes on after, and so doesn't end a sentence.
fn is_inner_period(all: [Token], at: Int) -> Bool {
  after = all.get(at + 1) else return false
  all.get(at)?.key == "." and after.is_one_of([",", ";", "&", "and"]) and after.first_char != 'A'
}

// Also returns how many tokens the ending takes.
fn ending_at(all: [Token], at: Int) -> (Ending, Size) {
  if is_divider(all, at, allows_space: false) { return (:garbled, 2) }
  token = all.get(at) else return (:plain, 0)
  if token.kind is not :word or token.gap is :line_break { return (:plain, 0) }
  if token.key == "ff" {
    return (:following, if is_inner_period(all, at + 1) { 2 } else { 1 })
  }

  if token.is_one_of(["am", "pm"]) { return (:time, 0) }
  if token.is_one_of(["a", "p"]) and all.get(at + 1)?.key == "." and all.get(at + 2)?.key == "m" {
    return (:time, 0)
  }

  if token.gap is :space { return (:plain, 0) }
  if token.is_one_of(["st", "nd", "rd", "th"]) { return (:ordinal, 1) }

  // Half a verse, as in 2:4a, counts as the whole of it.
  (if token.is_one_of(["a", "b", "c"]) { :plain } else { :garbled }, 1)
}

// Returns the range from `from` to `to`, or none if it can't be read. A lone number is a verse of
// `chapter` if there is one, and is otherwise a chapter.
pub fn range_of(from: Point, to: Point?, chapter: Int?) -> Range? {
  first = try from.place(chapter)
  final = to else from
  last = try final.place(if first.verse is none { none } else { first.chapter })

  // "ff" runs to the end of the chapter.
  if final.ending is :following {
    if to is not none or first.verse is none { return none }
    return Range { first, last: Place { chapter: first.chapter, verse: none } }
  }

  // "Obadiah chapter 1" begins at 1:1, since "Obadiah 1" would be the reference of a verse.
  if chapter is not none and first.verse is none {
    return Range { first: Place { ..first, verse: 1 }, last }
  }

  Range { first, last }
}

pub fn Point.place(self, chapter: Int?) -> Place? {
  if @ending is :ordinal | :garbled { return none }
  if @minor is none and not @says_chapter and chapter is some(current) {
    return Place { chapter: current, verse: @major }
  }

  Place { chapter: @major, verse: @minor }
}

// What the point means right after the name of a work that has this many chapters. It says so in
// full, so that the 3 of "Gen 1:1-Gen 3" isn't taken for a verse.
pub fn Point.after_name(self, chapter_count: Int) -> Point {
  if chapter_count == 1 and @minor is none and not @says_chapter {
    return Point { ..self, major: 1, minor: @major }
  }

  Point { ..self, says_chapter: true }
}

// What may stand between the two ends of a range. A long dash is "—" or "--", and with a space
// before it, it's a `pause`.
pub type Joiner = dash | long_dash | pause | to | through

// Also returns where the far end would begin. A dash that begins a line is a bullet.
pub fn joiner_at(all: [Token], at: Size) -> (Joiner, Size)? {
  token = try all.get(at)
  if token.key == "to" { return (:to, at + 1) }
  if token.key == "through" { return (:through, at + 1) }
  if token.gap is :line_break { return none }

  long: Joiner = if token.gap is :touching { :long_dash } else { :pause }
  if token.key == "—" { return (long, at + 1) }
  if token.key == "-"
      and all.get(at + 1) is some(second)
      and second.kind is :mark
      and second.key == "-"
      and second.gap is :touching {
    return (long, at + 2)
  }

  if token.is_one_of(["-", "‐", "‑", "‒", "–", "−", "\u{05be}"]) { (:dash, at + 1) } else { none }
}
