// Reads the numbers of a citation, such as 1:26 or 1:26ff, and works out the range that they mean.
import ./tokens { Token }
import ./verses { Place, Range }

// What's written just after the numbers. `following` is "ff", `time` is "am" or "pm", and `ordinal`
// is as in "2nd".
pub type Ending = plain | following | time | ordinal | garbled

// One end of a range as it's written: a number, or two with a colon or a period between them.
// `next` is the first token after it.
pub data Point { major: Int, minor: Int?, ending: Ending, next: Size }

pub fn point_at(all: [Token], at: Int) -> Point? {
  first = try all.get(at)
  if first.kind is not :number { return none }

  has_minor = is_divider(all, at + 1, allows_space: true)
  end = if has_minor { at + 3 } else { at + 1 }
  major = first.key.to_int() else return garbled_point(end)
  minor: Int? = if has_minor {
    all[at + 2].key.to_int() else return garbled_point(end)
  } else {
    none
  }

  (ending, size) = ending_at(all, end)
  Point { major, minor, ending, next: end + size }
}

fn garbled_point(next: Size) -> Point { Point { major: 0, minor: none, ending: :garbled, next } }

// Whether this token stands between two numbers, as the colon does in 1:26.
fn is_divider(all: [Token], at: Int, allows_space: Bool) -> Bool {
  mark = all.get(at) else return false
  after = all.get(at + 1) else return false
  if mark.gap is not :touching or after.kind is not :number { return false }
  match after.gap {
    :touching => mark.is_one_of([":", "."])
    :space => allows_space and mark.key == ":"
    :line_break => false
  }
}

// Also returns how many tokens the ending takes.
fn ending_at(all: [Token], at: Int) -> (Ending, Size) {
  if is_divider(all, at, allows_space: false) { return (:garbled, 2) }
  token = all.get(at) else return (:plain, 0)
  if token.kind is not :word or token.gap is :line_break { return (:plain, 0) }
  if token.key == "ff" { return (:following, 1) }
  if token.is_one_of(["am", "pm"]) { return (:time, 0) }
  if token.is_one_of(["a", "p"]) and all.get(at + 1)?.key == "." and all.get(at + 2)?.key == "m" {
    return (:time, 0)
  }

  if token.gap is :space { return (:plain, 0) }
  if token.is_one_of(["st", "nd", "rd", "th"]) { return (:ordinal, 1) }

  // Half a verse, as in 2:4a, counts as the whole of it.
  (if token.is_one_of(["a", "b", "c"]) { :plain } else { :garbled }, 1)
}

// Returns the range from `from` to `to`, or none if it can't be read. A lone number is a verse of
// `chapter` if there is one, and is otherwise a chapter.
pub fn range_of(from: Point, to: Point?, chapter: Int?) -> Range? {
  first = try from.place(chapter)
  final = to else from
  last = try final.place(if first.verse is none { none } else { first.chapter })
  if final.ending is not :following { return Range { first, last } }

  // "ff" runs to the end of the chapter.
  if to is not none or first.verse is none { return none }
  Range { first, last: Place { chapter: first.chapter, verse: none } }
}

fn Point.place(self, chapter: Int?) -> Place? {
  if @ending is :ordinal | :garbled { return none }
  if @minor is none and chapter is some(current) {
    return Place { chapter: current, verse: @major }
  }

  Place { chapter: @major, verse: @minor }
}

// Whether this token may join the two ends of a range. A dash that begins a line is a bullet.
pub fn is_dash(token: Token) -> Bool {
  (token.is_one_of(["-", "‐", "‑", "‒", "–", "−", "\u{05be}"]) and token.gap is not :line_break)
}
