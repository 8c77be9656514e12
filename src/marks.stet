// Finds the first of many spans that shares a verse with another, without going through them all.
import ./verse_set { VerseSet }
import ./verses { Span }

// When some verses came into the subject of a note, and that note's number.
pub data Arrival is Ordered { since: Moment, number: Size }

pub data Mark { arrival: Arrival, span: Span }

// A list of marks, cut in half again and again. `verses` has all that are in either half.
pub type Marks = empty | one(Mark) | halves(verses: VerseSet, earlier: Marks, later: Marks)

spec fn Marks.list(self) -> [Mark] {
  match self {
    :empty => []
    :one(mark) => [mark]
    :halves(_, earlier, later) => earlier.list() + later.list()
  }
}

spec fn any_has(marks: [Mark], at: Int) -> Bool {
  any mark in marks { mark.span.has(at) }
}

spec fn Marks.is_sound(self) -> Bool {
  :halves(all, earlier, later) = self else return true
  earlier.is_sound() and later.is_sound() and every at: Int { all.has(at) == any_has(@list(), at) }
}

// allow(deep-input): each level halves the list
pub fn Marks.of(marks: [Mark]) -> Marks {
  claim result.list() == marks and result.is_sound()
  claim terminates

  if marks.is_empty() { return :empty }
  if marks is [mark] { return :one(mark) }
  earlier = Marks.of(marks[..marks.size / 2])
  later = Marks.of(marks[marks.size / 2..])
  :halves(earlier.verses().union(later.verses()), earlier, later)
}

fn Marks.verses(self) -> VerseSet {
  claim if @is_sound() {
    every at: Int { result.has(at) == any_has(@list(), at) }
  }

  match self {
    :empty => VerseSet.of([])
    :one(mark) => VerseSet.of([mark.span])
    :halves(all, _, _) => all
  }
}

// Returns the arrival of the first mark in the list that shares a verse with the span.
pub fn Marks.first_on(self, span: Span) -> Arrival? {
  claim if @is_sound() {
    result == @list().first_where(mark => mark.span.shared_with(span) > 0)?.arrival
  }

  match self {
    :empty => none
    :one(mark) => if mark.span.shared_with(span) > 0 { mark.arrival } else { none }
    :halves(all, earlier, later) => if all.count_in(span) > 0 {
      earlier.first_on(span) else later.first_on(span)
    } else {
      none
    }
  }
}
