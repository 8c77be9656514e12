const genesis: Chapters = [31, 25, 24]

fn range(first_chapter: Int, first_verse: Int?, last_chapter: Int, last_verse: Int?) -> Range {
  Range {
    first: Place { chapter: first_chapter, verse: first_verse },
    last: Place { chapter: last_chapter, verse: last_verse },
  }
}

test "a range that crosses chapters counts the verses in the table" {
  expect range(1, 26, 2, 3).span(genesis) == Span { start: 25, end: 34 }
  expect range(1, 31, 3, 1).span(genesis).size() == 27
  expect range(1, none, 3, none).span(genesis).size() == 80
  expect range(2, 20, 2, none).span(genesis).size() == 6
}

test "neighboring chapters share no verse" {
  first = range(1, none, 1, none).span(genesis)
  expect first.shared_with(range(2, 1, 2, 1).span(genesis)) == 0
  expect first.shared_with(range(1, 30, 2, 1).span(genesis)) == 2
}

test "an impossible range says why" {
  expect range(1, 31, 3, 24).fault(genesis) is none
  expect range(1, 32, 2, 1).fault(genesis) == :no_verse(1, 32, 31)
  expect range(1, 1, 2, 0).fault(genesis) == :no_verse(2, 0, 25)
  expect range(3, 1, 4, 1).fault(genesis) == :no_chapter(4)
  expect range(0, none, 1, none).fault(genesis) == :no_chapter(0)
  expect range(2, 5, 2, 4).fault(genesis) == :backwards
  expect range(2, 1, 1, 31).fault(genesis) == :backwards
}

test "a verse that's dropped from the table doesn't slide into the next chapter" {
  expect range(1, 31, 1, 31).span([30, 25]).size() == 0
  expect range(1, 30, 3, 2).span([30, 25]) == Span { start: 29, end: 55 }
}

test "any range has a span, which is empty only if it's impossible" (any_range: Range) {
  expect any_range.span(genesis).size() > 0 or any_range.fault(genesis) is not none
}

expect range(1, 26, 2, 3).text() == "1:26-2:3"
expect range(1, 2, 1, 5).text() == "1:2-5"
expect range(1, 2, 1, 2).text() == "1:2"
expect range(1, none, 3, none).text() == "1-3"
expect range(1, 26, 1, none).text() == "1:26ff"
