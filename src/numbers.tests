import ./tokens

fn point(text: Str) -> Point {
  point_at(tokens.split(text), 0) else panic("it has no number")
}

fn range(from: Str, to: Str? = none, chapter: Int? = none) -> Text {
  range_of(point(from), to.map(text => point(text)), chapter)?.text() else "unreadable"
}

test "a chapter and verse can be written in several ways" {
  expect range(each("2:4", "2.4", "2: 4", "2:4a", "2:4. 5 more", "2:4: 5 more", "2:4 for")) == "2:4"
  expect range(each("2", "2. 4", "2:\n4", "2 :4")) == "2"
}

test "a range's end takes its chapter from its start" {
  expect range("1:26", "28") == "1:26-28"
  expect range("1:26", "2:3") == "1:26-2:3"
  expect range("1", "2") == "1-2"
  expect range("1", "2:3") == "1-2:3"
  expect range("5", "7", chapter: 3) == "3:5-7"
  expect range(each("1:26ff", "1:26 ff.")) == "1:26ff"
}

test "nothing is guessed" {
  expect range(each("1:2:3", "1:2x", "1ff", "99999999999999999999", "1:99999999999999999999"))
    == "unreadable"
  expect range("1:1", "5ff") == "unreadable"
}

expect point(each("7:30pm", "7:30 AM", "7 p.m.")).ending is :time
