import server/private_rows { Private }
import ./note { everyone, Note }
import ./samples { viewer }
import ./verses { Place, Range }

fn verse(number: Int) -> Passage {
  place = Place { chapter: 1, verse: number }
  Passage { work: "genesis", range: Range { first: place, last: place } }
}

// As it was saved before notes could be revised, with a copy of all that it inherited.
fn old_note(reply_to: Text?, subject: Int, inherited: [Int]) -> Private<Note> {
  Private(everyone, Note {
    ..samples.plain_note,
    subject: [verse(subject)],
    reply_to,
    inherited: inherited.map(number => verse(number)),
  })
}

// A is on verse 1, and is answered by B on verse 2, and so on down to D.
fn old_discussion() -> State {
  var state = State {}
  state.notes.put("a", old_note(none, 1, []))
  state.notes.put("b", old_note("a", 2, [1]))
  state.notes.put("c", old_note("b", 3, [1, 2]))
  state.notes.put("d", old_note("c", 4, [1, 2, 3]))
  state
}

fn below(state: State, number: Int) -> List<Text> {
  found =
    replies_below(state, viewer("bo"), Set.of(state.notes.all().keys()), it => it == verse(number))
  found.keys().filter(id => state.notes.has(id)).sorted()
}

test "old replies follow the present subjects above them, past a stub" {
  var state = old_discussion()
  state.remove_note("b")
  state.notes.put("a", old_note(none, 9, []))
  expect below(state, 1).is_empty()
  expect below(state, each(2, 9)) == ["c", "d"]
  expect is_wider_than(state, viewer("bo"), "d", 3)
    and not is_wider_than(state, viewer("bo"), "d", 4)
}

test "below a note that left no stub, replies keep all that it had passed on" {
  var state = old_discussion()
  state.notes.remove("b")
  state.notes.put("a", old_note(none, 9, []))
  state.notes.put("c", old_note("b", 8, [1, 2]))
  expect below(state, each(1, 2)) == ["c", "d"]
  expect below(state, each(3, 9)).is_empty() and below(state, 8) == ["d"]
  expect is_wider_than(state, viewer("bo"), "d", 3)
    and not is_wider_than(state, viewer("bo"), "d", 4)

  state.remove_note("c")
  expect below(state, each(1, 2, 8)) == ["d"]
}
