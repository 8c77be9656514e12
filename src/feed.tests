import server/private_rows { Private }
import server/saved_state
import ./note { everyone }

// Every third note is for a group that Bo isn't in. Each moment has `per_moment` notes.
fn archive(size: Int, per_moment: Int) -> State {
  var state = State {}
  for number in 0..size {
    state.notes.put(
      number.zero_pad(3),
      Private(if number % 3 == 0 { "group" } else { everyone }, Note {
        author: "ann",
        author_name: "Ann",
        group: none,
        posted: Moment.from_ms(number / per_moment),
        title: none,
        text: "{number}",
        citations: [],
        subject: [],
      }),
    )
  }

  state
}

// The proofs are about calls that return, so this also shows that they do.
test "a list is whole and in order, however many steps it takes and however many notes tie" {
  (size, per_moment) = (2 * step_size + each(0, 1), each(1, 7, step_size + 1))
  (limit, ending) = each((7, ""), (100, ""), (1, "97"))
  state = archive(size, per_moment)
  bo = access.writer_for(saved_state.fake_tx("bo", Moment.epoch(), 0))

  var listed = List<Text>(), start: Place? = none
  loop {
    part = newest_first(state, bo, start, limit, none, note => note.text.ends_with(ending))
    listed.append(part.shown.map(place => place.id))
    start = Place.from_cursor((part.end else break).cursor())
  }

  wanted =
    List.filled_by(size, at => size - 1 - at).filter(n => n % 3 != 0 and "{n}".ends_with(ending))
  expect listed == wanted.map(number => number.zero_pad(3))
}
