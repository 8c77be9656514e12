import server/private_rows { Private }
import ./dated_feed
import ./note { everyone }
import ./samples { plain_note }

// Every third note is for a group that Bo isn't in. Each moment has `per_moment` notes.
fn archive(size: Int, per_moment: Int) -> State {
  var state = State {}
  for number in 0..size {
    audience = if number % 3 == 0 { "group" } else { everyone }
    note = Note { ..plain_note, posted: Moment.from_ms(number / per_moment), text: "{number}" }
    state.notes.put(number.zero_pad(3), Private(audience, note))
  }

  state
}

// The proofs are about calls that return, so this also shows that they do.
test "a list is whole and in order, however many steps it takes and however many notes tie" {
  (size, per_moment) = (2 * step_size + each(0, 1), each(1, 7, step_size + 1))
  (limit, ending) = each((7, ""), (100, ""), (1, "97"))
  state = archive(size, per_moment)
  bo = samples.viewer("bo")

  var listed = List<Text>(), start: Stamp? = none
  loop {
    part = if ending == "" {
      all_notes(state, bo, start, limit)
    } else {
      dated_feed.newest_by_date(state, bo, start, limit, Moment.epoch(), note => {
        if note.text.ends_with(ending) { some(note.posted) } else { none }
      })
    }

    listed.append(part.shown.map(stamp => stamp.id))
    start = Stamp.from_cursor((part.end else break).cursor())
  }

  wanted =
    List.filled_by(size, at => size - 1 - at).filter(n => n % 3 != 0 and "{n}".ends_with(ending))
  expect listed == wanted.map(number => number.zero_pad(3))
}
