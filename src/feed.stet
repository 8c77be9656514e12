// Finds the notes of a list among those that the viewer may see. The claims say exactly which.
//
// A list that's too long to find in full comes from src/timeline.stet or src/dated_feed.stet.
import ./access { Viewer, visible }
import ./note { Note }
import ./paging { ListPart }
import ./stamps { in_order, is_oldest_first, Stamp }
import ./state { State }

// Whether a note that the member may see stands here, and passes the test.
pub spec fn stands_at(state: State, member_id: Text, stamp: Stamp, test: fn(Note) -> Bool) -> Bool {
  visible(state, member_id, stamp.id) is some(note) and note.posted == stamp.time and test(note)
}

// The same, in a list that goes by a date of its own, and leaves out the notes that have none.
pub spec fn is_dated_at(
  state: State,
  member_id: Text,
  stamp: Stamp,
  date: fn(Note) -> Moment?,
) -> Bool {
  visible(state, member_id, stamp.id) is some(note) and date(note) == stamp.time
}

// Of the notes with these ids, returns those that the viewer may see and that pass the test.
pub fn stamps_of(
  state: State,
  viewer: Viewer,
  ids: [Text],
  test: pure fn(Note) -> Bool,
) -> List<Stamp> {
  claim every stamp: Stamp {
    result.has(stamp) == (ids.has(stamp.id) and stands_at(state, viewer.id, stamp, test))
  }

  claim is_oldest_first(result)

  stamps_by(state, viewer, ids, note => if test(note) { some(note.posted) } else { none })
}

// The same, by a date of their own.
pub fn stamps_by(
  state: State,
  viewer: Viewer,
  ids: [Text],
  date: pure fn(Note) -> Moment?,
) -> List<Stamp> {
  claim every stamp: Stamp {
    result.has(stamp) == (ids.has(stamp.id) and is_dated_at(state, viewer.id, stamp, date))
  }

  claim is_oldest_first(result)

  var found = Map<Text, Moment>()
  for done, id in ids {
    invariant every other: Text {
      found.get(other)
        == if ids[..done].has(other) and visible(state, viewer.id, other) is some(note) {
          date(note)
        } else {
          none
        }
    }

    dated = state.notes.read(id, stored => date(try access.read_note(state, viewer, stored)))
    if dated is some(some(time)) { found[id] = time }
  }

  in_order(found)
}

// The replies to a note that the viewer may see.
pub fn replies_to(state: State, viewer: Viewer, id: Str) -> List<Stamp> {
  claim every stamp: Stamp {
    result.has(stamp) == stands_at(state, viewer.id, stamp, note => note.reply_to == id)
  }

  claim is_oldest_first(result)

  stamps_of(state, viewer, state.notes.all_with_key(it => it.parent, id).keys(), _ => true)
}

// The viewer's own notes, apart from those for a private group that they've left.
pub fn written_by(state: State, viewer: Viewer) -> List<Stamp> {
  claim every stamp: Stamp {
    result.has(stamp) == stands_at(state, viewer.id, stamp, note => note.author == viewer.id)
  }

  claim is_oldest_first(result)

  stamps_of(state, viewer, state.notes_by(viewer.id), _ => true)
}

pub inline fn open(state: State, viewer: Viewer, part: ListPart) -> List<Note> {
  proved require every stamp in part.shown { visible(state, viewer.id, stamp.id) is not none }

  access.open_all(state, viewer, part.ids())
}
