// Lists notes from the newest back, by walking the index of when they were posted.
//
// The store's own `page` would do this, but a proof can't tell which rows it puts on a page.
import ./access { Viewer }
import ./feed { stamps_of, stands_at }
import ./note { inside, Note }
import ./paging { are_newest, ListPart, PageSize }
import ./stamps { is_newest_first, past, Stamp }
import ./state { State }

// Returns a part of the list of all the notes that the viewer may see.
pub fn all_notes(state: State, viewer: Viewer, start: Stamp?, limit: PageSize) -> ListPart {
  claim every stamp: Stamp {
    result.shown.has(stamp)
      == (stands_at(state, viewer.id, stamp, _ => true) and stamp.is_within(start, result.end))
  }

  claim is_newest_first(result.shown)
  claim result.end is none or (result.shown.size == limit and result.end == result.shown.last())
  claim result.is_top(
    limit,
    stamp => stands_at(state, viewer.id, stamp, _ => true) and stamp.is_within(start, none),
  )

  ListPart.of(newest(state, viewer, start, limit + 1, none, _ => true), limit)
}

// Whether no note that passes the test was posted before `since`.
pub spec fn are_all_since(
  state: State,
  member_id: Text,
  since: Moment?,
  test: fn(Note) -> Bool,
) -> Bool {
  every stamp: Stamp {
    if stands_at(state, member_id, stamp, test) { (since else stamp.time) <= stamp.time }
  }
}

// Works back through the index a stretch at a time, until it has enough. It doesn't look
// further back than `since`.
pub fn newest(
  state: State,
  viewer: Viewer,
  start: Stamp?,
  count: Size,
  since: Moment?,
  test: pure fn(Note) -> Bool,
) -> List<Stamp> {
  proved require are_all_since(state, viewer.id, since, test)
  claim are_newest(
    result,
    count,
    stamp => stands_at(state, viewer.id, stamp, test) and stamp.is_within(start, none),
  )

  var found = List<Stamp>(), reached = copy start
  loop {
    invariant is_newest_first(found)
    invariant if reached is none { start is none and found.is_empty() }
    invariant if reached is some(last) {
      (start is not some(first) or not first.is_older_than(last)) and every stamp: Stamp {
        found.has(stamp)
          == (stands_at(state, viewer.id, stamp, test) and stamp.is_within(start, last))
      }
    }

    floor = step_back(state, reached?.time, since)
    found.append(stretch(state, viewer, reached, floor else since, test))
    if found.size >= count { return found.first_items(count) }

    // No id comes before "", so this is past every note of that moment.
    reached = Stamp { time: floor else return found, id: "" }
  }
}

// Returns the notes that are past `start`, and no older than `earliest`.
fn stretch(
  state: State,
  viewer: Viewer,
  start: Stamp?,
  earliest: Moment?,
  test: pure fn(Note) -> Bool,
) -> List<Stamp> {
  claim is_newest_first(result)
  claim every stamp: Stamp {
    result.has(stamp)
      == (stands_at(state, viewer.id, stamp, test)
        and stamp.is_within(start, none)
        and (earliest else stamp.time) <= stamp.time)
  }

  // No claim says that the index gives only these times, so each is tested again.
  found = stamps_of(state, viewer, ids_between(state, earliest, start?.time), note => {
    (earliest else note.posted) <= note.posted and test(note)
  })

  past(found, start)
}

const step_size = 100

// Returns the time of the note that's `step_size` before `latest`, if that's within `since`. It
// counts notes that the viewer can't see, but it only sets how many are read at once.
fn step_back(state: State, latest: Moment?, since: Moment?) -> Moment? {
  claim if result is some(time) and latest is some(limit) { time < limit }

  var walk = state.notes.all_by(it => it.posted).before(latest)
  if since is some(time) { walk = walk.from(time) }
  earliest = try walk.reversed().limit(step_size).map(row => row.walk_key()).get(step_size - 1)
  if latest is some(limit) and earliest >= limit { panic("the walk is before that time") }
  earliest
}

fn ids_between(state: State, earliest: Moment?, latest: Moment?) -> List<Text> {
  claim every id: Text {
    if state.notes.row(id) is some(stored)
        and inside(stored)?.posted is some(time)
        and (earliest else time) <= time <= (latest else time) {
      result.has(id)
    }
  }

  var walk = state.notes.all_by(it => it.posted)
  if earliest is some(time) { walk = walk.from(time) }
  if latest is some(time) { walk = walk.through(time) }
  walk.keys()
}
