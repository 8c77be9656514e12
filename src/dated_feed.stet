// The list behind a member's notices, where a revised note may have a later date than its `posted`.
import ./access { Viewer, visible }
import ./feed { is_dated_at, stamps_by }
import ./note { inside, Note }
import ./paging { are_newest, ListPart, PageSize }
import ./stamps { is_newest_first, past, Stamp }
import ./state { State }
import ./timeline

// Returns a part of a list that goes by `date`. That has to be when a note was posted, and no
// earlier than `since`, unless the note has had another subject. No index knows the dates of those
// that have, so they're all looked at.
pub fn newest_by_date(
  state: State,
  viewer: Viewer,
  start: Stamp?,
  limit: PageSize,
  since: Moment,
  date: pure fn(Note) -> Moment?,
) -> ListPart {
  proved require are_dated_as_posted(state, viewer.id, since, date)
  claim every stamp: Stamp {
    result.shown.has(stamp)
      == (is_dated_at(state, viewer.id, stamp, date) and stamp.is_within(start, result.end))
  }

  claim is_newest_first(result.shown)
  claim result.end is none or (result.shown.size == limit and result.end == result.shown.last())
  claim result.is_top(
    limit,
    stamp => is_dated_at(state, viewer.id, stamp, date) and stamp.is_within(start, none),
  )

  ListPart.of(newest_dated(state, viewer, start, limit + 1, since, date), limit)
}

pub spec fn are_dated_as_posted(
  state: State,
  member_id: Text,
  since: Moment,
  date: fn(Note) -> Moment?,
) -> Bool {
  every id: Text {
    if visible(state, member_id, id) is some(note)
        and note.former.is_empty()
        and date(note) is some(time) {
      time == note.posted and since <= time
    }
  }
}

fn newest_dated(
  state: State,
  viewer: Viewer,
  start: Stamp?,
  count: Size,
  since: Moment,
  date: pure fn(Note) -> Moment?,
) -> List<Stamp> {
  proved require are_dated_as_posted(state, viewer.id, since, date)
  claim are_newest(
    result,
    count,
    stamp => is_dated_at(state, viewer.id, stamp, date) and stamp.is_within(start, none),
  )

  unmoved = timeline.newest(state, viewer, start, count, since, note => {
    note.former.is_empty() and date(note) is not none
  })

  ids = unmoved.map(stamp => stamp.id) + moved_ids(state, viewer)
  all = past(stamps_by(state, viewer, ids, date), start)
  proof first_are_newest(
    all,
    unmoved,
    count,
    stamp => is_dated_at(state, viewer.id, stamp, date) and stamp.is_within(start, none),
  )

  all.first_items(count)
}

// `all` needn't have the stamps that are older than `count` of its own.
proof fn first_are_newest(all: [Stamp], known: [Stamp], count: Int, belongs: fn(Stamp) -> Bool) {
  require count >= 0, is_newest_first(all), is_newest_first(known)
  require every stamp in all { belongs(stamp) }
  require every stamp in known { all.has(stamp) }
  require every stamp: Stamp {
    if belongs(stamp) and not all.has(stamp) {
      known.size == count and every listed in known { stamp.is_older_than(listed) }
    }
  }

  claim are_newest(all[..min(count, all.size)], count, belongs)

  if known.size == count and count > 0 { stands_no_sooner(all, known, count - 1) }
}

proof fn stands_no_sooner(all: [Stamp], known: [Stamp], at: Int) {
  require is_newest_first(all), is_newest_first(known), 0 <= at < known.size
  require every stamp in known { all.has(stamp) }
  claim any i in at..all.size { all[i] == known[at] }

  if at > 0 { stands_no_sooner(all, known, at - 1) }
}

fn moved_ids(state: State, viewer: Viewer) -> List<Text> {
  claim every id: Text {
    if visible(state, viewer.id, id) is some(note) and not note.former.is_empty() { result.has(id) }
  }

  audiences = state.audiences_of(viewer.id)
  var ids = List<Text>()
  for done, audience in audiences {
    invariant every id: Text {
      if has_moved(state, id)
          and any earlier in audiences[..done] { state.notes.row(id)?.owner == earlier } {
        ids.has(id)
      }
    }

    ids.append(moved_for(state, audience))
  }

  ids
}

spec fn has_moved(state: State, id: Text) -> Bool {
  state.notes.row(id) is some(stored)
    and inside(stored) is some(note)
    and not note.former.is_empty()
}

fn moved_for(state: State, audience: Text) -> List<Text> {
  claim every id: Text {
    if has_moved(state, id) and state.notes.row(id)?.owner == audience { result.has(id) }
  }

  state.notes.all_with_key(it => it.moved, audience).keys()
}
