// The lists that go by when notes were posted, and how they're cut into parts.
//
// The store's own `page` would do this, but a proof can't tell which rows it puts on a page. These
// claims say exactly which notes are listed, in terms of those that the viewer may see.
import ./access { Viewer, visible }
import ./note { everyone, inside, Note }
import ./state { State }

pub type PageSize = Int where 1 <= it <= 100

// Where a note stands, which is by when it was posted, except in a list of notices. No two notes
// have the same stamp, so this is also a list's cursor.
pub data Stamp { time: Moment, id: Text }

pub spec fn Stamp.is_older_than(self, other: Stamp) -> Bool {
  @time < other.time or (@time == other.time and @id < other.id)
}

fn Stamp.key(self) -> (Int, Str) { (@time.micros(), @id) }

pub spec fn is_oldest_first(stamps: [Stamp]) -> Bool {
  every i in 0..stamps.size {
    every j in 0..i { stamps[j].is_older_than(stamps[i]) }
  }
}

pub spec fn is_newest_first(stamps: [Stamp]) -> Bool {
  every i in 0..stamps.size {
    every j in 0..i { stamps[i].is_older_than(stamps[j]) }
  }
}

// Whether a note that the member may see stands here, and passes the test.
pub spec fn stands_at(state: State, member_id: Text, stamp: Stamp, test: fn(Note) -> Bool) -> Bool {
  visible(state, member_id, stamp.id) is some(note) and note.posted == stamp.time and test(note)
}

// The same, in a list that goes by a date of its own, and leaves out the notes that have none.
pub spec fn is_dated_at(
  state: State,
  member_id: Text,
  stamp: Stamp,
  date: fn(Note) -> Moment?,
) -> Bool {
  visible(state, member_id, stamp.id) is some(note) and date(note) == stamp.time
}

// Of the notes with these ids, returns those that the viewer may see and that pass the test.
fn stamps_of(
  state: State,
  viewer: Viewer,
  ids: [Text],
  test: pure fn(Note) -> Bool,
) -> List<Stamp> {
  claim every stamp: Stamp {
    result.has(stamp) == (ids.has(stamp.id) and stands_at(state, viewer.id, stamp, test))
  }

  claim is_oldest_first(result)

  stamps_by(state, viewer, ids, note => if test(note) { some(note.posted) } else { none })
}

fn stamps_by(
  state: State,
  viewer: Viewer,
  ids: [Text],
  date: pure fn(Note) -> Moment?,
) -> List<Stamp> {
  claim every stamp: Stamp {
    result.has(stamp) == (ids.has(stamp.id) and is_dated_at(state, viewer.id, stamp, date))
  }

  claim is_oldest_first(result)

  var found = Map<Text, Moment>()
  for done, id in ids {
    invariant every other: Text {
      found.get(other)
        == if ids[..done].has(other) and visible(state, viewer.id, other) is some(note) {
          date(note)
        } else {
          none
        }
    }

    dated = state.notes.read(id, stored => date(try access.read_note(state, viewer, stored)))
    if dated is some(some(time)) { found[id] = time }
  }

  in_order(found)
}

fn in_order(found: Map<Text, Moment>) -> List<Stamp> {
  claim every stamp: Stamp { result.has(stamp) == (found.get(stamp.id) == stamp.time) }
  claim is_oldest_first(result)

  found.map((id, posted) => Stamp { time: posted, id }).sorted_by(stamp => stamp.key())
}

// The replies to a note that the viewer may see.
pub fn replies_to(state: State, viewer: Viewer, id: Str) -> List<Stamp> {
  claim every stamp: Stamp {
    result.has(stamp) == stands_at(state, viewer.id, stamp, note => note.reply_to == id)
  }

  claim is_oldest_first(result)

  stamps_of(state, viewer, state.notes.all_with_key(it => it.parent, id).keys(), _ => true)
}

// The viewer's own notes, apart from those for a private group that they've left.
pub fn written_by(state: State, viewer: Viewer) -> List<Stamp> {
  claim every stamp: Stamp {
    result.has(stamp) == stands_at(state, viewer.id, stamp, note => note.author == viewer.id)
  }

  claim is_oldest_first(result)

  stamps_of(state, viewer, state.notes_by(viewer.id), _ => true)
}

// One reply's worth of a list. `end` is its last note if there are more to come, and the next part
// starts there.
pub data ListPart { shown: List<Stamp>, end: Stamp? }

fn ListPart.of(rest: [Stamp], limit: PageSize) -> ListPart {
  ListPart {
    shown: rest.first_items(limit),
    end: if rest.size > limit { rest[limit - 1] } else { none },
  }
}

pub fn ListPart.ids(self) -> List<Text> { @shown.map(stamp => stamp.id) }

pub inline fn ListPart.open(self, state: State, viewer: Viewer) -> List<Note> {
  proved require every stamp in @shown { visible(state, viewer.id, stamp.id) is not none }

  access.open_all(state, viewer, @ids())
}

// Whether it's past `start` and not past `end`, in a list that's newest first. A none leaves that
// side open.
pub spec fn Stamp.is_within(self, start: Stamp?, end: Stamp?) -> Bool {
  (start is not some(seen) or @is_older_than(seen))
    and not (end is some(last) and @is_older_than(last))
}

pub spec fn Stamp.is_within_oldest_first(self, start: Stamp?, end: Stamp?) -> Bool {
  (start is not some(seen) or seen.is_older_than(self))
    and not (end is some(last) and last.is_older_than(self))
}

// Returns a part of a list that has been found in full.
pub fn oldest_first(all: [Stamp], start: Stamp?, limit: PageSize) -> ListPart {
  proved require is_oldest_first(all)
  claim every stamp: Stamp {
    result.shown.has(stamp) == (all.has(stamp) and stamp.is_within_oldest_first(start, result.end))
  }

  claim is_oldest_first(result.shown)
  claim result.end is none or (result.shown.size == limit and result.end == result.shown.last())

  skipped = if start is some(seen) {
    all.partition_point(stamp => stamp.key() <= seen.key())
  } else {
    0
  }

  ListPart.of(all[skipped..], limit)
}

// Returns a part of the list of all the notes that the viewer may see.
pub fn all_notes(state: State, viewer: Viewer, start: Stamp?, limit: PageSize) -> ListPart {
  claim every stamp: Stamp {
    result.shown.has(stamp)
      == (stands_at(state, viewer.id, stamp, _ => true) and stamp.is_within(start, result.end))
  }

  claim is_newest_first(result.shown)
  claim result.end is none or (result.shown.size == limit and result.end == result.shown.last())
  claim result.is_top(
    limit,
    stamp => stands_at(state, viewer.id, stamp, _ => true) and stamp.is_within(start, none),
  )

  ListPart.of(newest(state, viewer, start, limit + 1, none, _ => true), limit)
}

// Returns a part of a list that goes by `date`. That has to be when a note was posted, and no
// earlier than `since`, unless the note has had another subject. No index knows the dates of those
// that have, so they're all looked at.
pub fn newest_by_date(
  state: State,
  viewer: Viewer,
  start: Stamp?,
  limit: PageSize,
  since: Moment,
  date: pure fn(Note) -> Moment?,
) -> ListPart {
  proved require are_dated_as_posted(state, viewer.id, since, date)
  claim every stamp: Stamp {
    result.shown.has(stamp)
      == (is_dated_at(state, viewer.id, stamp, date) and stamp.is_within(start, result.end))
  }

  claim is_newest_first(result.shown)
  claim result.end is none or (result.shown.size == limit and result.end == result.shown.last())
  claim result.is_top(
    limit,
    stamp => is_dated_at(state, viewer.id, stamp, date) and stamp.is_within(start, none),
  )

  ListPart.of(newest_dated(state, viewer, start, limit + 1, since, date), limit)
}

pub spec fn are_dated_as_posted(
  state: State,
  member_id: Text,
  since: Moment,
  date: fn(Note) -> Moment?,
) -> Bool {
  every id: Text {
    if visible(state, member_id, id) is some(note)
        and note.former.is_empty()
        and date(note) is some(time) {
      time == note.posted and since <= time
    }
  }
}

fn newest_dated(
  state: State,
  viewer: Viewer,
  start: Stamp?,
  count: Size,
  since: Moment,
  date: pure fn(Note) -> Moment?,
) -> List<Stamp> {
  proved require are_dated_as_posted(state, viewer.id, since, date)
  claim are_newest(
    result,
    count,
    stamp => is_dated_at(state, viewer.id, stamp, date) and stamp.is_within(start, none),
  )

  unmoved = newest(state, viewer, start, count, since, note => {
    note.former.is_empty() and date(note) is not none
  })

  ids = unmoved.map(stamp => stamp.id) + moved_ids(state, viewer)
  all = past(stamps_by(state, viewer, ids, date), start)
  proof first_are_newest(
    all,
    unmoved,
    count,
    stamp => is_dated_at(state, viewer.id, stamp, date) and stamp.is_within(start, none),
  )

  all.first_items(count)
}

// `all` needn't have the stamps that are older than `count` of its own.
proof fn first_are_newest(all: [Stamp], known: [Stamp], count: Int, belongs: fn(Stamp) -> Bool) {
  require count >= 0, is_newest_first(all), is_newest_first(known)
  require every stamp in all { belongs(stamp) }
  require every stamp in known { all.has(stamp) }
  require every stamp: Stamp {
    if belongs(stamp) and not all.has(stamp) {
      known.size == count and every listed in known { stamp.is_older_than(listed) }
    }
  }

  claim are_newest(all[..min(count, all.size)], count, belongs)

  if known.size == count and count > 0 { stands_no_sooner(all, known, count - 1) }
}

proof fn stands_no_sooner(all: [Stamp], known: [Stamp], at: Int) {
  require is_newest_first(all), is_newest_first(known), 0 <= at < known.size
  require every stamp in known { all.has(stamp) }
  claim any i in at..all.size { all[i] == known[at] }

  if at > 0 { stands_no_sooner(all, known, at - 1) }
}

// Turns a list round, and leaves out what isn't past `start`.
fn past(stamps: [Stamp], start: Stamp?) -> List<Stamp> {
  proved require is_oldest_first(stamps)
  claim is_newest_first(result)
  claim every stamp: Stamp {
    result.has(stamp) == (stamps.has(stamp) and stamp.is_within(start, none))
  }

  stamps.filter(stamp => start is not some(seen) or stamp.key() < seen.key()).reversed()
}

fn moved_ids(state: State, viewer: Viewer) -> List<Text> {
  claim every id: Text {
    if visible(state, viewer.id, id) is some(note) and not note.former.is_empty() { result.has(id) }
  }

  audiences = state.groups_of(viewer.id) + [everyone]
  var ids = List<Text>()
  for done, audience in audiences {
    invariant every id: Text {
      if has_moved(state, id)
          and any earlier in audiences[..done] { state.notes.row(id)?.owner == earlier } {
        ids.has(id)
      }
    }

    ids.append(moved_for(state, audience))
  }

  ids
}

spec fn has_moved(state: State, id: Text) -> Bool {
  state.notes.row(id) is some(stored)
    and inside(stored) is some(note)
    and not note.former.is_empty()
}

fn moved_for(state: State, audience: Text) -> List<Text> {
  claim every id: Text {
    if has_moved(state, id) and state.notes.row(id)?.owner == audience { result.has(id) }
  }

  state.notes.all_with_key(it => it.moved, audience).keys()
}

pub spec fn are_all_since(
  state: State,
  member_id: Text,
  since: Moment?,
  test: fn(Note) -> Bool,
) -> Bool {
  every stamp: Stamp {
    if stands_at(state, member_id, stamp, test) { (since else stamp.time) <= stamp.time }
  }
}

// Whether these are the `count` newest of the stamps that belong, or else all of them.
spec fn are_newest(stamps: [Stamp], count: Int, belongs: fn(Stamp) -> Bool) -> Bool {
  is_newest_first(stamps)
    and stamps.size <= count
    and (every stamp in stamps { belongs(stamp) })
    and every stamp: Stamp {
      if belongs(stamp) and not stamps.has(stamp) {
        stamps.size == count and every listed in stamps { stamp.is_older_than(listed) }
      }
    }
}

// Whether it has the newest stamps that belong, and has an end just if there are more.
pub spec fn ListPart.is_top(self, limit: Int, belongs: fn(Stamp) -> Bool) -> Bool {
  has_more = any stamp: Stamp { belongs(stamp) and not @shown.has(stamp) }
  are_newest(@shown, limit, belongs) and @end == if has_more { @shown.last() } else { none }
}

// Works back through the index a stretch at a time, until it has enough.
fn newest(
  state: State,
  viewer: Viewer,
  start: Stamp?,
  count: Size,
  since: Moment?,
  test: pure fn(Note) -> Bool,
) -> List<Stamp> {
  proved require are_all_since(state, viewer.id, since, test)
  claim are_newest(
    result,
    count,
    stamp => stands_at(state, viewer.id, stamp, test) and stamp.is_within(start, none),
  )

  var found = List<Stamp>(), reached = copy start
  loop {
    invariant is_newest_first(found)
    invariant if reached is none { start is none and found.is_empty() }
    invariant if reached is some(last) {
      (start is not some(first) or not first.is_older_than(last)) and every stamp: Stamp {
        found.has(stamp)
          == (stands_at(state, viewer.id, stamp, test) and stamp.is_within(start, last))
      }
    }

    floor = step_back(state, reached?.time, since)
    found.append(stretch(state, viewer, reached, floor else since, test))
    if found.size >= count { return found.first_items(count) }

    // No id comes before "", so this is past every note of that moment.
    reached = Stamp { time: floor else return found, id: "" }
  }
}

// Returns the notes that are past `start`, and no older than `earliest`.
fn stretch(
  state: State,
  viewer: Viewer,
  start: Stamp?,
  earliest: Moment?,
  test: pure fn(Note) -> Bool,
) -> List<Stamp> {
  claim is_newest_first(result)
  claim every stamp: Stamp {
    result.has(stamp)
      == (stands_at(state, viewer.id, stamp, test)
        and stamp.is_within(start, none)
        and (earliest else stamp.time) <= stamp.time)
  }

  // No claim says that the index gives only these times, so each is tested again.
  found = stamps_of(state, viewer, ids_between(state, earliest, start?.time), note => {
    (earliest else note.posted) <= note.posted and test(note)
  })

  past(found, start)
}

const step_size = 100

// Returns the time of the note that's `step_size` before `latest`, if that's within `since`. It
// counts notes that the viewer can't see, but it only sets how many are read at once.
fn step_back(state: State, latest: Moment?, since: Moment?) -> Moment? {
  claim if result is some(time) and latest is some(limit) { time < limit }

  var walk = state.notes.all_by(it => it.posted).before(latest)
  if since is some(time) { walk = walk.from(time) }
  earliest = try walk.reversed().limit(step_size).map(row => row.walk_key()).get(step_size - 1)
  if latest is some(limit) and earliest >= limit { panic("the walk is before that time") }
  earliest
}

fn ids_between(state: State, earliest: Moment?, latest: Moment?) -> List<Text> {
  claim every id: Text {
    if state.notes.row(id) is some(stored)
        and inside(stored)?.posted is some(time)
        and (earliest else time) <= time <= (latest else time) {
      result.has(id)
    }
  }

  var walk = state.notes.all_by(it => it.posted)
  if earliest is some(time) { walk = walk.from(time) }
  if latest is some(time) { walk = walk.through(time) }
  walk.keys()
}

pub fn Stamp.cursor(self) -> Text { "{@time.micros()}.{@id}" }

// Returns none for anything but a cursor, and the list then starts from its top.
pub fn Stamp.from_cursor(cursor: Str) -> Stamp? {
  (micros, id) = cursor.cut('.')
  Stamp { time: try Moment.checked_from_micros(try micros.to_int()), id: try id }
}

pub proof fn cursor_reads_back(stamp: Stamp) { claim Stamp.from_cursor(stamp.cursor()) == stamp }

// The lemmas from here on say that the claims above leave only one answer. src/privacy.stet uses
// them to show that two runs agree.
pub proof fn same_stamps(one: [Stamp], other: [Stamp]) {
  require is_oldest_first(one), is_oldest_first(other)
  require every stamp: Stamp { one.has(stamp) == other.has(stamp) }
  claim one == other

  same_members_sorted(one, other, (a, b) => a.is_older_than(b))
}

proof fn newest_agree(one: [Stamp], other: [Stamp], count: Int, belongs: fn(Stamp) -> Bool) {
  require are_newest(one, count, belongs), are_newest(other, count, belongs)
  claim one == other

  prove every at in 0..=min(one.size, other.size) { one[..at] == other[..at] } by {
    newest_agree_up_to(one, other, count, belongs, at)
  }

  spec shorter = min(one.size, other.size)
  prove one[..shorter] == other[..shorter]
}

proof fn newest_agree_up_to(
  one: [Stamp],
  other: [Stamp],
  count: Int,
  belongs: fn(Stamp) -> Bool,
  size: Int,
) {
  require are_newest(one, count, belongs), are_newest(other, count, belongs)
  require 0 <= size <= min(one.size, other.size)
  claim every at in 0..size { one[at] == other[at] }

  if size > 0 {
    newest_agree_up_to(one, other, count, belongs, size - 1)
    prove belongs(one[size - 1]) and belongs(other[size - 1])

    // Whichever were newer would be missing from the other list.
    prove not one[size - 1].is_older_than(other[size - 1])
    prove not other[size - 1].is_older_than(one[size - 1])
  }
}

// There's only one first part of a list.
pub proof fn same_part(one: ListPart, other: ListPart, limit: Int, belongs: fn(Stamp) -> Bool) {
  require one.is_top(limit, belongs), other.is_top(limit, belongs)
  claim one == other

  newest_agree(one.shown, other.shown, limit, belongs)
}
