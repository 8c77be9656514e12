// The lists that go by when notes were posted, and how they're cut into parts.
//
// The store's own `page` would do this, but a proof can't tell which rows it puts on a page. These
// claims say exactly which notes are listed, in terms of those that the viewer may see.
import ./access { Viewer, visible }
import ./note { everyone, inside, Note }
import ./state { State }

pub type PageSize = Int where 1 <= it <= 100

// Where a note stands, which is by when it was posted, except in a list of notices. No two notes
// stand in the same place, so this is also a list's cursor.
pub data Place { time: Moment, id: Text }

pub spec fn Place.is_older_than(self, other: Place) -> Bool {
  @time < other.time or (@time == other.time and @id < other.id)
}

fn Place.key(self) -> (Int, Str) { (@time.micros(), @id) }

pub spec fn is_oldest_first(places: [Place]) -> Bool {
  every i in 0..places.size {
    every j in 0..i { places[j].is_older_than(places[i]) }
  }
}

pub spec fn is_newest_first(places: [Place]) -> Bool {
  every i in 0..places.size {
    every j in 0..i { places[i].is_older_than(places[j]) }
  }
}

// Whether a note that the member may see stands here, and passes the test.
pub spec fn stands_at(state: State, member_id: Text, place: Place, test: fn(Note) -> Bool) -> Bool {
  visible(state, member_id, place.id) is some(note) and note.posted == place.time and test(note)
}

// The same, in a list that goes by a date of its own, and leaves out the notes that have none.
pub spec fn is_dated_at(
  state: State,
  member_id: Text,
  place: Place,
  date: fn(Note) -> Moment?,
) -> Bool {
  visible(state, member_id, place.id) is some(note) and date(note) == place.time
}

// Of the notes with these ids, returns those that the viewer may see and that pass the test.
fn places_of(
  state: State,
  viewer: Viewer,
  ids: [Text],
  test: pure fn(Note) -> Bool,
) -> List<Place> {
  claim every place: Place {
    result.has(place) == (ids.has(place.id) and stands_at(state, viewer.id, place, test))
  }

  claim is_oldest_first(result)

  places_by(state, viewer, ids, note => if test(note) { some(note.posted) } else { none })
}

fn places_by(
  state: State,
  viewer: Viewer,
  ids: [Text],
  date: pure fn(Note) -> Moment?,
) -> List<Place> {
  claim every place: Place {
    result.has(place) == (ids.has(place.id) and is_dated_at(state, viewer.id, place, date))
  }

  claim is_oldest_first(result)

  var found = Map<Text, Moment>()
  for done, id in ids {
    invariant every other: Text {
      found.get(other)
        == if ids[..done].has(other) and visible(state, viewer.id, other) is some(note) {
          date(note)
        } else {
          none
        }
    }

    dated = state.notes.read(id, stored => date(try access.read_note(state, viewer, stored)))
    if dated is some(some(time)) { found[id] = time }
  }

  in_order(found)
}

fn in_order(found: Map<Text, Moment>) -> List<Place> {
  claim every place: Place { result.has(place) == (found.get(place.id) == place.time) }
  claim is_oldest_first(result)

  found.map((id, posted) => Place { time: posted, id }).sorted_by(place => place.key())
}

// The replies to a note that the viewer may see.
pub fn replies_to(state: State, viewer: Viewer, id: Str) -> List<Place> {
  claim every place: Place {
    result.has(place) == stands_at(state, viewer.id, place, note => note.reply_to == id)
  }

  claim is_oldest_first(result)

  places_of(state, viewer, state.notes.all_with_key(it => it.parent, id).keys(), _ => true)
}

// The viewer's own notes, apart from those for a private group that they've left.
pub fn written_by(state: State, viewer: Viewer) -> List<Place> {
  claim every place: Place {
    result.has(place) == stands_at(state, viewer.id, place, note => note.author == viewer.id)
  }

  claim is_oldest_first(result)

  places_of(state, viewer, state.notes_by(viewer.id), _ => true)
}

// One reply's worth of a list. `end` is its last note if there are more to come, and the next part
// starts there.
pub data Part { shown: List<Place>, end: Place? }

fn Part.of(rest: [Place], limit: PageSize) -> Part {
  Part {
    shown: rest.first_items(limit),
    end: if rest.size > limit { rest[limit - 1] } else { none },
  }
}

pub fn Part.ids(self) -> List<Text> { @shown.map(place => place.id) }

pub inline fn Part.open(self, state: State, viewer: Viewer) -> List<Note> {
  proved require every place in @shown { visible(state, viewer.id, place.id) is not none }

  access.open_all(state, viewer, @ids())
}

// Whether it's past `start` and not past `end`, in a list that's newest first. A none leaves that
// side open.
pub spec fn Place.is_within(self, start: Place?, end: Place?) -> Bool {
  (start is not some(seen) or @is_older_than(seen))
    and not (end is some(last) and @is_older_than(last))
}

pub spec fn Place.is_within_oldest_first(self, start: Place?, end: Place?) -> Bool {
  (start is not some(seen) or seen.is_older_than(self))
    and not (end is some(last) and last.is_older_than(self))
}

// Returns a part of a list that has been found in full.
pub fn oldest_first(all: [Place], start: Place?, limit: PageSize) -> Part {
  proved require is_oldest_first(all)
  claim every place: Place {
    result.shown.has(place) == (all.has(place) and place.is_within_oldest_first(start, result.end))
  }

  claim is_oldest_first(result.shown)
  claim result.end is none or (result.shown.size == limit and result.end == result.shown.last())

  skipped = if start is some(seen) {
    all.partition_point(place => place.key() <= seen.key())
  } else {
    0
  }

  Part.of(all[skipped..], limit)
}

// Returns a part of the list of notes that pass the test. It doesn't look further back than
// `since`.
pub fn newest_first(
  state: State,
  viewer: Viewer,
  start: Place?,
  limit: PageSize,
  since: Moment?,
  test: pure fn(Note) -> Bool,
) -> Part {
  proved require are_all_since(state, viewer.id, since, test)
  claim every place: Place {
    result.shown.has(place)
      == (stands_at(state, viewer.id, place, test) and place.is_within(start, result.end))
  }

  claim is_newest_first(result.shown)
  claim result.end is none or (result.shown.size == limit and result.end == result.shown.last())

  claim result.is_top(
    limit,
    place => stands_at(state, viewer.id, place, test) and place.is_within(start, none),
  )

  Part.of(newest(state, viewer, start, limit + 1, since, test), limit)
}

pub fn all_notes(state: State, viewer: Viewer, start: Place?, limit: PageSize) -> Part {
  newest_first(state, viewer, start, limit, none, _ => true)
}

// Returns a part of a list that goes by `date`. That has to be when a note was posted, and no
// earlier than `since`, unless the note has had another subject. No index knows the dates of those
// that have, so they're all looked at.
pub fn newest_by_date(
  state: State,
  viewer: Viewer,
  start: Place?,
  limit: PageSize,
  since: Moment,
  date: pure fn(Note) -> Moment?,
) -> Part {
  proved require are_dated_as_posted(state, viewer.id, since, date)
  claim every place: Place {
    result.shown.has(place)
      == (is_dated_at(state, viewer.id, place, date) and place.is_within(start, result.end))
  }

  claim is_newest_first(result.shown)
  claim result.end is none or (result.shown.size == limit and result.end == result.shown.last())
  claim result.is_top(
    limit,
    place => is_dated_at(state, viewer.id, place, date) and place.is_within(start, none),
  )

  Part.of(newest_dated(state, viewer, start, limit + 1, since, date), limit)
}

pub spec fn are_dated_as_posted(
  state: State,
  member_id: Text,
  since: Moment,
  date: fn(Note) -> Moment?,
) -> Bool {
  every id: Text {
    if visible(state, member_id, id) is some(note)
        and note.former.is_empty()
        and date(note) is some(time) {
      time == note.posted and since <= time
    }
  }
}

fn newest_dated(
  state: State,
  viewer: Viewer,
  start: Place?,
  count: Size,
  since: Moment,
  date: pure fn(Note) -> Moment?,
) -> List<Place> {
  proved require are_dated_as_posted(state, viewer.id, since, date)
  claim are_newest(
    result,
    count,
    place => is_dated_at(state, viewer.id, place, date) and place.is_within(start, none),
  )

  unmoved = newest(state, viewer, start, count, since, note => {
    note.former.is_empty() and date(note) is not none
  })

  ids = unmoved.map(place => place.id) + moved_ids(state, viewer)
  all = past(places_by(state, viewer, ids, date), start)
  proof first_are_newest(
    all,
    unmoved,
    count,
    place => is_dated_at(state, viewer.id, place, date) and place.is_within(start, none),
  )

  all.first_items(count)
}

// `all` needn't have the places that are older than `count` of its own.
proof fn first_are_newest(all: [Place], known: [Place], count: Int, belongs: fn(Place) -> Bool) {
  require count >= 0, is_newest_first(all), is_newest_first(known)
  require every place in all { belongs(place) }
  require every place in known { all.has(place) }
  require every place: Place {
    if belongs(place) and not all.has(place) {
      known.size == count and every listed in known { place.is_older_than(listed) }
    }
  }

  claim are_newest(all[..min(count, all.size)], count, belongs)

  if known.size == count and count > 0 { stands_no_sooner(all, known, count - 1) }
}

proof fn stands_no_sooner(all: [Place], known: [Place], at: Int) {
  require is_newest_first(all), is_newest_first(known), 0 <= at < known.size
  require every place in known { all.has(place) }
  claim any i in at..all.size { all[i] == known[at] }

  if at > 0 { stands_no_sooner(all, known, at - 1) }
}

// Turns a list round, and leaves out what isn't past `start`.
fn past(places: [Place], start: Place?) -> List<Place> {
  proved require is_oldest_first(places)
  claim is_newest_first(result)
  claim every place: Place {
    result.has(place) == (places.has(place) and place.is_within(start, none))
  }

  places.filter(place => start is not some(seen) or place.key() < seen.key()).reversed()
}

fn moved_ids(state: State, viewer: Viewer) -> List<Text> {
  claim every id: Text {
    if visible(state, viewer.id, id) is some(note) and not note.former.is_empty() { result.has(id) }
  }

  audiences = state.groups_of(viewer.id) + [everyone]
  var ids = List<Text>()
  for done, audience in audiences {
    invariant every id: Text {
      if has_moved(state, id)
          and any earlier in audiences[..done] { state.notes.row(id)?.owner == earlier } {
        ids.has(id)
      }
    }

    ids.append(moved_for(state, audience))
  }

  ids
}

spec fn has_moved(state: State, id: Text) -> Bool {
  state.notes.row(id) is some(stored)
    and inside(stored) is some(note)
    and not note.former.is_empty()
}

fn moved_for(state: State, audience: Text) -> List<Text> {
  claim every id: Text {
    if has_moved(state, id) and state.notes.row(id)?.owner == audience { result.has(id) }
  }

  state.notes.all_with_key(it => it.moved, audience).keys()
}

pub spec fn are_all_since(
  state: State,
  member_id: Text,
  since: Moment?,
  test: fn(Note) -> Bool,
) -> Bool {
  every place: Place {
    if stands_at(state, member_id, place, test) { (since else place.time) <= place.time }
  }
}

// Whether these are the `count` newest of the places that belong, or else all of them.
spec fn are_newest(places: [Place], count: Int, belongs: fn(Place) -> Bool) -> Bool {
  is_newest_first(places)
    and places.size <= count
    and (every place in places { belongs(place) })
    and every place: Place {
      if belongs(place) and not places.has(place) {
        places.size == count and every listed in places { place.is_older_than(listed) }
      }
    }
}

// Whether it has the newest places that belong, and has an end just if there are more.
pub spec fn Part.is_top(self, limit: Int, belongs: fn(Place) -> Bool) -> Bool {
  has_more = any place: Place { belongs(place) and not @shown.has(place) }
  are_newest(@shown, limit, belongs) and @end == if has_more { @shown.last() } else { none }
}

// Works back through the index a stretch at a time, until it has enough.
fn newest(
  state: State,
  viewer: Viewer,
  start: Place?,
  count: Size,
  since: Moment?,
  test: pure fn(Note) -> Bool,
) -> List<Place> {
  proved require are_all_since(state, viewer.id, since, test)
  claim are_newest(
    result,
    count,
    place => stands_at(state, viewer.id, place, test) and place.is_within(start, none),
  )

  var found = List<Place>(), reached = copy start
  loop {
    invariant is_newest_first(found)
    invariant if reached is none { start is none and found.is_empty() }
    invariant if reached is some(last) {
      (start is not some(first) or not first.is_older_than(last)) and every place: Place {
        found.has(place)
          == (stands_at(state, viewer.id, place, test) and place.is_within(start, last))
      }
    }

    floor = step_back(state, reached?.time, since)
    found.append(stretch(state, viewer, reached, floor else since, test))
    if found.size >= count { return found.first_items(count) }

    // No id comes before "", so this is past every note of that moment.
    reached = Place { time: floor else return found, id: "" }
  }
}

// Returns the notes that are past `start`, and no older than `earliest`.
fn stretch(
  state: State,
  viewer: Viewer,
  start: Place?,
  earliest: Moment?,
  test: pure fn(Note) -> Bool,
) -> List<Place> {
  claim is_newest_first(result)
  claim every place: Place {
    result.has(place)
      == (stands_at(state, viewer.id, place, test)
        and place.is_within(start, none)
        and (earliest else place.time) <= place.time)
  }

  places_of(state, viewer, ids_between(state, earliest, start?.time), test)
    .filter(
      place => (start is not some(seen) or place.key() < seen.key())
        and (earliest else place.time) <= place.time
    )
    .reversed()
}

const step_size = 100

// Returns the time of the note that's `step_size` before `latest`, if that's within `since`. It
// counts notes that the viewer can't see, but it only sets how many are read at once.
fn step_back(state: State, latest: Moment?, since: Moment?) -> Moment? {
  claim if result is some(time) and latest is some(limit) { time < limit }

  var walk = state.notes.all_by(it => it.posted).before(latest)
  if since is some(time) { walk = walk.from(time) }
  earliest = try walk.reversed().limit(step_size).map(row => row.walk_key()).get(step_size - 1)
  if latest is some(limit) and earliest >= limit { panic("the walk is before that time") }
  earliest
}

fn ids_between(state: State, earliest: Moment?, latest: Moment?) -> List<Text> {
  claim every id: Text {
    if state.notes.row(id) is some(stored)
        and inside(stored)?.posted is some(time)
        and (earliest else time) <= time <= (latest else time) {
      result.has(id)
    }
  }

  var walk = state.notes.all_by(it => it.posted)
  if earliest is some(time) { walk = walk.from(time) }
  if latest is some(time) { walk = walk.through(time) }
  walk.keys()
}

pub fn Place.cursor(self) -> Text { "{@time.micros()}.{@id}" }

// Returns none for anything but a cursor, and the list then starts from its top.
pub fn Place.from_cursor(cursor: Str) -> Place? {
  (micros, id) = cursor.cut('.')
  Place { time: try Moment.checked_from_micros(try micros.to_int()), id: try id }
}

pub proof fn cursor_reads_back(place: Place) { claim Place.from_cursor(place.cursor()) == place }

// The lemmas from here on say that the claims above leave only one answer. src/privacy.stet uses
// them to show that two runs agree.
pub proof fn same_places(one: [Place], other: [Place]) {
  require is_oldest_first(one), is_oldest_first(other)
  require every place: Place { one.has(place) == other.has(place) }
  claim one == other

  same_members_sorted(one, other, (a, b) => a.is_older_than(b))
}

proof fn newest_agree(one: [Place], other: [Place], count: Int, belongs: fn(Place) -> Bool) {
  require are_newest(one, count, belongs), are_newest(other, count, belongs)
  claim one == other

  prove every at in 0..=min(one.size, other.size) { one[..at] == other[..at] } by {
    newest_agree_up_to(one, other, count, belongs, at)
  }

  spec shorter = min(one.size, other.size)
  prove one[..shorter] == other[..shorter]
}

proof fn newest_agree_up_to(
  one: [Place],
  other: [Place],
  count: Int,
  belongs: fn(Place) -> Bool,
  size: Int,
) {
  require are_newest(one, count, belongs), are_newest(other, count, belongs)
  require 0 <= size <= min(one.size, other.size)
  claim every at in 0..size { one[at] == other[at] }

  if size > 0 {
    newest_agree_up_to(one, other, count, belongs, size - 1)
    prove belongs(one[size - 1]) and belongs(other[size - 1])

    // Whichever were newer would be missing from the other list.
    prove not one[size - 1].is_older_than(other[size - 1])
    prove not other[size - 1].is_older_than(one[size - 1])
  }
}

// There's only one first part of a list.
pub proof fn same_part(one: Part, other: Part, limit: Int, belongs: fn(Place) -> Bool) {
  require one.is_top(limit, belongs), other.is_top(limit, belongs)
  claim one == other

  newest_agree(one.shown, other.shown, limit, belongs)
}
