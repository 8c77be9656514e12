// How many replies a note has, for the member who's shown it.
//
// That's worked out for each request, so being answered never changes a note's row. The indexes go
// by audience, so a hidden reply is never looked at, and a long discussion costs no more than a
// short one.
import server/private_rows { Private }
import ./access { Viewer, visible }
import ./note { inside, Note }
import ./state { State }

// `latest` is when the last of them was posted.
pub data Tally { count: Int, latest: Moment? }

// When `reply` was posted, if it answers this note directly and the member may see it.
spec fn answered_at(state: State, member_id: Text, id: Text, reply: Text) -> Moment? {
  note = try visible(state, member_id, reply)
  if note.reply_to == id { note.posted } else { none }
}

spec fn count_where(state: State, test: fn(Text) -> Bool) -> Int {
  state.notes.contents().keys().count(test)
}

pub spec fn Tally.is_of(self, state: State, member_id: Text, id: Text) -> Bool {
  opaque
  @count == count_where(state, reply => answered_at(state, member_id, id, reply) is not none)
    and is_latest(@latest, reply => answered_at(state, member_id, id, reply))
}

// Whether it's the latest of the notes' dates, or none if no note has one.
spec fn is_latest(latest: Moment?, date: fn(Text) -> Moment?) -> Bool {
  (latest is none or any reply: Text { date(reply) == latest }) and every reply: Text {
    if date(reply) is some(time) { latest is some(last) and time <= last }
  }
}

pub fn Tally.of(state: State, viewer: Viewer, id: Text) -> Tally {
  claim result.is_of(state, viewer.id, id)

  audiences = state.audiences_of(viewer.id)
  prove every reply: Text {
    filed_at(state, audiences, id, reply) == answered_at(state, viewer.id, id, reply)
  }

  Tally {
    count: count_among(state, audiences, id),
    latest: latest_among(state, viewer, audiences, id),
  }
}

pub spec fn are_of(tallies: [Tally], state: State, member_id: Text, ids: [Text]) -> Bool {
  tallies.size == ids.size and every at, id in ids { tallies[at].is_of(state, member_id, id) }
}

pub fn of_each(state: State, viewer: Viewer, ids: [Text]) -> List<Tally> {
  claim are_of(result, state, viewer.id, ids)

  ids.map(id => Tally.of(state, viewer, id))
}

// When `reply` was posted, if it answers this note directly and is for one of the audiences.
spec fn filed_at(state: State, audiences: [Text], id: Text, reply: Text) -> Moment? {
  stored = try state.notes.row(reply)
  note = try inside(stored)
  if audiences.has(stored.owner) and note.reply_to == id { note.posted } else { none }
}

fn count_among(state: State, audiences: [Text], id: Text) -> Int {
  proved require audiences.all_distinct(it => it)
  claim result == count_filed(state, audiences, id)

  var count = 0
  for done, audience in audiences {
    invariant count == count_filed(state, audiences[..done], id)

    proof counts_add(state, state.notes.contents().keys(), audiences[..done], audience, id)
    count += count_for(state, audience, id)
  }

  count
}

spec fn count_filed(state: State, audiences: [Text], id: Text) -> Int {
  count_where(state, reply => filed_at(state, audiences, id, reply) is not none)
}

fn count_for(state: State, audience: Text, id: Text) -> Int {
  claim result == count_filed(state, [audience], id)

  count = state.notes.count_by(it => it.answering, (audience, id))
  if count == 1 << 50 { panic("no table is so large that the store stops counting") }
  spec indexed = state.notes.rows_with(it => it.answering, (audience, id))
  prove every reply: Text {
    indexed.has(reply) == (filed_at(state, [audience], id, reply) is not none)
  }

  proof has_count(state, indexed, reply => filed_at(state, [audience], id, reply) is not none)
  count
}

fn latest_among(state: State, viewer: Viewer, audiences: [Text], id: Text) -> Moment? {
  proved require every audience in audiences { state.is_in_audience(audience, viewer.id) }
  claim is_latest(result, reply => filed_at(state, audiences, id, reply))

  var latest: Moment? = none
  for done, audience in audiences {
    invariant is_latest(latest, reply => filed_at(state, audiences[..done], id, reply))

    if latest_for(state, viewer, audience, id) is some(time) {
      latest = max(time, latest else time)
    }
  }

  latest
}

fn latest_for(state: State, viewer: Viewer, audience: Text, id: Text) -> Moment? {
  proved require state.is_in_audience(audience, viewer.id)
  claim is_latest(result, reply => filed_at(state, [audience], id, reply))

  newest = try newest_for(state, audience, id)
  try state.notes.read(newest, stored => access.read_note(state, viewer, stored)?.posted)
}

fn newest_for(state: State, audience: Text, id: Text) -> Text? {
  claim if result is some(newest) { filed_at(state, [audience], id, newest) is not none }
  claim every reply: Text {
    if filed_at(state, [audience], id, reply) is some(time) {
      result is some(newest)
        and filed_at(state, [audience], id, newest) is some(last)
        and time <= last
    }
  }

  found = state.notes.all_by(it => it.answering_at).under((audience, id)).reversed().limit(1).keys()
  prove every reply: Text, time: Moment {
    if filed_at(state, [audience], id, reply) == time {
      found.size > 0 and filed_at(state, [audience], id, found[0]) is some(last) and time <= last
    }
  } by {
    prove state.notes.rows_with(it => it.answering_at, (audience, id, time)).has(reply)
  }

  found.first()
}

proof fn counts_add(state: State, ids: [Text], audiences: [Text], next: Text, id: Text) {
  require not audiences.has(next)
  claim ids.count(reply => filed_at(state, audiences + [next], id, reply) is not none)
    == ids.count(reply => filed_at(state, audiences, id, reply) is not none)
      + ids.count(reply => filed_at(state, [next], id, reply) is not none)

  if not ids.is_empty() { counts_add(state, ids[..ids.size - 1], audiences, next, id) }
}

// A map of just the notes that pass the test is as large as their count.
proof fn has_count(state: State, rows: SpecMap<Text, Private<Note>>, test: fn(Text) -> Bool) {
  require every id: Text {
    rows.has(id) == (state.notes.row(id) is not none and test(id))
  }

  claim rows.size() == count_where(state, test)

  passing = state.notes.contents().keys().filter(test)
  pigeonhole(rows.keys(), it => it, passing)
  pigeonhole(passing, it => it, rows.keys())
}

// There's only one tally of a note, and the notes that the member may not see don't affect it.
pub proof fn same_tally(
  one: State,
  other: State,
  member_id: Text,
  id: Text,
  first: Tally,
  second: Tally,
) {
  require access.sees_same_notes(one, other, member_id)
  require first.is_of(one, member_id, id), second.is_of(other, member_id, id)
  claim first == second

  rows =
    one.notes.contents().filter((reply, _) => answered_at(one, member_id, id, reply) is not none)
  has_count(one, rows, reply => answered_at(one, member_id, id, reply) is not none)
  has_count(other, rows, reply => answered_at(other, member_id, id, reply) is not none)
}

pub proof fn same_tallies(
  one: State,
  other: State,
  member_id: Text,
  ids: [Text],
  first: [Tally],
  second: [Tally],
) {
  require access.sees_same_notes(one, other, member_id)
  require are_of(first, one, member_id, ids), are_of(second, other, member_id, ids)
  claim first == second

  prove every at in 0..ids.size { first[at] == second[at] } by {
    same_tally(one, other, member_id, ids[at], first[at], second[at])
  }
}
