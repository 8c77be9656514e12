// These tests break each rule in `State.rules` on purpose. The routes never do, so nothing else
// would notice if a rule were weakened or removed.
import ./library { Work }
import ./samples { plain_note }
import ./verses

const ruth = Work { name: "Ruth", abbreviations: [], chapters: [22, 23, 18, 22] }

fn note_by(author: Str, group: Text?, audience: Str, reply_to: Text? = none) -> Private<Note> {
  Private(audience, Note { ..plain_note, author, author_name: author, group, reply_to })
}

// Ann is in a private group and an open one, and has written a note for the private one.
fn sample() -> State {
  var state = State {}
  for (id, is_private) in [("private", true), ("open", false)] {
    state.groups.put(id, Group { name: "Study", is_private })
    state.seats.put((id, "ann"), Seat { name: "Ann" })
  }

  state.library.works.put("ruth", ruth)
  state.notes.put("first", note_by("ann", "private", "private"))
  state
}

// Returns whether the rules let `user_id` make this edit. The rabbi's id is "rabbi".
fn is_allowed(user_id: Str, make_edit: fn(edit State)) -> Bool {
  is_allowed_on(sample(), user_id, make_edit)
}

fn is_allowed_on(before: State, user_id: Str, make_edit: fn(edit State)) -> Bool {
  role = if user_id == "rabbi" { rabbi_role } else { 0 }
  var after = copy before, tx = saved_state.fake_tx(user_id, Moment.epoch(), role)
  make_edit(edit after)
  saved_state.run_rules(before, after, edit tx)
  tx.broken_rule is none
}

test "only the rabbi changes the tables" {
  shorter = Work { ..ruth, chapters: [22] }
  expect is_allowed("rabbi", state => state.library.works.put("ruth", shorter))
  expect not is_allowed("ann", state => state.library.works.put("ruth", shorter))
  expect not is_allowed("rabbi", state => state.library.works.remove("ruth"))
  expect not is_allowed("rabbi", state => state.library.works.put("ruth", Work {
    ..ruth,
    is_commentary: true,
  }))
}

test "only the rabbi changes the links" {
  place = verses.Place { chapter: 1, verse: 1 }
  to = Passage { work: "ruth", range: verses.Range { first: place, last: place } }
  link = library.Link { from: Passage { ..to, commentator: "rashi" }, to }
  expect is_allowed("rabbi", state => state.library.links.put(("rashi", 0), link))
  expect not is_allowed("ann", state => state.library.links.put(("rashi", 0), link))
}

test "only the rabbi changes a schedule" {
  key = ("open", time.date(Moment.epoch()))
  expect is_allowed("rabbi", state => state.readings.put(key, Reading { passages: [] }))
  expect not is_allowed("ann", state => state.readings.put(key, Reading { passages: [] }))
}

test "only the rabbi invites" {
  invitation = Invitation { by: "rabbi", expires: Moment.epoch() }
  expect is_allowed("rabbi", state => state.invitations.put([0; 32], invitation))
  expect not is_allowed("ann", state => state.invitations.put([0; 32], invitation))
}

test "only the rabbi adds a group, and it then stays private or open" {
  open = Group { name: "Study", is_private: false }
  expect is_allowed("rabbi", state => state.groups.put("new", open))
  expect not is_allowed("ann", state => state.groups.put("new", open))
  expect not is_allowed("rabbi", state => state.groups.put("private", open))
  expect not is_allowed("rabbi", state => state.groups.remove("private"))
}

test "only a private group's members add to it" {
  seat = Seat { name: "Bo" }
  expect is_allowed("ann", state => state.seats.put(("private", "bo"), seat))
  expect is_allowed("bo", state => state.seats.put(("open", "bo"), seat))
  expect not is_allowed(each("bo", "rabbi"), state => state.seats.put(("private", "bo"), seat))
}

// Ann's note, as it would be after a fair revision.
fn revised() -> Note {
  Note { ..look_inside(note_by("ann", "private", "private")), revision: 2, edited: Moment.epoch() }
}

test "a note is added, revised or removed only by its author" {
  var shared = sample()
  for id in ["bo", "rabbi"] { shared.seats.put(("private", id), Seat { name: id }) }
  user_id = each("ann", "bo", "rabbi")
  expect is_allowed_on(
    shared,
    user_id,
    state => state.notes.put("first", Private("private", revised())),
  ) == (user_id == "ann")

  expect is_allowed("ann", state => state.notes.remove("first"))
  expect not is_allowed(each("bo", "rabbi"), state => state.notes.remove("first"))
  expect not is_allowed("bo", state => state.notes.put("new", note_by("ann", none, everyone)))
  expect not is_allowed("ann", state => state.notes.put("first", note_by("ann", none, everyone)))
}

test "a revision is counted, and keeps its note's author, time and place" {
  fair = revised()
  wrong = each(
    Private("private", Note { ..fair, revision: 1 }),
    Private("private", Note { ..fair, revision: 3 }),
    Private("private", Note { ..fair, edited: none }),
    Private("private", Note { ..fair, author: "bo" }),
    Private("private", Note { ..fair, posted: Moment.from_ms(1) }),
    Private("private", Note { ..fair, reply_to: "first" }),
    Private("private", Note { ..fair, group: "open" }),
    Private(everyone, Note { ..fair, group: "open" }),
    Private(everyone, fair),
  )
  expect not is_allowed("ann", state => state.notes.put("first", wrong))
}

test "a note for a private group is for that group alone" {
  expect is_allowed("ann", state => state.notes.put("new", note_by("ann", "private", "private")))
  expect is_allowed("ann", state => state.notes.put("new", note_by("ann", "open", everyone)))
  expect not is_allowed(
    "ann",
    state => state.notes.put("new", note_by("ann", "private", each(everyone, "open"))),
  )
}

test "only a group's members write for it" {
  (group, audience) = each(("private", "private"), ("open", everyone))
  expect is_allowed("ann", state => state.notes.put("new", note_by("ann", group, audience)))
  expect not is_allowed("bo", state => state.notes.put("new", note_by("bo", group, audience)))
}

test "a reply to a private note stays in its group" {
  expect is_allowed(
    "ann",
    state => state.notes.put("new", note_by("ann", "private", "private", "first")),
  )
  expect not is_allowed(
    "ann",
    state => state.notes.put("new", note_by("ann", none, everyone, "first")),
  )
}

// Ann's first note is answered by a second, and that by a third.
fn discussion() -> State {
  var state = sample()
  state.notes.put("second", note_by("ann", "private", "private", "first"))
  state.notes.put("third", note_by("ann", "private", "private", "second"))
  state
}

test "a removed note has a stub just while there's a note below it" {
  var state = discussion()
  for id in each(["first", "second"], ["second", "first"]) { state.remove_note(id) }
  expect state.stubs.all().keys() == ["first", "second"]
  expect is_allowed_on(state, "ann", after => after.remove_note("third"))
  expect not is_allowed_on(state, "ann", after => after.stubs.remove(each("first", "second")))

  state.remove_note("third")
  expect state.stubs.size() == 0
  expect not is_allowed_on(discussion(), "ann", after => after.notes.remove("second"))
}

test "closing an account leaves no stub of a discussion that nobody else joined" {
  var state = discussion(), tx = saved_state.fake_tx("ann", Moment.epoch(), 0)
  expect not state.remove_member(edit tx, "ann")
  expect state.notes.size() == 0 and state.stubs.size() == 0
}

test "a stub has its note's last subject, place and audience" {
  stub = Stub { reply_to: "first", subject: [], inherited: [] }
  expect is_allowed_on(discussion(), "ann", state => state.remove_note("second"))
  expect not is_allowed_on(
    discussion(),
    "ann",
    state => state.stubs.put("second", Private("private", stub)),
  )

  wrong = each(Private(everyone, stub), Private("private", Stub { ..stub, reply_to: none }))
  expect not is_allowed_on(discussion(), "ann", state => {
    state.remove_note("second")
    state.stubs.put("second", wrong)
  })
}

fn note_citing(work: Str, chapter: Int, verse: Int) -> Private<Note> {
  place = verses.Place { chapter, verse }
  passage = Passage { work, range: verses.Range { first: place, last: place } }
  Private(everyone, Note {
    ..plain_note,
    citations: [citations.Citation { written: "a", passage }],
  })
}

test "a new or revised note's citations are in the tables" {
  expect is_allowed("ann", state => state.notes.put("new", note_citing("ruth", 4, 22)))
  (work, chapter, verse) = each(("ruth", 4, 23), ("ruth", 5, 1), ("job", 1, 1))
  expect not is_allowed("ann", state => state.notes.put("new", note_citing(work, chapter, verse)))
  cited = look_inside(note_citing(work, chapter, verse)).citations
  wrong = Private("private", Note { ..revised(), citations: cited })
  expect not is_allowed("ann", state => state.notes.put("first", wrong))
}

test "a member marks only their own notices as seen" {
  expect is_allowed("ann", state => state.notices_seen.put("ann", Moment.epoch()))
  expect not is_allowed("bo", state => state.notices_seen.put("ann", Moment.epoch()))
}

fn add_notes(edit state: State, count: Int) {
  for i in 0..count { state.notes.put("{i}", note_by("bo", none, everyone)) }
}

test "a member has at most 10,000 notes" {
  expect is_allowed("bo", state => add_notes(edit state, 10_000))
  expect not is_allowed("bo", state => add_notes(edit state, 10_001))
}

test "a closed account's notes are removed a batch at a time, until none is left" {
  var state = sample(), tx = saved_state.fake_tx("bo", Moment.epoch(), 0)
  add_notes(edit state, removals_per_change + 1)
  expect state.remove_member(edit tx, "bo") and state.notes_by("bo").size == 1
  expect not state.remove_member(edit tx, "bo") and state.notes.all().keys() == ["first"]
}
