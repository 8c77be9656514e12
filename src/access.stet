// Who may do what. Handlers ask these functions, and don't test the caller themselves. Nor can they
// look inside a note in any other way.
import error
import server/http
import server/private_rows { Private }
import server/saved_state { Tx }
import ./discussion { Distance, handed_down }
import ./note { everyone, Note, Stub }
import ./state { Group, rabbi_role, State }

// The note with this id, if there is one and the member may see it. This is all that a reply to
// them may depend on. It doesn't call the tests below, so that a slip there can't change it too.
pub spec fn visible(state: State, member_id: Text, id: Text) -> Note? {
  stored = try state.notes.row(id)
  if stored.owner != everyone and state.seats.row((stored.owner, member_id)) is none { return none }
  stored.read(private_rows.read_as(stored.owner))
}

// The same for a note's place in its discussion, even if the note has been removed.
pub spec fn visible_stub(state: State, member_id: Text, id: Text) -> Stub? {
  if visible(state, member_id, id) is some(found) {
    return Stub { reply_to: found.reply_to, subject: found.subject, inherited: found.inherited }
  }

  stored = try state.stubs.row(id)
  if stored.owner != everyone and state.seats.row((stored.owner, member_id)) is none { return none }
  stored.read(private_rows.read_as(stored.owner))
}

pub spec fn sees_same_notes(one: State, other: State, member_id: Text) -> Bool {
  every id: Text { visible(one, member_id, id) == visible(other, member_id, id) }
}

// Whether the two differ only in notes that the member may not see, and in stubs that aren't above
// any that they may. A hidden reply can be all that keeps a stub.
pub spec fn look_alike(one: State, other: State, member_id: Text) -> Bool {
  identical(other, State { ..one, notes: other.notes, stubs: other.stubs })
    and (every id: Text, distance: Distance {
      visible(one, member_id, id) is none
        or handed_down(one, member_id, id, distance.between)
          == handed_down(other, member_id, id, distance.between)
    })
    and sees_same_notes(one, other, member_id)
    and every id: Text {
      visible(one, member_id, id) is none or one.notes.row(id)?.owner == other.notes.row(id)?.owner
    }
}

// Who is asking.
pub check Viewer { pub readonly id: Text, is_rabbi: Bool }

pub fn viewer_for(caller: http.SignedIn<Text>) -> Viewer {
  claim result.id == caller.id

  Viewer { id: caller.id, is_rabbi: caller.role >= rabbi_role }
}

// Who a change is for. Use this inside a change, so that a proof of the rules knows it too.
pub fn writer_for(tx: Tx) -> Viewer {
  claim result.id == tx.user_id

  Viewer { id: tx.user_id, is_rabbi: tx.role >= rabbi_role }
}

// Whether the viewer may know of the group, and see its members and schedule. That's not its notes.
pub fn Viewer.knows_of(self, state: State, group_id: Str, found: Group) -> Bool {
  not found.is_private or @is_rabbi or state.is_in_group(group_id, @id)
}

// To an outsider, a private group is as if it didn't exist.
pub fn group(state: State, viewer: Viewer, id: Str) -> Group {
  found = error.found(state.groups.get(id))
  if not viewer.knows_of(state, id, found) { fail error.not_found() }
  found
}

// The rabbi can't add anyone to a private group from outside, since that would be a way to read it.
pub fn permit_admitting(state: State, viewer: Viewer, group_id: Str, member_id: Str) {
  is_open = not group(state, viewer, group_id).is_private
  if state.is_in_group(group_id, viewer.id) { return }
  if not (is_open and (viewer.is_rabbi or member_id == viewer.id)) { fail not_in_group() }
}

pub fn permit_dismissing(state: State, viewer: Viewer, group_id: Str, member_id: Str) {
  _ = group(state, viewer, group_id)
  if not viewer.is_rabbi and member_id != viewer.id {
    fail error.forbidden("Only the rabbi can remove someone else.", code: "not_allowed")
  }
}

// Returns none if the viewer may not see this note. Every list calls this for each of its rows.
pub fn read_note(state: State, viewer: Viewer, stored: Private<Note>) -> read Note? {
  claim (result is not none)
    == (stored.owner == everyone or state.seats.row((stored.owner, viewer.id)) is not none)

  if not state.is_in_audience(stored.owner, viewer.id) { return none }
  stored.read(private_rows.read_as(stored.owner))
}

// The same for what's left of a removed note.
pub fn read_stub(state: State, viewer: Viewer, stored: Private<Stub>) -> read Stub? {
  claim (result is not none)
    == (stored.owner == everyone or state.seats.row((stored.owner, viewer.id)) is not none)

  if not state.is_in_audience(stored.owner, viewer.id) { return none }
  stored.read(private_rows.read_as(stored.owner))
}

// A note that the viewer may not see gets 404, as if it didn't exist.
pub fn note(state: State, viewer: Viewer, id: Str) -> Note {
  claim if visible(state, viewer.id, id) is some(found) {
    succeeds and result == found
  } else {
    fails
  }

  stored = error.found(state.notes.get(id))
  read_note(state, viewer, stored) else fail error.not_found()
}

pub fn may_see(state: State, viewer: Viewer, id: Str) -> Bool {
  claim result == (visible(state, viewer.id, id) is not none)

  state.notes.read(id, stored => read_note(state, viewer, stored) is not none) == true
}

pub fn stub(state: State, viewer: Viewer, id: Str) -> Stub? {
  claim result == visible_stub(state, viewer.id, id)

  of_note = state.notes.read(id, stored => read_note(state, viewer, stored)?.stub())
  if of_note is some(some(found)) { return found }
  stored = try state.stubs.get(id)
  read_stub(state, viewer, stored)
}

// Opens a note that has been found for the viewer.
pub fn open(state: State, viewer: Viewer, id: Text) -> Note {
  proved require visible(state, viewer.id, id) is not none
  claim visible(state, viewer.id, id) == result

  note(state, viewer, id) catch _ { panic("the viewer may see it") }
}

pub fn open_all(state: State, viewer: Viewer, ids: [Text]) -> List<Note> {
  proved require every id in ids { visible(state, viewer.id, id) is not none }
  claim result.size == ids.size
    and every at, id in ids { visible(state, viewer.id, id) == result[at] }

  ids.map(id => open(state, viewer, id))
}

// Returns the ids of the notes that the viewer may see, and that cite or inherit any of the works.
pub fn notes_in(state: State, viewer: Viewer, works: [Text]) -> Set<Text> {
  claim every id: Text {
    result.has(id)
      == (visible(state, viewer.id, id) is some(found)
        and any work in works { found.is_in_work(work) })
  }

  audiences = state.audiences_of(viewer.id)
  var ids = Set<Text>()
  for done, audience in audiences {
    invariant every id: Text {
      ids.has(id) == any earlier in audiences[..done] {
        any work in works { is_filed(state, id, earlier, work) }
      }
    }

    ids.extend(filed_under(state, audience, works))
  }

  ids
}

spec fn is_filed(state: State, id: Text, audience: Text, work: Text) -> Bool {
  state.notes.row(id) is some(stored)
    and stored.read(private_rows.read_as(audience)) is some(found)
    and found.is_in_work(work)
}

fn filed_under(state: State, audience: Text, works: [Text]) -> List<Text> {
  claim every id: Text {
    result.has(id) == any work in works { is_filed(state, id, audience, work) }
  }

  var ids = List<Text>()
  for done, work in works {
    invariant every id: Text {
      ids.has(id) == any earlier in works[..done] { is_filed(state, id, audience, earlier) }
    }

    ids.append(state.notes.all_with_key(it => it.cited, (audience, work)).keys())
  }

  ids
}

// Returns who may read a note that's written for this group. Only its members may write one.
pub fn audience_for(state: State, viewer: Viewer, group_id: Text?) -> Text {
  id = group_id else return everyone
  is_private = group(state, viewer, id).is_private
  if not state.is_in_group(id, viewer.id) { fail not_in_group() }
  if is_private { id } else { everyone }
}

// Returns the group that a new note is for. A reply to a private note stays in that note's group.
pub fn group_for_note(state: State, viewer: Viewer, asked: Text?, reply_to: Text?) -> Text? {
  parent_id = reply_to else return asked
  audience = error.found(state.notes.get(parent_id)).owner
  if not state.is_in_audience(audience, viewer.id) { fail error.not_found() }
  if audience == everyone { return asked }
  if asked is some(other) and other != audience {
    fail error.forbidden("A reply to a private note stays in its group.", code: "stays_in_group")
  }

  if not group(state, viewer, audience).is_private { panic("only a private group is an audience") }
  audience
}

pub fn permit_removing(state: State, viewer: Viewer, note_id: Str) {
  if note(state, viewer, note_id).author != viewer.id {
    fail error.forbidden("Only its author can remove a note.", code: "not_allowed")
  }
}

// Returns the note, if the viewer may revise it. As when it was posted, they have to be in its
// group.
pub fn note_to_revise(state: State, viewer: Viewer, note_id: Str) -> Note {
  found = note(state, viewer, note_id)
  if found.author != viewer.id {
    fail error.forbidden("Only its author can revise a note.", code: "not_allowed")
  }

  if found.group is some(id) and not state.is_in_group(id, viewer.id) { fail not_in_group() }
  found
}

fn not_in_group() -> error.Error {
  error.forbidden("Only the group's members can do that.", code: "not_in_group")
}
