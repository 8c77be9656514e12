// Who may do what. Handlers ask these functions, and don't test the caller themselves.
import error
import server/http
import server/saved_state { Tx }
import ./state { Group, rabbi_role, State }

// Who is asking.
pub check Viewer { pub readonly id: Text, is_rabbi: Bool }

pub fn viewer_for(caller: http.SignedIn<Text>) -> Viewer {
  claim result.id == caller.id

  Viewer { id: caller.id, is_rabbi: caller.role >= rabbi_role }
}

// Who a change is for. Use this inside a change, so that a proof of the rules knows it too.
pub fn writer_for(tx: Tx) -> Viewer {
  claim result.id == tx.user_id

  Viewer { id: tx.user_id, is_rabbi: tx.role >= rabbi_role }
}

// Whether the viewer may know of the group, and see its members and schedule. That's not its notes.
pub fn Viewer.knows_of(self, state: State, group_id: Str, found: Group) -> Bool {
  not found.is_private or @is_rabbi or state.is_in_group(group_id, @id)
}

// To an outsider, a private group is as if it didn't exist.
pub fn group(state: State, viewer: Viewer, id: Str) -> Group {
  found = error.found(state.groups.get(id))
  if not viewer.knows_of(state, id, found) { fail error.not_found() }
  found
}

// The rabbi can't add anyone to a private group from outside, since that would be a way to read it.
pub fn permit_admitting(state: State, viewer: Viewer, group_id: Str, member_id: Str) {
  is_open = not group(state, viewer, group_id).is_private
  if state.is_in_group(group_id, viewer.id) { return }
  if not (is_open and (viewer.is_rabbi or member_id == viewer.id)) { fail not_in_group() }
}

pub fn permit_dismissing(state: State, viewer: Viewer, group_id: Str, member_id: Str) {
  _ = group(state, viewer, group_id)
  if not viewer.is_rabbi and member_id != viewer.id {
    fail error.forbidden("Only the rabbi can remove someone else.", code: "not_allowed")
  }
}

fn not_in_group() -> error.Error {
  error.forbidden("Only the group's members can do that.", code: "not_in_group")
}
