// These tests break each rule in `State.rules` on purpose. The routes never do, so nothing else
// would notice if a rule were weakened or removed.
import ./library { Work }

// Ann is in a private group and an open one.
fn sample() -> State {
  var state = State {}
  for (id, is_private) in [("private", true), ("open", false)] {
    state.groups.put(id, Group { name: "Study", is_private })
    state.seats.put((id, "ann"), Seat { name: "Ann" })
  }

  state
}

// Returns whether the rules let `user_id` make this edit. The rabbi's id is "rabbi".
fn is_allowed(user_id: Str, make_edit: fn(edit State)) -> Bool {
  before = sample()
  role = if user_id == "rabbi" { rabbi_role } else { 0 }
  var after = copy before, tx = saved_state.fake_tx(user_id, Moment.epoch(), role)
  make_edit(edit after)
  saved_state.run_rules(before, after, edit tx)
  tx.broken_rule is none
}

test "only the rabbi changes the tables" {
  ruth = Work { name: "Ruth", abbreviations: [], chapters: [22, 23, 18, 22] }
  expect is_allowed("rabbi", state => state.library.works.put("ruth", ruth))
  expect not is_allowed("ann", state => state.library.works.put("ruth", ruth))
}

test "only the rabbi invites" {
  invitation = Invitation { by: "rabbi", expires: Moment.epoch() }
  expect is_allowed("rabbi", state => state.invitations.put([0; 32], invitation))
  expect not is_allowed("ann", state => state.invitations.put([0; 32], invitation))
}

test "only the rabbi adds a group, and it then stays private or open" {
  open = Group { name: "Study", is_private: false }
  expect is_allowed("rabbi", state => state.groups.put("new", open))
  expect not is_allowed("ann", state => state.groups.put("new", open))
  expect not is_allowed("rabbi", state => state.groups.put("private", open))
  expect not is_allowed("rabbi", state => state.groups.remove("private"))
}

test "only a private group's members add to it" {
  seat = Seat { name: "Bo" }
  expect is_allowed("ann", state => state.seats.put(("private", "bo"), seat))
  expect is_allowed("bo", state => state.seats.put(("open", "bo"), seat))
  expect not is_allowed(each("bo", "rabbi"), state => state.seats.put(("private", "bo"), seat))
}
