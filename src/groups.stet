// The routes for study groups and their members.
import codec
import error
import json { Json }
import server/http { Created, Reply, Request, Response, SignedIn, Staff }
import server/verbs { Verbs }
import ./access
import ./state { database, Group, GroupName, Seat, State }

pub fn add_routes(edit router: http.Router<Text>) {
  router.read("GET /groups", list)
  router.write("POST /groups", create)
  router.write("PUT /groups/:id/members/:name", admit)
  router.write("DELETE /groups/:id/members/:name", dismiss)
}

data GroupView is Json { id: Text, name: Text, private: Bool, members: List<Text> }
data Groups is Json { groups: List<GroupView> }

fn view(state: State, id: Str, group: Group) -> GroupView {
  names = state.seats.all().under(id).values().map(seat => seat.name)
  GroupView { id, name: group.name, private: group.is_private, members: names.sorted() }
}

fn list(caller: SignedIn<Text>, request: Request) -> Groups {
  database.read(request, state => {
    viewer = access.viewer_for(caller)
    known = state.groups.all().to_list().filter(((id, group)) => viewer.knows_of(state, id, group))
    Groups {
      groups: known.map(((id, group)) => view(state, id, group)).sorted_by(it => it.name[..]),
    }
  })
}

// `private` has no default, so that forgetting it can't publish a group's notes.
data NewGroup is Json { name: GroupName, private: Bool, members: List<Text> = [] }

fn create(rabbi: Staff<Text>, request: Request, new: NewGroup) -> Response {
  error.check(
    not (new.private and new.members.is_empty()),
    "A private group needs a first member, who can then add others.",
    code: "no_members",
  )

  // Ids are random, since gaps in a sequence would count the private ones.
  id = codec.hex(Random.bytes(16))
  database.write(request, rabbi, (state, tx) => {
    if state.groups.has(id) { panic("a random id came up twice") }
    group = Group { name: new.name, is_private: new.private }
    state.groups.insert(id, group)
    for name in new.members {
      member = tx.members.any_by_name(name)
        else fail error.bad_request("One of those names isn't a member's.", code: "no_such_member")
      state.seats.put((id, member.id), Seat { name: member.name })
    }

    Created(view(state, id, group)).respond()
  })
}

fn admit(caller: SignedIn<Text>, request: Request, id: Str, name: Str) -> Response {
  database.write(request, caller, (state, tx) => {
    member = error.found(tx.members.any_by_name(name))
    access.permit_admitting(state, access.writer_for(tx), id, member.id)
    state.seats.put((id, member.id), Seat { name: member.name })
    http.empty(204)
  })
}

fn dismiss(caller: SignedIn<Text>, request: Request, id: Str, name: Str) -> Response {
  database.write(request, caller, (state, tx) => {
    member = error.found(tx.members.any_by_name(name))
    access.permit_dismissing(state, access.writer_for(tx), id, member.id)
    if not state.is_in_group(id, member.id) { fail error.not_found() }
    state.seats.remove((id, member.id))

    // Or repeating an old request would show them something of the group again.
    tx.withhold_stored_responses(member.id)
    http.empty(204)
  })
}
