// Joining by the rabbi's invitation, logging in and leaving.
import codec
import error
import json { Json }
import sha256
import server/account
import server/http { Anyone, Created, NoLimit, Request, Response, SignedIn, Staff }
import server/members
import server/saved_state
import server/verbs { Verbs }
import ./state { database, Invitation, rabbi_role, State }

pub fn add_routes(edit router: http.Router<Text>) {
  router.write("POST /invitations", invite)
  router.write("POST /logout", log_out)
  router.write("PUT /members/:name/barred", bar)
  router.write("DELETE /members/:name/barred", readmit)

  // These hash a password, so they get a longer time limit.
  router.with(members.slow, group => {
    group.write("POST /join", join)
    group.write("POST /login", log_in)
    group.write("POST /password", change_password)
    group.write("DELETE /me", leave)
  })

  // Unlike `members.on_removed`, this can take several changes. Nothing else gets the operator.
  database.background(edit router, operator => {
    members.clean_up_removed(operator, database, State.remove_member)
  })
}

const invitation_lifetime = 30 * 24h

data NewInvitation is Json { code: Text, expires: Moment }

fn invite(rabbi: Staff<Text>, request: Request) -> Response {
  code = codec.hex(Random.bytes(16))
  database.write(request, rabbi, (state, tx) => {
    for (hash, invitation) in state.invitations.all().to_list() {
      if invitation.has_expired(tx.now) { state.invitations.remove(hash) }
    }

    expires = tx.now + invitation_lifetime
    state.invitations.put(sha256.sha256(code), Invitation { by: tx.user_id, expires })
    tx.mark_response_secret()
    Created(NewInvitation { code, expires }).respond()
  })
}

// An invitation lapses with the account of the rabbi who made it.
fn check_invitation(found: Invitation?, accounts: members.Members, now: Moment) {
  is_open = found is some(invitation)
    and not invitation.has_expired(now)
    and accounts.get(invitation.by) is some(maker)
    and maker.role >= rabbi_role
    and not maker.disabled
  if not is_open {
    fail error.forbidden("That invitation is unknown, used or expired.", code: "bad_invitation")
  }
}

data Join is Json { name: Text, password: account.Password, invitation: Text }

// server/members limits the rate of this route and the next.
fn join(_: Anyone<NoLimit>, request: Request, form: Join) -> Response {
  hash = sha256.sha256(form.invitation)

  // Check this first too, or the sign-up's 409 would tell a stranger which names are taken.
  check_invitation(database.state().invitations.get(hash), database.members(), Clock.now())
  login = members.Login(form.name, form.password)
  members.sign_up_and_log_in(
    request,
    login,
    database,
    (saved_state.Draft { state, tx }, member) => {
      check_invitation(state.invitations.get(hash), tx.members, tx.now)
      state.invitations.remove(hash)
      member.to_member().to_response(201)
    },
  )
}

fn log_in(_: Anyone<NoLimit>, request: Request) -> Response {
  members.log_in_by_name(request, database)
}

fn log_out(caller: SignedIn<Text>, request: Request) -> Response {
  members.log_out(request, caller, database)
}

data NewPassword is Json { old_password: account.Password, new_password: account.Password }

fn change_password(caller: SignedIn<Text>, request: Request, form: NewPassword) -> Response {
  members.new_password(
    request,
    caller,
    form.old_password,
    form.new_password,
    database,
    (_, member) => { member.to_response() },
  )
}

// Shuts out someone who has left the synagogue. Their notes stay, for later years.
fn bar(rabbi: Staff<Text>, request: Request, name: Str) -> Response {
  database.write(request, rabbi, (_, tx) => {
    member = error.found(tx.members.any_by_name(name))
    if member.id == tx.user_id {
      fail error.conflict("You can't bar yourself.", code: "is_self")
    }

    members.disable(edit tx, member.id, members.as_staff(rabbi), database)
    http.empty(204)
  })
}

fn readmit(rabbi: Staff<Text>, request: Request, name: Str) -> Response {
  database.write(request, rabbi, (_, tx) => {
    member = error.found(tx.members.any_by_name(name))
    members.enable(edit tx, member.id, members.as_staff(rabbi), database)
    http.empty(204)
  })
}

// This takes the password, however new the session is.
fn leave(caller: SignedIn<Text>, request: Request) -> Response {
  password = account.password_if_sent(request)
  members.delete_account(request, caller, password, database, password_grace: 0s)
}
