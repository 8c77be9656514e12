import tasks
import server/scenarios { anonymous, day, move_clock, wait }
import ./scenes

test "joining takes the rabbi's invitation, which works once" with scenarios {
  scenes.with_server(() => {
    rabbi = scenes.log_in("rabbi")
    expect scenes.sign_up(rabbi, "ann").post("/invitations", "").status() == 403

    // A stranger can't tell that Ann is a member.
    expect scenes.join("ann", "guess").status() == 403

    code = scenes.invite(rabbi)
    expect scenes.join("ann", code).status() == 409
    expect scenes.join("bo", code).status() == 201
    expect scenes.join("cy", code).status() == 403
  })
}

test "when two people race for one invitation, only one joins" with scenarios {
  scenes.with_server(() => {
    code = scenes.invite(scenes.log_in("rabbi"))
    statuses =
      simulate(only: [], () => tasks.map(["ann", "bo"], name => scenes.join(name, code).status()))
    expect statuses.sorted() == [201, 403]
  })
}

test "an invitation ends after 30 days, or when its rabbi leaves" with scenarios {
  scenes.with_server(() => {
    rabbi = scenes.log_in("rabbi")
    (first, second) = (scenes.invite(rabbi), scenes.invite(rabbi))
    wait(29 * day)
    expect scenes.join("ann", first).status() == 201
    wait(day)
    expect scenes.join("bo", second).status() == 403

    again = scenes.log_in("rabbi")
    third = scenes.invite(again)
    expect scenes.close_account(again, "rabbi").status() == 204
    expect scenes.join("bo", third).status() == 403
  })
}

type Origin = joining | new_password | logging_in

test "however a session began, and whenever, only its own password closes the account"
    with scenarios {
  scenes.with_server(() => {
    rabbi = scenes.log_in("rabbi")
    var ann = scenes.sign_up(rabbi, "ann"), password = "ann password", wrong = "not the password"
    id = scenes.post(ann, scenes.Draft { text: "A thought." })
    origin = each(Origin.all)
    if origin is not :joining {
      change = `{"old_password":"ann password","new_password":"another phrase"}`
      ann = ann.with_login(ann.post("/password", change))
      wrong = replace(edit password, "another phrase")
    }

    if origin is :logging_in {
      ann = ann.with_login(anonymous().post("/login", `{"name":"ann","password":"another phrase"}`))
    }

    if each(false, true) { wait(day) } else { move_clock(each(-1h, 0s, 9m, 11m, day)) }

    expect ann.delete("/me").status() == 403
    for body in ["", `{}`, `{"password":null}`, `{"password":""}`] {
      expect (body, ann.call("DELETE", "/me", body).status()) == (body, 403)
      expect ann.get("/notes/{id}").status() == 200
    }

    for guess in [wrong[..], "rabbi password"] {
      refusal = scenes.close_account_with(ann, guess)
      expect (refusal.status(), refusal.text_at("error")) == (403, "bad_password")
      expect ann.get("/notes/{id}").status() == 200
    }

    expect ann.get("/notes").status() == 200 and rabbi.get("/notes/{id}").status() == 200
    expect scenes.close_account_with(ann, password).status() == 204
  })
}

test "a new password takes the old one, and ends the old sessions" with scenarios {
  scenes.with_server(() => {
    ann = scenes.sign_up(scenes.log_in("rabbi"), "ann")
    expect ann.post("/password", `{"old_password":"a wrong guess","new_password":"another phrase"}`)
        .status()
      == 403
    reply = ann.post("/password", `{"old_password":"ann password","new_password":"another phrase"}`)
    expect ann.get("/page").status() == 401
    expect scenarios.as_user("ann").with_login(reply).get("/page").status() == 200
  })
}

test "the rabbi can bar a member, whose notes stay" with scenarios {
  scenes.with_server(() => {
    rabbi = scenes.log_in("rabbi")
    ann = scenes.sign_up(rabbi, "ann")
    id = scenes.post(ann, scenes.Draft { text: "Farewell" })
    expect ann.put("/members/rabbi/barred", "").status() == 403
    expect rabbi.put("/members/rabbi/barred", "").status() == 409
    expect rabbi.put("/members/ann/barred", "").status() == 204
    expect ann.get("/notes").status() == 401 and rabbi.get("/notes/{id}").status() == 200

    expect rabbi.delete("/members/ann/barred").status() == 204
    expect scenes.log_in("ann").get("/notes").status() == 200
  })
}
