import tasks
import server/scenarios { day, wait }
import ./scenes

test "joining takes the rabbi's invitation, which works once" with scenarios {
  scenes.with_server(() => {
    rabbi = scenes.log_in("rabbi")
    expect scenes.sign_up(rabbi, "ann").post("/invitations", "").status() == 403

    // A stranger can't tell that Ann is a member.
    expect scenes.join("ann", "guess").status() == 403

    code = scenes.invite(rabbi)
    expect scenes.join("ann", code).status() == 409
    expect scenes.join("bo", code).status() == 201
    expect scenes.join("cy", code).status() == 403
  })
}

test "when two people race for one invitation, only one joins" with scenarios {
  scenes.with_server(() => {
    code = scenes.invite(scenes.log_in("rabbi"))
    statuses =
      simulate(only: [], () => tasks.map(["ann", "bo"], name => scenes.join(name, code).status()))
    expect statuses.sorted() == [201, 403]
  })
}

test "an invitation ends after 30 days, or when its rabbi leaves" with scenarios {
  scenes.with_server(() => {
    rabbi = scenes.log_in("rabbi")
    (first, second) = (scenes.invite(rabbi), scenes.invite(rabbi))
    wait(29 * day)
    expect scenes.join("ann", first).status() == 201
    wait(day)
    expect scenes.join("bo", second).status() == 403

    again = scenes.log_in("rabbi")
    third = scenes.invite(again)
    expect again.delete("/me").status() == 204
    expect scenes.join("bo", third).status() == 403
  })
}

test "an old session needs the password to delete the account" with scenarios {
  scenes.with_server(() => {
    ann = scenes.sign_up(scenes.log_in("rabbi"), "ann")
    wait(day)
    expect ann.delete("/me").status() == 403
    expect ann.call("DELETE", "/me", `{"password":"ann password"}`).status() == 204
  })
}
