import server/scenarios { becomes_true }
import ./scenes { add_group, log_in, sign_up, with_server }

test "anyone may join or leave an open group" with scenarios {
  with_server(() => {
    rabbi = log_in("rabbi")
    (ann, bo) = (sign_up(rabbi, "ann"), sign_up(rabbi, "bo"))
    id = add_group(rabbi, "Parashah", false, [])
    expect ann.put("/groups/{id}/members/bo", "").status() == 403
    expect ann.put("/groups/{id}/members/ann", "").status() == 204
    expect rabbi.put("/groups/{id}/members/bo", "").status() == 204
    expect bo.get("/groups").json_at("groups.0.members") == `["ann","bo"]`

    expect ann.delete("/groups/{id}/members/bo").status() == 403
    expect bo.delete("/groups/{id}/members/bo").status() == 204
    expect bo.delete("/groups/{id}/members/bo").status() == 404
    expect scenes.close_account(ann, "ann").status() == 204
    expect becomes_true(5m, () => bo.get("/groups").int_at("groups.0.members.size") == 0)
  })
}

test "a private group is hidden, and only its members add to it" with scenarios {
  with_server(() => {
    rabbi = log_in("rabbi")
    (ann, bo) = (sign_up(rabbi, "ann"), sign_up(rabbi, "bo"))
    id = add_group(rabbi, "Mourners", true, ["Ann"])
    expect bo.get("/groups").int_at("groups.size") == 0
    expect bo.put("/groups/{id}/members/bo", "").status() == 404
    expect rabbi.put("/groups/{id}/members/{each("rabbi", "bo")}", "").status() == 403

    expect ann.put("/groups/{id}/members/bo", "").status() == 204
    expect bo.get("/groups").text_at("groups.0.name") == "Mourners"
    expect rabbi.delete("/groups/{id}/members/bo").status() == 204
    expect bo.get("/groups").int_at("groups.size") == 0
  })
}

test "a group has to say whether it's private, and name real members" with scenarios {
  with_server(() => {
    rabbi = log_in("rabbi")
    expect rabbi.post("/groups", `{"name":"A"}`).text_at("field") == "private"
    expect rabbi.post("/groups", `{"name":"A","private":true}`).text_at("error") == "no_members"
    expect rabbi.post("/groups", `{"name":"A","private":true,"members":["cy"]}`).status() == 400
    expect rabbi.get("/groups").int_at("groups.size") == 0
  })
}
