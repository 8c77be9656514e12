// These tests find each route by themselves, including any that's added later.
import json
import tasks
import server/access_test { Customer }
import server/request_search
import server/scenarios { TestClient, anonymous }
import server/two_worlds
import ./scenes {
  Draft, add_commentaries, add_group, assign, log_in, post, rabbi_with_books, set_links, sign_up,
}

fn with_tables(scene: fn()) {
  scenes.with_server(() => {
    rabbi = rabbi_with_books()
    add_commentaries(rabbi)
    expect set_links(rabbi, "rabbah", [("Gen Rab 1:1", "Gen 1:1")]).status() == 204
    scene()
  })
}

// A customer here is a private group. Both groups are reading the same passage.
fn set_up_group(name: Str) -> Customer {
  rabbi = log_in("rabbi")
  (first, second, spare) =
    (sign_up(rabbi, name), sign_up(rabbi, "{name}2"), sign_up(rabbi, "{name}3"))
  expect rabbi.put("/commentaries/zohar", `{"name":"Zohar","chapters":[3,2]}`).status() < 300
  group = add_group(rabbi, name, true, [name, "{name}2"])
  expect first.put("/groups/{group}/members/{name}3", "").status() == 204
  expect assign(rabbi, group, "2027-03-01", "Gen 1").status() == 200
  id = post(first, Draft { text: "{name} on Gen 1:1", group })
  revised = scenes.Revised { revision: 1, text: "{name} on Gen 1:1-2" }
  expect scenes.revise(first, id, revised).status() == 200
  _ = post(spare, Draft { text: "{name} on Gen Rab 1:1", group })
  _ = post(second, Draft { text: "{name} agrees", reply_to: id })
  expect first.get("/page?from={first.get("/page?limit=1").text_at("next")}").status() == 200
  expect scenes.close_account(sign_up(rabbi, "{name}4"), "{name}4").status() == 204
  Customer {
    people: [first, second],
    staff: [rabbi],
    staff_only: [
      "PUT /books/*",
      "PUT /commentaries/*",
      "POST /groups",
      "PUT DELETE /groups/:id/schedule/*",
      "/invitations",
      "/members/*",
    ],
    leavers: [(spare, rabbi.new_request("DELETE", "/groups/{group}/members/{name}3", ""))],
  }
}

test "each route keeps private groups apart" with scenarios {
  set_time_limit(5m)
  access_test.run(with_tables, set_up_group, [
    // A group may admit any member of the synagogue, even one who's in another group.
    :shared_input("PUT /groups/:id/members/:name", "name"),
    // The tables and the invitations are the whole synagogue's.
    :shared("GET /books"),
    :shared("GET /commentaries/*"),
    :shared_input("POST /join", "invitation"),
    :outlives_removal("POST /join"),
  ])
}

test "no sequence of requests breaks a rule" (seed: request_search.Seed) with scenarios {
  set_time_limit(5m)
  request_search.run(with_tables, seed, set_up_group)
}

// The note is written in only one of two worlds, and the outsiders have to be sent the same in
// both.
test "no outsider can tell that a private note was written, not even the rabbi" with scenarios {
  set_time_limit(5m)
  two_worlds.run(with_tables, worlds => {
    rabbi = log_in("rabbi")
    (ann, bo) = (sign_up(rabbi, "ann"), sign_up(rabbi, "bo"))
    group = add_group(rabbi, "Mourners", true, ["ann"])
    _ = assign(rabbi, add_group(rabbi, "All", false, ["ann", "bo", "rabbi"]), "2027-03-01", "Gen 1")
    _ = post(rabbi, Draft { text: "Gen 1:31" })
    open = post(bo, Draft { text: "Gen 1:1" })
    secret = json.encode(Draft { text: "My father loved Gen 1:1, 31", group, reply_to: open })
    _ = worlds.secretly(
      owner: ann,
      outsiders: [bo, rabbi, anonymous()],
      () => ann.post("/notes", secret),
    )
    worlds.also_get(["/notes?limit=1", "/page?limit=1", "/page?limit=2", "/notices?limit=1"])
  })
}

// Unlike a stranger, Bo has notes of his own in the group, and is still the author of them.
test "someone who has left a private group can't tell that it answered them" with scenarios {
  set_time_limit(5m)
  two_worlds.run(with_tables, worlds => {
    rabbi = log_in("rabbi")
    (ann, bo) = (sign_up(rabbi, "ann"), sign_up(rabbi, "bo"))
    group = add_group(rabbi, "Mourners", true, ["ann", "bo"])
    _ = assign(rabbi, add_group(rabbi, "All", false, ["ann", "bo"]), "2027-03-01", "Gen 1")
    open = post(bo, Draft { text: "Gen 1:1" })
    own = post(bo, Draft { text: "Gen 1:2", group })
    _ = post(ann, Draft { text: "Gen 1:1", reply_to: open })
    expect bo.delete("/groups/{group}/members/bo").status() == 204
    secret = json.encode(Draft { text: "Bo was wrong on Gen 1:1-2", reply_to: own })
    _ = worlds.secretly(owner: ann, outsiders: [bo], () => ann.post("/notes", secret))
    worlds.also_get([
      "/notes?limit=2",
      "/page?limit=2",
      "/notices?limit=1",
      "/notes/{open}/replies?limit=1",
    ])
  })
}

test "a note that races with its author's removal is saved for the group or not at all"
    with scenarios {
  with_tables(() => {
    rabbi = log_in("rabbi")
    (ann, bo) = (sign_up(rabbi, "ann"), sign_up(rabbi, "bo"))
    group = add_group(rabbi, "Mourners", true, ["ann", "bo"])
    statuses = simulate(only: [], () => tasks.map_index(3, i => match i {
      0 => ann.post("/notes", json.encode(Draft { text: "Gen 1:1", group })).status()
      1 => rabbi.delete("/groups/{group}/members/ann").status()
      else => bo.post("/notes", json.encode(Draft { text: "Gen 1:1", group })).status()
    }))

    expect statuses == [201, 204, 201] or statuses == [404, 204, 201]
    expect bo.get("/notes").int_at("notes.size") == statuses.count(status => status == 201)
    expect ann.get("/notes").int_at("notes.size") == 0
      and rabbi.get("/notes").int_at("notes.size") == 0
  })
}

test "an author who revises or removes a note can't tell that it has a private reply"
    with scenarios {
  set_time_limit(5m)
  is_removed = each(false, true)
  two_worlds.run(with_tables, worlds => {
    rabbi = log_in("rabbi")
    (ann, bo) = (sign_up(rabbi, "ann"), sign_up(rabbi, "bo"))
    group = add_group(rabbi, "Mourners", true, ["ann"])
    _ = assign(rabbi, add_group(rabbi, "All", false, ["ann", "bo"]), "2027-03-01", "Gen 1")
    open = post(bo, Draft { text: "Exod 1:1" })
    secret = json.encode(Draft { text: "Gen 1:1", group, reply_to: open })
    _ = worlds.secretly(owner: ann, outsiders: [bo], () => ann.post("/notes", secret))
    expect scenes.revise(bo, open, scenes.Revised { revision: 1, text: "Gen 1:1" }).status() == 200
    if is_removed { expect bo.delete("/notes/{open}").status() == 204 }
    worlds.also_get(["/page?limit=1", "/notices?limit=1"])
  })
}

test "no outsider can tell that a private reply was revised or removed" with scenarios {
  set_time_limit(5m)
  is_removed = each(false, true)
  two_worlds.run(with_tables, worlds => {
    rabbi = log_in("rabbi")
    (ann, bo) = (sign_up(rabbi, "ann"), sign_up(rabbi, "bo"))
    group = add_group(rabbi, "Mourners", true, ["ann"])
    _ = assign(rabbi, add_group(rabbi, "All", false, ["ann", "bo"]), "2027-03-01", "Gen 1")
    first = post(bo, Draft { text: "Gen 1:1" })
    second = post(bo, Draft { text: "Gen 1:2", reply_to: first })
    hidden = post(ann, Draft { text: "Exod 1:1", group, reply_to: second })
    _ = post(rabbi, Draft { text: "Agreed.", reply_to: first })
    for id in [first, second] { expect bo.delete("/notes/{id}").status() == 204 }
    _ = post(bo, Draft { text: "Gen 1:3" })
    revised = json.encode(scenes.Revised { revision: 1, text: "Gen 1:3" })
    _ = worlds.secretly(owner: ann, outsiders: [bo], () => {
      if is_removed { ann.delete("/notes/{hidden}") } else { ann.put("/notes/{hidden}", revised) }
    })

    worlds.also_get(["/page?limit=1", "/notices?limit=1"])
  })
}

test "each list takes a limit from 1 to 100" with scenarios {
  with_tables(() => {
    rabbi = log_in("rabbi")
    schedule = "/groups/{add_group(rabbi, "All", false, ["rabbi"])}/schedule"
    for path in [schedule[..], "/commentaries/rashi/links", "/notes", "/page", "/notices"] {
      statuses = [0, 1, 100, 101].map(limit => rabbi.get("{path}?limit={limit}").status())
      expect (path, statuses) == (path, [400, 200, 200, 400])
    }
  })
}
