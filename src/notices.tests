import server/scenarios { TestClient }
import ./classes { Class, on, retitle, with_class }
import ./scenes {
  Draft, Revised, add_commentaries, add_group, notices, post, posted, rabbi_with_books, revise,
  set_links, sign_up, with_server,
}

test "an author hears once of each later note that answers theirs or takes up its passage"
    with scenarios {
  with_server(() => {
    rabbi = rabbi_with_books()
    (ann, bo) = (sign_up(rabbi, "ann"), sign_up(rabbi, "bo"))
    first = post(ann, Draft { text: "Gen 1:26-2:3" })
    second = post(ann, Draft { text: "Gen 2:1" })
    taken_up = post(bo, Draft { text: "Gen 2:1, 2, 3" })
    answer = post(bo, Draft { text: "Yes, Gen 2:1", reply_to: second })
    _ = post(bo, Draft { text: "Gen 2:4 (cf. Gen 2:1)" })
    _ = post(ann, Draft { text: "Exod 1:1" })
    expect notices(ann) == [(answer, "reply", second), (taken_up, "passage", first)]
    expect notices(bo).is_empty() and notices(rabbi).is_empty()

    expect bo.delete("/notes/{answer}").status() == 204
    expect notices(ann) == [(taken_up, "passage", first)]
  })
}

test "a passage can be taken up through commentaries on either side" with scenarios {
  with_server(() => {
    rabbi = rabbi_with_books()
    ann = sign_up(rabbi, "ann")
    add_commentaries(rabbi)
    _ = set_links(rabbi, "rabbah", [("Gen Rab 1:1", "Gen 1:4")])
    _ = set_links(rabbi, "rashi", [("Rashi on Exod 2:2", "Gen 1:4")])
    own = post(ann, Draft { text: "Gen Rab 1:1, 2" })
    _ = post(rabbi, Draft { text: "Exod 2:2 and Gen Rab 1:3" })
    for text in ["Gen 1:4", "Rashi on Gen 1:4", "Rashi on Exod 2:2", "Gen Rab 1:2"] {
      id = post(rabbi, Draft { text })
      expect notices(ann).first() == some((id, "passage", own))
    }

    expect notices(ann).size == 4
  })
}

test "nobody outside a private group hears of its notes" with scenarios {
  with_server(() => {
    rabbi = rabbi_with_books()
    (ann, bo) = (sign_up(rabbi, "ann"), sign_up(rabbi, "bo"))
    group = add_group(rabbi, "Mourners", true, ["ann", "bo"])
    open = post(rabbi, Draft { text: "Gen 1:1" })
    own = post(bo, Draft { text: "Gen 1:1" })
    hidden = post(ann, Draft { text: "Gen 1:1", reply_to: open, group })
    expect notices(rabbi) == [(own, "passage", open)]
    expect notices(bo) == [(hidden, "passage", own)]

    expect bo.delete("/groups/{group}/members/bo").status() == 204
    expect notices(bo).is_empty()
  })
}

test "a notice is new until it's marked as seen, and a long list comes in parts" with scenarios {
  with_server(() => {
    rabbi = rabbi_with_books()
    ann = sign_up(rabbi, "ann")
    _ = post(ann, Draft { text: "Gen 1" })
    earlier = post(rabbi, Draft { text: "Gen 1:1" })
    through = ann.get("/notices").text_at("notices.0.note.posted")
    _ = post(rabbi, Draft { text: "Gen 1:2" })
    expect ann.put("/notices/seen", json.object().put("through", through).finish()).status() == 204
    expect ann.put("/notices/seen", `{"through":"2999-01-01T00:00:00Z"}`).status() == 400

    first = ann.get("/notices?limit=1")
    second = ann.get("/notices?limit=1&from={first.text_at("next")}")
    expect first.json_at("notices.0.new") == "true" and second.json_at("notices.0.new") == "false"
    expect second.text_at("notices.0.note.id") == earlier
  })
}

test "an author hears of a reply even if the clock was set back before it came" with scenarios {
  with_server(() => {
    rabbi = rabbi_with_books()
    ann = sign_up(rabbi, "ann")
    scenarios.wait(1h)
    own = post(ann, Draft { text: "Gen 1:1" })
    scenarios.move_clock(-10m)
    answer = post(rabbi, Draft { text: "Yes", reply_to: own })
    expect notices(ann) == [(answer, "reply", own)]
  })
}

// For each of a member's notices: the other note, its `at`, and whether it's new.
fn dated(client: TestClient) -> List<(Text, Text, Bool)> {
  reply = client.get("/notices")
  List.filled_by(reply.int_at("notices.size"), i => {
    is_new = reply.json_at("notices.{i}.new") == "true"
    (reply.text_at("notices.{i}.note.id"), reply.text_at("notices.{i}.at"), is_new)
  })
}

fn see_through(client: TestClient, time: Str) {
  expect client.put("/notices/seen", json.object().put("through", time).finish()).status() == 204
}

test "a note that moves onto my passage is new once, until it moves away" with scenarios {
  with_class(class => {
    Class { ann, cyd, .. } = class
    own = post(cyd, on("Gen 22:1-19"))
    id = post(ann, on("Gen 12:2"))
    see_through(cyd, posted(cyd, id))
    edited = retitle(ann, id, "Gen 22:2")
    expect notices(cyd) == [(id, "passage", own)] and dated(cyd) == [(id, edited, true)]

    see_through(cyd, edited)
    mended = Revised { revision: 2, title: "On Gen 22:2", text: "A better thought." }
    expect revise(ann, id, mended).status() == 200
    expect dated(cyd) == [(id, edited, false)]
    _ = retitle(ann, id, "Gen 22:1-5")
    expect dated(cyd) == [(id, edited, false)]
    _ = retitle(ann, id, "Gen 12:2")
    expect dated(cyd).is_empty()
  })
}

test "whoever comes to a verse later takes it up, even with the older note" with scenarios {
  with_class(class => {
    Class { ann, cyd, .. } = class
    (anns, cyds) = (post(ann, on("Gen 12:2")), post(cyd, on("Gen 22:2")))
    edited = retitle(ann, anns, "Gen 22:2")
    expect dated(cyd) == [(anns, edited, true)] and dated(ann).is_empty()
    expect classes.page(ann, classes.week_2) == [(cyds, "close"), (anns, "close")]
  })
}

test "two authors can each hear of the other, for different verses" with scenarios {
  with_class(class => {
    Class { ann, ben, .. } = class
    (anns, bens) = (post(ann, on("Gen 22:1")), post(ben, on("Gen 22:1-3")))
    edited = retitle(ann, anns, "Gen 22:1-2")
    expect dated(ann) == [(bens, posted(ann, bens), true)] and dated(ben) == [(anns, edited, true)]
  })
}

test "notices are in order of `at`, and a reply's is always when it was posted" with scenarios {
  with_class(class => {
    Class { ann, ben, .. } = class
    older = post(ben, on("Gen 1:1"))
    own = post(ann, on("Gen 22"))
    reply = post(ben, Draft { text: "Yes.", reply_to: own })
    newer = post(ben, on("Gen 22:1"))
    _ = retitle(ben, older, "Gen 22:2")
    _ = retitle(ben, reply, "Gen 22:3")
    expect dated(ann)[2] == (reply, posted(ann, reply), true)
    expect scenes.in_parts(ann, "/notices").map(part => scenes.notices_in(part))
      == [[(older, "passage", own), (newer, "passage", own)], [(reply, "reply", own)]]
  })
}

test "a new section doesn't take up a verse that its note had before I did" with scenarios {
  with_class(class => {
    Class { rabbi, ann, ben, .. } = class
    add_commentaries(rabbi)
    _ = set_links(rabbi, "rabbah", [("Gen Rab 1:1", "Gen 1:4")])
    anns = post(ann, on("Gen 1:4"))
    bens = post(ben, on("Gen 1:4-5"))
    _ = retitle(ann, anns, "Gen 1:4; Gen Rab 1:1")
    _ = retitle(ann, anns, "Gen Rab 1:1")
    expect dated(ann) == [(bens, posted(ann, bens), true)] and dated(ben).is_empty()

    // A link that's added later has its section's date.
    edited = retitle(ann, anns, "Gen Rab 1:1-2")
    _ = retitle(ann, anns, "Gen Rab 1:1-3")
    _ = set_links(rabbi, "rabbah", [("Gen Rab 1:1", "Gen 1:4"), ("Gen Rab 1:2", "Gen 1:5")])
    expect dated(ben) == [(anns, edited, true)]
  })
}

test "a revision is dated by the clock, even if that was set back" with scenarios {
  with_class(class => {
    Class { ann, ben, .. } = class
    scenarios.wait(1h)
    own = post(ann, on("Gen 1:1"))
    scenarios.move_clock(-10m)
    _ = retitle(ann, own, "Gen 1:2")
    id = post(ben, on("Gen 1:2"))
    expect notices(ann) == [(id, "passage", own)]
  })
}

test "my date for a verse is the earliest among my notes, whichever was posted first"
    with scenarios {
  with_class(class => {
    Class { ann, ben, .. } = class
    (older, newer) = (post(ann, on("Gen 1:1")), post(ann, on("Gen 1:2")))
    _ = retitle(ann, newer, "Gen 22:2")
    id = post(ben, on("Gen 22:2"))
    _ = retitle(ann, older, "Gen 22:2")
    expect notices(ann) == [(id, "passage", newer)]
  })
}
