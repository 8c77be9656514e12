import server/scenarios
import ./scenes {
  Draft, add_commentaries, add_group, notices, post, rabbi_with_books, set_links, sign_up,
  with_server,
}

test "an author hears once of each later note that answers theirs or takes up its passage"
    with scenarios {
  with_server(() => {
    rabbi = rabbi_with_books()
    (ann, bo) = (sign_up(rabbi, "ann"), sign_up(rabbi, "bo"))
    first = post(ann, Draft { text: "Gen 1:26-2:3" })
    second = post(ann, Draft { text: "Gen 2:1" })
    taken_up = post(bo, Draft { text: "Gen 2:1, 2, 3" })
    answer = post(bo, Draft { text: "Yes, Gen 2:1", reply_to: second })
    _ = post(bo, Draft { text: "Gen 2:4 (cf. Gen 2:1)" })
    _ = post(ann, Draft { text: "Exod 1:1" })
    expect notices(ann) == [(answer, "reply", second), (taken_up, "passage", first)]
    expect notices(bo).is_empty() and notices(rabbi).is_empty()

    expect bo.delete("/notes/{answer}").status() == 204
    expect notices(ann) == [(taken_up, "passage", first)]
  })
}

test "a passage can be taken up through commentaries on either side" with scenarios {
  with_server(() => {
    rabbi = rabbi_with_books()
    ann = sign_up(rabbi, "ann")
    add_commentaries(rabbi)
    _ = set_links(rabbi, "rabbah", [("Gen Rab 1:1", "Gen 1:4")])
    _ = set_links(rabbi, "rashi", [("Rashi on Exod 2:2", "Gen 1:4")])
    own = post(ann, Draft { text: "Gen Rab 1:1, 2" })
    _ = post(rabbi, Draft { text: "Exod 2:2 and Gen Rab 1:3" })
    for text in ["Gen 1:4", "Rashi on Gen 1:4", "Rashi on Exod 2:2", "Gen Rab 1:2"] {
      id = post(rabbi, Draft { text })
      expect notices(ann).first() == some((id, "passage", own))
    }

    expect notices(ann).size == 4
  })
}

test "nobody outside a private group hears of its notes" with scenarios {
  with_server(() => {
    rabbi = rabbi_with_books()
    (ann, bo) = (sign_up(rabbi, "ann"), sign_up(rabbi, "bo"))
    group = add_group(rabbi, "Mourners", true, ["ann", "bo"])
    open = post(rabbi, Draft { text: "Gen 1:1" })
    own = post(bo, Draft { text: "Gen 1:1" })
    hidden = post(ann, Draft { text: "Gen 1:1", reply_to: open, group })
    expect notices(rabbi) == [(own, "passage", open)]
    expect notices(bo) == [(hidden, "passage", own)]

    expect bo.delete("/groups/{group}/members/bo").status() == 204
    expect notices(bo).is_empty()
  })
}

test "a notice is new until it's marked as seen, and a long list comes in parts" with scenarios {
  with_server(() => {
    rabbi = rabbi_with_books()
    ann = sign_up(rabbi, "ann")
    _ = post(ann, Draft { text: "Gen 1" })
    earlier = post(rabbi, Draft { text: "Gen 1:1" })
    through = ann.get("/notices").text_at("notices.0.note.posted")
    _ = post(rabbi, Draft { text: "Gen 1:2" })
    expect ann.put("/notices/seen", json.object().put("through", through).finish()).status() == 204
    expect ann.put("/notices/seen", `{"through":"2999-01-01T00:00:00Z"}`).status() == 400

    first = ann.get("/notices?limit=1")
    second = ann.get("/notices?limit=1&from={first.text_at("next")}")
    expect first.json_at("notices.0.new") == "true" and second.json_at("notices.0.new") == "false"
    expect second.text_at("notices.0.note.id") == earlier
  })
}

test "an author hears of a reply even if the clock was set back before it came" with scenarios {
  with_server(() => {
    rabbi = rabbi_with_books()
    ann = sign_up(rabbi, "ann")
    scenarios.wait(1h)
    own = post(ann, Draft { text: "Gen 1:1" })
    scenarios.move_clock(-10m)
    answer = post(rabbi, Draft { text: "Yes", reply_to: own })
    expect notices(ann) == [(answer, "reply", own)]
  })
}
