import server/scenarios { TestClient, day, wait }
import ./scenes {
  Draft, add_group, assign, entries, log_in, post, rabbi_with_books, sign_up, with_server,
}

fn ids_on(client: TestClient, path: Str = "/page") -> List<Text> {
  entries(client.get(path)).map(it => it.0)
}

test "last year's close treatment comes before this week's passing reference" with scenarios {
  with_server(() => {
    group = add_group(rabbi_with_books(), "Parashah", false, ["rabbi"])
    old_close = post(log_in("rabbi"), Draft { text: "Gen 1:31-2:1" })
    wait(364 * day)

    rabbi = log_in("rabbi")
    expect rabbi.get("/page").json_at("readings") == "[]" and ids_on(rabbi).is_empty()
    expect assign(rabbi, group, "2028-02-28", "Gen 1:1-2:3").status() == 200
    new_close = post(rabbi, Draft { text: "Gen 2:3" })
    passing = post(rabbi, Draft { text: "Exod 1:7 (cf. Gen 1:28)" })
    _ = post(rabbi, Draft { text: "Gen 2:4" })
    expect entries(rabbi.get("/page"))
      == [(new_close, "close"), (old_close, "close"), (passing, "passing")]
  })
}

test "a note is on a page once, however many citations and readings match" with scenarios {
  with_server(() => {
    rabbi = rabbi_with_books()
    (a, b) = (add_group(rabbi, "A", false, ["rabbi"]), add_group(rabbi, "B", true, ["rabbi"]))
    _ = assign(rabbi, a, "2027-03-01", "Gen 1; Gen 1:1-5")
    _ = assign(rabbi, b, "2027-03-01", "Exod 1")
    id = post(rabbi, Draft { text: "Exod 1:1, 2, 3, 1-3. Cf. Gen 1:1, 2." })
    page = rabbi.get("/page")
    expect entries(page) == [(id, "close")] and page.int_at("total") == 1
    expect page.json_at("entries.0.groups") == json.encode([a, b])
  })
}

test "a private note is on its members' pages alone" with scenarios {
  with_server(() => {
    rabbi = rabbi_with_books()
    ann = sign_up(rabbi, "ann")
    _ = assign(rabbi, add_group(rabbi, "All", false, ["ann", "rabbi"]), "2027-03-01", "Gen 1")
    private = add_group(rabbi, "Mourners", true, ["ann"])
    id = post(ann, Draft { text: "Gen 1:1", group: private })
    expect ids_on(ann) == [id] and rabbi.get("/page").int_at("total") == 0

    expect rabbi.delete("/groups/{private}/members/ann").status() == 204
    expect ids_on(ann).is_empty()
  })
}

test "a long page comes in parts, and repeats nothing as notes come and go" with scenarios {
  with_server(() => {
    rabbi = rabbi_with_books()
    _ = assign(rabbi, add_group(rabbi, "All", false, ["rabbi"]), "2027-03-01", "Gen 1")
    ids = ["Gen 1-3", "Gen 1:1", "Gen 1:2", "Gen 1:3"].map(text => post(rabbi, Draft { text }))
    first = rabbi.get("/page?limit=2")
    expect entries(first).map(it => it.0) == [ids[3], ids[2]]

    _ = post(rabbi, Draft { text: "Gen 1:4" })
    expect rabbi.delete("/notes/{ids[2]}").status() == 204
    second = rabbi.get("/page?limit=2&from={first.text_at("next")}")
    expect entries(second).map(it => it.0) == [ids[1], ids[0]] and not second.contains("next")
    expect rabbi.get("/page?from=close.x.y").status() == 400
  })
}

test "the week turns at midnight after Shabbat, in the synagogue's time zone" with scenarios {
  with_server(() => {
    rabbi = log_in("rabbi")
    wait(5 * day + 22h)  // It's 23:00 on Saturday in Los Angeles.
    expect rabbi.get("/page").text_at("week") == "2027-02-28"
    wait(1h)
    expect rabbi.get("/page").text_at("week") == "2027-03-07"
    expect rabbi.get("/page?week=2020-01-01").text_at("week") == "2019-12-29"
  })
}

test "a corrected chapter length takes effect on older notes" with scenarios {
  with_server(() => {
    rabbi = rabbi_with_books()
    _ = assign(rabbi, add_group(rabbi, "All", false, ["rabbi"]), "2027-03-01", "Gen 2:1")
    (last_verse, crossing) =
      (post(rabbi, Draft { text: "Gen 1:31" }), post(rabbi, Draft { text: "Gen 1:30-2:1" }))
    expect rabbi.put("/books/genesis", `{"name":"Genesis","chapters":[30,25]}`).status() == 200
    expect ids_on(rabbi) == [crossing]
    expect rabbi.get("/notes/{crossing}").int_at("citations.0.verses") == 2
    expect rabbi.get("/notes/{last_verse}").int_at("citations.0.verses") == 0
  })
}

test "replies follow their discussion onto the page, even once its first note is gone"
    with scenarios {
  with_server(() => {
    rabbi = rabbi_with_books()
    _ = assign(rabbi, add_group(rabbi, "All", false, ["rabbi"]), "2027-03-01", "Gen 1")
    first = post(rabbi, Draft { text: "Gen 1:1" })
    second = post(rabbi, Draft { text: "But Exod 1:1?", reply_to: first })
    third = post(rabbi, Draft { text: "Agreed.", reply_to: second })
    aside = post(rabbi, Draft { text: "Exod 2:2 (cf. Gen 1:4)" })
    _ = post(rabbi, Draft { text: "Agreed.", reply_to: aside })
    expect entries(rabbi.get("/page"))
      == [(first, "close"), (aside, "passing"), (third, "reply"), (second, "reply")]

    expect rabbi.delete("/notes/{first}").status() == 204
    expect ids_on(rabbi) == [aside, third, second]
  })
}

test "a reply names just the groups whose readings are above it" with scenarios {
  with_server(() => {
    rabbi = rabbi_with_books()
    (a, b) = (add_group(rabbi, "A", false, ["rabbi"]), add_group(rabbi, "B", false, ["rabbi"]))
    _ = assign(rabbi, a, "2027-03-01", "Gen 1")
    _ = assign(rabbi, b, "2027-03-01", "Exod 1")
    first = post(rabbi, Draft { text: "Exod 1:1" })
    second = post(rabbi, Draft { text: "Agreed.", reply_to: first })
    expect rabbi.delete("/notes/{first}").status() == 204
    expect ids_on(rabbi) == [second]
    expect rabbi.get("/page").json_at("entries.0.groups") == json.encode([b])
  })
}

test "a page has just the readings of the member's own groups, in order of their names"
    with scenarios {
  with_server(() => {
    (rabbi, ann, _) = scenes.rabbi_ann_and_ben()
    torah = add_group(rabbi, "Torah", false, ["ann"])
    haftarah = add_group(rabbi, "Haftarah", true, ["ann"])
    _ = add_group(rabbi, "Idle", false, ["ann"])
    for (group, reading) in [
      (torah, "Gen 18; 21:1-4"),
      (haftarah, "2 Kings 4:1-37"),
      (add_group(rabbi, "Others", false, ["ben"]), "Gen 1"),
    ] {
      expect assign(rabbi, group, "2027-03-07", reading).status() == 200
    }

    expect ann.get("/page?week=2027-03-07").json_at("readings") == json.encode([
      ReadingView {
        group: GroupLabel { id: haftarah, name: "Haftarah", private: true },
        passages: ["2 Kings 4:1-37"],
      },
      ReadingView {
        group: GroupLabel { id: torah, name: "Torah", private: false },
        passages: ["Genesis 18", "Genesis 21:1-4"],
      },
    ])
  })
}

test "a renamed book keeps its readings and notes, but its old name is no longer read"
    with scenarios {
  with_server(() => {
    (rabbi, ann, _) = scenes.rabbi_ann_and_ben()
    _ = assign(rabbi, add_group(rabbi, "Torah", false, ["ann"]), "2027-03-07", "Exod 3")
    id = post(ann, Draft { text: "Exod 3:14" })
    exodus = rabbi.get("/books").json_at("books.1")
    renamed = exodus.replace(`"id":"exodus",`, "").replace("Exodus", "Shemot")
    expect rabbi.put("/books/exodus", renamed).status() == 200

    page = ann.get("/page?week=2027-03-07")
    expect page.json_at("readings.0.passages") == `["Shemot 3"]`
      and entries(page) == [(id, "close")]
    expect page.json_at("entries.0.note.citations")
      == `[{"written":"Exod 3:14","reference":"Shemot 3:14","verses":1}]`

    refusal = scenes.revise(ann, id, scenes.Revised { revision: 1, text: "Exod 3:14" })
    expect (refusal.status(), refusal.text_at("corrections.0.code")) == (422, "unknown_name")
  })
}
