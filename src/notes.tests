import tasks
import server/scenarios { TestClient, becomes_true, kill, start }
import ./scenes { Draft, add_group, post, rabbi_with_books, sign_up, with_server }

test "a note shows how its citations were read, and survives a crash" with scenarios {
  with_server(() => {
    ann = sign_up(rabbi_with_books(), "ann")
    id = post(ann, Draft { text: "The image, in Gen. 1:26–2:3." })
    kill()
    start([])
    expect ann.get("/notes/{id}").json_at("citations")
      == `[{"written":"Gen. 1:26–2:3","reference":"Genesis 1:26-2:3","verses":9}]`
  })
}

test "a note with impossible citations comes back with all of them, and isn't saved"
    with scenarios {
  with_server(() => {
    ann = sign_up(rabbi_with_books(), "ann")
    reply = ann.post("/notes", `{"title":"Gen 4","text":"Gen 1:1 and Exod 1:23"}`)
    expect reply.status() == 422 and reply.int_at("corrections.size") == 2
    expect reply.text_at("corrections.0.field") == "title"
    expect reply.json_at("corrections.1")
      == `{"field":"text","written":"Exod 1:23","at":12,"code":"no_such_verse","message":"Exodus 1 has no verse 23. Its last is 22."}`
    expect ann.get("/notes").int_at("notes.size") == 0
  })
}

test "a note has at most 200 citations" with scenarios {
  with_server(() => {
    ann = sign_up(rabbi_with_books(), "ann")
    _ = post(ann, Draft { text: "Gen 1:1 ".repeat(200) })
    expect ann.post("/notes", json.encode(Draft { text: "Gen 1:1 ".repeat(201) })).status() == 400
  })
}

fn can_read(client: TestClient, id: Str) -> Bool {
  is_listed = client.get("/notes").contains(id)
  expect client.get("/notes/{id}").status() == if is_listed { 200 } else { 404 }
  is_listed
}

test "a private group's notes are for those who are in it now" with scenarios {
  with_server(() => {
    rabbi = rabbi_with_books()
    (ann, bo) = (sign_up(rabbi, "ann"), sign_up(rabbi, "bo"))
    (private, open) = (add_group(rabbi, "A", true, ["ann"]), add_group(rabbi, "B", false, ["ann"]))
    expect can_read(bo, post(ann, Draft { text: "Gen 1:1", group: open }))
    expect bo.post("/notes", json.encode(Draft { text: "a", group: open })).status() == 403
    expect bo.post("/notes", json.encode(Draft { text: "a", group: private })).status() == 404

    id = post(ann, Draft { text: "Gen 1:1", group: private })
    expect can_read(ann, id) and not can_read(bo, id) and not can_read(rabbi, id)
    expect bo.delete("/notes/{id}").status() == 404

    expect ann.put("/groups/{private}/members/bo", "").status() == 204
    expect ann.delete("/groups/{private}/members/ann").status() == 204
    expect can_read(bo, id) and not can_read(ann, id)
  })
}

test "only its author removes a note, and closing an account removes them all" with scenarios {
  with_server(() => {
    rabbi = rabbi_with_books()
    ann = sign_up(rabbi, "ann")
    (first, second) = (post(ann, Draft { text: "a" }), post(ann, Draft { text: "b" }))
    kept = post(rabbi, Draft { text: "c" })
    expect rabbi.delete("/notes/{first}").status() == 403
    expect ann.delete("/notes/{first}").status() == 204
    expect not can_read(rabbi, first) and can_read(rabbi, second)

    expect scenes.close_account(ann, "ann").status() == 204
    expect becomes_true(5m, () => not rabbi.get("/notes").contains(second))
    expect can_read(rabbi, kept)
  })
}

fn post_with_key(client: TestClient, i: Int) -> scenarios.Reply {
  client.with_header("idempotency-key", "key-{i}").post("/notes", `{"text":"Gen 1:1"}`)
}

test "whatever fails, an acknowledged note is kept and a retry doesn't save it twice"
    with scenarios {
  with_server(() => {
    ann = sign_up(rabbi_with_books(), "ann")
    replies = simulate(() => tasks.map_index(3, i => post_with_key(ann, i)))
    for reply in replies {
      if reply.end is :status(201) { expect can_read(ann, reply.text_at("id")) }
    }

    expect tasks.map_index(3, i => post_with_key(ann, i)).all(reply => reply.status() == 201)
    expect ann.get("/notes").int_at("notes.size") == 3
  })
}

test "someone who has left a private group can't see their note by repeating its request"
    with scenarios {
  with_server(() => {
    (rabbi, ann, ben) = scenes.rabbi_ann_and_ben()
    group = add_group(rabbi, "Mourners", true, ["ann", "ben"])
    draft = json.encode(Draft { text: "My father's psalm", group })
    keyed = ben.with_header("idempotency-key", "first")
    (first, again) = (keyed.post("/notes", draft), keyed.post("/notes", draft))
    expect (first.status(), again.status()) == (201, 201) and again.body == first.body

    remover = if each(false, true) { rabbi } else { ben }
    expect remover.delete("/groups/{group}/members/ben").status() == 204
    refusal = keyed.post("/notes", draft)
    expect refusal.status() == 409
    for secret in ["father", "psalm", first.text_at("id")[..], "Mourners"] {
      expect not refusal.contains(secret)
    }

    expect scenes.note_ids(ann.get("/notes")) == [first.text_at("id")]
  })
}

test "a note has its author's name wherever it's shown, even once they're barred" with scenarios {
  with_server(() => {
    (rabbi, ann, ben) = scenes.rabbi_ann_and_ben()
    group = add_group(rabbi, "Torah", false, ["ann"])
    expect scenes.assign(rabbi, group, "2027-03-07", "Gen 1").status() == 200
    note = ann.post("/notes", `{"text":"Gen 1:1"}`)
    id = note.text_at("id")
    scenarios.wait(1s)
    reply = ben.post("/notes", json.encode(Draft { text: "Agreed.", reply_to: id }))
    revised = scenes.revise(ben, reply.text_at("id"), scenes.Revised { revision: 1 })
    expect [note, reply, revised].map(it => it.text_at("author")) == ["ann", "ben", "ben"]

    expect rabbi.put("/members/ben/barred", "").status() == 204
    for (path, field, name) in [
      ("/notes/{reply.text_at("id")}", "author", "ben"),
      ("/notes", "notes.0.author", "ben"),
      ("/notes", "notes.1.author", "ann"),
      ("/notes/{id}/replies", "notes.0.author", "ben"),
      ("/page?week=2027-03-07", "entries.0.note.author", "ann"),
      ("/page?week=2027-03-07", "entries.1.note.author", "ben"),
      ("/notices", "notices.0.note.author", "ben"),
    ] {
      expect (path, ann.get(path).text_at(field)) == (path, name)
    }
  })
}

test "a reply to a private note stays in its group" with scenarios {
  with_server(() => {
    rabbi = rabbi_with_books()
    ann = sign_up(rabbi, "ann")
    (private, open) = (add_group(rabbi, "A", true, ["ann"]), add_group(rabbi, "B", false, ["ann"]))
    id = post(ann, Draft { text: "Gen 1:1", group: private })
    expect not can_read(rabbi, post(ann, Draft { text: "More", reply_to: id }))
    expect ann.post("/notes", json.encode(Draft { text: "a", reply_to: id, group: open })).status()
      == 403
    expect rabbi.post("/notes", json.encode(Draft { text: "a", reply_to: id })).status() == 404
    expect rabbi.get("/notes/{id}/replies").status() == 404
  })
}

test "a private group can discuss an open note unseen" with scenarios {
  with_server(() => {
    rabbi = rabbi_with_books()
    ann = sign_up(rabbi, "ann")
    id = post(rabbi, Draft { text: "Gen 1:1" })
    hidden =
      post(ann, Draft { text: "a", reply_to: id, group: add_group(rabbi, "A", true, ["ann"]) })
    shown = post(ann, Draft { text: "b", reply_to: id })
    expect ann.get("/notes/{id}/replies").text_at("notes.0.id") == hidden
    replies = rabbi.get("/notes/{id}/replies")
    expect replies.int_at("notes.size") == 1 and replies.text_at("notes.0.id") == shown
  })
}

test "a discussion is about at most 500 passages" with scenarios {
  with_server(() => {
    rabbi = rabbi_with_books()
    expect rabbi.put("/books/long", `{"name":"Long","chapters":[200,200,200]}`).status() == 201
    var last: Text? = none
    for chapter in 1..=3 {
      verses = List.filled_by(200, i => "{i + 1}").join(", ")
      last = post(rabbi, Draft { text: "Long {chapter}:{verses}", reply_to: last })
    }

    expect rabbi.post("/notes", json.encode(Draft { text: "a", reply_to: last })).status() == 409
  })
}

fn parts(client: TestClient, path: Str) -> List<List<Text>> {
  scenes.fields_in_parts(client, path, "notes", "id")
}

test "notes come newest first and replies oldest first, in parts that pass over private ones"
    with scenarios {
  with_server(() => {
    rabbi = rabbi_with_books()
    ann = sign_up(rabbi, "ann")
    group = add_group(rabbi, "A", true, ["ann"])
    first = post(rabbi, Draft { text: "Gen 1:1" })
    ids = [false, true, false, true, true].map(is_private => {
      post(ann, Draft { text: "a", reply_to: first, group: if is_private { group } else { none } })
    })

    expect parts(rabbi, "/notes") == [[ids[2], ids[0]], [first]]
    expect parts(rabbi, "/notes/{first}/replies") == [[ids[0], ids[2]]]
    expect parts(ann, "/notes") == [[ids[4], ids[3]], [ids[2], ids[1]], [ids[0], first]]
    expect parts(ann, "/notes/{first}/replies") == [[ids[0], ids[1]], [ids[2], ids[3]], [ids[4]]]
    expect rabbi.get("/notes?from=junk").body == rabbi.get("/notes").body
  })
}
