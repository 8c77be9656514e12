// Revising a note, and what that does to pages.
import json
import tasks
import server/scenarios { Reply, becomes_true, kill, start }
import ./classes { answer, Class, on, page, retitle, week_1, week_2, with_class }
import ./scenes { Draft, Revised, post, revise }

fn refusal(reply: Reply) -> (Int, Text) { (reply.status(), reply.text_at("error")) }

test "a discussion follows its note to another week, and back past a removed reply" with scenarios {
  with_class(class => {
    Class { rabbi, ann, ben, cyd, .. } = class
    a = post(ann, on("Gen 12:2"))
    b = post(ben, answer(a))
    c = post(cyd, answer(b))
    p = post(ben, Draft { ..answer(a), group: class.private })
    posted = ann.get("/notes/{a}").text_at("posted")
    revised = revise(ann, a, Revised { revision: 1, title: "On Gen 22:2" })
    expect revised.status() == 200 and revised.body == cyd.get("/notes/{a}").body

    // Ben is shown the same, except that his private reply counts.
    (of_b, of_p) =
      (ben.get("/notes/{b}").text_at("posted"), ben.get("/notes/{p}").text_at("posted"))
    expect ben.get("/notes/{a}").body
      == revised.body.replace(`"replies":1`, `"replies":2`).replace(of_b, of_p)
    expect (revised.text_at("id"), revised.text_at("posted")) == (a, posted)
    expect revised.int_at("revision") == 2 and revised.text_at("edited") > posted
    for client in [ann, ben, cyd] { expect page(client, week_1).is_empty() }
    for client in [ann, cyd] {
      expect page(client, week_2) == [(a, "close"), (c, "reply"), (b, "reply")]
    }

    expect page(ben, week_2) == [(a, "close"), (p, "reply"), (c, "reply"), (b, "reply")]
    expect scenes.note_ids(ben.get("/notes")) == [p, c, b, a]
    for id in [b, c, p] {
      reply = ben.get("/notes/{id}")
      expect reply.int_at("revision") == 1 and not reply.contains("edited")
    }

    // Each refusal comes ahead of those that are tried before it.
    mistaken = Revised { revision: 2, title: "On Gen 22:25" }
    returned = revise(ann, a, mistaken)
    expect returned.status() == 422 and returned.text_at("corrections.0.code") == "no_such_verse"
    expect refusal(revise(ann, a, Revised { ..mistaken, revision: 1 })) == (409, "stale_revision")
    expect ann.put("/notes/{a}", `{"text":"a","revision":2,"group":"x"}`).status() == 400
    for revision in [1, 2] {
      new = Revised { ..mistaken, revision }
      for client in [rabbi, ben] { expect revise(client, a, new).status() == 403 }
      (hidden, unknown) = (revise(ann, p, new), revise(ann, "0".repeat(32), new))
      expect hidden.status() == 404 and hidden.body == unknown.body
    }

    expect ann.get("/notes/{a}").body == revised.body

    expect ben.delete("/notes/{b}").status() == 204
    expect page(cyd, week_2) == [(a, "close"), (c, "reply")]
    _ = retitle(ann, a, "Gen 12:2")
    expect page(cyd, week_1) == [(a, "close"), (c, "reply")] and page(cyd, week_2).is_empty()
  })
}

test "a closed account's note passes on its last subject, and its reply can be revised"
    with scenarios {
  with_class(class => {
    Class { ann, ben, cyd, .. } = class
    a = post(ann, on("Gen 1:1"))
    b = post(ben, Draft { ..on("Gen 2:1"), reply_to: a })
    c = post(cyd, answer(b))
    _ = retitle(ben, b, "Gen 12:2")
    expect scenes.close_account(ben, "ben").status() == 204
    expect becomes_true(5m, () => cyd.get("/notes/{b}").status() == 404)
    _ = retitle(ann, a, "Gen 22:2")
    _ = retitle(cyd, c, "Gen 3:1")
    kill()
    start([])
    expect page(cyd, week_1) == [(c, "reply")] and page(cyd, week_2) == [(a, "close"), (c, "reply")]
  })
}

test "a revision is read against today's tables, and drops a title that's left out" with scenarios {
  with_class(class => {
    text = "Ramban on Gen 1:1"
    id = post(class.ann, Draft { title: "Beginnings", text })
    expect class.rabbi.put("/commentaries/ramban", `{"name":"Ramban"}`).status() == 201
    before = class.ann.get("/notes/{id}")
    expect before.text_at("citations.0.reference") == "Genesis 1:1"
    expect before.int_at("revision") == 1 and not before.contains("edited")

    revised = revise(class.ann, id, Revised { revision: 1, text })
    expect revised.text_at("citations.0.reference") == "Ramban on Genesis 1:1"
    expect not revised.contains("title")
  })
}

test "a revision has a new note's limits" with scenarios {
  with_class(class => {
    id = post(class.ann, on("Gen 1:1"))
    fair = Revised { revision: 1, text: "Gen 1:1 ".repeat(200) }
    expect refusal(revise(class.ann, id, Revised { ..fair, title: "Gen 1:1" }))
      == (400, "too_many_citations")
    for wrong in [
      Revised { ..fair, text: " " },
      Revised { ..fair, text: "a".repeat(20_001) },
      Revised { ..fair, title: "a".repeat(201) },
    ] {
      expect revise(class.ann, id, wrong).status() == 400
    }

    expect class.ann.put("/notes/{id}", `{"text":"a"}`).status() == 400
    expect revise(class.ann, id, fair).status() == 200
  })
}

test "an author who has left a note's group can't revise it, and its audience never changes"
    with scenarios {
  with_class(class => {
    Class { ann, ben, .. } = class
    open = post(ben, Draft { ..on("Gen 12:2"), group: class.open })
    private = post(ben, Draft { ..on("Gen 12:2"), group: class.private })
    for id in [open, private] { _ = retitle(ben, id, "Gen 22:2") }
    expect page(ann, week_2) == [(open, "close")]

    for group in [class.open, class.private] {
      expect ben.delete("/groups/{group}/members/ben").status() == 204
    }

    for revision in [1, 2] {
      expect refusal(revise(ben, open, Revised { revision })) == (403, "not_in_group")
      expect revise(ben, private, Revised { revision }).status() == 404
    }
  })
}

test "of ten revisions at once just one is saved, and it survives a crash" with scenarios {
  with_class(class => {
    ann = class.ann
    id = post(ann, on("Gen 12:2"))
    replies = simulate(only: [], () => tasks.map_index(10, i => {
      ann.put("/notes/{id}", json.encode(Revised { revision: 1, text: "Try {i}" }))
    }))

    winner = replies.find_where(reply => reply.status() == 200) else panic("one is saved")
    for at, reply in replies {
      expect at == winner or refusal(reply) == (409, "stale_revision")
    }

    kill()
    start([])
    saved = ann.get("/notes/{id}")
    expect saved.text_at("text") == "Try {winner}" and saved.int_at("revision") == 2
  })
}

test "revision 100 is the last" with scenarios {
  with_class(class => {
    id = post(class.ann, on("Gen 12:2"))
    for revision in 1..100 {
      expect revise(class.ann, id, Revised { revision }).status() == 200
    }

    expect refusal(revise(class.ann, id, Revised { revision: 100, text: "Gen 22:25" }))
      == (409, "too_many_revisions")
    expect refusal(revise(class.ann, id, Revised { revision: each(0, 99, 101) }))
      == (409, "stale_revision")
  })
}

fn verses_in(chapter: Int) -> Text {
  "Long {chapter}:{List.filled_by(200, i => "{i + 1}").join(", ")}"
}

test "the limit of 500 passages goes by present subjects, and stops no revision" with scenarios {
  with_class(class => {
    Class { rabbi, ann, .. } = class
    expect rabbi.put("/books/long", `{"name":"Long","chapters":[200,200,200]}`).status() == 201
    first = post(ann, on("Gen 1:1"))
    second = post(ann, Draft { text: verses_in(2), reply_to: first })
    third = post(ann, Draft { text: verses_in(3), reply_to: second })
    fourth = post(ann, answer(third))
    expect ann.delete("/notes/{second}").status() == 204
    expect revise(ann, first, Revised { revision: 1, text: verses_in(1) }).status() == 200
    expect refusal(ann.post("/notes", json.encode(answer(third)))) == (409, "discussion_too_wide")
    _ = retitle(ann, fourth, "Gen 1:2")

    _ = retitle(ann, first, "Gen 1:1")
    expect ann.post("/notes", json.encode(answer(third))).status() == 201
  })
}
