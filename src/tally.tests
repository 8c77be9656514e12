import json
import tasks
import server/private_rows { Private }
import server/scenarios { TestClient, becomes_true, kill, start }
import ./note { everyone }
import ./classes { Class, answer, on, with_class }
import ./samples
import ./scenes { Draft, Revised, post, posted, revise, tally_in }

fn tally(client: TestClient, id: Str) -> (Int, Text?) { tally_in(client.get("/notes/{id}").body) }

test "a new note has no replies, and a request can't say that it has" with scenarios {
  with_class(class => {
    ann = class.ann
    new = ann.post("/notes", json.encode(on("Gen 12:2")))
    expect new.body.ends_with(`"subject":["Genesis 12:2"],"replies":0}`)

    for field in [`"replies":0`, `"last_reply":"2027-03-01T09:00:00Z"`] {
      expect ann.post("/notes", "\{\"text\":\"a\",{field}}").status() == 400
      expect ann.put("/notes/{new.text_at("id")}", "\{\"text\":\"a\",\"revision\":1,{field}}")
          .status()
        == 400
    }
  })
}

test "direct replies are counted wherever a note is shown, until they're removed" with scenarios {
  with_class(class => {
    Class { ann, ben, cyd, .. } = class
    a = post(ann, on("Gen 12:2"))
    b = post(ben, answer(a))
    d = post(ann, answer(a))
    c = post(cyd, answer(b))
    wanted: Map<Text, (Int, Text?)> = Map.of_pairs([
      (a, (2, posted(cyd, d))),
      (b, (1, posted(cyd, c))),
      (c, (0, none)),
      (d, (0, none)),
    ])

    (list, page) = (cyd.get("/notes"), cyd.get("/page"))
    expect scenes.entries(page) == [(a, "close"), (c, "reply"), (d, "reply"), (b, "reply")]
    for at, id in [c, d, b, a] {
      expect tally_in(list.json_at("notes.{at}")) == wanted.get(id)
    }

    for at, id in [a, c, d, b] {
      expect tally_in(page.json_at("entries.{at}.note")) == wanted.get(id)
      expect tally(cyd, id) == wanted.get(id)
    }

    expect tally_in(cyd.get("/notes/{a}/replies").json_at("notes.0")) == wanted.get(b)
    expect tally_in(ann.get("/notices").json_at("notices.0.note")) == wanted.get(b)
    answered = cyd.get("/notes/{a}")
    expect answered.int_at("revision") == 1 and not answered.contains("edited")

    expect tally_in(revise(ben, b, Revised { revision: 1 }).body) == wanted.get(b)
    expect tally(cyd, a) == wanted.get(a)
    expect tally_in(revise(ann, a, Revised { revision: 1, title: "On Gen 12:2" }).body)
      == wanted.get(a)

    expect ann.delete("/notes/{d}").status() == 204
    expect tally(cyd, a) == (1, posted(cyd, b))
    expect ben.delete("/notes/{b}").status() == 204
    expect tally(cyd, a) == (0, none)
    expect scenes.entries(cyd.get("/page")) == [(a, "close"), (c, "reply")]
  })
}

test "a barred member's replies count, and a closed account's don't" with scenarios {
  with_class(class => {
    Class { rabbi, ann, ben, cyd, .. } = class
    a = post(ann, on("Gen 12:2"))
    bens = List.filled_by(120, _ => post(ben, answer(a)))
    all = (121, posted(ann, post(cyd, answer(a))))
    expect tally(ann, a) == all
    kill()
    start([])
    expect tally(ann, a) == all
    expect rabbi.put("/members/ben/barred", "").status() == 204
    expect tally(ann, a) == all

    expect scenes.close_account(cyd, "cyd").status() == 204
    expect becomes_true(5m, () => tally(ann, a) == (120, posted(ann, bens[119])))
  })
}

test "a private reply counts just for those who are in its group now" with scenarios {
  with_class(class => {
    Class { rabbi, ann, ben, cyd, private, .. } = class
    a = post(ann, on("Gen 12:2"))
    _ = post(ben, Draft { ..answer(a), group: private })
    expect tally(ann, a) == (0, none)
    open = posted(ben, post(cyd, Draft { ..answer(a), group: class.open }))
    expect tally(ben, a) == (2, open)
    hidden = posted(ben, post(ben, Draft { ..answer(a), group: private }))
    expect tally(ben, a) == (3, hidden)
    for outsider in [ann, cyd, rabbi] { expect tally(outsider, a) == (1, open) }
    expect tally_in(revise(ann, a, Revised { revision: 1 }).body) == (1, open)

    expect ben.put("/groups/{private}/members/cyd", "").status() == 204
    expect ben.delete("/groups/{private}/members/ben").status() == 204
    expect tally(cyd, a) == (3, hidden) and tally(ben, a) == (1, open)
  })
}

test "a repeated request gets the count that it had then" with scenarios {
  with_class(class => {
    (ann, draft) = (class.ann.with_header("idempotency-key", "first"), json.encode(on("Gen 12:2")))
    first = ann.post("/notes", draft)
    _ = post(class.ben, answer(first.text_at("id")))
    expect ann.post("/notes", draft).body == first.body
    expect tally(class.ann, first.text_at("id")).0 == 1
  })
}

test "replies that are posted and removed at the same time are all accounted for" with scenarios {
  with_class(class => {
    Class { ann, ben, cyd, .. } = class
    a = post(ann, on("Gen 12:2"))
    early = List.filled_by(2, _ => post(ben, answer(a)))
    replies = simulate(only: [], () => tasks.map_index(6, i => match i {
      0 | 1 => ben.delete("/notes/{early[i]}")
      2 => ann.put("/notes/{a}", json.encode(Revised { revision: 1 }))
      else => cyd.post("/notes", json.encode(answer(a)))
    }))

    expect replies.map(reply => reply.status()) == [204, 204, 200, 201, 201, 201]
    expect tally(ann, a) == (3, ann.get("/notes/{a}/replies").text_at("notes.2.posted"))
  })
}

test "older rows are counted by `posted`, even if they tie or the clock was set back" {
  (first, second) = (Moment.from_ms(each(-1, 5, 9)), Moment.from_ms(each(-1, 5, 9)))
  var state = State {}
  rows: List<(Text, Text?, Moment)> = [
    ("a", none, Moment.from_ms(7)),
    ("b", "a", first),
    ("c", "a", second),
    ("d", "ab", Moment.from_ms(99)),
  ]
  for (id, reply_to, time) in rows {
    state.notes.put(id, Private(everyone, Note { ..samples.plain_note, reply_to, posted: time }))
  }

  bo = samples.viewer("bo")
  expect Tally.of(state, bo, "a") == Tally { count: 2, latest: max(first, second) }
}
