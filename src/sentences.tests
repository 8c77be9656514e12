// Sentences that members write, sent to the real server.
import json
import server/scenarios { TestClient }
import ./classes { Class, page, week_1, with_class }
import ./scenes {
  Draft, add_commentaries, add_group, assign, entries, notices, post, rabbi_with_whole_books,
  set_links, with_server,
}

// Posts the text, and returns each citation's reference and size, or else each correction.
fn outcome(author: TestClient, text: Str) -> Text {
  reply = author.post("/notes", json.encode(Draft { text }))
  if reply.status() == 422 {
    return List
      .filled_by(reply.int_at("corrections.size"), i => {
        "{reply.text_at("corrections.{i}.code")}: {reply.text_at("corrections.{i}.written")}"
      })
      .join(" | ")
  }

  List
    .filled_by(reply.int_at("citations.size"), i => {
      "{reply.text_at("citations.{i}.reference")} ({reply.int_at("citations.{i}.verses")})"
    })
    .join(" | ")
}

test "a verse in words is on its own week's page, and not on the rest of its chapter's"
    with scenarios {
  with_server(() => {
    rabbi = rabbi_with_whole_books()
    group = add_group(rabbi, "Parashah", false, ["rabbi"])
    expect assign(rabbi, group, "2027-10-30", "Gen 1:1-6:8").status() == 200
    expect assign(rabbi, group, "2027-11-06", "Gen 6:9-11:32").status() == 200
    id = post(rabbi, Draft { text: "Genesis chapter 6, verse 8 says that Noah found favor." })
    expect rabbi.get("/notes/{id}").json_at("citations")
      == `[{"written":"Genesis chapter 6, verse 8","reference":"Genesis 6:8","verses":1}]`
    expect entries(rabbi.get("/page?week=2027-10-30")) == [(id, "close")]
    expect entries(rabbi.get("/page?week=2027-11-06")).is_empty()
  })
}

test "ranges and lists in words have their usual references" with scenarios {
  with_server(() => {
    rabbi = rabbi_with_whole_books()
    add_commentaries(rabbi)
    for (text, expected) in [
      ("Gen. ch. 6, vv. 5-8", "Genesis 6:5-8 (4)"),
      ("Genesis 6 verses 5 to 8", "Genesis 6:5-8 (4)"),
      ("Genesis 1, verses 1, 3 and 5", "Genesis 1:1 (1) | Genesis 1:3 (1) | Genesis 1:5 (1)"),
      ("Genesis chapter 1, verse 26 to chapter 2, verse 3", "Genesis 1:26-2:3 (9)"),
      ("Gen 1:26 to chapter 2, verse 3", "Genesis 1:26-2:3 (9)"),
      ("Gen 1:26 to verse 28", "Genesis 1:26-28 (3)"),
      ("Genesis chapter 1 to chapter 3", "Genesis 1-3 (80)"),
      ("Gen 1:26 to chapter 2", "Genesis 1:26-2:25 (31)"),
      ("Rashi on Genesis chapter 1, verse 1", "Rashi on Genesis 1:1 (1)"),
      ("Obadiah, v. 15", "Obadiah 1:15 (1)"),
      ("In Genesis 1, verses of praise are few, and I am 2 verses behind.", "Genesis 1 (31)"),
    ] {
      expect outcome(rabbi, text) == expected
    }
  })
}

test "an impossible citation in words comes back, and nothing is saved" with scenarios {
  with_server(() => {
    rabbi = rabbi_with_whole_books()
    for (text, code) in [
      ("Genesis chapter 1, verse 99", "no_such_verse"),
      ("Obadiah verse 22", "no_such_verse"),
      ("Obadiah chapter 2", "no_such_chapter"),
      ("Genesis chapter 2, verse 3 to chapter 1, verse 26", "backwards_range"),
    ] {
      expect outcome(rabbi, text) == "{code}: {text}"
    }

    expect rabbi.get("/notes").int_at("notes.size") == 0
  })
}

test "titles, readings and links may be in words too" with scenarios {
  with_server(() => {
    rabbi = rabbi_with_whole_books()
    id = post(rabbi, Draft { title: "On Genesis 6, verse 8", text: "Gen 1:1" })
    expect rabbi.get("/notes/{id}").json_at("subject") == `["Genesis 6:8"]`

    group = add_group(rabbi, "Parashah", false, [])
    expect assign(rabbi, group, "2027-11-13", "Genesis chapter 12, verses 1-9").json_at("passages")
      == `["Genesis 12:1-9"]`

    add_commentaries(rabbi)
    expect set_links(rabbi, "rabbah", [("Gen. Rab. 2, v. 1", "Obadiah verse 3")]).status() == 204
    expect rabbi.get("/commentaries/rabbah/links").json_at("links")
      == `[{"from":"Genesis Rabbah 2:1","to":"Obadiah 1:3"}]`
  })
}

test "a range that runs to the end of a chapter follows corrections to the table" with scenarios {
  with_server(() => {
    rabbi = rabbi_with_whole_books()
    id = post(rabbi, Draft { text: "Gen 1:1 to chapter 2" })
    for (chapters, reference, verses) in [
      ("[31,26]", "Genesis 1:1-2:26", 57),
      ("[31]", "Genesis 1:1 to chapter 2", 31),
    ] {
      expect rabbi.put("/books/genesis", `{"name":"Genesis","chapters":` + chapters + "}").status()
        == 200
      note = rabbi.get("/notes/{id}")
      expect note.text_at("citations.0.reference") == reference
      expect note.int_at("citations.0.verses") == verses
    }
  })
}

test "a chapter and verse after an ordinary word is prose" with scenarios {
  with_server(() => {
    rabbi = rabbi_with_whole_books()
    expect outcome(rabbi, "Gen 12:1 is the call. In 12:10 he leaves. Cf. 13:1.")
      == "Genesis 12:1 (1)"
    expect outcome(rabbi, "In Genisis 12:10 he leaves.") == "unknown_name: Genisis 12:10"
    expect rabbi.get("/notes").int_at("notes.size") == 1
  })
}

// Adds the commentaries that these sentences name. Rashi on Gen 1:1 is linked to Exod 12:2.
fn add_commentators(rabbi: TestClient) {
  add_commentaries(rabbi)
  expect rabbi.put("/commentaries/ramban", `{"name":"Ramban"}`).status() == 201
  expect set_links(rabbi, "rashi", [("Rashi on Gen 1:1", "Exod 12:2")]).status() == 204
}

test "italics and bold don't cut a citation in two" with scenarios {
  with_class(class => {
    for (text, expected) in [
      ("*Genesis* 1:26 through *Genesis* 2:3", "Genesis 1:26-2:3 (9)"),
      ("from _Gen_ 1:26 to _Gen_ 2:3", "Genesis 1:26-2:3 (9)"),
      ("**Gen 1:26**-**Gen 2:3**", "Genesis 1:26-2:3 (9)"),
      ("Gen **1:26**-**2:3**", "Genesis 1:26-2:3 (9)"),
      ("*Gen* 2:3-*Gen* 1:26", "backwards_range: Gen* 2:3-*Gen* 1:26"),
      ("2 *Kings* 4:1", "2 Kings 4:1 (1)"),
      ("*Genesis* 3", "Genesis 3 (24)"),
    ] {
      expect (text, outcome(class.ann, text)) == (text, expected)
    }
  })
}

test "italics and bold don't lose a commentator, or his links" with scenarios {
  text = each("Rashi on *Genesis* 1:1", "*Rashi* on _Gen._ 1:1", "Rashi on **Genesis 1:1**")
  with_class(class => {
    Class { rabbi, ann, ben, open, .. } = class
    add_commentators(rabbi)
    expect assign(rabbi, open, week_1, "Exod 12").status() == 200
    first = post(ann, Draft { text: "Exod 12:2" })
    second = post(ben, Draft { text })
    expect ben.get("/notes/{second}").text_at("citations.0.reference") == "Rashi on Genesis 1:1"
    expect page(ann, week_1).map(it => it.0) == [second, first]
    expect notices(ann).map(it => it.0) == [second]
  })
}

test "a heading doesn't run on into the next paragraph" with scenarios {
  with_class(class => {
    add_commentators(class.rabbi)
    for (text, expected) in [
      ("Genesis 1\n\nThrough 10 utterances the world was made.", "Genesis 1 (31)"),
      ("Genesis 1\n \nVerse 3 brings light.", "Genesis 1 (31)"),
      ("Genesis 18\n\nTo 3 strangers Abraham opens his tent.", "Genesis 18 (33)"),
      ("Gen 1:1,\n\n3 things follow.", "Genesis 1:1 (1)"),
      ("Rashi\n\nOn Gen 1:1", "Genesis 1:1 (1)"),
      ("Gen 1:26 to\n2:3", "Genesis 1:26-2:3 (9)"),
    ] {
      expect (text, outcome(class.ann, text)) == (text, expected)
    }
  })
}

test "the 2 of 2 Kings isn't taken for a verse or a chapter" with scenarios {
  with_class(class => {
    for (text, expected) in [
      ("The haftarah for Genesis 18: 2 Kings 4", "Genesis 18 (33) | 2 Kings 4 (44)"),
      ("Genesis 18: 2 Kings 4:1-37", "Genesis 18 (33) | 2 Kings 4:1-37 (37)"),
      ("Genesis 18: 2 Kings 99", "no_such_chapter: 2 Kings 99"),
      ("Compare Genesis 1 to 2 Kings", "Genesis 1 (31)"),
      ("Genesis 18: 2", "Genesis 18:2 (1)"),
      ("Genesis 18:2 Kings are like that.", "Genesis 18:2 (1)"),
    ] {
      expect (text, outcome(class.ann, text)) == (text, expected)
    }
  })
}

fn subject(author: TestClient, id: Str) -> Text { author.get("/notes/{id}").json_at("subject") }

test "a passing reference isn't a note's subject, and sends no notice" with scenarios {
  text = each(
    "Exod 3:14 is my text (cf. Berakhot 2a; Gen 1:1).",
    "Exod 3:14 is my text (cf. `Berakhot 1:1`; Gen 1:1).",
    "Exod 3:14 is my text. See also Rashi and Ramban on Gen 1:1.",
    "Exod 3:14 is my text.\n\nSee also:\n1. Gen 1:1, on the beginning\n2. Gen 1:3",
    "Exod 3:14 is my text.\n\nSee also:\n- Gen 1:1, on the beginning\n- Gen 1:3",
    "Exod 3:14 is my text.\n\nSee also:\n• Gen 1:1, on the beginning\n• Gen 1:3",
  )
  with_class(class => {
    Class { rabbi, ann, ben, open, .. } = class
    add_commentators(rabbi)
    expect assign(rabbi, open, week_1, "Gen 1").status() == 200
    first = post(ann, Draft { text: "Gen 1:1" })
    second = post(ben, Draft { text })
    expect subject(ben, second) == `["Exodus 3:14"]`
    expect page(ann, week_1) == [(first, "close"), (second, "passing")]
    expect notices(ann).is_empty()
  })
}

test "an aside still ends" with scenarios {
  with_class(class => {
    for text in [
      "Exod 3:14 (cf. Berakhot 2a; Gen 1:1) leads to Exod 6:2.",
      "Exod 3:14 is my text. See also Berakhot 2a; Gen 1:1. Exod 6:2 matters too.",
      "Exod 3:14 is my text.\n\nSee also:\n- Gen 1:1\n- Gen 1:3\nExod 6:2 matters too.",
      "Exod 3:14 and other verses, e.g. Gen 1:1, prepare for Exod 6:2.",
    ] {
      expect (text, subject(class.ann, post(class.ann, Draft { text })))
        == (text, `["Exodus 3:14","Exodus 6:2"]`)
    }
  })
}

test "a star or an underscore that stands alone cuts neither a citation nor an aside"
    with scenarios {
  mark = each("*", "_")
  with_class(class => {
    expect outcome(class.ann, "Genesis {mark} 3:1") == "Genesis 3:1 (1)"
    id = post(class.ann, Draft { text: "Exod 3:14 has echoes, e.g. Gen 1:1 {mark} Gen 1:3" })
    expect class.ann.get("/notes/{id}").int_at("citations.size") == 3
    expect subject(class.ann, id) == `["Exodus 3:14"]`
  })
}

test "an aside in a title leaves the subject to the text, and doesn't run on into it"
    with scenarios {
  with_class(class => {
    for draft in [
      Draft { title: "See also *Genesis* 1:1", text: "Exod 3:14" },
      Draft { title: "Names (cf. Gen 1:1", text: "Exod 3:14 is my text." },
    ] {
      note = class.ann.get("/notes/{post(class.ann, draft)}")
      expect [0, 1].map(i => note.text_at("citations.{i}.reference"))
        == ["Genesis 1:1", "Exodus 3:14"]
      expect note.json_at("subject") == `["Exodus 3:14"]`
    }
  })
}
