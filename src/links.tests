import server/scenarios
import ./scenes {
  Draft, add_commentaries, add_group, assign, entries, post, rabbi_with_books, set_links, sign_up,
  with_server,
}

test "a note on a commentary is on the pages of the verses that it explains" with scenarios {
  with_server(() => {
    rabbi = rabbi_with_books()
    add_commentaries(rabbi)
    _ = assign(rabbi, add_group(rabbi, "All", false, ["rabbi"]), "2027-03-01", "Gen 1")
    texts = [
      "Rashi on Gen 1:1", "Gen Rab 2:1", "Gen Rab 2", "Rashi on Exod 2:2", "Exod 2:2",
      "Gen Rab 1:1",
    ]
    ids = texts.map(text => post(rabbi, Draft { text }))
    expect entries(rabbi.get("/page")) == [(ids[0], "close")]

    // The links come after the notes.
    expect set_links(rabbi, "rabbah", [("Gen Rab 2:1", "Gen 1:2"), ("Gen Rab 1:1", "Gen 2:4")])
        .status()
      == 204
    expect set_links(rabbi, "rashi", [("Rashi on Exod 2:2", "Gen 1:4; 3:6")]).status() == 204
    expect entries(rabbi.get("/page"))
      == [(ids[3], "close"), (ids[1], "close"), (ids[0], "close"), (ids[2], "passing")]

    expect set_links(rabbi, "rabbah", []).status() == 204
    expect entries(rabbi.get("/page")) == [(ids[3], "close"), (ids[0], "close")]
  })
}

test "links are replaced all together, or returned for correction" with scenarios {
  with_server(() => {
    rabbi = rabbi_with_books()
    add_commentaries(rabbi)
    good = ("Gen Rab 1:1", "Gen 1:1")
    expect set_links(sign_up(rabbi, "ann"), "rabbah", [good]).status() == 403
    expect set_links(rabbi, "genesis", [good]).status() == 404
    expect set_links(rabbi, "rabbah", [good]).status() == 204

    reply = set_links(rabbi, "rabbah", [
      good,
      ("Gen 1:2", "Gen 1:32"),
      ("Gen Rab 1:2", "Rashi on Gen 1:1"),
    ])
    found = List.filled_by(reply.int_at("corrections.size"), i => {
      "{reply.text_at("corrections.{i}.field")} {reply.text_at("corrections.{i}.code")}"
    })

    expect found
      == ["links[1].from wrong_work", "links[1].to no_such_verse", "links[2].to wrong_work"]

    (sections, passages) = ("Gen Rab 1:1" + ",1".repeat(100), "Gen 1:1" + ",1".repeat(99))
    expect set_links(rabbi, "rabbah", [(sections, passages)]).text_at("error") == "too_many_links"
    expect rabbi.get("/commentaries/rabbah/links").json_at("links")
      == `[{"from":"Genesis Rabbah 1:1","to":"Genesis 1:1"}]`
  })
}

test "links come in parts, in the rabbi's order" with scenarios {
  with_server(() => {
    rabbi = scenes.rabbi_with_whole_books()
    add_commentaries(rabbi)
    sections = ["Rashi on Gen 3:1", "Rashi on Gen 1:1", "Rashi on Gen 2:1"]
    expect set_links(rabbi, "rashi", sections.map(from => (from, "Exod 12:2"))).status() == 204
    expect scenes.fields_in_parts(rabbi, "/commentaries/rashi/links", "links", "from")
      == [["Rashi on Genesis 3:1", "Rashi on Genesis 1:1"], ["Rashi on Genesis 2:1"]]
  })
}
