import server/scenarios
import ./scenes { add_group, assign, rabbi_with_books, sign_up, with_server }

test "the rabbi sets one reading for each week, from Sunday to Shabbat" with scenarios {
  with_server(() => {
    rabbi = rabbi_with_books()
    ann = sign_up(rabbi, "ann")
    id = add_group(rabbi, "Parashah", false, ["ann"])
    expect assign(ann, id, "2027-03-01", "Gen 1").status() == 403
    expect assign(rabbi, id, "2027-02-28", "Gen 3").status() == 200
    expect assign(rabbi, id, "2027-03-06", "Gen 1:1-2:3; Exod 2").status() == 200
    expect assign(rabbi, id, "2027-03-07", "Gen 2:4ff").status() == 200
    expect ann.get("/groups/{id}/schedule").json_at("weeks.0")
      == `{"week":"2027-02-28","passages":["Genesis 1:1-2:3","Exodus 2"]}`

    expect rabbi.delete("/groups/{id}/schedule/2027-03-03").status() == 204
    expect ann.get("/groups/{id}/schedule").json_at("weeks")
      == `[{"week":"2027-03-07","passages":["Genesis 2:4ff"]}]`
  })
}

test "a reading is returned unless all of it is good citations" with scenarios {
  with_server(() => {
    rabbi = rabbi_with_books()
    id = add_group(rabbi, "Parashah", false, [])
    expect rabbi.put("/commentaries/rashi", `{"name":"Rashi"}`).status() == 201
    for reading in [
      "", "Rashi on Gen 1", ";", "Noach", "Gen 1:1-9:1", "Gen 1; Exodos 2", "Gen 1:1-", "Gen 1 2",
    ] {
      expect assign(rabbi, id, "2027-03-01", reading).status() == 422
    }

    expect assign(rabbi, id, "0000-01-01", "Gen 1").status() == 400
    expect assign(rabbi, "nothing", "2027-03-01", "Gen 1").status() == 404
    expect rabbi.get("/groups/{id}/schedule").int_at("weeks.size") == 0
  })
}

test "an outsider can't see a private group's schedule" with scenarios {
  with_server(() => {
    rabbi = rabbi_with_books()
    id = add_group(rabbi, "Mourners", true, ["rabbi"])
    expect sign_up(rabbi, "ann").get("/groups/{id}/schedule").status() == 404
  })
}

test "a schedule comes in parts, by date" with scenarios {
  with_server(() => {
    rabbi = rabbi_with_books()
    id = add_group(rabbi, "Parashah", false, [])
    for date in ["2027-03-21", "2027-03-07", "2027-03-14"] {
      expect assign(rabbi, id, date, "Gen 1").status() == 200
    }

    expect scenes.fields_in_parts(rabbi, "/groups/{id}/schedule", "weeks", "week")
      == [["2027-03-07", "2027-03-14"], ["2027-03-21"]]
  })
}
