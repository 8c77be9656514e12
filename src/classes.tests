// The scene that most tests of several members begin with, and short ways to write notes in it.
import server/scenarios { TestClient }
import ./scenes { Draft, Revised, entries, revise }

// Ann, Ben and Cyd are in the open group. Only Ben is in the private one.
pub data Class {
  rabbi: TestClient,
  ann: TestClient,
  ben: TestClient,
  cyd: TestClient,
  open: Text,
  private: Text,
}

pub const week_1 = "2027-03-01"
pub const week_2 = "2027-03-08"

// The open group reads Lech Lecha in week 1, and Vayera in week 2.
pub fn with_class(scene: fn(Class)) {
  scenes.with_server(() => {
    (rabbi, ann, ben) = scenes.rabbi_ann_and_ben()
    cyd = scenes.sign_up(rabbi, "cyd")
    open = scenes.add_group(rabbi, "Parashah", false, ["ann", "ben", "cyd"])
    private = scenes.add_group(rabbi, "Mourners", true, ["ben"])
    expect scenes.assign(rabbi, open, week_1, "Gen 12:1-17:27").status() == 200
    expect scenes.assign(rabbi, open, week_2, "Gen 18:1-22:24").status() == 200
    scene(Class { rabbi, ann, ben, cyd, open, private })
  })
}

pub fn on(title: Str) -> Draft { Draft { title: "On {title}", text: "A thought." } }

pub fn answer(id: Str) -> Draft { Draft { text: "Agreed.", reply_to: id } }

// Revises the note's present revision to this title, and returns its `edited`.
pub fn retitle(author: TestClient, id: Str, title: Str) -> Text {
  revision = author.get("/notes/{id}").int_at("revision")
  revise(author, id, Revised { revision, title: "On {title}" }).text_at("edited")
}

pub fn page(client: TestClient, week: Str) -> List<(Text, Text)> {
  entries(client.get("/page?week={week}"))
}
