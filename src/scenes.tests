// Helpers for the tests that run the real server on a simulated network, disk and clock.
import json
import server/scenarios { Reply, TestClient, anonymous, as_user, wait }
import ./main

// A scene begins on Monday 2027-03-01, at 09:00 UTC.
pub fn with_server(scene: fn()) {
  settings: List<Text> = [
    "RABBI_NAME=rabbi",
    "RABBI_PASSWORD=rabbi password",
    "TIME_ZONE=America/Los_Angeles",
  ]
  scenarios.run(main.main, settings: settings, scene)
}

pub fn log_in(name: Str) -> TestClient {
  form = json.object().put("name", name).put("password", "{name} password").finish()
  as_user(name).with_login(anonymous().post("/login", form))
}

pub fn invite(rabbi: TestClient) -> Text { rabbi.post("/invitations", "").text_at("code") }

pub fn join(name: Str, code: Str) -> Reply {
  form = json.object().put("name", name).put("password", "{name} password").put("invitation", code)
  anonymous().post("/join", form.finish())
}

pub fn sign_up(rabbi: TestClient, name: Str) -> TestClient {
  as_user(name).with_login(join(name, invite(rabbi)))
}

pub fn close_account(member: TestClient, name: Str) -> Reply {
  close_account_with(member, "{name} password")
}

pub fn close_account_with(member: TestClient, password: Str) -> Reply {
  member.call("DELETE", "/me", json.object().put("password", password).finish())
}

// Returns the new group's id.
pub fn add_group(rabbi: TestClient, name: Str, is_private: Bool, members: List<Text>) -> Text {
  group = json.object().put("name", name).put("private", is_private).put("members", members)
  rabbi.post("/groups", group.finish()).text_at("id")
}

// Logs the rabbi in, and has them supply the start of two books.
pub fn rabbi_with_books() -> TestClient {
  rabbi = log_in("rabbi")
  expect rabbi.put("/books/genesis", `{"name":"Genesis","chapters":[31,25,24]}`).status() == 201
  expect rabbi.put("/books/exodus", `{"name":"Exodus","chapters":[22,25]}`).status() == 201
  rabbi
}

pub data Draft is json.Json {
  text: Text,
  title: Text? = none,
  group: Text? = none,
  reply_to: Text? = none,
}

// Returns the new note's id. It waits first, so that no two notes are posted at the same moment.
pub fn post(author: TestClient, draft: Draft) -> Text {
  wait(1s)
  author.post("/notes", json.encode(draft)).text_at("id")
}

pub fn posted(client: TestClient, id: Str) -> Text { client.get("/notes/{id}").text_at("posted") }

pub data Revised is json.Json { revision: Int, title: Text? = none, text: Text = "A thought." }

// It waits first, as `post` does.
pub fn revise(author: TestClient, id: Str, revised: Revised) -> Reply {
  wait(1s)
  author.put("/notes/{id}", json.encode(revised))
}

pub fn assign(rabbi: TestClient, group: Str, date: Str, reading: Str) -> Reply {
  rabbi.put("/groups/{group}/schedule/{date}", json.object().put("reading", reading).finish())
}

// Asks for a list two at a time, following each `next`.
pub fn in_parts(client: TestClient, path: Str) -> List<Reply> {
  var parts = List<Reply>(), from = ""
  loop {
    reply = client.get("{path}?limit=2&from={from}")
    parts.push(reply)
    if not reply.contains(`"next"`) { return parts }
    from = reply.text_at("next")
  }
}

// One field of each item of a list, part by part.
pub fn fields_in_parts(client: TestClient, path: Str, list: Str, field: Str) -> List<List<Text>> {
  in_parts(client, path).map(part => {
    List.filled_by(part.int_at("{list}.size"), i => part.text_at("{list}.{i}.{field}"))
  })
}

pub fn note_ids(list: Reply) -> List<Text> {
  List.filled_by(list.int_at("notes.size"), i => list.text_at("notes.{i}.id"))
}

// The id and treatment of each entry on a page.
pub fn entries(page: Reply) -> List<(Text, Text)> {
  List.filled_by(page.int_at("entries.size"), i => {
    (page.text_at("entries.{i}.note.id"), page.text_at("entries.{i}.treatment"))
  })
}

// The `replies` and `last_reply` of a note, given its JSON.
pub fn tally_in(note: Str) -> (Int, Text?) {
  found = json.decode<Counted>(note) catch _ { panic("it's a note") }
  (found.replies, found.last_reply)
}

data Counted is json.Json { replies: Int, last_reply: Text? }

// Adds Genesis Rabbah, which has its own chapters, and Rashi, who has none.
pub fn add_commentaries(rabbi: TestClient) {
  expect rabbi.put("/commentaries/rabbah", `{"name":"Genesis Rabbah","chapters":[15,5]}`).status()
    == 201
  expect rabbi.put("/commentaries/rashi", `{"name":"Rashi"}`).status() == 201
}

data Link is json.Json { from: Text, to: Text }

pub fn set_links(rabbi: TestClient, commentary: Str, pairs: [(Str, Str)]) -> Reply {
  links = pairs.map(((from, to)) => Link { from, to })
  rabbi.put("/commentaries/{commentary}/links", json.object().put("links", links).finish())
}

// For each of a member's notices: the other note, the reason, and their own note.
pub fn notices(client: TestClient) -> List<(Text, Text, Text)> {
  notices_in(client.get("/notices"))
}

pub fn notices_in(reply: Reply) -> List<(Text, Text, Text)> {
  List.filled_by(reply.int_at("notices.size"), i => {
    at = "notices.{i}"
    (reply.text_at("{at}.note.id"), reply.text_at("{at}.reason"), reply.text_at("{at}.your_note"))
  })
}

const whole_books: List<(Text, Text, List<Int>)> = [
  (
    "genesis",
    "Genesis",
    [
      31, 25, 24, 26, 32, 22, 24, 22, 29, 32, 32, 20, 18, 24, 21, 16, 27, 33, 38, 18, 34, 24, 20,
      67,
      34, 35, 46, 22, 35, 43, 54, 33, 20, 31, 29, 43, 36, 30, 23, 23, 57, 38, 34, 34, 28, 34, 31,
      22,
      33, 26,
    ],
  ),
  (
    "exodus",
    "Exodus",
    [
      22, 25, 22, 31, 23, 30, 29, 28, 35, 29, 10, 51, 22, 31, 27, 36, 16, 27, 25, 23, 37, 30, 33,
      18,
      40, 37, 21, 43, 46, 38, 18, 35, 23, 35, 35, 38, 29, 31, 43, 38,
    ],
  ),
  (
    "2-kings",
    "2 Kings",
    [
      18, 25, 27, 44, 27, 33, 20, 29, 37, 36, 20, 22, 25, 29, 38, 20, 41, 37, 37, 21, 26, 20, 37,
      20,
      30,
    ],
  ),
  ("obadiah", "Obadiah", [21]),
]

// Logs the rabbi in, and has them supply those.
pub fn rabbi_with_whole_books() -> TestClient {
  rabbi = log_in("rabbi")
  for (id, name, chapters) in whole_books {
    book = json.object().put("name", name).put("chapters", chapters).finish()
    expect rabbi.put("/books/{id}", book).status() == 201
  }

  rabbi
}

// Has Ann and Ben join a synagogue that has the whole books, and no groups or notes.
pub fn rabbi_ann_and_ben() -> (TestClient, TestClient, TestClient) {
  rabbi = rabbi_with_whole_books()
  (rabbi, sign_up(rabbi, "ann"), sign_up(rabbi, "ben"))
}
