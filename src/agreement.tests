// Runs generated actions on both the server and the model, and compares what each member then sees.
import json
import random
import time
import server/scenarios { Reply, TestClient, kill, start, wait }
import ./model { Circle, Cite, Person, PlaceNumber, Post, World }
import ./scenes { Draft, Revised }

type Cites = List<Cite> where it.size <= 3

data Wording { title: Cite?, cites: Cites, aside: Cite? }
data Writing { author: Person, is_private: Bool, answers: u8?, wording: Wording }

fn Wording.text(self) -> Text {
  @cites.map(cite => "Read {cite.text()}. ").join("")
    + (@aside.map(cite => "Cf. {cite.text()}") else "So.")
}

fn time_at(reply: Reply, path: Str) -> Moment {
  time.parse(reply.text_at(path)) else panic("it's a time")
}

fn dated_notices(reply: Reply) -> List<(Text, Text, Text, Moment)> {
  all = scenes.notices_in(reply)
  List.filled_by(all.size, i => (all[i].0, all[i].1, all[i].2, time_at(reply, "notices.{i}.at")))
}

data Verses { is_genesis: Bool, one_end: PlaceNumber, other_end: PlaceNumber }

type Action =
  | write(Writing)
  | write_about(Person, Cite)
  | revise(Person, u8, Wording)
  | remove(Person, u8)
  | assign(Circle, Verses, Verses?)
  | join_or_leave(Circle, is_bo: Bool)
  | crash

type Actions = List<Action> where it.size <= 24

// Ann stays in both groups, so that she can admit the others.
data Synagogue { rabbi: TestClient, people: List<TestClient>, groups: List<Text>, world: World }

fn open_synagogue() -> Synagogue {
  rabbi = scenes.log_in("rabbi")
  for (path, name) in [
    ("books/genesis", "Genesis"),
    ("books/exodus", "Exodus"),
    ("commentaries/rabbah", "Genesis Rabbah"),
  ] {
    expect rabbi.put("/{path}", "\{\"name\":\"{name}\",\"chapters\":{model.chapters_json}}")
        .status()
      == 201
  }

  expect rabbi.put("/commentaries/rashi", `{"name":"Rashi"}`).status() == 201
  for (id, volume) in [("rabbah", model.Volume.rabbah), ("rashi", :rashi_on_exodus)] {
    texts = model.links
      .filter(link => link.0.volume == volume)
      .map(link => (link.0.text(), link.1.text()))
    expect scenes.set_links(rabbi, id, texts.map(link => (link.0[..], link.1[..]))).status() == 204
  }

  people = Person.all.map(person => scenes.sign_up(rabbi, person.name))
  groups: List<Text> = [
    scenes.add_group(rabbi, "Open", false, ["ann", "bo", "cy"]),
    scenes.add_group(rabbi, "Private", true, ["ann", "bo"]),
  ]

  seats = Set.of([
    (Circle.open, Person.ann),
    (:open, :bo),
    (:open, :cy),
    (:private, :ann),
    (:private, :bo),
  ])
  Synagogue { rabbi, people, groups, world: World { seats } }
}

fn Synagogue.write(edit self, writing: Writing) {
  author = writing.author
  Wording { title, cites, aside } = writing.wording
  posts = copy @world.posts
  parent: Size? = if writing.answers is some(pick) and not posts.is_empty() {
    pick % posts.size
  } else {
    none
  }

  draft = Draft {
    text: writing.wording.text(),
    title: title.map(cite => cite.text()),
    group: if writing.is_private { @groups[1] } else { none },
    reply_to: parent.map(at => posts[at].id),
  }

  wait(1s)
  reply = @people[Int(author)].post("/notes", json.encode(draft))
  is_allowed = (not writing.is_private or @world.seats.has((:private, author)))
    and (parent is not some(at) or @world.shows(author, posts[at]))
  expect reply.status() == if is_allowed { 201 } else { 404 }
  if not is_allowed { return }

  is_private = writing.is_private or (parent is some(above) and posts[above].is_private)
  (id, posted) = (reply.text_at("id"), time_at(reply, "posted"))
  var post = Post { id, author, is_private, parent, title, cites, aside, posted }
  post.date_subject(posted)
  @world.posts.push(post)
  @compare_tally(author, reply.body)
}

// With no person, it's the note's author who tries.
fn Synagogue.revise(edit self, who: Person?, pick: u8, wording: Wording) {
  if @world.posts.is_empty() { return }
  at = pick % @world.posts.size
  post = copy @world.posts[at]
  person = who else post.author
  Wording { title, cites, aside } = wording
  revised = Revised {
    revision: post.revision,
    title: title.map(it => it.text()),
    text: wording.text(),
  }

  reply = scenes.revise(@people[Int(person)], post.id, revised)
  is_shown = @world.shows(person, post)
  expect reply.status()
    == if not is_shown { 404 } else if post.author == person { 200 } else { 403 }
  if reply.status() != 200 { return }

  @world.posts[at] = Post { ..post, title, cites, aside, revision: post.revision + 1 }
  @world.posts[at].date_subject(time_at(reply, "edited"))
  @compare_tally(person, reply.body)
}

fn Synagogue.remove(edit self, person: Person, pick: u8) {
  if @world.posts.is_empty() { return }
  at = pick % @world.posts.size
  post = copy @world.posts[at]
  wanted = if not @world.shows(person, post) {
    404
  } else if post.author == person {
    204
  } else {
    403
  }

  expect @people[Int(person)].delete("/notes/{post.id}").status() == wanted
  if wanted == 204 { @world.posts[at].is_removed = true }
}

fn Synagogue.assign(edit self, circle: Circle, pieces: [Verses]) {
  reading = pieces.map(piece => Cite {
    volume: if piece.is_genesis { :genesis } else { :exodus },
    one_end: piece.one_end,
    other_end: piece.other_end,
  })

  text = reading.map(cite => cite.text()).join("; ")
  expect scenes.assign(@rabbi, @groups[Int(circle)], "2027-03-01", text).status() == 200
  @world.readings[circle] = reading
}

fn Synagogue.join_or_leave(edit self, circle: Circle, person: Person) {
  path = "/groups/{@groups[Int(circle)]}/members/{person.name}"
  if @world.seats.has((circle, person)) {
    expect @people[Int(person)].delete(path).status() == 204
    @world.seats.retain(seat => seat != (circle, person))
  } else {
    expect @people[0].put(path, "").status() == 204
    @world.seats.add((circle, person))
  }
}

fn Synagogue.compare_tally(self, person: Person, note: Str) {
  id = json.parse(note).at("id").text() catch _ { panic("it's a note") }
  (count, latest) = scenes.tally_in(note)
  expect (count, latest.map(text => time.parse(text) else panic("it's a time")))
    == @world.tally(person, id)
}

// `inner` leads from an item of the list to its note.
fn Synagogue.compare_tallies(self, person: Person, reply: Reply, list: Str, inner: Str = "") {
  for i in 0..reply.int_at("{list}.size") {
    @compare_tally(person, reply.json_at("{list}.{i}{inner}"))
  }
}

fn Synagogue.compare(self) {
  for person in Person.all {
    client = @people[Int(person)]
    (page, notices) = (client.get("/page"), client.get("/notices"))
    expect scenes.entries(page) == @world.page(person)
    expect dated_notices(notices) == @world.notices(person)
    @compare_tallies(person, page, "entries", ".note")
    @compare_tallies(person, notices, "notices", ".note")
  }
}

// Returns the ids in a list of notes, having compared the tally of each.
fn Synagogue.listed(self, person: Person, path: Str) -> List<Text> {
  parts = scenes.in_parts(@people[Int(person)], path)
  for part in parts { @compare_tallies(person, part, "notes") }
  parts.flat_map(part => scenes.note_ids(part))
}

// The handlers pass each cursor and limit on, which the proofs don't cover.
fn Synagogue.compare_in_parts(self, person: Person) {
  (client, page) = (@people[Int(person)], @world.page(person))
  parts = scenes.in_parts(client, "/page")
  expect parts.flat_map(part => scenes.entries(part)) == page
  expect parts.size == max(page.size.ceil_div(2), 1)
  expect parts.all(part => part.int_at("total") == page.size)
  expect scenes.in_parts(client, "/notices").flat_map(part => dated_notices(part))
    == @world.notices(person)

  shown = @world.posts.filter(post => @world.shows(person, post))
  expect @listed(person, "/notes") == shown.reversed().map(post => post.id)
  for at, parent in @world.posts {
    if not @world.shows(person, parent) { continue }
    @compare_tally(person, client.get("/notes/{parent.id}").body)
    expect @listed(person, "/notes/{parent.id}/replies")
      == shown.filter(post => post.parent == at).map(post => post.id)
  }
}

test "pages and notices agree with a plain model" (open: Verses, private: Verses, actions: Actions)
    with scenarios {
  set_time_limit(5m)
  scenes.with_server(() => {
    var synagogue = open_synagogue()
    synagogue.assign(:open, [open])
    synagogue.assign(:private, [private])
    for action in actions {
      match action {
        :write(writing) => synagogue.write(writing)
        :write_about(author, cite) => synagogue.write(Writing {
          author,
          is_private: false,
          answers: none,
          wording: Wording { title: none, cites: [cite], aside: none },
        })
        :revise(person, pick, wording) => synagogue.revise(person, pick, wording)
        :remove(person, pick) => synagogue.remove(person, pick)
        :assign(circle, first, second) =>
          synagogue.assign(circle, [some(first), second].filter_map(it => it))
        :join_or_leave(circle, is_bo) =>
          synagogue.join_or_leave(circle, if is_bo { :bo } else { :cy })
        :crash => {
          kill()
          start([])
        }
      }

      synagogue.compare()
    }

    for person in Person.all { synagogue.compare_in_parts(person) }
  })
}

fn any_wording(edit rng: random.Rng) -> Wording {
  cites = List.filled_by(rng.below(4), _ => Cite {
    volume: model.Volume.all[rng.below(4)],
    one_end: rng.below(7),
    other_end: rng.below(7),
  })

  Wording { title: none, cites, aside: none }
}

// The histories above seldom revise one note again and again, or go many replies deep.
test "they agree when a few notes are revised many times" (reading: Verses, seed: u64)
    with scenarios {
  set_time_limit(5m)
  scenes.with_server(() => {
    var synagogue = open_synagogue(), rng = random.new(seed)
    synagogue.assign(:open, [reading])
    for step in 0..30 {
      (person, pick, wording) =
        (Person.all[rng.below(3)], u8(rng.below(256)), any_wording(edit rng))
      if step < 3 or step % 5 == 0 {
        answers: u8? = if rng.below(3) == 0 { none } else { pick }
        synagogue.write(Writing { author: person, is_private: rng.below(6) == 0, answers, wording })
      } else if step % 7 == 0 {
        synagogue.remove(person, pick)
      } else {
        synagogue.revise(none, pick, wording)
      }

      synagogue.compare()
    }

    for person in Person.all { synagogue.compare_in_parts(person) }
  })
}
