// Runs generated actions on both the server and the model, and compares what each member then sees.
import json
import server/scenarios { TestClient, kill, start, wait }
import ./model { Circle, Cite, Person, PlaceNumber, Post, World }
import ./scenes { Draft }

type Cites = List<Cite> where it.size <= 3

data Writing {
  author: Person,
  is_private: Bool,
  answers: u8?,
  title: Cite?,
  cites: Cites,
  aside: Cite?,
}

data Verses { is_genesis: Bool, one_end: PlaceNumber, other_end: PlaceNumber }

type Action =
  | write(Writing)
  | write_about(Person, Cite)
  | remove(Person, u8)
  | assign(Circle, Verses, Verses?)
  | join_or_leave(Circle, is_bo: Bool)
  | crash

type Actions = List<Action> where it.size <= 24

// Ann stays in both groups, so that she can admit the others.
data Synagogue { rabbi: TestClient, people: List<TestClient>, groups: List<Text>, world: World }

fn open_synagogue() -> Synagogue {
  rabbi = scenes.log_in("rabbi")
  for (path, name) in [
    ("books/genesis", "Genesis"),
    ("books/exodus", "Exodus"),
    ("commentaries/rabbah", "Genesis Rabbah"),
  ] {
    expect rabbi.put("/{path}", "\{\"name\":\"{name}\",\"chapters\":{model.chapters_json}}")
        .status()
      == 201
  }

  expect rabbi.put("/commentaries/rashi", `{"name":"Rashi"}`).status() == 201
  for (id, volume) in [("rabbah", model.Volume.rabbah), ("rashi", :rashi_on_exodus)] {
    texts = model.links
      .filter(link => link.0.volume == volume)
      .map(link => (link.0.text(), link.1.text()))
    expect scenes.set_links(rabbi, id, texts.map(link => (link.0[..], link.1[..]))).status() == 204
  }

  people = Person.all.map(person => scenes.sign_up(rabbi, person.name))
  groups: List<Text> = [
    scenes.add_group(rabbi, "Open", false, ["ann", "bo", "cy"]),
    scenes.add_group(rabbi, "Private", true, ["ann", "bo"]),
  ]

  seats = Set.of([
    (Circle.open, Person.ann),
    (:open, :bo),
    (:open, :cy),
    (:private, :ann),
    (:private, :bo),
  ])
  Synagogue { rabbi, people, groups, world: World { seats } }
}

fn Synagogue.write(edit self, writing: Writing) {
  Writing { author, title, cites, aside, .. } = writing
  posts = copy @world.posts
  parent: Size? = if writing.answers is some(pick) and not posts.is_empty() {
    pick % posts.size
  } else {
    none
  }

  text = cites.map(cite => "Read {cite.text()}. ").join("")
    + (aside.map(cite => "Cf. {cite.text()}") else "So.")
  draft = Draft {
    text,
    title: title.map(cite => cite.text()),
    group: if writing.is_private { @groups[1] } else { none },
    reply_to: parent.map(at => posts[at].id),
  }

  wait(1s)
  reply = @people[Int(author)].post("/notes", json.encode(draft))
  is_allowed = (not writing.is_private or @world.seats.has((:private, author)))
    and (parent is not some(at) or @world.shows(author, posts[at]))
  expect reply.status() == if is_allowed { 201 } else { 404 }
  if not is_allowed { return }

  is_private = writing.is_private or (parent is some(above) and posts[above].is_private)
  @world.posts.push(Post {
    id: reply.text_at("id"),
    author,
    is_private,
    parent,
    title,
    cites,
    aside,
  })
}

fn Synagogue.remove(edit self, person: Person, pick: u8) {
  if @world.posts.is_empty() { return }
  at = pick % @world.posts.size
  post = copy @world.posts[at]
  wanted = if not @world.shows(person, post) {
    404
  } else if post.author == person {
    204
  } else {
    403
  }

  expect @people[Int(person)].delete("/notes/{post.id}").status() == wanted
  if wanted == 204 { @world.posts[at].is_removed = true }
}

fn Synagogue.assign(edit self, circle: Circle, pieces: [Verses]) {
  reading = pieces.map(piece => Cite {
    volume: if piece.is_genesis { :genesis } else { :exodus },
    one_end: piece.one_end,
    other_end: piece.other_end,
  })

  text = reading.map(cite => cite.text()).join("; ")
  expect scenes.assign(@rabbi, @groups[Int(circle)], "2027-03-01", text).status() == 200
  @world.readings[circle] = reading
}

fn Synagogue.join_or_leave(edit self, circle: Circle, person: Person) {
  path = "/groups/{@groups[Int(circle)]}/members/{person.name}"
  if @world.seats.has((circle, person)) {
    expect @people[Int(person)].delete(path).status() == 204
    @world.seats.retain(seat => seat != (circle, person))
  } else {
    expect @people[0].put(path, "").status() == 204
    @world.seats.add((circle, person))
  }
}

// The handlers pass each cursor and limit on, which the proofs don't cover.
fn Synagogue.compare_in_parts(self, person: Person) {
  (client, page) = (@people[Int(person)], @world.page(person))
  parts = scenes.in_parts(client, "/page")
  expect parts.flat_map(part => scenes.entries(part)) == page
  expect parts.size == max(page.size.ceil_div(2), 1)
  expect parts.all(part => part.int_at("total") == page.size)
  expect scenes.in_parts(client, "/notices").flat_map(part => scenes.notices_in(part))
    == @world.notices(person)

  shown = @world.posts.filter(post => @world.shows(person, post))
  expect scenes.in_parts(client, "/notes").flat_map(part => scenes.note_ids(part))
    == shown.reversed().map(post => post.id)
  for at, parent in @world.posts {
    if not @world.shows(person, parent) { continue }
    expect scenes.in_parts(client, "/notes/{parent.id}/replies")
        .flat_map(part => scenes.note_ids(part))
      == shown.filter(post => post.parent == at).map(post => post.id)
  }
}

test "pages and notices agree with a plain model" (open: Verses, private: Verses, actions: Actions)
    with scenarios {
  set_time_limit(5m)
  scenes.with_server(() => {
    var synagogue = open_synagogue()
    synagogue.assign(:open, [open])
    synagogue.assign(:private, [private])
    for action in actions {
      match action {
        :write(writing) => synagogue.write(writing)
        :write_about(author, cite) => synagogue.write(Writing {
          author,
          is_private: false,
          answers: none,
          title: none,
          cites: [cite],
          aside: none,
        })
        :remove(person, pick) => synagogue.remove(person, pick)
        :assign(circle, first, second) =>
          synagogue.assign(circle, [some(first), second].filter_map(it => it))
        :join_or_leave(circle, is_bo) =>
          synagogue.join_or_leave(circle, if is_bo { :bo } else { :cy })
        :crash => {
          kill()
          start([])
        }
      }

      for person in Person.all {
        client = synagogue.people[Int(person)]
        expect scenes.entries(client.get("/page")) == synagogue.world.page(person)
        expect scenes.notices(client) == synagogue.world.notices(person)
      }
    }

    for person in Person.all { synagogue.compare_in_parts(person) }
  })
}
