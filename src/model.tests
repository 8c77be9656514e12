// A slow, plain account of pages, notices and counts of replies, written from README.md. It lists
// every verse, and shares no code with the server.

pub type Volume = genesis | exodus | rabbah | rashi_on_exodus

// Every work here has the same three short chapters, so that ranges often meet.
pub const chapters_json = "[2,3,2]"
const places: [(Int, Int); 7] = [(1, 1), (1, 2), (2, 1), (2, 2), (2, 3), (3, 1), (3, 2)]

pub type PlaceNumber = Int where 0 <= it <= 6
pub data Cite { volume: Volume, one_end: PlaceNumber, other_end: PlaceNumber }

pub table abbreviation(volume: Volume) -> Str {
  :genesis         => "Gen."
  :exodus          => "Exod"
  :rabbah          => "Gen Rab"
  :rashi_on_exodus => "Rashi on Exodus"
}

pub fn Cite.text(self) -> Text {
  (first, last) = (places[min(@one_end, @other_end)], places[max(@one_end, @other_end)])
  "{abbreviation(@volume)} {first.0}:{first.1}-{last.0}:{last.1}"
}

pub data Verse { volume: Volume, number: Int }

fn Cite.verses(self) -> List<Verse> {
  var all = List<Verse>()
  for number in min(@one_end, @other_end)..=max(@one_end, @other_end) {
    all.push(Verse { volume: @volume, number })
  }

  all
}

pub const links: List<(Cite, Cite)> = [
  (
    Cite { volume: :rabbah, one_end: 0, other_end: 1 },
    Cite { volume: :genesis, one_end: 1, other_end: 2 },
  ),
  (
    Cite { volume: :rabbah, one_end: 1, other_end: 1 },
    Cite { volume: :exodus, one_end: 6, other_end: 6 },
  ),
  (
    Cite { volume: :rabbah, one_end: 5, other_end: 5 },
    Cite { volume: :genesis, one_end: 6, other_end: 6 },
  ),
  (
    Cite { volume: :rashi_on_exodus, one_end: 0, other_end: 0 },
    Cite { volume: :genesis, one_end: 6, other_end: 6 },
  ),
]

// The verse itself, and whatever it explains.
fn Verse.meanings(self) -> List<Verse> {
  var all: List<Verse> = [self]
  if @volume is :rashi_on_exodus { all.push(Verse { volume: :exodus, number: @number }) }
  for (from, to) in links {
    if from.verses().has(self) { all.append(to.verses()) }
  }

  all
}

fn meanings(cites: [Cite]) -> List<Verse> {
  cites.flat_map(cite => cite.verses()).flat_map(verse => verse.meanings())
}

fn meet(a: [Cite], b: [Cite]) -> Bool { meanings(a).any(verse => meanings(b).has(verse)) }

pub type Person = ann | bo | cy
pub type Circle = open | private

pub data Post {
  id: Text,
  author: Person,
  is_private: Bool,
  parent: Size?,
  title: Cite?,
  cites: List<Cite>,
  aside: Cite?,
  posted: Moment,
  revision: Int = 1,
  dates: Map<Verse, Moment> = Map(),  // for each verse or section in its subject
  is_removed: Bool = false,
}

// Call this whenever it's given words.
pub fn Post.date_subject(edit self, now: Moment) {
  @dates = Map.of(meanings(@subject()), verse => (verse, @dates.get(verse) else now))
}

fn Post.subject(self) -> List<Cite> {
  if @title is some(cite) { [cite] } else { @cites }
}

fn Post.all_cites(self) -> List<Cite> { @cites + [@title, @aside].filter_map(cite => cite) }

// `posts` is oldest first.
pub data World {
  posts: List<Post> = [],
  seats: Set<(Circle, Person)>,
  readings: Map<Circle, List<Cite>> = Map(),
}

pub fn World.shows(self, person: Person, post: Post) -> Bool {
  not post.is_removed and (not post.is_private or @seats.has((:private, person)))
}

// A note's `replies` and `last_reply`.
pub fn World.tally(self, person: Person, id: Str) -> (Int, Moment?) {
  answers = @posts.filter(post => {
    post.parent is some(parent) and @posts[parent].id == id and @shows(person, post)
  })

  (answers.size, answers.map(post => post.posted).max())
}

fn World.ancestors_meet(self, post: Post, reading: [Cite]) -> Bool {
  parent = @posts[post.parent else return false]
  meet(parent.subject(), reading) or @ancestors_meet(parent, reading)
}

fn is_close(post: Post, reading: [Cite]) -> Bool {
  in_reading = meanings(reading)
  within = post.subject().count(cite => {
    2 * cite.verses().count(verse => verse.meanings().any(it => in_reading.has(it)))
      >= cite.verses().size
  })

  within > 0 and 2 * within >= post.subject().size
}

fn World.treatment(self, person: Person, post: Post) -> Str {
  readings = Circle.all
    .filter(circle => @seats.has((circle, person)))
    .filter_map(circle => @readings.get(circle))
  if readings.any(reading => is_close(post, reading)) { return "close" }
  if readings.any(reading => meet(post.all_cites(), reading)) { return "passing" }
  if readings.any(reading => @ancestors_meet(post, reading)) { "reply" } else { "absent" }
}

pub fn World.page(self, person: Person) -> List<(Text, Text)> {
  var entries = List<(Text, Text)>()
  for wanted in ["close", "passing", "reply"] {
    for post in @posts.reversed() {
      if @shows(person, post) and @treatment(person, post) == wanted {
        entries.push((post.id, wanted))
      }
    }
  }

  entries
}

// For each notice: the other note, the reason, the person's own note, and its `at`.
pub fn World.notices(self, person: Person) -> List<(Text, Text, Text, Moment)> {
  own = @posts.filter(post => post.author == person and @shows(person, post))
  var heard = List<(Text, Text, Text, Moment)>()
  for post in @posts {
    if post.author == person or not @shows(person, post) { continue }
    if post.parent is some(parent) and own.has(@posts[parent]) {
      heard.push((post.id, "reply", @posts[parent].id, post.posted))
      continue
    }

    var shared = List<(Moment, Moment, Text)>()
    for verse, theirs in post.dates {
      for earlier in own {
        if earlier.dates.get(verse) is some(mine) and theirs >= mine {
          shared.push((theirs, mine, earlier.id))
        }
      }
    }

    if shared.min() is some((at, _, id)) { heard.push((post.id, "passage", id, at)) }
  }

  heard.sorted_by(notice => notice.3).reversed()
}
