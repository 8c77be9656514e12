// The passages that one author has written about, and which of their notes came first on each.
//
// This is how src/notices.stet finds that someone has taken up the author's passage:
// 1. A `Collector` goes through the author's notes, and puts a `Mark` on each run of verses in
//    their subjects, saying when it arrived and by which note. For a note that has had another
//    subject, a `Dater` (src/dating.stet) works out those dates. Any other note's is when it was
//    posted.
// 2. A `Shelf` keeps the marks by volume. Each volume's are also in a `Marks` (src/marks.stet),
//    which quickly finds the earliest one on a passage.
// 3. `Interests` is the finished shelves. For someone else's note, `taken_up_by` looks for a mark
//    on its subject that's no later than that note's own date for it. If there's one, that's a
//    notice.
//
// Links are followed in two places, for speed. A revised note's verses may each have their own
// date, so the Dater has to follow the links from each subject that it has had. Doing that for
// every note would be slow. So here they're followed just once, from the whole shelf and in both
// directions, and a note that has kept its subject is then looked up as it's cited.
import ./dating { Dated, Dater }
import ./library { Library, Passage, Volume }
import ./marks { Arrival, Mark, Marks }
import ./note { History, Note }
import ./verse_set { VerseSet }
import ./verses { Chapters }

// `own` has the verses and sections in the author's subjects, and the verses that those explain.
// `explaining` has the sections that are linked to any of its verses.
pub type Interests {
  dater: Dater,
  own: Shelf,
  explaining: Shelf,
  pub readonly earliest: Moment?,  // no mark is older
}

// The author's notes so far. Those that have kept their subjects come in order of their dates, and
// go straight on `own`. The verses of the rest wait in `revised`, until they can all be put in
// order.
type Collector { dater: Dater, own: Shelf = Shelf {}, revised: List<(Arrival, Dated)> = [] }

type Shelf { volumes: Map<Volume, Marked> = Map() }

// `cited` is the verses that the notes cite themselves, and not by a link. `in_order` has the marks
// in order of their arrivals, as of the last `put_in_order`.
type Marked {
  chapters: Chapters,
  marks: List<Mark> = [],
  cited: VerseSet = VerseSet.of([]),
  in_order: Marks = :empty,
}

// `history_of` gives the subjects of each of `count` notes, which are numbered from the oldest.
pub fn Interests.of(
  tables: Library,
  count: Size,
  history_of: pure fn(Size) -> History,
) -> Interests {
  // They depend on nothing but the tables and those subjects.
  claim identical(
    result,
    interests_in(tables, range_list(0, count).map(number => history_of(number))),
  )

  var collector = Collector(tables)
  for number in 0..count {
    invariant identical(
      collector,
      collected(tables, range_list(0, number).map(at => history_of(at))),
    )

    collector = collector.with_note(tables, number, history_of(number))
  }

  collector.finish(tables)
}

// The same steps, on a list of the subjects. That's too large for the code to hold, but it lets
// src/privacy.stet compare two runs. It doesn't say that the steps are right.
pub spec fn interests_in(tables: Library, subjects: [History]) -> Interests {
  collected(tables, subjects).finish(tables)
}

spec fn collected(tables: Library, subjects: [History]) -> Collector {
  last = subjects.last() else return Collector(tables)
  number = Size.of(subjects.size - 1) else return Collector(tables)
  collected(tables, subjects[..number]).with_note(tables, number, last)
}

fn Collector.new(tables: Library) -> Collector { Collector { dater: Dater.of(tables) } }

// It returns the collector, and doesn't edit it, so that `collected` can call it too.
fn Collector.with_note(take self, tables: Library, number: Size, history: History) -> Collector {
  if history.former.is_empty() {
    @own.add_subject(tables, Arrival { since: history.posted, number }, history.subject)
  } else {
    for dated in @dater.dates_in(history) {
      @revised.push((Arrival { since: dated.since, number }, dated))
    }
  }

  self
}

fn Collector.finish(take self, tables: Library) -> Interests {
  var own = take @own, explaining = Shelf {}
  own.add_revised(tables, take @revised)
  own.put_in_order()
  earliest = own.volumes.filter_map((_, marked) => marked.marks.first()?.arrival.since).min()

  own.add_linked(tables, own.verses_explained(tables))
  explaining.add_linked(tables, own.sections_explaining(tables))
  Interests { dater: take @dater, own, explaining, earliest }
}

// Adds the volume if it isn't on the shelf yet.
fn Shelf.marked(edit self, tables: Library, volume: Volume) -> edit Marked {
  @volumes.get_or_insert_by(volume, () => Marked { chapters: tables.chapters(volume.work) })
}

// A note on a commentator is also about the verses that he's commenting on.
fn Shelf.add_subject(edit self, tables: Library, arrival: Arrival, subject: [Passage]) {
  for passage in subject {
    @add_cited(tables, arrival, passage)
    if passage.commentator is not none {
      @add_cited(tables, arrival, Passage { ..passage, commentator: none })
    }
  }
}

// A passage that earlier notes cover can never come first. Leaving it out keeps these marks no more
// than the volume's verses, however much the author has written.
fn Shelf.add_cited(edit self, tables: Library, arrival: Arrival, passage: Passage) {
  edit marked = @marked(tables, passage.volume())
  span = passage.range.span(marked.chapters)
  if marked.cited.count_in(span) == span.size() { return }
  marked.marks.push(Mark { arrival, span })
  marked.cited.add(span)
}

// The same for notes whose subjects have changed. Their verses didn't arrive in the order that the
// notes were posted, so they're compared only with each other.
fn Shelf.add_revised(edit self, tables: Library, take all: List<(Arrival, Dated)>) {
  all.sort_by(((arrival, _)) => arrival)
  var covered = Map<Volume, VerseSet>()
  for (arrival, Dated { volume, verses, .. }) in all {
    edit earlier = covered.get_or_insert_by(volume, () => VerseSet.of([]))
    fresh = verses.without(earlier)
    if fresh.is_empty() { continue }
    earlier.add_all(fresh)
    edit marked = @marked(tables, volume)
    for span in fresh.spans { marked.marks.push(Mark { arrival, span }) }
  }
}

fn Shelf.add_linked(edit self, tables: Library, linked: [(Arrival, Passage)]) {
  if linked.is_empty() { return }
  for (arrival, passage) in linked {
    edit marked = @marked(tables, passage.volume())
    marked.marks.push(Mark { arrival, span: passage.range.span(marked.chapters) })
  }

  @put_in_order()
}

fn Shelf.put_in_order(edit self) {
  for _, edit marked in @volumes {
    marked.marks.sort_by(mark => mark.arrival)
    marked.in_order = Marks.of(marked.marks)
  }
}

// A note on a commentary is also about the verses that it explains.
fn Shelf.verses_explained(self, tables: Library) -> List<(Arrival, Passage)> {
  var explained = List<(Arrival, Passage)>()
  for commentary in Set.of(@volumes.keys().map(volume => volume.commentator else volume.work)) {
    for link in tables.links.all().under(commentary).values() {
      if @first_in(link.from.volume(), link.from) is some(arrival) {
        explained.push((arrival, link.to))
      }
    }
  }

  explained
}

// To write about a commentary on some verses is to take those verses up.
fn Shelf.sections_explaining(self, tables: Library) -> List<(Arrival, Passage)> {
  var sections = List<(Arrival, Passage)>()
  for volume, _ in @volumes {
    if volume.commentator is not none { continue }
    for link in tables.links_into(volume.work) {
      if @first_in(volume, link.to) is some(arrival) { sections.push((arrival, link.from)) }
    }
  }

  sections
}

// Returns the other note's earliest date for a verse or section that the author had by then, and
// the author's first arrival at one of that date.
pub fn Interests.taken_up_by(self, other: Note) -> (Moment, Arrival)? {
  claim if result is some((at, _)) and other.former.is_empty() {
    at == other.posted and @earliest is some(time) and time <= at
  }

  latest = other.latest_date()
  if latest < (try @earliest) { return none }
  first = try @first_on(other.subject)
  if latest < first.since { return none }
  if other.former.is_empty() { return (other.posted, first) }

  // `explaining` is no use here, since a new section may explain a verse that has an older date.
  @dater.dates_in(other.history())
    .filter_map(dated => {
      own = try @own.first_among(dated.volume, dated.verses)
      if own.since <= dated.since { some((dated.since, own)) } else { none }
    })
    .min()
}

// Returns the author's first arrival at any of these passages, or at a verse that they explain.
fn Interests.first_on(self, passages: [Passage]) -> Arrival? {
  in_own_volume = passages.filter_map(passage => @own.first_in(passage.volume(), passage))
  linked = passages.filter_map(passage => @explaining.first_in(passage.volume(), passage))
  commented = passages.filter(passage => passage.commentator is not none)
  (
    in_own_volume
      + linked
      + commented.filter_map(passage => @own.first_in(Volume { work: passage.work }, passage))
  ).min()
}

fn Shelf.first_in(self, volume: Volume, passage: Passage) -> Arrival? {
  marked = try @volumes.get(volume)
  marked.in_order.first_on(passage.range.span(marked.chapters))
}

fn Shelf.first_among(self, volume: Volume, verses: VerseSet) -> Arrival? {
  marked = try @volumes.get(volume)
  verses.spans.filter_map(span => marked.in_order.first_on(span)).min()
}
