// The passages that one author has written about, and which of their notes came first on each.
import ./dating { Dated, Dater }
import ./library { Library, Passage, Volume }
import ./marks { Arrival, Mark, Marks }
import ./note { History, Note }
import ./verse_set { VerseSet }
import ./verses { Chapters }

// `own` has the verses and sections in the author's subjects, and `explaining` has the sections
// that are linked to any of those verses. `unplaced` waits for `with_links`.
pub type Interests {
  dater: Dater,
  own: Shelf = Shelf {},
  explaining: Shelf = Shelf {},
  unplaced: List<(Arrival, Dated)> = [],
  pub readonly earliest: Moment? = none,  // no mark is older
}

type Shelf { volumes: Map<Volume, Marked> = Map() }

// `cited` is the verses that the notes cite themselves, and not by a link. `in_order` has the marks
// in order of their arrivals, as of the last `put_in_order`.
type Marked {
  chapters: Chapters,
  marks: List<Mark> = [],
  cited: VerseSet = VerseSet.of([]),
  in_order: Marks = :empty,
}

// `history_of` gives the subjects of each of `count` notes, which are numbered from the oldest.
pub fn Interests.of(
  tables: Library,
  count: Size,
  history_of: pure fn(Size) -> History,
) -> Interests {
  // They depend on nothing but the tables and those subjects.
  claim identical(
    result,
    interests_in(tables, range_list(0, count).map(number => history_of(number))),
  )

  var interests = Interests.empty(tables)
  for number in 0..count {
    invariant identical(
      interests,
      cited_in(tables, range_list(0, number).map(at => history_of(at))),
    )

    interests = interests.with_subject(tables, number, history_of(number))
  }

  interests.with_links(tables)
}

fn Interests.empty(tables: Library) -> Interests { Interests { dater: Dater.of(tables) } }

// The same steps, on a list of the subjects. That's too large for the code to hold, but it lets
// src/privacy.stet compare two runs. It doesn't say that the steps are right.
pub spec fn interests_in(tables: Library, subjects: [History]) -> Interests {
  cited_in(tables, subjects).with_links(tables)
}

spec fn cited_in(tables: Library, subjects: [History]) -> Interests {
  last = subjects.last() else return Interests.empty(tables)
  number = Size.of(subjects.size - 1) else return Interests.empty(tables)
  cited_in(tables, subjects[..number]).with_subject(tables, number, last)
}

fn Interests.with_subject(take self, tables: Library, number: Size, history: History) -> Interests {
  if not history.former.is_empty() {
    for dated in @dater.dates_in(history) {
      @unplaced.push((Arrival { since: dated.since, number }, dated))
    }

    return self
  }

  arrival = Arrival { since: history.posted, number }
  for passage in history.subject {
    @own.add_cited(tables, arrival, passage)
    if passage.commentator is not none {
      @own.add_cited(tables, arrival, Passage { ..passage, commentator: none })
    }
  }

  self
}

fn Interests.with_links(take self, tables: Library) -> Interests {
  @own.add_dated(tables, replace(edit @unplaced, []))
  @own.put_in_order()
  @earliest = @own.volumes.filter_map((_, marked) => marked.marks.first()?.arrival.since).min()
  @own.add_linked(tables, @own.verses_explained(tables))
  @explaining.add_linked(tables, @own.sections_explaining(tables))
  self
}

// A passage that earlier notes cover can never come first. Leaving it out keeps these marks no more
// than the volume's verses, however much the author has written.
fn Shelf.add_cited(edit self, tables: Library, arrival: Arrival, passage: Passage) {
  edit marked = @volumes.get_or_insert_by(passage.volume(), () => Marked {
    chapters: tables.chapters(passage.work),
  })

  span = passage.range.span(marked.chapters)
  if marked.cited.count_in(span) == span.size() { return }
  marked.marks.push(Mark { arrival, span })
  marked.cited.add(span)
}

// The same for notes whose subjects have changed. Their verses didn't arrive in the order that the
// notes were posted, so they're compared only with each other.
fn Shelf.add_dated(edit self, tables: Library, take all: List<(Arrival, Dated)>) {
  all.sort_by(((arrival, _)) => arrival)
  var covered = Map<Volume, VerseSet>()
  for (arrival, Dated { volume, verses, .. }) in all {
    edit earlier = covered.get_or_insert_by(volume, () => VerseSet.of([]))
    fresh = verses.without(earlier)
    if fresh.is_empty() { continue }
    earlier.add_all(fresh)
    edit marked =
      @volumes.get_or_insert_by(volume, () => Marked { chapters: tables.chapters(volume.work) })

    for span in fresh.spans { marked.marks.push(Mark { arrival, span }) }
  }
}

fn Shelf.add_linked(edit self, tables: Library, linked: [(Arrival, Passage)]) {
  if linked.is_empty() { return }
  for (arrival, passage) in linked {
    edit marked = @volumes.get_or_insert_by(passage.volume(), () => Marked {
      chapters: tables.chapters(passage.work),
    })

    marked.marks.push(Mark { arrival, span: passage.range.span(marked.chapters) })
  }

  @put_in_order()
}

fn Shelf.put_in_order(edit self) {
  for _, edit marked in @volumes {
    marked.marks.sort_by(mark => mark.arrival)
    marked.in_order = Marks.of(marked.marks)
  }
}

// A note on a commentary is also about the verses that it explains.
fn Shelf.verses_explained(self, tables: Library) -> List<(Arrival, Passage)> {
  var explained = List<(Arrival, Passage)>()
  for commentary in Set.of(@volumes.keys().map(volume => volume.commentator else volume.work)) {
    for link in tables.links.all().under(commentary).values() {
      if @first_in(link.from.volume(), link.from) is some(arrival) {
        explained.push((arrival, link.to))
      }
    }
  }

  explained
}

// To write about a commentary on some verses is to take those verses up.
fn Shelf.sections_explaining(self, tables: Library) -> List<(Arrival, Passage)> {
  var sections = List<(Arrival, Passage)>()
  for volume, _ in @volumes {
    if volume.commentator is not none { continue }
    for link in tables.links_into(volume.work) {
      if @first_in(volume, link.to) is some(arrival) { sections.push((arrival, link.from)) }
    }
  }

  sections
}

// Returns the other note's earliest date for a verse or section that the author had by then, and
// the author's first arrival at one of that date.
pub fn Interests.taken_up_by(self, other: Note) -> (Moment, Arrival)? {
  claim if result is some((at, _)) and other.former.is_empty() {
    at == other.posted and @earliest is some(time) and time <= at
  }

  latest = other.latest_date()
  if latest < (try @earliest) { return none }
  first = try @first_on(other.subject)
  if latest < first.since { return none }
  if other.former.is_empty() { return (other.posted, first) }

  // `explaining` is no use here, since a new section may explain a verse that has an older date.
  @dater.dates_in(other.history())
    .filter_map(dated => {
      own = try @own.first_among(dated.volume, dated.verses)
      if own.since <= dated.since { some((dated.since, own)) } else { none }
    })
    .min()
}

// Returns the author's first arrival at any of these passages, or at a verse that they explain.
fn Interests.first_on(self, passages: [Passage]) -> Arrival? {
  in_own_volume = passages.filter_map(passage => @own.first_in(passage.volume(), passage))
  linked = passages.filter_map(passage => @explaining.first_in(passage.volume(), passage))
  commented = passages.filter(passage => passage.commentator is not none)
  (
    in_own_volume
      + linked
      + commented.filter_map(passage => @own.first_in(Volume { work: passage.work }, passage))
  ).min()
}

fn Shelf.first_in(self, volume: Volume, passage: Passage) -> Arrival? {
  marked = try @volumes.get(volume)
  marked.in_order.first_on(passage.range.span(marked.chapters))
}

fn Shelf.first_among(self, volume: Volume, verses: VerseSet) -> Arrival? {
  marked = try @volumes.get(volume)
  verses.spans.filter_map(span => marked.in_order.first_on(span)).min()
}
