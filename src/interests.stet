// The passages that one author has written about, and which of their notes came first on each.
import ./library { Library, Passage, Volume }
import ./verse_set { VerseSet }
import ./verses { Chapters, Span }

pub type Interests { volumes: Map<Volume, Marks> }

// `spans` pairs some verses with the number of a note that's about them, in order of that number.
// `cited` is the verses that the notes cite themselves, and not by a link.
type Marks { chapters: Chapters, spans: List<(Size, Span)> = [], cited: VerseSet = VerseSet.of([]) }

// `subject_of` gives the subject of each of `count` notes, which are numbered from the oldest.
pub fn Interests.of(
  tables: Library,
  count: Size,
  subject_of: pure fn(Size) -> List<Passage>,
) -> Interests {
  // They depend on nothing but the tables and those subjects.
  claim identical(
    result,
    interests_in(tables, range_list(0, count).map(number => subject_of(number))),
  )

  var interests = Interests.empty()
  for number in 0..count {
    invariant identical(
      interests,
      cited_in(tables, range_list(0, number).map(at => subject_of(at))),
    )

    interests = interests.with_subject(tables, number, subject_of(number))
  }

  interests.with_links(tables)
}

fn Interests.empty() -> Interests { Interests { volumes: Map() } }

// The same steps, on a list of the subjects. That's too large for the code to hold, but it lets
// src/privacy.stet compare two runs. It doesn't say that the steps are right.
pub spec fn interests_in(tables: Library, subjects: [List<Passage>]) -> Interests {
  cited_in(tables, subjects).with_links(tables)
}

spec fn cited_in(tables: Library, subjects: [List<Passage>]) -> Interests {
  last = subjects.last() else return Interests.empty()
  number = Size.of(subjects.size - 1) else return Interests.empty()
  cited_in(tables, subjects[..number]).with_subject(tables, number, last)
}

fn Interests.with_subject(
  take self,
  tables: Library,
  number: Size,
  subject: [Passage],
) -> Interests {
  for passage in subject {
    @add_cited(tables, number, passage)
    if passage.commentator is not none {
      @add_cited(tables, number, Passage { ..passage, commentator: none })
    }
  }

  self
}

fn Interests.with_links(take self, tables: Library) -> Interests {
  @add_linked(tables, @verses_explained(tables))
  @add_linked(tables, @sections_explaining(tables))
  self
}

// A passage that earlier notes cover can never come first. Leaving it out keeps the marks no more
// than the volume's verses, however much the author has written.
fn Interests.add_cited(edit self, tables: Library, number: Size, passage: Passage) {
  edit marks = @volumes.get_or_insert_by(passage.volume(), () => Marks {
    chapters: tables.chapters(passage.work),
  })

  span = passage.range.span(marks.chapters)
  if marks.cited.count_in(span) == span.size() { return }
  marks.spans.push((number, span))
  marks.cited.add(span)
}

fn Interests.add_linked(edit self, tables: Library, numbered: [(Size, Passage)]) {
  for (number, passage) in numbered {
    edit marks = @volumes.get_or_insert_by(passage.volume(), () => Marks {
      chapters: tables.chapters(passage.work),
    })

    marks.spans.push((number, passage.range.span(marks.chapters)))
  }

  for _, edit marks in @volumes { marks.spans.sort_by_int(((number, _)) => number) }
}

// A note on a commentary is also about the verses that it explains.
fn Interests.verses_explained(self, tables: Library) -> List<(Size, Passage)> {
  var explained = List<(Size, Passage)>()
  for commentary in Set.of(@volumes.keys().map(volume => volume.commentator else volume.work)) {
    for link in tables.links.all().under(commentary).values() {
      if @first_in(link.from.volume(), link.from) is some(number) {
        explained.push((number, link.to))
      }
    }
  }

  explained
}

// To write about a commentary on some verses is to take those verses up.
fn Interests.sections_explaining(self, tables: Library) -> List<(Size, Passage)> {
  var sections = List<(Size, Passage)>()
  for volume, _ in @volumes {
    if volume.commentator is not none { continue }
    for link in tables.links_into(volume.work) {
      if @first_in(volume, link.to) is some(number) { sections.push((number, link.from)) }
    }
  }

  sections
}

// Returns the number of the first note that's about any of these passages.
pub fn Interests.first_on(self, passages: [Passage]) -> Size? {
  in_own_volume = passages.filter_map(passage => @first_in(passage.volume(), passage))
  commented = passages.filter(passage => passage.commentator is not none)
  (
    in_own_volume
      + commented.filter_map(passage => @first_in(Volume { work: passage.work }, passage))
  ).min()
}

fn Interests.first_in(self, volume: Volume, passage: Passage) -> Size? {
  marks = try @volumes.get(volume)
  span = passage.range.span(marks.chapters)
  (try marks.spans.first_where(((_, marked)) => marked.shared_with(span) > 0)).0
}
