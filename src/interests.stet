// The passages that one author has written about, and which of their notes came first on each.
import ./library { Library, Passage, Volume }
import ./marks { Mark, Marks }
import ./verse_set { VerseSet }
import ./verses { Chapters }

pub type Interests { volumes: Map<Volume, Marked> }

// `cited` is the verses that the notes cite themselves, and not by a link. `in_order` has the marks
// in order of their numbers, as of the last `put_in_order`.
type Marked {
  chapters: Chapters,
  marks: List<Mark> = [],
  cited: VerseSet = VerseSet.of([]),
  in_order: Marks = :empty,
}

// `subject_of` gives the subject of each of `count` notes, which are numbered from the oldest.
pub fn Interests.of(
  tables: Library,
  count: Size,
  subject_of: pure fn(Size) -> List<Passage>,
) -> Interests {
  // They depend on nothing but the tables and those subjects.
  claim identical(
    result,
    interests_in(tables, range_list(0, count).map(number => subject_of(number))),
  )

  var interests = Interests.empty()
  for number in 0..count {
    invariant identical(
      interests,
      cited_in(tables, range_list(0, number).map(at => subject_of(at))),
    )

    interests = interests.with_subject(tables, number, subject_of(number))
  }

  interests.with_links(tables)
}

fn Interests.empty() -> Interests { Interests { volumes: Map() } }

// The same steps, on a list of the subjects. That's too large for the code to hold, but it lets
// src/privacy.stet compare two runs. It doesn't say that the steps are right.
pub spec fn interests_in(tables: Library, subjects: [List<Passage>]) -> Interests {
  cited_in(tables, subjects).with_links(tables)
}

spec fn cited_in(tables: Library, subjects: [List<Passage>]) -> Interests {
  last = subjects.last() else return Interests.empty()
  number = Size.of(subjects.size - 1) else return Interests.empty()
  cited_in(tables, subjects[..number]).with_subject(tables, number, last)
}

fn Interests.with_subject(
  take self,
  tables: Library,
  number: Size,
  subject: [Passage],
) -> Interests {
  for passage in subject {
    @add_cited(tables, number, passage)
    if passage.commentator is not none {
      @add_cited(tables, number, Passage { ..passage, commentator: none })
    }
  }

  self
}

fn Interests.with_links(take self, tables: Library) -> Interests {
  @put_in_order()
  @add_linked(tables, @verses_explained(tables))
  @add_linked(tables, @sections_explaining(tables))
  self
}

// A passage that earlier notes cover can never come first. Leaving it out keeps these marks no more
// than the volume's verses, however much the author has written.
fn Interests.add_cited(edit self, tables: Library, number: Size, passage: Passage) {
  edit marked = @volumes.get_or_insert_by(passage.volume(), () => Marked {
    chapters: tables.chapters(passage.work),
  })

  span = passage.range.span(marked.chapters)
  if marked.cited.count_in(span) == span.size() { return }
  marked.marks.push(Mark { number, span })
  marked.cited.add(span)
}

fn Interests.add_linked(edit self, tables: Library, numbered: [(Size, Passage)]) {
  if numbered.is_empty() { return }
  for (number, passage) in numbered {
    edit marked = @volumes.get_or_insert_by(passage.volume(), () => Marked {
      chapters: tables.chapters(passage.work),
    })

    marked.marks.push(Mark { number, span: passage.range.span(marked.chapters) })
  }

  @put_in_order()
}

fn Interests.put_in_order(edit self) {
  for _, edit marked in @volumes {
    marked.marks.sort_by_int(mark => mark.number)
    marked.in_order = Marks.of(marked.marks)
  }
}

// A note on a commentary is also about the verses that it explains.
fn Interests.verses_explained(self, tables: Library) -> List<(Size, Passage)> {
  var explained = List<(Size, Passage)>()
  for commentary in Set.of(@volumes.keys().map(volume => volume.commentator else volume.work)) {
    for link in tables.links.all().under(commentary).values() {
      if @first_in(link.from.volume(), link.from) is some(number) {
        explained.push((number, link.to))
      }
    }
  }

  explained
}

// To write about a commentary on some verses is to take those verses up.
fn Interests.sections_explaining(self, tables: Library) -> List<(Size, Passage)> {
  var sections = List<(Size, Passage)>()
  for volume, _ in @volumes {
    if volume.commentator is not none { continue }
    for link in tables.links_into(volume.work) {
      if @first_in(volume, link.to) is some(number) { sections.push((number, link.from)) }
    }
  }

  sections
}

// Returns the number of the first note that's about any of these passages.
pub fn Interests.first_on(self, passages: [Passage]) -> Size? {
  in_own_volume = passages.filter_map(passage => @first_in(passage.volume(), passage))
  commented = passages.filter(passage => passage.commentator is not none)
  (
    in_own_volume
      + commented.filter_map(passage => @first_in(Volume { work: passage.work }, passage))
  ).min()
}

fn Interests.first_in(self, volume: Volume, passage: Passage) -> Size? {
  marked = try @volumes.get(volume)
  marked.in_order.first_on(passage.range.span(marked.chapters))
}
