// How much of a cited passage falls within a reading.
import ./library { Library, Passage, Volume }
import ./verse_set { VerseSet }
import ./verses { Chapters }

// A reading's verses, and the sections of commentaries that explain any of them. It's worked out
// afresh for each page, so older notes follow the links that the rabbi adds later.
pub type Cover { parts: Map<Volume, Part> }

type Part { chapters: Chapters, verses: VerseSet }

pub fn Cover.of(tables: Library, reading: [Passage]) -> Cover {
  verses = parts_of(tables, reading)
  var sections = List<Passage>()
  for book, part in verses {
    for link in tables.links_into(book.work) {
      if part.verses.count_in(link.to.range.span(part.chapters)) > 0 { sections.push(link.from) }
    }
  }

  // A commentator's notes on the reading's own verses need no link.
  for commentator in Set.of(sections.filter_map(section => section.commentator)) {
    for passage in reading { sections.push(Passage { ..passage, commentator }) }
  }

  Cover { parts: parts_of(tables, reading + sections) }
}

fn parts_of(tables: Library, passages: [Passage]) -> Map<Volume, Part> {
  var parts = Map<Volume, Part>()
  for volume, inside in passages.group_by(passage => passage.volume()) {
    chapters = tables.chapters(volume.work)
    parts[volume] = Part {
      chapters,
      verses: VerseSet.of(inside.map(passage => passage.range.span(chapters))),
    }
  }

  parts
}

// A passage in any other work is apart from the reading.
pub fn Cover.works(self) -> List<Text> { @parts.keys().map(volume => volume.work) }

// `mostly` means that at least half of the passage's verses are in the reading.
pub type Overlap = apart | partly | mostly

pub fn Cover.overlap(self, passage: Passage) -> Overlap {
  part =
    @parts.get(passage.volume()) else @parts.get(Volume { work: passage.work }) else return :apart
  span = passage.range.span(part.chapters)
  shared = part.verses.count_in(span)
  if shared == 0 { :apart } else if 2 * shared >= span.size() { :mostly } else { :partly }
}
