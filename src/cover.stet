// How much of a cited passage falls within a reading.
import ./library { Library, Passage }
import ./verse_set { VerseSet }
import ./verses { Chapters, Span }

// All that a reading covers, by work.
pub type Cover { parts: Map<Text, Part> }

type Part { chapters: Chapters, verses: VerseSet }

pub fn Cover.of(tables: Library, reading: [Passage]) -> Cover {
  var pieces = Map<Text, List<Span>>()
  for passage in reading {
    pieces.get_or_insert(passage.work, []).push(tables.span(passage))
  }

  var parts = Map<Text, Part>()
  for work, spans in pieces {
    parts[work] = Part { chapters: tables.chapters(work), verses: VerseSet.of(spans) }
  }

  Cover { parts }
}

// A passage in any other work is apart from the reading.
pub fn Cover.works(self) -> List<Text> { @parts.keys() }

// `mostly` means that at least half of the passage's verses are in the reading.
pub type Overlap = apart | partly | mostly

pub fn Cover.overlap(self, passage: Passage) -> Overlap {
  part = @parts.get(passage.work) else return :apart
  span = passage.range.span(part.chapters)
  shared = part.verses.count_in(span)
  if shared == 0 { :apart } else if 2 * shared >= span.size() { :mostly } else { :partly }
}
