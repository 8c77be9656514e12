// What a note is about, and how closely it treats a reading.
import ./citations { Citation }
import ./cover { Cover, overlap_of }
import ./library { Library, Passage }
import ./note { Note }
import ./verses

// A note is about what its title cites, or failing that its text, leaving out asides.
pub fn subject_of(in_title: [Citation], in_text: [Citation]) -> List<Passage> {
  spec has_title = any citation in in_title { not citation.is_aside }
  spec source = if has_title { in_title } else { in_text }
  claim result == source.filter(citation => not citation.is_aside).map(citation => citation.passage)

  titled = without_asides(in_title)
  if titled.is_empty() { without_asides(in_text) } else { titled }
}

fn without_asides(citations: [Citation]) -> List<Passage> {
  citations.filter(citation => not citation.is_aside).map(citation => citation.passage)
}

// A page shows them in this order. A `reply` is there only through the notes that it answers.
pub type Treatment = close | passing | reply

// README.md's three kinds, by the verses in the tables. `is_below` is whether the note is below one
// whose subject is on the reading.
pub spec fn treatment_of(
  tables: Library,
  reading: [Passage],
  note: Note,
  is_below: Bool,
) -> Treatment? {
  claim result is none or is_below or any passage: Passage {
    note.is_in_work(passage.work) and overlap_of(tables, reading, passage) is not :apart
  }

  within = note.subject.count(passage => overlap_of(tables, reading, passage) is :mostly)
  outside = note.subject.size - within
  if not note.subject.is_empty() and within >= outside { return :close }
  if any citation in note.citations {
    overlap_of(tables, reading, citation.passage) is not :apart
  } {
    return :passing
  }

  if is_below { :reply } else { none }
}

// Returns none if the note has nothing to do with the reading.
pub fn Treatment.of(note: Note, reading: Cover, is_below: Bool) -> Treatment? {
  claim every tables: Library, passages: List<Passage> {
    if reading.is_of(tables, passages) { result == treatment_of(tables, passages, note, is_below) }
  }

  prove every tables: Library, passages: List<Passage>, passage: Passage {
    if reading.is_of(tables, passages) {
      reading.overlap(passage) == overlap_of(tables, passages, passage)
    }
  } by {
    cover.overlap_follows_the_tables(reading, tables, passages, passage)
  }

  within = note.subject.count(passage => reading.overlap(passage) is :mostly)
  if within > 0 and 2 * within >= note.subject.size { return :close }
  if note.citations.any(citation => reading.overlap(citation.passage) is not :apart) {
    return :passing
  }

  if is_below { :reply } else { none }
}

// A note that cites so much as one verse of the reading is never left off, nor put with the
// replies.
pub proof fn one_verse_is_enough(
  tables: Library,
  reading: [Passage],
  note: Note,
  is_below: Bool,
  cited: Citation,
  assigned: Passage,
  verse: verses.Verse,
) {
  require note.citations.has(cited), reading.has(assigned), assigned.commentator is none
  require cited.passage.work == assigned.work
  require tables.table_of(assigned.work) is some(chapters) and verses.verses_of(chapters).has(verse)
  require cited.passage.range.has(verse), assigned.range.has(verse)
  claim treatment_of(tables, reading, note, is_below) is some(:close | :passing)
}
