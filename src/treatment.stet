// What a note is about, and how closely it treats a reading.
import ./citations { Citation }
import ./cover { Cover }
import ./library { Passage }
import ./note { Note }

// A note is about what its title cites, or failing that its text, leaving out asides.
pub fn subject_of(in_title: [Citation], in_text: [Citation]) -> List<Passage> {
  titled = without_asides(in_title)
  if titled.is_empty() { without_asides(in_text) } else { titled }
}

fn without_asides(citations: [Citation]) -> List<Passage> {
  citations.filter(citation => not citation.is_aside).map(citation => citation.passage)
}

// What a reply to this note is about, even if it cites nothing.
pub fn inherited_from(parent: Note) -> List<Passage> {
  Set.of(parent.inherited + parent.subject).keys()
}

// A page shows them in this order. A `reply` is there only through the notes that it answers.
pub type Treatment = close | passing | reply

// Returns none if the note has nothing to do with the reading.
pub fn Treatment.of(note: Note, reading: Cover) -> Treatment? {
  within = note.subject.count(passage => reading.overlap(passage) is :mostly)
  if within > 0 and 2 * within >= note.subject.size { return :close }
  if note.citations.any(citation => reading.overlap(citation.passage) is not :apart) {
    return :passing
  }

  if note.inherited.any(passage => reading.overlap(passage) is not :apart) { return :reply }
  none
}
