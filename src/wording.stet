// How a note's title and text are read, whether it's being posted or revised.
import error
import server/http { Response }
import ./citations { Citation, has_no_mistake, scan }
import ./corrections { Corrections }
import ./library { Library, Passage }
import ./note { Note, NoteText, Title }
import ./treatment

const max_citations = 200

// Whether the reader finds a mistake in either, or never gets to the end of one.
pub spec fn has_mistake(tables: Library, title: Title?, text: NoteText) -> Bool {
  not has_no_mistake(tables, title else "") or not has_no_mistake(tables, text)
}

pub spec fn is_within_limit(tables: Library, title: Title?, text: NoteText) -> Bool {
  if scan(tables, title else "") returns in_title and scan(tables, text) returns in_text {
    in_title.citations.size + in_text.citations.size <= 200
  }
}

// Whether the note has these words, with all that they cite, and all of that is in the tables.
pub spec fn has_words(note: Note, tables: Library, title: Title?, text: NoteText) -> Bool {
  (note.title, note.text) == (title, text)
    and citations.are_possible(tables, note.citations)
    and if scan(tables, title else "") returns in_title and scan(tables, text) returns in_text {
      note.citations == in_title.citations + in_text.citations
        and note.subject == treatment.subject_of(in_title.citations, in_text.citations)
    }
}

pub type Findings = good(List<Citation>, subject: List<Passage>) | mistaken(Response)

pub fn read(tables: Library, title: Title?, text: NoteText) -> Findings {
  claim (succeeds and result is :mistaken(_)) == has_mistake(tables, title, text)

  var corrections = Corrections()
  in_title = corrections.citations_in(tables, "title", title else "")
  in_text = corrections.citations_in(tables, "text", text)
  if corrections.refusal() is some(refusal) { return :mistaken(refusal) }
  error.check(
    in_title.size + in_text.size <= max_citations,
    "A note has at most 200 citations.",
    code: "too_many_citations",
  )

  :good(in_title + in_text, treatment.subject_of(in_title, in_text))
}
