import ./note { NoteText }
import ./samples

fn treatment(reading: Str, text: NoteText, title: Str = "") -> Treatment? {
  tables = samples.tanakh()
  (in_title, in_text) =
    (citations.scan(tables, title).citations, citations.scan(tables, text).citations)
  written = Note {
    ..samples.plain_note,
    text,
    citations: in_title + in_text,
    subject: subject_of(in_title, in_text),
  }

  passages = citations.scan_list(tables, reading).citations.map(citation => citation.passage)
  Treatment.of(written, Cover.of(tables, passages), is_below: false)
}

test "a note is on a reading just if they share a verse" {
  expect treatment("Gen 1:1-2:3", "Gen 2:3-25") == :passing
  expect treatment("Gen 1:1-2:3", "Gen 2:4-25") is none
  expect treatment("Gen 1:1-2:3", "Ex 1:1") is none
  expect treatment("Gen 1; 3", "Gen 2") is none
  expect treatment("Gen 1", "No citations.") is none
}

test "a close treatment has at least half of its subject in the reading" {
  expect treatment("Gen 1", "Gen 1:3") == :close
  expect treatment("Gen 1", "Gen 1:3 and Ex 1-3") == :close
  expect treatment("Gen 1", "Ex 1:1, 2 echo Gen 1:3") == :passing
  expect treatment("Gen 1", "Gen 1:30-2:2") == :close
  expect treatment("Gen 1", "Gen 1:30-2:3") == :passing
  expect treatment("Gen 1", "Gen 1-6") == :passing
}

test "a reading's pieces count together, and a verse in two of them counts once" {
  expect treatment("Gen 1:1-3, 4-6", "Gen 1:1-10") == :close
  expect treatment("Gen 1:1-3, 1-4", "Gen 1:1-10") == :passing
}

test "a title sets the subject, and an aside is never part of it" {
  expect treatment("Gen 1", "Ex 1:1, 2, 3", title: "On Gen 1:3") == :close
  expect treatment("Gen 1", "Gen 1:3", title: "On Ex 1") == :passing
  expect treatment("Gen 1", "Light (cf. Gen 1:3)") == :passing
  expect treatment("Gen 1", "Gen 1:3 (cf. Ex 1:1, 2; Amos 1:1)") == :close
}
