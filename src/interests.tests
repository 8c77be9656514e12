import ./citations
import ./library { Work }
import ./samples
import ./verses { Place, Range }

fn unrevised(subject: List<Passage>) -> History {
  History { posted: Moment.epoch(), former: [], subject }
}

test "an author who keeps citing the same verses doesn't keep adding marks" {
  tables = samples.tanakh()
  subject = citations.scan(tables, "Gen 1:1-5, 4-9, 2").citations.map(citation => citation.passage)
  interests = Interests.of(tables, 1_000, _ => unrevised(subject))
  expect interests.own.volumes.values().sum(marked => marked.marks.size) == 2
  expect interests.first_on(subject[1..])?.number == 0

  former = note.Former { subject: subject[..1], until: Moment.from_seconds(1) }
  revised = Interests.of(tables, 1_000, _ => History { ..unrevised(subject), former: [former] })
  expect revised.own.volumes.values().sum(marked => marked.marks.size) == 2
}

// The work has 100 chapters of 200 verses, which are counted from 0 here.
fn place(at: Int) -> Place { Place { chapter: at / 200 + 1, verse: at % 200 + 1 } }

fn passage(first: Int, last: Int) -> Passage {
  Passage { work: "long", range: Range { first: place(first), last: place(last) } }
}

// With no time limit of its own, a test is held to the same count of steps on any machine.
test "it's quick to find the first note on a passage, however many others there are" {
  var tables = samples.tanakh()
  long = Work { name: "Long", abbreviations: [], chapters: List.filled(100, 200) }
  tables.works.put("long", long)

  // The notes are on every other verse of the first 10,000.
  interests = Interests.of(tables, 5_000, number => unrevised([passage(2 * number, 2 * number)]))
  cases: List<(Passage, Size?)> = [
    (passage(5_001, 5_001), none),
    (passage(9_999, 19_999), none),
    (passage(9_998, 9_998), 4_999),
    (passage(4_999, 19_999), 2_500),
  ]
  for (wanted, first) in cases {
    for _ in 0..250_000 { expect interests.first_on([wanted])?.number == first }
  }
}
