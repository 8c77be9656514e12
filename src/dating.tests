import ./citations
import ./library { Link }
import ./note { Former }
import ./samples

fn passages(tables: Library, text: Str) -> List<Passage> {
  citations.scan(tables, text).citations.map(citation => citation.passage)
}

// The first subject is posted at second 0, and each of the rest comes a second later. It returns
// each run of verses, which count from 1 through the whole work, with its second.
fn dates(subjects: [Str]) -> List<Text> {
  var tables = samples.tanakh()
  link = Link { from: passages(tables, "Gen Rab 1:2")[0], to: passages(tables, "Gen 1:4-5")[0] }
  wide = Link { from: passages(tables, "Gen Rab 1:5-9")[0], to: passages(tables, "Gen 1:9")[0] }
  tables.links.put(("rabbah", 0), wide)
  tables.links.put(("rabbah", 1), link)

  last = subjects.size - 1
  history = History {
    posted: Moment.epoch(),
    subject: passages(tables, subjects[last]),
    former: List.filled_by(last, at => Former {
      subject: passages(tables, subjects[at]),
      until: Moment.from_seconds(at + 1),
    }),
  }

  var runs = List<Text>()
  for Dated { since, volume, verses } in Dater.of(tables).dates_in(history) {
    name = volume.commentator else volume.work
    for span in verses.spans {
      runs.push("{name} {span.start + 1}-{span.end} at {since.seconds()}")
    }
  }

  runs.sorted()
}

test "a verse is dated from when it last came into the subject" {
  expect dates(["Gen 1:2", "Gen 1:1-3"])
    == ["genesis 1-1 at 1", "genesis 2-2 at 0", "genesis 3-3 at 1"]
  expect dates(["Gen 1:1-2", "Gen 1:2", "Gen 1:1-2"]) == ["genesis 1-1 at 2", "genesis 2-2 at 0"]
  expect dates(["Gen 1:1", "Nothing", "Gen 1:1"]) == ["genesis 1-1 at 2"]
  expect dates(["Gen 1:1", "Nothing"]).is_empty()
}

test "a verse keeps its date however it's now cited" {
  expect dates(["Gen 1-2", "Gen 1:1-2:25", "Gen 2; 1:1-9, 10ff"]) == ["genesis 1-56 at 0"]
  expect dates(["Gen 1:1", "Rashi on Gen 1:1"]) == ["genesis 1-1 at 0", "rashi 1-1 at 1"]
  expect dates(["Rashi on Gen 1:1", "Gen 1:1"]) == ["genesis 1-1 at 0"]
  expect dates(["Gen Rab 1:2", "Gen 1:5-6"]) == ["genesis 5-5 at 0", "genesis 6-6 at 1"]
}

test "a linked verse has the date of what links to it, unless it was there already" {
  expect dates(["Gen Rab 1:2", "Gen Rab 1:2-3"])
    == ["genesis 4-5 at 0", "rabbah 2-2 at 0", "rabbah 3-3 at 1"]
  expect dates(["Gen 1:4", "Gen Rab 1:2"])
    == ["genesis 4-4 at 0", "genesis 5-5 at 1", "rabbah 2-2 at 1"]
}

test "any section of a link leads to its verses" {
  section = each(5, 7, 9)
  expect dates(["Gen Rab 1:{section}", "Gen 1:9"]) == ["genesis 9-9 at 0"]
  expect dates(["Gen Rab 1:4, 10", "Gen 1:9"]) == ["genesis 9-9 at 1"]
}
