import ./citations
import ./samples

test "an author who keeps citing the same verses doesn't keep adding marks" {
  tables = samples.tanakh()
  subject = citations.scan(tables, "Gen 1:1-5, 4-9, 2").citations.map(citation => citation.passage)
  interests = Interests.of(tables, 1_000, _ => subject)
  expect interests.volumes.values().sum(marks => marks.spans.size) == 2
  expect interests.first_on(subject[1..]) == 0
}
