type Ms = Int where -2 <= it <= 2  // so that notes often tie
type Limit = Int where 1 <= it <= 4

test "following each part's cursor gives the whole page, even where notes tie" (
  notes: List<(Treatment, Ms)>,
  limit: Limit,
) {
  var found = Map<Text, (Treatment, Moment)>()
  for id, (treatment, ms) in notes { found["{id}"] = (treatment, Moment.from_ms(ms)) }
  all = ranked(found)

  var part = part_after(all, none, limit), shown = copy part.shown
  while part.end is some(last) {
    part = part_after(all, Rank.from_cursor(last.cursor()), limit)
    shown.extend(part.shown)
  }

  expect shown == all
}
