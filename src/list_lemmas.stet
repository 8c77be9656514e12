// Says that the claims on lists leave only one answer. That's how src/privacy.stet shows that two
// runs agree.
import ./paging { are_newest, ListPart }
import ./stamps { is_oldest_first, Stamp }

pub proof fn same_stamps(one: [Stamp], other: [Stamp]) {
  require is_oldest_first(one), is_oldest_first(other)
  require every stamp: Stamp { one.has(stamp) == other.has(stamp) }
  claim one == other

  same_members_sorted(one, other, (a, b) => a.is_older_than(b))
}

proof fn newest_agree(one: [Stamp], other: [Stamp], count: Int, belongs: fn(Stamp) -> Bool) {
  require are_newest(one, count, belongs), are_newest(other, count, belongs)
  claim one == other

  prove every at in 0..=min(one.size, other.size) { one[..at] == other[..at] } by {
    newest_agree_up_to(one, other, count, belongs, at)
  }

  spec shorter = min(one.size, other.size)
  prove one[..shorter] == other[..shorter]
}

proof fn newest_agree_up_to(
  one: [Stamp],
  other: [Stamp],
  count: Int,
  belongs: fn(Stamp) -> Bool,
  size: Int,
) {
  require are_newest(one, count, belongs), are_newest(other, count, belongs)
  require 0 <= size <= min(one.size, other.size)
  claim every at in 0..size { one[at] == other[at] }

  if size > 0 {
    newest_agree_up_to(one, other, count, belongs, size - 1)
    prove belongs(one[size - 1]) and belongs(other[size - 1])

    // Whichever were newer would be missing from the other list.
    prove not one[size - 1].is_older_than(other[size - 1])
    prove not other[size - 1].is_older_than(one[size - 1])
  }
}

// There's only one first part of a list.
pub proof fn same_part(one: ListPart, other: ListPart, limit: Int, belongs: fn(Stamp) -> Bool) {
  require one.is_top(limit, belongs), other.is_top(limit, belongs)
  claim one == other

  newest_agree(one.shown, other.shown, limit, belongs)
}
