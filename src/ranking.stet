// The order of the notes on a page.
import ./treatment { Treatment }

// Where a note stands. No two notes stand in the same place, so this is also a page's cursor.
pub data Rank { treatment: Treatment, posted: Moment, id: Text }

// README.md's order: close, passing and then reply, and newest first within each. The store's
// times are whole milliseconds.
pub spec fn Rank.precedes(self, other: Rank) -> Bool {
  if @treatment != other.treatment { return @treatment is :close or other.treatment is :reply }
  if @posted.ms() != other.posted.ms() { @posted > other.posted } else { @id < other.id }
}

fn Rank.key(self) -> (Int, Int, Str) { (Int(@treatment), -@posted.ms(), @id) }

// Puts the notes in order, which is newest first within each kind of treatment. `found` has each
// note's treatment and time, by its id.
pub fn ranked(found: Map<Text, (Treatment, Moment)>) -> List<Rank> {
  // Each note is there exactly once, as it was found.
  claim every id, _ in found {
    any rank in result { rank.id == id }
  }

  claim every i in 0..result.size {
    every j in 0..i { result[j].id != result[i].id }
  }

  claim every rank in result { found.get(rank.id) == some((rank.treatment, rank.posted)) }

  claim is_in_order(result)

  found
    .map((id, (treatment, posted)) => Rank { treatment, posted, id })
    .sorted_by(rank => rank.key())
}

pub spec fn is_in_order(ranks: [Rank]) -> Bool {
  every i in 0..ranks.size {
    every j in 0..i { ranks[j].precedes(ranks[i]) }
  }
}

// Only close treatments come before a close treatment. This would catch a slip in `precedes`.
pub proof fn close_comes_first(ranks: [Rank]) {
  require is_in_order(ranks)
  claim every i in 0..ranks.size {
    every j in 0..i {
      if ranks[i].treatment is :close { ranks[j].treatment is :close }
    }
  }
}

// Whether it's after `start` and not after `end`. A none leaves that side open. Each part of a page
// starts where the one before it ended, so a rank is within just one of them.
pub spec fn Rank.is_within(self, start: Rank?, end: Rank?) -> Bool {
  (start is not some(seen) or seen.precedes(self))
    and not (end is some(last) and last.precedes(self))
}

// One reply's worth of a page. `end` is its last note if there are more to come.
pub data Part { shown: List<Rank>, end: Rank? }

pub fn part_after(all: [Rank], start: Rank?, limit: Int) -> Part {
  require limit >= 1
  proved require is_in_order(all)
  claim every rank: Rank {
    result.shown.has(rank) == (all.has(rank) and rank.is_within(start, result.end))
  }

  claim is_in_order(result.shown) and result.shown.size <= limit

  // Only the last part is short, and none after the first is empty.
  claim if result.end is some(last) {
    result.shown.size == limit
      and result.shown.last() == last
      and any rank in all { last.precedes(rank) }
  }

  skipped = if start is some(seen) {
    all.partition_point(rank => rank.key() <= seen.key())
  } else {
    0
  }

  rest = all[skipped..]
  Part {
    shown: rest.first_items(limit),
    end: if rest.size > limit { rest[limit - 1] } else { none },
  }
}

pub fn Rank.cursor(self) -> Text { "{@treatment.name}.{@posted.ms()}.{@id}" }

pub fn Rank.from_cursor(cursor: Str) -> Rank? {
  (name, rest) = cursor.cut('.')
  (ms, id) = (try rest).cut('.')
  Rank {
    treatment: try Treatment.from_name(name),
    posted: try Moment.checked_from_ms(try ms.to_int()),
    id: try id,
  }
}

// Passing `next` back as `from` goes on from just where the part ended.
pub proof fn cursor_reads_back(end: Rank, other: Rank) {
  claim Rank.from_cursor(end.cursor()) is some(start)
    and start.precedes(other) == end.precedes(other)
}

pub proof fn same_ranks(one: [Rank], other: [Rank]) {
  require is_in_order(one), is_in_order(other)
  require every rank: Rank { one.has(rank) == other.has(rank) }
  claim one == other

  same_members_sorted(one, other, (a, b) => a.precedes(b))
}
