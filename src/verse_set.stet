// Any set of one book's verses, such as a reading that's in several pieces.
import ./verses { Span }

pub type VerseSet { spans: List<Span> }
  // No verse is in two spans, so none is counted twice.
  claim every i in 0..@spans.size {
    every j in i + 1..@spans.size { @spans[i].end <= @spans[j].start }
  }

pub spec fn any_has(spans: [Span], at: Int) -> Bool {
  any span in spans { span.has(at) }
}

pub spec fn VerseSet.has(self, at: Int) -> Bool { any_has(@spans, at) }

pub fn VerseSet.of(pieces: [Span]) -> VerseSet {
  claim every at: Int { result.has(at) == any_has(pieces, at) }

  sorted = pieces.sorted_by(piece => piece.start)
  var set = VerseSet { spans: [] }
  for done, piece in sorted {
    invariant every at: Int { set.has(at) == any_has(sorted[..done], at) }

    set.add_at_end(piece)
  }

  set
}

fn VerseSet.add_at_end(edit self, piece: Span) {
  proved require every span in @spans { span.start <= piece.start }
  claim every span in @spans { span.start <= piece.start }
  claim every at: Int { @has(at) == ((old self).has(at) or piece.has(at)) }

  if @spans.last() is some(last) and piece.start <= last.end {
    @spans[@spans.size - 1].end = max(last.end, piece.end)
  } else if piece.size() > 0 {
    @spans.push(piece)
  }
}

pub fn VerseSet.add(edit self, span: Span) { @spans = VerseSet.of(@spans + [span]).spans }

// Counts the verses of `span` that are in the set.
pub fn VerseSet.count_in(self, span: Span) -> Int {
  claim (result > 0) == any at: Int { @has(at) and span.has(at) }
  claim result == range_list(0, span.end).count(at => @has(at) and span.has(at))

  proof counts_add_up(@spans, span)
  @spans.sum(own => own.shared_with(span))
}

proof fn counts_add_up(spans: [Span], span: Span) {
  require every i in 0..spans.size {
    every j in i + 1..spans.size { spans[i].end <= spans[j].start }
  }

  claim spans.sum(own => own.shared_with(span))
    == range_list(0, span.end).count(at => any_has(spans, at) and span.has(at))

  last = spans.last() else return
  earlier = spans[..spans.size - 1]
  counts_add_up(earlier, span)
  count_of_either(
    range_list(0, span.end),
    at => any_has(earlier, at) and span.has(at),
    at => last.has(at) and span.has(at),
    at => any_has(spans, at) and span.has(at),
  )
}

proof fn count_of_either(
  all: [Int],
  one: fn(Int) -> Bool,
  other: fn(Int) -> Bool,
  either: fn(Int) -> Bool,
) {
  require every at in all {
    either(at) == (one(at) or other(at)) and not (one(at) and other(at))
  }

  claim all.count(either) == all.count(one) + all.count(other)
}

type Small = Int where 0 <= it <= 12

test "a set counts as a plain list of its verses does" (
  ends: List<(Small, Small)>,
  start: Small,
  end: Small,
) {
  set = VerseSet.of(ends.map(((from, to)) => Span { start: from, end: to }))
  var count = 0
  for at in start..end {
    if ends.any(((from, to)) => from <= at < to) { count += 1 }
  }

  expect set.count_in(Span { start, end }) == count
}

// With no time limit of its own, a test is held to the same count of steps on any machine.
test "it's quick to count a span's verses, however many pieces the set is in" {
  set = VerseSet.of(List.filled_by(50_000, at => Span { start: 2 * at, end: 2 * at + 1 }))
  for (start, end, count) in [(1, 2, 0), (99_998, 99_999, 1), (1, 100_000, 49_999)] {
    for _ in 0..100_000 { expect set.count_in(Span { start, end }) == count }
  }
}
