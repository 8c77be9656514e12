// Any set of one book's verses, such as a reading that's in several pieces.
import ./verses { Span }

// `before` has, for each span, how many verses are in those before it.
pub type VerseSet { pub readonly spans: List<Span>, before: List<Int> }
  // No verse is in two spans, so none is counted twice.
  claim every i in 0..@spans.size {
    every j in i + 1..@spans.size { @spans[i].end <= @spans[j].start }
  }
  claim every span in @spans { span.start < span.end }
  claim @before.size == @spans.size
    and every i in 0..@spans.size { @before[i] == @spans[..i].sum(span => span.size()) }
  claim every i in 0..@spans.size { 0 <= @before[i] <= @spans[i].start }

pub spec fn any_has(spans: [Span], at: Int) -> Bool {
  any span in spans { span.has(at) }
}

pub spec fn VerseSet.has(self, at: Int) -> Bool { any_has(@spans, at) }

pub fn VerseSet.of(pieces: [Span]) -> VerseSet {
  claim every at: Int { result.has(at) == any_has(pieces, at) }

  sorted = pieces.sorted_by(piece => piece.start)
  var set = VerseSet { spans: [], before: [] }
  for done, piece in sorted {
    invariant every at: Int { set.has(at) == any_has(sorted[..done], at) }

    set.add_at_end(piece)
  }

  set
}

fn VerseSet.add_at_end(edit self, piece: Span) {
  proved require every span in @spans { span.start <= piece.start }
  claim every span in @spans { span.start <= piece.start }
  claim every at: Int { @has(at) == ((old self).has(at) or piece.has(at)) }

  if @spans.last() is some(last) and piece.start <= last.end {
    @spans[@spans.size - 1].end = max(last.end, piece.end)
  } else if piece.size() > 0 {
    @before.push(@size())
    @spans.push(piece)
  }
}

fn VerseSet.size(self) -> Int {
  claim result == @spans.sum(span => span.size())

  last = @spans.last() else return 0
  @before[@spans.size - 1] + last.size()
}

pub fn VerseSet.add(edit self, span: Span) { self = VerseSet.of(@spans + [span]) }

pub fn VerseSet.add_all(edit self, other: VerseSet) { self = VerseSet.of(@spans + other.spans) }

pub fn VerseSet.union(self, other: VerseSet) -> VerseSet {
  claim every at: Int { result.has(at) == (@has(at) or other.has(at)) }

  VerseSet.of(@spans + other.spans)
}

pub fn VerseSet.is_empty(self) -> Bool { @spans.is_empty() }

pub fn VerseSet.without(self, other: VerseSet) -> VerseSet {
  claim every at: Int { result.has(at) == (@has(at) and not other.has(at)) }

  var pieces = List<Span>()
  for done, span in @spans {
    invariant every at: Int {
      any_has(pieces, at) == (any_has(@spans[..done], at) and not other.has(at))
    }

    other.add_gaps_in(span, edit pieces)
  }

  VerseSet.of(pieces)
}

// Adds the parts of the span that aren't in the set. Some may be empty.
fn VerseSet.add_gaps_in(self, span: Span, edit gaps: List<Span>) {
  claim every at: Int {
    any_has(gaps, at) == (any_has(old gaps, at) or (span.has(at) and not @has(at)))
  }

  var start = span.start, next = @spans.partition_point(own => own.end <= span.start)
  while @spans.get(next) is some(own) and own.start < span.end {
    gaps.push(Span { start, end: own.start })
    start = own.end
    next += 1
  }

  gaps.push(Span { start, end: span.end })
}

// Counts the verses of `span` that are in the set.
pub fn VerseSet.count_in(self, span: Span) -> Int {
  claim (result > 0) == any at: Int { @has(at) and span.has(at) }
  claim result == range_list(0, span.end).count(at => @has(at) and span.has(at))

  proof counts_add_up(@spans, span)
  proof count_by_ends(@spans, span)
  max(@count_below(span.end) - @count_below(span.start), 0)
}

spec fn below(spans: [Span], end: Int) -> Int {
  spans.sum(own => max(min(own.end, end) - own.start, 0))
}

fn VerseSet.count_below(self, end: Size) -> Int {
  claim result == below(@spans, end)
  claim 0 <= result <= end
  claim never panics

  at = @spans.partition_point(own => own.end <= end)
  proof count_up_to(@spans, at, end)
  own = @spans.get(at) else return @size()
  @before[at] + max(end - own.start, 0)
}

// The spans before `at` count in full, and those after it don't count at all.
proof fn count_up_to(spans: [Span], at: Int, end: Int) {
  require 0 <= at <= spans.size
  require every i in 0..at { spans[i].end <= end }
  require every i in at + 1..spans.size { end <= spans[i].start }
  claim below(spans, end)
    == spans[..at].sum(own => own.size()) + below(spans[at..min(at + 1, spans.size)], end)

  if not spans.is_empty() {
    count_up_to(spans[..spans.size - 1], min(at, spans.size - 1), end)
  }
}

proof fn count_by_ends(spans: [Span], span: Span) {
  claim if span.start <= span.end {
    spans.sum(own => own.shared_with(span)) == below(spans, span.end) - below(spans, span.start)
  } else {
    spans.sum(own => own.shared_with(span)) == 0
      and below(spans, span.end) <= below(spans, span.start)
  }

  if not spans.is_empty() { count_by_ends(spans[..spans.size - 1], span) }
}

proof fn counts_add_up(spans: [Span], span: Span) {
  require every i in 0..spans.size {
    every j in i + 1..spans.size { spans[i].end <= spans[j].start }
  }

  claim spans.sum(own => own.shared_with(span))
    == range_list(0, span.end).count(at => any_has(spans, at) and span.has(at))

  last = spans.last() else return
  earlier = spans[..spans.size - 1]
  counts_add_up(earlier, span)
  count_of_either(
    range_list(0, span.end),
    at => any_has(earlier, at) and span.has(at),
    at => last.has(at) and span.has(at),
    at => any_has(spans, at) and span.has(at),
  )
}

proof fn count_of_either(
  all: [Int],
  one: fn(Int) -> Bool,
  other: fn(Int) -> Bool,
  either: fn(Int) -> Bool,
) {
  require every at in all {
    either(at) == (one(at) or other(at)) and not (one(at) and other(at))
  }

  claim all.count(either) == all.count(one) + all.count(other)
}

type Small = Int where 0 <= it <= 12

test "a set counts as a plain list of its verses does" (
  ends: List<(Small, Small)>,
  start: Small,
  end: Small,
) {
  set = VerseSet.of(ends.map(((from, to)) => Span { start: from, end: to }))
  var count = 0
  for at in start..end {
    if ends.any(((from, to)) => from <= at < to) { count += 1 }
  }

  expect set.count_in(Span { start, end }) == count
}

// With no time limit of its own, a test is held to the same count of steps on any machine.
test "it's quick to count a span's verses, however many pieces the set is in" {
  set = VerseSet.of(List.filled_by(50_000, at => Span { start: 2 * at, end: 2 * at + 1 }))
  for (start, end, count) in [(1, 2, 0), (99_998, 99_999, 1), (1, 100_000, 49_999)] {
    for _ in 0..100_000 { expect set.count_in(Span { start, end }) == count }
  }
}
