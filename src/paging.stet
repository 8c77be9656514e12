// How a list is cut into parts, one for each response.
import ./stamps { is_newest_first, is_oldest_first, Stamp }

pub type PageSize = Int where 1 <= it <= 100

// One reply's worth of a list. `end` is its last note if there are more to come, and the next part
// starts there.
pub data ListPart { shown: List<Stamp>, end: Stamp? }

// `rest` is what's left of the list, or at least one more of it than the limit.
pub fn ListPart.of(rest: [Stamp], limit: PageSize) -> ListPart {
  ListPart {
    shown: rest.first_items(limit),
    end: if rest.size > limit { rest[limit - 1] } else { none },
  }
}

pub fn ListPart.ids(self) -> List<Text> { @shown.map(stamp => stamp.id) }

// Returns a part of a list that has been found in full.
pub fn oldest_first(all: [Stamp], start: Stamp?, limit: PageSize) -> ListPart {
  proved require is_oldest_first(all)
  claim every stamp: Stamp {
    result.shown.has(stamp) == (all.has(stamp) and stamp.is_within_oldest_first(start, result.end))
  }

  claim is_oldest_first(result.shown)
  claim result.end is none or (result.shown.size == limit and result.end == result.shown.last())

  skipped = if start is some(seen) {
    all.partition_point(stamp => stamp.key() <= seen.key())
  } else {
    0
  }

  ListPart.of(all[skipped..], limit)
}

// Whether these are the `count` newest of the stamps that belong, or else all of them.
pub spec fn are_newest(stamps: [Stamp], count: Int, belongs: fn(Stamp) -> Bool) -> Bool {
  is_newest_first(stamps)
    and stamps.size <= count
    and (every stamp in stamps { belongs(stamp) })
    and every stamp: Stamp {
      if belongs(stamp) and not stamps.has(stamp) {
        stamps.size == count and every listed in stamps { stamp.is_older_than(listed) }
      }
    }
}

// Whether it has the newest stamps that belong, and has an end just if there are more.
pub spec fn ListPart.is_top(self, limit: Int, belongs: fn(Stamp) -> Bool) -> Bool {
  has_more = any stamp: Stamp { belongs(stamp) and not @shown.has(stamp) }
  are_newest(@shown, limit, belongs) and @end == if has_more { @shown.last() } else { none }
}
