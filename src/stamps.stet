// The order of the notes in a list, and the cursors that lead through it.

// Where a note stands, which is by when it was posted, except in a list of notices. No two notes
// have the same stamp, so this is also a list's cursor.
pub data Stamp { time: Moment, id: Text }

pub spec fn Stamp.is_older_than(self, other: Stamp) -> Bool {
  @time < other.time or (@time == other.time and @id < other.id)
}

pub fn Stamp.key(self) -> (Int, Str) { (@time.micros(), @id) }

pub spec fn is_oldest_first(stamps: [Stamp]) -> Bool {
  every i in 0..stamps.size {
    every j in 0..i { stamps[j].is_older_than(stamps[i]) }
  }
}

pub spec fn is_newest_first(stamps: [Stamp]) -> Bool {
  every i in 0..stamps.size {
    every j in 0..i { stamps[i].is_older_than(stamps[j]) }
  }
}

// Whether it's past `start` and not past `end`, in a list that's newest first. A none leaves that
// side open.
pub spec fn Stamp.is_within(self, start: Stamp?, end: Stamp?) -> Bool {
  (start is not some(seen) or @is_older_than(seen))
    and not (end is some(last) and @is_older_than(last))
}

pub spec fn Stamp.is_within_oldest_first(self, start: Stamp?, end: Stamp?) -> Bool {
  (start is not some(seen) or seen.is_older_than(self))
    and not (end is some(last) and last.is_older_than(self))
}

// `found` has each note's time, by its id.
pub fn in_order(found: Map<Text, Moment>) -> List<Stamp> {
  claim every stamp: Stamp { result.has(stamp) == (found.get(stamp.id) == stamp.time) }
  claim is_oldest_first(result)

  found.map((id, posted) => Stamp { time: posted, id }).sorted_by(stamp => stamp.key())
}

// Turns a list round, and leaves out what isn't past `start`.
pub fn past(stamps: [Stamp], start: Stamp?) -> List<Stamp> {
  proved require is_oldest_first(stamps)
  claim is_newest_first(result)
  claim every stamp: Stamp {
    result.has(stamp) == (stamps.has(stamp) and stamp.is_within(start, none))
  }

  stamps.filter(stamp => start is not some(seen) or stamp.key() < seen.key()).reversed()
}

pub fn Stamp.cursor(self) -> Text { "{@time.micros()}.{@id}" }

// Returns none for anything but a cursor, and the list then starts from its top.
pub fn Stamp.from_cursor(cursor: Str) -> Stamp? {
  (micros, id) = cursor.cut('.')
  Stamp { time: try Moment.checked_from_micros(try micros.to_int()), id: try id }
}

pub proof fn cursor_reads_back(stamp: Stamp) { claim Stamp.from_cursor(stamp.cursor()) == stamp }
