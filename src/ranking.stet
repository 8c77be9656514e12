// The order of the notes on a page.
import ./treatment { Treatment }

// Where a note stands. No two notes stand in the same place, so this is also a page's cursor.
pub data Rank { treatment: Treatment, posted: Moment, id: Text }

// README.md's order: close, passing and then reply, and newest first within each. The store's
// times are whole milliseconds.
pub spec fn Rank.precedes(self, other: Rank) -> Bool {
  if @treatment != other.treatment { return @treatment is :close or other.treatment is :reply }
  if @posted.ms() != other.posted.ms() { @posted > other.posted } else { @id < other.id }
}

fn Rank.key(self) -> (Int, Int, Str) { (Int(@treatment), -@posted.ms(), @id) }

// Puts the notes in order, which is newest first within each kind of treatment. `found` has each
// note's treatment and time, by its id.
pub fn ranked(found: Map<Text, (Treatment, Moment)>) -> List<Rank> {
  // Each note is there exactly once, as it was found.
  claim every id, _ in found {
    any rank in result { rank.id == id }
  }

  claim every i in 0..result.size {
    every j in 0..i { result[j].id != result[i].id }
  }

  claim every rank in result { found.get(rank.id) == some((rank.treatment, rank.posted)) }

  claim every i in 0..result.size {
    every j in 0..i { result[j].precedes(result[i]) }
  }

  // Only close treatments come before a close treatment.
  claim every i in 0..result.size {
    every j in 0..i {
      if result[i].treatment is :close { result[j].treatment is :close }
    }
  }

  found
    .map((id, (treatment, posted)) => Rank { treatment, posted, id })
    .sorted_by(rank => rank.key())
}

pub fn Rank.is_after(self, other: Rank) -> Bool { @key() > other.key() }

pub fn Rank.cursor(self) -> Text { "{@treatment.name}.{@posted.ms()}.{@id}" }

pub fn Rank.from_cursor(cursor: Str) -> Rank? {
  [name, ms, id] = cursor.split('.').list() else return none
  Rank {
    treatment: try Treatment.from_name(name),
    posted: try Moment.checked_from_ms(try ms.to_int()),
    id,
  }
}
