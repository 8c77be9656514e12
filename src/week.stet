// A week runs from Sunday to Shabbat, and is known by its Sunday.
import time { Date }

// Returns none only for the first day of the year 0, whose Sunday isn't a Date.
pub fn sunday_of(date: Date) -> Date? { date.plus_days(-(date.weekday() % 7)) }

test "a date's week begins on a Sunday, at most six days before it" (date: Date) {
  sunday = sunday_of(date) else {
    expect Date.of(0, 1, 1) == date
    return
  }

  expect sunday.weekday() == 7 and 0 <= time.days_between(sunday, date) <= 6
}
