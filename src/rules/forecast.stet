// When a tulip is expected to flower, going by its earlier years.
import time { Date, DayNumber, Year }
import ./timing { Days }

pub const years_used = 3

// One year's flowering. Both days are in that year.
pub data Record { first_day: Date, last_day: Date }

// `Days` as a claim works them out, with no limit on the numbers.
pub spec data Span { first: Int, last: Int }

pub spec fn are_same(days: Days?, span: Span?) -> Bool {
  exact = span else return days is none
  days is some(run) and run.first == exact.first and run.last == exact.last
}

// The same month and day in `year`, or 28 February if it has no such day.
spec fn day_in(year: Year, date: Date) -> Int {
  if Date.of(year, date.month, date.day) is some(same) { return same.day_number() }
  Date { year, month: 2, day: 28 }.day_number()
}

// The rule that README.md gives. It's written apart from `expected`, which it checks.
pub spec fn expected_span(records: [Record], year: Year) -> Span? {
  used = records.filter(record => 1 <= year - record.first_day.year <= 3)
  if used.size == 0 or every record in records { record.first_day.year != year - 1 } { return none }
  Span {
    first: used.sum(record => day_in(year, record.first_day)).floor_div(used.size),
    last: used.sum(record => day_in(year, record.last_day)).floor_div(used.size),
  }
}

// A tulip that didn't flower last year may well be gone, so it isn't expected.
pub fn expected(records: [Record], year: Year) -> Days? {
  claim are_same(result, expected_span(records, year))

  if not records.any(record => record.first_day.year == year - 1) { return none }
  recent = records.filter(record => year - years_used <= record.first_day.year < year)
  Days {
    first: recent.sum(record => moved_to(year, record.first_day)).floor_div(recent.size),
    last: recent.sum(record => moved_to(year, record.last_day)).floor_div(recent.size),
  }
}

// `with_day` stops at the month's last day, so 29 February may become the 28th.
fn moved_to(year: Year, date: Date) -> Int {
  claim result == day_in(year, date)

  Date { year, month: date.month, day: 1 }.with_day(date.day).day_number()
}
