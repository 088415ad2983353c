// The date at the nursery, which is in the Netherlands.
import time { Date }
import zone

fn date_at(moment: Moment) -> Date {
  dutch_time = zone.parse_posix("CET-1CEST,M3.5.0,M10.5.0/3") else panic("that's a time zone")
  dutch_time.to_local(moment).date
}

pub fn today() -> Date { date_at(Clock.now()) }

test "the day changes at Dutch midnight, in winter and in summer" {
  expect time.parse("2027-03-01T22:59:59Z").map(date_at) == Date.of(2027, 3, 1)
  expect time.parse("2027-03-01T23:00:00Z").map(date_at) == Date.of(2027, 3, 2)
  expect time.parse("2027-04-01T22:00:00Z").map(date_at) == Date.of(2027, 4, 2)
}
