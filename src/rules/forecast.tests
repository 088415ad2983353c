fn date(text: Str) -> Date { Date.parse(text) else panic("that's a date") }

fn guess(year: Year, records: [(Str, Str)]) -> Text {
  saved = records.map(((first, last)) => Record { first_day: date(first), last_day: date(last) })
  days = expected(saved, year) else return "not expected"
  "{Date.from_day_number(days.first)} to {Date.from_day_number(days.last)}"
}

test "a tulip is only expected if it flowered the year before" {
  expect guess(2027, []) == "not expected"
  expect guess(2027, [("2025-04-05", "2025-04-15"), ("2028-04-05", "2028-04-15")]) == "not expected"
  expect guess(2027, [("2026-04-05", "2026-04-15")]) == "2027-04-05 to 2027-04-15"
}

test "only the three years before count, whichever of them are recorded" {
  records = [
    ("2026-04-10", "2026-04-20"),
    ("2023-03-01", "2023-03-05"),
    ("2028-06-01", "2028-06-05"),
    ("2024-04-02", "2024-04-12"),
  ]

  expect guess(2027, records) == "2027-04-06 to 2027-04-16"
}

test "a mean is rounded to the earlier day, even where days' numbers are negative" {
  year = each(1960, 2027, 9999)
  (a, b, c) = (year - 3, year - 2, year - 1)
  expect guess(year, [
    ("{a}-04-01", "{a}-12-30"),
    ("{b}-04-02", "{b}-12-31"),
    ("{c}-04-02", "{c}-12-31"),
  ]) == "{year}-04-01 to {year}-12-30"
}

test "days are moved by month and day, and the mean is taken in the plan's year" {
  expect guess(2025, [("2024-02-29", "2024-02-29")]) == "2025-02-28 to 2025-02-28"
  expect guess(2028, [("2027-02-28", "2027-03-01")]) == "2028-02-28 to 2028-03-01"
  expect guess(2028, [("2026-02-28", "2026-03-10"), ("2027-03-01", "2027-03-10")])
    == "2028-02-29 to 2028-03-10"
}
