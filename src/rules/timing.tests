const flowering = Days { first: 10, last: 20 }

fn fresh(first: DayNumber, last: DayNumber) -> Pollen {
  Pollen { fresh: Days { first, last }, lots: [] }
}

fn lot(id: Int, first: DayNumber, last: DayNumber) -> Lot {
  Lot { id, usable: Days { first, last } }
}

fn supply(source: Source, first: DayNumber, last: DayNumber) -> Supply? {
  Supply { source, days: Days { first, last } }
}

test "one shared day of flowering is enough" {
  expect fresh(1, 10).supply_for(flowering) == supply(:fresh, 10, 10)
  expect fresh(20, 30).supply_for(flowering) == supply(:fresh, 20, 20)
  expect fresh(1, 9).supply_for(flowering) is none
  expect fresh(21, 30).supply_for(flowering) is none
}

test "a lot is no use before it's collected or after its last day" {
  expect Pollen { fresh: none, lots: [lot(1, 0, 9), lot(2, 21, 400)] }.supply_for(flowering) is none
  expect Pollen { fresh: none, lots: [lot(1, 0, 10)] }.supply_for(flowering)
    == supply(:stored(1), 10, 10)
}

test "fresh pollen comes first, and then the first lot with the most days" {
  lots = [lot(1, 0, 12), lot(2, 0, 15), lot(3, 15, 400)]
  expect Pollen { ..fresh(1, 10), lots }.supply_for(flowering) == supply(:fresh, 10, 10)
  expect Pollen { ..fresh(1, 9), lots }.supply_for(flowering) == supply(:stored(2), 10, 15)
}

fn kept(first: DayNumber, last: DayNumber, keep_days: KeepDays) -> Pollen {
  Pollen { ..fresh(first, last), keep_days }
}

fn to_collect(first: DayNumber, last: DayNumber) -> Source { :to_collect(Days { first, last }) }

test "pollen is collected late enough to last for all of a cross's days" {
  expect kept(1, 5, 4).supply_for(flowering) is none
  expect kept(1, 5, 5).supply_for(flowering) == supply(to_collect(5, 5), 10, 10)
  expect kept(1, 5, 17).supply_for(flowering) == supply(to_collect(3, 5), 10, 20)
  expect kept(1, 5, 365).supply_for(flowering) == supply(to_collect(1, 5), 10, 20)
  expect kept(21, 30, 365).supply_for(flowering) is none
}

test "one day of fresh or stored pollen comes before a collection" {
  expect kept(1, 10, 30).supply_for(flowering) == supply(:fresh, 10, 10)
  expect Pollen { ..kept(1, 9, 30), lots: [lot(1, 0, 10)] }.supply_for(flowering)
    == supply(:stored(1), 10, 10)
}

test "days that have passed are left out" {
  expect flowering.starting(5) == flowering
  expect flowering.starting(20) == Days { first: 20, last: 20 }
  expect flowering.starting(21) is none
}
