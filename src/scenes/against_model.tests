// Searches and plans against the plain model in src/rules/model.tests.
// A generated nursery is entered through the routes, among records that a search has to ignore.
import json
import keys
import sim
import server/scenarios { Reply, TestClient }
import /src/rules/model
import /src/rules/pairing { Goal, Offer }
import /src/rules/timing { Days }
import /src/rules/yields { History, Tally }
import ./support/records {
  add_tulip, pollinate, set_flowering, set_parent, set_status, store_pollen,
}
import ./support/searches { Query, flowering_json, plan_path, search_path }
import ./support/service { add_account, saved_rows, test_keys, with_server }

with scenarios, Keys, keys.KeyChecks = test_keys()

// The model's days all come before the scene's today, so pollen can have been collected on them.
fn date(number: Int, year: Int = 2027) -> Text { "{year}-02-{number + 10}" }

// A tulip as it was entered. `lot_ids` has the server's id for each of the model's.
data Entered {
  id: Int,
  traits: List<Text>,
  seed_fertility: Text,
  pollen_fertility: Text,
  lot_ids: Map<Int, Int>,
  flowering_json: Text = "null",  // as a plan should show it
}

fn some_fertility(is_able: Bool) -> Text {
  if not is_able { "sterile" } else if Sim.below(2) == 0 { "fertile" } else { "unknown" }
}

fn enter_lots(client: TestClient, id: Int, tulip: pairing.Tulip) -> Map<Int, Int> {
  if Sim.below(3) == 0 {
    lost = store_pollen(client, id, date(0), date(9)).int_at("id")
    status = if Sim.below(2) == 0 { "spoiled" } else { "used_up" }
    expect client.patch("/pollen/{lost}", json.object().put("status", status).finish()).status()
      == 200
  }

  var ids = Map<Int, Int>()
  for lot in tulip.lots {
    ids[lot.id] =
      store_pollen(client, id, date(lot.usable.first), date(lot.usable.last)).int_at("id")
  }

  // These corrections leave the table's rows in falling order of id.
  for _, lot in reverse tulip.lots {
    location = json.object().put("location", "Shelf {lot.id}").finish()
    expect client.patch("/pollen/{ids[lot.id]}", location).status() == 200
  }

  ids
}

fn enter_tulip(client: TestClient, tulip: pairing.Tulip) -> Entered {
  if Sim.below(4) == 0 { _ = client.delete("/tulips/{add_tulip(client, "Mistake")}") }
  id = add_tulip(client, "Unnamed")
  (seed_fertility, pollen_fertility) =
    (some_fertility(tulip.can_set_seed), some_fertility(tulip.can_pollinate))
  details = json.object()
    .put("name", "Tulip {id}")
    .put("traits", tulip.traits)
    .put("seed_fertility", seed_fertility)
    .put("pollen_fertility", pollen_fertility)
  expect client.patch("/tulips/{id}", details.finish()).status() == 200

  other_year = 2026 + 2 * Sim.below(2)
  expect set_flowering(client, id, date(0, other_year), date(9, other_year)).status() == 200
  if tulip.flowering is some(days) {
    expect set_flowering(client, id, date(days.first), date(days.last)).status() == 200
  }

  lot_ids = enter_lots(client, id, tulip)
  Entered { id, traits: tulip.traits, seed_fertility, pollen_fertility, lot_ids }
}

fn enter(client: TestClient, nursery: [pairing.Tulip], history: History) -> List<Entered> {
  entered = nursery.map(tulip => enter_tulip(client, tulip))
  for at, tulip in reverse nursery {
    first_role = Sim.below(2)
    for n, parent in tulip.parents {
      role = if n == first_role { "seed_parent_id" } else { "pollen_parent_id" }
      expect set_parent(client, entered[at].id, role, entered[parent].id).status() == 200
    }
  }

  for harvest in history.harvests {
    (a, b) = (entered[harvest.cross.seed_parent].id, entered[harvest.cross.pollen_parent].id)
    expect pollinate(client, a, b, harvest.tally.attempts, harvest.tally.seeds).status() == 201
    if Sim.below(4) == 0 { expect pollinate(client, a, b, 5).status() == 201 }  // not harvested yet
  }

  for cross in history.awaited {
    (a, b) = (entered[cross.seed_parent].id, entered[cross.pollen_parent].id)
    expect pollinate(client, a, b, 5).status() == 201
  }

  entered
}

fn parent_json(parent: Entered, fertility: Str, goal: Goal) -> Text {
  var shown = json.object()
    .put("id", parent.id)
    .put("name", "Tulip {parent.id}")
    .put("wanted_traits", parent.traits.filter(trait => goal.traits.has(trait)))
    .put("fertility", fertility)
  if goal.kind is :plan(_, _) {
    shown = shown.put("flowering", json.decode<json.RawJson>(parent.flowering_json))
  }

  shown.finish()
}

fn tally_json(tally: Tally) -> Text {
  Tally { attempts, seeds } = tally
  yield = if attempts == 0 {
    "null"
  } else {
    "{seeds / attempts}.{(seeds % attempts * 100 / attempts).zero_pad(2)}"
  }

  "\{\"attempts\":{attempts},\"seeds\":{seeds},\"seeds_per_attempt\":{yield}}"
}

fn expect_pair(found: Reply, path: Str, offer: Offer, entered: [Entered], goal: Goal) {
  (seed, pollen_parent) = (entered[offer.cross.seed_parent], entered[offer.cross.pollen_parent])
  source = match offer.supply.source {
    :fresh => json.object().put("source", "fresh")
    :stored(lot) => json.object()
      .put("source", "stored")
      .put("lot_id", pollen_parent.lot_ids[lot])
      .put("location", "Shelf {lot}")
    :to_collect(window) => json.object()
      .put("source", "to_collect")
      .put("collect_from", date(window.first))
      .put("collect_by", date(window.last))
  }

  expect found.json_at("{path}.seed_parent") == parent_json(seed, seed.seed_fertility, goal)
  expect found.json_at("{path}.pollen_parent")
    == parent_json(pollen_parent, pollen_parent.pollen_fertility, goal)
  expect found.json_at("{path}.pollen") == source.finish()
  expect found.text_at("{path}.first_day") == date(offer.supply.days.first)
  expect found.text_at("{path}.last_day") == date(offer.supply.days.last)
  expect found.json_at("{path}.this_cross") == tally_json(offer.tally)
  expect found.json_at("{path}.similar_crosses") == tally_json(offer.similar)
}

fn query_for(goal: Goal) -> Query {
  Query {
    traits: goal.traits,
    generations: goal.generations,
    from: date(goal.from),
    limit: goal.limit,
  }
}

fn expect_findings(found: Reply, expected: pairing.Findings, entered: [Entered], goal: Goal) {
  expect found.int_at("pairs.size") == expected.best.size
  for at, offer in expected.best { expect_pair(found, "pairs.{at}", offer, entered, goal) }
  expect found.text_at("from") == date(goal.from)
  expect found.int_at("available_tulips") == expected.available_tulips
  for (name, count) in [
    ("cannot_be_crossed", expected.outcomes.cannot_be_crossed),
    ("too_related", expected.outcomes.too_related),
    ("suitable", expected.outcomes.suitable),
  ] {
    expect found.int_at("pairs_covering_goal.{name}") == count
  }
}

fn missing_traits_json(nursery: [pairing.Tulip], goal: Goal) -> Text {
  json.encode(goal.traits.filter(trait => nursery.all(tulip => not tulip.traits.has(trait))))
}

// Calls `compare` with the model's nursery three times: as it was entered, with some tulips lost or
// discarded, and once they've all been set back to growing.
fn as_statuses_change(
  client: TestClient,
  nursery: [pairing.Tulip],
  entered: [Entered],
  compare: fn([pairing.Tulip], [Entered]),
) {
  compare(nursery, entered)

  before = saved_rows().sorted()
  var marked = copy nursery, shown = copy entered
  for at, tulip in nursery {
    if Sim.below(2) == 0 { continue }
    is_lost = Sim.below(2) == 0
    set_status(client, entered[at].id, if is_lost { :lost } else { :discarded })
    marked[at] = if is_lost { model.lost(tulip) } else { model.discarded(tulip) }
    shown[at].flowering_json = "null"
  }

  compare(marked, shown)

  for tulip in entered { set_status(client, tulip.id, :growing) }
  expect saved_rows().sorted() == before
  compare(nursery, entered)
}

test "the server's searches agree with the plain model" (limit: pairing.Limit) {
  set_time_limit(5m)
  with_server(() => {
    bea = add_account("bea", :breeder)
    (nursery, history) = model.some_nursery()
    entered = enter(bea, nursery, history)
    as_statuses_change(bea, nursery, entered, (marked, shown) => {
      for from in 0..8 {
        traits = model.some_traits()
        if traits.is_empty() { continue }  // The route refuses an empty goal.
        goal = Goal { traits, generations: Sim.below(4), from, limit }
        found = bea.get(search_path(query_for(goal)))
        expect found.json_at("traits_no_tulip_has") == missing_traits_json(marked, goal)
        expect_findings(found, model.find_pairs(marked, history, goal), shown, goal)
      }
    })
  })
}

// Gives a tulip new records for some of the last four years, and returns what they lead us to
// expect.
fn enter_earlier_years(client: TestClient, id: Int) -> Days? {
  var counted = List<Days>(), flowered_last_year = false
  for year in 2023..2027 {
    _ = client.delete("/tulips/{id}/flowering/{year}")
    if Sim.below(4) == 0 { continue }
    days = model.some_days()
    expect set_flowering(client, id, date(days.first, year), date(days.last, year)).status() == 200
    if year > 2023 { counted.push(days) }
    flowered_last_year = year == 2026
  }

  if not flowered_last_year { return none }
  Days {
    first: counted.sum(days => days.first) / counted.size,
    last: counted.sum(days => days.last) / counted.size,
  }
}

// Tries each tulip on each day, and doesn't look at the pairs' own days to collect on.
fn collections_json(
  offers: [Offer],
  nursery: [pairing.Tulip],
  entered: [Entered],
  from: Int,
  keep_days: Int,
) -> Text {
  var items = List<(Int, Int, Text)>()
  for at, donor in entered {
    served = offers.filter(
      offer => offer.cross.pollen_parent == at and offer.supply.source is :to_collect(_)
    )
    if served.is_empty() { continue }
    in_flower = nursery[at].flowering else panic("pollen is collected from a flower")
    days = List.filled_by(10, n => from + n).filter(collected => {
      in_flower.first <= collected <= in_flower.last
        and served.all(
          offer => collected <= offer.supply.days.first
            and offer.supply.days.last <= collected + keep_days
        )
    })

    item = json.object()
      .put("tulip_id", donor.id)
      .put("name", "Tulip {donor.id}")
      .put("collect_from", date(days[0]))
      .put("collect_by", date(days[days.size - 1]))
      .put("seed_parent_ids", served.map(offer => entered[offer.cross.seed_parent].id).sorted())
    items.push((days[days.size - 1], donor.id, item.finish()))
  }

  "[{items.sorted().map(item => copy item.2).join(",")}]"
}

test "the server's plans agree with the plain model" (limit: pairing.Limit) {
  set_time_limit(5m)
  with_server(() => {
    bea = add_account("bea", :breeder)
    var (nursery, history) = model.some_nursery()
    var entered = enter(bea, nursery, history)
    for at, edit tulip in nursery {
      id = entered[at].id
      guess = enter_earlier_years(bea, id)
      is_expected = tulip.flowering is none or Sim.below(2) == 0
      if is_expected {
        _ = bea.delete("/tulips/{id}/flowering/2027")
        tulip.flowering = guess
      }

      days = tulip.flowering else continue
      entered[at].flowering_json = flowering_json(date(days.first), date(days.last), is_expected)
    }

    as_statuses_change(bea, nursery, entered, (marked, shown) => {
      for from in 0..8 {
        (traits, keep_days, new_only) = (model.some_traits(), Sim.below(9), Sim.below(2) == 1)
        if traits.is_empty() { continue }
        goal = Goal {
          traits,
          generations: Sim.below(4),
          from,
          limit,
          kind: :plan(keep_days, new_only),
        }

        found = bea.get("{plan_path(query_for(goal), keep_days)}&new_only={new_only}")
        expected = model.find_pairs(marked, history, goal)
        expect found.json_at("traits_no_tulip_has") == missing_traits_json(marked, goal)
        expect_findings(found, expected, shown, goal)
        expect found.int_at("pairs_covering_goal.already_made") == expected.outcomes.already_made
        expect found.json_at("collections")
          == collections_json(expected.best, marked, shown, from, keep_days)
      }
    })
  })
}
