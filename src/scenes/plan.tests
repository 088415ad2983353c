// `GET /plan`.
import keys
import server/scenarios { Reply, TestClient, anonymous }
import ./support/records { pollinate, set_flowering, set_parent, store_pollen }
import ./support/searches {
  Query, breeder_with, early_april, early_may, flowering_json, last_spring, late_april, mid_april,
  offered, one_fresh_cross, outcomes, plan_path, search_path,
}
import ./support/service {
  add_account, admin, get_statuses, refused_for, saved_rows, test_keys, with_server,
}

with scenarios, Keys, keys.KeyChecks = test_keys()

test "a plan collects an early tulip's pollen for a late one, and a search doesn't" {
  with_server(() => {
    bea = breeder_with([("2027-04-02", "2027-04-14"), ("2027-05-01", "2027-05-12")])
    expect offered(bea.get(plan_path())) == ["2 x 1 05-01..05-12 to_collect 04-12..04-14"]
    expect outcomes(bea.get(search_path())) == ["cannot_be_crossed 1"]
  })
}

test "a plan is still a plan if pollen doesn't keep, and adds just its own fields to a search's" {
  with_server(() => {
    bea = breeder_with([early_april, mid_april])
    found = bea.get(plan_path(keep_days: 0))
    expect offered(found) == one_fresh_cross and found.json_at("collections") == "[]"
    expect found.int_at("pairs_covering_goal.already_made") == 0
    for parent in ["seed_parent", "pollen_parent"] {
      expect found.json_at("pairs.0.{parent}.flowering.expected") == "true"
    }

    var rest = copy bea.get(plan_path(last_spring, keep_days: 0)).body
    for field in [
      `,"flowering":` + flowering_json(early_april.0, early_april.1, is_expected: false),
      `,"flowering":` + flowering_json(mid_april.0, mid_april.1, is_expected: false),
      `,"collections":[]`,
      `,"already_made":0`,
    ] {
      expect rest.count(field) == 1
      rest = rest.replace(field, "")
    }

    expect rest == bea.get(search_path(last_spring)).body
  })
}

fn breeder_with_four_earlier_years() -> TestClient {
  bea = breeder_with([("2023-03-01", "2023-03-05"), ("2027-04-12", "2027-04-22")])
  _ = set_flowering(bea, 1, "2024-04-02", "2024-04-12")
  _ = set_flowering(bea, 1, "2025-04-05", "2025-04-15")
  _ = set_flowering(bea, 1, "2026-04-10", "2026-04-20")
  bea
}

fn has_one_tulip_and_no_pair(found: Reply) -> Bool {
  found.int_at("available_tulips") == 1 and found.json_at("pairs") == "[]"
}

test "a plan expects a flowering from earlier years, says so, and saves nothing" {
  with_server(() => {
    bea = breeder_with_four_earlier_years()
    before = saved_rows()
    found = bea.get(plan_path())
    expect offered(found) == ["1 x 2 04-12..04-15 fresh"] and found.json_at("collections") == "[]"
    expect found.json_at("pairs.0.seed_parent.flowering")
      == `{"first_day":"2027-04-05","last_day":"2027-04-15","expected":true}`
    expect found.json_at("pairs.0.pollen_parent.flowering")
      == flowering_json("2027-04-12", "2027-04-22", is_expected: false)

    expect saved_rows() == before and bea.get("/tulips/1/flowering").int_at("items.size") == 4
    expect bea.get(search_path()).body
      == [
        `{"from":"2027-01-07","pairs":[],"traits_no_tulip_has":[],"available_tulips":1,`,
        `"pairs_covering_goal":{"cannot_be_crossed":0,"too_related":0,"suitable":0}}`,
      ].join("")
  })
}

test "a recorded flowering stands even once it's over, and none is expected after a year without" {
  with_server(() => {
    bea = breeder_with_four_earlier_years()
    _ = set_flowering(bea, 1, "2027-04-01", "2027-04-08")
    expect has_one_tulip_and_no_pair(bea.get(plan_path(Query { from: "2027-04-10" })))

    for year in [2027, 2026] {
      expect bea.delete("/tulips/1/flowering/{year}").status() == 204
    }

    expect has_one_tulip_and_no_pair(bea.get(plan_path()))
  })
}

test "the days to collect on depend on how long pollen keeps, and on the first day" {
  with_server(() => {
    bea = breeder_with([early_april, early_may])
    for keep_days in [0, 16] {
      found = bea.get(plan_path(keep_days: keep_days))
      expect offered(found) == [] and outcomes(found) == ["cannot_be_crossed 1"]
    }

    expect offered(bea.get(plan_path(keep_days: 17)))
      == ["2 x 1 05-01..05-01 to_collect 04-14..04-14"]
    expect offered(bea.get(plan_path(keep_days: 30)))
      == ["2 x 1 05-01..05-12 to_collect 04-12..04-14"]
    expect bea.get(plan_path(keep_days: 30)).json_at("pairs.0.pollen")
      == `{"source":"to_collect","collect_from":"2027-04-12","collect_by":"2027-04-14"}`
    expect offered(bea.get(plan_path(keep_days: 365)))
      == ["2 x 1 05-01..05-12 to_collect 04-02..04-14"]

    begun = bea.get(plan_path(Query { from: "2027-04-10" }, keep_days: 365))
    expect offered(begun) == ["2 x 1 05-01..05-12 to_collect 04-10..04-14"]
    expect begun.text_at("pairs.0.pollen_parent.flowering.first_day") == "2027-04-02"
    expect has_one_tulip_and_no_pair(
      bea.get(plan_path(Query { from: "2027-04-15" }, keep_days: 365))
    )

    _ = bea.patch("/tulips/1", `{"pollen_fertility":"sterile"}`)
    sterile = bea.get(plan_path())
    expect offered(sterile) == [] and outcomes(sterile) == ["cannot_be_crossed 1"]
  })
}

test "a plan uses a stored lot before it collects, even from a tulip that won't flower" {
  with_server(() => {
    bea = breeder_with([early_april, early_may])
    lot = store_pollen(bea, 1, "2026-04-08", "2027-05-02").int_at("id")
    stored = bea.get(plan_path())
    expect offered(stored) == ["2 x 1 05-01..05-02 stored"]
    expect stored.int_at("pairs.0.pollen.lot_id") == lot and stored.json_at("collections") == "[]"

    _ = bea.patch("/pollen/{lot}", `{"status":"spoiled"}`)
    expect offered(bea.get(plan_path())) == ["2 x 1 05-01..05-12 to_collect 04-12..04-14"]

    _ = bea.patch("/pollen/{lot}", `{"status":"stored"}`)
    _ = bea.delete("/tulips/1/flowering/2026")
    gone = bea.get(plan_path())
    expect offered(gone) == ["2 x 1 05-01..05-02 stored"]
    expect gone.json_at("pairs.0.pollen_parent.flowering") == "null"

    _ = set_flowering(bea, 1, "2027-04-01", "2027-04-08")
    expect bea.get(plan_path(Query { from: "2027-04-20" }))
        .json_at("pairs.0.pollen_parent.flowering")
      == flowering_json("2027-04-01", "2027-04-08", is_expected: false)
  })
}

test "29 February is expected on the 28th in a year without one" {
  with_server(() => {
    bea = breeder_with([("2024-02-29", "2024-03-10"), ("2025-02-20", "2025-02-28")])
    found = bea.get(plan_path(Query { from: "2025-01-01" }))
    expect offered(found) == ["1 x 2 02-28..02-28 fresh"]
    expect found.json_at("pairs.0.seed_parent.flowering")
      == flowering_json("2025-02-28", "2025-03-10", is_expected: true)
  })
}

test "a plan works at both ends of the calendar" {
  with_server(() => {
    (before, year) = each(("0001", "0002"), ("9998", "9999"))
    bea = breeder_with([("{before}-01-01", "{before}-12-30"), ("{before}-12-31", "{before}-12-31")])
    expect offered(bea.get(plan_path(Query { from: "{year}-01-01" }, keep_days: 365)))
      == ["2 x 1 12-31..12-31 to_collect 01-01..12-30"]
  })
}

// Tulips 2 and 3 flower after tulip 1, and tulip 4 overlaps it. Tulip 5 is its seedling.
fn breeder_with_late_and_related_partners() -> TestClient {
  bea = breeder_with([early_april, early_may, late_april, mid_april, late_april])
  expect set_parent(bea, 5, "seed_parent_id", 1).status() == 200
  bea
}

fn queen_is_collected_for(seed_parent_ids: Str) -> Text {
  `[{"tulip_id":1,"name":"Queen of Night","collect_from":"2027-04-12","collect_by":"2027-04-14",`
    + "\"seed_parent_ids\":{seed_parent_ids}}]"
}

test "the work list has the days that serve all of a tulip's listed crosses" {
  with_server(() => {
    bea = breeder_with_late_and_related_partners()
    found = bea.get(plan_path())
    expect offered(found) == [
      "1 x 4 04-10..04-14 fresh",
      "2 x 1 05-01..05-12 to_collect 04-12..04-14",
      "3 x 1 04-20..04-28 to_collect 04-02..04-14",
    ]
    expect outcomes(found) == ["too_related 1", "suitable 3"]
    expect found.json_at("collections") == queen_is_collected_for("[2,3]")

    shorter = bea.get(plan_path(Query { limit: 1 }))
    expect shorter.json_at("collections") == "[]" and outcomes(shorter) == outcomes(found)
  })
}

test "the work list is in order of last day and then id, however the pairs rank" {
  with_server(() => {
    bea = breeder_with([
      ("2026-05-01", "2026-05-02"),
      ("2026-04-05", "2026-04-20"),
      ("2026-04-04", "2026-04-20"),
      ("2026-04-10", "2026-04-18"),
    ])

    _ = pollinate(bea, 1, 3, 1, 50)
    _ = pollinate(bea, 1, 2, 1, 40)
    found = bea.get(plan_path())
    expect [0, 1, 2].map(at => found.int_at("pairs.{at}.pollen_parent.id")) == [3, 2, 4]
    expect [0, 1, 2].map(at => found.int_at("collections.{at}.tulip_id")) == [4, 2, 3]
  })
}

test "new_only leaves out the crosses that were made, harvested or not, but not their reverses" {
  with_server(() => {
    bea = breeder_with_late_and_related_partners()
    _ = (pollinate(bea, 3, 1, 2, 100), pollinate(bea, 4, 1, 1), pollinate(bea, 5, 1, 1))
    for given in ["", "&new_only=false"] {
      found = bea.get(plan_path() + given)
      expect offered(found) == [
        "3 x 1 04-20..04-28 to_collect 04-02..04-14",
        "4 x 1 04-10..04-14 fresh",
        "2 x 1 05-01..05-12 to_collect 04-12..04-14",
      ]
      expect found.json_at("pairs_covering_goal")
        == `{"cannot_be_crossed":0,"too_related":1,"already_made":0,"suitable":3}`
      expect found.json_at("collections") == queen_is_collected_for("[2,3]")
    }

    new = bea.get("{plan_path()}&new_only=true")
    expect offered(new)
      == ["2 x 1 05-01..05-12 to_collect 04-12..04-14", "1 x 4 04-10..04-14 fresh"]
    expect new.json_at("pairs.0.similar_crosses")
      == `{"attempts":2,"seeds":100,"seeds_per_attempt":50.00}`
    expect outcomes(new) == ["too_related 1", "already_made 1", "suitable 2"]
    expect new.json_at("collections") == queen_is_collected_for("[2]")
  })
}

test "a pollination that awaits its harvest makes its cross no longer new, but isn't a failure" {
  with_server(() => {
    bea = breeder_with([early_april, mid_april])
    new_only = "{plan_path(keep_days: 0)}&new_only=true"
    for id in [1, 2] {
      expect pollinate(bea, id, 3 - id, 3, made_on: "2026-04-12").int_at("id") == id
    }

    both_made = bea.get(new_only)
    expect offered(both_made) == [] and outcomes(both_made) == ["already_made 1"]

    _ = bea.patch("/pollinations/1", `{"seeds":0}`)
    expect offered(bea.get(plan_path(keep_days: 0))) == ["2 x 1 04-10..04-14 fresh"]

    _ = bea.patch("/pollinations/1", `{"seeds":null}`)
    awaited = bea.get(plan_path(keep_days: 0))
    expect offered(awaited) == one_fresh_cross
      and awaited.int_at("pairs.0.this_cross.attempts") == 0

    _ = bea.delete("/pollinations/2")
    expect offered(bea.get(new_only)) == ["2 x 1 04-10..04-14 fresh"]
  })
}

test "new_only is true or false, and a search offers a cross that was made" {
  with_server(() => {
    bea = breeder_with([("2027-04-02", "2027-04-14"), ("2027-04-02", "2027-04-14")])
    for given in ["maybe", "1", "0", "on", "yes", "TRUE", ""] {
      expect refused_for(bea.get("{plan_path()}&new_only={given}")) == "new_only"
    }

    _ = pollinate(bea, 1, 2, 2, 100)
    searched = bea.get(search_path(Query { traits: ["purple"], from: none }))
    expect offered(searched) == ["1 x 2 04-02..04-14 fresh"]
  })
}

test "a plan needs a breeder, and to be told how long pollen keeps" {
  with_server(() => {
    bea = add_account("bea", :breeder)
    clients = [bea, admin(), add_account("ann"), anonymous()]
    expect get_statuses(clients, plan_path()) == [200, 200, 403, 401]
    for given in ["", "&keep_days=", "&keep_days=-1", "&keep_days=366", "&keep_days=soon"] {
      expect refused_for(bea.get(plan_path(keep_days: none) + given)) == "keep_days"
    }

    expect refused_for(bea.get("/plan?trait=purple&keep_days=30")) == "generations"
  })
}
