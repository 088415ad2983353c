// These tests run the real server beside an empty database, on a simulated network and a clock that
// starts on 2027-03-01.
import json
import sim
import sql
import tasks
import server/db { Schema }
import server/scenarios { Reply, TestClient, anonymous, day, kill, start, wait }
import server/test_db
import ./database
import ./rules/model
import ./rules/pairing { Goal, Plan }
import ./rules/timing { Days }
import ./rules/yields { Harvest, Tally }
import ./tulips
import ./scenes/support/records {
  add_tulip, cross_counts, pollinate, registered, set_flowering, set_parent, set_status,
  store_pollen,
}
import ./scenes/support/searches {
  Query, add_april_tulip, breeder_with, early_april, early_may, early_purple, flowering_json,
  last_spring, late_april, mid_april, offered, outcomes, plan_path, search_path, strong,
  three_traits, todays_search,
}
import ./scenes/support/service {
  add_account, admin, get_statuses, migrations_before, refused_for, saved_rows, test_keys,
  with_server,
}

with scenarios, Keys, KeyChecks = test_keys()

test "/healthz doesn't look at the database" {
  with_server(() => {
    scenarios.set_peer("sql", :down)
    expect admin().get("/tulips").status() == 503
    expect anonymous().get("/healthz").status() == 200
  })
}

test "the server won't start with an admin's token that could be guessed"
    with Keys, KeyChecks = test_keys("only 15 letters") {
  test_db.run(main, database.Migrations.steps, autostart: false, () => {
    var server = scenarios.start_command("")
    expect server.wait_for_exit(10s) == 2
  })
}

// ## The search

test "pairs are ranked by their harvests, and say who supplies the pollen" {
  with_server(() => {
    bea = add_account("bea", :breeder)
    a = add_april_tulip(bea, "A", early_purple + `,"pollen_fertility":"fertile"`)
    b = add_april_tulip(bea, "B", strong)
    c = add_april_tulip(bea, "C", strong, 15, 25)
    _ = add_april_tulip(bea, "D", `,"traits":["early"]`)
    for (seed_parent, pollen_parent, seeds) in [(a, b, 40), (b, a, 10), (c, a, 90), (c, a, 30)] {
      _ = pollinate(bea, seed_parent, pollen_parent, 2, seeds)
    }

    _ = pollinate(bea, c, a, 50)  // It awaits its harvest, so it isn't a failure.
    expect offered(bea.get(todays_search))
      == ["{c} x {a} 04-15..04-20 fresh", "{a} x {b} 04-10..04-20 fresh"]
    expect offered(bea.get(search_path(Query { ..three_traits, limit: 1 })))
      == ["{c} x {a} 04-15..04-20 fresh"]
    expect bea.get(todays_search).json_at("pairs.0")
      == [
        `{"seed_parent":{"id":3,"name":"C","wanted_traits":["strong stem"],"fertility":"unknown"},`,
        `"pollen_parent":{"id":1,"name":"A","wanted_traits":["early","purple"],"fertility":"fertile"},`,
        `"pollen":{"source":"fresh"},"first_day":"2027-04-15","last_day":"2027-04-20",`,
        `"this_cross":{"attempts":4,"seeds":120,"seeds_per_attempt":30.00},`,
        `"similar_crosses":{"attempts":2,"seeds":10,"seeds_per_attempt":5.00}}`,
      ].join("")

    _ = bea.patch("/tulips/{c}", `{"seed_fertility":"sterile"}`)
    expect offered(bea.get(todays_search))
      == ["{a} x {b} 04-10..04-20 fresh", "{a} x {c} 04-15..04-20 fresh"]
    _ = bea.patch("/tulips/{c}", `{"pollen_fertility":"sterile"}`)
    expect offered(bea.get(todays_search)) == ["{a} x {b} 04-10..04-20 fresh"]
  })
}

test "one more failed attempt doesn't make a direction the better one" {
  with_server(() => {
    bea = add_account("bea", :breeder)
    (a, b) = (add_april_tulip(bea, "A", early_purple), add_april_tulip(bea, "B", strong))
    _ = (pollinate(bea, a, b, 13, 1), pollinate(bea, b, a, 13, 1))
    expect offered(bea.get(todays_search)) == ["{a} x {b} 04-10..04-20 fresh"]
    _ = pollinate(bea, b, a, 1, 0)  // Both are still shown as 0.07 seeds per attempt.
    expect offered(bea.get(todays_search)) == ["{a} x {b} 04-10..04-20 fresh"]
  })
}

test "stored pollen is offered only while it's usable" {
  with_server(() => {
    bea = add_account("bea", :breeder)
    (gone, b) = (add_tulip(bea, "A", early_purple), add_april_tulip(bea, "B", strong))
    _ = set_flowering(bea, gone, "2026-04-10", "2026-04-20")
    lot = store_pollen(bea, gone, "2026-04-12", "2027-04-09").int_at("id")
    expect offered(bea.get(todays_search)) == []
    expect bea.get(todays_search).int_at("pairs_covering_goal.cannot_be_crossed") == 1

    _ = bea.patch("/pollen/{lot}", `{"usable_until":"2027-04-12"}`)
    found = bea.get(search_path(Query { ..three_traits, from: "2027-04-12" }))
    expect offered(bea.get(todays_search)) == ["{b} x {gone} 04-10..04-12 stored"]
    expect found.json_at("pairs.0.pollen")
      == `{"source":"stored","lot_id":1,"location":"Freezer 2"}`
    expect found.text_at("pairs.0.first_day") == "2027-04-12"
    expect found.text_at("pairs.0.last_day") == "2027-04-12"
    expect offered(bea.get(search_path(Query { ..three_traits, from: "2027-04-13" }))) == []

    for status in ["spoiled", "used_up"] {
      _ = bea.patch("/pollen/{lot}", json.object().text("status", status).finish())
      expect offered(bea.get(todays_search)) == []
    }
  })
}

test "stored pollen isn't offered for days before it was collected" {
  with_server(() => {
    bea = add_account("bea", :breeder)
    (a, b) = (add_tulip(bea, "A", early_purple), add_tulip(bea, "B", strong))
    last_springs_search = search_path(Query { ..three_traits, from: "2026-03-01" })
    _ = set_flowering(bea, b, "2026-04-10", "2026-04-20")
    lot = store_pollen(bea, a, "2026-04-21", "2027-04-30").int_at("id")
    expect offered(bea.get(last_springs_search)) == []

    _ = bea.patch("/pollen/{lot}", `{"collected_on":"2026-04-20"}`)
    expect offered(bea.get(last_springs_search)) == ["{b} x {a} 04-20..04-20 stored"]
    expect bea.get(last_springs_search).text_at("pairs.0.first_day") == "2026-04-20"
  })
}

test "of two lots that give as many days, the one that was recorded first is named" {
  with_server(() => {
    bea = add_account("bea", :breeder)
    (a, _) = (add_tulip(bea, "A", early_purple), add_april_tulip(bea, "B", strong))
    _ = store_pollen(bea, a, "2026-04-11", "2027-04-19")  // one day short
    first = store_pollen(bea, a, "2026-04-13", "2027-04-25").int_at("id")
    _ = store_pollen(bea, a, "2026-04-12", "2027-04-20")
    _ = store_pollen(bea, a, "2026-04-14", "2027-04-30")

    // A correction also moves the row to the end of its table.
    _ = bea.patch("/pollen/{first}", `{"location":"Freezer 1"}`)
    expect bea.get(todays_search).json_at("pairs.0.pollen")
      == `{"source":"stored","lot_id":2,"location":"Freezer 1"}`
  })
}

test "half siblings are excluded, whichever of their parents they share" {
  with_server(() => {
    bea = add_account("bea", :breeder)
    (a, b) = (add_april_tulip(bea, "A", early_purple), add_april_tulip(bea, "B", strong))
    common = add_tulip(bea, "Common")
    roles = ["seed_parent_id", "pollen_parent_id"]
    for child in [a, b] {
      for role in roles {
        _ = set_parent(bea, child, role, add_tulip(bea, "{role} of {child}"))
      }
    }

    one_generation = search_path(Query { ..three_traits, generations: 1 })
    expect offered(bea.get(one_generation)) == ["{a} x {b} 04-10..04-20 fresh"]
    for child in [a, b] { _ = set_parent(bea, child, each(roles), common) }
    expect offered(bea.get(one_generation)) == []
    expect offered(bea.get(search_path(Query { ..three_traits, generations: 0 })))
      == ["{a} x {b} 04-10..04-20 fresh"]
  })
}

test "cousins are excluded at two generations, through ancestors that no longer flower" {
  with_server(() => {
    bea = add_account("bea", :breeder)
    _ = bea.delete("/tulips/{add_tulip(bea, "Mistake")}")  // so that the ids have a gap
    (a, b) = (add_april_tulip(bea, "A", early_purple), add_april_tulip(bea, "B", strong))
    founder = add_tulip(bea, "Founder")
    for (cousin, field) in [(a, "seed_parent_id"), (b, "pollen_parent_id")] {
      parent = add_tulip(bea, "Parent of {cousin}", ",\"{field}\":{founder}")
      _ = set_parent(bea, cousin, field, parent)
    }

    expect offered(bea.get(todays_search)) == []
    expect bea.get(todays_search).int_at("pairs_covering_goal.too_related") == 1
    expect offered(bea.get(search_path(Query { ..three_traits, generations: 1 })))
      == ["{a} x {b} 04-10..04-20 fresh"]
  })
}

test "a search starts from today, and outlasts a kill" {
  with_server(() => {
    bea = add_account("bea", :breeder)
    _ = (add_april_tulip(bea, "A", early_purple), add_april_tulip(bea, "B", strong))
    kill()
    wait(day * 50)
    start([])
    expect bea.get(todays_search).text_at("pairs.0.first_day") == "2027-04-20"
    expect offered(bea.get(search_path(Query { ..three_traits, from: "2027-04-21" }))) == []
    expect offered(bea.get(search_path(Query { ..three_traits, from: "2028-01-01" }))) == []
  })
}

test "a search needs a breeder and a whole goal, and points out a trait that nobody has" {
  with_server(() => {
    bea = add_account("bea", :breeder)
    expect add_account("ann").get(todays_search).status() == 403
      and anonymous().get(todays_search).status() == 401
    for query in [
      "trait=early", "generations=2", "trait=&generations=2", "trait=a&generations=-1",
    ] {
      expect bea.get("/pairs?{query}").status() == 400
    }

    _ = add_tulip(bea, "A", early_purple)
    expect bea.get(todays_search).json_at("traits_no_tulip_has") == `["strong stem"]`
  })
}

// ## The plan

test "a plan collects an early tulip's pollen for a late one, and a search doesn't" {
  with_server(() => {
    bea = breeder_with([("2027-04-02", "2027-04-14"), ("2027-05-01", "2027-05-12")])
    expect offered(bea.get(plan_path())) == ["2 x 1 05-01..05-12 to_collect 04-12..04-14"]
    expect outcomes(bea.get(search_path())) == ["cannot_be_crossed 1"]
  })
}

fn breeder_with_four_earlier_years() -> TestClient {
  bea = breeder_with([("2023-03-01", "2023-03-05"), ("2027-04-12", "2027-04-22")])
  _ = set_flowering(bea, 1, "2024-04-02", "2024-04-12")
  _ = set_flowering(bea, 1, "2025-04-05", "2025-04-15")
  _ = set_flowering(bea, 1, "2026-04-10", "2026-04-20")
  bea
}

fn has_one_tulip_and_no_pair(found: Reply) -> Bool {
  found.int_at("available_tulips") == 1 and found.json_at("pairs") == "[]"
}

test "a plan expects a flowering from earlier years, says so, and saves nothing" {
  with_server(() => {
    bea = breeder_with_four_earlier_years()
    before = saved_rows()
    found = bea.get(plan_path())
    expect offered(found) == ["1 x 2 04-12..04-15 fresh"] and found.json_at("collections") == "[]"
    expect found.json_at("pairs.0.seed_parent.flowering")
      == `{"first_day":"2027-04-05","last_day":"2027-04-15","expected":true}`
    expect found.json_at("pairs.0.pollen_parent.flowering")
      == flowering_json("2027-04-12", "2027-04-22", is_expected: false)

    expect saved_rows() == before and bea.get("/tulips/1/flowering").int_at("items.size") == 4
    expect bea.get(search_path()).body
      == [
        `{"from":"2027-01-07","pairs":[],"traits_no_tulip_has":[],"available_tulips":1,`,
        `"pairs_covering_goal":{"cannot_be_crossed":0,"too_related":0,"suitable":0}}`,
      ].join("")
  })
}

test "a recorded flowering stands even once it's over, and none is expected after a year without" {
  with_server(() => {
    bea = breeder_with_four_earlier_years()
    _ = set_flowering(bea, 1, "2027-04-01", "2027-04-08")
    expect has_one_tulip_and_no_pair(bea.get(plan_path(Query { from: "2027-04-10" })))

    for year in [2027, 2026] {
      expect bea.delete("/tulips/1/flowering/{year}").status() == 204
    }

    expect has_one_tulip_and_no_pair(bea.get(plan_path()))
  })
}

test "the days to collect on depend on how long pollen keeps, and on the first day" {
  with_server(() => {
    bea = breeder_with([early_april, early_may])
    for keep_days in [0, 16] {
      found = bea.get(plan_path(keep_days: keep_days))
      expect offered(found) == [] and outcomes(found) == ["cannot_be_crossed 1"]
    }

    expect offered(bea.get(plan_path(keep_days: 17)))
      == ["2 x 1 05-01..05-01 to_collect 04-14..04-14"]
    expect offered(bea.get(plan_path(keep_days: 30)))
      == ["2 x 1 05-01..05-12 to_collect 04-12..04-14"]
    expect bea.get(plan_path(keep_days: 30)).json_at("pairs.0.pollen")
      == `{"source":"to_collect","collect_from":"2027-04-12","collect_by":"2027-04-14"}`
    expect offered(bea.get(plan_path(keep_days: 365)))
      == ["2 x 1 05-01..05-12 to_collect 04-02..04-14"]

    begun = bea.get(plan_path(Query { from: "2027-04-10" }, keep_days: 365))
    expect offered(begun) == ["2 x 1 05-01..05-12 to_collect 04-10..04-14"]
    expect begun.text_at("pairs.0.pollen_parent.flowering.first_day") == "2027-04-02"
    expect has_one_tulip_and_no_pair(
      bea.get(plan_path(Query { from: "2027-04-15" }, keep_days: 365))
    )

    _ = bea.patch("/tulips/1", `{"pollen_fertility":"sterile"}`)
    sterile = bea.get(plan_path())
    expect offered(sterile) == [] and outcomes(sterile) == ["cannot_be_crossed 1"]
  })
}

test "a plan uses a stored lot before it collects, even from a tulip that won't flower" {
  with_server(() => {
    bea = breeder_with([early_april, early_may])
    lot = store_pollen(bea, 1, "2026-04-08", "2027-05-02").int_at("id")
    stored = bea.get(plan_path())
    expect offered(stored) == ["2 x 1 05-01..05-02 stored"]
    expect stored.int_at("pairs.0.pollen.lot_id") == lot and stored.json_at("collections") == "[]"

    _ = bea.patch("/pollen/{lot}", `{"status":"spoiled"}`)
    expect offered(bea.get(plan_path())) == ["2 x 1 05-01..05-12 to_collect 04-12..04-14"]

    _ = bea.patch("/pollen/{lot}", `{"status":"stored"}`)
    _ = bea.delete("/tulips/1/flowering/2026")
    gone = bea.get(plan_path())
    expect offered(gone) == ["2 x 1 05-01..05-02 stored"]
    expect gone.json_at("pairs.0.pollen_parent.flowering") == "null"

    _ = set_flowering(bea, 1, "2027-04-01", "2027-04-08")
    expect bea.get(plan_path(Query { from: "2027-04-20" }))
        .json_at("pairs.0.pollen_parent.flowering")
      == flowering_json("2027-04-01", "2027-04-08", is_expected: false)
  })
}

test "29 February is expected on the 28th in a year without one" {
  with_server(() => {
    bea = breeder_with([("2024-02-29", "2024-03-10"), ("2025-02-20", "2025-02-28")])
    found = bea.get(plan_path(Query { from: "2025-01-01" }))
    expect offered(found) == ["1 x 2 02-28..02-28 fresh"]
    expect found.json_at("pairs.0.seed_parent.flowering")
      == flowering_json("2025-02-28", "2025-03-10", is_expected: true)
  })
}

test "a plan works at both ends of the calendar" {
  with_server(() => {
    (before, year) = each(("0001", "0002"), ("9998", "9999"))
    bea = breeder_with([("{before}-01-01", "{before}-12-30"), ("{before}-12-31", "{before}-12-31")])
    expect offered(bea.get(plan_path(Query { from: "{year}-01-01" }, keep_days: 365)))
      == ["2 x 1 12-31..12-31 to_collect 01-01..12-30"]
  })
}

// Tulips 2 and 3 flower after tulip 1, and tulip 4 overlaps it. Tulip 5 is its seedling.
fn breeder_with_late_and_related_partners() -> TestClient {
  bea = breeder_with([early_april, early_may, late_april, mid_april, late_april])
  expect set_parent(bea, 5, "seed_parent_id", 1).status() == 200
  bea
}

fn queen_is_collected_for(seed_parent_ids: Str) -> Text {
  `[{"tulip_id":1,"name":"Queen of Night","collect_from":"2027-04-12","collect_by":"2027-04-14",`
    + "\"seed_parent_ids\":{seed_parent_ids}}]"
}

test "the work list has the days that serve all of a tulip's listed crosses" {
  with_server(() => {
    bea = breeder_with_late_and_related_partners()
    found = bea.get(plan_path())
    expect offered(found) == [
      "1 x 4 04-10..04-14 fresh",
      "2 x 1 05-01..05-12 to_collect 04-12..04-14",
      "3 x 1 04-20..04-28 to_collect 04-02..04-14",
    ]
    expect outcomes(found) == ["too_related 1", "suitable 3"]
    expect found.json_at("collections") == queen_is_collected_for("[2,3]")

    shorter = bea.get(plan_path(Query { limit: 1 }))
    expect shorter.json_at("collections") == "[]" and outcomes(shorter) == outcomes(found)
  })
}

test "the work list is in order of last day and then id, however the pairs rank" {
  with_server(() => {
    bea = breeder_with([
      ("2026-05-01", "2026-05-02"),
      ("2026-04-05", "2026-04-20"),
      ("2026-04-04", "2026-04-20"),
      ("2026-04-10", "2026-04-18"),
    ])

    _ = pollinate(bea, 1, 3, 1, 50)
    _ = pollinate(bea, 1, 2, 1, 40)
    found = bea.get(plan_path())
    expect [0, 1, 2].map(at => found.int_at("pairs.{at}.pollen_parent.id")) == [3, 2, 4]
    expect [0, 1, 2].map(at => found.int_at("collections.{at}.tulip_id")) == [4, 2, 3]
  })
}

test "new_only leaves out the crosses that were made, harvested or not, but not their reverses" {
  with_server(() => {
    bea = breeder_with_late_and_related_partners()
    _ = (pollinate(bea, 3, 1, 2, 100), pollinate(bea, 4, 1, 1), pollinate(bea, 5, 1, 1))
    for given in ["", "&new_only=false"] {
      found = bea.get(plan_path() + given)
      expect offered(found) == [
        "3 x 1 04-20..04-28 to_collect 04-02..04-14",
        "4 x 1 04-10..04-14 fresh",
        "2 x 1 05-01..05-12 to_collect 04-12..04-14",
      ]
      expect found.json_at("pairs_covering_goal")
        == `{"cannot_be_crossed":0,"too_related":1,"already_made":0,"suitable":3}`
      expect found.json_at("collections") == queen_is_collected_for("[2,3]")
    }

    new = bea.get("{plan_path()}&new_only=true")
    expect offered(new)
      == ["2 x 1 05-01..05-12 to_collect 04-12..04-14", "1 x 4 04-10..04-14 fresh"]
    expect new.json_at("pairs.0.similar_crosses")
      == `{"attempts":2,"seeds":100,"seeds_per_attempt":50.00}`
    expect outcomes(new) == ["too_related 1", "already_made 1", "suitable 2"]
    expect new.json_at("collections") == queen_is_collected_for("[2]")
  })
}

test "new_only is true or false, and a search offers a cross that was made" {
  with_server(() => {
    bea = breeder_with([("2027-04-02", "2027-04-14"), ("2027-04-02", "2027-04-14")])
    for given in ["maybe", "1", "0", "on", "yes", "TRUE", ""] {
      expect refused_for(bea.get("{plan_path()}&new_only={given}")) == "new_only"
    }

    _ = pollinate(bea, 1, 2, 2, 100)
    searched = bea.get(search_path(Query { traits: ["purple"], from: none }))
    expect offered(searched) == ["1 x 2 04-02..04-14 fresh"]
  })
}

test "a plan needs a breeder, and to be told how long pollen keeps" {
  with_server(() => {
    bea = add_account("bea", :breeder)
    clients = [bea, admin(), add_account("ann"), anonymous()]
    expect get_statuses(clients, plan_path()) == [200, 200, 403, 401]
    for given in ["", "&keep_days=", "&keep_days=-1", "&keep_days=366", "&keep_days=soon"] {
      expect refused_for(bea.get(plan_path(keep_days: none) + given)) == "keep_days"
    }

    expect refused_for(bea.get("/plan?trait=purple&keep_days=30")) == "generations"
  })
}

// ## Lost and discarded tulips

test "a tulip is growing until it's marked, and can be listed by its status" {
  with_server(() => {
    bea = breeder_with([early_april, early_may, mid_april])
    set_status(bea, 3, :discarded)
    added = bea.post("/tulips", `{"name":"Tulip 4","traits":["purple"],"status":"discarded"}`)
    expect added.status() == 201 and added.text_at("status") == "discarded"
    expect registered(bea) == ["1 growing", "2 growing", "3 discarded", "4 discarded"]
    expect registered(bea, "?status=growing") == ["1 growing", "2 growing"]
    expect registered(bea, "?status=lost") == []
    expect registered(bea, "?status=discarded&trait=purple") == ["4 discarded"]
    expect registered(bea, "?status=discarded&name=tulip+3") == ["3 discarded"]
    expect registered(bea, "?status=growing&name=tulip+3") == []
    expect registered(bea, "?status=discarded&name=") == ["3 discarded", "4 discarded"]
    expect bea.post("/tulips", `{"name":"Tulip 4"}`).text_at("code") == "name_taken"
  })
}

test "field staff can change any status to any other, and other corrections leave it alone" {
  with_server(() => {
    ann = add_account("ann")
    id = add_tulip(ann, "Negrita", ",\"status\":\"{each(tulips.Status.all).name}\"")
    status = each(tulips.Status.all)
    set_status(ann, id, status)
    expect ann.patch("/tulips/{id}", `{"traits":["purple"]}`).text_at("status") == status.name
    expect ann.get("/tulips/{id}").text_at("status") == status.name
  })
}

test "any other status is refused by name, and changes nothing" {
  with_server(() => {
    bea = breeder_with([early_april, early_may, mid_april])
    var replies = List<Reply>()
    for given in [`"dead"`, `"Lost"`, `"stored"`, `""`, "null", "1"] {
      replies.push(bea.post("/tulips", "\{\"name\":\"Negrita\",\"status\":{given}}"))
      replies.push(bea.patch("/tulips/1", "\{\"status\":{given}}"))
    }

    for given in [
      "dead", "Lost", "stored", "", "null", "1", "lost&status=dead", "lost&status=growing",
    ] {
      replies.push(bea.get("/tulips?status={given}"))
    }

    for reply in replies { expect refused_for(reply) == "status" }

    expect registered(bea) == ["1 growing", "2 growing", "3 growing"]
  })
}

test "a correction at the same moment doesn't bring a discarded tulip back" {
  with_server(() => {
    people = [add_account("ann"), add_account("bo")]
    id = add_tulip(people[0], "Negrita")
    bodies = [`{"status":"discarded"}`, `{"traits":["purple"]}`]
    replies =
      simulate(only: [], () => tasks.map_index(2, i => people[i].patch("/tulips/{id}", bodies[i])))
    expect replies.map(reply => reply.status()) == [200, 200]
    expect registered(people[0], "?trait=purple") == ["1 discarded"]
  })
}

test "a tulip that an older build recorded is growing" {
  older = migrations_before("create type tulip_status")
  rows: sql.Sql = "insert into tulip (name, name_key) values ('A', 'a'), ('B', 'b')"
  test_db.run(main, older, inserts: [rows], () => {
    set_status(admin(), 2, :lost)
    expect registered(admin()) == ["1 growing", "2 lost"]
  })
}

// The pairs, and then the counts.
fn summary(found: Reply) -> List<Text> {
  offered(found) + ["available {found.int_at("available_tulips")}"] + outcomes(found)
}

const collected_for_2: Str = "2 x 1 05-01..05-12 to_collect 04-12..04-14"

test "a discarded tulip isn't offered until it's set back to growing" {
  with_server(() => {
    (bea, ann) = (breeder_with([early_april, early_may, mid_april]), add_account("ann"))
    (plan, searched) = (bea.get(plan_path()), bea.get(search_path(last_spring)))
    expect registered(bea) == ["1 growing", "2 growing", "3 growing"]
    expect summary(plan)
      == ["1 x 3 04-10..04-14 fresh", collected_for_2, "available 3", "suitable 2"]
    expect summary(searched)
      == ["1 x 3 04-10..04-14 fresh", "available 3", "cannot_be_crossed 1", "suitable 1"]

    set_status(ann, 3, :discarded)
    expect summary(bea.get(plan_path())) == [collected_for_2, "available 2", "suitable 1"]
    expect summary(bea.get(search_path(last_spring))) == ["available 2", "cannot_be_crossed 1"]
    expect ann.get("/tulips/3/flowering").int_at("items.size") == 1
    expect ann.patch("/tulips/3", `{"traits":["strong stem"]}`).text_at("status") == "discarded"

    set_status(ann, 3, :growing)
    expect bea.get(plan_path()).body == plan.body
      and bea.get(search_path(last_spring)).body == searched.body
  })
}

test "nothing is collected from a lost tulip, but its traits count until it's discarded" {
  with_server(() => {
    bea = breeder_with([early_april, early_may, mid_april])
    for (status, missing) in [(tulips.Status.lost, "[]"), (:discarded, `["purple"]`)] {
      set_status(bea, 1, status)
      plan = bea.get(plan_path())
      expect summary(plan) == ["available 2"] and plan.json_at("collections") == "[]"
      expect plan.json_at("traits_no_tulip_has") == missing
    }
  })
}

test "a lost tulip's stored pollen is offered, and a discarded one's isn't" {
  with_server(() => {
    bea = breeder_with([early_april, early_may, mid_april])
    lot = store_pollen(bea, 1, "2026-04-12", "2027-05-02").int_at("id")
    set_status(bea, 1, :lost)
    (plan, searched) = (bea.get(plan_path()), bea.get(search_path(last_spring)))
    expect summary(plan)
      == ["2 x 1 05-01..05-02 stored", "3 x 1 04-10..04-18 stored", "available 3", "suitable 2"]
    expect summary(searched)
      == ["2 x 1 05-01..05-12 stored", "3 x 1 04-12..04-18 stored", "available 3", "suitable 2"]
    for pair in ["pairs.0", "pairs.1"] {
      expect [plan, searched].all(found => found.int_at("{pair}.pollen.lot_id") == lot)
      for from in ["2027-01-07", "2026-03-01"] {
        expect bea.get(plan_path(Query { from })).json_at("{pair}.pollen_parent.flowering")
          == "null"
      }
    }

    set_status(bea, 1, :discarded)
    expect summary(bea.get(plan_path())) == ["available 2"]
    expect summary(bea.get(search_path(last_spring))) == ["available 2"]
    expect bea.get("/tulips/1/pollen").text_at("items.0.status") == "stored"
  })
}

test "a discarded tulip's harvests can be recorded, and count toward similar crosses" {
  with_server(() => {
    bea = breeder_with([early_april, early_may, mid_april])
    set_status(bea, 3, :discarded)
    expect pollinate(bea, 3, 1, 2, 100, made_on: "2026-04-12").status() == 201
    expect cross_counts(bea, 3, 1) == (2, 100, 0)
    plan = bea.get(plan_path())
    expect summary(plan) == [collected_for_2, "available 2", "suitable 1"]
    expect plan.json_at("pairs.0.similar_crosses")
      == `{"attempts":2,"seeds":100,"seeds_per_attempt":50.00}`
  })
}

test "records that are entered while a tulip is marked only count once it's growing again" {
  with_server(() => {
    bea = breeder_with([early_april, early_may, mid_april])
    set_status(bea, 3, each(tulips.Status.lost, :discarded))
    expect set_flowering(bea, 3, "2027-04-12", "2027-04-18").status() == 200
    lot = store_pollen(bea, 3, "2026-04-12", "2027-05-02").int_at("id")
    expect bea.patch("/pollen/{lot}", `{"status":"spoiled"}`).status() == 200
    expect summary(bea.get(plan_path())) == [collected_for_2, "available 2", "suitable 1"]

    set_status(bea, 3, :growing)
    expect offered(bea.get(plan_path())) == ["1 x 3 04-12..04-14 fresh", collected_for_2]
  })
}

test "a lost or discarded ancestor still makes two tulips related" {
  with_server(() => {
    bea = breeder_with([early_april, early_may, mid_april])
    (parent, founder) = (add_tulip(bea, "Parent"), add_tulip(bea, "Founder"))
    for (child, its_parent) in [(1, parent), (parent, founder), (3, founder)] {
      set_status(bea, its_parent, each(tulips.Status.lost, :discarded))
      expect set_parent(bea, child, "seed_parent_id", its_parent).status() == 200
    }

    expect summary(bea.get(plan_path()))
      == [collected_for_2, "available 3", "too_related 1", "suitable 1"]
    expect summary(bea.get(search_path(last_spring)))
      == ["available 3", "cannot_be_crossed 1", "too_related 1"]
  })
}

test "a discarded tulip is read whichever record names it" {
  with_server(() => {
    bea = breeder_with([early_april, early_may, mid_april])
    gone = add_tulip(bea, "Gone", `,"status":"discarded"`)
    recorded = match each(0..5) {
      0 => set_parent(bea, 1, "seed_parent_id", gone)
      1 => set_parent(bea, 1, "pollen_parent_id", gone)
      2 => pollinate(bea, gone, 2, 1, 0)
      3 => pollinate(bea, 2, gone, 1, 0)
      else => store_pollen(bea, gone, "2026-04-12", "2027-05-02")
    }

    expect recorded.status() is 200 | 201
    expect outcomes(bea.get(plan_path())) == ["suitable 2"]
  })
}

// ## The search against the plain model
// A generated nursery is entered through the routes, among records that a search has to ignore.

// The model's days all come before the scene's today, so pollen can have been collected on them.
fn date(number: Int, year: Int = 2027) -> Text { "{year}-02-{number + 10}" }

// A tulip as it was entered. `lot_ids` has the server's id for each of the model's.
data Entered {
  id: Int,
  traits: List<Text>,
  seed_fertility: Text,
  pollen_fertility: Text,
  lot_ids: Map<Int, Int>,
  flowering_json: Text = "null",  // as a plan should show it
}

fn some_fertility(is_able: Bool) -> Text {
  if not is_able { "sterile" } else if Sim.below(2) == 0 { "fertile" } else { "unknown" }
}

fn enter_lots(client: TestClient, id: Int, tulip: pairing.Tulip) -> Map<Int, Int> {
  if Sim.below(3) == 0 {
    lost = store_pollen(client, id, date(0), date(9)).int_at("id")
    status = if Sim.below(2) == 0 { "spoiled" } else { "used_up" }
    expect client.patch("/pollen/{lost}", json.object().put("status", status).finish()).status()
      == 200
  }

  var ids = Map<Int, Int>()
  for lot in tulip.lots {
    ids[lot.id] =
      store_pollen(client, id, date(lot.usable.first), date(lot.usable.last)).int_at("id")
  }

  // These corrections leave the table's rows in falling order of id.
  for _, lot in reverse tulip.lots {
    location = json.object().put("location", "Shelf {lot.id}").finish()
    expect client.patch("/pollen/{ids[lot.id]}", location).status() == 200
  }

  ids
}

fn enter_tulip(client: TestClient, tulip: pairing.Tulip) -> Entered {
  if Sim.below(4) == 0 { _ = client.delete("/tulips/{add_tulip(client, "Mistake")}") }
  id = add_tulip(client, "Unnamed")
  (seed_fertility, pollen_fertility) =
    (some_fertility(tulip.can_set_seed), some_fertility(tulip.can_pollinate))
  details = json.object()
    .put("name", "Tulip {id}")
    .put("traits", tulip.traits)
    .put("seed_fertility", seed_fertility)
    .put("pollen_fertility", pollen_fertility)
  expect client.patch("/tulips/{id}", details.finish()).status() == 200

  other_year = 2026 + 2 * Sim.below(2)
  expect set_flowering(client, id, date(0, other_year), date(9, other_year)).status() == 200
  if tulip.flowering is some(days) {
    expect set_flowering(client, id, date(days.first), date(days.last)).status() == 200
  }

  lot_ids = enter_lots(client, id, tulip)
  Entered { id, traits: tulip.traits, seed_fertility, pollen_fertility, lot_ids }
}

fn enter(client: TestClient, nursery: [pairing.Tulip], harvests: [Harvest]) -> List<Entered> {
  entered = nursery.map(tulip => enter_tulip(client, tulip))
  for at, tulip in reverse nursery {
    first_role = Sim.below(2)
    for n, parent in tulip.parents {
      role = if n == first_role { "seed_parent_id" } else { "pollen_parent_id" }
      expect set_parent(client, entered[at].id, role, entered[parent].id).status() == 200
    }
  }

  for harvest in harvests {
    (a, b) = (entered[harvest.cross.seed_parent].id, entered[harvest.cross.pollen_parent].id)
    if harvest.tally.attempts == 0 {
      expect pollinate(client, a, b, 5).status() == 201
      continue
    }

    expect pollinate(client, a, b, harvest.tally.attempts, harvest.tally.seeds).status() == 201
    if Sim.below(4) == 0 { expect pollinate(client, a, b, 5).status() == 201 }  // not harvested yet
  }

  entered
}

fn parent_json(parent: Entered, fertility: Str, goal: Goal) -> Text {
  var shown = json.object()
    .put("id", parent.id)
    .put("name", "Tulip {parent.id}")
    .put("wanted_traits", parent.traits.filter(trait => goal.traits.has(trait)))
    .put("fertility", fertility)
  if goal.keep_days is not none {
    shown = shown.put("flowering", json.decode<json.RawJson>(parent.flowering_json))
  }

  shown.finish()
}

fn tally_json(tally: Tally) -> Text {
  Tally { attempts, seeds } = tally
  yield = if attempts == 0 {
    "null"
  } else {
    "{seeds / attempts}.{(seeds % attempts * 100 / attempts).zero_pad(2)}"
  }

  "\{\"attempts\":{attempts},\"seeds\":{seeds},\"seeds_per_attempt\":{yield}}"
}

fn expect_pair(found: Reply, path: Str, plan: Plan, entered: [Entered], goal: Goal) {
  (seed, pollen_parent) = (entered[plan.cross.seed_parent], entered[plan.cross.pollen_parent])
  source = match plan.supply.source {
    :fresh => json.object().put("source", "fresh")
    :stored(lot) => json.object()
      .put("source", "stored")
      .put("lot_id", pollen_parent.lot_ids[lot])
      .put("location", "Shelf {lot}")
    :to_collect(window) => json.object()
      .put("source", "to_collect")
      .put("collect_from", date(window.first))
      .put("collect_by", date(window.last))
  }

  expect found.json_at("{path}.seed_parent") == parent_json(seed, seed.seed_fertility, goal)
  expect found.json_at("{path}.pollen_parent")
    == parent_json(pollen_parent, pollen_parent.pollen_fertility, goal)
  expect found.json_at("{path}.pollen") == source.finish()
  expect found.text_at("{path}.first_day") == date(plan.supply.days.first)
  expect found.text_at("{path}.last_day") == date(plan.supply.days.last)
  expect found.json_at("{path}.this_cross") == tally_json(plan.tally)
  expect found.json_at("{path}.similar_crosses") == tally_json(plan.similar)
}

fn query_for(goal: Goal) -> Query {
  Query {
    traits: goal.traits,
    generations: goal.generations,
    from: date(goal.from),
    limit: goal.limit,
  }
}

fn expect_findings(found: Reply, expected: pairing.Findings, entered: [Entered], goal: Goal) {
  expect found.int_at("pairs.size") == expected.best.size
  for at, plan in expected.best { expect_pair(found, "pairs.{at}", plan, entered, goal) }
  expect found.text_at("from") == date(goal.from)
  expect found.int_at("available_tulips") == expected.available_tulips
  for (name, count) in [
    ("cannot_be_crossed", expected.outcomes.cannot_be_crossed),
    ("too_related", expected.outcomes.too_related),
    ("suitable", expected.outcomes.suitable),
  ] {
    expect found.int_at("pairs_covering_goal.{name}") == count
  }
}

fn missing_traits_json(nursery: [pairing.Tulip], goal: Goal) -> Text {
  json.encode(goal.traits.filter(trait => nursery.all(tulip => not tulip.traits.has(trait))))
}

// Calls `compare` with the model's nursery three times: as it was entered, with some tulips lost or
// discarded, and once they've all been set back to growing.
fn as_statuses_change(
  client: TestClient,
  nursery: [pairing.Tulip],
  entered: [Entered],
  compare: fn([pairing.Tulip], [Entered]),
) {
  compare(nursery, entered)

  before = saved_rows().sorted()
  var marked = copy nursery, shown = copy entered
  for at, tulip in nursery {
    if Sim.below(2) == 0 { continue }
    is_lost = Sim.below(2) == 0
    set_status(client, entered[at].id, if is_lost { :lost } else { :discarded })
    marked[at] = if is_lost { model.lost(tulip) } else { model.discarded(tulip) }
    shown[at].flowering_json = "null"
  }

  compare(marked, shown)

  for tulip in entered { set_status(client, tulip.id, :growing) }
  expect saved_rows().sorted() == before
  compare(nursery, entered)
}

test "the server's searches agree with the plain model" (limit: pairing.Limit) {
  set_time_limit(5m)
  with_server(() => {
    bea = add_account("bea", :breeder)
    (nursery, harvests) = model.some_nursery()
    entered = enter(bea, nursery, harvests)
    as_statuses_change(bea, nursery, entered, (marked, shown) => {
      for from in 0..8 {
        traits = model.some_traits()
        if traits.is_empty() { continue }  // The route refuses an empty goal.
        goal = Goal { traits, generations: Sim.below(4), from, limit }
        found = bea.get(search_path(query_for(goal)))
        expect found.json_at("traits_no_tulip_has") == missing_traits_json(marked, goal)
        expect_findings(found, model.find_pairs(marked, harvests, goal), shown, goal)
      }
    })
  })
}

// Gives a tulip new records for some of the last four years, and returns what they lead us to
// expect.
fn enter_earlier_years(client: TestClient, id: Int) -> Days? {
  var counted = List<Days>(), flowered_last_year = false
  for year in 2023..2027 {
    _ = client.delete("/tulips/{id}/flowering/{year}")
    if Sim.below(4) == 0 { continue }
    days = model.some_days()
    expect set_flowering(client, id, date(days.first, year), date(days.last, year)).status() == 200
    if year > 2023 { counted.push(days) }
    flowered_last_year = year == 2026
  }

  if not flowered_last_year { return none }
  Days {
    first: counted.sum(days => days.first) / counted.size,
    last: counted.sum(days => days.last) / counted.size,
  }
}

// Tries each tulip on each day, and doesn't look at the pairs' own days to collect on.
fn collections_json(
  plans: [Plan],
  nursery: [pairing.Tulip],
  entered: [Entered],
  from: Int,
  keep_days: Int,
) -> Text {
  var items = List<(Int, Int, Text)>()
  for at, donor in entered {
    served =
      plans.filter(plan => plan.cross.pollen_parent == at and plan.supply.source is :to_collect(_))
    if served.is_empty() { continue }
    in_flower = nursery[at].flowering else panic("pollen is collected from a flower")
    days = List.filled_by(10, n => from + n).filter(collected => {
      in_flower.first <= collected <= in_flower.last
        and served.all(
          plan => collected <= plan.supply.days.first
            and plan.supply.days.last <= collected + keep_days
        )
    })

    item = json.object()
      .put("tulip_id", donor.id)
      .put("name", "Tulip {donor.id}")
      .put("collect_from", date(days[0]))
      .put("collect_by", date(days[days.size - 1]))
      .put("seed_parent_ids", served.map(plan => entered[plan.cross.seed_parent].id).sorted())
    items.push((days[days.size - 1], donor.id, item.finish()))
  }

  "[{items.sorted().map(item => copy item.2).join(",")}]"
}

test "the server's plans agree with the plain model" (limit: pairing.Limit) {
  set_time_limit(5m)
  with_server(() => {
    bea = add_account("bea", :breeder)
    var (nursery, harvests) = model.some_nursery()
    var entered = enter(bea, nursery, harvests)
    for at, edit tulip in nursery {
      id = entered[at].id
      guess = enter_earlier_years(bea, id)
      is_expected = tulip.flowering is none or Sim.below(2) == 0
      if is_expected {
        _ = bea.delete("/tulips/{id}/flowering/2027")
        tulip.flowering = guess
      }

      days = tulip.flowering else continue
      entered[at].flowering_json = flowering_json(date(days.first), date(days.last), is_expected)
    }

    as_statuses_change(bea, nursery, entered, (marked, shown) => {
      for from in 0..8 {
        (traits, keep_days, new_only) = (model.some_traits(), Sim.below(9), Sim.below(2) == 1)
        if traits.is_empty() { continue }
        goal = Goal { traits, generations: Sim.below(4), from, limit, keep_days, new_only }
        found = bea.get("{plan_path(query_for(goal), keep_days)}&new_only={new_only}")
        expected = model.find_pairs(marked, harvests, goal)
        expect found.json_at("traits_no_tulip_has") == missing_traits_json(marked, goal)
        expect_findings(found, expected, shown, goal)
        expect found.int_at("pairs_covering_goal.already_made") == expected.outcomes.already_made
        expect found.json_at("collections")
          == collections_json(expected.best, marked, shown, from, keep_days)
      }
    })
  })
}
