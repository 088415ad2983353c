// `GET /pairs`.
import json
import keys
import server/scenarios { anonymous, day, kill, start, wait }
import ./support/records { add_tulip, pollinate, set_flowering, set_parent, store_pollen }
import ./support/searches {
  Query, add_april_tulip, early_purple, offered, search_path, strong, three_traits, todays_search,
}
import ./support/service { add_account, test_keys, with_server }

with scenarios, Keys, keys.KeyChecks = test_keys()

test "pairs are ranked by their harvests, and say who supplies the pollen" {
  with_server(() => {
    bea = add_account("bea", :breeder)
    a = add_april_tulip(bea, "A", early_purple + `,"pollen_fertility":"fertile"`)
    b = add_april_tulip(bea, "B", strong)
    c = add_april_tulip(bea, "C", strong, 15, 25)
    _ = add_april_tulip(bea, "D", `,"traits":["early"]`)
    for (seed_parent, pollen_parent, seeds) in [(a, b, 40), (b, a, 10), (c, a, 90), (c, a, 30)] {
      _ = pollinate(bea, seed_parent, pollen_parent, 2, seeds)
    }

    _ = pollinate(bea, c, a, 50)  // It awaits its harvest, so it isn't a failure.
    expect offered(bea.get(todays_search))
      == ["{c} x {a} 04-15..04-20 fresh", "{a} x {b} 04-10..04-20 fresh"]
    expect offered(bea.get(search_path(Query { ..three_traits, limit: 1 })))
      == ["{c} x {a} 04-15..04-20 fresh"]
    expect bea.get(todays_search).json_at("pairs.0")
      == [
        `{"seed_parent":{"id":3,"name":"C","wanted_traits":["strong stem"],"fertility":"unknown"},`,
        `"pollen_parent":{"id":1,"name":"A","wanted_traits":["early","purple"],"fertility":"fertile"},`,
        `"pollen":{"source":"fresh"},"first_day":"2027-04-15","last_day":"2027-04-20",`,
        `"this_cross":{"attempts":4,"seeds":120,"seeds_per_attempt":30.00},`,
        `"similar_crosses":{"attempts":2,"seeds":10,"seeds_per_attempt":5.00}}`,
      ].join("")

    _ = bea.patch("/tulips/{c}", `{"seed_fertility":"sterile"}`)
    expect offered(bea.get(todays_search))
      == ["{a} x {b} 04-10..04-20 fresh", "{a} x {c} 04-15..04-20 fresh"]
    _ = bea.patch("/tulips/{c}", `{"pollen_fertility":"sterile"}`)
    expect offered(bea.get(todays_search)) == ["{a} x {b} 04-10..04-20 fresh"]
  })
}

test "one more failed attempt doesn't make a direction the better one" {
  with_server(() => {
    bea = add_account("bea", :breeder)
    (a, b) = (add_april_tulip(bea, "A", early_purple), add_april_tulip(bea, "B", strong))
    _ = (pollinate(bea, a, b, 13, 1), pollinate(bea, b, a, 13, 1))
    expect offered(bea.get(todays_search)) == ["{a} x {b} 04-10..04-20 fresh"]
    _ = pollinate(bea, b, a, 1, 0)  // Both are still shown as 0.07 seeds per attempt.
    expect offered(bea.get(todays_search)) == ["{a} x {b} 04-10..04-20 fresh"]
  })
}

test "stored pollen is offered only while it's usable" {
  with_server(() => {
    bea = add_account("bea", :breeder)
    (gone, b) = (add_tulip(bea, "A", early_purple), add_april_tulip(bea, "B", strong))
    _ = set_flowering(bea, gone, "2026-04-10", "2026-04-20")
    lot = store_pollen(bea, gone, "2026-04-12", "2027-04-09").int_at("id")
    expect offered(bea.get(todays_search)) == []
    expect bea.get(todays_search).int_at("pairs_covering_goal.cannot_be_crossed") == 1

    _ = bea.patch("/pollen/{lot}", `{"usable_until":"2027-04-12"}`)
    found = bea.get(search_path(Query { ..three_traits, from: "2027-04-12" }))
    expect offered(bea.get(todays_search)) == ["{b} x {gone} 04-10..04-12 stored"]
    expect found.json_at("pairs.0.pollen")
      == `{"source":"stored","lot_id":1,"location":"Freezer 2"}`
    expect found.text_at("pairs.0.first_day") == "2027-04-12"
    expect found.text_at("pairs.0.last_day") == "2027-04-12"
    expect offered(bea.get(search_path(Query { ..three_traits, from: "2027-04-13" }))) == []

    for status in ["spoiled", "used_up"] {
      _ = bea.patch("/pollen/{lot}", json.object().text("status", status).finish())
      expect offered(bea.get(todays_search)) == []
    }
  })
}

test "stored pollen isn't offered for days before it was collected" {
  with_server(() => {
    bea = add_account("bea", :breeder)
    (a, b) = (add_tulip(bea, "A", early_purple), add_tulip(bea, "B", strong))
    last_springs_search = search_path(Query { ..three_traits, from: "2026-03-01" })
    _ = set_flowering(bea, b, "2026-04-10", "2026-04-20")
    lot = store_pollen(bea, a, "2026-04-21", "2027-04-30").int_at("id")
    expect offered(bea.get(last_springs_search)) == []

    _ = bea.patch("/pollen/{lot}", `{"collected_on":"2026-04-20"}`)
    expect offered(bea.get(last_springs_search)) == ["{b} x {a} 04-20..04-20 stored"]
    expect bea.get(last_springs_search).text_at("pairs.0.first_day") == "2026-04-20"
  })
}

test "of two lots that give as many days, the one that was recorded first is named" {
  with_server(() => {
    bea = add_account("bea", :breeder)
    (a, _) = (add_tulip(bea, "A", early_purple), add_april_tulip(bea, "B", strong))
    _ = store_pollen(bea, a, "2026-04-11", "2027-04-19")  // one day short
    first = store_pollen(bea, a, "2026-04-13", "2027-04-25").int_at("id")
    _ = store_pollen(bea, a, "2026-04-12", "2027-04-20")
    _ = store_pollen(bea, a, "2026-04-14", "2027-04-30")

    // A correction also moves the row to the end of its table.
    _ = bea.patch("/pollen/{first}", `{"location":"Freezer 1"}`)
    expect bea.get(todays_search).json_at("pairs.0.pollen")
      == `{"source":"stored","lot_id":2,"location":"Freezer 1"}`
  })
}

test "half siblings are excluded, whichever of their parents they share" {
  with_server(() => {
    bea = add_account("bea", :breeder)
    (a, b) = (add_april_tulip(bea, "A", early_purple), add_april_tulip(bea, "B", strong))
    common = add_tulip(bea, "Common")
    roles = ["seed_parent_id", "pollen_parent_id"]
    for child in [a, b] {
      for role in roles {
        _ = set_parent(bea, child, role, add_tulip(bea, "{role} of {child}"))
      }
    }

    one_generation = search_path(Query { ..three_traits, generations: 1 })
    expect offered(bea.get(one_generation)) == ["{a} x {b} 04-10..04-20 fresh"]
    for child in [a, b] { _ = set_parent(bea, child, each(roles), common) }
    expect offered(bea.get(one_generation)) == []
    expect offered(bea.get(search_path(Query { ..three_traits, generations: 0 })))
      == ["{a} x {b} 04-10..04-20 fresh"]
  })
}

test "cousins are excluded at two generations, through ancestors that no longer flower" {
  with_server(() => {
    bea = add_account("bea", :breeder)
    _ = bea.delete("/tulips/{add_tulip(bea, "Mistake")}")  // so that the ids have a gap
    (a, b) = (add_april_tulip(bea, "A", early_purple), add_april_tulip(bea, "B", strong))
    founder = add_tulip(bea, "Founder")
    for (cousin, field) in [(a, "seed_parent_id"), (b, "pollen_parent_id")] {
      parent = add_tulip(bea, "Parent of {cousin}", ",\"{field}\":{founder}")
      _ = set_parent(bea, cousin, field, parent)
    }

    expect offered(bea.get(todays_search)) == []
    expect bea.get(todays_search).int_at("pairs_covering_goal.too_related") == 1
    expect offered(bea.get(search_path(Query { ..three_traits, generations: 1 })))
      == ["{a} x {b} 04-10..04-20 fresh"]
  })
}

test "a search starts from today, and outlasts a kill" {
  with_server(() => {
    bea = add_account("bea", :breeder)
    _ = (add_april_tulip(bea, "A", early_purple), add_april_tulip(bea, "B", strong))
    kill()
    wait(day * 50)
    start([])
    expect bea.get(todays_search).text_at("pairs.0.first_day") == "2027-04-20"
    expect offered(bea.get(search_path(Query { ..three_traits, from: "2027-04-21" }))) == []
    expect offered(bea.get(search_path(Query { ..three_traits, from: "2028-01-01" }))) == []
  })
}

test "a search needs a breeder and a whole goal, and points out a trait that nobody has" {
  with_server(() => {
    bea = add_account("bea", :breeder)
    expect add_account("ann").get(todays_search).status() == 403
      and anonymous().get(todays_search).status() == 401
    for query in [
      "trait=early", "generations=2", "trait=&generations=2", "trait=a&generations=-1",
    ] {
      expect bea.get("/pairs?{query}").status() == 400
    }

    _ = add_tulip(bea, "A", early_purple)
    expect bea.get(todays_search).json_at("traits_no_tulip_has") == `["strong stem"]`
  })
}
