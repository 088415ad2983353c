// Which parameters a search, a plan or a list takes.
import json
import keys
import server/scenarios { anonymous }
import ./support/records { registered }
import ./support/searches {
  Query, breeder_with, early_april, last_spring, mid_april, offered, one_fresh_cross, plan_path,
  search_path,
}
import ./support/service { add_account, admin, get_statuses, refused_for, test_keys, with_server }

with scenarios, Keys, keys.KeyChecks = test_keys()

test "a parameter that a search, a plan or a list doesn't take is refused by name" {
  with_server(() => {
    bea = breeder_with([early_april, mid_april])
    for (path, name) in [
      ("{plan_path()}&traits=red", "traits"),
      ("{plan_path()}&newonly=true", "newonly"),
      ("{search_path(last_spring)}&new_only=true", "new_only"),
      ("{search_path(last_spring)}&keep_days=30", "keep_days"),
      ("{search_path(Query { from: none })}&form=2026-03-01", "form"),
      ("/tulips?traits=purple", "traits"),
      ("/pollinations?seed_parent=1", "seed_parent"),
      ("/tulips/1/pollen?status=stored", "status"),
    ] {
      expect refused_for(bea.get(path)) == name
    }

    others = [add_account("ann"), anonymous()]
    expect get_statuses(others, "{plan_path()}&traits=red") == [403, 401]
    expect offered(bea.get("{plan_path()}&new_only=true&limit=5")) == one_fresh_cross

    first = bea.get("/tulips?limit=1")
    expect first.int_at("items.size") == 1 and first.int_at("items.0.id") == 1
    expect registered(bea, "?limit=1&after={first.text_at("next")}") == ["2 growing"]
  })
}

test "a slip is named ahead of what it left out, and a name may be encoded" {
  with_server(() => {
    bea = breeder_with([early_april, mid_april])
    expect refused_for(bea.get("{plan_path(Query { traits: [] })}&traits=purple")) == "traits"
    expect refused_for(bea.get("{plan_path(keep_days: none)}&keep=30")) == "keep"
    expect refused_for(bea.get("{plan_path()}&new-only")) == "new-only"
    expect refused_for(bea.get("/tulips?%0D=1")) == "\r"
    expect offered(bea.get("{plan_path(keep_days: none)}&&keep%5Fdays=30&")) == one_fresh_cross
    expect registered(bea, "?") == ["1 growing", "2 growing"]
  })
}

test "a search or a plan takes 64 traits, counting repeats, and a limit of 1 to 500" {
  with_server(() => {
    bea = breeder_with([early_april, mid_april])
    for path in [plan_path(keep_days: 0), search_path(last_spring)] {
      expect bea.get(path + "&trait=PURPLE".repeat(62)).body == bea.get(path).body
      expect refused_for(bea.get(path + "&trait=PURPLE".repeat(63))) == "trait"
      for limit in [1, 500] {
        expect offered(bea.get("{path}&limit={limit}")) == one_fresh_cross
      }

      for limit in [0, 501] {
        expect refused_for(bea.get("{path}&limit={limit}")) == "limit"
      }
    }
  })
}

const paging: List<Text> = ["limit=1", "after="]
const searching: List<Text> = ["trait=purple", "generations=2", "from=2026-03-01", "limit=1"]

// Every parameter of each search, plan and list, with a good value.
const parameters: Map<Text, List<Text>> = Map.of_pairs([
  ("/accounts", paging),
  ("/tulips", paging + ["name=Menton", "trait=purple", "status=lost"]),
  ("/tulips/1/flowering", paging),
  ("/tulips/1/pollen", paging),
  ("/pollinations", paging + ["seed_parent_id=1", "pollen_parent_id=2", "harvested=true"]),
  ("/pairs", searching),
  ("/plan", searching + ["keep_days=30", "new_only=true"]),
])

// The other routes that read. Each gives one thing, and takes no notice of a query.
const single_reads: List<Text> = ["/tulips/1", "/crosses/1/1", "/healthz"]

test "each search, plan and list takes its own parameters, and refuses any other as a body does" (
  drawn: Text,
) {
  set_time_limit(2m)
  with_server(() => {
    _ = breeder_with([early_april, mid_april])
    for (method, pattern) in scenarios.served_routes() {
      path = scenarios.fill_in_path(pattern, ["1"])[0]
      if method == "GET" { expect parameters.has(path) or single_reads.has(path) }
    }

    known = parameters.values().flat_map(own => own.map(given => copy given.cut('=').0))
    for name in Set.of(known + [drawn]) {
      in_body = admin().put("/tulips/1/flowering/2026", json.object().put(name, 1).finish())
      for path, own in parameters {
        if own.any(given => given.cut('=').0 == name) { continue }
        refused = admin().get("{path}?{own.join("&")}&{name.percent_encode()}=1")
        expect refused.status() == 400 and refused.text_at("code") == in_body.text_at("code")
        expect (json.parse(refused.body).at("field").opt_text() else "") == name

        // A body's reply shortens a long name, and escapes a control character twice.
        if known.has(name) { expect refused.body == in_body.body }
      }
    }

    for path, own in parameters { expect admin().get("{path}?{own.join("&")}").status() == 200 }
    for path in single_reads { expect admin().get("{path}?unknown=1").status() == 200 }
  })
}
