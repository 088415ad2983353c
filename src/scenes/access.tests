// Who is let in, on every route.
import keys
import tasks
import server/access_test { Customer }
import server/scenarios { Reply, TestClient, wait }
import ./support/records { add_records, pollinate, store_pollen }
import ./support/searches { add_april_tulip, early_purple, plan_path, strong, todays_search }
import ./support/service {
  add_account, add_account_without_token, admin, admin_token, get_statuses, give_token, saved_rows,
  test_keys, with_server, with_token,
}

with scenarios, Keys, keys.KeyChecks = test_keys()

test "nobody gets in with a near miss, or with an account that has no token yet" {
  with_server(() => {
    expect add_account_without_token("cy", :admin) == 2
    for token in ["", "null", admin_token[..16], admin_token + "x"] {
      expect with_token("guesser", token).get("/tulips").status() == 401
    }
  })
}

test "while the database is down, a token is neither trusted nor called wrong" {
  with_server(() => {
    (ann, guesser) = (add_account("ann"), with_token("guesser", "a guess"))
    scenarios.set_peer("sql", :down)
    expect get_statuses([ann, guesser], "/tulips") == [503, 503]
    scenarios.set_peer("sql", :ok)
    wait(30s)
    expect get_statuses([ann, guesser], "/tulips") == [200, 401]
  })
}

fn set_up_team(name: Str) -> Customer {
  (breeder, helper) = (add_account(name, :breeder), add_account("{name}'s helper"))
  a = add_april_tulip(breeder, "{name} A", early_purple)
  b = add_april_tulip(breeder, "{name} B", strong)
  _ = store_pollen(breeder, a, "2026-04-12", "2027-04-30")
  _ = pollinate(breeder, a, b, 2, 100)
  _ = breeder.get("/crosses/{a}/{b}")
  _ = breeder.get(todays_search)
  _ = breeder.get(plan_path())
  Customer {
    people: [breeder, helper],
    staff: [admin()],
    staff_only: ["/accounts/*", "/tokens"],
    refused: [(helper, "GET /pairs"), (helper, "GET /plan")],
  }
}

// This finds each route by itself, including any that's added later. Everyone shares the nursery's
// records, so what's left to test is strangers and roles.
test "each route refuses strangers, and roles that may not use it" {
  set_time_limit(5m)
  access_test.run(with_server, set_up_team, [:shared("/*")])
}

// ## Requests that are held open

// `meanwhile` runs after the request's headers have arrived, and before the end of its body. That
// takes under 3 s, since the library signs a slower request in again by itself.
fn send_slowly(client: TestClient, method: Str, path: Str, meanwhile: fn()) -> Reply {
  (_, reply) = tasks.all(
    () => {
      wait(1s)
      meanwhile()
    },
    () => client.with_slow_body(2s).call(method, path, `{"name":"Sent slowly"}`),
  )

  reply
}

test "an admin who has been shut out can't get back in by a request that was held open" {
  with_server(() => {
    ann = add_account("ann", :admin)
    reply = send_slowly(ann, "POST", "/accounts/2/token", () => {
      expect admin().delete("/accounts/2/token").status() == 204
    })

    expect reply.status() == 401
  })
}

test "no route serves a request whose token ended while it was being sent" {
  set_time_limit(2m)
  with_server(() => {
    _ = add_records(add_account("ann", :admin))
    before = saved_rows()

    // The token is revoked, replaced, or revoked along with all the others.
    (ending, path) =
      each(("DELETE", "/accounts/2/token"), ("POST", "/accounts/2/token"), ("DELETE", "/tokens"))
    var served = List<Text>()
    for (method, pattern) in scenarios.served_routes() {
      if pattern == "/healthz" { continue }
      ann = give_token(admin(), 2)
      reply = send_slowly(ann, method, scenarios.fill_in_path(pattern, ["1"])[0], () => {
        expect admin().call(ending, path, "").status() is 201 | 204
      })

      if reply.status() != 401 { served.push("{method} {pattern}: {reply.status()}") }
    }

    expect scenarios.served_routes().size > 1 and served == []
    expect saved_rows() == before
  })
}
