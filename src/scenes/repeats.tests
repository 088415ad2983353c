// Writes that are repeated under the same idempotency key.
import keys
import sql
import server/scenarios { day, kill, start, wait }
import server/test_db
import /src/main
import ./support/records {
  add_records, add_tulip, cross_counts, pollinate, registered, set_flowering, set_status,
}
import ./support/searches { breeder_with, early_april, mid_april }
import ./support/service {
  add_account, add_account_without_token, admin, get_statuses, give_token, have_tokens,
  migrations_before, saved_rows, test_keys, with_key, with_server,
}

with scenarios, Keys, keys.KeyChecks = test_keys()

test "a retry isn't counted twice, even if a reply is lost" {
  with_server(() => {
    ann = add_account("ann")
    (a, b) = (add_tulip(ann, "A"), add_tulip(ann, "B"))
    retrying = with_key(ann, "k")
    _ = simulate(only: [:lost_reply], () => pollinate(retrying, a, b, 2, 100))
    expect pollinate(retrying, a, b, 2, 100).status() == 201
    expect cross_counts(ann, a, b) == (2, 100, 0)
  })
}

test "a retry isn't counted twice, even if the token was replaced in between" {
  with_server(() => {
    ann = add_account("ann")
    (a, b) = (add_tulip(ann, "A"), add_tulip(ann, "B"))
    expect pollinate(with_key(ann, "k"), a, b, 2, 100).status() == 201
    renewed = give_token(admin(), 2)
    expect pollinate(with_key(renewed, "k"), a, b, 2, 100).status() == 201
    expect cross_counts(renewed, a, b) == (2, 100, 0)
  })
}

test "a write that's repeated after a day, or after most of a year and a restart, is done once" {
  with_server(() => {
    bea = breeder_with([early_april, mid_april])
    (with_k, with_p) = (with_key(bea, "k"), with_key(bea, "p"))
    expect pollinate(with_k, 1, 2, 2, 100, made_on: "2026-04-12").int_at("id") == 1
    set_status(with_p, 1, :growing)
    set_status(bea, 1, :discarded)
    for (delay, restarts) in [(25h, false), (day * 364 - 25h, true)] {
      if restarts { kill() }
      wait(delay)
      if restarts { start([]) }

      repeat = pollinate(with_k, 1, 2, 2, 100, made_on: "2026-04-12")
      expect repeat.status() == 201 and repeat.int_at("id") == 1
      set_status(with_p, 1, :growing)
      expect cross_counts(bea, 1, 2) == (2, 100, 0)
      expect registered(bea) == ["1 discarded", "2 growing"]
    }

    expect pollinate(with_k, 1, 2, 2, 5, made_on: "2026-04-12").status() == 409
  })
}

// A request for each route that writes, as its method, path and body.
const writes: List<(Text, Text, Text)> = [
  ("POST", "/accounts", `{"name":"cy","role":"breeder"}`),
  ("DELETE", "/accounts/2/token", ""),
  ("DELETE", "/tokens", ""),
  ("POST", "/tulips", `{"name":"D"}`),
  ("PATCH", "/tulips/1", `{"status":"lost"}`),
  ("DELETE", "/tulips/3", ""),
  ("PUT", "/tulips/1/flowering/2024", `{"first_day":"2024-04-11","last_day":"2024-04-12"}`),
  ("DELETE", "/tulips/1/flowering/2025", ""),
  ("POST", "/tulips/1/pollen", `{"collected_on":"2026-04-12","usable_until":"2027-04-12"}`),
  ("PATCH", "/pollen/1", `{"status":"spoiled"}`),
  ("DELETE", "/pollen/2", ""),
  (
    "POST",
    "/pollinations",
    `{"seed_parent_id":1,"pollen_parent_id":2,"made_on":"2026-04-12","attempts":1}`,
  ),
  ("PATCH", "/pollinations/1", `{"seeds":7}`),
  ("DELETE", "/pollinations/2", ""),
]

// Sends each under a key of its own, and returns the statuses and bodies of the replies.
fn send_writes() -> List<(Int, Text)> {
  writes.map(((method, path, body)) => {
    reply = with_key(admin(), "{method}{path}").call(method, path, body)
    (reply.status(), copy reply.body)
  })
}

// Changes what the writes set, so that it would show if one were done again.
fn overrule_writes() {
  set_status(admin(), 1, :growing)
  expect admin().post("/accounts/2/token", "").status() == 201
  expect set_flowering(admin(), 1, "2024-05-01", "2024-05-02").status() == 200
  expect set_flowering(admin(), 1, "2025-05-01", "2025-05-02").status() == 200
  expect admin().patch("/pollen/1", `{"status":"stored"}`).status() == 200
  expect admin().patch("/pollinations/1", `{"seeds":8}`).status() == 200
}

type HoursInYear = Int where 0 <= it <= 365 * 24

test "any write that's repeated within 365 days gets its first reply, and changes nothing" (
  hours: HoursInYear,
) {
  set_time_limit(2m)
  with_server(() => {
    _ = (add_records(add_account("ann")), add_tulip(admin(), "C"))
    for (method, pattern) in scenarios.served_routes() {
      if method == "GET" or (method, pattern) == ("POST", "/accounts/:id/token") { continue }
      paths = scenarios.fill_in_path(pattern, ["1", "2", "3", "2024", "2025"])
      expect writes.any(write => write.0 == method and paths.has(write.1))
    }

    first = send_writes()
    expect first.all(reply => reply.0 is 200 | 201 | 204)
    overrule_writes()
    before = (saved_rows(), have_tokens(admin()))

    // The second repeat comes as the 365 days end.
    for delay in [1h * hours, day * 365 - 1h * hours] {
      wait(delay, jumps: 3)  // The server sweeps old keys at each jump.
      expect send_writes() == first
      expect (saved_rows(), have_tokens(admin())) == before
    }
  })
}

test "a key is forgotten after 366 days, and lasts as long again once it's reused" {
  with_server(() => {
    keyed = with_key(breeder_with([early_april, mid_april]), "k")
    for (delay, id) in [(0s, 1), (day * 366 - 1m, 1), (2m, 2), (day * 365, 2)] {
      wait(delay)
      expect pollinate(keyed, 1, 2, 2, 100).int_at("id") == id
    }
  })
}

test "a key that an older build saved lasts for 366 days too" {
  older = migrations_before("create trigger keep_key_for_a_year")
  rows: sql.Sql = "insert into acted_once (who, key, sum) values ('1', 'k', '')"
  test_db.run(main.main, older, inserts: [rows], () => {
    expect test_db.rows(
      "select round((until_ms / 1000 - extract(epoch from at)) / 86400) from acted_once"
    ) == [["366"]]
  })
}

test "each account has its own keys" {
  with_server(() => {
    clients = [admin(), breeder_with([early_april, mid_april])]
    for at, client in clients {
      expect pollinate(with_key(client, "k"), 1, 2, 3, made_on: "2026-04-12").int_at("id") == at + 1
    }
  })
}

test "a repeat doesn't bring back a tulip that has since been deleted" {
  with_server(() => {
    bea = breeder_with([early_april, mid_april])
    keyed = with_key(admin(), "t")
    expect keyed.post("/tulips", `{"name":"Negrita"}`).int_at("id") == 3
    expect admin().delete("/tulips/3").status() == 204
    expect keyed.post("/tulips", `{"name":"Negrita"}`).status() == 409
    expect registered(bea) == ["1 growing", "2 growing"]
  })
}

test "a repeat of revoking every token revokes none that was given since" {
  with_server(() => {
    id = add_account_without_token("bea", :breeder)
    keyed = with_key(admin(), "k")
    expect keyed.delete("/tokens").status() == 204
    bea = give_token(admin(), id)
    expect keyed.delete("/tokens").status() == 204 and bea.get("/tulips").status() == 200
    expect admin().delete("/tokens").status() == 204 and bea.get("/tulips").status() == 401
  })
}

test "asking for a token makes a new one, even under the same key" {
  with_server(() => {
    _ = add_account("ann")
    keyed = with_key(admin(), "k")
    holders = List.filled_by(2, _ => give_token(keyed, 2))
    expect get_statuses(holders, "/tulips") == [401, 200]
  })
}
