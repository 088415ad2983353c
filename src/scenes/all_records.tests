// What holds for every kind of record: each is kept apart from the others, and within its limits.
import json
import keys
import server/scenarios
import ./support/records { add_records, add_tulip, cross_counts, pollinate }
import ./support/searches { Query, search_path }
import ./support/service { add_account, saved_rows, test_keys, try_sql, with_server }

with scenarios, Keys, keys.KeyChecks = test_keys()

test "a write changes only the row that it names" {
  with_server(() => {
    ann = add_account("ann")
    _ = add_records(ann)
    for (method, path, body, row) in [
      ("PATCH", "/tulips/1", `{"name":"a"}`, "tulip (1,"),
      (
        "PUT",
        "/tulips/1/flowering/2025",
        `{"first_day":"2025-04-11","last_day":"2025-04-11"}`,
        "flowering (1,2025,",
      ),
      ("DELETE", "/tulips/2/flowering/2026", "", "flowering (2,2026,"),
      ("PATCH", "/pollen/2", `{"status":"used_up"}`, "lot (2,"),
      ("DELETE", "/pollen/3", "", "lot (3,"),
      ("PATCH", "/pollinations/2", `{"attempts":3}`, "pollination (2,"),
      ("DELETE", "/pollinations/3", "", "pollination (3,"),
    ] {
      before = saved_rows()
      expect ann.call(method, path, body).status() == if method == "DELETE" { 204 } else { 200 }
      after = saved_rows()
      changed = before.filter(saved => not after.has(saved))
      expect changed.size == 1 and changed[0].starts_with(row)
      expect after.size == before.size - if method == "DELETE" { 1 } else { 0 }
    }
  })
}

test "a tulip's lists and a cross's counts leave out those of other tulips" {
  with_server(() => {
    ann = add_account("ann")
    (a, b) = add_records(ann)
    c = add_tulip(ann, "C")
    _ = (pollinate(ann, a, c, 5, 7), pollinate(ann, c, b, 11))
    expect cross_counts(ann, a, b) == (4, 200, 0)
    expect ann.get("/tulips/{a}/flowering").int_at("items.size") == 2
    expect ann.get("/tulips/{a}/pollen").int_at("items.size") == 2
  })
}

test "a record is accepted at each of its limits, and refused one past it" {
  with_server(() => {
    ann = add_account("ann")
    (a, b) = add_records(ann)
    for (over, status) in [(0, 200), (1, 400)] {
      for (path, body) in [
        ("/tulips/{a}", json.object().put("name", "é".repeat(100 + over))),
        ("/tulips/{a}", json.object().put("traits", ["é".repeat(60 + over)])),
        ("/tulips/{b}", json.object().put("traits", List.filled_by(100 + over, n => "trait {n}"))),
        ("/pollen/1", json.object().put("location", "é".repeat(100 + over))),
        ("/pollinations/1", json.object().put("attempts", 100_000 + over)),
        ("/pollinations/1", json.object().put("seeds", 100_000_000 + over)),
        ("/pollinations/1", json.object().put("made_on", "2027-03-0{1 + over}")),
      ] {
        expect ann.patch(path, body.finish()).status() == status
      }
    }
  })
}

// As a client may write it, with every character escaped. A 🌷 then takes 12 bytes.
test "the largest tulip and the largest goal fit in a request" {
  with_server(() => {
    bea = add_account("bea", :breeder)
    (in_json, in_query) = (`\ud83c\udf37`, "🌷".percent_encode())
    traits = List.filled_by(100, n => "\"{in_json.repeat(58)}{n.zero_pad(2)}\"").join(", ")
    saved = bea.post("/tulips", "\{\"name\": \"{in_json.repeat(100)}\", \"traits\": [{traits}]}")
    wanted = List.filled_by(64, n => "{in_query.repeat(58)}{n.zero_pad(2)}")
    found = bea.get(search_path(Query { traits: wanted }))
    expect (saved.status(), found.status()) == (201, 200)
    expect found.json_at("traits_no_tulip_has") == "[]"
  })
}

test "the database itself refuses a name that's taken, and dates that are out of order" {
  with_server(() => {
    _ = add_records(add_account("ann"))
    expect try_sql("update tulip set name_key = 'a' where id = 2") != "saved"
    expect try_sql("update flowering set last_day = first_day - 1") != "saved"
    expect try_sql("update flowering set first_day = first_day - 365") != "saved"
    expect try_sql("update flowering set last_day = last_day + 365") != "saved"
    expect try_sql("update pollen_lot set usable_until = collected_on - 1") != "saved"

    expect try_sql("update tulip set name_key = 'c' where id = 2") == "saved"
    expect try_sql("update flowering set last_day = first_day") == "saved"
    expect try_sql("update pollen_lot set usable_until = collected_on") == "saved"
  })
}
