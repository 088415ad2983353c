// Lost and discarded tulips, in the register and in searches and plans.
import keys
import sql
import tasks
import server/scenarios { Reply }
import server/test_db
import /src/main
import /src/tulips
import ./support/records {
  add_tulip, cross_counts, pollinate, registered, set_flowering, set_parent, set_status,
  store_pollen,
}
import ./support/searches {
  Query, breeder_with, early_april, early_may, last_spring, mid_april, offered, outcomes, plan_path,
  search_path,
}
import ./support/service {
  add_account, admin, migrations_before, refused_for, test_keys, with_server,
}

with scenarios, Keys, keys.KeyChecks = test_keys()

test "a tulip is growing until it's marked, and can be listed by its status" {
  with_server(() => {
    bea = breeder_with([early_april, early_may, mid_april])
    set_status(bea, 3, :discarded)
    added = bea.post("/tulips", `{"name":"Tulip 4","traits":["purple"],"status":"discarded"}`)
    expect added.status() == 201 and added.text_at("status") == "discarded"
    expect registered(bea) == ["1 growing", "2 growing", "3 discarded", "4 discarded"]
    expect registered(bea, "?status=growing") == ["1 growing", "2 growing"]
    expect registered(bea, "?status=lost") == []
    expect registered(bea, "?status=discarded&trait=purple") == ["4 discarded"]
    expect registered(bea, "?status=discarded&name=tulip+3") == ["3 discarded"]
    expect registered(bea, "?status=growing&name=tulip+3") == []
    expect registered(bea, "?status=discarded&name=") == ["3 discarded", "4 discarded"]
    expect bea.post("/tulips", `{"name":"Tulip 4"}`).text_at("code") == "name_taken"
  })
}

test "field staff can change any status to any other, and other corrections leave it alone" {
  with_server(() => {
    ann = add_account("ann")
    id = add_tulip(ann, "Negrita", ",\"status\":\"{each(tulips.Status.all).name}\"")
    status = each(tulips.Status.all)
    set_status(ann, id, status)
    expect ann.patch("/tulips/{id}", `{"traits":["purple"]}`).text_at("status") == status.name
    expect ann.get("/tulips/{id}").text_at("status") == status.name
  })
}

test "any other status is refused by name, and changes nothing" {
  with_server(() => {
    bea = breeder_with([early_april, early_may, mid_april])
    var replies = List<Reply>()
    for given in [`"dead"`, `"Lost"`, `"stored"`, `""`, "null", "1"] {
      replies.push(bea.post("/tulips", "\{\"name\":\"Negrita\",\"status\":{given}}"))
      replies.push(bea.patch("/tulips/1", "\{\"status\":{given}}"))
    }

    for given in [
      "dead", "Lost", "stored", "", "null", "1", "lost&status=dead", "lost&status=growing",
    ] {
      replies.push(bea.get("/tulips?status={given}"))
    }

    for reply in replies { expect refused_for(reply) == "status" }

    expect registered(bea) == ["1 growing", "2 growing", "3 growing"]
  })
}

test "a correction at the same moment doesn't bring a discarded tulip back" {
  with_server(() => {
    people = [add_account("ann"), add_account("bo")]
    id = add_tulip(people[0], "Negrita")
    bodies = [`{"status":"discarded"}`, `{"traits":["purple"]}`]
    replies =
      simulate(only: [], () => tasks.map_index(2, i => people[i].patch("/tulips/{id}", bodies[i])))
    expect replies.map(reply => reply.status()) == [200, 200]
    expect registered(people[0], "?trait=purple") == ["1 discarded"]
  })
}

test "a tulip that an older build recorded is growing" {
  older = migrations_before("create type tulip_status")
  rows: sql.Sql = "insert into tulip (name, name_key) values ('A', 'a'), ('B', 'b')"
  test_db.run(main.main, older, inserts: [rows], () => {
    set_status(admin(), 2, :lost)
    expect registered(admin()) == ["1 growing", "2 lost"]
  })
}

// The pairs, and then the counts.
fn summary(found: Reply) -> List<Text> {
  offered(found) + ["available {found.int_at("available_tulips")}"] + outcomes(found)
}

const collected_for_2: Str = "2 x 1 05-01..05-12 to_collect 04-12..04-14"

test "a discarded tulip isn't offered until it's set back to growing" {
  with_server(() => {
    (bea, ann) = (breeder_with([early_april, early_may, mid_april]), add_account("ann"))
    (plan, searched) = (bea.get(plan_path()), bea.get(search_path(last_spring)))
    expect registered(bea) == ["1 growing", "2 growing", "3 growing"]
    expect summary(plan)
      == ["1 x 3 04-10..04-14 fresh", collected_for_2, "available 3", "suitable 2"]
    expect summary(searched)
      == ["1 x 3 04-10..04-14 fresh", "available 3", "cannot_be_crossed 1", "suitable 1"]

    set_status(ann, 3, :discarded)
    expect summary(bea.get(plan_path())) == [collected_for_2, "available 2", "suitable 1"]
    expect summary(bea.get(search_path(last_spring))) == ["available 2", "cannot_be_crossed 1"]
    expect ann.get("/tulips/3/flowering").int_at("items.size") == 1
    expect ann.patch("/tulips/3", `{"traits":["strong stem"]}`).text_at("status") == "discarded"

    set_status(ann, 3, :growing)
    expect bea.get(plan_path()).body == plan.body
      and bea.get(search_path(last_spring)).body == searched.body
  })
}

test "nothing is collected from a lost tulip, but its traits count until it's discarded" {
  with_server(() => {
    bea = breeder_with([early_april, early_may, mid_april])
    for (status, missing) in [(tulips.Status.lost, "[]"), (:discarded, `["purple"]`)] {
      set_status(bea, 1, status)
      plan = bea.get(plan_path())
      expect summary(plan) == ["available 2"] and plan.json_at("collections") == "[]"
      expect plan.json_at("traits_no_tulip_has") == missing
    }
  })
}

test "a lost tulip's stored pollen is offered, and a discarded one's isn't" {
  with_server(() => {
    bea = breeder_with([early_april, early_may, mid_april])
    lot = store_pollen(bea, 1, "2026-04-12", "2027-05-02").int_at("id")
    set_status(bea, 1, :lost)
    (plan, searched) = (bea.get(plan_path()), bea.get(search_path(last_spring)))
    expect summary(plan)
      == ["2 x 1 05-01..05-02 stored", "3 x 1 04-10..04-18 stored", "available 3", "suitable 2"]
    expect summary(searched)
      == ["2 x 1 05-01..05-12 stored", "3 x 1 04-12..04-18 stored", "available 3", "suitable 2"]
    for pair in ["pairs.0", "pairs.1"] {
      expect [plan, searched].all(found => found.int_at("{pair}.pollen.lot_id") == lot)
      for from in ["2027-01-07", "2026-03-01"] {
        expect bea.get(plan_path(Query { from })).json_at("{pair}.pollen_parent.flowering")
          == "null"
      }
    }

    set_status(bea, 1, :discarded)
    expect summary(bea.get(plan_path())) == ["available 2"]
    expect summary(bea.get(search_path(last_spring))) == ["available 2"]
    expect bea.get("/tulips/1/pollen").text_at("items.0.status") == "stored"
  })
}

test "a lost tulip whose pollen is sterile gives no lot, but isn't taken for a discarded one" {
  with_server(() => {
    (bea, path) = (breeder_with([early_april, mid_april]), plan_path(keep_days: 0))
    lot = store_pollen(bea, 1, "2026-04-12", "2027-04-15").int_at("id")
    for (change, missing) in [
      (`{"status":"discarded"}`, `["purple"]`),
      (`{"status":"lost","pollen_fertility":"sterile"}`, "[]"),
    ] {
      _ = bea.patch("/tulips/1", change)
      plan = bea.get(path)
      expect summary(plan) == ["available 1"] and plan.json_at("traits_no_tulip_has") == missing
    }

    _ = bea.patch("/tulips/1", `{"pollen_fertility":"fertile"}`)
    plan = bea.get(path)
    expect summary(plan) == ["2 x 1 04-10..04-15 stored", "available 2", "suitable 1"]
    expect plan.int_at("pairs.0.pollen.lot_id") == lot
  })
}

test "a discarded tulip's harvests can be recorded, and count toward similar crosses" {
  with_server(() => {
    bea = breeder_with([early_april, early_may, mid_april])
    set_status(bea, 3, :discarded)
    expect pollinate(bea, 3, 1, 2, 100, made_on: "2026-04-12").status() == 201
    expect cross_counts(bea, 3, 1) == (2, 100, 0)
    plan = bea.get(plan_path())
    expect summary(plan) == [collected_for_2, "available 2", "suitable 1"]
    expect plan.json_at("pairs.0.similar_crosses")
      == `{"attempts":2,"seeds":100,"seeds_per_attempt":50.00}`
  })
}

test "records that are entered while a tulip is marked only count once it's growing again" {
  with_server(() => {
    bea = breeder_with([early_april, early_may, mid_april])
    set_status(bea, 3, each(tulips.Status.lost, :discarded))
    expect set_flowering(bea, 3, "2027-04-12", "2027-04-18").status() == 200
    lot = store_pollen(bea, 3, "2026-04-12", "2027-05-02").int_at("id")
    expect bea.patch("/pollen/{lot}", `{"status":"spoiled"}`).status() == 200
    expect summary(bea.get(plan_path())) == [collected_for_2, "available 2", "suitable 1"]

    set_status(bea, 3, :growing)
    expect offered(bea.get(plan_path())) == ["1 x 3 04-12..04-14 fresh", collected_for_2]
  })
}

test "a lost or discarded ancestor still makes two tulips related" {
  with_server(() => {
    bea = breeder_with([early_april, early_may, mid_april])
    (parent, founder) = (add_tulip(bea, "Parent"), add_tulip(bea, "Founder"))
    for (child, its_parent) in [(1, parent), (parent, founder), (3, founder)] {
      set_status(bea, its_parent, each(tulips.Status.lost, :discarded))
      expect set_parent(bea, child, "seed_parent_id", its_parent).status() == 200
    }

    expect summary(bea.get(plan_path()))
      == [collected_for_2, "available 3", "too_related 1", "suitable 1"]
    expect summary(bea.get(search_path(last_spring)))
      == ["available 3", "cannot_be_crossed 1", "too_related 1"]
  })
}

test "a discarded tulip is read whichever record names it" {
  with_server(() => {
    bea = breeder_with([early_april, early_may, mid_april])
    gone = add_tulip(bea, "Gone", `,"status":"discarded"`)
    recorded = match each(0..5) {
      0 => set_parent(bea, 1, "seed_parent_id", gone)
      1 => set_parent(bea, 1, "pollen_parent_id", gone)
      2 => pollinate(bea, gone, 2, 1, 0)
      3 => pollinate(bea, 2, gone, 1, 0)
      else => store_pollen(bea, gone, "2026-04-12", "2027-05-02")
    }

    expect recorded.status() is 200 | 201
    expect outcomes(bea.get(plan_path())) == ["suitable 2"]
  })
}
