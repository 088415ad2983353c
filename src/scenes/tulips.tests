// Recording a tulip, with its parents, its flowering and its stored pollen.
import keys
import sql
import tasks
import server/scenarios
import ./support/records { add_tulip, set_flowering, set_parent, store_pollen }
import ./support/service { add_account, refused_for, test_keys, try_sql, with_server }

with scenarios, Keys, keys.KeyChecks = test_keys()

test "a tulip is described, found, corrected and deleted" {
  with_server(() => {
    ann = add_account("ann")
    id = add_tulip(ann, "Negrita", `,"traits":["Purple ","early","purple"]`)
    other = add_tulip(ann, "Apeldoorn", `,"traits":["red","early"],"pollen_fertility":"sterile"`)
    expect ann.get("/tulips/{id}").json_at("traits") == `["purple","early"]`
    expect ann.get("/tulips?trait=early").int_at("items.size") == 2
    expect ann.get("/tulips?trait=early&trait=PURPLE").int_at("items.size") == 1
    expect ann.get("/tulips?name=apeldoorn").text_at("items.0.pollen_fertility") == "sterile"

    corrected = ann.patch("/tulips/{id}", `{"seed_fertility":"fertile"}`)
    expect corrected.text_at("seed_fertility") == "fertile"
    expect corrected.text_at("pollen_fertility") == "unknown"
    expect corrected.json_at("traits") == `["purple","early"]`
    expect ann.patch("/tulips/{other}", `{"name":"negrita"}`).text_at("code") == "name_taken"
    expect ann.patch("/tulips/{id}", `{"traits":[" "]}`).status() == 400

    expect ann.delete("/tulips/{id}").status() == 204
    expect ann.get("/tulips/{id}").status() == 404
    expect ann.patch("/tulips/{id}", `{}`).status() == 404
  })
}

test "two people who correct one tulip at once both have their way" {
  with_server(() => {
    people = [add_account("ann"), add_account("bo")]
    id = add_tulip(people[0], "Negrita")
    bodies = [`{"traits":["purple"]}`, `{"pollen_fertility":"sterile"}`]
    expect tasks.map_index(2, i => people[i].patch("/tulips/{id}", bodies[i]).status())
      == [200, 200]
    saved = people[0].get("/tulips/{id}")
    expect saved.text_at("traits.0") == "purple" and saved.text_at("pollen_fertility") == "sterile"
  })
}

// ## Parentage

test "parents have to exist, and can't be deleted until they're no longer named" {
  with_server(() => {
    ann = add_account("ann")
    mother = add_tulip(ann, "Mother")
    child = add_tulip(ann, "Child", ",\"seed_parent_id\":{mother}")
    expect refused_for(set_parent(ann, child, "pollen_parent_id", 99)) == "pollen_parent_id"
    expect ann.delete("/tulips/{mother}").status() == 409
    expect ann.patch("/tulips/{child}", `{"seed_parent_id":null}`).json_at("seed_parent_id")
      == "null"
    expect ann.delete("/tulips/{mother}").status() == 204
  })
}

test "a tulip can't become its own ancestor" {
  with_server(() => {
    ann = add_account("ann")
    expect ann.post("/tulips", `{"name":"First","seed_parent_id":1}`).status() == 400  // its own id
    first = add_tulip(ann, "First")
    second = add_tulip(ann, "Second", ",\"seed_parent_id\":{first}")
    third = add_tulip(ann, "Third", ",\"pollen_parent_id\":{second}")
    for field in ["seed_parent_id", "pollen_parent_id"] {
      for descendant in [first, second, third] {
        refused = set_parent(ann, first, field, descendant)
        expect refused.status() == 409 and refused.contains("its own ancestor")
      }
    }

    expect set_parent(ann, third, "seed_parent_id", first).status() == 200
  })
}

fn insert_tulips(rows: sql.Sql) -> Text {
  try_sql("insert into tulip (id, name, name_key, seed_parent_id, pollen_parent_id) values {rows}")
}

test "the database refuses new tulips that are their own ancestors" {
  with_server(() => {
    expect insert_tulips("(1, 'A', 'a', null, null), (2, 'B', 'b', 1, 1)") == "saved"
    expect insert_tulips("(3, 'C', 'c', 3, null)").contains("recorded before it")
    expect insert_tulips("(3, 'C', 'c', 1, 3)").contains("recorded before it")
    expect insert_tulips("(3, 'C', 'c', 4, 1), (4, 'D', 'd', 2, 3)").contains("recorded before it")
  })
}

test "two corrections at once can't close a loop between them" {
  with_server(() => {
    people = [add_account("ann"), add_account("bo")]
    ids = [add_tulip(people[0], "One"), add_tulip(people[0], "Other")]
    statuses = tasks.map_index(2, i => {
      set_parent(people[i], ids[i], "seed_parent_id", ids[1 - i]).status()
    })

    expect statuses.sorted() == [200, 409]
  })
}

// ## Flowering

test "a tulip has one flowering a year, which can be corrected or removed" {
  with_server(() => {
    ann = add_account("ann")
    id = add_tulip(ann, "Negrita")
    expect set_flowering(ann, id, "2027-04-10", "2027-04-24").status() == 200
    expect set_flowering(ann, id, "2026-04-12", "2026-04-12").status() == 200
    expect set_flowering(ann, id, "2027-04-08", "2027-04-20").status() == 200
    expect ann.delete("/tulips/{id}/flowering/2026").status() == 204
    expect ann.get("/tulips/{id}/flowering").json_at("items")
      == `[{"year":2027,"first_day":"2027-04-08","last_day":"2027-04-20"}]`

    expect set_flowering(ann, id, "2027-04-10", "2027-04-09").status() == 400
    expect set_flowering(ann, id, "2027-04-10", "2028-04-24").status() == 400
    expect set_flowering(ann, id, "2027-02-29", "2027-04-24").status() == 400
    expect set_flowering(ann, id, "0000-04-10", "0000-04-24").status() == 400
    expect set_flowering(ann, 99, "2027-04-10", "2027-04-24").status() == 404
    expect ann.delete("/tulips/{id}").status() == 204
  })
}

// ## Stored pollen

test "a lot of pollen is stored, corrected and deleted" {
  with_server(() => {
    ann = add_account("ann")
    id = add_tulip(ann, "Negrita")
    expect store_pollen(ann, id, "2027-03-02", "2027-05-01").status() == 400  // tomorrow
    expect store_pollen(ann, id, "2027-03-01", "2027-02-28").status() == 400
    expect store_pollen(ann, 99, "2027-03-01", "2027-05-01").status() == 404

    lot = store_pollen(ann, id, "2027-03-01", "2027-05-01").int_at("id")
    expect ann.patch("/pollen/{lot}", `{"usable_until":"2027-02-28"}`).status() == 400
    expect ann.patch("/pollen/{lot}", `{"status":"spoiled"}`).text_at("location") == "Freezer 2"
    expect ann.get("/tulips/{id}/pollen").text_at("items.0.status") == "spoiled"

    expect ann.delete("/tulips/{id}").status() == 409
    expect ann.delete("/pollen/{lot}").status() == 204
    expect ann.get("/tulips/{id}/pollen").int_at("items.size") == 0
  })
}
