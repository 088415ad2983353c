// Recording pollinations, and counting each cross's attempts and seeds.
import keys
import tasks
import server/scenarios
import ./support/records { add_records, add_tulip, cross_counts, pollinate }
import ./support/service { add_account, refused_for, saved_rows, test_keys, with_server }

with scenarios, Keys, keys.KeyChecks = test_keys()

test "a cross and its reverse keep their own counts, through a harvest and a deletion" {
  with_server(() => {
    ann = add_account("ann")
    (a, b) = (add_tulip(ann, "A"), add_tulip(ann, "B"))
    mistake = pollinate(ann, a, b, 2, 100).int_at("id")
    later = pollinate(ann, a, b, 3).int_at("id")
    expect cross_counts(ann, b, a) == (0, 0, 0)
    expect pollinate(ann, b, a, 7, 0).status() == 201
    expect cross_counts(ann, a, b) == (2, 100, 3) and cross_counts(ann, b, a) == (7, 0, 0)
    expect ann.get("/pollinations?harvested=false").int_at("items.0.id") == later
    expect ann.get("/pollinations?seed_parent_id={a}").int_at("items.size") == 2
    expect ann.get("/pollinations?pollen_parent_id={a}").int_at("items.size") == 1

    expect ann.patch("/pollinations/{later}", `{"seeds":50}`).status() == 200
    expect cross_counts(ann, a, b) == (5, 150, 0)
    expect ann.delete("/pollinations/{mistake}").status() == 204
    expect cross_counts(ann, a, b) == (3, 50, 0) and cross_counts(ann, b, a) == (7, 0, 0)
    expect ann.get("/crosses/{a}/{b}").json_at("harvested.seeds_per_attempt") == "16.66"
    expect ann.delete("/tulips/{a}").status() == 409
  })
}

test "a selfing is recorded, and changes neither pollen nor fertility" {
  with_server(() => {
    ann = add_account("ann")
    (a, _) = add_records(ann)
    before = saved_rows()
    expect pollinate(ann, a, a, 3, 40).status() == 201
    expect cross_counts(ann, a, a) == (3, 40, 0)
    expect before.all(row => saved_rows().has(row))
    selfed = ann.post("/tulips", `{"name":"C","seed_parent_id":1,"pollen_parent_id":1}`)
    expect selfed.status() == 201
  })
}

test "an impossible pollination is refused" {
  with_server(() => {
    ann = add_account("ann")
    (a, b) = (add_tulip(ann, "A"), add_tulip(ann, "B"))
    expect pollinate(ann, a, b, 0).status() == 400
    expect pollinate(ann, a, b, 1, -1).status() == 400
    expect pollinate(ann, a, b, 1, made_on: "2027-03-02").status() == 400
    expect refused_for(pollinate(ann, a, 99, 1)) == "pollen_parent_id"
    expect ann.get("/crosses/{a}/99").status() == 404

    id = pollinate(ann, a, b, 1).int_at("id")
    expect ann.patch("/pollinations/{id}", `{"made_on":"2027-03-02"}`).status() == 400
    expect ann.patch("/pollinations/{id}", `{"seed_parent_id":2}`).status() == 400
  })
}

test "people who record both directions at once lose no counts, and mix none" {
  with_server(() => {
    people = [add_account("ann"), add_account("bo")]
    ids = [add_tulip(people[0], "A"), add_tulip(people[0], "B")]
    statuses = tasks.map_index(4, i => {
      pollinate(people[i / 2], ids[i % 2], ids[1 - i % 2], i + 1, 10.pow(i)).status()
    })

    expect statuses == [201, 201, 201, 201]
    expect cross_counts(people[0], ids[0], ids[1]) == (4, 101, 0)
    expect cross_counts(people[0], ids[1], ids[0]) == (6, 1010, 0)
  })
}
