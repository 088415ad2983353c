// These tests run the real server beside an empty database, on a simulated network and a clock that
// starts on 2027-03-01.
import json
import keys { FakeKeys }
import tasks
import server/db { Schema }
import server/scenarios { Reply, TestClient, anonymous, as_user }
import server/test_db

with scenarios

const admin_token: Str = "the admin's token for tests"

// The test database accepts any client, so its password is empty.
with Keys, KeyChecks =
  FakeKeys.with_keys([("DATABASE_URL", "".bytes), ("ADMIN_TOKEN", admin_token.bytes)])

fn with_server(scene: fn()) { test_db.run(main, database.Migrations.steps, scene) }

fn with_token(name: Str, token: Str) -> TestClient {
  as_user(name).with_header("authorization", "Bearer {token}")
}

fn admin() -> TestClient { with_token("admin", admin_token) }

fn add_account(name: Str, role: Role = :field_staff) -> TestClient {
  body = json.object().text("name", name).text("role", role.name).finish()
  id = admin().post("/accounts", body).int_at("id")
  with_token(name, admin().post("/accounts/{id}/token", "").text_at("token"))
}

// ## Accounts

test "only an admin hands out tokens, and a new token ends the last one" {
  with_server(() => {
    ann = add_account("ann", :breeder)
    expect ann.post("/tulips", `{"name":"Negrita"}`).status() == 201
    expect anonymous().post("/tulips", `{"name":"Apeldoorn"}`).status() == 401
    expect ann.post("/accounts/2/token", "").status() == 403
    expect admin().post("/accounts/2/token", "").status() == 201
    expect ann.post("/tulips", `{"name":"Apeldoorn"}`).status() == 401
  })
}

// ## Tulips

// `details` has any other fields, each with a comma before it.
fn add_tulip(client: TestClient, name: Str, details: Str = "") -> Int {
  client.post("/tulips", "\{\"name\":\"{name}\"{details}}").int_at("id")
}

test "two people can't register one name, however they spell it" {
  with_server(() => {
    people = [add_account("ann"), add_account("bo")]
    bodies = [`{"name":"Negrita"}`, `{"name":" NEGRITA"}`]
    statuses = tasks.map_index(2, i => people[i].post("/tulips", bodies[i]).status())
    expect statuses.sorted() == [201, 409]
    expect people[0].post("/tulips", `{"name":" "}`).status() == 400
  })
}

test "a tulip is described, found, corrected and deleted" {
  with_server(() => {
    ann = add_account("ann")
    id = add_tulip(ann, "Negrita", `,"traits":["Purple ","early","purple"]`)
    other = add_tulip(ann, "Apeldoorn", `,"traits":["red","early"],"pollen_fertility":"sterile"`)
    expect ann.get("/tulips/{id}").json_at("traits") == `["purple","early"]`
    expect ann.get("/tulips?trait=early").int_at("items.size") == 2
    expect ann.get("/tulips?trait=early&trait=PURPLE").int_at("items.size") == 1
    expect ann.get("/tulips?name=apeldoorn").text_at("items.0.pollen_fertility") == "sterile"

    corrected = ann.patch("/tulips/{id}", `{"seed_fertility":"fertile"}`)
    expect corrected.text_at("seed_fertility") == "fertile"
    expect corrected.text_at("pollen_fertility") == "unknown"
    expect corrected.json_at("traits") == `["purple","early"]`
    expect ann.patch("/tulips/{other}", `{"name":"negrita"}`).text_at("code") == "name_taken"
    expect ann.patch("/tulips/{id}", `{"traits":[" "]}`).status() == 400

    expect ann.delete("/tulips/{id}").status() == 204
    expect ann.get("/tulips/{id}").status() == 404
    expect ann.patch("/tulips/{id}", `{}`).status() == 404
  })
}

test "two people who correct one tulip at once both have their way" {
  with_server(() => {
    people = [add_account("ann"), add_account("bo")]
    id = add_tulip(people[0], "Negrita")
    bodies = [`{"traits":["purple"]}`, `{"pollen_fertility":"sterile"}`]
    expect tasks.map_index(2, i => people[i].patch("/tulips/{id}", bodies[i]).status())
      == [200, 200]
    saved = people[0].get("/tulips/{id}")
    expect saved.text_at("traits.0") == "purple" and saved.text_at("pollen_fertility") == "sterile"
  })
}
