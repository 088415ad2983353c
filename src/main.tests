// These tests run the real server beside an empty database, on a simulated network and a clock that
// starts on 2027-03-01.
import json
import keys { FakeKeys }
import tasks
import server/db { Schema }
import server/scenarios { Reply, TestClient, anonymous, as_user }
import server/test_db

with scenarios

const admin_token: Str = "the admin's token for tests"

// The test database accepts any client, so its password is empty.
with Keys, KeyChecks =
  FakeKeys.with_keys([("DATABASE_URL", "".bytes), ("ADMIN_TOKEN", admin_token.bytes)])

fn with_server(scene: fn()) { test_db.run(main, database.Migrations.steps, scene) }

fn with_token(name: Str, token: Str) -> TestClient {
  as_user(name).with_header("authorization", "Bearer {token}")
}

fn admin() -> TestClient { with_token("admin", admin_token) }

fn add_account(name: Str, role: Role = :field_staff) -> TestClient {
  body = json.object().text("name", name).text("role", role.name).finish()
  id = admin().post("/accounts", body).int_at("id")
  with_token(name, admin().post("/accounts/{id}/token", "").text_at("token"))
}

// ## Accounts

test "only an admin hands out tokens, and a new token ends the last one" {
  with_server(() => {
    ann = add_account("ann", :breeder)
    expect ann.post("/tulips", `{"name":"Negrita"}`).status() == 201
    expect anonymous().post("/tulips", `{"name":"Apeldoorn"}`).status() == 401
    expect ann.post("/accounts/2/token", "").status() == 403
    expect admin().post("/accounts/2/token", "").status() == 201
    expect ann.post("/tulips", `{"name":"Apeldoorn"}`).status() == 401
  })
}

// ## Tulips

test "two people can't register one name, however they spell it" {
  with_server(() => {
    people = [add_account("ann"), add_account("bo")]
    bodies = [`{"name":"Negrita"}`, `{"name":" NEGRITA"}`]
    statuses = tasks.map_index(2, i => people[i].post("/tulips", bodies[i]).status())
    expect statuses.sorted() == [201, 409]
    expect people[0].post("/tulips", `{"name":" "}`).status() == 400
  })
}
