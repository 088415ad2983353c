// Starting the server, signing in to it, and reaching its database. A scene runs the real server
// beside an empty database, on a simulated network and a clock that starts on 2027-03-01.
import json
import keys { FakeKeys }
import sql
import server/db { Db, Schema }
import server/scenarios { Reply, TestClient, as_user }
import server/test_db
import /src/access { Role }
import /src/database
import /src/main

pub const admin_token: Str = "the admin's token for tests"

// The test database accepts any client, so its password is empty.
pub fn test_keys(token: Str = admin_token) -> FakeKeys {
  FakeKeys.with_keys([("DATABASE_URL", "".bytes), ("ADMIN_TOKEN", token.bytes)])
}

pub fn with_server(scene: fn()) { test_db.run(main.main, database.Migrations.steps, scene) }

// The migrations of an older build, which lacked the first one that has these words in its SQL.
pub fn migrations_before(words: Str) -> List<db.Step> {
  steps = database.Migrations.steps
  at = steps.find_where(step => step.statement().with_placeholders().contains(words))
  steps[..at else panic("no migration has those words")]
}

// ## Clients

pub fn with_token(name: Str, token: Str) -> TestClient {
  as_user(name).with_header("authorization", "Bearer {token}")
}

pub fn admin() -> TestClient { with_token("admin", admin_token) }

pub fn add_account_without_token(name: Str, role: Role) -> Int {
  body = json.object().text("name", name).text("role", role.name).finish()
  reply = admin().post("/accounts", body)
  expect reply.status() == 201
  reply.int_at("id")
}

// Returns a client who has the account's new token.
pub fn give_token(giver: TestClient, id: Int) -> TestClient {
  with_token("account {id}", giver.post("/accounts/{id}/token", "").text_at("token"))
}

pub fn add_account(name: Str, role: Role = :field_staff) -> TestClient {
  give_token(admin(), add_account_without_token(name, role))
}

// Whether the list of accounts says that each has a token, in order of id.
pub fn have_tokens(client: TestClient, query: Str = "") -> List<Bool> {
  page = json.parse(client.get("/accounts{query}").body)
  listed = page.at("items").items().map(item => item.at("has_token").bool())
  next = page.at("next").opt_text() else return listed
  listed + have_tokens(client, "?after={next}")
}

pub fn with_key(client: TestClient, key: Str) -> TestClient {
  client.with_header("idempotency-key", key)
}

// The HTTP status that each client gets for this path.
pub fn get_statuses(clients: [TestClient], path: Str) -> List<Int> {
  clients.map(client => client.get(path).status())
}

// The field that a 400 names.
pub fn refused_for(reply: Reply) -> Text {
  expect reply.status() == 400
  reply.text_at("field")
}

// ## The database

// Sends a statement past the routes, as a route that's added later might.
pub fn try_sql(statement: sql.Sql) -> Text {
  with Db = test_db.of_scene() {
    db.transaction(tx => _ = tx.execute(db.unchecked(statement))) catch e { return "{e}" }
  }

  "saved"
}

pub fn saved_rows() -> List<Text> {
  test_db.rows("""
    select 'tulip ' || t::text from tulip t
    union all select 'flowering ' || f::text from flowering f
    union all select 'lot ' || l::text from pollen_lot l
    union all select 'pollination ' || p::text from pollination p
    """)
    .map(row => row[0] else panic("a row isn't null"))
}
