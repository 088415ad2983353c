// Entering records through the routes, and reading them back.
import json
import server/scenarios { Reply, TestClient }
import /src/tulips

// `details` has any other fields, each with a comma before it.
pub fn add_tulip(client: TestClient, name: Str, details: Str = "") -> Int {
  client.post("/tulips", "\{\"name\":\"{name}\"{details}}").int_at("id")
}

pub fn set_parent(client: TestClient, child: Int, field: Str, parent: Int) -> Reply {
  client.patch("/tulips/{child}", json.object().int(field, parent).finish())
}

pub fn set_status(client: TestClient, id: Int, status: tulips.Status) {
  reply = client.patch("/tulips/{id}", json.object().put("status", status.name).finish())
  expect reply.status() == 200 and reply.text_at("status") == status.name
}

pub fn set_flowering(client: TestClient, tulip: Int, first_day: Str, last_day: Str) -> Reply {
  body = json.object().text("first_day", first_day).text("last_day", last_day).finish()
  client.put("/tulips/{tulip}/flowering/{first_day[..4]}", body)
}

pub fn store_pollen(client: TestClient, tulip: Int, collected_on: Str, usable_until: Str) -> Reply {
  body = json.object().text("collected_on", collected_on).text("usable_until", usable_until)
  client.post("/tulips/{tulip}/pollen", body.text("location", "Freezer 2").finish())
}

pub fn pollinate(
  client: TestClient,
  seed_parent: Int,
  pollen_parent: Int,
  attempts: Int,
  seeds: Int? = none,
  made_on: Str = "2026-04-20",
) -> Reply {
  var body = json.object()
    .int("seed_parent_id", seed_parent)
    .int("pollen_parent_id", pollen_parent)
    .text("made_on", made_on)
    .int("attempts", attempts)
  if seeds is some(count) { body = body.int("seeds", count) }
  client.post("/pollinations", body.finish())
}

// Each tulip gets two of every kind of record. Returns the ids of the tulips.
pub fn add_records(client: TestClient) -> (Int, Int) {
  (a, b) = (add_tulip(client, "A"), add_tulip(client, "B"))
  for (id, partner) in [(a, b), (b, a)] {
    for year in [2025, 2026] {
      _ = set_flowering(client, id, "{year}-04-10", "{year}-04-20")
      _ = store_pollen(client, id, "{year}-04-12", "2027-04-30")
      _ = pollinate(client, id, partner, 2, 100)
    }
  }

  (a, b)
}

// Each listed tulip's id and status.
pub fn registered(client: TestClient, query: Str = "") -> List<Text> {
  found = client.get("/tulips{query}")
  List.filled_by(found.int_at("items.size"), at => {
    "{found.int_at("items.{at}.id")} {found.text_at("items.{at}.status")}"
  })
}

// Returns the harvested attempts, their seeds, and the attempts that await their harvest.
pub fn cross_counts(client: TestClient, seed_parent: Int, pollen_parent: Int) -> (Int, Int, Int) {
  cross = client.get("/crosses/{seed_parent}/{pollen_parent}")
  (
    cross.int_at("harvested.attempts"),
    cross.int_at("harvested.seeds"),
    cross.int_at("attempts_awaiting_harvest"),
  )
}
