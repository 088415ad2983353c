// Setting up tulips for a search or a plan, asking for one, and summing up its reply.
import json
import server/scenarios { Reply, TestClient }
import ./records { add_tulip, set_flowering }
import ./service { add_account }

// ## Tulips

// Details for `add_tulip`.
pub const early_purple: Str = `,"traits":["early","purple","fringed"]`
pub const strong: Str = `,"traits":["strong stem"]`

// Adds a tulip that flowers between two days of April 2027.
pub fn add_april_tulip(
  client: TestClient,
  name: Str,
  details: Str,
  first: Int = 10,
  last: Int = 20,
) -> Int {
  id = add_tulip(client, name, details)
  _ = set_flowering(client, id, "2027-04-{first.zero_pad(2)}", "2027-04-{last.zero_pad(2)}")
  id
}

// Flowerings of last spring. Only the first two overlap.
pub const early_april: (Str, Str) = ("2026-04-02", "2026-04-14")
pub const mid_april: (Str, Str) = ("2026-04-10", "2026-04-18")
pub const late_april: (Str, Str) = ("2026-04-20", "2026-04-28")
pub const early_may: (Str, Str) = ("2026-05-01", "2026-05-12")

// Adds a tulip for each flowering, and returns a breeder. Only tulip 1 is purple, and the others
// have a strong stem.
pub fn breeder_with(flowerings: [(Str, Str)]) -> TestClient {
  bea = add_account("bea", :breeder)
  for at, (first_day, last_day) in flowerings {
    id = match at {
      0 => add_tulip(bea, "Queen of Night", `,"traits":["purple"]`)
      1 => add_tulip(bea, "Menton", strong)
      else => add_tulip(bea, "Tulip {at + 1}", strong)
    }

    expect set_flowering(bea, id, first_day, last_day).status() == 200
  }

  bea
}

// ## Requests

// What a search or a plan is asked. Its traits are written as they're sent in the URL.
pub data Query {
  traits: List<Text> = ["purple", "strong+stem"],
  generations: Int = 2,
  from: Text? = "2027-01-07",
  limit: Int? = none,
}

pub const last_spring = Query { from: "2026-03-01" }

fn query_string(query: Query) -> Text {
  var parts = query.traits.map(trait => "trait={trait}")
  parts.push("generations={query.generations}")
  if query.from is some(from) { parts.push("from={from}") }
  if query.limit is some(limit) { parts.push("limit={limit}") }
  parts.join("&")
}

pub fn search_path(query: Query = Query {}) -> Text { "/pairs?{query_string(query)}" }

pub fn plan_path(query: Query = Query {}, keep_days: Int? = 30) -> Text {
  path = "/plan?{query_string(query)}"
  if keep_days is some(days) { "{path}&keep_days={days}" } else { path }
}

pub const three_traits = Query { traits: ["early", "Purple", "strong%20stem"], from: none }
pub const todays_search: Text = search_path(three_traits)

// ## Replies

// Gives two dates of the reply's year without that year, as in "04-12..04-15".
fn days_at(found: Reply, first: Str, last: Str) -> Text {
  from = found.text_at("from")
  [first, last].map(path => copy found.text_at(path).trim_prefix(from[..5])).join("..")
}

// Each pair's parents, days and pollen. The seed parent comes first, as breeders write it.
pub fn offered(found: Reply) -> List<Text> {
  List.filled_by(found.int_at("pairs.size"), at => {
    pair = "pairs.{at}"
    var pollen = found.text_at("{pair}.pollen.source")
    if pollen == "to_collect" {
      pollen += " {days_at(found, "{pair}.pollen.collect_from", "{pair}.pollen.collect_by")}"
    }

    days = days_at(found, "{pair}.first_day", "{pair}.last_day")
    "{found.int_at("{pair}.seed_parent.id")} x {found.int_at("{pair}.pollen_parent.id")} {days} {pollen}"
  })
}

// What's offered for tulips of `early_april` and `mid_april`.
pub const one_fresh_cross: List<Text> = ["1 x 2 04-10..04-14 fresh"]

// The counts of pairs that aren't 0.
pub fn outcomes(found: Reply) -> List<Text> {
  json.decode<Map<Text, Int>>(found.json_at("pairs_covering_goal"))
    .filter_map((name, count) => if count > 0 { "{name} {count}" } else { none })
}

pub fn flowering_json(first_day: Str, last_day: Str, is_expected: Bool) -> Text {
  json.object()
    .put("first_day", first_day)
    .put("last_day", last_day)
    .put("expected", is_expected)
    .finish()
}
