// How names and traits are compared, whatever their case and their spaces.
import json
import keys
import sim
import sql
import tasks
import unicode
import server/db { Db }
import server/scenarios { anonymous, start }
import server/test_db
import /src/main
import ./support/records { registered, set_status }
import ./support/searches {
  Query, breeder_with, early_april, last_spring, mid_april, offered, one_fresh_cross, plan_path,
  search_path,
}
import ./support/service {
  add_account, admin, migrations_before, saved_rows, test_keys, try_sql, with_server,
}

with scenarios, Keys, keys.KeyChecks = test_keys()

fn name_body(name: Str) -> Text { json.object().put("name", name).finish() }

test "two people can't register one name, however they spell it" {
  with_server(() => {
    people = [add_account("ann"), add_account("bo")]
    bodies = [`{"name":"Negrita"}`, `{"name":" NEGRITA"}`]
    statuses = tasks.map_index(2, i => people[i].post("/tulips", bodies[i]).status())
    expect statuses.sorted() == [201, 409]
    expect people[0].post("/tulips", `{"name":" "}`).status() == 400
  })
}

test "ß counts as ss, even toward a trait's limit, and a hyphen isn't a space" {
  with_server(() => {
    body = `{"name":"Weiße Dame","traits":["Weiß","WEISS","semi-double","semi double"]}`
    expect admin().post("/tulips", body).json_at("traits")
      == `["weiss","semi-double","semi double"]`
    expect admin().post("/tulips", name_body("WEISSE DAME")).status() == 409
    for (count, status) in [(30, 200), (31, 400)] {
      traits = json.object().put("traits", ["ß".repeat(count)])
      expect admin().patch("/tulips/1", traits.finish()).status() == status
    }
  })
}

// A plan and a search for purple and a strong stem, which is spelled as given.
fn paths_for(strong_stem: Str) -> List<Text> {
  traits: List<Text> = ["purple", strong_stem]
  [plan_path(Query { traits }), search_path(Query { ..last_spring, traits })]
}

test "a trait or a name matches whatever spaces are between its words" {
  with_server(() => {
    bea = breeder_with([early_april, mid_april])
    pasted = json.object().put("traits", ["strong\u{a0}stem", "strong  stem", "strong\tstem"])
    expect bea.patch("/tulips/2", pasted.finish()).json_at("traits") == `["strong stem"]`
    for path in paths_for("strong+stem") + paths_for("strong++stem") {
      expect offered(bea.get(path)) == one_fresh_cross
    }

    for name in ["Queen  of Night", "Queen of\u{a0}Night"] {
      expect bea.post("/tulips", name_body(name)).status() == 409
    }

    expect bea.post("/tulips", name_body("QueenofNight")).status() == 201
    expect bea.post("/tulips", name_body("Big  Smile")).text_at("name") == "Big  Smile"
    expect bea.get("/tulips?name=big+smile").text_at("items.0.name") == "Big  Smile"
  })
}

test "a trait's limit counts a run of spaces as one, and the database refuses any other run" {
  with_server(() => {
    bea = breeder_with([early_april, mid_april])
    for (over, status) in [(0, 200), (1, 400)] {
      traits = json.object().put("traits", ["a \u{a0} {"b".repeat(58 + over)}"])
      expect bea.patch("/tulips/1", traits.finish()).status() == status
    }

    expect try_sql("update tulip set name_key = 'a  b' where id = 1") != "saved"
    expect try_sql("update tulip set traits = array['a', 'b' || chr(160) || 'c']") != "saved"
    expect try_sql("update tulip set name_key = 'a b', traits = array['b c'] where id = 1")
      == "saved"
  })
}

// The id and the name of each tulip that's listed for this name.
fn named(name: Str) -> List<Text> {
  listed = json.parse(admin().get("/tulips?name={name.percent_encode()}").body)
  listed.at("items").items().map(item => "{item.at("id").int()} {item.at("name").text()}")
}

test "tulips that an older build recorded match too, and keep their names even if those now clash" {
  older = migrations_before("constraint single_spaces")
  rows: sql.Sql = """
    insert into tulip (name, name_key, traits) values
      ('Queen of Night', 'queen of night', array['purple']),
      ('Menton', 'menton', array['strong' || chr(160) || 'stem']),
      ('Queen  of Night', 'queen  of night', array[]::text[]);
    insert into flowering
    values (1, 2026, '2026-04-02', '2026-04-14'), (2, 2026, '2026-04-10', '2026-04-18')
    """

  test_db.run(main.main, older, inserts: [rows], () => {
    expect offered(admin().get(plan_path())) == one_fresh_cross
    for id in [1, 3] { set_status(admin(), id, :lost) }
    expect named("queen of night") == ["1 Queen of Night", "3 Queen  of Night"]
    expect admin().post("/tulips", name_body("Queen of Night")).status() == 409
    expect admin().patch("/tulips/2", name_body("Queen of Night")).status() == 409

    // Whichever is renamed, the other goes on holding the name.
    (renamed, left) = each((3, "1 Queen of Night"), (1, "3 Queen  of Night"))
    expect admin().patch("/tulips/{renamed}", name_body("Night Rider")).status() == 200
    expect named("queen of night") == [left]
    expect admin().post("/tulips", name_body("Queen of Night")).status() == 409
    expect admin().patch("/tulips/{renamed}", name_body("Queen of Night")).status() == 409
    expect try_sql("update tulip set name_key = 'night rider' where id = 2") != "saved"
  })
}

fn chars_where(fits: fn(Char) -> Bool) -> List<Char> {
  List.filled_by(0x1_0000, code => Char.of(u32(code))).filter_map(char => char).filter(fits)
}

const white_space: List<Char> = chars_where(char => char.is_space())

fn some_spaces() -> Text {
  List.filled_by(1 + Sim.below(3), _ => "{white_space[Sim.below(white_space.size)]}").join("")
}

fn respaced(text: Str) -> Text {
  text.split(' ').list().map(word => word + some_spaces()).join("")
}

test "the kind or number of spaces between words changes no pair, and makes no name new" {
  with_server(() => {
    bea = breeder_with([early_april, mid_april])
    before = paths_for("strong+stem").map(path => copy bea.get(path).body)
    for _ in 0..20 {
      traits = json.object().put("traits", [respaced("strong stem"), respaced("Strong Stem")])
      expect bea.patch("/tulips/2", traits.finish()).json_at("traits") == `["strong stem"]`

      asked = respaced("strong stem").percent_encode()
      expect paths_for(asked).map(path => copy bea.get(path).body) == before
      expect registered(bea, "?trait={asked}") == ["2 growing"]
      expect named(respaced("queen of night")) == ["1 Queen of Night"]
      expect bea.post("/tulips", name_body(respaced("Queen of Night"))).status() == 409
      expect bea.patch("/tulips/2", name_body(respaced("Queen of Night"))).status() == 409
    }
  })
}

// The old key of a name or a trait was `unicode.name_key`.
test "an older build's tulip is stored as a new one would be, whatever is between its words" {
  older = migrations_before("constraint single_spaces")
  look_alikes: List<Char> = ['\u{1c}', '\u{ad}', '\u{180e}', '\u{200b}', '\u{2060}', '\u{feff}']
  gaps = (white_space + look_alikes).flat_map(char => ["{char}", "{char}{some_spaces()}"])
  test_db.run(main.main, older, autostart: false, () => {
    for at, gap in gaps {
      name = "Tulip{gap}number{gap}{at}"
      traits = ["z{gap}z", "a", "z z", "b{gap}b{gap}b"].map(trait => unicode.name_key(trait))
      with Db = test_db.of_scene() {
        _ = db.execute(db.unchecked("""
          insert into tulip (name, name_key, traits)
          values ({name}, {unicode.name_key(name)}, {Set.of(traits).keys()}::text[])
          """))
      }
    }

    start([])  // This doesn't wait for the migrations.
    expect scenarios.becomes_true(1m, () => anonymous().get("/healthz").end is :status(200))
    migrated = saved_rows().sorted()
    for at in 0..gaps.size {
      expect admin().patch("/tulips/{at + 1}", "\{}").status() == 200
    }

    expect saved_rows().sorted() == migrated
    for at, gap in gaps {
      is_blank = gap.chars.all(char => char.is_space())
      expect (named("tulip number {at}") == ["{at + 1} Tulip{gap}number{gap}{at}"]) == is_blank
    }
  })
}
