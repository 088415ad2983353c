// The routes of the breeder's search for pairs, and of the plan, which looks ahead to a spring.
import time { Date }
import server/db
import server/http
import server/verbs { Verbs }
import ./access { Breeder, Login }
import ./answers
import ./calendar
import ./inventory
import ./parameters { Only }
import ./reply { Answer }
import ./rules/pairing { Goal, Limit }
import ./rules/timing { KeepDays }
import ./tulips { Trait }

pub fn add_routes(edit router: http.Router<Login>) {
  // A search compares every two available tulips, so a loose goal in a huge nursery takes a while.
  // `cpu` and `memory` are for the old tulips and harvests that `inventory.load` has to read.
  router.with(http.Options { time_limit: 5m, slow: :finish, cpu: 10s, memory: 2 << 30 }, group => {
    group.read("GET /pairs", show_search)
    group.read("GET /plan", show_plan)
  })
}

type Traits = List<Trait> where 1 <= it.size <= 64, "must be given 1 to 64 times"

data Search is http.Query {
  trait: Traits,
  generations: Size,
  from: Date? = none,
  limit: Limit = 20,
}

// A Bool would also take other words, such as "1".
type TrueOrFalse = Text where it == "true" or it == "false", "must be true or false"

// What a plan takes besides.
data Planning is http.Query { keep_days: KeepDays, new_only: TrueOrFalse = "false" }

fn show_search(breeder: Breeder, request: http.Request, _: Only<Search>, search: Search) -> Answer {
  respond(breeder, request, search.goal())
}

fn show_plan(
  breeder: Breeder,
  request: http.Request,
  _: Only<Planning, Search>,
  planning: Planning,
  search: Search,
) -> Answer {
  (keep_days, new_only) = (planning.keep_days, planning.new_only == "true")
  respond(breeder, request, Goal { ..search.goal(), kind: :plan(keep_days, new_only) })
}

fn Search.goal(self) -> Goal {
  Goal {
    traits: tulips.trait_keys(@trait),
    generations: @generations,
    from: (@from else calendar.today()).day_number(),
    limit: @limit,
  }
}

fn respond(breeder: Breeder, request: http.Request, goal: Goal) -> Answer {
  // The snapshot ends first, so that a long search doesn't hold a connection.
  records = db.snapshot(tx => inventory.load(breeder.member, edit tx, goal))
  request.compute(() => answers.answer(records, goal))
}
