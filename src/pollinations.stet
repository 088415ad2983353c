// The crosses that have been made. A pollination is recorded in spring, and its seeds in summer.
// A cross's counts are always added up from these rows, so there's no total to go stale.
import error
import json { Json }
import sql { Row }
import time { Date }
import server/db { Page, Tx }
import server/http { Created }
import server/row
import server/verbs { Verbs }
import ./access { Login, Member }
import ./calendar
import ./parameters { Only, Paging }
import ./rules/yields { Tally, Yield }
import ./tulips

pub fn add_routes(edit router: http.Router<Login>) {
  router.read("GET /pollinations", list_pollinations)
  router.change("POST /pollinations", add_pollination)
  router.change("PATCH /pollinations/:id", correct_pollination)
  router.change("DELETE /pollinations/:id", delete_pollination)
  router.query("GET /crosses/:seed_parent_id/:pollen_parent_id", show_cross)
}

// These are far above any real batch, and keep the totals from overflowing.
type Attempts = Int where 1 <= it <= 100_000
type Seeds = Int where 0 <= it <= 100_000_000

// `seeds` is none until the harvest, and is 0 if that gave nothing.
data NewPollination is Json {
  seed_parent_id: Int,
  pollen_parent_id: Int,
  made_on: Date,
  attempts: Attempts,
  seeds: Seeds? = none,
}

// The parents aren't here, so that a correction can't move counts to another cross.
data Correction is Json, Row { made_on: Date, attempts: Attempts, seeds: Seeds? }

data Pollination is Row {
  id: Int,
  seed_parent_id: Int,
  pollen_parent_id: Int,
  made_on: Date,
  attempts: Int,
  seeds: Int?,
}

Pollination is Json { writes_null = true }

data Filter is http.Query {
  seed_parent_id: Int? = none,
  pollen_parent_id: Int? = none,
  harvested: Bool? = none,
}

fn list_pollinations(
  caller: Member,
  _: Only<Filter, Paging>,
  filter: Filter,
  paging: Paging,
) -> Page<Pollination> {
  var rows = access.pollinations(caller)
  if filter.seed_parent_id is some(id) { rows = rows.where("seed_parent_id = {id}") }
  if filter.pollen_parent_id is some(id) { rows = rows.where("pollen_parent_id = {id}") }
  if filter.harvested is some(wanted) { rows = rows.where("(seeds is not null) = {wanted}") }
  db.page<Pollination>(rows, "id", paging.page())
}

fn check_date(made_on: Date) {
  error.check(made_on <= calendar.today(), "made_on can't be in the future")
}

fn add_pollination(caller: Member, edit tx: Tx, new: NewPollination) -> Created<Pollination> {
  check_date(new.made_on)
  tulips.check_exists(caller, edit tx, "seed_parent_id", new.seed_parent_id)
  tulips.check_exists(caller, edit tx, "pollen_parent_id", new.pollen_parent_id)
  Created(row.required(tx.execute_one<Pollination>("""
    insert into {access.pollinations(caller)}
      (seed_parent_id, pollen_parent_id, made_on, attempts, seeds)
    values ({new.seed_parent_id}, {new.pollen_parent_id}, {new.made_on}, {new.attempts}, {new.seeds})
    returning *
    """)))
}

fn correct_pollination(
  caller: Member,
  edit tx: Tx,
  id: Int,
  patch: http.Patch<Correction>,
) -> Pollination {
  rows = access.pollinations(caller)
  new = patch.applied_to(error.found(tx.one<Correction>("select * from {rows} where id = {id}")))
  check_date(new.made_on)
  row.required(tx.execute_one<Pollination>("""
    update {rows} set made_on = {new.made_on}, attempts = {new.attempts}, seeds = {new.seeds}
    where id = {id} returning *
    """))
}

fn delete_pollination(caller: Member, edit tx: Tx, id: Int) {
  tx.must_change("delete from {access.pollinations(caller)} where id = {id}")
}

// A Tally as it's sent.
pub data Harvested { attempts: Int, seeds: Int, seeds_per_attempt: Yield? }
pub Harvested is Json { writes_null = true }

pub spec fn Harvested.shows(self, tally: Tally) -> Bool {
  @attempts == tally.attempts and @seeds == tally.seeds and match @seeds_per_attempt {
    none => @attempts == 0
    some(yield) => yield.units * @attempts <= @seeds * 100 < (yield.units + 1) * @attempts
  }
}

pub fn Harvested.new(tally: Tally) -> Harvested {
  claim result.shows(tally)

  Harvested {
    attempts: tally.attempts,
    seeds: tally.seeds,
    seeds_per_attempt: tally.seeds_per_attempt(),
  }
}

data Totals is Row { attempts: Size, seeds: Size, awaiting: Size }
data CrossCounts is Json { harvested: Harvested, attempts_awaiting_harvest: Int }

fn show_cross(
  caller: Member,
  edit tx: Tx,
  seed_parent_id: Int,
  pollen_parent_id: Int,
) -> CrossCounts {
  for id in [seed_parent_id, pollen_parent_id] { _ = tulips.find(caller, edit tx, id) }
  Totals { attempts, seeds, awaiting } = row.required(tx.one<Totals>("""
    select coalesce(sum(attempts) filter (where seeds is not null), 0) as attempts,
      coalesce(sum(seeds), 0) as seeds,
      coalesce(sum(attempts) filter (where seeds is null), 0) as awaiting
    from {access.pollinations(caller)}
    where seed_parent_id = {seed_parent_id} and pollen_parent_id = {pollen_parent_id}
    """))

  CrossCounts {
    harvested: Harvested(Tally { attempts, seeds }),
    attempts_awaiting_harvest: awaiting,
  }
}
