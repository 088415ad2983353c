// The days on which each tulip flowers, with one record for each year.
import error
import json { Json }
import sql { Row }
import time { Date }
import server/db { Page, Tx }
import server/http
import server/verbs { Verbs }
import ./access { Login, Member }
import ./parameters { Only, Paging }
import ./tulips

pub fn add_routes(edit router: http.Router<Login>) {
  router.query("GET /tulips/:id/flowering", list_flowering)
  router.change("PUT /tulips/:id/flowering/:year", set_flowering)
  router.change("DELETE /tulips/:id/flowering/:year", delete_flowering)
}

data Dates is Json { first_day: Date, last_day: Date }
data Flowering is Json, Row { year: Int, first_day: Date, last_day: Date }

fn list_flowering(
  caller: Member,
  edit tx: Tx,
  id: Int,
  _: Only<Paging>,
  paging: Paging,
) -> Page<Flowering> {
  _ = tulips.find(caller, edit tx, id)
  tx.page<Flowering>(access.flowering(caller).where("tulip_id = {id}"), "year", paging.page())
}

fn set_flowering(caller: Member, edit tx: Tx, id: Int, year: Int, dates: Dates) -> Flowering {
  Dates { first_day, last_day } = dates
  _ = tulips.find(caller, edit tx, id)
  error.check(first_day.year == year and last_day.year == year, "both days must be in {year}")
  error.check(first_day <= last_day, "last_day can't be before first_day")

  tx.execute("""
    insert into {access.flowering(caller)} (tulip_id, year, first_day, last_day)
    values ({id}, {year}, {first_day}, {last_day})
    on conflict (tulip_id, year) do update set first_day = {first_day}, last_day = {last_day}
    """)
  Flowering { year, first_day, last_day }
}

fn delete_flowering(caller: Member, edit tx: Tx, id: Int, year: Int) {
  tx.must_change("delete from {access.flowering(caller)} where tulip_id = {id} and year = {year}")
}
