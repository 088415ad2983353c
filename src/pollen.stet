// The lots of pollen that have been put in storage.
import error
import json { Json }
import sql { Row }
import time { Date }
import server/db { Page, Tx }
import server/http { Created }
import server/row
import server/row_ids { Id }
import server/verbs { Verbs }
import ./access { Login, Member, PollenLots }
import ./calendar
import ./parameters { Only, Paging }
import ./tulips

pub fn add_routes(edit router: http.Router<Login>) {
  router.query("GET /tulips/:id/pollen", list_lots)
  router.change("POST /tulips/:id/pollen", add_lot)
  router.change("PATCH /pollen/:id", correct_lot)
  router.change("DELETE /pollen/:id", delete_lot)
}

type Location = Text where it.char_count() <= 100

pub type Status = stored | used_up | spoiled
pub Status is Json
pub Status is Row

// What staff may say of a lot.
data Details is Json, Row {
  collected_on: Date,
  usable_until: Date,
  location: Location = "",
  status: Status = :stored,
}

pub data Lot is Json, Row {
  id: Id<PollenLots>,
  tulip_id: Int,
  collected_on: Date,
  usable_until: Date,
  location: Text,
  status: Status,
}

fn Details.check_dates(self) {
  error.check(@collected_on <= calendar.today(), "collected_on can't be in the future")
  error.check(@collected_on <= @usable_until, "usable_until can't be before collected_on")
}

fn list_lots(caller: Member, edit tx: Tx, id: Int, _: Only<Paging>, paging: Paging) -> Page<Lot> {
  _ = tulips.find(caller, edit tx, id)
  tx.page<Lot>(access.pollen_lots(caller).where("tulip_id = {id}"), "id", paging.page())
}

fn add_lot(caller: Member, edit tx: Tx, id: Int, new: Details) -> Created<Lot> {
  _ = tulips.find(caller, edit tx, id)
  new.check_dates()
  Created(row.required(tx.execute_one<Lot>("""
    insert into {access.pollen_lots(caller)} (tulip_id, collected_on, usable_until, location, status)
    values ({id}, {new.collected_on}, {new.usable_until}, {new.location}, {new.status})
    returning *
    """)))
}

fn correct_lot(caller: Member, edit tx: Tx, id: Int, patch: http.Patch<Details>) -> Lot {
  lots = access.pollen_lots(caller)
  new = patch.applied_to(error.found(tx.one<Details>("select * from {lots} where id = {id}")))
  new.check_dates()
  row.required(tx.execute_one<Lot>("""
    update {lots}
    set collected_on = {new.collected_on}, usable_until = {new.usable_until},
      location = {new.location}, status = {new.status}
    where id = {id} returning *
    """))
}

fn delete_lot(caller: Member, edit tx: Tx, id: Int) {
  tx.must_change("delete from {access.pollen_lots(caller)} where id = {id}")
}
