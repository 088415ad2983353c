// The register of tulips. A tulip is a cultivar or a seedling, with all the bulbs grown from it.
import error
import json { Json }
import sql { Row }
import unicode
import server/db { Page, Tx }
import server/http { Created }
import server/row
import server/row_ids { Id }
import server/verbs { Verbs }
import ./access { Login, Member, Tulips }
import ./parameters { Only, Paging }

pub fn add_routes(edit router: http.Router<Login>) {
  router.read("GET /tulips", list_tulips)
  router.change("POST /tulips", add_tulip)
  router.query("GET /tulips/:id", find)
  router.change("PATCH /tulips/:id", correct_tulip)
  router.change("DELETE /tulips/:id", delete_tulip)
}

// Names and traits are compared in this form, which ignores case and white space at either end, and
// has one plain space for each run of it inside.
fn key_of(typed: Str) -> Text { unicode.words(unicode.name_key(typed)).join(" ") }

type Name = Text
  where it.char_count() <= 100 and not unicode.trim(it).is_empty(),
    "must have 1 to 100 characters, and not be blank"

pub type Trait = Text
  where 1 <= key_of(it).char_count() <= 60, "must have 1 to 60 characters, and not be blank"

type Traits = List<Trait> where it.size <= 100, "can have at most 100 traits"

// Traits are stored as their keys, so that "Purple " is "purple".
pub fn trait_keys(traits: [Trait]) -> List<Text> {
  Set.of(traits.map(trait => key_of(trait))).keys()
}

pub type Fertility = fertile | sterile | unknown
pub Fertility is Json
pub Fertility is Row

// What a search or a plan may use of a tulip. A lost one's bulbs are gone, but its stored pollen is
// still wanted. Nothing is wanted of a discarded one. Whatever its status, a tulip counts as an
// ancestor, and its harvests count in the ranking. src/inventory.stet applies these columns.
pub table Status | flowers: Bool | gives_pollen: Bool | offers_traits: Bool {
  growing        | true          | true               | true
  lost           | false         | true               | true
  discarded      | false         | false              | false
}

pub Status is Json
pub Status is Row

pub fn Status.is_unused(self) -> Bool { not (@flowers or @gives_pollen or @offers_traits) }

// What staff may say of a tulip.
data Details is Json, Row {
  name: Name,
  traits: Traits = [],
  seed_fertility: Fertility = :unknown,
  pollen_fertility: Fertility = :unknown,
  seed_parent_id: Int? = none,
  pollen_parent_id: Int? = none,
  status: Status = :growing,
}

pub data Tulip is Row {
  id: Id<Tulips>,
  name: Text,
  traits: List<Text>,
  seed_fertility: Fertility,
  pollen_fertility: Fertility,
  seed_parent_id: Int?,
  pollen_parent_id: Int?,
  status: Status,
}

pub Tulip is Json { writes_null = true }

// Fails with 404 if there's no such tulip.
pub fn find(caller: Member, edit tx: Tx, id: Int) -> Tulip {
  error.found(tx.find<Tulip>(access.tulips(caller), id))
}

// Fails with 400 if the body's `field` names a tulip that doesn't exist.
pub fn check_exists(caller: Member, edit tx: Tx, field: Str, id: Int) {
  found = tx.one<Int>("select id from {access.tulips(caller)} where id = {id}")
  _ = error.check_field(field, found, "isn't a tulip's id")
}

// An empty `status=` is read as some(none), so that it can be refused.
data Filter is http.Query { name: Name? = none, trait: List<Trait> = [], status: Status?? = none }

fn list_tulips(
  caller: Member,
  _: Only<Filter, Paging>,
  filter: Filter,
  paging: Paging,
) -> Page<Tulip> {
  var rows = access.tulips(caller).where("traits @> {trait_keys(filter.trait)}::text[]")
  if filter.name is some(name) { rows = rows.where("name_key = {key_of(name)}") }
  if filter.status is some(given) {
    status = error.check_field("status", given, "can't be empty")
    rows = rows.where("status = {status}")
  }

  db.page<Tulip>(rows, "id", paging.page())
}

fn add_tulip(caller: Member, edit tx: Tx, new: Details) -> Created<Tulip> {
  check_name(caller, edit tx, new.name, none)
  check_parents(caller, edit tx, new)
  Created(row.required(tx.execute_one<Tulip>("""
    insert into {access.tulips(caller)}
      (name, name_key, traits, seed_fertility, pollen_fertility, seed_parent_id, pollen_parent_id,
        status)
    values ({new.name}, {key_of(new.name)}, {trait_keys(new.traits)}::text[],
      {new.seed_fertility}, {new.pollen_fertility}, {new.seed_parent_id}, {new.pollen_parent_id},
      {new.status})
    returning *
    """)))
}

fn correct_tulip(caller: Member, edit tx: Tx, id: Int, patch: http.Patch<Details>) -> Tulip {
  current = error.found(tx.one<Details>("select * from {access.tulips(caller)} where id = {id}"))
  new = patch.applied_to(current)
  check_name(caller, edit tx, new.name, id)
  check_parents(caller, edit tx, new)
  key = key_of(new.name)
  row.required(tx.execute_one<Tulip>("""
    update {access.tulips(caller)}
    set name = {new.name}, name_key = {key},
      namesake = case when name_key = {key} then namesake else 0 end,
      traits = {trait_keys(new.traits)}::text[],
      seed_fertility = {new.seed_fertility}, pollen_fertility = {new.pollen_fertility},
      seed_parent_id = {new.seed_parent_id}, pollen_parent_id = {new.pollen_parent_id},
      status = {new.status}
    where id = {id} returning *
    """))
}

// Tulips that were recorded while spaces told names apart may share one. Each of those may keep it,
// and no other may take it, though the unique key only covers the first of them.
fn check_name(caller: Member, edit tx: Tx, name: Name, own_id: Int?) {
  key = key_of(name)
  holders = tx.all<Int>("select id from {access.tulips(caller)} where name_key = {key} order by id")
  if holders.first() is some(holder) and not holders.any(id => own_id == id) {
    fail error.conflict("tulip {holder} has that name", code: "name_taken")
  }
}

fn check_parents(caller: Member, edit tx: Tx, new: Details) {
  if new.seed_parent_id is some(id) { check_exists(caller, edit tx, "seed_parent_id", id) }
  if new.pollen_parent_id is some(id) { check_exists(caller, edit tx, "pollen_parent_id", id) }
}

// The foreign keys refuse this with 409 while another record needs the tulip.
fn delete_tulip(caller: Member, edit tx: Tx, id: Int) {
  tx.must_change("delete from {access.tulips(caller)} where id = {id}")
}
