// Who is calling, and which rows they may reach. A statement takes each table from one of these
// functions, and each of them needs a caller whose token has just been checked.

import error
import json { Json }
import keys
import sql { Row }
import server/auth
import server/db { Tx }
import server/http { SignedIn, Staff }
import server/row_ids { Id }
import server/tables
import server/verbs

// ## Callers

// In order of rank, since the library knows a role by its number. What the library calls Staff is
// an admin here.
pub type Role = field_staff | breeder | admin
pub Role is Json
pub Role is Row

// The account that a request signed in as, and the stored token that it sent, if it sent one.
pub type Login { account_id: Int, token_hash: [u8; 32]? }

// The first migration adds this account, which is an admin. It signs in by ADMIN_TOKEN alone.
pub const first_admin_id = 1

data TokenHolder is Row { id: Int, role: Role, token_era: Int }

// Account 1's token is a setting. Every other is stored, as its hash.
pub fn sign_in(request: http.SignInRequest, admin_token: keys.Key) -> auth.SignIn<Login> {
  // Rule 8, whatever the database holds.
  claim if result is :known(caller) and caller.caller_id.account_id == 1 {
    auth.verify_key(given: request.bearer(), k: admin_token) returned some(_)
  }

  proof = auth.verify_key("ADMIN_TOKEN", request.bearer(), admin_token) catch e {
    return auth.key_unavailable(e)
  }

  if proof is not none {
    admin = Login { account_id: first_admin_id, token_hash: none }
    return auth.by_proof_lookup_with_id(proof, _ => :found(admin, Int(Role.admin)), id_as_text)
  }

  auth.by_hash_with_id(request.bearer(), find_login, id_as_text)
}

fn find_login(take token_hash: [u8; 32]) -> auth.LookupResult<Login> {
  holder =
    Accounts.whole().find_by_token<TokenHolder>("token_hash", token_hash) else return :unknown
  if holder.id == first_admin_id { return :unknown }
  if db.one<Int>("select era from {TokenEra.rows()}") != holder.token_era { return :unknown }
  :found(Login { account_id: holder.id, token_hash }, Int(holder.role))
}

// Idempotency keys go by this, so they outlast a change of token.
fn id_as_text(login: Login) -> Text { "{login.account_id}" }

// `sign_in` runs as a request's headers arrive, and the client can hold its body back. So each
// caller below looks the token up again, in the route's own transaction if it has one.
fn check_token(by: SignedIn<Login>, edit tx: Tx) {
  hash = by.id.token_hash else return
  account = Accounts.readable(by.owner())
  holder = tx.one<Int>("""
    select id from {account} join {TokenEra.rows()} on era = account.token_era
    where token_hash = {hash}
    """)

  if holder is none {
    fail error.new(401, "the token has been revoked or replaced", code: "token_ended")
  }
}

// Anyone who has a token.
pub check Member {}

pub Member is verbs.Caller<Login> {
  checks = ["token"]
  fn admit(take by: SignedIn<Login>, _: (), edit tx: Tx) -> Member {
    check_token(by, edit tx)
    Member {}
  }
}

// A breeder, or an admin.
pub check Breeder { pub member: Member }

pub Breeder is verbs.Caller<Login> {
  checks = ["token"]
  role = Int(Role.breeder)
  fn admit(take by: SignedIn<Login>, _: (), edit tx: Tx) -> Breeder {
    check_token(by, edit tx)
    Breeder { member: Member {} }
  }
}

pub check Admin { staff: Staff<Login> }

pub Admin is verbs.Caller<Login> {
  checks = ["token"]
  fn admit(take by: Staff<Login>, _: (), edit tx: Tx) -> Admin {
    check_token(http.caller_of_staff(by), edit tx)
    Admin { staff: by }
  }
}

// Account 1, which no other admin can shut out.
pub check FirstAdmin {}

pub FirstAdmin is verbs.Caller<Login> {
  checks = ["token", "account 1"]
  fn admit(take by: Staff<Login>, _: (), edit tx: Tx) -> FirstAdmin {
    caller = http.caller_of_staff(by)
    check_token(caller, edit tx)
    if caller.id.account_id != first_admin_id { fail error.forbidden("only account 1 may do this") }
    FirstAdmin {}
  }
}

// ## Tables
// The service is for one nursery, so everyone who is signed in shares its records.

pub type Accounts {}

Accounts is tables.OfMember {
  name = "account"
  member_column = "id"
}

pub fn accounts(admin: Admin) -> sql.Writable<Accounts, sql.Everyone> {
  Accounts.whole().for_staff(admin.staff)
}

// Its one row has the present era. A stored token only signs in if it was given in that.
pub type TokenEra {}
TokenEra is tables.Shared { name = "token_era" }

pub fn token_era(_: Admin) -> sql.Rows<TokenEra> { TokenEra.rows().read_only() }
pub fn token_era_to_end(_: FirstAdmin) -> sql.Writable<TokenEra, sql.Everyone> { TokenEra.rows() }

pub type Tulips {}
Tulips is tables.Shared { name = "tulip" }

// This allows an `Id<Tulips>`. A change that replies with a row's text needs one, so that the reply
// isn't repeated after the row has been deleted.
pub Tulips is row_ids.Table {
  Key = Int
  fn column() -> row_ids.Column { Tulips.whole().ids_in("id") }
}

pub fn tulips(_: Member) -> sql.Writable<Tulips, sql.Everyone> { Tulips.rows() }

pub type Flowering {}

Flowering is tables.Shared {
  name = "flowering"
  fixed = ["tulip_id", "year"]
}

pub fn flowering(_: Member) -> sql.Writable<Flowering, sql.Everyone> { Flowering.rows() }

pub type PollenLots {}

PollenLots is tables.Shared {
  name = "pollen_lot"
  fixed = ["tulip_id"]
}

pub PollenLots is row_ids.Table {
  Key = Int
  fn column() -> row_ids.Column { PollenLots.whole().ids_in("id") }
}

pub fn pollen_lots(_: Member) -> sql.Writable<PollenLots, sql.Everyone> { PollenLots.rows() }

pub type Pollinations {}

Pollinations is tables.Shared {
  name = "pollination"
  fixed = ["seed_parent_id", "pollen_parent_id"]
}

pub fn pollinations(_: Member) -> sql.Writable<Pollinations, sql.Everyone> { Pollinations.rows() }
