// Who is calling, and which rows they may reach. A statement takes each table from one of these
// functions, and each of them needs a caller who is signed in.

import json { Json }
import keys
import sql { Row }
import server/auth
import server/http { SignedIn, Staff }
import server/row_ids { Id }
import server/tables
import server/verbs

// ## Callers

// In order of rank, since the library knows a role by its number. What the library calls Staff is
// an admin here.
pub type Role = field_staff | breeder | admin
pub Role is Json
pub Role is Row

// A breeder, or an admin.
pub type Breeder = verbs.HasRole<Text, 1>
expect Int(Role.breeder) == 1

// The first migration adds this account, which is an admin.
const admin_id: Str = "1"

data TokenOwner is Row { id: Int, role: Role }

// The admin's token is a setting. Every other is stored, as its hash.
pub fn sign_in(request: http.SignInRequest, admin_token: keys.Key) -> auth.SignIn<Text> {
  proof = auth.verify_key("ADMIN_TOKEN", request.bearer(), admin_token) catch e {
    return auth.key_unavailable(e)
  }

  if proof is not none {
    return auth.by_proof_lookup(proof, _ => :found(copy admin_id, Int(Role.admin)))
  }

  auth.by_hash(request.bearer(), hash => {
    owner = Accounts.whole().find_by_token<TokenOwner>("token_hash", hash) else return :unknown
    :found("{owner.id}", Int(owner.role))
  })
}

// ## Tables
// The service is for one nursery, so everyone who is signed in shares its records.

pub type Accounts {}

Accounts is tables.OfMember {
  name = "account"
  member_column = "id"
}

pub fn accounts(admin: Staff<Text>) -> sql.Writable<Accounts, sql.Everyone> {
  Accounts.whole().for_staff(admin)
}

pub type Tulips {}
Tulips is tables.Shared { name = "tulip" }

// This allows an `Id<Tulips>`. A change that replies with a row's text needs one, so that the reply
// isn't repeated after the row has been deleted.
pub Tulips is row_ids.Table {
  Key = Int
  fn column() -> row_ids.Column { Tulips.whole().ids_in("id") }
}

pub fn tulips(_: SignedIn<Text>) -> sql.Writable<Tulips, sql.Everyone> { Tulips.rows() }

pub type Flowering {}

Flowering is tables.Shared {
  name = "flowering"
  fixed = ["tulip_id", "year"]
}

pub fn flowering(_: SignedIn<Text>) -> sql.Writable<Flowering, sql.Everyone> { Flowering.rows() }

pub type PollenLots {}

PollenLots is tables.Shared {
  name = "pollen_lot"
  fixed = ["tulip_id"]
}

pub PollenLots is row_ids.Table {
  Key = Int
  fn column() -> row_ids.Column { PollenLots.whole().ids_in("id") }
}

pub fn pollen_lots(_: SignedIn<Text>) -> sql.Writable<PollenLots, sql.Everyone> {
  PollenLots.rows()
}

pub type Pollinations {}

Pollinations is tables.Shared {
  name = "pollination"
  fixed = ["seed_parent_id", "pollen_parent_id"]
}

pub fn pollinations(_: SignedIn<Text>) -> sql.Writable<Pollinations, sql.Everyone> {
  Pollinations.rows()
}
