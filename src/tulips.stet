// The register of tulips. A tulip is a cultivar or a seedling, with all the bulbs grown from it.
import error
import json { Json }
import sql { Row }
import unicode
import server/db { Tx }
import server/http { Created, SignedIn }
import server/row_ids { Id }
import server/verbs { Verbs }
import ./access { Tulips }

pub fn add_routes(edit router: http.Router<Text>) { router.change("POST /tulips", add_tulip) }

type Name = Text
  where it.char_count() <= 100 and not unicode.trim(it).is_empty(),
    "must have 1 to 100 characters, and not be blank"

data NewTulip is Json { name: Name }
data Tulip is Json, Row { id: Id<Tulips>, name: Text }

fn add_tulip(caller: SignedIn<Text>, edit tx: Tx, new: NewTulip) -> Created<Tulip> {
  Created(
    tx.execute_one<Tulip>("""
      insert into {access.tulips(caller)} (name, name_key)
      values ({new.name}, {unicode.name_key(new.name)})
      on conflict (name_key) do nothing returning *
      """)
      else fail error.conflict("another tulip has that name", code: "name_taken")
  )
}
