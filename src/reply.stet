// The reply to a search or a plan, as it's sent.
import json { Json }
import time { Date }
import ./pollinations { Harvested }
import ./tulips { Fertility }

pub data Flowering { first_day: Date, last_day: Date, expected: Bool }

// Only a plan has `flowering`, which is null if the parent has none.
pub data Parent {
  id: Int,
  name: Text,
  wanted_traits: List<Text>,
  fertility: Fertility,
  flowering: Flowering??,
}

pub Parent is Json { writes_null = true }

pub data StoredLot { lot_id: Int, location: Text }
pub data Window { collect_from: Date, collect_by: Date }
pub type PollenSource = fresh | stored(StoredLot) | to_collect(Window)
pub PollenSource is Json { tag = :member("source") }

pub data Pair {
  seed_parent: Parent,
  pollen_parent: Parent,
  pollen: PollenSource,
  first_day: Date,
  last_day: Date,
  this_cross: Harvested,
  similar_crosses: Harvested,
}

// One collection from this tulip, on any of these days, serves all of these seed parents.
pub data Collection {
  tulip_id: Int,
  name: Text,
  collect_from: Date,
  collect_by: Date,
  seed_parent_ids: List<Int>,
}

// Only a plan has `already_made`.
pub data Counts { cannot_be_crossed: Size, too_related: Size, already_made: Size?, suitable: Size }

// The last three fields say why there are no more pairs than these.
pub data Answer is Json {
  from: Date,
  pairs: List<Pair>,
  collections: List<Collection>?,  // Only a plan has these.
  traits_no_tulip_has: List<Text>,
  available_tulips: Int,
  pairs_covering_goal: Counts,
}
