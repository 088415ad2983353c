# Choosing Tulip Parents

A tulip seedling takes years to flower, so a breeder chooses each cross carefully. This HTTP service helps one nursery to do that, and keeps its records in Postgres.

Field staff record tulips, flowering dates, stored pollen and pollinations. The breeder names the traits that they want, and asks in one of two ways:
- [A search](#the-search) lists the best pairs that together have those traits, can be crossed this spring and aren't too closely related.
- [A plan](#the-plan) does the same before the spring has its dates. It goes by the flowering of earlier years, and says which pollen to collect.

Each pair is given as a *cross*, in which the *pollen parent* supplies the pollen and the *seed parent* bears the seed. With their roles swapped it's another cross, called the *reverse*, which keeps its own counts of attempts and seeds.

The breeding rules are proved, and the rest is tested. [The last section](#whats-proved-and-whats-tested) says just where the proofs stop.

## Trying it
You need Stet, Postgres 14 or later, and curl 7.82 or later. These commands start the service at http://127.0.0.1:8080, on a development database that's empty at first:

```sh
export ADMIN_TOKEN=only-for-trying-it-out
stet run
```

Once it's listening, run these in a second shell. They add a breeder, record two tulips, and search for an early purple flower with a strong stem:

```sh
api() { route=$1; shift; curl -s "127.0.0.1:8080$route" -H "Authorization: Bearer $TOKEN" "$@"; echo; }

TOKEN=only-for-trying-it-out
api /accounts --json '{"name": "Bea", "role": "breeder"}'
TOKEN=$(api /accounts/2/token -X POST | cut -d'"' -f4)

api /tulips --json '{"name": "Purple Prince", "traits": ["early", "purple"]}'
api /tulips --json '{"name": "Menton", "traits": ["late", "strong stem"], "seed_fertility": "fertile"}'
api /tulips/1/flowering/2027 -X PUT --json '{"first_day": "2027-04-02", "last_day": "2027-04-14"}'
api /tulips/2/flowering/2027 -X PUT --json '{"first_day": "2027-05-01", "last_day": "2027-05-12"}'
api /tulips/1/pollen --json '{"collected_on": "2026-04-08", "usable_until": "2027-05-08", "location": "Freezer 2"}'
api /pollinations --json '{"seed_parent_id": 2, "pollen_parent_id": 1, "made_on": "2026-05-04", "attempts": 4, "seeds": 310}'

api '/pairs?trait=early&trait=purple&trait=strong+stem&generations=3&from=2027-03-01'
```

The two never flower together, so the answer is to put Purple Prince's stored pollen on Menton:

```json
{
  "from": "2027-03-01",
  "pairs": [{
    "seed_parent": {"id": 2, "name": "Menton", "wanted_traits": ["strong stem"], "fertility": "fertile"},
    "pollen_parent": {"id": 1, "name": "Purple Prince", "wanted_traits": ["early", "purple"], "fertility": "unknown"},
    "pollen": {"source": "stored", "lot_id": 1, "location": "Freezer 2"},
    "first_day": "2027-05-01",
    "last_day": "2027-05-08",
    "this_cross": {"attempts": 4, "seeds": 310, "seeds_per_attempt": 77.50},
    "similar_crosses": {"attempts": 0, "seeds": 0, "seeds_per_attempt": null}
  }],
  "traits_no_tulip_has": [],
  "available_tulips": 2,
  "pairs_covering_goal": {"cannot_be_crossed": 0, "too_related": 0, "suitable": 1}
}
```

## The search
`GET /pairs` lists the best pairs for a goal. A breeder or an admin may ask for it.

| Parameter | Meaning |
|-|-|
| `trait` | A wanted trait, given 1 to 64 times. Each has to be in at least one tulip of the pair. |
| `generations` | Required. 0 only rules out a selfing, 1 also parents and siblings, 2 also grandparents, uncles and cousins, and so on. |
| `from` | The first day on which you could cross, which is today unless given. The search covers the rest of that year. |
| `limit` | How many pairs to list, from 1 to 500. It's 20 unless given. |

- A shared ancestor counts when it's within the chosen generations of **both** tulips. So `generations=1` allows an uncle with his niece, and a tulip with its grandchild.
- The search goes by the flowering that's recorded for that year, and forecasts nothing from earlier years. Before the spring, ask for [a plan](#the-plan).
- A tulip of unknown fertility is offered. Of the fertilities, only `sterile` rules a parent out. For a tulip that's gone, set [its status](#tulips-that-are-gone).
- Staff give each lot of pollen its last usable day, as `usable_until`. The service doesn't guess how long pollen lasts.

Each pair is listed once, in the better of its possible directions. Its pollen is fresh if the two flower together on any remaining day, and otherwise comes from the lot that gives the most days, and of those the one that was recorded first. Crosses are ranked by:

1. **This cross's harvests.** Those that gave seed come first, by seeds per attempt and then by more attempts. The comparison is exact, though the reply rounds that figure down to hundredths. Untried crosses come next, and last those that gave nothing, fewest attempts first. An attempt is one pollinated flower, and counts once its seeds are recorded.
2. **Similar crosses' harvests,** ordered in the same way. Those are the other crosses with the same seed parent or the same pollen parent, so never the reverse.
3. More wanted traits that both parents have, then fresh pollen, and then the lower ids.

`available_tulips` counts those that can still set seed or give pollen, and `pairs_covering_goal` says what became of their pairs.

## The plan
`GET /plan` is for choosing crosses before the spring has its dates, and changes no record. It has the search's roles, parameters, rules, ranking and reply, with the additions below. To plan next year's spring, give a `from` early in next year.

| Parameter | Meaning |
|-|-|
| `keep_days` | Required, from 0 to 365. Pollen that's collected on a day is usable until that many days later, inclusive. Recorded lots keep their own dates. |
| `new_only` | `true` or `false`, and false unless given. True leaves out each cross that has a recorded pollination, of any date, harvested or not. |

Going on from the example, 2028 has no dates yet, and the stored lot will have run out by then:

```sh
api '/plan?trait=purple&trait=strong+stem&generations=3&from=2028-01-07&keep_days=30'
```

```json
{
  "from": "2028-01-07",
  "pairs": [{
    "seed_parent": {
      "id": 2, "name": "Menton", "wanted_traits": ["strong stem"], "fertility": "fertile",
      "flowering": {"first_day": "2028-05-01", "last_day": "2028-05-12", "expected": true}
    },
    "pollen_parent": {
      "id": 1, "name": "Purple Prince", "wanted_traits": ["purple"], "fertility": "unknown",
      "flowering": {"first_day": "2028-04-02", "last_day": "2028-04-14", "expected": true}
    },
    "pollen": {"source": "to_collect", "collect_from": "2028-04-12", "collect_by": "2028-04-14"},
    "first_day": "2028-05-01",
    "last_day": "2028-05-12",
    "this_cross": {"attempts": 4, "seeds": 310, "seeds_per_attempt": 77.50},
    "similar_crosses": {"attempts": 0, "seeds": 0, "seeds_per_attempt": null}
  }],
  "collections": [
    {"tulip_id": 1, "name": "Purple Prince", "collect_from": "2028-04-12", "collect_by": "2028-04-14", "seed_parent_ids": [2]}
  ],
  "traits_no_tulip_has": [],
  "available_tulips": 2,
  "pairs_covering_goal": {"cannot_be_crossed": 0, "too_related": 0, "already_made": 0, "suitable": 1}
}
```

**Expected dates are only a guess, and recorded ones replace them.** So ask again as staff record the spring. Don't enter guesses as records, since a plan takes every record as a fact. The one guess to enter is `last_day`, which is required: once a tulip has opened, estimate it, and correct it later.
- A growing tulip's recorded flowering for the year of `from` always stands, even if it's over.
- Otherwise, a growing tulip is only expected to flower if it has a record for the year before. With no flowering recorded for that year, it isn't expected to flower, whatever earlier years have. With one, its records from the three years before are moved to the plan's year by month and day, and 29 February becomes the 28th in a year without one. The expected first and last days are the means of those, each rounded to the earlier day.
- An expected flowering counts like a recorded one. A parent's `flowering` is the whole of it, even days before `from`, and is null for a pollen parent that has none.

**Pollen is `to_collect`** if neither fresh pollen nor a stored lot gives the cross a day. Where the ranking prefers fresh pollen, a plan prefers fresh, then stored, then `to_collect`.
- One expected day of fresh pollen is enough. The plan then gives that day alone, and names no stored lot or collection as a fallback.
- The cross's days are all those of the seed parent's flowering on which pollen from the pollen parent's last day would be usable. A collection on any day from `collect_from` to `collect_by` serves all of them, and is never before `from`.
- `collections` is the field staff's work list, for the listed pairs alone. It has one item for each tulip to collect from, with the days that serve all of its listed `to_collect` crosses, and their seed parents. It's in order of `collect_by`, and then `tulip_id`.

**With `new_only=true`,** the reverse of a cross that was made is another cross, and may be listed instead. Harvests still count toward similar crosses. `already_made` counts the pairs that would otherwise be suitable.

## Tulips that are gone
When a tulip is thrown out or rots, change its `status`, and leave its fertility and its records as they are. Anyone with a token may:

```sh
api /tulips/1 -X PATCH --json '{"status": "lost"}'
```

| Status | Use it when | In searches and plans |
|-|-|-|
| `growing` | You have its bulbs, and might breed from it. A tulip has this status until it's given another. | It's offered as described above. |
| `lost` | Its bulbs are gone, but you still want its stored pollen. | It has no flowering, recorded or expected. So it's only offered as a pollen parent, from a usable lot, and its `flowering` in a plan is null. |
| `discarded` | You're done with it, and with its pollen. | It's in no pair, and isn't counted in `available_tulips` or `pairs_covering_goal`. A wanted trait that only discarded tulips have is in `traits_no_tulip_has`. |

- A status has no date, so it applies whatever `from` is, even in an earlier spring.
- It changes no other record, and staff can still enter and correct those. The tulip keeps its name, and can be recorded as a parent. Set a tulip back to `growing`, and you get the answers that you'd have got had it never been marked.
- Whatever its status, a tulip's harvests count in the ranking, and it counts as an ancestor. So the seedlings of a discarded parent are still related.
- A lost tulip's traits stay out of `traits_no_tulip_has`, even if it has no usable pollen.
- If you once marked a tulip `sterile` just to leave it out, give it a status and put its fertility back. A lost tulip's lots aren't offered while its pollen is `sterile`.

## The records
Anyone with a token may use these. Fields in brackets are optional, and a PATCH takes only the fields to change. A PATCH of `traits` replaces the whole list, so if two people each send one, the last one sent stands. A run of days includes both its ends.

| Route | Body or query |
|-|-|
| `POST /tulips`, and `GET`, `PATCH` or `DELETE /tulips/:id` | `name`, [`traits`, `seed_fertility`, `pollen_fertility`, `seed_parent_id`, `pollen_parent_id`, `status`]. A fertility is `fertile`, `sterile` or `unknown`, and a status is `growing`, `lost` or `discarded`. |
| `GET /tulips` | [`name`, `status`, any number of `trait`]. Without a `status`, it lists all three. |
| `PUT` or `DELETE /tulips/:id/flowering/:year`, and `GET /tulips/:id/flowering` | `first_day`, `last_day` |
| `POST` or `GET /tulips/:id/pollen`, and `PATCH` or `DELETE /pollen/:id` | `collected_on`, `usable_until`, [`location`, `status`]. A status is `stored`, `used_up` or `spoiled`, and only `stored` is usable. |
| `POST /pollinations`, and `PATCH` or `DELETE /pollinations/:id` | `seed_parent_id`, `pollen_parent_id`, `made_on`, `attempts`, [`seeds`]. Leave `seeds` out until the harvest, and give 0 if there were none. |
| `GET /pollinations` | [`seed_parent_id`, `pollen_parent_id`, `harvested`] |
| `GET /crosses/:seed_parent_id/:pollen_parent_id` | It takes nothing, and gives the attempts and seeds of that direction alone. |

Names and traits are compared without regard to case or to white space at either end, and any run of white space between their words counts as one plain space, even a pasted no-break space. Traits are stored that way, in lower case and without repeats, and names stay as typed. A name that matches another tulip's gets 409.

## Lists and parameters
A list gives up to 500 `items`, and a `next` to send as `after` for more. Send `limit` for fewer.

In a search, a plan or a list, a parameter that the route doesn't take gets 400, and the reply's `field` names it, as for an unknown field in a body. Other routes ignore their query.

## Repeating a write
To be able to send a write again if its reply is lost, give it an `Idempotency-Key` header. A write that an account repeats under the same key is done once. For 366 days, the repeat changes nothing and gets the first reply, or 409 if the tulip or lot in that reply has since been deleted. Another request under that key gets 409. After 366 days the key counts as new. Asking for a token always makes a new one.

## Accounts and tokens
A request signs in with the header `Authorization: Bearer`, followed by its account's token. An account's `role` is `field_staff`, `breeder` or `admin`. Field staff keep the records, a breeder may also search and plan, and an admin may also use these routes:

| Route | What it does |
|-|-|
| `POST /accounts` | It adds an account with this `name` and `role`, and no token yet. |
| `GET /accounts` | It lists each account's `id`, `name` and `role`, and `has_token`, which says whether some token signs in as it. It never shows a token or its hash. |
| `POST /accounts/:id/token` | It gives the account a new token, which replaces the last one. |
| `DELETE /accounts/:id/token` | It revokes the account's token. |
| `DELETE /tokens` | It revokes every token but `ADMIN_TOKEN`, keeps the accounts, and gives 204. Only account 1 may send it, and other accounts get 403. A repeat under the same `Idempotency-Key` gets the first 204, and revokes nothing more. |

Account 1 is an admin that signs in by the current `ADMIN_TOKEN` alone, so its `has_token` is always true, and `POST` and `DELETE /accounts/1/token` get 409. To change its token, change that setting and restart. Every other account's token goes on working.

### When an admin leaves
They may know `ADMIN_TOKEN`, have added accounts, or have kept tokens that they made for others. So revoking their own token isn't enough.

1. Stop every copy of the service, and start it again with a new, random `ADMIN_TOKEN`. Use that for the next steps.
2. Send `DELETE /tokens`, with no `Idempotency-Key`. Once that has given 204, only `ADMIN_TOKEN` signs in, whatever they were sending meanwhile.
3. Send `POST /accounts/:id/token` for each person who stays, and hand them the new token yourself. Leave the other accounts without one.

## Running it for real
`stet release` builds the service into out/. It makes its own tables as it starts, and reads these environment variables:

| Variable | Meaning |
|-|-|
| `DATABASE_URL` | This is required, and names the Postgres database. |
| `ADMIN_TOKEN` | This is required, and must have 16 bytes or more. Make a random one, as with `openssl rand -hex 16`. If it has white space at either end, such as a file's last newline, the service starts, but nobody can sign in by it. |
| `HOST` and `PORT` | These say where it listens, which is 127.0.0.1 and 8080 unless they're set. |
| `HOSTS` | This lists the names that it answers to. |

`GET /healthz` is open to anyone, and only says that the program is running. It doesn't look at the database, so it gives 200 even while that's down.

### How long a search takes
A search or a plan compares every two available tulips, so its time mostly depends on how many those are. It's stopped after five minutes, or if it needs 2 GiB. These times are from one machine, and others have been up to eight times slower.

| Available tulips, with 100,000 pollinations | A goal of three traits | A goal that every pair meets |
|-|-|-|
| 10,000 | 0.4 s | 2.5 s |
| 20,000 | 1.5 s | 9 s |

A plan takes about as long as a search, and took about 30% longer with `new_only=true`.

Old tulips add little, unless they have harvests, or are ancestors of the available ones within the chosen generations. A search reads every harvest, and every tulip but the discarded ones that have no offspring, pollination or lot. These times are for 20,000 growing tulips, three traits and `generations=4`, and a search for a trait that no tulip has took about as long:

| The register | A plan took |
|-|-|
| Those, and 250 that bred them | 2.3 s |
| A million related tulips, the rest discarded | 3.3 s and 35 MB |
| The same, with a harvest for each | 13 s and 600 MB |

## What's proved, and what's tested
`stet prove --thorough` checks the proofs, and `stet test --thorough --scripts` runs the tests. A proof covers every input, and a test only those that it tries.

### Proved
The proofs about searches and plans start from the records that were read from the database. Reading the right ones is only tested. That includes leaving out lots that are spoiled or used up and discarded tulips that no record names, and not counting attempts that await their harvest. Reading the request and writing the reply as JSON are only tested too. Nothing proves that a search ends in time, or that it never panics.

These are **proved** of a search's answer:
- Every pair has all the wanted traits between its two tulips.
- No day given for a cross is before `from`. On each, the seed parent is in flower, and the other parent's pollen is fresh or within its lot's dates. Neither parent is sterile in its role.
- A cross's pollen is fresh if it can be on any day. Otherwise it's from the lot that gives the most days, or the first recorded if lots tie. The cross is given every day that this pollen serves, but no day that only other pollen would.
- No pair has a discarded tulip, and a lost one is only ever the pollen parent, from a stored lot.
- No pair shares a recorded ancestor within the chosen generations of both tulips, through either parent. A tulip counts as its own ancestor, and lost and discarded ancestors count too.
- A listed cross's attempts and seeds are the totals of that direction's harvests alone. Its similar crosses' totals are exact too, and never include the reverse.
- No pair is listed twice, and the list is in order by all three ranking rules. One more seed always makes a cross's harvests rank better, and one more failed attempt makes them rank worse.
- Each pair is listed in its better direction, and no suitable pair is left out in favor of a worse one. The list has `limit` pairs, or all the suitable ones if they're fewer.
- `available_tulips` and the counts in `pairs_covering_goal` are exact. They leave out discarded tulips, and count a lost one only for its stored pollen.
- `traits_no_tulip_has` lists just the wanted traits that no growing or lost tulip has. A tulip counts here even if it can't be crossed.

The same are **proved** of a plan, counting expected flowering and pollen to collect. With `new_only`, they hold among the crosses that haven't been made. These are proved of a plan too:
- On every day given for a collection, in a pair or in the work list, the tulip is growing and is in flower by its recorded or expected dates. No such day is before `from`. Pollen collected on any of them is usable on every day given for the crosses that it serves.
- Pollen is only collected for a cross if neither fresh nor stored pollen gives it a day, though they may serve its reverse. The pair gives every day on which that cross can be made, and every day on which one collection would serve them all.
- The work list has every listed `to_collect` cross, and no other. Its order, the order of its ids, and that it has no tulip twice are only tested.
- A lost parent's `flowering` is null. A growing one's is its record for the year if it has one, with `expected` false. Otherwise it's just what [the plan's rule](#the-plan) gives, with `expected` true, or null if that gives none.
- With `new_only`, no listed cross has a recorded pollination. `already_made` is exact.

The claims are on `Inventory.for_rules`, which prepares the records, `pairing.find_pairs`, which chooses the pairs, and `answers.answer`, which words the reply.

Two things are **proved** of signing in:
- Every route but `GET /healthz` is declared as needing a caller who is signed in. Turning away strangers, wrong roles and tokens that have ended is only tested.
- A request only signs in as account 1 if its token matches the key that `access.sign_in` is given, whatever the database holds. That this key is the current `ADMIN_TOKEN`, and that `ADMIN_TOKEN` does sign in, are only tested.

### Only tested
These are tested on the running server:
- A search reads the right year's flowering, and the right lots, pollinations and traits. Generated nurseries are entered through the routes, among records that have to be ignored, and the replies are compared with a plain model in src/rules/model.tests.
- A plan also reads its two parameters, its year, each tulip's own earlier years, and pollinations that await their harvest. Plans are compared with the model in the same way. That `GET /pairs` expects no flowering and collects no pollen is tested too.
- Each tulip's status is saved and read, and setting it back to `growing` restores the answers. Each generated nursery is compared with the model as it was entered, with some tulips lost or discarded, and once they've been set back.
- The record routes and `GET /crosses` work as described and keep their limits, even when people write at the same time. Unknown parameters, strangers and wrong roles are refused.
- The spaces in names and traits don't matter. Runs of Unicode's white space are generated in what's recorded and what's asked.
- A repeated write is done once. Each write is repeated under its key at a generated time, and again after 365 days.
- Only current tokens work, and `has_token` says which accounts have one. In generated runs, tokens are given, revoked singly and all at once, and `ADMIN_TOKEN` is changed. After each step, every token so far is tried, and the list of accounts is compared with a plain model.
- An admin who is leaving can't outrun `DELETE /tokens`. The two race in a simulation, and in test/leaving_admin.py on the built program with 500,000 tokens.
- Large nurseries are answered. test/large_nursery.py runs the built program on 5,000 tulips in flower, adds a million old tulips and harvests, and needs `psql`. test/old_seedlings.py has 20,000 in flower, and checks that over a million related seedlings change no reply, and add no more than 15 s.

### Checked as it runs
- On each write, the database checks that no tulip becomes its own ancestor, that names and traits have only single, plain spaces in the form in which they're compared, that dates are in order, and that no token is stored for account 1.
- Each write of a tulip checks that its name isn't taken.
- Each request's stored token is looked up again as its work begins. Work that had begun before a revocation may still finish.
- Each search checks that its tulips and lots were read in order of id, which the proofs rely on, and that it read every tulip that one of its records names. A plan with `new_only` also checks that the pollinations that await their harvest were read. If a check fails, so does the request.
