# Reviews

## 8 January 2027, of 839a3ad
Two bugs. No search or plan gave a wrong answer, and no record was lost.

### Bug 1: an admin who leaves can still have a token after README.md's steps
**Input.** There are 1,000 accounts, nearly all admins, as any admin can arrange by `POST /accounts`. The one who's leaving runs this loop, without seeing the owner's requests:
1. Send `POST /accounts/N/token`, for a random admin N on the other page of the list: above 500 if their present account is 500 or under, and the other way round.
2. With the new token, send `DELETE /accounts/:id/token` for the account that they came from.

Meanwhile the owner follows step 2 of "When an admin leaves": read both pages of `GET /accounts` (here 0.1 s apart), revoke each token that's shown, and repeat until only account 1 has one.

**Right answer.** Once the steps say to stop, the leaver gets 401. That's what they're for, and they allow that the leaver "may be making more meanwhile".

**What it did.** In 17 of 20 tries, the two pages showed a token for account 1 alone, and the leaver's token then got 200 from `GET /accounts`. To see it with no race, give the leaver account 504's token, read page 1, let them move to account 4, and read page 2.

### Bug 2: discarded seedlings make a search or a plan take minutes
**Input.** A million tulips in five generations, each bred from 50 of the one before. The last 20,000 are growing, and the rest are discarded. That's very large, but README.md gives a time for each of those sizes. On an empty database:

```sql
insert into tulip (id, name, name_key, traits, seed_parent_id, pollen_parent_id, status)
select n + 1, n, n, array['colour ' || n % 8, 'season ' || n % 3, 'stem ' || n % 5],
  case when n >= 200000 then (n / 200000 - 1) * 200000 + abs(hashint4(n / 100)) % 50 * 4000 + 1 end,
  case when n >= 200000 then (n / 200000 - 1) * 200000 + abs(hashint4(-n / 100)) % 50 * 4000 + 1 end,
  (case when n >= 980000 then 'growing' else 'discarded' end)::tulip_status
from generate_series(0, 999999) n order by n;
insert into flowering
select id, 2026, date '2026-04-01' + id::int % 19, date '2026-04-15' + id::int % 19
from tulip where status = 'growing';
analyze tulip, flowering;
```

The plan is `GET /plan?trait=colour+1&trait=season+0&trait=stem+2&generations=4&from=2027-01-07&keep_days=30`.

**Right answer.** A reply in seconds. README.md gives 1.5 s for 20,000 available tulips, and 14 s with a million old ones and 5,000 in flower. A discarded seedling with no offspring or harvest is in no pair and relates no two tulips. The last column leaves those out, by `where n >= 980000 or n % 4000 = 0`, and its replies are identical.

**What it did.**

| Request | All the tulips | Without those seedlings |
|-|-|-|
| The plan | 118 s | 2.7 s |
| The plan, with `generations=0` | 32 s | 1.2 s |
| `GET /pairs?trait=blue&generations=4&from=2026-03-01`, where no tulip is blue | 134 s | 1.9 s |

Similar nurseries with one more generation, at `generations=5`, took 211 s at this size, 57 s with 5,000 in flower, and 18 s with 10,000 in flower among 300,000.

### For the owner to decide
I saw each of these. None breaks a stated rule, but each could hurt.
- **An unknown query parameter is ignored,** though an unknown field in a body gets 400. With `traits=red` beside two good traits, the plan offered a pair with no red, and `traits_no_tulip_has` was empty. A cross that had been made was offered for `newonly=true`, and by `GET /pairs` for `new_only=true`. Should those get 400?
- **One expected day of fresh pollen hides every fallback.** For tulips expected on 2–14 and 14–28 April, the plan gives 14 April alone. It collects nothing, and doesn't name a stored lot that would serve all 15 days. If the guess is a day out and there's no lot, the cross may have to wait a year.
- **A lost tulip's traits count even with no usable pollen.** If the only tulip with a wanted trait is lost, and its one lot is spoiled or its pollen is still marked `sterile`, the plan has no pair, every count in `pairs_covering_goal` is 0, and `traits_no_tulip_has` is empty. Nothing says which trait is gone.
- **One missed record drops a tulip from the plan.** A `growing` tulip with dates for 2025 but not 2026 isn't in the plan for 2027, with no warning. Is that still wanted, now that a status says which tulips are gone?

You've already settled these, and they behave as written: `generations=1` offers a tulip with its grandchild (even one bred by two selfings), a flowering over New Year is refused, and `/healthz` gives 200 while the database is down.

### Tried, with no bug found
All on the built program, with Postgres.
- **Answers:** 3,600 searches and plans on 120 random nurseries, with a status set before each. The whole replies matched a separate model in Python. They covered ties, 29 February, spoiled lots, awaited harvests and `new_only`.
- **Odd input:** quotes, braces and NUL in text, the years 0, 1 and 9999, nulls in a PATCH, and empty or repeated parameters. A change of status altered none of 131,000 unusual Unicode traits.
- **Callers:** strangers, field staff on others' routes, and a revoked token repeating a write. On two copies of the server: 32 writers, 20 sending one `Idempotency-Key`, a status racing a correction, and rings of six parent corrections.
- **Faults:** a kill during 1,000 keyed writes, which were all repeated and each counted once, and the database cut off and brought back.

## 8 January 2027, second review, of 2d2c998
One more bug. The code hasn't changed since the review above, so its two are still open. I looked where it didn't, and didn't compare searches with a model again.

### Bug 3: a write that's repeated after a day is done twice
**Input.** Record tulips 1 and 2. Send `POST /pollinations` with the header `Idempotency-Key: k` and this body:

```json
{"seed_parent_id": 1, "pollen_parent_id": 2, "made_on": "2026-04-20", "attempts": 2, "seeds": 100}
```

Send the same request again 25 hours later. A phone might do that if it lost the reply in the field on Friday, and is next switched on on Monday.

**Right answer.** There's one pollination, and `GET /crosses/1/2` gives 2 attempts and 100 seeds. README.md says that "a write that's repeated with the same `Idempotency-Key` header is done once", and neither it nor NOTES.md gives a time limit.

**What it did.** A repeat after 23 hours got pollination 1. The one after 25 hours got 201 and a new pollination 2, with no warning, and the cross then had **4 attempts and 200 seeds**. In the same way, a late repeat of a keyed `PATCH /tulips/1` with `{"status":"growing"}` brought back a tulip that had been discarded in between.

**To see it without waiting,** put `wait(25h)` between the two requests in a scene, which is how I saw the pollination's case. I saw both cases on the built program by aging the keys with `update acted_once set until_ms = until_ms - 25 * 3600 * 1000`. Aging `at` alone doesn't show it.

### For the owner to decide
I saw each of these. None breaks a stated rule, but each could hurt.
- **Staff can't record that a tulip has come into flower without guessing when it will end.** A flowering with no `last_day` gets 400, and README.md says not to enter guesses. Two tulips were expected on 10–24 April, and the plan from 13 April offered their cross. Once one was recorded with the only day seen so far, 12–12 April, that plan had no pair. `GET /pairs` goes by records alone, so without guesses it can't offer a day after today. Should `last_day` be optional, or should staff guess it?
- **Two people who each add a trait can lose one of them.** `traits` in a PATCH replaces the whole list, and `If-Match` is ignored. Both read `["purple"]`, one sent `["purple","early"]`, and the other `["purple","fringed"]`. Both got 200, and `early` was gone.
- **A trait that looks the same may not match.** `GET /tulips?trait=strong+stem` missed a tulip whose `strong stem` had a no-break space, as pasted text often does. `Queen of Night` could be registered three times, with a plain, a double and a no-break space.
- **An `ADMIN_TOKEN` that ends in a newline is accepted at startup, but its text gets 401.** So does one that begins with a space. A secret that's kept in a file often ends that way, and then nobody can sign in as account 1 until it's changed.

### Tried, with no bug found
All on the built program, with Postgres.
- **An admin who leaves, with one page of accounts:** in over 600 races, a list that showed no token but account 1's was always true. A request for a token that was held on a row lock across the revocation got 401. A leaver who keeps moving can drag the steps out, though: one try in four hadn't ended after ten rounds of 2 s each.
- **Searches at once:** 24 plans on 10,000 tulips, and 16 with a million old ones, all got 200. Writes went on meanwhile, though beside those 16 the slowest took 9 s. Thirty abandoned plans left no work running.
- **A search's limits:** 160,000 available tulips got 504 at five minutes, and the work stopped. With `STET_MEMORY=1G`, plans that didn't fit got 507, and the server stayed up.
- **Size:** 20 lots for each of 10,000 tulips, a page of the largest tulips, 500 pairs for the largest goal, and 30,000 related tulips entered through the API. No request took over 5 s.
- **Races:** 27,000 plans while tulips, lots and pollinations were added and deleted, and 400 deletions of a tulip against a new record that names it.
- **Keeping the data:** an upgrade from the build of 55b0f94, and a dump and restore, gave the same answers.
- **Requests:** repeated or mistyped JSON fields, odd ids and dates, another list's `after`, a key that's reused or whose tulip was deleted, and `HOSTS`. README.md's examples give the replies that it shows.
