#!/usr/bin/env python3
"""Runs the built server on a large nursery, and sends it the largest requests that it allows."""
import concurrent.futures
import datetime
import os
import time
import urllib.parse

from support.service import call, run_sql, serving

TULIPS = int(os.environ.get("TULIPS", 5000))
HISTORY = 1_000_000


def fill():
    """Every tulip flowers, and each after the first 500 has parents among the 500 before its own."""
    statements = f"""
        select setseed(0.5);
        insert into tulip (name, name_key, traits, seed_parent_id, pollen_parent_id)
        select n, n, array['single', 'colour ' || n % 8, 'season ' || n % 3, 'stem ' || n % 5],
          case when n > 500 then (n - 501) / 500 * 500 + 1 + floor(random() * 500) end,
          case when n > 500 then (n - 501) / 500 * 500 + 1 + floor(random() * 500) end
        from generate_series(1, {TULIPS}) n order by n;
        insert into flowering
        select id, year, make_date(year, 4, 1) + id::int % 19, make_date(year, 4, 15) + id::int % 19
        from tulip, generate_series(2024, 2026) year;
        insert into pollen_lot (tulip_id, collected_on, usable_until, location, status)
        select id, '2025-04-20', '2026-04-20', 'Freezer', 'stored' from tulip where id % 4 = 0;
        insert into pollination (seed_parent_id, pollen_parent_id, made_on, attempts, seeds)
        select 1 + floor(random() * {TULIPS}), 1 + floor(random() * {TULIPS}), '2025-04-20',
          1 + n % 9, floor(random() * 500)
        from generate_series(1, {TULIPS * 10}) n;
        analyze tulip, flowering, pollen_lot, pollination
    """
    run_sql(statements)


def search(traits, generations, route="/pairs", changes=None):
    query = {"trait": traits, "generations": generations, "from": "2026-03-01", "limit": 500}
    began = time.monotonic()
    status, found = call("GET", route + "?" + urllib.parse.urlencode(query | (changes or {}), doseq=True))
    assert status == 200, found
    took = time.monotonic() - began
    print(f"{route}, {len(traits)} traits, {generations} generations: {took:.2f} s", found["pairs_covering_goal"])

    yields = [pair["this_cross"]["seeds_per_attempt"] or 0 for pair in found["pairs"]]
    assert yields == sorted(yields, reverse=True)
    assert len(yields) == min(500, found["pairs_covering_goal"]["suitable"])
    for pair in found["pairs"]:
        offered = pair["seed_parent"]["wanted_traits"] + pair["pollen_parent"]["wanted_traits"]
        assert set(offered) == set(traits), pair
    return found


def check_searches():
    assert len(search(["colour 1", "season 0", "stem 2"], 3)["pairs"]) == 500

    # Every pair covers this goal, so none is skipped early. The server answers others meanwhile.
    with concurrent.futures.ThreadPoolExecutor() as pool:
        searches = [pool.submit(search, ["single"], generations) for generations in (0, 2**56)]
        assert len(call("GET", "/tulips")[1]["items"]) == 500
        for found in searches:
            assert sum(found.result()["pairs_covering_goal"].values()) == TULIPS * (TULIPS - 1) // 2


def plan(traits, generations, keep_days=365):
    """Plans new crosses for a year that has no dates yet."""
    changes = {"from": "2027-01-07", "keep_days": keep_days, "new_only": "true"}
    found = search(traits, generations, "/plan", changes)
    work = {item["tulip_id"]: item for item in found["collections"]}
    day = datetime.date.fromisoformat
    for pair in found["pairs"]:
        assert pair["this_cross"]["attempts"] == 0 and pair["seed_parent"]["flowering"]["expected"], pair
        if pair["pollen"]["source"] == "to_collect":
            item = work[pair["pollen_parent"]["id"]]
            assert pair["seed_parent"]["id"] in item["seed_parent_ids"], item
            assert item["collect_from"] <= item["collect_by"] < pair["first_day"], item
            assert (day(pair["last_day"]) - day(item["collect_from"])).days <= keep_days, item
    return found


def check_plans():
    assert sum(plan(["single"], 0)["pairs_covering_goal"].values()) == TULIPS * (TULIPS - 1) // 2

    # The earliest and the latest never flower together, so each of these pairs needs a collection.
    run_sql("""
        update tulip set traits = traits || array['earliest'] where id % 19 = 0;
        update tulip set traits = traits || array['latest'] where id % 19 = 18
    """)
    found = plan(["earliest", "latest"], 3, keep_days=20)
    assert sum(len(item["seed_parent_ids"]) for item in found["collections"]) == 500


def check_largest_records():
    traits = [f"{n:03}" + "é" * 57 for n in range(100)]
    status, tulip = call("POST", "/tulips", {"name": "🌷" * 100, "traits": traits})
    assert status == 201 and tulip["traits"] == traits, tulip
    year = {"first_day": "2026-01-01", "last_day": "2026-12-31"}
    assert call("PUT", f"/tulips/{tulip['id']}/flowering/2026", year)[0] == 200
    assert call("PATCH", f"/tulips/{tulip['id']}", {"seed_parent_id": TULIPS})[0] == 200

    most = {"made_on": "2025-04-20", "attempts": 100_000, "seeds": 100_000_000}
    cross = {"seed_parent_id": tulip["id"], "pollen_parent_id": 1}
    for _ in range(30):  # The total no longer fits in 32 bits.
        assert call("POST", "/pollinations", cross | most)[0] == 201
    assert call("GET", f"/crosses/{tulip['id']}/1")[1]["harvested"]["seeds"] == 3_000_000_000
    assert search(traits[:64], 1)["pairs"][0]["this_cross"]["seeds_per_attempt"] == 1000
    assert len(plan(traits[:64], 1)["pairs"]) == 500


def check_accounts():
    """Full pages of the longest names, where account 1 and each third account have a token."""
    run_sql("""
        insert into account (name, role, token_hash)
        select repeat(chr(127799), 100), 'admin', case when n % 3 = 0 then sha256(int4send(n)) end
        from generate_series(2, 1000) n order by n
    """)
    first = call("GET", "/accounts")[1]
    second = call("GET", "/accounts?" + urllib.parse.urlencode({"after": first["next"]}))[1]
    assert first["items"] + second["items"] == [
        {"id": n, "name": "admin" if n == 1 else "🌷" * 100, "role": "admin", "has_token": n == 1 or n % 3 == 0}
        for n in range(1, 1001)
    ]


def check_long_history():
    """Old tulips with a harvest each, so a search has to read them all. They change no answer."""
    goal = ["colour 1", "season 0", "stem 2"]
    before = search(goal, 3), plan(goal, 3)
    run_sql(f"""
        insert into tulip (name, name_key, traits)
        select 'gone ' || n, 'gone ' || n, array['colour ' || n % 8, 'season ' || n % 3]
        from generate_series(1, {HISTORY}) n;
        insert into pollination (seed_parent_id, pollen_parent_id, made_on, attempts, seeds)
        select id, id, '2005-04-20', 3, 100 from tulip where name like 'gone %';
        analyze tulip, pollination
    """)
    assert (search(goal, 3), plan(goal, 3)) == before


def check_statuses():
    """Of each seven tulips, one is lost and three are discarded, and then they're set back."""
    goal = ["colour 1", "season 0", "stem 2"]
    before = search(goal, 3), plan(goal, 3)
    run_sql("""
        update tulip set status = 'lost' where id % 7 = 3;
        update tulip set status = 'discarded' where id % 7 > 3
    """)
    for found in search(goal, 3), plan(goal, 3):
        assert len(found["pairs"]) == 500
        for pair in found["pairs"]:
            seed, donor = pair["seed_parent"]["id"] % 7, pair["pollen_parent"]["id"] % 7
            assert seed < 3 and (donor < 3 or (donor == 3 and pair["pollen"]["source"] == "stored")), pair

    last_id = TULIPS + 1  # check_largest_records added one.
    pages = [call("GET", "/tulips?status=lost")[1]]
    while after := pages[-1].get("next"):
        pages.append(call("GET", "/tulips?" + urllib.parse.urlencode({"status": "lost", "after": after}))[1])
    assert [tulip["id"] for page in pages for tulip in page["items"]] == list(range(3, last_id + 1, 7))

    run_sql("update tulip set status = 'growing'")
    assert (search(goal, 3), plan(goal, 3)) == before


with serving():
    fill()
    check_searches()
    check_plans()
    check_largest_records()
    check_accounts()
    check_statuses()
    check_long_history()
