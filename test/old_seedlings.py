#!/usr/bin/env python3
"""Times plans and a search on the built server, before and after old seedlings are added."""
import time

from support.service import call, run_sql, serving

PLAN = "/plan?trait=colour+1&trait=season+0&trait=stem+2&from=2027-01-07&keep_days=30"
REQUESTS = [PLAN + "&generations=4", PLAN + "&generations=0", "/pairs?trait=blue&generations=4&from=2026-03-01"]

# Of a million tulips, these are the 20,000 that are growing, and the 50 of each generation that bred.
NEEDED = "n >= 980000 or n % 4000 = 0"


def add_tulips(which):
    """Five generations of 200,000, each bred from 50 of the one before."""
    run_sql(f"""
        insert into tulip (id, name, name_key, traits, seed_parent_id, pollen_parent_id, status)
        select n + 1, n, n, array['colour ' || n % 8, 'season ' || n % 3, 'stem ' || n % 5],
          case when n >= 200000 then (n / 200000 - 1) * 200000 + abs(hashint4(n / 100)) % 50 * 4000 + 1 end,
          case when n >= 200000 then (n / 200000 - 1) * 200000 + abs(hashint4(-n / 100)) % 50 * 4000 + 1 end,
          (case when n >= 980000 then 'growing' else 'discarded' end)::tulip_status
        from generate_series(0, 999999) n where {which} order by n;
        insert into flowering
        select id, 2026, date '2026-04-01' + id::int % 19, date '2026-04-15' + id::int % 19
        from tulip where id between 980001 and 1000000 on conflict do nothing;
        analyze tulip, flowering
    """)


def add_other_seedlings():
    """A search can't offer these either, and no tulip that it can offer descends from them. Each
    fourth is lost, too young to flower, discarded after a harvest, or that one's discarded seedling."""
    run_sql("""
        insert into tulip (id, name, name_key, seed_parent_id, pollen_parent_id, status)
        select n, n, n, case when n % 4 = 3 then n - 1 else 600001 + n % 50 * 4000 end, 600001 + n % 49 * 4000,
          (array['lost', 'growing', 'discarded', 'discarded'])[n % 4 + 1]::tulip_status
        from generate_series(2000000, 2199999) n order by n;
        insert into pollination (seed_parent_id, pollen_parent_id, made_on, attempts, seeds)
        select id, id, '2020-04-20', 3, 100 from tulip where id >= 2000000 and id % 4 = 2;
        analyze tulip, pollination
    """)


def timed(path):
    began = time.monotonic()
    status, found = call("GET", path)
    took = time.monotonic() - began
    assert status == 200, found
    print(f"{took:.2f} s: {path}")
    return found, took


def check_unchanged(before):
    for path, (expected, took_before) in zip(REQUESTS, before):
        found, took = timed(path)
        assert found == expected
        assert took <= took_before + 15, f"{took:.0f} s, and {took_before:.0f} s without the seedlings"


with serving():
    add_tulips(NEEDED)
    before = [timed(path) for path in REQUESTS]
    plan, plan_with_kin, search = (found for found, _ in before)
    assert plan["available_tulips"] == 20_000
    assert plan["pairs_covering_goal"]["too_related"] == 9_328_155
    assert plan["pairs_covering_goal"]["suitable"] == 41_762
    assert plan_with_kin["pairs_covering_goal"]["suitable"] == 9_369_917
    assert search["pairs"] == [] and search["traits_no_tulip_has"] == ["blue"]

    add_other_seedlings()
    check_unchanged(before)
    add_tulips(f"not ({NEEDED})")
    check_unchanged(before)
