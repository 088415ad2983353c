#!/usr/bin/env python3
"""Sends DELETE /tokens to the built server while a leaver moves their tokens as fast as they can."""
import concurrent.futures
import threading
import time
import uuid

from support.service import call, run_sql, serving

ACCOUNTS = 500_000  # Any admin can add accounts, to make revoking their tokens slow.
LEAVERS = 8  # One person, with this many connections.


def give_token(account, **options):
    status, reply = call("POST", f"/accounts/{account}/token", **options)
    return reply["token"] if status == 201 else None


def keep_moving(token, accounts, stop):
    """Returns every token that the leaver was sent. They try again whatever the reply is."""
    held = [token]
    while not stop.is_set():
        if made := give_token(accounts[1], token=held[-1]):
            held.append(made)
            call("DELETE", f"/accounts/{accounts[0]}/token", token=made)
            accounts = accounts[::-1]
    return held


def race(key):
    pairs = [(ACCOUNTS - n, 2 + n) for n in range(LEAVERS)]
    tokens = [give_token(accounts[0]) for accounts in pairs]
    stop = threading.Event()
    with concurrent.futures.ThreadPoolExecutor(LEAVERS) as pool:
        leavers = [pool.submit(keep_moving, token, accounts, stop) for token, accounts in zip(tokens, pairs)]
        try:
            time.sleep(0.3)
            revoked = call("DELETE", "/tokens", key=key)
        finally:
            stop.set()

    assert revoked == (204, None), revoked
    for leaver in leavers:
        assert {call("GET", "/tulips", token=token)[0] for token in leaver.result()} == {401}


with serving():
    run_sql(f"""
        insert into account (name, role, token_hash)
        select n, 'admin', sha256(int4send(n)) from generate_series(2, {ACCOUNTS}) n
    """)
    for _ in range(5):
        race(key=None)
        race(key=str(uuid.uuid4()))
