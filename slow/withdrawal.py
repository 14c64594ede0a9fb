#!/usr/bin/env python3
"""Runs the built server on an order that's withdrawn with thousands of checks, among other firms.

It can take a minute, so the gate leaves it out. Run `stet build`, and then from the same folder:

    DATA=$(mktemp -d) kit/bin/with-database slow/withdrawal.py
"""
import os
import random
import sys
from concurrent.futures import ThreadPoolExecutor

os.environ.setdefault("PROGRAM", "tmp/main")
os.environ["URL"] = f"http://127.0.0.1:{os.environ.setdefault('PORT', '8089')}"
sys.path.insert(0, "test")
from real_size import MOST_CHANGES, call, check, new_order, release, run, run_sql


def seen_by(order):
    checks = call("GET", f"/orders/{order['id']}/checks")["items"]
    contents = [call("GET", f"/checks/{saved['id']}") for saved in checks]
    return contents, call("GET", f"/orders/{order['id']}/packet")


def many_checks():
    volume = call("POST", "/volumes", {"title": "Audited"})["id"]
    pages = [str(n) for n in range(MOST_CHANGES)]
    release(volume, 1, "add", pages, 10)
    rng = random.Random(7)
    others = [new_order(volume, 1) for _ in range(200)]
    for order in others:
        check(order, 0, rng.sample(pages, 20), None)
    before = [seen_by(order) for order in others]

    mistaken = new_order(volume, 1)
    samples = [rng.sample(pages, 20) for _ in range(6000)]
    with ThreadPoolExecutor(4) as clerks:
        list(clerks.map(lambda missing: check(mistaken, 0, missing, None), samples))
    run_sql("analyze standing_order, binder_check, checked_page")

    call("DELETE", f"/orders/{mistaken['id']}")
    assert [seen_by(order) for order in others] == before
    run_sql("""
        do $$ begin
          assert (select count(*) from binder_check) = 200;
          assert (select count(*) from checked_page) = 200 * 20;
        end $$
        """)


run(many_checks)
