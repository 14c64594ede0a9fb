#!/usr/bin/env python3
"""Runs the built server on an order that's withdrawn with thousands of checks, among others."""
import random
from concurrent.futures import ThreadPoolExecutor

from harness import PAGES, add_volume, call, check, new_order, packet, release, run, run_sql


def seen_by(order):
    checks = call("GET", f"/orders/{order['id']}/checks")["items"]
    contents = [call("GET", f"/checks/{saved['id']}") for saved in checks]
    return contents, packet(order)


def many_checks():
    volume = add_volume("Audited")
    release(volume, 1, "add", PAGES, 10)
    rng = random.Random(7)
    others = [new_order(volume, 1) for _ in range(200)]
    for order in others:
        check(order, 0, rng.sample(PAGES, 20), None)
    before = [seen_by(order) for order in others]

    mistaken = new_order(volume, 1)
    samples = [rng.sample(PAGES, 20) for _ in range(6000)]
    with ThreadPoolExecutor(4) as clerks:
        list(clerks.map(lambda missing: check(mistaken, 0, missing, None), samples))
    run_sql("analyze standing_order, binder_check, checked_page")

    call("DELETE", f"/orders/{mistaken['id']}")
    assert [seen_by(order) for order in others] == before
    run_sql("""
        do $$ begin
          assert (select count(*) from binder_check) = 200;
          assert (select count(*) from checked_page) = 200 * 20;
        end $$
        """)


run(many_checks)
