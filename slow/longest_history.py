#!/usr/bin/env python3
"""Runs the built server on more changes than a request has the memory or the time to read.

It takes over a minute, so the gate leaves it out. Run `stet build`, and then from the same folder:

    DATA=$(mktemp -d) kit/bin/with-database slow/longest_history.py
"""
import os
import sys

os.environ.setdefault("PROGRAM", "tmp/main")
os.environ["URL"] = f"http://127.0.0.1:{os.environ.setdefault('PORT', '8089')}"
sys.path.insert(0, "test")
from real_size import (
    HANDLING_FEE, MOST_CHANGES, call, check, checklist, new_order, release, run, run_sql, ship,
)


def longest_history():
    volume = call("POST", "/volumes", {"title": "Daily"})["id"]
    run_sql(f"""
        update volume set latest_release = 140 where id = {volume};
        insert into release select {volume}, number, 10 from generate_series(1, 140) number;
        insert into page_change
          select {volume}, number, page, case number when 1 then 'add' else 'replace' end
          from generate_series(1, 140) number, generate_series(0, {MOST_CHANGES - 1}) page
        """)

    release(volume, 141, "replace", [str(n) for n in range(MOST_CHANGES)], 20)
    orders = [new_order(volume, 0) for _ in range(25)]
    owed = call("GET", f"/owed?volume_id={volume}")["items"]
    assert [line["cents"] for line in owed] == [MOST_CHANGES * 20] * 25
    assert ship(orders[0])["page_count"] == MOST_CHANGES
    assert len(call("GET", f"/volumes/{volume}/pages")["pages"]) == MOST_CHANGES

    check(orders[0], 1, [str(n) for n in range(MOST_CHANGES)], 70)
    assert checklist(orders[0]) == [(str(n), 70) for n in range(MOST_CHANGES)]
    assert ship(orders[0])["cents"] == HANDLING_FEE


def most_checks():
    volume = call("POST", "/volumes", {"title": "Audited"})["id"]
    pages = [str(n) for n in range(MOST_CHANGES)]
    release(volume, 1, "add", pages, 10)
    order = new_order(volume, 1)
    for number in range(100):
        check(order, 0, pages, None if number % 2 else 1)
    assert call("GET", f"/orders/{order['id']}/packet")["cents"] == MOST_CHANGES * 10
    assert checklist(order) == []
    call("DELETE", f"/orders/{order['id']}")


def most_checks_after_loss():
    volume = call("POST", "/volumes", {"title": "Astray"})["id"]
    pages = [str(n) for n in range(MOST_CHANGES)]
    release(volume, 1, "add", pages, 10)
    order = new_order(volume, 0)
    call("POST", f"/shipments/{ship(order)['id']}/loss", {})
    for number in range(100):
        check(order, 1, pages, None if number % 2 else 1)
    assert ship(order)["cents"] == 0


run(longest_history, most_checks, most_checks_after_loss)
