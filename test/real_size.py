#!/usr/bin/env python3
"""Runs the built server on the largest releases and checks, a warehouse rush and a long history."""
from concurrent.futures import ThreadPoolExecutor

from harness import (
    HANDLING_FEE, HIGHEST_PRICE, LONG_PAGES, MOST_CHANGES, PAGES, add_volume, call, check,
    checklist, invoice, lose, new_order, owed, packet, release, run, run_sql, ship,
)


def new_volume():
    """Postgres samples a table again once a tenth has changed, so it may not know of a volume."""
    old = add_volume("Old")
    release(old, 1, "add", PAGES[:100], 10)
    for number in range(2, 101):
        release(old, number, "replace", PAGES[:100], 10)
    run_sql("alter table page_change set (autovacuum_enabled = off); analyze page_change")

    volume = add_volume("New")
    release(volume, 1, "add", PAGES, 10)
    for number in range(2, 6):
        release(volume, number, "replace", PAGES, 10)
    order = new_order(volume, 0)
    assert ship(order)["page_count"] == MOST_CHANGES
    assert invoice(order) == MOST_CHANGES * 10
    run_sql("alter table page_change reset (autovacuum_enabled)")


def largest_releases():
    volume = add_volume("Everything")
    release(volume, 1, "add", LONG_PAGES, HIGHEST_PRICE)
    for number in range(2, 6):
        release(volume, number, "replace", LONG_PAGES, HIGHEST_PRICE)
    current = call("GET", f"/volumes/{volume}/pages")["pages"]
    assert [entry["page"] for entry in current] == LONG_PAGES

    orders = [new_order(volume, 0) for _ in range(25)]
    lose(ship(orders[0]))
    lines = owed(volume)
    assert [line["resent_pages"] for line in lines] == [MOST_CHANGES] + [0] * 24
    assert [line["new_pages"] for line in lines] == [0] + [MOST_CHANGES] * 24

    again = ship(orders[0])
    assert again["cents"] == 0
    assert call("GET", f"/shipments/{again['id']}/sheet").count("no charge") == MOST_CHANGES
    assert invoice(orders[0]) == MOST_CHANGES * HIGHEST_PRICE


def withdrawn_after_loss():
    volume = add_volume("Repealed")
    release(volume, 1, "add", LONG_PAGES, 10)
    order = new_order(volume, 0)
    lose(ship(order))
    release(volume, 2, "remove", LONG_PAGES, 10)
    assert owed(volume)[0]["removals"] == MOST_CHANGES

    parcel = ship(order)
    assert (parcel["page_count"], parcel["cents"]) == (0, 0)
    sheet = call("GET", f"/shipments/{parcel['id']}/sheet")
    assert sheet.splitlines()[-MOST_CHANGES:] == [f"Remove   page {page}" for page in LONG_PAGES]
    assert packet(order)["steps"] == []
    assert invoice(order) == MOST_CHANGES * 10


def largest_checks():
    volume = add_volume("Flooded")
    release(volume, 1, "add", LONG_PAGES, 10)
    release(volume, 2, "replace", LONG_PAGES, 20)
    order, mistaken = new_order(volume, 2), new_order(volume, 2)
    try:
        check(order, 0, LONG_PAGES + ["1"], None)
        raise SystemExit("a check of 10,001 pages was accepted")
    except AssertionError as refusal:
        assert ": 400 " in str(refusal), refusal

    saved = check(order, 0, LONG_PAGES[::-1], 1)
    assert [entry["page"] for entry in call("GET", f"/checks/{saved['id']}")["pages"]] == LONG_PAGES
    assert checklist(order) == [(page, 1) for page in LONG_PAGES]
    assert ship(order)["cents"] == MOST_CHANGES * 20
    assert checklist(order) == [(page, 2) for page in LONG_PAGES]

    for _ in range(10):
        check(order, 1, LONG_PAGES, None)
    overruled = check(order, 0, LONG_PAGES[::-1], 2)["overruled"]
    assert overruled == [{"page": page, "after_packet": 1} for page in LONG_PAGES]
    assert checklist(order) == []
    assert owed(volume)[0]["resent_pages"] == MOST_CHANGES
    assert ship(order)["cents"] == HANDLING_FEE
    assert invoice(order) == MOST_CHANGES * 20 + HANDLING_FEE

    check(mistaken, 0, LONG_PAGES, None)
    call("DELETE", f"/orders/{mistaken['id']}")


def largest_check_after_loss():
    volume = add_volume("Astray")
    release(volume, 1, "add", LONG_PAGES, 10)
    order = new_order(volume, 0)
    lose(ship(order))
    for _ in range(3):
        check(order, 1, LONG_PAGES, None)
    assert owed(volume)[0]["cents"] == 0

    # One page turns up, and is gone again by the next check.
    check(order, 1, LONG_PAGES[-1:], 1)
    again = ship(order)
    assert (again["page_count"], again["cents"]) == (MOST_CHANGES - 1, 0)
    lose(again)
    check(order, 2, LONG_PAGES, None)
    again = ship(order)
    assert (again["page_count"], again["cents"]) == (MOST_CHANGES, HANDLING_FEE)
    assert call("GET", f"/shipments/{again['id']}/sheet").count("Handling fee: 500 cents.") == 1
    assert invoice(order) == MOST_CHANGES * 10 + HANDLING_FEE


def warehouse_rush():
    volume = add_volume("Tax")
    pages = [f"{n // 50 + 1}-{n % 50 + 1}" for n in range(2000)]
    release(volume, 1, "add", pages, 10)
    for number in range(2, 101):
        release(volume, number, "replace", pages[number % 10 :: 10], 10)

    with ThreadPoolExecutor(8) as packers:
        orders = list(packers.map(lambda _: new_order(volume, 98), range(100)))
        assert [parcel["page_count"] for parcel in packers.map(ship, orders)] == [400] * 100
        assert list(packers.map(invoice, orders)) == [4000] * 100
    assert all(line["new_pages"] == 0 for line in owed(volume))
    assert call("GET", "/billable")["items"] == []


def long_history():
    """A weekly service after twenty years, folded into a few releases, and firms that kept up."""
    volume = add_volume("Weekly")
    release(volume, 1, "add", PAGES, 10)
    orders = [new_order(volume, 0)]
    for number in range(2, 21):
        release(volume, number, "replace", PAGES, 10)
        if number % 4 == 0:
            ship(orders[0])
    orders += [new_order(volume, 20) for _ in range(23)]
    newcomer = new_order(volume, 0)

    release(volume, 21, "replace", PAGES[:200], 10)
    lines = owed(volume)
    assert [line["new_pages"] for line in lines] == [200] * 24 + [MOST_CHANGES]
    assert ship(orders[0])["page_count"] == 200
    assert ship(newcomer)["page_count"] == MOST_CHANGES
    assert len(call("GET", f"/volumes/{volume}/pages")["pages"]) == MOST_CHANGES
    assert checklist(orders[0]) == [(page, 21 if int(page) < 200 else 20) for page in PAGES]


run(new_volume, largest_releases, withdrawn_after_loss, largest_checks,
    largest_check_after_loss, warehouse_rush, long_history)
