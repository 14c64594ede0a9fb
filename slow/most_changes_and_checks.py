#!/usr/bin/env python3
"""Runs the built server on more changes than a request has the memory or the time to read, and
then on orders with 100 of the largest checks.
"""
from harness import (
    HANDLING_FEE, MOST_CHANGES, PAGES, add_volume, call, check, checklist, lose, new_order, owed,
    packet, release, run, run_sql, ship,
)


def most_changes():
    volume = add_volume("Daily")
    run_sql(f"""
        update volume set latest_release = 140 where id = {volume};
        insert into release select {volume}, number, 10 from generate_series(1, 140) number;
        insert into page_change
          select {volume}, number, page, case number when 1 then 'add' else 'replace' end
          from generate_series(1, 140) number, generate_series(0, {MOST_CHANGES - 1}) page
        """)

    release(volume, 141, "replace", PAGES, 20)
    orders = [new_order(volume, 0) for _ in range(25)]
    lines = owed(volume)
    assert [line["cents"] for line in lines] == [MOST_CHANGES * 20] * 25
    assert ship(orders[0])["page_count"] == MOST_CHANGES
    assert len(call("GET", f"/volumes/{volume}/pages")["pages"]) == MOST_CHANGES

    check(orders[0], 1, PAGES, 70)
    assert checklist(orders[0]) == [(page, 70) for page in PAGES]
    assert ship(orders[0])["cents"] == HANDLING_FEE


def most_checks():
    volume = add_volume("Audited")
    release(volume, 1, "add", PAGES, 10)
    order = new_order(volume, 1)
    for number in range(100):
        check(order, 0, PAGES, None if number % 2 else 1)
    assert packet(order)["cents"] == MOST_CHANGES * 10
    assert checklist(order) == []
    call("DELETE", f"/orders/{order['id']}")


def most_checks_after_loss():
    volume = add_volume("Astray")
    release(volume, 1, "add", PAGES, 10)
    order = new_order(volume, 0)
    lose(ship(order))
    for number in range(100):
        check(order, 1, PAGES, None if number % 2 else 1)
    assert ship(order)["cents"] == 0


run(most_changes, most_checks, most_checks_after_loss)
