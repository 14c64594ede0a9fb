#!/usr/bin/env python3
"""Runs the built server on firms that have been shipped more pages than a request can hold."""
from harness import (
    MOST_CHANGES, PAGES, add_volume, checklist, lose, new_order, owed, packet, release, run, ship,
)


def first_parcel():
    volume = add_volume("Weekly")
    release(volume, 1, "add", PAGES, 10)
    order = new_order(volume, 0)
    return order, ship(order)


def keep_up(order, latest):
    """Each release replaces every page, and all but the latest are shipped."""
    for number in range(2, latest + 1):
        release(order["volume_id"], number, "replace", PAGES, 10)
        if number < latest:
            ship(order)


def expect_owed(order, latest, is_resent):
    cents = 0 if is_resent else 10
    next_packet = packet(order)
    step = {"take_out": latest - 1, "put_in": latest, "is_resent": is_resent, "cents": cents}
    assert next_packet["steps"] == [{"page": page, **step} for page in PAGES]
    assert (next_packet["handling_cents"], next_packet["cents"]) == (0, MOST_CHANGES * cents)

    [line] = owed(order["volume_id"])
    assert line["resent_pages" if is_resent else "new_pages"] == MOST_CHANGES
    assert checklist(order) == [(page, latest - 1) for page in PAGES]


def last_parcel_is_lost():
    order, _ = first_parcel()
    keep_up(order, 131)
    expect_owed(order, 131, is_resent=False)
    lose(ship(order))
    expect_owed(order, 131, is_resent=True)


def first_parcel_is_lost():
    order, parcel = first_parcel()
    lose(parcel)
    ship(order)
    keep_up(order, 200)
    expect_owed(order, 200, is_resent=False)
    assert ship(order)["cents"] == MOST_CHANGES * 10


run(last_parcel_is_lost, first_parcel_is_lost)
