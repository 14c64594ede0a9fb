#!/usr/bin/env python3
"""Runs the built server on firms that have been shipped more pages than a request can hold.

It takes several minutes, so the gate leaves it out. Run `stet build`, and then from the same folder:

    DATA=$(mktemp -d) kit/bin/with-database slow/most_parcels.py
"""
import os
import sys

os.environ.setdefault("PROGRAM", "tmp/main")
os.environ["URL"] = f"http://127.0.0.1:{os.environ.setdefault('PORT', '8089')}"
sys.path.insert(0, "test")
from real_size import MOST_CHANGES, call, checklist, new_order, release, run, ship

PAGES = [str(n) for n in range(MOST_CHANGES)]


def first_parcel():
    volume = call("POST", "/volumes", {"title": "Weekly"})["id"]
    release(volume, 1, "add", PAGES, 10)
    order = new_order(volume, 0)
    return order, ship(order)


def keep_up(order, latest):
    """Each release replaces every page, and all but the latest are shipped."""
    for number in range(2, latest + 1):
        release(order["volume_id"], number, "replace", PAGES, 10)
        if number < latest:
            ship(order)


def expect_owed(order, latest, is_resent):
    cents = 0 if is_resent else 10
    packet = call("GET", f"/orders/{order['id']}/packet")
    step = {"take_out": latest - 1, "put_in": latest, "is_resent": is_resent, "cents": cents}
    assert packet["steps"] == [{"page": page, **step} for page in PAGES]
    assert (packet["handling_cents"], packet["cents"]) == (0, MOST_CHANGES * cents)

    [line] = call("GET", f"/owed?volume_id={order['volume_id']}")["items"]
    assert line["resent_pages" if is_resent else "new_pages"] == MOST_CHANGES
    assert checklist(order) == [(page, latest - 1) for page in PAGES]


def last_parcel_is_lost():
    order, _ = first_parcel()
    keep_up(order, 131)
    expect_owed(order, 131, is_resent=False)
    call("POST", f"/shipments/{ship(order)['id']}/loss", {})
    expect_owed(order, 131, is_resent=True)


def first_parcel_is_lost():
    order, parcel = first_parcel()
    call("POST", f"/shipments/{parcel['id']}/loss", {})
    ship(order)
    keep_up(order, 200)
    expect_owed(order, 200, is_resent=False)
    assert ship(order)["cents"] == MOST_CHANGES * 10


run(last_parcel_is_lost, first_parcel_is_lost)
