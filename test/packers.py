#!/usr/bin/env python3
"""Runs the built server with many packers, who record large parcels for different firms at once."""
import time
from concurrent.futures import ThreadPoolExecutor

from real_size import MOST_CHANGES, call, new_order, release, run


def rush(release_count, packer_count):
    volume = call("POST", "/volumes", {"title": "Rushed"})["id"]
    for number in range(1, release_count + 1):
        release(volume, number, "add", [f"{number}-{n}" for n in range(MOST_CHANGES)], 10)
    orders = [new_order(volume, 0) for _ in range(24)]
    parcels = [
        {
            "subscriber_id": order["subscriber_id"],
            "volume_id": volume,
            "tracking": f"T{order['id']}",
            "packet_code": call("GET", f"/orders/{order['id']}/packet")["code"],
        }
        for order in orders
    ]

    def record(parcel):
        began = time.monotonic()
        return call("POST", "/shipments", parcel)["id"], time.monotonic() - began

    with ThreadPoolExecutor(packer_count) as packers:
        ids, waits = zip(*packers.map(record, parcels))
    print(f"the slowest of {packer_count} packers waited {max(waits):.1f} s", flush=True)

    # A try that's thrown away uses up an id. Unlike the waits, that's the same on any machine.
    assert max(ids) - min(ids) == len(orders) - 1, sorted(ids)
    for order in orders:
        [parcel] = call("GET", f"/shipments?order_id={order['id']}")["items"]
        assert parcel["page_count"] == release_count * MOST_CHANGES


def eight_packers():
    rush(release_count=2, packer_count=8)


def sixteen_packers():
    rush(release_count=1, packer_count=16)


run(eight_packers, sixteen_packers)
