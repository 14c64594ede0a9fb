#!/usr/bin/env python3
"""Runs the built server with many packers, who record large parcels for different firms at once."""
import time
from concurrent.futures import ThreadPoolExecutor

from harness import MOST_CHANGES, add_volume, call, new_order, pack, release, run, ship_packed


def rush(release_count, packer_count):
    volume = add_volume("Rushed")
    for number in range(1, release_count + 1):
        release(volume, number, "add", [f"{number}-{n}" for n in range(MOST_CHANGES)], 10)
    orders = [new_order(volume, 0) for _ in range(24)]
    parcels = [pack(order) for order in orders]

    def record(parcel):
        began = time.monotonic()
        return ship_packed(parcel)["id"], time.monotonic() - began

    with ThreadPoolExecutor(packer_count) as packers:
        ids, waits = zip(*packers.map(record, parcels))
    print(f"the slowest of {packer_count} packers waited {max(waits):.1f} s", flush=True)

    # A try that's thrown away uses up an id. Unlike the waits, that's the same on any machine.
    assert max(ids) - min(ids) == len(orders) - 1, sorted(ids)
    for order in orders:
        [parcel] = call("GET", f"/shipments?order_id={order['id']}")["items"]
        assert parcel["page_count"] == release_count * MOST_CHANGES


def eight_packers():
    rush(release_count=2, packer_count=8)


def sixteen_packers():
    rush(release_count=1, packer_count=16)


run(eight_packers, sixteen_packers)
