#!/usr/bin/env python3
"""Runs the built server on the largest releases and checks, a warehouse rush and a long history."""
import json
import os
import secrets
import subprocess
import time
import urllib.error
import urllib.request
from concurrent.futures import ThreadPoolExecutor

TOKEN = secrets.token_hex(16)
URL = os.environ["URL"]
MOST_CHANGES = 10_000
HIGHEST_PRICE = 1_000_000
HANDLING_FEE = 500


def call(method, path, body=None):
    request = urllib.request.Request(
        URL + path,
        method=method,
        data=None if body is None else json.dumps(body).encode(),
        headers={"Authorization": f"Bearer {TOKEN}", "Content-Type": "application/json"},
    )
    began = time.monotonic()
    try:
        with urllib.request.urlopen(request, timeout=60) as reply:
            text = reply.read().decode()
    except urllib.error.HTTPError as refusal:
        raise AssertionError(f"{method} {path}: {refusal.code} {refusal.read().decode()}")
    if (took := time.monotonic() - began) > 1:
        print(f"{method} {path} took {took:.2f} s", flush=True)
    return text if path.endswith("/sheet") or method == "DELETE" else json.loads(text)


def wait_until_up():
    for _ in range(600):
        try:
            return urllib.request.urlopen(URL + "/healthz", timeout=5).close()
        except OSError:
            time.sleep(0.1)
    raise AssertionError("the server didn't start")


def run_sql(statement):
    subprocess.run(["psql", "-qX", os.environ["DATABASE_URL"], "-c", statement], check=True)


def release(volume, number, action, pages, price):
    changes = [{"page": page, "action": action} for page in pages]
    body = {"number": number, "cents_per_page": price, "changes": changes}
    call("POST", f"/volumes/{volume}/releases", body)


def new_order(volume, start):
    firm = call("POST", "/accounts", {"name": "A firm", "role": "subscriber"})["id"]
    body = {"subscriber_id": firm, "volume_id": volume, "start_release": start}
    return call("POST", "/orders", body)


def ship(order):
    body = {
        "subscriber_id": order["subscriber_id"],
        "volume_id": order["volume_id"],
        "tracking": secrets.token_hex(8),
        "packet_code": call("GET", f"/orders/{order['id']}/packet")["code"],
    }
    return call("POST", "/shipments", body)


def invoice(order):
    return call("POST", "/invoices", {"subscriber_id": order["subscriber_id"]})["cents"]


def check(order, after_packet, pages, edition):
    body = {"after_packet": after_packet, "pages": [{"page": p, "release": edition} for p in pages]}
    return call("POST", f"/orders/{order['id']}/checks", body)


def checklist(order):
    listed = call("GET", f"/orders/{order['id']}/binder")["pages"]
    return [(entry["page"], entry["release"]) for entry in listed]


def new_volume():
    """Postgres samples a table again once a tenth has changed, so it may not know of a volume."""
    pages = [str(n) for n in range(MOST_CHANGES)]
    old = call("POST", "/volumes", {"title": "Old"})["id"]
    release(old, 1, "add", pages[:100], 10)
    for number in range(2, 101):
        release(old, number, "replace", pages[:100], 10)
    run_sql("alter table page_change set (autovacuum_enabled = off); analyze page_change")

    volume = call("POST", "/volumes", {"title": "New"})["id"]
    release(volume, 1, "add", pages, 10)
    for number in range(2, 6):
        release(volume, number, "replace", pages, 10)
    order = new_order(volume, 0)
    assert ship(order)["page_count"] == MOST_CHANGES
    assert invoice(order) == MOST_CHANGES * 10
    run_sql("alter table page_change reset (autovacuum_enabled)")


def largest_releases():
    volume = call("POST", "/volumes", {"title": "Everything"})["id"]
    pages = [f"{'1-' * 13}{n:06}" for n in range(MOST_CHANGES)]
    release(volume, 1, "add", pages, HIGHEST_PRICE)
    for number in range(2, 6):
        release(volume, number, "replace", pages, HIGHEST_PRICE)
    assert [entry["page"] for entry in call("GET", f"/volumes/{volume}/pages")["pages"]] == pages

    orders = [new_order(volume, 0) for _ in range(25)]
    call("POST", f"/shipments/{ship(orders[0])['id']}/loss", {})
    owed = call("GET", f"/owed?volume_id={volume}")["items"]
    assert [line["resent_pages"] for line in owed] == [MOST_CHANGES] + [0] * 24
    assert [line["new_pages"] for line in owed] == [0] + [MOST_CHANGES] * 24

    again = ship(orders[0])
    assert again["cents"] == 0
    assert call("GET", f"/shipments/{again['id']}/sheet").count("no charge") == MOST_CHANGES
    assert invoice(orders[0]) == MOST_CHANGES * HIGHEST_PRICE


def withdrawn_after_loss():
    volume = call("POST", "/volumes", {"title": "Repealed"})["id"]
    pages = [f"{'1-' * 13}{n:06}" for n in range(MOST_CHANGES)]
    release(volume, 1, "add", pages, 10)
    order = new_order(volume, 0)
    call("POST", f"/shipments/{ship(order)['id']}/loss", {})
    release(volume, 2, "remove", pages, 10)
    assert call("GET", f"/owed?volume_id={volume}")["items"][0]["removals"] == MOST_CHANGES

    parcel = ship(order)
    assert (parcel["page_count"], parcel["cents"]) == (0, 0)
    sheet = call("GET", f"/shipments/{parcel['id']}/sheet")
    assert sheet.splitlines()[-MOST_CHANGES:] == [f"Remove   page {page}" for page in pages]
    assert call("GET", f"/orders/{order['id']}/packet")["steps"] == []
    assert invoice(order) == MOST_CHANGES * 10


def largest_checks():
    volume = call("POST", "/volumes", {"title": "Flooded"})["id"]
    pages = [f"{'1-' * 13}{n:06}" for n in range(MOST_CHANGES)]
    release(volume, 1, "add", pages, 10)
    release(volume, 2, "replace", pages, 20)
    order, mistaken = new_order(volume, 2), new_order(volume, 2)
    try:
        check(order, 0, pages + ["1"], None)
        raise SystemExit("a check of 10,001 pages was accepted")
    except AssertionError as refusal:
        assert ": 400 " in str(refusal), refusal

    saved = check(order, 0, pages[::-1], 1)
    assert [entry["page"] for entry in call("GET", f"/checks/{saved['id']}")["pages"]] == pages
    assert checklist(order) == [(page, 1) for page in pages]
    assert ship(order)["cents"] == MOST_CHANGES * 20
    assert checklist(order) == [(page, 2) for page in pages]

    for _ in range(10):
        check(order, 1, pages, None)
    overruled = check(order, 0, pages[::-1], 2)["overruled"]
    assert overruled == [{"page": page, "after_packet": 1} for page in pages]
    assert checklist(order) == []
    assert call("GET", f"/owed?volume_id={volume}")["items"][0]["resent_pages"] == MOST_CHANGES
    assert ship(order)["cents"] == HANDLING_FEE
    assert invoice(order) == MOST_CHANGES * 20 + HANDLING_FEE

    check(mistaken, 0, pages, None)
    call("DELETE", f"/orders/{mistaken['id']}")


def largest_check_after_loss():
    volume = call("POST", "/volumes", {"title": "Astray"})["id"]
    pages = [f"{'1-' * 13}{n:06}" for n in range(MOST_CHANGES)]
    release(volume, 1, "add", pages, 10)
    order = new_order(volume, 0)
    call("POST", f"/shipments/{ship(order)['id']}/loss", {})
    for _ in range(3):
        check(order, 1, pages, None)
    assert call("GET", f"/owed?volume_id={volume}")["items"][0]["cents"] == 0

    # One page turns up, and is gone again by the next check.
    check(order, 1, pages[-1:], 1)
    again = ship(order)
    assert (again["page_count"], again["cents"]) == (MOST_CHANGES - 1, 0)
    call("POST", f"/shipments/{again['id']}/loss", {})
    check(order, 2, pages, None)
    again = ship(order)
    assert (again["page_count"], again["cents"]) == (MOST_CHANGES, HANDLING_FEE)
    assert call("GET", f"/shipments/{again['id']}/sheet").count("Handling fee: 500 cents.") == 1
    assert invoice(order) == MOST_CHANGES * 10 + HANDLING_FEE


def warehouse_rush():
    volume = call("POST", "/volumes", {"title": "Tax"})["id"]
    pages = [f"{n // 50 + 1}-{n % 50 + 1}" for n in range(2000)]
    release(volume, 1, "add", pages, 10)
    for number in range(2, 101):
        release(volume, number, "replace", pages[number % 10 :: 10], 10)

    with ThreadPoolExecutor(8) as packers:
        orders = list(packers.map(lambda _: new_order(volume, 98), range(100)))
        assert [parcel["page_count"] for parcel in packers.map(ship, orders)] == [400] * 100
        assert list(packers.map(invoice, orders)) == [4000] * 100
    assert all(line["new_pages"] == 0 for line in call("GET", f"/owed?volume_id={volume}")["items"])
    assert call("GET", "/billable")["items"] == []


def long_history():
    """A weekly service after twenty years, folded into a few releases, and firms that kept up."""
    volume = call("POST", "/volumes", {"title": "Weekly"})["id"]
    pages = [str(n) for n in range(MOST_CHANGES)]
    release(volume, 1, "add", pages, 10)
    orders = [new_order(volume, 0)]
    for number in range(2, 21):
        release(volume, number, "replace", pages, 10)
        if number % 4 == 0:
            ship(orders[0])
    orders += [new_order(volume, 20) for _ in range(23)]
    newcomer = new_order(volume, 0)

    release(volume, 21, "replace", pages[:200], 10)
    owed = call("GET", f"/owed?volume_id={volume}")["items"]
    assert [line["new_pages"] for line in owed] == [200] * 24 + [MOST_CHANGES]
    assert ship(orders[0])["page_count"] == 200
    assert ship(newcomer)["page_count"] == MOST_CHANGES
    assert len(call("GET", f"/volumes/{volume}/pages")["pages"]) == MOST_CHANGES
    assert checklist(orders[0]) == [(page, 21 if int(page) < 200 else 20) for page in pages]


def run(*scenes):
    server = subprocess.Popen([os.environ["PROGRAM"]], env={**os.environ, "ADMIN_TOKEN": TOKEN})
    try:
        wait_until_up()
        for scene in scenes:
            began = time.monotonic()
            scene()
            print(f"{scene.__name__} took {time.monotonic() - began:.1f} s", flush=True)
    finally:
        server.terminate()
        server.wait()


if __name__ == "__main__":
    run(new_volume, largest_releases, withdrawn_after_loss, largest_checks,
        largest_check_after_loss, warehouse_rush, long_history)
