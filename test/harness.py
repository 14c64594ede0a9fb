"""What the scripts here and in slow/ share: starting the built server, and calling its routes.

This has no #! line, so `stet test --scripts` doesn't take it for a test.
"""
import json
import os
import secrets
import subprocess
import time
import urllib.error
import urllib.request

TOKEN = secrets.token_hex(16)
URL = os.environ["URL"]
MOST_CHANGES = 10_000
HIGHEST_PRICE = 1_000_000
HANDLING_FEE = 500

# As many pages as a release or a check can name, with short labels and with the longest.
PAGES = [str(n) for n in range(MOST_CHANGES)]
LONG_PAGES = [f"{'1-' * 13}{n:06}" for n in range(MOST_CHANGES)]


def call(method, path, body=None):
    request = urllib.request.Request(
        URL + path,
        method=method,
        data=None if body is None else json.dumps(body).encode(),
        headers={"Authorization": f"Bearer {TOKEN}", "Content-Type": "application/json"},
    )
    began = time.monotonic()
    try:
        with urllib.request.urlopen(request, timeout=60) as reply:
            text = reply.read().decode()
    except urllib.error.HTTPError as refusal:
        raise AssertionError(f"{method} {path}: {refusal.code} {refusal.read().decode()}")
    if (took := time.monotonic() - began) > 1:
        print(f"{method} {path} took {took:.2f} s", flush=True)
    return text if path.endswith("/sheet") or method == "DELETE" else json.loads(text)


def wait_until_up():
    for _ in range(600):
        try:
            return urllib.request.urlopen(URL + "/healthz", timeout=5).close()
        except OSError:
            time.sleep(0.1)
    raise AssertionError("the server didn't start")


def run_sql(statement):
    subprocess.run(["psql", "-qX", os.environ["DATABASE_URL"], "-c", statement], check=True)


def add_volume(title):
    return call("POST", "/volumes", {"title": title})["id"]


def release(volume, number, action, pages, price):
    changes = [{"page": page, "action": action} for page in pages]
    body = {"number": number, "cents_per_page": price, "changes": changes}
    call("POST", f"/volumes/{volume}/releases", body)


def new_order(volume, start):
    firm = call("POST", "/accounts", {"name": "A firm", "role": "subscriber"})["id"]
    body = {"subscriber_id": firm, "volume_id": volume, "start_release": start}
    return call("POST", "/orders", body)


def packet(order):
    return call("GET", f"/orders/{order['id']}/packet")


def owed(volume):
    return call("GET", f"/owed?volume_id={volume}")["items"]


def pack(order):
    """Returns the request that would record the packet that's owed now as shipped."""
    return {
        "subscriber_id": order["subscriber_id"],
        "volume_id": order["volume_id"],
        "tracking": secrets.token_hex(8),
        "packet_code": packet(order)["code"],
    }


def ship_packed(packed):
    return call("POST", "/shipments", packed)


def ship(order):
    return ship_packed(pack(order))


def lose(parcel):
    call("POST", f"/shipments/{parcel['id']}/loss", {})


def invoice(order):
    return call("POST", "/invoices", {"subscriber_id": order["subscriber_id"]})["cents"]


def check(order, after_packet, pages, edition):
    body = {"after_packet": after_packet, "pages": [{"page": p, "release": edition} for p in pages]}
    return call("POST", f"/orders/{order['id']}/checks", body)


def checklist(order):
    listed = call("GET", f"/orders/{order['id']}/binder")["pages"]
    return [(entry["page"], entry["release"]) for entry in listed]


def run(*scenes):
    server = subprocess.Popen([os.environ["PROGRAM"]], env={**os.environ, "ADMIN_TOKEN": TOKEN})
    try:
        wait_until_up()
        for scene in scenes:
            began = time.monotonic()
            scene()
            print(f"{scene.__name__} took {time.monotonic() - began:.1f} s", flush=True)
    finally:
        server.terminate()
        server.wait()
