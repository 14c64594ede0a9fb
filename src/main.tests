// Tests of the whole server: who may reach what, odd requests, and faults.
import keys
import tasks
import server/access_test { Customer }
import server/request_search
import server/scenarios
import server/test_db
import ./scenes { add_account, admin, enter_release, first_order, steps_in, test_keys, with_server }

with scenarios
with Keys, keys.KeyChecks = test_keys()

// A firm with an invoice, a lost parcel, an unbilled shipment, two checks, pages owed, and an
// unused order.
fn set_up_firm(name: Str) -> Customer {
  tax = first_order(name)
  _ = enter_release(tax.volume, 2, "~1 -2")
  lost = tax.ship("{name}-1").int_at("id")
  _ = (tax.invoice(), scenes.lose(lost), enter_release(tax.volume, 3, "~3"))
  _ = (tax.ship("{name}-2"), enter_release(tax.volume, 4, "+4"))
  _ = tax.firm.place_order(scenes.add_volume("Torts"), start_release: 0)
  _ = scenes.add_volume("Trusts")
  _ = (tax.send_check(1, "1@1"), tax.send_check(2, "2@1 3@null"))
  for list in ["/volumes", "/owed", "/orders/{tax.order}/checks"] {
    _ = tax.firm.client.get("{list}?after={tax.firm.client.get("{list}?limit=1").text_at("next")}")
  }

  Customer {
    people: [tax.firm.client],
    staff: [admin()],
    staff_only: ["POST /accounts/*", "POST /volumes/*", "POST /shipments/*", "POST /invoices"],
    never_changes: [
      ([tax.firm.client], "select * from shipment"),
      ([tax.firm.client], "select * from invoice"),
      ([tax.firm.client], "select * from page_change"),
      ([tax.firm.client], "select * from release"),
      ([tax.firm.client], "select * from shipped_step"),
      ([tax.firm.client], "select id, name, role, token_hash::text from account"),
    ],
  }
}

// A firm that's nobody's customer has a charge, so that the office's /billable has a second page.
fn with_bystander(scene: fn()) {
  with_server(() => {
    other = first_order("Bystander")
    _ = (enter_release(other.volume, 2, "~1"), other.ship("bystander-1"))
    scene()
  })
}

// Adds what only the access test needs, since the request search replays its set-up often.
fn set_up_firm_and_staff(name: Str) -> Customer {
  editor = add_account("{name}'s editor", "editor").client
  packer = add_account("{name}'s packer", "warehouse").client
  firm = set_up_firm(name)

  // A firm's own list has one line, and so no `next`. It can still pass one from the office's.
  after = admin().get("/billable?limit=1").text_at("next")
  expect firm.people[0].get("/billable?after={after}").int_at("items.size") == 1

  Customer {
    ..firm,
    staff: [admin(), editor, packer],
    refused: [
      (editor, "POST PUT PATCH DELETE /* except /volumes/*"),
      (packer, "POST PUT PATCH DELETE /* except /shipments/*"),
    ],
  }
}

// This finds each route by itself, including any that's added later.
test "each route keeps firms apart" {
  set_time_limit(5m)
  access_test.run(
    with_bystander,
    set_up_firm_and_staff,
    [
      :shared("GET /volumes/*"),  // The catalog is the same for everyone.
      :shared_input("POST /orders", "volume_id"),
      :shared_input("GET /orders/:id/binder", "after_packet"),  // Every order has a packet 1.
    ],
    read_rows: test_db.rows,
  )
}

test "no sequence of requests gets a 500 or breaks a rule of the database" (
  seed: request_search.Seed,
) {
  set_time_limit(5m)
  request_search.run(with_server, seed, set_up_firm)
}

test "whatever fails, a retry saves a check once, with all of its pages" {
  set_time_limit(5m)
  with_server(() => {
    tax = first_order()
    clerk = tax.firm.client.with_header("idempotency-key", "check")
    simulate(() => { _ = tax.send_check(0, "1@null 2@null", by: clerk) })

    expect tax.send_check(0, "1@null 2@null", by: clerk).status() == 201
    expect admin().get("/orders/{tax.order}/checks").int_at("items.size") == 1
    expect steps_in(tax.packet()) == ["1: 0>1, 10", "2: 0>1, 10"]
  })
}

test "whatever fails, a retry ships once and bills once" {
  set_time_limit(5m)
  with_server(() => {
    tax = first_order()
    _ = enter_release(tax.volume, 2, "~1 ~2")
    code = tax.packet().text_at("code")
    packer = admin().with_header("idempotency-key", "ship")
    simulate(() => { _ = (tax.ship_packed("T1", code, packer), tax.invoice()) })

    expect tax.ship_packed("T1", code, packer).status() == 201
    _ = tax.invoice()
    expect steps_in(tax.packet()).is_empty() and scenes.billable(admin()).is_empty()
    invoices = admin().get("/invoices")
    expect invoices.int_at("items.size") == 1 and invoices.int_at("items.0.cents") == 40
  })
}
