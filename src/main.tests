// Tests of the whole server: who may reach what, odd requests, races between routes, and faults.
import keys
import tasks
import server/access_test { Customer }
import server/request_search
import server/scenarios
import server/test_db
import ./scenes { add_account, admin, enter_release, first_order, steps_in, test_keys, with_server }

with scenarios
with Keys, keys.KeyChecks = test_keys()

// A firm with an invoice, a lost parcel, an unbilled shipment, two checks, pages owed, and an
// unused order.
fn set_up_firm(name: Str) -> Customer {
  tax = first_order(name)
  _ = enter_release(tax.volume, 2, "~1 -2")
  lost = tax.ship("{name}-1").int_at("id")
  _ = (tax.invoice(), scenes.lose(lost), enter_release(tax.volume, 3, "~3"))
  _ = (tax.ship("{name}-2"), enter_release(tax.volume, 4, "+4"))
  _ = tax.firm.place_order(scenes.add_volume("Torts"), start_release: 0)
  _ = scenes.add_volume("Trusts")
  _ = (tax.send_check(1, "1@1"), tax.send_check(2, "2@1 3@null"))
  for list in ["/volumes", "/owed", "/orders/{tax.order}/checks"] {
    _ = tax.firm.client.get("{list}?after={tax.firm.client.get("{list}?limit=1").text_at("next")}")
  }

  Customer {
    people: [tax.firm.client],
    staff: [admin()],
    staff_only: ["POST /accounts/*", "POST /volumes/*", "POST /shipments/*", "POST /invoices"],
    never_changes: [
      ([tax.firm.client], "select * from shipment"),
      ([tax.firm.client], "select * from invoice"),
      ([tax.firm.client], "select * from page_change"),
      ([tax.firm.client], "select * from release"),
      ([tax.firm.client], "select * from shipped_step"),
      ([tax.firm.client], "select id, name, role, token_hash::text from account"),
    ],
  }
}

// A firm that's nobody's customer has a charge, so that the office's /billable has a second page.
fn with_bystander(scene: fn()) {
  with_server(() => {
    other = first_order("Bystander")
    _ = (enter_release(other.volume, 2, "~1"), other.ship("bystander-1"))
    scene()
  })
}

// Adds what only the access test needs, since the request search replays its set-up often.
fn set_up_firm_and_staff(name: Str) -> Customer {
  editor = add_account("{name}'s editor", "editor").client
  packer = add_account("{name}'s packer", "warehouse").client
  firm = set_up_firm(name)

  // A firm's own list has one line, and so no `next`. It can still pass one from the office's.
  after = admin().get("/billable?limit=1").text_at("next")
  expect firm.people[0].get("/billable?after={after}").int_at("items.size") == 1

  Customer {
    ..firm,
    staff: [admin(), editor, packer],
    refused: [
      (editor, "POST PUT PATCH DELETE /* except /volumes/*"),
      (packer, "POST PUT PATCH DELETE /* except /shipments/*"),
    ],
  }
}

// This finds each route by itself, including any that's added later.
test "each route keeps firms apart" {
  set_time_limit(5m)
  access_test.run(
    with_bystander,
    set_up_firm_and_staff,
    [
      :shared("GET /volumes/*"),  // The catalog is the same for everyone.
      :shared_input("POST /orders", "volume_id"),
      :shared_input("GET /orders/:id/binder", "after_packet"),  // Every order has a packet 1.
    ],
    read_rows: test_db.rows,
  )
}

test "no sequence of requests gets a 500 or breaks a rule of the database" (
  seed: request_search.Seed,
) {
  set_time_limit(5m)
  request_search.run(with_server, seed, set_up_firm)
}

test "a release, a loss, a shipment and an invoice may all happen at once" {
  with_server(() => {
    tax = first_order()
    _ = enter_release(tax.volume, 2, "~1 ~2")
    first = tax.ship("T1").int_at("id")
    _ = enter_release(tax.volume, 3, "~3")
    code = tax.packet().text_at("code")

    starts_with = each(0..4)
    statuses = tasks.map_index(4, i => match (i + starts_with) % 4 {
      0 => enter_release(tax.volume, 4, "~1").status()
      1 => scenes.lose(first).status()
      2 => tax.invoice().status()
      else => tax.ship_packed("T2", code).status()
    })

    // Only the shipment can be refused, since its packet may have gone stale.
    is_shipped = admin().get("/shipments").int_at("items.size") == 2
    expect statuses.sorted() == [200, 201, 201, if is_shipped { 201 } else { 409 }]
    owed = steps_in(tax.packet()).join("; ")
    expect owed == "1: 1>4, 40; 2: 1>2, 0" + if is_shipped { "" } else { "; 3: 1>3, 30" }
    _ = (tax.ship("T3"), tax.invoice())
    expect test_db.rows("select sum(cents) from invoice")[0][0] == "110"
  })
}

test "a firm and the office may send checks while a packet is being shipped" {
  with_server(() => {
    tax = first_order()
    _ = enter_release(tax.volume, 2, "~1")
    code = tax.packet().text_at("code")

    starts_with = each(0..3)
    statuses = tasks.map_index(3, i => match (i + starts_with) % 3 {
      0 => tax.send_check(0, "1@null 2@null").status()
      1 => tax.send_check(0, "2@null 3@null", by: admin()).status()
      else => tax.ship_packed("T1", code).status()
    })

    is_shipped = admin().get("/shipments").int_at("items.size") == 1
    expect statuses.sorted() == [201, 201, if is_shipped { 201 } else { 409 }]
    owed = steps_in(tax.packet()).join("; ")
    expect owed == (if is_shipped { "" } else { "1: 0>2, 20; " }) + "2: 0>1, 10; 3: 0>1, 10"
    _ = tax.ship("T2")
    expect scenes.billable(admin()) == ["Ames 40"]
  })
}

test "a loss that's recorded as a check's packet is shipped leaves the fee that was packed, or none" {
  with_server(() => {
    tax = scenes.after_first_packet()
    _ = tax.send_check(1, "1-1@1 1-2@1 1-4@null")
    code = tax.packet().text_at("code")

    starts_with = each(0..3)
    statuses = tasks.map_index(3, i => match (i + starts_with) % 3 {
      0 => scenes.lose(1).status()
      1 => tax.send_check(1, "1-4@null", by: admin()).status()
      else => tax.ship_packed("T2", code).status()
    })

    is_shipped = admin().get("/shipments").int_at("items.size") == 2
    expect statuses.sorted() == [200, 201, if is_shipped { 201 } else { 409 }]
    expect tax.ship("T3").status() == if is_shipped { 409 } else { 201 }
    expect tax.invoice().int_at("cents") == if is_shipped { 540 } else { 40 }
  })
}

test "a check that's sent as its order is withdrawn is refused, or goes with it" {
  with_server(() => {
    tax = first_order()
    check_at = each(0, 1)
    statuses = tasks.map_index(2, i => {
      if i == check_at {
        tax.send_check(0, "1@null").status()
      } else {
        admin().delete("/orders/{tax.order}").status()
      }
    })

    expect statuses[check_at] is 201 | 404 and statuses[1 - check_at] == 204
    expect test_db.rows("select id from binder_check").is_empty()
  })
}

test "whatever fails, a retry saves a check once, with all of its pages" {
  set_time_limit(5m)
  with_server(() => {
    tax = first_order()
    clerk = tax.firm.client.with_header("idempotency-key", "check")
    simulate(() => { _ = tax.send_check(0, "1@null 2@null", by: clerk) })

    expect tax.send_check(0, "1@null 2@null", by: clerk).status() == 201
    expect admin().get("/orders/{tax.order}/checks").int_at("items.size") == 1
    expect steps_in(tax.packet()) == ["1: 0>1, 10", "2: 0>1, 10"]
  })
}

test "whatever fails, a retry ships once and bills once" {
  set_time_limit(5m)
  with_server(() => {
    tax = first_order()
    _ = enter_release(tax.volume, 2, "~1 ~2")
    code = tax.packet().text_at("code")
    packer = admin().with_header("idempotency-key", "ship")
    simulate(() => { _ = (tax.ship_packed("T1", code, packer), tax.invoice()) })

    expect tax.ship_packed("T1", code, packer).status() == 201
    _ = tax.invoice()
    expect steps_in(tax.packet()).is_empty() and scenes.billable(admin()).is_empty()
    invoices = admin().get("/invoices")
    expect invoices.int_at("items.size") == 1 and invoices.int_at("items.0.cents") == 40
  })
}
