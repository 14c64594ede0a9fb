import keys
import tasks
import server/scenarios
import ./scenes { add_account, admin, enter_release, first_order, steps_in, test_keys, with_server }

with scenarios
with Keys, keys.KeyChecks = test_keys()

test "a shipment settles what was owed, and keeps what it held" {
  with_server(() => {
    tax = first_order()
    _ = enter_release(tax.volume, 2, "~2 -3 +10")
    id = tax.ship("T1").int_at("id")
    expect steps_in(tax.packet()).is_empty()
    expect tax.ship("T2").text_at("code") == "nothing_owed"

    _ = enter_release(tax.volume, 3, "~2")
    expect steps_in(tax.packet()) == ["2: 2>3, 30"] and tax.packet().int_at("number") == 2
    shipped = tax.firm.client.get("/shipments/{id}")
    expect steps_in(shipped) == ["2: 1>2, 20", "3: 1>0, 0", "10: 0>2, 20"]
    expect shipped.int_at("shipment.cents") == 40 and shipped.int_at("shipment.page_count") == 2

    expect tax.ship("T1").text_at("code") == "tracking_used"
    expect tax.ship("T 2").status() == 400
    expect tax.ship("T2").status() == 201
    expect admin().get("/shipments?tracking=T2").int_at("items.0.number") == 2
    expect admin().get("/shipments?order_id={tax.order}").int_at("items.size") == 2
    expect admin().delete("/orders/{tax.order}").text_at("code") == "already_shipped"

    boyd = add_account("Boyd").client
    expect boyd.get("/shipments/{id}").status() == 404
    expect boyd.get("/shipments").int_at("items.size") == 0
    expect boyd.delete("/orders/{tax.order}").status() == 404
  })
}

test "a shipment has to match an active standing order" {
  with_server(() => {
    tax = first_order()
    _ = enter_release(tax.volume, 2, "~1")
    code = tax.packet().text_at("code")
    stranger = scenes.Binder { ..copy tax, firm: add_account("Boyd") }
    expect stranger.ship_packed("T1", code).text_at("code") == "no_standing_order"

    _ = tax.set_active(false)
    expect tax.ship("T1").text_at("code") == "order_paused"
    _ = tax.set_active(true)

    for (role, status) in [("subscriber", 403), ("editor", 403), ("warehouse", 201)] {
      expect tax.ship_packed("T1", code, add_account(role, role).client).status() == status
    }
  })
}

test "a packet that was packed before a release, or for another firm, is refused" {
  with_server(() => {
    (tax, other) = (first_order(), first_order("Boyd"))
    for volume in [tax.volume, other.volume] { _ = enter_release(volume, 2, "~1") }
    packed = tax.packet().text_at("code")
    expect other.ship_packed("T1", packed).text_at("code") == "stale_packet"
    _ = enter_release(tax.volume, 3, "~1")
    expect tax.ship_packed("T1", packed).text_at("code") == "stale_packet"
    expect admin().get("/shipments").int_at("items.size") == 0
  })
}

test "a stale packet is good again once a later release undoes the change" {
  with_server(() => {
    tax = scenes.new_order("+1-1", start_release: 0)
    packed = tax.packet().text_at("code")
    _ = enter_release(tax.volume, 2, "+1-2", price: 10)
    expect tax.ship_packed("T1", packed).text_at("code") == "stale_packet"

    _ = enter_release(tax.volume, 3, "-1-2", price: 10)
    shipped = tax.ship_packed("T1", packed)
    expect shipped.status() == 201 and shipped.int_at("through_release") == 3
    expect shipped.int_at("page_count") == 1 and shipped.int_at("cents") == 10
    expect steps_in(tax.packet()).is_empty()
  })
}

test "a tracking number stays used by another firm's lost parcel, and its case matters" {
  with_server(() => {
    ames = scenes.new_order("+1-1", start_release: 0)
    boyd = add_account("Boyd").place_order(ames.volume, start_release: 0)
    packed = boyd.packet().text_at("code")
    expect scenes.lose(ames.ship("T1").int_at("id")).status() == 200

    expect boyd.ship_packed("T1", packed).text_at("code") == "tracking_used"
    expect boyd.ship_packed("T".repeat(101), packed).status() == 400
    shipped = boyd.ship_packed("t1", packed)
    expect shipped.status() == 201 and shipped.int_at("number") == 1

    found = admin().get("/shipments?tracking=T1")
    expect found.int_at("items.size") == 1 and found.int_at("items.0.order_id") == ames.order
  })
}

test "a lost parcel's current pages are sent again free, along with what's new" {
  with_server(() => {
    tax = first_order()
    _ = enter_release(tax.volume, 2, "~1 ~2 -3")
    id = tax.ship("T1").int_at("id")
    expect tax.firm.client.post("/shipments/{id}/loss", "").status() == 403
    expect scenes.lose(99).status() == 404

    lost_at = scenes.lose(id).text_at("lost_at")
    scenarios.wait(1h)
    expect scenes.lose(id).text_at("lost_at") == lost_at
    expect steps_in(tax.packet()) == ["1: 1>2, 0", "2: 1>2, 0", "3: 1>0, 0"]

    _ = enter_release(tax.volume, 3, "~1")
    second = tax.ship("T2")
    expect second.int_at("cents") == 30
    _ = scenes.lose(second.int_at("id"))
    expect steps_in(tax.packet()) == ["1: 1>3, 0", "2: 1>2, 0", "3: 1>0, 0"]
    expect tax.ship("T3").int_at("cents") == 0
    expect steps_in(tax.packet()).is_empty()
  })
}

test "a loss that's recorded after a later parcel leaves only the gaps to fill" {
  with_server(() => {
    tax = first_order()
    _ = enter_release(tax.volume, 2, "~1 ~2 -3 +4")
    first = tax.ship("T1").int_at("id")
    _ = enter_release(tax.volume, 3, "~1 -4")
    _ = tax.ship("T2")
    _ = enter_release(tax.volume, 4, "+5")
    packed = tax.packet().text_at("code")

    _ = scenes.lose(first)
    expect steps_in(tax.packet()) == ["2: 1>2, 0", "3: 1>0, 0", "5: 0>4, 40"]
    expect tax.ship_packed("T3", packed).text_at("code") == "stale_packet"
  })
}
