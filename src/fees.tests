// The handling fee, for pages that go again because of a check.
import keys
import server/scenarios { Reply }
import ./scenes {
  Binder, admin, after_first_packet, billable, enter_release, lose, owed_in, steps_in, test_keys,
  with_server,
}

with scenarios
with Keys, keys.KeyChecks = test_keys()

// The handling, and the total.
fn amounts(reply: Reply, at: Str = "") -> (Int, Int) {
  (reply.int_at("{at}handling_cents"), reply.int_at("{at}cents"))
}

fn Binder.is_owed(self, steps: [Text], handling: Int, cents: Int) -> Bool {
  steps_in(@packet()) == steps
    and amounts(@packet()) == (handling, cents)
    and amounts(admin().get("/owed"), "items.0.") == (handling, cents)
}

// A check found 1-4 missing, and it went again in packet 2, whose id is 2.
fn after_first_fee() -> Binder {
  tax = after_first_packet()
  _ = tax.send_check(1, "1-4@null")
  expect amounts(tax.ship("T2")) == (500, 500)
  tax
}

test "a page that goes again after a check is free, and its handling is billed once it's shipped" {
  with_server(() => {
    tax = after_first_packet()
    _ = tax.send_check(1, "1-4@null")
    expect tax.is_owed(["1-4: 0>2, 0"], handling: 500, cents: 500)
    expect owed_in(admin().get("/owed")) == ["{tax.order} 0 1 0 500"]
    expect billable(admin()) == ["Ames 40"]

    expect tax.ship("T2").int_at("number") == 2
    expect amounts(admin().get("/shipments/1"), "shipment.") == (0, 40)
    expect amounts(admin().get("/shipments"), "items.1.") == (500, 500)
    expect admin().get("/billable").int_at("items.0.shipment_count") == 2
    expect billable(admin()) == ["Ames 540"] and tax.invoice().int_at("cents") == 540
    expect billable(admin()).is_empty()
  })
}

test "a check that's repeated brings no second fee" {
  with_server(() => {
    tax = after_first_fee()
    expect tax.send_check(1, "1-4@null").status() == 201
    expect tax.is_owed([], handling: 0, cents: 0)
  })
}

test "the next release has no fee, and the same page going missing again has one" {
  with_server(() => {
    tax = after_first_fee()
    _ = enter_release(tax.volume, 3, "+1-5")
    expect tax.is_owed(["1-5: 0>3, 30"], handling: 0, cents: 30)
    expect tax.ship("T3").int_at("number") == 3

    _ = tax.send_check(3, "1-4@null")
    expect tax.is_owed(["1-4: 0>2, 0"], handling: 500, cents: 500)
  })
}

test "a parcel has one fee, however many checks it answers and whatever else is in it" {
  with_server(() => {
    tax = after_first_packet()
    _ = (tax.send_check(1, "1-4@null"), tax.send_check(1, "1-1@1", by: admin()))
    _ = enter_release(tax.volume, 3, "+1-5")
    expect tax.is_owed(["1-1: 1>2, 0", "1-4: 0>2, 0", "1-5: 0>3, 30"], handling: 500, cents: 530)
    expect amounts(tax.ship("T2")) == (500, 530)
  })
}

test "a removal, or an edition that has never been shipped, brings no fee" {
  with_server(() => {
    tax = after_first_packet()
    _ = tax.send_check(1, "1-2@1 1-3@null")
    expect tax.is_owed(["1-2: 1>0, 0", "1-3: 0>1, 10"], handling: 0, cents: 10)
  })
}

test "a missing page that's replaced before it's shipped brings no fee" {
  with_server(() => {
    tax = after_first_packet()
    _ = (tax.send_check(1, "1-4@null"), enter_release(tax.volume, 3, "~1-4"))
    expect tax.is_owed(["1-4: 0>3, 30"], handling: 0, cents: 30)
  })
}

test "a check that's corrected before anything is shipped costs nothing" {
  with_server(() => {
    tax = after_first_packet()
    _ = (tax.send_check(1, "1-4@null"), tax.send_check(1, "1-4@2"))
    expect tax.is_owed([], handling: 0, cents: 0) and billable(admin()) == ["Ames 40"]
  })
}

test "a check that reaches us after later packets brings the fee" {
  with_server(() => {
    tax = after_first_packet()
    _ = (enter_release(tax.volume, 3, "+1-5"), tax.ship("T2"), tax.send_check(1, "1-1@1"))
    expect tax.is_owed(["1-1: 1>2, 0"], handling: 500, cents: 500)
  })
}

test "a page that's priced at 0 is new and isn't billed, but brings the fee if it goes again" {
  with_server(() => {
    volume = scenes.add_volume("Tax")
    expect enter_release(volume, 1, "+1-1", price: 0).status() == 201
    tax = scenes.add_account("Ames").place_order(volume, start_release: 0)
    expect tax.packet().json_at("steps")
      == `[{"page":"1-1","take_out":null,"put_in":1,"is_resent":false,"cents":0}]`

    expect amounts(tax.ship("T1")) == (0, 0)
    expect admin().get("/shipments/1/sheet").body.lines().last()
      == "Add      page 1-1, enclosed from release 1"
    expect billable(admin()).is_empty() and tax.invoice().text_at("code") == "nothing_billable"

    _ = tax.send_check(1, "1-1@null")
    expect tax.packet().json_at("steps")
      == `[{"page":"1-1","take_out":null,"put_in":1,"is_resent":true,"cents":0}]`
    expect amounts(tax.packet()) == (500, 500)
  })
}

// ## Lost parcels

const first_packet_again: List<Text> = ["1-1: 1>2, 0", "1-2: 1>0, 0", "1-4: 0>2, 0"]

test "a lost parcel's pages bring no fee, even if a check finds them missing too" {
  (after_packet, is_lost_first) = (each(0, 1), each(true, false))
  with_server(() => {
    tax = after_first_packet()
    if is_lost_first { _ = lose(1) }
    found = if after_packet == 0 { "1-1@1" } else { "1-1@1 1-4@null" }
    expect tax.send_check(after_packet, found).status() == 201
    _ = lose(1)
    expect tax.is_owed(first_packet_again, handling: 0, cents: 0)
    expect amounts(tax.ship("T2")) == (0, 0) and billable(admin()) == ["Ames 40"]
  })
}

test "a lost parcel's fee stands, and its pages go again without one until they arrive" {
  is_checked_again = each(false, true)
  with_server(() => {
    tax = after_first_fee()
    for parcel in [2, 3] {
      _ = lose(parcel)
      if is_checked_again { _ = tax.send_check(parcel, "1-4@null") }
      expect tax.is_owed(["1-4: 0>2, 0"], handling: 0, cents: 0)
      _ = tax.ship("T{parcel + 1}")
    }

    expect billable(admin()) == ["Ames 540"]
    _ = tax.send_check(4, "1-4@null")
    expect tax.is_owed(["1-4: 0>2, 0"], handling: 500, cents: 500)
  })
}

test "a loss doesn't waive the fee for a page that came in another parcel" {
  with_server(() => {
    tax = after_first_packet()
    _ = (enter_release(tax.volume, 3, "+1-5"), tax.ship("T2"), lose(2))
    _ = tax.send_check(2, "1-4@null 1-5@null")
    expect tax.is_owed(["1-4: 0>2, 0", "1-5: 0>3, 0"], handling: 500, cents: 500)
  })
}

test "a lost page that a check has since found brings the fee if it goes missing later" {
  with_server(() => {
    tax = after_first_packet()
    _ = (lose(1), tax.send_check(1, "1-4@2"), tax.ship("T2"), tax.send_check(2, "1-4@null"))
    expect tax.is_owed(["1-4: 0>2, 0"], handling: 500, cents: 500)

    _ = (tax.ship("T3"), lose(3), tax.send_check(3, "1-4@null"))
    expect tax.is_owed(["1-4: 0>2, 0"], handling: 0, cents: 0)
  })
}

test "a lost page that a check has since found brings the fee if an older edition replaces it" {
  with_server(() => {
    tax = after_first_packet()
    _ = (lose(1), tax.send_check(1, "1-1@2"), tax.ship("T2"), tax.send_check(2, "1-1@1"))
    expect tax.is_owed(["1-1: 1>2, 0"], handling: 500, cents: 500)
  })
}

test "a lost page brings no fee if the check that found it was corrected, or saw another edition" {
  with_server(() => {
    tax = after_first_packet()
    _ = (lose(1), tax.send_check(1, "1-1@1 1-4@2"), tax.send_check(1, "1-4@null"))
    expect tax.is_owed(first_packet_again, handling: 0, cents: 0)

    _ = (tax.send_check(1, "1-1@2 1-4@2"), tax.ship("T2"))
    _ = (tax.send_check(1, "1-1@1 1-4@null"), tax.send_check(2, "1-1@null 1-4@null"))
    expect tax.is_owed(["1-1: 0>2, 0", "1-4: 0>2, 0"], handling: 0, cents: 0)
  })
}

test "a fee that has been shipped stands if an earlier parcel then turns out to be lost" {
  with_server(() => {
    _ = (after_first_fee(), lose(1))
    expect amounts(admin().get("/shipments/2"), "shipment.") == (500, 500)
  })
}

test "a packet is stale if only its fee has changed since it was packed" {
  with_server(() => {
    tax = after_first_packet()
    _ = tax.send_check(1, "1-1@1 1-2@1 1-4@null")
    expect tax.is_owed(first_packet_again, handling: 500, cents: 500)
    packed = tax.packet().text_at("code")

    _ = lose(1)
    expect tax.is_owed(first_packet_again, handling: 0, cents: 0)
    expect tax.ship_packed("T2", packed).text_at("code") == "stale_packet"
  })
}
