// A firm mustn't be able to tell what another has ordered, been shipped or been billed, even from a
// count or a refusal. Each test plays one scene with the secret and one without, and compares every
// reply that the other firm can get.
import keys
import server/scenarios { anonymous }
import server/two_worlds
import ./scenes { Binder, add_account, enter_release, test_keys, with_server }

with scenarios
with Keys, keys.KeyChecks = test_keys()

// Returns Ames's order and Boyd's, for the same volume. Each has had a parcel, and is owed a page.
fn two_firms() -> (Binder, Binder) {
  ames = scenes.first_order()
  boyd = add_account("Boyd").place_order(ames.volume, start_release: 1)
  _ = (enter_release(ames.volume, 2, "~1 -2"), ames.ship("T1"), boyd.ship("T2"))
  _ = enter_release(ames.volume, 3, "~3")
  (ames, boyd)
}

fn try_to_withdraw(outsider: Binder, order: Int) {
  for client in [copy outsider.firm.client, anonymous()] { _ = client.delete("/orders/{order}") }
}

type Secret = first_shipment | shipment | loss | invoice | pause

test "a firm can't tell that another had a shipment, a loss or an invoice, or has paused" {
  set_time_limit(5m)
  secret = each(Secret.all)
  two_worlds.run(with_server, worlds => {
    (ames, boyd) = two_firms()
    volume = scenes.add_volume("Torts")
    _ = enter_release(volume, 1, "+1")
    torts = ames.firm.place_order(volume, start_release: 0)
    _ = worlds.secretly(
      owner: ames.firm.client,
      outsiders: [boyd.firm.client, anonymous()],
      () => match secret {
        :first_shipment => torts.ship("T3")
        :shipment => ames.ship("T3")
        :loss => scenes.lose(1)
        :invoice => ames.invoice()
        :pause => ames.set_active(false, by: ames.firm.client)
      },
    )

    try_to_withdraw(boyd, torts.order)
    worlds.also_get([
      "/shipments?tracking=T3", "/shipments?limit=1", "/billable?limit=1", "/owed?limit=1",
    ])
  })
}

// An order's id counts all firms' orders, so the secret is which volume it was for.
test "a firm can't tell which volume another has ordered" {
  set_time_limit(5m)
  two_worlds.run(with_server, worlds => {
    (ames, boyd) = two_firms()
    (torts, trusts) = (scenes.add_volume("Torts"), scenes.add_volume("Trusts"))
    placed = worlds.secretly_either(
      owner: ames.firm.client,
      outsiders: [boyd.firm.client, anonymous()],
      () => scenes.order_as(ames.firm.client, ames.firm.id, torts, 0),
      () => scenes.order_as(ames.firm.client, ames.firm.id, trusts, 0),
    )

    try_to_withdraw(boyd, placed.int_at("id"))
    for firm in [ames.firm.id, boyd.firm.id] {
      _ = scenes.order_as(boyd.firm.client, firm, torts, 0)
    }
  })
}

// A check's id counts all firms' checks too, so the secret is what it found.
test "a firm can't tell what another has found in its binder" {
  set_time_limit(5m)
  two_worlds.run(with_server, worlds => {
    (ames, boyd) = two_firms()
    _ = worlds.secretly_either(
      owner: ames.firm.client,
      outsiders: [boyd.firm.client, anonymous()],
      () => ames.send_check(1, "1@null 2@1"),
      () => ames.send_check(0, "3@null"),
    )

    try_to_withdraw(boyd, ames.order)
  })
}

test "a firm that repeats another's idempotency key isn't sent that firm's reply" {
  with_server(() => {
    (ames, boyd, volume) = (add_account("Ames"), add_account("Boyd"), scenes.add_volume("Tax"))
    for (firm, status) in [(copy ames, 201), (boyd, 404), (copy ames, 201)] {
      client = firm.client.with_header("idempotency-key", "first order")
      expect scenes.order_as(client, ames.id, volume, 0).status() == status
    }
  })
}
