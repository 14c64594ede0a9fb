import keys
import server/scenarios
import ./scenes { add_account, enter_release, test_keys, with_server }

with scenarios
with Keys, keys.KeyChecks = test_keys()

test "a firm that missed several releases gets one packet, of current pages only" {
  with_server(() => {
    tax = scenes.first_order()
    expect scenes.steps_in(tax.packet()).is_empty()

    _ = enter_release(tax.volume, 2, "~1 +1.1 ~2")
    _ = enter_release(tax.volume, 3, "~1 -1.1 -3 +10")
    packet = tax.packet()
    expect scenes.steps_in(packet) == ["1: 1>3, 30", "2: 1>2, 20", "3: 1>0, 0", "10: 0>3, 30"]
    expect packet.int_at("through_release") == 3
    expect packet.int_at("page_count") == 3 and packet.int_at("cents") == 80
    expect add_account("Boyd").client.get("/orders/{tax.order}/packet").status() == 404
  })
}

test "an empty binder gets the whole volume, and nothing of another" {
  with_server(() => {
    _ = scenes.first_order()
    (boyd, torts) = (add_account("Boyd"), scenes.add_volume("Torts"))
    _ = enter_release(torts, 1, "+1 +7")
    _ = enter_release(torts, 2, "~7")
    order = scenes.order_as(boyd.client, boyd.id, torts, 0).int_at("id")
    expect scenes.steps_in(boyd.client.get("/orders/{order}/packet"))
      == ["1: 0>1, 10", "7: 0>2, 20"]
  })
}
