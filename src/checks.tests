import keys
import server/scenarios
import ./scenes { Binder, add_account, admin, enter_release, lose, test_keys, with_server }

with scenarios
with Keys, keys.KeyChecks = test_keys()

// The firm starts with 1-1, 1-2 and 1-3. Release 2 is shipped as packet 1, whose id is 1.
fn after_first_packet() -> Binder {
  (firm, volume) = (add_account("Ames"), scenes.add_volume("Tax"))
  _ = enter_release(volume, 1, "+1-1 +1-2 +1-3")
  order = scenes.order_as(firm.client, firm.id, volume, 1).int_at("id")
  tax = Binder { firm, volume, order }
  _ = enter_release(volume, 2, "~1-1 -1-2 +1-4")
  expect tax.ship("T1").int_at("cents") == 40
  tax
}

// ## The checklist

test "the checklist is the binder after any packet, in filing order, with lost parcels unfiled" {
  with_server(() => {
    tax = after_first_packet()
    expect tax.checklist() == ["1-1@2", "1-3@1", "1-4@2"]
    expect tax.checklist(0) == ["1-1@1", "1-2@1", "1-3@1"]

    _ = enter_release(tax.volume, 3, "~1-1 +1-10")
    expect tax.checklist() == ["1-1@2", "1-3@1", "1-4@2"]
    _ = tax.ship("T2")
    expect tax.checklist() == ["1-1@3", "1-3@1", "1-4@2", "1-10@3"]
    expect tax.checklist(1) == ["1-1@2", "1-3@1", "1-4@2"]

    _ = lose(1)
    expect tax.checklist() == ["1-1@3", "1-2@1", "1-3@1", "1-10@3"]
    expect tax.checklist(1) == tax.checklist(0)
    _ = lose(2)
    expect admin().get("/orders/{tax.order}/binder").int_at("after_packet") == 2
  })
}

test "an empty binder's checklist has no pages" {
  with_server(() => {
    (tax, boyd) = (after_first_packet(), add_account("Boyd"))
    order = scenes.order_as(boyd.client, boyd.id, tax.volume, 0).int_at("id")
    expect boyd.client.get("/orders/{order}/binder").body == `{"after_packet":0,"pages":[]}`
  })
}

test "a checklist is for a packet that has been shipped, and for those who may read the order" {
  with_server(() => {
    path = "/orders/{after_first_packet().order}/binder"
    for packet in ["-1", "2", "", "one", "1.5", "{Int.max_value()}"] {
      expect admin().get("{path}?after_packet={packet}").status() == 400
    }

    for (role, status) in [("subscriber", 404), ("editor", 200), ("warehouse", 200)] {
      expect add_account(role, role).client.get(path).status() == status
    }
  })
}
