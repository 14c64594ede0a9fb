import keys
import server/scenarios
import ./scenes { add_account, admin, enter_release, first_order, owed_in, test_keys, with_server }

with scenarios
with Keys, keys.KeyChecks = test_keys()

test "staff see what every subscriber is owed, and a firm only its own" {
  with_server(() => {
    (tax, other) = (first_order(), first_order("Boyd"))
    _ = enter_release(tax.volume, 2, "~1 ~2 -3")
    _ = scenes.lose(tax.ship("T1").int_at("id"))
    _ = enter_release(tax.volume, 3, "+4 +5 +6")
    _ = tax.set_active(false)

    warehouse = add_account("Wes", "warehouse").client
    expect owed_in(warehouse.get("/owed")) == ["1 3 2 1 90", "2 0 0 0 0"]
    expect owed_in(other.firm.client.get("/owed")) == ["2 0 0 0 0"]
    expect owed_in(other.firm.client.get("/owed?subscriber_id={tax.firm.id}")).is_empty()

    next = warehouse.get("/owed?limit=1").text_at("next")
    expect owed_in(warehouse.get("/owed?after={next}")) == ["2 0 0 0 0"]
  })
}
