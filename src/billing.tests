import keys
import tasks
import server/scenarios
import ./scenes { add_account, admin, enter_release, first_order, test_keys, with_server }

with scenarios
with Keys, keys.KeyChecks = test_keys()

test "an invoice takes all of one firm's unbilled shipments, once" {
  with_server(() => {
    (tax, other) = (first_order(), first_order("Boyd"))
    for volume in [tax.volume, other.volume] { _ = enter_release(volume, 2, "~1 ~2") }
    expect tax.invoice().text_at("code") == "nothing_billable"
    _ = (tax.ship("T1"), other.ship("T2"))
    _ = enter_release(tax.volume, 3, "~1")
    _ = tax.ship("T3")
    expect scenes.billable(admin()) == ["Ames 70", "Boyd 40"]
    expect scenes.billable(other.firm.client) == ["Boyd 40"]
    expect admin().get("/billable?subscriber_id={tax.firm.id}").int_at("items.size") == 1

    for role in ["subscriber", "editor", "warehouse"] {
      expect tax.invoice(add_account(role, role).client).status() == 403
    }

    invoice = tax.invoice()
    expect invoice.int_at("cents") == 70
    expect admin().get("/shipments?invoice_id={invoice.int_at("id")}").int_at("items.size") == 2
    expect tax.invoice().text_at("code") == "nothing_billable"
    expect scenes.billable(admin()) == ["Boyd 40"]
    expect tax.firm.client.get("/invoices").int_at("items.0.cents") == 70
    expect other.firm.client.get("/invoices").int_at("items.size") == 0
    expect admin().post("/invoices", `{"subscriber_id":1}`).status() == 404
  })
}

test "a lost parcel's pages are billed once, whether it's lost before or after the invoice" {
  with_server(() => {
    tax = first_order()
    _ = enter_release(tax.volume, 2, "~1 ~2")
    id = tax.ship("T1").int_at("id")
    is_billed_first = each(true, false)
    if is_billed_first { _ = tax.invoice() }
    _ = scenes.lose(id)
    expect tax.ship("T2").status() == 201
    expect tax.invoice().status() == if is_billed_first { 409 } else { 201 }
    invoices = admin().get("/invoices")
    expect invoices.int_at("items.size") == 1 and invoices.int_at("items.0.cents") == 40
  })
}

test "/billable comes in pages, and the office's `next` shows a firm no other's charges" {
  with_server(() => {
    orders = ["Ames", "Boyd", "Cole"].map(name => first_order(name))
    for order in orders {
      _ = (enter_release(order.volume, 2, "~1"), order.ship("T{order.order}"))
    }

    query = "?after={admin().get("/billable?limit=1").text_at("next")}"
    expect scenes.billable(admin(), query) == ["Boyd 20", "Cole 20"]
    expect scenes.billable(orders[0].firm.client, query).is_empty()
    expect scenes.billable(orders[1].firm.client, query) == ["Boyd 20"]
  })
}
