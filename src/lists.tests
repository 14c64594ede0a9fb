import keys
import server/scenarios { anonymous }
import ./scenes { Binder, admin, enter_release, test_keys, with_server }

with scenarios
with Keys, keys.KeyChecks = test_keys()

// Two firms have a parcel each, with the tracking numbers T1 and T2.
fn two_parcels() -> List<Binder> {
  ["Ames", "Boyd"].map(name => {
    tax = scenes.first_order(name)
    _ = (enter_release(tax.volume, 2, "~1"), tax.ship("T{tax.order}"))
    tax
  })
}

fn trackings(query: Str) -> List<Text> {
  reply = admin().get("/shipments{query}")
  scenes.items_at(reply, "items", at => reply.text_at("{at}.tracking"))
}

test "a search lists just the parcel that was asked for, and paging lists them all" {
  with_server(() => {
    _ = two_parcels()
    expect trackings("?tracking=T1") == ["T1"] and trackings("?tracking=T3").is_empty()
    expect trackings("") == ["T1", "T2"] and trackings("?limit=1") == ["T1"]
    next = admin().get("/shipments?limit=1").text_at("next")
    expect trackings("?limit=1&after={next}") == ["T2"]

    for query in ["?", "?after=", "?&limit=2&"] { expect trackings(query) == ["T1", "T2"] }
    expect trackings("?tr%61cking=T2") == ["T2"]
  })
}

test "an empty filter, or one that the route doesn't have, is a 400 that names it" {
  with_server(() => {
    _ = two_parcels()
    for (path, field) in [
      ("/shipments?tracking=", "tracking"),
      ("/shipments?tracking", "tracking"),
      ("/shipments?invoice_id=", "invoice_id"),
      ("/shipments?traking=T1", "traking"),
      ("/shipments?subscriber_id=2", "subscriber_id"),
      ("/shipments?limit=1&order_id=1&Tracking=T1", "Tracking"),
      ("/orders?volume_id=", "volume_id"),
      ("/owed?order_id=1", "order_id"),
      ("/billable?subscriber_id=", "subscriber_id"),
      ("/invoices?volume_id=1", "volume_id"),
      ("/accounts?role=editor", "role"),
      ("/orders/1/binder?afterpacket=0", "afterpacket"),
      ("/orders/1/binder?limit=1", "limit"),
    ] {
      refused = admin().get(path)
      expect refused.status() == 400 and refused.text_at("field") == field
      expect anonymous().get(path).status() == 401
    }
  })
}

fn ids_at(path: Str, field: Str) -> List<Text> {
  reply = admin().get(path)
  scenes.items_at(reply, "items", at => reply.json_at("{at}.{field}"))
}

test "a list's items match all of its filters, and a filter can't be sent twice" {
  with_server(() => {
    (tax, torts) = (scenes.add_volume("Tax"), scenes.add_volume("Torts"))
    for volume in [tax, torts] { _ = enter_release(volume, 1, "+1-1") }
    (ames, boyd) = (scenes.add_account("Ames"), scenes.add_account("Boyd"))
    binders = [ames.place_order(tax, 0), ames.place_order(torts, 0), boyd.place_order(tax, 0)]
    for binder in binders { expect binder.ship("T{binder.order}").status() == 201 }

    expect ids_at("/orders?subscriber_id=2&volume_id=2", "id") == ["2"]
    expect ids_at("/owed?subscriber_id=3&volume_id=1", "order.id") == ["3"]
    expect ids_at("/owed?subscriber_id=3&volume_id=2", "order.id").is_empty()
    expect trackings("?order_id=1&tracking=T2").is_empty()

    refused = admin().get("/shipments?tracking=T1&tracking=T2")
    expect refused.status() == 400 and refused.text_at("field") == "tracking"
  })
}

// Each list, with its filters.
const routes: List<(Text, Text)> = [
  ("/accounts", ""),
  ("/volumes", ""),
  ("/volumes/1/releases", ""),
  ("/orders", "subscriber_id volume_id"),
  ("/orders/1/checks", ""),
  ("/shipments", "order_id invoice_id tracking"),
  ("/owed", "subscriber_id volume_id"),
  ("/billable", "subscriber_id"),
  ("/invoices", "subscriber_id"),
]

// Every list's filters, and what someone might take for one.
const names: Str = "subscriber_id volume_id order_id invoice_id tracking id after_packet tracking[]"

test "whatever filter is sent to whichever list, it's refused by name, or every item matches it" {
  with_server(() => {
    for at, tax in two_parcels() {
      _ = (tax.invoice(), scenes.lose(at + 1), enter_release(tax.volume, 3, "~2"))
      _ = (tax.send_check(1, "3@null"), tax.ship("{tax.order + 1}"))
    }

    for (path, filters) in routes {
      for name in names.words() {
        for value in ["", "2"] {
          reply = admin().get("{path}?{name}={value}")
          if value.is_empty() or not filters.words().has(name) {
            expect reply.status() == 400 and reply.text_at("field") == name
            continue
          }

          field = if path == "/owed" { "order.{name}" } else { "{name}" }
          found = scenes.items_at(reply, "items", at => reply.json_at("{at}.{field}"))
          expect not found.is_empty() and found.all(shown => shown.trim_chars("\"") == value)
        }
      }
    }
  })
}
