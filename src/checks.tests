import keys
import server/db { Db }
import server/scenarios
import server/test_db
import ./reads { Sampled }
import ./scenes {
  Binder, add_account, admin, after_first_packet, enter_release, lose, steps_in, test_keys,
  with_server,
}

with scenarios
with Keys, keys.KeyChecks = test_keys()
with Db = test_db.of_scene()

// ## The checklist

test "the checklist is the binder after any packet, in filing order, with lost parcels unfiled" {
  with_server(() => {
    tax = after_first_packet()
    expect tax.checklist() == ["1-1@2", "1-3@1", "1-4@2"]
    expect tax.checklist(0) == ["1-1@1", "1-2@1", "1-3@1"]

    _ = enter_release(tax.volume, 3, "~1-1 +1-10")
    expect tax.checklist() == ["1-1@2", "1-3@1", "1-4@2"]
    _ = tax.ship("T2")
    expect tax.checklist() == ["1-1@3", "1-3@1", "1-4@2", "1-10@3"]
    expect tax.checklist(1) == ["1-1@2", "1-3@1", "1-4@2"]

    _ = lose(1)
    expect tax.checklist() == ["1-1@3", "1-2@1", "1-3@1", "1-10@3"]
    expect tax.checklist(1) == tax.checklist(0)
    _ = lose(2)
    expect admin().get("/orders/{tax.order}/binder").int_at("after_packet") == 2
  })
}

test "an empty binder's checklist has no pages" {
  with_server(() => {
    volume = after_first_packet().volume
    boyd = add_account("Boyd").place_order(volume, start_release: 0)
    expect boyd.firm.client.get("/orders/{boyd.order}/binder").body
      == `{"after_packet":0,"pages":[]}`
  })
}

test "a checklist is for a packet that has been shipped, and for those who may read the order" {
  with_server(() => {
    path = "/orders/{after_first_packet().order}/binder"
    for packet in ["-1", "2", "", "one", "1.5", "{Int.max_value()}"] {
      expect admin().get("{path}?after_packet={packet}").status() == 400
    }

    for (role, status) in [("subscriber", 404), ("editor", 200), ("warehouse", 200)] {
      expect add_account(role, role).client.get(path).status() == status
    }
  })
}

// ## Recording a check

fn Binder.check_count(self) -> Int {
  @firm.client.get("/orders/{@order}/checks").int_at("items.size")
}

test "checks are listed oldest first, and each shows its pages in filing order" {
  with_server(() => {
    tax = after_first_packet()
    _ = (enter_release(tax.volume, 3, "+1-10"), tax.ship("T2"))
    first = tax.send_check(2, "1-10@3 1-3@null 1-2@1")
    summary = `{"id":1,"order_id":1,"after_packet":2,"page_count":3,"checked_at":`
      + first.json_at("checked_at")
    expect first.status() == 201 and first.body == summary + `,"overruled":[]}`

    second = tax.send_check(0, "1-1@null", by: admin())
    listed = tax.firm.client.get("/orders/{tax.order}/checks")
    expect listed.json_at("items") == "[{first.body},{second.body}]".replace(`,"overruled":[]`, "")

    shown = tax.firm.client.get("/checks/1")
    expect shown.body.starts_with(summary + `,"pages":[`)
    expect scenes.pages_in(shown) == ["1-2@1", "1-3@null", "1-10@3"]
  })
}

test "a check that's malformed is a 400, and saves nothing" {
  with_server(() => {
    tax = after_first_packet()
    for packet in [-1, 2] { expect tax.send_check(packet, "1-1@2").status() == 400 }
    for found in ["", "1/1@1", "1-1@1.5"] { expect tax.send_check(1, found).status() == 400 }
    for body in [
      `{"pages":[{"page":"1-1","release":2}]}`,
      `{"after_packet":null,"pages":[{"page":"1-1","release":2}]}`,
      `{"after_packet":1,"pages":[{"page":"1-1"}]}`,
    ] {
      expect tax.firm.client.post("/orders/{tax.order}/checks", body).status() == 400
    }

    for found in ["1-1@2 1-3@1 1-1@2", "1-1@null 1-9@null 1-1@1"] {
      twice = tax.send_check(1, found)
      expect twice.status() == 400 and twice.text_at("code") == "page_listed_twice"
      expect twice.text_at("field") == "pages[2].page"
    }

    expect tax.check_count() == 0
  })
}

test "a check names only editions that had been printed by its packet" {
  with_server(() => {
    tax = after_first_packet()
    _ = enter_release(tax.volume, 3, "~1-1 +1-5")
    _ = enter_release(scenes.add_volume("Torts"), 1, "+1-9")
    for (packet, found) in [
      (0, "1-1@2"),
      (0, "1-4@null"),
      (1, "1-2@2"),
      (1, "1-9@null"),
      (1, "1-1@3"),
      (1, "1-5@null"),
      (1, "1-4@1"),
      (1, "1-1@0"),
      (1, "1-1@-1"),
      (1, "1-1@{Int.max_value()}"),
    ] {
      refused = tax.send_check(packet, "1-3@1 {found} 1-0@1")
      expect refused.status() == 409 and refused.text_at("code") == "no_such_edition"
      expect refused.text_at("field") == "pages[1]"
    }

    expect tax.check_count() == 0
    expect tax.send_check(1, "1-1@1 1-2@null 1-3@null 1-4@2").status() == 201
  })
}

test "the firm or the office sends a check, and whoever may read the order reads it" {
  with_server(() => {
    tax = after_first_packet()
    callers = [("warehouse", 403, 200), ("editor", 403, 200), ("subscriber", 404, 404)]
    clients = callers.map(caller => add_account(caller.0, caller.0).client)
    for at, (_, status, _) in callers {
      expect tax.send_check(1, "1-1@1", by: clients[at]).status() == status
    }

    expect tax.check_count() == 0
    _ = tax.set_active(false)
    id = tax.send_check(1, "1-1@1").int_at("id")
    for at, (_, _, status) in callers {
      expect clients[at].get("/checks/{id}").status() == status
      expect clients[at].get("/orders/{tax.order}/checks").status() == status
    }
  })
}

test "an order with no shipments can be withdrawn, and its checks go with it" {
  with_server(() => {
    (tax, other) = (scenes.first_order(), scenes.first_order("Boyd"))
    id = tax.send_check(0, "1@null 2@1").int_at("id")
    _ = other.send_check(0, "3@null")
    expect tax.firm.client.delete("/orders/{tax.order}").status() == 204
    expect admin().get("/checks/{id}").status() == 404 and other.check_count() == 1
    expect test_db.rows("select page from checked_page") == [["3"]]
  })
}

// ## What a check does to packets

const first_finds: Str = "1-1@1 1-2@1 1-3@null"

test "the next packet puts right what a check found, and charges for a page's first shipment" {
  with_server(() => {
    tax = after_first_packet()
    shipped = admin().get("/shipments/1").body
    expect tax.send_check(1, first_finds).status() == 201
    expect tax.checklist() == ["1-1@1", "1-2@1", "1-4@2"]
    expect tax.checklist(0) == ["1-1@1", "1-2@1", "1-3@1"]
    expect steps_in(tax.packet()) == ["1-1: 1>2, 0", "1-2: 1>0, 0", "1-3: 0>1, 10"]
    expect scenes.owed_in(admin().get("/owed")) == ["{tax.order} 1 1 1 510"]
    expect admin().get("/shipments/1").body == shipped

    sheet = admin().get("/shipments/{tax.ship("T2").int_at("id")}/sheet").body
    expect sheet.lines().last_items(3) == [
      "Replace  page 1-1, enclosed from release 2 (sent again, no charge)",
      "Remove   page 1-2",
      "Add      page 1-3, enclosed from release 1",
    ]
  })
}

test "a check that's repeated sends nothing twice, and a page that goes missing again is free" {
  with_server(() => {
    tax = after_first_packet()
    _ = (tax.send_check(1, first_finds), tax.ship("T2"))
    expect tax.send_check(1, first_finds).status() == 201
    expect steps_in(tax.packet()).is_empty()
    expect tax.checklist() == ["1-1@2", "1-3@1", "1-4@2"]

    _ = tax.send_check(2, "1-3@null")
    expect tax.packet().json_at("steps")
      == `[{"page":"1-3","take_out":null,"put_in":1,"is_resent":true,"cents":0}]`
    expect tax.check_count() == 3 and scenes.billable(admin()) == ["Ames 550"]
  })
}

test "if the packet for a check is lost, it's owed again free" {
  with_server(() => {
    tax = after_first_packet()
    _ = tax.send_check(1, first_finds)
    _ = lose(tax.ship("T2").int_at("id"))
    expect steps_in(tax.packet()) == ["1-1: 1>2, 0", "1-2: 1>0, 0", "1-3: 0>1, 0"]
  })
}

test "a page that's already on its way isn't sent twice, and is owed again if that's lost" {
  with_server(() => {
    tax = after_first_packet()
    _ = tax.send_check(0, "1-1@null 1-3@null")
    expect steps_in(tax.packet()) == ["1-3: 0>1, 10"]
    _ = lose(1)
    expect steps_in(tax.packet()) == ["1-1: 0>2, 0", "1-2: 1>0, 0", "1-3: 0>1, 10", "1-4: 0>2, 0"]
  })
}

test "a check settles what a lost parcel may have left, whenever the loss is recorded" {
  is_lost_first = each(true, false)
  with_server(() => {
    tax = after_first_packet()
    _ = enter_release(tax.volume, 3, "-1-4")
    if is_lost_first {
      _ = lose(1)
      expect steps_in(tax.packet()) == ["1-1: 1>2, 0", "1-2: 1>0, 0", "1-4: 2>0, 0"]
    }

    _ = (tax.send_check(1, "1-1@2 1-4@null"), lose(1))
    expect steps_in(tax.packet()) == ["1-2: 1>0, 0"]
  })
}

test "a packet that was packed before a check is stale" {
  with_server(() => {
    tax = after_first_packet()
    _ = enter_release(tax.volume, 3, "~1-1")
    packed = tax.packet()
    expect steps_in(packed) == ["1-1: 2>3, 30"]
    _ = tax.send_check(1, "1-1@null 1-4@null")
    expect tax.ship_packed("T2", packed.text_at("code")).text_at("code") == "stale_packet"
    expect steps_in(tax.packet()) == ["1-1: 0>3, 30", "1-4: 0>2, 0"]
  })
}

test "a later lost parcel isn't made up for if following it would have changed nothing" {
  with_server(() => {
    tax = after_first_packet()
    _ = lose(1)
    _ = lose(tax.ship("T2").int_at("id"))
    expect tax.send_check(1, "1-1@2 1-4@2 1-2@null").status() == 201
    expect steps_in(tax.packet()).is_empty()
  })
}

test "a check mends a binder whose start_release was too high, at each release's price" {
  with_server(() => {
    volume = after_first_packet().volume
    tax = add_account("Boyd").place_order(volume, start_release: 2)
    _ = tax.send_check(0, "1-1@1 1-2@1 1-4@null")
    expect steps_in(tax.packet()) == ["1-1: 1>2, 20", "1-2: 1>0, 0", "1-4: 0>2, 20"]
  })
}

// ## A check that's overruled

// Packet 1 replaces 1-1, removes 1-2 and adds 1-4. Packet 2 adds 1-5.
fn after_second_packet() -> Binder {
  tax = after_first_packet()
  _ = (enter_release(tax.volume, 3, "+1-5"), tax.ship("T2"))
  tax
}

test "a firm is told that its correction is overruled, and after which packet to make it" {
  with_server(() => {
    tax = after_second_packet()
    expect tax.send_check(2, "1-4@null").json_at("overruled") == "[]"

    correction = tax.send_check(1, "1-4@2 1-3@null")
    expect correction.status() == 201
    expect correction.json_at("overruled") == `[{"page":"1-4","after_packet":2}]`
    expect steps_in(tax.packet()) == ["1-3: 0>1, 10", "1-4: 0>2, 0"]
    expect tax.packet().int_at("cents") == 510

    expect tax.send_check(2, "1-4@2").json_at("overruled") == "[]"
    expect steps_in(tax.packet()) == ["1-3: 0>1, 10"] and tax.packet().int_at("cents") == 10
  })
}

test "overruled pages are in filing order, with the highest packet, and go by this order alone" {
  with_server(() => {
    tax = after_second_packet()
    _ = tax.send_check(2, "1-1@null")
    expect tax.send_check(1, "1-3@null 1-1@null").json_at("overruled")
      == `[{"page":"1-1","after_packet":2}]`
    expect tax.send_check(0, "1-3@1 1-2@1 1-1@1").json_at("overruled")
      == `[{"page":"1-1","after_packet":2},{"page":"1-3","after_packet":1}]`

    other = add_account("Boyd").place_order(tax.volume, start_release: 1)
    expect other.send_check(0, "1-3@1 1-2@1 1-1@1").json_at("overruled") == "[]"
  })
}

test "a check that's repeated under its key gets its first reply, whatever has overruled it since" {
  with_server(() => {
    tax = after_second_packet()
    clerk = tax.firm.client.with_header("idempotency-key", "check")
    _ = tax.send_check(2, "1-4@null")
    first = tax.send_check(1, "1-4@2 1-3@null", by: clerk)
    _ = tax.send_check(2, "1-3@1")
    expect first.int_at("overruled.size") == 1
    expect tax.send_check(1, "1-4@2 1-3@null", by: clerk).body == first.body
  })
}

// An order for a new volume. Each of its checks follows packet 1, and finds every page missing.
fn often_checked(page_count: Int, check_count: Int) -> Binder {
  tax = scenes.new_order(scenes.all_pages("+", page_count), start_release: 0)
  _ = tax.ship("T{tax.order}")
  for _ in 0..check_count { _ = tax.send_check(1, scenes.all_missing(page_count)) }
  tax
}

test "finding what's overruled reads a few rows for each page, however many checks there are" {
  sampled = each(Sampled.all)
  with_server(() => {
    page_count = 100
    tax = sampled.set_up(
      () => { _ = often_checked(sampled.earlier_page_count(), 2) },
      () => often_checked(page_count, 30),
    )

    labels: List<Label> = List.filled_by(page_count, page => "{page}")
    order = Order {
      id: tax.order,
      subscriber_id: tax.firm.id,
      volume_id: tax.volume,
      start_release: 0,
      is_active: true,
    }

    for user in [access.office_user(), access.firm_user(tax.firm.id)] {
      counts = reads.count(tx => {
        expect histories.overruled_among(edit tx, user, order, after_packet: 0, labels).size
          == page_count
      })

      expect counts.rows <= 5 * page_count
    }
  })
}
