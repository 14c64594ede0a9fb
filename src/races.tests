// Every test of writes that overlap. Those of different firms mustn't get in each other's way, and
// the rest have to end as if they'd been made one after the other.
import keys
import tasks
import server/scenarios { Reply }
import server/test_db
import ./scenes {
  Binder, add_account, admin, enter_release, first_order, order_as, steps_in, test_keys,
  with_server,
}

with scenarios
with Keys, keys.KeyChecks = test_keys()

// ## Different firms

type Job = ship | report | invoice

// Each has had one parcel of the same volume, and is owed another.
fn firms_on_one_volume(count: Int) -> List<Binder> {
  volume = scenes.add_volume("Tax")
  _ = enter_release(volume, 1, "+1 +2 +3")
  binders = List.filled_by(count, at => {
    add_account("Firm {at}").place_order(volume, start_release: 0)
  })

  for binder in binders { _ = binder.ship("A{binder.order}") }
  _ = enter_release(volume, 2, "~1")
  binders
}

test "writes for different firms are each done once, and none has to start again" (jobs: [Job; 6]) {
  set_time_limit(5m)
  with_server(() => {
    binders = firms_on_one_volume(jobs.size)
    codes = binders.map(binder => binder.packet().text_at("code"))
    statuses = tasks.map_index(jobs.size, at => match jobs[at] {
      :ship => binders[at].ship_packed("B{at}", codes[at]).status()
      :report => binders[at].send_check(1, "2@null 3@null").status()
      :invoice => binders[at].invoice().status()
    })

    // A try that's thrown away uses up an id.
    expect statuses.all(status => status == 201)
    expect test_db.rows("""
      select (select max(id) - count(*) from shipment)
        + (select coalesce(max(id), 0) - count(*) from binder_check)
        + (select coalesce(max(id), 0) - count(*) from invoice)
      """)
      == [["0"]]
  })
}

// ## The same write, twice at once

test "when two editors enter the next release at once, only one does" {
  with_server(() => {
    volume = scenes.add_volume("Tax")
    statuses = tasks.map_index(2, i => enter_release(volume, 1, "+{i}").status())
    expect statuses.sorted() == [201, 409]
    expect scenes.current_pages(volume).size == 1
  })
}

test "when a firm and the office order the same volume at once, there's one order" {
  with_server(() => {
    (ames, volume) = (add_account("Ames"), scenes.add_volume("Tax"))
    clients = [copy ames.client, admin()]
    statuses = tasks.map_index(2, i => order_as(clients[i], ames.id, volume, 0).status())
    expect statuses.sorted() == [201, 409]
  })
}

test "when two packers ship the same packet at once, only one is recorded" {
  with_server(() => {
    tax = first_order()
    _ = enter_release(tax.volume, 2, "~1")
    code = tax.packet().text_at("code")
    expect tasks.map_index(2, i => tax.ship_packed("T{i}", code).status()).sorted() == [201, 409]
    expect admin().get("/shipments").int_at("items.size") == 1
  })
}

test "when two clerks bill a firm at once, there's one invoice" {
  with_server(() => {
    tax = first_order()
    _ = enter_release(tax.volume, 2, "~1")
    _ = tax.ship("T1")
    expect tasks.map_index(2, _ => tax.invoice().status()).sorted() == [201, 409]
    expect admin().get("/invoices").int_at("items.size") == 1
  })
}

// ## Different writes to one order, all at once

// Makes the calls together, and returns their statuses in the calls' order. The test is run once
// with each call going first.
fn at_once(count: Int, make: concurrent fn(Int) -> Reply) -> List<Int> {
  first = each(0..count)
  statuses = tasks.map_index(count, i => make((first + i) % count).status())
  List.filled_by(count, call => statuses[(call + count - first) % count])
}

test "a release, a loss, a shipment and an invoice may all happen at once" {
  with_server(() => {
    tax = first_order()
    _ = enter_release(tax.volume, 2, "~1 ~2")
    first = tax.ship("T1").int_at("id")
    _ = enter_release(tax.volume, 3, "~3")
    code = tax.packet().text_at("code")

    statuses = at_once(4, call => match call {
      0 => enter_release(tax.volume, 4, "~1")
      1 => scenes.lose(first)
      2 => tax.invoice()
      else => tax.ship_packed("T2", code)
    })

    // Only the shipment can be refused, since its packet may have gone stale.
    is_shipped = admin().get("/shipments").int_at("items.size") == 2
    expect statuses.sorted() == [200, 201, 201, if is_shipped { 201 } else { 409 }]
    owed = steps_in(tax.packet()).join("; ")
    expect owed == "1: 1>4, 40; 2: 1>2, 0" + if is_shipped { "" } else { "; 3: 1>3, 30" }
    _ = (tax.ship("T3"), tax.invoice())
    expect test_db.rows("select sum(cents) from invoice")[0][0] == "110"
  })
}

test "a firm and the office may send checks while a packet is being shipped" {
  with_server(() => {
    tax = first_order()
    _ = enter_release(tax.volume, 2, "~1")
    code = tax.packet().text_at("code")

    statuses = at_once(3, call => match call {
      0 => tax.send_check(0, "1@null 2@null")
      1 => tax.send_check(0, "2@null 3@null", by: admin())
      else => tax.ship_packed("T1", code)
    })

    is_shipped = admin().get("/shipments").int_at("items.size") == 1
    expect statuses.sorted() == [201, 201, if is_shipped { 201 } else { 409 }]
    owed = steps_in(tax.packet()).join("; ")
    expect owed == (if is_shipped { "" } else { "1: 0>2, 20; " }) + "2: 0>1, 10; 3: 0>1, 10"
    _ = tax.ship("T2")
    expect scenes.billable(admin()) == ["Ames 40"]
  })
}

test "a loss that's recorded as a check's packet is shipped leaves the fee that was packed, or none" {
  with_server(() => {
    tax = scenes.after_first_packet()
    _ = tax.send_check(1, "1-1@1 1-2@1 1-4@null")
    code = tax.packet().text_at("code")

    statuses = at_once(3, call => match call {
      0 => scenes.lose(1)
      1 => tax.send_check(1, "1-4@null", by: admin())
      else => tax.ship_packed("T2", code)
    })

    is_shipped = admin().get("/shipments").int_at("items.size") == 2
    expect statuses.sorted() == [200, 201, if is_shipped { 201 } else { 409 }]
    expect tax.ship("T3").status() == if is_shipped { 409 } else { 201 }
    expect tax.invoice().int_at("cents") == if is_shipped { 540 } else { 40 }
  })
}

test "a check that's sent as its order is withdrawn is refused, or goes with it" {
  with_server(() => {
    tax = first_order()
    statuses = at_once(2, call => match call {
      0 => tax.send_check(0, "1@null")
      else => admin().delete("/orders/{tax.order}")
    })

    expect statuses[0] is 201 | 404 and statuses[1] == 204
    expect test_db.rows("select id from binder_check").is_empty()
  })
}

// ## Two writes to one order, with either starting at each point of the other

data Overlap { first: Reply, second: Reply, is_in_order: Bool }

// Returns both replies, and whether the first came first. The test is run many times, with either
// call starting at each point of the other.
fn overlap(first: concurrent fn() -> Reply, second: concurrent fn() -> Reply) -> Overlap {
  lag = 4ms * each(-12..20)
  ends = tasks.map_index(2, i => {
    scenarios.wait(max(if i == 0 { 0s - lag } else { lag }, 0s))
    (if i == 0 { first() } else { second() }, Clock.now())
  })

  Overlap { first: ends[0].0, second: ends[1].0, is_in_order: ends[0].1 <= ends[1].1 }
}

type Meanwhile = release | loss | report | pause | same_packet

test "a parcel is recorded wholly before whatever would make it stale, or else is refused" {
  set_time_limit(5m)
  meanwhile = each(Meanwhile.all)
  with_server(() => {
    tax = scenes.after_first_packet()
    _ = enter_release(tax.volume, 3, "~1-3")
    code = tax.packet().text_at("code")

    replies = overlap(
      () => tax.ship_packed("T2", code),
      () => match meanwhile {
        :release => enter_release(tax.volume, 4, "~1-1")
        :loss => scenes.lose(1)
        :report => tax.send_check(1, "1-4@null")
        :pause => tax.set_active(false)
        :same_packet => tax.ship_packed("T3", code)
      },
    )

    is_shipped = replies.first.status() == 201
    expect if is_shipped { replies.is_in_order } else { replies.first.status() == 409 }
    expect replies.second.status() == match meanwhile {
      :release | :report => 201
      :loss | :pause => 200
      :same_packet => if is_shipped { 409 } else { 201 }
    }

    left: List<Text> = if is_shipped or meanwhile is :same_packet { [] } else { ["1-3: 1>3, 30"] }
    added: List<Text> = match meanwhile {
      :release => ["1-1: 2>4, 40"]
      :loss => ["1-1: 1>2, 0", "1-2: 1>0, 0", "1-4: 0>2, 0"]
      :report => ["1-4: 0>2, 0"]
      :pause | :same_packet => []
    }

    expect steps_in(tax.packet()) == (left + added).sorted()
  })
}

test "an order is either shipped to or withdrawn, and never both" {
  set_time_limit(5m)
  with_server(() => {
    tax = first_order()
    _ = enter_release(tax.volume, 2, "~1")
    code = tax.packet().text_at("code")
    replies =
      overlap(() => tax.ship_packed("T1", code), () => admin().delete("/orders/{tax.order}"))
    if replies.first.status() == 201 {
      expect replies.second.text_at("code") == "already_shipped"
    } else {
      expect replies.first.text_at("code") == "no_standing_order" and replies.second.status() == 204
    }
  })
}

test "a check is told that it's overruled exactly if the other was received first" {
  set_time_limit(5m)
  with_server(() => {
    tax = scenes.after_first_packet()
    replies = overlap(() => tax.send_check(1, "1-3@null"), () => tax.send_check(0, "1-3@1"))
    expect (replies.second.int_at("overruled.size") == 1)
      == (replies.first.int_at("id") < replies.second.int_at("id"))
  })
}
