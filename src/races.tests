// Writes that overlap. Those of different firms mustn't get in each other's way, and those of one
// firm have to end as if they'd been made one after the other.
import keys
import tasks
import server/scenarios { Reply }
import server/test_db
import ./scenes { Binder, admin, enter_release, steps_in, test_keys, with_server }

with scenarios
with Keys, keys.KeyChecks = test_keys()

// ## Different firms

type Job = ship | report | invoice

// Each has had one parcel of the same volume, and is owed another.
fn firms_on_one_volume(count: Int) -> List<Binder> {
  volume = scenes.add_volume("Tax")
  _ = enter_release(volume, 1, "+1 +2 +3")
  binders = List.filled_by(count, at => {
    scenes.add_account("Firm {at}").place_order(volume, start_release: 0)
  })

  for binder in binders { _ = binder.ship("A{binder.order}") }
  _ = enter_release(volume, 2, "~1")
  binders
}

test "writes for different firms are each done once, and none has to start again" (jobs: [Job; 6]) {
  set_time_limit(5m)
  with_server(() => {
    binders = firms_on_one_volume(jobs.size)
    codes = binders.map(binder => binder.packet().text_at("code"))
    statuses = tasks.map_index(jobs.size, at => match jobs[at] {
      :ship => binders[at].ship_packed("B{at}", codes[at]).status()
      :report => binders[at].send_check(1, "2@null 3@null").status()
      :invoice => binders[at].invoice().status()
    })

    // A try that's thrown away uses up an id.
    expect statuses.all(status => status == 201)
    expect test_db.rows("""
      select (select max(id) - count(*) from shipment)
        + (select coalesce(max(id), 0) - count(*) from binder_check)
        + (select coalesce(max(id), 0) - count(*) from invoice)
      """)
      == [["0"]]
  })
}

// ## One firm

data Overlap { first: Reply, second: Reply, is_in_order: Bool }

// Returns both replies, and whether the first came first. The test is run many times, with either
// call starting at each point of the other.
fn overlap(first: concurrent fn() -> Reply, second: concurrent fn() -> Reply) -> Overlap {
  lag = 4ms * each(-12..20)
  ends = tasks.map_index(2, i => {
    scenarios.wait(max(if i == 0 { 0s - lag } else { lag }, 0s))
    (if i == 0 { first() } else { second() }, Clock.now())
  })

  Overlap { first: ends[0].0, second: ends[1].0, is_in_order: ends[0].1 <= ends[1].1 }
}

type Meanwhile = release | loss | report | pause | same_packet

test "a parcel is recorded wholly before whatever would make it stale, or else is refused" {
  set_time_limit(5m)
  meanwhile = each(Meanwhile.all)
  with_server(() => {
    tax = scenes.after_first_packet()
    _ = enter_release(tax.volume, 3, "~1-3")
    code = tax.packet().text_at("code")

    replies = overlap(
      () => tax.ship_packed("T2", code),
      () => match meanwhile {
        :release => enter_release(tax.volume, 4, "~1-1")
        :loss => scenes.lose(1)
        :report => tax.send_check(1, "1-4@null")
        :pause => tax.set_active(false)
        :same_packet => tax.ship_packed("T3", code)
      },
    )

    is_shipped = replies.first.status() == 201
    expect if is_shipped { replies.is_in_order } else { replies.first.status() == 409 }
    expect replies.second.status() == match meanwhile {
      :release | :report => 201
      :loss | :pause => 200
      :same_packet => if is_shipped { 409 } else { 201 }
    }

    left: List<Text> = if is_shipped or meanwhile is :same_packet { [] } else { ["1-3: 1>3, 30"] }
    added: List<Text> = match meanwhile {
      :release => ["1-1: 2>4, 40"]
      :loss => ["1-1: 1>2, 0", "1-2: 1>0, 0", "1-4: 0>2, 0"]
      :report => ["1-4: 0>2, 0"]
      :pause | :same_packet => []
    }

    expect steps_in(tax.packet()) == (left + added).sorted()
  })
}

test "an order is either shipped to or withdrawn, and never both" {
  set_time_limit(5m)
  with_server(() => {
    tax = scenes.first_order()
    _ = enter_release(tax.volume, 2, "~1")
    code = tax.packet().text_at("code")
    replies =
      overlap(() => tax.ship_packed("T1", code), () => admin().delete("/orders/{tax.order}"))
    if replies.first.status() == 201 {
      expect replies.second.text_at("code") == "already_shipped"
    } else {
      expect replies.first.text_at("code") == "no_standing_order" and replies.second.status() == 204
    }
  })
}

test "a check is told that it's overruled exactly if the other was received first" {
  set_time_limit(5m)
  with_server(() => {
    tax = scenes.after_first_packet()
    replies = overlap(() => tax.send_check(1, "1-3@null"), () => tax.send_check(0, "1-3@1"))
    expect (replies.second.int_at("overruled.size") == 1)
      == (replies.first.int_at("id") < replies.second.int_at("id"))
  })
}
