import keys
import server/db { Db }
import server/scenarios
import server/test_db
import ./catch_up { Finding, History }
import ./ledger as in_doubt { Ledger }
import ./pages { Action, Edit }
import ./reads { Sampled }
import ./scenes { Binder, add_account, all_pages, enter_release, test_keys, with_server }

with scenarios
with Keys, keys.KeyChecks = test_keys()
with Db = test_db.of_scene()

test "a firm that missed several releases gets one packet, of current pages only" {
  with_server(() => {
    tax = scenes.first_order()
    expect scenes.steps_in(tax.packet()).is_empty()

    _ = enter_release(tax.volume, 2, "~1 +1.1 ~2")
    _ = enter_release(tax.volume, 3, "~1 -1.1 -3 +10")
    packet = tax.packet()
    expect scenes.steps_in(packet) == ["1: 1>3, 30", "2: 1>2, 20", "3: 1>0, 0", "10: 0>3, 30"]
    expect packet.int_at("through_release") == 3
    expect packet.int_at("page_count") == 3 and packet.int_at("cents") == 80
    expect add_account("Boyd").client.get("/orders/{tax.order}/packet").status() == 404
  })
}

test "an empty binder gets the whole volume, and nothing of another" {
  with_server(() => {
    _ = scenes.first_order()
    (boyd, torts) = (add_account("Boyd"), scenes.add_volume("Torts"))
    _ = enter_release(torts, 1, "+1 +7")
    _ = enter_release(torts, 2, "~7")
    expect scenes.steps_in(boyd.place_order(torts, start_release: 0).packet())
      == ["1: 0>1, 10", "7: 0>2, 20"]
  })
}

// A parcel that was packed before an upgrade is recorded after it, by the code that it was given.
test "a packet's code is the same in every build, with a handling fee or without" {
  with_server(() => {
    tax = scenes.new_order("+1-1", start_release: 0)
    expect tax.order == 1 and tax.packet().text_at("code") == "5a6e375035aebeb2"
    _ = (tax.ship("T1"), tax.send_check(1, "1-1@null"))
    expect tax.packet().text_at("code") == "19c5d8438fa8b911"
  })
}

test "a packet, its sheet, the checklist and the volume's pages are all in filing order" {
  with_server(() => {
    tax = scenes.new_order("+v +a-1 +2-10 +ix +A-1 +2-010 +2-9", start_release: 0)
    labels = ["2-9", "2-010", "2-10", "A-1", "a-1", "ix", "v"]
    expect scenes.steps_in(tax.packet()) == labels.map(page => "{page}: 0>1, 10")
    expect tax.packet().int_at("cents") == 70

    sheet = tax.firm.client.get("/shipments/{tax.ship("T1").int_at("id")}/sheet").body
    expect sheet.lines().last_items(labels.size).join("\n")
      == labels.map(page => "Add      page {page}, enclosed from release 1").join("\n")
    expect tax.checklist() == labels.map(page => "{page}@1")
    expect scenes.current_pages(tax.volume) == labels.map(page => "{page}@1")
  })
}

// ## The SQL beside the ledger that the proofs are about

type Leaf = a | b | c | d
type Nth = Int where 0 <= it <= 2
type Write = release([Action?; 4]) | ship | lose(Nth) | report(Nth, Leaf, Nth?)
type Writes = List<Write> where 4 <= it.size <= 16

// It held the ledger's steps at the positions `from..to`.
data Parcel { id: Int, from: Int, to: Int }

fn history_in_sql(order_id: Int) -> History {
  user = access.office_user()
  db.snapshot(
    tx => histories.for_next_packet(
      edit tx,
      user,
      error.found(tx.find<Order>(user.orders(), order_id)),
    )
  )
}

// The proofs allow any order, as long as each page's shipments keep theirs. The sort is stable.
fn by_page(history: History) -> History {
  History {
    changes: history.changes.sorted_by(change => (change.page[..], change.release)),
    start_release: history.start_release,
    sent: history.sent.sorted_by(step => step.page[..]),
    findings: history.findings.sorted_by(finding => finding.page[..]),
  }
}

// Enters a release on the server and in the ledger. A page that's missing is added, whatever was
// drawn for it, and one that's there is replaced or removed.
fn release_in_both(edit ledger: Ledger, volume: Int, drawn: [Action?; 4]) {
  current = scenes.current_pages(volume)
  var edits = List<Edit>(), changes = ""
  for at, leaf in Leaf.all {
    asked = drawn[at] else continue
    is_there = current.any(page => page.starts_with(leaf.name))
    action: Action = if not is_there { :add } else if asked is :remove { :remove } else { :replace }
    edits.push(Edit { page: leaf.name, action })
    changes += " {match action { :add => "+"; :replace => "~"; :remove => "-" }}{leaf.name}"
  }

  if edits.is_empty() { return }
  number = scenes.admin().get("/volumes/{volume}/pages").int_at("latest_release") + 1
  expect enter_release(volume, number, changes).status() == 201
  expect ledger.add_release(edits, number * 10)
}

fn check_against_ledger(start: Nth, writes: [Write]) {
  with_server(() => {
    var ledger = Ledger.new(), parcels = List<Parcel>()
    (firm, volume) = (add_account("Ames"), scenes.add_volume("Tax"))
    release_in_both(edit ledger, volume, [:add, :add, :add, none])
    release_in_both(edit ledger, volume, [:replace, :remove, none, none])
    ledger.place_order(start)
    tax = firm.place_order(volume, start)

    for write in writes {
      match write {
        :release(drawn) => release_in_both(edit ledger, volume, drawn)
        :ship => {
          steps = ledger.ship()
          expect tax.packet().json_at("steps") == json.encode(steps)
          if steps.is_empty() { continue }
          (id, from) = (tax.ship("T{parcels.size}").int_at("id"), parcels.last()?.to else 0)
          parcels.push(Parcel { id, from, to: from + steps.size })
        }
        :lose(back) => if parcels.get(parcels.size - 1 - back) is some(parcel) {
          expect scenes.lose(parcel.id).status() == 200
          for at in parcel.from..parcel.to { ledger.lose_step(at) }
        }
        :report(back, leaf, release) => {
          after_packet = max(parcels.size - back, 0)
          found = "{leaf.name}@{release.map(n => "{n}") else "null"}"
          reply = tax.send_check(after_packet, found)
          if reply.status() == 409 { continue }
          finding = Finding { after_packet, page: leaf.name, release }
          ledger.add_check(after_packet, [finding])

          // Either the packet goes by what the firm found, or the firm is told that it doesn't.
          expect ledger.part_in_doubt().findings.has(finding)
            == (reply.int_at("overruled.size") == 0)
        }
      }

      expect by_page(history_in_sql(tax.order)) == by_page(ledger.part_in_doubt())
      expect tax.packet().int_at("handling_cents") == ledger.handling_cents()
    }
  })
}

test "SQL reads just the history that the proofs take it to read" (start: Nth, writes: Writes) {
  set_time_limit(5m)
  check_against_ledger(start, writes)
}

test "SQL matches the ledger when a page was in three parcels, and the second is lost" {
  reprint = Write.release([:replace, none, none, none])
  check_against_ledger(each(0, 1, 2), [
    :ship,
    reprint,
    :ship,
    reprint,
    :ship,
    reprint,
    :ship,
    :lose(1),
    :ship,
  ])
}

test "SQL matches the ledger when a page's later parcels are all lost, and the last removed it" {
  reprint = Write.release([:replace, none, none, none])
  check_against_ledger(each(0, 1, 2), [
    :ship,
    reprint,
    :ship,
    reprint,
    :ship,
    :release([:remove, none, none, none]),
    :ship,
    :lose(0),
    :lose(1),
    :lose(2),
    :ship,
  ])
}

test "SQL matches the ledger when a page is checked often, after earlier and later packets" {
  check_against_ledger(each(1, 2), [
    :report(0, :c, none),
    :ship,
    :report(0, :c, 1),
    :report(1, :c, none),
    :report(0, :c, none),
    :report(0, :b, 1),
    :ship,
    :lose(0),
    :report(1, :c, 1),
    :ship,
  ])
}

test "SQL matches the ledger when a lost page turns up, and then goes missing" {
  check_against_ledger(1, [
    :ship,
    :lose(0),
    :report(0, :a, 2),
    :ship,
    :report(0, :a, each(none, some(1))),
    :report(1, :a, none),
    :report(1, :a, 2),
    :ship,
    :lose(0),
    :report(0, :a, none),
  ])
}

// ## How much Postgres reads

type Checked = not_at_all | at_the_start | after_the_loss

// An order for a new volume, which has lost a parcel with every page. It has then missed another
// release, or else reported those pages missing.
fn order_in_doubt(page_count: Int, checked: Checked) -> Int {
  tax = scenes.new_order(all_pages("+", page_count), start_release: 1)
  _ = enter_release(tax.volume, 2, all_pages("~", page_count))
  missing = scenes.all_missing(page_count)
  if checked is :at_the_start { _ = tax.send_check(0, missing) }

  _ = scenes.lose(tax.ship("T{tax.order}").int_at("id"))
  _ = if checked is :after_the_loss {
    tax.send_check(1, missing)
  } else {
    enter_release(tax.volume, 3, all_pages("~", page_count))
  }

  tax.order
}

fn rows_read_for_packet(order_id: Int, user: User) -> Int {
  reads.count(tx => { _ = show_packet(user, edit tx, order_id) }).rows
}

test "a packet reads a few rows for each page, whenever Postgres last sampled the tables" {
  sampled = each(Sampled.all)
  has_kept_plans = each(false, true)
  checked = each(Checked.all)
  with_server(() => {
    page_count = 500
    order = sampled.set_up(
      () => {
        expect order_in_doubt(sampled.earlier_page_count(), checked) == 1
      },
      () => {
        // Postgres may keep a statement's plan once it has run five times.
        if has_kept_plans {
          for _ in 0..6 { _ = rows_read_for_packet(1, access.office_user()) }
        }

        order_in_doubt(page_count, checked)
      },
    )

    expect page_count <= rows_read_for_packet(order, access.office_user()) <= 20 * page_count
  })
}

type Lost = no_parcel | first_parcel | middle_parcel | last_parcel

// An order for a new volume. Each release has every page, and all but the latest were shipped.
fn often_shipped(page_count: Int, parcel_count: Int, lost: Lost) -> Binder {
  torts = scenes.new_order(all_pages("+", page_count), start_release: 0, name: "Boyd")
  parcels = List.filled_by(parcel_count, at => {
    id = torts.ship("B{at}").int_at("id")
    _ = enter_release(torts.volume, at + 2, all_pages("~", page_count))
    id
  })

  match lost {
    :no_parcel => {}
    :first_parcel => _ = scenes.lose(parcels[0])
    :middle_parcel => _ = scenes.lose(parcels[parcel_count / 2])
    :last_parcel => _ = scenes.lose(parcels[parcel_count - 1])
  }

  torts
}

test "a packet reads a few rows for each page, however many parcels the firm has been shipped" {
  set_time_limit(5m)
  lost = each(Lost.all)
  sampled = each(Sampled.never_yet, :before_the_order, :after_everything)
  with_server(() => {
    page_count = 100
    torts = sampled.set_up(
      () => {
        _ = order_in_doubt(sampled.earlier_page_count(), :not_at_all)
      },
      () => often_shipped(page_count, 30, lost),
    )

    for user in [access.office_user(), access.firm_user(torts.firm.id)] {
      expect page_count <= rows_read_for_packet(torts.order, user) <= 20 * page_count
    }
  })
}
