import keys
import sql
import server/db { Db }
import server/scenarios
import server/test_db
import ./main
import ./scenes { enter_release, first_order, test_keys, with_server }

with scenarios
with Keys, keys.KeyChecks = test_keys()

// Shipment 1 charged 20 cents for page 1, was lost, and is on invoice 1. Shipment 2 sent that page
// again, and shipment 3 charged 30 cents, which isn't billed. Account 3 is another firm.
fn set_up() {
  tax = first_order()
  _ = enter_release(tax.volume, 2, "~1")
  _ = (tax.ship("T1"), tax.invoice(), scenes.lose(1), tax.ship("T2"))
  _ = enter_release(tax.volume, 3, "~2")
  _ = (tax.ship("T3"), scenes.add_account("Boyd"))
  scenarios.wait(1s)
}

// Returns why the database refused the writes, or none if it took them.
fn refusal(writes: [sql.Statement]) -> Text? {
  with db.Pool = db.new_pool(), Db = test_db.of_scene() {
    db.transaction(tx => {
      for write in writes { tx.execute(write) }
    }) catch e {
      return "{e.detail()}"
    }
  }

  none
}

fn is_refused_by(rule: Str, writes: [sql.Statement]) -> Bool {
  refusal(writes) is some(why) and why.contains(rule)
}

test "the database refuses a second charge for a page, whichever code tries" {
  with_server(() => {
    set_up()
    expect is_refused_by("page_is_new_once", [
      "insert into shipped_step values (1, 3, '1', 1, 2, false, 20)",
    ])

    expect is_refused_by("only_new_pages_cost", [
      "insert into shipped_step values (1, 3, '1', 1, 2, true, 20)",
    ])

    expect is_refused_by("shipment_adds_up_with_fee", [
      "insert into shipment values (4, 1, 4, 'T4', 3, 1, 20)",
    ])

    expect is_refused_by("shipment_is_final", ["update shipment set cents = 20 where id = 2"])
  })
}

test "the database refuses an invoice that repeats a charge, or has another firm's" {
  with_server(() => {
    set_up()
    expect is_refused_by("invoice_adds_up", ["insert into invoice values (2, 2, 20)"])

    expect is_refused_by("shipment_is_final", [
      "update shipment set invoice_id = null where id = 1",
      "delete from invoice",
    ])

    expect is_refused_by("invoice_adds_up", [
      "insert into invoice values (2, 3, 30)",
      "update shipment set invoice_id = 2 where id = 3",
    ])

    expect refusal([
      "insert into invoice values (2, 2, 30)",
      "update shipment set invoice_id = 2 where id = 3",
    ]) is none
  })
}

test "the database refuses to change, drop or add to a release" {
  with_server(() => {
    set_up()
    expect is_refused_by("release_is_final", ["update release set cents_per_page = 99"])
    expect is_refused_by("change_is_final", ["update page_change set action = 'remove'"])
    expect is_refused_by("change_is_kept", ["delete from page_change where release = 3"])
    expect refusal(["truncate page_change"]) is not none  // This refusal names no rule.
    expect is_refused_by("change_comes_with_release", [
      "insert into page_change values (1, 3, '9', 'add')",
    ])

    expect refusal([
      "insert into release values (1, 4, 40)",
      "update volume set latest_release = 4",
    ]) is none

    expect is_refused_by("release_is_kept", [
      "delete from release where number = 4",
      "update volume set latest_release = 3",
    ])
  })
}

test "the database refuses a release that's out of turn" {
  with_server(() => {
    set_up()
    expect is_refused_by("releases_are_in_turn", ["update volume set latest_release = 4"])
    expect is_refused_by("releases_are_in_turn", ["insert into release values (1, 4, 40)"])
    for latest in [4, 5] {
      expect is_refused_by("releases_are_in_turn", [
        "insert into release values (1, 5, 50)",
        "update volume set latest_release = {latest}",
      ])
    }
  })
}

test "the database refuses to change, drop or add to what was shipped" {
  with_server(() => {
    set_up()
    expect is_refused_by("step_is_final", ["update shipped_step set cents = 0"])
    expect is_refused_by("step_is_kept", ["delete from shipped_step"])
    expect refusal(["truncate shipped_step"]) is not none  // This refusal names no rule.
    expect is_refused_by("step_comes_with_shipment", [
      "insert into shipped_step values (1, 3, '3', 1, null, false, 0)",
    ])

    expect is_refused_by("shipped_step_order_id", ["delete from shipment where id = 3"])

    changes: List<sql.Statement> = [
      "update shipment set page_count = 9",
      "update shipment set through_release = 2 where id = 3",
      "update shipment set tracking = 'T9' where id = 3",
      "update shipment set shipped_at = now()",
      "update shipment set id = 9 where id = 3",
    ]

    for change in changes { expect is_refused_by("parcel_is_final", [change]) }
  })
}

test "the database takes a loss once, and refuses to undo it" {
  with_server(() => {
    set_up()
    expect is_refused_by("loss_is_final", ["update shipment set lost_at = null"])
    expect is_refused_by("loss_is_final", ["update shipment set lost_at = now() where id = 1"])
    expect refusal(["update shipment set lost_at = now() where id = 2"]) is none
  })
}

// Returns the writes that record a parcel with one page in it, which costs 10 cents.
fn parcel(
  page_count: Int = 1,
  cents: Int = 10,
  number: Int = 4,
  through: Int = 3,
) -> List<sql.Statement> {
  [
    "insert into shipment values (4, 1, {number}, 'T4', {through}, {page_count}, {cents})",
    "insert into shipped_step values (1, {number}, '3', null, 1, false, 10)",
  ]
}

test "the database refuses a shipment whose totals aren't those of its steps" {
  with_server(() => {
    set_up()
    expect is_refused_by("shipment_adds_up_with_fee", parcel(page_count: 2))
    expect is_refused_by("shipment_adds_up_with_fee", parcel(cents: 11))
    expect is_refused_by("shipment_adds_up_with_fee", parcel(page_count: 0, cents: 0)[..1])
    expect refusal(parcel()) is none
  })
}

// Returns the writes that record a parcel with one free page in it.
fn handled_parcel(handling: Int, cents: Int, is_resent: Bool = true) -> List<sql.Statement> {
  [
    "insert into shipment values (4, 1, 4, 'T4', 3, 1, {cents}, now(), null, null, {handling})",
    "insert into shipped_step values (1, 4, '3', null, 1, {is_resent}, 0)",
  ]
}

test "the database takes one handling fee at most, with a page that goes again, and keeps it" {
  with_server(() => {
    set_up()
    for fee in [-500, 499, 1000] {
      expect is_refused_by("handling_fee_is_flat", handled_parcel(fee, cents: fee))
    }

    for (fee, cents) in [(500, 0), (500, 1000), (0, 500)] {
      expect is_refused_by("shipment_adds_up_with_fee", handled_parcel(fee, cents))
    }

    expect is_refused_by("shipment_adds_up_with_fee", handled_parcel(500, 500, is_resent: false))
    expect refusal(handled_parcel(500, 500)) is none
    expect is_refused_by("handling_is_final", ["update shipment set handling_cents = 0"])
    expect is_refused_by("handling_is_final", ["update shipment set handling_cents = 500"])
  })
}

test "the database refuses a shipment that's out of turn, out of date or for a paused order" {
  with_server(() => {
    set_up()
    for number in [0, 5] {
      expect is_refused_by("shipments_are_in_turn", parcel(number: number))
    }

    for through in [2, 4] {
      expect is_refused_by("shipment_fits_its_order", parcel(through: through))
    }

    expect refusal(["update standing_order set is_active = false"]) is none
    expect is_refused_by("shipment_fits_its_order", parcel())
  })
}

test "the database refuses to start an order at a future release, or to move one" {
  with_server(() => {
    set_up()
    expect is_refused_by("order_starts_at_a_release", [
      "insert into standing_order values (2, 3, 1, 4)",
    ])

    expect refusal(["insert into standing_order values (2, 3, 1, 3)"]) is none
    other_volume = scenes.add_volume("Torts")
    changes: List<sql.Statement> = [
      "update standing_order set start_release = 0",
      "update standing_order set subscriber_id = 1 where id = 2",
      "update standing_order set volume_id = {other_volume} where id = 1",
    ]

    for change in changes { expect is_refused_by("order_only_pauses", [change]) }
  })
}

test "the database refuses to add a charge to an invoice that has been issued" {
  with_server(() => {
    set_up()
    expect is_refused_by("invoice_is_final", [
      "update invoice set cents = 50",
      "update shipment set invoice_id = 1 where id = 3",
    ])

    boyd = scenes.add_account("Boyd").place_order(volume: 1, start_release: 0)
    id = boyd.ship("T4").int_at("id")
    expect is_refused_by("invoice_is_one_firms", [
      "update shipment set invoice_id = 1 where id = {id}",
    ])
  })
}

// Returns the writes that record check 1, which finds page 3 missing.
fn binder_check(after_packet: Int = 3, page_count: Int = 1) -> List<sql.Statement> {
  [
    "insert into binder_check values (1, 1, {after_packet}, {page_count})",
    "insert into checked_page values (1, 1, {after_packet}, '3', null)",
  ]
}

test "the database refuses a check that's after no packet, or lacks some of its pages" {
  with_server(() => {
    set_up()
    expect is_refused_by("check_follows_a_packet", binder_check(after_packet: 4))
    expect is_refused_by("check_adds_up", binder_check(page_count: 2))
    expect refusal(binder_check()) is none
  })
}

test "the database refuses to change, drop or add to a check" {
  with_server(() => {
    set_up()
    expect refusal(binder_check()) is none
    expect is_refused_by("check_is_final", ["update binder_check set checked_at = now()"])
    expect is_refused_by("check_is_kept", ["delete from binder_check"])
    expect is_refused_by("checked_page_is_final", ["update checked_page set release = 1"])
    expect refusal(["truncate binder_check cascade"]) is not none  // This refusal names no rule.
    expect is_refused_by("checked_page_is_kept", ["truncate checked_page"])

    another_page: sql.Statement = "insert into checked_page values (1, 1, 3, '1', null)"
    expect is_refused_by("check_adds_up", [copy another_page])
    expect is_refused_by("checked_page_is_kept", ["delete from checked_page", another_page])
  })
}

// The steps that an older build had, which end before the first whose SQL has this name in it.
fn steps_before(name: Str) -> [db.Step] {
  first = Migrations.steps.find_where(step => step.statement().with_placeholders().contains(name))
  Migrations.steps[..(first else panic("no step mentions {name}"))]
}

test "the database drops a token that was stored for the admin, and refuses another" {
  before_the_rule = steps_before("admin_has_no_stored_token")
  inserts: List<Sql> = [
    "update account set token_hash = 'admin'",
    "insert into account (name, role, token_hash) values ('Olive', 'office', 'olive')",
  ]

  test_db.run(main.main, before_the_rule, inserts: inserts, () => {
    expect test_db.rows("select name from account where token_hash is not null") == [["Olive"]]
    expect is_refused_by("admin_has_no_stored_token", [
      "update account set token_hash = 'admin' where id = 1",
    ])
  })
}

test "a shipment that answered a check before there was a fee shows none, and isn't billed one" {
  before_the_fee = steps_before("handling_cents")

  // Each block is a transaction, as the rules need.
  inserts: List<Sql> = [
    """
      do $$ begin
        insert into account (name, role) values ('Ames', 'subscriber');
        insert into volume values (1, 'Tax', 1);
        insert into release values (1, 1, 10);
        insert into page_change values (1, 1, '1', 'add');
        insert into standing_order values (1, 2, 1, 0);
        insert into shipment values (1, 1, 1, 'T1', 1, 1, 10);
        insert into shipped_step values (1, 1, '1', null, 1, false, 10);
      end $$
      """,
    """
      do $$ begin
        insert into binder_check values (1, 1, 1, 1);
        insert into checked_page values (1, 1, 1, '1', null);
        insert into shipment values (2, 1, 2, 'T2', 1, 1, 0);
        insert into shipped_step values (1, 2, '1', null, 1, true, 0);
      end $$
      """,
  ]

  test_db.run(main.main, before_the_fee, inserts: inserts, () => {
    shown = scenes.admin().get("/shipments/2")
    expect shown.int_at("shipment.handling_cents") == 0 and shown.int_at("shipment.cents") == 0
    expect not scenes.admin().get("/shipments/2/sheet").contains("Handling")
    expect scenes.billable(scenes.admin()) == ["Ames 10"]
  })
}
