// The tables, and the rules that the database keeps whichever route writes to it.
//
// The steps below are a history, and some undo others. This is what's in force once they've all
// run, besides each table's keys and the constraints that have no name. Keep it true when you add a
// step.
//
// account
//   rules    admin_has_no_stored_token
// volume
//   rules    releases_are_in_turn
// release
//   rules    release_is_final, release_is_kept
// page_change
//   rules    change_is_final, change_is_kept, change_comes_with_release
//   indexes  page_change_since
// standing_order
//   rules    order_starts_at_a_release, order_only_pauses
//   indexes  standing_order_by_volume
// shipment, to which later steps add lost_at, invoice_id and handling_cents
//   rules    shipment_adds_up_with_fee, shipment_fits_its_order, shipments_are_in_turn,
//            handling_fee_is_flat, shipment_is_final, parcel_is_final, loss_is_final,
//            handling_is_final
//   indexes  shipment_by_invoice, shipment_unbilled
// shipped_step
//   rules    only_new_pages_cost, step_is_final, step_is_kept, step_comes_with_shipment
//   indexes  page_is_new_once, which is unique, and shipped_step_by_place
// invoice
//   rules    invoice_adds_up, invoice_is_one_firms, invoice_is_final
//   indexes  invoice_by_subscriber
// binder_check
//   rules    check_adds_up, check_follows_a_packet, check_is_final, check_is_kept
// checked_page
//   rules    checked_page_is_final, checked_page_is_kept, and check_adds_up again
//   indexes  checked_page_by_page
//
// What a later step drops is marked "Gone" where it's made.
import server/db
import server/db_rules
import server/idempotency_sql

pub type Migrations {}

// At startup the server runs any of these that it hasn't run before. To change a table, add a step
// at the end, and never edit one that has run.
pub Migrations is db.Schema {
  steps = [
    // Another app has another id, so neither starts on the other's database.
    db.app_id("c28fce3a911224bc"),
    idempotency_sql.create_table,
    db.step(
      "create_account",
      """
        create table account (
          id bigserial primary key,
          name text not null,
          role text not null check (role in ('subscriber', 'editor', 'warehouse', 'office')),
          token_hash bytea unique);
        insert into account (name, role) values ('admin', 'office')
        """,
    ),
    // Gone: the index page_change_by_release, which page_change_since replaces.
    db.step(
      "create_volume",
      """
        create table volume (
          id bigserial primary key,
          title text not null,
          latest_release bigint not null default 0);
        create table release (
          volume_id bigint not null references volume,
          number bigint not null check (number >= 1),
          cents_per_page bigint not null check (cents_per_page >= 0),
          entered_at timestamptz not null default now(),
          primary key (volume_id, number));
        create table page_change (
          volume_id bigint not null,
          release bigint not null,
          page text not null,
          action text not null check (action in ('add', 'replace', 'remove')),
          primary key (volume_id, page, release),
          foreign key (volume_id, release) references release);
        create index page_change_by_release on page_change (volume_id, release)
        """,
    ),
    db.step(
      "create_standing_order",
      """
        create table standing_order (
          id bigserial primary key,
          subscriber_id bigint not null references account,
          volume_id bigint not null references volume,
          start_release bigint not null check (start_release >= 0),
          is_active boolean not null default true,
          unique (subscriber_id, volume_id));
        create index standing_order_by_volume on standing_order (volume_id, subscriber_id)
        """,
    ),
    db.step(
      "create_shipment",
      """
        create table shipment (
          id bigserial primary key,
          order_id bigint not null references standing_order,
          number bigint not null,
          tracking text not null unique,
          through_release bigint not null,
          page_count bigint not null,
          cents bigint not null,
          shipped_at timestamptz not null default now(),
          unique (order_id, number));
        create table shipped_step (
          order_id bigint not null,
          shipment_number bigint not null,
          page text not null,
          take_out bigint,
          put_in bigint,
          is_resent boolean not null,
          cents bigint not null check (cents >= 0),
          primary key (order_id, shipment_number, page),
          foreign key (order_id, shipment_number) references shipment (order_id, number),
          constraint only_new_pages_cost check (cents = 0 or (put_in is not null and not is_resent)));
        create unique index page_is_new_once on shipped_step (order_id, page, put_in)
          where not is_resent
        """,
    ),
    db.step("add_shipment_loss", "alter table shipment add lost_at timestamptz"),
    db.step(
      "create_invoice",
      """
        create table invoice (
          id bigserial primary key,
          subscriber_id bigint not null references account,
          cents bigint not null check (cents > 0),
          issued_at timestamptz not null default now());
        create index invoice_by_subscriber on invoice (subscriber_id, id);
        alter table shipment add invoice_id bigint references invoice;
        create index shipment_by_invoice on shipment (invoice_id);
        create index shipment_unbilled on shipment (order_id) where invoice_id is null and cents > 0
        """,
    ),
    // Gone: shipment_adds_up_with_fee is the rule now.
    db_rules.on_insert(
      "shipment_adds_up",
      "shipment",
      """
        new.cents = (select coalesce(sum(step.cents), 0) from shipped_step step
          where step.order_id = new.order_id and step.shipment_number = new.number)
        """,
    ),
    db_rules.on_update(
      "shipment_is_final",
      "shipment",
      """
        new.cents = old.cents
          and (old.invoice_id is null or new.invoice_id is not distinct from old.invoice_id)
        """,
    ),
    db_rules.always(
      "invoice_adds_up",
      "invoice",
      """
        cents = (select coalesce(sum(shipment.cents), 0)
          from shipment join standing_order on standing_order.id = shipment.order_id
          where shipment.invoice_id = invoice.id
            and standing_order.subscriber_id = invoice.subscriber_id)
        """,
    ),
    // Gone: shipped_step_by_place replaces this index.
    db.step(
      "index_steps_by_page",
      "create index shipped_step_by_page on shipped_step (order_id, page)",
    ),

    // Every packet is worked out from the releases, so they're final.
    db_rules.on_update("release_is_final", "release", "false"),
    db_rules.on_delete("release_is_kept", "release", "false"),
    db_rules.on_update("change_is_final", "page_change", "false"),
    db_rules.on_delete("change_is_kept", "page_change", "false"),
    // `now()` is when the transaction began, so a change can't be added to a release afterward.
    // This runs once for a statement. `on_insert` runs for each row, and slows a release by half.
    db.step(
      "change_comes_with_release",
      """
        create function refuse_late_change() returns trigger language plpgsql as $$ begin
          if exists (
            select from (select distinct volume_id, release from added) parent
            where now() <> (select entered_at from release
              where release.volume_id = parent.volume_id and release.number = parent.release))
          then raise check_violation using constraint = 'change_comes_with_release';
          end if;
          return null;
        end $$;
        create trigger change_comes_with_release after insert on page_change
          referencing new table as added execute function refuse_late_change()
        """,
    ),
    // A gap would give pages the wrong prices, as `volumes.last_changes` finds those by position.
    db_rules.always(
      "releases_are_in_turn",
      "volume",
      """
        latest_release = (select count(*) from release where release.volume_id = volume.id)
          and latest_release
            = (select coalesce(max(number), 0) from release where release.volume_id = volume.id)
        """,
    ),

    // A page is free if it's among the saved steps, so those are final too. They also keep their
    // shipment from being deleted.
    db_rules.on_update("step_is_final", "shipped_step", "false"),
    db_rules.on_delete("step_is_kept", "shipped_step", "false"),
    // With a join in place of the subquery, this would scan the shipments.
    db.step(
      "step_comes_with_shipment",
      """
        create function refuse_late_step() returns trigger language plpgsql as $$ begin
          if exists (
            select from (select distinct order_id, shipment_number from added) parent
            where now() <> (select shipped_at from shipment
              where shipment.order_id = parent.order_id and shipment.number = parent.shipment_number))
          then raise check_violation using constraint = 'step_comes_with_shipment';
          end if;
          return null;
        end $$;
        create trigger step_comes_with_shipment after insert on shipped_step
          referencing new table as added execute function refuse_late_step()
        """,
    ),
    db_rules.on_update(
      "parcel_is_final",
      "shipment",
      """
        new.id = old.id and new.order_id = old.order_id and new.number = old.number
          and new.tracking = old.tracking and new.through_release = old.through_release
          and new.page_count = old.page_count and new.shipped_at = old.shipped_at
        """,
    ),
    db_rules.on_update(
      "loss_is_final",
      "shipment",
      "old.lost_at is null or new.lost_at = old.lost_at",
    ),
    // Gone: shipment_adds_up_with_fee is the rule now.
    db_rules.on_insert(
      "shipment_adds_up_in_full",
      "shipment",
      """
        (select count(*) > 0 and sum(step.cents) = new.cents and count(step.put_in) = new.page_count
          from shipped_step step
          where step.order_id = new.order_id and step.shipment_number = new.number)
        """,
    ),
    db_rules.drop("shipment_adds_up"),

    // A packet takes it that the binder was current at `start_release`, and again at each
    // shipment's `through_release`.
    db_rules.on_insert(
      "order_starts_at_a_release",
      "standing_order",
      "new.start_release <= (select latest_release from volume where volume.id = new.volume_id)",
    ),
    db_rules.on_update(
      "order_only_pauses",
      "standing_order",
      """
        new.id = old.id and new.subscriber_id = old.subscriber_id and new.volume_id = old.volume_id
          and new.start_release = old.start_release
        """,
    ),
    // As an `on_insert`, this join would have all shipments take turns to commit.
    db.step(
      "shipment_fits_its_order",
      """
        create function refuse_unfit_shipment() returns trigger language plpgsql as $$ begin
          if not exists (
            select from standing_order ordered join volume on volume.id = ordered.volume_id
            where ordered.id = new.order_id and ordered.is_active
              and volume.latest_release = new.through_release)
          then raise check_violation using constraint = 'shipment_fits_its_order';
          end if;
          return null;
        end $$;
        create trigger shipment_fits_its_order after insert on shipment
          for each row execute function refuse_unfit_shipment()
        """,
    ),
    db_rules.on_insert(
      "shipments_are_in_turn",
      "shipment",
      "new.number = (select count(*) from shipment parcel where parcel.order_id = new.order_id)",
    ),

    db_rules.on_update("invoice_is_final", "invoice", "false"),
    // `invoice_adds_up` doesn't count another firm's shipment, which would then never be billed.
    db_rules.always(
      "invoice_is_one_firms",
      "invoice",
      """
        not exists (
          select from shipment join standing_order on standing_order.id = shipment.order_id
          where shipment.invoice_id = invoice.id
            and standing_order.subscriber_id <> invoice.subscriber_id)
        """,
    ),

    // The `where` is true of every row, and hides the index from statements that don't repeat it.
    // Otherwise they might read the whole volume for each page, as histories.stet explains.
    db.step(
      "index_changes_since",
      """
        create index concurrently if not exists page_change_since
          on page_change (volume_id, release) where release > 0
        """,
    ),
    db.step("drop_changes_by_release", "drop index concurrently if exists page_change_by_release"),

    // The admin's only token is ADMIN_TOKEN, so changing that setting shuts out whoever had it.
    db.step(
      "admin_has_no_stored_token",
      """
        update account set token_hash = null where id = 1;
        alter table account
          add constraint admin_has_no_stored_token check (id <> 1 or token_hash is null)
        """,
    ).ignorable(),

    // A page's row repeats its check's order and place, so that one index finds what still counts.
    // Gone: the index checked_page_by_place, which checked_page_by_page replaces.
    db.step(
      "create_binder_check",
      """
        create table binder_check (
          id bigserial primary key,
          order_id bigint not null references standing_order on delete cascade,
          after_packet bigint not null check (after_packet >= 0),
          page_count bigint not null check (page_count >= 1),
          checked_at timestamptz not null default now(),
          unique (order_id, id, after_packet));
        create table checked_page (
          check_id bigint not null,
          order_id bigint not null,
          after_packet bigint not null,
          page text not null,
          release bigint,
          primary key (check_id, page),
          foreign key (order_id, check_id, after_packet)
            references binder_check (order_id, id, after_packet) on delete cascade);
        create index checked_page_by_place on checked_page (order_id, page, after_packet, check_id)
        """,
    ),

    // Packets are worked out from the checks too, so a check only goes when its order is withdrawn.
    db_rules.on_update("check_is_final", "binder_check", "false"),
    db_rules.on_delete(
      "check_is_kept",
      "binder_check",
      "not exists (select from standing_order where standing_order.id = old.order_id)",
    ),
    db_rules.on_update("checked_page_is_final", "checked_page", "false"),
    // These run once for a check or a statement. As `db_rules` they'd run for each page, and an
    // order with a hundred large checks couldn't be withdrawn in the time that a request has.
    db.step(
      "check_adds_up",
      """
        create function refuse_partial_check() returns trigger language plpgsql as $$ begin
          if new.page_count <> (select count(*) from checked_page where check_id = new.id)
          then raise check_violation using constraint = 'check_adds_up';
          end if;
          return null;
        end $$;
        create constraint trigger check_adds_up after insert on binder_check initially deferred
          for each row execute function refuse_partial_check();
        create function refuse_extra_page() returns trigger language plpgsql as $$ begin
          if exists (
            select from (select distinct check_id from added) parent
            where (select count(*) from checked_page where checked_page.check_id = parent.check_id)
              > (select page_count from binder_check where binder_check.id = parent.check_id))
          then raise check_violation using constraint = 'check_adds_up';
          end if;
          return null;
        end $$;
        create trigger check_adds_up after insert on checked_page
          referencing new table as added execute function refuse_extra_page()
        """,
    ),
    db.step(
      "checked_page_is_kept",
      """
        create function refuse_dropped_page() returns trigger language plpgsql as $$ begin
          if tg_op = 'TRUNCATE' then raise check_violation using constraint = 'checked_page_is_kept';
          elsif exists (select from binder_check where id in (select distinct check_id from dropped))
          then raise check_violation using constraint = 'checked_page_is_kept';
          end if;
          return null;
        end $$;
        create trigger checked_page_is_kept after delete on checked_page
          referencing old table as dropped execute function refuse_dropped_page();
        create trigger checked_pages_are_kept before truncate on checked_page
          execute function refuse_dropped_page()
        """,
    ),
    // A check at a later place would hide the steps of packets that haven't been shipped yet.
    db_rules.on_insert(
      "check_follows_a_packet",
      "binder_check",
      """
        new.after_packet = 0 or exists (select from shipment
          where shipment.order_id = new.order_id and shipment.number = new.after_packet)
        """,
    ),

    // A shipment's `cents` includes its fee, so billing has only that column to read.
    db.step(
      "add_shipment_handling",
      """
        alter table shipment add handling_cents bigint not null default 0
          constraint handling_fee_is_flat check (handling_cents in (0, 500))
        """,
    ),
    db_rules.on_update("handling_is_final", "shipment", "new.handling_cents = old.handling_cents"),
    // This is one rule for the pages, the charge and the fee. Separate rules would cost more, since
    // each one runs for every step.
    db_rules.on_insert(
      "shipment_adds_up_with_fee",
      "shipment",
      """
        (select count(*) > 0 and count(step.put_in) = new.page_count
            and sum(step.cents) + new.handling_cents = new.cents
            and (new.handling_cents = 0 or bool_or(step.is_resent))
          from shipped_step step
          where step.order_id = new.order_id and step.shipment_number = new.number)
        """,
    ),
    db_rules.drop("shipment_adds_up_in_full"),

    // This finds a page's last step without reading its earlier ones. histories.stet explains the
    // `+ 0`, here and in the next index.
    db.step(
      "index_steps_by_place",
      """
        create index concurrently if not exists shipped_step_by_place
          on shipped_step ((order_id + 0), page, shipment_number)
        """,
    ),
    db.step("drop_steps_by_page", "drop index concurrently if exists shipped_step_by_page"),

    // A withdrawal deletes each check's pages in turn. With a plain index on the order, Postgres
    // may read all of the order's pages for each check. The `+ 0` leaves it only the key for that.
    db.step(
      "index_findings_by_page",
      """
        create index concurrently if not exists checked_page_by_page
          on checked_page ((order_id + 0), page, after_packet, check_id)
        """,
    ),
    db.step("drop_findings_by_place", "drop index concurrently if exists checked_page_by_place"),
  ]
}
