// A firm compares its binder with the checklist, and reports the pages that differ in a check.
import error
import format
import json { Json }
import sql { Row }
import server/db { Page, Tx }
import server/http { Created }
import server/owned
import server/row
import server/row_ids
import server/verbs { Verbs }
import ./access { Buyer, User }
import ./catch_up { History, Sent }
import ./lists { Unfiltered }
import ./locks
import ./orders { Order }
import ./packets
import ./pages { FiledPage, Label }
import ./volumes

pub fn add_routes(edit router: http.Router<Text>) {
  router.query("GET /orders/:id/binder", show_checklist)
  router.query("GET /orders/:id/checks", list_checks)
  router.query("GET /checks/:id", show_check)
  router.with(http.Options { max_body: 2_000_000 }, group => {
    group.change("POST /orders/:id/checks", record_check)
  })
}

// The release that a packet was current through, or none if it hasn't been shipped. Packet 0 is the
// order's start.
fn release_of_packet(edit tx: Tx, user: User, order: Order, packet: Int) -> Int? {
  if packet == 0 { return order.start_release }
  tx.one<Int>("""
    select through_release from {user.shipments()}
    where order_id = {order.id} and number = {packet}
    """)
}

// The 400 for an `after_packet` that hasn't been shipped.
fn no_such_packet(edit tx: Tx, user: User, order: Order) -> error.Error {
  error.with_field(
    error.bad_request("must be 0 to {packets.last_number(edit tx, user, order)}"),
    "after_packet",
  )
}

// ## The checklist

data Place { after_packet: Int? = none }
Place is http.Query { null_is_none = false }

data Checklist is Json { after_packet: Int, pages: List<FiledPage> }

// Has just what decides each page's edition after this packet, so it's no use for charges.
fn history_until(edit tx: Tx, user: User, order: Order, packet: Int) -> History {
  labels = volumes.all_labels(edit tx, order.volume_id)
  changes = volumes.last_changes(edit tx, order.volume_id, labels, through: order.start_release)
  sent = tx.all<Sent>("""
    select distinct on (page) shipment_number as packet, page, put_in, false as is_lost
    from {user.shipped_steps()}
    where order_id = {order.id} and shipment_number <= {packet} and shipment_number not in (
      select number from {user.shipments()} parcel
      where parcel.order_id = {order.id} and parcel.lost_at is not null)
    order by page, shipment_number desc
    """)

  findings = packets.last_findings(edit tx, user, order, through: packet)
  History { changes, start_release: order.start_release, sent, findings }
}

fn show_checklist(
  user: User,
  edit tx: Tx,
  id: Int,
  request: http.Request,
  place: Place,
) -> Checklist {
  lists.insist_on(request, place)
  order = error.found(tx.find<Order>(user.orders(), id))
  after_packet = place.after_packet else packets.last_number(edit tx, user, order)
  if release_of_packet(edit tx, user, order, after_packet) is none {
    fail no_such_packet(edit tx, user, order)
  }

  binder = history_until(edit tx, user, order, after_packet).binder()
  Checklist { after_packet, pages: pages.in_filing_order(binder, release => release) }
}

// ## Checks

// `release` has to be sent even if it's null, since a page that's missing may be charged for.
data NewEntry is Json { page: Label, release: Int?? }
type NewEntries = List<NewEntry> where 1 <= it.size <= 10_000
data NewCheck is Json { after_packet: Int, pages: NewEntries }

// `release` is the edition that was found, or none if the page is missing.
data Entry is Row { page: Label, release: Int? }
Entry is Json { writes_null = true }

data Check is Json, Row {
  id: Int,
  order_id: Int,
  after_packet: Int,  // the highest-numbered packet that the firm had filed any of
  page_count: Int,
  checked_at: Moment,
}

// A page of a check that an earlier check names after a higher packet, and the highest of those.
data Overruled is Json, Row { page: Label, after_packet: Int }

// The labels are the caller's own, so a repeat of the request may always show them.
Overruled is row_ids.Searchable { skip page }

data Receipt is Json { summary: format.Flat<Check>, overruled: List<Overruled> }

data EntryRow is Row { check_id: Int, order_id: Int, after_packet: Int, entry: Entry }

// Fails with 400 if an entry has no `release`, or repeats a page.
fn read_entries(sent: [NewEntry]) -> List<Entry> {
  var entries = List<Entry>(), listed = Set<Label>()
  for at, entry in sent {
    release = error.check_field("pages[{at}].release", entry.release, "must be a release, or null")
    if listed.has(entry.page) {
      fail error.with_field(
        error.bad_request("is listed twice", code: "page_listed_twice"),
        "pages[{at}].page",
      )
    }

    listed.add(entry.page)
    entries.push(Entry { page: entry.page, release })
  }

  entries
}

// Returns the position of the first entry whose edition hadn't been printed by the release
// `through`. Any edition will do for a page that's missing, since `least` ignores a null.
fn first_unprinted(edit tx: Tx, volume_id: Int, entries: [Entry], through: Int) -> Int? {
  labels = entries.map(entry => copy entry.page)
  releases = entries.map(entry => entry.release)
  tx.one<Int>("""
    select wanted.place - 1
    from unnest({labels}::text[], {releases}::bigint[]) with ordinality wanted (page, release, place)
    left join lateral (
      select found.release from {access.page_changes()} found
      where found.volume_id = {volume_id} and found.page = wanted.page and found.action <> 'remove'
        and found.release between coalesce(wanted.release, 1) and least(wanted.release, {through})
      order by found.release limit 1) printed on true
    where printed.release is null order by wanted.place limit 1
    """)
}

// Returns them in filing order. `lateral` and `+ 0` make Postgres look each page up by the index
// checked_page_by_page.
fn overruled_among(edit tx: Tx, user: User, saved: Check, entries: [Entry]) -> List<Overruled> {
  labels = entries.map(entry => copy entry.page)
  var overruled = tx.all<Overruled>("""
    select wanted.page, higher.after_packet from unnest({labels}::text[]) wanted (page)
    cross join lateral (
      select found.after_packet from {user.checked_pages()} found
      where found.order_id + 0 = {saved.order_id} and found.page = wanted.page
        and found.after_packet > {saved.after_packet}
      order by found.after_packet desc limit 1) higher
    """)

  overruled.sort_by(entry => pages.filing_key(entry.page))
  overruled
}

// Nothing is sent from here. The order's next packet puts right whatever was found, except at the
// pages that the reply lists as overruled.
fn record_check(buyer: Buyer, edit tx: Tx, id: Int, new: NewCheck) -> Created<Receipt> {
  order = error.found(locks.on_order(edit tx, buyer.user, id))
  through = release_of_packet(edit tx, buyer.user, order, new.after_packet)
    else fail no_such_packet(edit tx, buyer.user, order)

  entries = read_entries(new.pages)
  if first_unprinted(edit tx, order.volume_id, entries, through) is some(at) {
    fail error.with_field(
      error.conflict("hadn't been printed by release {through}", code: "no_such_edition"),
      "pages[{at}]",
    )
  }

  saved = row.required(tx.execute_one<Check>("""
    insert into {buyer.checks()} (order_id, after_packet, page_count)
    values ({order.id}, {new.after_packet}, {entries.size}) returning *
    """))

  rows = entries.map(entry => EntryRow {
    check_id: saved.id,
    order_id: order.id,
    after_packet: new.after_packet,
    entry,
  })

  overruled = overruled_among(edit tx, buyer.user, saved, entries)
  _ = tx.insert_all(buyer.checked_pages(), rows)
  Created(Receipt { summary: format.Flat(saved), overruled })
}

fn list_checks(
  user: User,
  edit tx: Tx,
  id: Int,
  request: http.Request,
  paging: owned.Wanted<100>,
) -> Page<Check> {
  _ = error.found(tx.find<Order>(user.orders(), id))
  tx.page<Check>(
    user.checks().where("order_id = {id}"),
    "id",
    lists.page(request, Unfiltered {}, paging),
  )
}

data Contents is Json { summary: format.Flat<Check>, pages: List<Entry> }

fn show_check(user: User, edit tx: Tx, id: Int) -> Contents {
  summary = error.found(tx.find<Check>(user.checks(), id))
  var entries = tx.all<Entry>("select * from {user.checked_pages()} where check_id = {id}")
  entries.sort_by(entry => pages.filing_key(entry.page))
  Contents { summary: format.Flat(summary), pages: entries }
}
