// The SQL that reads an order's history: its parcels, its checks, and the changes that bear on
// them. catch_up.stet works out packets and checklists from what's read here.
//
// A history can be millions of rows, and Postgres takes an order or a volume that it hasn't sampled
// to have just one. Any index that starts with that column then looks as good as any other, and the
// wrong one reads the whole history for each page. So the statements leave it no choice:
// - `order_id + 0` picks an index by page. See `steps_by_page` and `findings_by_page`.
// - `release > 0` is true of every change, and picks the partial index page_change_since.
// - `lateral` looks up each page or parcel in turn, so long as its subquery has a `limit` or an
//   `offset 0`. Otherwise Postgres may turn it back into a join.
// The tests that use reads.tests count the rows, to show that these still work.
import json { Json }
import sql { Row }
import server/db { Tx }
import server/row
import server/row_ids
import ./access { CheckedPages, ShippedSteps, User }
import ./catch_up { Finding, History, Sent }
import ./orders { Order }
import ./pages { Change, Label }
import ./volumes

// ## Reading by page
// Each of these two tables has a key that finds one parcel's or one check's rows, and an index that
// finds one page's. The index is on `order_id + 0`, so only a statement that spells it that way can
// use it, and the key is then no use to it. To read by page, start from these functions. To
// read by parcel or by check, as a withdrawal's cascade does too, write a plain `order_id`.

// By the index shipped_step_by_place, which goes on with the page and the packet.
fn steps_by_page(user: User, order: Order) -> sql.Rows<ShippedSteps> {
  user.shipped_steps().where("order_id + 0 = {order.id}")
}

// By the index checked_page_by_page, which goes on with the page, the packet and the check. To have
// each page's last finding first without a sort, ask for all three in reverse.
fn findings_by_page(user: User, order: Order) -> sql.Rows<CheckedPages> {
  user.checked_pages().where("order_id + 0 = {order.id}")
}

// ## Packets that have been shipped

// The number of the last packet that was shipped, or 0 if there's none.
pub fn last_packet(edit tx: Tx, user: User, order: Order) -> Int {
  row.required(
    tx.one<Int>(
      "select coalesce(max(number), 0) from {user.shipments()} where order_id = {order.id}"
    )
  )
}

// The release that a packet was current through, or none if it hasn't been shipped. Packet 0 is the
// order's start.
pub fn release_of_packet(edit tx: Tx, user: User, order: Order, packet: Int) -> Int? {
  if packet == 0 { return order.start_release }
  tx.one<Int>("""
    select through_release from {user.shipments()}
    where order_id = {order.id} and number = {packet}
    """)
}

// ## For the next packet
// ledger.stet proves that this much gives the same packet as the whole history would, so a change
// to these queries needs the same change in ledger/in_doubt.stet.

// Each page's step depends on that page's history alone, so the settled pages are left out. Of its
// changes, only two count: the last before the order began, and the last since. So do two of its
// shipments: the last that arrived, and the last lost one to enclose it since. Of its findings,
// only one does.
pub fn for_next_packet(edit tx: Tx, user: User, order: Order) -> History {
  lost = tx.all<Int>(
    "select number from {user.shipments()} where order_id = {order.id} and lost_at is not null"
  )

  findings = last_findings(edit tx, user, order, through_packet: Int.max_value())
  labels = pages_in_doubt(edit tx, user, order, lost, findings.map(finding => copy finding.page))
  at_start = changes_at_start(edit tx, order, labels)
  newest = volumes.last_changes(edit tx, order.volume_id, labels, through_release: Int.max_value())
  changes = at_start + newest.filter(change => change.release > order.start_release)
  sent = last_steps(edit tx, user, order, labels, lost)
  History { changes, start_release: order.start_release, sent, findings }
}

// The finding that counts at each page, among the checks that follow packets up to this one.
fn last_findings(edit tx: Tx, user: User, order: Order, through_packet: Int) -> List<Finding> {
  tx.all<Finding>("""
    select distinct on (page) after_packet, page, release from {findings_by_page(user, order)}
    where after_packet <= {through_packet}
    order by page desc, after_packet desc, check_id desc
    """)
}

// The order's last packet left its binder current, and it began so. A page can only have gone out
// of date since then if a later release changed it, it was in a parcel that's lost, or a check
// names it.
fn pages_in_doubt(
  edit tx: Tx,
  user: User,
  order: Order,
  lost: [Int],
  checked: [Label],
) -> List<Label> {
  shipped_through = tx.one<Int>("""
    select through_release from {user.shipments()} where order_id = {order.id}
    order by number desc limit 1
    """)
    else order.start_release

  // Without `distinct`, the union would sort every change. The lost steps are read by parcel.
  tx.all<Label>("""
    select distinct page from {access.page_changes()}
    where volume_id = {order.volume_id} and release > {shipped_through} and release > 0
    union
    select distinct step.page from unnest({lost}::bigint[]) parcel (number)
    cross join lateral (
      select * from {user.shipped_steps()} found
      where found.order_id = {order.id} and found.shipment_number = parcel.number offset 0) step
    union
    select unnest({checked}::text[])
    """)
}

// The last change to each of these pages before the order began.
fn changes_at_start(edit tx: Tx, order: Order, labels: [Label]) -> List<Change> {
  volumes.last_changes(edit tx, order.volume_id, labels, through_release: order.start_release)
}

// The last step at each of these pages that arrived, and then the last in a `lost` parcel to
// enclose the page since. There's a second lookup only if the first one finds a lost step.
fn last_steps(edit tx: Tx, user: User, order: Order, labels: [Label], lost: [Int]) -> List<Sent> {
  tx.all<Sent>("""
    select step.packet, wanted.page, step.put_in, step.packet = any({lost}) as is_lost
    from unnest({labels}::text[]) wanted (page)
    cross join lateral (
      select found.shipment_number as packet, found.put_in from {steps_by_page(user, order)} found
      where found.page = wanted.page
        and (found.shipment_number <> all({lost}) or found.put_in is not null)
      order by found.shipment_number desc limit 1) latest
    cross join lateral (
      select latest.packet, latest.put_in
      union all (
        select found.shipment_number, found.put_in from {steps_by_page(user, order)} found
        where found.page = wanted.page
          and found.shipment_number <> all({lost}) and latest.packet = any({lost})
        order by found.shipment_number desc limit 1)) step
    order by step.packet
    """)
}

// One finding for each page that a check has found in the binder: its newest edition to be found,
// after the highest packet that it was found after. Only the last check after each packet counts,
// since it may be correcting the others. The fee asks only whether a current edition has been seen
// since it was shipped, so it has no use for the rest.
pub fn sightings(edit tx: Tx, user: User, order: Order, gone: [Sent]) -> List<Finding> {
  // They make no difference to the fee unless a page that's gone was in a lost parcel.
  if not gone.any(step => step.is_lost) { return [] }

  // This is one pass, because with a lookup for each page Postgres may scan the table each time.
  tx.all<Finding>("""
    select distinct on (page) after_packet, page, release from (
      select distinct on (page, after_packet) after_packet, page, release
      from {findings_by_page(user, order)}
      order by page desc, after_packet desc, check_id desc) uncorrected
    where release is not null order by page desc, release desc, after_packet desc
    """)
}

// ## For a checklist or a check

// Has just what decides each page's edition after this packet, so it's no use for charges. It reads
// every parcel up to that one whole, and so by parcel.
pub fn for_checklist(edit tx: Tx, user: User, order: Order, after_packet: Int) -> History {
  changes = changes_at_start(edit tx, order, volumes.all_labels(edit tx, order.volume_id))
  sent = tx.all<Sent>("""
    select distinct on (page) shipment_number as packet, page, put_in, false as is_lost
    from {user.shipped_steps()}
    where order_id = {order.id} and shipment_number <= {after_packet} and shipment_number not in (
      select number from {user.shipments()} parcel
      where parcel.order_id = {order.id} and parcel.lost_at is not null)
    order by page, shipment_number desc
    """)

  findings = last_findings(edit tx, user, order, through_packet: after_packet)
  History { changes, start_release: order.start_release, sent, findings }
}

// A page of a check that an earlier check names after a higher packet, and the highest of those.
pub data Overruled { page: Label, after_packet: Int }
pub Overruled is Json
pub Overruled is Row

// The labels are the caller's own, so a repeat of the request may always show them.
Overruled is row_ids.Searchable { skip page }

// Those of these pages that a check names after a higher packet than this one, in filing order.
pub fn overruled_among(
  edit tx: Tx,
  user: User,
  order: Order,
  after_packet: Int,
  labels: [Label],
) -> List<Overruled> {
  var overruled = tx.all<Overruled>("""
    select wanted.page, higher.after_packet from unnest({labels}::text[]) wanted (page)
    cross join lateral (
      select found.after_packet from {findings_by_page(user, order)} found
      where found.page = wanted.page and found.after_packet > {after_packet}
      order by found.after_packet desc limit 1) higher
    """)

  overruled.sort_by(entry => pages.filing_key(entry.page))
  overruled
}
