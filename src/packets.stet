// The packet that would bring an order's binder up to date now. It's worked out afresh each time.
import codec
import error
import json { Json }
import sha256
import server/db { Tx }
import server/http
import server/row
import server/verbs { Verbs }
import ./access { User }
import ./catch_up { Finding, History, Sent, Step }
import ./orders { Order }
import ./pages { Label }
import ./volumes

pub fn add_routes(edit router: http.Router<Text>) {
  router.query("GET /orders/:id/packet", show_packet)
}

pub data Packet is Json {
  order_id: Int,
  number: Int,  // counts the order's packets from 1
  code: Text,   // The warehouse quotes this to say which packet it packed.
  through_release: Int,
  page_count: Int,
  handling_cents: Int,
  cents: Int,  // for the pages and the handling
  steps: List<Step>,
}

// The finding that counts at each page, among the checks that follow packets up to `through`. With
// `+ 0` and the pages in reverse, Postgres can read them from the index checked_page_by_page.
pub fn last_findings(edit tx: Tx, user: User, order: Order, through: Int) -> List<Finding> {
  tx.all<Finding>("""
    select distinct on (page) after_packet, page, release from {user.checked_pages()}
    where order_id + 0 = {order.id} and after_packet <= {through}
    order by page desc, after_packet desc, check_id desc
    """)
}

// The order's last packet left its binder current, and it began so. A page can only have gone out
// of date since then if a later release changed it, it was in a parcel that's lost, or a check
// names it. in_doubt.stet proves that, so a change to these queries needs the same change there.
fn pages_in_doubt(
  edit tx: Tx,
  user: User,
  order: Order,
  lost: [Int],
  checked: [Label],
) -> List<Label> {
  shipped_through = tx.one<Int>("""
    select through_release from {user.shipments()} where order_id = {order.id}
    order by number desc limit 1
    """)
    else order.start_release

  // `release > 0` lets Postgres use the index page_change_since. Without `distinct`, the union
  // would sort every change. `lateral` with `offset 0` makes it read just the lost parcels' steps.
  tx.all<Label>("""
    select distinct page from {access.page_changes()}
    where volume_id = {order.volume_id} and release > {shipped_through} and release > 0
    union
    select distinct step.page from unnest({lost}::bigint[]) parcel (number)
    cross join lateral (
      select * from {user.shipped_steps()} found
      where found.order_id = {order.id} and found.shipment_number = parcel.number offset 0) step
    union
    select unnest({checked}::text[])
    """)
}

// The last step at each of these pages that arrived, and then the last in a `lost` parcel to
// enclose the page since. There's a second lookup only if the first one finds a lost step.
//
// `lateral` and `+ 0` make Postgres look each page up by the index shipped_step_by_place.
fn last_steps(edit tx: Tx, user: User, order: Order, labels: [Label], lost: [Int]) -> List<Sent> {
  tx.all<Sent>("""
    select step.packet, wanted.page, step.put_in, step.packet = any({lost}) as is_lost
    from unnest({labels}::text[]) wanted (page)
    cross join lateral (
      select found.shipment_number as packet, found.put_in from {user.shipped_steps()} found
      where found.order_id + 0 = {order.id} and found.page = wanted.page
        and (found.shipment_number <> all({lost}) or found.put_in is not null)
      order by found.shipment_number desc limit 1) latest
    cross join lateral (
      select latest.packet, latest.put_in
      union all (
        select found.shipment_number, found.put_in from {user.shipped_steps()} found
        where found.order_id + 0 = {order.id} and found.page = wanted.page
          and found.shipment_number <> all({lost}) and latest.packet = any({lost})
        order by found.shipment_number desc limit 1)) step
    order by step.packet
    """)
}

// Each page's step depends on that page's history alone, so the settled pages are left out. Of its
// changes, only two count: the last before the order began, and the last since. So do two of its
// shipments: the last that arrived, and the last lost one to enclose it since. Of its findings,
// only one does.
fn history_of(edit tx: Tx, user: User, order: Order) -> History {
  lost = tx.all<Int>(
    "select number from {user.shipments()} where order_id = {order.id} and lost_at is not null"
  )

  findings = last_findings(edit tx, user, order, through: Int.max_value())
  in_doubt = pages_in_doubt(edit tx, user, order, lost, findings.map(finding => copy finding.page))
  at_start = volumes.last_changes(edit tx, order.volume_id, in_doubt, through: order.start_release)
  newest = volumes.last_changes(edit tx, order.volume_id, in_doubt, through: Int.max_value())
  changes = at_start + newest.filter(change => change.release > order.start_release)
  sent = last_steps(edit tx, user, order, in_doubt, lost)
  History { changes, start_release: order.start_release, sent, findings }
}

// The newest edition that checks have found at each page, and the highest packet that it was found
// after. Only the last check after each packet counts, since it may be correcting the others.
fn sightings(edit tx: Tx, user: User, order: Order, gone: [Sent]) -> List<Finding> {
  // They make no difference to the fee unless a page that's gone was in a lost parcel.
  if not gone.any(step => step.is_lost) { return [] }

  // This is one pass, because with a lookup for each page Postgres may scan the table each time.
  tx.all<Finding>("""
    select distinct on (page) after_packet, page, release from (
      select distinct on (page, after_packet) after_packet, page, release
      from {user.checked_pages()} where order_id + 0 = {order.id}
      order by page desc, after_packet desc, check_id desc) uncorrected
    where release is not null order by page desc, release desc, after_packet desc
    """)
}

// Any change to the packet, as by a release while it's being packed, gives it another code. A fee
// of 0 is left out, so that a code from a build without fees is still good.
fn code_for(order_id: Int, number: Int, steps: [Step], handling_cents: Int) -> Text {
  fee = if handling_cents == 0 { "" } else { " {handling_cents}" }
  codec.hex(sha256.sha256("{order_id} {number} {json.encode(steps)}{fee}")[..8])
}

// The number of the last packet that was shipped, or 0 if there's none.
pub fn last_number(edit tx: Tx, user: User, order: Order) -> Int {
  row.required(
    tx.one<Int>(
      "select coalesce(max(number), 0) from {user.shipments()} where order_id = {order.id}"
    )
  )
}

pub fn next_for(edit tx: Tx, user: User, order: Order) -> Packet {
  // The packet has just the steps for the history that was read, and its totals are theirs, plus
  // any fee.
  claim if succeeds {
    any history_of(_, _, asked) returned history {
      asked == order and result.steps == history.steps()
    }
  }

  claim if succeeds {
    result.order_id == order.id
      and result.page_count == result.steps.count(step => step.put_in is not none)
      and result.cents == result.steps.sum(step => step.cents) + result.handling_cents
  }

  claim if succeeds {
    last history_of(_, _, _) returned history
      and last sightings(_, _, asked, gone) returned seen
      and asked == order
      and gone == history.reported_gone(result.steps)
      and result.handling_cents == catch_up.handling_cents(gone, seen)
  }

  history = history_of(edit tx, user, order)
  steps = history.steps()
  gone = history.reported_gone(steps)
  handling_cents = catch_up.handling_cents(gone, sightings(edit tx, user, order, gone))
  number = last_number(edit tx, user, order) + 1

  Packet {
    order_id: order.id,
    number,
    code: code_for(order.id, number, steps, handling_cents),
    through_release: volumes.find(edit tx, order.volume_id).latest_release,
    page_count: steps.count(step => step.put_in is not none),
    handling_cents,
    cents: steps.sum(step => step.cents) + handling_cents,
    steps,
  }
}

fn show_packet(user: User, edit tx: Tx, id: Int) -> Packet {
  next_for(edit tx, user, error.found(tx.find<Order>(user.orders(), id)))
}
