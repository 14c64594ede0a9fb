// A firm compares its binder with the checklist, and reports the pages that differ in a check.
import error
import json { Json }
import server/db { Tx }
import server/http
import server/verbs { Verbs }
import ./access { User }
import ./catch_up { History, Sent }
import ./orders { Order }
import ./packets
import ./pages { Label }
import ./volumes

pub fn add_routes(edit router: http.Router<Text>) {
  router.query("GET /orders/:id/binder", show_checklist)
}

// The release that a packet was current through. Packet 0 is the order's start. Fails with 400 if
// there's no such packet.
fn through_release(edit tx: Tx, user: User, order: Order, packet: Int) -> Int {
  if packet == 0 { return order.start_release }
  tx.one<Int>("""
    select through_release from {user.shipments()}
    where order_id = {order.id} and number = {packet}
    """)
    else fail error.with_field(
      error.bad_request("must be 0 to {packets.last_number(edit tx, user, order)}"),
      "after_packet",
    )
}

// ## The checklist

data Place { after_packet: Int? = none }
Place is http.Query { null_is_none = false }

data FiledPage is Json { page: Label, release: Int }
data Checklist is Json { after_packet: Int, pages: List<FiledPage> }

// Has just what decides each page's edition after this packet, so it's no use for charges.
fn history_until(edit tx: Tx, user: User, order: Order, packet: Int) -> History {
  labels = volumes.all_labels(edit tx, order.volume_id)
  changes = volumes.last_changes(edit tx, order.volume_id, labels, through: order.start_release)
  sent = tx.all<Sent>("""
    select distinct on (page) page, put_in, false as is_lost from {user.shipped_steps()}
    where order_id = {order.id} and shipment_number <= {packet} and shipment_number not in (
      select number from {user.shipments()} parcel
      where parcel.order_id = {order.id} and parcel.lost_at is not null)
    order by page, shipment_number desc
    """)

  History { changes, start_release: order.start_release, sent }
}

fn show_checklist(user: User, edit tx: Tx, id: Int, place: Place) -> Checklist {
  order = error.found(tx.find<Order>(user.orders(), id))
  after_packet = place.after_packet else packets.last_number(edit tx, user, order)
  _ = through_release(edit tx, user, order, after_packet)

  binder = history_until(edit tx, user, order, after_packet).binder()
  var listed = binder.map((page, release) => FiledPage { page, release })
  listed.sort_by(entry => pages.filing_key(entry.page))
  Checklist { after_packet, pages: listed }
}
