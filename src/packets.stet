// The packet that would bring an order's binder up to date now. It's worked out afresh each time.
import codec
import error
import json { Json }
import sha256
import server/db { Tx }
import server/http
import server/row
import server/verbs { Verbs }
import ./access { User }
import ./catch_up { History, Sent, Step }
import ./orders { Order }
import ./pages { Change }
import ./volumes

pub fn add_routes(edit router: http.Router<Text>) {
  router.query("GET /orders/:id/packet", show_packet)
}

pub data Packet is Json {
  order_id: Int,
  number: Int,  // counts the order's packets from 1
  code: Text,   // The warehouse quotes this to say which packet it packed.
  through_release: Int,
  page_count: Int,
  cents: Int,
  steps: List<Step>,
}

fn history_of(edit tx: Tx, user: User, order: Order) -> History {
  changes = tx.all<Change>("select * from {volumes.priced_changes(order.volume_id)} change")
  sent = tx.all<Sent>("""
    select step.page, step.put_in, parcel.lost_at is not null as is_lost
    from {user.shipped_steps()} step join {user.shipments()} parcel
      on parcel.order_id = step.order_id and parcel.number = step.shipment_number
    where step.order_id = {order.id} order by step.shipment_number
    """)

  History { changes, start_release: order.start_release, sent }
}

// Any change to the packet, as by a release while it's being packed, gives it another code.
fn code_for(order_id: Int, number: Int, steps: [Step]) -> Text {
  codec.hex(sha256.sha256("{order_id} {number} {json.encode(steps)}")[..8])
}

pub fn next_for(edit tx: Tx, user: User, order: Order) -> Packet {
  steps = history_of(edit tx, user, order).steps()
  number = row.required(
    tx.one<Int>(
      "select coalesce(max(number), 0) + 1 from {user.shipments()} where order_id = {order.id}"
    )
  )

  Packet {
    order_id: order.id,
    number,
    code: code_for(order.id, number, steps),
    through_release: volumes.find(edit tx, order.volume_id).latest_release,
    page_count: steps.count(step => step.put_in is not none),
    cents: steps.sum(step => step.cents),
    steps,
  }
}

fn show_packet(user: User, edit tx: Tx, id: Int) -> Packet {
  next_for(edit tx, user, error.found(tx.find<Order>(user.orders(), id)))
}
