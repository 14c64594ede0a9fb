// The packet that would bring an order's binder up to date now. It's worked out afresh each time.
import error
import json { Json }
import server/db { Tx }
import server/http
import server/verbs { Verbs }
import ./access { User }
import ./catch_up { History, Step }
import ./orders { Order }
import ./pages { Change }
import ./volumes

pub fn add_routes(edit router: http.Router<Text>) {
  router.query("GET /orders/:id/packet", show_packet)
}

pub data Packet is Json {
  order_id: Int,
  through_release: Int,
  page_count: Int,
  cents: Int,
  steps: List<Step>,
}

pub fn next_for(edit tx: Tx, order: Order) -> Packet {
  history = History {
    changes: tx.all<Change>("select * from {volumes.priced_changes(order.volume_id)} change"),
    start_release: order.start_release,
    sent: [],
  }

  steps = history.steps()
  Packet {
    order_id: order.id,
    through_release: volumes.find(edit tx, order.volume_id).latest_release,
    page_count: steps.count(step => step.put_in is not none),
    cents: steps.sum(step => step.cents),
    steps,
  }
}

fn show_packet(user: User, edit tx: Tx, id: Int) -> Packet {
  next_for(edit tx, error.found(tx.find<Order>(user.orders(), id)))
}
