// The packet that would bring an order's binder up to date now. It's worked out afresh each time.
import codec
import error
import json { Json }
import sha256
import server/db { Tx }
import server/http
import server/verbs { Verbs }
import ./access { User }
import ./catch_up { Step }
import ./histories
import ./orders { Order }
import ./volumes

pub fn add_routes(edit router: http.Router<Text>) {
  router.query("GET /orders/:id/packet", show_packet)
}

pub data Packet is Json {
  order_id: Int,
  number: Int,  // counts the order's packets from 1
  code: Text,   // The warehouse quotes this to say which packet it packed.
  through_release: Int,
  page_count: Int,
  handling_cents: Int,
  cents: Int,  // for the pages and the handling
  steps: List<Step>,
}

// Any change to the packet, as by a release while it's being packed, gives it another code. A fee
// of 0 is left out, so that a code from a build without fees is still good.
fn code_for(order_id: Int, number: Int, steps: [Step], handling_cents: Int) -> Text {
  fee = if handling_cents == 0 { "" } else { " {handling_cents}" }
  codec.hex(sha256.sha256("{order_id} {number} {json.encode(steps)}{fee}")[..8])
}

pub fn next_for(edit tx: Tx, user: User, order: Order) -> Packet {
  // The packet has just the steps for the history that was read, and its totals are theirs, plus
  // any fee.
  claim if succeeds {
    any histories.for_next_packet(_, _, asked) returned history {
      asked == order and result.steps == history.steps()
    }
  }

  claim if succeeds {
    result.order_id == order.id
      and result.page_count == result.steps.count(step => step.put_in is not none)
      and result.cents == result.steps.sum(step => step.cents) + result.handling_cents
  }

  claim if succeeds {
    last histories.for_next_packet(_, _, _) returned history
      and last histories.sightings(_, _, asked, gone) returned seen
      and asked == order
      and gone == history.reported_gone(result.steps)
      and result.handling_cents == catch_up.handling_cents(gone, seen)
  }

  history = histories.for_next_packet(edit tx, user, order)
  steps = history.steps()
  gone = history.reported_gone(steps)
  handling_cents = catch_up.handling_cents(gone, histories.sightings(edit tx, user, order, gone))
  number = histories.last_packet(edit tx, user, order) + 1

  Packet {
    order_id: order.id,
    number,
    code: code_for(order.id, number, steps, handling_cents),
    through_release: volumes.find(edit tx, order.volume_id).latest_release,
    page_count: steps.count(step => step.put_in is not none),
    handling_cents,
    cents: steps.sum(step => step.cents) + handling_cents,
    steps,
  }
}

fn show_packet(user: User, edit tx: Tx, id: Int) -> Packet {
  next_for(edit tx, user, error.found(tx.find<Order>(user.orders(), id)))
}
