// What every subscriber is owed, with a line for each standing order.
import json { Json }
import server/db { Page, Tx }
import server/http
import server/owned
import server/verbs { Verbs }
import ./access { User }
import ./lists
import ./orders { Filter, Order }
import ./packets

pub fn add_routes(edit router: http.Router<Text>) { router.query("GET /owed", list_owed) }

data Owed is Json {
  order: Order,
  new_pages: Int,
  resent_pages: Int,  // shipped before, and so free
  removals: Int,
  handling_cents: Int,
  cents: Int,  // what can be billed once the packet is shipped, including the handling
}

fn owed_on(edit tx: Tx, user: User, order: Order) -> Owed {
  packet = packets.next_for(edit tx, user, order)
  resent_pages = packet.steps.count(step => step.is_resent)
  Owed {
    order,
    new_pages: packet.page_count - resent_pages,
    resent_pages,
    removals: packet.steps.size - packet.page_count,
    handling_cents: packet.handling_cents,
    cents: packet.cents,
  }
}

// The pages are short, since each line works out a whole packet.
fn list_owed(
  user: User,
  edit tx: Tx,
  filter: Filter,
  request: http.Request,
  paging: owned.Wanted<25>,
) -> Page<Owed> {
  listed = orders.page_of(edit tx, user, filter, lists.page(request, filter, paging))
  Page { items: listed.items.map(order => owed_on(edit tx, user, order)), next: listed.next }
}
