// A standing order is one firm's binder for one volume. The firm or the office places it.
import error
import json { Json }
import sql { Row }
import server/db { Page, PageRequest, Tx }
import server/http { Created }
import server/owned
import server/verbs { Verbs }
import ./access { Buyer, User }
import ./accounts
import ./lists
import ./locks
import ./volumes

pub fn add_routes(edit router: http.Router<Text>) {
  router.change("POST /orders", place_order)
  router.query("GET /orders", list_orders)
  router.change("PATCH /orders/:id", pause_or_resume)
  router.change("DELETE /orders/:id", withdraw_order)
}

pub data Order is Json, Row {
  id: Int,
  subscriber_id: Int,
  volume_id: Int,
  start_release: Int,  // what the binder was up to date with at first, or 0 if it was empty
  is_active: Bool,
}

// `start_release` has no default, since a wrong guess would bill a firm for a volume that it has.
data NewOrder is Json { subscriber_id: Int, volume_id: Int, start_release: Int }

fn place_order(buyer: Buyer, edit tx: Tx, new: NewOrder) -> Created<Order> {
  accounts.insist_on_subscriber(edit tx, buyer.user, new.subscriber_id)
  volume = volumes.find(edit tx, new.volume_id)
  if not (0 <= new.start_release <= volume.latest_release) {
    fail error.with_field(
      error.bad_request("must be 0 to {volume.latest_release}"),
      "start_release",
    )
  }

  order = tx.execute_one<Order>("""
    insert into {buyer.orders()} (subscriber_id, volume_id, start_release)
    values ({new.subscriber_id}, {new.volume_id}, {new.start_release})
    on conflict (subscriber_id, volume_id) do nothing returning *
    """)
    else fail error.conflict("the firm has an order for that volume", code: "already_ordered")

  Created(order)
}

pub data Filter is http.Query { subscriber_id: Int? = none, volume_id: Int? = none }

pub fn page_of(edit tx: Tx, user: User, filter: Filter, wanted: PageRequest) -> Page<Order> {
  var rows = user.orders()
  if filter.subscriber_id is some(id) { rows = rows.where("subscriber_id = {id}") }
  if filter.volume_id is some(id) { rows = rows.where("volume_id = {id}") }
  tx.page<Order>(rows, "subscriber_id, volume_id", wanted)
}

fn list_orders(
  user: User,
  edit tx: Tx,
  filter: Filter,
  request: http.Request,
  paging: owned.Wanted<100>,
) -> Page<Order> {
  page_of(edit tx, user, filter, lists.page(request, filter, paging))
}

data Activity is Json { is_active: Bool }

// A paused order keeps its history, so the firm later catches up from where it stopped. The
// update locks the order by itself.
fn pause_or_resume(buyer: Buyer, edit tx: Tx, id: Int, wanted: Activity) -> Order {
  error.found(
    tx.execute_one<Order>(
      "update {buyer.orders()} set is_active = {wanted.is_active} where id = {id} returning *"
    )
  )
}

// For an order that was placed by mistake, and its checks go with it. Once it has a shipment, its
// history has to stay.
fn withdraw_order(buyer: Buyer, edit tx: Tx, id: Int) {
  _ = error.found(locks.on_order(edit tx, buyer.user, id))
  if tx.one<Int>("select id from {buyer.user.shipments()} where order_id = {id} limit 1")
      is not none {
    fail error.conflict("the order has shipments, so pause it instead", code: "already_shipped")
  }

  tx.must_change("delete from {buyer.orders()} where id = {id}")
}
