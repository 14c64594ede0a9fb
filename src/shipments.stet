// The warehouse records each parcel that it ships, and each that is lost. A parcel holds one
// packet.
import error
import json { Json }
import sql { Row }
import server/db { Db, Page, Tx }
import server/http { Created }
import server/owned
import server/row_ids { Id }
import server/verbs { Verbs }
import ./access { Shipments, User, Warehouse }
import ./catch_up { Step }
import ./lists
import ./locks
import ./orders { Order }
import ./packets { Packet }
import ./pages

pub fn add_routes(edit router: http.Router<Text>) {
  router.change("POST /shipments", record_shipment)
  router.query("GET /shipments", list_shipments)
  router.query("GET /shipments/:id", show_shipment)
  router.change("POST /shipments/:id/loss", record_loss)
}

pub data Shipment is Row {
  id: Id<Shipments>,
  order_id: Int,
  number: Int,  // counts the order's packets from 1
  tracking: Text,
  through_release: Int,
  page_count: Int,
  handling_cents: Int,
  cents: Int,  // for the pages and the handling
  shipped_at: Moment,
  lost_at: Moment?,
  invoice_id: Int?,
}

pub Shipment is Json { writes_null = true }

type Tracking = Text where is_tracking(it), "must be 1 to 100 ASCII characters, with no spaces"

fn is_tracking(text: Str) -> Bool {
  1 <= text.size <= 100 and text.bytes.all(b => b is '!'..='~')
}

data NewShipment is Json {
  subscriber_id: Int,
  volume_id: Int,
  tracking: Tracking,
  packet_code: Text,  // of the packet that was packed
}

data StepRow is Row { order_id: Int, shipment_number: Int, step: Step }

// Returns the order, locked.
fn matching_order(edit tx: Tx, user: User, new: NewShipment) -> Order {
  found = tx.one<Int>("""
    select id from {user.orders()}
    where subscriber_id = {new.subscriber_id} and volume_id = {new.volume_id}
    """)

  order = (if found is some(id) { locks.on_order(edit tx, user, id) } else { none })
    else fail error.conflict("the firm has no order for that volume", code: "no_standing_order")

  if not order.is_active {
    fail error.conflict("the order is paused", code: "order_paused")
  }

  order
}

fn record_shipment(warehouse: Warehouse, edit tx: Tx, new: NewShipment) -> Created<Shipment> {
  // What's saved is the packet that the order is owed now, and it has the code that was quoted.
  claim before save_parcel(_, _, saved, tracking) {
    tracking == new.tracking
      and saved.code == new.packet_code
      and not saved.steps.is_empty()
      and last matching_order(_, _, _) returned matched
      and matched.is_active
      and saved.order_id == matched.id
      and last packets.next_for(_, _, asked) returned owed
      and asked == matched
      and saved == owed
  }

  // The packet is only worked out once nothing else can change it.
  claim before packets.next_for(_, _, asked) {
    last locks.on_order(_, _, _) returned locked
      and locked == asked
      and locks.against_releases(_, asked.volume_id) returned _
  }

  claim if succeeds { save_parcel.calls.size == 1 and save_parcel returned _ }
  claim never uses Db.write except [save_parcel]

  order = matching_order(edit tx, warehouse.user, new)
  locks.against_releases(edit tx, order.volume_id)
  packet = packets.next_for(edit tx, warehouse.user, order)
  if packet.steps.is_empty() {
    fail error.conflict("the binder is up to date", code: "nothing_owed")
  }

  if packet.code != new.packet_code {
    fail error.conflict(
      "that isn't the packet that's owed now, so pack again",
      code: "stale_packet",
    )
  }

  Created(save_parcel(edit tx, warehouse, packet, new.tracking))
}

fn save_parcel(edit tx: Tx, warehouse: Warehouse, packet: Packet, tracking: Str) -> Shipment {
  shipment = tx.execute_one<Shipment>("""
    insert into {warehouse.shipments()}
      (order_id, number, tracking, through_release, page_count, handling_cents, cents)
    values ({packet.order_id}, {packet.number}, {tracking}, {packet.through_release},
      {packet.page_count}, {packet.handling_cents}, {packet.cents})
    on conflict (tracking) do nothing returning *
    """)
    else fail error.conflict("another parcel has that tracking number", code: "tracking_used")

  rows = packet.steps.map(step => StepRow {
    order_id: packet.order_id,
    shipment_number: packet.number,
    step,
  })

  _ = tx.insert_all(warehouse.shipped_steps(), rows)
  shipment
}

data Filter is http.Query {
  order_id: Int? = none,
  invoice_id: Int? = none,
  tracking: Tracking? = none,
}

fn list_shipments(
  user: User,
  edit tx: Tx,
  filter: Filter,
  request: http.Request,
  paging: owned.Wanted<100>,
) -> Page<Shipment> {
  var rows = user.shipments()
  if filter.order_id is some(id) { rows = rows.where("order_id = {id}") }
  if filter.invoice_id is some(id) { rows = rows.where("invoice_id = {id}") }
  if filter.tracking is some(tracking) { rows = rows.where("tracking = {tracking}") }
  tx.page<Shipment>(rows, "id", lists.page(request, filter, paging))
}

pub data Contents is Json { shipment: Shipment, steps: List<Step> }

// The packet as it was shipped, whatever has been released since.
pub fn show_shipment(user: User, edit tx: Tx, id: Int) -> Contents {
  shipment = error.found(tx.find<Shipment>(user.shipments(), id))
  var steps = tx.all<Step>("""
    select * from {user.shipped_steps()}
    where order_id = {shipment.order_id} and shipment_number = {shipment.number}
    """)

  steps.sort_by(step => pages.filing_key(step.page))
  Contents { shipment, steps }
}

// Nothing is sent from here. The parcel may or may not have been filed, so the order's next packet
// mends the binder either way. Recording a loss again changes nothing.
fn record_loss(warehouse: Warehouse, edit tx: Tx, id: Int) -> Shipment {
  order_id = error.found(tx.find<Shipment>(warehouse.user.shipments(), id)).order_id
  _ = locks.on_order(edit tx, warehouse.user, order_id)
  error.found(tx.execute_one<Shipment>("""
    update {warehouse.shipments()} set lost_at = coalesce(lost_at, now()) where id = {id}
    returning *
    """))
}
