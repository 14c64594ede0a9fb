// A shipment's charge is fixed when it's recorded. The office then puts it on one invoice.
import error
import json { Json }
import sql { Row }
import server/db { Page, Tx }
import server/http { Created }
import server/owned
import server/row
import server/verbs { Verbs }
import ./access { Office, User }
import ./accounts
import ./lists
import ./locks

pub fn add_routes(edit router: http.Router<Text>) {
  router.query("GET /billable", list_billable)
  router.change("POST /invoices", issue_invoice)
  router.query("GET /invoices", list_invoices)
}

data Charge is Row { subscriber_id: Int, shipment_id: Int, cents: Int }

// A lost parcel's charge stays here, since its pages are sent again free.
fn unbilled(user: User) -> sql.Rows<Charge> {
  """
    select ordered.subscriber_id, parcel.id as shipment_id, parcel.cents
    from {user.shipments()} parcel join {user.orders()} ordered on ordered.id = parcel.order_id
    where parcel.invoice_id is null and parcel.cents > 0
    """
}

data Filter is http.Query { subscriber_id: Int? = none }
data Billable is Json, Row { subscriber_id: Int, name: Text, shipment_count: Int, cents: Int }

fn list_billable(
  user: User,
  edit tx: Tx,
  filter: Filter,
  request: http.Request,
  paging: owned.Wanted<100>,
) -> Page<Billable> {
  var rows: sql.Rows<Billable> = """
    select charge.subscriber_id, firm.name, count(*) as shipment_count,
      sum(charge.cents)::bigint as cents
    from {unbilled(user)} charge join {user.accounts()} firm on firm.id = charge.subscriber_id
    group by charge.subscriber_id, firm.name
    """

  if filter.subscriber_id is some(id) { rows = rows.where("subscriber_id = {id}") }
  tx.page<Billable>(rows, "subscriber_id", lists.page(request, filter, paging))
}

data NewInvoice is Json { subscriber_id: Int }
data Invoice is Json, Row { id: Int, subscriber_id: Int, cents: Int, issued_at: Moment }

// Bills all of the firm's shipments that haven't been billed.
fn issue_invoice(office: Office, edit tx: Tx, new: NewInvoice) -> Created<Invoice> {
  accounts.insist_on_subscriber(edit tx, office.user, new.subscriber_id)
  locks.on_firm(edit tx, office, new.subscriber_id)
  charges = tx.all<Charge>(
    "select * from {unbilled(office.user)} charge where subscriber_id = {new.subscriber_id}"
  )

  if charges.is_empty() {
    fail error.conflict("there's nothing to bill", code: "nothing_billable")
  }

  invoice = row.required(tx.execute_one<Invoice>("""
    insert into {office.invoices()} (subscriber_id, cents)
    values ({new.subscriber_id}, {charges.sum(charge => charge.cents)}) returning *
    """))

  ids = charges.map(charge => charge.shipment_id)
  tx.must_change("update {office.shipments()} set invoice_id = {invoice.id} where id = any({ids})")
  Created(invoice)
}

fn list_invoices(
  user: User,
  edit tx: Tx,
  filter: Filter,
  request: http.Request,
  paging: owned.Wanted<100>,
) -> Page<Invoice> {
  var rows = user.invoices()
  if filter.subscriber_id is some(id) { rows = rows.where("subscriber_id = {id}") }
  tx.page<Invoice>(rows, "id", lists.page(request, filter, paging))
}
