// Who is calling, and which rows they may reach. A statement takes each table from one of these
// functions, and each of them asks for the kind of caller who may use it.

import error
import json { Json }
import keys
import sql { Row }
import server/auth
import server/http { SignedIn }
import server/row_ids { Id }
import server/tables
import server/verbs { NoDatabase }

// ## Signing in

// A subscriber's account is the firm itself. The other roles are the publisher's staff. The library
// knows a role by its position here.
pub type Role = subscriber | editor | warehouse | office
pub Role is Json
pub Role is Row

// The first migration adds this account, which is in the office.
pub const admin_id = 1

data TokenOwner is Row { id: Int, role: Role }

// The admin's token is a setting. Every other is stored, as its hash.
pub fn sign_in(request: http.SignInRequest, admin_token: keys.Key) -> auth.SignIn<Text> {
  proof = auth.verify_key("ADMIN_TOKEN", request.bearer(), admin_token) catch e {
    return auth.key_unavailable(e)
  }

  if proof is not none {
    return auth.by_proof_lookup(proof, _ => :found("{admin_id}", Int(Role.office)))
  }

  auth.by_hash(request.bearer(), hash => {
    owner = Accounts.whole().find_by_token<TokenOwner>("token_hash", hash) else return :unknown
    :found("{owner.id}", Int(owner.role))
  })
}

// ## Callers
// A handler's first parameter is one of these.

fn role_of(by: SignedIn<Text>) -> Role { Role.all[by.role] }

// Fails with 403 unless the caller has one of these roles.
fn insist_on(by: SignedIn<Text>, allowed: [Role]) {
  if not allowed.has(role_of(by)) { fail error.forbidden() }
}

// Anyone who's signed in. Staff reach every subscriber's rows, and a subscriber only their own.
pub check User { id: Int, role: Role }

fn user_of(by: SignedIn<Text>) -> User {
  User { id: by.id.to_int() else panic("sign_in gives an account's number"), role: role_of(by) }
}

pub User is verbs.Caller<Text> {
  checks = []
  fn admit(take by: SignedIn<Text>, _given: (), edit _tx: NoDatabase) -> User { user_of(by) }
}

// The office keeps the accounts and does the billing. It can also stand in for other staff.
pub check Office { pub readonly user: User }

pub Office is verbs.Caller<Text> {
  checks = ["not subscriber", "not editor", "not warehouse"]

  fn admit(take by: SignedIn<Text>, _given: (), edit _tx: NoDatabase) -> Office {
    insist_on(by, [:office])
    Office { user: user_of(by) }
  }
}

pub check Editor {}

pub Editor is verbs.Caller<Text> {
  checks = ["not subscriber", "not warehouse"]

  fn admit(take by: SignedIn<Text>, _given: (), edit _tx: NoDatabase) -> Editor {
    insist_on(by, [:editor, :office])
    Editor {}
  }
}

pub check Warehouse { pub readonly user: User }

pub Warehouse is verbs.Caller<Text> {
  checks = ["not subscriber", "not editor"]

  fn admit(take by: SignedIn<Text>, _given: (), edit _tx: NoDatabase) -> Warehouse {
    insist_on(by, [:warehouse, :office])
    Warehouse { user: user_of(by) }
  }
}

// A subscriber, or the office acting for one.
pub check Buyer { pub readonly user: User }

pub Buyer is verbs.Caller<Text> {
  checks = ["not editor", "not warehouse"]

  fn admit(take by: SignedIn<Text>, _given: (), edit _tx: NoDatabase) -> Buyer {
    insist_on(by, [:subscriber, :office])
    Buyer { user: user_of(by) }
  }
}

// ## Accounts

pub type Accounts {}

Accounts is tables.Shared {
  name = "account"
  fixed = ["role"]
}

// This allows an `Id<Accounts>`, which a change needs if it replies with the row's text.
pub Accounts is row_ids.Table {
  Key = Int
  fn column() -> row_ids.Column { Accounts.whole().ids_in("id") }
}

pub fn Office.accounts(self) -> sql.Writable<Accounts, sql.Everyone> { Accounts.rows() }

pub fn User.accounts(self) -> sql.Rows<Accounts> {
  all = Accounts.rows().read_only()
  if @role is :subscriber { all.where("id = {@id}") } else { all }
}

// ## Volumes and their releases
// Every caller may read these.

pub type Volumes {}
Volumes is tables.Shared { name = "volume" }

pub Volumes is row_ids.Table {
  Key = Int
  fn column() -> row_ids.Column { Volumes.whole().ids_in("id") }
}

pub type Releases {}
Releases is tables.Shared { name = "release" }

pub type PageChanges {}
PageChanges is tables.Shared { name = "page_change" }

pub fn volumes() -> sql.Rows<Volumes> { Volumes.rows().read_only() }
pub fn releases() -> sql.Rows<Releases> { Releases.rows().read_only() }
pub fn page_changes() -> sql.Rows<PageChanges> { PageChanges.rows().read_only() }

pub fn Editor.volumes(self) -> sql.Writable<Volumes, sql.Everyone> { Volumes.rows() }
pub fn Editor.releases(self) -> sql.Writable<Releases, sql.Everyone> { Releases.rows() }
pub fn Editor.page_changes(self) -> sql.Writable<PageChanges, sql.Everyone> { PageChanges.rows() }

// ## Standing orders

pub type Orders {}

Orders is tables.Shared {
  name = "standing_order"
  fixed = ["subscriber_id", "volume_id", "start_release"]
}

fn User.reachable_orders(self) -> sql.Writable<Orders, sql.Everyone> {
  all = Orders.rows()
  if @role is :subscriber { all.restrict_to("subscriber_id = {@id}") } else { all }
}

// Only rows that can be written can be locked. package.stet keeps this to locks.stet.
pub fn User.lockable_orders(self) -> sql.Writable<Orders, sql.Everyone> { @reachable_orders() }

pub fn User.orders(self) -> sql.Rows<Orders> { @reachable_orders().read_only() }
pub fn Buyer.orders(self) -> sql.Writable<Orders, sql.Everyone> { @user.reachable_orders() }

// ## Shipments

pub type Shipments {}

Shipments is tables.Shared {
  name = "shipment"
  fixed = ["order_id", "number", "handling_cents", "cents"]
}

pub Shipments is row_ids.Table {
  Key = Int
  fn column() -> row_ids.Column { Shipments.whole().ids_in("id") }
}

pub type ShippedSteps {}
ShippedSteps is tables.Shared { name = "shipped_step" }

pub fn User.shipments(self) -> sql.Rows<Shipments> {
  all = Shipments.rows().read_only()
  if @role is :subscriber { all.where("order_id in (select id from {@orders()})") } else { all }
}

// With `in`, this would be a join, and Postgres might read all of a page's steps to find its last.
pub fn User.shipped_steps(self) -> sql.Rows<ShippedSteps> {
  all = ShippedSteps.rows().read_only()
  if @role is not :subscriber { return all }
  all.where("order_id = any(array(select id from {@orders()}))")
}

pub fn Warehouse.shipments(self) -> sql.Writable<Shipments, sql.Everyone> { Shipments.rows() }

pub fn Warehouse.shipped_steps(self) -> sql.Writable<ShippedSteps, sql.Everyone> {
  ShippedSteps.rows()
}

// ## Checks

pub type Checks {}
Checks is tables.Shared { name = "binder_check" }

pub type CheckedPages {}
CheckedPages is tables.Shared { name = "checked_page" }

fn User.reachable_checks(self) -> sql.Writable<Checks, sql.Everyone> {
  all = Checks.rows()
  if @role is not :subscriber { return all }
  all.restrict_to("order_id in (select id from {@orders()})")
}

fn User.reachable_checked_pages(self) -> sql.Writable<CheckedPages, sql.Everyone> {
  all = CheckedPages.rows()
  if @role is not :subscriber { return all }
  all.restrict_to("order_id in (select id from {@orders()})")
}

pub fn User.checks(self) -> sql.Rows<Checks> { @reachable_checks().read_only() }
pub fn Buyer.checks(self) -> sql.Writable<Checks, sql.Everyone> { @user.reachable_checks() }

pub fn User.checked_pages(self) -> sql.Rows<CheckedPages> { @reachable_checked_pages().read_only() }

pub fn Buyer.checked_pages(self) -> sql.Writable<CheckedPages, sql.Everyone> {
  @user.reachable_checked_pages()
}

// ## Invoices

pub type Invoices {}
Invoices is tables.Shared { name = "invoice" }

pub fn User.invoices(self) -> sql.Rows<Invoices> {
  all = Invoices.rows().read_only()
  if @role is :subscriber { all.where("subscriber_id = {@id}") } else { all }
}

pub fn Office.invoices(self) -> sql.Writable<Invoices, sql.Everyone> { Invoices.rows() }
pub fn Office.shipments(self) -> sql.Writable<Shipments, sql.Everyone> { Shipments.rows() }
