// What keeps a write's reads true until it commits, across all copies of the server. Each statement
// of a write sees whatever has been committed before it, so the write takes its lock first, and
// reads afterward. Writes that don't share a lock run side by side.
import server/db { Tx }
import ./access { Office, User }
import ./orders { Order }

// Returns the order as it is once it's locked, or none if the user has no such order. Its
// shipments, losses, checks, pauses and withdrawal take turns by this.
pub fn on_order(edit tx: Tx, user: User, id: Int) -> Order? {
  tx.one<Order>("select * from {user.lockable_orders()} where id = {id} for update")
}

// A release waits for the parcels of its volume that are being recorded, and later ones wait for
// it. This is an advisory lock because those queue. With a lock on the volume's row, packers who
// overlap could keep a release waiting for as long as they worked.
pub fn for_release(edit tx: Tx, volume_id: Int) {
  _ = tx.one<Int>("select 1 from pg_advisory_xact_lock({volume_id})")
}

// Any number of packers may hold this at once. They lock their order first.
pub fn against_releases(edit tx: Tx, volume_id: Int) {
  _ = tx.one<Int>("select 1 from pg_advisory_xact_lock_shared({volume_id})")
}

// A firm's invoices take turns by this.
pub fn on_firm(edit tx: Tx, office: Office, id: Int) {
  _ = tx.one<Int>("select id from {office.accounts()} where id = {id} for no key update")
}
