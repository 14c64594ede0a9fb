// A firm compares its binder with the checklist, and reports the pages that differ in a check.
import error
import format
import json { Json }
import sql { Row }
import server/db { Page, Tx }
import server/http { Created }
import server/owned
import server/row
import server/verbs { Verbs }
import ./access { Buyer, User }
import ./histories { Overruled }
import ./lists { Unfiltered }
import ./locks
import ./orders { Order }
import ./pages { FiledPage, Label }

pub fn add_routes(edit router: http.Router<Text>) {
  router.query("GET /orders/:id/binder", show_checklist)
  router.query("GET /orders/:id/checks", list_checks)
  router.query("GET /checks/:id", show_check)
  router.with(http.Options { max_body: 2_000_000 }, group => {
    group.change("POST /orders/:id/checks", record_check)
  })
}

// The 400 for an `after_packet` that hasn't been shipped.
fn no_such_packet(edit tx: Tx, user: User, order: Order) -> error.Error {
  error.with_field(
    error.bad_request("must be 0 to {histories.last_packet(edit tx, user, order)}"),
    "after_packet",
  )
}

// ## The checklist

data Place { after_packet: Int? = none }
Place is http.Query { null_is_none = false }

data Checklist is Json { after_packet: Int, pages: List<FiledPage> }

fn show_checklist(
  user: User,
  edit tx: Tx,
  id: Int,
  request: http.Request,
  place: Place,
) -> Checklist {
  lists.insist_on(request, place)
  order = error.found(tx.find<Order>(user.orders(), id))
  after_packet = place.after_packet else histories.last_packet(edit tx, user, order)
  if histories.release_of_packet(edit tx, user, order, after_packet) is none {
    fail no_such_packet(edit tx, user, order)
  }

  binder = histories.for_checklist(edit tx, user, order, after_packet).binder()
  Checklist { after_packet, pages: pages.in_filing_order(binder, release => release) }
}

// ## Checks

// `release` has to be sent even if it's null, since a page that's missing may be charged for.
data NewEntry is Json { page: Label, release: Int?? }
type NewEntries = List<NewEntry> where 1 <= it.size <= 10_000
data NewCheck is Json { after_packet: Int, pages: NewEntries }

// `release` is the edition that was found, or none if the page is missing.
data Entry is Row { page: Label, release: Int? }
Entry is Json { writes_null = true }

data Check is Json, Row {
  id: Int,
  order_id: Int,
  after_packet: Int,  // the highest-numbered packet that the firm had filed any of
  page_count: Int,
  checked_at: Moment,
}

data Receipt is Json { summary: format.Flat<Check>, overruled: List<Overruled> }

data EntryRow is Row { check_id: Int, order_id: Int, after_packet: Int, entry: Entry }

// Fails with 400 if an entry has no `release`, or repeats a page.
fn read_entries(sent: [NewEntry]) -> List<Entry> {
  var entries = List<Entry>(), listed = Set<Label>()
  for at, entry in sent {
    release = error.check_field("pages[{at}].release", entry.release, "must be a release, or null")
    if listed.has(entry.page) {
      fail error.with_field(
        error.bad_request("is listed twice", code: "page_listed_twice"),
        "pages[{at}].page",
      )
    }

    listed.add(entry.page)
    entries.push(Entry { page: entry.page, release })
  }

  entries
}

// Returns the position of the first entry whose edition hadn't been printed by `through_release`.
// Any edition will do for a page that's missing, since `least` ignores a null.
fn first_unprinted(edit tx: Tx, volume_id: Int, entries: [Entry], through_release: Int) -> Int? {
  labels = entries.map(entry => copy entry.page)
  releases = entries.map(entry => entry.release)
  tx.one<Int>("""
    select wanted.place - 1
    from unnest({labels}::text[], {releases}::bigint[]) with ordinality wanted (page, release, place)
    left join lateral (
      select found.release from {access.page_changes()} found
      where found.volume_id = {volume_id} and found.page = wanted.page and found.action <> 'remove'
        and found.release between coalesce(wanted.release, 1)
          and least(wanted.release, {through_release})
      order by found.release limit 1) printed on true
    where printed.release is null order by wanted.place limit 1
    """)
}

// Nothing is sent from here. The order's next packet puts right whatever was found, except at the
// pages that the reply lists as overruled.
fn record_check(buyer: Buyer, edit tx: Tx, id: Int, new: NewCheck) -> Created<Receipt> {
  order = error.found(locks.on_order(edit tx, buyer.user, id))
  through_release = histories.release_of_packet(edit tx, buyer.user, order, new.after_packet)
    else fail no_such_packet(edit tx, buyer.user, order)

  entries = read_entries(new.pages)
  if first_unprinted(edit tx, order.volume_id, entries, through_release) is some(at) {
    fail error.with_field(
      error.conflict("hadn't been printed by release {through_release}", code: "no_such_edition"),
      "pages[{at}]",
    )
  }

  saved = row.required(tx.execute_one<Check>("""
    insert into {buyer.checks()} (order_id, after_packet, page_count)
    values ({order.id}, {new.after_packet}, {entries.size}) returning *
    """))

  rows = entries.map(entry => EntryRow {
    check_id: saved.id,
    order_id: order.id,
    after_packet: new.after_packet,
    entry,
  })

  labels = entries.map(entry => copy entry.page)
  overruled = histories.overruled_among(edit tx, buyer.user, order, new.after_packet, labels)
  _ = tx.insert_all(buyer.checked_pages(), rows)
  Created(Receipt { summary: format.Flat(saved), overruled })
}

fn list_checks(
  user: User,
  edit tx: Tx,
  id: Int,
  request: http.Request,
  paging: owned.Wanted<100>,
) -> Page<Check> {
  _ = error.found(tx.find<Order>(user.orders(), id))
  tx.page<Check>(
    user.checks().where("order_id = {id}"),
    "id",
    lists.page(request, Unfiltered {}, paging),
  )
}

data Contents is Json { summary: format.Flat<Check>, pages: List<Entry> }

fn show_check(user: User, edit tx: Tx, id: Int) -> Contents {
  summary = error.found(tx.find<Check>(user.checks(), id))
  var entries = tx.all<Entry>("select * from {user.checked_pages()} where check_id = {id}")
  entries.sort_by(entry => pages.filing_key(entry.page))
  Contents { summary: format.Flat(summary), pages: entries }
}
