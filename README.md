# Loose-Leaf Catch-Up Orders

A legal publisher's HTTP service, on Postgres. Editors enter releases, firms hold standing orders,
and the warehouse records shipments and lost parcels. However many releases a firm has missed, the
service works out one packet, with one set of filing instructions, that brings its binder up to
date. A firm can also check its binder against our records, and have its next packet put it right.
Staff see what each firm is owed and what can be billed. NOTES.md has the finer rules and the
owner's decisions.

## Running it
It needs Postgres 14 or later. This starts it on 127.0.0.1:8080, with a development database:

    stet build
    export ADMIN_TOKEN=$(openssl rand -hex 16)
    kit/bin/with-database tmp/main &

To ship it, build with `stet release`, and set DATABASE_URL, ADMIN_TOKEN, HOST, PORT and HOSTS (the
names that it answers to). It creates its own tables.

Here a firm that has release 1 misses two more, and its catch-up parcel is lost:

    api() { curl -s -w '\n' -H "Authorization: Bearer $ADMIN_TOKEN" "127.0.0.1:8080$@"; }
    api /accounts --json '{"name": "Ames & Co", "role": "subscriber"}'
    api /volumes --json '{"title": "Tax"}'
    api /volumes/1/releases --json '{"number": 1, "cents_per_page": 10, "changes":
      [{"page": "1-1", "action": "add"}, {"page": "1-2", "action": "add"}]}'
    api /orders --json '{"subscriber_id": 2, "volume_id": 1, "start_release": 1}'
    api /volumes/1/releases --json '{"number": 2, "cents_per_page": 12, "changes":
      [{"page": "1-1", "action": "replace"}, {"page": "1-3", "action": "add"}]}'
    api /volumes/1/releases --json '{"number": 3, "cents_per_page": 15, "changes":
      [{"page": "1-1", "action": "replace"}, {"page": "1-2", "action": "remove"}]}'

    code=$(api /orders/1/packet | cut -d '"' -f 8)
    api /shipments --json '{"subscriber_id": 2, "volume_id": 1, "tracking": "1Z001",
      "packet_code": "'$code'"}'
    api /shipments/1/sheet          # replace 1-1, remove 1-2, add 1-3
    api /shipments/1/loss -X POST
    api /owed                       # two pages to send again, for 0 cents
    api /billable                   # 27 cents, for the first parcel
    api /invoices --json '{"subscriber_id": 2}'

## Late and lost parcels
**Warehouse: record a loss whenever a firm goes on without a parcel,** even one that's only late or
is delivered afterward. The service counts a parcel as filed until then, so only a recorded loss gets
its gaps filled. It's safe to record one that the firm did file: the next packet sends its current
pages again free, and removes those that have been withdrawn.

The service can't see a packet that's filed out of turn, which can put old pages over new ones with
nothing shown as owed. Each sheet tells the firm never to file a packet after one with a higher
number, but to throw it away and report it lost. If it was filed all the same, a check mends it.

## Checking a binder
A check is the remedy for a packet that was filed out of turn, a `start_release` that was too high,
and pages that are torn, borrowed or misfiled.
1. Take the highest-numbered packet that the firm has filed any of, or 0 if there's none, and get
   the checklist after it. If packet 1 was filed after packet 2, that's still 2.
2. Send a check that names each page that differs, with the release that's printed on it, or null if
   it's missing or was thrown out. Name the pages that are in the binder and not on the list, too.
3. File the later packets as usual. The next one that's packed puts the binder right.

To go on from the example above, a second firm orders from release 3, but really has release 1:

    api /accounts --json '{"name": "Boyd LLP", "role": "subscriber"}'
    api /orders --json '{"subscriber_id": 3, "volume_id": 1, "start_release": 3}'
    api '/orders/2/binder?after_packet=0'   # 1-1 from release 3, and 1-3 from release 2
    api /orders/2/checks --json '{"after_packet": 0, "pages": [{"page": "1-1", "release": 1},
      {"page": "1-2", "release": 1}, {"page": "1-3", "release": null}]}'

    code=$(api /orders/2/packet | cut -d '"' -f 8)
    api /shipments --json '{"subscriber_id": 3, "volume_id": 1, "tracking": "1Z002",
      "packet_code": "'$code'"}'
    api /shipments/2/sheet          # replace 1-1, remove 1-2, add 1-3
    api /orders/2/binder            # the current pages, after packet 1
    api /billable                   # 27 cents, since neither page had been shipped to this firm

An edition that has been shipped on the order goes again free. Any other costs its release's price,
even if the binder was supposed to start with it. A check is final, and is corrected by another.
Send a firm's checks in the order that they were made: one that comes late changes the checklist
that a later one was compared with.

**Read `overruled` in the reply to a check.** It lists, in filing order, each of the check's pages
that an earlier check on the order names after a higher packet, whatever either found. Each has the
`page`, and the highest such `after_packet`. The check is saved, but at those pages the packet's
steps still go by the earlier one. **Such a page is corrected by a check after that packet, once the
firm has filed it.** The list is empty if there are none.

### The handling fee
**A parcel that sends a page again because a check found it missing or out of date costs 500 cents
for the handling.** The pages are still free. There's one fee for the parcel, however many pages and
checks it answers, and whoever sent them. It's billed with the shipment, so a check costs nothing
until then. A packet, a shipment and a line of `/owed` show it as `handling_cents`, which their
`cents` includes, and the parcel's sheet has a line for it.

There's no fee for a removal, for an edition that has never been shipped on the order, or for a page
that's owed because its parcel was lost, even if a check names it too. **If a parcel never came,
have it recorded as lost before you send a check,** since a fee is final once it has been shipped.

    api /orders/2/checks --json '{"after_packet": 1, "pages": [{"page": "1-3", "release": null}]}'
    api /orders/2/packet            # 1-3 again, for 0 cents and 500 of handling

## Routes
Each takes a bearer token. The roles are `subscriber`, `editor`, `warehouse` and `office`, which
ADMIN_TOKEN has. The office may use every route. Staff can read everything, and a subscriber can
read the volumes and their own records.

| Route | Who writes | What it does |
|-|-|-|
| `GET`, `POST /accounts` | office | Lists or adds firms and staff |
| `POST /accounts/:id/token` | office | Issues a token, and ends the account's last one. The admin's is only ever ADMIN_TOKEN |
| `GET`, `POST /volumes` | editor | Lists or adds volumes |
| `GET`, `POST /volumes/:id/releases` | editor | Lists or enters releases |
| `GET /volumes/:id/pages` | | The current pages, in filing order |
| `GET`, `POST /orders` | subscriber | Lists or places standing orders. Filters: `subscriber_id`, `volume_id` |
| `PATCH /orders/:id` | subscriber | Pauses or resumes one, by `{"is_active": false}` or `true` |
| `DELETE /orders/:id` | subscriber | Withdraws one that has no shipments, with its checks |
| `GET /orders/:id/packet` | | The packet that's owed now, and its `code` |
| `GET /orders/:id/binder` | | The checklist after the last packet, or after `?after_packet=` |
| `GET`, `POST /orders/:id/checks` | subscriber | Lists or records checks, of 1 to 10,000 pages each |
| `GET /checks/:id` | | A check, with its pages in filing order |
| `GET`, `POST /shipments` | warehouse | Lists or records parcels. Filters: `order_id`, `invoice_id`, `tracking` |
| `GET /shipments/:id`, `/shipments/:id/sheet` | | What a parcel held, as JSON or as a sheet to print |
| `POST /shipments/:id/loss` | warehouse | Records that it's lost |
| `GET /owed` | | What's owed on each order. Filters: `subscriber_id`, `volume_id` |
| `GET /billable` | | Each firm's charges that aren't on an invoice. Filter: `subscriber_id` |
| `GET`, `POST /invoices` | office | Lists invoices, or bills all of a firm's charges. Filter: `subscriber_id` |

Each of a packet's `steps` has a `page`, and the releases whose editions to `take_out` and `put_in`,
either of which may be null. A list has `items`, and a `next` to pass as `?after=` if there are more.
On a list or an order's checklist, an empty filter or a parameter that the route doesn't have is a
400, whose `field` names it.

A refusal has an `error`, and often a `code`. A write that's repeated within a day with the same
`Idempotency-Key` header is done once, except that each request for a token gets a new one.
`GET /healthz` needs no token.

## Limits
Of checks:
- **Correcting a check can bring the fee for a page that never came.** Say that a parcel is lost, and
  a check after it wrongly finds one of its pages in the binder. A correction after that same packet
  sends the page without a fee, but one after a later packet costs 500 cents.
- **Repeating a check while its parcel is in the post can cost a second fee.** The checklist's
  `after_packet` is by default the last packet that was shipped, even if the firm hasn't had it. A
  check that copies that number reports the same pages gone again.
- **A check that comes late can leave a page missing, with nothing owed for it.** If it found a page
  that has gone since, a check that was made afterward but came first won't have named that page, as
  the checklist lacked it too. The late one is accepted with no warning. Another check mends that.
- **A lost parcel isn't always made up for.** If a page's last check found the current edition, a
  later lost parcel that held it again isn't sent again. A firm that took the page out for that parcel
  has to send another check.
- **A check can't mend a `start_release` that was too low.** One that finds a later release's page is
  refused with `no_such_edition`, and the packet charges for those pages. The only cure is to withdraw
  the order before it's first shipped to.

Of size, with times on four cores. A request is given 30 s.
- **`/owed` slows with a volume's size and its history.** For 25 empty binders it takes about 6 s at
  20,000 pages and 18 s at 50,000, and gives 504 at 100,000. At 10,000 pages, it takes about 3 s after
  200,000 changes and 15 s after 1,400,000. A smaller `limit` helps.
- **Nothing limits an order's checks, so one firm's can slow `/owed` for staff.** With 100 checks of
  10,000 pages, the order's packet and its withdrawal each take about 1 s. With 2,000, its page of
  `/owed` takes about 12 s, and its own packet can give 504.
- Parcels that arrived don't slow a packet, but lost ones do. With 130 lost parcels of 10,000 pages,
  it takes about 3 s. The checklist reads every parcel, and takes about 3 s after 200 of that size.

## What's proved, and what isn't
### Proved
The proofs are about the calculation, and can't see what a SQL statement does. That the right
releases, prices, parcels and checks are read, and that the answer is saved, is only tested. They
also go by our records: a parcel counts as filed, in turn, unless it's recorded as lost, and a check
counts as true.

These hold after any sequence of releases, shipments, losses and checks, in a model of the saved
history (src/ledger.stet, src/catch_up.stet and src/pages.stet).

What a packet holds:
- Following its steps leaves exactly the current pages in the binder, whether the firm filed all,
  some or none of each lost parcel.
- That's so even if the firm took a page out for a lost parcel and didn't put its replacement in,
  unless the page's last check had already found that replacement in the binder.
- It never includes a page that has since been replaced or removed.
- It encloses a current page exactly when the binder lacks it: the page wasn't there at its last
  check (or at the start, if it has had none), and hasn't come since in a parcel that isn't lost.
- It removes each withdrawn page that a lost parcel may have left, unless a later check, or a later
  parcel that isn't lost, has dealt with that page.
- No page is listed twice, and no step is needless: each changes what's in the binder, or what a
  lost parcel may have left there.

What it costs:
- A page is free if that edition has been shipped on the order before, even in a lost parcel. Every
  other page costs its release's price.
- So whichever parcels were lost, a firm pays for the current pages that were printed since its last
  shipment, or its start. It pays for no other, unless a check shows that it lacks one that it was
  supposed to start with, and that has never been shipped.
- The handling fee is 500 cents or 0. It's 500 exactly when some page's last check found it missing
  or out of date after the last parcel that held its current edition. If that parcel is lost, the
  page counts only if a check has since found that edition in the binder, and no later check after
  the same packet says otherwise.
- Recording a loss never brings the fee. A packet with the fee has a page that once reached the
  binder, and that would have to go again even if no parcel had been lost. But a fee that was shipped
  before the loss was recorded still stands.

Checks and releases:
- Whatever had happened to a binder, if a check truly names every page that differs from the
  checklist, following the later packets leaves exactly the current pages. This takes it that checks
  reach us in the order that they were made, and that the checklist hasn't changed since the firm
  got it. A page that's also checked after a later packet goes by that check.
- A check changes no step at a page that it doesn't name, and nothing that has been shipped.
- Which checks are refused, the `overruled` list, and the checklist that the route shows are only
  tested. The proofs take it that a check names no edition from after its packet.
- A release's changes are found sound exactly when they add only missing pages, replace or remove
  only pages that are there, and name no page twice.

A packet is worked out from just the pages *in doubt*: those that a release has changed since the
order's last shipment or its start, those that were in a lost parcel, and those that a check names.
For each, the steps use at most two of its changes, two of its shipments and one check. It's proved
that the other pages are already current, and that leaving the rest out changes no step and no fee.

On the way out (src/packets.stet, src/shipments.stet and src/sheets.stet):
- A packet has the calculation's steps and fee, and the fee changes no step or price. Its page count
  is the number of steps that enclose a page. Its charge is its steps' total, plus that one fee.
- `POST /shipments` saves only the packet that's owed, and only if the order is active, and the
  packet has a step and the code that the warehouse quoted. That it finds the right order, that it
  accepts a good shipment, and that a changed packet gets another code are only tested.
- Below its heading, a sheet has a line for each step that it's given, and no other. The line names
  the step's page, and either the release to put in or that the page is to be removed. The heading
  with its fee, "Add" or "Replace", the note on a free page and the order of the lines are only
  tested.

When writes overlap (src/main.stet and src/shipments.stet):
- `POST /shipments` works its packet out only after it has locked that order, and locked its volume
  against releases.
- No route saves a shipment, a loss, a check, a release or an invoice without first asking for its
  kind of lock, in the same transaction. That the others lock the right row before they read, and
  that the locks in src/locks.stet keep writers apart, are only tested.

### Checked by the database at each write
These hold for any program's statements, unless it turns off or drops the triggers
(src/database.stet).
- A release, its price and its changes are never altered, deleted or added to. A volume's releases
  are numbered with no gaps.
- A shipment and its steps are never altered, deleted or added to, except to record its loss and its
  invoice, once each.
- A new shipment is the next one of an active order, and is marked with the volume's latest release.
  Its page count is the number of steps that enclose a page, and its charge is its steps' total plus
  its handling fee. The fee is 0 or 500 cents, and can be 500 only if a page is sent again.
- A firm is charged for an edition of a page at most once.
- An order starts at a release that has been entered, or at 0. It can be paused, or withdrawn before
  its first shipment, but never moves to another firm, volume or start.
- A check and its pages are never altered or added to, and are deleted only with their order. It
  follows a packet that has been shipped, or the start, and its page count is that of its pages.
- An invoice is never altered. It's the sum of the shipments on it, which are all that firm's.
- No token is stored for the admin's account.

The database doesn't check that a new shipment's steps and fee are the ones that were owed, or that a
check's editions had been printed.

### Only tested
Apart from the jobs named above: what's shown as owed and billable, what an invoice takes, the order
in which pages are listed, and who may see and do what.
- src/model.tests compares generated histories with a model of firms who file real binders from the
  printed sheets, and who may have filed any part of a lost parcel. The longest have two firms, two
  volumes, six pages and 120 events, which include checks, pauses, withdrawals and packets that have
  gone stale. In others, parcels arrive in any order, and a clerk does as each sheet's heading says,
  or a binder is scrambled at random and then checked.
- src/packets.tests compares the history that SQL reads, and the fee, with those that the proofs are
  about. It also counts the rows that Postgres reads for a packet, with fresh and stale statistics.
  src/checks.tests does that for `overruled`, and src/orders.tests for a withdrawal.
- src/main.tests tries each route as the wrong firm and in the wrong role, and injects races,
  crashes and lost replies. It tries some of the possible faults, and not all.
- src/races.tests starts a shipment at each point of a release, a loss, a check, a pause, a
  withdrawal or the same shipment, and the reverse. It also checks that different firms' writes never
  make each other start again. In test/packers.py, eight packers record parcels of 20,000 pages at
  once, and sixteen of 10,000. On four cores, none waits more than about 5 s.
- src/privacy.tests checks that a firm gets the same replies whether or not another has had a
  shipment, a loss or an invoice, or has paused, whichever volume it has ordered and whatever its
  check found. It doesn't compare how long they take, or the ids of later shipments, invoices and
  checks (see NOTES.md).
- src/lists.tests sends each list every filter, whether it's the list's own, another's or empty.
- test/real_size.py runs the built program on releases and checks of 10,000 pages, and on a volume
  with 200,000 changes. The scripts in slow/, which the gate doesn't run, have 1,400,000 changes, an
  order with 200 parcels of 10,000 pages, and orders with 100 such checks or 6,000 small ones.
