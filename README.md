# Loose-Leaf Catch-Up Orders

Some law books live in binders, and their publisher keeps them current by sending out new pages.
This HTTP service works out what each subscribing firm should be sent. However many updates a firm
has missed, it gets just the pages that are still current, with one set of filing instructions.
Staff see what each firm is owed and what can be billed. The data is kept in Postgres.

## The words it uses
- A **volume** is one book. A **release** is a numbered update to it, which adds, replaces and
  removes pages, and sets a price for each page that it prints.
- An **edition** is one printing of a page, known by the number of the release that printed it.
- An **order** is one firm's subscription to one volume. Its `start_release` is the release that the
  firm's binder is already up to date with, or 0 if the binder is empty.
- A **packet** is the list of steps that would bring that binder up to date now. Each step takes an
  edition out, puts one in, or does both. An order's packets are numbered from 1.
- A **parcel**, or shipment, is a packet that the warehouse has sent, with its pages and a printed
  **sheet** of instructions.
- A **checklist** shows what a binder should hold, according to our records. A **check** is the
  firm's report of the pages where its real binder differs from that.

A firm pays for an edition the first time that it's shipped, and never for one that it skipped.

## Running it
It needs Postgres 14 or later. This starts it on 127.0.0.1:8080, with a new development database:

    stet build
    export ADMIN_TOKEN=$(openssl rand -hex 16)
    DATA=$(mktemp -d) kit/bin/with-database tmp/main &
    until curl -sf 127.0.0.1:8080/healthz; do sleep 1; done

To deploy it, build with `stet release`, and set DATABASE_URL, ADMIN_TOKEN, HOST, PORT and HOSTS
(the names that it answers to). It creates and upgrades its own tables, and several copies can share
them. **Stop every copy of an older build before you start this one.** An older build may not take
the locks that keep writers apart, and may rely on indexes that this one drops.

### Catching a firm up
A firm orders a volume that it has at release 1, and then misses releases 2 and 3. The firm is
account 2, since the admin is account 1.

    api() { curl -s -w '\n' -H "Authorization: Bearer $ADMIN_TOKEN" "127.0.0.1:8080$@"; }
    api /accounts --json '{"name": "Ames & Co", "role": "subscriber"}'
    api /volumes --json '{"title": "Tax"}'
    api /volumes/1/releases --json '{"number": 1, "cents_per_page": 10, "changes":
      [{"page": "1-1", "action": "add"}, {"page": "1-2", "action": "add"}]}'
    api /orders --json '{"subscriber_id": 2, "volume_id": 1, "start_release": 1}'
    api /volumes/1/releases --json '{"number": 2, "cents_per_page": 12, "changes":
      [{"page": "1-1", "action": "replace"}, {"page": "1-3", "action": "add"}]}'
    api /volumes/1/releases --json '{"number": 3, "cents_per_page": 15, "changes":
      [{"page": "1-1", "action": "replace"}, {"page": "1-2", "action": "remove"}]}'

The warehouse gets the packet, packs it, and records the parcel before it leaves. It quotes the
packet's `code`, so that if the packet has changed meanwhile, it's told to pack again.

    api /orders/1/packet
    code=$(api /orders/1/packet | cut -d '"' -f 8)
    api /shipments --json '{"subscriber_id": 2, "volume_id": 1, "tracking": "1Z001",
      "packet_code": "'$code'"}'
    api /shipments/1/sheet
    api /invoices --json '{"subscriber_id": 2}'

The invoice is for 27 cents. Release 2's edition of 1-1 is never sent, so the sheet ends like this:

```text
Replace  page 1-1, enclosed from release 3
Remove   page 1-2
Add      page 1-3, enclosed from release 2
```

### When a parcel is late or lost
**Record a loss whenever a firm goes on without a parcel,** even one that's only late. Until then
the service counts the parcel as filed, so its gaps aren't filled. It's safe to record a loss for a
parcel that the firm did file. The next packet sends its current pages again free, and removes any
that have been withdrawn.

    api /shipments/1/loss -X POST
    api /owed                       # two pages to send again, for 0 cents

**Never file a packet after one with a higher number.** That can put old pages over new ones, and
the service can't tell. Throw it away and report it lost, as each sheet says.

### When a binder is wrong
A check mends a binder that has torn, missing or misfiled pages, a packet that was filed out of
turn, or a `start_release` that was too high.
1. Take the highest-numbered packet that the firm has filed any of, or 0 if there's none, and get
   the checklist after it. If packet 1 was filed after packet 2, that's still 2.
2. Send a check that names each page that differs, including any that isn't on the list. Give the
   release that's printed on the page, or null if it's missing.
3. File the later packets as usual. The next one that's packed puts the binder right.

Here the firm is sent its lost pages again as packet 2, files them, and later finds 1-3 missing:

    code=$(api /orders/1/packet | cut -d '"' -f 8)
    api /shipments --json '{"subscriber_id": 2, "volume_id": 1, "tracking": "1Z002",
      "packet_code": "'$code'"}'
    api '/orders/1/binder?after_packet=2'   # 1-1 from release 3, and 1-3 from release 2
    api /orders/1/checks --json '{"after_packet": 2, "pages": [{"page": "1-3", "release": null}]}'
    api /orders/1/packet                    # 1-3 again, for 0 cents and 500 of handling

**A parcel that sends a page again because of a check has a handling fee of 500 cents,** however
many pages and checks it answers. The pages themselves are free. An edition that has never been
shipped to the firm costs its usual price and brings no fee, even if the binder was supposed to
start with it. A removal brings no fee either, and nor does a page that's owed because its parcel
was lost.
- **If a parcel never came, have it recorded as lost before you send a check.** A fee is final once
  its parcel has been shipped.
- **Send checks in the order that they were made.** A check is final, and is corrected by another.
- **Read `overruled` in the reply to a check.** It lists each page that an earlier check named after
  a higher packet, with the highest such `after_packet`. Those pages still go by the earlier check.
  To correct one, send a check after that packet, once the firm has filed it.

## Routes
Each route takes a bearer token, except `GET /healthz`. The roles are `subscriber`, `editor`,
`warehouse` and `office`. ADMIN_TOKEN belongs to the office, which may use every route. Staff can
read everything, and a subscriber can read the volumes and its own records.

| Route | Who writes | What it does |
|-|-|-|
| `GET`, `POST /accounts` | office | Lists or adds firms and staff |
| `POST /accounts/:id/token` | office | Issues a token and ends the last one, for any account but the admin's |
| `GET`, `POST /volumes` | editor | Lists or adds volumes |
| `GET`, `POST /volumes/:id/releases` | editor | Lists or enters releases |
| `GET /volumes/:id/pages` | | Lists the current pages |
| `GET`, `POST /orders` | subscriber | Lists or places orders. Filters: `subscriber_id`, `volume_id` |
| `PATCH /orders/:id` | subscriber | Pauses or resumes an order, by `{"is_active": false}` or `true` |
| `DELETE /orders/:id` | subscriber | Withdraws an order that has no shipments, with its checks |
| `GET /orders/:id/packet` | | Shows the packet that's owed now |
| `GET /orders/:id/binder` | | Shows the checklist after the last packet, or after `?after_packet=` |
| `GET`, `POST /orders/:id/checks` | subscriber | Lists or records checks, of 1 to 10,000 pages each |
| `GET /checks/:id` | | Shows a check's pages |
| `GET`, `POST /shipments` | warehouse | Lists or records parcels. Filters: `order_id`, `invoice_id`, `tracking` |
| `GET /shipments/:id`, `/shipments/:id/sheet` | | Shows what a parcel held, as JSON or as its sheet |
| `POST /shipments/:id/loss` | warehouse | Records that a parcel is lost |
| `GET /owed` | | Shows what's owed on each order. Filters: `subscriber_id`, `volume_id` |
| `GET /billable` | | Shows the charges that aren't on an invoice. Filter: `subscriber_id` |
| `GET`, `POST /invoices` | office | Lists invoices, or bills all of a firm's charges. Filter: `subscriber_id` |

A list has `items`, and a `next` to pass as `?after=` if there are more. An empty or unknown filter
is a 400. A refusal has an `error`, and often a `code` or a `field`. A write that's repeated within
a day with the same `Idempotency-Key` header is done once, unless it asks for a token. NOTES.md has
the finer rules.

## Limits
Checks have these gaps:
- **Correcting a check can bring the fee for a page that never came.** If a check wrongly finds a
  lost parcel's page in the binder, correct it after the same packet. After a later one, it costs
  500 cents.
- **Repeating a check while its parcel is in the post can cost a second fee.** By default the
  checklist follows the last packet that was shipped, so give the number of the last one that the
  firm filed.
- **A check that comes late can leave a page missing, with nothing owed for it.** It changes the
  checklist that a later check was compared with, and there's no warning. Another check mends that.
- **A lost parcel isn't always made up for.** If a page's last check found its current edition, a
  later lost parcel doesn't make it go again. A firm that took the page out has to send another
  check.
- **A check can't mend a `start_release` that was too low,** so the firm is charged for pages that
  it has. The only cure is to withdraw the order before its first shipment.

A request is given 30 s. These times are on four cores:
- **`/owed` slows with a volume's size and history,** and a smaller `limit` helps. For 25 empty
  binders it takes about 6 s at 20,000 pages and 18 s at 50,000, and times out at 100,000. At 10,000
  pages, it takes about 3 s after 200,000 changes and 15 s after 1,400,000.
- **Nothing limits an order's checks, so one firm can slow `/owed` for staff.** With 100 checks of
  10,000 pages, its packet takes about 1 s. With 2,000, `/owed` takes about 12 s, and its packet can
  time out.
- **Lost parcels slow a packet,** to about 3 s with 130 of 10,000 pages. Every parcel slows the
  checklist, to about 3 s after 200 of that size.

## What's proved, and what's only tested
### Proved
The proofs cover the calculation, after any sequence of releases, shipments, losses and checks. Most
are marked "Promise" in src/ledger/. They go by our records, so a parcel counts as filed in turn
unless it's recorded as lost, and a check counts as true. They also take it that a check names no
edition from after its packet.
- Following a packet leaves exactly the current pages, whether the firm filed all, some or none of
  each lost parcel. The one exception is the limit above on a lost parcel that isn't made up for.
- A packet encloses a current page exactly when the binder lacks it, and never one that has since
  been replaced or removed. It lists no page twice, and has no needless step.
- An edition that has been shipped on the order is free, and any other costs its release's price. So
  a loss adds nothing to the price of the pages.
- The fee is 500 cents or 0, as described above and in rule 4 of NOTES.md. Recording a loss never
  brings it. A packet that has it holds a page that once reached the binder, and that would be owed
  even if no parcel had been lost.
- Whatever had happened to a binder, a check that truly names every page that differs from the
  checklist leads to exactly the current pages. That needs checks to arrive in the order that they
  were made, and the checklist not to have changed meanwhile. An overruled page is left out of this.
- A check changes no step at a page that it doesn't name, and nothing that has been shipped.
- A packet needs at most two changes, two shipments and one check for each page, and leaving out the
  rest changes no step.
- A release's changes pass their test exactly when they add only missing pages, replace or remove
  only pages that are there, and name no page twice.

These are proved of the routes:
- A packet has the calculation's steps and fee, and its charge is its steps' total plus that fee.
- A shipment is saved only if it's the packet that's owed, on an active order, with the quoted code.
- Below its heading, a sheet has one line for each step that it's given. The line names the page,
  and either the edition to put in or that the page is to be removed.
- No route saves a shipment, loss, check, release or invoice without first asking for a lock.

### Checked by the database at each write
Postgres refuses to alter a release, a check, an invoice or a shipment, except to record a
shipment's loss and its invoice once each. It refuses a second charge for an edition, a shipment
that's out of turn, and a shipment or an invoice that doesn't add up. It doesn't check that a
shipment's steps and fee are the ones that were owed. The top of src/database.stet lists all of its
rules.

### Only tested
The proofs can't see what SQL does, so it's only tested that the right records are read and that the
answer is saved. Everything else is only tested too, including:
- who may see and do what, and that one firm can't learn another's business from a reply, apart from
  the gaps in its ids.
- that the locks keep writers apart, and that a retry after a crash ships and bills once.
- that a good shipment is accepted, and that a changed packet gets another code.
- the checklist, which checks are refused, and the `overruled` list.
- what's shown as owed and billable, what an invoice takes, the lists' filters, the order of pages,
  and the rest of a sheet's wording.

The tests compare generated histories with a model of firms who file real binders, and compare what
SQL reads with what the proofs take it to read. They try races, and some but not all of the possible
crashes. `stet prove` checks the proofs, and `stet test --scripts` runs the tests, with releases and
checks of 10,000 pages. After `stet build`, `slow/run` tries the longest histories.
