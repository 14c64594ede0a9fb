# Reviews

## 2027-01-07, of 6073f48
I ran the built program on Postgres 15, with four cores, and found two bugs. Both need large input.
I found no wrong step, charge or fee, and no way for a firm to see or change another's records.

### What I tried
- 500 random histories of 45 releases, shipments, losses and checks, against a model of NOTES.md's
  rules. The packet and a checklist were compared after each event, and the invoice at the end.
- The routes for a firm's records as a stranger, as another firm and in each role. Odd labels,
  names, tracking numbers, integers and cursors. Paging through 600 orders.
- Repeats with an `Idempotency-Key`, 16 callers racing to ship one packet or to bill one firm, 32
  packers on small packets, and `kill -9` while six were shipping. Nothing was lost or done twice.
- Plain SQL against the database's rules, an invoice of 5,200 shipments, a volume of 200,000 pages,
  and two orders that took every release of a long history.

### Bugs
**1. A firm that has kept up with a long history can never be shipped to again, and `/owed` fails
with it.**
- Input: release 1 adds 10,000 pages, and a firm orders with `start_release` 0. Releases 2 to 131
  each replace all of them. The firm is shipped a packet after each of releases 1 to 130. Then ask
  for `GET /orders/:id/packet`.
- Right answer: 10,000 steps from release 130 to 131. Each release is within NOTES.md's limits, and
  the volume has 1,310,000 changes, where README.md gives 1,400,000 as tested. A new order on the
  same volume gets its packet in 0.7 s.
- What it did: 507, "this needs more than a request's memory limit of 268435456 bytes: ask for less
  at a time". There's no way to ask for less. `POST /shipments` is a 500, and
  `GET /owed?volume_id=…` is a 507, so staff lose the other firms' lines on that page too. A check
  doesn't clear it, nor does a restart, and an order with shipments can't be withdrawn.
- A second order, whose first parcel was lost and sent again, failed the same way at release 130.
  Both had been shipped 1,300,000 pages. On the way there, a packet slowed from 0.5 s at release 10
  to 1.4 s at release 50, and 2.5 s at release 100.

**2. Packers who record large parcels for different firms at once are refused.**
- Input: on a new database, release 1 adds 10,000 pages, and 24 firms order with `start_release` 0.
  Get each packet's code. Then eight callers send the 24 `POST /shipments`, each for its own firm.
- Right answer: 24 replies of 201. Nothing changes any of these packets, and one caller records them
  all in 17 s, at 0.7 s each.
- What it did: in each of six runs, four to seven got 503, "it can't be done now", and a run took 28
  to 48 s. Those that I timed had waited 18 to 28 s. The server wasn't turning callers away for load:
  its log says "A transaction conflicted with others on every try, so it was rejected".
- A refused parcel isn't saved, so no money is wrong. With 5,000 pages all were recorded, though one
  waited 10 s.

### For the owner to decide
README.md or NOTES.md allows each of these, but each could hurt a firm. I saw them all. The first
five start as TICKET.md's cases do: packet 1 replaces 1-1, removes 1-2 and adds 1-4, for 40 cents.
1. **A firm pays the fee for a lost parcel if the loss is recorded late** (open question 2). Packet 1
   never comes, and a check after it names its three pages. Packet 2 ships with the fee, and then
   packet 1 is recorded as lost. `/billable` shows 540 cents, and nothing points to a credit.
   SPEC.md says that such pages are never billed again.
2. **Correcting a check can bring the fee for a page that never came.** Packet 1 is lost, and a check
   after it wrongly finds 1-4@2. Packet 2 ships the rest. The firm corrects itself with a check after
   packet 2, as step 1 of "Checking a binder" tells it to, and 1-4 goes again for 500 cents. The same
   correction after packet 1 makes it free.
3. **Repeating a check while its parcel is in the post can cost a second fee.** A check finds 1-4
   missing, and packet 2 ships with the fee. `GET /orders/:id/binder` now answers with `after_packet`
   2, though the firm hasn't had it. A check that copies that number brings another 500 cents.
4. **A check that comes late can leave a page missing, with nothing owed for it.** One check finds
   1-4 missing. The page turns up, and a second check says so, but is delayed. The page goes again,
   and a third check doesn't name it, since the checklist lacks it too. Once the second arrives, the
   packet leaves 1-4 out. The late check is accepted with no warning.
5. **A lost parcel isn't always made up for.** A check finds 1-4 missing, packet 2 ships it, another
   check after packet 1 finds 1-4@2, and packet 2 is lost. Nothing is owed. A firm that had taken
   1-4 out to file packet 2 must send another check.
6. **A check can't mend a `start_release` that was too low.** A firm that has release 2 orders from
   1. A check that finds a page from release 2 is refused with `no_such_edition`, and the packet
   charges for those pages. The only cure is to withdraw the order before it ships.
7. **`/owed` also slows with a volume's size.** For 25 empty binders it took 6 s at 20,000 pages and
   18 s at 50,000, and gave 504 at 100,000.

## 2027-01-07, of 6e0a513
A second review of the same code, on Postgres 15 with four cores, which looked where the first
didn't. I found one more bug, which takes hundreds or thousands of checks on one order. I found no
wrong step, charge or fee. I didn't retry the two bugs above, and the code hasn't changed since.

### What I tried
- Two servers on one database, with eight callers writing and retrying by `Idempotency-Key` for a
  minute, while Postgres cut their connections some 500 times. Each accepted write was saved once,
  and the invoices equalled the shipments. Then `pg_dump`, a restore and more work on that data.
- An upgrade from the build before the fee, with its packet codes, keys and shipments.
- Races to enter one release, place one order and use one tracking number, and a withdrawal against a
  shipment. Eight editors at once, and eight firms checking. Four packers on 1,000 firms, beside
  larger parcels, releases and invoices. One key used by another firm, body, path or token.
- Releases, parcels, losses and checks of 10,000 pages, read with a firm's own token, on databases of
  several shapes. A parcel of 300,000 pages. Paging and billing 5,000 firms with 120,000 shipments.
- Odd titles on the sheet, the filing order of odd labels, malformed checks, and README.md's examples.

### Bugs
**1. An order with many checks can't be withdrawn, once other firms have sent checks too.**
- Input: release 1 adds 10,000 pages. 200 firms order with `start_release` 1, and each sends one
  check after packet 0, of 20 pages picked at random. One more firm orders, and sends 6,000 such
  checks. Run `analyze`, or wait for Postgres to. Then send `DELETE /orders/:id` for that last order.
- Right answer: 204. NOTES.md says that an order with no shipments can be withdrawn with its checks,
  and TICKET.md that it may have any number of them. Without the other 200 firms, the same
  withdrawal takes 0.3 s.
- What it did: 503, "it can't be done now", after 30 s, and again after a restart. Nothing is
  deleted. The firm can pause the order, but can't place it again with another `start_release`.
- It failed the same way with 1,000 checks of 500 pages beside 50 other firms, and with 200 checks of
  10,000 pages beside 200. That's only twice what README.md gives as tested. Alone, or beside five
  other firms, those 200 checks were withdrawn in under 4 s.

### For the owner to decide
The documents allow each of these, or don't say. I saw them all, and they're numbered on from the
seven above.

8. **A check with too high an `after_packet` can't be corrected by one with the right number.** Start
   as TICKET.md's cases do, and ship 1-5 as packet 2, which is still in the post. A check after packet
   2, the checklist's default, wrongly finds 1-4 missing. The firm corrects it after packet 1, as step
   1 of "Checking a binder" says. That gets 201, and the checklist after packet 1 shows 1-4@2, but the
   packet still sends 1-4 for 500 cents. With the findings swapped, 1-4 is missing and nothing is owed.
   Nothing tells the firm that its correction was overruled.
9. **One firm's checks can slow `/owed` for staff.** Nothing limits them, and one firm sent 2,000
   checks of 10,000 pages in eight minutes. The page of `/owed` with its order then took 12 s, and its
   own packet gave 504. With 1,000 checks, those took 7 s and 13 s.
10. **A search for a parcel can list everyone's.** For staff, `GET /shipments?tracking=` with an empty
    value lists all parcels, and so does `?subscriber_id=…`, which that route doesn't have. A script
    that takes the first item would record the wrong firm's parcel as lost, and a loss is final.
