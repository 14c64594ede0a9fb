# Notes

## Open questions
There are none.

## Rules that must always hold
1. Following a packet's instructions leaves exactly the current pages in my binder, whether I filed
   all, some or none of each lost parcel, so long as I filed nothing out of turn, or have since
   checked the binder (rule 8).
2. A packet never includes a page that has since been replaced or removed.
3. Once a parcel is recorded as lost, I'm never billed again for the pages that I'm owed because of
   it, even as a handling fee. This is about recorded losses, so it undoes no earlier shipment's fee.
4. I'm never billed twice for anything: I pay for an edition of a page when it's first shipped to me
   and never again, and a charge is on one invoice.
5. What's recorded as shipped to me is what the warehouse packed, under a standing order of mine.
6. No other firm sees or changes my orders, shipments, checks or invoices.
7. Removing what a lost parcel may have left changes neither the pages that I'm sent nor what I pay.
8. Whatever had happened to my binder, if my check truly names every page that differs from the
   checklist, following my later packets leaves exactly the current pages.
9. A check changes no step at a page that it doesn't name, and no recorded shipment or invoice.
10. The handling fee changes no step of any packet, and no page's price.
11. A shipment's `cents` is the sum of its steps' plus one fee at most, and never changes once it's
    recorded.
12. However many parcels I've been shipped, I can get my next one, with the same steps, prices and
    fee as the other rules give.
13. A list never holds an item that doesn't match a filter that I sent.
14. Packers who work at once never record one packet twice, or one that has gone stale.

## Other rules
- `after` and `limit` aren't filters. An empty `after` asks for the first page, and the checklist
  takes neither.
- A page's label has 1 to 32 letters, digits, dots and hyphens, and case matters. The numbers in it
  sort by value, so 2-9 is filed before 2-10 and 2-010. Those two are different pages. Roman
  numerals sort as letters.
- A volume's releases are numbered from 1, and entered in turn. One has 1 to 10,000 changes, and a
  price of 0 to 1,000,000 cents a page.
- A release is final. A mistake is mended by the next one, and its price can't be changed.
- A firm has one order, and so one binder, for each volume. Its `start_release` is the release that
  the binder is already up to date with, or 0 for an empty one, which is charged for every page.
- A paused order can't be shipped to, and still shows what it's owed.
- A parcel holds one packet, and has a tracking number that no other has.
- The warehouse records a parcel before it leaves. If a release, a loss or a check has changed the
  packet since it was packed, even just its fee, the shipment is refused with `stale_packet`, and is
  packed again.
- A release, loss, check or pause that comes while a parcel is being recorded waits for it, if it's
  for that volume or order, and then counts toward the next packet.
- A packet that only removes pages is still shipped, for its instructions, and is free.
- A parcel counts as filed until it's recorded as lost, which can be at any time, even after later
  ones. The next packet then fills the gaps.
- A lost parcel may have been filed all the same. So a packet also removes each page that isn't
  current, was enclosed in a lost parcel, and since the last such parcel has had no step in one that
  isn't lost, and no check. Its `take_out` is the edition in that last lost parcel, unless the page
  was to be removed anyway. It's a removal like any other. Each sheet says to go on if the page
  isn't there.
- A loss is final. If the parcel turns up, the firm throws it away, as each sheet says. The firm
  also throws away a packet that comes after it has filed a higher number, and reports it lost.
- A sheet has the volume's title on one line, with a space for each line break or control character.
- A shipment can be billed as soon as it's recorded. An invoice takes all of a firm's unbilled
  charges, and is final. Payments, credits, tax and postage are outside this service.

### Checks
- The checklist after a packet is what the records say the binder held after that packet and any
  checks at that point, with lost parcels unfiled. Packet 0 is the order's start.
- A check names 1 to 10,000 pages, each once. Each was added or replaced in the release that's given,
  or in any if that's null, no later than the packet's `through_release`, or `start_release` for 0.
- An entry that leaves out `release` is a 400, since taking it as missing could charge for the page.
- A check's 400s come before its 409. The `field` of `no_such_edition` is like `pages[3]`, and that
  of `page_listed_twice` is like `pages[3].page`. Both count from 0.
- The firm or the office may send a check, even on a paused order. It's final, and is corrected by
  another. An order with no shipments can still be withdrawn, and its checks go with it.
- A check counts from just after packet `after_packet`, whenever it reaches us. Checks at the same
  place go in the order received.
- Only the reply to a new check has `overruled`. A repeat under an `Idempotency-Key` gets the list as
  it first was.
- At each page that it names, it overrules everything earlier, including lost parcels and what they
  may have left, even if the loss is recorded afterward. Higher-numbered packets count on top of it.
- If a check found the current edition, a later lost parcel that held it again isn't made up for. A
  firm that left that instruction half done sends another check.
- An edition that has been shipped on the order goes again free, however often it's asked for. Any
  other costs its release's price, even if the binder was supposed to start with it.
- Checks are numbered across all firms, as orders are.

### The handling fee
- A packet carries a flat 500 cents if it encloses an edition again because a check found that page
  missing or out of date, whoever sent the check, and whenever. A removal brings no fee, and nor does
  an edition that has never been shipped on the order.
- A page brings no fee if the last parcel that held that edition is recorded as lost, even if a check
  also finds it missing, before or after the loss is recorded.
- So if a parcel that carries the fee is lost, that fee stands, and its pages go again without one.
- But once a check after that parcel or a later one has found the edition in the binder, the loss is
  behind it, and a check after a higher packet brings the fee as usual. Of the checks of a page after
  the same packet only the last counts for this, since it may be correcting the others.
- The fee is billed with its shipment, even if all of the pages are free. Shipments from before
  there was a fee have none.

### Decided by the owner
- A lost parcel's first charge stands, whether or not it has been invoiced. Its pages go again free.
- A check brings no fee for a lost parcel's pages, up to the line that "The handling fee" draws.
- A fee stands if the loss is recorded only after the fee's parcel was shipped. Any credit is the
  office's to give, outside this service.
- A new edition is owed because of its release, so it's charged, even if it replaces a lost page.
  There's no credit for the page that never came.
- Each release sets a price per page, in cents. A firm doesn't pay for a page that it skips.
- A paused order gets its lost pages once it's resumed. They stay free, and the rest of that packet
  is charged.
- Ids of orders, shipments and invoices are numbered across all firms, so the gaps in a firm's own
  ids count the others'.
- An order's `start_release` is final after its first shipment. If it was too high, a check puts the
  binder right. Otherwise the only way to start again is a new account for the firm.
