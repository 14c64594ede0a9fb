# Notes

## Open questions
There are none.

## Rules that must always hold
They're worded from a firm's side.
1. Following a packet's instructions leaves exactly the current pages in my binder, whether I filed
   all, some or none of each lost parcel, so long as I filed nothing out of turn.
2. Whatever had happened to my binder, if my check truly names every page that differs from the
   checklist, following my later packets leaves exactly the current pages. A check changes no step
   at a page that it doesn't name, and no recorded shipment or invoice.
3. A packet never includes a page that has since been replaced or removed.
4. Once a parcel is recorded as lost, I'm never billed again for the pages that I'm owed because of
   it, even as a handling fee. The owner has decided how far that goes:
   - A page is owed because of a loss if the last parcel that held that edition is recorded as lost,
     even if a check also finds it missing, before or after the loss is recorded.
   - That ends once a check after that parcel or a later one finds the edition in the binder. A
     check after a higher packet then brings the fee as usual. Of a page's checks after the same
     packet, only the last counts for this, since it may be correcting the others.
   - A new edition is owed because of its release, so it's charged even if it replaces a lost page.
   - What has been shipped stays charged, invoiced or not. That includes the lost parcel's own pages
     and fee, and the fee on any parcel that was shipped before the loss was recorded.
5. I'm never billed twice for anything. I pay for an edition of a page when it's first shipped to me
   and never again, and a charge is on one invoice.
6. A shipment's `cents` is the sum of its steps' plus one fee at most, and never changes once it's
   recorded.
7. What's recorded as shipped to me is what the warehouse packed, under a standing order of mine.
   Even packers who work at once never record one packet twice, or one that has gone stale.
8. However many parcels I've been shipped, I can get my next one.
9. No other firm sees or changes my orders, shipments, checks or invoices.
10. A list never holds an item that doesn't match a filter that I sent.

## Other rules
### Volumes and orders
- A page's label has 1 to 32 letters, digits, dots and hyphens, and case matters. The numbers in it
  sort by value, so 2-9 is filed before 2-10 and 2-010. Those two are different pages. Roman
  numerals sort as letters.
- A volume's releases are numbered from 1, and entered in turn. One has 1 to 10,000 changes, and a
  price of 0 to 1,000,000 cents a page. A mistake in one is mended by the next.
- A firm has one order, and so one binder, for each volume. Its `start_release` can't be changed, so
  after a shipment the only way to start again is a new account.
- A paused order can't be shipped to, and still shows what it's owed. It gets that once it's
  resumed, and any lost pages are still free.

### Parcels and invoices
- No two parcels have the same tracking number, and case matters in it.
- If a release, a loss or a check has changed a packet since it was packed, even just its fee, the
  shipment is refused with `stale_packet`.
- A release, loss, check or pause that comes while a parcel is being recorded waits for it, if it's
  for that volume or order, and then counts toward the next packet.
- A packet that only removes pages is still shipped, for its instructions, and is free.
- A loss can be recorded at any time, even after later parcels. It's final, so if the parcel turns
  up, the firm throws it away, as each sheet says.
- A packet removes each page that isn't current, was enclosed in a lost parcel, and since the last
  such parcel has had no check, and no step in one that isn't lost. Its `take_out` is the edition in
  that last lost parcel, unless the page was to be removed anyway. Each sheet says to go on if the
  page isn't there.
- A sheet has the volume's title on one line, with a space for each line break or control character.
- A packet, a shipment and a line of `/owed` show the fee as `handling_cents`, which their `cents`
  includes. The parcel's sheet has a line for it.
- A check brings the fee whoever sent it, and whenever it arrives. It costs nothing until its parcel
  is shipped.
- A shipment can be billed as soon as it's recorded, with its fee, even if all of its pages are
  free. Payments, credits, tax and postage are outside this service.

### Checks
- The checklist after a packet is what the records say the binder held after that packet and any
  checks at that point, with lost parcels unfiled. Packet 0 is the order's start.
- A check names each page once. Each was added or replaced in the release that's given, or in any if
  that's null, no later than the packet's `through_release`, or `start_release` for packet 0.
- An entry that leaves out `release` is a 400, since taking it as missing could charge for the page.
- A check's 400s come before its 409. The `field` of `no_such_edition` is like `pages[3]`, and that
  of `page_listed_twice` is like `pages[3].page`. Both count from 0.
- A check may be sent on a paused order.
- A check counts from just after packet `after_packet`, whenever it reaches us, and checks at the
  same place go in the order received. At each page that it names, it takes the place of everything
  earlier, including what lost parcels may have left, even if the loss is recorded afterward.
  Higher-numbered packets count on top of it.
- `overruled` is in filing order, and lists a page whatever either check found there. Only the reply
  to a new check has it, and a repeat under an `Idempotency-Key` gets the list as it first was.

### Lists and ids
- The 400 for an empty or unknown filter names it as `field`. The checklist's query is as strict.
- `after` and `limit` aren't filters. An empty `after` asks for the first page, and the checklist
  takes neither.
- Orders, shipments, checks and invoices are numbered across all firms, so the gaps in a firm's own
  ids count the others'.
