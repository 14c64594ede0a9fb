# Notes

## Open questions
None.

## Rules that must always hold
1. Following a packet's instructions leaves exactly the current pages in my binder, whether I filed
   all, some or none of each lost parcel, so long as I filed nothing out of turn.
2. A packet never includes a page that has since been replaced or removed.
3. I'm never billed again for pages that I'm owed because a parcel was lost.
4. I'm never billed twice for anything: a page is charged once, and a charge is on one invoice.
5. What's recorded as shipped to me is what the warehouse packed, under a standing order of mine.
6. No other firm sees or changes my orders, shipments or invoices.
7. Removing what a lost parcel may have left changes neither the pages that I'm sent nor what I pay.

## Other rules
- A page's label has 1 to 32 letters, digits, dots and hyphens, and case matters. The numbers in it
  sort by value, so 2-9 is filed before 2-10 and 2-010. Those two are different pages. Roman
  numerals sort as letters.
- A volume's releases are numbered from 1, and entered in turn. One has 1 to 10,000 changes, and a
  price of 0 to 1,000,000 cents a page.
- A release is final. A mistake is mended by the next one, and its price can't be changed.
- A firm has one order, and so one binder, for each volume. Its `start_release` is the release that
  the binder is already up to date with, or 0 for an empty one, which is charged for every page.
- A paused order can't be shipped to, and still shows what it's owed.
- A parcel holds one packet, and has a tracking number that no other has.
- The warehouse records a parcel before it leaves. If a release or a loss has changed the packet
  since it was packed, the shipment is refused with `stale_packet`, and has to be packed again.
- A packet that only removes pages is still shipped, for its instructions, and is free.
- A parcel counts as filed until it's recorded as lost, which can be at any time, even after later
  ones. The next packet then fills the gaps.
- A lost parcel may have been filed all the same. So a packet also removes each page that isn't
  current, was enclosed in a lost parcel, and since the last such parcel has had no step in one that
  isn't lost. Its `take_out` is the edition in that last lost parcel, unless the page was to be
  removed anyway. It's a removal like any other. Each sheet says to go on if the page isn't there.
- A loss is final. If the parcel turns up, the firm throws it away, as each sheet says. The firm
  also throws away a packet that comes after it has filed a higher number, and reports it lost.
- A sheet has the volume's title on one line, with a space for each line break or control character.
- A shipment can be billed as soon as it's recorded. An invoice takes all of a firm's unbilled
  charges, and is final. Payments, credits, tax and postage are outside this service.

### Decided by the owner
- A lost parcel's first charge stands, whether or not it has been invoiced. Its pages go again free.
- A new edition is owed because of its release, so it's charged, even if it replaces a lost page.
  There's no credit for the page that never came.
- Each release sets a price per page, in cents. A firm doesn't pay for a page that it skips.
- A paused order gets its lost pages once it's resumed. They stay free, and the rest of that packet
  is charged.
- Ids of orders, shipments and invoices are numbered across all firms, so the gaps in a firm's own
  ids count the others'.
- An order's `start_release` is final after its first shipment. If it was wrong, the only way to
  start again is a new account for the firm.
