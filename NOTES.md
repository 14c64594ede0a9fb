# Notes

## Open questions
- **Is a lost parcel billed at all?** SPEC.md says that its pages are never billed *again*. So the
  first charge stands, whether or not it has been invoiced, and the replacements are free.
- **What if a lost page is replaced by a later release before it's sent again?** The firm gets only
  the new page, and pays for it, since it would have been owed that page without the loss. A loss
  never makes a firm's bill larger or smaller. There's no credit for the page that it never got.
- **How are pages priced?** SPEC.md doesn't say. Each release has a price per page, in cents. A firm
  that skips a page because it was replaced doesn't pay for it.

## Rules that must always hold
1. Following a packet's instructions leaves exactly the current pages in my binder.
2. A packet never includes a page that has since been replaced or removed.
3. I'm never billed again for pages that I'm owed because a parcel was lost.
4. I'm never billed twice for anything: a page is charged once, and a charge is on one invoice.
5. What's recorded as shipped to me is what the warehouse packed, under a standing order of mine.
6. No other firm sees or changes my orders, shipments or invoices.
