// What the next packet holds, and what its pages cost.
part of ledger

// The packet, as the routes work it out. These claims are about the whole history.
pub fn Ledger.steps_from(self, part: History) -> List<Step> {
  proved require is_part_in_doubt(part, @history, @shipped_through)

  // Promise: following the instructions leaves exactly the current pages, including those left out.
  claim every page: Label {
    after_following(result, page, @history.held(page)) == edition(@history.changes, page)
  }

  // Promise: it does so whether the firm filed all, some or none of each lost parcel.
  claim every page: Label {
    every found: Int? {
      if @history.may_hold(page, found) {
        after_following(result, page, found) == edition(@history.changes, page)
      }
    }
  }

  // Promise: leaving pages out changes no step. Each puts in the current edition or removes a
  // withdrawn page, none is needless, and an edition that has been shipped before is free.
  claim every step: Step { result.has(step) == is_called_for(@history, step) }

  // Promise: no page is listed twice.
  claim every page: Label { result.count(step => step.page == page) <= 1 }

  // Promise: a current page is enclosed just if it hasn't arrived, whatever removals have been
  // shipped.
  claim every page: Label {
    if edition(@history.changes, page) is some(release) {
      result.any(step => step.page == page)
        != has_arrived(@history.baseline(page), @history.sent, release)
    }
  }

  // Promise: losses make no difference to the charges. A firm pays for each current page that was
  // printed since its last shipment. It pays for no other, unless a check shows that it lacks one
  // that it was supposed to start with, and that has never been shipped.
  claim every step in result {
    if newest_change(@history.changes, step.page) is some(newest)
        and newest.action is not :remove
        and (newest.release > @shipped_through
          or is_first_shipment_of_start(@history, step.page, newest.release)) {
      step.cents == newest.cents_per_page
    } else {
      step.cents == 0
    }
  }

  // Promise: each of those newly printed pages is in the packet.
  claim every page: Label {
    if edition(@history.changes, page) is some(release) and release > @shipped_through {
      result.any(step => step.page == page)
    }
  }

  prove every page: Label { reads_the_same(part, @history, @shipped_through, page) } by {
    part_reads_the_same(part, @history, @shipped_through, page)
  }

  prove every page: Label {
    if edition(@history.changes, page) is some(release) {
      (@history.held(page) == release)
        == has_arrived(@history.baseline(page), @history.sent, release)
    }
  } by {
    if edition(@history.changes, page) is some(release) {
      stays_filed(@history.baseline(page), @history.sent, release)
    }
  }

  prove every page: Label {
    if @history.outgoing(page) == edition(@history.changes, page) {
      every found: Int? {
        not @history.may_hold(page, found) or found == @history.held(page)
      }
    }
  } by {
    if edition(@history.changes, page) is some(release) {
      stays_filed(@history.baseline(page), @history.sent, release)
    } else {
      stays_empty(@history.baseline(page), @history.sent)
    }
  }

  part.steps()
}

// ## The promises' terms

// The step is the one that `whole` calls for at its page.
spec fn is_called_for(whole: History, step: Step) -> Bool {
  step.take_out == whole.outgoing(step.page)
    and step.put_in == edition(whole.changes, step.page)
    and step.put_in != step.take_out
    and step.is_resent == (step.put_in is some(release) and whole.was_shipped(step.page, release))
    and if step.is_resent or step.put_in is none {
      step.cents == 0
    } else {
      newest_change(whole.changes, step.page)?.cents_per_page == step.cents
    }
}

// The binder had this edition at its start or last check, or it came since in a parcel that isn't
// lost.
spec fn has_arrived(base: Baseline, sent: [Sent], release: Int) -> Bool {
  base.release == release or any step in sent {
    is_after_baseline(step, base) and step.put_in == release and not step.is_lost
  }
}

// A check names this page. The binder was supposed to start with this edition, which has never been
// shipped.
spec fn is_first_shipment_of_start(history: History, page: Label, release: Int) -> Bool {
  history.findings.any(finding => finding.page == page)
    and history.edition_at_start(page) == release
    and not history.was_shipped(page, release)
}
