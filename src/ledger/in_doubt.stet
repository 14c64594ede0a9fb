// What the SQL in histories.stet is taken to read: just the pages that are in doubt, and only the
// last of what happened to each. It's kept apart from that SQL, so that a test can compare the two.
part of ledger

// This is what `histories.for_next_packet` reads in SQL.
pub fn Ledger.part_in_doubt(self) -> History {
  claim is_part_in_doubt(result, @history, @shipped_through)

  // Promise: however often a page has changed, at most two of its changes are read: one from before
  // the order began, and one from since.
  claim every one in result.changes {
    every other in result.changes {
      one.page != other.page
        or (one.release <= result.start_release) != (other.release <= result.start_release)
        or one == other
    }
  }

  // Promise: however often it has been checked, one finding is read.
  claim every one in result.findings {
    every other in result.findings { one.page != other.page or one == other }
  }

  // Promise: however often it has been shipped, at most two of its steps are read.
  claim every page: Label { result.sent.count(step => step.page == page) <= 2 }

  sent = last_steps(@history.sent)

  // Without this step, the first claim needs a long search.
  prove every page: Label { keeps_pages_whole(@history, @shipped_through, sent, page) } by {
    filter_keeps_pages_whole(@history, @shipped_through, sent, page)
  }

  History {
    changes: @history.changes.filter(
      change => is_in_doubt(@history, @shipped_through, change.page)
        and is_among_last_changes(@history, change)
    ),
    start_release: @history.start_release,
    sent: sent.filter(step => is_in_doubt(@history, @shipped_through, step.page)),
    findings: @history.checked().values(),
  }
}

// `part` has the last shipments, changes and findings of the pages in doubt, and nothing else.
// Only each page's own shipments have to be in order, since SQL returns the rest in any order.
spec fn is_part_in_doubt(part: History, whole: History, shipped_through: Int) -> Bool {
  part.start_release == whole.start_release
    and (every page: Label {
      last_finding(part.findings, page) == last_finding(whole.findings, page)
    })
    and (every change: Change {
      part.changes.has(change)
        == (whole.changes.has(change)
          and is_in_doubt(whole, shipped_through, change.page)
          and is_among_last_changes(whole, change))
    })
    and every page: Label {
      if is_in_doubt(whole, shipped_through, page) {
        sent_at(part.sent, page) == last_steps_at(whole.sent, page)
      } else {
        sent_at(part.sent, page).is_empty()
      }
    }
}

// This is what `histories.pages_in_doubt` asks in SQL.
fn is_in_doubt(history: History, shipped_through: Int, page: Label) -> Bool {
  history.changes.any(change => change.page == page and change.release > shipped_through)
    or history.sent.any(step => step.page == page and step.is_lost)
    or history.findings.any(finding => finding.page == page)
}

// It's the last change to its page before the order began, or the last since.
fn is_among_last_changes(history: History, change: Change) -> Bool {
  not history.changes.any(later => {
    later.page == change.page
      and later.release > change.release
      and (later.release <= history.start_release) == (change.release <= history.start_release)
  })
}

// ## A page's last steps

spec fn sent_at(sent: [Sent], page: Label) -> [Sent] { sent.filter(step => step.page == page) }

// The last step at this page that arrived, and then the last lost one to enclose the page since.
spec fn last_steps_at(sent: [Sent], page: Label) -> [Sent] {
  claim every step in result { step.page == page and sent.has(step) }
  claim result.size <= 2 and result.count(step => not step.is_lost) <= 1

  last = sent.last() else return []
  earlier = last_steps_at(sent[..sent.size - 1], page)
  if last.page != page or (last.is_lost and last.put_in is none) { return earlier }
  if last.is_lost { earlier.filter(step => not step.is_lost) + [last] } else { [last] }
}

// This is what `histories.last_steps` reads in SQL.
fn last_steps(sent: [Sent]) -> List<Sent> {
  claim every page: Label { sent_at(result, page) == last_steps_at(sent, page) }

  var kept = List<Sent>()
  for at, step in sent {
    invariant every page: Label { sent_at(kept, page) == last_steps_at(sent[..at], page) }

    if step.is_lost and step.put_in is none { continue }
    staying = kept.filter(earlier => outlasts(earlier, step))
    prove every page: Label {
      sent_at(staying + [step], page) == last_steps_at(sent[..at + 1], page)
    } by {
      outlasts_by_page(kept, step, page)
    }

    kept = staying + [step]
  }

  kept
}

// The earlier step is still among the last at its page once this one has been shipped.
fn outlasts(earlier: Sent, step: Sent) -> Bool {
  earlier.page != step.page or (step.is_lost and not earlier.is_lost)
}
