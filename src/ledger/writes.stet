// A method for each write that the routes allow. Each has to keep the Ledger's own claims true.
part of ledger

pub fn Ledger.new() -> Ledger { Ledger {} }

// ## Releases and orders

// Returns false if the release is refused.
pub fn Ledger.add_release(edit self, edits: [Edit], cents_per_page: PagePrice) -> Bool {
  if pages.first_mistake(@history.changes, edits) is not none { return false }

  spec before = @history
  release = @latest_release + 1
  added =
    edits.map(asked => Change { page: asked.page, release, action: asked.action, cents_per_page })
  @history.changes.extend(added)
  @latest_release = release

  prove every page: Label {
    if not is_in_doubt(@history, @shipped_through, page) {
      newest_change(@history.changes, page) == newest_change(before.changes, page)
    }
  } by {
    same_newest(@history.changes, before.changes, page)
  }

  prove @history.changes.filter(change => change.release <= @history.start_release)
    == before.changes.filter(change => change.release <= before.start_release)

  true
}

// Starts the binder afresh. Any earlier order has been withdrawn.
pub fn Ledger.place_order(edit self, start_release: Int) {
  require 0 <= start_release <= @latest_release

  @history.start_release = start_release
  @history.sent.clear()
  @history.findings.clear()
  @through_releases = [start_release]
  @shipped_through = start_release

  prove every page: Label {
    if not is_in_doubt(@history, @shipped_through, page) {
      @history.edition_at_start(page) == edition(@history.changes, page)
    }
  } by {
    same_newest(
      @history.changes.filter(change => change.release <= start_release),
      @history.changes,
      page,
    )
  }
}

// ## Shipments and losses

// Ships the packet that's worked out from the pages in doubt, and returns its steps.
pub fn Ledger.ship(edit self) -> List<Step> {
  // Promise: the binder is then up to date at every page.
  claim every page: Label { @history.held(page) == edition(@history.changes, page) }

  spec before = @history
  steps = @steps_from(@part_in_doubt())
  if steps.is_empty() { return steps }

  packet = @through_releases.size
  @history.sent.extend(steps.map(step => as_sent(step, packet)))
  @through_releases.push(@latest_release)
  @shipped_through = @latest_release

  prove every page: Label {
    @history.held(page) == after_following(steps, page, before.held(page))
  } by {
    filed_after(before.baseline(page), before.sent, steps, packet)
  }

  steps
}

fn as_sent(step: Step, packet: Int) -> Sent {
  Sent { packet, page: step.page, put_in: step.put_in, is_lost: false }
}

// Marks one step as lost, by its position among all that were shipped. A parcel's loss marks each
// of its steps.
pub fn Ledger.lose_step(edit self, at: Int) {
  require 0 <= at < @history.sent.size

  // Promise: it's safe to record a loss. Whatever the binder may have held, it still may.
  claim every page: Label {
    every found: Int? {
      not (old @history).may_hold(page, found) or @history.may_hold(page, found)
    }
  }

  // Promise: a loss never brings the handling fee.
  claim every page: Label {
    not brings_fee(@history, page) or brings_fee(old @history, page)
  }

  spec before = @history
  @history.sent[at].is_lost = true

  prove every page: Label {
    if page != before.sent[at].page { @history.held(page) == before.held(page) }
  } by {
    filed_by_page(before.baseline(page), before.sent)
    filed_by_page(before.baseline(page), @history.sent)
  }

  prove every page: Label {
    every found: Int? {
      not before.may_hold(page, found) or @history.may_hold(page, found)
    }
  } by {
    loss_widens(before.baseline(page), before.sent, @history.sent)
  }

  prove every page: Label { not brings_fee(@history, page) or brings_fee(before, page) } by {
    loss_keeps_last_shipment(before.sent, @history.sent, page, edition(before.changes, page))
  }
}

// ## Checks

// Records a check. It may follow any packet, and needn't be true.
pub fn Ledger.add_check(edit self, packet: Int, findings: [Finding]) {
  require 0 <= packet < @through_releases.size
  require findings.all(finding => {
    finding.after_packet == packet
      and not (finding.release is some(release) and release > @through_releases[packet])
  })

  // Promise: it changes no shipment.
  claim @history.sent == old @history.sent

  // Promise: it changes no step at a page that it doesn't name.
  claim every step: Step {
    findings.any(finding => finding.page == step.page)
      or is_called_for(@history, step) == is_called_for(old @history, step)
  }

  // Promise: a true check mends the binder. Say that each page really held what the check says, or
  // else what the checklist did. Whatever the later packets then leave is something that
  // `steps_from` mends. A page that has been checked after a later packet goes by that check.
  claim every page: Label {
    if (old @history.findings).all(other => other.page != page or other.after_packet <= packet) {
      every found: Int? {
        if may_become(
          as_reported(old @history, packet, findings, page),
          packet,
          @history.sent,
          page,
          found,
        ) {
          @history.may_hold(page, found)
        }
      }
    }
  }

  spec before = @history
  @history.findings.extend(findings)

  prove every page: Label {
    @history.baseline(page) == before.baseline(page)
      or (last_finding(findings, page) is some(finding)
        and @history.baseline(page)
          == Baseline { page, release: finding.release, checked_after: packet }
        and not (before.baseline(page).checked_after is some(place) and place > packet))
  } by {
    last_finding_of_both(before.findings, findings, page)
  }

  prove every page: Label {
    if before.findings.all(other => other.page != page or other.after_packet <= packet) {
      every found: Int? {
        not may_become(
          as_reported(before, packet, findings, page),
          packet,
          before.sent,
          page,
          found,
        ) or @history.may_hold(page, found)
      }
    }
  } by {
    last_finding_of_both(before.findings, findings, page)
    last_finding_until(before.findings, packet, page)
    later_packets(
      @history.baseline(page),
      before.sent,
      packet,
      as_reported(before, packet, findings, page),
    )
  }
}

// What the check says is at this page, or else what the checklist shows there.
spec fn as_reported(history: History, packet: Int, findings: [Finding], page: Label) -> Int? {
  finding = last_finding(findings, page) else return on_checklist(history, packet, page)
  finding.release
}

// What the checklist shows at this page after this packet.
spec fn on_checklist(history: History, packet: Int, page: Label) -> Int? {
  History {
    ..history,
    sent: history.sent.filter(step => step.packet <= packet),
    findings: history.findings.filter(finding => finding.after_packet <= packet),
  }.held(page)
}

// Whether a page that really held `real` after this packet could hold `found` once the firm has
// followed the later ones. It may have skipped any step of a lost parcel.
spec fn may_become(real: Int?, packet: Int, sent: [Sent], page: Label, found: Int?) -> Bool {
  last = sent.last() else return found == real
  is_later = last.page == page and last.packet > packet
  (is_later and found == last.put_in)
    or ((last.is_lost or not is_later)
      and may_become(real, packet, sent[..sent.size - 1], page, found))
}
