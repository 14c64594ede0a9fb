// Facts that the Ledger's proofs use, grouped by the proof that needs them. None is a promise.
part of ledger

// ## For several proofs

// Dropping changes doesn't alter a page's newest, so long as that one is kept.
proof fn same_newest(a: [Change], b: [Change], page: Label) {
  require has_no_ties(b)
  require every change in a { change.page != page or b.has(change) }
  require if newest_change(b, page) is some(newest) { a.has(newest) }
  claim newest_change(a, page) == newest_change(b, page)
}

// In these three, only the steps at the page itself matter.
proof fn filed_by_page(base: Baseline, sent: [Sent]) {
  claim filed(base, sent) == filed(base, sent_at(sent, base.page))
}

proof fn stray_by_page(base: Baseline, sent: [Sent]) {
  claim stray(base, sent) == stray(base, sent_at(sent, base.page))
}

proof fn last_shipment_by_page(sent: [Sent], page: Label, put_in: Int?) {
  claim last_shipment(sent, page, put_in) == last_shipment(sent_at(sent, page), page, put_in)
}

// ## For `part_in_doubt`

// A new step displaces only steps at its own page.
proof fn outlasts_by_page(kept: [Sent], step: Sent, page: Label) {
  claim sent_at(kept.filter(earlier => outlasts(earlier, step)), page)
    == if page != step.page {
      sent_at(kept, page)
    } else if step.is_lost {
      sent_at(kept, page).filter(earlier => not earlier.is_lost)
    } else {
      []
    }

  if not kept.is_empty() { outlasts_by_page(kept[..kept.size - 1], step, page) }
}

// Leaving out the settled pages keeps all of a page's steps, or none of them.
spec fn keeps_pages_whole(whole: History, shipped_through: Int, sent: [Sent], page: Label) -> Bool {
  kept = sent_at(sent.filter(step => is_in_doubt(whole, shipped_through, step.page)), page)
  if is_in_doubt(whole, shipped_through, page) {
    kept == sent_at(sent, page)
  } else {
    kept.is_empty()
  }
}

proof fn filter_keeps_pages_whole(whole: History, shipped_through: Int, sent: [Sent], page: Label) {
  claim keeps_pages_whole(whole, shipped_through, sent, page)

  if not sent.is_empty() {
    filter_keeps_pages_whole(whole, shipped_through, sent[..sent.size - 1], page)
  }
}

// ## For `steps_from`

// At a page in doubt, the part gives the same answers as the whole. At any other, it has nothing.
spec fn reads_the_same(part: History, whole: History, shipped_through: Int, page: Label) -> Bool {
  if is_in_doubt(whole, shipped_through, page) {
    part.held(page) == whole.held(page)
      and part.stray_at(page) == whole.stray_at(page)
      and newest_change(part.changes, page) == newest_change(whole.changes, page)
      and if edition(whole.changes, page) is some(release) {
        last_shipment(part.sent, page, release) == last_shipment(whole.sent, page, release)
          and part.was_shipped(page, release) == whole.was_shipped(page, release)
      }
  } else {
    part.held(page) is none and part.stray_at(page) is none and edition(part.changes, page) is none
  }
}

proof fn part_reads_the_same(part: History, whole: History, shipped_through: Int, page: Label) {
  require is_part_in_doubt(part, whole, shipped_through), has_no_ties(whole.changes)
  require is_in_turn(whole.sent), is_never_undone(whole.sent, page, edition(whole.changes, page))
  claim reads_the_same(part, whole, shipped_through, page)

  filed_by_page(part.baseline(page), part.sent)
  stray_by_page(part.baseline(page), part.sent)
  last_shipment_by_page(part.sent, page, edition(whole.changes, page))
  two_steps_file_the_same(whole.baseline(page), whole.sent)
  if edition(whole.changes, page) is some(release) {
    two_steps_have_the_last_shipment(whole.sent, page, release)
  }

  if is_in_doubt(whole, shipped_through, page) {
    same_newest(part.changes, whole.changes, page)
    same_newest(
      part.changes.filter(change => change.release <= part.start_release),
      whole.changes.filter(change => change.release <= whole.start_release),
      page,
    )
  }
}

// A page's last two steps decide what's filed there, and what a lost parcel may have left.
proof fn two_steps_file_the_same(base: Baseline, sent: [Sent]) {
  require is_in_turn(sent)
  claim filed(base, sent) == filed(base, last_steps_at(sent, base.page))
  claim stray(base, sent) == stray(base, last_steps_at(sent, base.page))

  if not sent.is_empty() { two_steps_file_the_same(base, sent[..sent.size - 1]) }
}

// Once the page's current edition has been shipped, each later step there ships it again.
spec fn is_never_undone(sent: [Sent], page: Label, current: Int?) -> Bool {
  current is none or every at, step in sent {
    every earlier in 0..at {
      step.page != page
        or sent[earlier].page != page
        or sent[earlier].put_in != current
        or step.put_in == current
    }
  }
}

// They also include the last shipment of its current edition.
proof fn two_steps_have_the_last_shipment(sent: [Sent], page: Label, release: Int) {
  require is_never_undone(sent, page, release)
  claim last_shipment(sent, page, release)
    == last_shipment(last_steps_at(sent, page), page, release)

  if not sent.is_empty() {
    two_steps_have_the_last_shipment(sent[..sent.size - 1], page, release)
  }
}

// Once the current edition has arrived, it's filed, whatever the firm did with lost parcels.
proof fn stays_filed(base: Baseline, sent: [Sent], release: Int) {
  require is_left_alone(base, sent, release)
  claim (filed(base, sent) == release) == has_arrived(base, sent, release)
  claim if has_arrived(base, sent, release) {
    every found: Int? { not may_be_filed(base, sent, found) or found == release }
  }

  if not sent.is_empty() { stays_filed(base, sent[..sent.size - 1], release) }
}

// If no page is filed, and no lost parcel may have left one, there's none.
proof fn stays_empty(base: Baseline, sent: [Sent]) {
  claim if filed(base, sent) is none and stray(base, sent) is none {
    every found: Int? { not may_be_filed(base, sent, found) or found is none }
  }

  if not sent.is_empty() { stays_empty(base, sent[..sent.size - 1]) }
}

// ## For `handling_cents`

// This is the last shipment of a current edition, and the page's last check has since found it
// gone.
spec fn is_reported_gone(history: History, earlier: Sent) -> Bool {
  earlier.put_in is not none
    and earlier.put_in == edition(history.changes, earlier.page)
    and last_shipment(history.sent, earlier.page, earlier.put_in) == earlier
    and last_finding(history.findings, earlier.page) is some(finding)
    and finding.release != earlier.put_in
    and finding.after_packet >= earlier.packet
}

// `History.reported_gone` finds just those shipments, though it's given only the part.
proof fn gone_from_whole(
  part: History,
  whole: History,
  shipped_through: Int,
  steps: [Step],
  earlier: Sent,
) {
  require is_part_in_doubt(part, whole, shipped_through), is_in_turn(whole.sent)
  require reads_the_same(part, whole, shipped_through, earlier.page)
  require every step: Step { steps.has(step) == is_called_for(whole, step) }
  require if edition(whole.changes, earlier.page) is some(release) {
    is_left_alone(whole.baseline(earlier.page), whole.sent, release)
  }

  claim is_reported_gone(whole, earlier)
    == (steps.any(step => {
      step.is_resent and last_shipment(part.sent, step.page, step.put_in) == earlier
    }) and not is_after_baseline(earlier, part.baseline(earlier.page)))

  (page, put_in) = (earlier.page, earlier.put_in)
  last_shipment_is_latest(whole.sent, page, put_in)
  if last_finding(whole.findings, page) is some(finding) {
    if is_reported_gone(whole, earlier) {
      prove whole.held(page) != put_in
      prove steps.has(Step { page, take_out: whole.held(page), put_in, is_resent: true, cents: 0 })
    } else if finding.release == put_in
        and put_in is some(release)
        and put_in == edition(whole.changes, page) {
      stays_filed(whole.baseline(page), whole.sent, release)
    }
  }
}

// A page that brings the fee once reached the binder, and would be owed even with no losses.
proof fn fee_is_for_no_loss(history: History, page: Label) {
  require is_in_turn(history.sent)
  claim not brings_fee(history, page) or had_and_lacks(history, page)

  last_shipment_is_latest(history.sent, page, edition(history.changes, page))
}

// No shipment of an edition has a higher packet than its last.
proof fn last_shipment_is_latest(sent: [Sent], page: Label, put_in: Int?) {
  require is_in_turn(sent)
  claim if last_shipment(sent, page, put_in) is some(last) {
    every step in sent {
      step.page != page or step.put_in != put_in or step.packet <= last.packet
    }
  }

  if not sent.is_empty() { last_shipment_is_latest(sent[..sent.size - 1], page, put_in) }
}

// ## For `ship` and `lose_step`

// Shipping a packet files what following its steps would.
proof fn filed_after(base: Baseline, sent: [Sent], steps: [Step], packet: Int) {
  require not (base.checked_after is some(earlier) and packet <= earlier)
  claim filed(base, sent + steps.map(step => as_sent(step, packet)))
    == after_following(steps, base.page, filed(base, sent))
}

// A loss only adds to what a page may hold.
proof fn loss_widens(base: Baseline, before: [Sent], after: [Sent]) {
  require before.size == after.size
  require every at, step in before {
    after[at] == step or after[at] == Sent { ..step, is_lost: true }
  }

  claim every found: Int? {
    not may_be_filed(base, before, found) or may_be_filed(base, after, found)
  }

  if not before.is_empty() {
    loss_widens(base, before[..before.size - 1], after[..after.size - 1])
  }
}

// A loss leaves an edition's last shipment in the same packet, and can only mark it as lost.
proof fn loss_keeps_last_shipment(before: [Sent], after: [Sent], page: Label, put_in: Int?) {
  require before.size == after.size
  require every at, step in before {
    after[at] == step or after[at] == Sent { ..step, is_lost: true }
  }

  claim if last_shipment(after, page, put_in) is some(now) {
    last_shipment(before, page, put_in) is some(was)
      and was.packet == now.packet
      and (now.is_lost or not was.is_lost)
  }

  if not before.is_empty() {
    loss_keeps_last_shipment(before[..before.size - 1], after[..after.size - 1], page, put_in)
  }
}

// ## For `add_check`

// A new finding takes an old one's place, unless the old one follows a higher packet.
proof fn last_finding_of_both(earlier: [Finding], later: [Finding], page: Label) {
  claim last_finding(earlier + later, page)
    == match (last_finding(earlier, page), last_finding(later, page)) {
      (some(one), some(other)) => if one.after_packet > other.after_packet {
        some(one)
      } else {
        some(other)
      }
      (one, none) => one
      (none, other) => other
    }

  if not later.is_empty() { last_finding_of_both(earlier, later[..later.size - 1], page) }
}

// A checklist shows a page's last finding, if none of its findings follows a later packet.
proof fn last_finding_until(findings: [Finding], packet: Int, page: Label) {
  require every finding in findings { finding.page != page or finding.after_packet <= packet }
  claim last_finding(findings.filter(finding => finding.after_packet <= packet), page)
    == last_finding(findings, page)

  if not findings.is_empty() {
    last_finding_until(findings[..findings.size - 1], packet, page)
  }
}

// If the records are right after a packet, they allow for whatever the later ones may leave.
proof fn later_packets(base: Baseline, sent: [Sent], packet: Int, real: Int?) {
  require is_in_turn(sent)
  require not (base.checked_after is some(place) and place > packet)
  require real == filed(base, sent.filter(step => step.packet <= packet))
  claim every found: Int? {
    not may_become(real, packet, sent, base.page, found) or may_be_filed(base, sent, found)
  }

  if sent.last() is some(last) and last.packet > packet {
    later_packets(base, sent[..sent.size - 1], packet, real)
  } else {
    prove sent.filter(step => step.packet <= packet) == sent
    no_later_packets(real, packet, sent, base.page)
  }
}

// With no later packets, a page stays as it was.
proof fn no_later_packets(real: Int?, packet: Int, sent: [Sent], page: Label) {
  require every step in sent { step.packet <= packet }
  claim every found: Int? {
    not may_become(real, packet, sent, page, found) or found == real
  }

  if not sent.is_empty() { no_later_packets(real, packet, sent[..sent.size - 1], page) }
}
