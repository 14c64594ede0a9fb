// Why a packet can be worked out from just the pages that are in doubt.
//
// The routes give `History.steps` only a part of a binder's history, which histories.stet picks out
// in SQL. A Ledger is the whole of it, with a method for each write that the routes allow. The
// server never makes one. It's here for the proofs, and packets.tests compares one with the SQL.
import ./catch_up {
  Baseline, Finding, History, Sent, Step, after_following, is_after_baseline, filed, last_finding,
  last_shipment, may_be_filed, shows_arrival, stray,
}
import ./pages { Change, Edit, Label, PagePrice, edition, newest_change }

pub type Ledger {
  history: History = History { changes: [], start_release: 0, sent: [], findings: [] },
  latest_release: Int = 0,
  shipped_through: Int = 0,           // the last shipment's release, or else the order's first
  through_releases: List<Int> = [0],  // of each packet, by its number. Packet 0 is the start.
}
  // An order starts at a release that has been entered, and is shipped through one.
  claim 0 <= @history.start_release <= @shipped_through <= @latest_release

  // A new release is newer than every change so far, so it puts the pages that it names in doubt.
  claim every change in @history.changes { change.release <= @latest_release }

  // A release changes a page once, so its newest change is the same in whatever order they're read.
  claim has_no_ties(@history.changes)

  // Packet 0 is always there, and each later one is current through the same release or a newer
  // one.
  claim not @through_releases.is_empty() and @through_releases.is_sorted()

  // No packet is ahead of the last shipment, and so nor is any edition that was shipped or found.
  claim every release in @through_releases { release <= @shipped_through }

  // Steps are in the order of their packets, so those after a check are a page's last ones.
  claim is_in_turn(@history.sent)

  // A check follows a packet that has been shipped, so the next packet counts on top of it. It
  // found no edition from after the last shipment, so such an edition is always enclosed.
  claim every finding in @history.findings {
    finding.after_packet < @through_releases.size
      and not (finding.release is some(release) and release > @shipped_through)
  }

  // Each step is in a packet that has been shipped, so its release can be looked up.
  claim every step in @history.sent { 0 < step.packet < @through_releases.size }

  // No edition is shipped before it's printed, so one that's newer than the last shipment is new to
  // the firm, and is charged for.
  claim every step in @history.sent {
    if step.put_in is some(release) { release <= @through_releases[step.packet] }
  }

  // Once an edition has been printed, it's all that's sent for that page while it's current. So its
  // last shipment is among the page's last two steps.
  claim every step in @history.sent {
    if edition(@history.changes, step.page) is some(release)
        and release <= @through_releases[step.packet] {
      step.put_in == release
    }
  }

  // A page that isn't in doubt is current in the binder, so a packet can leave it out.
  claim every page: Label {
    is_in_doubt(@history, @shipped_through, page)
      or @history.held(page) == edition(@history.changes, page)
  }

  // The firm has been given each current page from before its last shipment, so no loss can make it
  // pay for one.
  claim every page: Label {
    if edition(@history.changes, page) is some(release) and release <= @shipped_through {
      is_paid_for(@history, page, release)
    }
  }

  // Once the current edition of a page has arrived, no later parcel touches that page unless a
  // check names it. So no later loss can disturb it.
  claim every page: Label {
    if edition(@history.changes, page) is some(release) {
      is_left_alone(@history.baseline(page), @history.sent, release)
    }
  }

spec fn has_no_ties(changes: [Change]) -> Bool {
  every one in changes {
    every other in changes {
      one.page != other.page or one.release != other.release or one == other
    }
  }
}

spec fn is_in_turn(sent: [Sent]) -> Bool {
  every at, step in sent {
    every earlier in 0..at { sent[earlier].packet <= step.packet }
  }
}

// It has been shipped, or else the binder began with it and no parcel has touched it.
spec fn is_paid_for(history: History, page: Label, release: Int) -> Bool {
  history.was_shipped(page, release)
    or (history.edition_at_start(page) == release
      and not history.sent.any(step => step.page == page))
}

// The binder had this edition at its start or last check, or it came since in a parcel that isn't
// lost.
spec fn has_arrived(base: Baseline, sent: [Sent], release: Int) -> Bool {
  base.release == release or any step in sent {
    is_after_baseline(step, base) and step.put_in == release and not step.is_lost
  }
}

// A check may reach us late, so the edition that it found may have been sent again since.
spec fn is_left_alone(base: Baseline, sent: [Sent], release: Int) -> Bool {
  every at, step in sent {
    not is_after_baseline(step, base)
      or ((base.release != release or (base.checked_after is not none and step.put_in == release))
        and every earlier in 0..at {
          not is_after_baseline(sent[earlier], base)
            or sent[earlier].put_in != release
            or sent[earlier].is_lost
        })
  }
}

// This is what `histories.pages_in_doubt` asks in SQL.
fn is_in_doubt(history: History, shipped_through: Int, page: Label) -> Bool {
  history.changes.any(change => change.page == page and change.release > shipped_through)
    or history.sent.any(step => step.page == page and step.is_lost)
    or history.findings.any(finding => finding.page == page)
}

// It's the last change to its page before the order began, or the last since.
fn is_among_last_changes(history: History, change: Change) -> Bool {
  not history.changes.any(later => {
    later.page == change.page
      and later.release > change.release
      and (later.release <= history.start_release) == (change.release <= history.start_release)
  })
}

spec fn sent_at(sent: [Sent], page: Label) -> [Sent] { sent.filter(step => step.page == page) }

// The last step at this page that arrived, and then the last lost one to enclose the page since.
spec fn last_steps_at(sent: [Sent], page: Label) -> [Sent] {
  claim every step in result { step.page == page and sent.has(step) }
  claim result.size <= 2 and result.count(step => not step.is_lost) <= 1

  last = sent.last() else return []
  earlier = last_steps_at(sent[..sent.size - 1], page)
  if last.page != page or (last.is_lost and last.put_in is none) { return earlier }
  if last.is_lost { earlier.filter(step => not step.is_lost) + [last] } else { [last] }
}

// `part` has the last shipments, changes and findings of the pages in doubt, and nothing else.
// Only each page's own shipments have to be in order, since SQL returns the rest in any order.
spec fn is_part_in_doubt(part: History, whole: History, shipped_through: Int) -> Bool {
  part.start_release == whole.start_release
    and (every page: Label {
      last_finding(part.findings, page) == last_finding(whole.findings, page)
    })
    and (every change: Change {
      part.changes.has(change)
        == (whole.changes.has(change)
          and is_in_doubt(whole, shipped_through, change.page)
          and is_among_last_changes(whole, change))
    })
    and every page: Label {
      if is_in_doubt(whole, shipped_through, page) {
        sent_at(part.sent, page) == last_steps_at(whole.sent, page)
      } else {
        sent_at(part.sent, page).is_empty()
      }
    }
}

// Once the page's current edition has been shipped, each later step there ships it again.
spec fn is_never_undone(sent: [Sent], page: Label, current: Int?) -> Bool {
  current is none or every at, step in sent {
    every earlier in 0..at {
      step.page != page
        or sent[earlier].page != page
        or sent[earlier].put_in != current
        or step.put_in == current
    }
  }
}

// The step is the one that `whole` calls for at its page.
spec fn is_called_for(whole: History, step: Step) -> Bool {
  step.take_out == whole.outgoing(step.page)
    and step.put_in == edition(whole.changes, step.page)
    and step.put_in != step.take_out
    and step.is_resent == (step.put_in is some(release) and whole.was_shipped(step.page, release))
    and if step.is_resent or step.put_in is none {
      step.cents == 0
    } else {
      newest_change(whole.changes, step.page)?.cents_per_page == step.cents
    }
}

spec fn is_first_shipment_of_start(history: History, page: Label, release: Int) -> Bool {
  history.findings.any(finding => finding.page == page)
    and history.edition_at_start(page) == release
    and not history.was_shipped(page, release)
}

// What the checklist shows at this page after this packet.
spec fn on_checklist(history: History, packet: Int, page: Label) -> Int? {
  History {
    ..history,
    sent: history.sent.filter(step => step.packet <= packet),
    findings: history.findings.filter(finding => finding.after_packet <= packet),
  }.held(page)
}

// Whether a page that really held `real` after this packet could hold `found` once the firm has
// followed the later ones. It may have skipped any step of a lost parcel.
spec fn may_become(real: Int?, packet: Int, sent: [Sent], page: Label, found: Int?) -> Bool {
  last = sent.last() else return found == real
  is_later = last.page == page and last.packet > packet
  (is_later and found == last.put_in)
    or ((last.is_lost or not is_later)
      and may_become(real, packet, sent[..sent.size - 1], page, found))
}

// ## The packet

fn outlasts(earlier: Sent, step: Sent) -> Bool {
  earlier.page != step.page or (step.is_lost and not earlier.is_lost)
}

// This is what `histories.last_steps` reads in SQL.
fn last_steps(sent: [Sent]) -> List<Sent> {
  claim every page: Label { sent_at(result, page) == last_steps_at(sent, page) }

  var kept = List<Sent>()
  for at, step in sent {
    invariant every page: Label { sent_at(kept, page) == last_steps_at(sent[..at], page) }

    if step.is_lost and step.put_in is none { continue }
    staying = kept.filter(earlier => outlasts(earlier, step))
    prove every page: Label {
      sent_at(staying + [step], page) == last_steps_at(sent[..at + 1], page)
    } by {
      outlasts_by_page(kept, step, page)
    }

    kept = staying + [step]
  }

  kept
}

// This is what `histories.for_next_packet` reads in SQL.
pub fn Ledger.part_in_doubt(self) -> History {
  claim is_part_in_doubt(result, @history, @shipped_through)

  // However often a page has changed, at most two of its changes are read: one from before the
  // order began, and one from since.
  claim every one in result.changes {
    every other in result.changes {
      one.page != other.page
        or (one.release <= result.start_release) != (other.release <= result.start_release)
        or one == other
    }
  }

  // However often it has been checked, one finding is read.
  claim every one in result.findings {
    every other in result.findings { one.page != other.page or one == other }
  }

  // However often it has been shipped, at most two of its steps are read.
  claim every page: Label { result.sent.count(step => step.page == page) <= 2 }

  sent = last_steps(@history.sent)

  // Without this step, the first claim needs a long search.
  prove every page: Label { keeps_pages_whole(@history, @shipped_through, sent, page) } by {
    filter_keeps_pages_whole(@history, @shipped_through, sent, page)
  }

  History {
    changes: @history.changes.filter(
      change => is_in_doubt(@history, @shipped_through, change.page)
        and is_among_last_changes(@history, change)
    ),
    start_release: @history.start_release,
    sent: sent.filter(step => is_in_doubt(@history, @shipped_through, step.page)),
    findings: @history.checked().values(),
  }
}

// The packet, as the routes work it out. These claims are about the whole history.
pub fn Ledger.steps_from(self, part: History) -> List<Step> {
  proved require is_part_in_doubt(part, @history, @shipped_through)

  // Following the instructions leaves exactly the current pages, including those left out.
  claim every page: Label {
    after_following(result, page, @history.held(page)) == edition(@history.changes, page)
  }

  // So it does whether the firm filed all, some or none of each lost parcel.
  claim every page: Label {
    every found: Int? {
      if @history.may_hold(page, found) {
        after_following(result, page, found) == edition(@history.changes, page)
      }
    }
  }

  // Leaving pages out changes no step, and no page is listed twice.
  claim every step: Step { result.has(step) == is_called_for(@history, step) }
  claim every page: Label { result.count(step => step.page == page) <= 1 }

  // A current page is enclosed just if it hasn't arrived, whatever removals have been shipped.
  claim every page: Label {
    if edition(@history.changes, page) is some(release) {
      result.any(step => step.page == page)
        != has_arrived(@history.baseline(page), @history.sent, release)
    }
  }

  // Losses make no difference to the charges. A firm pays for each current page that was printed
  // since its last shipment. It pays for no other, unless a check shows that it lacks one that it
  // was supposed to start with, and that has never been shipped.
  claim every step in result {
    if newest_change(@history.changes, step.page) is some(newest)
        and newest.action is not :remove
        and (newest.release > @shipped_through
          or is_first_shipment_of_start(@history, step.page, newest.release)) {
      step.cents == newest.cents_per_page
    } else {
      step.cents == 0
    }
  }

  claim every page: Label {
    if edition(@history.changes, page) is some(release) and release > @shipped_through {
      result.any(step => step.page == page)
    }
  }

  prove every page: Label { reads_the_same(part, @history, @shipped_through, page) } by {
    part_reads_the_same(part, @history, @shipped_through, page)
  }

  prove every page: Label {
    if edition(@history.changes, page) is some(release) {
      (@history.held(page) == release)
        == has_arrived(@history.baseline(page), @history.sent, release)
    }
  } by {
    if edition(@history.changes, page) is some(release) {
      stays_filed(@history.baseline(page), @history.sent, release)
    }
  }

  prove every page: Label {
    if @history.outgoing(page) == edition(@history.changes, page) {
      every found: Int? {
        not @history.may_hold(page, found) or found == @history.held(page)
      }
    }
  } by {
    if edition(@history.changes, page) is some(release) {
      stays_filed(@history.baseline(page), @history.sent, release)
    } else {
      stays_empty(@history.baseline(page), @history.sent)
    }
  }

  part.steps()
}

// ## The handling fee

// No later check after the same packet says otherwise. `histories.sightings` reads just one of
// these for each page, with the newest edition and the highest packet. That it gives the same fee
// as they all do is only tested.
fn is_uncorrected(history: History, finding: Finding) -> Bool {
  history.findings.last_where(other => {
    other.page == finding.page and other.after_packet == finding.after_packet
  }) == finding
}

// The page's last check found it missing or out of date since the current edition was last shipped,
// and that parcel either isn't lost or had turned up.
spec fn brings_fee(history: History, page: Label) -> Bool {
  release = edition(history.changes, page) else return false
  shipped = last_shipment(history.sent, page, release) else return false
  finding = last_finding(history.findings, page) else return false
  finding.release != release
    and finding.after_packet >= shipped.packet
    and (not shipped.is_lost
      or history.findings.any(
        seen => shows_arrival(seen, shipped) and is_uncorrected(history, seen)
      ))
}

// The current edition has been shipped, and has reached the binder. It's gone, losses or no losses.
spec fn had_and_lacks(history: History, page: Label) -> Bool {
  release = edition(history.changes, page) else return false
  history.was_shipped(page, release)
    and (history.sent.any(step => step.page == page and step.put_in == release and not step.is_lost)
      or history.findings.any(seen => seen.page == page and seen.release == release))
    and history.held(page) != release
    and history.held_without_losses(page) != release
}

// The fee, as the routes work it out. These claims are about the whole history.
pub fn Ledger.handling_cents(self) -> Int {
  claim result == if any page: Label { brings_fee(@history, page) } { 500 } else { 0 }

  // A firm never pays it for a loss. Some page that it has really had would have to go again even
  // if every parcel had arrived.
  claim result == 0 or any page: Label { had_and_lacks(@history, page) }

  part = @part_in_doubt()
  steps = @steps_from(part)
  gone = part.reported_gone(steps)
  sightings = @history.findings.filter(finding => is_uncorrected(@history, finding))

  prove every earlier: Sent { gone.has(earlier) == is_reported_gone(@history, earlier) } by {
    part_reads_the_same(part, @history, @shipped_through, earlier.page)
    gone_from_whole(part, @history, @shipped_through, steps, earlier)
  }

  prove every page: Label {
    not brings_fee(@history, page) or had_and_lacks(@history, page)
  } by {
    fee_is_for_no_loss(@history, page)
  }

  prove every earlier in gone {
    brings_fee(@history, earlier.page)
      == (not earlier.is_lost or sightings.any(seen => shows_arrival(seen, earlier)))
  }

  prove every page: Label {
    not brings_fee(@history, page) or gone.any(earlier => earlier.page == page)
  }

  catch_up.handling_cents(gone, sightings)
}

// ## The writes

pub fn Ledger.new() -> Ledger { Ledger {} }

// Returns false if the release is refused.
pub fn Ledger.add_release(edit self, edits: [Edit], cents_per_page: PagePrice) -> Bool {
  if pages.first_mistake(@history.changes, edits) is not none { return false }

  spec before = @history
  release = @latest_release + 1
  added =
    edits.map(asked => Change { page: asked.page, release, action: asked.action, cents_per_page })
  @history.changes.extend(added)
  @latest_release = release

  prove every page: Label {
    if not is_in_doubt(@history, @shipped_through, page) {
      newest_change(@history.changes, page) == newest_change(before.changes, page)
    }
  } by {
    same_newest(@history.changes, before.changes, page)
  }

  prove @history.changes.filter(change => change.release <= @history.start_release)
    == before.changes.filter(change => change.release <= before.start_release)

  true
}

// Starts the binder afresh. Any earlier order has been withdrawn.
pub fn Ledger.place_order(edit self, start_release: Int) {
  require 0 <= start_release <= @latest_release

  @history.start_release = start_release
  @history.sent.clear()
  @history.findings.clear()
  @through_releases = [start_release]
  @shipped_through = start_release

  prove every page: Label {
    if not is_in_doubt(@history, @shipped_through, page) {
      @history.edition_at_start(page) == edition(@history.changes, page)
    }
  } by {
    same_newest(
      @history.changes.filter(change => change.release <= start_release),
      @history.changes,
      page,
    )
  }
}

fn as_sent(step: Step, packet: Int) -> Sent {
  Sent { packet, page: step.page, put_in: step.put_in, is_lost: false }
}

// Ships the packet that's worked out from the pages in doubt, and returns its steps.
pub fn Ledger.ship(edit self) -> List<Step> {
  // The binder is then up to date at every page.
  claim every page: Label { @history.held(page) == edition(@history.changes, page) }

  spec before = @history
  steps = @steps_from(@part_in_doubt())
  if steps.is_empty() { return steps }

  packet = @through_releases.size
  @history.sent.extend(steps.map(step => as_sent(step, packet)))
  @through_releases.push(@latest_release)
  @shipped_through = @latest_release

  prove every page: Label {
    @history.held(page) == after_following(steps, page, before.held(page))
  } by {
    filed_after(before.baseline(page), before.sent, steps, packet)
  }

  steps
}

// Marks one step as lost, by its position among all that were shipped. A parcel's loss marks each
// of its steps.
pub fn Ledger.lose_step(edit self, at: Int) {
  require 0 <= at < @history.sent.size

  // Whatever the binder may have held, it still may.
  claim every page: Label {
    every found: Int? {
      not (old @history).may_hold(page, found) or @history.may_hold(page, found)
    }
  }

  // A loss never brings the handling fee.
  claim every page: Label {
    not brings_fee(@history, page) or brings_fee(old @history, page)
  }

  spec before = @history
  @history.sent[at].is_lost = true

  prove every page: Label {
    if page != before.sent[at].page { @history.held(page) == before.held(page) }
  } by {
    filed_by_page(before.baseline(page), before.sent)
    filed_by_page(before.baseline(page), @history.sent)
  }

  prove every page: Label {
    every found: Int? {
      not before.may_hold(page, found) or @history.may_hold(page, found)
    }
  } by {
    loss_widens(before.baseline(page), before.sent, @history.sent)
  }

  prove every page: Label { not brings_fee(@history, page) or brings_fee(before, page) } by {
    loss_keeps_last_shipment(before.sent, @history.sent, page, edition(before.changes, page))
  }
}

// Records a check. It may follow any packet, and needn't be true.
pub fn Ledger.add_check(edit self, packet: Int, findings: [Finding]) {
  require 0 <= packet < @through_releases.size
  require findings.all(finding => {
    finding.after_packet == packet
      and not (finding.release is some(release) and release > @through_releases[packet])
  })

  // It changes no shipment, and no step at a page that it doesn't name.
  claim @history.sent == old @history.sent
  claim every step: Step {
    findings.any(finding => finding.page == step.page)
      or is_called_for(@history, step) == is_called_for(old @history, step)
  }

  // Say that each page really held what the check says, or else what the checklist did. Whatever
  // the later packets then leave is something that `steps_from` mends. A page that has been checked
  // after a later packet goes by that check.
  claim every page: Label {
    if (old @history.findings).all(other => other.page != page or other.after_packet <= packet) {
      every found: Int? {
        if may_become(
          as_reported(old @history, packet, findings, page),
          packet,
          @history.sent,
          page,
          found,
        ) {
          @history.may_hold(page, found)
        }
      }
    }
  }

  spec before = @history
  @history.findings.extend(findings)

  prove every page: Label {
    @history.baseline(page) == before.baseline(page)
      or (last_finding(findings, page) is some(finding)
        and @history.baseline(page)
          == Baseline { page, release: finding.release, checked_after: packet }
        and not (before.baseline(page).checked_after is some(place) and place > packet))
  } by {
    last_finding_of_both(before.findings, findings, page)
  }

  prove every page: Label {
    if before.findings.all(other => other.page != page or other.after_packet <= packet) {
      every found: Int? {
        not may_become(
          as_reported(before, packet, findings, page),
          packet,
          before.sent,
          page,
          found,
        ) or @history.may_hold(page, found)
      }
    }
  } by {
    last_finding_of_both(before.findings, findings, page)
    last_finding_until(before.findings, packet, page)
    later_packets(
      @history.baseline(page),
      before.sent,
      packet,
      as_reported(before, packet, findings, page),
    )
  }
}

spec fn as_reported(history: History, packet: Int, findings: [Finding], page: Label) -> Int? {
  finding = last_finding(findings, page) else return on_checklist(history, packet, page)
  finding.release
}

// ## Lemmas

spec fn reads_the_same(part: History, whole: History, shipped_through: Int, page: Label) -> Bool {
  if is_in_doubt(whole, shipped_through, page) {
    part.held(page) == whole.held(page)
      and part.stray_at(page) == whole.stray_at(page)
      and newest_change(part.changes, page) == newest_change(whole.changes, page)
      and if edition(whole.changes, page) is some(release) {
        last_shipment(part.sent, page, release) == last_shipment(whole.sent, page, release)
          and part.was_shipped(page, release) == whole.was_shipped(page, release)
      }
  } else {
    part.held(page) is none and part.stray_at(page) is none and edition(part.changes, page) is none
  }
}

proof fn part_reads_the_same(part: History, whole: History, shipped_through: Int, page: Label) {
  require is_part_in_doubt(part, whole, shipped_through), has_no_ties(whole.changes)
  require is_in_turn(whole.sent), is_never_undone(whole.sent, page, edition(whole.changes, page))
  claim reads_the_same(part, whole, shipped_through, page)

  filed_by_page(part.baseline(page), part.sent)
  stray_by_page(part.baseline(page), part.sent)
  last_shipment_by_page(part.sent, page, edition(whole.changes, page))
  two_steps_file_the_same(whole.baseline(page), whole.sent)
  if edition(whole.changes, page) is some(release) {
    two_steps_have_the_last_shipment(whole.sent, page, release)
  }

  if is_in_doubt(whole, shipped_through, page) {
    same_newest(part.changes, whole.changes, page)
    same_newest(
      part.changes.filter(change => change.release <= part.start_release),
      whole.changes.filter(change => change.release <= whole.start_release),
      page,
    )
  }
}

spec fn keeps_pages_whole(whole: History, shipped_through: Int, sent: [Sent], page: Label) -> Bool {
  kept = sent_at(sent.filter(step => is_in_doubt(whole, shipped_through, step.page)), page)
  if is_in_doubt(whole, shipped_through, page) {
    kept == sent_at(sent, page)
  } else {
    kept.is_empty()
  }
}

proof fn filter_keeps_pages_whole(whole: History, shipped_through: Int, sent: [Sent], page: Label) {
  claim keeps_pages_whole(whole, shipped_through, sent, page)

  if not sent.is_empty() {
    filter_keeps_pages_whole(whole, shipped_through, sent[..sent.size - 1], page)
  }
}

proof fn outlasts_by_page(kept: [Sent], step: Sent, page: Label) {
  claim sent_at(kept.filter(earlier => outlasts(earlier, step)), page)
    == if page != step.page {
      sent_at(kept, page)
    } else if step.is_lost {
      sent_at(kept, page).filter(earlier => not earlier.is_lost)
    } else {
      []
    }

  if not kept.is_empty() { outlasts_by_page(kept[..kept.size - 1], step, page) }
}

proof fn two_steps_file_the_same(base: Baseline, sent: [Sent]) {
  require is_in_turn(sent)
  claim filed(base, sent) == filed(base, last_steps_at(sent, base.page))
  claim stray(base, sent) == stray(base, last_steps_at(sent, base.page))

  if not sent.is_empty() { two_steps_file_the_same(base, sent[..sent.size - 1]) }
}

proof fn two_steps_have_the_last_shipment(sent: [Sent], page: Label, release: Int) {
  require is_never_undone(sent, page, release)
  claim last_shipment(sent, page, release)
    == last_shipment(last_steps_at(sent, page), page, release)

  if not sent.is_empty() {
    two_steps_have_the_last_shipment(sent[..sent.size - 1], page, release)
  }
}

proof fn same_newest(a: [Change], b: [Change], page: Label) {
  require has_no_ties(b)
  require every change in a { change.page != page or b.has(change) }
  require if newest_change(b, page) is some(newest) { a.has(newest) }
  claim newest_change(a, page) == newest_change(b, page)
}

proof fn filed_by_page(base: Baseline, sent: [Sent]) {
  claim filed(base, sent) == filed(base, sent_at(sent, base.page))
}

proof fn stray_by_page(base: Baseline, sent: [Sent]) {
  claim stray(base, sent) == stray(base, sent_at(sent, base.page))
}

proof fn stays_filed(base: Baseline, sent: [Sent], release: Int) {
  require is_left_alone(base, sent, release)
  claim (filed(base, sent) == release) == has_arrived(base, sent, release)
  claim if has_arrived(base, sent, release) {
    every found: Int? { not may_be_filed(base, sent, found) or found == release }
  }

  if not sent.is_empty() { stays_filed(base, sent[..sent.size - 1], release) }
}

proof fn stays_empty(base: Baseline, sent: [Sent]) {
  claim if filed(base, sent) is none and stray(base, sent) is none {
    every found: Int? { not may_be_filed(base, sent, found) or found is none }
  }

  if not sent.is_empty() { stays_empty(base, sent[..sent.size - 1]) }
}

proof fn filed_after(base: Baseline, sent: [Sent], steps: [Step], packet: Int) {
  require not (base.checked_after is some(earlier) and packet <= earlier)
  claim filed(base, sent + steps.map(step => as_sent(step, packet)))
    == after_following(steps, base.page, filed(base, sent))
}

proof fn loss_widens(base: Baseline, before: [Sent], after: [Sent]) {
  require before.size == after.size
  require every at, step in before {
    after[at] == step or after[at] == Sent { ..step, is_lost: true }
  }

  claim every found: Int? {
    not may_be_filed(base, before, found) or may_be_filed(base, after, found)
  }

  if not before.is_empty() {
    loss_widens(base, before[..before.size - 1], after[..after.size - 1])
  }
}

proof fn last_finding_of_both(earlier: [Finding], later: [Finding], page: Label) {
  claim last_finding(earlier + later, page)
    == match (last_finding(earlier, page), last_finding(later, page)) {
      (some(one), some(other)) => if one.after_packet > other.after_packet {
        some(one)
      } else {
        some(other)
      }
      (one, none) => one
      (none, other) => other
    }

  if not later.is_empty() { last_finding_of_both(earlier, later[..later.size - 1], page) }
}

proof fn last_finding_until(findings: [Finding], packet: Int, page: Label) {
  require every finding in findings { finding.page != page or finding.after_packet <= packet }
  claim last_finding(findings.filter(finding => finding.after_packet <= packet), page)
    == last_finding(findings, page)

  if not findings.is_empty() {
    last_finding_until(findings[..findings.size - 1], packet, page)
  }
}

proof fn later_packets(base: Baseline, sent: [Sent], packet: Int, real: Int?) {
  require is_in_turn(sent)
  require not (base.checked_after is some(place) and place > packet)
  require real == filed(base, sent.filter(step => step.packet <= packet))
  claim every found: Int? {
    not may_become(real, packet, sent, base.page, found) or may_be_filed(base, sent, found)
  }

  if sent.last() is some(last) and last.packet > packet {
    later_packets(base, sent[..sent.size - 1], packet, real)
  } else {
    prove sent.filter(step => step.packet <= packet) == sent
    no_later_packets(real, packet, sent, base.page)
  }
}

proof fn no_later_packets(real: Int?, packet: Int, sent: [Sent], page: Label) {
  require every step in sent { step.packet <= packet }
  claim every found: Int? {
    not may_become(real, packet, sent, page, found) or found == real
  }

  if not sent.is_empty() { no_later_packets(real, packet, sent[..sent.size - 1], page) }
}

proof fn last_shipment_by_page(sent: [Sent], page: Label, put_in: Int?) {
  claim last_shipment(sent, page, put_in) == last_shipment(sent_at(sent, page), page, put_in)
}

proof fn last_shipment_is_latest(sent: [Sent], page: Label, put_in: Int?) {
  require is_in_turn(sent)
  claim if last_shipment(sent, page, put_in) is some(last) {
    every step in sent {
      step.page != page or step.put_in != put_in or step.packet <= last.packet
    }
  }

  if not sent.is_empty() { last_shipment_is_latest(sent[..sent.size - 1], page, put_in) }
}

proof fn loss_keeps_last_shipment(before: [Sent], after: [Sent], page: Label, put_in: Int?) {
  require before.size == after.size
  require every at, step in before {
    after[at] == step or after[at] == Sent { ..step, is_lost: true }
  }

  claim if last_shipment(after, page, put_in) is some(now) {
    last_shipment(before, page, put_in) is some(was)
      and was.packet == now.packet
      and (now.is_lost or not was.is_lost)
  }

  if not before.is_empty() {
    loss_keeps_last_shipment(before[..before.size - 1], after[..after.size - 1], page, put_in)
  }
}

spec fn is_reported_gone(history: History, earlier: Sent) -> Bool {
  earlier.put_in is not none
    and earlier.put_in == edition(history.changes, earlier.page)
    and last_shipment(history.sent, earlier.page, earlier.put_in) == earlier
    and last_finding(history.findings, earlier.page) is some(finding)
    and finding.release != earlier.put_in
    and finding.after_packet >= earlier.packet
}

proof fn gone_from_whole(
  part: History,
  whole: History,
  shipped_through: Int,
  steps: [Step],
  earlier: Sent,
) {
  require is_part_in_doubt(part, whole, shipped_through), is_in_turn(whole.sent)
  require reads_the_same(part, whole, shipped_through, earlier.page)
  require every step: Step { steps.has(step) == is_called_for(whole, step) }
  require if edition(whole.changes, earlier.page) is some(release) {
    is_left_alone(whole.baseline(earlier.page), whole.sent, release)
  }

  claim is_reported_gone(whole, earlier)
    == (steps.any(step => {
      step.is_resent and last_shipment(part.sent, step.page, step.put_in) == earlier
    }) and not is_after_baseline(earlier, part.baseline(earlier.page)))

  (page, put_in) = (earlier.page, earlier.put_in)
  last_shipment_is_latest(whole.sent, page, put_in)
  if last_finding(whole.findings, page) is some(finding) {
    if is_reported_gone(whole, earlier) {
      prove whole.held(page) != put_in
      prove steps.has(Step { page, take_out: whole.held(page), put_in, is_resent: true, cents: 0 })
    } else if finding.release == put_in
        and put_in is some(release)
        and put_in == edition(whole.changes, page) {
      stays_filed(whole.baseline(page), whole.sent, release)
    }
  }
}

proof fn fee_is_for_no_loss(history: History, page: Label) {
  require is_in_turn(history.sent)
  claim not brings_fee(history, page) or had_and_lacks(history, page)

  last_shipment_is_latest(history.sent, page, edition(history.changes, page))
}
