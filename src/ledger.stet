// A model of all that's saved about one order, which shows that its packets are right after any
// sequence of releases, shipments, losses and checks.
//
// The routes give `History.steps` only a part of a binder's history, which histories.stet picks out
// in SQL. A Ledger is the whole of it. The server never makes one. It's here for the proofs, and
// packets.tests compares one with the SQL. Its parts are in ledger/:
// - packet.stet and fee.stet say what the next packet holds and costs.
// - writes.stet has a method for each write that the routes allow.
// - in_doubt.stet says what the SQL is taken to read.
// - lemmas.stet has the facts that their proofs use.
//
// A claim whose comment begins with "Promise" is one that README.md gives as proved. The others,
// including all of those in this file, only help to prove those.
part ledger/packet, ledger/fee, ledger/writes, ledger/in_doubt, ledger/lemmas

import ./catch_up {
  Baseline, Finding, History, Sent, Step, after_following, is_after_baseline, filed, last_finding,
  last_shipment, may_be_filed, shows_arrival, stray,
}
import ./pages { Change, Edit, Label, PagePrice, edition, newest_change }

// Every write keeps the claims below true, so every proof can start from them.
pub type Ledger {
  history: History = History { changes: [], start_release: 0, sent: [], findings: [] },
  latest_release: Int = 0,
  shipped_through: Int = 0,           // the last shipment's release, or else the order's first
  through_releases: List<Int> = [0],  // of each packet, by its number. Packet 0 is the start.
}
  // An order starts at a release that has been entered, and is shipped through one.
  claim 0 <= @history.start_release <= @shipped_through <= @latest_release

  // A new release is newer than every change so far, so it puts the pages that it names in doubt.
  claim every change in @history.changes { change.release <= @latest_release }

  // A release changes a page once, so its newest change is the same in whatever order they're read.
  claim has_no_ties(@history.changes)

  // Packet 0 is always there, and each later one is current through the same release or a newer
  // one.
  claim not @through_releases.is_empty() and @through_releases.is_sorted()

  // No packet is ahead of the last shipment, and so nor is any edition that was shipped or found.
  claim every release in @through_releases { release <= @shipped_through }

  // Steps are in the order of their packets, so those after a check are a page's last ones.
  claim is_in_turn(@history.sent)

  // A check follows a packet that has been shipped, so the next packet counts on top of it. It
  // found no edition from after the last shipment, so such an edition is always enclosed.
  claim every finding in @history.findings {
    finding.after_packet < @through_releases.size
      and not (finding.release is some(release) and release > @shipped_through)
  }

  // Each step is in a packet that has been shipped, so its release can be looked up.
  claim every step in @history.sent { 0 < step.packet < @through_releases.size }

  // No edition is shipped before it's printed, so one that's newer than the last shipment is new to
  // the firm, and is charged for.
  claim every step in @history.sent {
    if step.put_in is some(release) { release <= @through_releases[step.packet] }
  }

  // Once an edition has been printed, it's all that's sent for that page while it's current. So its
  // last shipment is among the page's last two steps.
  claim every step in @history.sent {
    if edition(@history.changes, step.page) is some(release)
        and release <= @through_releases[step.packet] {
      step.put_in == release
    }
  }

  // A page that isn't in doubt is current in the binder, so a packet can leave it out.
  claim every page: Label {
    is_in_doubt(@history, @shipped_through, page)
      or @history.held(page) == edition(@history.changes, page)
  }

  // The firm has been given each current page from before its last shipment, so no loss can make it
  // pay for one.
  claim every page: Label {
    if edition(@history.changes, page) is some(release) and release <= @shipped_through {
      is_paid_for(@history, page, release)
    }
  }

  // Once the current edition of a page has arrived, no later parcel touches that page unless a
  // check names it. So no later loss can disturb it.
  claim every page: Label {
    if edition(@history.changes, page) is some(release) {
      is_left_alone(@history.baseline(page), @history.sent, release)
    }
  }

spec fn has_no_ties(changes: [Change]) -> Bool {
  every one in changes {
    every other in changes {
      one.page != other.page or one.release != other.release or one == other
    }
  }
}

spec fn is_in_turn(sent: [Sent]) -> Bool {
  every at, step in sent {
    every earlier in 0..at { sent[earlier].packet <= step.packet }
  }
}

// It has been shipped, or else the binder began with it and no parcel has touched it.
spec fn is_paid_for(history: History, page: Label, release: Int) -> Bool {
  history.was_shipped(page, release)
    or (history.edition_at_start(page) == release
      and not history.sent.any(step => step.page == page))
}

// A check may reach us late, so the edition that it found may have been sent again since.
spec fn is_left_alone(base: Baseline, sent: [Sent], release: Int) -> Bool {
  every at, step in sent {
    not is_after_baseline(step, base)
      or ((base.release != release or (base.checked_after is not none and step.put_in == release))
        and every earlier in 0..at {
          not is_after_baseline(sent[earlier], base)
            or sent[earlier].put_in != release
            or sent[earlier].is_lost
        })
  }
}
