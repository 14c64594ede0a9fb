// When the next packet carries the handling fee.
part of ledger

// The fee, as the routes work it out. These claims are about the whole history.
pub fn Ledger.handling_cents(self) -> Int {
  // Promise: it's 500 cents if any page brings it, and otherwise 0.
  claim result == if any page: Label { brings_fee(@history, page) } { 500 } else { 0 }

  // Promise: a firm never pays it for a loss. Some page that it has really had would have to go
  // again even if every parcel had arrived.
  claim result == 0 or any page: Label { had_and_lacks(@history, page) }

  part = @part_in_doubt()
  steps = @steps_from(part)
  gone = part.reported_gone(steps)
  sightings = @history.findings.filter(finding => is_uncorrected(@history, finding))

  prove every earlier: Sent { gone.has(earlier) == is_reported_gone(@history, earlier) } by {
    part_reads_the_same(part, @history, @shipped_through, earlier.page)
    gone_from_whole(part, @history, @shipped_through, steps, earlier)
  }

  prove every page: Label {
    not brings_fee(@history, page) or had_and_lacks(@history, page)
  } by {
    fee_is_for_no_loss(@history, page)
  }

  prove every earlier in gone {
    brings_fee(@history, earlier.page)
      == (not earlier.is_lost or sightings.any(seen => shows_arrival(seen, earlier)))
  }

  prove every page: Label {
    not brings_fee(@history, page) or gone.any(earlier => earlier.page == page)
  }

  catch_up.handling_cents(gone, sightings)
}

// ## The promises' terms

// The page's last check found it missing or out of date since the current edition was last shipped,
// and that parcel either isn't lost or had turned up.
spec fn brings_fee(history: History, page: Label) -> Bool {
  release = edition(history.changes, page) else return false
  shipped = last_shipment(history.sent, page, release) else return false
  finding = last_finding(history.findings, page) else return false
  finding.release != release
    and finding.after_packet >= shipped.packet
    and (not shipped.is_lost
      or history.findings.any(
        seen => shows_arrival(seen, shipped) and is_uncorrected(history, seen)
      ))
}

// The current edition has been shipped, and has reached the binder. It's gone, losses or no losses.
spec fn had_and_lacks(history: History, page: Label) -> Bool {
  release = edition(history.changes, page) else return false
  history.was_shipped(page, release)
    and (history.sent.any(step => step.page == page and step.put_in == release and not step.is_lost)
      or history.findings.any(seen => seen.page == page and seen.release == release))
    and history.held(page) != release
    and history.held_without_losses(page) != release
}

// No later check after the same packet says otherwise. `histories.sightings` reads just one of
// these for each page, with the newest edition and the highest packet. That it gives the same fee
// as they all do is only tested.
fn is_uncorrected(history: History, finding: Finding) -> Bool {
  history.findings.last_where(other => {
    other.page == finding.page and other.after_packet == finding.after_packet
  }) == finding
}
