// Works out the one packet that brings a binder up to date, and what may be charged for it.
//
// A binder needn't match any release, since a parcel can be lost while a later one arrives. So the
// packet is worked out page by page, from what the binder holds and what's current. A parcel that's
// recorded as lost may have been filed all the same, so its withdrawn pages are taken out too.
// A firm may also report what it really holds, in a check, and that page then starts afresh.
import json { Json }
import sql { Row }
import ./pages { Change, Label, PagePrice, edition, newest_change }

// One step of a packet that has been shipped. `put_in` is none if it only took a page out.
pub data Sent { packet: Int, page: Label, put_in: Int?, is_lost: Bool }
pub Sent is Row

// What a check found at one page. `release` is none if the page was missing.
pub data Finding { after_packet: Int, page: Label, release: Int? }
pub Finding is Row

// What has happened to one binder. ledger/in_doubt.stet says which parts a packet can do without.
pub data History {
  changes: List<Change>,  // by all of the volume's releases
  start_release: Int,  // The binder began up to date with this one. It began empty if that's 0.
  sent: List<Sent>,  // in the order that it was shipped
  findings: List<Finding>,  // in the order that they were received
}

// One filing instruction. The editions are release numbers, and a step that puts one in stands for
// a page in the packet.
pub data Step {
  page: Label,
  take_out: Int?,
  put_in: Int?,
  is_resent: Bool,  // This edition was shipped before, and has to go again.
  cents: PagePrice,
}

pub Step is Json { writes_null = true }
pub Step is Row

// ## The rules' terms

pub spec fn History.edition_at_start(self, page: Label) -> Int? {
  edition(@changes.filter(change => change.release <= @start_release), page)
}

// The finding at this page that follows the highest packet, or the last received of several.
pub spec fn last_finding(findings: [Finding], page: Label) -> Finding? {
  claim if result is some(chosen) { chosen.page == page and findings.has(chosen) }
  claim every finding in findings {
    if finding.page == page {
      result is some(chosen) and finding.after_packet <= chosen.after_packet
    }
  }

  last = findings.last() else return none
  earlier = last_finding(findings[..findings.size - 1], page)
  if last.page != page { return earlier }
  if earlier is some(other) and other.after_packet > last.after_packet { earlier } else { last }
}

// What a page held at its last check. If no check names it, that's what it held at the start, and
// `checked_after` is none.
pub spec data Baseline { page: Label, release: Int?, checked_after: Int? }

pub spec fn History.baseline(self, page: Label) -> Baseline {
  if last_finding(@findings, page) is some(finding) {
    Baseline { page, release: finding.release, checked_after: finding.after_packet }
  } else {
    Baseline { page, release: @edition_at_start(page), checked_after: none }
  }
}

// The step is at this page, and was shipped after its last check, if it has had one.
pub spec fn is_after_baseline(step: Sent, base: Baseline) -> Bool {
  step.page == base.page and not (base.checked_after is some(packet) and step.packet <= packet)
}

// What's filed at this page after every parcel that wasn't lost.
pub spec fn filed(base: Baseline, sent: [Sent]) -> Int? {
  claim result == base.release
    or any step in sent { is_after_baseline(step, base) and step.put_in == result }

  last = sent.last() else return base.release
  if is_after_baseline(last, base) and not last.is_lost { return last.put_in }
  filed(base, sent[..sent.size - 1])
}

pub spec fn History.held(self, page: Label) -> Int? { filed(@baseline(page), @sent) }

// Whether `found` could really be at this page. The firm may have followed each step of a lost
// parcel, skipped it, or only taken out the page that was there. If a check found the very edition
// that the step puts in, that last mishap takes another check.
pub spec fn may_be_filed(base: Baseline, sent: [Sent], found: Int?) -> Bool {
  claim if found == filed(base, sent) { result }
  claim if found is not none and found == stray(base, sent) { result }

  last = sent.last() else return found == base.release
  if is_after_baseline(last, base) and not last.is_lost { return found == last.put_in }
  is_confirmed = base.checked_after is not none and base.release == last.put_in
  (is_after_baseline(last, base) and (found == last.put_in or (found is none and not is_confirmed)))
    or may_be_filed(base, sent[..sent.size - 1], found)
}

pub spec fn History.may_hold(self, page: Label, found: Int?) -> Bool {
  may_be_filed(@baseline(page), @sent, found)
}

// The edition in the last lost parcel that enclosed this page, unless the page has since been
// checked, or had a step in one that isn't lost.
pub spec fn stray(base: Baseline, sent: [Sent]) -> Int? {
  claim result is none or any step in sent { step.page == base.page and step.is_lost }

  last = try sent.last()
  if is_after_baseline(last, base) and not last.is_lost { return none }
  if is_after_baseline(last, base) and last.put_in is not none { return last.put_in }
  stray(base, sent[..sent.size - 1])
}

pub spec fn History.stray_at(self, page: Label) -> Int? { stray(@baseline(page), @sent) }

// The edition that a step at this page takes out. A stray counts only if there'd be no step without
// it, and the page isn't current.
pub spec fn History.outgoing(self, page: Label) -> Int? {
  if @held(page) is none and edition(@changes, page) is none {
    @stray_at(page)
  } else {
    @held(page)
  }
}

// What would be filed at this page if every parcel had arrived.
pub spec fn History.held_without_losses(self, page: Label) -> Int? {
  base = @baseline(page)
  last = @sent.last_where(step => is_after_baseline(step, base)) else return base.release
  last.put_in
}

// What's filed at this page after following the steps, if `before` was filed there.
pub spec fn after_following(steps: [Step], page: Label, before: Int?) -> Int? {
  if steps.last_where(step => step.page == page) is some(step) { step.put_in } else { before }
}

pub spec fn History.was_shipped(self, page: Label, release: Int) -> Bool {
  @sent.any(earlier => earlier.page == page and earlier.put_in == release)
}

// ## The packet

// Returns the finding that still counts at each page that has been checked.
pub fn History.checked(self) -> Map<Label, Finding> {
  claim every page: Label { result.get(page) == last_finding(@findings, page) }

  var checked = Map<Label, Finding>()
  for finding in @findings {
    if checked.get(finding.page) is some(other) and other.after_packet > finding.after_packet {
      continue
    }

    checked[finding.page] = finding
  }

  checked
}

// A check that follows this step's packet, or a later one, names its page.
fn was_checked_since(step: Sent, checked: Map<Label, Finding>) -> Bool {
  checked.get(step.page) is some(finding) and step.packet <= finding.after_packet
}

// Returns the edition that the binder holds of each of its pages.
pub fn History.binder(self) -> Map<Label, Int> {
  claim every page: Label { result.get(page) == @held(page) }

  at_start = pages.pages_after(@changes.filter(change => change.release <= @start_release))
  var binder = Map<Label, Int>()
  for page, change in at_start { binder[page] = change.release }

  checked = @checked()
  for page, finding in checked {
    invariant every label: Label {
      binder.get(label)
        == if _rest.has(label) { @edition_at_start(label) } else { @baseline(label).release }
    }

    match finding.release {
      some(release) => binder[page] = release
      none => _ = binder.swap_remove(page)
    }
  }

  for at, step in @sent {
    invariant every page: Label { binder.get(page) == filed(@baseline(page), @sent[..at]) }

    if step.is_lost or was_checked_since(step, checked) { continue }
    match step.put_in {
      some(release) => binder[step.page] = release
      none => _ = binder.swap_remove(step.page)
    }
  }

  binder
}

// Returns the editions that lost parcels may have left in the binder.
fn History.strays(self) -> Map<Label, Int> {
  claim every page: Label { result.get(page) == @stray_at(page) }

  checked = @checked()
  var strays = Map<Label, Int>()
  for at, step in @sent {
    invariant every page: Label { strays.get(page) == stray(@baseline(page), @sent[..at]) }

    if was_checked_since(step, checked) { continue }
    if not step.is_lost {
      _ = strays.swap_remove(step.page)
    } else if step.put_in is some(release) {
      strays[step.page] = release
    }
  }

  strays
}

// Returns the packet's steps, in filing order. There are none if the binder is up to date.
pub fn History.steps(self) -> List<Step> {
  // Following the instructions leaves exactly the current pages in the binder.
  claim every page: Label {
    after_following(result, page, @held(page)) == edition(@changes, page)
  }

  // They also take out each withdrawn page that a lost parcel may have left.
  claim every page: Label {
    if edition(@changes, page) is none and @stray_at(page) is not none {
      result.any(step => step.page == page and step.put_in is none)
    }
  }

  // No page is listed twice, so none is packed or charged twice.
  claim every page: Label { result.count(step => step.page == page) <= 1 }

  // Each step names the page that's there, or may be, and none is needless.
  claim every step in result {
    step.take_out == @outgoing(step.page) and step.put_in != step.take_out
  }

  claim every step in result { @may_hold(step.page, step.take_out) }

  // No page in the packet has since been replaced or removed.
  claim every step in result {
    if step.put_in is some(release) {
      every change in @changes { change.page != step.page or change.release <= release }
    }
  }

  // A page that the firm would already have, but for a lost parcel, costs nothing.
  claim every step in result {
    if step.put_in == @held_without_losses(step.page) { step.cents == 0 }
  }

  // A page that was shipped before is free, and any other costs what its release says.
  claim every step in result {
    step.is_resent == (step.put_in is some(release) and @was_shipped(step.page, release))
  }

  claim every step in result {
    if step.is_resent or step.put_in is none {
      step.cents == 0
    } else {
      newest_change(@changes, step.page)?.cents_per_page == step.cents
    }
  }

  // What the firm lacks only because of a loss has been shipped before.
  prove every page: Label {
    if @held_without_losses(page) is some(release) {
      @held(page) == release or @was_shipped(page, release)
    }
  }

  (binder, strays, current) = (@binder(), @strays(), pages.pages_after(@changes))
  shipped = Set.of(@sent.map(step => (step.page, step.put_in)))

  var labels = Set.of(current.keys())
  labels.extend(binder.keys())
  labels.extend(strays.keys())

  var steps = List<Step>()
  for page in labels {
    invariant every step in steps { step.put_in == edition(@changes, step.page) }
    invariant every step in steps {
      step.is_resent == (step.put_in is some(release) and @was_shipped(step.page, release))
    }

    invariant every label: Label {
      steps.count(step => step.page == label) <= if _rest.has(label) { 0 } else { 1 }
    }

    invariant every done: Label {
      _rest.has(done)
        or @outgoing(done) == edition(@changes, done)
        or any step in steps { step.page == done }
    }

    (held, newest) = (binder.get(page), current.get(page))
    put_in = newest?.release
    take_out = if held is none and put_in is none { strays.get(page) } else { held }
    if put_in == take_out { continue }

    is_resent = put_in is not none and shipped.has((page, put_in))
    cents = if newest is some(change) and not is_resent { change.cents_per_page } else { 0 }
    steps.push(Step { page, take_out, put_in, is_resent, cents })
  }

  steps.sort_by(step => pages.filing_key(step.page))
  steps
}

// ## The handling fee

pub const handling_fee = 500  // in cents, for a parcel

// The last step that shipped this edition of this page.
pub spec fn last_shipment(sent: [Sent], page: Label, put_in: Int?) -> Sent? {
  claim if result is some(step) {
    step.page == page and step.put_in == put_in and sent.has(step)
  }

  claim (result is none) == not sent.any(step => step.page == page and step.put_in == put_in)

  last = try sent.last()
  if last.page == page and last.put_in == put_in { return last }
  last_shipment(sent[..sent.size - 1], page, put_in)
}

// The step's edition was found in the binder after its packet or a later one.
pub spec fn shows_arrival(finding: Finding, step: Sent) -> Bool {
  finding.page == step.page
    and finding.release == step.put_in
    and finding.after_packet >= step.packet
}

// The editions that these steps send again, and that a check has reported gone since they were last
// shipped. Each is given as that last shipment of it.
pub fn History.reported_gone(self, steps: [Step]) -> List<Sent> {
  claim every earlier: Sent {
    result.has(earlier)
      == (steps.any(step => {
        step.is_resent and last_shipment(@sent, step.page, step.put_in) == earlier
      }) and not is_after_baseline(earlier, @baseline(earlier.page)))
  }

  if @findings.is_empty() { return [] }

  checked = @checked()
  var last_sent = Map<(Label, Int?), Sent>()
  for at, earlier in @sent {
    invariant every page: Label {
      every put_in: Int? {
        last_sent.get((page, put_in)) == last_shipment(@sent[..at], page, put_in)
      }
    }

    last_sent[(earlier.page, earlier.put_in)] = earlier
  }

  var gone = List<Sent>()
  for step in steps {
    if not step.is_resent { continue }
    earlier = last_sent.get((step.page, step.put_in)) else panic("it was shipped before")
    if was_checked_since(earlier, checked) { gone.push(earlier) }
  }

  gone
}

// A page whose parcel was lost is owed for that reason, whatever a check says, so it brings no fee.
// That ends once it has turned up. The `sightings` are findings that haven't been corrected.
pub fn handling_cents(gone: [Sent], sightings: [Finding]) -> Int {
  claim result
    == if gone.any(earlier => {
      not earlier.is_lost or sightings.any(seen => shows_arrival(seen, earlier))
    }) {
      500
    } else {
      0
    }

  var last_seen = Map<(Label, Int?), Int>()
  for at, seen in sightings {
    invariant every done in sightings[..at] {
      last_seen.get((done.page, done.release)) is some(packet) and packet >= done.after_packet
    }

    invariant every key, packet in last_seen {
      sightings.has(Finding { after_packet: packet, page: key.0, release: key.1 })
    }

    if last_seen.get((seen.page, seen.release)) is some(packet) and packet > seen.after_packet {
      continue
    }

    last_seen[(seen.page, seen.release)] = seen.after_packet
  }

  has_had_one = gone.any(earlier => {
    not earlier.is_lost
      or (last_seen.get((earlier.page, earlier.put_in)) is some(packet)
        and packet >= earlier.packet)
  })

  if has_had_one { handling_fee } else { 0 }
}
