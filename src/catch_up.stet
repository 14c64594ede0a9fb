// Works out the one packet that brings a binder up to date, and what may be charged for it.
//
// A binder needn't match any release, since a parcel can be lost while a later one arrives. So the
// packet is worked out page by page, from what the binder holds and what's current. A parcel that's
// recorded as lost may have been filed all the same, so its withdrawn pages are taken out too.
import json { Json }
import sql { Row }
import ./pages { Change, Label, PagePrice, edition, newest_change }

// One step of a packet that has been shipped. `put_in` is none if it only took a page out.
pub data Sent { page: Label, put_in: Int?, is_lost: Bool }
pub Sent is Row

// What has happened to one binder. in_doubt.stet says which parts a packet can do without.
pub data History {
  changes: List<Change>,  // by all of the volume's releases
  start_release: Int,     // The binder began up to date with this one. It began empty if that's 0.
  sent: List<Sent>,       // in the order that it was shipped
}

// One filing instruction. The editions are release numbers, and a step that puts one in stands for
// a page in the packet.
pub data Step {
  page: Label,
  take_out: Int?,
  put_in: Int?,
  is_resent: Bool,  // This edition was shipped before, in a parcel that was lost.
  cents: PagePrice,
}

pub Step is Json { writes_null = true }
pub Step is Row

// ## The rules' terms

pub spec fn History.edition_at_start(self, page: Label) -> Int? {
  edition(@changes.filter(change => change.release <= @start_release), page)
}

// What's filed at this page after every parcel that wasn't lost.
pub spec fn filed(at_start: Int?, sent: [Sent], page: Label) -> Int? {
  claim result == at_start or any step in sent { step.page == page and step.put_in == result }

  last = sent.last() else return at_start
  if last.page == page and not last.is_lost { return last.put_in }
  filed(at_start, sent[..sent.size - 1], page)
}

pub spec fn History.held(self, page: Label) -> Int? { filed(@edition_at_start(page), @sent, page) }

// Whether `found` could really be at this page. The firm may have followed each step of a lost
// parcel, skipped it, or only taken out the page that was there.
pub spec fn may_be_filed(at_start: Int?, sent: [Sent], page: Label, found: Int?) -> Bool {
  claim if found == filed(at_start, sent, page) { result }
  claim if found is not none and found == stray(sent, page) { result }

  last = sent.last() else return found == at_start
  if last.page == page and not last.is_lost { return found == last.put_in }
  (last.page == page and (found == last.put_in or found is none))
    or may_be_filed(at_start, sent[..sent.size - 1], page, found)
}

pub spec fn History.may_hold(self, page: Label, found: Int?) -> Bool {
  may_be_filed(@edition_at_start(page), @sent, page, found)
}

// The edition in the last lost parcel that enclosed this page, unless the page has since had a step
// in one that isn't lost.
pub spec fn stray(sent: [Sent], page: Label) -> Int? {
  claim result is none or any step in sent { step.page == page and step.is_lost }

  last = try sent.last()
  if last.page == page and not last.is_lost { return none }
  if last.page == page and last.put_in is not none { return last.put_in }
  stray(sent[..sent.size - 1], page)
}

// The edition that a step at this page takes out. A stray counts only if there'd be no step without
// it, and the page isn't current.
pub spec fn History.outgoing(self, page: Label) -> Int? {
  if @held(page) is none and edition(@changes, page) is none {
    stray(@sent, page)
  } else {
    @held(page)
  }
}

// What would be filed at this page if every parcel had arrived.
spec fn History.held_without_losses(self, page: Label) -> Int? {
  last = @sent.last_where(step => step.page == page) else return @edition_at_start(page)
  last.put_in
}

// What's filed at this page after following the steps, if `before` was filed there.
pub spec fn after_following(steps: [Step], page: Label, before: Int?) -> Int? {
  if steps.last_where(step => step.page == page) is some(step) { step.put_in } else { before }
}

pub spec fn History.was_shipped(self, page: Label, release: Int) -> Bool {
  @sent.any(earlier => earlier.page == page and earlier.put_in == release)
}

// ## The packet

// Returns the edition that the binder holds of each of its pages.
pub fn History.binder(self) -> Map<Label, Int> {
  claim every page: Label { result.get(page) == @held(page) }

  at_start = pages.pages_after(@changes.filter(change => change.release <= @start_release))
  var binder = Map<Label, Int>()
  for page, change in at_start { binder[page] = change.release }

  for at, step in @sent {
    invariant every page: Label {
      binder.get(page) == filed(@edition_at_start(page), @sent[..at], page)
    }

    if step.is_lost { continue }
    match step.put_in {
      some(release) => binder[step.page] = release
      none => _ = binder.swap_remove(step.page)
    }
  }

  binder
}

// Returns the editions that lost parcels may have left in the binder.
fn History.strays(self) -> Map<Label, Int> {
  claim every page: Label { result.get(page) == stray(@sent, page) }

  var strays = Map<Label, Int>()
  for at, step in @sent {
    invariant every page: Label { strays.get(page) == stray(@sent[..at], page) }

    if not step.is_lost {
      _ = strays.swap_remove(step.page)
    } else if step.put_in is some(release) {
      strays[step.page] = release
    }
  }

  strays
}

// Returns the packet's steps, in filing order. There are none if the binder is up to date.
pub fn History.steps(self) -> List<Step> {
  // Following the instructions leaves exactly the current pages in the binder.
  claim every page: Label {
    after_following(result, page, @held(page)) == edition(@changes, page)
  }

  // They also take out each withdrawn page that a lost parcel may have left.
  claim every page: Label {
    if edition(@changes, page) is none and stray(@sent, page) is not none {
      result.any(step => step.page == page and step.put_in is none)
    }
  }

  // No page is listed twice, so none is packed or charged twice.
  claim every page: Label { result.count(step => step.page == page) <= 1 }

  // Each step names the page that's there, or may be, and none is needless.
  claim every step in result {
    step.take_out == @outgoing(step.page) and step.put_in != step.take_out
  }

  claim every step in result { @may_hold(step.page, step.take_out) }

  // No page in the packet has since been replaced or removed.
  claim every step in result {
    if step.put_in is some(release) {
      every change in @changes { change.page != step.page or change.release <= release }
    }
  }

  // A page that the firm would already have, but for a lost parcel, costs nothing.
  claim every step in result {
    if step.put_in == @held_without_losses(step.page) { step.cents == 0 }
  }

  // A page that was shipped before is free, and any other costs what its release says.
  claim every step in result {
    step.is_resent == (step.put_in is some(release) and @was_shipped(step.page, release))
  }

  claim every step in result {
    if step.is_resent or step.put_in is none {
      step.cents == 0
    } else {
      newest_change(@changes, step.page)?.cents_per_page == step.cents
    }
  }

  // What the firm lacks only because of a loss has been shipped before.
  prove every page: Label {
    if @held_without_losses(page) is some(release) {
      @held(page) == release or @was_shipped(page, release)
    }
  }

  (binder, strays, current) = (@binder(), @strays(), pages.pages_after(@changes))
  shipped = Set.of(@sent.map(step => (step.page, step.put_in)))

  var labels = Set.of(current.keys())
  labels.extend(binder.keys())
  labels.extend(strays.keys())

  var steps = List<Step>()
  for page in labels {
    invariant every step in steps { step.put_in == edition(@changes, step.page) }
    invariant every step in steps {
      step.is_resent == (step.put_in is some(release) and @was_shipped(step.page, release))
    }

    invariant every label: Label {
      steps.count(step => step.page == label) <= if _rest.has(label) { 0 } else { 1 }
    }

    invariant every done: Label {
      _rest.has(done)
        or @outgoing(done) == edition(@changes, done)
        or any step in steps { step.page == done }
    }

    (held, newest) = (binder.get(page), current.get(page))
    put_in = newest?.release
    take_out = if held is none and put_in is none { strays.get(page) } else { held }
    if put_in == take_out { continue }

    is_resent = put_in is not none and shipped.has((page, put_in))
    cents = if newest is some(change) and not is_resent { change.cents_per_page } else { 0 }
    steps.push(Step { page, take_out, put_in, is_resent, cents })
  }

  steps.sort_by(step => pages.filing_key(step.page))
  steps
}
