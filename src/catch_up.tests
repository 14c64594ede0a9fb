import ./pages { Action }

// A page costs ten cents times its release's number.
fn change(release: Int, action: Action, page: Label) -> Change {
  Change { page, release, action, cents_per_page: release * 10 }
}

// Release 1 has pages 1, 2 and 3, and the binder starts with those.
fn binder_at_first_release(later: [Change]) -> History {
  first = [change(1, :add, "1"), change(1, :add, "2"), change(1, :add, "3")]
  var history = History { changes: copy first[..], start_release: 1, sent: [], findings: [] }
  history.changes.extend(later)
  history
}

fn History.ship(edit self, is_lost: Bool) {
  packet = (@sent.last()?.packet else 0) + 1
  for step in @steps() {
    @sent.push(Sent { packet, page: step.page, put_in: step.put_in, is_lost })
  }
}

// Shows each step as "page: edition out>edition in, cents", where 0 is no edition.
fn History.shown(self) -> List<Text> {
  @steps().map(step => "{step.page}: {step.take_out else 0}>{step.put_in else 0}, {step.cents}")
}

expect binder_at_first_release([]).steps().is_empty()
expect History { changes: [], start_release: 0, sent: [], findings: [] }.steps().is_empty()

test "missed releases fold into one packet, without the pages that came and went" {
  history = binder_at_first_release([
    change(2, :replace, "1"),
    change(2, :add, "1.1"),
    change(2, :remove, "2"),
    change(2, :add, "10"),
    change(3, :replace, "1"),
    change(3, :remove, "1.1"),
    change(3, :add, "2"),
    change(3, :remove, "3"),
  ])

  expect history.shown() == ["1: 1>3, 30", "2: 1>3, 30", "3: 1>0, 0", "10: 0>2, 20"]
  empty_binder = History { ..history, start_release: 0 }
  expect empty_binder.shown() == ["1: 0>3, 30", "2: 0>3, 30", "10: 0>2, 20"]
}

test "a lost parcel is sent again free, however often it's lost" {
  var history = binder_at_first_release([change(2, :replace, "1"), change(2, :remove, "3")])
  for _ in 0..3 {
    history.ship(is_lost: true)
    expect history.shown() == ["1: 1>2, 0", "3: 1>0, 0"]
  }

  history.ship(is_lost: false)
  expect history.steps().is_empty()
}

test "a lost page that has been replaced isn't sent, and its replacement is a new page" {
  var history = binder_at_first_release([change(2, :replace, "1"), change(2, :replace, "2")])
  history.ship(is_lost: true)
  history.changes.push(change(3, :replace, "1"))
  expect history.shown() == ["1: 1>3, 30", "2: 1>2, 0"]
}

test "a loss that comes to light after a later parcel leaves only the gaps to fill" {
  var history = binder_at_first_release([change(2, :replace, "1"), change(2, :replace, "2")])
  history.ship(is_lost: false)
  history.changes.push(change(3, :replace, "1"))
  history.ship(is_lost: false)
  for edit step in history.sent { step.is_lost = step.put_in == 2 }
  expect history.shown() == ["2: 1>2, 0"]
}

test "the check after the highest packet counts, and of two there, the last one received" {
  var history = binder_at_first_release([change(2, :replace, "1")])
  history.ship(is_lost: false)
  for (after_packet, release, steps) in [
    (0, none, ""),
    (1, some(1), "1: 1>2, 0"),
    (0, none, "1: 1>2, 0"),
    (1, none, "1: 0>2, 0"),
    (1, some(2), ""),
  ] {
    history.findings.push(Finding { after_packet, page: "1", release })
    expect history.shown().join("; ") == steps
  }
}
