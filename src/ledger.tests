import ./pages { Action }

fn Ledger.enter(edit self, edits: [(Action, Label)]) -> Bool {
  @add_release(edits.map(((action, page)) => Edit { page, action }), cents_per_page: 10)
}

fn Ledger.pages_read(self) -> List<Label> {
  Set.of(@part_in_doubt().changes.map(change => copy change.page)).keys().sorted()
}

test "a page is in doubt after a release changes it, and for good after it's lost" {
  var ledger = Ledger.new()
  expect ledger.enter([(:add, "1"), (:add, "2"), (:add, "3")])
  ledger.place_order(1)
  expect ledger.pages_read().is_empty() and ledger.ship().is_empty()

  expect ledger.enter([(:replace, "1"), (:remove, "2")]) and not ledger.enter([(:add, "3")])
  expect ledger.pages_read() == ["1", "2"]
  expect ledger.ship().map(step => (step.put_in, step.cents)) == [(some(2), 10), (none, 0)]
  expect ledger.pages_read().is_empty()

  ledger.lose_step(1)
  expect ledger.ship().map(step => copy step.page) == ["2"]
  expect ledger.pages_read() == ["2"] and ledger.ship().is_empty()
}
