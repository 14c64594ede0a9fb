// The pages of a volume, and how releases change them. A page is known by its label, and each
// edition of it by the number of the release that printed it.
import json { Json }
import sql { Row }

// What's printed at the foot of a page, such as 12-3, 12-3.1 or iv.
pub type Label = Text where is_label(it), "must be 1 to 32 letters, digits, dots and hyphens"

fn is_label(text: Str) -> Bool {
  1 <= text.size <= 32 and text.bytes.all(b => b.is_letter() or b.is_digit() or b is '.' | '-')
}

pub type PagePrice = Int where 0 <= it <= 1_000_000  // in cents

pub type Action = add | replace | remove
pub Action is Json
pub Action is Row

// What one release did to one page.
pub data Change { page: Label, release: Int, action: Action, cents_per_page: PagePrice }
pub Change is Row

// The change to this page that has the highest release number, wherever it is in the list.
pub spec fn newest_change(changes: [Change], page: Label) -> Change? {
  claim if result is some(newest) { newest.page == page and changes.has(newest) }
  claim every change in changes {
    if change.page == page { result is some(newest) and change.release <= newest.release }
  }

  last = changes.last() else return none
  earlier = newest_change(changes[..changes.size - 1], page)
  if last.page != page { return earlier }
  if earlier is some(other) and other.release > last.release { earlier } else { last }
}

// The edition of this page that these changes leave in the volume, or none if there's no such page.
pub spec fn edition(changes: [Change], page: Label) -> Int? {
  newest = try newest_change(changes, page)
  if newest.action is :remove { none } else { newest.release }
}

// Returns the pages that these changes leave in the volume, each with the change that printed it.
pub fn pages_after(changes: [Change]) -> Map<Label, Change> {
  claim every page: Label { result.get(page)?.release == edition(changes, page) }
  claim every page, change in result { newest_change(changes, page) == some(change) }

  var newest = Map<Label, Change>()
  for at, change in changes {
    invariant every page: Label { newest.get(page) == newest_change(changes[..at], page) }

    if newest.get(change.page) is some(other) and other.release > change.release { continue }
    newest[change.page] = change
  }

  newest.retain((_, change) => change.action is not :remove)
  newest
}

// What an editor asks a new release to do to one page.
pub data Edit { page: Label, action: Action }
pub Edit is Json

pub type Mistake = listed_twice | already_there | not_there

// Only a page that's missing can be added, only one that's there can be replaced or removed, and a
// release does one thing to each.
spec fn is_sound(changes: [Change], edits: [Edit], at: Int) -> Bool {
  asked = edits.get(at) else return false
  (asked.action is :add) == (edition(changes, asked.page) is none)
    and not edits[..at].any(earlier => earlier.page == asked.page)
}

// Returns the position of the first edit that can't follow these changes, and what's wrong with it.
pub fn first_mistake(changes: [Change], edits: [Edit]) -> (Int, Mistake)? {
  claim if result is none {
    every at in 0..edits.size { is_sound(changes, edits, at) }
  }

  claim if result is some((at, _)) { 0 <= at < edits.size and not is_sound(changes, edits, at) }

  current = pages_after(changes)
  var listed = Set<Label>()
  for at, asked in edits {
    invariant every page: Label {
      listed.has(page) == edits[..at].any(done => done.page == page)
    }

    invariant every done in 0..at { is_sound(changes, edits, done) }

    if listed.has(asked.page) { return (at, :listed_twice) }
    is_there = current.has(asked.page)
    if asked.action is :add and is_there { return (at, :already_there) }
    if asked.action is not :add and not is_there { return (at, :not_there) }
    listed.add(asked.page)
  }

  none
}

// Returns a key that sorts labels as a binder does, with 2-9 before 2-10, and 2-10.1 before 2-11.
pub fn filing_key(page: Label) -> List<u8> {
  var key = List<u8>()
  for run in page.bytes.chunks_by(b => b.is_digit()) {
    if run[0].is_digit() {
      // A longer number is a larger one. The '0' keeps numbers ahead of letters.
      digits = run.trim_start_chars("0")
      key.extend(['0', u8(digits.size)])
      key.extend(digits)
    } else {
      key.extend(run)
    }
  }

  // This settles a tie, such as 2-09 with 2-9.
  key.push(0)
  key.extend(page)
  key
}

// A line of a binder's checklist, or of a volume's current pages.
pub data FiledPage { page: Label, release: Int }
pub FiledPage is Json

// Lists each page with the release that printed it, in filing order.
pub fn in_filing_order<T>(pages: Map<Label, T>, release_of: fn(T) -> Int) -> List<FiledPage> {
  var listed = pages.map((page, value) => FiledPage { page, release: release_of(value) })
  listed.sort_by(entry => filing_key(entry.page))
  listed
}
