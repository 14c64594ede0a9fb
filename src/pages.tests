fn change(release: Int, action: Action, page: Label) -> Change {
  Change { page, release, action, cents_per_page: 10 }
}

fn three_releases() -> List<Change> {
  [
    change(1, :add, "1"),
    change(1, :add, "2"),
    change(1, :add, "3"),
    change(2, :replace, "1"),
    change(2, :remove, "2"),
    change(2, :remove, "3"),
    change(3, :add, "3"),
  ]
}

test "a volume has the newest edition of each page that wasn't removed, in any order of changes" {
  current = pages_after(each(three_releases(), three_releases().reversed()))
  expect current.map((page, newest) => "{page}@{newest.release}").sorted() == ["1@2", "3@3"]
}

fn mistake_in(edits: [(Action, Label)]) -> (Int, Mistake)? {
  first_mistake(three_releases(), edits.map(((action, page)) => Edit { page, action }))
}

expect mistake_in([(:replace, "1"), (:add, "2"), (:remove, "3")]) is none
expect mistake_in([(:add, "4"), (:add, "1")]) == (1, :already_there)
expect mistake_in([(:replace, "2")]) == (0, :not_there)
expect mistake_in([(:remove, "4")]) == (0, :not_there)
expect mistake_in([(:remove, "1"), (:add, "1")]) == (1, :listed_twice)

test "labels sort as a binder does" {
  labels: List<Label> = ["2", "2-9", "2-10", "2-10.1", "2-10.2", "2-10.10", "2-11", "10-1", "A-1"]
  expect labels.reversed().sorted_by(page => filing_key(page)) == labels
}

test "zeros in front of a number don't move its page" {
  labels: List<Label> = ["1-001", "1-2", "1-09", "1-010", "1-11", "1-100", "007", "8", "10"]
  expect labels.reversed().sorted_by(page => filing_key(page)) == labels
}

type Width = Int where 1 <= it <= 6
data Number { value: u16, width: Width }
data Folio { chapter: Number, page: Number, point: Number? }

fn Number.printed(self) -> Text { Int(@value).zero_pad(@width) }

fn Folio.label(self) -> Label {
  point = @point.map(number => ".{number.printed()}") else ""
  "{@chapter.printed()}-{@page.printed()}{point}"
}

fn Folio.values(self) -> List<u16> {
  var values: List<u16> = [@chapter.value, @page.value]
  if @point is some(number) { values.push(number.value) }
  values
}

test "labels sort by the values of their numbers, however those are printed" (folios: List<Folio>) {
  filed = folios.sorted_by(folio => filing_key(folio.label()))
  expect filed.map(folio => folio.values()).is_sorted()
}

// A tie would leave the order to SQL, and the same packet could then have two codes.
test "no two labels sort alike" (value: u16, one: Width, other: Width, page: Label) {
  labels: List<Label> = [Int(value).zero_pad(one), Int(value).zero_pad(other), page]
  expect Set.of(labels.map(label => filing_key(label))).size == Set.of(labels).size
}

expect is_label("App.B-12.1") and not is_label(each("", "1 2", "§1", "1\n", "9".repeat(33)))
