// Runs generated histories on the server, and on a model of a firm with a real binder. The model is
// written from SPEC.md, and calls none of the server's code.
import keys
import server/scenarios { Reply }
import ./scenes { Binder, admin, enter_release, test_keys, with_server }

with scenarios
with Keys, keys.KeyChecks = test_keys()

type Leaf = a | b | c  // With only three, releases and parcels often overlap.
type Fate = untouched | printed | dropped
type Nth = Int where 0 <= it <= 2
type Event = release([Fate; 3]) | ship | lose(Nth) | invoice
type Events = List<Event> where it.size <= 14

type Pages = Map<Text, Int>  // the release that printed each page

data Instruction { page: Text, put_in: Int? }
data Parcel { id: Int, instructions: List<Instruction>, is_lost: Bool = false }

data Model {
  volume: Pages = Map(),
  latest_release: Int = 0,
  at_start: Pages = Map(),
  parcels: List<Parcel> = [],

  // A twin of the firm, who is shipped to on the same days and never loses a parcel.
  twin: Pages = Map(),
  twins_bill: Int = 0,
  invoiced: Int = 0,
}

fn follow(edit binder: Pages, instructions: [Instruction]) {
  for instruction in instructions {
    _ = binder.swap_remove(instruction.page)
    if instruction.put_in is some(release) { binder[instruction.page] = release }
  }
}

fn Model.binder(self) -> Pages {
  var binder = copy @at_start
  for parcel in @parcels {
    if not parcel.is_lost { follow(edit binder, parcel.instructions) }
  }

  binder
}

fn instructions_in(reply: Reply) -> List<Instruction> {
  List.filled_by(reply.int_at("steps.size"), at => Instruction {
    page: reply.text_at("steps.{at}.page"),
    put_in: reply.json_at("steps.{at}.put_in").to_int(),
  })
}

// Reads a parcel's sheet as the firm does, with the binder open, and checks each word against that.
fn Model.read_sheet(self, id: Int) -> List<Instruction> {
  sheet = admin().get("/shipments/{id}/sheet").body
  [top, _advice, body] = sheet.split_text("\n\n").list() else panic("a sheet has three parts")
  binder = @binder()
  instructions = body.lines().map(line => match line.words().list() {
    ["Remove", "page", page] => {
      expect binder.has(page)
      Instruction { page, put_in: none }
    }
    [verb, "page", page, "enclosed", "from", "release", release, ..] => {
      found = Instruction { page: page.trim_suffix(","), put_in: release.to_int() }
      expect verb == if binder.has(found.page) { "Replace" } else { "Add" }
      expect line.ends_with("(sent again, no charge)") == @was_shipped(found)
      found
    }
    else => panic("the firm can't follow {line}")
  })

  enclosed = instructions.count(instruction => instruction.put_in is not none)
  expect top.ends_with("Current through release {@latest_release}. Pages enclosed: {enclosed}.")
  instructions
}

fn Model.was_shipped(self, instruction: Instruction) -> Bool {
  @parcels.any(parcel => parcel.instructions.has(instruction))
}

fn Model.release(edit self, volume: Int, fates: [Fate; 3]) {
  number = @latest_release + 1
  var changes = ""
  for at, leaf in Leaf.all {
    is_there = @volume.has(leaf.name)
    if fates[at] is :printed {
      changes += if is_there { " ~{leaf.name}" } else { " +{leaf.name}" }
      @volume[leaf.name] = number
    } else if fates[at] is :dropped and is_there {
      changes += " -{leaf.name}"
      _ = @volume.swap_remove(leaf.name)
    }
  }

  if changes.is_empty() { return }
  expect enter_release(volume, number, changes).status() == 201
  @latest_release = number
}

fn Model.ship(edit self, order: Binder) {
  packed = order.packet()
  reply = order.ship_packed("T{@parcels.size}", packed.text_at("code"))
  expect reply.status() == if @binder() == @volume { 409 } else { 201 }
  if reply.status() != 201 { return }

  id = reply.int_at("id")
  instructions = @read_sheet(id)
  expect instructions == instructions_in(packed)
  expect instructions == instructions_in(admin().get("/shipments/{id}"))
  @parcels.push(Parcel { id, instructions })
  expect @binder() == @volume
  for page, release in @volume {
    if @twin.get(page) != release { @twins_bill += release * 10 }
  }

  @twin = @volume
}

fn Model.compare(self, order: Binder) {
  owed = instructions_in(order.packet())
  var binder = @binder()
  expect owed.size == Leaf.all.count(leaf => binder.get(leaf.name) != @volume.get(leaf.name))
  follow(edit binder, owed)
  expect binder == @volume

  unbilled = @twins_bill - @invoiced
  expect scenes.billable(admin()).join("") == if unbilled == 0 { "" } else { "Ames {unbilled}" }
}

// The firm orders after the second release, with a binder that's at `start`.
fn play(start: Nth, events: [Event]) {
  with_server(() => {
    (firm, volume) = (scenes.add_account("Ames"), scenes.add_volume("Tax"))
    var model = Model {}
    model.release(volume, [:printed, :printed, :untouched])
    if start == 1 { model.at_start = model.volume }
    model.release(volume, [:printed, :dropped, :printed])
    if start == 2 { model.at_start = model.volume }
    model.twin = model.at_start
    id = scenes.order_as(firm.client, firm.id, volume, start).int_at("id")
    order = Binder { firm, volume, order: id }

    for event in events {
      match event {
        :release(fates) => model.release(volume, fates)
        :ship => model.ship(order)
        :lose(back) => if edit model.parcels.get(model.parcels.size - 1 - back) is some(parcel) {
          expect scenes.lose(parcel.id).status() == 200
          parcel.is_lost = true
        }
        :invoice => {
          reply = order.invoice()
          if reply.status() == 201 { model.invoiced += reply.int_at("cents") }
          expect model.invoiced == model.twins_bill
        }
      }

      model.compare(order)
    }
  })
}

test "a firm ends up with the current pages, and pays as if no parcel was lost" (
  start: Nth,
  events: Events,
) {
  set_time_limit(5m)
  play(start, events)
}

test "so it does when old parcels are found to be lost, one after another" {
  play(each(0, 1, 2), [
    :ship,
    :release([:dropped, :printed, :printed]),
    :ship,
    :invoice,
    :release([:printed, :dropped, :untouched]),
    :ship,
    :lose(1),
    :lose(2),
    :ship,
    :lose(1),
    :release([:untouched, :untouched, :dropped]),
    :ship,
    :lose(0),
    :lose(1),
    :ship,
    :invoice,
  ])
}
