// Runs generated histories on the server, and on a model of firms with real binders. The model is
// written from SPEC.md, README.md and NOTES.md, and calls none of the server's code.
import keys
import random
import server/scenarios { Reply }
import ./scenes { Account, admin, enter_release, test_keys, with_server }

with scenarios
with Keys, keys.KeyChecks = test_keys()

// These are in filing order, which isn't their order as text. SQL mustn't take the last two for
// nulls, or for each other.
const labels: List<Text> = ["2-9", "2-10", "2-10.1", "10", "NULL", "null"]

type Fate = untouched | printed | dropped
type Nth = Int where 0 <= it <= 2
type Sight = unchecked | missing | found(Nth)  // the page as it was this many releases earlier

// Each happens to one firm and one volume.
type Event =
  | release(List<Fate>)  // of the first few labels
  | order(Nth)           // with a binder that's this many releases behind
  | withdraw
  | pause_or_resume
  | pack
  | ship_what_was_packed
  | ship
  | lose(Nth)                 // counting back from the last parcel
  | report(Nth, List<Sight>)  // a check of the first few labels, counting back from the last parcel
  | invoice

type Pages = Map<Text, Int>  // the release that printed each page

data Instruction { page: Text, put_in: Int? }
data Parcel { id: Int, through: Int, instructions: List<Instruction>, is_lost: Bool = false }

// of a check. The release is none if the page is missing.
data Finding { page: Text, release: Int? }
data Report { after_packet: Int, found: List<Finding> }
data Packed { code: Text, number: Int, steps: Text, handling: Int }

data Volume { id: Int, after_release: List<Pages> = [Map()] }
data Firm { name: Text, account: Account, bill: Int = 0, invoiced: Int = 0 }

data Order {
  server: scenes.Binder,
  start_release: Int,
  at_start: Pages,
  parcels: List<Parcel> = [],
  reports: List<Report> = [],
  is_paused: Bool = false,
  packed: Packed? = none,

  // The binder of the firm's twin, who is shipped to on the same days and never loses a parcel.
  twin: Pages,
}

// An order's key is the positions of its firm and its volume.
data Model { firms: List<Firm>, volumes: List<Volume>, orders: Map<(Int, Int), Order> = Map() }

// ## Volumes

fn listed(pages: Pages) -> List<Text> { labels.filter_map(page => "{page}@{try pages.get(page)}") }

fn Volume.latest(self) -> Int { @after_release.size - 1 }
fn Volume.pages(self) -> Pages { @after_release[@latest()] }

fn Volume.release(edit self, fates: [Fate]) {
  number = @latest() + 1
  var pages = @pages(), changes = ""
  for at, fate in fates.first_items(labels.size) {
    page = labels[at]
    if fate is :printed {
      changes += if pages.has(page) { " ~{page}" } else { " +{page}" }
      pages[page] = number
    } else if fate is :dropped and pages.has(page) {
      changes += " -{page}"
      _ = pages.swap_remove(page)
    }
  }

  if changes.is_empty() { return }
  expect enter_release(@id, number, changes).status() == 201
  expect scenes.current_pages(@id) == listed(pages)
  @after_release.push(pages)
}

// ## Binders

// Leaves this edition at the page, or else nothing.
fn set_page(edit binder: Pages, page: Str, edition: Int?) {
  _ = binder.swap_remove(page)
  if edition is some(release) { binder[page] = release }
}

fn follow(edit binder: Pages, instructions: [Instruction]) {
  for instruction in instructions { set_page(edit binder, instruction.page, instruction.put_in) }
}

// Makes the binder what the checks after this packet found it to be.
fn Order.correct(self, edit binder: Pages, packet: Int) {
  for report in @reports {
    if report.after_packet != packet { continue }
    for found in report.found { set_page(edit binder, found.page, found.release) }
  }
}

// This is the binder if the firm filed nothing from a lost parcel.
fn Order.binder_after(self, packet: Int) -> Pages {
  var binder = copy @at_start
  @correct(edit binder, 0)
  for at, parcel in @parcels[..packet] {
    if not parcel.is_lost { follow(edit binder, parcel.instructions) }
    @correct(edit binder, at + 1)
  }

  binder
}

fn Order.binder(self) -> Pages { @binder_after(@parcels.size) }

// Every binder that the firm could have, since it may have filed any part of each lost parcel.
fn Order.possible_binders(self) -> List<Pages> {
  var binders: List<Pages> = [@binder_after(0)]
  for at, parcel in @parcels {
    for instruction in parcel.instructions {
      skipped: List<Pages> = if parcel.is_lost { copy binders } else { [] }
      for edit binder in binders { follow(edit binder, [instruction]) }
      for binder in skipped { binders.push_unique(binder) }
    }

    for edit binder in binders { @correct(edit binder, at + 1) }
  }

  binders
}

fn Order.was_shipped(self, instruction: Instruction) -> Bool {
  @parcels.any(parcel => parcel.instructions.has(instruction))
}

// What someone would do who compared each possible binder with the volume, page by page.
fn Order.needs(self, volume: Volume) -> List<Instruction> {
  (binders, current) = (@possible_binders(), volume.pages())
  labels
    .filter(page => binders.any(binder => binder.get(page) != current.get(page)))
    .map(page => Instruction { page, put_in: current.get(page) })
}

// The firm was supposed to start with this edition, has reported it gone, and never had it from us.
fn Order.has_to_buy(self, page: Str, release: Int) -> Bool {
  @at_start.get(page) == release
    and @reports.any(report => report.found.any(found => found.page == page))
    and @binder().get(page) != release
    and not @was_shipped(Instruction { page, put_in: release })
}

fn Order.twins_charge(self, volume: Volume) -> Int {
  volume.pages()
    .map((page, release) => {
      if @twin.get(page) != release or @has_to_buy(page, release) { release * 10 } else { 0 }
    })
    .sum()
}

// The editions that the firm would have, but for a lost parcel.
fn Order.lost_in_the_mail(self) -> List<Instruction> {
  var lost = List<Instruction>()
  for at, parcel in @parcels {
    lost.retain(earlier => not parcel.instructions.has(earlier))
    if parcel.is_lost { lost.extend(parcel.instructions) }

    var seen = Pages()
    @correct(edit seen, at + 1)
    lost.retain(earlier => seen.get(earlier.page) != earlier.put_in)
  }

  lost
}

// If a page has to go again, and it isn't the mail's fault, a check must have asked for it.
fn Order.handling(self, volume: Volume) -> Int {
  again = @needs(volume).filter(need => need.put_in is not none and @was_shipped(need))
  if again.all(need => @lost_in_the_mail().has(need)) { 0 } else { 500 }
}

fn Order.charge(self, volume: Volume) -> Int { @twins_charge(volume) + @handling(volume) }

fn instructions_in(reply: Reply) -> List<Instruction> {
  List.filled_by(reply.int_at("steps.size"), at => Instruction {
    page: reply.text_at("steps.{at}.page"),
    put_in: reply.json_at("steps.{at}.put_in").to_int(),
  })
}

// Reads a parcel's sheet as the firm does, with the binder open, and checks each word against that.
fn Order.read_sheet(self, id: Int, volume: Volume) -> List<Instruction> {
  sheet = @server.firm.client.get("/shipments/{id}/sheet").body
  [top, _advice, body] = sheet.split_text("\n\n").list() else panic("a sheet has three parts")
  binder = @binder()
  instructions = body.lines().map(line => match line.words().list() {
    ["Remove", "page", page] => {
      expect @possible_binders().any(possible => possible.has(page))
      Instruction { page, put_in: none }
    }
    [verb, "page", page, "enclosed", "from", "release", release, ..] => {
      instruction = Instruction { page: page.trim_suffix(","), put_in: release.to_int() }
      expect verb == if binder.has(instruction.page) { "Replace" } else { "Add" }
      expect line.ends_with("(sent again, no charge)") == @was_shipped(instruction)
      instruction
    }
    else => panic("the firm can't follow {line}")
  })

  enclosed = instructions.count(instruction => instruction.put_in is not none)
  expect top.contains("order {@server.order}, packet {@parcels.size + 1}\n")
  fee = if @handling(volume) > 0 { "\nHandling fee: 500 cents." } else { "" }
  expect top.ends_with(
    "Current through release {volume.latest()}. Pages enclosed: {enclosed}.{fee}"
  )
  instructions
}

// ## Shipping

fn Order.pack(self) -> Packed {
  reply = @server.packet()
  Packed {
    code: reply.text_at("code"),
    number: reply.int_at("number"),
    steps: reply.json_at("steps"),
    handling: reply.int_at("handling_cents"),
  }
}

fn Order.refusal(self, packed: Packed, volume: Volume) -> Str? {
  if @is_paused { return "order_paused" }
  if @needs(volume).is_empty() { return "nothing_owed" }
  owed = @pack()
  if (packed.number, packed.steps) != (owed.number, owed.steps) { return "stale_packet" }
  if packed.handling != @handling(volume) { "stale_packet" } else { none }
}

fn Order.ship(edit self, packed: Packed, volume: Volume, edit firm: Firm) {
  refusal = @refusal(packed, volume)
  reply = @server.ship_packed("T{@server.order}-{@parcels.size}", packed.code)
  if refusal is some(code) {
    expect reply.status() == 409 and reply.text_at("code") == code
    return
  }

  expect reply.status() == 201 and reply.int_at("cents") == @charge(volume)
  expect reply.int_at("handling_cents") == @handling(volume)
  id = reply.int_at("id")
  recorded = admin().get("/shipments/{id}")
  instructions = @read_sheet(id, volume)
  expect recorded.json_at("steps") == packed.steps and instructions == instructions_in(recorded)

  firm.bill += @charge(volume)
  @parcels.push(Parcel { id, through: volume.latest(), instructions })
  expect @possible_binders().all(binder => binder == volume.pages())
  @twin = volume.pages()
}

// ## Checks

// Each page that an earlier check names after a higher packet, as "page packet".
fn Order.overruled(self, report: Report) -> List<Text> {
  named = labels.filter(page => report.found.any(found => found.page == page))
  named.filter_map(page => {
    higher = @reports.filter(earlier => {
      earlier.after_packet > report.after_packet and earlier.found.any(found => found.page == page)
    })

    "{page} {try higher.map(earlier => earlier.after_packet).max()}"
  })
}

fn Order.send(edit self, report: Report, volume: Volume) {
  through = @parcels.get(report.after_packet - 1)?.through else @start_release
  so_far = volume.after_release[..through + 1]
  first_wrong = report.found.find_where(found => not so_far.any(pages => {
    pages.has(found.page) and (found.release is none or pages.get(found.page) == found.release)
  }))

  written = report.found.map(found => "{found.page}@{found.release.map(n => "{n}") else "null"}")
  reply = @server.send_check(report.after_packet, written.join(" "))
  if first_wrong is some(at) {
    expect reply.status() == 409 and reply.text_at("field") == "pages[{at}]"
  } else if report.found.is_empty() {
    expect reply.status() == 400
  } else {
    expect reply.status() == 201
    told = scenes.items_at(reply, "overruled", at => {
      "{reply.text_at("{at}.page")} {reply.int_at("{at}.after_packet")}"
    })

    expect told == @overruled(report)
    @reports.push(report)
  }
}

// What's reported needn't be true, or even possible.
fn Order.report(edit self, back: Nth, sights: [Sight], volume: Volume) {
  var found = List<Finding>()
  for at, sight in sights.first_items(labels.size) {
    page = labels[at]
    release = match sight {
      :unchecked => continue
      :missing => none
      :found(ago) => volume.after_release[max(volume.latest() - ago, 0)].get(page)
    }

    found.push(Finding { page, release })
  }

  @send(Report { after_packet: max(@parcels.size - back, 0), found }, volume)
  for packet in 0..=@parcels.size {
    expect @server.checklist(packet) == listed(@binder_after(packet))
  }
}

// ## Events

fn Model.new(firm_names: [Str], volume_count: Int) -> Model {
  Model {
    firms: firm_names.map(name => Firm { name, account: scenes.add_account(name) }),
    volumes: List.filled_by(volume_count, _ => Volume { id: scenes.add_volume("Tax") }),
  }
}

fn Model.act(edit self, firm_at: Int, volume_at: Int, event: Event) {
  key = (firm_at, volume_at)
  edit firm = @firms[firm_at]
  edit volume = @volumes[volume_at]
  client = firm.account.client
  match event {
    :release(fates) => volume.release(fates)
    :order(behind) => {
      start = max(volume.latest() - behind, 0)
      if @orders.has(key) {
        expect scenes.order_as(client, firm.account.id, volume.id, start).status() == 409
        return
      }

      server = firm.account.place_order(volume.id, start)
      at_start = volume.after_release[start]
      @orders[key] = Order { server, start_release: start, at_start, twin: at_start }
    }
    :withdraw => if @orders.get(key) is some(order) {
      is_unused = order.parcels.is_empty()
      expect client.delete("/orders/{order.server.order}").status()
        == if is_unused { 204 } else { 409 }
      if is_unused { _ = @orders.swap_remove(key) }
    }
    :pause_or_resume => if edit @orders.get(key) is some(order) {
      expect order.server.set_active(order.is_paused, by: client).status() == 200
      order.is_paused = not order.is_paused
    }
    :pack => if edit @orders.get(key) is some(order) { order.packed = order.pack() }
    :ship_what_was_packed => if edit @orders.get(key) is some(order) {
      order.ship(copy (order.packed else return), volume, edit firm)
    }
    :ship => if edit @orders.get(key) is some(order) { order.ship(order.pack(), volume, edit firm) }
    :lose(back) => if edit @orders.get(key) is some(order) {
      edit parcel = order.parcels.get(order.parcels.size - 1 - back) else return
      expect scenes.lose(parcel.id).status() == 200
      parcel.is_lost = true
    }
    :report(back, sights) => if edit @orders.get(key) is some(order) {
      order.report(back, sights, volume)
    }
    :invoice => {
      reply = admin().post("/invoices", "\{\"subscriber_id\":{firm.account.id}}")
      expect reply.status() == if firm.invoiced == firm.bill { 409 } else { 201 }
      if reply.status() == 201 { firm.invoiced += reply.int_at("cents") }
      expect firm.invoiced == firm.bill
    }
  }
}

// Every order is compared, since an event mustn't touch another firm's or another volume's.
fn Model.compare(self) {
  var owed = List<Text>()
  for key in @orders.keys().sorted() {
    (order, volume) = (@orders[key], @volumes[key.1])
    needs = order.needs(volume)
    expect instructions_in(order.server.packet()) == needs

    removals = needs.count(need => need.put_in is none)
    resent = needs.count(need => need.put_in is not none and order.was_shipped(need))
    new = needs.size - removals - resent
    owed.push("{order.server.order} {new} {resent} {removals} {order.charge(volume)}")
  }

  expect scenes.owed_in(admin().get("/owed")) == owed
  unbilled = @firms.filter(firm => firm.bill > firm.invoiced)
  expect scenes.billable(admin()) == unbilled.map(firm => "{firm.name} {firm.bill - firm.invoiced}")
}

// ## One firm and one volume

// With only three pages and these events, releases and parcels often overlap.
type BusyEvent = release([Fate; 3]) | ship | lose(Nth) | report(Nth, [Sight; 3]) | invoice
type BusyEvents = List<BusyEvent> where it.size <= 14

// The firm orders after the second release.
fn play(behind: Nth, events: [BusyEvent]) {
  with_server(() => {
    var model = Model.new(["Ames"], 1)
    model.act(0, 0, :release([:printed, :printed, :untouched]))
    model.act(0, 0, :release([:printed, :dropped, :printed]))
    model.act(0, 0, :order(behind))
    for event in events {
      model.act(0, 0, match event {
        :release(fates) => :release(copy fates[..])
        :ship => :ship
        :lose(back) => :lose(back)
        :report(back, sights) => :report(back, copy sights[..])
        :invoice => :invoice
      })

      model.compare()
    }
  })
}

test "a firm ends up with the current pages, and pays for them as if no parcel was lost" (
  behind: Nth,
  events: BusyEvents,
) {
  set_time_limit(5m)
  play(behind, events)
}

test "a firm gets the current pages and pays once, as old parcels are found lost one by one" {
  play(each(0, 1, 2), [
    :ship,
    :release([:dropped, :printed, :printed]),
    :ship,
    :invoice,
    :release([:printed, :dropped, :untouched]),
    :ship,
    :lose(1),
    :lose(2),
    :ship,
    :lose(1),
    :release([:untouched, :untouched, :dropped]),
    :ship,
    :lose(0),
    :lose(1),
    :ship,
    :invoice,
  ])
}

// ## Several firms and volumes

// Most pages are untouched by a release, so most are left out of the history that a packet reads.
fn draw_event(edit rng: random.Rng) -> Event {
  match rng.below(24) {
    0..=3 => :release(labels.map(_ => match rng.below(8) {
      0 | 1 => Fate.printed
      2 => :dropped
      else => :untouched
    }))
    4..=8 => :ship
    9..=11 => :lose(rng.below(3))
    12 => :order(rng.below(3))
    13 => :withdraw
    14 => :pause_or_resume
    15 | 16 => :pack
    17 | 18 => :ship_what_was_packed
    19..=22 => :report(
      rng.below(3),
      labels.map(_ => match rng.below(8) {
        0 => Sight.missing
        1 | 2 => :found(rng.below(3))
        else => :unchecked
      }),
    )
    else => :invoice
  }
}

// Each history is long, so there are few. The type bounds how many are tried.
type Seed = Int where 0 <= it < 16

test "two firms on two volumes match the model, as they also pause, withdraw and order again" (
  seed: Seed,
) {
  set_time_limit(5m)
  with_server(() => {
    var rng = random.new(u64(seed)), model = Model.new(["Ames", "Boyd"], 2)
    for volume in 0..2 {
      model.act(0, volume, :release([:printed, :printed, :untouched, :printed, :printed]))
      for firm in 0..2 { model.act(firm, volume, :order(rng.below(2))) }
    }

    for _ in 0..120 {
      model.act(rng.below(2), rng.below(2), draw_event(edit rng))
      model.compare()
    }
  })
}

// ## Parcels that arrive in any order

// Keeps the one real binder, and knows only what the sheets say. A colleague may report any parcel
// as lost without telling the clerk.
data Clerk { binder: Pages, highest_filed: Int = 0, received: Set<Int> = Set() }

// Opens one of the parcels that are still on their way, if there are any.
fn Clerk.receive(edit self, edit order: Order, edit rng: random.Rng) {
  on_the_way = order.parcels.filter(parcel => not @received.has(parcel.id))
  id = (rng.choice(on_the_way) else return).id
  @received.add(id)

  at = order.parcels.find_where(parcel => parcel.id == id) else panic("it was shipped")
  sheet = order.server.firm.client.get("/shipments/{id}/sheet").body
  if at + 1 < @highest_filed and sheet.contains("Never file a packet after one with a higher") {
    expect scenes.lose(id).status() == 200
    order.parcels[at].is_lost = true
  } else {
    follow(edit @binder, order.parcels[at].instructions)
    @highest_filed = max(@highest_filed, at + 1)
  }
}

test "a clerk who does as the sheets say ends up with the current pages, however parcels arrive" (
  seed: Seed,
) {
  set_time_limit(5m)
  with_server(() => {
    var rng = random.new(u64(seed)), model = Model.new(["Ames"], 1)
    model.act(0, 0, :release([:printed, :printed, :printed]))
    model.act(0, 0, :order(0))
    var clerk = Clerk { binder: model.volumes[0].pages() }

    for _ in 0..5 {
      for _ in 0..3 {
        model.act(0, 0, :release(labels.map(_ => Fate.all[rng.below(3)])))
        model.act(0, 0, :ship)
        if rng.below(3) == 0 { model.act(0, 0, :lose(rng.below(3))) }
        if rng.below(3) == 0 { clerk.receive(edit model.orders[(0, 0)], edit rng) }
      }

      // Everything turns up in the end, and then so does a packet of whatever is still owed.
      for _ in 0..3 { clerk.receive(edit model.orders[(0, 0)], edit rng) }
      model.act(0, 0, :ship)
      clerk.receive(edit model.orders[(0, 0)], edit rng)
      expect clerk.binder == model.volumes[0].pages()
    }
  })
}

// ## A binder that has been through anything

// Any page may go missing, or be swapped for any edition up to the release `through`.
fn rough_up(edit binder: Pages, volume: Volume, through: Int, edit rng: random.Rng) {
  for page in labels {
    if rng.below(3) > 0 { continue }
    set_page(edit binder, page, volume.after_release[rng.below(through + 1)].get(page))
  }
}

// Names just the pages that differ from the server's own checklist.
fn true_report(order: Order, after_packet: Int, binder: Pages) -> Report {
  (checklist, held) = (order.server.checklist(after_packet), listed(binder))
  differing = labels.filter(page => {
    checklist.filter(line => line.cut('@').0 == page)
      != held.filter(line => line.cut('@').0 == page)
  })

  Report { after_packet, found: differing.map(page => Finding { page, release: binder.get(page) }) }
}

test "whatever happened to a binder, a true check and the later packets leave the current pages" (
  seed: Seed,
) {
  set_time_limit(5m)
  with_server(() => {
    var rng = random.new(u64(seed)), model = Model.new(["Ames"], 1)
    model.act(0, 0, :release([:printed, :printed, :printed]))
    model.act(0, 0, :release([:printed, :dropped, :untouched, :printed]))
    model.act(0, 0, :order(0))
    var binder = model.volumes[0].pages()

    for _ in 0..5 {
      filed = model.orders[(0, 0)].parcels.size
      through = model.orders[(0, 0)].parcels.last()?.through else 2
      rough_up(edit binder, model.volumes[0], through, edit rng)
      report = true_report(model.orders[(0, 0)], filed, binder)

      // The check is slow to reach us, and meanwhile parcels are shipped and lost.
      arrives_at = rng.below(3)
      for turn in 0..3 {
        if turn == arrives_at { model.orders[(0, 0)].send(report, model.volumes[0]) }
        if rng.below(2) == 0 {
          model.act(0, 0, :release(labels.map(_ => Fate.all[rng.below(3)])))
        }

        model.act(0, 0, :ship)
        if rng.below(2) == 0 { model.act(0, 0, :lose(rng.below(3))) }
      }

      model.act(0, 0, :ship)
      for parcel in model.orders[(0, 0)].parcels[filed..] {
        follow(
          edit binder,
          parcel.instructions.filter(_ => not parcel.is_lost or rng.below(2) == 0),
        )
      }

      expect binder == model.volumes[0].pages()
    }
  })
}
