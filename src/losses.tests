// A loss is recorded on someone's word, so the firm may have filed the parcel all the same.
import keys
import server/scenarios
import ./scenes { Binder, add_account, admin, lose, owed_in, steps_in, test_keys, with_server }

with scenarios
with Keys, keys.KeyChecks = test_keys()

const if_not_there: Str = "If a page to be removed isn't there, go on to the next instruction."

const never_out_of_turn: Str =
  "Never file a packet after one with a higher number. Throw it away, and tell us that it's lost."

// Every page costs ten cents.
fn release(volume: Int, number: Int, changes: Str) {
  expect scenes.enter_release(volume, number, changes, price: 10).status() == 201
}

// The firm starts with pages 1-1 and 1-2. Release 2 adds 1-3, which is shipped as parcel A.
fn after_parcel_a() -> (Binder, Int) {
  tax = scenes.new_order("+1-1 +1-2", start_release: 1)
  release(tax.volume, 2, "+1-3")
  a = tax.ship("A").int_at("id")
  (tax, a)
}

data Sheet { heading: List<Text>, instructions: List<Text> }

fn sheet_of(parcel: Int) -> Sheet {
  text = admin().get("/shipments/{parcel}/sheet").body
  [top, advice, body] = text.split_text("\n\n").list() else panic("a sheet has three parts")
  Sheet {
    heading: "{top}\n{advice}".lines().map(line => copy line),
    instructions: body.lines().map(line => copy line),
  }
}

test "a withdrawn page that a lost parcel may have left is removed, until that removal arrives" {
  with_server(() => {
    (tax, a) = after_parcel_a()
    _ = lose(a)
    release(tax.volume, 3, "-1-3")
    removal = `[{"page":"1-3","take_out":2,"put_in":null,"is_resent":false,"cents":0}]`
    expect tax.packet().json_at("steps") == removal
    expect owed_in(admin().get("/owed")) == ["{tax.order} 0 0 1 0"]

    b = tax.ship("B")
    expect b.status() == 201 and b.int_at("page_count") == 0 and b.int_at("cents") == 0
    sheet = sheet_of(b.int_at("id"))
    expect sheet.heading.has(if_not_there) and sheet.heading.has(never_out_of_turn)
    expect sheet.instructions == ["Remove   page 1-3"]
    expect steps_in(tax.packet()).is_empty()
    expect scenes.billable(admin()) == ["Ames 10"]

    _ = lose(b.int_at("id"))
    expect tax.packet().json_at("steps") == removal
  })
}

test "a withdrawn page's removal names the last lost parcel's edition, and is in filing order" {
  with_server(() => {
    (tax, a) = after_parcel_a()
    _ = lose(a)
    release(tax.volume, 3, "~1-3")
    _ = lose(tax.ship("B").int_at("id"))
    release(tax.volume, 4, "~1-1 -1-3")
    expect steps_in(tax.packet()) == ["1-1: 1>4, 10", "1-3: 3>0, 0"]

    release(tax.volume, 5, "+1-10")
    expect steps_in(tax.packet()) == ["1-1: 1>4, 10", "1-3: 3>0, 0", "1-10: 0>5, 10"]
  })
}

test "a packet is stale once a loss has added a withdrawn page's removal to it" {
  with_server(() => {
    (tax, a) = after_parcel_a()
    _ = lose(a)
    release(tax.volume, 3, "~1-1 -1-3")
    b = tax.ship("B").int_at("id")
    release(tax.volume, 4, "~1-1")
    _ = tax.ship("C")
    release(tax.volume, 5, "~1-2")
    packed = tax.packet().text_at("code")

    _ = lose(b)
    expect steps_in(tax.packet()) == ["1-2: 1>5, 10", "1-3: 2>0, 0"]
    expect tax.ship_packed("D", packed).text_at("code") == "stale_packet"
  })
}

test "a page that a later parcel has removed isn't removed again" {
  with_server(() => {
    (tax, a) = after_parcel_a()
    release(tax.volume, 3, "-1-3")
    expect tax.ship("B").status() == 201
    _ = lose(a)
    expect steps_in(tax.packet()).is_empty()
  })
}

test "a lost page that's withdrawn and added again has only the step that adds it" {
  with_server(() => {
    (tax, a) = after_parcel_a()
    _ = lose(a)
    release(tax.volume, 3, "-1-3")
    release(tax.volume, 4, "+1-3")
    expect steps_in(tax.packet()) == ["1-3: 0>4, 10"]
  })
}

test "a removal that's owed anyway names the edition that's known to be filed" {
  with_server(() => {
    (tax, _) = after_parcel_a()
    release(tax.volume, 3, "~1-3")
    _ = lose(tax.ship("B").int_at("id"))
    release(tax.volume, 4, "-1-3")
    expect steps_in(tax.packet()) == ["1-3: 2>0, 0"]
  })
}

test "a parcel that turns up after the next one says to throw it away, and isn't missed" {
  with_server(() => {
    (tax, a) = after_parcel_a()
    release(tax.volume, 3, "~1-3")
    expect tax.ship("B").status() == 201
    expect sheet_of(a).heading.has(never_out_of_turn)
    _ = lose(a)
    expect steps_in(tax.packet()).is_empty()
  })
}
