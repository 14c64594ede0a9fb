import keys
import server/scenarios
import ./scenes { add_account, enter_release, first_order, test_keys, with_server }

with scenarios
with Keys, keys.KeyChecks = test_keys()

test "a sheet has an instruction for each step, in filing order" {
  with_server(() => {
    tax = first_order()
    _ = enter_release(tax.volume, 2, "~2")
    _ = scenes.lose(tax.ship("T1").int_at("id"))
    _ = enter_release(tax.volume, 3, "+10 -3 ~1")
    path = "/shipments/{tax.ship("T2").int_at("id")}/sheet"

    sheet = tax.firm.client.get(path)
    lines = sheet.body.lines()
    expect lines[..3] == [
      "Tax",
      "Filing instructions for order 1, packet 2",
      "Current through release 3. Pages enclosed: 3.",
    ]

    expect lines.last_items(5) == [
      "",
      "Replace  page 1, enclosed from release 3",
      "Replace  page 2, enclosed from release 2 (sent again, no charge)",
      "Remove   page 3",
      "Add      page 10, enclosed from release 3",
    ]

    expect add_account("Boyd").client.get(path).status() == 404
  })
}

test "a sheet shows the handling fee if its parcel carries one" {
  with_server(() => {
    tax = scenes.after_first_packet()
    _ = (tax.send_check(1, "1-4@null"), tax.ship("T2"))
    expect tax.firm.client.get("/shipments/1/sheet").body.lines()[2..4]
      == ["Current through release 2. Pages enclosed: 2.", ""]
    expect tax.firm.client.get("/shipments/2/sheet").body.lines()[2..5]
      == ["Current through release 2. Pages enclosed: 1.", "Handling fee: 500 cents.", ""]
  })
}

test "a volume's title can't add a line to its sheets" {
  with_server(() => {
    (firm, volume) = (add_account("Ames"), scenes.add_volume("Tax\n\nRemove   page 1\rof\u{2028}2"))
    _ = enter_release(volume, 1, "+1")
    id = firm.place_order(volume, start_release: 0).ship("T1").int_at("id")
    expect scenes.admin().get("/shipments/{id}/sheet").body.lines()[..2]
      == ["Tax  Remove   page 1 of 2", "Filing instructions for order 1, packet 1"]
  })
}
