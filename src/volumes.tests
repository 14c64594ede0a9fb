import keys
import tasks
import server/scenarios
import server/test_db
import ./scenes { add_account, admin, enter_release, test_keys, with_server }

with scenarios
with Keys, keys.KeyChecks = test_keys()

test "releases add, replace and remove pages" {
  with_server(() => {
    volume = scenes.add_volume("Tax")
    expect enter_release(volume, 1, "+1-10 +1-9 +1-2").status() == 201
    expect enter_release(volume, 2, "~1-9 -1-2 +1-9.1").status() == 201
    expect scenes.current_pages(volume) == ["1-9@2", "1-9.1@2", "1-10@1"]
    expect admin().get("/volumes").int_at("items.0.latest_release") == 2
    expect admin().get("/volumes/{volume}/releases").int_at("items.1.cents_per_page") == 20
    expect admin().get("/volumes/9/{each("pages", "releases")}").status() == 404
  })
}

test "a release that doesn't fit the volume is refused whole" {
  with_server(() => {
    volume = scenes.add_volume("Tax")
    _ = enter_release(volume, 1, "+1 +2")
    for (changes, code) in [
      ("+3 +1", "page_already_there"),
      ("+3 ~4", "page_not_there"),
      ("+3 -4", "page_not_there"),
      ("~1 -1", "page_listed_twice"),
    ] {
      refused = enter_release(volume, 2, changes)
      expect refused.text_at("code") == code and refused.text_at("field") == "changes[1].page"
    }

    for number in [1, 3] {
      expect enter_release(volume, number, "+3").text_at("code") == "release_out_of_turn"
    }

    for changes in ["", "+a/b"] { expect enter_release(volume, 2, changes).status() == 400 }
    expect enter_release(9, 1, "+1").status() == 404
    expect scenes.current_pages(volume) == ["1@1", "2@1"]
  })
}

test "a release's price can't be below 0 or above 1,000,000 cents a page" {
  with_server(() => {
    volume = scenes.add_volume("Tax")
    for price in [-1, 1_000_001] {
      refused = enter_release(volume, 1, "+1-1", price: price)
      expect refused.status() == 400 and refused.text_at("field") == "cents_per_page"
    }
  })
}

test "only editors and the office enter volumes and releases" {
  with_server(() => {
    volume = scenes.add_volume("Tax")
    for (role, status) in [("subscriber", 403), ("warehouse", 403), ("editor", 201)] {
      client = add_account(role, role).client
      expect client.post("/volumes", `{"title":"Torts"}`).status() == status
      expect enter_release(volume, 1, "+1", client).status() == status
    }
  })
}

fn rows_about_releases() -> List<List<Text?>> {
  test_db.rows("select * from volume")
    + test_db.rows("select * from release")
    + test_db.rows("select * from page_change order by release, page")
}

fn rows_about_firms() -> List<List<Text?>> {
  test_db.rows("select * from standing_order")
    + test_db.rows("select * from shipment")
    + test_db.rows("select * from shipped_step")
    + test_db.rows("select * from invoice")
}

// The access test can't try its `never_changes` here, since a release can only be entered once.
test "a release from a firm or a packer changes nothing, and an editor's no firm's records" {
  with_server(() => {
    tax = scenes.first_order()
    _ = (enter_release(tax.volume, 2, "~1"), tax.ship("T1"), tax.invoice())
    (releases, firms) = (rows_about_releases(), rows_about_firms())
    for (client, status) in [
      (copy tax.firm.client, 403),
      (add_account("Boyd").client, 403),
      (add_account("Wes", "warehouse").client, 403),
      (scenarios.anonymous(), 401),
      (add_account("Ed", "editor").client, 201),
    ] {
      expect enter_release(tax.volume, 3, "~1 -2 +4", client).status() == status
      expect (rows_about_releases() == releases) == (status != 201)
      expect rows_about_firms() == firms
    }
  })
}
