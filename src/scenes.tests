// Helpers for the tests that run the real server beside an empty database, on a simulated network
// and clock.
import json
import keys { FakeKeys }
import server/db { Schema }
import server/scenarios { Reply, TestClient, as_user }
import server/test_db
import ./database
import ./main

const admin_token: Str = "the admin's token for tests"

// The test database accepts any client, so its password is empty.
pub fn test_keys() -> FakeKeys {
  FakeKeys.with_keys([("DATABASE_URL", "".bytes), ("ADMIN_TOKEN", admin_token.bytes)])
}

pub fn with_server(scene: fn()) { test_db.run(main.main, database.Migrations.steps, scene) }

pub fn with_token(name: Str, token: Str) -> TestClient {
  as_user(name).with_header("authorization", "Bearer {token}")
}

pub fn admin() -> TestClient { with_token("admin", admin_token) }

pub data Account { id: Int, client: TestClient }

pub fn add_account(name: Str, role: Str = "subscriber") -> Account {
  body = json.object().put("name", name).put("role", role).finish()
  id = admin().post("/accounts", body).int_at("id")
  token = admin().post("/accounts/{id}/token", "").text_at("token")
  Account { id, client: with_token(name, token) }
}

pub fn add_volume(title: Str) -> Int {
  admin().post("/volumes", json.object().put("title", title).finish()).int_at("id")
}

// The changes are written as in "+1 ~2 -3", which adds page 1, replaces 2 and removes 3. A page
// costs ten cents times the release's number, unless there's a `price`.
pub fn enter_release(
  volume: Int,
  number: Int,
  changes: Str,
  by: TestClient? = none,
  price: Int? = none,
) -> Reply {
  edits = changes.words().map(word => {
    action = match word[0] {
      '+' => "add"
      '~' => "replace"
      else => "remove"
    }

    json.object().put("page", word[1..]).put("action", action).finish()
  })

  cents = price else (number * 10)
  body = "\{\"number\":{number},\"cents_per_page\":{cents},\"changes\":[{edits.join(",")}]}"
  (by else admin()).post("/volumes/{volume}/releases", body)
}

// The same change to each of the pages 0, 1, 2 and so on, as in "+0 +1 +2".
pub fn all_pages(action: Str, count: Int) -> Text {
  List.filled_by(count, page => "{action}{page}").join(" ")
}

// Returns what `show` makes of the path to each item of a list in the reply.
pub fn items_at(reply: Reply, list: Str, show: fn(Str) -> Text) -> List<Text> {
  List.filled_by(reply.int_at("{list}.size"), at => show("{list}.{at}"))
}

// Each is written as "page@release".
pub fn pages_in(reply: Reply) -> List<Text> {
  items_at(reply, "pages", at => "{reply.text_at("{at}.page")}@{reply.json_at("{at}.release")}")
}

pub fn current_pages(volume: Int) -> List<Text> { pages_in(admin().get("/volumes/{volume}/pages")) }

pub fn order_as(by: TestClient, subscriber: Int, volume: Int, start_release: Int) -> Reply {
  ids = json.object().put("subscriber_id", subscriber).put("volume_id", volume)
  by.post("/orders", ids.put("start_release", start_release).finish())
}

pub data Binder { firm: Account, volume: Int, order: Int }

// The firm places an order, which has to be accepted.
pub fn Account.place_order(self, volume: Int, start_release: Int) -> Binder {
  reply = order_as(@client, @id, volume, start_release)
  expect reply.status() == 201
  Binder { firm: self, volume, order: reply.int_at("id") }
}

// A new firm's order for a new volume, whose release 1 has these changes.
pub fn new_order(changes: Str, start_release: Int, name: Str = "Ames") -> Binder {
  (firm, volume) = (add_account(name), add_volume("Tax"))
  expect enter_release(volume, 1, changes).status() == 201
  firm.place_order(volume, start_release)
}

// Release 1 has pages 1, 2 and 3, and the firm has those.
pub fn first_order(name: Str = "Ames") -> Binder {
  new_order("+1 +2 +3", start_release: 1, name: name)
}

// The firm starts with 1-1, 1-2 and 1-3. Release 2 is shipped as packet 1, whose id is 1.
pub fn after_first_packet() -> Binder {
  tax = new_order("+1-1 +1-2 +1-3", start_release: 1)
  _ = enter_release(tax.volume, 2, "~1-1 -1-2 +1-4")
  expect tax.ship("T1").int_at("cents") == 40
  tax
}

// Pauses or resumes the order.
pub fn Binder.set_active(self, is_active: Bool, by: TestClient? = none) -> Reply {
  (by else admin()).patch("/orders/{@order}", json.object().put("is_active", is_active).finish())
}

pub fn Binder.packet(self) -> Reply { @firm.client.get("/orders/{@order}/packet") }

pub fn Binder.checklist(self, after_packet: Int? = none) -> List<Text> {
  query = if after_packet is some(number) { "?after_packet={number}" } else { "" }
  pages_in(@firm.client.get("/orders/{@order}/binder{query}"))
}

// The pages are written as in "1@2 3@null", which finds page 1 from release 2, and 3 missing.
pub fn Binder.send_check(self, after_packet: Int, found: Str, by: TestClient? = none) -> Reply {
  entries = found.words().map(word => {
    (page, release) = word.cut('@')
    "\{\"page\":\"{page}\",\"release\":{release else panic("{word} has no release")}}"
  })

  body = "\{\"after_packet\":{after_packet},\"pages\":[{entries.join(",")}]}"
  (by else @firm.client).post("/orders/{@order}/checks", body)
}

// A check that finds each of the pages 0, 1, 2 and so on missing.
pub fn all_missing(count: Int) -> Text { List.filled_by(count, page => "{page}@null").join(" ") }

// Each is written as "page: edition out>edition in, cents", where 0 is no edition.
pub fn steps_in(reply: Reply) -> List<Text> {
  items_at(reply, "steps", at => {
    take_out = reply.json_at("{at}.take_out").replace("null", "0")
    put_in = reply.json_at("{at}.put_in").replace("null", "0")
    "{reply.text_at("{at}.page")}: {take_out}>{put_in}, {reply.int_at("{at}.cents")}"
  })
}

pub fn Binder.ship_packed(self, tracking: Str, packet_code: Str, by: TestClient? = none) -> Reply {
  ids = json.object().put("subscriber_id", @firm.id).put("volume_id", @volume)
  body = ids.put("tracking", tracking).put("packet_code", packet_code).finish()
  (by else admin()).post("/shipments", body)
}

// Ships what's owed now.
pub fn Binder.ship(self, tracking: Str) -> Reply {
  @ship_packed(tracking, @packet().text_at("code"))
}

pub fn lose(shipment: Int) -> Reply { admin().post("/shipments/{shipment}/loss", "") }

pub fn Binder.invoice(self, by: TestClient? = none) -> Reply {
  (by else admin()).post("/invoices", json.object().put("subscriber_id", @firm.id).finish())
}

// Each is written as "name cents".
pub fn billable(by: TestClient, query: Str = "") -> List<Text> {
  reply = by.get("/billable{query}")
  items_at(reply, "items", at => "{reply.text_at("{at}.name")} {reply.int_at("{at}.cents")}")
}

// Each line's order, new pages, resent pages, removals and cents.
pub fn owed_in(reply: Reply) -> List<Text> {
  fields = ["order.id", "new_pages", "resent_pages", "removals", "cents"]
  items_at(reply, "items", at => fields.map(name => reply.json_at("{at}.{name}")).join(" "))
}
