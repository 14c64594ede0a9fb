// The office adds accounts, for subscribers and for staff, and hands out their tokens.
import error
import json { Json }
import sql { Row }
import server/auth
import server/db { Page, Tx }
import server/http { Created }
import server/owned
import server/row
import server/row_ids { Id }
import server/verbs { Verbs }
import ./access { Accounts, Office, Role, User }
import ./lists { Unfiltered }

pub fn add_routes(edit router: http.Router<Text>) {
  router.change("POST /accounts", add_account)
  router.query("GET /accounts", list_accounts)

  // A token is never stored, so a retry can't be sent the same one. It gets a new one.
  router.change("POST /accounts/:id/token", replace_token, key: :ignored)
}

type Name = Text where not it.is_blank() and it.char_count() <= 200

data NewAccount is Json { name: Name, role: Role }
data Account is Json, Row { id: Id<Accounts>, name: Text, role: Role }

fn add_account(office: Office, edit tx: Tx, new: NewAccount) -> Created<Account> {
  Created(row.required(tx.execute_one<Account>("""
    insert into {office.accounts()} (name, role) values ({new.name}, {new.role})
    returning id, name, role
    """)))
}

fn list_accounts(
  user: User,
  edit tx: Tx,
  request: http.Request,
  paging: owned.Wanted<100>,
) -> Page<Account> {
  tx.page<Account>(user.accounts(), "id", lists.page(request, Unfiltered {}, paging))
}

// The account's last token stops working.
fn replace_token(office: Office, edit tx: Tx, id: Int) -> http.Response {
  if id == access.admin_id {
    fail error.conflict("the admin's token is set by ADMIN_TOKEN", code: "token_is_a_setting")
  }

  token = auth.new_token()
  tx.must_change("update {office.accounts()} set token_hash = {token.hash} where id = {id}")
  http.json_with_token(201, "token", token)
}

// Fails with 404 unless this is a subscriber's account, which the user may see.
pub fn insist_on_subscriber(edit tx: Tx, user: User, id: Int) {
  if tx.find<Account>(user.accounts(), id)?.role != Role.subscriber {
    fail error.not_found("there's no such subscriber")
  }
}
