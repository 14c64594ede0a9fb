import keys
import server/scenarios { anonymous }
import ./scenes { admin, test_keys, with_server, with_token }

with scenarios
with Keys, keys.KeyChecks = test_keys()

test "the admin adds an account, and a stranger can't" {
  with_server(() => {
    body = `{"name":"Ames & Co","role":"subscriber"}`
    expect admin().post("/accounts", body).body == `{"id":2,"name":"Ames & Co","role":"subscriber"}`
    expect admin().post("/accounts", `{"name":" ","role":"editor"}`).status() == 400
    expect anonymous().post("/accounts", body).status() == 401
    expect with_token("eve", "a guess at the admin's token").post("/accounts", body).status() == 401
  })
}

test "only the office hands out tokens, and a new token ends the last one" {
  with_server(() => {
    ames = scenes.add_account("Ames", each("subscriber", "editor", "warehouse"))
    expect ames.client.get("/accounts").status() == 200
    expect ames.client.post("/accounts", `{"name":"Eve","role":"office"}`).status() == 403
    expect ames.client.post("/accounts/1/token", "").status() == 403
    expect admin().post("/accounts/99/token", "").status() == 404
    expect admin().post("/accounts/{ames.id}/token", "").status() == 201
    expect ames.client.get("/accounts").status() == 401
  })
}

test "every account has just one token that works, whichever are asked for" {
  asked = [each(1..=5), each(1..=5)]
  with_server(() => {
    // For each account, a client with each token that it has had.
    var holders = Map.of_pairs([(1, List.filled(1, admin()))])
    for role in ["subscriber", "editor", "warehouse", "office"] {
      account = scenes.add_account(role, role)
      holders[account.id] = [account.client]
    }

    for id in asked {
      reply = admin().post("/accounts/{id}/token", "")
      if reply.status() == 201 { holders[id].push(with_token("new", reply.text_at("token"))) }
    }

    for _, clients in holders {
      statuses = clients.map(client => client.get("/accounts").status())
      expect statuses == List.filled(clients.size - 1, 401) + [200]
    }
  })
}

test "the admin's account can't be given a token, since that wouldn't end ADMIN_TOKEN" {
  with_server(() => {
    for client in [admin(), scenes.add_account("Olive", "office").client] {
      refused = client.post("/accounts/1/token", "")
      expect refused.status() == 409 and refused.text_at("code") == "token_is_a_setting"
    }
  })
}

test "staff see every account, and a subscriber only their own" {
  with_server(() => {
    (ames, editor) = (scenes.add_account("Ames"), scenes.add_account("Ed", "editor"))
    expect editor.client.get("/accounts").int_at("items.size") == 3
    listed = ames.client.get("/accounts")
    expect listed.int_at("items.size") == 1 and listed.int_at("items.0.id") == ames.id
  })
}
