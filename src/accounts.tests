import keys
import server/scenarios { anonymous }
import ./scenes { admin, test_keys, with_server, with_token }

with scenarios
with Keys, keys.KeyChecks = test_keys()

test "the admin adds an account, and a stranger can't" {
  with_server(() => {
    body = `{"name":"Ames & Co","role":"subscriber"}`
    expect admin().post("/accounts", body).body == `{"id":2,"name":"Ames & Co","role":"subscriber"}`
    expect admin().post("/accounts", `{"name":" ","role":"editor"}`).status() == 400
    expect anonymous().post("/accounts", body).status() == 401
    expect with_token("eve", "a guess at the admin's token").post("/accounts", body).status() == 401
  })
}
