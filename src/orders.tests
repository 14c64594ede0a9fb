import keys
import tasks
import server/scenarios
import ./scenes { add_account, admin, enter_release, order_as, test_keys, with_server }

with scenarios
with Keys, keys.KeyChecks = test_keys()

test "a firm places, pauses and withdraws its own order, and no other's" {
  with_server(() => {
    (ames, boyd, volume) = (add_account("Ames"), add_account("Boyd"), scenes.add_volume("Tax"))
    expect order_as(boyd.client, ames.id, volume, 0).status() == 404
    path = "/orders/{order_as(ames.client, ames.id, volume, 0).int_at("id")}"

    expect boyd.client.get("/orders").int_at("items.size") == 0
    expect boyd.client.patch(path, `{"is_active":false}`).status() == 404
    expect boyd.client.delete(path).status() == 404

    expect ames.client.patch(path, `{"is_active":false}`).json_at("is_active") == "false"
    expect admin().get("/orders?subscriber_id={ames.id}").int_at("items.size") == 1
    expect admin().get("/orders?subscriber_id={boyd.id}").int_at("items.size") == 0
    expect admin().get("/orders?volume_id={volume + 1}").int_at("items.size") == 0
    expect ames.client.delete(path).status() == 204
    expect admin().get("/orders").int_at("items.size") == 0
  })
}

test "an order needs a subscriber, a volume and a release that exist" {
  with_server(() => {
    (ames, editor) = (add_account("Ames"), add_account("Ed", "editor"))
    volume = scenes.add_volume("Tax")
    _ = enter_release(volume, 1, "+1")
    expect order_as(admin(), editor.id, volume, 0).status() == 404
    expect order_as(admin(), ames.id, 9, 0).status() == 404
    for start in [-1, 2] {
      expect order_as(admin(), ames.id, volume, start).status() == 400
    }

    expect order_as(editor.client, ames.id, volume, 1).status() == 403
    expect order_as(admin(), ames.id, volume, 1).status() == 201
  })
}

test "when a firm and the office order the same volume at once, there's one order" {
  with_server(() => {
    (ames, volume) = (add_account("Ames"), scenes.add_volume("Tax"))
    clients = [copy ames.client, admin()]
    statuses = tasks.map_index(2, i => order_as(clients[i], ames.id, volume, 0).status())
    expect statuses.sorted() == [201, 409]
  })
}
