import keys
import tasks
import server/db { Db }
import server/scenarios
import server/test_db
import ./reads { Sampled }
import ./scenes { add_account, admin, enter_release, order_as, test_keys, with_server }

with scenarios
with Keys, keys.KeyChecks = test_keys()
with Db = test_db.of_scene()

test "a firm places, pauses and withdraws its own order, and no other's" {
  with_server(() => {
    (ames, boyd, volume) = (add_account("Ames"), add_account("Boyd"), scenes.add_volume("Tax"))
    expect order_as(boyd.client, ames.id, volume, 0).status() == 404
    tax = ames.place_order(volume, start_release: 0)
    path = "/orders/{tax.order}"

    expect boyd.client.get("/orders").int_at("items.size") == 0
    expect tax.set_active(false, by: boyd.client).status() == 404
    expect boyd.client.delete(path).status() == 404

    expect tax.set_active(false, by: ames.client).json_at("is_active") == "false"
    expect admin().get("/orders?subscriber_id={ames.id}").int_at("items.size") == 1
    expect admin().get("/orders?subscriber_id={boyd.id}").int_at("items.size") == 0
    expect admin().get("/orders?volume_id={volume + 1}").int_at("items.size") == 0
    expect ames.client.delete(path).status() == 204
    expect admin().get("/orders").int_at("items.size") == 0
  })
}

test "an order needs a subscriber, a volume and a release that exist" {
  with_server(() => {
    (ames, editor) = (add_account("Ames"), add_account("Ed", "editor"))
    volume = scenes.add_volume("Tax")
    _ = enter_release(volume, 1, "+1")
    expect order_as(admin(), editor.id, volume, 0).status() == 404
    expect order_as(admin(), ames.id, 9, 0).status() == 404
    for start in [-1, 2] {
      expect order_as(admin(), ames.id, volume, start).status() == 400
    }

    expect order_as(editor.client, ames.id, volume, 1).status() == 403
    expect order_as(admin(), ames.id, volume, 1).status() == 201
  })
}

// ## How much a withdrawal reads

// Adds firms, each with an order for volume 1 and these checks on it.
fn add_checked_orders(firm_count: Int, check_count: Int, page_count: Int) {
  db.transaction(tx => tx.execute("""
    with firm as (
      insert into account (name, role) select 'A firm', 'subscriber'
      from generate_series(1, {firm_count}::int) returning id),
    ordered as (
      insert into standing_order (subscriber_id, volume_id, start_release)
      select id, 1, 0 from firm returning id),
    saved as (
      insert into binder_check (order_id, after_packet, page_count)
      select id, 0, {page_count} from ordered, generate_series(1, {check_count}::int) returning *)
    insert into checked_page
    select id, order_id, 0, (id * 37 + page) % 10000, null
    from saved, generate_series(1, {page_count}::int) page order by id
    """))
}

test "a withdrawal reads each checked page a few times, whoever else has checks, and whenever sampled" {
  set_time_limit(5m)
  (other_count, others_pages) = each((1, 20), (1, 2000), (5, 500), (200, 20))
  (check_count, page_count) = each((400, 20), (50, 200))
  sampled = each(Sampled.never_yet, :before_the_order, :after_everything)
  with_server(() => {
    _ = scenes.add_volume("Tax")
    sampled.set_up(
      () => add_checked_orders(other_count, 1, others_pages),
      () => add_checked_orders(1, check_count, page_count),
    )

    counts = reads.count(tx => withdraw_order(access.office_buyer(), edit tx, other_count + 1))
    checked = check_count * page_count
    expect checked <= counts.rows <= 5 * checked
    expect counts.index_blocks <= 5 * check_count + checked / 20
    expect test_db.rows("select count(*) from checked_page") == [["{other_count * others_pages}"]]
  })
}
