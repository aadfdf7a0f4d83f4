import keys
import sql
import tasks
import server/scenarios
import ./scenes { with_server }

with scenarios
with Keys, keys.KeyChecks = scenes.test_keys()

test "a manager adds, changes and deletes a facility" {
  with_server(() => {
    ann = scenes.add_manager("ann")
    id = scenes.add_facility(ann)
    expect ann.patch("/facilities/{id}", `{"city":"Reno"}`).status() == 200
    expect ann.patch("/facilities/{id}", `{"name":""}`).status() == 400
    expect ann.get("/facilities").json_at("items")
      == `[{"id":1,"name":"Dock Street","address":"1 Main St","city":"Reno"}]`

    expect ann.delete("/facilities/{id}").status() == 204
    expect ann.get("/facilities").int_at("items.size") == 0
  })
}

test "of two requests for a manager's last facility, only one succeeds" {
  nearly_full: Sql = """
    insert into facility (manager_id, name, address, city, city_key)
    select 1, 'a', 'a', 'a', 'a' from generate_series(1, 999)
    """

  scenes.with_rows([nearly_full], () => {
    body = `{"name":"a","address":"a","city":"a"}`
    statuses = tasks.map_index(2, _ => scenes.admin().post("/facilities", body).status())
    expect statuses.sorted() == [201, 409]
  })
}
