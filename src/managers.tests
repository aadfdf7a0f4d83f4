import keys
import server/scenarios { anonymous }
import ./scenes { with_server }

with scenarios
with Keys, keys.KeyChecks = scenes.test_keys()

test "the admin adds a manager, and a stranger can't" {
  with_server(() => {
    expect anonymous().post("/managers", `{"name":"ann"}`).status() == 401
    expect scenes.admin().post("/managers", `{"name":" "}`).status() == 400
    expect scenes.admin().post("/managers", `{"name":"ann"}`).int_at("id") == 2
  })
}

test "only the admin hands out tokens, and a new token ends the last one" {
  with_server(() => {
    ann = scenes.add_manager("ann")
    expect ann.post("/managers", `{"name":"bo"}`).status() == 403
    expect ann.post("/managers/2/token", "").status() == 403
    expect scenes.admin().post("/managers/3/token", "").status() == 404
    expect scenes.admin().post("/managers/2/token", "").status() == 201
    expect ann.post("/managers/2/token", "").status() == 401
  })
}
