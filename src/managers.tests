import keys
import server/scenarios { anonymous }
import ./scenes { with_server }

with scenarios
with Keys, keys.KeyChecks = scenes.test_keys()

test "the admin adds a manager, and a stranger can't" {
  with_server(() => {
    expect anonymous().post("/managers", `{"name":"ann"}`).status() == 401
    expect scenes.admin().post("/managers", `{"name":" "}`).status() == 400
    expect scenes.admin().post("/managers", `{"name":"ann"}`).int_at("id") == 2
  })
}
