import keys
import server/scenarios { anonymous, kill, set_peer, start, wait }
import ./scenes { with_server }

with scenarios
with Keys, keys.KeyChecks = scenes.test_keys()

test "the admin adds a manager, and a stranger can't" {
  with_server(() => {
    expect anonymous().post("/managers", `{"name":"ann"}`).status() == 401
    expect scenes.admin().post("/managers", `{"name":" "}`).status() == 400
    expect scenes.admin().post("/managers", `{"name":"ann"}`).int_at("id") == 2
  })
}

test "only the admin hands out tokens, and a new token ends the last one" {
  with_server(() => {
    ann = scenes.add_manager("ann")
    expect ann.post("/managers", `{"name":"bo"}`).status() == 403
    expect ann.post("/managers/2/token", "").status() == 403
    expect scenes.admin().post("/managers/3/token", "").status() == 404
    expect scenes.admin().post("/managers/2/token", "").status() == 201
    expect ann.post("/managers/2/token", "").status() == 401
  })
}

test "a new ADMIN_TOKEN shuts the last one's holder out of the admin's facilities" {
  with_server(() => {
    facility = scenes.add_facility(scenes.admin())
    expect scenes.admin().post("/managers/1/token", "").status() == 409

    kill()
    Keys.put("ADMIN_TOKEN", "the next admin's token")
    start([])
    expect scenes.admin().delete("/facilities/{facility}").status() == 401
    next_admin = scenes.with_token("next", "the next admin's token")
    expect next_admin.delete("/facilities/{facility}").status() == 204
  })
}

test "while the database is down, a token is neither trusted nor called wrong" {
  with_server(() => {
    (ann, stranger) = (scenes.add_manager("ann"), scenes.add_manager("bo"))
    expect scenes.admin().post("/managers/3/token", "").status() == 201
    set_peer("sql", :down)
    for client in [ann, stranger] { expect client.get("/facilities").status() == 503 }

    set_peer("sql", :ok)
    wait(10s)
    expect ann.get("/facilities").status() == 200
    expect stranger.get("/facilities").status() == 401
  })
}
