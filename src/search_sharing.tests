// Customers share the server. Computing takes none of a scene's time, so these make a search slow
// by making the database slow.
import keys
import tasks
import server/scenarios { Reply, anonymous, set_peer, wait }
import server/test_db
import ./database
import ./main
import ./scenes

with scenarios
with Keys, keys.KeyChecks = scenes.test_keys()

// The server believes a client's x-forwarded-for.
fn with_addresses(scene: fn()) {
  test_db.run(main.main, database.Migrations.steps, settings: ["STET_BEHIND_PROXY=http"], scene)
}

const one_box: Str = `{"items":[{"name":"box","size":{"width":9,"depth":9,"height":9},`
  + `"upright":false,"strength":"fragile"}]}`

fn search_from(address: Str) -> Reply {
  anonymous().with_header("x-forwarded-for", address).post("/search", one_box)
}

data Answer { status: Int, after: Duration }

// Sends a search from each address at once.
fn answers_for(addresses: [Text]) -> List<Answer> {
  started = Clock.monotonic()
  tasks.map(addresses, address => {
    status = search_from(address).status()
    Answer { status, after: Clock.monotonic() - started }
  })
}

const office: Text = "192.0.2.1"

test "an address runs two long searches at once, and other addresses don't wait for them" {
  with_addresses(() => {
    set_peer("sql", :slow(2s))
    answers = answers_for(List.filled(20, office) + ["192.0.2.2", "192.0.2.3"])
    expect answers[..20].map(it => it.status).sorted() == List.filled(2, 200) + List.filled(18, 429)
    expect answers[20..].all(it => it.status == 200)
    expect answers.all(it => it.status == 200 or 10s <= it.after < 11s)
    expect search_from(office).status() == 200
  })
}

test "a minute's worth of quick searches from one address are all answered" {
  with_addresses(() => {
    set_peer("sql", :slow(10ms))
    expect answers_for(List.filled(60, office)).all(it => it.status == 200)
  })
}

test "a search that fails gives up its turn" {
  with_addresses(() => {
    set_peer("sql", :down)
    for _ in 0..3 { expect search_from(office).status() == 503 }
    set_peer("sql", :ok)
    wait(10s)
    expect search_from(office).status() == 200
  })
}
