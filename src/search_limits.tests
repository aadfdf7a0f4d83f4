// Customers share the server, so each address has a limit on its searches.
import keys
import sql
import tasks
import server/db
import server/scenarios { set_peer, wait }
import server/test_db
import ./hold_scenes { Ask, customer_of, unit_a, unit_b, with_two_units }
import ./samples { crates, item, size }
import ./scenes { refusal, visitor, with_addresses, with_server }
import ./search_scenes { list_of, search_for }

with scenarios
with Keys, keys.KeyChecks = scenes.test_keys()

const one_box = [item(size(9, 9, 9), strength: :fragile)]

// ## 60 a minute

test "one address gets 60 searches a minute" {
  with_server(() => {
    for _ in 0..60 { expect search_for(one_box).status() == 200 }
    expect search_for(one_box).status() == 429
    wait(2m)
    expect search_for(one_box).status() == 200
  })
}

test "searches, holds and new lists share an address's 60 a minute" {
  (address, other) = each(("192.0.2.7", "192.0.2.8"), ("2001:db8:1::1", "2001:db8:2::1"))
  with_two_units(_ => {
    cy = customer_of(Ask(unit_a).send(visitor(address)), address)
    list = list_of(crates(1))
    for _ in 0..19 { expect Ask(99).send(cy).status() == 404 }
    for _ in 0..20 { expect cy.put("/hold/items", list).status() == 200 }
    for _ in 0..20 { expect cy.post("/search", list).status() == 200 }
    for reply in [Ask(unit_b).send(cy), cy.put("/hold/items", list), cy.post("/search", list)] {
      expect reply.status() == 429
    }

    expect cy.get("/hold").status() == 200 and cy.post("/hold/cancel", "").status() == 200
    expect Ask(unit_b).send(visitor(other)).status() == 201
  })
}

// ## Two at once
// Computing takes none of a scene's time, so these make a search slow by making the database slow.

data Answer { status: Int, after: Duration }

// Sends a search from each address at once.
fn answers_for(addresses: [Text]) -> List<Answer> {
  started = Clock.monotonic()
  tasks.map(addresses, address => {
    status = search_for(one_box, visitor(address)).status()
    Answer { status, after: Clock.monotonic() - started }
  })
}

const office: Text = "192.0.2.1"

test "an address runs two long searches at once, and other addresses don't wait for them" {
  with_addresses(() => {
    set_peer("sql", :slow(2s))
    answers = answers_for(List.filled(20, office) + ["192.0.2.2", "192.0.2.3"])
    expect answers[..20].map(it => it.status).sorted() == List.filled(2, 200) + List.filled(18, 429)
    expect answers[20..].all(it => it.status == 200)
    expect answers.all(it => it.status == 200 or 10s <= it.after < 11s)
    expect search_for(one_box, visitor(office)).status() == 200
  })
}

test "a minute's worth of quick searches from one address are all answered" {
  with_addresses(() => {
    set_peer("sql", :slow(10ms))
    expect answers_for(List.filled(60, office)).all(it => it.status == 200)
  })
}

test "a search that fails gives up its turn" {
  with_addresses(() => {
    set_peer("sql", :down)
    for _ in 0..3 { expect search_for(one_box, visitor(office)).status() == 503 }
    set_peer("sql", :ok)
    wait(10s)
    expect search_for(one_box, visitor(office)).status() == 200
  })
}

// This only slows the requests that read a unit, so the others reach their turn at once.
fn lock_units(seconds: Int) {
  with db.Pool = db.new_pool(), db.Db = test_db.of_scene() {
    lock: Sql = "lock table unit"
    db.transaction_no_retry(tx => {
      // A transaction is rolled back if it's idle for long.
      for _ in 0..seconds {
        _ = tx.execute_and_count(db.unchecked(lock))
        wait(1s)
      }
    })
  }
}

test "holds and new lists wait for a turn as searches do, and take one up" {
  with_two_units(_ => {
    cy = hold_scenes.hold(unit_a).with_timeout(2m)
    calls = [
      cy.new_request("POST", "/search", list_of(one_box)),
      Ask(unit_b).request(cy),
      cy.new_request("PUT", "/hold/items", list_of(crates(1))),
    ]

    // Two of one kind are under way when one of the next kind comes.
    first = each(0..3)
    (_, replies) = tasks.all(
      () => lock_units(15),
      () => tasks.map_index(3, at => {
        wait(1s * (at + 1))
        calls[(first + at / 2) % 3].send()
      }),
    )

    expect replies[..2].map(it => it.status()).sorted()
      == if first == 1 { [201, 404] } else { [200, 200] }
    expect refusal(replies[2]) == "429 too_many_searches"
  })
}
