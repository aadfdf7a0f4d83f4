// Requests that are retried with their keys, whatever became of the earlier tries.
import json
import keys
import random
import tasks
import server/scenarios { Call, Reply, move_clock, set_peer, wait }
import server/test_db
import ./hold_scenes {
  Ask, customer_of, date_in, hold, move, offered, unit_a, unit_b, with_one_unit, with_two_units,
}
import ./samples { crates }
import ./scenes { front_door, race_for_replies, refusal, visitor, with_key }
import ./search_scenes { layout, list_of }

with scenarios
with Keys, keys.KeyChecks = scenes.test_keys()

// ## With a healthy database

test "a retry makes no second hold, and isn't shown the token" {
  with_two_units(_ => {
    (ask, retrying) = (Ask(unit_a), with_key(visitor(), "a long random key"))
    token = ask.send(retrying).text_at("token")
    expect refusal(ask.send(retrying)) == "409 already_done"
    expect scenarios.count_writes_containing(token) == 0
  })
}

test "a hold's retry is unsure from another address, and already done even once it's cancelled" {
  with_one_unit(ann => {
    (ask, retrying) = (Ask.for_a_box(), with_key(visitor(), "k"))
    made = ask.send(retrying)
    expect made.status() == 201
    expect refusal(ask.send(with_key(visitor("192.0.2.2"), "k"))) == "409 unsure"
    expect refusal(ask.send(retrying)) == "409 already_done"

    expect customer_of(made).post("/hold/cancel", "").status() == 200
    expect refusal(ask.send(retrying)) == "409 already_done"
    expect ann.get("/facilities/1/holds").int_at("items.size") == 0
  })
}

test "a hold that was refused is tried afresh under the same key" {
  with_one_unit(ann => {
    call = Ask.for_a_box().request(with_key(visitor(), "k"))
    expect ann.patch("/units/1", `{"monthly_cents":7000}`).status() == 200
    expect refusal(call.send()) == "409 price_changed"
    expect ann.patch("/units/1", `{"monthly_cents":6500}`).status() == 200
    expect call.send().status() == 201
  })
}

test "a late retry doesn't bring back an older list" {
  with_two_units(_ => {
    cy = hold(unit_a)
    retrying = with_key(cy, "k")
    expect layout(retrying.put("/hold/items", list_of(crates(2)))).size == 2
    newer = with_key(cy, "l").put("/hold/items", list_of(crates(3)))
    repeat = retrying.put("/hold/items", list_of(crates(2)))
    expect repeat.status() == 200 and repeat.body == newer.body
    expect layout(cy.get("/hold")).size == 3
    expect refusal(retrying.put("/hold/items", list_of(crates(1)))) == "409 key_reused"

    // Nor is it refused as a new request would be.
    cancelled = cy.post("/hold/cancel", "")
    expect retrying.put("/hold/items", list_of(crates(2))).body == cancelled.body
  })
}

test "a late retry doesn't bring back an older date" {
  with_two_units(_ => {
    cy = hold(unit_a)
    (retrying, older) = (with_key(cy, "k"), date_in(1h))
    expect retrying.put("/hold/until", older).status() == 200
    newer = move(with_key(cy, "l"), 72h)

    // It's the same once the older date has passed.
    for _ in 0..2 {
      repeat = retrying.put("/hold/until", older)
      expect repeat.status() == 200 and repeat.body == newer.body
      move_clock(2h)
    }

    expect refusal(move(retrying, 48h)) == "409 key_reused"
    expect cy.get("/hold").body == newer.body
  })
}

test "a hold's ending can be repeated with its key, until the unit is deleted" {
  with_two_units(ann => {
    (cy, di) = (with_key(hold(unit_a), "k"), hold(unit_b))
    for _ in 0..2 {
      expect cy.post("/hold/cancel", "").text_at("status") == "cancelled"
    }

    moving_in = with_key(ann, "k").new_request("POST", "/holds/2/move_in", "")
    expect moving_in.send().status() == 200
    expect ann.patch("/units/2", `{"vacant":true}`).status() == 200
    expect moving_in.send().body == di.get("/hold").body and offered() == ["A", "B"]

    expect ann.delete("/units/2").status() == 204
    expect refusal(moving_in.send()) == "409 already_done"
  })
}

test "of three tries of a hold that are sent at once, one makes it, and the others are told so" {
  set_time_limit(120s)
  with_two_units(_ => {
    replies = race_for_replies(List.filled(3, Ask(unit_a).request(with_key(visitor(), "k"))))
    expect replies.filter(reply => reply.status() != 201).map(refusal)
      == List.filled(2, "409 already_done")
  })
}

// ## With a failing one

// Drops every connection to the database twice, at drawn steps of the request.
fn send_and_drop(edit rng: random.Rng, call: Call) -> Reply {
  delays = [10ms * rng.below(50), 10ms * rng.below(15)]
  set_peer("sql", :slow(10ms))
  (reply, _) = tasks.all(
    () => call.send(),
    () => {
      for delay in delays {
        wait(delay)
        set_peer("sql", :down)
        wait(1ms)
        set_peer("sql", :slow(10ms))
      }
    },
  )

  set_peer("sql", :ok)
  wait(10s)
  reply
}

// Tries up to three times while the database is failing, and then once it's healthy.
fn retried(edit rng: random.Rng, call: Call) -> Reply {
  for _ in 0..3 {
    reply = send_and_drop(edit rng, call)
    if reply.status() < 500 { return reply }
  }

  call.send()
}

type FewSeeds = u8 where it < 4

fn is_held(unit_id: Int) -> Bool {
  not test_db.rows("select id from hold where unit_id = {unit_id}").is_empty()
}

// A try that made no hold must leave no trace, so it's even forgotten for another address.
test "however the database fails, a retry is refused just if its hold was made" (seed: FewSeeds) {
  set_time_limit(120s)
  var rng = random.new(seed)
  with_two_units(ann => {
    hold_scenes.add_units_up_to(ann, 20)
    for id in 1..=20 {
      (ask, at_home) = (Ask(id), with_key(visitor("192.0.2.{id}"), "hold {id}"))
      away = with_key(visitor("198.51.100.{id}"), "hold {id}")
      for _ in 0..=rng.below(2) {
        reply = send_and_drop(edit rng, ask.request(at_home))
        expect reply.status() >= 500 or is_held(id)
      }

      if is_held(id) {
        expect refusal(ask.send(at_home)) == "409 already_done"
      } else {
        expect ask.send(if id % 2 == 0 { at_home } else { away }).status() == 201
      }

      expect test_db.rows("select status from hold where unit_id = {id}") == [["held"]]
    }
  })
}

test "however the database fails, a change that's retried is made, and isn't made again" (
  seed: FewSeeds,
) {
  set_time_limit(120s)
  var rng = random.new(seed)
  with_two_units(ann => {
    cy = hold(unit_a)
    var calls = List<Call>()
    for n in 1..=4 {
      (date, door) = (date_in(24h * n), front_door(width: 50 + n))
      round = [
        with_key(cy, "date {n}").new_request("PUT", "/hold/until", date),
        with_key(cy, "list {n}").new_request("PUT", "/hold/items", list_of(crates(n))),
        with_key(ann, "door {n}").new_request("PUT", "/openings/1", door),
      ]

      for call in round { expect retried(edit rng, call).status() == 200 }
      shown = cy.get("/hold")
      expect json.decode<Moment>(shown.json_at("until"))
        == json.decode<Map<Text, Moment>>(date)["until"]
      expect layout(shown).size == n and shown.int_at("unit.way.0.width") == 50 + n
      calls.extend(round)
    }

    cancelled = retried(edit rng, with_key(cy, "cancel").new_request("POST", "/hold/cancel", ""))
    expect cancelled.text_at("status") == "cancelled"
    for call in calls.reversed() { expect call.send().status() == 200 }
    expect cy.get("/hold").body == cancelled.body
    expect ann.get("/facilities/1/openings").int_at("items.0.width") == 54
  })
}
