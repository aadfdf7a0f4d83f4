// How many holds one address can have, and how much it can make the database keep.
import keys
import random
import tasks
import server/scenarios { kill, move_clock, start, wait }
import server/test_db
import ./hold_scenes {
  Ask, customer_of, date_in, expired_hold, hold, move, move_at_last_moment, moving, unit_a, unit_b,
  with_one_unit, with_two_units,
}
import ./samples { crates, large_list }
import ./scenes { NewUnit, race, refusal, run_sql, visitor, with_key }
import ./search_scenes { layout, list_of, search_for }

with scenarios
with Keys, keys.KeyChecks = scenes.test_keys()

// ## Five live holds

test "an address has five live holds, even across a restart" {
  (first, neighbor, other) = each(
    ("192.0.2.1", "192.0.2.1", "192.0.2.2"),
    ("2001:db8:1:1::1", "2001:db8:1:2::2", "2001:db8:2::1"),
  )

  with_two_units(ann => {
    hold_scenes.add_units_up_to(ann, 7)
    for id in 1..=5 {
      expect Ask { ..Ask(id), until: Clock.now() + 1m * id }.send(visitor(first)).status() == 201
    }

    kill()
    start([])
    for id in [6, 99] {
      expect refusal(Ask(id).send(visitor(neighbor))) == "429 too_many_holds"
    }

    expect Ask(7).send(visitor(other)).status() == 201
    wait(1m)
    expect Ask(6).send(visitor(first)).status() == 201
  })
}

test "cancelling one of an address's five holds makes room for another" {
  with_two_units(ann => {
    hold_scenes.add_units_up_to(ann, 6)
    customers = List.filled_by(5, at => hold(at + 1))
    expect refusal(Ask(6).send()) == "429 too_many_holds"
    expect customers[0].post("/hold/cancel", "").status() == 200
    expect Ask(6).send().status() == 201
  })
}

// A request that began just before the old date sees the same as one after the clock is set back.
test "a hold can't be kept on once its address has made a fifth in its place" {
  with_two_units(ann => {
    hold_scenes.add_units_up_to(ann, 6)
    cy = customer_of(Ask { ..Ask(unit_a), until: Clock.now() + 1h }.send())
    for id in 2..=5 { _ = hold(id) }
    move_clock(2h)
    _ = hold(6)
    move_clock(-2h)
    expect refusal(move(cy, 48h)) == "429 too_many_holds"
    expect ann.get("/facilities/1/holds").int_at("items.size") == 5
  })
}

test "a hold doesn't come back while the address that made it has five others" {
  with_two_units(ann => {
    hold_scenes.add_units_up_to(ann, 6)
    made = Ask(unit_a).send()
    move_clock(25h)
    others = List.filled_by(5, at => hold(at + 2))

    cy = customer_of(made)
    away = customer_of(made, "192.0.2.2")
    for client in [cy, away] { expect refusal(move(client, 24h)) == "429 too_many_holds" }
    expect move(cy, -1m).status() == 400 and cy.get("/hold").text_at("status") == "expired"
    expect move(others[0], 48h).status() == 200

    expect others[1].post("/hold/cancel", "").status() == 200
    expect move(away, 24h).status() == 200
    expect refusal(Ask(3).send()) == "429 too_many_holds"
    expect refusal(move(others[1], 24h)) == "409 hold_ended"
  })
}

test "too_many_holds comes before any refusal about the unit" {
  with_two_units(ann => {
    hold_scenes.add_units_up_to(ann, 5)
    cy = expired_hold(unit_a)
    for id in 1..=5 { _ = hold(id) }
    expect refusal(move(cy, 24h)) == "429 too_many_holds"
  })
}

test "an address that asks for eight units at once gets five" {
  set_time_limit(120s)
  with_two_units(ann => {
    hold_scenes.add_units_up_to(ann, 8)
    statuses = race(List.filled_by(8, at => Ask(at + 1).request()))
    expect statuses.sorted() == List.filled(5, 201) + List.filled(3, 429)
  })
}

test "as a hold expires, either its date is moved or its address makes another fifth hold" {
  set_time_limit(120s)
  with_two_units(ann => {
    hold_scenes.add_units_up_to(ann, 6)
    for id in 2..=5 { _ = hold(id) }
    statuses = move_at_last_moment(Ask(6).request())
    expect statuses == (200, 429) or statuses == (429, 201)
    expect ann.get("/facilities/1/holds").int_at("items.size") == 5
  })
}

test "an address with three live holds that brings back four at once gets two" {
  set_time_limit(120s)
  with_two_units(ann => {
    hold_scenes.add_units_up_to(ann, 7)
    expired = List.filled_by(4, at => hold(at + 1))
    move_clock(25h)
    for id in 5..=7 { _ = hold(id) }
    expect race(expired.map(moving)).sorted() == [200, 200, 429, 429]
  })
}

// ## 100 holds a day

test "an address makes 100 holds in 24 hours, even across a restart" {
  set_time_limit(120s)
  with_two_units(ann => {
    first = Clock.now()
    customers = List.filled_by(100, _ => {
      cy = hold(unit_a)
      expect cy.post("/hold/cancel", "").status() == 200
      wait(30s)
      cy
    })

    expect refusal(Ask(unit_a).send()) == "429 too_many_holds"
    kill()
    start([])
    for id in [unit_a, 99] { expect refusal(Ask(id).send()) == "429 too_many_holds" }
    expect Ask { ..Ask(unit_a), until: first }.send().status() == 400
    expect Ask(unit_a).send(visitor("192.0.2.2")).status() == 201
    for at, cy in customers {
      shown = cy.get("/hold")
      expect shown.int_at("items.size") == 1 and layout(shown).size == 5
      expect ann.get("/holds/{at + 1}").body == shown.body
    }

    move_clock(first + 24h - 5s - Clock.now())
    expect refusal(Ask(unit_b).send()) == "429 too_many_holds"
    wait(10s)
    expect Ask(unit_b).send().status() == 201
    expect refusal(Ask(99).send()) == "429 too_many_holds"
  })
}

test "a deleted unit's holds stop counting toward the 100" {
  set_time_limit(120s)
  with_one_unit(ann => {
    twin = scenes.post_unit(ann, 1, NewUnit { label: "a", monthly_cents: 6_500, way: [1] })
    expect twin.status() == 201
    for _ in 0..100 {
      expect customer_of(Ask.for_a_box().send()).post("/hold/cancel", "").status() == 200
      wait(30s)
    }

    on_twin = Ask.for_a_box(twin.int_at("id"))
    expect refusal(on_twin.send()) == "429 too_many_holds"
    expect ann.delete("/units/1").status() == 204
    expect on_twin.send().status() == 201
  })
}

type FewSeeds = u8 where it < 3

test "a hold is refused just when its address has made 100 in the last 24 hours" (seed: FewSeeds) {
  set_time_limit(120s)
  var rng = random.new(seed)
  with_two_units(_ => {
    var made = List<Moment>(), refusals = 0
    for _ in 0..8 {
      for _ in 0..25 + rng.below(25) {
        now = Clock.now()
        reply = Ask { ..Ask(unit_a), until: now + 10s }.send()
        if made.count(at => now - at < 24h) >= 100 {
          expect refusal(reply) == "429 too_many_holds"
          refusals += 1
          continue
        }

        // It counts once, whether it expires, is cancelled, or comes back first.
        made.push(now)
        cy = customer_of(reply)
        if rng.below(4) == 0 {
          move_clock(10s + 1s)
          if rng.below(2) == 0 { continue }
          expect move(cy, 10s).status() == 200
        }

        expect cy.post("/hold/cancel", "").status() == 200
      }

      wait(1m)  // for the limit on searches, which moving the clock doesn't refill
      move_clock(4h + 1m * rng.below(90))  // So a day has five of these rounds, but not all eight.
    }

    expect refusals > 0 and made.size > 100
  })
}

test "an address that has made 98 holds and asks for four at once gets two" {
  set_time_limit(120s)
  with_two_units(ann => {
    hold_scenes.add_units_up_to(ann, 4)
    expect hold(unit_a).post("/hold/cancel", "").status() == 200
    copy_the_cancelled_hold(97)
    statuses = race(List.filled_by(4, at => Ask(at + 1).request()))
    expect statuses.sorted() == [201, 201, 429, 429]
  })
}

test "an address that has made 100 holds can still bring one back, and change it" {
  with_two_units(_ => {
    cy = customer_of(Ask { ..Ask(unit_a), until: Clock.now() + 1m }.send())
    expect hold(unit_b).post("/hold/cancel", "").status() == 200
    copy_the_cancelled_hold(98)
    move_clock(1h)
    expect move(cy, 1h).text_at("status") == "held"
    expect cy.put("/hold/items", list_of(crates(1))).status() == 200
    expect refusal(Ask(unit_b).send()) == "429 too_many_holds"
  })
}

fn copy_the_cancelled_hold(times: Int) {
  _ = run_sql("""
    insert into hold (facility_id, unit_id, token_hash, address, status,
      monthly_cents, name, contact, until, items, layout)
    select facility_id, unit_id, int8send(n), address, status,
      monthly_cents, name, contact, until, items, layout
    from hold, generate_series(1, {times}) n where status = 'cancelled'
    """)
}

// ## 60 dates a minute, and what their keys keep

// The size of every row but the holds, in whatever tables there are. Rows are measured as text,
// which is larger than they're stored.
fn bytes_kept() -> Int {
  [[some(total)]] = test_db.rows("""
    select sum(octet_length(query_to_xml('select * from ' || tablename, false, true, '')::text))
    from pg_tables where schemaname = 'public' and tablename <> 'hold'
    """)
    else panic("a sum has one row")

  total.to_int() else panic("a sum is a number")
}

test "an address changes dates 60 times a minute, and 2 KB at most is kept for each" {
  set_time_limit(120s)
  with_two_units(_ => {
    made = Ask { ..Ask(unit_a), items: large_list() }.send()
    (cy, before) = (customer_of(made), bytes_kept())
    for n in 1..=60 {
      expect move(with_key(cy, "date {n}"), 1h * n).status() == 200
    }

    expect bytes_kept() - before <= 120_000
    (shown, kept) = (cy.get("/hold").text_at("until"), bytes_kept())
    for n in 61..=100 {
      expect move(with_key(cy, "date {n}"), 1h * n).status() == 429
    }

    expect cy.get("/hold").text_at("until") == shown and bytes_kept() == kept
    expect search_for(crates(1), cy).status() == 200
    away = customer_of(made, "192.0.2.2")
    expect move(away, 1h).status() == 200

    wait(1m)
    expect move(cy, 2h).status() == 200
  })
}

test "refused dates count toward the 60, which don't stop a hold from being read or cancelled" {
  with_one_unit(_ => {
    made = Ask.for_a_box().send()
    (cy, started) = (customer_of(made), Clock.monotonic())
    expect tasks.map_index(60, _ => move(cy, -1m).status()) == List.filled(60, 400)
    expect move(cy, 48h).status() == 429 and Clock.monotonic() - started < 1s

    shown = cy.get("/hold")
    expect shown.status() == 200 and shown.text_at("until") == made.text_at("until")
    expect cy.post("/hold/cancel", "").status() == 200
  })
}

test "fifty new lists keep 100 KB at most, besides the hold" {
  set_time_limit(120s)
  with_two_units(_ => {
    (cy, list) = (hold(unit_a), list_of(large_list()))
    before = bytes_kept()
    for n in 0..50 {
      expect with_key(cy, "list {n}").put("/hold/items", list).status() == 200
    }

    expect bytes_kept() - before <= 100_000
  })
}

test "no write to a hold keeps over 2 KB for its key, and its repeat changes nothing" {
  set_time_limit(120s)
  (is_managers, method, path, body) = each(
    (false, "PUT", "/hold/until", "date"),
    (false, "PUT", "/hold/items", "list"),
    (false, "POST", "/hold/cancel", ""),
    (true, "POST", "/holds/1/cancel", ""),
    (true, "POST", "/holds/1/move_in", ""),
  )

  with_two_units(ann => {
    empty = bytes_kept()
    cy = customer_of(Ask { ..Ask(unit_a), items: large_list() }.send(with_key(visitor(), "hold")))
    held = bytes_kept()
    expect held - empty <= 2_000

    call = with_key(if is_managers { ann } else { cy }, "k".repeat(200))
      .new_request(method, path, match body {
        "date" => date_in(48h)
        "list" => list_of(large_list()[1..])
        else => ""
      })

    first = call.send()
    kept = bytes_kept()
    expect first.status() == 200 and kept - held <= 2_000
    expect call.send().body == first.body and bytes_kept() == kept
  })
}
