// How much one address can make the database keep.
import keys
import server/scenarios { kill, move_clock, start, wait }
import server/test_db
import ./hold_scenes {
  Ask, customer_of, date_in, hold, large_list, layout, list_of, refusal, unit_a, unit_b, visitor,
  with_key, with_two_units,
}
import ./scenes

with scenarios
with Keys, keys.KeyChecks = scenes.test_keys()

// The size of every row but the holds, in whatever tables there are. Rows are measured as text,
// which is larger than they're stored.
fn bytes_kept() -> Int {
  [[some(total)]] = test_db.rows("""
    select sum(octet_length(query_to_xml('select * from ' || tablename, false, true, '')::text))
    from pg_tables where schemaname = 'public' and tablename <> 'hold'
    """)
    else panic("a sum has one row")

  total.to_int() else panic("a sum is a number")
}

test "an address changes dates 60 times a minute, and 2 KB at most is kept for each" {
  set_time_limit(120s)
  with_two_units(_ => {
    made = Ask { ..Ask(unit_a), items: large_list() }.send()
    (cy, before) = (customer_of(made), bytes_kept())
    for n in 1..=60 {
      expect with_key(cy, "date {n}").put("/hold/until", date_in(1h * n)).status() == 200
    }

    expect bytes_kept() - before <= 120_000
    (shown, kept) = (cy.get("/hold").text_at("until"), bytes_kept())
    for n in 61..=100 {
      expect with_key(cy, "date {n}").put("/hold/until", date_in(1h * n)).status() == 429
    }

    expect cy.get("/hold").text_at("until") == shown and bytes_kept() == kept
    expect cy.post("/search", list_of(hold_scenes.crates(1))).status() == 200
    away = visitor("192.0.2.2").with_header("authorization", "Bearer {made.text_at("token")}")
    expect away.put("/hold/until", date_in(1h)).status() == 200

    wait(1m)
    expect cy.put("/hold/until", date_in(2h)).status() == 200
  })
}

test "fifty new lists keep 100 KB at most, besides the hold" {
  set_time_limit(120s)
  with_two_units(_ => {
    (cy, list) = (hold(unit_a), list_of(large_list()))
    before = bytes_kept()
    for n in 0..50 {
      expect with_key(cy, "list {n}").put("/hold/items", list).status() == 200
    }

    expect bytes_kept() - before <= 100_000
  })
}

test "an address makes 100 holds in 24 hours, even across a restart" {
  set_time_limit(120s)
  with_two_units(ann => {
    first = Clock.now()
    customers = List.filled_by(100, _ => {
      cy = hold(unit_a)
      expect cy.post("/hold/cancel", "").status() == 200
      wait(30s)
      cy
    })

    expect refusal(Ask(unit_a).send()) == "429 too_many_holds"
    kill()
    start([])
    for id in [unit_a, 99] { expect refusal(Ask(id).send()) == "429 too_many_holds" }
    expect Ask { ..Ask(unit_a), until: first }.send().status() == 400
    expect Ask(unit_a).send(visitor("192.0.2.2")).status() == 201
    for at, cy in customers {
      shown = cy.get("/hold")
      expect shown.int_at("items.size") == 1 and layout(shown).size == 5
      expect ann.get("/holds/{at + 1}").body == shown.body
    }

    move_clock(first + 24h - 5s - Clock.now())
    expect refusal(Ask(unit_b).send()) == "429 too_many_holds"
    wait(10s)
    expect Ask(unit_b).send().status() == 201
    expect refusal(Ask(99).send()) == "429 too_many_holds"
  })
}
