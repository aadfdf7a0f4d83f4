// One customer keeps writing while a manager makes a change. Computing takes none of a scene's
// time, so these make a long check slow by making the database slow.
import keys
import tasks
import server/scenarios { TestClient, set_peer, wait }
import ./hold_scenes { hold, move, unit_a, unit_b }
import ./samples { crates }
import ./scenes { lift, run_sql }
import ./search_scenes { list_of }

with scenarios
with Keys, keys.KeyChecks = scenes.test_keys()

// Adds units behind the elevator, each with a copy of the first hold from an address of its own.
fn hold_more_units(count: Int) {
  _ = run_sql("""
    with added as (
      insert into unit (facility_id, label, width, depth, height, door_width, door_height,
        monthly_cents, vacant)
      select 1, n::text, 60, 120, 96, 48, 84, 1, true from generate_series(1, {count}) n
      returning id
    ), steps as (
      insert into way_step (facility_id, unit_id, position, opening_id)
      select 1, id, 0, 1 from added)
    insert into hold (facility_id, unit_id, token_hash, address, status,
      monthly_cents, name, contact, until, items, layout)
    select 1, added.id, int8send(added.id), added.id, status,
      monthly_cents, name, contact, until, items, layout
    from hold, added
    """)
}

type Habit = new_dates | new_lists | holding_and_cancelling | expiring_and_coming_back

fn Habit.act(self, customer: TestClient, turn: Int) {
  match self {
    :new_dates => expect move(customer, 24h).status() == 200
    :new_lists => expect customer.put("/hold/items", list_of(crates(1 + turn % 5))).status() == 200
    :holding_and_cancelling => expect hold(unit_b).post("/hold/cancel", "").status() == 200
    :expiring_and_coming_back => {
      until = Clock.now() + 3s
      expect move(customer, 3s).status() == 200
      wait(until - Clock.now() - 1s)
    }
  }
}

// Acts once a second, until it's canceled.
fn Habit.keep_up(self, customer: TestClient) {
  var turn = 0
  while tasks.sleep(1s) is :woke {
    tasks.uncanceled(2m, () => @act(customer, turn))
    turn += 1
  }
}

test "whatever one customer keeps sending, a manager's valid change is made" {
  set_time_limit(120s)
  habit = each(Habit.all)
  hold_scenes.with_two_units(ann => {
    cy = hold(unit_a)
    hold_more_units(2_000)
    calls = [
      ("PUT", "/openings/1", lift(door_width: 43)),
      ("PUT", "/openings/1", lift(door_width: 30)),
      ("PATCH", "/units/1", `{"size":{"depth":130},"way":[1,1]}`),
      ("POST", "/holds/2/move_in", ""),
    ]

    set_peer("sql", :slow(25ms))
    for (method, path, body) in calls {
      call = ann.with_timeout(2m).new_request(method, path, body)
      (status, _) = tasks.race(() => call.send().status(), () => habit.keep_up(cy))
      expect status == 200
    }
  })
}
