// The routes check these things first, so only plain statements can show that the database would
// refuse them too, from a route that's added later or from another program.
import keys
import sql
import server/db
import server/scenarios
import server/test_db
import ./hold_scenes
import ./main
import ./scenes

with scenarios
with Keys, keys.KeyChecks = scenes.test_keys()

// Unit 1 is behind opening 1, in facility 1. Opening 2 is in another facility.
const two_facilities: Sql = """
  insert into facility (manager_id, name, address, city, city_key)
  values (1, 'a', 'a', 'a', 'a'), (1, 'b', 'b', 'b', 'b');
  insert into opening (facility_id, name, door_width, door_height, cab_width, cab_depth, cab_height)
  values (1, 'a', 9, 9, 9, 9, 9), (2, 'b', 9, 9, 9, 9, 9);
  insert into unit
    (facility_id, label, width, depth, height, door_width, door_height, monthly_cents, vacant)
  values (1, 'a', 9, 9, 9, 1, 1, 0, true);
  insert into way_step (facility_id, unit_id, position, opening_id) values (1, 1, 0, 1)
  """

// Postgres's codes for a broken constraint begin with 23. Any other failure fails the test.
fn is_saved(statement: Sql) -> Bool {
  changed = scenes.run_sql(statement) catch e {
    expect e.code.starts_with("23")
    return false
  }

  changed > 0
}

const opening_sides: [Literal] = [
  "door_width", "door_height", "cab_width", "cab_depth", "cab_height",
]

const unit_sides: [Literal] = ["width", "depth", "height"]

test "the database keeps every measurement in range" {
  scenes.with_rows([two_facilities], () => {
    for column in opening_sides {
      for inches in [0, 1, 10_000, 10_001] {
        expect is_saved("update opening set {Sql.name(column)} = {inches}")
          == (1 <= inches <= 10_000)
      }
    }

    for column in unit_sides {
      for inches in [0, 1, 10_000, 10_001] {
        expect is_saved("update unit set {Sql.name(column)} = {inches}") == (1 <= inches <= 10_000)
      }
    }

    expect is_saved("update unit set width = 9, height = 9")
    for column in opening_sides[..2] {
      for inches in [0, 1, 9, 10] {
        expect is_saved("update unit set {Sql.name(column)} = {inches}") == (1 <= inches <= 9)
      }
    }

    expect not is_saved("update unit set monthly_cents = -1")
    expect not is_saved("update opening set cab_depth = null")
  })
}

test "the database keeps a way to existing openings of its unit's facility" {
  scenes.with_rows([two_facilities], () => {
    expect not is_saved("update way_step set opening_id = 2")
    expect not is_saved("update way_step set opening_id = 2, facility_id = 2")
    expect not is_saved("update opening set facility_id = 2")
    expect not is_saved("update unit set facility_id = 2")
    expect not is_saved("delete from opening where id = 1")
    expect is_saved("delete from opening where id = 2")
  })
}

test "the database keeps no token for the admin, even one from before that rule" {
  tokens: Sql = """
    update manager set token_hash = 'a';
    insert into manager (name, token_hash) values ('ann', 'b')
    """

  test_db.run(main.main, Migrations.steps[..6], inserts: [tokens], () => {
    expect test_db.rows("select name from manager where token_hash is not null") == [["ann"]]
    expect not is_saved("update manager set token_hash = 'c' where name = 'admin'")
    expect is_saved("update manager set token_hash = 'c' where name = 'ann'")
  })
}

fn add_hold(token_hash: Str) -> Sql {
  """
    insert into hold (facility_id, unit_id, token_hash, address, status,
      monthly_cents, name, contact, until, items, layout)
    values (1, 1, {token_hash.bytes}, '', 'held', 0, 'a', 'a', now() + interval '1 day', '[]', '[]')
    """
}

test "the database doesn't let a held unit be held again, let or deleted" {
  scenes.with_rows([two_facilities], () => {
    expect is_saved(add_hold("a"))
    expect not is_saved(add_hold("b"))
    expect not is_saved("update unit set vacant = false")
    expect not is_saved("delete from unit")

    expect is_saved("update hold set status = 'cancelled'")
    expect is_saved("update unit set vacant = false")
    expect not is_saved(add_hold("c"))
    expect is_saved("delete from unit")
  })
}

test "the database doesn't let a hold that was cancelled or moved in come back" {
  ending = each("cancelled", "moved_in")
  scenes.with_rows([two_facilities, add_hold("a")], () => {
    expect is_saved("update hold set status = 'expired'")
    expect is_saved("update hold set status = 'held'")
    expect is_saved("update hold set status = {ending}")
    expect not is_saved("update hold set status = 'held'")
    expect not is_saved("update hold set status = 'expired'")
  })
}

test "the database doesn't let a new date change a hold's price, list or layout" {
  scenes.with_rows([two_facilities, add_hold("a")], () => {
    later: Sql = "update hold set until = until + interval '1 day'"
    expect not is_saved("{later}, monthly_cents = 1")
    expect not is_saved("{later}, items = '[1]'")
    expect not is_saved("{later}, layout = '[1]'")
    expect is_saved(later)
    expect is_saved("update hold set items = '[1]', layout = '[1]'")
  })
}

test "the database gives a hold's list a new version whenever it's written" {
  scenes.with_rows([two_facilities, add_hold("a")], () => {
    for version in 1..=2 {
      expect is_saved("update hold set items = '[1]'") and is_saved("update hold set until = now()")
      expect test_db.rows("select list_version from hold") == [["{version}"]]
    }
  })
}

test "a hold that expired before dates could be changed can come back" {
  token = "x".repeat(43)
  expired: Sql = """
    update hold set status = 'expired', until = now(), token_hash = sha256({token.bytes})
    """

  test_db.run(
    main.main,
    Migrations.steps[..10],
    inserts: [two_facilities, add_hold("a"), expired],
    () => {
      moved = hold_scenes.move(scenes.with_token("cy", token), 24h)
      expect moved.text_at("status") == "held"
    },
  )
}
