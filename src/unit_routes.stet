// The routes by which a manager records a facility's units, and the way to each.
import error
import format { Flat }
import json { Json }
import sql { Row }
import server/db { Page, Tx }
import server/http { Created, Patch }
import server/owned
import server/row
import server/row_ids { Id }
import server/verbs { Verbs }
import ./access { Facilities, Openings, Units }
import ./callers { Manager }
import ./facilities
import ./items { Dimensions }
import ./names { Name }
import ./openings { Door }
import ./prices { Cents }
import ./protection
import ./quotas

pub fn add_routes(edit router: http.Router<Text>) {
  router.query("GET /facilities/:id/units", list_units)
  router.change("POST /facilities/:id/units", add_unit)
  router.query("GET /units/:id", show_unit)
  router.change("PATCH /units/:id", change_unit)
  router.change("DELETE /units/:id", delete_unit)
}

type Way = List<Id<Openings>> where it.size <= 20

// `way` has no default, since a unit whose way was forgotten would seem to be open to the street.
data Details is Json {
  label: Name,
  size: Dimensions,
  door: Door,
  way: Way,
  monthly_cents: Cents,
  vacant: Bool,
} where door.width <= size.width and door.height <= size.height, "the door is larger than its wall"

data Unit is Json {
  id: Id<Units>,
  facility_id: Id<Facilities>,
  details: Flat<Details>,
  hold_id: Int? = none,
}

Unit is row_ids.Searchable { skip details }

data UnitRow is Row {
  id: Id<Units>,
  facility_id: Id<Facilities>,
  label: Name,
  size: Dimensions,
  door: Door,
  way: Way,
  monthly_cents: Cents,
  vacant: Bool,
  hold_id: Int?,
}

fn UnitRow.unit(self) -> Unit {
  UnitRow { id, facility_id, label, size, door, way, monthly_cents, vacant, hold_id } = self
  details = Details { label, size, door, way, monthly_cents, vacant }
  Unit { id, facility_id, details: Flat(details), hold_id }
}

fn rows_of(manager: Manager) -> sql.Rows<UnitRow> {
  live_holds = access.holds(manager).where(access.is_live())
  """
    select unit.*, array(
      select step.opening_id from {access.way_steps(manager)} step
      where step.facility_id = unit.facility_id and step.unit_id = unit.id
      order by step.position) as way,
      (select hold.id from {live_holds} where hold.unit_id = unit.id) as hold_id
    from {access.units(manager)}
    """
}

fn list_units(
  manager: Manager,
  edit tx: Tx,
  id: Id<Facilities>,
  paging: owned.Wanted<100>,
) -> Page<Unit> {
  facility = facilities.find(edit tx, manager, id)
  rows = rows_of(manager).where("facility_id = {facility.id}")
  page = tx.page<UnitRow>(rows, "id", paging.page())
  Page { items: page.items.map(UnitRow.unit), next: page.next }
}

fn show_unit(manager: Manager, edit tx: Tx, id: Id<Units>) -> Unit {
  error.found(tx.find<UnitRow>(rows_of(manager), id)).unit()
}

fn add_unit(manager: Manager, edit tx: Tx, id: Id<Facilities>, new: Details) -> Created<Unit> {
  rows = access.units(manager).under_parent(id)
  quotas.check_room(edit tx, rows, quotas.units_per_facility)
  added = row.required(tx.execute_one<Id<Units>>("""
    insert into {rows} (label, width, depth, height, door_width, door_height, monthly_cents, vacant)
    values ({new.label}, {new.size.width}, {new.size.depth}, {new.size.height},
      {new.door.width}, {new.door.height}, {new.monthly_cents}, {new.vacant})
    returning id
    """))

  unit = Unit { id: added, facility_id: id, details: Flat(new) }
  save_way(edit tx, manager, unit)
  Created(unit)
}

fn change_unit(manager: Manager, edit tx: Tx, id: Id<Units>, patch: Patch<Details>) -> Unit {
  before = show_unit(manager, edit tx, id)
  new = patch.applied_to(before.details.value)
  tx.must_change("""
    update {access.units(manager)}
    set label = {new.label},
      width = {new.size.width}, depth = {new.size.depth}, height = {new.size.height},
      door_width = {new.door.width}, door_height = {new.door.height},
      monthly_cents = {new.monthly_cents}, vacant = {new.vacant}
    where id = {id}
    """)

  unit = Unit { ..before, details: Flat(new) }
  if new.way != before.details.value.way { save_way(edit tx, manager, unit) }
  if new.vacant {
    protection.check_changed_unit(edit tx, manager, id)
  } else {
    protection.check_not_held(edit tx, manager, id)
  }

  unit
}

fn delete_unit(manager: Manager, edit tx: Tx, id: Id<Units>) {
  protection.check_not_held(edit tx, manager, id)
  tx.must_change("delete from {access.units(manager)} where id = {id}")
}

// Foreign keys would refuse another facility's opening too, but wouldn't say which field is wrong.
fn save_way(edit tx: Tx, manager: Manager, unit: Unit) {
  way = unit.details.value.way
  openings = access.openings(manager).under_parent(unit.facility_id)
  known = tx.all<Id<Openings>>("select id from {openings} where id = any({way})")
  if not way.all(opening => known.has(opening)) {
    fail error.with_field(error.bad_request("an opening on the way isn't in this facility"), "way")
  }

  steps = access.way_steps(manager).under_parent(unit.facility_id)
  tx.execute("delete from {steps} where unit_id = {unit.id}")
  for at, opening in way {
    tx.execute(
      "insert into {steps} (unit_id, position, opening_id) values ({unit.id}, {at}, {opening})"
    )
  }
}
