// The routes by which a manager records a facility's doors and elevators. Each is recorded once,
// so a corrected measurement reaches every unit behind it.
import error
import format { Flat }
import json { Json }
import server/db { Tx }
import server/http { Created }
import server/row
import server/row_ids { Id }
import server/verbs { Verbs }
import ./access { Facilities, OpeningRow, Openings }
import ./callers { Manager }
import ./facilities
import ./items { Dimensions }
import ./named_openings { NamedOpening }
import ./names { Name }
import ./openings { Door, Opening }
import ./protection
import ./quotas

pub fn add_routes(edit router: http.Router<Text>) {
  router.query("GET /facilities/:id/openings", list_openings)
  router.change("POST /facilities/:id/openings", add_opening)
  router.change("DELETE /openings/:id", delete_opening)

  // This doesn't need src/retries.stet. Its caller is signed in, so a failure can't spoil the key,
  // and its reply is small, so a repeat gets the first one as on a manager's other records.
  router.change_after("PUT /openings/:id", try_opening, replace_opening)
}

data Details is Json { name: Name, opening: Flat<Opening> }

fn Details.door_and_cab(self) -> (Door, Dimensions?) {
  match @opening.value {
    :door(door) => (door, none)
    :elevator(elevator) => (elevator.door, elevator.cab)
  }
}

data OpeningList is Json { items: List<NamedOpening> }

fn list_openings(manager: Manager, edit tx: Tx, id: Id<Facilities>) -> OpeningList {
  facility = facilities.find(edit tx, manager, id)
  rows = access.openings(manager).under_parent(facility.id)
  OpeningList {
    items: tx.all<OpeningRow>("select * from {rows} order by id").map(NamedOpening.new),
  }
}

fn add_opening(
  manager: Manager,
  edit tx: Tx,
  id: Id<Facilities>,
  new: Details,
) -> Created<NamedOpening> {
  rows = access.openings(manager).under_parent(id)
  quotas.check_room(edit tx, rows, quotas.openings_per_facility)
  (door, cab) = new.door_and_cab()
  added = tx.execute_one<OpeningRow>("""
    insert into {rows} (name, door_width, door_height, cab_width, cab_depth, cab_height)
    values ({new.name}, {door.width}, {door.height}, {cab?.width}, {cab?.depth}, {cab?.height})
    returning *
    """)

  Created(NamedOpening(row.required(added)))
}

data TriedOpening { id: Id<Openings>, new: Details, survey: protection.Survey }

fn try_opening(
  manager: Manager,
  take _key: http.CallKey,
  id: Id<Openings>,
  new: Details,
) -> TriedOpening {
  TriedOpening { id, new, survey: protection.survey_lists(manager, id, new.opening.value) }
}

fn replace_opening(manager: Manager, edit tx: Tx, tried: TriedOpening) -> NamedOpening {
  TriedOpening { id, new, survey } = tried
  (door, cab) = new.door_and_cab()
  changed = tx.execute_one<OpeningRow>("""
    update {access.openings(manager)}
    set name = {new.name}, door_width = {door.width}, door_height = {door.height},
      cab_width = {cab?.width}, cab_depth = {cab?.depth}, cab_height = {cab?.height}
    where id = {id} returning *
    """)

  opening = NamedOpening(error.found(changed))
  protection.check_changed_opening(edit tx, manager, id, survey)
  opening
}

// A foreign key refuses this with 409 while the opening is on the way to a unit.
fn delete_opening(manager: Manager, edit tx: Tx, id: Id<Openings>) {
  tx.must_change("delete from {access.openings(manager)} where id = {id}")
}
