// The routes by which a manager records their facilities.
import json { Json }
import unicode
import server/db { Page, Tx }
import server/http { Created, Patch }
import server/owned
import server/row
import server/row_ids { Id }
import server/verbs { Verbs }
import ./access { Facilities }
import ./callers { Manager }
import ./facilities { Facility }
import ./names { Name }
import ./quotas

pub fn add_routes(edit router: http.Router<Text>) {
  router.read("GET /facilities", list_facilities)
  router.change("POST /facilities", add_facility)
  router.change("PATCH /facilities/:id", change_facility)
  router.change("DELETE /facilities/:id", delete_facility)
}

data Details is Json { name: Name, address: Name, city: Name }

fn list_facilities(manager: Manager, paging: owned.Wanted<100>) -> Page<Facility> {
  db.page<Facility>(access.facilities(manager), "id", paging.page())
}

fn add_facility(manager: Manager, edit tx: Tx, new: Details) -> Created<Facility> {
  rows = access.facilities(manager)
  quotas.check_room(edit tx, rows, quotas.facilities_per_manager)
  Created(row.required(tx.execute_one<Facility>("""
    insert into {rows} (name, address, city, city_key)
    values ({new.name}, {new.address}, {new.city}, {unicode.name_key(new.city)}) returning *
    """)))
}

fn change_facility(
  manager: Manager,
  edit tx: Tx,
  id: Id<Facilities>,
  patch: Patch<Details>,
) -> Facility {
  Facility { name, address, city, .. } = facilities.find(edit tx, manager, id)
  new = patch.applied_to(Details { name, address, city })
  row.required(tx.execute_one<Facility>("""
    update {access.facilities(manager)}
    set name = {new.name}, address = {new.address}, city = {new.city},
      city_key = {unicode.name_key(new.city)}
    where id = {id} returning *
    """))
}

// A foreign key refuses this with 409 while anything is recorded in the facility.
fn delete_facility(manager: Manager, edit tx: Tx, id: Id<Facilities>) {
  tx.must_change("delete from {access.facilities(manager)} where id = {id}")
}
