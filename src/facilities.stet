// A facility as replies show it, and the ways to look one up.
import error
import json { Json }
import sql { Row }
import unicode
import server/db { Tx }
import server/row_ids { Id }
import ./access { Facilities }
import ./callers { Manager }
import ./names { Name }

pub data Facility is Json, Row { id: Id<Facilities>, name: Name, address: Name, city: Name }

// Another manager's facility gets 404, as if it didn't exist.
pub fn find(edit tx: Tx, manager: Manager, id: Id<Facilities>) -> Facility {
  error.found(tx.find<Facility>(access.facilities(manager), id))
}

// With no city, that's every facility, whoever manages it.
pub fn in_city(city: Str?) -> sql.Rows<access.PublicFacility> {
  everywhere = access.public_facilities()
  name = city else return everywhere
  everywhere.where("city_key = {unicode.name_key(name)}")
}
