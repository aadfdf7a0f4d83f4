// The public list of facilities, from which a customer can choose where to search.
import sql
import unicode
import server/db { Page }
import server/http { Anyone }
import server/owned
import server/verbs { Verbs }
import ./access
import ./facility_routes { Facility }
import ./names { Name }

pub fn add_routes(edit router: http.Router<Text>) { router.read("GET /directory", list_facilities) }

data Filter is http.Query { city: Name? = none }

fn list_facilities(_: Anyone, filter: Filter, paging: owned.Wanted<100>) -> Page<Facility> {
  db.page<Facility>(facilities_in(filter.city), "id", paging.page())
}

// With no city, that's every facility.
pub fn facilities_in(city: Str?) -> sql.Rows<access.PublicFacility> {
  everywhere = access.public_facilities()
  name = city else return everywhere
  everywhere.where("city_key = {unicode.name_key(name)}")
}
