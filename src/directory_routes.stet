// The public list of facilities, from which a customer can choose where to search.
import server/db { Page }
import server/http { Anyone }
import server/owned
import server/verbs { Verbs }
import ./facilities { Facility }
import ./names { Name }

pub fn add_routes(edit router: http.Router<Text>) { router.read("GET /directory", list_facilities) }

data Filter is http.Query { city: Name? = none }

fn list_facilities(_: Anyone, filter: Filter, paging: owned.Wanted<100>) -> Page<Facility> {
  db.page<Facility>(facilities.in_city(filter.city), "id", paging.page())
}
