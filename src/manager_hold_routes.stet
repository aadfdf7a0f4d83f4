// The routes by which a manager sees and ends the holds on their units.
import error
import server/db { Page, Tx }
import server/http
import server/owned
import server/row_ids { Id }
import server/verbs { Verbs }
import ./access { Facilities, Holds }
import ./callers { Manager }
import ./facilities
import ./holds { Hold }
import ./retries

pub fn add_routes(edit router: http.Router<Text>) {
  router.query("GET /facilities/:id/holds", list_holds)
  router.query("GET /holds/:id", show_hold)
  retries.add_route(edit router, "POST /holds/:id/cancel", cancel_hold, find_hold)
  retries.add_route(edit router, "POST /holds/:id/move_in", move_in, find_hold)
}

fn list_holds(
  manager: Manager,
  edit tx: Tx,
  id: Id<Facilities>,
  paging: owned.Wanted<100>,
) -> Page<holds.Summary> {
  facility = facilities.find(edit tx, manager, id)
  holds.list_live(
    edit tx,
    access.holds(manager).under_parent(facility.id).read_only(),
    paging.page(),
  )
}

fn show_hold(manager: Manager, edit tx: Tx, id: Id<Holds>) -> Hold {
  error.found(find_hold(manager, edit tx, id))
}

fn find_hold(manager: Manager, edit tx: Tx, id: Id<Holds>) -> Hold? {
  holds.find(edit tx, access.holds(manager).where("id = {id}").read_only())
}

fn cancel_hold(manager: Manager, edit tx: Tx, id: Id<Holds>) -> Hold {
  holds.end(edit tx, access.holds(manager).where("id = {id}"), :cancelled)
}

fn move_in(manager: Manager, edit tx: Tx, id: Id<Holds>) -> Hold {
  hold = holds.end(edit tx, access.holds(manager).where("id = {id}"), :moved_in)
  unit_id = hold.summary.value.unit_id
  tx.must_change("update {access.units(manager)} set vacant = false where id = {unit_id}")
  hold
}
