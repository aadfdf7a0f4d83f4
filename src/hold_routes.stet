// The routes by which a hold's customer and its unit's manager see it and end it.
import error
import server/db { Page, Tx }
import server/http
import server/owned
import server/row_ids { Id }
import server/verbs { Verbs }
import ./access { Facilities, Holder, Holds, Manager }
import ./facilities
import ./holds { Hold }
import ./retries

pub fn add_routes(edit router: http.Router<Text>) {
  router.with(access.for_holders, group => {
    group.query("GET /hold", show_own)
    retries.change(edit group, "POST /hold/cancel", cancel_own, find_own)
  })

  router.query("GET /facilities/:id/holds", list_holds)
  router.query("GET /holds/:id", show_hold)
  retries.change(edit router, "POST /holds/:id/cancel", cancel_hold, find_hold)
  retries.change(edit router, "POST /holds/:id/move_in", move_in, find_hold)
}

// ## The customer's

fn show_own(holder: Holder, edit tx: Tx) -> Hold { error.found(find_own(holder, edit tx)) }

fn find_own(holder: Holder, edit tx: Tx) -> Hold? {
  holds.find(edit tx, access.own_hold(holder).read_only())
}

fn cancel_own(holder: Holder, edit tx: Tx) -> Hold {
  holds.end(edit tx, access.own_hold(holder), :cancelled)
}

// ## The manager's

fn list_holds(
  manager: Manager,
  edit tx: Tx,
  id: Id<Facilities>,
  paging: owned.Wanted<100>,
) -> Page<holds.Summary> {
  facility = facilities.find(edit tx, manager, id)
  holds.list_live(
    edit tx,
    access.holds(manager).under_parent(facility.id).read_only(),
    paging.page(),
  )
}

fn show_hold(manager: Manager, edit tx: Tx, id: Id<Holds>) -> Hold {
  error.found(find_hold(manager, edit tx, id))
}

fn find_hold(manager: Manager, edit tx: Tx, id: Id<Holds>) -> Hold? {
  holds.find(edit tx, access.holds(manager).where("id = {id}").read_only())
}

fn cancel_hold(manager: Manager, edit tx: Tx, id: Id<Holds>) -> Hold {
  holds.end(edit tx, access.holds(manager).where("id = {id}"), :cancelled)
}

fn move_in(manager: Manager, edit tx: Tx, id: Id<Holds>) -> Hold {
  hold = holds.end(edit tx, access.holds(manager).where("id = {id}"), :moved_in)
  unit_id = hold.summary.value.unit_id
  tx.must_change("update {access.units(manager)} set vacant = false where id = {unit_id}")
  hold
}
