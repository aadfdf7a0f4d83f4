// The routes by which a hold's customer sees it and ends it.
import server/db { Tx }
import server/http
import server/verbs { Verbs }
import ./access { Holder }
import ./holds { Hold }

pub fn add_routes(edit router: http.Router<Text>) {
  router.with(access.for_holders, group => {
    group.query("GET /hold", show_own)
    group.change("POST /hold/cancel", cancel_own)
  })
}

fn show_own(holder: Holder, edit tx: Tx) -> Hold {
  holds.show(edit tx, access.own_hold(holder).read_only())
}

fn cancel_own(holder: Holder, edit tx: Tx) -> Hold {
  holds.end(edit tx, access.own_hold(holder), :cancelled)
}
