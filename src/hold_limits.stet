// How much one address may do with holds, each of which makes the database keep something.
import error
import sql
import server/db { Tx }
import server/rate
import server/row
import ./access

const live_holds = 5
const holds_per_day = 100

pub fn check_room_for_live_hold(edit tx: Tx, address: Str) {
  if count(edit tx, access.live_holds_from(address)) >= live_holds {
    fail too_many_holds("your address has {live_holds} holds")
  }
}

pub fn check_room_for_new_hold(edit tx: Tx, address: Str) {
  check_room_for_live_hold(edit tx, address)
  if count(edit tx, access.recent_holds_from(address, 24h)) >= holds_per_day {
    fail too_many_holds("your address has made {holds_per_day} holds in 24 hours")
  }
}

fn count(edit tx: Tx, holds: sql.Rows<access.MadeHold>) -> Int {
  row.required(tx.one<Int>("select count(*) from {holds} hold"))
}

fn too_many_holds(take why: error.Sentence) -> error.Error {
  error.new(429, why, code: "too_many_holds")
}

pub const new_dates = rate.Rate { name: "new dates", n: 60, per: 1m }
