// How much one address may do with holds, each of which makes the database keep something.
import error
import server/db { Tx }
import server/rate
import ./access

const live_holds = 5
const holds_per_day = 100

pub fn check_room_for_live_hold(edit tx: Tx, address: Str) {
  if access.count_live_holds(edit tx, address) >= live_holds {
    fail too_many_holds("your address has {live_holds} holds")
  }
}

pub fn check_room_for_new_hold(edit tx: Tx, address: Str) {
  check_room_for_live_hold(edit tx, address)
  if access.count_holds_made(edit tx, address, 24h) >= holds_per_day {
    fail too_many_holds("your address has made {holds_per_day} holds in 24 hours")
  }
}

fn too_many_holds(take why: error.Sentence) -> error.Error {
  error.new(429, why, code: "too_many_holds")
}

pub const new_dates = rate.Rate { name: "new dates", n: 60, per: 1m }
