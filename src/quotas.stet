// How much one manager may store.
import error
import sql
import server/db { Tx }
import server/row

pub const facilities_per_manager = 1_000
pub const openings_per_facility = 500
pub const units_per_facility = 5_000

// Fails unless there's room for another of `rows`. Transactions are serializable, so two requests
// can't both take the last place.
pub fn check_room<T: sql.Named>(edit tx: Tx, rows: sql.Writable<T>, quota: Int) {
  if row.required(tx.one<Int>("select count(*) from {rows}")) >= quota {
    fail error.conflict("there can be at most {quota} of those", code: "over_quota")
  }
}
