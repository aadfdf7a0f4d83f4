// Refuses a manager's change that would break a live hold. That rolls the whole request back.
import error
import json
import sql { Row }
import server/db { Tx }
import server/row_ids { Id }
import ./access { Holds, Manager, Units }
import ./holds { Contents }
import ./items { Item }
import ./opening_routes { NamedOpening }
import ./refusals
import ./trials

// Call this to delete the unit or to let it.
pub fn check_not_held(edit tx: Tx, manager: Manager, id: Id<Units>) {
  live = holds.expire_lapsed(edit tx, access.holds(manager).where("unit_id = {id}"))
  refuse_if_any(tx.all<Int>("select id from {live}"))
}

data Kept is Row { id: Int, contents: Contents }

// Call this once the unit and its way have been written.
pub fn check_changed_unit(edit tx: Tx, manager: Manager, id: Id<Units>) {
  live = holds.expire_lapsed(edit tx, access.holds(manager).where("unit_id = {id}"))
  kept = tx.one<Kept>("select id, items, layout from {live}") else return
  unit = holds.held_unit(edit tx, live).candidate().measurements
  if not trials.still_takes(unit, kept.contents.items.value, kept.contents.layout.value) {
    refuse_if_any([kept.id])
  }
}

data Listed is Row { id: Int, items: json.AsText<List<Item>> }

// Thousands of holds may be behind one opening, and their lists wouldn't all fit in memory.
const lists_per_read = 20

pub fn check_changed_opening(edit tx: Tx, manager: Manager, changed: NamedOpening) {
  steps = access.way_steps(manager).where("opening_id = {changed.id}")
  behind = access.holds(manager).where("unit_id in (select step.unit_id from {steps} step)")
  live = holds.expire_lapsed(edit tx, behind)
  ids = tx.all<Int>("select id from {live} order by id")

  var broken = List<Int>()
  for batch in ids.chunks(lists_per_read) {
    rows = access.holds(manager).where("id = any({batch})")
    for hold in tx.all<Listed>("select id, items from {rows} order by id") {
      if not trials.lets_everything_through(changed.opening.value, hold.items.value) {
        broken.push(hold.id)
      }
    }
  }

  refuse_if_any(broken)
}

fn refuse_if_any(broken: [Int]) {
  if broken.is_empty() { return }
  refusal = error.conflict("that would break a customer's hold", code: "unit_held")
  fail refusals.with_member(refusal, "hold_ids", broken)
}
