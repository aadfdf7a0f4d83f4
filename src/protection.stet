// Refuses a manager's change that would break a live hold. That rolls the whole request back.
import error
import json
import sql { Row }
import server/db { Tx }
import server/row_ids { Id }
import ./access { Holds, Openings, Units }
import ./callers { Manager }
import ./holds { Contents }
import ./items { Item }
import ./openings { Opening }
import ./refusals
import ./trials

// Call this to delete the unit or to let it.
pub fn check_not_held(edit tx: Tx, manager: Manager, id: Id<Units>) {
  on_unit = access.holds(manager).where("unit_id = {id}")
  holds.expire_lapsed(edit tx, on_unit)
  live = on_unit.where(access.is_live()).read_only()
  refuse_if_any(tx.all<Int>("select id from {live}"))
}

data Kept is Row { id: Int, contents: Contents }

// Call this once the unit and its way have been written.
pub fn check_changed_unit(edit tx: Tx, manager: Manager, id: Id<Units>) {
  on_unit = access.holds(manager).where("unit_id = {id}")
  holds.expire_lapsed(edit tx, on_unit)
  live = on_unit.where(access.is_live()).read_only()
  kept = tx.one<Kept>("select id, items, layout from {live}") else return
  unit = holds.held_unit(edit tx, live).candidate().measurements
  if not trials.still_takes(unit, kept.contents.items.value, kept.contents.layout.value) {
    refuse_if_any([kept.id])
  }
}

// ## A changed opening
// Reading the lists behind an opening can take seconds, and a transaction that long loses to every
// customer's. So they're surveyed beforehand, and the transaction only reads those that have
// changed.

// The database counts up `list_version` whenever a list is written.
data Version is Row { id: Int, list_version: Int }

// Whether each list that was read can pass the opening.
pub type Survey { opening: Opening, passes: Map<Version, Bool> }

// Call this outside the transaction.
pub fn survey_lists(manager: Manager, id: Id<Openings>, opening: Opening) -> Survey {
  db.snapshot(tx => {
    live = holds_behind(manager, id).where(access.is_live()).read_only()
    Survey { opening, passes: Map() }.brought_up_to_date(edit tx, manager, live)
  })
}

// Call this once the opening has been written as it was surveyed.
pub fn check_changed_opening(edit tx: Tx, manager: Manager, id: Id<Openings>, survey: Survey) {
  behind = holds_behind(manager, id)
  holds.expire_lapsed(edit tx, behind)
  live = behind.where(access.is_live()).read_only()
  current = survey.brought_up_to_date(edit tx, manager, live)
  refuse_if_any(
    current.passes.filter_map((hold, passes) => if passes { none } else { some(hold.id) }).sorted()
  )
}

fn holds_behind(manager: Manager, id: Id<Openings>) -> sql.Writable<Holds, sql.Children> {
  steps = access.way_steps(manager).where("opening_id = {id}")
  access.holds(manager).where("unit_id in (select step.unit_id from {steps} step)")
}

data Listed is Row { version: Version, items: json.AsText<List<Item>> }

// Thousands of holds may be behind one opening, and their lists wouldn't all fit in memory.
const lists_per_read = 20

// The result has just the holds that are `live`, as they are now.
fn Survey.brought_up_to_date(self, edit tx: Tx, manager: Manager, live: sql.Rows<Holds>) -> Survey {
  var passes = Map<Version, Bool>(), unread = List<Int>()
  for version in tx.all<Version>("select id, list_version from {live}") {
    if @passes.get(version) is some(known) {
      passes[version] = known
    } else {
      unread.push(version.id)
    }
  }

  for batch in unread.chunks(lists_per_read) {
    rows = access.holds(manager).where("id = any({batch})")
    for hold in tx.all<Listed>("select id, list_version, items from {rows}") {
      passes[hold.version] = trials.lets_everything_through(@opening, hold.items.value)
    }
  }

  Survey { opening: @opening, passes }
}

fn refuse_if_any(broken: [Int]) {
  if broken.is_empty() { return }
  refusal = error.conflict("that would break a customer's hold", code: "unit_held")
  fail refusals.with_member(refusal, "hold_ids", broken)
}
