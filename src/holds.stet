// A hold as it's stored, and as it's shown.
import error
import format { Flat }
import json { Json }
import sql { Row }
import time
import server/db { Page, Tx }
import server/row_ids { Id }
import ./access { Holds }
import ./items { Item }
import ./layouts { Placement }
import ./vacancies { Vacancy }
import ./views { PlacementView }

pub type Status = held | cancelled | moved_in | expired
pub Status is Row

data SummaryRow is Row {
  id: Id<Holds>,
  status: Status,
  unit_id: Int,
  monthly_cents: Int,
  name: Text,
  contact: Text,
  until: Moment,
}

pub data Contents is Row { items: json.AsText<List<Item>>, layout: json.AsText<List<Placement>> }

// Only a live hold has its `unit`, since the unit may be someone else's afterward.
pub data Summary is Json {
  id: Id<Holds>,
  status: Status,
  unit_id: Int,
  unit: Vacancy?,
  monthly_cents: Int,
  name: Text,
  contact: Text,
  until: time.Timestamp,
}

// This can be over half a megabyte. It has no line for `row_ids.Searchable`, so a route that would
// keep one under an idempotency key doesn't compile. Add such a route through src/retries.stet.
pub data Hold is Json { summary: Flat<Summary>, items: List<Item>, layout: List<PlacementView> }

fn summaries(holds: sql.Rows<Holds>) -> sql.Rows<SummaryRow> {
  "select id, status, unit_id, monthly_cents, name, contact, until from {holds}"
}

// `held` has the units of the holds that are live, so any other that hasn't been ended has expired.
fn SummaryRow.summary(self, held: Map<Int, Vacancy>) -> Summary {
  SummaryRow { id, unit_id, monthly_cents, name, contact, until, .. } = self
  unit: Vacancy? = if @status is :held { copy held.get(unit_id) } else { none }
  status: Status = if @status is :held and unit is none { :expired } else { @status }
  Summary {
    id,
    status,
    unit_id,
    unit,
    monthly_cents,
    name,
    contact,
    until: time.Timestamp.of(until),
  }
}

pub fn list_live(edit tx: Tx, holds: sql.Rows<Holds>, wanted: db.PageRequest) -> Page<Summary> {
  page = tx.page<SummaryRow>(summaries(holds.where(access.is_live())), "id", wanted)
  held = vacancies.held_by(edit tx, holds.where("id = any({page.items.map(hold => hold.id)})"))
  Page { items: page.items.map(hold => hold.summary(held)), next: page.next }
}

// Records that those of the holds whose time is up have expired. A change calls this before it
// relies on a hold being over. Otherwise a request that began just before `until`, or one after the
// clock was set back, could still take the hold for live.
pub fn expire_lapsed<W: sql.Ownership>(edit tx: Tx, holds: sql.Writable<Holds, W>) {
  tx.execute("update {holds} set status = 'expired' where {access.has_lapsed()}")
}

// ## One hold
// Each of these takes rows that have been narrowed to `one`. All but `find` and `is_live` fail with
// 404 if there's none.

pub fn show(edit tx: Tx, one: sql.Rows<Holds>) -> Hold { error.found(find(edit tx, one)) }

pub fn find(edit tx: Tx, one: sql.Rows<Holds>) -> Hold? {
  found = try tx.one<SummaryRow>("select * from {summaries(one)} summary")
  summary = found.summary(vacancies.held_by(edit tx, one))
  Contents { items, layout } = error.found(tx.one<Contents>("select items, layout from {one}"))
  Hold {
    summary: Flat(summary),
    items: items.value,
    layout: views.show_layout(layout.value, items.value),
  }
}

pub fn is_live(edit tx: Tx, one: sql.Rows<Holds>) -> Bool {
  tx.one<Int>("select id from {one.where(access.is_live())}") is not none
}

// Fails unless the hold is live.
pub fn held_unit(edit tx: Tx, one: sql.Rows<Holds>) -> Vacancy {
  unit_id = error.found(tx.one<Int>("select unit_id from {one}"))
  vacancies.held_by(edit tx, one).get(unit_id) else fail ended()
}

pub fn ended() -> error.Error { error.conflict("the hold has ended", code: "hold_ended") }

pub fn end<W: sql.Ownership>(edit tx: Tx, one: sql.Writable<Holds, W>, status: Status) -> Hold {
  if not is_live(edit tx, one.read_only()) {
    exists = tx.one<Int>("select id from {one}") is not none
    fail if exists { ended() } else { error.not_found() }
  }

  tx.must_change("update {one} set status = {status}")
  show(edit tx, one.read_only())
}
