// Which rows each caller may reach. A statement takes each table from one of these functions, and
// the library adds the owner's condition, so a handler can't forget it.
part access_tables

import sql { Row }
import server/row_ids { Id }
import server/tables
import ./callers { Admin, Holder, Manager }
import ./items { Dimensions, Inches }
import ./openings { Door }

// Nothing runs when a hold expires, so its row says 'held' until a change relies on its being over.
// The time is the database's, so that every copy of the server agrees.
pub fn is_live() -> sql.Where<Holds> { "status = 'held' and until > now()" }
pub fn has_lapsed() -> sql.Where<Holds> { "status = 'held' and until <= now()" }

// ## Whose token it is

data TokenOwner is Row { id: Int }

pub fn manager_with_token(hash: [u8; 32]) -> Int? {
  Managers.whole().find_by_token<TokenOwner>("token_hash", hash)?.id
}

pub fn hold_with_token(hash: [u8; 32]) -> Int? {
  Holds.whole(Facilities.whole()).find_by_token<TokenOwner>("token_hash", hash)?.id
}

// ## What the admin and each manager may change

pub fn managers(admin: Admin) -> sql.Writable<Managers, sql.Everyone> {
  Managers.whole().for_staff(admin)
}

pub fn facilities(manager: Manager) -> sql.Writable<Facilities> {
  Facilities.writable(manager.owner())
}

pub fn openings(manager: Manager) -> sql.Writable<Openings, sql.Children> {
  Openings.under(facilities(manager).as_parents()).writable()
}

pub fn units(manager: Manager) -> sql.Writable<Units, sql.Children> {
  Units.under(facilities(manager).as_parents()).writable()
}

pub fn way_steps(manager: Manager) -> sql.Writable<WaySteps, sql.Children> {
  WaySteps.under(facilities(manager).as_parents()).writable()
}

pub fn holds(manager: Manager) -> sql.Writable<Holds, sql.Children> {
  Holds.under(facilities(manager).as_parents()).writable()
}

// ## What a hold's customer may change

pub fn own_hold(holder: Holder) -> sql.Writable<Holds, sql.Everyone> {
  Holds.whole(Facilities.whole()).shared().where("id = {holder.hold_id}")
}

// ## What any customer may see

pub data PublicFacility is Row { id: Int, name: Text, address: Text, city: Text, city_key: Text }

pub fn public_facilities() -> sql.Rows<PublicFacility> {
  Facilities.whole().any_owner_read<PublicFacility>("true")
}

pub data VacantUnit is Row {
  id: Int,
  facility_id: Int,
  label: Text,
  monthly_cents: Int,
  size: Dimensions,
  door: Door,
}

data LiveHold is Row { unit_id: Int, address: Text }

fn live_holds() -> sql.Rows<LiveHold> {
  Holds.whole(Facilities.whole()).any_owner_read<LiveHold>(is_live())
}

// To everyone but its customer and its manager, a held unit is as good as let.
pub fn vacant_units() -> sql.Rows<VacantUnit> {
  Units.whole(Facilities.whole()).any_owner_read<VacantUnit>(
    "vacant and not exists (select 1 from {live_holds()} hold where hold.unit_id = unit.id)"
  )
}

pub data WayStep is Row { facility_id: Int, unit_id: Int, position: Int, opening_id: Int }

pub fn public_way_steps() -> sql.Rows<WayStep> {
  WaySteps.whole(Facilities.whole()).any_owner_read<WayStep>("true")
}

// A door has no cab.
pub data OpeningRow is Row {
  id: Id<Openings>,
  name: Text,
  door: Door,
  cab_width: Inches?,
  cab_depth: Inches?,
  cab_height: Inches?,
}

pub fn public_openings() -> sql.Rows<OpeningRow> {
  Openings.whole(Facilities.whole()).any_owner_read<OpeningRow>("true")
}

// ## What it takes to make and show a hold

pub data MadeHold is Row { address: Text }

pub fn live_holds_from(address: Str) -> sql.Rows<MadeHold> {
  Holds.whole(Facilities.whole()).any_owner_read<MadeHold>(is_live()).where("address = {address}")
}

// These are the ones made in the last `period`, whatever has become of them.
pub fn recent_holds_from(address: Str, period: Duration) -> sql.Rows<MadeHold> {
  recent = Holds.whole(Facilities.whole()).any_owner_read<MadeHold>("made_at > now() - {period}")
  recent.where("address = {address}")
}

// These are other customers' too.
pub fn holds_on(unit_id: Int) -> sql.Writable<Holds, sql.Everyone> {
  Holds.whole(Facilities.whole()).shared().where("unit_id = {unit_id}")
}

// The holds that could stand in the way of one on this unit, from this address.
pub fn rival_holds(unit_id: Int, address: Str) -> sql.Writable<Holds, sql.Everyone> {
  Holds.whole(Facilities.whole()).shared().where("unit_id = {unit_id} or address = {address}")
}

// Whoever can see a hold can see its unit, for as long as the hold is live.
pub fn units_held_by(holds: sql.Rows<Holds>) -> sql.Rows<VacantUnit> {
  Units.whole(Facilities.whole()).any_owner_read<VacantUnit>(
    "id in (select hold.unit_id from {holds.where(is_live())})"
  )
}
