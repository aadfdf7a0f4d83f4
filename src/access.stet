// Who is calling, and which rows they may reach. A statement takes each table from one of these
// functions, and the library adds the owner's condition, so a handler can't forget it.

import error
import keys
import sql { Row }
import server/auth
import server/db { Tx }
import server/http { SignedIn, Staff }
import server/row
import server/row_ids
import server/tables
import server/verbs
import ./items { Dimensions }
import ./opening_routes { OpeningRow }
import ./openings { Door }

// ## Callers

// In order of rank, since the library knows a role by its number.
pub type Role = manager | admin

pub type Manager = SignedIn<Text>
pub type Admin = Staff<Text>

// The first migration adds a manager's row for the admin, who may run facilities too.
pub const admin_id = 1

// A customer who has a hold's token. The library only lets one in on the routes that are
// `for_holders`, and lets no manager in there.
pub check Holder { hold_id: Int }

pub const for_holders = http.Options { caller_kinds: ["holder"] }

pub Holder is verbs.Caller<Text> {
  checks = ["holder"]
  fn admit(take by: SignedIn<Text>, _given: (), edit _tx: verbs.NoDatabase) -> Holder {
    Holder { hold_id: by.id.strip_prefix("hold:")?.to_int() else fail error.forbidden() }
  }
}

data TokenOwner is Row { id: Int }

// The admin's token is a setting. Every other is stored, as its hash.
pub fn sign_in(request: http.SignInRequest, admin_token: keys.Key) -> auth.SignIn<Text> {
  proof = auth.verify_key("ADMIN_TOKEN", request.bearer(), admin_token) catch e {
    return auth.key_unavailable(e)
  }

  if proof is not none {
    return auth.by_proof_lookup(proof, _ => :found("{admin_id}", Int(Role.admin)))
  }

  manager = auth.by_hash(request.bearer(), hash => {
    owner = Managers.whole().find_by_token<TokenOwner>("token_hash", hash) else return :unknown
    :found("{owner.id}", Int(Role.manager))
  })

  if manager is not :unknown { return manager }
  auth.restrict_to_routes_of_kind("holder", auth.by_hash(request.bearer(), hash => {
    every_hold = Holds.whole(Facilities.whole())
    hold = every_hold.find_by_token<TokenOwner>("token_hash", hash) else return :unknown
    :found("hold:{hold.id}", 0)
  }))
}

// ## Tables

pub type Managers {}

Managers is tables.OfMember {
  name = "manager"
  member_column = "id"
}

pub type Facilities {}

Facilities is tables.OfMember {
  name = "facility"
  member_column = "manager_id"
}

pub Facilities is row_ids.Table {
  Key = Int
  fn column() -> row_ids.Column { Facilities.whole().ids_in("id") }
}

pub type Openings {}

Openings is tables.OfParent {
  Parent = Facilities
  name = "opening"
  parent_column = "facility_id"
}

pub Openings is row_ids.Table {
  Key = Int
  fn column() -> row_ids.Column { Openings.whole(Facilities.whole()).ids_in("id") }
}

pub type Units {}

Units is tables.OfParent {
  Parent = Facilities
  name = "unit"
  parent_column = "facility_id"
}

pub Units is row_ids.Table {
  Key = Int
  fn column() -> row_ids.Column { Units.whole(Facilities.whole()).ids_in("id") }
}

// A row for each opening on the way to each unit.
pub type WaySteps {}

WaySteps is tables.OfParent {
  Parent = Facilities
  name = "way_step"
  parent_column = "facility_id"
}

pub type Holds {}

Holds is tables.OfParent {
  Parent = Facilities
  name = "hold"
  parent_column = "facility_id"
}

pub Holds is row_ids.Table {
  Key = Int
  fn column() -> row_ids.Column { Holds.whole(Facilities.whole()).ids_in("id") }
}

// Nothing runs when a hold expires, so its row says 'held' until a change relies on its being over.
// The time is the database's, so that every copy of the server agrees.
pub fn is_live() -> sql.Where<Holds> { "status = 'held' and until > now()" }
pub fn has_lapsed() -> sql.Where<Holds> { "status = 'held' and until <= now()" }

// ## What the admin and each manager may change

pub fn managers(admin: Admin) -> sql.Writable<Managers, sql.Everyone> {
  Managers.whole().for_staff(admin)
}

pub fn facilities(manager: Manager) -> sql.Writable<Facilities> {
  Facilities.writable(manager.owner())
}

pub fn openings(manager: Manager) -> sql.Writable<Openings, sql.Children> {
  Openings.under(facilities(manager).as_parents()).writable()
}

pub fn units(manager: Manager) -> sql.Writable<Units, sql.Children> {
  Units.under(facilities(manager).as_parents()).writable()
}

pub fn way_steps(manager: Manager) -> sql.Writable<WaySteps, sql.Children> {
  WaySteps.under(facilities(manager).as_parents()).writable()
}

pub fn holds(manager: Manager) -> sql.Writable<Holds, sql.Children> {
  Holds.under(facilities(manager).as_parents()).writable()
}

// ## What a hold's customer may change

pub fn own_hold(holder: Holder) -> sql.Writable<Holds, sql.Everyone> {
  Holds.whole(Facilities.whole()).shared().where("id = {holder.hold_id}")
}

// ## What any customer may see

pub data PublicFacility is Row { id: Int, name: Text, address: Text, city: Text, city_key: Text }

pub fn public_facilities() -> sql.Rows<PublicFacility> {
  Facilities.whole().any_owner_read<PublicFacility>("true")
}

pub data VacantUnit is Row {
  id: Int,
  facility_id: Int,
  label: Text,
  monthly_cents: Int,
  size: Dimensions,
  door: Door,
}

data LiveHold is Row { unit_id: Int, address: Text }

fn live_holds() -> sql.Rows<LiveHold> {
  Holds.whole(Facilities.whole()).any_owner_read<LiveHold>(is_live())
}

// To everyone but its customer and its manager, a held unit is as good as let.
pub fn vacant_units() -> sql.Rows<VacantUnit> {
  Units.whole(Facilities.whole()).any_owner_read<VacantUnit>(
    "vacant and not exists (select 1 from {live_holds()} hold where hold.unit_id = unit.id)"
  )
}

pub data WayStep is Row { facility_id: Int, unit_id: Int, position: Int, opening_id: Int }

pub fn public_way_steps() -> sql.Rows<WayStep> {
  WaySteps.whole(Facilities.whole()).any_owner_read<WayStep>("true")
}

pub fn public_openings() -> sql.Rows<OpeningRow> {
  Openings.whole(Facilities.whole()).any_owner_read<OpeningRow>("true")
}

// ## What it takes to make and show a hold

pub fn count_live_holds(edit tx: Tx, address: Str) -> Int {
  row.required(tx.one<Int>("select count(*) from {live_holds()} hold where address = {address}"))
}

data MadeHold is Row { address: Text }

// This counts them whatever has become of them.
pub fn count_holds_made(edit tx: Tx, address: Str, period: Duration) -> Int {
  recent = Holds.whole(Facilities.whole()).any_owner_read<MadeHold>("made_at > now() - {period}")
  row.required(tx.one<Int>("select count(*) from {recent} hold where address = {address}"))
}

// These are other customers' too.
pub fn holds_on(unit_id: Int) -> sql.Writable<Holds, sql.Everyone> {
  Holds.whole(Facilities.whole()).shared().where("unit_id = {unit_id}")
}

// The holds that could stand in the way of one on this unit, from this address.
pub fn rival_holds(unit_id: Int, address: Str) -> sql.Writable<Holds, sql.Everyone> {
  Holds.whole(Facilities.whole()).shared().where("unit_id = {unit_id} or address = {address}")
}

// Whoever can see a hold can see its unit, for as long as the hold is live.
pub fn units_held_by(holds: sql.Rows<Holds>) -> sql.Rows<VacantUnit> {
  Units.whole(Facilities.whole()).any_owner_read<VacantUnit>(
    "id in (select hold.unit_id from {holds.where(is_live())})"
  )
}
