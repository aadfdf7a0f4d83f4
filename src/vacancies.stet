// Reads the vacant units in an area, whoever manages them, each with the way to it.
import error
import json { Json }
import sql { Row }
import server/db { Tx }
import ./access { OpeningRow, VacantUnit }
import ./facilities { Facility }
import ./items { Dimensions }
import ./named_openings { NamedOpening }
import ./openings { Door }
import ./quotas
import ./shortlist { Candidate }
import ./trials { Measurements }

// This lets any one facility be searched, however many there are in its city.
const max_searched = quotas.units_per_facility

pub data Vacancy is Json {
  id: Int,
  label: Text,
  monthly_cents: Int,
  size: Dimensions,
  door: Door,
  way: List<NamedOpening>,
  facility: Facility,
}

pub fn Vacancy.candidate(self) -> Candidate {
  claim @is_tried_as(result)

  way = @way.map(named => named.opening.value)
  measurements = Measurements { way, door: @door, room: @size }
  Candidate { id: @id, monthly_cents: @monthly_cents, measurements }
}

// Whether the candidate has the price and the measurements that the customer is shown.
pub spec fn Vacancy.is_tried_as(self, candidate: Candidate) -> Bool {
  Measurements { way, door, room } = candidate.measurements
  (candidate.id, candidate.monthly_cents, door, room) == (@id, @monthly_cents, @door, @size)
    and way.size == @way.size
    and every at, opening in way { opening == @way[at].opening.value }
}

data UnitAndWay is Row { unit: VacantUnit, way: List<Int> }

// The vacant units as they were read, with each facility and opening just once.
pub type Rows {
  units: List<UnitAndWay>,
  facility_of: Map<Int, Facility>,
  opening_of: Map<Int, NamedOpening>,
}

// Whether the vacancy is the unit as it was read, with its own facility and the whole of its way.
spec fn Rows.describe(self, found: UnitAndWay, vacancy: Vacancy) -> Bool {
  VacantUnit { id, facility_id, label, monthly_cents, size, door } = found.unit
  (vacancy.id, vacancy.monthly_cents, vacancy.size, vacancy.door) == (id, monthly_cents, size, door)
    and vacancy.label == label
    and identical(@facility_of.get(facility_id), some(vacancy.facility))
    and vacancy.way.size == found.way.size
    and every at, opening_id in found.way {
      identical(@opening_of.get(opening_id), some(vacancy.way[at]))
    }
}

pub fn Rows.joined(self) -> Map<Int, Vacancy> {
  claim every id, unit in result { unit.id == id }
  claim every found in @units { result.has(found.unit.id) }
  claim every _, vacancy in result {
    any found in @units { @describe(found, vacancy) }
  }

  Map.of(@units, found => {
    VacantUnit { id, facility_id, label, monthly_cents, size, door } = found.unit
    way = found.way.map(opening_id => @opening_of[opening_id])
    (id, Vacancy { id, label, monthly_cents, size, door, way, facility: @facility_of[facility_id] })
  })
}

pub fn find(edit tx: Tx, city: Str?, facility_id: Int?) -> Rows {
  var area = facilities.in_city(city)
  if facility_id is some(id) { area = area.where("id = {id}") }
  in_area = access.vacant_units().where("facility_id in (select facility.id from {area} facility)")
  read_rows(edit tx, in_area)
}

pub fn by_id(edit tx: Tx, id: Int) -> Vacancy? {
  read_rows(edit tx, access.vacant_units().where("id = {id}")).joined().get(id)
}

// The units of those holds that are live, by the unit's id.
pub fn held_by(edit tx: Tx, holds: sql.Rows<access.Holds>) -> Map<Int, Vacancy> {
  read_rows(edit tx, access.units_held_by(holds)).joined()
}

// Fails if there are too many to search, since leaving some out could hide the cheapest fit.
fn read_rows(edit tx: Tx, units: sql.Rows<VacantUnit>) -> Rows {
  rows = tx.all<UnitAndWay>("""
    select unit.*, array(
      select step.opening_id from {access.public_way_steps()} step
      where step.facility_id = unit.facility_id and step.unit_id = unit.id
      order by step.position) as way
    from {units} unit
    limit {max_searched + 1}
    """)

  if rows.size > max_searched {
    fail error.new(
      422,
      "over {max_searched} units are vacant there, so choose a city or a facility",
      code: "too_many_units",
    )
  }

  facility_of = facilities_by_id(edit tx, Set.of(rows.map(found => found.unit.facility_id)))
  opening_of = openings_by_id(edit tx, Set.of(rows.flat_map(found => found.way)))
  Rows { units: rows, facility_of, opening_of }
}

fn facilities_by_id(edit tx: Tx, ids: Set<Int>) -> Map<Int, Facility> {
  rows = tx.all<Facility>("select * from {access.public_facilities()} where id = any({ids})")
  Map.of(rows, facility => (facility.id.value, facility))
}

fn openings_by_id(edit tx: Tx, ids: Set<Int>) -> Map<Int, NamedOpening> {
  rows = tx.all<OpeningRow>("select * from {access.public_openings()} where id = any({ids})")
  Map.of(rows, opening => (opening.id.value, NamedOpening(opening)))
}
