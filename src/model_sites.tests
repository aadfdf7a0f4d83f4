// Draws facilities and a manager's changes to them, for search_model.tests and hold_model.tests.
// Each is recorded through the routes, and also in a `Site`, by which the replies are judged.
import format { Flat }
import json
import sim
import server/scenarios { Reply, TestClient }
import ./items { Dimensions, Item, Strength }
import ./model_rules { Facility, NewPassage, Passage, Search, Unit, keeps }
import ./openings { Door }
import ./samples { door, elevator, size }
import ./scenes { NewUnit }
import ./search_scenes { Piece }

// ## What's drawn
// Sizes are close together, so that every reason is common, and few prices make for many ties.

pub fn between(low: Size, high: Size) -> Size { low + Sim.below(high - low + 1) }

fn any_size(low: Size, high: Size) -> Dimensions {
  size(between(low, high), between(low, high), between(low, high))
}

fn any_passage() -> NewPassage {
  (width, height) = (between(3, 7), between(3, 7))
  opening = sim.one_of([door(width, height), elevator(width, height, any_size(3, 8))])
  NewPassage { name: "opening {Sim.below(1_000)}", opening: Flat(opening) }
}

fn any_unit(label: Str, passages: [Passage]) -> NewUnit {
  room = any_size(3, 10)
  NewUnit {
    label,
    size: room,
    door: Door { width: between(3, room.width), height: between(3, room.height) },
    way: List.filled_by(Sim.below(4), _ => sim.one_of(passages).id),
    monthly_cents: Sim.below(5),
    vacant: Sim.below(4) < 3,
  }
}

pub fn any_search() -> Search {
  belongings = List.filled_by(between(1, 4), at => Item {
    name: "item {at}",
    size: any_size(1, 5),
    upright: Sim.below(2) == 1,
    strength: sim.one_of(Strength.all),
    quantity: between(1, 5),
  })

  Search {
    items: belongings,
    city: if Sim.below(3) == 2 { sim.one_of([" tulsa", "RENO", "Nome"]) } else { none },
    facility_id: if Sim.below(4) == 3 { between(1, 4) } else { none },
    max_fits: between(1, 4),
    skip_misses: sim.one_of([0, 0, 0, 1, 3]),
  }
}

// ## What the managers have recorded

pub data Hold {
  id: Int,
  unit_id: Int,
  customer: TestClient,
  until: Moment,
  monthly_cents: Int,
  items: List<Item>,
  layout: List<Piece>,
}

// `holds` has the live ones, by their units' ids. Those that are `ended` were cancelled or moved
// in.
pub data Site {
  manager: TestClient,
  facility: Facility,
  passages: List<Passage>,
  units: Map<Int, NewUnit>,
  holds: Map<Int, Hold> = Map(),
  expired: List<Hold> = [],
  ended: List<Hold> = [],
}

pub fn Site.new(manager: TestClient, name: Str, city: Str) -> Site {
  id = scenes.add_facility(manager, name, city)
  passages = List.filled_by(3, _ => {
    new = any_passage()
    added = scenes.add_opening(manager, id, json.encode(new))
    Passage { id: added, name: new.name, opening: new.opening }
  })

  Site {
    manager,
    facility: Facility { id, name, address: "1 Main St", city },
    passages,
    units: Map(),
  }
}

pub fn Site.vacancies(self) -> List<Unit> {
  @units.filter_map((id, unit) => {
    if not unit.vacant { return none }
    way = unit.way.flat_map(step => @passages.filter(passage => passage.id == step))
    NewUnit { label, monthly_cents, .. } = unit
    Unit { id, label, monthly_cents, size: unit.size, door: unit.door, way, facility: @facility }
  })
}

pub type Change = add_unit | change_unit | flip_vacancy | delete_unit | correct_opening | move_city

// A label is new at each step.
pub fn Site.apply(edit self, change: Change, label: Str) {
  before = copy self
  match change {
    :add_unit => {
      unit = any_unit(label, @passages)
      @units[scenes.add_unit(@manager, @facility.id, unit)] = unit
    }
    :change_unit => if @any_unit_id() is some(id) {
      @units[id] = any_unit(label, @passages)
      @keep_or_undo(before, @manager.patch("/units/{id}", json.encode(@units[id])), 200)
    }
    :flip_vacancy => if @any_unit_id() is some(id) {
      @units[id].vacant = not @units[id].vacant
      patch = json.object().put("vacant", @units[id].vacant).finish()
      @keep_or_undo(before, @manager.patch("/units/{id}", patch), 200)
    }
    :delete_unit => if @any_unit_id() is some(id) {
      _ = @units.swap_remove(id)
      @keep_or_undo(before, @manager.delete("/units/{id}"), 204)
    }
    :correct_opening => {
      (at, new) = (Sim.below(@passages.size), any_passage())
      @passages[at] = Passage { id: @passages[at].id, name: new.name, opening: new.opening }
      @keep_or_undo(before, @manager.put("/openings/{@passages[at].id}", json.encode(new)), 200)
    }
    :move_city => {
      @facility.city = sim.one_of(["Tulsa", "Reno"])
      body = json.object().put("city", @facility.city).finish()
      expect @manager.patch("/facilities/{@facility.id}", body).status() == 200
    }
  }
}

// The change has been made to these records, and has to be refused just if it broke a hold.
pub fn Site.keep_or_undo(edit self, before: Site, reply: Reply, success: Int) {
  vacant = @vacancies()
  broken = @holds.filter_map((id, hold) => {
    is_kept = vacant.any(unit => unit.id == id and keeps(unit, hold.items, hold.layout))
    if is_kept { none } else { some(hold.id) }
  })

  expect reply.status() == if broken.is_empty() { success } else { 409 }
  if not broken.is_empty() {
    expect reply.json_at("hold_ids") == json.encode(broken.sorted())
    self = before
  }
}

pub fn Site.any_unit_id(self) -> Int? {
  if @units.is_empty() { none } else { sim.one_of(@units.keys()) }
}
