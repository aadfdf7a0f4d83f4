// Draws facilities, ways, vacancies, holds and lists, records them through the routes, and judges
// every search, hold and change by NOTES.md's rules. It works those out from its own records, and
// only asks the real code how it packs a unit, since no rule says that.
import format { Flat }
import json { Json }
import keys
import sim
import server/scenarios { Reply, TestClient, anonymous, move_clock }
import ./hold_scenes
import ./items { Dimensions, Item, Strength }
import ./layout_checks
import ./layouts { Block, Placement }
import ./openings { Door, Opening }
import ./packing
import ./samples { door, elevator, size }
import ./scenes { NewUnit }
import ./search_scenes { Piece, list_of }

with scenarios
with Keys, keys.KeyChecks = scenes.test_keys()

// ## The API's shapes, as README.md gives them

data Search is Json {
  items: List<Item>,
  city: Text?,
  facility_id: Int?,
  max_fits: Size,
  skip_misses: Size,
}

data Results is Json { fits: List<Fit>, misses: List<Miss>, miss_count: Int }
data Fit is Json { unit: Unit, layout: List<Piece> }
data Miss { unit: Unit, defeated_by: List<Defeat> }
data Defeat is Json { item: Int, name: Text, pieces: Int, reason: Text, opening: Passage? = none }
data Facility { id: Int, name: Text, address: Text, city: Text }
data Passage { id: Int, name: Text, opening: Flat<Opening> }
data NewPassage is Json { name: Text, opening: Flat<Opening> }

data Unit {
  id: Int,
  label: Text,
  monthly_cents: Int,
  size: Dimensions,
  door: Door,
  way: List<Passage>,
  facility: Facility,
}

// ## The rules

fn turns(item: Item) -> List<Dimensions> {
  sides = [item.size.width, item.size.depth, item.size.height]
  var found = List<Dimensions>()
  for across in 0..3 {
    for up in 0..3 {
      if across != up and (up == 2 or not item.upright) {
        found.push(size(sides[across], sides[3 - across - up], sides[up]))
      }
    }
  }

  found
}

// Whether one orientation of the item is within every one of the bounds.
fn is_within(item: Item, bounds: [Dimensions]) -> Bool {
  turns(item).any(turned => bounds.all(bound => {
    turned.width <= bound.width and turned.depth <= bound.depth and turned.height <= bound.height
  }))
}

fn tunnel(doorway: Door) -> Dimensions { size(doorway.width, 10_000, doorway.height) }

fn passes(item: Item, opening: Opening) -> Bool {
  match opening {
    :door(doorway) => is_within(item, [tunnel(doorway)])
    :elevator(lift) => is_within(item, [tunnel(lift.door), lift.cab])
  }
}

fn defeats(belongings: [Item], unit: Unit) -> List<Defeat> {
  var found = List<Defeat>()
  for at, item in belongings {
    stopped = Defeat { item: at, name: item.name, pieces: item.quantity, reason: "opening" }
    if unit.way.first_where(passage => not passes(item, passage.opening.value)) is some(passage) {
      found.push(Defeat { ..stopped, opening: passage })
    } else if not is_within(item, [tunnel(unit.door)]) {
      found.push(Defeat { ..stopped, reason: "unit_door" })
    } else if not is_within(item, [unit.size]) {
      found.push(Defeat { ..stopped, reason: "unit_size" })
    } else if not is_within(item, [tunnel(unit.door), unit.size]) {
      found.push(Defeat { ..stopped, reason: "no_turn" })
    }
  }

  if not found.is_empty() { return found }
  for at, pieces in packing.pack(belongings, unit.size, unit.door).left_over {
    if pieces > 0 {
      found.push(Defeat { item: at, name: belongings[at].name, pieces, reason: "no_room" })
    }
  }

  found
}

fn expect_layout(fit: Fit, belongings: [Item]) {
  for at, item in belongings {
    expect fit.layout.count(piece => piece.item == at and piece.name == item.name) == item.quantity
  }

  expect fit.layout.size == belongings.sum(item => item.quantity)
  placements = fit.layout.map(piece => {
    Piece { item, x, y, z, .. } = piece
    Placement { item, block: Block { x, y, z, size: piece.size } }
  })

  layout_checks.expect_sound(placements, belongings, fit.unit.size)
  layout_checks.expect_turnable(placements, belongings, fit.unit.size, fit.unit.door)
}

// Whether everything gets in, and each piece is inside and can be turned as it's shown.
fn keeps(unit: Unit, belongings: [Item], layout: [Piece]) -> Bool {
  defeats(belongings, unit).all(defeat => defeat.reason == "no_room") and layout.all(piece => {
    Dimensions { width, depth, height } = piece.size
    can_turn = F64(width).hypot(F64(depth)) <= F64(min(unit.size.width, unit.size.depth))
    piece.x + width <= unit.size.width
      and piece.y + depth <= unit.size.depth
      and piece.z + height <= unit.size.height
      and (not belongings[piece.item].upright or width <= unit.door.width or can_turn)
  })
}

// Judges the reply to a new hold or a new list, and returns its layout if the list fits.
fn expect_held(reply: Reply, unit: Unit, belongings: [Item]) -> List<Piece>? {
  named = defeats(belongings, unit)
  if not named.is_empty() {
    expect json.decode_strict<List<Defeat>>(reply.json_at("defeated_by")) == named
    return none
  }

  searched = packing.pack(belongings, unit.size, unit.door).placements.map(piece => {
    Block { x, y, z, .. } = piece.block
    Piece { item: piece.item, name: belongings[piece.item].name, x, y, z, size: piece.block.size }
  })

  fit = json.decode<Fit>(reply.body)
  expect fit == Fit { unit, layout: searched.sorted_by(piece => (piece.y, piece.z, piece.x)) }
  expect_layout(fit, belongings)
  fit.layout
}

fn expect_results(found: Results, asked: Search, vacant: [Unit]) {
  in_area = vacant
    .filter(unit => asked.facility_id is none or asked.facility_id == unit.facility.id)
    .filter(unit => {
      city = asked.city else return true
      city.trim().lower_ascii() == unit.facility.city.lower_ascii()
    })

  verdicts = in_area
    .sorted_by(unit => (unit.monthly_cents, unit.id))
    .map(unit => Miss { unit, defeated_by: defeats(asked.items, unit) })

  fitting = verdicts.filter(tried => tried.defeated_by.is_empty()).map(tried => tried.unit)
  offered = fitting.first_items(asked.max_fits)
  expect found.fits.map(fit => fit.unit) == offered
  for fit in found.fits { expect_layout(fit, asked.items) }

  last_price = offered.last()?.monthly_cents else Int.max_value()
  misses = verdicts.filter(tried => {
    not tried.defeated_by.is_empty() and tried.unit.monthly_cents < last_price
  })

  expect found.miss_count == misses.size
  expect found.misses == misses.last_items(max(misses.size - asked.skip_misses, 0))
}

// ## What's drawn
// Sizes are close together, so that every reason is common, and few prices make for many ties.

fn between(low: Size, high: Size) -> Size { low + Sim.below(high - low + 1) }

fn any_size(low: Size, high: Size) -> Dimensions {
  size(between(low, high), between(low, high), between(low, high))
}

fn any_passage() -> NewPassage {
  (width, height) = (between(3, 7), between(3, 7))
  opening = sim.one_of([door(width, height), elevator(width, height, any_size(3, 8))])
  NewPassage { name: "opening {Sim.below(1_000)}", opening: Flat(opening) }
}

fn any_unit(label: Str, passages: [Passage]) -> NewUnit {
  room = any_size(3, 10)
  NewUnit {
    label,
    size: room,
    door: Door { width: between(3, room.width), height: between(3, room.height) },
    way: List.filled_by(Sim.below(4), _ => sim.one_of(passages).id),
    monthly_cents: Sim.below(5),
    vacant: Sim.below(4) < 3,
  }
}

fn any_search() -> Search {
  belongings = List.filled_by(between(1, 4), at => Item {
    name: "item {at}",
    size: any_size(1, 5),
    upright: Sim.below(2) == 1,
    strength: sim.one_of(Strength.all),
    quantity: between(1, 5),
  })

  Search {
    items: belongings,
    city: if Sim.below(3) == 2 { sim.one_of([" tulsa", "RENO", "Nome"]) } else { none },
    facility_id: if Sim.below(4) == 3 { between(1, 4) } else { none },
    max_fits: between(1, 4),
    skip_misses: sim.one_of([0, 0, 0, 1, 3]),
  }
}

// ## What the managers have recorded

data Hold {
  id: Int,
  unit_id: Int,
  customer: TestClient,
  until: Moment,
  monthly_cents: Int,
  items: List<Item>,
  layout: List<Piece>,
}

// `holds` has the live ones, by their units' ids. Those that are `ended` were cancelled or moved
// in.
data Site {
  manager: TestClient,
  facility: Facility,
  passages: List<Passage>,
  units: Map<Int, NewUnit>,
  holds: Map<Int, Hold> = Map(),
  expired: List<Hold> = [],
  ended: List<Hold> = [],
}

fn Site.new(manager: TestClient, name: Str, city: Str) -> Site {
  id = scenes.add_facility(manager, name, city)
  passages = List.filled_by(3, _ => {
    new = any_passage()
    added = scenes.add_opening(manager, id, json.encode(new))
    Passage { id: added, name: new.name, opening: new.opening }
  })

  Site {
    manager,
    facility: Facility { id, name, address: "1 Main St", city },
    passages,
    units: Map(),
  }
}

fn Site.vacancies(self) -> List<Unit> {
  @units.filter_map((id, unit) => {
    if not unit.vacant { return none }
    way = unit.way.flat_map(step => @passages.filter(passage => passage.id == step))
    NewUnit { label, monthly_cents, .. } = unit
    Unit { id, label, monthly_cents, size: unit.size, door: unit.door, way, facility: @facility }
  })
}

type Change = add_unit | change_unit | flip_vacancy | delete_unit | correct_opening | move_city

// A label is new at each step.
fn Site.apply(edit self, change: Change, label: Str) {
  before = copy self
  match change {
    :add_unit => {
      unit = any_unit(label, @passages)
      @units[scenes.add_unit(@manager, @facility.id, unit)] = unit
    }
    :change_unit => if @any_unit_id() is some(id) {
      @units[id] = any_unit(label, @passages)
      @keep_or_undo(before, @manager.patch("/units/{id}", json.encode(@units[id])), 200)
    }
    :flip_vacancy => if @any_unit_id() is some(id) {
      @units[id].vacant = not @units[id].vacant
      patch = json.object().put("vacant", @units[id].vacant).finish()
      @keep_or_undo(before, @manager.patch("/units/{id}", patch), 200)
    }
    :delete_unit => if @any_unit_id() is some(id) {
      _ = @units.swap_remove(id)
      @keep_or_undo(before, @manager.delete("/units/{id}"), 204)
    }
    :correct_opening => {
      (at, new) = (Sim.below(@passages.size), any_passage())
      @passages[at] = Passage { id: @passages[at].id, name: new.name, opening: new.opening }
      @keep_or_undo(before, @manager.put("/openings/{@passages[at].id}", json.encode(new)), 200)
    }
    :move_city => {
      @facility.city = sim.one_of(["Tulsa", "Reno"])
      body = json.object().put("city", @facility.city).finish()
      expect @manager.patch("/facilities/{@facility.id}", body).status() == 200
    }
  }
}

// The change has been made to these records, and has to be refused just if it broke a hold.
fn Site.keep_or_undo(edit self, before: Site, reply: Reply, success: Int) {
  vacant = @vacancies()
  broken = @holds.filter_map((id, hold) => {
    is_kept = vacant.any(unit => unit.id == id and keeps(unit, hold.items, hold.layout))
    if is_kept { none } else { some(hold.id) }
  })

  expect reply.status() == if broken.is_empty() { success } else { 409 }
  if not broken.is_empty() {
    expect reply.json_at("hold_ids") == json.encode(broken.sorted())
    self = before
  }
}

fn Site.any_unit_id(self) -> Int? {
  if @units.is_empty() { none } else { sim.one_of(@units.keys()) }
}

test "every search is answered by the rules, as managers change their records" (_seed: sim.Seed) {
  set_time_limit(120s)
  scenes.with_server(() => {
    (ann, bo) = (scenes.add_manager("ann"), scenes.add_manager("bo"))
    var sites = [Site(ann, "Dock", "Tulsa"), Site(bo, "Mill", "Reno"), Site(bo, "Yard", "TULSA")]
    for step in 0..10 { sites[Sim.below(3)].apply(:add_unit, "first {step}") }
    for step in 0..25 {
      sites[Sim.below(3)].apply(sim.one_of(Change.all), "later {step}")
      asked = any_search()
      reply = anonymous().post("/search", json.encode(asked))
      expect reply.status() == 200
      expect_results(json.decode_strict<Results>(reply.body), asked, sites.flat_map(Site.vacancies))
    }
  })
}

// ## Holds

fn Site.on_offer(self) -> List<Unit> { @vacancies().filter(unit => not @holds.has(unit.id)) }

fn Site.ask_for_hold(edit self, id: Int) {
  (belongings, until) = (any_search().items[..1], Clock.now() + 1h * between(1, 30) - 30m)
  ask = hold_scenes.Ask {
    unit_id: id,
    items: belongings,
    monthly_cents: @units[id].monthly_cents,
    until,
  }

  reply = ask.send(anonymous())
  if @holds.size == 5 {
    expect reply.text_at("code") == "too_many_holds"
  } else if @on_offer().first_where(unit => unit.id == id) is some(unit) {
    layout = expect_held(reply, unit, belongings) else return
    customer = scenes.with_token("customer", reply.text_at("token"))
    @holds[id] = Hold {
      id: reply.int_at("id"),
      unit_id: id,
      customer,
      until,
      monthly_cents: ask.monthly_cents,
      items: belongings,
      layout,
    }
  } else {
    expect reply.status() == 404
  }
}

fn shrunk(inches: Size) -> Size { between(max(inches - 2, 1), inches) }

fn Site.shrink(edit self, id: Int) {
  (unit, before) = (copy @units[id], copy self)
  room = size(shrunk(unit.size.width), shrunk(unit.size.depth), shrunk(unit.size.height))
  @units[id].size = room
  @units[id].door = Door { width: shrunk(min(unit.door.width, room.width)), height: room.height }
  @keep_or_undo(before, @manager.patch("/units/{id}", json.encode(@units[id])), 200)
}

type HoldChange = shrink_unit | narrow_way | replace_list | cancel | move_in

fn Site.change_hold(edit self, change: HoldChange) {
  held = @vacancies().filter(unit => @holds.has(unit.id))
  if held.is_empty() { return }
  unit = sim.one_of(held)
  (id, hold, before) = (unit.id, copy @holds[unit.id], copy self)
  match change {
    :shrink_unit => @shrink(id)
    :narrow_way => if @passages.find_where(passage => unit.way.has(passage)) is some(at) {
      new = NewPassage { name: "hatch", opening: Flat(door(between(1, 5), between(1, 5))) }
      @passages[at] = Passage { id: @passages[at].id, name: new.name, opening: new.opening }
      @keep_or_undo(before, @manager.put("/openings/{@passages[at].id}", json.encode(new)), 200)
    }
    :replace_list => {
      belongings = any_search().items
      reply = hold.customer.put("/hold/items", list_of(belongings))
      layout = expect_held(reply, unit, belongings) else return
      @holds[id] = Hold { ..hold, items: belongings, layout }
    }
    :cancel | :move_in => {
      expect @manager.post("/holds/{hold.id}/{change.name}", "").status() == 200
      _ = @holds.swap_remove(id)
      @ended.push(hold)
      @units[id].vacant = change is :cancel
    }
  }
}

fn Site.pass_time(edit self, time: Duration) {
  move_clock(time)
  now = Clock.now()
  @expired.extend(@holds.values().filter(hold => hold.until <= now))
  @holds.retain((_, hold) => hold.until > now)
}

data Terms is Json { until: Moment, monthly_cents: Int, items: List<Item> }

fn Site.expect_holds_and_a_search(self) {
  for _, hold in @holds {
    body = hold.customer.get("/hold").body
    shown = json.decode<Fit>(body)
    expect shown.layout == hold.layout and @vacancies().has(shown.unit)
    expect_layout(shown, hold.items)
    expect json.decode<Terms>(body)
      == Terms { until: hold.until, monthly_cents: hold.monthly_cents, items: hold.items }
  }

  asked = any_search()
  found = json.decode_strict<Results>(anonymous().post("/search", json.encode(asked)).body)
  expect_results(found, asked, @on_offer())
}

test "every hold is made, kept and ended by the rules, as its records change" (_seed: sim.Seed) {
  set_time_limit(120s)
  scenes.with_server(() => {
    var site = Site(scenes.add_manager("ann"), "Dock", "Tulsa")
    for step in 0..10 { site.apply(:add_unit, "first {step}") }
    for step in 0..20 {
      if site.any_unit_id() is some(id) { site.ask_for_hold(id) }
      site.apply(sim.one_of(Change.all), "later {step}")
      site.change_hold(sim.one_of(HoldChange.all))
      site.pass_time(1h)
      site.expect_holds_and_a_search()
    }
  })
}

// ## Changing a date

// `hold` isn't live. The ticket's refusals come first, and then those of rules 10 and 11.
fn Site.refusal_of_date(self, hold: Hold) -> Str? {
  if @ended.any(other => other.id == hold.id) { return "409 hold_ended" }
  if Clock.now() - hold.until >= 24h { return "409 hold_ended" }
  if @holds.size == 5 { return "429 too_many_holds" }
  free = @on_offer()
  unit = free.first_where(unit => unit.id == hold.unit_id) else return "409 unit_taken"
  if keeps(unit, hold.items, hold.layout) { none } else { "409 unit_changed" }
}

fn Site.change_date(edit self, among: List<Hold>) {
  if among.is_empty() { return }
  (hold, until) = (sim.one_of(among), Clock.now() + 1h * between(1, 30) - 30m)
  reply = hold.customer.put("/hold/until", json.object().put("until", until).finish())
  is_live = @holds.get(hold.unit_id)?.id == hold.id
  if not @units.has(hold.unit_id) {
    expect reply.status() == 401
  } else if not is_live and @refusal_of_date(hold) is some(refusal) {
    expect scenes.refusal(reply) == refusal
  } else {
    expect reply.status() == 200
    @expired.retain(other => other.id != hold.id)
    @holds[hold.unit_id] = Hold { ..hold, until }
  }
}

test "every date is changed or refused by the rules, whatever has become of the unit" (
  _seed: sim.Seed,
) {
  set_time_limit(120s)
  scenes.with_server(() => {
    var site = Site(scenes.add_manager("ann"), "Dock", "Tulsa")
    for step in 0..12 { site.apply(:add_unit, "first {step}") }
    for step in 0..15 {
      for _ in 0..3 {
        if site.any_unit_id() is some(id) { site.ask_for_hold(id) }
      }

      for number in 0..2 { site.apply(sim.one_of(Change.all), "later {step} {number}") }
      site.change_hold(sim.one_of(HoldChange.all))
      if site.expired.last()?.unit_id is some(id) and site.units.has(id) { site.shrink(id) }
      site.change_date(site.expired.last_items(4))
      site.change_date(site.holds.values() + site.ended)
      site.expect_holds_and_a_search()
      scenarios.wait(5s)  // for the limit on searches, which moving the clock doesn't refill
      site.pass_time(1h * between(1, 12))
    }
  })
}
