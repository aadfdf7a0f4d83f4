// Draws holds, their dates and changes to their units, and judges every reply by model_rules.tests.
import format { Flat }
import json { Json }
import keys
import sim
import server/scenarios { anonymous, move_clock }
import ./hold_scenes
import ./items { Item }
import ./model_rules {
  Fit, NewPassage, Passage, Results, Unit, expect_held, expect_layout, expect_results, keeps,
}
import ./model_sites { Change, Hold, Site, any_search, between }
import ./openings { Door }
import ./samples { door, size }
import ./scenes
import ./search_scenes { list_of }

with scenarios
with Keys, keys.KeyChecks = scenes.test_keys()

// ## Making, keeping and ending a hold

fn Site.on_offer(self) -> List<Unit> { @vacancies().filter(unit => not @holds.has(unit.id)) }

fn Site.ask_for_hold(edit self, id: Int) {
  (belongings, until) = (any_search().items[..1], Clock.now() + 1h * between(1, 30) - 30m)
  ask = hold_scenes.Ask {
    unit_id: id,
    items: belongings,
    monthly_cents: @units[id].monthly_cents,
    until,
  }

  reply = ask.send(anonymous())
  if @holds.size == 5 {
    expect reply.text_at("code") == "too_many_holds"
  } else if @on_offer().first_where(unit => unit.id == id) is some(unit) {
    layout = expect_held(reply, unit, belongings) else return
    customer = scenes.with_token("customer", reply.text_at("token"))
    @holds[id] = Hold {
      id: reply.int_at("id"),
      unit_id: id,
      customer,
      until,
      monthly_cents: ask.monthly_cents,
      items: belongings,
      layout,
    }
  } else {
    expect reply.status() == 404
  }
}

fn shrunk(inches: Size) -> Size { between(max(inches - 2, 1), inches) }

fn Site.shrink(edit self, id: Int) {
  (unit, before) = (copy @units[id], copy self)
  room = size(shrunk(unit.size.width), shrunk(unit.size.depth), shrunk(unit.size.height))
  @units[id].size = room
  @units[id].door = Door { width: shrunk(min(unit.door.width, room.width)), height: room.height }
  @keep_or_undo(before, @manager.patch("/units/{id}", json.encode(@units[id])), 200)
}

type HoldChange = shrink_unit | narrow_way | replace_list | cancel | move_in

fn Site.change_hold(edit self, change: HoldChange) {
  held = @vacancies().filter(unit => @holds.has(unit.id))
  if held.is_empty() { return }
  unit = sim.one_of(held)
  (id, hold, before) = (unit.id, copy @holds[unit.id], copy self)
  match change {
    :shrink_unit => @shrink(id)
    :narrow_way => if @passages.find_where(passage => unit.way.has(passage)) is some(at) {
      new = NewPassage { name: "hatch", opening: Flat(door(between(1, 5), between(1, 5))) }
      @passages[at] = Passage { id: @passages[at].id, name: new.name, opening: new.opening }
      @keep_or_undo(before, @manager.put("/openings/{@passages[at].id}", json.encode(new)), 200)
    }
    :replace_list => {
      belongings = any_search().items
      reply = hold.customer.put("/hold/items", list_of(belongings))
      layout = expect_held(reply, unit, belongings) else return
      @holds[id] = Hold { ..hold, items: belongings, layout }
    }
    :cancel | :move_in => {
      expect @manager.post("/holds/{hold.id}/{change.name}", "").status() == 200
      _ = @holds.swap_remove(id)
      @ended.push(hold)
      @units[id].vacant = change is :cancel
    }
  }
}

fn Site.pass_time(edit self, time: Duration) {
  move_clock(time)
  now = Clock.now()
  @expired.extend(@holds.values().filter(hold => hold.until <= now))
  @holds.retain((_, hold) => hold.until > now)
}

data Terms is Json { until: Moment, monthly_cents: Int, items: List<Item> }

fn Site.expect_holds_and_a_search(self) {
  for _, hold in @holds {
    body = hold.customer.get("/hold").body
    shown = json.decode<Fit>(body)
    expect shown.layout == hold.layout and @vacancies().has(shown.unit)
    expect_layout(shown, hold.items)
    expect json.decode<Terms>(body)
      == Terms { until: hold.until, monthly_cents: hold.monthly_cents, items: hold.items }
  }

  asked = any_search()
  found = json.decode_strict<Results>(anonymous().post("/search", json.encode(asked)).body)
  expect_results(found, asked, @on_offer())
}

test "every hold is made, kept and ended by the rules, as its records change" (_seed: sim.Seed) {
  set_time_limit(120s)
  scenes.with_server(() => {
    var site = Site(scenes.add_manager("ann"), "Dock", "Tulsa")
    for step in 0..10 { site.apply(:add_unit, "first {step}") }
    for step in 0..20 {
      if site.any_unit_id() is some(id) { site.ask_for_hold(id) }
      site.apply(sim.one_of(Change.all), "later {step}")
      site.change_hold(sim.one_of(HoldChange.all))
      site.pass_time(1h)
      site.expect_holds_and_a_search()
    }
  })
}

// ## Changing a date

// The first refusal that applies to a hold that isn't live, in the order of README.md's table.
fn Site.refusal_of_date(self, hold: Hold) -> Str? {
  if @ended.any(other => other.id == hold.id) { return "409 hold_ended" }
  if Clock.now() - hold.until >= 24h { return "409 hold_ended" }
  if @holds.size == 5 { return "429 too_many_holds" }
  free = @on_offer()
  unit = free.first_where(unit => unit.id == hold.unit_id) else return "409 unit_taken"
  if keeps(unit, hold.items, hold.layout) { none } else { "409 unit_changed" }
}

fn Site.change_date(edit self, among: List<Hold>) {
  if among.is_empty() { return }
  (hold, until) = (sim.one_of(among), Clock.now() + 1h * between(1, 30) - 30m)
  reply = hold.customer.put("/hold/until", json.object().put("until", until).finish())
  is_live = @holds.get(hold.unit_id)?.id == hold.id
  if not @units.has(hold.unit_id) {
    expect reply.status() == 401
  } else if not is_live and @refusal_of_date(hold) is some(refusal) {
    expect scenes.refusal(reply) == refusal
  } else {
    expect reply.status() == 200
    @expired.retain(other => other.id != hold.id)
    @holds[hold.unit_id] = Hold { ..hold, until }
  }
}

test "every date is changed or refused by the rules, whatever has become of the unit" (
  _seed: sim.Seed,
) {
  set_time_limit(120s)
  scenes.with_server(() => {
    var site = Site(scenes.add_manager("ann"), "Dock", "Tulsa")
    for step in 0..12 { site.apply(:add_unit, "first {step}") }
    for step in 0..15 {
      for _ in 0..3 {
        if site.any_unit_id() is some(id) { site.ask_for_hold(id) }
      }

      for number in 0..2 { site.apply(sim.one_of(Change.all), "later {step} {number}") }
      site.change_hold(sim.one_of(HoldChange.all))
      if site.expired.last()?.unit_id is some(id) and site.units.has(id) { site.shrink(id) }
      site.change_date(site.expired.last_items(4))
      site.change_date(site.holds.values() + site.ended)
      site.expect_holds_and_a_search()
      scenarios.wait(5s)  // for the limit on searches, which moving the clock doesn't refill
      site.pass_time(1h * between(1, 12))
    }
  })
}
