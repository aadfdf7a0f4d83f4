// The routes by which a customer makes a hold, and then sees, changes and cancels it. Those that
// pack a unit first try the list in their turn, as a search would. The transaction that saves it
// then checks everything again.
import error
import json { Json }
import sql { Row }
import server/auth
import server/db { Tx }
import server/http { Anyone }
import server/row
import server/verbs { Verbs }
import ./access { Holds }
import ./callers { Holder }
import ./hold_limits { new_dates }
import ./holds { Contents, Hold }
import ./items { Belongings, Item, max_list_bytes }
import ./names { Name }
import ./plans { Plan }
import ./prices { Cents }
import ./refusals
import ./retries
import ./search_limits { Searches, searches }
import ./trials
import ./vacancies { Vacancy }
import ./views

pub fn add_routes(edit router: http.Router<Text>) {
  router.with(http.Options { max_body: max_list_bytes }, group => {
    retries.add_prepared_route(edit group, "POST /holds", try_hold, add_hold, hide_from_repeat)
    group.with(callers.for_holders, own => {
      retries.add_prepared_route(
        edit own,
        "PUT /hold/items",
        try_list,
        replace_list,
        find_own,
        limit: searches,
      )
    })
  })

  router.with(callers.for_holders, own => {
    own.query("GET /hold", show_own)
    retries.add_route(edit own, "POST /hold/cancel", cancel_own, find_own)
    retries.add_route(edit own, "PUT /hold/until", change_date, find_own, limit: new_dates)
  })
}

const max_days = 14
const grace_hours = 24

fn check_until(edit tx: Tx, until: Moment) {
  now = row.required(tx.one<Moment>("select now()"))
  if not (now < until <= now + 24h * max_days) {
    refusal = error.bad_request("must be in the future, and at most {max_days} days ahead")
    fail error.with_field(refusal, "until")
  }
}

fn plan_for(unit: Vacancy, belongings: [Item]) -> Plan {
  claim if succeeds {
    result.unit == unit.candidate().measurements and result.items == belongings
  }

  claim fails == (trials.try_unit(unit.candidate().measurements, belongings) is :defeated(_))

  match plans.make(unit.candidate().measurements, belongings) {
    :fits(plan) => plan
    :defeated(defeats) => fail refusals.with_member(
      error.conflict("the unit wouldn't take those items", code: "does_not_fit"),
      "defeated_by",
      views.show_defeats(defeats, unit, belongings),
    )
  }
}

// The unit may have been remeasured since the plan was made.
fn up_to_date(plan: Plan, unit: Vacancy) -> Plan {
  claim if succeeds {
    result.unit == unit.candidate().measurements and result.items == plan.items
  }

  if plan.unit == unit.candidate().measurements { plan } else { plan_for(unit, plan.items) }
}

// ## Making a hold

data NewHold is Json {
  unit_id: Int,
  items: Belongings,
  monthly_cents: Cents,
  name: Name,
  contact: Name,
  until: Moment,
}

// Fails with the first refusal that applies, short of packing the unit.
fn NewHold.available_unit(self, edit tx: Tx, address: Str) -> Vacancy {
  check_until(edit tx, @until)
  hold_limits.check_room_for_new_hold(edit tx, address)
  unit = error.found(vacancies.by_id(edit tx, @unit_id))
  if unit.monthly_cents != @monthly_cents {
    fail error.conflict("the unit's price has changed", code: "price_changed")
  }

  unit
}

data TriedHold { asked: NewHold, address: Text, plan: Plan }

fn try_hold(_: Anyone<Searches>, request: http.Request, asked: NewHold) -> TriedHold {
  // Unlike `source`, this is the same after a restart, and in each copy of the server.
  address = "{request.stable_source()}"
  search_limits.in_turn(request, () => {
    unit = db.snapshot(tx => asked.available_unit(edit tx, address))
    TriedHold { asked, address, plan: plan_for(unit, asked.items) }
  })
}

fn add_hold(_: Anyone<Searches>, edit tx: Tx, tried: TriedHold) -> http.Response {
  TriedHold { asked, address, .. } = tried
  unit = asked.available_unit(edit tx, address)
  plan = up_to_date(tried.plan, unit)
  holds.expire_lapsed(edit tx, access.rival_holds(unit.id, address))

  on_unit = access.holds_on(unit.id)
  token = auth.new_token()
  id = error.found(tx.execute_one<Int>("""
    insert into {on_unit} (facility_id, unit_id, token_hash, address, status,
      monthly_cents, name, contact, until, items, layout)
    values ({unit.facility.id}, {unit.id}, {token.hash}, {address}, 'held',
      {unit.monthly_cents}, {asked.name}, {asked.contact}, {asked.until},
      {json.AsText(plan.items)}, {json.AsText(plan.layout)})
    on conflict do nothing returning id
    """))

  added = holds.show(edit tx, on_unit.read_only().where("id = {id}"))
  http.json(201, json.encode(added)).with_token("token", token)
}

// Only its token opens a hold, and that isn't kept. So a repeat gets `already_done`.
fn hide_from_repeat(_: Anyone<Searches>, edit _tx: Tx) -> Hold? { none }

// ## Seeing and cancelling it

fn show_own(holder: Holder, edit tx: Tx) -> Hold { error.found(find_own(holder, edit tx)) }

fn find_own(holder: Holder, edit tx: Tx) -> Hold? {
  holds.find(edit tx, access.own_hold(holder).read_only())
}

fn cancel_own(holder: Holder, edit tx: Tx) -> Hold {
  holds.end(edit tx, access.own_hold(holder), :cancelled)
}

// ## Replacing its list

data NewList is Json { items: Belongings }

fn try_list(holder: Holder, request: http.Request, new: NewList) -> Plan {
  own = access.own_hold(holder).read_only()
  search_limits.in_turn(request, () => {
    plan_for(db.snapshot(tx => holds.held_unit(edit tx, own)), new.items)
  })
}

fn replace_list(holder: Holder, edit tx: Tx, tried: Plan) -> Hold {
  own = access.own_hold(holder)
  plan = up_to_date(tried, holds.held_unit(edit tx, own.read_only()))
  tx.must_change(
    "update {own} set items = {json.AsText(plan.items)}, layout = {json.AsText(plan.layout)}"
  )

  holds.show(edit tx, own.read_only())
}

// ## Changing its date

data NewDate is Json { until: Moment }

fn change_date(holder: Holder, edit tx: Tx, new: NewDate) -> Hold {
  check_until(edit tx, new.until)
  own = access.own_hold(holder)
  if not holds.is_live(edit tx, own.read_only()) { check_can_come_back(edit tx, own) }
  tx.must_change("update {own} set status = 'held', until = {new.until}")
  holds.show(edit tx, own.read_only())
}

data Expired is Row { unit_id: Int, address: Text, contents: Contents }

// Fails with the first refusal that applies to a hold that isn't live. Nothing has protected its
// unit since it expired, so that may have been held, let or remeasured.
fn check_can_come_back(edit tx: Tx, own: sql.Writable<Holds, sql.Everyone>) {
  Expired { unit_id, address, contents } = tx.one<Expired>("""
    select unit_id, address, items, layout from {own}
    where status in ('held', 'expired') and until > now() - interval '1 hour' * {grace_hours}
    """)
    else fail holds.ended()

  holds.expire_lapsed(edit tx, access.rival_holds(unit_id, address))
  hold_limits.check_room_for_live_hold(edit tx, address)

  // As in a search, a unit that's held can't be told from one that's let.
  unit = vacancies.by_id(edit tx, unit_id)
    else fail error.conflict("the unit is no longer free", code: "unit_taken")

  measurements = unit.candidate().measurements
  if not trials.still_takes(measurements, contents.items.value, contents.layout.value) {
    fail error.conflict("the unit no longer takes your list and layout", code: "unit_changed")
  }
}
