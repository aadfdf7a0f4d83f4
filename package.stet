stet 55 sha384:26ddffcae810c9e652173bd82c143449b901fbec22662ef3d37be99e9c436ea6b13803723d2f2c6d0cbd96cded67af8a

// All that this program may access. If its code needs more, stet check says what to add.
limits src/main.stet
  may listen on ($HOST or 127.0.0.1):($PORT or 8080)
  may connect to $DATABASE_URL

  // One file says which rows a statement can reach. Plain SQL could reach any.
  only src/access may use server/tables
  nobody may use db.unchecked

  // A token may be anyone's.
  only src/sign_in may use src/access.manager_with_token, src/access.hold_with_token

  // Only the customers' routes read rows that may be any manager's.
  only src/directory_routes, src/vacancies may use src/facilities.in_city
  only src/facilities, src/vacancies may use src/access.public_facilities
  only src/vacancies may use src/access.vacant_units, src/access.public_way_steps
  only src/vacancies may use src/access.public_openings, src/access.units_held_by
  only src/customer_hold_routes may use src/access.holds_on, src/access.rival_holds
  only src/customer_hold_routes may use src/access.own_hold
  only src/hold_limits may use src/access.live_holds_from, src/access.recent_holds_from
