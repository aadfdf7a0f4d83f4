# Reviews

## 2027-01-08, at 85f6663

This second review looked where the one below didn't, at the same code. It found three more bugs, none of which loses data or breaks one of the 14 rules in NOTES.md. The two bugs below haven't been fixed, and weren't tried again. Sizes are width × depth × height, and a unit's door is 48 × 84 unless another is given.

### Bugs, worst first

**1. Like boxes on two lines of a list lose a unit that holds them in a plain grid.**
- Input: one 60 × 120 × 96 unit at 6500 cents, and one 120 × 120 × 96 at 12000. Search for 12 of "kitchen box" and 12 of "bedroom box". All are 24 × 24 × 40, bear weight, and aren't upright.
- Right answer: the 6500 unit fits. README.md says that "like pieces have to fit wherever a plain grid of them would". They go in end first, two across, three deep and four high, with no turning. That's the layout that the program gives for the same 24 boxes on one line.
- What it did: it offered only the 12000 unit, and said that the cheaper one has `no_room` for 4 bedroom boxes. Even 11 and 10 boxes are refused. `POST /holds` got `does_not_fit`, and so did `PUT /hold/items` on a hold that already had the 24 on one line. Of 2,697 drawn full grids of sturdy pieces that aren't upright, every one fitted on one line, and 555 didn't on two. Upright and fragile pieces fitted both ways.

**2. One customer can keep a manager from correcting a door that has thousands of large holds behind it.** It takes a facility at the limits.
- Input: 5,000 units behind one door, each with a live hold for 200 items of 2 × 2 × 2, with `quantity` 5 and a name of "a" and 99 of U+2028. One hold was made by `POST /holds`, and the rest were copied by SQL, as in test/holds.py. That one's customer sends `PUT /hold/until` once a second, while the manager widens the door by `PUT /openings/:id`.
- Right answer: 200, since a wider door breaks no hold and everything is within the limits. With no other caller it's 200 in 2.6 s.
- What it did: 3 tries of 3 got 503, each after 10 to 13 s, while every date change got 200. Another manager's write waited up to 1.2 s meanwhile. With test/holds.py's largest list, which README.md says takes about 2 s, 2 tries of 8 got 503, and the others took 5 to 10 s. With 3,000 of those holds, or 5,000 with short names, every try got 200.

**3. A retry can be told that its hold was already asked for, when none was made.** It's rare, and may be the server library's doing.
- Input: send `POST /holds` with an `Idempotency-Key`, through a proxy that drops connections to Postgres, and repeat it from the same address after each 503. Dropping the connection at 1 in 100 packets (1 in 20 of the replies to a commit) showed it for 26 of 1,597 holds. So did just two drops, at the request's 7th reply from Postgres and then 14 replies later. No single drop did, nor an outage of up to 15 s.
- Right answer: 201 once the database is back. The unit is free, and README.md says that the same key is the safe way to retry.
- What it did: 409 `unsure`, "this request was already made with this key, though perhaps by someone else. Check what was done before you send it with a new key". No hold existed, and with no token the customer has none to check. It said the same over two minutes later, with the database healthy. The request got 201 without the key.

### For the owner to decide
README.md or NOTES.md names each of these gaps. Each was tried, and could hurt someone.

1. **Taking something off a list can lose the unit.** Two tables (60 × 36 × 30), an upright washer (27 × 28 × 40) and an upright, fragile fridge (32 × 30 × 68) can hold a 60 × 60 × 96 unit. Without the fridge, `PUT /hold/items` gets `does_not_fit`, and a search says `no_room` for the washer. Nothing stood on the fridge, so the hold's own layout would still do. Of 3,895 drawn households, 41 lost their smallest unit when some one line was removed. Should a shorter list be able to keep its layout?
2. **A stranger can store about 10 GB a day, for good, in ended holds.** One address held and cancelled one unit 120 times in two minutes, within its limit, each time for 200 items with long random names. The table grew by 13.7 MB. The manager's list shows none of them, and only deleting the unit removes them. Mending bug 1 of the review below wouldn't stop this. Must an ended hold keep its list and layout as long as its name and contact?
3. **One manager can turn off a city's search for all the others.** After a second manager had 5,000 vacant units in "tulsa", each a 12-inch cube at $1,000,000, a search of Tulsa got 422, "choose a city or a facility". A large city could get there honestly. Customers then have to search each facility in turn. Is that acceptable?
4. **The five holds for each address stop honest customers, but not a rival.** The sixth customer in one IPv6 /48, which a carrier or a campus may share, got `too_many_holds`. But 40 IPv4 addresses held all 200 units of a facility for 14 days in about a second, each for one 1-inch cube and with "x" as the contact. A search then found nothing, and the manager can only cancel them one at a time. Should a hold need a confirmed contact?

### What else was tried, with no fault found
All of it ran against `stet build`'s program on Postgres 15.
- README.md's other promises about packing, at real sizes: 10,360 full grids on one line, and 7,991 pairs of a fragile piece on a sturdy one. Also, after each of 4,032 `no_room` misses, removing the pieces that it named made the list fit.
- 400 units added, held, changed, and then cancelled or moved in, with retries, while connections to Postgres were being dropped. Nothing was done twice or by half. Six tries got 500 in place of 503, and succeeded when repeated. 28 holds lost their token with their 201, as NOTES.md allows.
- Retrying a hold or a new list after the client hung up, or the server was stopped or killed in the middle of it.
- Upgrading from the builds before holds and before date changes, running the latter beside this one, and going back to it. The build before holds refuses to start, as README.md says.
- Restoring a `pg_dump`, after which holds, tokens and the rule against letting a held unit still worked, under another time zone and date style.
- One address flooding `GET /hold` or `PUT /hold/until`, from up to 400 connections and with up to 59 tokens, or abandoning long searches. During the floods, other callers' requests all succeeded within 0.4 s. They did so too beside 16 of the slowest searches, 9 of which were stopped at 2 minutes.
- Sixteen managers adding units at once, 5,000 units and 4,000 holds added through the routes, and a new facility with 3,000 holds in a database whose statistics didn't know of it. The slowest search there took 1.1 s.
- Cities in other scripts and cases, names that JSON has to escape, tokens on public routes, wrong tokens from a shared address, and one key used for two units.

## 2027-01-08, at ff1ddbb

Two bugs were found. No reply broke any of the 14 rules in NOTES.md.

### Bugs, worst first

**1. A stranger can fill the database's disk by changing a hold's date.**
- Input: with no account, hold any vacant unit for 200 items of 2 × 2 × 2, each with `quantity` 5 and a name of 100 "📦". Then send `PUT /hold/until` again and again from that one address, each time with a valid `until` and a new `Idempotency-Key`.
- Right answer: one customer can only make the service store a bounded amount, since a full disk stops every manager's and customer's writes. Every other write that's open to the public is limited by address. The ticket lets a date change any number of times and says that it isn't a search, but doesn't ask that each change take up room.
- What it did: 1,000 requests, one after another, all got 200 in 16 s, and the database grew by 606 MB. That's about 130 GB an hour from one caller, for requests of a few hundred bytes. The data was still there after the manager cancelled the hold and deleted the unit, and was due to be kept for a day.

**2. A valid search sometimes gets 500.** README.md admits this one, and it's still there. It takes a very large city.
- Input: the city "few" from test/widest.py, which has 5,000 units and 100,000 openings. Search it for 30 to 200 of that script's crates, so that some searches end near 1 s of CPU time.
- Right answer: 200, as the other searches got. It is within every limit.
- What it did: 4 of 257 searches got 500, one of them while the server had no other request. The log says "POST /search went over its CPU limit of 1000 ms".

### For the owner to decide
README.md or NOTES.md names each of these gaps. Each was tried, and could hurt someone. Sizes are width × depth × height, and every unit's door is 48 × 84.

1. **A customer can be offered a unit that can't take their things,** because a piece that isn't upright is assumed free to turn. Three fragile 95 × 38 × 34 sofas are offered a 60 × 120 × 96 unit, and can hold it, with all three on end. Each has to come in lying down, and needs 101 inches to be stood up. Only one fits lying down, so the customer finds out on moving day. Should tipping a piece need room, as turning an upright one does?
2. **One address can keep the old price on any number of units, unseen.** One address held 20 units in turn, each for under a second. The manager raised them from 6500 to 9900 cents, saw an empty list of holds, and got `hold_ended` for cancelling one. Each of the 20 then came back at 6500, again for under a second. Doing that daily keeps them all, and the limit of five never applies. This widens NOTES.md's second open question. Should a hold have a last day, or a manager be able to end an expired one?
3. **A wider unit can be refused where a narrower one fits.** This list, in this order, fits 60 × 120 × 96: a desk (48 × 24 × 30), a fragile fridge (32 × 30 × 68), two dressers (60 × 20 × 34), two washers (27 × 28 × 40) and three tables (60 × 36 × 30), all upright but the tables. The same reply says that a cheaper 72 × 120 × 96 unit has `no_room` for the fridge, though the layout beside it would do there, and a hold on it is refused. Among 1,500 drawn households, each tried on six sizes, there were 5 such pairs of units. Is that acceptable in a simple packing?
4. **There are no weights.** A 20 × 20 × 30 safe is put on top of a 24-inch box that bears weight, in a unit that's otherwise empty. Should a customer be able to say that something stays on the floor?
5. **`no_turn` can cost a customer the cheapest unit.** A 90 × 18 × 4 ladder is refused a 60 × 60 × 96 unit, though it could be tilted in through the door.

### What else was tried, with no fault found
All of it ran against `stet build`'s program on Postgres.
- README.md's example, as it's written.
- 1,800 drawn searches, whose 4,147 layouts and 11,575 misses were judged by a separate checker. Then 1,427 holds on those fits, each live or expired, whose unit was then remeasured and whose date was changed.
- `until` in many forms and at both ends of its range, odd ids, names and patches, repeated and unknown members, and the largest hold with retries.
- The same `Idempotency-Key` from strangers and from two holds, and the limits by address with IPv6, mapped and forwarded addresses.
- Two copies of the server: crowds on one unit, on many units and from one address, paging across copies, and killing one in the middle of 400 holds. Every hold that had got 201 read back the same.
- A manager cancelling a hold or changing its unit while its customer changed its date from up to 16 connections.
- 360,000 units and 120,000 holds. Each route that was timed took under 0.1 s, except that one `PUT /openings/:id` took 19 s just after the rows were loaded by SQL, and 9 ms after `analyze`. Loading 2,000 holds through the routes didn't bring that back.
