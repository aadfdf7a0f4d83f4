# Reviews

## 2027-01-08, at ff1ddbb

Two bugs were found. No reply broke any of the 14 rules in NOTES.md.

### Bugs, worst first

**1. A stranger can fill the database's disk by changing a hold's date.**
- Input: with no account, hold any vacant unit for 200 items of 2 × 2 × 2, each with `quantity` 5 and a name of 100 "📦". Then send `PUT /hold/until` again and again from that one address, each time with a valid `until` and a new `Idempotency-Key`.
- Right answer: one customer can only make the service store a bounded amount, since a full disk stops every manager's and customer's writes. Every other write that's open to the public is limited by address. The ticket lets a date change any number of times and says that it isn't a search, but doesn't ask that each change take up room.
- What it did: 1,000 requests, one after another, all got 200 in 16 s, and the database grew by 606 MB. That's about 130 GB an hour from one caller, for requests of a few hundred bytes. The data was still there after the manager cancelled the hold and deleted the unit, and was due to be kept for a day.

**2. A valid search sometimes gets 500.** README.md admits this one, and it's still there. It takes a very large city.
- Input: the city "few" from test/widest.py, which has 5,000 units and 100,000 openings. Search it for 30 to 200 of that script's crates, so that some searches end near 1 s of CPU time.
- Right answer: 200, as the other searches got. It is within every limit.
- What it did: 4 of 257 searches got 500, one of them while the server had no other request. The log says "POST /search went over its CPU limit of 1000 ms".

### For the owner to decide
README.md or NOTES.md names each of these gaps. Each was tried, and could hurt someone. Sizes are width × depth × height, and every unit's door is 48 × 84.

1. **A customer can be offered a unit that can't take their things,** because a piece that isn't upright is assumed free to turn. Three fragile 95 × 38 × 34 sofas are offered a 60 × 120 × 96 unit, and can hold it, with all three on end. Each has to come in lying down, and needs 101 inches to be stood up. Only one fits lying down, so the customer finds out on moving day. Should tipping a piece need room, as turning an upright one does?
2. **One address can keep the old price on any number of units, unseen.** One address held 20 units in turn, each for under a second. The manager raised them from 6500 to 9900 cents, saw an empty list of holds, and got `hold_ended` for cancelling one. Each of the 20 then came back at 6500, again for under a second. Doing that daily keeps them all, and the limit of five never applies. This widens NOTES.md's second open question. Should a hold have a last day, or a manager be able to end an expired one?
3. **A wider unit can be refused where a narrower one fits.** This list, in this order, fits 60 × 120 × 96: a desk (48 × 24 × 30), a fragile fridge (32 × 30 × 68), two dressers (60 × 20 × 34), two washers (27 × 28 × 40) and three tables (60 × 36 × 30), all upright but the tables. The same reply says that a cheaper 72 × 120 × 96 unit has `no_room` for the fridge, though the layout beside it would do there, and a hold on it is refused. Among 1,500 drawn households, each tried on six sizes, there were 5 such pairs of units. Is that acceptable in a simple packing?
4. **There are no weights.** A 20 × 20 × 30 safe is put on top of a 24-inch box that bears weight, in a unit that's otherwise empty. Should a customer be able to say that something stays on the floor?
5. **`no_turn` can cost a customer the cheapest unit.** A 90 × 18 × 4 ladder is refused a 60 × 60 × 96 unit, though it could be tilted in through the door.

### What else was tried, with no fault found
All of it ran against `stet build`'s program on Postgres.
- README.md's example, as it's written.
- 1,800 drawn searches, whose 4,147 layouts and 11,575 misses were judged by a separate checker. Then 1,427 holds on those fits, each live or expired, whose unit was then remeasured and whose date was changed.
- `until` in many forms and at both ends of its range, odd ids, names and patches, repeated and unknown members, and the largest hold with retries.
- The same `Idempotency-Key` from strangers and from two holds, and the limits by address with IPv6, mapped and forwarded addresses.
- Two copies of the server: crowds on one unit, on many units and from one address, paging across copies, and killing one in the middle of 400 holds. Every hold that had got 201 read back the same.
- A manager cancelling a hold or changing its unit while its customer changed its date from up to 16 connections.
- 360,000 units and 120,000 holds. Each route that was timed took under 0.1 s, except that one `PUT /openings/:id` took 19 s just after the rows were loaded by SQL, and 9 ms after `analyze`. Loading 2,000 holds through the routes didn't bring that back.
