# Notes

## Open questions about the spec
None.

## Rules that must always hold
1. If I'm offered a unit, each of my things goes through every door and elevator on the way to it.
2. My layout has each of my things exactly once, at its real size, and upright if I said so.
3. Nothing in my layout overlaps, crosses a wall or the ceiling, or hangs in the air.
4. Nothing is stacked on anything that I marked as fragile.
5. I'm only offered vacant units that nobody holds, cheapest first, and for each cheaper one I can see which of my things defeated it.
6. No other manager can change my facilities, my doors and elevators, or my units.
7. If I'm offered a unit, each of my things can go through its door and stand inside without being turned in between.
8. My layout never shows an upright thing turned in a way that the empty unit has no room to turn it.
9. I'm only told `no_turn` when that's the first thing that stops my item.
10. While I hold a unit, nobody else is offered it, holds it or rents it, even if we ask at the same moment.
11. While I hold a unit, my things can get in and my layout keeps every rule, whatever anyone changes.
12. Only I and the unit's manager can see or end my hold.
13. Changing my date never changes my price, my list or my layout.
14. A hold that was cancelled or moved in never becomes live again.
15. No one address can store more than its limits allow, or keep a manager from making a valid change.
16. However I split like things among lines, I lose no unit by it.
17. A retry with the same key is never done twice, and isn't refused over a hold that was never made.

## Other rules
- Every item has to be marked either as fragile or as bearing weight. There are no weights: what bears weight bears any.
- An allowed orientation is any turn by right angles, and for an upright item only a turn on the floor. Nothing is tilted.
- To pass an elevator, an item has to go through its door and stand in its cab in one and the same orientation. It may be turned another way for each opening on the way, and for the unit.
- An exact fit passes, and so does a diagonal that's exactly as long as the unit is wide or deep. Nothing is rounded and no clearance is added, so managers should record the usable inches.
- A stacked piece has its whole base on one other piece. Several may share one top, but none bridges two.
- A layout leaves no aisle. Each piece is listed after the one that it stands on, but only a hold's layout is in an order for carrying them in.
- Units of the same price are in order of id.
- A miss names every item that can't get in, in the order of the customer's list.
- An item is named with only the first thing that stops it. If any item can't get into a unit, the rest aren't packed there, so `no_room` never comes with another reason.
- If only some like pieces find room, those on the last lines are the ones left over. Lines whose sides are the same but in another order aren't alike.
- A city matches whatever its case, and spaces around it are ignored. An unknown city or facility has no units.
- A unit's door can't be wider or higher than the unit, and its label is unique in its facility (409). Labels are compared exactly, so `A1` and `a1` are two units.
- A name can't be all white space, or have a character below U+0020, such as a tab or a newline. Any other is kept, even an invisible one or Unicode's line separator.
- A way can only have openings of the unit's own facility (400).
- An opening can't be deleted while it's on a way, nor a facility while it has openings or units (409).
- Another manager's records get 404, even for the admin. But the admin can make a token for any manager, and so act as them.
- Only its manager can see a unit that's let.
- A search reserves nothing, and shows the units as they were when it read them, so a long one may offer a unit that has been held since.
- A manager marks a unit as let by setting `vacant` to false, or by moving its hold in. Moving in leaves the unit's own price alone.
- A live hold's `unit` is the unit as it is now, so its price may differ from the hold's `monthly_cents`.
- A unit with no live hold has no `hold_id`, and `hold_ids` are in order of id.
- The database's clock says when a hold expires, and whether `until` is in range. `until` may have an offset, and is shown in UTC.
- A request that's invalid gets its 400 before any refusal about a hold, and `hold_ended` comes before `does_not_fit`.
- A hold's customer can move its `until` any number of times, to at most 14 days from then, and that isn't a search. It brings back a hold that expired under 24 hours ago, unless the address that made it has five live holds.
- An expired hold only comes back if its unit is vacant, nobody holds it, and it still takes the list and the kept layout. Only how things stand now counts, and not what happened in between, nor the unit's price.
- An ended hold keeps its name and contact until its unit is deleted.
- A retry of a hold that was made gets 409 `unsure` if it comes from another address, since it may be a stranger's.
- A lost token isn't replaced, even if the 201 itself was lost. The customer has to ask the manager to cancel the hold.
- A refused or repeated hold or list still counts as a search, and a refused or repeated date as one of the 60 of the address that sent it. A hold counts toward the five of the address that made it, wherever its token is used.
- A hold counts once toward its address's 100 in 24 hours, however it ends or comes back, and stops counting if its unit is deleted. The 100 never stop a hold from coming back.
- An address is an IPv4 address or an IPv6 /48, for holds as for searches.
- A hold's token gets 401 on a manager's routes, and so does a manager's on the customer's.
- `GET /healthz` says that the server is up, and doesn't ask the database.
