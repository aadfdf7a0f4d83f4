# Notes

## Rules that must always hold
1. If I'm offered a unit, each of my things goes through every door and elevator on the way to it, and can go through its own door and stand inside without being turned in between.
2. My layout has each of my things exactly once, at its real size, and upright if I said so. It never shows an upright thing turned in a way that the empty unit has no room to turn it.
3. Nothing in my layout overlaps, crosses a wall or the ceiling, or hangs in the air.
4. Nothing is stacked on anything that I marked as fragile.
5. I'm only offered vacant units, cheapest first. For each cheaper one I can see which of my things defeated it, and I'm only told `no_turn` when that's the first thing that stops my item.
6. However I split like things among lines, I lose no unit by it.
7. No other manager can change my facilities, my doors and elevators, or my units.
8. While I hold a unit, nobody else is offered it, holds it or rents it, even if we ask at the same moment.
9. While I hold a unit, my things can get in and my layout keeps every rule, whatever anyone changes.
10. Only I and the unit's manager can see or end my hold.
11. Changing my date never changes my price, my list or my layout.
12. A hold that was cancelled or moved in never becomes live again.
13. No one address can store more than its limits allow, or keep a manager from making a valid change.
14. A retry with the same key is never done twice, and isn't refused over a hold that was never made.

## Other rules

### Items and layouts
- Every item has to be marked either as fragile or as bearing weight.
- An allowed orientation is any turn by right angles, and for an upright item only a turn on the floor. An item may be turned another way for each opening on the way, and for the unit.
- An exact fit passes. Nothing is rounded and no clearance is added, so managers should record the usable inches.
- A stacked piece has its whole base on one other piece. Several may share one top, but none bridges two.
- A layout leaves no aisle. A search's layout lists each piece after the one that it stands on, but isn't in an order for carrying them in.

### Searches
- A city matches whatever its case, and spaces around it are ignored. An unknown city or facility has no units.
- A miss names its items in the order of the customer's list.
- If only some like pieces find room, those on the last lines are the ones left over. Lines whose sides are the same but in another order aren't alike.
- A search reserves nothing, and shows the units as they were when it read them, so a long one may offer a unit that has been held since.

### Managers' records
- A unit's door can't be wider or higher than the unit, and its way can only have openings of its own facility (400).
- A unit's label is unique in its facility (409). Labels are compared exactly, so `A1` and `a1` are two units.
- An opening can't be deleted while it's on a way, nor a facility while it has openings or units (409).
- Another manager's records get 404, even for the admin. But the admin can make a token for any manager, and so act as them.
- A unit with no live hold has no `hold_id`, and `hold_ids` are in order of id.

### Holds
- A live hold's `unit` is the unit as it is now, with its current price. Moving in leaves that price alone.
- The database's clock says when a hold expires, and whether `until` is in range. `until` may have an offset, and is shown in UTC.
- A new hold or list that's invalid gets its 400 before any refusal about a hold, and `hold_ended` comes before `does_not_fit`.
- A retry of a hold that was made gets 409 `unsure` if it comes from another address, since it may be a stranger's.
- A lost token isn't replaced, even if the 201 itself was lost. The customer has to ask the manager to cancel the hold.
- A hold's token gets 401 on a manager's routes, and so does a manager's on the customer's.

### What counts toward an address's limits
- An address is an IPv4 address or an IPv6 /48.
- A hold, a list or a date that's refused or repeated still counts toward the 60 a minute of the address that sent it.
- A hold counts toward the five and the 100 of the address that made it, wherever its token is used. It counts once toward the 100, however it ends or comes back, and stops counting if its unit is deleted.

### Everywhere
- A name can't be all white space, or have a character below U+0020, such as a tab or a newline. Any other is kept, even an invisible one or Unicode's line separator.
- `GET /healthz` says that the server is up, and doesn't ask the database.
