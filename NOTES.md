# Notes

## Open questions about the spec
- **Is an item that isn't fragile one that can bear weight?** The spec has customers mark "what can bear weight", and protects what's "marked as fragile". Here every item has to be marked as one or the other, so nothing is guessed. There are no weights: what bears weight bears any.
- **What's an allowed orientation?** Here it's any turn by right angles, and for an upright item only a turn on the floor. Nothing is tilted, so a unit may be refused that a skilled mover could use.
- **Is there room to turn?** Corridors aren't recorded. An item is assumed to be free to turn between two openings, and once it's inside the unit.
- **What does it take to pass an elevator?** Here an item has to go through its door and stand in its cab in one and the same orientation, since there may be no room to turn inside.

## Rules that must always hold
1. If I'm offered a unit, each of my things goes through every door and elevator on the way to it.
2. My layout has each of my things exactly once, at its real size, and upright if I said so.
3. Nothing in my layout overlaps, crosses a wall or the ceiling, or hangs in the air.
4. Nothing is stacked on anything that I marked as fragile.
5. I'm only offered vacant units, cheapest first, and for each cheaper one I can see which of my things defeated it.
6. No other manager can change my facilities, my doors and elevators, or my units.
