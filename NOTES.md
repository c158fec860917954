# Notes

## Open questions
- **Does keeping a warm room warm count against its heater?** We assume not, since staggering is no use unless the first room stays warm while the second has its turn. A room is being *warmed* when its target is more than the building's `tolerance` above its reading. A heater that can't even hold all its booked rooms at temperature would need another design.
- **Which rule gives way when more rooms are below their minimum than the heater allows?** The heater's limit. Each of those rooms is still told its minimum, and no room on that heater is warmed for a booking until there's a place to spare.
- **May another room take a canceled booking's place on the heater at once?** We assume not. The canceled room's next answer is its minimum, but its thermostat may act on the last one for up to 90 seconds, so the place stays taken until then.

## Rules that must always hold
1. No more rooms are warmed for bookings at once than their heater allows, even if replies are lost or the server restarts.
2. No room, the organ's included, is ever told to aim below its protective minimum, or above its comfort temperature.
3. A canceled booking stops affecting answers as soon as the calendar is reloaded.
4. A booked room is warm when its meeting starts, or else its thermostat was told that it would be late.
5. A warm room isn't left to go cold during a meeting, or in a short gap between two.
6. A room with no booking ahead is only kept at its minimum.
