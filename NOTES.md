# Notes

## Open questions
- **Is canceling a meeting and booking another, in one reload, the same as moving it?** We assume so, since bookings have no ids and a canceled row counts as a deleted one. So a room whose rate rose in mid-warm-up carries on for the new booking, if it's due by its slower rate. It doesn't for a meeting that already followed the canceled one.
- **Should a cool meeting that lasts for days be raised for all of its length?** We assume so, since the ticket gives a meeting one temperature. So three days at `10`, with a meeting at 20 starting 75 minutes after, are all held at 17 in a room that gains 3 an hour. We don't count that against rule 13.

## Rules that must always hold
1. No more rooms are warmed for bookings at once than their heater allows, even as turns change, if replies are lost or if the server restarts, and whatever is learned, saved or lost.
2. No room, the organ's included, is ever told to aim below its protective minimum, or above its comfort temperature, whatever a booking asks for.
3. A canceled booking stops affecting answers as soon as the calendar is reloaded, except that its place on the heater may stay taken for up to 90 seconds.
4. A booked room is warm when its meeting starts, or else its thermostat was told that it would be late.
5. A warm room isn't left to go cold during a meeting, or in a short gap between two.
6. A room with no booking ahead is only kept at its minimum.
7. Apart from its minimum, a waiting room is never told more than it read when its wait began, or more than the tolerance above its present reading.
8. One low reading in mid-wait never lowers the targets after it.
9. A room's rate in use is always between a quarter of its stated rate and four times it, whatever the sensors or the file of rates say.
10. Apart from rounding, one wild reading never gives a room a learned rate slower than its slowest real hour, or faster than its fastest.
11. A blank temperature, no such column, and the room's comfort temperature all get the same answers.
12. A meeting is never held cooler because it overlaps or is bridged to a cooler one.
13. No room is heated days early because of a cool booking, or of one bad reading in any room.
14. Given notice, a heater to itself and its stated rate, a room is warm for each meeting, whatever the one before asked for.

## Other rules
- A meeting's temperature is its booking's, or the room's comfort temperature if it has none, unless the room's next meeting raises it. That goes by the stated rate even if another is learned, and counts meetings beyond `lookahead_hours`. The room is warmed to that and held there, and "warm" and "cold" go by the temperature of its current or next meeting.
- Holding a warm room doesn't count against its heater. A room is being *warmed* when its target is more than the building's `tolerance` above its reading.
- The minimum outranks the heater's limit. However many rooms are below their minimum, each is told it.
- A room below its minimum counts against its heater for as long as it stays there, since its thermostat really is calling for heat. No room is warmed for a booking until there's a place to spare.
- When too many rooms are due, those below their minimum go first, and then the one whose meeting starts first, even if that interrupts another. On a tie, the room that's being warmed carries on.
- A room that has been warmed for half as long again as its rate says, plus 15 minutes, goes to the back of the line. That time goes by its meeting's temperature, the cold reading with which it began to wait or warm, and its rate in use then. It's only renewed, which also brings the room from the back, by two warm readings in a row, by having nothing due, by its answer expiring, or by its temperature rising. After one warm reading, it's still told its meeting's temperature. Each request counts as a reading, even a retry.
- A warm-up's temperature rises or falls if it differs from the one at the room's last request, whether a reload changed it or the room's next meeting has another.
- A room whose answer expires gets a fresh time on its heater, even if it was at the back of the line.
- A reading is *confirmed* if it's within half an hour's warming of its room's last one, at the rate in use. A warm-up is confirmed once its room would be due within the hour by the latest confirmed readings on its heater, leaving out rooms that have none. Until then, it ends at any request at which the room isn't due within the hour.
- If a low reading begins a warm-up that carries on, the time on the heater that it gave the room isn't corrected.
- Rooms at the back take turns of 30 minutes' warming, and the one that has gone longest without being warmed goes next. A room whose turn is up carries on until another wants its place, and so does one that has just gone to the back. `late` doesn't foresee these turns.
- Rooms at the back give way to all the others, the newest turn first. An interrupted turn is finished before a new one begins.
- If waiting for its turn would make a room late, it starts early, and so may the rooms on its heater whose meetings start at the same time. Each is due once another hour's wait would have it finish later than its turn was meant to, and so are the tied rooms that are ahead of it. Until then, its `late` is 0.
- A booked room is only left to cool while at least a fifth of its heater's time is free before its turn. After that it keeps the warmth that it has.
- A wait ends when the room is told anything but `waiting`, or its answer expires. But it carries on through one low reading that gets the room told `protecting` or `idle`. A reading that's exactly five minutes old no longer keeps the level up.
- Once its warm-up is confirmed, a room that's ahead of its rate, or warmed early to make way for another, is held warm until its meeting. Any change to the calendar's times, or to the temperatures that meetings get, has that decided afresh.
- A room that has begun warming for a meeting isn't left to cool because its rate rose. If the calendar changes, it carries on if it's due by the slowest rate that it has had since it began. That holds wherever its meeting moves, short of the start of the room's following one.
- A restart doesn't remember which rooms had begun warming.
- After a restart, the plan knows only the rooms that have asked since. So a heater can lose several minutes, and on a tight day a room can be late for it.
- A thermostat whose answer has expired is left out of the plan until it asks again. A refused request doesn't count as asking.
- Bridged or overlapping meetings count as one, with the highest of their temperatures. `late` is about a room's current or next meeting only. Later ones are planned by their own temperatures, as if the room will have cooled to its minimum.
- A cold room is always told that it's late in an answer that will still be in force when its meeting starts, however little it has to go. A warm one is held from two minutes before its meeting, even if `ready_minutes` is less.
- A room that's still cold when its meeting ends gives up its turn. Its own `late` is counted as if it went on being warmed from then.
- `late` allows for the warming that other rooms will still lack for their later meetings, and supposes that those win a tie with the asking room. It can't foresee ties exactly, so hours ahead on a crowded day it can be much too high, and rarely too low. It doesn't allow for cooling.
- `late` supposes that rooms below their minimum share the heater in turns, although they're all told their minimum at once.
- After SIGHUP, requests wait for the reload. If the file can't be read in five seconds, they're answered from the last good calendar.
- A gap is only bridged while both meetings are in the calendar, so keep today's past bookings in it.
- Each row is its own booking, so a canceled row doesn't cancel another row for the same time. Deleting a row cancels it too. A blank status means booked, and `cancelled` is accepted, in any case. A canceled row's room, times and temperature may be anything, and a row of blank cells is skipped.
- Around a change of the clocks, a booking covers all that its times could mean. A date with no time means the start of that day. Time zones' rules are built in, so a change in the law needs a new build.
- A reading or a booking's temperature is rounded to a tenth of a degree, and refused outside -100 to 200.
- Room names and tags are 1 to 64 letters, digits, dots, hyphens or underscores, and their case matters.
- A measurement's time goes by the steady clock. One that's under way carries on through a reload, but not through a restart.
- Measurements in the file of rates go by the same rules as new ones, so those out of bounds are ignored, and only the latest ten are kept. An empty file isn't a file of rates, and nor is one with an unknown field, or a number that `degrees_per_hour` couldn't be.
- The file of rates is written at each start, so a room that has lost its measurements doesn't get them back with its old stated rate.
- If the save at a stop fails, it's tried once more. The exit code is 0 either way.
- A bad option or file at the start gives exit code 2.
