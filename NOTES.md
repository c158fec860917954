# Notes

## Rules that must always hold
1. No more rooms are warmed for bookings at once than their heater allows, even as turns change, if replies are lost or if the server restarts, and whatever is learned, saved or lost.
2. No room, the organ's included, is ever told to aim below its protective minimum, or above its comfort temperature, whatever a booking asks for.
3. A canceled booking stops affecting answers as soon as the calendar is reloaded, except that its place on the heater may stay taken for up to 90 seconds.
4. A booked room is warm when its meeting starts, or else its thermostat was told that it would be late.
5. A warm room isn't left to go cold during a meeting, or in a short gap between two.
6. A room with no booking ahead is only kept at its minimum.
7. Apart from its minimum, a waiting room is never told more than it read when its wait began, or more than the tolerance above its present reading.
8. One low reading in mid-wait never lowers the targets after it.
9. A room's rate in use is always between a quarter of its stated rate and four times it, whatever the sensors or the file of rates say.
10. Apart from rounding, one wild reading never gives a room a learned rate slower than its slowest real hour, or faster than its fastest.
11. A blank temperature, no such column, and the room's comfort temperature all get the same answers.
12. A meeting is never held cooler because it overlaps or is bridged to a cooler one.
13. No room is heated days early because of a cool booking, or of one bad reading in any room. Raising a cool meeting for all of its length, however long that is, doesn't count against this.
14. Given notice, a heater to itself and its stated rate, a room is warm for each meeting, whatever the one before asked for.

## Other rules
- **Raised meetings.** A meeting's temperature is at least that of the room's next one, less what the room gains in the gap, rounded up to a tenth. `ready_minutes` is left out of the gap, which never counts as less than zero. This works back from the last meeting, even one beyond `lookahead_hours`, and goes by the stated rate even if another is learned.
- **The line.** Rooms below their minimum go first, and then the one whose meeting starts first, even if that interrupts another. On a tie, the room that's being warmed keeps its place. A room that's still cold when its meeting ends gives up its turn. Later meetings are planned as if their rooms will have cooled to the minimum.
- **The back of the line.** A room goes there once it has been warmed for half as long again as its rate says, plus 15 minutes.
  - That time goes by its meeting's temperature, the cold reading with which it began to wait or warm, and its rate in use then. If the temperature falls, it's left the time that it would have had for the lower one.
  - It's only renewed, which also brings the room from the back, by two warm readings in a row, by having nothing due, by its answer expiring, or by its meeting's temperature being higher than at its last request. After one warm reading, it's still told its meeting's temperature. Each request counts as a reading, even a retry.
  - Rooms at the back take turns of 30 minutes' warming, and the one that has gone longest without being warmed goes next. One whose turn is up, or that has just gone to the back, keeps its place until another wants it.
  - They give way to all the others, the newest turn first, and an interrupted turn is finished before a new one begins.
- **Early starts.** If waiting for its turn would make a room late, it starts early, and so may the rooms on its heater whose meetings start at the same time. Each is due once another hour's wait would have it finish later than its turn was meant to, and so are the tied rooms that are ahead of it. Until then, its `late` is 0.
- **Carrying on.** A room that has begun warming stays due until its meeting, even if it gets ahead of its rate, its rate rises, or it was warmed early to make way for another.
  - That takes a confirmed warm-up. Until then, the warm-up ends at any request at which the room isn't due within the hour.
  - A reading is *confirmed* if it's within half an hour's warming of its room's last one, at the rate in use. A warm-up is confirmed once its room would be due within the hour by the latest confirmed readings on its heater, leaving out rooms that have none. Its slowest rate (see below) counts for that too, and its own new reading is then judged by that rate.
  - Any change to the calendar's times, or to the temperatures that meetings get, has it decided afresh. The room then carries on if it's due by the slowest rate that it has had since it began.
  - That rate counts wherever its meeting moves, short of the start of the room's following one. Canceling and rebooking in one reload is the same as a move.
- **Keeping warmth.** A booked room is only left to cool while at least a fifth of its heater's time is free before its turn. A warm one is held from two minutes before its meeting, even if `ready_minutes` is less.
- **Waits.** A waiting room is told its *level*, or its reading plus the `tolerance` if that's lower, but between its minimum and its meeting's temperature.
  - The level starts as the reading that began the wait. After five minutes, each request lowers it to the highest reading that's under five minutes old, plus the `tolerance`, if that's lower.
  - A wait ends when the room is told anything but `waiting`, or its answer expires. But it outlasts one low reading that gets the room told `protecting` or `idle`.
- **`late`.** It's about a room's current or next meeting only.
  - A cold room is always told that it's late in an answer that will still be in force when its meeting starts, however little it has to go. If its meeting will end first, it's counted as if the room went on being warmed from then.
  - It allows for the warming that other rooms will still lack for their later meetings, and supposes that those win a tie with the asking room. It supposes that rooms below their minimum share the heater in turns.
  - It doesn't allow for cooling, or foresee the turns at the back of the line.
- **Silent rooms.** A thermostat whose answer has expired is left out of the plan until it asks again. A refused request or a `rate` doesn't count as asking.
- **Restarts.** A restart forgets which rooms had begun warming, and any measurement that's under way. The plan then knows only the rooms that have asked since, so a heater can lose several minutes, and on a tight day a room can be late for it.
- **Reloads.** After SIGHUP, requests wait for the reload. If the file can't be read in five seconds, they're answered from the last good calendar.
- **Rows.** Each row is its own booking, so a canceled row doesn't cancel another row for the same time, and deleting a row cancels it. A blank status means booked, and `cancelled` is accepted, in any case. A canceled row's room, times and temperature may be anything, and a row of blank cells is skipped.
- **Times.** Around a change of the clocks, a booking covers all that its times could mean. A date with no time means the start of that day. Time zones' rules are built in, so a change in the law needs a new build.
- **Values.** A reading or a booking's temperature is rounded to a tenth of a degree, and refused outside -100 to 200. Room names and tags are 1 to 64 letters, digits, dots, hyphens or underscores, and their case matters. A request with a bad temperature is refused for that, even if its room is unknown, and one with a bad tag gets no reply.
- **Measurements.** One begins at a request that's answered `warming`. It ends at the first request, at least 60 minutes on by the steady clock, that comes at most ten minutes after the reading last changed, and the next one begins there. It's dropped if an answer expires on the way, or if any isn't `warming`, the last included. A reload neither drops it nor changes the kept ones. Its value is rounded down to a hundredth, and equal values count separately. A new rate applies from the next request on.
- **The file of rates.** Its measurements go by the same rules as new ones, so those out of bounds are ignored, and only the latest ten are kept. An empty file isn't a file of rates, and nor is one with an unknown field, or a number that `degrees_per_hour` couldn't be. Since it's written at each start, a room that has lost its measurements doesn't get them back with its old stated rate.
- **Exit codes.** A bad option or file at the start gives exit code 2. If the save at a stop fails, it's tried once more, and the exit code is 0 either way.
