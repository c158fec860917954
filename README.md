# Room Warmup Answers

A UDP server that tells each thermostat in a church what to aim for, and when to ask again. It works backward from the booking calendar by each room's warming rate, keeps a room warm through short gaps between meetings, staggers the rooms that share a heater, and says when a room is unlikely to be warm in time. A booking can ask for a cooler room than usual. The server can also learn how fast each room really warms.

## Running it

    stet build
    tmp/main --listen 127.0.0.1:7070 --building example/building.json --calendar example/bookings.csv --first-start

Then play a thermostat, from bash in another terminal:

    $ exec 3<>/dev/udp/127.0.0.1/7070; echo "ask hall 15 a1" >&3; head -n 1 <&3
    aim hall 20.0 again=60 state=warming late=92 minimum=8.0 tag=a1

Leave out `--first-start` in a real service. The server then warms no room for a booking in its first 90 seconds, since thermostats may still be acting on answers from before a restart. Requests aren't authenticated, so listen only on the thermostats' own network.

## The building
[The building file](example/building.json) is read at the start. It has the `time_zone`, each heater's `rooms_at_once`, and each room's `heater`, protective `minimum`, `comfort` temperature and `degrees_per_hour`. Give the organ's room the minimum that the organ needs, and use the rates of a cold day. Celsius and Fahrenheit both work, if the thermostats use the same. These are optional:

| Setting | Default | Meaning |
|-|-|-|
| `bridge_minutes` | 60 | The longest gap between meetings in which a room stays warm |
| `ready_minutes` | 15 | How long before its meeting a room should be warm |
| `lookahead_hours` | 72 | How far ahead bookings count, which should exceed the longest warm-up |
| `tolerance` | 0.5 | How many degrees short of a temperature counts as being there. It should exceed the sensors' noise |

A plan allows two minutes for each handover between rooms on a heater. Most take less, so `late` can be several minutes too high for a room that's far down the line. Rooms that take much longer to warm than their rates say go to the back of the line, and take turns of 30 minutes there ([NOTES.md](NOTES.md) has the rules).

Mind these limits:
- A room below its minimum counts against its heater for as long as it stays there. So one open window or stuck sensor can keep a small heater from every booking.
- A warm-up that one bad reading began, in any room, ends once that sensor reads right again, unless it's due within the hour anyway. But a run of two or more bad readings may be believed, and so is a wrong clock. Either can start a warm-up days early, which lasts until its meeting or a change to the calendar.
- A step of a whole degree can look like a bad reading in a slow room, so its warm-up may stop just after it begins, and start again when it's due.
- Hundreds of rooms on one overloaded heater are more than the server keeps up with, since it plans the whole heater for each request.

## The calendar
[The calendar](example/bookings.csv) is CSV with the columns `room`, `start`, `end`, `status` and optionally `temperature`. Any others are ignored, though no two may have the same name. Times are local, as in `2027-01-03 09:00`, and the status is `booked` or `canceled`.

    room,start,end,status,temperature
    hall,2027-01-09 12:00,2027-01-09 13:00,booked,16
    hall,2027-01-10 12:00,2027-01-10 13:00,booked,

A blank `temperature`, or no such column, means the room's comfort temperature. A value is read as a thermostat's reading is, so `16.25` is 16.3, and `cool` or `16C` is a mistake. The room is warmed to its meeting's temperature and held there. That also decides when it's due, whether it counts as warm, the staggering of its heater, every `late`, and its time before it goes to the back of the line. Its later meetings are planned by their own temperatures. A change takes effect at the reload. A warm-up whose temperature rises gets a fresh time on its heater, and one whose temperature falls is left the time that it would have had for the lower one.

A meeting's temperature is at least that of the room's next meeting, less what the room gains at its stated rate in the gap between them. `ready_minutes` is left out of the gap, which never counts as less than zero, and the temperature is rounded up to a tenth. This works back from the last meeting, with bridged ones counting as one. So in a room that gains 3 degrees an hour, a meeting at `12` that ends at 12:00 is held at 17 if one at 20 starts at 13:15.

The calendar is reloaded within five seconds of a change, or at once on SIGHUP. Replace it by renaming a new file over it, so that it's never read half written. If it has a mistake, the server logs the line and keeps the last good calendar.

Mind these limits:
- Meetings that overlap or are bridged count as one. They all get the highest of their temperatures, from the start of their warm-up to the end of the last.
- A temperature above the room's comfort counts as comfort, and one below its minimum counts as the minimum. Neither is logged.
- A room that's slower than its stated rate, or a heater that others need in the gap, can still make a warm meeting late after a cool one. The room is only told so when the cool one ends. To avoid that, give the first meeting a higher temperature, or raise `bridge_minutes`.
- A raised meeting is held at the higher temperature from start to end, however long it is.

## Learning the rates
With `--rates FILE`, the server learns each room's rate from its readings. Without it, nothing is measured or saved, and each room uses its stated `degrees_per_hour`.

**Measuring.** A measurement begins at a request that's answered `warming`. It ends at the first request, at least 60 minutes on, that comes at most ten minutes after the room's reading last changed. The next one begins there. It's dropped if an answer expires on the way, or if any isn't `warming`, the last included. Its value is the gain from its first reading to its last, per hour, rounded down to a hundredth. A value below a quarter of the stated rate, or above four times it, is ignored as an open window or a bad sensor.

**The rate in use.** Each room keeps its latest ten measurements, whatever becomes of the calendar. With fewer than three it uses its stated rate, and otherwise the second slowest, counting equal ones separately. From the next request on, that rate decides when the room is due, the staggering of its heater, every `late`, and its time before it goes to the back of the line. A new rate doesn't change the time that a warm-up under way was allowed, and a room that has begun warming for a meeting isn't left to cool because its rate rose.

**The file.** It's JSON, and is read at the start. It's saved then, within a minute of a change, and on SIGTERM or SIGINT. Each save renames a new file over it, so a crash leaves one that can be read, and the server must be able to write in its folder. A failed save is logged and tried again, while the answers go on. A missing file means that nothing has been learned. One that can't be read, or isn't a file of rates, gives exit code 2 and is left untouched.

**Starting afresh.** A room loses its measurements if its stated rate has changed, or it has left the building. So after a repair, change its `degrees_per_hour` and restart the server.

Mind these limits:
- A room that's never warmed for an hour without a break learns nothing.
- Noisy sensors make a room learn a rate on the slow side.
- Coarse readings, such as whole degrees, can still give a rate that's somewhat off, either way.
- A restart forgets which warm-ups had begun, so a room whose rate has just risen may then cool until it's due by that rate.
- Keep the file on a local disk. Another thread does the saving, but a mount that hangs just as the file is renamed can still hold up the answers.

## The protocol
A request is one datagram of at most 512 bytes, and gets one of these replies. Any other datagram is ignored.

    ask ROOM TEMPERATURE [TAG]

    aim ROOM TARGET again=SECONDS state=STATE late=MINUTES minimum=TEMPERATURE [tag=TAG]
    error unknown-room [tag=TAG]
    error bad-temperature [tag=TAG]

    rate ROOM [TAG]

    learned ROOM RATE stated=RATE measurements=COUNT [tag=TAG]
    error unknown-room [tag=TAG]

In `learned`, the first RATE is the one in use, and both have two decimals. A `rate` request changes nothing, doesn't count as asking, and works without `--rates` too.

`late` is 0 unless the room is unlikely to be warm in time. Then it's the minutes until it should be warm, counted from the meeting's start, or from now if that has passed.

| State | Meaning | Target |
|-|-|-|
| `idle` | Nothing is due yet | The minimum |
| `protecting` | It's below its minimum | The minimum |
| `waiting` | It's booked, and its heater is busy until its turn | Its level, or its reading plus the `tolerance` if that's lower, but between the minimum and its meeting's temperature |
| `warming` | It has its turn on the heater | Its meeting's temperature |
| `holding` | It's warm, and is being kept so | Its meeting's temperature |

A waiting room's *level* starts as its reading when the wait began, and never rises. Once it has waited five minutes, each request lowers the level to its highest reading of the last five minutes plus the `tolerance`, if that's lower. So a passing low reading is forgotten, but one still sticks until the room's turn if it begins the wait, or lasts five minutes.

The heater's limit relies on each thermostat doing its part:
- Ask again after `again` seconds. Retry every few seconds with a new tag, and take only the reply that has the latest tag.
- An answer expires `again` + 30 seconds after its request was sent. With no newer one by then, aim for `minimum`.

## What's proved, and what's tested
The proofs cover how answers are worked out. Reading the files and requests, noticing a new calendar, saving rates and writing replies are only tested, and no proof rules out a panic.

A *spell* is a meeting, or a run of them with only short gaps between. A room is *booked* if it has a spell now or within `lookahead_hours`. It's *warm* if its reading is at most the `tolerance` short of that spell's temperature, and otherwise *cold*. It's *freezing* if it's more than that below its minimum.

**Proved of the calendar:**
- A room's spells cover exactly its meetings and the short gaps between them. No long gap is bridged.
- A spell starts out with the highest of its meetings' temperatures, with a blank one as the highest of all. So no meeting gets a lower temperature for being joined to another.
- The answers go by those spells, with each one's temperature raised by the rule above, and by no more. So a room that's left at one spell's temperature has time, at its stated rate, to be warm `ready_minutes` before the next, or is warm enough already.
- A booking that isn't over is found once it's within `lookahead_hours`, and a later one never comes first. A spell that's over is never found, and nor is anything for a room whose bookings are all over or canceled.
- A canceled booking counts as if it had never been listed, and a reload replaces the whole calendar. A reload doesn't undo earlier answers, so a room keeps its place on the heater for up to 90 seconds. If it has another booking, its waiting level, its time on the heater and the slowest rate of its warm-up can carry over.

**Proved of each answer.** These go by the room's current or next spell, whose temperature is kept between the room's minimum and comfort. They don't promise that a later spell will be warm in time.
- Its target is never below the room's minimum or above its comfort temperature, whatever is booked. A room with no booking ahead is told its minimum.
- A booked room is never told more than its spell's temperature, and is told just that when it's `warming` or `holding`. It's only `holding` if it's warm.
- A booked room is due early enough to be warm `ready_minutes` before its spell, at its rate in use and with the heater to itself. It stays due until the spell ends. If it's warm while it's due, it's told the spell's temperature. No proof keeps it from being heated too early.
- If it's cold while it's due, it's warmed, unless its heater has no place to spare, or enough other rooms on that heater are freezing, or booked and cold, to fill it. Their bookings may be days away, so the staggering of a shared heater is only tested.
- A cold room is never told to cool during its spell, except down to its level while it waits.
- A waiting room is told the target in the table above. Its level starts as the reading that began the wait, and never rises. It takes at least two low readings in a row to lower it, and one doesn't end the wait unless it brings the room's turn. That it takes just five minutes of them is only tested.
- If a booked room is cold, its `late` is at least what it would be with the heater to itself, at its rate in use. A warm room's is 0. How close `late` is to the truth is only tested.
- Any answer that's in force during a spell either tells a warm room the spell's temperature, or tells a cold one that it's late. That holds however slowly the room really warms. Any earlier warning is only tested.
- `again` is between a second and five minutes.

**Proved of each heater:**
- No plan warms more rooms at once than the limit that it was made for.
- The limit also holds from one plan to the next. A room that's told to aim above its minimum, and more than the tolerance above its reading, holds one of its heater's places until that answer expires. A heater never has more places than `rooms_at_once`. Holding a warm room is outside this limit. So is protecting a minimum, which each room is told however many are below theirs.
- No place is given before the heater opens, or while freezing rooms leave none to spare. That it opens 90 seconds after a restart is only tested.
- A place is only taken by a room that's told to warm, for 90 seconds at a time.

**Proved of learning** (and all of the above holds whatever has been learned):
- A room's rate in use is always between a quarter of its stated rate and four times it.
- A room keeps its latest ten values within those bounds. It uses its stated rate until it has three, and then the second slowest. So if just one of them is too slow and one too fast, the rate is within the range of the others.
- A value is the gain per hour between two readings, rounded down to a hundredth.
- A room's measurements only change at its own request, if that's answered `warming` and a measurement has been under way for 60 minutes, with a change of reading in its last ten. Any other answer drops the one under way, and so does an expiry. A reload changes none, and without learning there are none. That each measurement does end when it should, and goes by the right readings, is only tested.
- At the start, a room is given its earlier measurements if its stated rate is the same, and otherwise none.

**Checked at run time:** the ranges of the settings and readings, and that each room's comfort is at least its minimum, as they're read.

**Only tested,** on simulated days (src/winter.tests):
- Given enough notice, staggering has every room warm in time, including rooms that are still cooling from earlier use. It doesn't find every timetable that would work, so on a crowded day a meeting can be late whatever the notice.
- No place stands free for long while a room is told that it will be late.
- On the tested days, rooms aren't warmed or held much earlier than they need to be. With cool mornings and 33 hours' notice, a heater rests for at most 90 minutes between its first warm-up and the first meeting.
- Each cold meeting is warned of before it starts. That's at least 25 minutes before, in the days on which sensors and rates are exact and nothing fails.
- On crowded days of that kind, from half an hour before a meeting, the room is warm between 7 minutes sooner and 1 minute later than `late` says. Further ahead, it's at most 2 minutes later on those days. If each room has one meeting, `late` is between 10 minutes too high and 1 minute too low all day, once every room has been heard from. It can't foresee ties exactly, so hours ahead on a crowded day it can be much too high, and rarely too low.
- Rooms at the back of the line take their turns, and give way to the others. One wild reading doesn't bring a room from the back, or renew its time, but two warm ones in a row do.
- Other days have slow rooms, noisy sensors, five heaters, lost replies, restarts or freezing rooms. The heaters' limits are checked throughout all of them. No real thermostat has been tried.

**Only tested,** of bad readings (src/misreadings.tests):
- After one bad reading, high or low, each room that has over an hour to wait is `idle` at its next request. That holds if the reading was its room's first, or its last.
- Rooms that are just ahead of their rates carry on, with readings in tenths.

**Only tested,** of temperatures (src/temperatures.tests):
- With notice, a heater to itself and its stated rate, a room is warm for each meeting, whatever the one before asked for.
- Staggering, other rooms' `late` and a room's time on its heater go by the meetings' temperatures, later meetings' included. A rise renews that time, and a fall cuts it.
- On crowded days with mixed temperatures, cold meetings get the same 25 minutes' warning, and `late` is as close from half an hour before. Further ahead, the room is at most 2 minutes later than it says, on days when no two meetings start together. When they do, it has been 47 minutes later.
- On twelve crowded days, a blank temperature and the room's comfort temperature get exactly the same answers.

**Only tested,** of learning (src/learning.tests and src/saving.tests):
- The measurements match a plain version of the rules, and one wild reading doesn't take the rate outside the room's real hours.
- With readings in whole or half degrees, the rate of a room that warms steadily is within a fifth of its real one.
- Staggering, other rooms' `late` and a room's time on its heater go by the learned rates. A warm-up keeps its time, and carries on when its rate rises, even through a change to the calendar that moves its meeting.
- The file can be read after a crash or a power cut in mid-save. A full, failing or hung disk is logged, and the answers go on.

Other tests cover the datagrams, the files, time zones, and noticing and ordering reloads. test/load.py runs the built server with 60 rooms and three years of bookings, and with 600 rooms on one heater, with and without `--rates`, and with temperatures.
