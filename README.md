# Room Warmup Answers

This is a UDP server that tells each thermostat in a church what temperature to aim for, and when to ask again.

Most of a church's rooms stand empty most of the week. The server keeps each one at a protective minimum, and works backward from the booking calendar to warm it just in time. It keeps a room warm through short gaps between meetings, has rooms that share a heater take turns, and says when a room is unlikely to be warm in time. It can also learn how fast each room really warms.

## Try it
Build the server, and start it with the example's files:

    stet build
    tmp/main --listen 127.0.0.1:7070 --building example/building.json --calendar example/bookings.csv --first-start

Then play the hall's thermostat, from bash in another terminal:

    $ exec 3<>/dev/udp/127.0.0.1/7070; echo "ask hall 15 a1" >&3; head -n 1 <&3
    aim hall 20.0 again=60 state=warming late=92 minimum=8.0 tag=a1

The hall reads 15 degrees, and the example always has it booked. So it's told to aim for 20, to ask again in 60 seconds, and that it won't be warm for another 92 minutes.

## Setting it up
| Option | Meaning |
|-|-|
| `--listen ADDRESS` | Where the thermostats send their requests. Use an address on their own network. |
| `--building FILE` | The rooms and heaters. |
| `--calendar FILE` | The bookings. |
| `--rates FILE` | Learn how fast each room warms, and keep that in this file. Without it, nothing is measured or saved. |
| `--first-start` | Warm rooms at once. Leave it out in a real service. The server then warms no room for a booking in its first 90 seconds, while answers from before a restart may still be in force. |

### The building
[The building file](example/building.json) is read at the start. It gives the `time_zone`, and how many `rooms_at_once` each heater can warm. Each room has a `heater`, a protective `minimum`, a `comfort` temperature and a *stated rate*, in `degrees_per_hour`. Give the organ's room the minimum that the organ needs, and use the rates of a cold day. Celsius and Fahrenheit both work, if the thermostats use the same one.

These settings are optional:

| Setting | Default | Meaning |
|-|-|-|
| `bridge_minutes` | 60 | The longest gap between meetings in which a room stays warm. |
| `ready_minutes` | 15 | How long before its meeting a room should be warm. |
| `lookahead_hours` | 72 | How far ahead bookings count. It should exceed the longest warm-up. |
| `tolerance` | 0.5 | How many degrees short of a temperature counts as being there. It should exceed the sensors' noise. |

### The calendar
[The calendar](example/bookings.csv) is a CSV file with local times:

    room,start,end,status,temperature
    hall,2027-01-09 12:00,2027-01-09 13:00,booked,16
    hall,2027-01-10 12:00,2027-01-10 13:00,canceled,

The `temperature` column is optional, and a blank means the room's comfort temperature. Other columns are ignored, though no two may have the same name. Keep today's past bookings in the file, since a gap is only bridged while both of its meetings are there.

The server reloads the calendar within five seconds of a change, or at once on SIGHUP. Replace it by renaming a new file over it, so that it's never read half written. If it has a mistake, such as a temperature of `16C`, the server logs the line and keeps the last good calendar.

### The file of rates
The server reads this JSON file at the start, and a missing one means that nothing has been learned. If it can't be read, or isn't a file of rates, the server leaves it alone and exits with code 2.

It's saved at the start, within a minute of a change, and on SIGTERM or SIGINT. Each save renames a new file over it, so the server must be able to write in its folder. A failed save is logged and tried again, while the answers go on.

A room loses its measurements if its stated rate changes, or it leaves the building. So after a repair, change its `degrees_per_hour` and restart the server.

## The protocol
A request is one datagram of at most 512 bytes, and any other datagram is ignored. A thermostat sends its room's reading, and gets one of three replies:

    ask ROOM TEMPERATURE [TAG]

    aim ROOM TARGET again=SECONDS state=STATE late=MINUTES minimum=TEMPERATURE [tag=TAG]
    error unknown-room [tag=TAG]
    error bad-temperature [tag=TAG]

| State | Meaning | Target |
|-|-|-|
| `idle` | Nothing is due yet. | The minimum |
| `protecting` | The room is more than the `tolerance` below its minimum. | The minimum |
| `waiting` | It's booked, and its heater is busy until its turn. | About the warmth that it already has |
| `warming` | It has its turn on the heater. | Its meeting's temperature |
| `holding` | It's warm, and is being kept so. | Its meeting's temperature |

`late` is 0 unless the room is unlikely to be warm in time. Then it's the minutes until it should be warm, counted from the meeting's start, or from now if that has passed.

A heater's limit relies on each thermostat doing two things:
- It asks again after `again` seconds. It retries every few seconds with a new tag, and takes only the reply that has the latest tag.
- It aims for `minimum` if its answer *expires*, which happens `again` + 30 seconds after the request was sent.

Anyone can also ask for a room's rate, even without `--rates`. That changes nothing. The reply has the rate in use and then the stated one, each with two decimals:

    rate ROOM [TAG]

    learned ROOM RATE stated=RATE measurements=COUNT [tag=TAG]
    error unknown-room [tag=TAG]

## How it decides
This is the outline, and [NOTES.md](NOTES.md) has the finer rules.

**Temperatures.** A booking's temperature is kept between its room's minimum and comfort. Meetings that overlap or are bridged count as one, with the highest of their temperatures. A cool meeting is raised if the room couldn't otherwise be warm for its next one. So in a room that gains 3 degrees an hour, a meeting at `12` that ends at 12:00 is held at 17 if one at 20 starts at 13:15.

**Warming.** A room is *warm* if it reads within the `tolerance` of its current or next meeting's temperature, or above it, and otherwise it's *cold*. It's *due* from when it has to start warming, allowing for the other rooms on its heater, until its meeting ends. Once it has begun, it isn't left to cool for getting ahead.

**Sharing a heater.** A heater has `rooms_at_once` *places*. A room needs one to be warmed for a booking, but not to be held warm. Each room that's below its minimum is told that minimum, however many there are, and counts against the places. If too many rooms are due, they wait in line, with the earliest meeting first. A room that takes much longer than its rate says goes to *the back of the line*, where it gives way to the others.

**Learning.** With `--rates`, the server measures what a room gains in each unbroken hour or so of `warming`. It ignores a value below a quarter of the stated rate, or above four times it, as an open window or a bad sensor. Each room keeps its latest ten values. Once it has three, its *rate in use* is the second slowest, and until then it's the stated rate. The plans and `late` go by the rate in use.

## Limits
**The network and the calendar**
- Requests aren't authenticated, so anyone on the network can speak for a room.
- One mistake in the calendar holds up the whole file, including its cancellations.
- A booking's temperature above comfort or below the minimum is changed without being logged.
- A raised meeting is held at the higher temperature from start to end, even if it lasts for days.
- After a cool meeting, a slow room or a busy heater can still make the next one late, and the room is only told so when the cool one ends. To avoid that, give the first a higher temperature, or raise `bridge_minutes`.

**Shared heaters**
- The plan doesn't find every timetable that would work, so on a crowded day a meeting can be late whatever the notice.
- One open window or stuck sensor that keeps a room below its minimum can keep a small heater from every booking.
- An open window in a slow room can keep the heater from others for many hours, before that room goes to the back of the line.
- A door left open can send an occupied room to the back of the line, though it then warms at its full rate.
- `late` allows two minutes for each handover between rooms, so it can be several minutes too high. Hours ahead on a crowded day, it can be much too high, and occasionally too low.
- The server can't keep up with hundreds of rooms on one overloaded heater, since it plans the whole heater for each request.

**Sensors and clocks**
- A warm-up that one bad reading began ends once that sensor reads right again, unless it's due within the hour. But two bad readings in a row may be believed, and so is a wrong clock. Either can start a warm-up days early, which lasts until its meeting or a change to the calendar.
- A step of a whole degree can look like a bad reading in a slow room, so its warm-up may stop just after it begins, and start again when it's due.
- A low reading that begins a room's wait, or lasts five minutes, lowers its target until its turn.

**Learning**
- A room that's never warmed for an hour without a break learns nothing. So a fast room that learns a slow rate on one bad morning may never be measured again.
- Noisy sensors give a rate on the slow side, and coarse ones can give a rate that's somewhat off either way.
- After a restart, a room whose rate has just risen may cool until it's due by that rate.
- Keep the file of rates on a local disk, since a mount that hangs just as it's renamed can hold up the answers.

## What's proved, and what's only tested
`stet prove` checks the proofs, and `stet test --scripts` runs the tests. The proofs cover how answers are worked out, whatever has been learned. They don't rule out a panic.

### Proved
**The calendar**
- A room counts as in use during exactly its meetings and the short gaps between them. No meeting gets a lower temperature for being joined to another.
- Each meeting is raised by the rule in NOTES.md, and by no more. That leaves its room time to be warm for the next, at the stated rate.
- A booking is found from when it's within `lookahead_hours` until it's over, and a later one never comes first.
- A canceled booking counts as if it had never been listed, and a reload replaces the whole calendar. It doesn't undo earlier answers, so a room keeps its place for up to 90 seconds, and a warm-up or a wait can carry on for another booking.

**Each answer,** for the room's current or next meeting
- The target is never below the room's minimum, or above its comfort or its meeting's temperature. A room with no booking ahead is told its minimum.
- A room that's `warming` or `holding` is told its meeting's temperature, and only a warm one is `holding`.
- A room is due early enough to be warm `ready_minutes` ahead, at its rate in use and with the heater to itself. While it's due, a warm room is kept warm. A cold one is warmed, unless its heater has no place to spare, or has enough other rooms that are below their minimum, or cold and booked, to fill it.
- During its meeting, a room is either warm and told that temperature, or told that it's late, however slowly it really warms.
- A cold room's `late` is at least what it would be with the heater to itself, and a warm room's is 0.
- Apart from its minimum, a waiting room is never told more than it read when its wait began, and it takes at least two low readings in a row to lower its later targets. During its meeting, a cold room is never told to give up more warmth than it has gained while it waited.
- `again` is between a second and five minutes.

**Each heater**
- No plan warms more rooms at once than the limit that it was made for.
- A heater never has more places than `rooms_at_once`. A room that's told to aim above its minimum, and more than the `tolerance` above its reading, holds one until that answer expires. Only a `warming` answer takes a place, for 90 seconds at a time.
- No place is given before the heater opens, or while rooms below their minimum leave none to spare.

**Learning**
- The rate in use is always between a quarter of the stated rate and four times it, and is chosen as described above. So one value that's too slow and one that's too fast can't take it outside the others.
- A value is the gain per hour between two readings. A room only gets one at its own request, after at least an hour of `warming` answers that didn't expire.
- At the start, a room keeps its earlier measurements just if its stated rate is the same.

### Only tested
No real thermostat has been tried. These are tested on simulated days, which check the heaters' limits throughout:
- **Taking turns.** Given enough notice, each room on the tested days is warm in time, and none is heated much earlier than it needs to be. No place stands free for long while a room is told that it will be late.
- **Warnings.** With exact sensors and rates, each cold meeting is warned of at least 25 minutes ahead. From half an hour before a meeting, the room is warm between 7 minutes sooner and 1 minute later than `late` says. Further ahead, it has been 47 minutes later, when meetings with different temperatures started together.
- **Things going wrong.** The days include slow rooms, the back of the line, noisy sensors, bad readings, lost replies, restarts and rooms below their minimum.
- **Carrying on.** A room that has begun isn't left to cool, even if its rate rises and its meeting moves. One bad reading doesn't have a room heated that has over an hour to wait.
- **Temperatures and rates.** The other rooms' turns, `late` and a room's time on its heater go by the meetings' temperatures and the learned rates. A blank temperature gets the same answers as comfort. Measurements end when they should, and with whole or half degrees, a steady room's rate is within a fifth of its real one.

Reading the files and requests, writing the replies, noticing a new calendar, the 90 seconds after a restart and saving the rates through crashes and failing disks are also only tested. The ranges of settings and readings are checked as they're read. test/load.py runs the built server with 60 rooms and three years of bookings, and with 600 rooms on one heater.
