# Room Warmup Answers

A UDP server that tells each thermostat in a church what to aim for, and when to ask again. It works backward from the booking calendar by each room's warming rate, keeps a room warm through short gaps between meetings, staggers the rooms that share a heater, and says when a room is unlikely to be warm in time.

## Running it

    stet build
    tmp/main --listen 127.0.0.1:7070 --building example/building.json --calendar example/bookings.csv --first-start

Then play a thermostat, from bash in another terminal:

    $ exec 3<>/dev/udp/127.0.0.1/7070; echo "ask hall 15 a1" >&3; head -n 1 <&3
    aim hall 20.0 again=60 state=warming late=92 minimum=8.0 tag=a1

Leave out `--first-start` in a real service. The server then warms no room for a booking in its first 90 seconds, since thermostats may still be acting on answers from before a restart. Requests aren't authenticated, so listen only on the thermostats' own network.

## The building
[The building file](example/building.json) is read at the start. It has the `time_zone`, each heater's `rooms_at_once`, and each room's `heater`, protective `minimum`, `comfort` temperature and `degrees_per_hour`. Give the organ's room the minimum that the organ needs, and use the rates of a cold day. Celsius and Fahrenheit both work, if the thermostats use the same. These are optional:

| Setting | Default | Meaning |
|-|-|-|
| `bridge_minutes` | 60 | The longest gap between meetings in which a room stays warm |
| `ready_minutes` | 15 | How long before its meeting a room should be warm |
| `lookahead_hours` | 72 | How far ahead bookings count, which should exceed the longest warm-up |
| `tolerance` | 0.5 | How many degrees short of a temperature counts as being there |

## The calendar
[The calendar](example/bookings.csv) is CSV with the columns `room`, `start`, `end` and `status`, and any others are ignored. Times are local, and the status is `booked` or `canceled`.

It's reloaded within five seconds of a change, or at once on SIGHUP. Replace it by renaming a new file over it, so that it's never read half written. If it has a mistake, the server logs the line and keeps the last good calendar.

## The protocol
A request is one datagram of at most 512 bytes, and gets one of these replies. Any other datagram is ignored.

    ask ROOM TEMPERATURE [TAG]

    aim ROOM TARGET again=SECONDS state=STATE late=MINUTES minimum=TEMPERATURE [tag=TAG]
    error unknown-room [tag=TAG]
    error bad-temperature [tag=TAG]

`late` is 0 unless the room is unlikely to be warm in time. Then it's the minutes until it should be warm, counted from the meeting's start, or from now if that has passed.

| State | Meaning | Target |
|-|-|-|
| `idle` | Nothing is due yet | The minimum |
| `protecting` | It's below its minimum | The minimum |
| `waiting` | It's due, but its heater is busy | Its reading when it began to wait, or the minimum if that's higher |
| `warming` | It has its turn on the heater | Comfort |
| `holding` | It's warm, and is being kept so | Comfort |

The heater's limit relies on each thermostat doing its part:
- Ask again after `again` seconds. Retry every few seconds with a new tag, and take only the reply that has the latest tag.
- An answer expires `again` + 30 seconds after its request was sent. With no newer one by then, aim for `minimum`.

## What's proved, and what's tested
These are proved:
- No answer's target is below the room's minimum or above its comfort temperature.
- No plan warms more rooms at once than the limit that it was made for.
- The limit also holds from one plan to the next. A room that's told to aim above its minimum, and more than the tolerance above its reading, holds one of its heater's places until that answer expires. A heater never has more places than `rooms_at_once`. Holding a room's temperature and protecting its minimum are outside this limit (see [NOTES.md](NOTES.md)).
- A calendar with a canceled booking is identical to one without it. Reloading a changed calendar replaces the old one, and forgets which warm-ups had begun. Noticing the change and reading the file are only tested.
- A room for which no booking is found ahead is told its minimum. Finding its bookings is only tested.
- Bridging a room's meetings loses none of them, and leaves no short gap.

The rest is only tested. Simulated cold days check that rooms are warm on time or were warned, and that they stay warm through meetings and short gaps. Other tests cover the datagrams, the files, time zones, reloads and the wait after a restart. test/load.py runs the built server with 60 rooms and three years of bookings, and with 600 rooms on one heater.
