# Reviews

## 2027-01-07, at f4b828c
One bug was found. In the cases below, rooms a and b are the ticket's: they share a heater with `rooms_at_once` 1, each has minimum 8 and comfort 20 and warms by 3 degrees an hour, and the settings are the defaults.

### Bug: a cool booking has another room heated three days early
**Input.** Both rooms are at 8, and the server has this calendar from Wednesday or before:

    room,start,end,status,temperature
    a,2027-01-16 09:00,2027-01-16 12:00,booked,16
    a,2027-01-16 15:30,2027-01-16 16:30,booked,
    b,2027-01-16 16:00,2027-01-16 17:00,booked,

To see it at once, move the three rows so that b's starts 70 hours from now, and send `ask a 8` and then `ask b 8`.

**Right answer.** Room b is `idle` until Saturday the 16th. It needs 230 minutes of the heater, and a needs none before 06:13 that day. If b's row is only added at 03:00 on Saturday, all three meetings are warm, and nobody is told that it's late. SPEC.md has the server work backward from the bookings, and README.md said that rooms aren't warmed or held much earlier than they need to be. NOTES.md does make a room due at once "if waiting for its turn would make a room late", but b can wait two and a half days without being late.

**What it did.** The built server answered `aim b 20.0 again=60 state=warming late=0 minimum=8.0`, and `holding` at 20.0 once b read 20. In the simulated rooms, b is warmed from 16:00 on Wednesday, as soon as it's within `lookahead_hours`, and is held at 20 from then on. That's 73 hours of heat for a meeting of one hour, and nothing is logged. With the `16` left blank, b is `idle` until 11:53 on Saturday, and is heated for 5 hours. So asking for a cooler room burns far more fuel.

Of 500 drawn days with two to seven rooms and two days' notice, lowering some temperatures had a room heated over 24 hours longer on 20.

### For the owner to decide
README.md or NOTES.md gives each of these, at least in part. Each was tried, and could hurt a user.

1. **A cool booking can leave a later meeting cold, with any amount of notice.** With a at `12` until 13:00 and at comfort from 14:01, it's told `late=0` until 13:00, and then has 61 minutes for 150 of warming. A gap that's long enough for one room can fail too. With both rooms at `12` from 09:00 to 12:00 and at comfort from 15:30, b is 91 minutes late. Should a room be warmed during a cool meeting, or at least be warned sooner?
2. **One sensor stuck below its minimum keeps the heater from every booking.** With a unbooked and reading 7, b is never warmed for its meeting. It's told that it's late, but nothing says which room is the cause.
3. **One wild reading can do the same for a day.** Room a begins its warm-up with a reading of -40, and an open window keeps it at 12. It keeps the heater for all 15 hours of the run, and b is never warmed.
4. **A mistake anywhere in the calendar holds up every cancellation.** A file that cancels today's booking, and misspells a room days ahead, is logged and refused. The canceled room goes on being warmed. A restart with such a file gives exit code 2.
5. **A calendar that's cut short in place can pass as good.** Cut after the `1` of `16`, it had that room held at its minimum with `late=0`, and lost the booking after it. The log only said `reload: done`.
6. **A temperature that can't be meant gets no warning.** `0` or `.5` gives a meeting at 8 with `late=0`. `61`, meant as Fahrenheit, gives 20. A column headed `temp` is ignored.
7. **A canceled row doesn't cancel a booked row for the same time,** which matters if the booking system adds rows instead of changing them.
8. **`late` can be too low hours ahead,** by up to 47 minutes on 1,000 crowded days with temperatures and ties. In the last half hour it was under a minute too low, and every cold meeting had 30 minutes' warning.
9. **Anyone on the network can speak for a room.** One `ask b 7` has a told to wait, as in 2.

### What else was tried, and was right
- **The calendar:** 25 forms of temperature, odd dates, a byte order mark, stray quotes, short and long rows, a repeated header, and rows quoted inside a title.
- **Reloads:** through a link, after 40 seconds of a bad or missing file, under constant renames, and 300 SIGHUPs with a request after each.
- **Requests:** empty, oversized and malformed datagrams, 60 callers at once for three places, and the 90 seconds' wait after a restart.
- **The file of rates:** cut short, empty, a link, in a missing folder, and mixed up with the other two files.
- **Size:** the largest `rooms_at_once` and `lookahead_hours`. With 60 rooms and 197,000 bookings, it starts in 0.2 seconds and answers in 0.4 ms. With 600 rooms on one heater, it answers in 9 ms.

## 2027-01-07, at 45e2508
This second review looked at bad readings, learning, the back of the line, the clock and the building file. It found two bugs, one of them small. The code hasn't changed since the review above, so that one's bug is still open.

Rooms a and b are as above unless a case says otherwise. Whatever takes hours was seen by running the committed controller against simulated rooms, which lose a degree an hour when unheated.

### Bug 1: one bad reading has a room heated for three days
**Input.** Use example/building.json, with the sanctuary booked for an hour, 69 hours from now. Send:

    ask sanctuary 13
    ask sanctuary -40
    ask sanctuary 13

**Right answer.** The third answer is `idle` with target 13.0, as the first is. The room reads 13 again and needs 7 hours 20 minutes, so by SPEC.md's working backward, nothing is due for two and a half days. README.md's only exception to "aren't warmed or held much earlier than they need to be" is the bug above. NOTES.md's "a low reading that begins a warm-up isn't corrected later" is about a room's time before it goes to the back of the line, and doesn't say that an empty room stays heated.

**What it did.** The built server's third answer was `aim sanctuary 19.0 again=60 state=warming late=0 minimum=13.0`, and it was `holding` at 19.0 once the room read 19. Nothing was logged. In the simulated rooms, that one reading at noon on Thursday had the sanctuary heated for 70 hours for Sunday's 09:00 meeting, against 8.6 without it. No booking needs a temperature for this.

It also happens in these ways:
- **A milder reading.** One reading of 0, 23 hours before the meeting, gave 24 hours of heat.
- **Another room's reading.** Put a, b and a third room c like them on a heater with `rooms_at_once` 2. Give a the sanctuary's figures and no booking, and book b and c for the same hour, 69 hours from now. Send `ask b 8`, `ask c 8`, `ask a -40`, `ask b 8`, `ask a 13` and `ask b 8`. The built server's last answer was `warming` with target 20.0, where it should be `idle`. That's 70 hours of heat against 5. It takes b asking before a's next reading. Commit 8c1aa17 called this a fault on a heater with one place.
- **A clock that's wrong for a few minutes** (simulated only). Room a was booked for Wednesday at 12:00, and for six minutes from 01:00 on Monday the wall clock said Wednesday at 11:00. It was heated for all 60 hours.

A SIGHUP with the same calendar didn't end it, but a change to the calendar did.

### Bug 2 (small): putting a meeting back five minutes lets a room cool because its rate rose
**Input** (simulated only). With `--rates`, room a has a stated rate of 1 and really warms by 2. It's booked from 07:00 to 08:00, and is `warming` from 8 at 00:00, so its rate in use is 2.00 from 03:00. At 03:10, a reload makes the booking 07:05 to 08:10.

**Right answer.** It stays `warming`. NOTES.md says that if the calendar changes, a room "carries on if it's due by the slowest rate that it has had since it began". It reads 14.3, so at that rate it needs over five hours, and has under four.

**What it did.** It was `idle` with target 8.0 from 03:10 until 03:54, and cooled to 13.6. It was still warm in time. With only the end moved, it carried on.

### For the owner to decide
Each of these follows the written rules, and could hurt a user. All were simulated.

1. **With thermostats that report whole degrees, learning can make a slow room cold every week.** The example's sanctuary really warmed at its stated 0.75. Its hours then gain 0 or 1, and those of 0 are ignored, so it learned 1.00. From the second Sunday on, each meeting was cold for its first 81 minutes, with a warning. Without `--rates` they were all warm. With half degrees and a rate of 0.3, it learned 0.50 and was three hours late. README.md only warns of rates on the slow side.
2. **A door that's left open for 25 minutes can cost a meeting the rest of its heat.** Room a is booked from 12:00 to 16:00, and b from 17:00. From 13:00, a falls to 14.5, and then recovers at its full rate. Its time goes by its first cold reading, 19.0, so it goes to the back of the line at 13:33. It's kept at 15 until its meeting ends, while the empty b is warmed. Should its time grow while its readings are still falling?
3. **An open window in a slow room can still keep another room's whole meeting cold.** Room a has a rate of 1, can't get above 15, and is booked from 09:00 to 15:00. It keeps the heater for 17.5 hours, though it gains nothing in the last ten. Room b is booked from 13:00 to 15:00, and is at 8 until 14:44, with a warning. With one room stuck at 15, another had a cold meeting in 101 of 250 drawn weeks, against 1 without.
4. **One bad morning can fix a fast room's rate for good.** A room with a rate of 12 warmed at 3.2 once, and learned that. Its real warm-ups take under an hour, so it was never measured again. After 30 days it still started nearly four hours before each meeting, where 75 minutes would do.

### What else was tried, and was right
- **The building file:** repeated rooms and keys, misspelled settings, too many decimals, odd time zones, and the ends of each range.
- **The calendar:** CR line ends, UTF-16, and times with `Z`, an offset or `PM` are refused with a reason. `24:00`, the years 1 to 9999, unnamed columns, and warm-ups across both changes of the clocks work.
- **The server:** a cancellation just after the start, one renamed in with the same size and modification time, a second server on the same port, and 500 callers that leave before their reply.
- **Plans with no temperatures:** on 500 drawn calendars with various `ready_minutes`, `bridge_minutes` and `tolerance`, no meeting was cold and no room was heated far too early. 250 busier weeks were run plainly, with hourly reloads, with learning and with noise. No meeting was cold with the default `ready_minutes`. With 0, four runs had one, by up to 23 minutes.
- **Size:** with a year's `lookahead_hours` and 60 rooms on one heater, each booked daily, an answer takes 50 ms.
