# Reviews

## 2027-01-07, at f4b828c
One bug was found. In the cases below, rooms a and b are the ticket's: they share a heater with `rooms_at_once` 1, each has minimum 8 and comfort 20 and warms by 3 degrees an hour, and the settings are the defaults.

### Bug: a cool booking has another room heated three days early
**Input.** Both rooms are at 8, and the server has this calendar from Wednesday or before:

    room,start,end,status,temperature
    a,2027-01-16 09:00,2027-01-16 12:00,booked,16
    a,2027-01-16 15:30,2027-01-16 16:30,booked,
    b,2027-01-16 16:00,2027-01-16 17:00,booked,

To see it at once, move the three rows so that b's starts 70 hours from now, and send `ask a 8` and then `ask b 8`.

**Right answer.** Room b is `idle` until Saturday the 16th. It needs 230 minutes of the heater, and a needs none before 06:13 that day. If b's row is only added at 03:00 on Saturday, all three meetings are warm, and nobody is told that it's late. SPEC.md has the server work backward from the bookings, and README.md said that rooms aren't warmed or held much earlier than they need to be. NOTES.md does make a room due at once "if waiting for its turn would make a room late", but b can wait two and a half days without being late.

**What it did.** The built server answered `aim b 20.0 again=60 state=warming late=0 minimum=8.0`, and `holding` at 20.0 once b read 20. In the simulated rooms, b is warmed from 16:00 on Wednesday, as soon as it's within `lookahead_hours`, and is held at 20 from then on. That's 73 hours of heat for a meeting of one hour, and nothing is logged. With the `16` left blank, b is `idle` until 11:53 on Saturday, and is heated for 5 hours. So asking for a cooler room burns far more fuel.

Of 500 drawn days with two to seven rooms and two days' notice, lowering some temperatures had a room heated over 24 hours longer on 20.

### For the owner to decide
README.md or NOTES.md gives each of these, at least in part. Each was tried, and could hurt a user.

1. **A cool booking can leave a later meeting cold, with any amount of notice.** With a at `12` until 13:00 and at comfort from 14:01, it's told `late=0` until 13:00, and then has 61 minutes for 150 of warming. A gap that's long enough for one room can fail too. With both rooms at `12` from 09:00 to 12:00 and at comfort from 15:30, b is 91 minutes late. Should a room be warmed during a cool meeting, or at least be warned sooner?
2. **One sensor stuck below its minimum keeps the heater from every booking.** With a unbooked and reading 7, b is never warmed for its meeting. It's told that it's late, but nothing says which room is the cause.
3. **One wild reading can do the same for a day.** Room a begins its warm-up with a reading of -40, and an open window keeps it at 12. It keeps the heater for all 15 hours of the run, and b is never warmed.
4. **A mistake anywhere in the calendar holds up every cancellation.** A file that cancels today's booking, and misspells a room days ahead, is logged and refused. The canceled room goes on being warmed. A restart with such a file gives exit code 2.
5. **A calendar that's cut short in place can pass as good.** Cut after the `1` of `16`, it had that room held at its minimum with `late=0`, and lost the booking after it. The log only said `reload: done`.
6. **A temperature that can't be meant gets no warning.** `0` or `.5` gives a meeting at 8 with `late=0`. `61`, meant as Fahrenheit, gives 20. A column headed `temp` is ignored.
7. **A canceled row doesn't cancel a booked row for the same time,** which matters if the booking system adds rows instead of changing them.
8. **`late` can be too low hours ahead,** by up to 47 minutes on 1,000 crowded days with temperatures and ties. In the last half hour it was under a minute too low, and every cold meeting had 30 minutes' warning.
9. **Anyone on the network can speak for a room.** One `ask b 7` has a told to wait, as in 2.

### What else was tried, and was right
- **The calendar:** 25 forms of temperature, odd dates, a byte order mark, stray quotes, short and long rows, a repeated header, and rows quoted inside a title.
- **Reloads:** through a link, after 40 seconds of a bad or missing file, under constant renames, and 300 SIGHUPs with a request after each.
- **Requests:** empty, oversized and malformed datagrams, 60 callers at once for three places, and the 90 seconds' wait after a restart.
- **The file of rates:** cut short, empty, a link, in a missing folder, and mixed up with the other two files.
- **Size:** the largest `rooms_at_once` and `lookahead_hours`. With 60 rooms and 197,000 bookings, it starts in 0.2 seconds and answers in 0.4 ms. With 600 rooms on one heater, it answers in 9 ms.
