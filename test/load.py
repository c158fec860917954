#!/usr/bin/env python3
"""Runs the built server on real sockets, with full calendars, real signals and a flood of noise."""
import datetime
import json
import os
import random
import signal
import socket
import subprocess
import time

CAPACITY = 4


def write_building(rooms):
    room = {"heater": "boiler", "minimum": 8, "comfort": 20, "degrees_per_hour": 3}
    with open("building.json", "w") as file:
        json.dump({
            "time_zone": "UTC",
            "heaters": {"boiler": {"rooms_at_once": CAPACITY}},
            "rooms": {name: room for name in rooms},
        }, file)


def write_calendar(rooms, days, status):
    """Books every room four times a day, starting now."""
    now = datetime.datetime.now(datetime.timezone.utc)
    with open("bookings.new", "w") as file:
        file.write("room,start,end,status\n")
        for hour in range(0, days * 24, 6):
            start = now + datetime.timedelta(hours=hour)
            times = f"{start:%Y-%m-%d %H:%M},{start + datetime.timedelta(hours=1):%Y-%m-%d %H:%M}"
            file.writelines(f"{room},{times},{status}\n" for room in rooms)
    os.replace("bookings.new", "bookings.csv")


def ask_all(client, rooms):
    """Returns each room's target. Sixty rooms ask at a time."""
    targets = {}
    for first in range(0, len(rooms), 60):
        batch = rooms[first:first + 60]
        for room in batch:
            client.send(f"ask {room} 12 {room}".ljust(512).encode())
        for _ in batch:
            verb, room, target, *_, tag = client.recv(512).decode().split()
            assert (verb, tag) == ("aim", f"tag={room}"), (verb, tag)
            targets[room] = target
    return [targets[room] for room in rooms]


def check(room_count, days):
    rooms = [f"room-{number}".ljust(64, "x") for number in range(room_count)]
    write_building(rooms)
    write_calendar(rooms, days, "booked")
    flags = "--listen 127.0.0.1:0 --building building.json --calendar bookings.csv --first-start"
    server = subprocess.Popen([os.environ["PROGRAM"], *flags.split()], stdout=subprocess.PIPE)
    try:
        client = socket.socket(socket.AF_INET, socket.SOCK_DGRAM)
        client.settimeout(30)
        client.connect(("127.0.0.1", int(server.stdout.readline().split(b":")[-1])))

        started = time.monotonic()
        targets = ask_all(client, rooms)
        assert targets == ["20.0"] * CAPACITY + ["12.0"] * (room_count - CAPACITY), targets
        print(f"{room_count} rooms were answered in {time.monotonic() - started:.3f} s")

        noise = random.Random(1)
        for size in [0, 65507, *range(1, 600, 20)]:
            client.send(noise.randbytes(size))

        write_calendar(rooms, days, "canceled")
        started = time.monotonic()
        server.send_signal(signal.SIGHUP)
        assert ask_all(client, rooms) == ["8.0"] * room_count
        print(f"{room_count * days * 4} bookings were canceled in {time.monotonic() - started:.3f} s")

        server.terminate()
        assert server.wait(30) == 0
    finally:
        server.kill()


check(room_count=60, days=3 * 365)
check(room_count=600, days=30)
