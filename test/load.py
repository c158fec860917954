#!/usr/bin/env python3
"""Runs the built server on real sockets, with full calendars, real signals and a flood of noise."""
import datetime
import json
import os
import random
import signal
import socket
import subprocess
import time

CAPACITY = 4


def write_building(rooms):
    room = {"heater": "boiler", "minimum": 8, "comfort": 20, "degrees_per_hour": 3}
    with open("building.json", "w") as file:
        json.dump({
            "time_zone": "UTC",
            "heaters": {"boiler": {"rooms_at_once": CAPACITY}},
            "rooms": {name: room for name in rooms},
        }, file)


def write_calendar(rooms, days, status, temperatures):
    """Books every room four times a day, starting now, at each of any `temperatures` in turn."""
    now = datetime.datetime.now(datetime.timezone.utc)
    with open("bookings.new", "w") as file:
        file.write("room,start,end,status" + (",temperature\n" if temperatures else "\n"))
        for hour in range(0, days * 24, 6):
            start = now + datetime.timedelta(hours=hour)
            times = f"{start:%Y-%m-%d %H:%M},{start + datetime.timedelta(hours=1):%Y-%m-%d %H:%M}"
            cell = f",{temperatures[hour // 6 % len(temperatures)]}" if temperatures else ""
            file.writelines(f"{room},{times},{status}{cell}\n" for room in rooms)
    os.replace("bookings.new", "bookings.csv")


def write_rates(rooms):
    """Gives each room ten measurements, and returns what was written."""
    rates = {"learned": {name: {"stated": 3, "measurements": [1, 2] + [4] * 8} for name in rooms}}
    with open("rates.json", "w") as file:
        json.dump(rates, file)
    return rates


def ask_all(client, rooms):
    """Returns each room's target. Sixty rooms ask at a time."""
    targets = {}
    for first in range(0, len(rooms), 60):
        batch = rooms[first:first + 60]
        for room in batch:
            client.send(f"ask {room} 12 {room}".ljust(512).encode())
        for _ in batch:
            verb, room, target, *_, tag = client.recv(512).decode().split()
            assert (verb, tag) == ("aim", f"tag={room}"), (verb, tag)
            targets[room] = target
    return [targets[room] for room in rooms]


def check(room_count, days, learns, temperatures=(), target="20.0"):
    rooms = [f"room-{number}".ljust(64, "x") for number in range(room_count)]
    write_building(rooms)
    write_calendar(rooms, days, "booked", temperatures)
    flags = "--listen 127.0.0.1:0 --building building.json --calendar bookings.csv --first-start"
    if learns:
        rates = write_rates(rooms)
        flags += " --rates rates.json"
    server = subprocess.Popen([os.environ["PROGRAM"], *flags.split()], stdout=subprocess.PIPE)
    try:
        client = socket.socket(socket.AF_INET, socket.SOCK_DGRAM)
        client.settimeout(30)
        client.connect(("127.0.0.1", int(server.stdout.readline().split(b":")[-1])))

        started = time.monotonic()
        targets = ask_all(client, rooms)
        assert targets == [target] * CAPACITY + ["12.0"] * (room_count - CAPACITY), targets
        print(f"{room_count} rooms were answered in {time.monotonic() - started:.3f} s")

        in_use, count = ("2.00", 10) if learns else ("3.00", 0)
        for room in rooms:
            client.send(f"rate {room} {room}".ljust(512).encode())
            reply = client.recv(512).decode()
            assert reply == f"learned {room} {in_use} stated=3.00 measurements={count} tag={room}\n", reply

        noise = random.Random(1)
        for size in [0, 65507, *range(1, 600, 20)]:
            client.send(noise.randbytes(size))

        write_calendar(rooms, days, "canceled", temperatures)
        started = time.monotonic()
        server.send_signal(signal.SIGHUP)
        assert ask_all(client, rooms) == ["8.0"] * room_count
        print(f"{room_count * days * 4} bookings were canceled in {time.monotonic() - started:.3f} s")

        if learns:
            os.remove("rates.json")
        server.terminate()
        assert server.wait(30) == 0
        if learns:
            with open("rates.json") as file:
                assert json.load(file) == rates
    finally:
        server.kill()


for learns in [False, True]:
    check(room_count=60, days=3 * 365, learns=learns)
    check(room_count=600, days=30, learns=learns)

for room_count, days in [(60, 3 * 365), (600, 30)]:
    check(room_count, days, learns=False, temperatures=["16.25", "", "10", "25"], target="16.3")
