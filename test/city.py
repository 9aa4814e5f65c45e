#!/usr/bin/env python3
# Runs a city's fleet, which logs every two minutes for a week, through the built server. Set SEED, DAYS and
# STEP (the meters between a street's points) to try another city.
import os
import random

from client import Server, call, timed, upload
from grid_city import BLOCK, file_claim, set_up_city
from sketch import DAY, at, moment

SEED = int(os.environ.get("SEED", 1))
DAYS = int(os.environ.get("DAYS", 7))
STEP = int(os.environ.get("STEP", 25))
HALF_CITY, HALF_BEAT = 6_000, 1_000


def drive(rng, passes):
    """Plows a 2 km square at 10 m/s, and adds the times when it goes east past the mailbox to `passes`."""
    home = [rng.randrange(HALF_BEAT - HALF_CITY, HALF_CITY - HALF_BEAT + 1, BLOCK) for _ in "xy"]
    (x, y), (dx, dy), phase = home, (1, 0), rng.randrange(10)
    for second in range(0, DAYS * DAY + 1, 10):
        if rng.random() < 0.2:
            dx, dy = rng.choice([(-dy, dx), (dy, -dx)])
        while max(abs(x + dx * BLOCK - home[0]), abs(y + dy * BLOCK - home[1])) > HALF_BEAT:
            dx, dy = -dy, dx
        if second % 120 == 0:
            position = at(x + 10 * phase * dx + rng.gauss(0, 8), y + 10 * phase * dy + rng.gauss(0, 8))
            yield {"at": moment(second + phase), **position, "blade": "down"}
        if (x, y, dx) == (0, 0, 1):
            passes.append(second + 5)
        x, y = x + dx * BLOCK, y + dy * BLOCK


def run_city():
    rng = random.Random(SEED)
    city = set_up_city(HALF_CITY, STEP)
    real_passes = {}
    for n in range(100):
        truck = f"t{n}"
        call(city.admin, "PUT", f"/trucks/{truck}", {"operator": "acme"})
        upload(city.dispatcher, f"/trucks/{truck}/log", "fixes", drive(rng, real_passes.setdefault(truck, [])))

    for days in [1, DAYS]:
        claim = file_claim(city, days)
        fleet = timed(city.dispatcher, "GET", f"{claim}/evidence", within=20)["trucks"]
        passed = {truck for truck, times in real_passes.items() if any(time < days * DAY for time in times)}
        likely = {found["truck"] for found in fleet if found["verdict"] == "likely"}
        assert passed and passed <= likely, (passed, likely)
        refused = timed(city.dispatcher, "POST", f"{claim}/no-truck", {"note": "None."}, status=409, within=20)
        assert refused["error"] == "truck_is_likely"
        call(city.resident, "POST", f"{claim}/withdraw")


with Server():
    run_city()
