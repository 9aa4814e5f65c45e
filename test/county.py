#!/usr/bin/env python3
# Runs a county's storm through the built server, with the largest requests that it takes. Set TRUCKS and
# HOURS to try a larger fleet or storm.
import math
import os
import random

from client import Server, call, hire, log_in_admin, timed, upload
from sketch import at, moment

TRUCKS = int(os.environ.get("TRUCKS", 20))
HOURS = int(os.environ.get("HOURS", 24))
STORM_HOURS = 31 * 24
BLOCK = 400  # meters
BLOCKS = 50  # from the middle of the county to each edge


def roads():
    """A grid 40 km square, with a road for each side of a block, and one road of 10,000 points."""
    for i in range(-BLOCKS, BLOCKS):
        for j in range(-BLOCKS, BLOCKS + 1):
            steps = [i * BLOCK + k * BLOCK // 8 for k in range(9)]
            yield {"id": f"e{i}_{j}", "name": "Street", "points": [at(s, j * BLOCK) for s in steps]}
            yield {"id": f"n{i}_{j}", "name": "Avenue", "points": [at(j * BLOCK, s) for s in steps]}
    trail = [at(k - 5000, 1000 + 30 * math.sin(k / 50)) for k in range(10_000)]
    yield {"id": "trail", "name": "Trail", "points": trail}


def properties():
    for i in range(-BLOCKS, BLOCKS):
        for j in range(-BLOCKS, BLOCKS + 1):
            site = {"road": f"e{i}_{j}", "location": at(i * BLOCK + 200, j * BLOCK - 6)}
            yield {"id": f"p{i}_{j}", "address": f"{i} Street {j}", "site": site}


def drive(rng, home, seconds, interval, passes):
    """Wanders within 4 blocks of home at 10 m/s, and counts the real passes of property p0_0."""
    (x, y), (dx, dy) = home, (1, 0)
    for second in range(seconds + 1):
        if x % BLOCK == 0 and y % BLOCK == 0:
            ways = [(dx, dy), (-dy, dx), (dy, -dx)]
            off = lambda a, b: max(abs(x + a * BLOCK - home[0]), abs(y + b * BLOCK - home[1]))
            dx, dy = rng.choice([way for way in ways if off(*way) <= 4 * BLOCK])
        if second % interval == 0:
            position = at(x + rng.gauss(0, 10), y + rng.gauss(0, 10))
            yield {"at": moment(second), **position, "blade": "down"}
        if (x, y) == (200, 0) and second < seconds:
            passes.append("east" if dx > 0 else "west")
        x, y = x + 10 * dx, y + 10 * dy


def parked(rng):
    """An hour at the most fixes that a log takes, a block away from the site."""
    for half in range(7_200):
        yield {"at": moment(half / 2), **at(rng.gauss(200, 10), rng.gauss(400, 10)), "blade": "up"}


def run_storm(server):
    rng = random.Random(1)
    admin = log_in_admin()
    call(admin, "PUT", "/operators/acme", {"name": "Acme", "kind": "contractor"})
    dispatcher = hire(admin, "dana", {"job": "dispatcher"})
    adjuster = hire(admin, "ada", {"job": "adjuster"})
    operator = hire(admin, "al", {"job": "operator", "operator": "acme"})
    resident = hire(admin, "ann", {"job": "resident"})
    schedule = {"mailbox_limit": 75, "fence_per_foot": 12.5, "fence_limit": 600}
    call(admin, "PUT", "/schedules/2020-01-01", schedule)
    upload(admin, "/roads", "roads", roads())
    upload(admin, "/properties", "properties", properties())
    period = {"from": moment(0), "to": moment(STORM_HOURS * 3600)}
    call(dispatcher, "PUT", "/storms/big", {"name": "The big one", "period": period})

    # The first four trucks work the site's own neighborhood, and report at different rates.
    real_passes = {}
    for n in range(TRUCKS):
        truck = f"t{n}"
        far_home = (rng.choice([-1, 1]) * rng.randrange(5, 45) * BLOCK, rng.randrange(-45, 45) * BLOCK)
        home, interval = ((0, 0), [1, 5, 15, 30][n]) if n < 4 else (far_home, 10)
        call(admin, "PUT", f"/trucks/{truck}", {"operator": "acme"})
        fixes = drive(rng, home, HOURS * 3600, interval, real_passes.setdefault(truck, []))
        upload(operator, f"/trucks/{truck}/log", "fixes", fixes)
    call(admin, "PUT", "/trucks/parked", {"operator": "acme"})
    upload(operator, "/trucks/parked/log", "fixes", parked(rng))

    # One upload may also touch as many pieces of a log as it has fixes.
    call(admin, "PUT", "/trucks/sparse", {"operator": "acme"})
    sparse = ({"at": moment(-600 * n), "lat": 0, "lon": 0} for n in range(40_000))
    upload(operator, "/trucks/sparse/log", "fixes", sparse)

    report = {
        "storm": "big", "property": "p0_0", "kind": "mailbox", "period": period,
        "description": "x" * 4000, "amount_claimed": 1_000_000,
        "payee": {"name": "x" * 200, "contact": "x" * 200},
    }
    claim = "/claims/" + call(resident, "POST", "/claims", report)["id"]
    fleet = timed(dispatcher, "GET", f"{claim}/evidence")["trucks"]
    likely = {found["truck"] for found in fleet if found["verdict"] == "likely"}
    assert likely == {truck for truck, passes in real_passes.items() if "east" in passes}, likely
    assert all(found["verdict"] == "unknown" for found in fleet[len(likely):]), "every log ends early"
    for truck in ["t0", "t1", "t2", "t3"]:
        found = timed(dispatcher, "GET", f"{claim}/evidence/{truck}")["passes"]
        assert [each["heading"] for each in found] == real_passes[truck], truck

    day = f"from={moment(0)[:19]}Z&to={moment(24 * 3600)[:19]}Z"
    assert len(timed(operator, "GET", f"/trucks/t0/log?{day}")["fixes"]) == 24 * 3600

    # Late fixes hide all of a truck's passes. The fit steps over a single one, so it takes two at a time.
    alibi = [{"at": moment(n + 0.5), "lat": 0, "lon": 0} for n in range(0, 24 * 3600, 2)]
    upload(operator, "/trucks/t1/log", "fixes", alibi)
    fleet = [{**each, "with_late_fixes": "unknown"} if each["truck"] == "t1" else each for each in fleet]
    assert timed(dispatcher, "GET", f"{claim}/evidence")["trucks"] == fleet

    timed(dispatcher, "POST", f"{claim}/confirm", {"truck": fleet[0]["truck"]})
    call(operator, "POST", f"{claim}/contest", {"note": "x" * 4000})
    call(adjuster, "POST", f"{claim}/pay", {"repair_cost": 1_000_000})

    # It's all still there after a kill.
    server.kill()
    server.start()
    assert call(resident, "GET", claim)["outcome"]["amount"] == 75
    assert timed(dispatcher, "GET", f"{claim}/evidence")["trucks"] == fleet
    server.stop()


with Server() as server:
    run_storm(server)
