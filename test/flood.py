#!/usr/bin/env python3
# Has an operator fill its truck's log after a claim is filed, through the built server. Set DAYS for a longer
# claim, as slow/flood.sh does.
import os
import random

from client import Server, call, timed, upload
from grid_city import MAILBOX, file_claim, set_up_city
from sketch import DAY, at, moment

DAYS = int(os.environ.get("DAYS", 7))
PASS = DAYS * DAY - 3_600  # It's near the end, so that most of the flood comes before it.
LOG = "/trucks/acme-1/log"


def is_near_pass(second):
    return abs(second - PASS) <= 600


def flood(rng):
    """Two fixes a second, each at a random point in a 110 m square around the mailbox."""
    for half in range(2 * DAYS * DAY):
        if not is_near_pass(half / 2):
            position = at(MAILBOX[0] + rng.uniform(-55, 55), MAILBOX[1] + rng.uniform(-55, 55))
            yield {"at": moment(half / 2), **position, "blade": "up"}


def run_flood():
    city = set_up_city(1_500, 5)
    call(city.admin, "PUT", "/trucks/acme-1", {"operator": "acme"})
    true_log = [{"at": moment(PASS + 30 * i), **at(MAILBOX[0] - 150 + 300 * i, 0), "blade": "down"} for i in (0, 1)]
    call(city.operator, "POST", LOG, {"fixes": true_log})
    claim = file_claim(city, DAYS)
    upload(city.operator, LOG, "fixes", flood(random.Random(1)))
    fleet = timed(city.dispatcher, "GET", f"{claim}/evidence", within=20)["trucks"]
    assert [(found["verdict"], found["blade_down_passes"]) for found in fleet] == [("likely", 1)], fleet
    timed(city.dispatcher, "POST", f"{claim}/confirm", {"truck": "acme-1"}, within=20)

    # One upload of a dispatcher's can overrule fixes in every piece of the log.
    times = [second for second in range(0, DAYS * DAY, 150) if not is_near_pass(second)]
    parked = [{"at": moment(second), **at(1_000, 1_000), "blade": "up"} for second in times]
    timed(city.dispatcher, "POST", LOG, {"fixes": parked})
    first_day = timed(city.operator, "GET", f"{LOG}?from={moment(0)[:19]}Z&to={moment(DAY)[:19]}Z")
    assert (len(first_day["fixes"]), len(first_day["overruled"])) == (2 * DAY, DAY // 150)


with Server():
    run_flood()
