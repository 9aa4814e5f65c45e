# Sets up a city for the scripts beside this file. Its streets are a grid, and Ann's mailbox is 6 m south of
# the middle of the block's side that runs east from the center.
from types import SimpleNamespace

from client import call, hire, log_in_admin, upload
from sketch import DAY, at, moment

BLOCK = 100  # meters
MAILBOX = (BLOCK / 2, -6)


def streets(half_width, step):
    along = range(-half_width, half_width + 1, step)
    for across in range(-half_width, half_width + 1, BLOCK):
        yield {"id": f"e{across}", "name": "Street", "points": [at(s, across) for s in along]}
        yield {"id": f"n{across}", "name": "Avenue", "points": [at(across, s) for s in along]}


def set_up_city(half_width, step):
    """Returns each member's token. A street has a point every `step` meters."""
    admin = log_in_admin()
    call(admin, "PUT", "/operators/acme", {"name": "Acme", "kind": "contractor"})
    city = SimpleNamespace(
        admin=admin,
        dispatcher=hire(admin, "dana", {"job": "dispatcher"}),
        operator=hire(admin, "al", {"job": "operator", "operator": "acme"}),
        resident=hire(admin, "ann", {"job": "resident"}),
    )
    upload(admin, "/roads", "roads", streets(half_width, step))
    home = {"id": "home", "address": "1 Main Street", "site": {"road": "e0", "location": at(*MAILBOX)}}
    call(admin, "POST", "/properties", {"properties": [home]})
    period = {"from": moment(0), "to": moment(31 * DAY)}
    call(city.dispatcher, "PUT", "/storms/big", {"name": "The big one", "period": period})
    return city


def file_claim(city, days):
    """Files for the storm's first days, and returns the claim's path."""
    report = {
        "storm": "big", "property": "home", "kind": "mailbox",
        "period": {"from": moment(0), "to": moment(days * DAY)},
        "description": "It's in the ditch.", "amount_claimed": 120,
        "payee": {"name": "Ann", "contact": "555-0100"},
    }
    return "/claims/" + call(city.resident, "POST", "/claims", report)["id"]
