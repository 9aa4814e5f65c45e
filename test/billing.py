#!/usr/bin/env python3
# Puts a great many claims on one bill through the built server, with the longest texts that it takes.
# Each is filed for the wrong address, and corrected. Set CLAIMS to try more.
import os
from concurrent.futures import ThreadPoolExecutor

from client import Server, call, hire, log_in_admin, timed, upload

CLAIMS = int(os.environ.get("CLAIMS", 2_000))
CLAIMS_PER_MEMBER = 1_000
PAID = 1_000_000
CAP = CLAIMS // 2 * PAID + 1
PERIOD = {"from": "2021-01-01T00:00:00Z", "to": "2021-01-02T00:00:00Z"}
OPERATOR, TRUCK, STORM = "o" * 64, "t" * 64, "s" * 64
NOTE = "x" * 4000


def slip(n):
    return f"{n}".ljust(64, "x")


def set_up(admin, dispatcher):
    call(admin, "PUT", f"/operators/{OPERATOR}", {"name": "Acme", "kind": "contractor", "storm_cap": CAP})
    call(admin, "PUT", f"/trucks/{TRUCK}", {"operator": OPERATOR})
    call(admin, "PUT", "/schedules/2020-01-01", {"mailbox_limit": PAID, "fence_per_foot": 1, "fence_limit": 1})
    call(dispatcher, "PUT", f"/storms/{STORM}", {"name": "A storm", "period": PERIOD})
    points = [{"lat": 45, "lon": -93.01}, {"lat": 45, "lon": -92.99}]
    upload(admin, "/roads", "roads", [{"id": "oak", "name": "Oak Road", "points": points}])
    site = {"road": "oak", "location": {"lat": 44.99995, "lon": -93}}
    houses = ({"id": f"p{n}", "address": f"{n} Oak".ljust(200, "x"), "site": site} for n in range(CLAIMS))
    upload(admin, "/properties", "properties", houses)
    slips = ({"id": slip(n), "address": f"{n} Elm".ljust(200, "x"), "site": site} for n in range(CLAIMS))
    upload(admin, "/properties", "properties", slips)


def run_billing(server):
    admin = log_in_admin()
    dispatcher, adjuster, supervisor = (
        hire(admin, job, {"job": job}) for job in ["dispatcher", "adjuster", "supervisor"]
    )
    set_up(admin, dispatcher)
    operator = hire(admin, "al", {"job": "operator", "operator": OPERATOR})
    residents = [hire(admin, f"ann{n}", {"job": "resident"}) for n in range(0, CLAIMS, CLAIMS_PER_MEMBER)]

    def pay_claim(n):
        report = {
            "storm": STORM, "property": slip(n), "kind": "mailbox", "period": PERIOD,
            "description": NOTE, "amount_claimed": PAID, "payee": {"name": "Ann", "contact": "555-0100"},
        }
        id = call(residents[n // CLAIMS_PER_MEMBER], "POST", "/claims", report)["id"]
        send = timed if n == CLAIMS - 1 else call
        send(dispatcher, "POST", f"/claims/{id}/property", {"property": f"p{n}", "note": NOTE})
        call(dispatcher, "POST", f"/claims/{id}/confirm", {"truck": TRUCK, "direction": "forward", "note": "x"})
        call(operator, "POST", f"/claims/{id}/accept")
        return call(adjuster, "POST", f"/claims/{id}/pay", {"repair_cost": PAID})["outcome"]["at"], id

    with ThreadPoolExecutor(8) as pool:
        payments = sorted(pool.map(pay_claim, range(CLAIMS)))

    bill = timed(adjuster, "POST", f"/operators/{OPERATOR}/bills")
    assert [line["claim"] for line in bill["lines"]] == [id for _, id in payments]
    assert all(" Oak" in line["address"] for line in bill["lines"])
    assert bill["total"] == CAP
    path = f"/bills/{bill['id']}"
    reference = "r" * 200
    assert timed(adjuster, "POST", f"{path}/repay", {"amount": CAP, "reference": reference})["balance"] == 0
    timed(supervisor, "POST", f"{path}/reverse", {"reference": reference, "note": NOTE})
    voided = timed(supervisor, "POST", f"{path}/void", {"note": NOTE})
    again = timed(adjuster, "POST", f"/operators/{OPERATOR}/bills")
    assert again["lines"] == bill["lines"]

    # It's all still there after a kill.
    server.kill()
    server.start()
    assert timed(operator, "GET", path) == voided
    assert timed(operator, "GET", "/bills")["items"][0] == again
    costs = timed(supervisor, "GET", "/costs")
    assert costs["paid"] == CLAIMS * PAID
    assert costs["operators"] == [
        {"operator": OPERATOR, "billed": CAP, "unbilled": 0, "absorbed": CLAIMS * PAID - CAP}
    ]
    server.stop()


with Server() as server:
    run_billing(server)
