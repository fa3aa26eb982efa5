#!/usr/bin/env python3
"""Runs a busy month through the built server, with the largest figures that it accepts."""
import tempfile
import time
from concurrent.futures import ThreadPoolExecutor
from decimal import Decimal

from support.server import eventually, invite_partner, running_in, signed_in

SHIPMENTS = 1000
LARGEST = "99999999.99"
HIGHEST_LIMIT = "2999999999.70"
LONGEST_REASON = "𠮷" * 300


def add_shipment(forwarder, partner, number):
    """The forwarder collects the largest amount, and the partner pays it 30 times."""
    booking = {
        "reference": f"HAM-{number}",
        "customer": "Nordic Tools",
        "origin": "Ningbo",
        "destination": "Bremen",
        "departs_on": "2020-01-15",
    }
    shipment = forwarder.call("bookings/add", booking=booking)
    deal = {"mode": "sea", "origin": "Ningbo", "destination": "Bremen", "month": "2020-01"}
    blank = {"charges": [], "collected": "0"}
    in_full = [{"id": i, "name": "𠮷" * 60, "quoted": LARGEST} for i in range(30)]
    charges = [charge | {"paid": LARGEST} for charge in in_full]
    is_requoted = number % 4 == 3
    if is_requoted:
        charges[0]["quoted"] = "0"
    for office, entered in [(forwarder, {"collected": LARGEST}), (partner, {"charges": charges})]:
        office.call("sides/enter", id=shipment, deal=deal, change={"was": blank, "now": blank | entered})
        office.call("sides/set_final", id=shipment, deal=deal, seen=blank | entered, is_final=True)
    quote = forwarder.call("shipments/get", id=shipment)["theirs"]["quote"]
    forwarder.call("quotes/decline", seen=quote, reason=LONGEST_REASON)
    forwarder.call("quotes/accept", seen=quote, limit=HIGHEST_LIMIT)

    # Each gets the longest proposal. Half are accepted, some at a price, and the rest lapse at the close.
    wanted = booking | {name: "𠮷" * 60 for name in ["origin", "destination"]}
    forwarder.call("bookings/update", id=shipment, change={"was": booking, "now": wanted})
    if is_requoted:
        requote = {"seen": quote, "wanted": {"charges": in_full}, "reason": LONGEST_REASON}
        partner.call("requotes/ask", **requote)
        partner.call("requotes/withdraw", seen=partners_side(partner, shipment)["requote"])
        proposed = partner.call("shipments/get", id=shipment)["proposal"]
        partner.call("requotes/name_price", proposed=proposed, **requote)
        forwarder.call("requotes/accept", seen=partners_side(partner, shipment)["requote"], limit=HIGHEST_LIMIT)
        figures = partners_side(partner, shipment)["figures"]
        partner.call("sides/set_final", id=shipment, deal=deal, seen=figures, is_final=True)
    elif number % 2:
        partner.call("proposals/accept", seen=partner.call("shipments/get", id=shipment)["proposal"])


def partners_side(partner, shipment):
    return partner.call("shipments/get", id=shipment)["ours"]


def timed(client, export, **arguments):
    start = time.monotonic()
    result = client.call(export, **arguments)
    print(f"{export}: {(time.monotonic() - start) * 1000:.0f} ms")
    return result


def run_month(log):
    forwarder = eventually(lambda: signed_in("admin@example.com"))
    partner = invite_partner(forwarder, log)
    with ThreadPoolExecutor(8) as clerks:
        list(clerks.map(lambda number: add_shipment(forwarder, partner, number), range(SHIPMENTS)))

    assert timed(partner, "shipment_list/search", query={"search": "nordic"})["total"] == SHIPMENTS
    assert timed(partner, "overview/queues")["ours"]["count"] == SHIPMENTS // 2

    # The shipments whose proposals still wait are only renamed once the close has ended those.
    rows = forwarder.call("shipment_list/search", query={"filter": "status:proposed"})["rows"]
    renaming = {"seen": {"shipment_id": rows[0]["id"], "name": "Nordic Tools"}, "name": "𠮷" * 60}
    outcome = timed(forwarder, "customers/rename", **renaming)
    assert outcome["renamed"] == len(outcome["left"]) == SHIPMENTS // 2

    readiness = timed(forwarder, "closing/readiness", month="2020-01")
    timed(forwarder, "closing/close", seen=readiness["closable"])
    closed = timed(partner, "statements/get", month="2020-01")
    assert len(closed["lines"]) == SHIPMENTS
    assert timed(forwarder, "customers/rename", **renaming)["renamed"] == SHIPMENTS // 2
    renaming = {"seen": renaming["seen"] | {"name": "𠮷" * 60}, "name": "ﷺ" * 60}
    assert timed(forwarder, "customers/rename", **renaming)["renamed"] == SHIPMENTS
    named = {"forwarder": "𠮷" * 24, "partner": "ﷺ" * 24, "currency": "usd"}
    timed(partner, "partnership/update", change={"was": closed["terms"], "now": named})
    assert partner.call("statements/get", month="2020-01") == closed
    assert partner.call("overview/queues")["ours"]["count"] == 0

    # The partner is due its costs, less half of the loss and the odd cent.
    due = Decimal("1549999999.84") * SHIPMENTS
    assert Decimal(partner.call("statements/list")[0]["due"]) == due
    assert Decimal(forwarder.call("statements/list")[0]["due"]) == -due


with tempfile.TemporaryDirectory() as folder, running_in(folder) as log:
    run_month(log)
