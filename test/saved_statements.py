#!/usr/bin/env python3
"""Starts the built server on data from the last release in which a closed statement had no names.

That release wrote support/before_closed_names.tar.gz. Hamburg is the forwarder, and Shanghai the
partner. HAM-1 is on the closed statement for November 2026. On HAM-2 and HAM-3, Hamburg was final
with no charges and had accepted Shanghai's quote of 2,000, and both were canceled. Shanghai then
restored HAM-3, paid the 2,000 and is final.
"""
from support.server import eventually, running_in, signed_in, unpacked

SAVED = {"forwarder": "Hamburg", "partner": "Shanghai", "currency": "usd"}
SWAPPED = SAVED | {"forwarder": "Shanghai", "partner": "Hamburg"}


def check_names(client, present):
    assert client.call("statements/get", month="2026-11")["terms"] == SAVED
    assert client.call("statements/get", month="2026-12")["terms"] == present


def check_restoring(forwarder, partner):
    rows = forwarder.call("shipment_list/search", query={"sort": "reference"})["rows"]
    assert [row["status"] for row in rows] == ["settled", "canceled", "ready"]
    partner.call("bookings/restore", id=rows[1]["id"])
    assert [row["reference"] for row in forwarder.call("overview/queues")["ours"]["first"]] == ["HAM-2"]
    assert [line["reference"] for line in partner.call("statements/get", month="2026-12")["lines"]] == ["HAM-3"]


with unpacked("before_closed_names.tar.gz") as folder:
    with running_in(folder):
        partner = eventually(lambda: signed_in("wei@example.com"))
        check_names(partner, SAVED)
        check_restoring(signed_in("admin@example.com"), partner)
        partner.call("partnership/update", change={"was": SAVED, "now": SWAPPED})
        check_names(partner, SWAPPED)
    with running_in(folder):
        partner = eventually(lambda: signed_in("wei@example.com"))
        partner.call("payments/confirm", month="2026-11")
        check_names(partner, SWAPPED)
