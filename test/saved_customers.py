#!/usr/bin/env python3
"""Starts the built server on data from the last release in which no customer could be renamed.

That release wrote support/before_renames.tar.gz. The forwarder booked HAM-1 for "Nordik Tools" and
HAM-2 for "NORDIK TOOLS", which are on the closed statement for November 2026. HAM-3 is for "Nordik
Tools" too, and is ready for December. The partner is due 2,300 on each.
"""
from support.server import eventually, running_in, signed_in, unpacked


def lines_of(client, month):
    return [(line["customer"], line["due"]) for line in client.call("statements/get", month=month)["lines"]]


def rename_saved_customer():
    forwarder = eventually(lambda: signed_in("admin@example.com"))
    first = forwarder.call("shipment_list/search", query={"sort": "reference"})["rows"][0]
    seen = forwarder.call("shipments/get", id=first["id"])["customer"]

    # The page can't send these, but another caller can.
    for name in ["", " ", "x" * 61]:
        forwarder.call("customers/rename", refused_with=400, seen=seen, name=name)

    assert forwarder.call("customers/rename", seen=seen, name="Nordic Tools") == {"renamed": 3, "left": []}


def check_renamed():
    partner = eventually(lambda: signed_in("wei@example.com"))
    rows = partner.call("shipment_list/search", query={"search": "Nordic", "sort": "reference"})["rows"]
    assert [row["status"] for row in rows] == ["settled", "settled", "ready"]
    assert lines_of(partner, "2026-11") == [("Nordik Tools", "2300.00"), ("NORDIK TOOLS", "2300.00")]
    assert lines_of(partner, "2026-12") == [("Nordic Tools", "2300.00")]


with unpacked("before_renames.tar.gz") as folder:
    with running_in(folder):
        rename_saved_customer()
        check_renamed()
    with running_in(folder):
        check_renamed()
