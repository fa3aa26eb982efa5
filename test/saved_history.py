#!/usr/bin/env python3
"""Starts the built server on data from the last release whose code had the saved names of the deeds.

That release wrote support/before_deed_names.tar.gz. On HAM-1, Shanghai asked to share 450, and
Hamburg declined and then agreed. Hamburg proposed air three times, and that was withdrawn, declined
and accepted. November 2026 was then closed, and Shanghai was renamed Ningbo.
"""
from support.server import eventually, running_in, signed_in, unpacked

BY_SEA = {
    "reference": "HAM-1",
    "customer": "Nordic Tools",
    "origin": "Ningbo",
    "destination": "Bremen",
    "mode": "sea",
    "departs_on": "2026-11-10",
}
TO_AIR = [BY_SEA, {"new_details": BY_SEA | {"mode": "air"}}]
NEWEST_DEEDS = [
    {"settled": "2026-11"},
    {"accepted": TO_AIR},
    {"proposed": TO_AIR},
    {"turned_down": TO_AIR + ["It's too heavy"]},
    {"proposed": TO_AIR},
    {"withdrew": TO_AIR},
    {"proposed": TO_AIR},
    {"agreed": "450.00"},
    {"declined": ["450.00", "It was announced"]},
    {"asked": ["450.00", "Storage"]},
]

with unpacked("before_deed_names.tar.gz") as folder, running_in(folder):
    partner = eventually(lambda: signed_in("wei@example.com"))
    id = partner.call("shipment_list/search", query={})["rows"][0]["id"]
    deeds = [entry["deed"] for entry in partner.call("shipments/history", id=id)]
    assert deeds[: len(NEWEST_DEEDS)] == NEWEST_DEEDS, deeds
    assert partner.call("statements/get", month="2026-11")["terms"]["partner"] == "Shanghai"
    assert partner.call("account/me")["terms"]["partner"] == "Ningbo"
