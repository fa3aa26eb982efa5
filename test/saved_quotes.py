#!/usr/bin/env python3
"""Starts the built server on data from the last release in which a quote needed no answer.

That release wrote support/before_answers.tar.gz. The forwarder booked three shipments for November
2026, and on each it quoted and paid 400, collected 3,000 and is final. On HAM-1 the partner quoted
and paid 2,000 and is final, on HAM-2 it quoted 2,000, unpaid, and on HAM-3 it has entered nothing.
"""
from support.server import eventually, running_in, signed_in, unpacked


def check_saved_quotes():
    forwarder = eventually(lambda: signed_in("admin@example.com"))
    partner = signed_in("wei@example.com")
    rows = partner.call("shipment_list/search", query={"sort": "reference"})["rows"]
    assert [(row["status"], row.get("due")) for row in rows] == [
        ("ready", "2300.00"),
        ("needs_figures", "2300.00"),
        ("needs_figures", None),
    ]
    assert forwarder.call("overview/queues")["ours"]["count"] == 0
    for row in rows:
        file = partner.call("shipments/get", id=row["id"])
        assert "open_quote" not in file["ours"] | file["theirs"]
        assert file["is_deal_fixed"]
        assert partner.call("shipments/history", id=row["id"])[-1]["deed"] == "booked"

    forwarder.call("closing/close", seen=forwarder.call("closing/readiness", month="2026-11")["closable"])
    assert [line["due"] for line in partner.call("statements/get", month="2026-11")["lines"]] == ["2300.00"]

    # A saved quote stays accepted through an edit, but a first quote on a saved shipment waits.
    paid = {"charges": [{"id": 1, "name": "Freight", "quoted": "2000", "paid": "2000"}], "collected": "0"}
    for row, status in [(rows[1], "ready"), (rows[2], "needs_answer")]:
        ours = partner.call("shipments/get", id=row["id"])["ours"]
        shown = {"id": row["id"], "deal": ours["quote"]["deal"]}
        partner.call("sides/enter", change={"was": ours["figures"], "now": paid}, **shown)
        partner.call("sides/set_final", seen=paid, is_final=True, **shown)
        assert forwarder.call("shipments/get", id=row["id"])["status"] == status


with unpacked("before_answers.tar.gz") as folder:
    with running_in(folder):
        check_saved_quotes()
