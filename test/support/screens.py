"""Fills the books through the built server, and opens its screens in Chromium to measure them."""
import json
from contextlib import contextmanager
from pathlib import Path

from .server import PORT, eventually, invite_partner, signed_in

A4_WIDTH = 718
MEASURING = [Path(__file__).with_name(name).read_text() for name in ["unreadable.js", "labels.js"]]


def two_offices(log, forwarder_name, partner_name, currency):
    forwarder = eventually(lambda: signed_in("admin@example.com"))
    terms = forwarder.call("account/me")["terms"]
    named = {"forwarder": forwarder_name, "partner": partner_name, "currency": currency}
    forwarder.call("partnership/update", change={"was": terms, "now": named})
    return forwarder, invite_partner(forwarder, log)


def save_final(office, id, figures):
    ours = office.call("shipments/get", id=id)["ours"]
    deal = ours["quote"]["deal"]
    office.call("sides/enter", id=id, deal=deal, change={"was": ours["figures"], "now": figures})
    office.call("sides/set_final", id=id, deal=deal, seen=figures, is_final=True)


def accept_quote(office, id):
    """Accepts the other office's, if it has any charges."""
    theirs = office.call("shipments/get", id=id)["theirs"]
    if theirs["quote"]["charges"]:
        office.call("quotes/accept", seen=theirs["quote"], limit=theirs["limit"]["total"])


def book_final(offices, reference, departs_on, sides, is_accepted=True):
    booking = {"reference": reference, "customer": "Nordic Tools", "origin": "Ningbo", "destination": "Bremen"}
    id = offices[0].call("bookings/add", booking=booking | {"departs_on": departs_on})
    for office, figures in zip(offices, sides):
        save_final(office, id, figures)
    for office in offices if is_accepted else []:
        accept_quote(office, id)
    return id


def close(manager, month):
    manager.call("closing/close", seen=manager.call("closing/readiness", month=month)["closable"])


def visit(tab, reader, address):
    name, value = reader.cookie.split("=", 1)
    tab.send("Network.setCookie", name=name, value=value, url=f"http://127.0.0.1:{PORT}")
    tab.send("Page.navigate", url=f"http://127.0.0.1:{PORT}{address}")

    # The page before may have the same address, but it has the scripts already.
    eventually(lambda: tab.run("!window.labeledAmounts && !!document.querySelector('.figure')"))
    for script in MEASURING:
        tab.run(script)


@contextmanager
def on_paper(tab):
    tab.send("Emulation.setEmulatedMedia", media="print")
    yield
    tab.send("Emulation.setEmulatedMedia", media="")


def labeled_amounts(tab, currency, tables):
    """Gives each amount in the tables that match the selector, with its label and any fault in that."""
    return tab.run(f"labeledAmounts('{currency}', '{tables}', {json.dumps(tab.drawn_before('td'))})")
