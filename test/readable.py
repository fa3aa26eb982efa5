#!/usr/bin/env python3
"""Reads the largest amounts and the longest references on every screen, in Chromium.

A scene can only measure elements, and an amount is often part of a sentence.
"""
import re
import sys
import tempfile
from pathlib import Path

from support.chromium import open_tab
from support.server import PASSWORD, PORT, Client, eventually, running_in, signed_in

# Amounts are at their widest in dirhams. slow/each_currency.sh passes all the currencies.
CURRENCIES = sys.argv[1:] or ["aed"]

# The layout changes just above 640 and 1,088.
WIDTHS = [360, 641, 800, 1089, 1280, 1920]
A4_WIDTH = 718
LARGEST = "99999999.99"
MEASURING = (Path(__file__).resolve().parent / "support/unreadable.js").read_text()


def two_offices(log, currency):
    forwarder = eventually(lambda: signed_in("admin@example.com"))
    terms = forwarder.call("account/me")["terms"]
    named = {"forwarder": "Hamburger Spedition GmbH", "partner": "Shanghai Freight Trading", "currency": currency}
    forwarder.call("partnership/update", change={"was": terms, "now": named})
    forwarder.call("people/invite", name="Wei", email="wei@example.com", office="partner", role="admin")
    link = eventually(lambda: re.search(r"/reset#(\w+)", log.read_text()))
    Client().call("reset/set_password", code=link[1], password=PASSWORD)
    return forwarder, signed_in("wei@example.com")


def charges(quoted_count):
    """All 30 are paid at the largest amount, and the rest were quoted at nothing."""
    return [
        {"id": i, "name": "Freight", "quoted": LARGEST if i < quoted_count else "0", "paid": LARGEST}
        for i in range(30)
    ]


def book(offices, code, departs_on, is_accepted):
    """Each office is final, a billion or two over its quote."""
    reference = code.rjust(30, "W")
    booking = {"reference": reference, "customer": "Nordic Tools", "origin": "Ningbo", "destination": "Bremen"}
    id = offices[0].call("bookings/add", booking=booking | {"departs_on": departs_on})
    for office, quoted_count in zip(offices, [19, 1]):
        ours = office.call("shipments/get", id=id)["ours"]
        figures, deal = {"charges": charges(quoted_count), "collected": LARGEST}, ours["quote"]["deal"]
        office.call("sides/enter", id=id, deal=deal, change={"was": ours["figures"], "now": figures})
        office.call("sides/set_final", id=id, deal=deal, seen=figures, is_final=True)
    for office in offices if is_accepted else []:
        theirs = office.call("shipments/get", id=id)["theirs"]
        office.call("quotes/accept", seen=theirs["quote"], limit=theirs["limit"]["total"])
    return id


def fill_books(offices):
    """Gives each address, with the buttons there that open a form or a question with amounts."""
    forwarder, partner = offices
    for number in range(12):
        book(offices, f"A{number}", "2020-01-15", is_accepted=True)
        book(offices, f"B{number}", "2020-02-15", is_accepted=True)
    forwarder.call("closing/close", seen=forwarder.call("closing/readiness", month="2020-01")["closable"])

    # The open month warns of this one by its reference.
    asked_about = book(offices, "C", "2020-02-15", is_accepted=True)
    overrun = partner.call("shipments/get", id=asked_about)["ours"]["overrun"]
    partner.call("overruns/ask", seen=overrun, reason="Storage")

    disputed = book(offices, "X", "2020-02-15", is_accepted=False)
    side = partner.call("shipments/get", id=disputed)["ours"]
    partner.call("overruns/ask", seen=side["overrun"], reason="Storage")
    wanted = [{name: charge[name] for name in ["id", "name", "quoted"]} for charge in charges(30)]
    partner.call("requotes/ask", seen=side["quote"], wanted={"charges": wanted}, reason="Fuel")
    return {
        "/": [],
        "/shipments": [],
        "/statements": [],
        "/statements/2020-01": ["Confirm payment"],
        "/statements/2020-02": ["Close the month"],
        f"/shipments/{disputed}": [
            *["Accept the quote", "Decline the quote", "Accept the requote", "Decline the requote"],
            *["Agree to share", "Ask Shanghai", "Edit figures", "Requote"],
        ],
    }


def faults_at(widths, tab, currency, place):
    for width in widths:
        tab.resize(width)
        faults = tab.run(f"unreadableAmounts('{currency}')")
        if place.startswith("/") and place != "/statements":
            faults += tab.run("unreadableReferences('W{27}...')")
        for fault in sorted(set(faults)):
            yield f"{place}, at {width}: {fault}"


def faults_on(tab, currency, address, buttons):
    tab.send("Page.navigate", url=f"http://127.0.0.1:{PORT}{address}")
    eventually(lambda: tab.run(f"location.pathname == '{address}' && !!document.querySelector('.figure')"))
    tab.run(MEASURING)
    yield from faults_at(WIDTHS, tab, currency, address)
    if address.startswith("/statements/"):
        tab.send("Emulation.setEmulatedMedia", media="print")
        yield from faults_at([A4_WIDTH], tab, currency, f"{address} on paper")
        tab.send("Emulation.setEmulatedMedia", media="")
    for label in buttons:
        tab.run(f"[...document.querySelectorAll('button')].find(it => it.innerText.startsWith('{label}')).click()")
        eventually(lambda: tab.run("!!document.querySelector('dialog[open]')"))
        tab.run("screen().getAnimations().forEach(opening => opening.finish())")
        yield from faults_at(WIDTHS, tab, currency, label)
        tab.run("[...screen().querySelectorAll('button')].find(it => it.innerText == 'Cancel').click()")
        eventually(lambda: tab.run("!document.querySelector('dialog[open]')"))


def faults_in(tab, currency):
    with tempfile.TemporaryDirectory() as folder, running_in(folder) as log:
        offices = two_offices(log, currency)
        screens = fill_books(offices)
        name, value = offices[0].cookie.split("=", 1)
        tab.send("Network.setCookie", name=name, value=value, url=f"http://127.0.0.1:{PORT}")
        for address, buttons in screens.items():
            yield from faults_on(tab, currency, address, buttons)
        tab.send("Page.navigate", url="about:blank")


if __name__ == "__main__":
    with open_tab() as tab:
        faults = [fault for currency in CURRENCIES for fault in faults_in(tab, currency)]
    assert not faults, "\n".join([f"{len(faults)} can't be read:", *faults[:50]])
