#!/usr/bin/env python3
"""Reads the largest amounts, their labels and the longest references on every screen, in Chromium.

A scene can only measure elements, and an amount is often part of a sentence.
"""
import sys
import tempfile

from support.chromium import open_tab
from support.screens import (
    A4_WIDTH, accept_quote, book_final, close, labeled_amounts, on_paper, save_final, two_offices, visit,
)
from support.server import eventually, running_in

# Amounts are at their widest in dirhams. slow/each_currency.sh passes all the currencies.
CURRENCIES = sys.argv[1:] or ["aed"]

# The layout changes just above 640, 768 and 1,088.
WIDTHS = [360, 641, 768, 769, 800, 1089, 1280, 1920]

# Chromium shrinks a page that's up to this wide onto A4, and cuts off the rest.
SHRUNK_WIDTH = A4_WIDTH * 3 // 2
LARGEST = "99999999.99"


def charges(quoted_count):
    """All 30 are paid at the largest amount, and the rest were quoted at nothing."""
    return [
        {"id": i, "name": "Freight", "quoted": LARGEST if i < quoted_count else "0", "paid": LARGEST}
        for i in range(30)
    ]


def book(offices, code, departs_on, is_accepted):
    """Each office is final, a billion or two over its quote."""
    sides = [{"charges": charges(quoted_count), "collected": LARGEST} for quoted_count in [19, 1]]
    return book_final(offices, code.rjust(30, "W"), departs_on, sides, is_accepted)


def fill_books(offices):
    """Gives each address, with the buttons there that open a form or a question with amounts."""
    forwarder, partner = offices
    for number in range(12):
        settled = book(offices, f"A{number}", "2020-01-15", is_accepted=True)
        book(offices, f"B{number}", "2020-02-15", is_accepted=True)
    close(forwarder, "2020-01")

    # The open month has a correction of this one.
    save_final(partner, settled, {"charges": [charge | {"paid": "0"} for charge in charges(1)], "collected": "0"})

    # The open month warns of this one by its reference.
    asked_about = book(offices, "C", "2020-02-15", is_accepted=True)
    overrun = partner.call("shipments/get", id=asked_about)["ours"]["overrun"]
    partner.call("overruns/ask", seen=overrun, reason="Storage")

    disputed = book(offices, "X", "2020-02-15", is_accepted=False)
    side = partner.call("shipments/get", id=disputed)["ours"]
    partner.call("overruns/ask", seen=side["overrun"], reason="Storage")
    wanted = [{name: charge[name] for name in ["id", "name", "quoted"]} for charge in charges(30)]
    partner.call("requotes/ask", seen=side["quote"], wanted={"charges": wanted}, reason="Fuel")
    return {
        "/": [],
        "/shipments": [],
        "/statements": [],
        "/statements/2020-01": ["Confirm payment"],
        "/statements/2020-02": ["Close the month"],
        f"/shipments/{disputed}": [
            *["Accept the quote", "Decline the quote", "Accept the requote", "Decline the requote"],
            *["Agree to share", "Ask Shanghai", "Edit figures", "Requote"],
        ],
    }


def book_longest_names(offices):
    """Its status has the partner's name, since it's waiting for their figures."""
    forwarder, partner = offices
    longest = "M" * 60
    names = {"reference": "Y".rjust(30, "W"), "customer": longest, "origin": longest, "destination": longest}
    id = forwarder.call("bookings/add", booking=names | {"departs_on": "2020-03-15"})
    save_final(forwarder, id, {"charges": [charge | {"name": "W" * 60} for charge in charges(30)], "collected": "0"})
    accept_quote(partner, id)
    return id


def faults_at(widths, tab, currency, place):
    for width in widths:
        tab.resize(width)
        faults = tab.run(f"unreadableAmounts('{currency}')")
        labeled = labeled_amounts(tab, currency, "table")
        faults += [f"the label '{it['label']}' {it['fault']}" for it in labeled if it["fault"]]
        if place.startswith("/") and place.split()[0] != "/statements":
            faults += tab.run("unreadableReferences('W{27}...')")
        for fault in sorted(set(faults)):
            yield f"{place}, at {width}: {fault}"


def faults_on_paper(tab, currency, address):
    # A statement is made to be printed, so it has to fit as it is.
    width = A4_WIDTH if address.startswith("/statements/") else SHRUNK_WIDTH
    with on_paper(tab):
        yield from faults_at([width], tab, currency, f"{address} on paper")


def faults_on(tab, reader, currency, address, buttons):
    visit(tab, reader, address)
    yield from faults_at(WIDTHS, tab, currency, address)
    yield from faults_on_paper(tab, currency, address)
    for label in buttons:
        tab.run(f"[...document.querySelectorAll('button')].find(it => it.innerText.startsWith('{label}')).click()")
        eventually(lambda: tab.run("!!document.querySelector('dialog[open]')"))
        tab.run("screen().getAnimations().forEach(opening => opening.finish())")
        yield from faults_at(WIDTHS, tab, currency, label)
        tab.run("[...screen().querySelectorAll('button')].find(it => it.innerText == 'Cancel').click()")
        eventually(lambda: tab.run("!document.querySelector('dialog[open]')"))


def faults_in(tab, currency):
    with tempfile.TemporaryDirectory() as folder, running_in(folder) as log:
        offices = two_offices(log, "Hamburger Spedition GmbH", "Shanghai Freight Trading", currency)
        for address, buttons in fill_books(offices).items():
            yield from faults_on(tab, offices[0], currency, address, buttons)
            yield from faults_on(tab, offices[1], currency, address, buttons=[])
        for address in ["/shipments", f"/shipments/{book_longest_names(offices)}"]:
            visit(tab, offices[0], address)
            yield from faults_on_paper(tab, currency, address)
        tab.send("Page.navigate", url="about:blank")


if __name__ == "__main__":
    with open_tab() as tab:
        faults = [fault for currency in CURRENCIES for fault in faults_in(tab, currency)]
    assert not faults, "\n".join([f"{len(faults)} can't be read:", *faults[:50]])
