#!/usr/bin/env python3
"""Reads a statement's line in Chromium, with each amount's label, from a phone to a laptop and on paper.

A scene can't see a card's labels, since a style sheet draws them.
"""
import tempfile
from contextlib import contextmanager

from support.chromium import open_tab
from support.screens import A4_WIDTH, book_final, close, labeled_amounts, on_paper, save_final, two_offices, visit
from support.server import running_in

WIDTHS = [360, 390, 768, 800, 1280]
LABELS = ["Shared profit", "Your overrun", "Their overrun", "You earn", "You hold", "Due to you"]
DEPARTURE = "2026-11-10"


@contextmanager
def offices_in(currency):
    with tempfile.TemporaryDirectory() as folder, running_in(folder) as log:
        yield two_offices(log, "Hamburg", "Shanghai", currency)


def one_charge(quoted, paid, collected="0"):
    return {"charges": [{"id": 1, "name": "Freight", "quoted": quoted, "paid": paid}], "collected": collected}


def expect_line(tab, currency, reference, amounts):
    expected = [{"label": label, "amount": amount, "fault": None} for label, amount in zip(LABELS, amounts)]

    def expect_at(width):
        tab.resize(width)
        line = labeled_amounts(tab, currency, ".lines table")
        assert line == expected, (width, line)
        faults = tab.run(f"[...unreadableAmounts('{currency}'), ...unreadableReferences('{reference}')]")
        assert not faults, (width, faults)

    for width in WIDTHS:
        expect_at(width)
    with on_paper(tab):
        expect_at(A4_WIDTH)


def read_open_closed_and_corrected(tab):
    with offices_in("usd") as (hamburg, shanghai):
        sides = [one_charge("400", "400", collected="3000"), one_charge("2000", "2450")]
        id = book_final([hamburg, shanghai], "HAM-1", DEPARTURE, sides)
        visit(tab, hamburg, "/statements/2026-11")
        expect_line(tab, "usd", "HAM-1", ["$600.00", "$0.00", "-$450.00", "$300.00", "$2,600.00", "-$2,300.00"])

        close(hamburg, "2026-11")
        visit(tab, shanghai, "/statements/2026-11")
        expect_line(tab, "usd", "HAM-1", ["$600.00", "-$450.00", "$0.00", "-$150.00", "-$2,450.00", "$2,300.00"])

        save_final(shanghai, id, one_charge("2000", "1900"))
        visit(tab, hamburg, "/statements/2026-12")
        expect_line(tab, "usd", "HAM-1", ["$100.00", "$0.00", "$450.00", "$50.00", "$0.00", "$50.00"])


def read_longest(tab):
    with offices_in("aed") as offices:
        sides = [one_charge("99999999.99", "99999999.99"), {"charges": [], "collected": "0"}]
        book_final(offices, "W" * 30, DEPARTURE, sides)
        visit(tab, offices[0], "/statements/2026-11")
        loss, nothing = "-AED 99,999,999.99", "AED 0.00"
        expect_line(tab, "aed", "W" * 30, [loss, nothing, nothing, "-AED 49,999,999.99", loss, "AED 50,000,000.00"])


if __name__ == "__main__":
    with open_tab() as tab:
        read_open_closed_and_corrected(tab)
        read_longest(tab)
