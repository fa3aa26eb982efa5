#!/usr/bin/env python3
"""Runs a busy month through the built server, with the largest figures that it accepts."""
import http.client
import json
import os
import re
import subprocess
import tempfile
import time
from concurrent.futures import ThreadPoolExecutor
from decimal import Decimal
from pathlib import Path

SHIPMENTS = 1000
LARGEST = "99999999.99"
PASSWORD = "a-long-enough-password"
PORT = int(os.environ["PORT"])


class Client:
    cookie = ""

    def call(self, export, **arguments):
        connection = http.client.HTTPConnection("127.0.0.1", PORT, timeout=60)
        headers = {
            "content-type": "application/json",
            "origin": f"http://127.0.0.1:{PORT}",
            "cookie": self.cookie,
        }
        connection.request("POST", f"/_calls/{export}", json.dumps(arguments), headers)
        reply = connection.getresponse()
        body = reply.read()
        connection.close()
        assert reply.status < 300, (export, reply.status, body)
        self.cookie = reply.getheader("set-cookie", self.cookie).split(";")[0]
        return json.loads(body or "null", parse_float=str)


def eventually(attempt):
    for _ in range(300):
        try:
            if result := attempt():
                return result
        except ConnectionError:
            pass
        time.sleep(0.1)
    raise TimeoutError("the server didn't get there in 30 seconds")


def signed_in(email):
    client = Client()
    client.call("account/sign_in", email=email, password=PASSWORD)
    return client


def invite_partner(admin, log):
    admin.call("people/invite", name="Wei", email="wei@example.com", office="partner", role="admin")
    link = eventually(lambda: re.search(r"/reset#(\w+)", log.read_text()))
    Client().call("reset/set_password", code=link[1], password=PASSWORD)
    return signed_in("wei@example.com")


def add_shipment(forwarder, partner, number):
    """The forwarder collects the largest amount, and the partner pays it 30 times."""
    booking = {
        "reference": f"HAM-{number}",
        "customer": "Nordic Tools",
        "origin": "Ningbo",
        "destination": "Bremen",
        "departs_on": "2020-01-15",
    }
    shipment = forwarder.call("bookings/add", booking=booking)
    deal = {"mode": "sea", "origin": "Ningbo", "destination": "Bremen", "month": "2020-01"}
    blank = {"charges": [], "collected": "0"}
    charges = [{"id": i, "name": "Freight", "quoted": LARGEST, "paid": LARGEST} for i in range(30)]
    for office, entered in [(forwarder, {"collected": LARGEST}), (partner, {"charges": charges})]:
        office.call("sides/enter", id=shipment, deal=deal, change={"was": blank, "now": blank | entered})
        office.call("sides/set_final", id=shipment, deal=deal, seen=blank | entered, is_final=True)
    forwarder.call("quotes/accept", seen=forwarder.call("shipments/get", id=shipment)["theirs"]["quote"])

    # Each gets the longest proposal. Half are accepted, and the rest lapse at the close.
    wanted = booking | {name: "𠮷" * 60 for name in ["origin", "destination"]}
    forwarder.call("bookings/update", id=shipment, change={"was": booking, "now": wanted})
    if number % 2:
        partner.call("proposals/accept", seen=partner.call("shipments/get", id=shipment)["proposal"])


def timed(client, export, **arguments):
    start = time.monotonic()
    result = client.call(export, **arguments)
    print(f"{export}: {(time.monotonic() - start) * 1000:.0f} ms")
    return result


def run_month(log):
    forwarder = eventually(lambda: signed_in("admin@example.com"))
    partner = invite_partner(forwarder, log)
    with ThreadPoolExecutor(8) as clerks:
        list(clerks.map(lambda number: add_shipment(forwarder, partner, number), range(SHIPMENTS)))

    assert timed(partner, "shipment_list/search", query={"search": "nordic"})["total"] == SHIPMENTS
    assert timed(partner, "overview/queues")["ours"]["count"] == SHIPMENTS // 2
    readiness = timed(forwarder, "closing/readiness", month="2020-01")
    timed(forwarder, "closing/close", seen=readiness["closable"])
    assert len(timed(partner, "statements/get", month="2020-01")["lines"]) == SHIPMENTS
    assert partner.call("overview/queues")["ours"]["count"] == 0

    # The partner is due its costs, less half of the loss and the odd cent.
    due = Decimal("1549999999.84") * SHIPMENTS
    assert Decimal(partner.call("statements/list")[0]["due"]) == due
    assert Decimal(forwarder.call("statements/list")[0]["due"]) == -due


with tempfile.TemporaryDirectory() as folder:
    log = Path(folder, "server.log")
    settings = {"ADMIN_EMAIL": "admin@example.com", "ADMIN_PASSWORD": PASSWORD, "SMTP": "log"}
    with log.open("w") as output:
        server = subprocess.Popen(
            os.environ["PROGRAM"], cwd=folder, env=os.environ | settings, stdout=output, stderr=output
        )
    try:
        run_month(log)
    finally:
        server.terminate()
        server.wait()
