"""Starts the built server, and calls its exports."""
import http.client
import json
import os
import re
import subprocess
import tempfile
import time
from contextlib import contextmanager
from pathlib import Path

PASSWORD = "a-long-enough-password"
PORT = int(os.environ["PORT"])


class Client:
    cookie = ""

    def call(self, export, refused_with=None, **arguments):
        connection = http.client.HTTPConnection("127.0.0.1", PORT, timeout=60)
        headers = {
            "content-type": "application/json",
            "origin": f"http://127.0.0.1:{PORT}",
            "cookie": self.cookie,
        }
        connection.request("POST", f"/_calls/{export}", json.dumps(arguments), headers)
        reply = connection.getresponse()
        body = reply.read()
        connection.close()
        is_as_expected = reply.status == refused_with if refused_with else reply.status < 300
        assert is_as_expected, (export, reply.status, body)
        self.cookie = reply.getheader("set-cookie", self.cookie).split(";")[0]
        return json.loads(body or "null", parse_float=str)


def eventually(attempt):
    for _ in range(300):
        try:
            if result := attempt():
                return result
        except ConnectionError:
            pass
        time.sleep(0.1)
    raise TimeoutError("the server didn't get there in 30 seconds")


def signed_in(email):
    client = Client()
    client.call("account/sign_in", email=email, password=PASSWORD)
    return client


def invite_partner(admin, log):
    """Makes Wei the partner's admin, by the link in the server's log, and signs him in."""
    admin.call("people/invite", name="Wei", email="wei@example.com", office="partner", role="admin")
    link = eventually(lambda: re.search(r"/reset#(\w+)", log.read_text()))
    Client().call("reset/set_password", code=link[1], password=PASSWORD)
    return signed_in("wei@example.com")


@contextmanager
def unpacked(archive):
    """Gives a temporary folder with the data that an earlier release left in this archive."""
    with tempfile.TemporaryDirectory() as folder:
        saved = Path(__file__).with_name(archive)
        subprocess.run(["tar", "-xzf", saved, "--no-same-owner", "-C", folder], check=True)
        yield folder


@contextmanager
def running_in(folder):
    """Gives the path of the server's log."""
    log = Path(folder, "server.log")
    settings = {"ADMIN_EMAIL": "admin@example.com", "ADMIN_PASSWORD": PASSWORD, "SMTP": "log"}
    with log.open("w") as output:
        server = subprocess.Popen(
            os.environ["PROGRAM"], cwd=folder, env=os.environ | settings, stdout=output, stderr=output
        )
    try:
        yield log
    finally:
        server.terminate()
        server.wait()
