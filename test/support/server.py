"""Starts the built server, and calls its exports."""
import http.client
import json
import os
import subprocess
import time
from contextlib import contextmanager
from pathlib import Path

PASSWORD = "a-long-enough-password"
PORT = int(os.environ["PORT"])


class Client:
    cookie = ""

    def call(self, export, refused_with=None, **arguments):
        connection = http.client.HTTPConnection("127.0.0.1", PORT, timeout=60)
        headers = {
            "content-type": "application/json",
            "origin": f"http://127.0.0.1:{PORT}",
            "cookie": self.cookie,
        }
        connection.request("POST", f"/_calls/{export}", json.dumps(arguments), headers)
        reply = connection.getresponse()
        body = reply.read()
        connection.close()
        is_as_expected = reply.status == refused_with if refused_with else reply.status < 300
        assert is_as_expected, (export, reply.status, body)
        self.cookie = reply.getheader("set-cookie", self.cookie).split(";")[0]
        return json.loads(body or "null", parse_float=str)


def eventually(attempt):
    for _ in range(300):
        try:
            if result := attempt():
                return result
        except ConnectionError:
            pass
        time.sleep(0.1)
    raise TimeoutError("the server didn't get there in 30 seconds")


def signed_in(email):
    client = Client()
    client.call("account/sign_in", email=email, password=PASSWORD)
    return client


@contextmanager
def running_in(folder):
    """Gives the path of the server's log."""
    log = Path(folder, "server.log")
    settings = {"ADMIN_EMAIL": "admin@example.com", "ADMIN_PASSWORD": PASSWORD, "SMTP": "log"}
    with log.open("w") as output:
        server = subprocess.Popen(
            os.environ["PROGRAM"], cwd=folder, env=os.environ | settings, stdout=output, stderr=output
        )
    try:
        yield log
    finally:
        server.terminate()
        server.wait()
