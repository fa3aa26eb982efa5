"""Starts Chromium, and drives one tab of it through the DevTools protocol."""
import json
import os
import shutil
import subprocess
import tempfile
from contextlib import contextmanager


class Tab:
    def __init__(self, process):
        self.process, self.unread, self.count, self.session = process, b"", 0, {}
        target = self.send("Target.createTarget", url="about:blank")
        self.session = self.send("Target.attachToTarget", flatten=True, **target)

    def send(self, method, **params):
        self.count += 1
        request = {"id": self.count, "method": method, "params": params} | self.session
        os.write(self.process.stdin.fileno(), json.dumps(request).encode() + b"\0")
        while (reply := self.next_message()).get("id") != self.count:
            pass
        assert "error" not in reply, (method, reply)
        return reply["result"]

    def next_message(self):
        while b"\0" not in self.unread:
            received = os.read(self.process.stdout.fileno(), 1 << 20)
            assert received, "Chromium has stopped"
            self.unread += received
        message, self.unread = self.unread.split(b"\0", 1)
        return json.loads(message)

    def run(self, script):
        outcome = self.send("Runtime.evaluate", expression=script, awaitPromise=True, returnByValue=True)
        assert "exceptionDetails" not in outcome, outcome["result"]["description"]
        return outcome["result"].get("value")

    def resize(self, width):
        self.send("Emulation.setDeviceMetricsOverride", width=width, height=900, deviceScaleFactor=1, mobile=False)

    def drawn_before(self, tag):
        """Gives, for each such element, the lines of text that its ::before has drawn, and where.

        A script in the page can't measure those.
        """
        snapshot = self.send("DOMSnapshot.captureSnapshot", computedStyles=[])
        strings, page = snapshot["strings"], snapshot["documents"][0]
        nodes, layout, boxes = page["nodes"], page["layout"], page["textBoxes"]
        lines = {node: [] for node, name in enumerate(nodes["nodeName"]) if strings[name] == tag.upper()}
        for i, drawn in enumerate(boxes["layoutIndex"]):
            node = layout["nodeIndex"][drawn]
            parent = nodes["parentIndex"][node]
            if strings[nodes["nodeName"][node]] == "::before" and parent in lines:
                text = strings[layout["text"][drawn]][boxes["start"][i] :][: boxes["length"][i]]
                x, y, width, height = boxes["bounds"][i]
                box = [x - page["scrollOffsetX"], y - page["scrollOffsetY"], width, height]
                lines[parent].append({"text": text, "box": box})
        return list(lines.values())


@contextmanager
def open_tab():
    program = os.environ.get("CHROME_PATH") or shutil.which("chromium") or shutil.which("google-chrome")
    assert program, "Put Chromium on the PATH, or set CHROME_PATH."
    with tempfile.TemporaryDirectory(ignore_cleanup_errors=True) as profile:
        # Its sandbox doesn't start in a container, and it only opens this app's own page.
        flags = ["--headless", "--no-sandbox", "--accept-lang=en-US", f"--user-data-dir={profile}"]

        # It reads requests from descriptor 3, and replies on 4.
        command = ["sh", "-c", 'exec "$@" 3<&0 4>&1 >/dev/null 2>&1', "sh", program, "--remote-debugging-pipe", *flags]
        process = subprocess.Popen(command, stdin=subprocess.PIPE, stdout=subprocess.PIPE)
        try:
            yield Tab(process)
        finally:
            process.terminate()
            process.wait()
