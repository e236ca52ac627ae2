"""Drives the built site in Chromium, for what a page test can't set up, such as forced colors."""
import functools
import http.server
import json
import os
import shutil
import subprocess
import tempfile
import threading


def find():
    names = [*map(os.environ.get, ["CHROME", "CHROME_PATH"]), "chromium", "chrome-headless-shell", "google-chrome"]
    return next(filter(None, (shutil.which(name) for name in names if name)), None)


class QuietHandler(http.server.SimpleHTTPRequestHandler):
    def log_message(self, *_):
        pass


class Tab:
    def __init__(self, site):
        handler = functools.partial(QuietHandler, directory=site)
        self.server = http.server.ThreadingHTTPServer(("127.0.0.1", 0), handler)
        threading.Thread(target=self.server.serve_forever, daemon=True).start()
        self.profile = tempfile.TemporaryDirectory(ignore_cleanup_errors=True)
        flags = ["--headless", "--remote-debugging-pipe", "--disable-background-networking", f"--user-data-dir={self.profile.name}"]
        if os.environ.get("STET_NO_BROWSER_SANDBOX"):
            flags.append("--no-sandbox")

        # Chromium reads commands from descriptor 3, and answers on 4.
        self.browser = subprocess.Popen(
            ["sh", "-c", 'exec "$@" 3<&0 4>&1 </dev/null >/dev/null 2>&1', "sh", find(), *flags],
            stdin=subprocess.PIPE, stdout=subprocess.PIPE)
        self.unread, self.last_id, self.session = b"", 0, {}
        target = self.send("Target.createTarget", url="about:blank")
        self.session = self.send("Target.attachToTarget", flatten=True, **target)
        for domain in ["Page", "DOM", "CSS"]:
            self.send(f"{domain}.enable")

    def __enter__(self):
        return self

    def __exit__(self, *_):
        # Chromium quits when its pipe closes.
        self.browser.communicate(timeout=30)
        self.server.shutdown()
        self.profile.cleanup()

    def send(self, method, **params):
        self.last_id += 1
        command = {"id": self.last_id, "method": method, "params": params, **self.session}
        self.browser.stdin.write(json.dumps(command).encode() + b"\0")
        self.browser.stdin.flush()
        reply = self.receive(lambda message: message.get("id") == self.last_id)
        assert "error" not in reply, reply
        return reply["result"]

    def receive(self, is_wanted):
        while True:
            while b"\0" not in self.unread:
                chunk = self.browser.stdout.read1()
                assert chunk, "Chromium has quit"
                self.unread += chunk
            message, self.unread = self.unread.split(b"\0", 1)
            if is_wanted(message := json.loads(message)):
                return message

    def run(self, script):
        reply = self.send("Runtime.evaluate", expression=script, awaitPromise=True, returnByValue=True)
        assert "exceptionDetails" not in reply, (script, reply["result"])
        return reply["result"].get("value")

    def settle(self):
        self.run("new Promise(done => requestAnimationFrame(() => requestAnimationFrame(done)))")

    def has(self, selector):
        return self.run(f"!!document.querySelector({json.dumps(selector)})")

    def wait_for(self, selector):
        for _ in range(600):
            self.settle()
            if self.has(selector):
                return
        raise AssertionError(f"{selector} never showed")

    def open(self):
        """Opens the first screen, with nothing saved."""
        origin = f"http://127.0.0.1:{self.server.server_port}"
        self.send("Storage.clearDataForOrigin", origin=origin, storageTypes="all")
        self.send("Page.navigate", url=origin)
        self.receive(lambda message: message.get("method") == "Page.loadEventFired")
        self.wait_for(".welcome")

    def type(self, selector, text):
        self.run(f"document.querySelector({json.dumps(selector)}).select()")
        self.send("Input.insertText", text=text)
        self.settle()

    def click(self, *labels):
        for label in labels:
            self.run(f"""[...document.querySelectorAll("button, label")]
              .find(it => (it.ariaLabel ?? it.textContent.trim()) == {json.dumps(label)}).click()""")
            self.settle()

    def click_on(self, selector):
        self.run(f"document.querySelector({json.dumps(selector)}).click()")
        self.settle()

    def nodes(self, selector):
        root = self.send("DOM.getDocument")["root"]["nodeId"]
        return self.send("DOM.querySelectorAll", nodeId=root, selector=selector)["nodeIds"]

    def force_states(self, nodes, states):
        """Styles the nodes as if just these pseudo-classes held."""
        for node in nodes:
            self.send("CSS.forcePseudoState", nodeId=node, forcedPseudoClasses=states)
        self.settle()

    def resize(self, width, height):
        self.send("Emulation.setDeviceMetricsOverride", width=width, height=height, deviceScaleFactor=1, mobile=False)
        self.settle()

    def fit_height(self):
        """Makes the window as tall as the page, or taller until an open dialog fits."""
        width = self.run("innerWidth")
        self.resize(width, 600)
        while hidden := self.run("""(it => it.scrollHeight - it.clientHeight)
              (document.querySelector("dialog[open]") ?? document.documentElement)"""):
            self.resize(width, self.run("innerHeight") + hidden + 100)

    def set_media(self, features):
        self.send("Emulation.setEmulatedMedia", features=[{"name": name, "value": value} for name, value in features.items()])

    def screenshot(self):
        """The window, as a PNG in base 64."""
        return self.send("Page.captureScreenshot", optimizeForSpeed=True)["data"]
