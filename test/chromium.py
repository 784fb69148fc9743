# Drives Chromium on the built site, for the scripts that do what a page test can't.
import contextlib, functools, http.server, json, os, subprocess, sys, tempfile, threading, time

FIND_BOX = """(selector, text) => [...document.querySelectorAll(selector)]
  .find(element => !text || element.textContent.trim() == text || element.ariaLabel == text)
  ?.getBoundingClientRect().toJSON()"""


class Tab:
    def __init__(self, browser):
        self.browser, self.calls, self.session = browser, 0, {}
        target = self.send("Target.createTarget", url="about:blank")
        self.session = self.send("Target.attachToTarget", **target, flatten=True)

    def send(self, method, **params):
        self.calls += 1
        call = {"id": self.calls, "method": method, "params": params, **self.session}
        self.browser.stdin.write(json.dumps(call) + "\0")
        self.browser.stdin.flush()
        while True:
            reply = json.loads("".join(iter(self.read_letter, "\0")))
            if reply.get("id") == self.calls:
                return reply.get("result") if "result" in reply else sys.exit(f"{method}: {reply}")

    def read_letter(self):
        return self.browser.stdout.read(1) or sys.exit("Chromium has stopped")

    def run(self, function, *arguments):
        code = f"({function})(...{json.dumps(arguments)})"
        reply = self.send("Runtime.evaluate", expression=code, awaitPromise=True, returnByValue=True)
        assert "exceptionDetails" not in reply, reply
        return reply["result"].get("value")

    def wait_for(self, selector, text=""):
        for _ in range(600):
            if box := self.run(FIND_BOX, selector, text):
                return box
            time.sleep(0.05)
        sys.exit(f"The page never showed {selector} {text}")

    def mouse(self, kind, box, across=0.5, down=0.5, button="left"):
        x, y = box["x"] + across * box["width"], box["y"] + down * box["height"]
        press = {} if kind == "mouseMoved" else {"button": button, "clickCount": 1}
        self.send("Input.dispatchMouseEvent", type=kind, x=x, y=y, **press)

    # The pause keeps two clicks from counting as a double click.
    def click(self, box, across=0.5, down=0.5, button="left"):
        for kind in ["mouseMoved", "mousePressed", "mouseReleased"]:
            self.mouse(kind, box, across, down, button)
        time.sleep(0.6)

    def press(self, label):
        self.click(self.wait_for("button", label))


@contextlib.contextmanager
def open_tab():
    class Quiet(http.server.SimpleHTTPRequestHandler):
        def log_message(self, *_): pass

    files = functools.partial(Quiet, directory=os.environ["SITE"])
    server = http.server.ThreadingHTTPServer(("127.0.0.1", 0), files)
    threading.Thread(target=server.serve_forever, daemon=True).start()
    with tempfile.TemporaryDirectory(ignore_cleanup_errors=True) as profile:
        chromium = os.environ.get("CHROME_PATH", "chromium")
        flags = ["--headless", "--no-sandbox", "--remote-debugging-pipe", f"--user-data-dir={profile}"]

        # Chromium's pipe is descriptors 3 and 4, and it stops when that's closed.
        command = ["sh", "-c", 'exec "$@" 3<&0 4>&1 >/dev/null 2>&1', "sh", chromium, *flags]
        with subprocess.Popen(command, stdin=subprocess.PIPE, stdout=subprocess.PIPE, text=True) as browser:
            yield Tab(browser), f"http://127.0.0.1:{server.server_port}"
