"""Drives Chromium as a person would, for a script that needs the real server and a real browser."""
import json, os, shutil, subprocess, tempfile, time

PROGRAM = os.environ.get("CHROME_PATH") or shutil.which("chromium") or shutil.which("google-chrome")

# A control is known by its label or its text. While a dialog is open, only its own can be used.
FIND_CONTROL = """(selector, name) => {
  const within = document.querySelector("dialog[open]") ?? document
  const label = it => it.ariaLabel ?? (it.labels?.[0] ?? it).innerText.trim().split("\\n")[0]
  return [...within.querySelectorAll(selector)]
    .find(it => it.checkVisibility() && !it.disabled && label(it) == name)
}"""


def wait_for(attempt, complaint, seconds=30):
    deadline = time.monotonic() + seconds
    while not (found := attempt()):
        assert time.monotonic() < deadline, complaint()
        time.sleep(0.05)
    return found


class Chromium:
    def __enter__(self):
        self.profile = tempfile.TemporaryDirectory(ignore_cleanup_errors=True)
        flags = ["--headless", "--remote-debugging-pipe", "--no-proxy-server", f"--user-data-dir={self.profile.name}"]
        if os.environ.get("STET_NO_BROWSER_SANDBOX") == "1":
            flags.append("--no-sandbox")
        # It reads commands from descriptor 3, and answers on 4.
        command = ["sh", "-c", 'exec "$@" 3<&0 4>&1 </dev/null >/dev/null 2>&1', "sh", PROGRAM, *flags]
        self.process = subprocess.Popen(command, stdin=subprocess.PIPE, stdout=subprocess.PIPE, bufsize=0)
        self.unread, self.last_id = b"", 0
        return self

    def __exit__(self, *_):
        self.process.terminate()
        self.process.wait()
        self.profile.cleanup()

    def send(self, method, session=None, **params):
        """Returns the command's result, which is empty if it failed, as it may while a page loads."""
        self.last_id += 1
        command = {"id": self.last_id, "method": method, "params": params} | ({"sessionId": session} if session else {})
        self.process.stdin.write(json.dumps(command).encode() + b"\0")
        while True:
            while b"\0" not in self.unread:
                more = self.process.stdout.read(65536)
                assert more, "Chromium has stopped"
                self.unread += more
            message, self.unread = self.unread.split(b"\0", 1)
            if (reply := json.loads(message)).get("id") == self.last_id:
                return reply.get("result", {})


class Window:
    """A private window, which shares no cookies with any other."""

    def __init__(self, browser, address):
        self.browser = browser
        private = browser.send("Target.createBrowserContext")
        target = browser.send("Target.createTarget", url="about:blank", width=1280, height=800, **private)
        self.session = browser.send("Target.attachToTarget", flatten=True, **target)["sessionId"]
        browser.send("Page.navigate", self.session, url=address)

    def reload(self):
        self.evaluate("window.isOld = true, location.reload()")
        self.expect(lambda: self.evaluate("!window.isOld"), "a new page")

    def address(self):
        return self.evaluate("location.href") or ""

    def evaluate(self, code):
        reply = self.browser.send("Runtime.evaluate", self.session, expression=code, returnByValue=True)
        return reply.get("result", {}).get("value")

    def texts(self, selector):
        return self.evaluate(f"[...document.querySelectorAll({json.dumps(selector)})].map(it => it.innerText)") or []

    def screen(self):
        return "".join(self.texts("body"))

    def expect(self, attempt, wanted):
        complaint = lambda: f"expected {wanted} at {self.address()}, which shows {self.screen()!r}"
        return wait_for(attempt, complaint)

    def read(self, words):
        self.expect(lambda: words in self.screen(), repr(words))

    def use(self, selector, name, action):
        found = f"({FIND_CONTROL})({json.dumps(selector)}, {json.dumps(name)})"
        self.expect(lambda: self.evaluate(f"(it => !!it && ({action}, true))({found})"), f"a control named {name!r}")

    def press(self, name):
        self.use("a, button", name, "it.click()")

    def type(self, name, text):
        events = "['input', 'change'].map(type => it.dispatchEvent(new Event(type, { bubbles: true })))"
        self.use("input, select", name, f"it.focus(), it.value = {json.dumps(text)}, {events}")
