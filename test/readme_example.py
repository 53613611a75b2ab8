#!/usr/bin/env python3
"""Follows README.md's example in Chromium, on a copy of the project in which nothing has been built.

The command and the address are read from README.md, and links from what the terminal prints.
"""
import contextlib, os, pathlib, re, shutil, signal, socket, subprocess, urllib.parse

import chromium
from chromium import Chromium, Window, wait_for

PROJECT = pathlib.Path(__file__).resolve().parent.parent
EXAMPLE = (PROJECT / "README.md").read_text("utf-8").split("## Trying it\n")[1].split("\n## ")[0]
COMMAND = re.search(r"^    (.+)", EXAMPLE, re.M)[1]
ADDRESS = re.search(r"Open (http://[^\s,]+)", EXAMPLE)[1]
SETTINGS = dict(re.findall(r"(\w+)=(\S+)", COMMAND))
COPY, TERMINAL = pathlib.Path("copy"), pathlib.Path("terminal.log")


def is_served():
    address = urllib.parse.urlsplit(ADDRESS)
    with socket.socket() as probe:
        return probe.connect_ex((address.hostname, address.port)) == 0


def printed(pattern, seconds=30):
    found = lambda: re.search(pattern, TERMINAL.read_text("utf-8", "replace"))
    return wait_for(found, lambda: f"the terminal has no {pattern}:\n{TERMINAL.read_text()}", seconds)[0]


@contextlib.contextmanager
def started(command):
    # The app gets none of this script's settings, such as PORT.
    shell = {name: value for name, value in os.environ.items() if re.match("PATH$|HOME$|STET_", name)}
    with TERMINAL.open("w") as log:
        app = subprocess.Popen(
            command, shell=True, cwd=COPY, env=shell, stdin=subprocess.DEVNULL, stdout=log, stderr=log, start_new_session=True
        )
    try:
        printed("listening on", seconds=400)
        yield
    finally:
        os.killpg(app.pid, signal.SIGKILL)
        app.wait()
        wait_for(lambda: not is_served(), lambda: "the app didn't stop")


def sign_in(window, email, password):
    window.type("Email", email)
    window.type("Password", password)
    window.press("Sign in")


def follow_example(browser):
    admin = Window(browser, ADDRESS)
    admin.press("Sign in or join")
    sign_in(admin, SETTINGS["ADMIN_EMAIL"], SETTINGS["ADMIN_PASSWORD"])
    admin.press("Villages")
    admin.press("Try it with a sample fjord")
    admin.expect(lambda: len(admin.texts(".villages li")) == 8, "eight villages")

    admin.press("Your account")
    admin.press("People")
    admin.type("Their name", "Sverre")
    admin.type("Their email", "sverre@example.com")
    admin.type("Their role", "skipper")
    admin.press("Invite")
    Window(browser, printed(r"http\S+/reset#[\w.-]+")).read("Choose a password")


def skip(reason):
    pathlib.Path(os.environ["SKIP_FILE"]).write_text(reason)
    raise SystemExit


def main():
    if not chromium.PROGRAM:
        skip("Chromium isn't installed")
    if is_served():
        skip(f"something else is running at {ADDRESS}")
    shutil.copytree(PROJECT, COPY, ignore=shutil.ignore_patterns(".*", "tmp", "out", "data", "dist*"))
    with Chromium() as browser, started(COMMAND):
        follow_example(browser)


main()
