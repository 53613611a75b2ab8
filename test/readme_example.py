#!/usr/bin/env python3
"""Follows README.md's example in Chromium, on a copy of the project in which nothing has been built,
and then again on that built copy.

The command and the address are read from README.md, and links from what the terminal prints. All are
used unchanged, so this takes the README's port, and is skipped if that's busy.
"""
import contextlib, datetime, os, pathlib, re, shutil, signal, socket, subprocess, urllib.parse

import chromium
from chromium import Chromium, Window, wait_for

PROJECT = pathlib.Path(__file__).resolve().parent.parent
EXAMPLE = (PROJECT / "README.md").read_text("utf-8").split("## Trying it\n")[1].split("\n## ")[0]
COMMAND = re.search(r"^    (.+)", EXAMPLE, re.M)[1]
ADDRESS = re.search(r"Open (http://[^\s,]+)", EXAMPLE)[1]
SETTINGS = dict(re.findall(r"(\w+)=(\S+)", COMMAND))
COPY, TERMINAL = pathlib.Path("copy"), pathlib.Path("terminal.log")


def is_served():
    address = urllib.parse.urlsplit(ADDRESS)
    with socket.socket() as probe:
        return probe.connect_ex((address.hostname, address.port)) == 0


def printed(pattern, seconds=30):
    found = lambda: re.search(pattern, TERMINAL.read_text("utf-8", "replace"))
    return wait_for(found, lambda: f"the terminal has no {pattern}:\n{TERMINAL.read_text()}", seconds)[0]


@contextlib.contextmanager
def started(command):
    # The app gets none of this script's settings, such as PORT.
    shell = {name: value for name, value in os.environ.items() if re.match("PATH$|HOME$|STET_", name)}
    with TERMINAL.open("w") as log:
        app = subprocess.Popen(
            command, shell=True, cwd=COPY, env=shell, stdin=subprocess.DEVNULL, stdout=log, stderr=log, start_new_session=True
        )
    try:
        printed("listening on", seconds=400)
        yield
    finally:
        os.killpg(app.pid, signal.SIGKILL)
        app.wait()
        wait_for(lambda: not is_served(), lambda: "the app didn't stop")


def sign_in(window, email, password):
    window.type("Email", email)
    window.type("Password", password)
    window.press("Sign in")


def load_sample(browser):
    admin = Window(browser, ADDRESS)
    admin.press("Sign in or join")
    sign_in(admin, SETTINGS["ADMIN_EMAIL"], SETTINGS["ADMIN_PASSWORD"])
    admin.press("Villages")
    admin.press("Try it with a sample fjord")
    admin.expect(lambda: len(admin.texts(".villages li")) == 8, "eight villages")
    return admin


def get_skipper(browser, admin):
    admin.press("Your account")
    admin.press("People")
    admin.type("Their name", "Sverre")
    admin.type("Their email", "sverre@example.com")
    admin.type("Their role", "skipper")
    admin.press("Invite")

    skipper = Window(browser, printed(r"http\S+/reset#[\w.-]+"))
    skipper.read("Choose a password")
    skipper.type("Password", "sverres-password")
    skipper.press("Set password")
    skipper.press("Sign in with it")
    sign_in(skipper, "sverre@example.com", "sverres-password")
    return skipper


def publish(skipper, effect):
    skipper.read(effect)
    skipper.press("Publish the timetable")
    skipper.read("Publish this timetable?")
    skipper.press("Publish")
    skipper.read("The timetable is published.")


def day(date):
    return f"{date:%a} {date.day} {date:%b}"


def move_visit(admin):
    """Returns the line that Balestrand should get."""
    admin.press("Plan")
    admin.press("Week after")
    week = admin.expect(lambda: re.search(r"week=(.+)", admin.address()), "another week")[1]
    wednesday, friday = (datetime.date.fromisoformat(week) + datetime.timedelta(days) for days in (2, 4))
    admin.press(f"Change Balestrand, {day(wednesday)}, 09:30–11:30")
    admin.type("Date", str(friday))
    admin.type("Reason", "Gale")
    admin.read("On to Ortnevik: plenty of time")  # The form can't be sent until it has this answer.
    admin.press("Move visit")
    admin.read(f"Moved to {day(friday)}")
    return f"Moved\n{day(friday)}, 09:30–11:30\nWas {day(wednesday)}, 09:30–11:30\nGale"


def lines_by_village(browser):
    visitor, lines = Window(browser, ADDRESS), {}
    for village in visitor.expect(lambda: visitor.texts(".card h2"), "the villages"):
        visitor.press(village)
        visitor.read(f"Changes for {village}")
        lines[village] = visitor.texts(".notices > li")
        if not lines[village]:
            visitor.read("Nothing has changed.")
        visitor.press("All villages")
    return lines


def follow_example(browser):
    admin = load_sample(browser)
    skipper = get_skipper(browser, admin)
    skipper.press("Publish")
    publish(skipper, "No village gets a notice.")
    line = move_visit(admin)
    skipper.reload()
    publish(skipper, "Notices go to 1 village.")
    lines = lines_by_village(browser)
    assert len(lines) == 8 and lines == dict.fromkeys(lines, []) | {"Balestrand": [line]}, lines


def open_printed_links(browser):
    """A newcomer may open any address that the terminal shows, so none may be blank."""
    for link in sorted(set(re.findall(r'https?://[^\s,"]+', TERMINAL.read_text()))):
        window = Window(browser, link)
        window.expect(lambda: window.texts("main h1"), "a screen")


def skip(reason):
    pathlib.Path(os.environ["SKIP_FILE"]).write_text(reason)
    raise SystemExit


def main():
    if not chromium.PROGRAM:
        skip("Chromium isn't installed")
    if is_served():
        skip(f"something else is running at {ADDRESS}")
    shutil.copytree(PROJECT, COPY, ignore=shutil.ignore_patterns(".*", "tmp", "out", "data", "dist*"))
    for kind in ["fresh", "built"]:
        print(f"On a {kind} copy", flush=True)
        with Chromium() as browser, started(COMMAND):
            follow_example(browser)
            open_printed_links(browser)
        shutil.rmtree(COPY / "data")


main()
