#!/usr/bin/env python3
"""Starts the built server with a SITE_URL, and checks that an invitation's link leads there."""
import http.cookiejar, json, os, re, subprocess, urllib.request, uuid

URL = os.environ["URL"]
SETTINGS = {
    "ADMIN_EMAIL": "admin@example.com",
    "ADMIN_PASSWORD": "a-long-password",
    "SMTP": "log",
    "MAIL_FROM": "boat@example.com",
    "SITE_URL": "https://boat.example.com",
}
opener = urllib.request.build_opener(
    urllib.request.ProxyHandler({}), urllib.request.HTTPCookieProcessor(http.cookiejar.CookieJar())
)


def call(export, **arguments):
    headers = {"content-type": "application/json", "idempotency-key": str(uuid.uuid4()), "origin": URL}
    opener.open(urllib.request.Request(f"{URL}/_calls/{export}", json.dumps(arguments).encode(), headers), timeout=30)


def printed(pattern):
    for line in server.stdout:
        print(line, end="")
        if found := re.search(pattern, line):
            return found[0]
    raise SystemExit("the server has stopped")


server = subprocess.Popen(
    [os.environ["PROGRAM"]], env=os.environ | SETTINGS, stdout=subprocess.PIPE, stderr=subprocess.STDOUT, text=True
)
try:
    printed("listening on")
    call("account/sign_in", email=SETTINGS["ADMIN_EMAIL"], password=SETTINGS["ADMIN_PASSWORD"])
    call("people/invite", name="Sverre", email="sverre@example.com", role="skipper")
    link = printed(r"http\S+/reset#")
    assert link == "https://boat.example.com/reset#", link
finally:
    server.terminate()
    server.wait()
