#!/usr/bin/env python3
"""Runs the built server with far more than one boat could serve, and times what each screen asks.

There are 40 villages with every sailing time, eight calls on every day, and 200 exceptions.
Twelve weeks' calls are piled onto one day, which is moved and put back.
Every round then gets a new weekday and twelve later changes, and a reason is corrected.
Last, a closure cancels all the rest, and its reason is corrected too.
"""
import datetime, http.cookiejar, json, os, re, subprocess, time, urllib.error, urllib.request, uuid

URL = os.environ["URL"]
PASSWORD = "a-long-password"
WEEKDAYS = "monday tuesday wednesday thursday friday saturday sunday".split()


class Client:
    def __init__(self, email=None):
        self.opener = urllib.request.build_opener(
            urllib.request.ProxyHandler({}),
            urllib.request.HTTPCookieProcessor(http.cookiejar.CookieJar()),
        )
        if email:
            self.call("account/sign_in", email=email, password=PASSWORD)

    def call(self, export, **arguments):
        headers = {"content-type": "application/json", "idempotency-key": str(uuid.uuid4()), "origin": URL}
        request = urllib.request.Request(f"{URL}/_calls/{export}", json.dumps(arguments).encode(), headers)
        try:
            return json.load(self.opener.open(request, timeout=30))
        except urllib.error.HTTPError as refusal:
            raise SystemExit(f"{export}: {refusal.code} {refusal.read().decode()}")

    def timed(self, export, **arguments):
        began = time.monotonic()
        reply = self.call(export, **arguments)
        seconds = time.monotonic() - began
        print(f"{export}: {seconds * 1000:.0f} ms")
        assert seconds < 5, f"{export} is too slow to use"
        return reply


def wait_for(attempt):
    for _ in range(300):
        try:
            if found := attempt():
                return found
        except OSError:
            pass
        time.sleep(0.1)
    raise SystemExit("the server didn't answer in time")


def invite_skipper(admin):
    admin.call("people/invite", name="Sverre", email="sverre@example.com", role="skipper")
    link = wait_for(lambda: re.search(r"/reset#([\w.-]+)", open("server.log").read()))
    Client().call("reset/set_password", code=link[1], password=PASSWORD)
    return Client("sverre@example.com")


def draft_fjord(admin, monday):
    ids = [admin.call("villages/add", village={"name": f"Village {n}", "quay": ""}) for n in range(40)]
    for i, here in enumerate(ids):
        for there in ids[:i]:
            admin.call("sailing_times/set", to=there, change={"was": None, "now": 30}, **{"from": here})
    for day, weekday in enumerate(WEEKDAYS):
        stops = [
            {"id": n, "village_id": ids[(8 * day + n) % 40], "arrives": f"{8 + n:02}:00", "stay": 30}
            for n in range(8)
        ]
        admin.call("rounds/add", round={"name": weekday, "weekday": weekday, "starts_on": str(monday), "stops": stops})
    return ids


def cancel_visits(admin, monday):
    for week in range(20):
        days = admin.call("plan/week", date=str(monday + datetime.timedelta(weeks=week)))["days"]
        for call in [call for day in days for call in day["calls"]][:10]:
            admin.call("exceptions/cancel", seen=call["standing"], reason="Gale")


def publish(skipper):
    proposal = skipper.timed("review/of_draft")["proposal"]
    skipper.timed("publishing/publish", seen=proposal)
    return proposal


def corrected_calls(skipper):
    return [len(line["calls"]) for line in skipper.call("review/of_draft")["corrected"]]


def correct_a_closure(admin, skipper, monday):
    days = {"first": str(monday), "last": str(monday + datetime.timedelta(weeks=26))}
    admin.call("exceptions/close", reason="Easter", **days)
    canceled = publish(skipper)["canceled"]
    admin.timed("exceptions/withdraw", seen=admin.call("exception_log/list")[-1]["verdict"])
    admin.call("exceptions/close", reason="Engine repair", **days)
    assert sum(corrected_calls(skipper)) == canceled
    admin.timed("handover/ask_to_publish", message="")
    assert publish(skipper)["canceled"] == 0


def stop_a_round(admin, monday):
    """Sunday's round loses its twelve weeks of moved calls, and gets them back."""
    id, change = admin.call("rounds/pattern")["rounds"][-1]["id"], {"week": str(monday), "trip": None}
    admin.call("rounds/add_change", id=id, change=change)
    assert len(admin.timed("problems/list")["exceptions"]) == 12 * 8
    admin.call("rounds/withdraw_change", id=id, seen=change)


def move_a_crowded_day(admin, monday):
    def day_of(date):
        shown = admin.call("plan/week", date=str(date))["days"][date.weekday()]
        return {"date": str(date), "standings": [call["standing"] for call in shown["calls"]]}

    def move(send, date, to):
        send("days/move", seen=day_of(date), to={"date": str(to), "arrives": "08:00", "reason": "Storm"})

    def put_back(send):
        entries = [verdict["entry"] for verdict in admin.call("plan/week")["verdicts"]]
        id = entries[-1]["day_move"]["id"]
        send("days/put_back", seen={"id": id, "entries": [it for it in entries if (it.get("day_move") or {}).get("id") == id]})

    days = [monday + datetime.timedelta(days=n) for n in range(12 * 7) if n % 7]
    for day in days:
        move(admin.call, day, monday)
    crowded = day_of(monday)
    assert len(crowded["standings"]) == 12 * (56 - 10)
    stop_a_round(admin, monday)
    move(admin.timed, monday, days[0])
    put_back(admin.timed)
    assert [it["call"] for it in day_of(monday)["standings"]] == [it["call"] for it in crowded["standings"]]
    while admin.call("plan/week")["verdicts"][-1]["entry"].get("day_move"):
        put_back(admin.call)
    assert len(admin.call("plan/week")["verdicts"]) == 200


def change_rounds(admin, skipper, monday):
    """Each round sails a day later, and Sunday's on Monday."""
    rounds = admin.call("rounds/pattern")["rounds"]
    changes = [
        {"week": str(monday), "trip": {"weekday": weekday, "stops": listed["round"]["stops"]}, "reason": "School"}
        for listed, weekday in zip(rounds, WEEKDAYS[1:] + WEEKDAYS[:1])
    ]
    for listed, change in zip(rounds, changes):
        admin.timed("rounds/add_change", id=listed["id"], change=change)
        for week in range(30, 42):
            later = change | {"week": str(monday + datetime.timedelta(weeks=week))}
            admin.call("rounds/add_change", id=listed["id"], change=later)
    assert publish(skipper)["moved"] == 25 * 56 - 200

    for listed, change in zip(rounds, changes):
        edit = {"was": change, "now": change | {"reason": "Ferry"}}
        admin.timed("rounds/update_change", id=listed["id"], week=change["week"], change=edit)
    corrected = corrected_calls(skipper)
    assert (len(corrected), sum(corrected)) == (56, 25 * 56 - 200)  # One sentence for each stop.
    assert publish(skipper)["moved"] == 0
    admin.timed("rounds/withdraw_change", id=rounds[-1]["id"], seen=later)

    # One line for each of the 56 stops, and the ten of cancellations.
    assert sum(village["change_count"] for village in Client().timed("timetable/overview")["villages"]) == 66


def main():
    admin = wait_for(lambda: Client("admin@example.com"))
    skipper = invite_skipper(admin)
    next_monday = datetime.date.fromisoformat(admin.call("plan/week")["monday"]) + datetime.timedelta(weeks=1)
    ids = draft_fjord(admin, next_monday)
    publish(skipper)
    cancel_visits(admin, next_monday)
    assert publish(skipper)["canceled"] == 200

    for export in ["plan/week", "problems/list", "exception_log/list"]:
        admin.timed(export)
    villages = Client().timed("timetable/overview")["villages"]
    changes = [Client().call("timetable/village", id=id)["changes"] for id in ids]
    assert sum(map(len, changes)) == 200
    assert sum(village["change_count"] for village in villages) == 10  # Each stop's 20 are one line.
    assert len(Client().timed("timetable/village", id=ids[39])["coming"]) == 25

    move_a_crowded_day(admin, next_monday)
    change_rounds(admin, skipper, next_monday)
    correct_a_closure(admin, skipper, next_monday)
    Client().timed("timetable/overview")
    changes = Client().timed("timetable/village", id=ids[0])["changes"]
    assert {change["reason"] for change in changes} == {"Gale", "Engine repair"}
    admin.timed("rounds/remove", seen=admin.call("rounds/pattern")["rounds"][0])


settings = {"DATA": "data", "ADMIN_EMAIL": "admin@example.com", "ADMIN_PASSWORD": PASSWORD, "SMTP": "log"}
with open("server.log", "w") as log:
    server = subprocess.Popen([os.environ["PROGRAM"]], env=os.environ | settings, stdout=log, stderr=log)
try:
    main()
finally:
    server.terminate()
    server.wait()
