#!/usr/bin/env python3
"""Fills the built server with years' worth of a busy team's log, and checks the board against sums
that are worked out here. Then answers its comebacks, and checks that every screen still gets a prompt
reply. slow/wide_log.sh passes --wide, which takes it past a minute."""
import http.client
import json
import os
import random
import subprocess
import sys
import time
import uuid
from datetime import datetime, timezone

CAUSES, INCIDENTS, INCIDENTS_PER_FIX = 30, 3000, 3
WIDE_CAUSES, WIDE_INCIDENTS = 300, 1000


class Client:
    def __init__(self):
        self.connection = http.client.HTTPConnection("127.0.0.1", int(os.environ["PORT"]), timeout=30)
        self.cookie = ""

    def call(self, export, **arguments):
        headers = {
            "content-type": "application/json",
            "cookie": self.cookie,
            "idempotency-key": str(uuid.uuid4()),
        }
        self.connection.request("POST", f"/_calls/{export}", json.dumps(arguments), headers)
        reply = self.connection.getresponse()
        body = reply.read()
        assert reply.status == 200, (export, reply.status, body)
        self.cookie = reply.getheader("set-cookie", self.cookie).split(";")[0]
        return json.loads(body)

    def call_promptly(self, export, **arguments):
        started = time.monotonic()
        reply = self.call(export, **arguments)
        seconds = time.monotonic() - started
        assert seconds < 10, f"{export} took {seconds:.1f} s"
        return reply


def sign_in():
    for _ in range(300):
        try:
            client = Client()
            client.call("account/sign_in", email="admin@example.com", password="a-password")
            return client
        except ConnectionRefusedError:
            time.sleep(0.1)
    raise TimeoutError("the server didn't start")


def distinct_moment():
    """The server's clock is in milliseconds, so this keeps clear of the calls on either side."""
    time.sleep(0.002)
    moment = datetime.now(timezone.utc).isoformat()
    time.sleep(0.002)
    return moment


def fill(client):
    """Returns the minutes of each open fix since its promise, and of each done one since then."""
    dice = random.Random(1)
    causes = [client.call("causes/add", wording={"name": f"Cause {n}"}) for n in range(CAUSES)]
    work = {"title": "Mend it", "owner_id": client.call("account/me")["id"]}
    cause_of, still_open, done = {}, {}, {}
    for number in range(INCIDENTS):
        picked, minutes = dice.sample(causes, dice.randint(1, 3)), dice.randint(1, 300)
        report = {"title": "Down", "began": distinct_moment(), "minutes": minutes, "cause_ids": picked}
        client.call("incidents/record", report={**report, "story": "It broke. " * 1000})
        for scores in (still_open, done):
            for fix in scores:
                scores[fix] += minutes if cause_of[fix] in picked else 0

        if number % INCIDENTS_PER_FIX == 0:
            fix = client.call("fixes/promise", incident_id=None, cause_id=picked[0], work=work)
            cause_of[fix], still_open[fix] = picked[0], 0
            if dice.random() < 0.85:
                fix = dice.choice(list(still_open))
                client.call("fixes/finish", id=fix, seen=work, note="")
                del still_open[fix]
                done[fix] = 0
    return still_open, done


def worst_first(scores):
    return sorted(scores.items(), key=lambda score: (-score[1], score[0]))


def check(client):
    still_open, done = fill(client)
    started = time.monotonic()
    board = client.call("board/current")
    print(f"The board took {time.monotonic() - started:.3f} s, and {len(json.dumps(board)):,} bytes.")

    ranked = [(fix["id"], fix["since_promise"]["minutes"]) for fix in board["ranked"]]
    assert ranked == worst_first(still_open)
    came_back = [(fix["id"], fix["comeback"]["minutes"]) for row in board["came_back"] for fix in row["fixes"]]
    assert sorted(came_back) == sorted((fix, minutes) for fix, minutes in done.items() if minutes > 0)
    assert len(client.call("incident_queries/all")) == INCIDENTS
    assert len(client.call("fix_queries/all")) == len(still_open) + len(done)


def ranking_and_comebacks(client):
    board = client.call_promptly("board/current")
    return board["ranked"], board["came_back"]


def check_answers(client):
    """Answers every comeback, by each kind of answer in turn, and then takes the last one back."""
    ranked, came_back = ranking_and_comebacks(client)
    work = {"title": "Mend it again", "owner_id": client.call("account/me")["id"]}
    for turn, row in enumerate(came_back):
        cause = row["cause"]["id"]
        question = client.call_promptly("answer_queries/question", cause_id=cause)
        seen = [it["comeback"] for it in question["unanswered"]]
        assert sum(it["minutes"] for it in seen) == row["toll"]["minutes"]
        if turn % 2 == 0:
            client.call_promptly("answers/accept", cause_id=cause, seen=seen, reason="é" * 500)
        elif question["open_fixes"]:
            fix = question["open_fixes"][0]["id"]
            client.call_promptly("answers/follow_up", cause_id=cause, seen=seen, fix_id=fix)
        else:
            client.call_promptly("answers/promise", cause_id=cause, seen=seen, work=work)

    ranked_now, left = ranking_and_comebacks(client)
    assert left == [] and ranked_now[: len(ranked)] == ranked
    answer = client.call_promptly("cause_queries/details", id=cause)["answers"][0]
    client.call_promptly("answers/take_back", id=answer["id"], reason="A mistake")
    assert ranking_and_comebacks(client) == (ranked_now, [row])


def check_follow_up_box(client, incident, causes):
    """Promises a follow-up in the review of an incident that's a comeback of all these causes."""
    started = time.monotonic()
    answerable = client.call_promptly("answer_queries/answerable", incident_id=incident)
    print(f"The form took {time.monotonic() - started:.3f} s, and {len(json.dumps(answerable)):,} bytes.")
    assert [it["cause_ids"] for it in answerable] == [causes] * WIDE_INCIDENTS

    seen = [it["row"]["comeback"] for it in answerable]
    work = {"title": "é" * 140, "owner_id": client.call("account/me")["id"]}
    client.call_promptly("answers/promise", incident_id=incident, cause_id=causes[-1], seen=seen, work=work)
    answerable = client.call_promptly("answer_queries/answerable", incident_id=incident)
    assert [it["cause_ids"] for it in answerable] == [causes[:-1]] * WIDE_INCIDENTS


def check_wide_incidents(client):
    """Any engineer can pick every cause, and that mustn't take a screen away from the team."""
    causes = [client.call("causes/add", wording={"name": f"Wide {n}"}) for n in range(WIDE_CAUSES)]
    work = {"title": "Mend it all", "owner_id": client.call("account/me")["id"]}
    for cause in causes:
        fix = client.call("fixes/promise", incident_id=None, cause_id=cause, work=work)
        client.call("fixes/finish", id=fix, seen=work, note="")
    fix = client.call("fixes/promise", incident_id=None, cause_id=causes[0], work=work)
    report = {"title": "All down", "began": distinct_moment(), "minutes": 7, "cause_ids": causes}
    for _ in range(WIDE_INCIDENTS):
        incident = client.call("incidents/record", report=report)

    check_follow_up_box(client, incident, causes)
    check_answers(client)
    for export in ["board/current", "causes/list", "fix_queries/all", "incident_queries/all"]:
        client.call_promptly(export)
    client.call_promptly("cause_queries/details", id=causes[0])
    client.call_promptly("fix_queries/details", id=fix)
    client.call_promptly("incident_queries/review", id=incident)
    listed = client.call_promptly("cause_queries/all")
    totals = {it["cause"]["id"]: it["minutes"] for it in listed}
    assert all(totals[cause] == 7 * WIDE_INCIDENTS for cause in causes)


settings = {"ADMIN_EMAIL": "admin@example.com", "ADMIN_PASSWORD": "a-password"}
with open("server.log", "w") as log:
    server = subprocess.Popen([os.environ["PROGRAM"]], env={**os.environ, **settings}, stderr=log)
try:
    admin = sign_in()
    check(admin)
    check_answers(admin)
    if "--wide" in sys.argv:
        check_wide_incidents(admin)
finally:
    server.terminate()
    server.wait()
