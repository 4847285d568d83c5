#!/usr/bin/env python3
# Has members write as much as the built server will take, and checks that it can all still be read.
import http.client
import json
import os
import re
import subprocess
import time
import uuid
from collections import Counter
from pathlib import Path

PASSWORD = "a-password"
LOG = Path("server.log")
CONTROLS = "\x01" * 9_999 + "."  # A message has to show something.


class Client:
    def __init__(self):
        self.connection = http.client.HTTPConnection("127.0.0.1", int(os.environ["PORT"]), timeout=60)
        self.cookie = ""

    def post(self, export, **arguments):
        """Returns the reply's status and its JSON."""
        headers = {"Content-Type": "application/json", "Cookie": self.cookie, "Idempotency-Key": str(uuid.uuid4())}
        self.connection.request("POST", f"/_calls/{export}", json.dumps(arguments), headers)
        reply = self.connection.getresponse()
        if cookies := reply.headers.get_all("Set-Cookie"):
            self.cookie = "; ".join(cookie.split(";")[0] for cookie in cookies)
        return reply.status, json.loads(reply.read())

    def send(self, export, **arguments):
        status, result = self.post(export, **arguments)
        assert status == 200, (export, status, result)
        return result


def wait_for_log(pattern, since=0):
    for _ in range(600):
        if found := re.search(pattern, LOG.read_bytes()[since:].decode(errors="replace")):
            return found
        time.sleep(0.05)
    raise AssertionError(f"the server didn't print {pattern}")


def signed_in(name):
    client = Client()
    client.send("account/sign_in", email=f"{name}@example.com", password=PASSWORD)
    return client


def invited(admin, name):
    since = LOG.stat().st_size
    admin.send("people/invite", name=name, email=f"{name}@example.com", role="member")
    Client().send("reset/set_password", code=wait_for_log(r"/reset#([\w-]+)\W", since)[1], password=PASSWORD)
    return signed_in(name)


def flood(members, text):
    """Fills a new thread until each member is refused, or it's more than one request could hold."""
    thread_id = members[0].send("starting/start", topic={"title": "Flood", "message": text})
    count = 1
    for member in members:
        while count < 7_000 and member.post("threads/reply", id=thread_id, text=text)[0] == 200:
            count += 1
    return thread_id, count


def megabytes_in_use():
    return int(subprocess.check_output(["ps", "-o", "rss=", "-p", str(server.pid)])) / 1000


def check_edits(editor, bystander):
    """The server keeps each accepted edit's reply for a day."""
    text = "🧵" * 10_000
    thread_id = editor.send("starting/start", topic={"title": "Edits", "message": text})
    before = megabytes_in_use()
    edit = {"was": text, "now": text}
    statuses = [editor.post("threads/reword", id=thread_id, number=1, text=edit)[0] for _ in range(5_000)]
    growth = megabytes_in_use() - before
    assert statuses == [200] * 200 + [403] * 4_800 and growth < 50, (Counter(statuses), growth)
    bystander.send("threads/reply", id=thread_id, text="Still here.")


def check_waiting_list(admin, team):
    """Fifty of the largest topics wait for a room that has the longest threads."""
    while len(admin.send("room/open_threads")) < 7:
        admin.send("starting/start", topic={"title": "Filler", "message": "Hello"})
    members = team + [invited(admin, f"member{number}") for number in range(len(team), 50)]
    topic = {"title": "🧵" * 120, "message": CONTROLS}
    for member in members:
        member.send("waiting/join", topic=topic)
    assert [member.send("turns/own_turn")["topics_ahead"] for member in members] == list(range(50))

    last = members[-1]
    edit = {"was": topic, "now": topic}
    statuses = [last.post("waiting/reword", change=edit)[0] for _ in range(1_000)]
    assert statuses == [200] * 200 + [403] * 800, Counter(statuses)

    line = admin.send("waiting/list")
    whole = admin.send("waiting/whole_topic", author_id=line[-1]["author_id"])
    admin.send("removals/remove", seen=whole, reason="🧵" * 2_000)
    notice = last.send("removals/own")
    assert len(line) == 50 and notice["topic"] == topic

    assert last.post("waiting/join", topic=topic)[0] == 400
    hidden = {**topic, "message": "\u3164" * 10_000}
    assert last.post("waiting/join", topic=hidden, shown=notice)[0] == 400
    last.send("waiting/join", topic=topic, shown=notice)
    assert last.send("waiting/own_wording")["topic"] == topic

    for is_disabled in [True, False]:
        admin.send("people/set_disabled", id=line[-1]["author_id"], is_disabled=is_disabled)
    assert signed_in("member49").send("removals/own")["topic"] == topic


def check():
    admin = signed_in("admin")
    team = [invited(admin, name) for name in ["ann", "bo", "cy", "di", "ed", "flo"]]
    check_edits(team[0], team[1])

    # The first takes the most bytes to save, and the second grows the most as JSON.
    for text, most_posts in [("🧵" * 10_000, 246), (CONTROLS, 952)]:
        thread_id, count = flood(team, text)
        assert admin.send("room/open_threads")[-1]["reply_count"] == count - 1
        assert admin.send("room/choices")["closable"] == []
        assert admin.send("reading/news")["unread_posts"][thread_id] == count
        assert len(admin.send("threads/conversation", id=thread_id)["posts"]) == count
        assert count == most_posts, count

    check_waiting_list(admin, team)


settings = {"DATA": "data", "SMTP": "log", "ADMIN_EMAIL": "admin@example.com", "ADMIN_PASSWORD": PASSWORD}
with LOG.open("w") as log:
    server = subprocess.Popen([os.environ["PROGRAM"]], env={**os.environ, **settings}, stdout=log, stderr=log)
try:
    wait_for_log("ready")
    check()
finally:
    server.kill()
    server.wait()
