"""What the scripts here and in slow/ share: starting the built server, and playing a round on it.

This has no #! line, so `stet test --scripts` doesn't run it.
"""
import http.client
import itertools
import json
import os
import re
import subprocess
import threading
import time
from concurrent.futures import ThreadPoolExecutor

PASSWORD = "a-password"
HABITS = ["sleep", "tidiness", "noise", "guests", "warmth", "smoking"]
PROFILE = {"subject": "", "about": "Hello.", "habits": dict.fromkeys(HABITS, "middle")}
MAILBOX = threading.Lock()
CLIENT_NUMBERS = itertools.count()
CLIENTS_PER_ADDRESS = 550  # Only 600 can sign up at once from one address.


class Client:
    def __init__(self):
        self.cookie = ""
        batch = next(CLIENT_NUMBERS) // CLIENTS_PER_ADDRESS
        self.source = (f"127.0.0.{1 + batch}", 0) if batch else None

    def call(self, export, /, **arguments):
        return self.post(export, arguments, 200)

    def post(self, export, arguments, expected_status):
        connection = http.client.HTTPConnection(
            "127.0.0.1", os.environ["PORT"], timeout=60, source_address=self.source
        )
        headers = {"content-type": "application/json", "cookie": self.cookie}
        sent = json.dumps(arguments, ensure_ascii=False).encode()
        connection.request("POST", f"/_calls/{export}", sent, headers)
        reply = connection.getresponse()
        body = reply.read()
        connection.close()
        assert reply.status == expected_status, (export, reply.status, body)
        self.cookie = reply.getheader("set-cookie", self.cookie).split(";")[0]
        return json.loads(body)


def wait_for_log(pattern, start=0):
    deadline = time.monotonic() + 60
    while time.monotonic() < deadline:
        with open("server.log", "rb") as log:
            log.seek(start)
            if found := re.search(pattern, log.read().decode(errors="replace")):
                return found
        time.sleep(0.005)
    raise TimeoutError(pattern)


def ask_for_code(student, account):
    """The cores' lines get mixed in the log, so only one student waits for a code at a time."""
    with MAILBOX:
        start = os.path.getsize("server.log")
        student.call("account/join", **account)
        return wait_for_log(r"mail: +(\w{4}-\w{4}-\w{4})\n", start)[1]


def with_server(play, mail_settings={"SMTP": "log"}):
    settings = {"ADMIN_EMAIL": "admin@example.com", "ADMIN_PASSWORD": PASSWORD} | mail_settings
    with open("server.log", "w") as log:
        server = subprocess.Popen(
            [os.environ["PROGRAM"]], env=os.environ | settings, stdout=log, stderr=log
        )
    try:
        wait_for_log("ready")
        with ThreadPoolExecutor(8) as pool:
            play(pool)
    finally:
        server.kill()
        server.wait()


def sign_up(name):
    """Returns a new student, who has written a profile."""
    student = Client()
    account = {"name": name, "email": f"{name}@example.com", "password": PASSWORD}
    student.call("account/join", **account, code=ask_for_code(student, account))
    student.call("profiles/save", change={"was": None, "now": PROFILE})
    return student


def fill_round(pool, size):
    """Opens round 1 for a new class. Returns the officer, and the students and their ids by name."""
    officer = Client()
    officer.call("account/sign_in", email="admin@example.com", password=PASSWORD)
    names = [f"student{number}" for number in range(size)]
    students = dict(zip(names, pool.map(sign_up, names)))
    open_round(pool, officer, students, "Fall")
    ids = {row["name"]: row["id"] for row in officer.call("roster/students", number=1)}
    return officer, students, ids


def open_round(pool, officer, students, title, with_backups=False):
    """Opens a round, which these students join."""
    number = officer.call("rounds/open", details={"title": title, "due": "2999-01-01"})
    code = officer.call("rounds/one", number=number)["join_code"]

    def join(student):
        student.call("entries/join", number=number, code=code)
        if with_backups:
            student.call("backups/set_on", round=number, is_on=True)

    list(pool.map(join, students.values()))


def close_round(officer, number):
    """Checks that the round closes within five seconds, and returns its pairs of names."""
    turnout = officer.call("rounds/one", number=number)["turnout"]
    started = time.monotonic()
    officer.call("closing/close", number=number, seen=turnout)
    seconds = time.monotonic() - started
    print(f"round {number} closed in {seconds:.2f} s")
    assert seconds < 5
    rows = [row for row in officer.call("roster/students", number=number) if row.get("roommate")]
    return {frozenset([row["name"], row["roommate"]["name"]]) for row in rows}


def end_every_pair(officer, ids, number, pairs):
    for pair in pairs:
        officer.call("pairs/end", number=number, student=ids[min(pair)])
