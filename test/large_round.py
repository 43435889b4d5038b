#!/usr/bin/env python3
"""Takes a large class through a round on the built server, and checks what each student is told."""
import http.client
import itertools
import json
import os
import random
import re
import subprocess
import threading
import time
import timeit
from concurrent.futures import ThreadPoolExecutor

CLASS_SIZE = 500
FRIENDSHIPS = 4000
PASSWORD = "a-password"
HABITS = ["sleep", "tidiness", "noise", "guests", "warmth", "smoking"]
PROFILE = {"subject": "", "about": "Hello.", "habits": dict.fromkeys(HABITS, "middle")}
LONGEST_TEXT = "é" * 990_000  # A request's body may be up to 2 MB.
MAILBOX = threading.Lock()
CLIENT_NUMBERS = itertools.count()
CLIENTS_PER_ADDRESS = 550  # Only 600 can sign up at once from one address.


class Client:
    def __init__(self):
        self.cookie = ""
        batch = next(CLIENT_NUMBERS) // CLIENTS_PER_ADDRESS
        self.source = (f"127.0.0.{1 + batch}", 0) if batch else None

    def call(self, export, /, **arguments):
        return self.post(export, arguments, 200)

    def post(self, export, arguments, expected_status):
        connection = http.client.HTTPConnection(
            "127.0.0.1", os.environ["PORT"], timeout=60, source_address=self.source
        )
        headers = {"content-type": "application/json", "cookie": self.cookie}
        sent = json.dumps(arguments, ensure_ascii=False).encode()
        connection.request("POST", f"/_calls/{export}", sent, headers)
        reply = connection.getresponse()
        body = reply.read()
        connection.close()
        assert reply.status == expected_status, (export, reply.status, body)
        self.cookie = reply.getheader("set-cookie", self.cookie).split(";")[0]
        return json.loads(body)


def wait_for_log(pattern, start=0):
    deadline = time.monotonic() + 60
    while time.monotonic() < deadline:
        with open("server.log", "rb") as log:
            log.seek(start)
            if found := re.search(pattern, log.read().decode(errors="replace")):
                return found
        time.sleep(0.005)
    raise TimeoutError(pattern)


def ask_for_code(student, account):
    """The cores' lines get mixed in the log, so only one student waits for a code at a time."""
    with MAILBOX:
        start = os.path.getsize("server.log")
        student.call("account/join", **account)
        return wait_for_log(r"mail: +(\w{4}-\w{4}-\w{4})\n", start)[1]


def enter(name, join_code):
    student = Client()
    account = {"name": name, "email": f"{name}@example.com", "password": PASSWORD}
    student.call("account/join", **account, code=ask_for_code(student, account))
    student.call("profiles/save", change={"was": None, "now": PROFILE})
    student.call("entries/join", number=1, code=join_code)
    return student


def make_rankings(names):
    """Most of the interest is returned, but not all."""
    rng = random.Random(1)
    liked = {name: set() for name in names}
    for _ in range(FRIENDSHIPS):
        one, other = rng.sample(names, 2)
        liked[one].add(other)
        if rng.random() < 0.8:
            liked[other].add(one)
    return {name: rng.sample(sorted(others), len(others)) for name, others in liked.items()}


def count_temptations(rankings, roommates):
    better = {}
    for name, ranking in rankings.items():
        better[name] = ranking[: ranking.index(roommates[name])] if roommates[name] else ranking
    return sum(one < other and one in better[other] for one in better for other in better[one])


def check_long_texts(student):
    """Whichever text a student makes huge, the server's work doesn't grow with the class too."""
    for export, arguments, status in [
        ("entries/join", {"number": 1, "code": LONGEST_TEXT}, 400),
        ("rankings/add", {"round": 1, "classmate": LONGEST_TEXT}, 400),
        ("rankings/remove", {"round": 1, "classmate": LONGEST_TEXT}, 200),
        ("rankings/move", {"round": 1, "classmate": LONGEST_TEXT}, 400),
        ("rankings/keep", {"round": 1, "classmate": LONGEST_TEXT, "shown": PROFILE["habits"]}, 400),
        ("backups/exclude", {"round": 1, "classmate": LONGEST_TEXT}, 400),
        ("backups/undo_exclusion", {"round": 1, "classmate": LONGEST_TEXT}, 200),
        ("profiles/save", {"change": {"was": PROFILE, "now": PROFILE | {"about": LONGEST_TEXT}}}, 400),
        ("profiles/save", {"change": {"was": PROFILE, "now": PROFILE | {"subject": LONGEST_TEXT}}}, 400),
        ("classmates/browse", {"search": LONGEST_TEXT, "page": 1}, 200),
    ]:
        # The best of three, since the machine may be busy.
        seconds = min(timeit.repeat(lambda: student.post(export, arguments, status), number=1, repeat=3))
        assert seconds < 0.5, f"{export} took {seconds:.2f} s"


def check_marks(pool, students, rankings):
    """Everyone changes every habit, and then keeps their favorite."""
    changed = PROFILE | {"habits": dict.fromkeys(HABITS, "high")}
    change = {"was": PROFILE, "now": changed}
    list(pool.map(lambda student: student.call("profiles/save", change=change), students.values()))
    for name, student in students.items():
        choices = student.call("rankings/mine")["classmates"]
        for choice in choices:
            assert choice["mark"] == {"accepted": PROFILE["habits"], "current": changed["habits"]}
        student.call("rankings/keep", round=1, classmate=choices[0]["id"], shown=changed["habits"])
        assert student.call("entries/progress")["round"]["marked"] == len(rankings[name]) - 1


def check_ending_every_pair(officer, students, ids, roommates):
    summary = officer.call("rounds/one", number=1)
    for name, student in students.items():
        officer.post("pairs/end", {"number": 1, "student": ids[name]}, 200 if roommates[name] else 404)
        assert student.call("notices/mine") == {"pair_ended" if roommates[name] else "unpaired": "Fall"}
    assert officer.call("rounds/one", number=1) == summary


def fill_round(pool, size):
    officer = Client()
    officer.call("account/sign_in", email="admin@example.com", password=PASSWORD)
    officer.call("rounds/open", details={"title": "Fall", "due": "2999-01-01"})
    join_code = officer.call("rounds/one", number=1)["join_code"]
    names = [f"student{number}" for number in range(size)]
    students = dict(zip(names, pool.map(lambda name: enter(name, join_code), names)))
    ids = {row["name"]: row["id"] for row in officer.call("roster/students", number=1)}
    return officer, students, ids


def play_round(pool):
    officer, students, ids = fill_round(pool, CLASS_SIZE)
    names = list(students)
    rankings = make_rankings(names)

    def rank(name):
        for other in rankings[name]:
            students[name].call("rankings/add", round=1, classmate=ids[other])

    list(pool.map(rank, names))
    check_long_texts(students[names[0]])
    check_marks(pool, students, rankings)
    started = time.monotonic()
    officer.call("closing/close", number=1, seen=officer.call("rounds/one", number=1)["turnout"])
    report = officer.call("rounds/one", number=1)["report"]
    print(f"closed in {time.monotonic() - started:.2f} s: {report}")

    results = {name: student.call("results/mine") for name, student in students.items()}
    roommates = {name: result.get("roommate", {}).get("name") for name, result in results.items()}
    for name, roommate in roommates.items():
        assert roommate is None or (roommates[roommate] == name and roommate in rankings[name])
    assert report["unpaired"] == list(roommates.values()).count(None)
    assert report["pairs"] * 2 + report["unpaired"] == CLASS_SIZE
    assert report["temptations"] == count_temptations(rankings, roommates)
    check_ending_every_pair(officer, students, ids, roommates)


def with_server(play):
    settings = {"SMTP": "log", "ADMIN_EMAIL": "admin@example.com", "ADMIN_PASSWORD": PASSWORD}
    with open("server.log", "w") as log:
        server = subprocess.Popen(
            [os.environ["PROGRAM"]], env=os.environ | settings, stdout=log, stderr=log
        )
    try:
        wait_for_log("ready")
        with ThreadPoolExecutor(8) as pool:
            play(pool)
    finally:
        server.kill()
        server.wait()


if __name__ == "__main__":
    with_server(play_round)
