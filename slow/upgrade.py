#!/usr/bin/env python3
"""Builds three earlier releases, and opens what each saved with this one.

After `stet build`, run it from an empty folder, with a free PORT and the built program in PROGRAM.
"""
import email
import os
import socketserver
import subprocess
import sys
import tempfile
import threading
import time
from pathlib import Path

PROJECT = Path(__file__).resolve().parent.parent
sys.dont_write_bytecode = True
sys.path.insert(0, str(PROJECT / "test"))
from harness import close_round, end_every_pair, fill_round, open_round, with_server

BEFORE_FORMER_ROOMMATES = "b1f9eab"
BEFORE_CARRYING_EXCLUSIONS = "9f3391b"
BEFORE_ONE_MAIL_SENDER = "d778604"


def build_earlier(commit, folder):
    subprocess.run(["git", "clone", "--quiet", "--no-checkout", PROJECT, folder], check=True)
    subprocess.run(["git", "checkout", "--quiet", commit], cwd=folder, check=True)
    subprocess.run(["stet", "build"], cwd=folder, check=True)
    return f"{folder}/tmp/main"


def upgrade(earlier, on_earlier, current, on_current):
    with tempfile.TemporaryDirectory() as data:
        for program, play in [(earlier, on_earlier), (current, on_current)]:
            os.environ.update(PROGRAM=program, DATA=data)
            with_server(play)


def check_former_roommates(earlier, current, was_closed):
    """Two students' pair was ended in Fall, and they're alone in Spring."""
    officer = students = None

    def on_earlier(pool):
        nonlocal officer, students
        officer, students, ids = fill_round(pool, 2)
        for student in students.values():
            student.call("backups/set_on", round=1, is_on=True)
        end_every_pair(officer, ids, 1, close_round(officer, 1))
        open_round(pool, officer, students, "Spring", with_backups=True)
        assert students["student0"].call("backups/mine")["covered"] == 1
        if was_closed:
            close_round(officer, 2)

    def on_current(_pool):
        if was_closed:
            assert students["student0"].call("results/mine")["roommate"]["name"] == "student1"
            assert students["student1"].call("results/mine")["roommate"]["name"] == "student0"
            return
        for student in students.values():
            assert student.call("backups/mine")["covered"] == 0
            [card] = student.call("classmates/browse", search="", page=1)["classmates"]
            assert card["is_former_roommate"]
        assert close_round(officer, 2) == set()
        report = officer.call("rounds/one", number=2)["report"]
        assert (report["pairs"], report["unpaired"], report["temptations"]) == (0, 2, 0)

    upgrade(earlier, on_earlier, current, on_current)


def check_exclusions(earlier, current, had_joined):
    """One student excluded the other in Fall, and they're alone in Spring."""
    officer = students = None

    def on_earlier(pool):
        nonlocal officer, students
        officer, students, ids = fill_round(pool, 2)
        students["student0"].call("backups/exclude", round=1, classmate=ids["student1"])
        assert close_round(officer, 1) == set()
        if had_joined:
            open_round(pool, officer, students, "Spring", with_backups=True)

    def on_current(pool):
        if not had_joined:
            open_round(pool, officer, students, "Spring", with_backups=True)
        [card] = students["student0"].call("classmates/browse", search="", page=1)["classmates"]
        assert card["standing"] == ("covered" if had_joined else "excluded")
        assert students["student1"].call("backups/mine")["covered"] == 1
        assert len(close_round(officer, 2)) == (1 if had_joined else 0)

    upgrade(earlier, on_earlier, current, on_current)


class Relay(socketserver.StreamRequestHandler):
    """Refuses every recipient while `is_refusing`, and otherwise keeps each mail's subject."""

    is_refusing, refusals, taken = True, [], []

    def reply(self, line):
        self.wfile.write(f"{line}\r\n".encode())

    def handle(self):
        self.reply("220 Hello")
        for line in self.rfile:
            if line.startswith(b"RCPT TO:<"):
                name = line.decode().split("<")[1].split("@")[0]
                if Relay.is_refusing:
                    Relay.refusals.append(name)
                    self.reply("550 5.1.1 No such user")
                    continue
            elif line == b"DATA\r\n":
                self.reply("354 Go on")
                message = email.message_from_bytes(b"".join(iter(self.rfile.readline, b".\r\n")))
                Relay.taken.append((name, message["subject"]))
            self.reply("250 OK")


def wait_until(is_done):
    deadline = time.monotonic() + 120
    while not is_done():
        assert time.monotonic() < deadline
        time.sleep(0.1)


def check_waiting_mail(earlier, current):
    """The relay refuses every kind of mail from the earlier release, and takes it from this one."""
    officer = ids = None

    def sign_everyone_up(pool):
        nonlocal officer, ids
        officer, students, ids = fill_round(pool, 3)
        for student in students.values():
            student.call("backups/set_on", round=1, is_on=True)

    def on_earlier(_pool):
        officer.call("roster/take_out", number=1, student=ids["student1"])
        end_every_pair(officer, ids, 1, close_round(officer, 1))
        wait_until(lambda: len(Relay.refusals) >= 5)

    def on_current(_pool):
        wait_until(lambda: len(Relay.taken) >= 5)
        time.sleep(5)  # so that a sixth would be seen

    relay = socketserver.ThreadingTCPServer(("127.0.0.1", 0), Relay)
    threading.Thread(target=relay.serve_forever, daemon=True).start()
    mail_settings = {
        "SMTP": f"127.0.0.1:{relay.server_address[1]}",
        "MAIL_FROM": "app@example.com",
        "SITE_URL": f"http://127.0.0.1:{os.environ['PORT']}",
    }
    with tempfile.TemporaryDirectory() as data:
        os.environ.update(PROGRAM=earlier, DATA=data)
        with_server(sign_everyone_up)  # This reads their codes from the log.
        with_server(on_earlier, mail_settings)
        Relay.is_refusing = False
        os.environ.update(PROGRAM=current)
        with_server(on_current, mail_settings)

    assert sorted(Relay.taken) == [
        ("student0", "Your roommate pairing has ended"),
        ("student0", "Your roommate result is ready"),
        ("student1", "You've been taken out of your roommate round"),
        ("student2", "Your roommate pairing has ended"),
        ("student2", "Your roommate result is ready"),
    ]


current = os.environ["PROGRAM"]
for commit, check in [
    (BEFORE_FORMER_ROOMMATES, check_former_roommates),
    (BEFORE_CARRYING_EXCLUSIONS, check_exclusions),
]:
    with tempfile.TemporaryDirectory() as checkout:
        earlier = build_earlier(commit, checkout)
        check(earlier, current, False)
        check(earlier, current, True)
with tempfile.TemporaryDirectory() as checkout:
    check_waiting_mail(build_earlier(BEFORE_ONE_MAIL_SENDER, checkout), current)
print("The earlier releases' data opens, with their ended pairs, exclusions and waiting mail.")
