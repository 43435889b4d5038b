#!/usr/bin/env python3
"""Builds two earlier releases, and opens what each saved with this one.

After `stet build`, run it from an empty folder, with a free PORT and the built program in PROGRAM.
"""
import os
import subprocess
import sys
import tempfile
from pathlib import Path

PROJECT = Path(__file__).resolve().parent.parent
sys.dont_write_bytecode = True
sys.path.insert(0, str(PROJECT / "test"))
from harness import close_round, end_every_pair, fill_round, open_round, with_server

BEFORE_FORMER_ROOMMATES = "b1f9eab"
BEFORE_CARRYING_EXCLUSIONS = "9f3391b"


def build_earlier(commit, folder):
    subprocess.run(["git", "clone", "--quiet", "--no-checkout", PROJECT, folder], check=True)
    subprocess.run(["git", "checkout", "--quiet", commit], cwd=folder, check=True)
    subprocess.run(["stet", "build"], cwd=folder, check=True)
    return f"{folder}/tmp/main"


def upgrade(earlier, on_earlier, current, on_current):
    with tempfile.TemporaryDirectory() as data:
        for program, play in [(earlier, on_earlier), (current, on_current)]:
            os.environ.update(PROGRAM=program, DATA=data)
            with_server(play)


def check_former_roommates(earlier, current, was_closed):
    """Two students' pair was ended in Fall, and they're alone in Spring."""
    officer = students = None

    def on_earlier(pool):
        nonlocal officer, students
        officer, students, ids = fill_round(pool, 2)
        for student in students.values():
            student.call("backups/set_on", round=1, is_on=True)
        end_every_pair(officer, ids, 1, close_round(officer, 1))
        open_round(pool, officer, students, "Spring", with_backups=True)
        assert students["student0"].call("backups/mine")["covered"] == 1
        if was_closed:
            close_round(officer, 2)

    def on_current(_pool):
        if was_closed:
            assert students["student0"].call("results/mine")["roommate"]["name"] == "student1"
            assert students["student1"].call("results/mine")["roommate"]["name"] == "student0"
            return
        for student in students.values():
            assert student.call("backups/mine")["covered"] == 0
            [card] = student.call("classmates/browse", search="", page=1)["classmates"]
            assert card["is_former_roommate"]
        assert close_round(officer, 2) == set()
        report = officer.call("rounds/one", number=2)["report"]
        assert (report["pairs"], report["unpaired"], report["temptations"]) == (0, 2, 0)

    upgrade(earlier, on_earlier, current, on_current)


def check_exclusions(earlier, current, had_joined):
    """One student excluded the other in Fall, and they're alone in Spring."""
    officer = students = None

    def on_earlier(pool):
        nonlocal officer, students
        officer, students, ids = fill_round(pool, 2)
        students["student0"].call("backups/exclude", round=1, classmate=ids["student1"])
        assert close_round(officer, 1) == set()
        if had_joined:
            open_round(pool, officer, students, "Spring", with_backups=True)

    def on_current(pool):
        if not had_joined:
            open_round(pool, officer, students, "Spring", with_backups=True)
        [card] = students["student0"].call("classmates/browse", search="", page=1)["classmates"]
        assert card["standing"] == ("covered" if had_joined else "excluded")
        assert students["student1"].call("backups/mine")["covered"] == 1
        assert len(close_round(officer, 2)) == (1 if had_joined else 0)

    upgrade(earlier, on_earlier, current, on_current)


current = os.environ["PROGRAM"]
for commit, check in [
    (BEFORE_FORMER_ROOMMATES, check_former_roommates),
    (BEFORE_CARRYING_EXCLUSIONS, check_exclusions),
]:
    with tempfile.TemporaryDirectory() as checkout:
        earlier = build_earlier(commit, checkout)
        check(earlier, current, False)
        check(earlier, current, True)
print("The earlier releases' data opens, and their ended pairs and exclusions count.")
