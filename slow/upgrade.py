#!/usr/bin/env python3
"""Builds the last release that had no former roommates, and opens what it saved with this one.

After `stet build`, run it from an empty folder, with a free PORT and the built program in PROGRAM.
"""
import os
import subprocess
import sys
import tempfile
from pathlib import Path

PROJECT = Path(__file__).resolve().parent.parent
sys.dont_write_bytecode = True
sys.path.insert(0, str(PROJECT / "test"))
from large_backups import close, end_every_pair, open_with
from large_round import fill_round, with_server

EARLIER_COMMIT = "b1f9eab"


def build_earlier(folder):
    subprocess.run(["git", "clone", "--quiet", "--no-checkout", PROJECT, folder], check=True)
    subprocess.run(["git", "checkout", "--quiet", EARLIER_COMMIT], cwd=folder, check=True)
    subprocess.run(["stet", "build"], cwd=folder, check=True)
    return f"{folder}/tmp/main"


def check_upgrade(earlier, current, was_closed):
    """Two students' pair was ended in Fall, and they're alone in Spring."""
    officer = students = None

    def on_earlier(pool):
        nonlocal officer, students
        officer, students, ids = fill_round(pool, 2)
        for student in students.values():
            student.call("backups/set_on", round=1, is_on=True)
        end_every_pair(officer, ids, 1, close(officer, 1))
        open_with(pool, officer, students, "Spring")
        assert students["student0"].call("backups/mine")["covered"] == 1
        if was_closed:
            close(officer, 2)

    def on_current(_pool):
        if was_closed:
            assert students["student0"].call("results/mine")["roommate"]["name"] == "student1"
            assert students["student1"].call("results/mine")["roommate"]["name"] == "student0"
            return
        for student in students.values():
            assert student.call("backups/mine")["covered"] == 0
            [card] = student.call("classmates/browse", search="", page=1)["classmates"]
            assert card["is_former_roommate"]
        assert close(officer, 2) == set()
        report = officer.call("rounds/one", number=2)["report"]
        assert (report["pairs"], report["unpaired"], report["temptations"]) == (0, 2, 0)

    with tempfile.TemporaryDirectory() as data:
        for program, play in [(earlier, on_earlier), (current, on_current)]:
            os.environ.update(PROGRAM=program, DATA=data)
            with_server(play)


with tempfile.TemporaryDirectory() as checkout:
    programs = build_earlier(checkout), os.environ["PROGRAM"]
    for was_closed in [False, True]:
        check_upgrade(*programs, was_closed)
print("The earlier release's data opens, and its ended pairs count.")
