#!/usr/bin/env python3
"""Takes 2,000 students through four rounds on the built server.

It checks backups, then former roommates, and then exclusions that carry over, each at its largest.
"""
import random
import sys
import time

sys.dont_write_bytecode = True
from harness import HABITS, PROFILE, close_round, end_every_pair, fill_round, open_round, with_server

CLASS_SIZE = 2000


def check_backups(pool, officer, students, ids):
    """Everyone ranks ten, and has a backup with everything ticked. Returns the pairs."""

    def choose(name):
        student, rng = students[name], random.Random(name)
        habits = {habit: rng.choice(["low", "middle", "high"]) for habit in HABITS}
        student.call("profiles/save", change={"was": PROFILE, "now": PROFILE | {"habits": habits}})
        student.call("backups/set_on", round=1, is_on=True)
        for other in rng.sample([other for other in students if other != name], 10):
            student.call("rankings/add", round=1, classmate=ids[other])

    list(pool.map(choose, students))
    assert students["student0"].call("backups/mine")["covered"] == CLASS_SIZE - 11

    pairs = close_round(officer, 1)
    report = officer.call("rounds/one", number=1)["report"]
    assert (report["pairs"], report["unpaired"]) == (CLASS_SIZE // 2, 0)
    return pairs


def check_former_roommates(pool, officer, students, ended_pairs):
    """They all go through another round with backups alone. Returns the new pairs."""
    open_round(pool, officer, students, "Spring", with_backups=True)
    assert students["student0"].call("backups/mine")["covered"] == CLASS_SIZE - 2
    pairs = close_round(officer, 2)
    assert pairs.isdisjoint(ended_pairs)

    # Two are left over only if they're former roommates.
    unpaired = frozenset(students).difference(*pairs)
    assert not unpaired or unpaired in ended_pairs
    return pairs


def check_most_exclusions(pool, officer, students, ids):
    """One student excludes all the others, and takes that into the next round."""
    loner, others = students["student0"], [ids[name] for name in students if name != "student0"]
    open_round(pool, officer, students, "Summer", with_backups=True)
    list(pool.map(lambda other: loner.call("backups/exclude", round=3, classmate=other), others))
    assert not any("student0" in pair for pair in close_round(officer, 3))

    started = time.monotonic()
    open_round(pool, officer, {"student0": loner}, "Winter", with_backups=True)
    absent = loner.call("backups/mine")["excluded_leavers"]
    assert time.monotonic() - started < 5
    assert sorted(absentee["id"] for absentee in absent) == sorted(others)


def play_rounds(pool):
    officer, students, ids = fill_round(pool, CLASS_SIZE)
    fall_pairs = check_backups(pool, officer, students, ids)
    end_every_pair(officer, ids, 1, fall_pairs)
    spring_pairs = check_former_roommates(pool, officer, students, fall_pairs)
    end_every_pair(officer, ids, 2, spring_pairs)
    check_most_exclusions(pool, officer, students, ids)


with_server(play_rounds)
