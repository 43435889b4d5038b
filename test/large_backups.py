#!/usr/bin/env python3
"""Times the closing of 2,000 students, who each rank ten and have a backup with everything ticked.

Then every pair is ended, and they all go through another round with backups alone. In a third,
one student excludes all the others, and takes that into a fourth.
"""
import random
import sys
import time

sys.dont_write_bytecode = True
from large_round import HABITS, PROFILE, fill_round, with_server

CLASS_SIZE = 2000


def open_with(pool, officer, students, title):
    """Opens a round, which every student joins with their backup on."""
    number = officer.call("rounds/open", details={"title": title, "due": "2999-01-01"})
    code = officer.call("rounds/one", number=number)["join_code"]

    def join(student):
        student.call("entries/join", number=number, code=code)
        student.call("backups/set_on", round=number, is_on=True)

    list(pool.map(join, students.values()))


def close(officer, number):
    """Returns the pairs, by name."""
    turnout = officer.call("rounds/one", number=number)["turnout"]
    started = time.monotonic()
    officer.call("closing/close", number=number, seen=turnout)
    seconds = time.monotonic() - started
    print(f"round {number} closed in {seconds:.2f} s")
    assert seconds < 5
    rows = [row for row in officer.call("roster/students", number=number) if row.get("roommate")]
    return {frozenset([row["name"], row["roommate"]["name"]]) for row in rows}


def end_every_pair(officer, ids, number, pairs):
    for pair in pairs:
        officer.call("pairs/end", number=number, student=ids[min(pair)])


def check_most_exclusions(pool, officer, students, ids):
    loner, others = students["student0"], [ids[name] for name in students if name != "student0"]
    open_with(pool, officer, students, "Summer")
    list(pool.map(lambda other: loner.call("backups/exclude", round=3, classmate=other), others))
    assert not any("student0" in pair for pair in close(officer, 3))

    started = time.monotonic()
    open_with(pool, officer, {"student0": loner}, "Winter")
    absent = loner.call("backups/mine")["excluded_leavers"]
    assert time.monotonic() - started < 5
    assert sorted(leaver["id"] for leaver in absent) == sorted(others)


def play_rounds(pool):
    officer, students, ids = fill_round(pool, CLASS_SIZE)

    def choose(name):
        student, rng = students[name], random.Random(name)
        habits = {habit: rng.choice(["low", "middle", "high"]) for habit in HABITS}
        student.call("profiles/save", change={"was": PROFILE, "now": PROFILE | {"habits": habits}})
        student.call("backups/set_on", round=1, is_on=True)
        for other in rng.sample([other for other in students if other != name], 10):
            student.call("rankings/add", round=1, classmate=ids[other])

    list(pool.map(choose, students))
    assert students["student0"].call("backups/mine")["covered"] == CLASS_SIZE - 11

    pairs = close(officer, 1)
    report = officer.call("rounds/one", number=1)["report"]
    assert (report["pairs"], report["unpaired"]) == (CLASS_SIZE // 2, 0)

    end_every_pair(officer, ids, 1, pairs)
    open_with(pool, officer, students, "Spring")
    assert students["student0"].call("backups/mine")["covered"] == CLASS_SIZE - 2
    new_pairs = close(officer, 2)
    assert new_pairs.isdisjoint(pairs)

    # Two are left over only if they're former roommates.
    unpaired = frozenset(students).difference(*new_pairs)
    assert not unpaired or unpaired in pairs

    end_every_pair(officer, ids, 2, new_pairs)
    check_most_exclusions(pool, officer, students, ids)


if __name__ == "__main__":
    with_server(play_rounds)
