#!/usr/bin/env python3
"""Times the closing of 2,000 students, who each rank ten and have a backup with everything ticked."""
import random
import sys
import time

sys.dont_write_bytecode = True
from large_round import HABITS, PROFILE, fill_round, with_server

CLASS_SIZE = 2000


def play_round(pool):
    officer, students, ids = fill_round(pool, CLASS_SIZE)

    def choose(name):
        student, rng = students[name], random.Random(name)
        habits = {habit: rng.choice(["low", "middle", "high"]) for habit in HABITS}
        student.call("profiles/save", change={"was": PROFILE, "now": PROFILE | {"habits": habits}})
        student.call("backups/set_on", round=1, is_on=True)
        for other in rng.sample([other for other in students if other != name], 10):
            student.call("rankings/add", round=1, classmate=ids[other])

    list(pool.map(choose, students))
    assert students["student0"].call("backups/mine")["covered"] == CLASS_SIZE - 11

    turnout = officer.call("rounds/one", number=1)["turnout"]
    started = time.monotonic()
    officer.call("closing/close", number=1, seen=turnout)
    seconds = time.monotonic() - started
    report = officer.call("rounds/one", number=1)["report"]
    print(f"closed in {seconds:.2f} s: {report}")
    assert seconds < 5
    assert (report["pairs"], report["unpaired"]) == (CLASS_SIZE // 2, 0)


with_server(play_round)
