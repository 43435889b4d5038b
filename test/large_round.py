#!/usr/bin/env python3
"""Takes a large class through a round on the built server, and checks what each student is told."""
import random
import sys
import timeit

sys.dont_write_bytecode = True
from harness import HABITS, PROFILE, close_round, fill_round, with_server

CLASS_SIZE = 500
FRIENDSHIPS = 4000
LONGEST_TEXT = "é" * 990_000  # A request's body may be up to 2 MB.


def make_rankings(names):
    """Most of the interest is returned, but not all."""
    rng = random.Random(1)
    liked = {name: set() for name in names}
    for _ in range(FRIENDSHIPS):
        one, other = rng.sample(names, 2)
        liked[one].add(other)
        if rng.random() < 0.8:
            liked[other].add(one)
    return {name: rng.sample(sorted(others), len(others)) for name, others in liked.items()}


def count_temptations(rankings, roommates):
    better = {}
    for name, ranking in rankings.items():
        better[name] = ranking[: ranking.index(roommates[name])] if roommates[name] else ranking
    return sum(one < other and one in better[other] for one in better for other in better[one])


def check_long_texts(student):
    """Whichever text a student makes huge, the server's work doesn't grow with the class too."""
    for export, arguments, status in [
        ("entries/join", {"number": 1, "code": LONGEST_TEXT}, 400),
        ("rankings/add", {"round": 1, "classmate": LONGEST_TEXT}, 400),
        ("rankings/remove", {"round": 1, "classmate": LONGEST_TEXT}, 200),
        ("rankings/move", {"round": 1, "classmate": LONGEST_TEXT}, 400),
        ("rankings/keep", {"round": 1, "classmate": LONGEST_TEXT, "shown": PROFILE["habits"]}, 400),
        ("backups/exclude", {"round": 1, "classmate": LONGEST_TEXT}, 400),
        ("backups/undo_exclusion", {"round": 1, "classmate": LONGEST_TEXT}, 200),
        ("profiles/save", {"change": {"was": PROFILE, "now": PROFILE | {"about": LONGEST_TEXT}}}, 400),
        ("profiles/save", {"change": {"was": PROFILE, "now": PROFILE | {"subject": LONGEST_TEXT}}}, 400),
        ("classmates/browse", {"search": LONGEST_TEXT, "page": 1}, 200),
    ]:
        # The best of three, since the machine may be busy.
        seconds = min(timeit.repeat(lambda: student.post(export, arguments, status), number=1, repeat=3))
        assert seconds < 0.5, f"{export} took {seconds:.2f} s"


def check_marks(pool, students, rankings):
    """Everyone changes every habit, and then keeps their favorite."""
    changed = PROFILE | {"habits": dict.fromkeys(HABITS, "high")}
    change = {"was": PROFILE, "now": changed}
    list(pool.map(lambda student: student.call("profiles/save", change=change), students.values()))
    for name, student in students.items():
        choices = student.call("rankings/mine")["classmates"]
        for choice in choices:
            assert choice["mark"] == {"accepted": PROFILE["habits"], "current": changed["habits"]}
        student.call("rankings/keep", round=1, classmate=choices[0]["id"], shown=changed["habits"])
        assert student.call("entries/progress")["round"]["marked"] == len(rankings[name]) - 1


def check_ending_every_pair(officer, students, ids, roommates):
    summary = officer.call("rounds/one", number=1)
    for name, student in students.items():
        officer.post("pairs/end", {"number": 1, "student": ids[name]}, 200 if roommates[name] else 404)
        assert student.call("notices/mine") == {"pair_ended" if roommates[name] else "unpaired": "Fall"}
    assert officer.call("rounds/one", number=1) == summary


def play_round(pool):
    officer, students, ids = fill_round(pool, CLASS_SIZE)
    names = list(students)
    rankings = make_rankings(names)

    def rank(name):
        for other in rankings[name]:
            students[name].call("rankings/add", round=1, classmate=ids[other])

    list(pool.map(rank, names))
    check_long_texts(students[names[0]])
    check_marks(pool, students, rankings)
    close_round(officer, 1)
    report = officer.call("rounds/one", number=1)["report"]
    print(report)

    results = {name: student.call("results/mine") for name, student in students.items()}
    roommates = {name: result.get("roommate", {}).get("name") for name, result in results.items()}
    for name, roommate in roommates.items():
        assert roommate is None or (roommates[roommate] == name and roommate in rankings[name])
    assert report["unpaired"] == list(roommates.values()).count(None)
    assert report["pairs"] * 2 + report["unpaired"] == CLASS_SIZE
    assert report["temptations"] == count_temptations(rankings, roommates)
    check_ending_every_pair(officer, students, ids, roommates)


with_server(play_round)
