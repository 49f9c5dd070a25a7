#!/usr/bin/env python3
"""Has real builds open one data folder in turn: the last that saved no results, had no rulings,
remembered no repeats or named a row by a doubtful report, then this one, and then a later one that
counts differently. It builds what is committed."""
import os
import subprocess
import sys
import tempfile

PROJECT = os.path.dirname(os.path.dirname(os.path.abspath(__file__)))
sys.path.append(f"{PROJECT}/test")
from calling import add_watcher, close, count_as, joined, repeat_count, report, serving

BEFORE_RESULTS_WERE_SAVED = "cabf490"
BEFORE_RULINGS = "a8c80ed"
BEFORE_LAST_TIME = "b489890"
BEFORE_SURE_SPELLINGS = "0d3d37b"

# A full stop makes a new name, and a window is shown as ending a minute sooner.
LATER_EDITS = [
    ("share/names.stet", "if not is_punctuation or", "if letter == '.' or not is_punctuation or"),
    ("share/tally.stet", "travel_minutes - 1, plan", "travel_minutes - 2, plan"),
]


def build(revision, folder, edits=()):
    os.mkdir(folder)
    archive = subprocess.check_output(["git", "archive", revision], cwd=PROJECT)
    subprocess.run(["tar", "x"], cwd=folder, input=archive, check=True)
    for path, old, new in edits:
        with open(f"{folder}/{path}") as file:
            text = file.read()
        assert old in text, (path, old)
        with open(f"{folder}/{path}", "w") as file:
            file.write(text.replace(old, new))
    subprocess.run(["stet", "build"], cwd=folder, check=True)
    return f"{folder}/tmp/main"


def marsh_plan(*names):
    return {
        "title": "Mill Marsh", "date": "2027-03-01", "starts": "07:00", "ends": "10:00",
        "travel_minutes": 5, "posts": [{"id": i, "name": name} for i, name in enumerate(names)],
    }


def count_of_teal():
    count_id = ann.call("counts/start", plan=marsh_plan("Hide", "Reeds", "Dam."))
    add_watcher(ann, count_id, bo)
    report(bo, count_id, "Teal", 0, 8 * 60, 9)
    report(bo, count_id, "Teal.", 1, 8 * 60 + 20, 9)
    return count_id


def count_of_three_teals():
    count_id = ann.call("counts/start", plan=marsh_plan("Hide", "Reeds", "Dam"))
    add_watcher(ann, count_id, bo)
    for post, name in enumerate(["Teal", "Common Teal", "Eurasian Teal"]):
        report(bo, count_id, name, post, 8 * 60 + 20 * post, 40)
    return count_id


def count_of_doubt_and_flock():
    count_id = ann.call("counts/start", plan=marsh_plan("Hide", "Reeds", "Dam"))
    add_watcher(ann, count_id, bo)
    report(bo, count_id, "teal?", 0, 7 * 60 + 10, 1)
    report(bo, count_id, "Teal", 1, 8 * 60, 300)
    return count_id


def shown(count_id):
    results = bo.call("results/of_count", id=count_id)
    at_home = {one["id"]: one["totals"] for one in bo.call("counts/mine")}
    assert at_home[count_id] == results["totals"]
    return results["totals"]["at_least"], [
        (one["name"], one["raw_total"], one["best"]["start"], one["best"]["end"])
        for one in results["species"]
    ]


def last_time(count_id):
    shown = ann.call("last_time/beside_results", id=count_id).get("last_time")
    return shown and (shown["at_least"], shown["numbers"], len(shown["not_counted"]))


def status_of_saving(count_id, *names):
    saved = ann.call("counts/one", id=count_id)["plan"]
    change = {"was": saved, "now": marsh_plan(*names)}
    return ann.send("counts/change_plan", id=count_id, change=change)[0]


with tempfile.TemporaryDirectory() as folder:
    earlier = build(BEFORE_RESULTS_WERE_SAVED, f"{folder}/earlier")
    current = build("HEAD", f"{folder}/current")
    later = build("HEAD", f"{folder}/later", LATER_EDITS)

    with serving(earlier, folder):
        ann, bo = joined("ann", folder), joined("bo", folder)
        closed_earlier, closed_now, left_open = count_of_teal(), count_of_teal(), count_of_teal()
        close(ann, closed_earlier)

    # Nobody looks at the count that was already closed.
    with serving(current, folder):
        close(ann, closed_now)
        assert status_of_saving(left_open, "Hide", "Reeds", "Sluice") == 200

    with serving(later, folder):
        assert shown(closed_earlier) == shown(closed_now) == (9, [("Teal", 18, 476, 480)])
        assert shown(left_open) == (18, [("Teal", 9, 476, 479), ("Teal.", 9, 496, 499)])
        assert status_of_saving(left_open, "Dam.", "Reeds", "Sluice") == 400
        assert status_of_saving(left_open, "Dam", "Reeds", "Sluice") == 200

    unvetting = build(BEFORE_RULINGS, f"{folder}/unvetting")
    folder = f"{folder}/vetting"
    os.mkdir(folder)
    with serving(unvetting, folder):
        ann, bo = joined("ann", folder), joined("bo", folder)
        closed_earlier, left_open = count_of_three_teals(), count_of_three_teals()
        close(ann, closed_earlier)
        unvetted = shown(closed_earlier)
        assert unvetted[0] == 120 and len(unvetted[1]) == 3

    with serving(current, folder):
        assert shown(closed_earlier) == shown(left_open) == unvetted
        for one in bo.call("results/of_count", id=closed_earlier)["species"]:
            assert one["other_names"] == [] and not one["is_unidentified"]
        mark = {"name": "Teal", "verdict": "unidentified"}
        assert ann.send("rulings/rule_on_name", id=closed_earlier, ruling=mark)[0] == 403

        count_as(ann, left_open, "Common Teal", "Teal")
        count_as(ann, left_open, "Teal", "Eurasian Teal.")
        assert shown(left_open) == (40, [("Eurasian Teal", 120, 476, 480)])
        close(ann, left_open)

    with serving(later, folder):
        assert shown(closed_earlier) == unvetted
        assert shown(left_open) == (40, [("Eurasian Teal", 120, 476, 480)])

    forgetting = build(BEFORE_LAST_TIME, f"{folder}/forgetting")
    folder = f"{folder}/repeating"
    os.mkdir(folder)
    with serving(forgetting, folder):
        ann, bo = joined("ann", folder), joined("bo", folder)
        closed_earlier = count_of_teal()
        close(ann, closed_earlier)

        # This is what its "Start another like this" sent.
        plan = ann.call("counts/one", id=closed_earlier)["plan"]
        repeated_earlier = ann.call("counts/start", plan=plan)

    with serving(current, folder):
        assert last_time(closed_earlier) is None and last_time(repeated_earlier) is None
        repeated_now = repeat_count(ann, closed_earlier)
        report(ann, repeated_now, "teal.", 0, 8 * 60, 4)
        assert last_time(repeated_now) == (9, [9], 0)

    with serving(later, folder):
        assert last_time(repeated_now) == (9, [None], 1)

    for name, doubting in [("saved", build(BEFORE_SURE_SPELLINGS, f"{folder}/doubting")), ("unsaved", earlier)]:
        data = f"{folder}/{name}"
        os.mkdir(data)
        with serving(doubting, data):
            ann, bo = joined("ann", data), joined("bo", data)
            closed_earlier, left_open = count_of_doubt_and_flock(), count_of_doubt_and_flock()
            close(ann, closed_earlier)

        with serving(current, data):
            assert shown(closed_earlier) == (300, [("teal?", 301, 476, 480)])
            assert shown(left_open) == (300, [("Teal", 301, 476, 480)])
            repeated_now = repeat_count(ann, closed_earlier)
            report(ann, repeated_now, "Teal", 0, 8 * 60, 50)
            assert last_time(repeated_now) == (300, [300], 0)

print("ok")
