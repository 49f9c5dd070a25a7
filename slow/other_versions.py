#!/usr/bin/env python3
"""Has real builds open one data folder in turn: an earlier release, then this one, and often a later
one that counts differently. Each story has a folder of its own. It builds what is committed."""
import os
import subprocess
import sys
import tempfile

PROJECT = os.path.dirname(os.path.dirname(os.path.abspath(__file__)))
sys.path.append(f"{PROJECT}/test")
from calling import add_watcher, close, count_as, joined, repeat_count, report, serving

# The last commit before each of these changes.
BEFORE_RESULTS_WERE_SAVED = "cabf490"
BEFORE_RULINGS = "a8c80ed"
BEFORE_LAST_TIME = "b489890"
BEFORE_SURE_SPELLINGS = "0d3d37b"

# A full stop makes a new name, and a window is shown as ending a minute sooner.
LATER_EDITS = [
    ("share/names.stet", "if not is_punctuation or", "if letter == '.' or not is_punctuation or"),
    ("share/tally.stet", "travel_minutes - 1, plan", "travel_minutes - 2, plan"),
]

HIDE, REEDS, DAM = range(3)


def at(hour, minute):
    return 60 * hour + minute


# Each sighting is a species, a post, a time and a number.
TEAL_WITH_AND_WITHOUT_A_STOP = [("Teal", HIDE, at(8, 0), 9), ("Teal.", REEDS, at(8, 20), 9)]
TEAL_UNDER_THREE_NAMES = [
    ("Teal", HIDE, at(8, 0), 40),
    ("Common Teal", REEDS, at(8, 20), 40),
    ("Eurasian Teal", DAM, at(8, 40), 40),
]
A_DOUBT_AND_A_FLOCK = [("teal?", HIDE, at(7, 10), 1), ("Teal", REEDS, at(8, 0), 300)]


def build(revision, folder, edits=()):
    os.mkdir(folder)
    archive = subprocess.check_output(["git", "archive", revision], cwd=PROJECT)
    subprocess.run(["tar", "x"], cwd=folder, input=archive, check=True)
    for path, old, new in edits:
        with open(f"{folder}/{path}") as file:
            text = file.read()
        assert old in text, (path, old)
        with open(f"{folder}/{path}", "w") as file:
            file.write(text.replace(old, new))
    subprocess.run(["stet", "build"], cwd=folder, check=True)
    return f"{folder}/tmp/main"


def marsh_plan(*names):
    return {
        "title": "Mill Marsh", "date": "2027-03-01", "starts": "07:00", "ends": "10:00",
        "travel_minutes": 5, "posts": [{"id": i, "name": name} for i, name in enumerate(names)],
    }


def count_of(sightings, leader, watcher, posts=("Hide", "Reeds", "Dam")):
    count_id = leader.call("counts/start", plan=marsh_plan(*posts))
    add_watcher(leader, count_id, watcher)
    for sighting in sightings:
        report(watcher, count_id, *sighting)
    return count_id


def shown(person, count_id):
    """Returns "At least", and each row's name, raw total and best window."""
    results = person.call("results/of_count", id=count_id)
    at_home = {one["id"]: one["totals"] for one in person.call("counts/mine")}
    assert at_home[count_id] == results["totals"]
    return results["totals"]["at_least"], [
        (one["name"], one["raw_total"], one["best"]["start"], one["best"]["end"])
        for one in results["species"]
    ]


def last_time(person, count_id):
    """Returns last time's total, its number for each row, and how many rows weren't counted."""
    earlier = person.call("last_time/beside_results", id=count_id).get("last_time")
    return earlier and (earlier["at_least"], earlier["numbers"], len(earlier["not_counted"]))


def status_of_saving(leader, count_id, *names):
    saved = leader.call("counts/one", id=count_id)["plan"]
    change = {"was": saved, "now": marsh_plan(*names)}
    return leader.send("counts/change_plan", id=count_id, change=change)[0]


def only_open_counts_follow_new_rules(earlier, current, later):
    with tempfile.TemporaryDirectory() as folder:
        with serving(earlier, folder):
            ann, bo = joined("ann", folder), joined("bo", folder)
            closed_earlier, closed_now, left_open = (
                count_of(TEAL_WITH_AND_WITHOUT_A_STOP, ann, bo, posts=("Hide", "Reeds", "Dam."))
                for _ in range(3)
            )
            close(ann, closed_earlier)

        # Nobody looks at the count that was already closed.
        with serving(current, folder):
            close(ann, closed_now)
            assert status_of_saving(ann, left_open, "Hide", "Reeds", "Sluice") == 200

        with serving(later, folder):
            one_species = (9, [("Teal", 18, at(7, 56), at(8, 0))])
            assert shown(bo, closed_earlier) == shown(bo, closed_now) == one_species
            assert shown(bo, left_open) == (18, [
                ("Teal", 9, at(7, 56), at(7, 59)),
                ("Teal.", 9, at(8, 16), at(8, 19)),
            ])

            # The third post once had "Dam.", which is no longer the same name as "Dam".
            assert status_of_saving(ann, left_open, "Dam.", "Reeds", "Sluice") == 400
            assert status_of_saving(ann, left_open, "Dam", "Reeds", "Sluice") == 200


def only_open_counts_can_be_vetted(earlier, current, later):
    vetted = (40, [("Eurasian Teal", 120, at(7, 56), at(8, 0))])
    with tempfile.TemporaryDirectory() as folder:
        with serving(earlier, folder):
            ann, bo = joined("ann", folder), joined("bo", folder)
            closed_earlier = count_of(TEAL_UNDER_THREE_NAMES, ann, bo)
            left_open = count_of(TEAL_UNDER_THREE_NAMES, ann, bo)
            close(ann, closed_earlier)
            unvetted = shown(bo, closed_earlier)
            assert unvetted[0] == 120 and len(unvetted[1]) == 3

        with serving(current, folder):
            assert shown(bo, closed_earlier) == shown(bo, left_open) == unvetted
            for one in bo.call("results/of_count", id=closed_earlier)["species"]:
                assert one["other_names"] == [] and not one["is_unidentified"]
            mark = {"name": "Teal", "verdict": "unidentified"}
            assert ann.send("rulings/rule_on_name", id=closed_earlier, ruling=mark)[0] == 403

            count_as(ann, left_open, "Common Teal", "Teal")
            count_as(ann, left_open, "Teal", "Eurasian Teal.")
            assert shown(bo, left_open) == vetted
            close(ann, left_open)

        with serving(later, folder):
            assert shown(bo, closed_earlier) == unvetted
            assert shown(bo, left_open) == vetted


def only_new_repeats_have_a_last_time(earlier, current, later):
    with tempfile.TemporaryDirectory() as folder:
        with serving(earlier, folder):
            ann, bo = joined("ann", folder), joined("bo", folder)
            closed_earlier = count_of(TEAL_WITH_AND_WITHOUT_A_STOP, ann, bo)
            close(ann, closed_earlier)

            # This is what its "Start another like this" sent.
            plan = ann.call("counts/one", id=closed_earlier)["plan"]
            repeated_earlier = ann.call("counts/start", plan=plan)

        with serving(current, folder):
            assert last_time(ann, closed_earlier) is None
            assert last_time(ann, repeated_earlier) is None
            repeated_now = repeat_count(ann, closed_earlier)
            report(ann, repeated_now, "teal.", HIDE, at(8, 0), 4)
            assert last_time(ann, repeated_now) == (9, [9], 0)

        with serving(later, folder):
            assert last_time(ann, repeated_now) == (9, [None], 1)


def closed_counts_keep_doubtful_spellings(earlier, current):
    with tempfile.TemporaryDirectory() as folder:
        with serving(earlier, folder):
            ann, bo = joined("ann", folder), joined("bo", folder)
            closed_earlier = count_of(A_DOUBT_AND_A_FLOCK, ann, bo)
            left_open = count_of(A_DOUBT_AND_A_FLOCK, ann, bo)
            close(ann, closed_earlier)

        with serving(current, folder):
            assert shown(bo, closed_earlier) == (300, [("teal?", 301, at(7, 56), at(8, 0))])
            assert shown(bo, left_open) == (300, [("Teal", 301, at(7, 56), at(8, 0))])
            repeated_now = repeat_count(ann, closed_earlier)
            report(ann, repeated_now, "Teal", HIDE, at(8, 0), 50)
            assert last_time(ann, repeated_now) == (300, [300], 0)


def main(folder):
    current = build("HEAD", f"{folder}/current")
    later = build("HEAD", f"{folder}/later", LATER_EDITS)
    before_saved_results = build(BEFORE_RESULTS_WERE_SAVED, f"{folder}/before_saved_results")
    before_rulings = build(BEFORE_RULINGS, f"{folder}/before_rulings")
    before_last_time = build(BEFORE_LAST_TIME, f"{folder}/before_last_time")
    before_sure_spellings = build(BEFORE_SURE_SPELLINGS, f"{folder}/before_sure_spellings")

    only_open_counts_follow_new_rules(before_saved_results, current, later)
    only_open_counts_can_be_vetted(before_rulings, current, later)
    only_new_repeats_have_a_last_time(before_last_time, current, later)
    for earlier in [before_sure_spellings, before_saved_results]:
        closed_counts_keep_doubtful_spellings(earlier, current)


with tempfile.TemporaryDirectory() as builds:
    main(builds)

print("ok")
