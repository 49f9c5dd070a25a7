#!/usr/bin/env python3
"""Repeats a large open count through the built server, and checks last time's numbers and how soon
they come."""
import os
import random
import tempfile

from calling import MINUTES, POSTS, joined, repeat_count, report, serving, start_count
from checking import best_window, least_seconds

SIGHTINGS, NAMES, SHARED = 10_000, 200, 150


def fill(leader, count_id, first_name):
    """Returns each name's number."""
    draw, by_name = random.Random(first_name).randrange, {}
    for number in range(SIGHTINGS):
        name = f"Species {first_name + number % NAMES}"
        seen = draw(POSTS), draw(MINUTES), draw(1_000_000) + 1
        by_name.setdefault(name, []).append(seen)
        report(leader, count_id, name, *seen)
    return {name: best_window(reports)[2] for name, reports in by_name.items()}


with tempfile.TemporaryDirectory() as folder, serving(os.environ["PROGRAM"], folder):
    ann = joined("ann", folder)
    earlier_id = start_count(ann)
    then = fill(ann, earlier_id, 0)
    count_id = repeat_count(ann, earlier_id)
    now = fill(ann, count_id, NAMES - SHARED)

    compared = ann.call("last_time/beside_results", id=count_id)
    rows, last_time = compared["own"]["species"], compared["last_time"]
    assert {row["name"]: row["best"]["birds"] for row in rows} == now
    assert last_time["at_least"] == sum(then.values())
    assert last_time["numbers"] == [then.get(row["name"]) for row in rows]
    assert (len(rows), last_time["numbers"].count(None)) == (200, 50)
    missed = sorted(then.keys() - now.keys(), key=then.get, reverse=True)
    assert len(missed) == 50
    assert [(row["name"], row["at_least"]) for row in last_time["not_counted"]] == [
        (name, then[name]) for name in missed
    ]

    seconds = least_seconds(ann, "last_time/beside_results", count_id)
    print(f"The repeat's results took {seconds:.3f} s.")
    assert seconds < 1
