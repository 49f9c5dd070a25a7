#!/usr/bin/env python3
"""Vets a large count through the built server, and checks its results and how soon they come."""
import os
import random
import tempfile

from calling import MINUTES, POSTS, close, count_as, joined, report, serving, start_count
from checking import best_window, least_seconds

SIGHTINGS, NAMES, CHAIN, SET_ASIDE = 10_000, 200, 100, 1000


def vetted_count(leader):
    count_id, draw = start_count(leader), random.Random(1)
    reports = [
        (number % NAMES, draw.randrange(POSTS), draw.randrange(MINUTES), draw.randrange(10**6) + 1)
        for number in range(SIGHTINGS)
    ]
    for name, post, minute, birds in reports:
        report(leader, count_id, f"Species {name}", post, minute, birds)
    for name in draw.sample(range(CHAIN - 1), CHAIN - 1):
        count_as(leader, count_id, f"Species {name}", f"Species {name + 1}")

    listed = leader.call("sightings/list", id=count_id)[::-1]
    aside = set(draw.sample(range(SIGHTINGS), SET_ASIDE))
    for number in aside:
        sighting_id, seen = listed[number]["id"], listed[number]["standing"]
        leader.call("rulings/set_aside", id=count_id, sighting_id=sighting_id, seen=seen, reason="No")
    return count_id, [one for number, one in enumerate(reports) if number not in aside]


def check_results(results, counted):
    by_species = {}
    for name, *rest in counted:
        by_species.setdefault(f"Species {max(name, CHAIN - 1)}", []).append(rest)
    rows = {one["name"]: one for one in results["species"]}
    assert rows.keys() == by_species.keys()
    for species, reports in by_species.items():
        best = rows[species]["best"]
        assert (best["start"], best["end"], best["birds"]) == best_window(reports)

    others = dict.fromkeys(f"Species {name}" for name, *_ in counted if name < CHAIN - 1)
    assert rows[f"Species {CHAIN - 1}"]["other_names"] == list(others)
    totals = results["totals"]
    assert (totals["sightings"], totals["set_aside"]) == (SIGHTINGS - SET_ASIDE, SET_ASIDE)


with tempfile.TemporaryDirectory() as folder:
    with serving(os.environ["PROGRAM"], folder):
        ann = joined("ann", folder)
        count_id, counted = vetted_count(ann)
        before = ann.call("results/of_count", id=count_id)
        check_results(before, counted)
        seconds = least_seconds(ann, "results/of_count", count_id)
        print(f"The vetted results took {seconds:.3f} s.")
        assert seconds < 1
        close(ann, count_id)

    with serving(os.environ["PROGRAM"], folder):
        assert ann.call("results/of_count", id=count_id) == before
