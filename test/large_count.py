#!/usr/bin/env python3
"""Runs counts with the largest plan through the built server, and checks their results and cost."""
import operator
import os
import random
import tempfile
import time

from calling import MINUTES, POSTS, add_watcher, close, joined, report, serving, start_count
from checking import best_window, least_seconds

SIGHTINGS = 3000

# The second has the most characters that fit beside a number, and none of them is plain.
NAMES = ["Species", "Ǖ" * 56]


def run_count(client):
    count_id = start_count(client)
    draw = random.Random(1).randrange
    by_species = {}
    for number in range(SIGHTINGS):
        species = "Starling" if number % 2 else f"Species {draw(200)}"
        post, minute, birds = draw(POSTS), draw(MINUTES), draw(1_000_000) + 1
        by_species.setdefault(species, []).append((post, minute, birds))
        report(client, count_id, species, post, minute, birds)

    began = time.monotonic()
    results = client.call("results/of_count", id=count_id)
    print(f"The results of {SIGHTINGS} sightings took {time.monotonic() - began:.3f} s.")
    expected = {species: best_window(reports) for species, reports in by_species.items()}
    shown = operator.itemgetter("start", "end", "birds")
    assert {one["name"]: shown(one["best"]) for one in results["species"]} == expected


def check_cost(client, name, species_count):
    """Closing works out the totals while everyone's saves wait, so that has to be cheap. It's
    compared with listing the same sightings, so that the machine's speed doesn't matter."""
    count_id = start_count(client)
    draw = random.Random(1).randrange
    for number in range(1000):
        species = f"{name} {number % species_count}"
        report(client, count_id, species, draw(POSTS), draw(MINUTES), 1)

    totals = least_seconds(client, "counts/one", count_id)
    ratio = totals / least_seconds(client, "sightings/list", count_id)
    print(f"The totals of {species_count} species took {ratio:.1f} times as long as the list.")
    assert ratio < 12


def check_closing(program, folder):
    with serving(program, folder):
        ann, cy, stranger = (joined(name, folder) for name in ["ann", "cy", "mal"])
        count_id = start_count(ann)
        draw = random.Random(1).randrange
        for number in range(10_000):
            species = f"Species {number % 200}"
            report(ann, count_id, species, draw(POSTS), draw(MINUTES), draw(1_000_000) + 1)
        before = ann.call("results/of_count", id=count_id)
        assert (before["totals"]["sightings"], len(before["species"])) == (10_000, 200)
        close(ann, count_id)

    with serving(program, folder):
        add_watcher(ann, count_id, cy)
        for person in [ann, cy]:
            assert person.call("results/of_count", id=count_id) == before
            assert person.call("counts/mine")[0]["totals"] == before["totals"]
        for export in ["results/of_count", "counts/one"]:
            assert stranger.send(export, id=count_id)[0] == 404
        assert stranger.call("counts/mine") == []


with tempfile.TemporaryDirectory() as folder, serving(os.environ["PROGRAM"], folder):
    leader = joined("ann", folder)
    run_count(leader)
    for name in NAMES:
        for species_count in [1, 30, 1000]:
            check_cost(leader, name, species_count)

with tempfile.TemporaryDirectory() as folder:
    check_closing(os.environ["PROGRAM"], folder)
