#!/usr/bin/env python3
"""Closes about the largest count that could be closed before results were saved. Those take over
64 MiB, which is the most for one row. It's also set beside a repeat that's as large. Run `stet build` first."""
import os
import sys
import tempfile
from concurrent.futures import ThreadPoolExecutor

PROJECT = os.path.dirname(os.path.dirname(os.path.abspath(__file__)))
sys.path.append(f"{PROJECT}/test")
from calling import MINUTES, POSTS, add_watcher, close, joined, repeat_count, report, serving, start_count

SPECIES, WATCHERS = 129_600, 8


def longest_name(number):
    """Each of its 60 letters takes four bytes."""
    return "".join(chr(0x20000 + digit) for digit in [number % 1000, number // 1000] + [1] * 58)


def fill(count_id, first_name):
    def report_share(watcher, first):
        for number in range(first_name + first, first_name + SPECIES, WATCHERS):
            name = longest_name(number)
            report(watcher, count_id, name, number % POSTS, number % MINUTES, 1_000_000)

    for watcher in watchers:
        add_watcher(leader, count_id, watcher)
    with ThreadPoolExecutor(WATCHERS) as pool:
        list(pool.map(report_share, watchers, range(WATCHERS)))


with tempfile.TemporaryDirectory() as folder:
    with serving(f"{PROJECT}/tmp/main", folder):
        watchers = [joined(f"watcher{i}", folder) for i in range(WATCHERS)]
        leader = watchers[0]
        count_id = start_count(leader)
        fill(count_id, 0)
        before = leader.call("results/of_count", id=count_id)
        assert len(before["species"]) == SPECIES
        assert len(leader.call("sightings/list", id=count_id)) == SPECIES

        # They share one name, which makes for about the longest reply.
        repeat_id = repeat_count(leader, count_id)
        fill(repeat_id, SPECIES - 1)
        compared = leader.call("last_time/beside_results", id=repeat_id)
        assert len(compared["last_time"]["not_counted"]) == SPECIES - 1
        close(leader, count_id)

    with serving(f"{PROJECT}/tmp/main", folder):
        assert leader.call("results/of_count", id=count_id) == before
        assert leader.call("last_time/beside_results", id=repeat_id) == compared

print("ok")
