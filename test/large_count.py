#!/usr/bin/env python3
"""Runs counts with the largest plan through the built server, and checks their results and cost."""
import http.client
import json
import operator
import os
import random
import re
import subprocess
import tempfile
import time
import timeit
import uuid

PORT = int(os.environ["PORT"])
POSTS, TRAVEL, MINUTES, SIGHTINGS = 30, 120, 24 * 60, 3000

# The second has the most characters that fit beside a number, and none of them is plain.
NAMES = ["Species", "Ǖ" * 56]


class Client:
    cookie = ""

    def call(self, export, **arguments):
        connection = http.client.HTTPConnection("127.0.0.1", PORT, timeout=30)
        connection.request("POST", f"/_calls/{export}", json.dumps(arguments), {
            "content-type": "application/json",
            "cookie": self.cookie,
            "idempotency-key": str(uuid.uuid4()),
            "origin": f"http://127.0.0.1:{PORT}",
        })
        reply = connection.getresponse()
        body = reply.read()
        connection.close()
        assert reply.status == 200, (export, reply.status, body)
        self.cookie = reply.getheader("set-cookie", self.cookie).split(";")[0]
        return json.loads(body)


def keep_trying(attempt, failure):
    for _ in range(300):
        try:
            return attempt()
        except failure:
            time.sleep(0.1)
    return attempt()


def join(client, log_path):
    def printed_code():
        with open(log_path) as log:
            return re.findall(r"(?<![\w-])\w{4}-\w{4}-\w{4}(?![\w-])", log.read())[-1]

    person = {"name": "Ann", "email": "ann@example.com", "password": "a-password"}
    keep_trying(lambda: client.call("account/join", **person, code=None), ConnectionError)
    client.call("account/join", **person, code=keep_trying(printed_code, IndexError))


def best_window(reports):
    totals = []
    for start in range(MINUTES):
        largest = {}
        for post, minute, birds in reports:
            if start <= minute < start + TRAVEL:
                largest[post] = max(birds, largest.get(post, 0))
        totals.append(sum(largest.values()))
    start = totals.index(max(totals))
    return start, min(start + TRAVEL, MINUTES) - 1, max(totals)


def start_count(client):
    return client.call("counts/start", plan={
        "title": "Big day", "date": "2027-03-01", "starts": "00:00", "ends": "23:59",
        "travel_minutes": TRAVEL, "posts": [{"id": i, "name": f"Post {i}"} for i in range(POSTS)],
    })


def report(client, count_id, species, post, minute, birds):
    client.call("sightings/report", id=count_id, details={
        "species": species, "post_id": post, "birds": birds,
        "time": f"{minute // 60:02}:{minute % 60:02}",
    })


def run_count(client):
    count_id = start_count(client)
    draw = random.Random(1).randrange
    by_species = {}
    for number in range(SIGHTINGS):
        species = "Starling" if number % 2 else f"Species {draw(200)}"
        post, minute, birds = draw(POSTS), draw(MINUTES), draw(1_000_000) + 1
        by_species.setdefault(species, []).append((post, minute, birds))
        report(client, count_id, species, post, minute, birds)

    began = time.monotonic()
    results = client.call("results/of_count", id=count_id)
    print(f"The results of {SIGHTINGS} sightings took {time.monotonic() - began:.3f} s.")
    expected = {species: best_window(reports) for species, reports in by_species.items()}
    shown = operator.itemgetter("start", "end", "birds")
    assert {one["name"]: shown(one["best"]) for one in results["species"]} == expected


def least_seconds(client, export, count_id):
    return min(timeit.repeat(lambda: client.call(export, id=count_id), number=1, repeat=9))


def check_cost(client, name, species_count):
    """Closing works out the totals while everyone's saves wait, so that has to be cheap. It's
    compared with listing the same sightings, so that the machine's speed doesn't matter."""
    count_id = start_count(client)
    draw = random.Random(1).randrange
    for number in range(1000):
        species = f"{name} {number % species_count}"
        report(client, count_id, species, draw(POSTS), draw(MINUTES), 1)

    totals = least_seconds(client, "counts/one", count_id)
    ratio = totals / least_seconds(client, "sightings/list", count_id)
    print(f"The totals of {species_count} species took {ratio:.1f} times as long as the list.")
    assert ratio < 12


with tempfile.TemporaryDirectory() as folder, open(f"{folder}/log", "w") as log:
    settings = {"PORT": str(PORT), "SMTP": "log"}  # It prints its mail, with the code to join.
    server = subprocess.Popen(
        [os.environ["PROGRAM"]], cwd=folder, env=settings, stdout=log, stderr=log)
    try:
        leader = Client()
        join(leader, log.name)
        run_count(leader)
        for name in NAMES:
            for species_count in [1, 30, 1000]:
                check_cost(leader, name, species_count)
    finally:
        server.terminate()
        server.wait()
