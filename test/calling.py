"""What the scripts share: starting a built server, and calling it as the page does."""
import contextlib
import http.client
import json
import os
import re
import subprocess
import time
import uuid

PORT = int(os.environ.get("PORT", 8095))
POSTS, TRAVEL, MINUTES = 30, 120, 24 * 60


class Client:
    cookie = ""

    def send(self, export, **arguments):
        connection = http.client.HTTPConnection("127.0.0.1", PORT, timeout=30)
        connection.request("POST", f"/_calls/{export}", json.dumps(arguments), {
            "content-type": "application/json",
            "cookie": self.cookie,
            "idempotency-key": str(uuid.uuid4()),
            "origin": f"http://127.0.0.1:{PORT}",
        })
        reply = connection.getresponse()
        body = reply.read()
        connection.close()
        self.cookie = reply.getheader("set-cookie", self.cookie).split(";")[0]
        return reply.status, body

    def call(self, export, **arguments):
        status, body = self.send(export, **arguments)
        assert status == 200, (export, status, body)
        return json.loads(body)


def keep_trying(attempt, failure):
    for _ in range(300):
        try:
            return attempt()
        except failure:
            time.sleep(0.1)
    return attempt()


@contextlib.contextmanager
def serving(program, folder):
    settings = {"PORT": str(PORT), "SMTP": "log"}  # It prints its mail, with the code to join.
    with open(f"{folder}/log", "w") as log:
        server = subprocess.Popen([program], cwd=folder, env=settings, stdout=log, stderr=log)
    try:
        keep_trying(lambda: Client().send("counts/mine"), ConnectionError)
        yield
    finally:
        server.terminate()
        server.wait()


def joined(name, folder):
    def printed_codes():
        with open(f"{folder}/log") as log:
            return re.findall(r"(?<![\w-])\w{4}-\w{4}-\w{4}(?![\w-])", log.read())

    client, earlier = Client(), len(printed_codes())
    person = {"name": name, "email": f"{name}@example.com", "password": "a-password"}
    client.call("account/join", **person, code=None)
    code = keep_trying(lambda: printed_codes()[earlier], IndexError)
    client.call("account/join", **person, code=code)
    return client


def start_count(client):
    return client.call("counts/start", plan={
        "title": "Big day", "date": "2027-03-01", "starts": "00:00", "ends": "23:59",
        "travel_minutes": TRAVEL, "posts": [{"id": i, "name": f"Post {i}"} for i in range(POSTS)],
    })


def repeat_count(client, count_id):
    return client.call("counts/repeat", id=count_id, plan=client.call("counts/one", id=count_id)["plan"])


def report(client, count_id, species, post, minute, birds):
    client.call("sightings/report", id=count_id, details={
        "species": species, "post_id": post, "birds": birds,
        "time": f"{minute // 60:02}:{minute % 60:02}",
    })


def count_as(leader, count_id, name, species):
    ruling = {"name": name, "verdict": {"counts_as": species}}
    return leader.call("rulings/rule_on_name", id=count_id, ruling=ruling)


def add_watcher(leader, count_id, watcher):
    code = leader.call("watchers/team", id=count_id)["link_code"]
    watcher.call("watchers/join", id=count_id, code=code)


def close(leader, count_id):
    leader.call("counts/close", id=count_id, seen=leader.call("counts/one", id=count_id)["totals"])
