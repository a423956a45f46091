"""Starts the built server for a script, and calls it. With no #! line, this isn't run as a test."""
import json
import os
import subprocess
import time
import urllib.error
import urllib.request
from contextlib import contextmanager

ADMIN = "the admin token for this script"
URL = os.environ["URL"]


def call(token, path, body=None, expect=None, method=None):
    data = None if body is None else json.dumps(body, ensure_ascii=False, separators=",:").encode()
    headers = {"authorization": f"Bearer {token}", "content-type": "application/json"}
    began = time.time()
    try:
        request = urllib.request.Request(URL + path, data, headers, method=method)
        reply = urllib.request.urlopen(request, timeout=60)
    except urllib.error.HTTPError as refusal:
        reply = refusal
    text = reply.read()
    if time.time() - began > 0.2:
        print(f"{time.time() - began:.2f}s {path}: sent {len(data or '')}, got {len(text)}")
    usual = 200 if body is None or method == "PUT" else 201
    assert reply.status in (expect if isinstance(expect, tuple) else [expect or usual]), (path, reply.status, text[:300])
    return json.loads(text)


def wait_until_up():
    for _ in range(300):
        try:
            return urllib.request.urlopen(URL + "/healthz")
        except OSError:
            time.sleep(0.1)
    raise SystemExit("the server didn't start")


def hire(role):
    account = call(ADMIN, "/accounts", {"name": role, "role": role})
    return call(ADMIN, f"/accounts/{account['id']}/token", {})["token"]


@contextmanager
def serving():
    server = subprocess.Popen([os.environ["PROGRAM"]], env={**os.environ, "ADMIN_TOKEN": ADMIN})
    try:
        wait_until_up()
        yield
    finally:
        server.terminate()
        server.wait()


class Episode:
    def __init__(self, number):
        call(ADMIN, "/episodes", {"number": number, "title": "Lodos", "airs_on": "2027-03-05"})
        self.number = number
        self.path = f"/episodes/{number}"
        self.writer, self.director, self.editor = map(hire, ["writer", "assistant_director", "editor"])

    def issue(self, based_on, scenes, expect=201):
        body = {"based_on": based_on, "scenes": scenes}
        return call(self.writer, f"{self.path}/revisions", body, expect)

    def film(self, scenes, expect=201, revision=1):
        body = {"shot_on": "2027-03-01", "revision": revision, "scenes": [{"number": str(n)} for n in range(scenes)]}
        return call(self.director, f"{self.path}/reports", body, expect)

    def review(self, take, verdict, piece=None):
        body = {"verdict": verdict, "piece": piece}
        return call(self.editor, f"{self.path}/takes/{take}/reviews", body)

    def accept(self, take):
        return self.review(take, "accept")

    def get(self, path):
        return call(self.director, self.path + path)

    def statuses(self):
        return [part["status"] for part in self.get("/parts")["parts"]]
