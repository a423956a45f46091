#!/usr/bin/env python3
"""Runs the built server on the largest episodes that its limits allow, and with a busy crew."""
import json
import os
import subprocess
import time
import urllib.error
import urllib.request
from concurrent.futures import ThreadPoolExecutor
from contextlib import contextmanager

ADMIN = "the admin token for this script"
URL = os.environ["URL"]


def call(token, path, body=None, expect=None, method=None):
    data = None if body is None else json.dumps(body, ensure_ascii=False, separators=",:").encode()
    headers = {"authorization": f"Bearer {token}", "content-type": "application/json"}
    began = time.time()
    try:
        request = urllib.request.Request(URL + path, data, headers, method=method)
        reply = urllib.request.urlopen(request, timeout=60)
    except urllib.error.HTTPError as refusal:
        reply = refusal
    text = reply.read()
    if time.time() - began > 0.2:
        print(f"{time.time() - began:.2f}s {path}: sent {len(data or '')}, got {len(text)}")
    usual = 200 if body is None or method == "PUT" else 201
    assert reply.status in (expect if isinstance(expect, tuple) else [expect or usual]), (path, reply.status, text[:300])
    return json.loads(text)


def wait_until_up():
    for _ in range(300):
        try:
            return urllib.request.urlopen(URL + "/healthz")
        except OSError:
            time.sleep(0.1)
    raise SystemExit("the server didn't start")


def hire(role):
    account = call(ADMIN, "/accounts", {"name": role, "role": role})
    return call(ADMIN, f"/accounts/{account['id']}/token", {})["token"]


def script(scenes, cast, dialogue, prefix="p"):
    """Scenes of ten parts, each part two eighths long."""
    return [
        {
            "number": str(scene),
            "setting": {"location": f"Yalı {scene % 40}", "space": "interior", "light": "day"},
            "parts": [
                {"id": f"{prefix}{n}", "eighths": 2, "cast": cast(n), "dialogue": dialogue}
                for n in range(scene * 10, scene * 10 + 10)
            ],
        }
        for scene in range(scenes)
    ]


class Episode:
    def __init__(self, number):
        call(ADMIN, "/episodes", {"number": number, "title": "Lodos", "airs_on": "2027-03-05"})
        self.number = number
        self.path = f"/episodes/{number}"
        self.writer, self.director, self.editor = map(hire, ["writer", "assistant_director", "editor"])

    def issue(self, based_on, scenes, expect=201):
        body = {"based_on": based_on, "scenes": scenes}
        return call(self.writer, f"{self.path}/revisions", body, expect)

    def film(self, scenes, expect=201, revision=1):
        body = {"shot_on": "2027-03-01", "revision": revision, "scenes": [{"number": str(n)} for n in range(scenes)]}
        return call(self.director, f"{self.path}/reports", body, expect)

    def review(self, take, verdict, piece=None):
        body = {"verdict": verdict, "piece": piece}
        return call(self.editor, f"{self.path}/takes/{take}/reviews", body)

    def accept(self, take):
        return self.review(take, "accept")

    def get(self, path):
        return call(self.director, self.path + path)


def fill_to_the_quotas(number, cast, dialogue):
    episode = Episode(number)
    for revision, prefix in enumerate("pqr"):
        episode.issue(revision, script(200, cast, dialogue, prefix))
    assert "at most" in episode.issue(3, script(200, cast, dialogue, "s"), expect=409)["error"]
    episode.issue(3, script(200, cast, dialogue))
    for _ in range(5):
        episode.film(200)
    assert "at most" in episode.film(1, expect=409)["error"]

    assert episode.accept(10_000)["eighths"] == {"length": 4000, "finished": 2, "open": 3998}
    assert sum(owed["open"] for owed in episode.get("/remaining")["by_location"].values()) == 3998
    assert episode.issue(4, script(200, cast, dialogue))["eighths"]["finished"] == 2
    assert len(episode.get("/parts")["parts"]) == 2000
    assert len(episode.get("/revisions/4")["scenes"]) == 200
    assert len(episode.get("/takes?report=5")["items"]) == 100


def split(scenes, prefix, size):
    """Cuts each part into pieces of one eighth, with `size` lines in each."""
    return [
        {
            **scene,
            "parts": [
                {
                    **part,
                    "id": f"{part['id']}{prefix}{at}",
                    "eighths": 1,
                    "dialogue": part["dialogue"][at : at + size],
                    "split_from": part["id"],
                }
                for part in scene["parts"]
                for at in range(0, len(part["dialogue"]), size)
            ],
        }
        for scene in scenes
    ]


def split_twice_and_undo(number, wholes, size):
    """`wholes` are cut into 2,000 pieces, and each was filmed ten times."""
    episode = Episode(number)
    episode.issue(0, wholes)
    for _ in range(10):
        episode.film(len(wholes))
    episode.accept(1)
    pieces = split(wholes, "a", size)
    of_first = [part["id"] for part in pieces[0]["parts"] if part["split_from"] == "p0"]
    totals = {"length": 2000, "finished": len(of_first), "open": 2000 - len(of_first)}
    assert episode.issue(1, pieces)["eighths"] == totals
    assert episode.issue(2, split(wholes, "b", size))["eighths"] == totals

    # A piece of the first split is turned down, which reaches the second, and then is accepted.
    assert episode.review(1, "retake", "p0a0")["eighths"]["finished"] == len(of_first) - 1
    assert episode.review(1, "accept", "p0b0")["eighths"] == totals
    assert episode.get("/remaining")["eighths"] == totals
    assert episode.issue(3, wholes)["eighths"]["finished"] == 2
    assert episode.issue(4, pieces)["eighths"] == totals


def review_all_at_once(number):
    episode = Episode(number)
    episode.issue(0, script(60, lambda n: ["İpek", "Can"], ["DEFNE: Gitme, ne olur gitme."] * 4))
    episode.film(6)
    with ThreadPoolExecutor(12) as editors:
        list(editors.map(episode.accept, range(1, 61)))
    expected = {"length": 1200, "finished": 120, "open": 1080}
    assert episode.get("")["eighths"] == episode.get("/remaining")["eighths"] == expected


@contextmanager
def serving():
    server = subprocess.Popen([os.environ["PROGRAM"]], env={**os.environ, "ADMIN_TOKEN": ADMIN})
    try:
        wait_until_up()
        yield
    finally:
        server.terminate()
        server.wait()


def main():
    review_all_at_once(1)

    # Each of these scripts is nearly 2 MiB: of long speeches, of tiny ones, and of actors.
    fill_to_the_quotas(2, lambda n: ["İpek", "Can"], ["DEFNE: Şu ışığı söndür de öyle git, üşüyorum."] * 16)
    fill_to_the_quotas(3, lambda n: [], ["ş"] * 190)
    fill_to_the_quotas(4, lambda n: [f"ş{n * 100 + i:x}" for i in range(96)], [])

    # A thousand parts are cut in two, and ten are cut in 200.
    lines = [f"{n:x}" for n in range(400)]
    split_twice_and_undo(5, script(100, lambda n: ["Can"], lines[:256]), 128)
    split_twice_and_undo(6, script(1, lambda n: ["Can"], lines), 2)


if __name__ == "__main__":
    with serving():
        main()
