#!/usr/bin/env python3
"""Runs the built server on the largest episodes that its limits allow, and with a busy crew."""
import sys
from concurrent.futures import ThreadPoolExecutor

sys.dont_write_bytecode = True
from harness import Episode, serving
from samples import script, split


def fill_to_the_quotas(number, cast, dialogue):
    episode = Episode(number)
    for revision, prefix in enumerate("pqr"):
        episode.issue(revision, script(200, cast, dialogue, prefix))
    assert "at most" in episode.issue(3, script(200, cast, dialogue, "s"), expect=409)["error"]
    episode.issue(3, script(200, cast, dialogue))
    for _ in range(5):
        episode.film(200)
    assert "at most" in episode.film(1, expect=409)["error"]

    assert episode.accept(10_000)["eighths"] == {"length": 4000, "finished": 2, "open": 3998}
    assert sum(owed["open"] for owed in episode.get("/remaining")["by_location"].values()) == 3998
    assert episode.issue(4, script(200, cast, dialogue))["eighths"]["finished"] == 2
    assert len(episode.get("/parts")["parts"]) == 2000
    assert len(episode.get("/revisions/4")["scenes"]) == 200
    assert len(episode.get("/takes?report=5")["items"]) == 100


def split_twice_and_undo(number, wholes, size):
    """`wholes` are cut into 2,000 pieces, and each was filmed ten times."""
    episode = Episode(number)
    episode.issue(0, wholes)
    for _ in range(10):
        episode.film(len(wholes))
    episode.accept(1)
    pieces = split(wholes, "a", size)
    of_first = [part["id"] for part in pieces[0]["parts"] if part["split_from"] == "p0"]
    totals = {"length": 2000, "finished": len(of_first), "open": 2000 - len(of_first)}
    assert episode.issue(1, pieces)["eighths"] == totals
    assert episode.issue(2, split(wholes, "b", size))["eighths"] == totals

    # A piece of the first split is turned down, which reaches the second, and then is accepted.
    assert episode.review(1, "retake", "p0a0")["eighths"]["finished"] == len(of_first) - 1
    assert episode.review(1, "accept", "p0b0")["eighths"] == totals
    assert episode.get("/remaining")["eighths"] == totals
    assert episode.issue(3, wholes)["eighths"]["finished"] == 2
    assert episode.issue(4, pieces)["eighths"] == totals


def review_all_at_once(number):
    episode = Episode(number)
    episode.issue(0, script(60, lambda n: ["İpek", "Can"], ["DEFNE: Gitme, ne olur gitme."] * 4))
    episode.film(6)
    with ThreadPoolExecutor(12) as editors:
        list(editors.map(episode.accept, range(1, 61)))
    expected = {"length": 1200, "finished": 120, "open": 1080}
    assert episode.get("")["eighths"] == episode.get("/remaining")["eighths"] == expected


with serving():
    review_all_at_once(1)

    # Each of these scripts is nearly 2 MiB: of long speeches, of tiny ones, and of actors.
    fill_to_the_quotas(2, lambda n: ["İpek", "Can"], ["DEFNE: Şu ışığı söndür de öyle git, üşüyorum."] * 16)
    fill_to_the_quotas(3, lambda n: [], ["ş"] * 190)
    fill_to_the_quotas(4, lambda n: [f"ş{n * 100 + i:x}" for i in range(96)], [])

    # A thousand parts are cut in two, and ten are cut in 200.
    lines = [f"{n:x}" for n in range(400)]
    split_twice_and_undo(5, script(100, lambda n: ["Can"], lines[:256]), 128)
    split_twice_and_undo(6, script(1, lambda n: ["Can"], lines), 2)
