#!/usr/bin/env python3
"""Runs the built server on the episodes that cost it the most for their size."""
import sys

sys.dont_write_bytecode = True
from harness import Episode, serving
from samples import SHORT_NAMES, one_scene, script


def split_a_chant(number):
    """Each of 2,000 pieces nearly matches each of 100 takes, at every line."""
    episode = Episode(number)
    episode.issue(0, one_scene({"q": ["a"] * 500}))
    for _ in range(100):
        episode.film(1)
    episode.issue(1, one_scene({f"q{n}": ["a"] * 229 + ["b"] for n in range(2000)}, "q"))
    assert [part["status"] for part in episode.get("/remaining")["parts"]] == ["changed"] * 2000
    assert "at most" in episode.film(1, expect=409)["error"]


def fill_with_the_smallest_values(number, cast, dialogue):
    """These take the most memory for each byte that the quotas count, as each list has just doubled."""
    episode = Episode(number)
    for revision, prefix in enumerate("pqrs"):
        episode.issue(revision, script(200, lambda n: cast, dialogue, prefix))
    for _ in range(5):
        episode.film(200)
    episode.accept(1)
    assert episode.issue(4, script(200, lambda n: cast, dialogue))["eighths"]["finished"] == 2
    assert len(episode.get("/remaining")["parts"]) == 1999


def split_over_and_over(number):
    """Each piece remembers every part that it came from."""
    episode = Episode(number)
    ids = [f"{n:064}" for n in range(301)]
    for revision, id in enumerate(ids):
        episode.issue(revision, one_scene({id: ["a"]}, ids[revision - 1] if revision else None))
    pieces = {f"q{n}": ["b"] for n in range(2000)}
    assert "at most" in episode.issue(301, one_scene(pieces, ids[300]), expect=409)["error"]
    assert episode.issue(301, one_scene(pieces, ids[26]))["eighths"]["open"] == 2000


def accept_the_last_of_many_splits(number):
    """Each of 100 takes is accepted for a piece that makes up each of its 200 wholes."""
    episode, lines = Episode(number), [str(n) for n in range(500)]
    episode.issue(0, one_scene({"q0": lines}))
    for _ in range(100):
        episode.film(1)
    for n in range(1, 201):
        episode.issue(n, one_scene({f"q{n}": lines}, f"q{n - 1}"))
    for take in range(1, 101):
        episode.review(take, "accept", "q200")
    assert episode.issue(201, one_scene({"q0": lines}))["eighths"]["open"] == 0


with serving():
    split_a_chant(7)
    fill_with_the_smallest_values(8, SHORT_NAMES, ["a"] * 65)
    split_over_and_over(9)
    accept_the_last_of_many_splits(10)
