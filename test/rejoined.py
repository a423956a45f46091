#!/usr/bin/env python3
"""Runs the built server on the largest episodes whose pieces are filmed apart and rejoined."""
import sys

sys.dont_write_bytecode = True
from harness import Episode, serving
from samples import script, split


def rejoin_and_split_again(number, wholes, size):
    """`wholes` are cut into 2,000 pieces, and those of the first are accepted."""
    episode = Episode(number)
    episode.issue(0, wholes)
    pieces = split(wholes, "a", size)
    episode.issue(1, pieces)
    episode.film(len(pieces), revision=2)
    of_first = sum(part["split_from"] == "p0" for part in pieces[0]["parts"])
    for take in range(1, of_first + 1):
        episode.accept(take)

    assert episode.issue(2, wholes)["eighths"]["finished"] == 2
    assert episode.statuses() == ["finished"] + ["in_review"] * (2000 // of_first - 1)
    assert episode.issue(3, split(wholes, "b", size))["eighths"]["finished"] == of_first
    assert episode.review(1, "retake")["eighths"]["finished"] == of_first - 1
    assert episode.statuses()[:2] == ["retake", "finished"]
    return episode


def fill_with_joins(number):
    """Each split gets a copy of every join, until there's no room for another."""
    wholes = script(100, lambda n: ["Can"], ["a"] * 320)
    episode = rejoin_and_split_again(number, wholes, 160)
    assert "join up" in episode.issue(4, split(wholes, "c", 160), expect=409)["error"]
    assert episode.accept(1)["eighths"]["finished"] == 2
    assert episode.issue(4, wholes)["eighths"]["finished"] == 2


def split_a_silence_again(number, count, expect):
    """Each silent piece needs the take of every piece of the first split."""
    whole = script(1, lambda n: [], [])
    part = {**whole[0]["parts"][0], "eighths": count}
    episode = Episode(number)
    episode.issue(0, [{**whole[0], "parts": [part]}])
    pieces = {
        prefix: [{**part, "id": f"{prefix}{n}", "eighths": 1, "split_from": "p0"} for n in range(count)]
        for prefix in "ab"
    }
    episode.issue(1, [{**whole[0], "parts": pieces["a"]}])
    episode.film(1, revision=2)
    episode.issue(2, [{**whole[0], "parts": pieces["b"]}], expect)
    episode.accept(1)
    assert episode.statuses().count("in_review") >= count - 1


with serving():
    fill_with_joins(11)
    rejoin_and_split_again(12, script(4, lambda n: ["Can"], [f"{n:x}" for n in range(500)]), 10)
    split_a_silence_again(13, 300, expect=201)
    split_a_silence_again(14, 700, expect=409)
