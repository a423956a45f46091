#!/usr/bin/env python3
"""Runs the built server on the largest episodes whose footage has to be found line by line."""
import sys

sys.dont_write_bytecode = True
from harness import Episode, serving
from samples import one_scene, script, split


def split_half_filmed_scenes_again(number):
    """A thousand parts are cut in two, only their endings are filmed, and those get new ids."""
    episode, wholes = Episode(number), script(100, lambda n: ["Can"], [f"{n:x}" for n in range(200)])
    episode.issue(0, wholes)
    episode.issue(1, [{**scene, "parts": scene["parts"][1::2]} for scene in split(wholes, "a", 100)])
    episode.film(100, revision=2)
    episode.accept(1)
    assert episode.issue(2, split(wholes, "b", 100))["eighths"]["finished"] == 1
    assert episode.statuses() == ["not_filmed", "finished"] + ["not_filmed", "in_review"] * 999


def withdraw_a_retake_among_many(number):
    """One part of 500 lines is filmed 500 times, and twice cut into a hundred pieces."""
    episode, lines = Episode(number), [f"{n:x}" for n in range(500)]
    episode.issue(0, one_scene({"q": lines}))
    for _ in range(500):
        episode.film(1)
    episode.accept(1)
    episode.issue(1, one_scene({f"a{at}": lines[at : at + 5] for at in range(0, 495, 5)}, "q"))
    assert episode.review(1, "retake", "a0")["eighths"]["finished"] == 98
    again = one_scene({f"b{at}": lines[at : at + 5] for at in range(0, 500, 5)}, "q")
    assert episode.issue(2, again)["eighths"]["finished"] == 99
    assert episode.review(1, "accept", "a0")["eighths"]["open"] == 0


def trim_a_chant_over_and_over(number):
    """None of 2,000 pieces has a clear place in any of its 45 wholes, which were all filmed."""
    episode = Episode(number)
    episode.issue(0, one_scene({"q0": ["a"] * 500}))
    episode.film(1)
    for n in range(1, 45):
        episode.issue(n, one_scene({f"q{n}": ["a"] * (500 - n)}, f"q{n - 1}"))
        episode.film(1, revision=n + 1)
    episode.issue(45, one_scene({f"r{n}": ["a"] * 200 for n in range(2000)}, "q44"))
    assert episode.review(1, "accept", "r0")["eighths"]["finished"] == 1
    assert episode.review(1, "retake", "r1")["eighths"]["finished"] == 1


def split_a_chant_again(number, count, expect):
    """Each new piece could be in either of two places, so it needs every take of the first split."""
    episode = Episode(number)
    episode.issue(0, one_scene({"q": ["a"] * count}))
    episode.issue(1, one_scene({f"a{n}": ["a"] for n in range(count)}, "q"))
    episode.film(1, revision=2)
    episode.issue(2, one_scene({f"b{n}": ["a"] for n in range(count - 1)}, "q"), expect)
    episode.accept(1)


with serving():
    split_half_filmed_scenes_again(21)
    withdraw_a_retake_among_many(22)
    trim_a_chant_over_and_over(23)
    split_a_chant_again(24, 300, expect=201)
    split_a_chant_again(25, 500, expect=409)
