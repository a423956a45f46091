#!/usr/bin/env python3
"""Plans the episodes that cost the server the most. It takes minutes, so the gate doesn't run it.

    stet build
    DATA=$(mktemp -d) PORT=8081 URL=http://127.0.0.1:8081 PROGRAM=tmp/main \\
      kit/bin/with-database slow/costliest_plans.py
"""
import os
import sys

sys.dont_write_bytecode = True
sys.path.insert(0, os.path.join(os.path.dirname(__file__), "..", "test"))
from days import carry, date, fill_days, plan
from harness import ADMIN, Episode, call, serving
from samples import SHORT_NAMES, script, split


def plan_five_full_episodes():
    """Each is at its quotas, with the values that take the most memory."""
    episodes = [Episode(number) for number in range(1, 6)]
    for episode in episodes:
        for revision, prefix in enumerate("pqrs"):
            episode.issue(revision, script(200, lambda n: SHORT_NAMES, ["a"] * 65, prefix))
        for scenes in [200] * 4 + [199]:
            episode.film(scenes)

    parts = [(episode.number, f"s{n}") for episode in episodes for n in range(40)]
    assert plan(episodes[0], "2027-03-01/1", parts)["eighths"] == 400
    assert len(call(ADMIN, "/unplanned?episodes=1,2,3,4,5")["groups"]) == 40

    first = episodes[0]
    first.accept(1)
    first.film(1, revision=4)
    first.issue(4, script(200, lambda n: SHORT_NAMES, ["a"] * 65, "s")[::-1])
    assert first.get("/remaining")["plan"] == {"planned": 60, "at_risk": 0, "unplanned": 3920}
    assert len(call(ADMIN, "/days/2027-03-01/1")["parts"]) == 190

    # A sixth is carried on top of them.
    sixth = Episode(8)
    for revision, prefix in enumerate("pqrs"):
        sixth.issue(revision, script(200, lambda n: SHORT_NAMES, ["a"] * 65, prefix))
    plan(sixth, "2027-02-28/1", [(8, f"s{n}") for n in range(200)])
    assert len(carry(sixth, "2027-02-28/1", "2027-03-01/1")) == 200
    assert len(call(ADMIN, "/days/2027-03-01/1")["parts"]) == 390
    for episode in episodes + [sixth]:
        carry(episode, "2027-03-01/1", "2027-03-02/1")
    assert len(call(ADMIN, "/days/2027-03-02/1")["parts"]) == 390


def split_a_planned_chant(number):
    """Each of 2,000 pieces nearly matches each of 100 takes, at every line."""
    episode, scene = Episode(number), script(1, lambda n: [], ["a"] * 500)[0]
    whole = scene["parts"][0]
    episode.issue(0, [{**scene, "parts": [whole]}])
    for take in range(1, 101):
        episode.film(1)
        episode.review(take, "retake")
    plan(episode, "2027-03-01/2", [(number, "p0")])

    piece = {**whole, "dialogue": ["a"] * 229 + ["b"], "split_from": "p0"}
    pieces = [{**piece, "id": f"q{n}"} for n in range(2000)]
    episode.issue(1, [{**scene, "parts": pieces}])
    episode.issue(2, [{**scene, "parts": pieces[::-1]}])
    episode.review(1, "retake")
    assert episode.get("/remaining")["plan"]["planned"] == 4000
    episode.issue(3, [{**scene, "parts": [whole]}])
    assert episode.get("/remaining")["plan"]["planned"] == 2


def spread_an_episode(number):
    """Its parts are on 200 dates, among them all of the fullest ones."""
    episode, wholes = Episode(number), script(20, lambda n: ["Can"], [str(n) for n in range(10)])
    episode.issue(0, wholes)
    for n in range(200):
        plan(episode, f"{date(n)}/9", [(number, f"p{n}")])
    episode.issue(1, split(wholes, "a", 1))
    assert episode.get("/remaining")["plan"]["planned"] == 2000


with serving():
    fill_days(25)
    spread_an_episode(7)
    split_a_planned_chant(6)
    plan_five_full_episodes()
