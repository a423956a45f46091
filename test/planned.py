#!/usr/bin/env python3
"""Runs the built server on the fullest shooting days, and with a busy crew planning them."""
import random
import sys
from concurrent.futures import ThreadPoolExecutor

sys.dont_write_bytecode = True
from days import carry, fill_days, plan
from harness import ADMIN, Episode, call, serving
from samples import script, split


def split_a_full_day():
    """A day's 200 parts become 10,000, which are carried to the next."""
    episodes = [Episode(number) for number in range(200, 205)]
    wholes = script(4, lambda n: ["İpek", "Can"], [f"{n:x}" for n in range(50)])
    for episode in episodes:
        episode.issue(0, wholes)
    parts = [(episode.number, f"p{n}") for n in range(40) for episode in episodes]
    plan(episodes[0], "2027-03-01/1", parts)
    for prefix in "ab":
        for episode in episodes:
            episode.issue("ab".index(prefix) + 1, split(wholes, prefix, 1))
        sheet = call(ADMIN, "/days/2027-03-01/1")
        expected = [(number, f"{id}{prefix}{n}") for number, id in parts for n in range(50)]
        assert [(part["episode"], part["id"]) for part in sheet["parts"]] == expected

    for episode in episodes:
        assert len(carry(episode, "2027-03-01/1", "2027-03-02/1")) == 2000
    sheet = call(ADMIN, "/days/2027-03-02/1")
    by_episode = sorted(expected, key=lambda name: name[0])
    assert [(part["episode"], part["id"]) for part in sheet["parts"]] == by_episode
    assert sheet["version"] == 5 and call(ADMIN, "/days/2027-03-01/1")["parts"] == []

    wrap = {"shot_on": "2027-03-02", "unit": 1, "revision": 1, "scenes": []}
    for episode in episodes:
        assert len(call(episode.director, f"{episode.path}/reports", wrap)["dropped"]) == 2000
    (group, *_) = call(ADMIN, "/unplanned?episodes=200,201,202,203,204")["groups"]
    assert group["eighths"] == len(group["parts"]) == 2500


def plan_while_writing():
    """Plans race each other and the writers' splits, and nobody is refused but a planner."""
    episodes = [Episode(number) for number in range(300, 303)]
    wholes = script(1, lambda n: [f"actor {n}"], ["Git.", "Dur."])
    days = [f"2027-02-0{n}/{unit}" for n in (1, 2) for unit in (1, 2)]
    for episode in episodes:
        episode.issue(0, wholes)

    def write(episode):
        for revision in range(1, 61):
            episode.issue(revision, split(wholes, "a", 1) if revision % 2 else wholes)

    def keep_planning(seed):
        rng = random.Random(seed)
        for _ in range(60):
            day, suffix = rng.choice(days), rng.choice(["", "a0"])
            parts = [(episode.number, f"p{rng.randrange(10)}{suffix}") for episode in rng.sample(episodes, 2)]
            plan(episodes[0], day, parts, call(ADMIN, f"/days/{day}")["version"], expect=(200, 400, 409))

    with ThreadPoolExecutor(9) as crew:
        jobs = [crew.submit(write, episode) for episode in episodes]
        for job in jobs + [crew.submit(keep_planning, seed) for seed in range(6)]:
            job.result()

    sheets = [call(ADMIN, f"/days/{day}") for day in days]
    booked = [(part["episode"], part["id"]) for sheet in sheets for part in sheet["parts"]]
    assert len(booked) == len(set(booked)) and any(sheet["version"] > 0 for sheet in sheets)
    assert not any(part["problems"] for sheet in sheets for part in sheet["parts"])
    for episode in episodes:
        planned = 2 * sum(number == episode.number for number, _ in booked)
        assert episode.get("/remaining")["plan"] == {"planned": planned, "at_risk": 0, "unplanned": 20 - planned}


def carry_all_at_once():
    """Reports race each other and the planners. None is refused, and no part is lost."""
    episodes = [Episode(number) for number in range(400, 404)]
    days = [f"2027-01-{n}/{unit}" for n in (11, 12) for unit in (1, 2, 3)]
    for episode in episodes:
        episode.issue(0, script(1, lambda n: [], []))
    parts = [(episode.number, f"p{n}") for episode in episodes for n in range(10)]
    plan(episodes[0], days[0], parts[::2])
    plan(episodes[0], days[3], parts[1::2])

    def on(day):
        sheet = call(ADMIN, f"/days/{day}")
        return sheet["version"], [(part["episode"], part["id"]) for part in sheet["parts"]]

    # Each job returns how many new versions it made.
    def keep_carrying(episode, units):
        rng = random.Random(episode.number)
        return sum(bool(carry(episode, *rng.sample(units, 2))) for _ in range(60))

    def keep_reversing(units):
        made = 0
        for day in units * 20:
            version, listed = on(day)
            made += "version" in plan(episodes[0], day, listed[::-1], version, expect=(200, 409))
        return made

    with ThreadPoolExecutor(10) as crew:
        jobs = [crew.submit(keep_reversing, units) for units in (days[:3], days[3:])]
        jobs += [crew.submit(keep_carrying, episode, units) for episode in episodes for units in (days[:3], days[3:])]
        made = sum(job.result() for job in jobs)

    sheets = [on(day) for day in days]
    assert sorted(name for _, listed in sheets for name in listed) == parts
    assert sum(version for version, _ in sheets) == 2 + made


with serving():
    fill_days(5)
    split_a_full_day()
    plan_while_writing()
    carry_all_at_once()
