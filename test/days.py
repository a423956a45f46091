"""Plans and wraps shooting days, for planned.py and the scripts in slow/."""
import datetime

from harness import ADMIN, Episode, call
from samples import script


def date(n):
    return str(datetime.date(2020, 1, 1) + datetime.timedelta(n))


def plan(episode, day, parts, based_on=0, expect=200):
    body = {"based_on": based_on, "parts": [{"episode": number, "part": id} for number, id in parts]}
    return call(episode.director, f"/days/{day}", body, expect, "PUT")


def carry(episode, day, next_day):
    """Wraps a day on which nothing was filmed, and returns what's carried."""
    (shot_on, unit), (to_date, to_unit) = day.split("/"), next_day.split("/")
    body = {"shot_on": shot_on, "unit": int(unit), "revision": 1, "scenes": []}
    body["carry_to"] = {"date": to_date, "unit": int(to_unit)}
    return call(episode.director, f"{episode.path}/reports", body)["carried"]


def fill_days(dates):
    """Four units work on each date. Each day has 200 parts, and each part has 200 actors."""
    episodes = {number: Episode(number) for number in range(100, 100 + 4 * dates // 5)}
    for number, episode in episodes.items():
        episode.issue(0, script(100, lambda n: [f"{number}-{i}" for i in range(200)], []))
        unit, first = (number - 100) % 4 + 1, (number - 100) // 4 * 5
        for day in range(5):
            parts = [(number, f"p{n}") for n in range(day * 200, day * 200 + 200)]
            assert plan(episode, f"{date(first + day)}/{unit}", parts)["eighths"] == 400

    call(ADMIN, "/absences", {"actor": "100-199", "dates": [date(n) for n in range(400)]}, method="PUT")
    days = call(ADMIN, "/days")["items"]
    assert [day["eighths"] for day in days] == [400] * (4 * dates)
    assert [day["at_risk"] for day in days] == [400, 0, 0, 0] * 5 + [0] * (4 * dates - 20)
    assert episodes[100].get("/remaining")["plan"] == {"planned": 0, "at_risk": 2000, "unplanned": 0}
