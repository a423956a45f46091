// Reports that wrap a day, and carry what they drop to another.
import json
import keys
import tasks
import server/scenarios
import /src/plan { PartName }
import /src/samples { four_lines, part, piece_of_lines, scene, scene_for_each, whole_q }
import ./crew {
  Crew, add_episode, friday_1, monday_1, monday_2, send_away, server_keys, tuesday, tuesday_1,
  wednesday_2, with_server,
}
import ./two_episodes { beside_b_and_c, halves_of_a, scene_b, whole_a, with_two_episodes }

with scenarios
with Keys, keys.KeyChecks = server_keys()

// ## Wrapping a day

test "a report with a unit drops what's left of its episode on that day" {
  with_two_episodes(crew => {
    crew.book(monday_1, ["a", "b", "d"])
    expect crew.wrap(1, `[{"number":"a"}]`).json_at("dropped") == `["b"]`
    expect crew.on(monday_1) == ["d"] and crew.writer.get(monday_1).int_at("version") == 1
    expect crew.send_plan(tuesday_1, ["a"]).text_at("code") == "nothing_to_film"
    expect crew.outlook() == (0, 0, 10)
    crew.judge(1, :retake)
    expect crew.on(monday_1) == ["d"]
    expect crew.outlook() == (0, 0, 18)
  })
}

test "a report drops parts in shooting order, from no other day, and not if it's refused" {
  with_two_episodes(crew => {
    crew.book(monday_2, ["c", "a"])
    crew.book("/days/2027-03-02/2", ["b"])
    expect crew.wrap(1, "[]").json_at("dropped") == "[]"
    expect crew.wrap(2, `[{"number":"x"}]`).status() == 400 and crew.wrap(10, "[]").status() == 400
    expect crew.wrap(2, "[]").json_at("dropped") == `["c","a"]`
    expect crew.on(monday_2).is_empty() and crew.on("/days/2027-03-02/2") == ["b"]
  })
}

test "with no unit, a part that was filmed from old pages stays on its day" {
  with_two_episodes(crew => {
    crew.book(monday_1, ["a", "b"])
    crew.issue(beside_b_and_c([whole_a(four_lines[..3] + ["Beş."])]))
    expect crew.on(monday_1) == ["a", "b"]
    expect crew.send_report(1, `[{"number":"a"},{"number":"b"}]`).json_at("dropped") == "[]"
    expect crew.on(monday_1) == ["a"]
    expect crew.writer.get(monday_1).text_at("parts.0.status") == "changed"
    expect crew.outlook() == (8, 0, 6)
  })
}

test "a report whose date is mistyped is filed, and leaves the real day unwrapped" {
  with_server(() => {
    crew = Crew()
    crew.issue_parts([whole_q()])
    crew.book(monday_1, ["q"])
    filed = crew.director.post(
      "/episodes/12/reports",
      `{"shot_on":"2072-03-01","unit":1,"revision":1,"scenes":[]}`,
    )
    expect filed.status() == 201 and filed.json_at("dropped") == "[]"
    expect crew.on(monday_1) == ["q"]
  })
}

// ## Carrying what's dropped

test "a report carries what it drops to the end of another day, as a new version of that" {
  with_two_episodes(crew => {
    crew.book(monday_1, ["a", "c", "b"])
    crew.book(tuesday_1, ["d"])
    filed = crew.carry(tuesday_1, `[{"number":"a"}]`)
    expect filed.status() == 201
    expect filed.json_at("dropped") == `["c","b"]` and filed.json_at("carried") == `["c","b"]`
    expect crew.on(monday_1).is_empty() and crew.version(monday_1) == 1
    expect crew.on(tuesday_1) == ["d", "c", "b"] and crew.version(tuesday_1) == 2
    expect crew.editor.get(tuesday_1).int_at("eighths") == 12
    expect crew.outlook() == (10, 0, 0)
    expect crew.send_plan(tuesday_1, ["d"], based_on: 1).text_at("code") == "stale_plan"
  })
}

test "each episode is carried by its own report, even to a day that was never planned" {
  with_two_episodes(crew => {
    crew.book(monday_1, ["d", "b", "a"])
    expect crew.carry(wednesday_2).json_at("carried") == `["b","a"]`
    expect crew.version(wednesday_2) == 1 and crew.on(monday_1) == ["d"]
    expect crew.carry(wednesday_2, episode: 13).json_at("carried") == `["d"]`
    expect crew.on(wednesday_2) == ["b", "a", "d"] and crew.version(wednesday_2) == 2
    expect crew.outlook() == (12, 0, 6)
  })
}

test "with nothing to carry, the other day is left alone" {
  with_two_episodes(crew => {
    crew.book(monday_1, ["a", "b"])
    filed = crew.carry(tuesday_1, `[{"number":"a"},{"number":"b"}]`)
    expect filed.json_at("dropped") == "[]" and filed.json_at("carried") == "[]"
    expect crew.version(tuesday_1) == 0
    expect crew.outlook() == (0, 0, 6)
  })
}

test "a part that was filmed from old pages is carried" {
  with_two_episodes(crew => {
    crew.book(monday_1, ["a", "b"])
    crew.issue(beside_b_and_c([whole_a(four_lines[..3] + ["Beş."])]))
    expect crew.carry(tuesday_1, `[{"number":"a"},{"number":"b"}]`).json_at("carried") == `["a"]`
    expect crew.editor.get(tuesday_1).text_at("parts.0.status") == "changed"
    expect crew.outlook() == (8, 0, 6)
  })
}

test "a part that's carried to its air date is at risk" {
  with_two_episodes(crew => {
    crew.book(monday_1, ["b"])
    expect crew.carry(friday_1).json_at("carried") == `["b"]`
    expect crew.problems(friday_1) == [`["too_late"]`]
    expect crew.outlook() == (0, 4, 14)
  })
}

test "parts are carried from a unit's day, to another that's no earlier" {
  with_two_episodes(crew => {
    crew.book(monday_1, ["a", "b"])
    for mistake in [
      `"unit":1,"carry_to":{"date":"2027-03-01","unit":1}`,
      `"unit":1,"carry_to":{"date":"2027-02-28","unit":1}`,
      `"unit":1,"carry_to":{"date":"2027-03-02","unit":10}`,
      `"unit":1,"carry_to":{"date":"2027-03-02"}`,
      `"unit":3,"carry_to":{"date":"2027-03-01","unit":3}`,  // There's nothing on that day.
      `"carry_to":{"date":"2027-03-02","unit":1}`,
    ] {
      body = `{"shot_on":"2027-03-01","revision":1,"scenes":[{"number":"a"}],` + "{mistake}}"
      expect crew.director.post("/episodes/12/reports", body).status() == 400
    }

    expect crew.carry(tuesday_1, `[{"number":"x"}]`).status() == 400
    expect crew.carry(tuesday_1, episode: 14).status() == 404
    expect crew.get("/reports").int_at("items.size") == 0
    expect crew.on(monday_1) == ["a", "b"] and crew.version(tuesday_1) == 0

    filed = crew.carry(monday_2, `[{"number":"a"}]`)
    expect filed.status() == 201 and filed.json_at("carried") == `["b"]`
    expect crew.outlook() == (4, 0, 6)
  })
}

test "a report that names no other day carries nothing" {
  with_two_episodes(crew => {
    crew.book(monday_1, ["a", "b"])
    filed = crew.wrap(1, `[{"number":"a"}]`)
    expect filed.json_at("dropped") == `["b"]` and filed.json_at("carried") == "[]"
    expect crew.outlook() == (0, 0, 10)
    expect crew.send_report(1, "[]").json_at("carried") == "[]"
  })
}

test "an actor who can't come doesn't stop a carry, and the call sheets show it" {
  with_two_episodes(crew => {
    tuesday_2 = "/days/2027-03-02/2"
    crew.book(monday_1, ["a", "b", "c"])
    crew.book(tuesday_2, ["d"])
    _ = send_away("Sıla", [tuesday])
    expect crew.carry(tuesday_1).json_at("carried") == `["a","b","c"]`
    expect crew.problems(tuesday_1) == [`["actor_clash"]`, "[]", `["actor_away"]`]
    expect crew.problems(tuesday_2) == [`["actor_clash"]`]
    expect crew.outlook() == (4, 14, 0)

    // Nor do the problems that a day already has.
    expect crew.carry(tuesday_1, from: tuesday_2, episode: 13).json_at("carried") == `["d"]`
    expect crew.problems(tuesday_1) == ["[]", "[]", `["actor_away"]`, "[]"]
  })
}

test "a day that's carried an actor who's away can only be planned again without that part" {
  with_server(() => {
    crew = Crew()
    crew.issue_parts([whole_q()])
    crew.book(monday_1, ["q"])
    expect send_away("Can", [tuesday]).status() == 200
    expect crew.carry(tuesday_1).json_at("carried") == `["q"]`
    refused = crew.send_plan(tuesday_1, ["q"], based_on: 1)
    expect refused.status() == 409 and refused.text_at("code") == "actor_away"
    expect crew.version(tuesday_1) == 1
    expect crew.send_plan(tuesday_1, [], based_on: 1).status() == 200
    expect crew.outlook() == (0, 0, 8)
  })
}

test "a part that's carried to a day that has been wrapped still counts as planned" {
  with_server(() => {
    crew = Crew()
    crew.issue_parts([whole_q()])
    crew.book(monday_1, ["q"])
    wrap_tuesday = `{"shot_on":"2027-03-02","unit":1,"revision":1,"scenes":[]}`
    expect crew.director.post("/episodes/12/reports", wrap_tuesday).status() == 201
    expect crew.carry(tuesday_1).json_at("carried") == `["q"]`
    expect crew.on(tuesday_1) == ["q"] and crew.problems(tuesday_1) == ["[]"]
    expect crew.outlook() == (8, 0, 0) and crew.unplanned("12").is_empty()
  })
}

test "a carry can take a day past 200 parts and five episodes" {
  with_two_episodes(crew => {
    ids = List.filled_by(40, n => "p{n}")
    var parts = List<PartName>()
    for episode in 20..25 {
      _ = add_episode(episode)
      crew.issue([scene("1", "Yalı", ids.map(id => part(id, 1)))], episode)
      parts += ids.map(id => PartName { episode, part: id })
    }

    full = json.object().int("based_on", 0).put("parts", parts).finish()
    expect crew.director.put(tuesday_1, full).status() == 200
    crew.book(monday_1, ["c", "b"])
    expect crew.carry(tuesday_1).json_at("carried") == `["c","b"]`
    expect crew.on(tuesday_1) == parts.map(named => "{named.part}") + ["c", "b"]
  })
}

test "carried parts stay last, though the others have left gaps or are split" {
  with_two_episodes(crew => {
    crew.book(tuesday_1, ["d", "c", "a"])
    crew.book(monday_1, ["b"])
    _ = crew.carry(wednesday_2, from: tuesday_1, episode: 13)
    crew.issue(scene_for_each(halves_of_a()) + [scene_b()])
    expect crew.carry(tuesday_1).json_at("carried") == `["b"]`
    expect crew.on(tuesday_1) == ["a1", "a2", "b"]
    crew.issue(beside_b_and_c([
      halves_of_a()[0],
      piece_of_lines("r1", "a2", 3, 3),
      piece_of_lines("r2", "a2", 4, 4),
    ]))
    expect crew.on(tuesday_1) == ["a1", "r1", "r2", "b"]

    // Pieces are carried like any part, and still hand their places on.
    expect crew.carry(wednesday_2, from: tuesday_1).json_at("carried") == `["a1","r1","r2","b"]`
    crew.issue(beside_b_and_c([whole_a()]))
    expect crew.on(wednesday_2) == ["d", "a", "b"] and crew.on(tuesday_1).is_empty()
  })
}

test "a report that's sent again with its key carries once, and says so again" {
  with_two_episodes(crew => {
    crew.book(monday_1, ["a", "b"])
    retrying = Crew { ..crew, director: crew.director.with_header("idempotency-key", "monday") }
    _ = simulate(only: [:lost_reply], () => retrying.carry(tuesday_1))
    expect retrying.carry(tuesday_1).json_at("carried") == `["a","b"]`
    expect crew.on(tuesday_1) == ["a", "b"] and crew.version(tuesday_1) == 1
  })
}

test "in any order, two carries and a plan for the same day lose no carried part" {
  with_two_episodes(crew => {
    crew.book(monday_1, ["a", "d", "b"])
    statuses = simulate(only: [], () => tasks.map_index(3, i => {
      reply = match i {
        0 => crew.carry(tuesday_1)
        1 => crew.carry(tuesday_1, episode: 13)
        else => crew.send_plan(tuesday_1, ["c"])
      }

      reply.status()
    }))

    expect statuses[..2] == [201, 201] and statuses[2] is 200 | 409
    planned: List<Text> = if statuses[2] == 200 { ["c"] } else { [] }
    expect [planned + ["a", "b", "d"], planned + ["d", "a", "b"]].has(crew.on(tuesday_1))
    expect crew.version(tuesday_1) == planned.size + 2 and crew.on(monday_1).is_empty()
  })
}

test "in any order, units that swap parts while one is split leave each on one day" {
  with_two_episodes(crew => {
    crew.book(monday_1, ["b", "d"])
    crew.book(monday_2, ["c"])
    crew.book(tuesday_1, ["a"])
    statuses = simulate(only: [], () => tasks.map_index(4, i => {
      reply = match i {
        0 => crew.carry(monday_2, episode: 13)
        1 => crew.carry(monday_1, from: monday_2)
        2 => crew.carry(friday_1, from: tuesday_1)
        else => crew.send_revision(1, beside_b_and_c(halves_of_a()))
      }

      reply.status()
    }))

    expect statuses.all(status => status == 201)
    expect crew.on(monday_1) == ["b", "c"] and crew.on(monday_2) == ["d"]
    expect crew.on(tuesday_1).is_empty() and crew.on(friday_1) == ["a1", "a2"]
  })
}
