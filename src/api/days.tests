// Planning shooting days, and the actors who are away on them.
import json
import keys
import tasks
import server/scenarios
import /src/plan { PartName }
import /src/samples { four_lines, part }
import /src/script { Scene }
import ./crew {
  Crew, friday_1, hire, monday, monday_1, monday_2, plan_of, producer, send_away, server_keys,
  tuesday, tuesday_1, with_server,
}
import ./two_episodes { scene_a, scene_b, scene_c, with_two_episodes }

with scenarios
with Keys, keys.KeyChecks = server_keys()

// ## Plans

test "a plan replaces its day's list, and gets the call sheet" {
  with_two_episodes(crew => {
    expect crew.writer.get(monday_1).body == `{"version":0,"eighths":0,"by_actor":{},"parts":[]}`
    sheet = crew.send_plan(monday_1, ["d", "a"])
    expect sheet.status() == 200 and sheet.body == crew.writer.get(monday_1).body
    expect sheet.int_at("version") == 1 and sheet.int_at("eighths") == 10
    expect sheet.json_at("by_actor") == `{"İPEK":10,"CAN":8}`
    expect sheet.int_at("parts.0.episode") == 13 and crew.on(monday_1) == ["d", "a"]
    expect sheet.json_at("parts.1")
      .contains(crew.get("/parts").json_at("parts.0").trim_chars(ascii_set("\{}")))

    expect crew.send_plan(monday_1, ["c", "a"], based_on: 1).int_at("version") == 2
    expect crew.on(monday_1) == ["c", "a"] and crew.send_plan(tuesday_1, ["d"]).status() == 200
    expect crew.send_plan(monday_1, [], based_on: 2).int_at("version") == 3
    expect crew.on(monday_1).is_empty() and crew.on(tuesday_1) == ["d"]
  })
}

test "a plan is refused whole, for the first thing that's wrong with it" {
  with_two_episodes(crew => {
    crew.book(monday_1, ["a"])
    crew.film(1, "b")
    expect crew.send_plan(monday_1, ["a", "b", "x"]).text_at("code") == "stale_plan"
    expect crew.send_plan(tuesday_1, ["a", "b", "x"]).text_at("field") == "part x of episode 12"
    expect crew.send_plan(tuesday_1, ["a", "b", "a"]).status() == 400
    expect crew.send_plan(tuesday_1, ["a", "b"]).text_at("code") == "nothing_to_film"
    crew.judge(1, :accept)
    expect crew.send_plan(tuesday_1, ["a", "b"]).text_at("code") == "nothing_to_film"
    expect crew.send_plan(tuesday_1, ["c", "a"]).text_at("code") == "booked_twice"
    expect crew.send_plan(monday_2, ["c", "a"]).text_at("code") == "booked_twice"
    expect crew.writer.put(tuesday_1, plan_of(["c"])).status() == 403
    expect crew.writer.get(tuesday_1).int_at("version") == 0 and crew.on(tuesday_1).is_empty()

    crew.issue([scene_a(), scene_b()])
    expect crew.send_plan(tuesday_1, ["c"]).status() == 400
  })
}

test "a plan has up to 200 parts from up to five episodes, and a unit from 1 to 9" {
  with_two_episodes(crew => {
    for (size, episodes, status) in [(200, 5, 409), (201, 1, 400), (6, 6, 400)] {
      parts = List.filled_by(size, at => PartName { episode: 20 + at % episodes, part: "p{at}" })
      body = json.object().int("based_on", 7).put("parts", parts).finish()
      expect crew.director.put(monday_1, body).status() == status
    }

    elsewhere = `{"based_on":0,"parts":[{"episode":14,"part":"a"}]}`
    expect crew.director.put(monday_1, elsewhere).text_at("field") == "part a of episode 14"
    expect crew.send_plan("/days/2027-03-01/9", []).status() == 200
    for path in ["/days/2027-03-01/0", "/days/2027-03-01/10", "/days/2027-02-30/1"] {
      expect crew.send_plan(path, []).status() == 404 and crew.director.get(path).status() == 404
    }
  })
}

test "a plan that's sent again with its key is made once" {
  with_two_episodes(crew => {
    director = crew.director.with_header("idempotency-key", "monday")
    first = director.put(monday_1, plan_of(["a"]))
    expect director.put(monday_1, plan_of(["a"])).body == first.body
    expect first.int_at("version") == 1
  })
}

// Sends the plans at the same time, and returns "ok" or the code for each.
fn Crew.race(self, plans: [(Str, Str)]) -> List<Text> {
  simulate(only: [], () => tasks.map_index(plans.size, at => {
    reply = @send_plan(plans[at].0, [plans[at].1])
    if reply.status() == 200 { "ok" } else { reply.text_at("code") }
  }))
}

test "of two plans at once with the same part, or for the same day, one is refused" {
  with_two_episodes(crew => {
    wednesday_1 = "/days/2027-03-03/1"
    codes = crew.race([(tuesday_1, "c"), (wednesday_1, "c"), (monday_1, "a"), (monday_1, "d")])
    expect codes[..2].sorted() == ["booked_twice", "ok"]
      and codes[2..].sorted() == ["ok", "stale_plan"]
    expect crew.on(tuesday_1) + crew.on(wednesday_1) == ["c"]
    expect crew.on(monday_1) == [if codes[2] == "ok" { "a" } else { "d" }]
  })
}

test "a part keeps its place until it's cut or needs no filming, and comes back unplanned" {
  with_two_episodes(crew => {
    crew.book(monday_1, ["b", "d", "a", "c"])
    crew.issue([scene_c(["Can"]), Scene { ..scene_b(), number: "9" }, scene_a()])
    expect crew.on(monday_1) == ["b", "d", "a", "c"]
    expect crew.writer.get(monday_1).text_at("parts.0.scene") == "9"

    crew.issue([scene_a(), scene_b()])
    crew.film(1, "b")
    expect crew.on(monday_1) == ["d", "a"]

    crew.issue([scene_a(), scene_b(), scene_c()])
    crew.judge(1, :retake)
    expect crew.on(monday_1) == ["d", "a"] and crew.writer.get(monday_1).int_at("version") == 1

    crew.book(tuesday_1, ["b", "c"])
    crew.judge(1, :accept)
    expect crew.on(tuesday_1) == ["c"]
  })
}

test "the days that have parts are paged by date and unit" {
  with_two_episodes(crew => {
    crew.book(tuesday_1, ["d"])
    crew.book("/days/2027-03-01/3", [])
    crew.book(monday_2, ["c"])
    crew.book(monday_1, ["b"])
    crew.issue([scene_b(), scene_c(["Can"])])

    // The clash is with a unit on the next page.
    first = crew.writer.get("/days?limit=1")
    expect first.json_at("items") == `[{"date":"2027-03-01","unit":1,"eighths":4,"at_risk":4}]`
    expect crew.writer.get("/days?after={first.text_at("next")}").json_at("items")
      == `[{"date":"2027-03-01","unit":2,"eighths":6,"at_risk":6},`
        + `{"date":"2027-03-02","unit":1,"eighths":2,"at_risk":0}]`
  })
}

// ## Absences

test "an actor's dates away replace the last ones, and only actors who have any are listed" {
  with_server(() => {
    expect send_away(" ipek", [tuesday, monday, tuesday]).body
      == `{"actor":"İPEK","dates":["2027-03-01","2027-03-02"]}`
    expect send_away("Can", [monday]).status() == 200
    expect send_away("İpek", [tuesday]).status() == 200

    reader = hire("ece", :writer)
    first = reader.get("/absences?limit=1")
    expect first.json_at("items") == `[{"actor":"CAN","dates":["2027-03-01"]}]`
    expect reader.get("/absences?after={first.text_at("next")}").json_at("items")
      == `[{"actor":"İPEK","dates":["2027-03-02"]}]`

    expect send_away("can", []).status() == 200
    expect reader.get("/absences").int_at("items.size") == 1
  })
}

test "an absence has an actor, and up to 400 real dates" {
  with_server(() => {
    dates = List.filled_by(401, n => "{2027 + n}-03-01")
    expect send_away("Can", dates.map(date => date[..])).status() == 400
    expect send_away("Can", dates[..400].map(date => date[..])).status() == 200
    expect send_away(" ", [monday]).status() == 400
    expect send_away("Can", ["2027-02-30"]).status() == 400
    expect send_away("Can", ["0000-01-01"]).status() == 400
    expect producer().get("/absences").int_at("items.0.dates.size") == 400
  })
}

// ## Days that won't work

test "a plan can't call an actor who's away, or with another unit" {
  with_two_episodes(crew => {
    crew.book(monday_1, ["a"])
    expect crew.send_plan(monday_2, ["c", "b"]).text_at("code") == "actor_clash"
    expect crew.send_plan(monday_2, ["d"]).text_at("code") == "actor_clash"
    expect crew.send_plan(monday_2, ["b", "x"]).status() == 400
    _ = send_away("Sıla", [monday])
    expect crew.send_plan(monday_2, ["b", "c"]).text_at("code") == "actor_away"
    expect crew.send_plan(monday_2, ["c", "a"]).text_at("code") == "booked_twice"
    expect crew.writer.get(monday_2).int_at("version") == 0 and crew.on(monday_2).is_empty()

    expect crew.send_plan(monday_1, ["c"], based_on: 1).text_at("code") == "actor_away"
    expect crew.on(monday_1) == ["a"]
    crew.book(monday_1, ["a", "b"])
    crew.book(tuesday_1, ["c", "d"])
  })
}

test "an absence for MARIA isn't one for Maria, whose capitals are MARİA" {
  with_server(() => {
    crew = Crew()
    crew.issue_parts([part("q", 8, ["Maria"], four_lines)])
    expect send_away("MARIA", [monday]).status() == 200
    sheet = crew.send_plan(monday_1, ["q"])
    expect sheet.status() == 200 and sheet.json_at("by_actor") == `{"MARİA":8}`
    expect crew.problems(monday_1) == ["[]"]
    expect send_away("Maria", [monday]).status() == 200
    expect crew.problems(monday_1) == [`["actor_away"]`]
  })
}

test "of two units that call one actor at once, for different episodes, one is refused" {
  with_two_episodes(crew => {
    expect crew.race([(monday_1, "a"), (monday_2, "d")]).sorted() == ["actor_clash", "ok"]
  })
}

test "a revision or an absence is never refused for the plan, and the call sheets show the harm" {
  with_two_episodes(crew => {
    crew.book(monday_1, ["a"])
    crew.book(monday_2, ["c"])
    crew.issue([scene_a(), scene_b(), scene_c(["Sıla", "Can"])])
    expect crew.problems(monday_1) + crew.problems(monday_2)
      == [`["actor_clash"]`, `["actor_clash"]`]
    expect crew.outlook() == (0, 14, 4)
    crew.issue([scene_a(), scene_b(), scene_c()])
    expect crew.problems(monday_1) + crew.problems(monday_2) == ["[]", "[]"]
    expect crew.outlook() == (14, 0, 4)

    expect send_away("ipek", [monday]).status() == 200
    expect crew.problems(monday_1) + crew.problems(monday_2) == [`["actor_away"]`, "[]"]
    expect crew.outlook() == (6, 8, 4)
    expect crew.send_plan("/days/2027-03-01/3", ["d"]).text_at("code") == "actor_away"
    _ = send_away("İpek", [])
    expect crew.problems(monday_1) == ["[]"]
    expect crew.outlook() == (14, 0, 4)

    _ = send_away("Can", [monday])
    crew.issue([scene_a(), scene_c(["Can"])])
    _ = producer().patch("/episodes/12", `{"airs_on":"2027-02-28"}`)
    expect crew.problems(monday_1) == [`["actor_away","actor_clash","too_late"]`]
  })
}

test "a part that's planned for its air date is at risk, until that's moved" {
  with_two_episodes(crew => {
    crew.book(friday_1, ["b", "d"])
    expect crew.problems(friday_1) == [`["too_late"]`, "[]"]
    expect crew.writer.get("/days").json_at("items")
      == `[{"date":"2027-03-05","unit":1,"eighths":6,"at_risk":4}]`
    _ = producer().patch("/episodes/12", `{"airs_on":"2027-03-06"}`)
    expect crew.writer.get("/days").int_at("items.0.at_risk") == 0
    expect crew.outlook() == (4, 0, 14)
  })
}
