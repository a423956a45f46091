// What's left to film, and has no day.
import keys
import server/scenarios
import /src/samples { name, part }
import /src/script { Scene, Setting }
import ./crew { add_episode, monday, monday_1, producer, send_away, server_keys }
import ./two_episodes { scene_a, scene_b, scene_c, with_two_episodes }

with scenarios
with Keys, keys.KeyChecks = server_keys()

test "what's left to film is divided by the plan, and each open part shows its day" {
  with_two_episodes(crew => {
    expect crew.outlook() == (0, 0, 18)
    crew.book(monday_1, ["d", "a"])
    expect crew.outlook() == (8, 0, 10)
    crew.film(1, "c")
    expect crew.outlook() == (8, 0, 4)

    left = crew.get("/remaining")
    expect left.json_at("parts.0.day") == `{"date":"2027-03-01","unit":1}`
    expect left.json_at("parts.1.day") == "null" and left.json_at("parts.2.day") == "null"
    expect not crew.get("/parts").contains(`"day":`)
  })
}

test "a part isn't at risk for another episode's part with the same id" {
  with_two_episodes(crew => {
    crew.issue_parts([part("a", 2, ["Nil"])], episode: 13)
    both = `{"based_on":0,"parts":[{"episode":12,"part":"a"},{"episode":13,"part":"a"}]}`
    expect crew.director.put(monday_1, both).int_at("eighths") == 10
    _ = send_away("Nil", [monday])
    expect crew.outlook() == (8, 0, 10)
    expect crew.writer.get("/episodes/13/remaining").int_at("plan.at_risk") == 2
  })
}

test "unplanned parts are grouped by location and light" {
  with_two_episodes(crew => {
    expect crew.unplanned("13,12")
      == ["YALI day 10: 12a 13d", "YALI night 4: 12b", "VAPUR day 6: 12c"]
    crew.book(monday_1, ["d", "a"])
    expect crew.unplanned("13,12") == ["YALI night 4: 12b", "VAPUR day 6: 12c"]
    crew.film(1, "b")
    expect crew.writer.get("/unplanned?episodes=12,12").body
      == `{"groups":[{"location":"VAPUR","light":"day","eighths":6,"parts":[{"episode":12,"part":"c"}]}]}`
    expect crew.unplanned("13").is_empty()
  })
}

test "unplanned parts go by air date, episode number and script order, whether inside or out" {
  with_two_episodes(crew => {
    outside = Setting { location: name("Yalı"), space: :exterior, light: :day }
    crew.issue([scene_c(), Scene { ..scene_b(), setting: outside }, scene_a()])
    _ = producer().patch("/episodes/12", `{"airs_on":"2027-03-12"}`)
    expect crew.unplanned("13,12") == ["VAPUR day 6: 12c", "YALI day 14: 12b 12a 13d"]
    _ = producer().patch("/episodes/12", `{"airs_on":"2027-03-13"}`)
    expect crew.unplanned("12,13") == ["YALI day 14: 13d 12b 12a", "VAPUR day 6: 12c"]
  })
}

test "unplanned parts are asked for by one to five episodes, which have to exist" {
  with_two_episodes(crew => {
    for query in ["", "?episodes=", "?episodes=12,", "?episodes=a", "?episodes=1,2,3,4,5,6"] {
      expect crew.writer.get("/unplanned{query}").status() == 400
    }

    expect crew.writer.get("/unplanned?episodes=12,13,14,15,16").status() == 404
    for number in 14..=16 { _ = add_episode(number) }
    expect crew.unplanned("12,13,14,15,16").size == 3
  })
}
