// What an episode still needs.
import keys
import server/scenarios
import /src/samples { part, scene }
import ./crew { Crew, first_draft, server_keys, with_server }

with scenarios
with Keys, keys.KeyChecks = server_keys()

test "a part's status says why it's open" {
  with_server(() => {
    crew = Crew()
    crew.issue([scene("2", "Vapur", [part("c", 4)])])
    expect crew.get("/parts").text_at("parts.0.status") == "not_filmed"
    _ = crew.send_report(1, `[{"number":"2"}]`)
    expect crew.get("/parts").text_at("parts.0.status") == "in_review"
    crew.judge(1, :retake)
    expect crew.get("/parts").text_at("parts.0.status") == "retake"
    _ = crew.send_report(1, `[{"number":"2"}]`)
    expect crew.get("/parts").text_at("parts.0.status") == "in_review"
    crew.judge(2, :accept)
    expect crew.get("/parts").text_at("parts.0.status") == "finished"
    expect crew.get("/parts").json_at("parts.0.takes") == "[1,2]"
    crew.issue([scene("2", "İskele", [part("c", 4)])])
    expect crew.get("/parts").text_at("parts.0.status") == "changed"
  })
}

test "open parts are listed by location and by actor" {
  with_server(() => {
    crew = Crew()
    expect crew.get("/remaining").int_at("parts.size") == 0
    crew.issue(first_draft() + [scene("3", "yalı", [part("d", 1, [], [])])])
    _ = crew.send_report(1, `[{"number":"1"}]`)
    crew.judge(1, :accept)

    left = crew.get("/remaining")
    expect left.int_at("eighths.open") == 14 and left.int_at("parts.size") == 3
    expect left.json_at("by_location.YALI") == `{"open":10,"to_film":1,"parts":["b","d"]}`
    expect left.json_at("by_location.VAPUR") == `{"open":4,"to_film":4,"parts":["c"]}`
    expect left.json_at("by_actor.İPEK") == `{"open":9,"to_film":0,"parts":["b"]}`
    expect left.json_at("by_actor.CAN") == `{"open":13,"to_film":4,"parts":["b","c"]}`
  })
}
