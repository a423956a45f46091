// Filing reports. Those that wrap a day are in wrapping.tests.
import keys
import server/scenarios
import /src/script { Scene }
import ./crew { Crew, first_draft, server_keys, with_server }

with scenarios
with Keys, keys.KeyChecks = server_keys()

test "a report makes a take of each part that it names, or of all of a scene's" {
  with_server(() => {
    crew = Crew()
    crew.issue(first_draft())
    expect crew.send_report(1, `[{"number":"1","parts":["b"]}]`).json_at("takes")
      == `[{"id":1,"report":1,"scene":"1","part":"b"}]`
    expect crew.send_report(1, `[{"number":"1"},{"number":"2"}]`).int_at("takes.2.id") == 4
    expect crew.get("/reports").text_at("items.1.shot_on") == "2027-03-01"
    expect crew.get("/takes?report=2").int_at("items.size") == 3
  })
}

test "a report's scene numbers are those of the revision that was on set" {
  with_server(() => {
    crew = Crew()
    crew.issue(first_draft())
    crew.issue([Scene { ..first_draft()[0], number: "2" }])
    expect crew.send_report(1, `[{"number":"2"}]`).text_at("takes.0.part") == "c"
  })
}

test "a report that doesn't match its pages is refused whole" {
  with_server(() => {
    crew = Crew()
    crew.issue(first_draft())
    expect crew.send_report(2, `[{"number":"1"}]`).text_at("field") == "revision"
    expect crew.send_report(1, `[{"number":"1"},{"number":"3"}]`).text_at("field") == "scene 3"
    expect crew.send_report(1, `[{"number":"1","parts":["c"]}]`).text_at("field") == "part c"
    expect crew.send_report(1, `[{"number":"2"},{"number":"2"}]`).text_at("field") == "part c"
    expect crew.send_report(1, `[{"number":"2","parts":[]}]`).status() == 400
    expect crew.get("/reports").int_at("items.size") == 0
  })
}

test "a report that's sent again is filed once, even if a reply was lost" {
  with_server(() => {
    var crew = Crew()
    crew.issue(first_draft())
    crew.director = crew.director.with_header("idempotency-key", "monday")
    _ = simulate(only: [:lost_reply], () => crew.send_report(1, `[{"number":"2"}]`))
    expect crew.send_report(1, `[{"number":"2"}]`).int_at("number") == 1
    expect crew.get("/takes").int_at("items.size") == 1
  })
}
