// Who may call the server, and its episodes. The rest of its routes are tested in api/.
import server/access_test { Customer }
import server/scenarios { anonymous }
import ./samples { part, scene }
import ./script { ScenePart }
import ./api/crew {
  Crew, add_episode, first_draft, hire, monday_1, monday_2, producer, send_away, server_keys,
  tuesday, tuesday_1, with_server,
}

with scenarios
with Keys, KeyChecks = server_keys()

// ## Accounts

test "only producers hand out tokens, and a new token ends the last one" {
  with_server(() => {
    ece = hire("ece", :writer)
    expect anonymous().post("/accounts/2/token", "").status() == 401
    expect ece.post("/accounts/2/token", "").status() == 403
    expect producer().post("/accounts/2/token", "").status() == 201
    expect ece.post("/accounts/2/token", "").status() == 401
  })
}

test "a producer can look up whose token to replace" {
  with_server(() => {
    _ = hire("ece", :writer)
    expect producer().get("/accounts").json_at("items.1") == `{"id":2,"name":"ece","role":"writer"}`
  })
}

// ## Episodes

test "an episode's number is used once" {
  with_server(() => {
    expect add_episode(12).status() == 201
    expect add_episode(12).text_at("code") == "number_taken"
    expect add_episode(0).status() == 400 and add_episode(13, "2027-02-30").status() == 400
  })
}

test "episodes are listed by air date, which a producer can move" {
  with_server(() => {
    _ = (add_episode(12, "2027-03-05"), add_episode(13, "2027-03-12"))
    expect producer().get("/episodes").int_at("items.0.number") == 12
    expect producer().patch("/episodes/12", `{"airs_on":"2027-03-19"}`).text_at("title") == "Lodos"
    expect producer().get("/episodes").int_at("items.0.number") == 13
    expect producer().get("/episodes/14").status() == 404
  })
}

// ## Roles

test "a producer can't stand in for the other roles" {
  with_server(() => {
    _ = add_episode(12)
    crew = Crew { writer: producer(), director: producer(), editor: producer() }
    expect crew.send_revision(0, []).status() == 403
    expect crew.send_report(1, "[]").status() == 403
    expect crew.send_verdict(1, :accept).status() == 403
  })
}

fn with_episode(steps: fn()) {
  with_server(() => {
    _ = add_episode(12)
    steps()
  })
}

fn set_up_crew(name: Str) -> Customer {
  crew = Crew {
    writer: hire("{name} writer", :writer),
    director: hire("{name} director", :assistant_director),
    editor: hire("{name} editor", :editor),
  }

  _ = crew.send_revision(crew.get("").int_at("revision"), first_draft())
  _ = crew.send_report(1, `[{"number":"1","parts":["a","b"]},{"number":"2"}]`)
  _ = crew.send_verdict(1, :accept, note: "Seen at rushes")

  // If this piece has a second actor, the run reports that it didn't test revisions.
  _ = crew.send_revision(crew.get("").int_at("revision"), [
    scene("2", "Vapur", [ScenePart { ..part("c1", 1, lines: []), split_from: "c" }]),
  ])
  _ = crew.send_verdict(3, :retake, "c1")

  _ = send_away("{name} actor", [tuesday])
  _ = crew.director.get("/unplanned?episodes=12")
  _ = crew.send_plan(monday_1, ["c1"], crew.director.get(monday_1).int_at("version"))
  _ = crew.carry(tuesday_1, from: monday_2)

  Customer {
    people: [crew.writer, crew.director, crew.editor],
    staff: [producer()],
    staff_only: ["/accounts", "POST /episodes", "PATCH /episodes/:episode", "PUT /absences"],
    refused: [
      (crew.writer, "POST PUT PATCH DELETE /* except /episodes/:episode/revisions"),
      (
        crew.director,
        "POST PUT PATCH DELETE /* except /episodes/:episode/reports /days/:date/:unit",
      ),
      (crew.editor, "POST PUT PATCH DELETE /* except /episodes/:episode/takes/:id/reviews"),
    ],
  }
}

// This finds each route by itself. The crew shares all episodes, so it's only the roles that count.
test "each role makes only its own kind of change" {
  set_time_limit(5m)
  access_test.run(with_episode, set_up_crew, [
    :shared("/*"),
    :untested("/accounts/:id/token"),  // It would sign this test's crew out. A scene above has it.
  ])
}
