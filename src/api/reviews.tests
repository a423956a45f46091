// Editors' verdicts, and the changes that may race them.
import keys
import tasks
import server/scenarios
import /src/samples { part, piece, scene, whole_q }
import ./crew { Crew, first_draft, server_keys, with_server }

with scenarios
with Keys, keys.KeyChecks = server_keys()

test "an editor's latest verdict on a take counts, and the earlier ones are kept" {
  with_server(() => {
    crew = Crew()
    crew.issue(first_draft())
    _ = crew.send_report(1, `[{"number":"1"}]`)
    expect crew.send_verdict(2, :accept, note: "Seen at rushes").int_at("eighths.finished") == 9
    expect crew.eighths() == (16, 9, 7)
    crew.judge(2, :retake)
    expect crew.eighths() == (16, 0, 16)
    expect crew.get("/takes/2/reviews").text_at("items.0.verdict") == "accept"
    expect crew.get("/takes/1/reviews").int_at("items.size") == 0
    expect crew.send_verdict(3, :accept).status() == 404
      and crew.get("/takes/3/reviews").status() == 404
  })
}

test "footage from old pages can be accepted only for the parts that haven't changed" {
  with_server(() => {
    crew = Crew()
    crew.issue(first_draft())
    crew.issue([first_draft()[0], scene("2", "Vapur", [part("c", 4, ["Sıla"])])])
    _ = crew.send_report(1, `[{"number":"1"},{"number":"2"}]`)
    expect crew.send_verdict(1, :accept).status() == 201
    expect crew.send_verdict(3, :accept).text_at("code") == "outdated_take"
    expect crew.eighths() == (16, 3, 13)
  })
}

test "a revision, reports and reviews that are sent at once all take effect" {
  with_server(() => {
    crew = Crew()
    crew.issue(first_draft())
    _ = crew.send_report(1, `[{"number":"1"},{"number":"2"}]`)
    with_sila = [first_draft()[0], scene("2", "Vapur", [part("c", 5, ["Sıla"])])]
    statuses = tasks.map_index(6, i => {
      reply = match i {
        0 => crew.send_revision(1, with_sila)
        1 | 2 => crew.send_report(1, `[{"number":"2"}]`)
        else => crew.send_verdict(i - 2, :accept)
      }

      reply.status()
    })

    // The last review is of the recast part, which ends up open whichever of the two came first.
    expect statuses[..5].all(status => status == 201) and statuses[5] is 201 | 409
    expect crew.eighths() == (17, 12, 5)
    expect crew.get("/takes").int_at("items.size") == 5
  })
}

test "in any order, a split and the verdicts and reports that race it all take effect" {
  with_server(() => {
    crew = Crew()
    crew.issue([scene("1", "Yalı", [whole_q(["Bir.", "İki."], 6), part("a", 1)])])
    _ = crew.send_report(1, `[{"number":"1"}]`)
    _ = crew.send_report(1, `[{"number":"1","parts":["q"]}]`)
    split = [
      scene("1", "Yalı", [
        piece("q1", "q", 2, ["Bir."]),
        piece("q2", "q", 4, ["İki."]),
        part("a", 1),
      ]),
    ]
    statuses = simulate(only: [], () => tasks.map_index(7, i => {
      reply = match i {
        0 | 1 => crew.send_revision(1, split)
        2 | 3 => crew.send_report(1, `[{"number":"1","parts":["a"]}]`)
        4 => crew.send_verdict(1, :accept)
        5 => crew.send_verdict(2, :accept)
        else => crew.send_verdict(3, :retake)
      }

      reply.status()
    }))

    expect statuses[..2].sorted() == [201, 409] and statuses[2..].all(status => status == 201)
    expect crew.eighths() == (7, 7, 0) and crew.get("/remaining").int_at("parts.size") == 0
    expect crew.get("/reports").int_at("items.size") == 4
    expect crew.get("/parts").json_at("parts.2.takes") == "[2,4,5]"

    // Each piece got both verdicts on q, whether they came before the split or after it.
    crew.judge(1, :retake)
    expect crew.view().parts.map(found => found.status) == ["retake", "retake", "finished"]
  })
}

// This is short, so that the simulation can try more orders.
test "in either order, a part that's recast as its take is accepted ends up open" {
  with_server(() => {
    crew = Crew()
    crew.issue([scene("2", "Vapur", [part("c", 4)])])
    _ = crew.send_report(1, `[{"number":"2"}]`)
    with_sila = [scene("2", "Vapur", [part("c", 5, ["Sıla"])])]
    statuses = simulate(only: [], () => tasks.map_index(2, i => {
      if i == 0 {
        crew.send_revision(1, with_sila).status()
      } else {
        crew.send_verdict(1, :accept).status()
      }
    }))

    reviews = crew.get("/takes/1/reviews").int_at("items.size")
    expect statuses == [201, if reviews == 1 { 201 } else { 409 }]
    expect crew.eighths() == (5, 0, 5) and crew.view().parts[0].status == "changed"
  })
}
