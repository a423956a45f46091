// Wholes that come back in place of pieces with takes of their own.
import keys
import tasks
import server/scenarios
import /src/samples { four_lines, halves, piece, piece_of_lines, recast, scene, whole_q }
import ./crew { Crew, server_keys, with_server }

with scenarios
with Keys, keys.KeyChecks = server_keys()

test "finished pieces finish their whole, until one needs a retake" {
  with_server(() => {
    crew = Crew()
    crew.film_apart()
    crew.issue_parts([whole_q()])
    expect crew.eighths() == (8, 8, 0) and crew.get("/parts").json_at("parts.0.takes") == "[1,2]"
    expect crew.get("/remaining").int_at("parts.size") == 0
    crew.issue_parts([])
    crew.issue_parts([whole_q()])
    expect crew.statuses() == ["finished"]

    crew.judge(2, :retake)
    expect crew.statuses() == ["retake"]
    for listed in ["by_location.YALI", "by_actor.İPEK", "by_actor.CAN"] {
      expect crew.get("/remaining").json_at(listed) == `{"open":8,"to_film":8,"parts":["q"]}`
    }
  })
}

test "a whole is finished when only its ending was reshot" {
  with_server(() => {
    crew = Crew()
    crew.finish_q()
    crew.issue_parts(halves())
    crew.judge(1, :retake, "q2")
    crew.film(2, "q2")
    crew.judge(2, :accept)
    crew.issue_parts([whole_q()])
    expect crew.statuses() == ["finished"]
  })
}

test "a rejoined whole is in review once its last piece is filmed, and a verdict counts at once" {
  with_server(() => {
    crew = Crew()
    crew.issue_parts([whole_q()])
    crew.issue_parts(halves())
    crew.film(2, "q1")
    crew.judge(1, :accept)
    is_reported_late = each(false, true)
    if not is_reported_late { crew.film(2, "q2") }
    crew.issue_parts([whole_q()])
    if is_reported_late {
      expect crew.statuses() == ["not_filmed"] and crew.view().parts[0].takes.is_empty()
      expect crew.get("/remaining").int_at("by_location.YALI.to_film") == 8
      crew.film(2, "q2")
    }

    expect crew.statuses() == ["in_review"]
    expect crew.get("/remaining").json_at("by_location.YALI")
      == `{"open":8,"to_film":0,"parts":["q"]}`
    expect crew.send_verdict(2, :accept).json_at("eighths") == `{"length":8,"finished":8,"open":0}`
  })
}

test "a change reopens a rejoined whole, and after a change back its takes can be accepted again" {
  with_server(() => {
    crew = Crew()
    crew.film_apart()
    crew.issue_parts([whole_q()])
    crew.issue_parts([
      each(recast(whole_q()), whole_q(four_lines[..2]), whole_q(four_lines[2..] + four_lines[..2])),
    ])
    expect crew.statuses() == ["changed"] and crew.eighths() == (8, 0, 8)
    crew.issue_parts([whole_q()])
    expect crew.statuses() == ["in_review"]
    crew.judge(1, :accept)
    crew.issue_parts([])
    crew.issue_parts([whole_q()])
    expect crew.eighths() == (8, 0, 8)
    crew.judge(2, :accept)
    expect crew.statuses() == ["finished"]
  })
}

test "a rejoined whole keeps its work when it's split again, and a retake reopens what needs it" {
  with_server(() => {
    crew = Crew()
    crew.film_apart()
    crew.issue_parts([whole_q()])
    (first, second) = each(("q3", "q4"), ("q1", "q2"))
    crew.issue_parts([
      piece(first, "q", 6, four_lines[..3]),
      piece(second, "q", 2, four_lines[3..]),
    ])
    expect crew.statuses() == ["finished", "finished"]
    expect crew.view().parts.map(found => found.takes.keys()) == [[1, 2], [2]]
    crew.judge(1, :retake)
    expect crew.statuses() == ["retake", "finished"] and crew.eighths() == (8, 2, 6)
    crew.judge(1, :accept)
    expect crew.eighths() == (8, 8, 0)
  })
}

test "a rejoined whole lists its own takes and its pieces' in order" {
  with_server(() => {
    crew = Crew()
    crew.film_apart()
    crew.issue_parts([whole_q()])
    crew.film(3, "q")
    expect crew.get("/parts").json_at("parts.0.takes") == "[1,2,3]"
  })
}

test "the pieces of a rejoined whole that was recast are changed too" {
  with_server(() => {
    crew = Crew()
    crew.film_apart()
    crew.issue_parts([recast(whole_q())])
    crew.issue_parts([recast(piece_of_lines("q3", "q", 1, 4))])
    expect crew.statuses() == ["changed"]
  })
}

test "in any order, a rejoining and the report and verdict that race it all take effect" {
  with_server(() => {
    crew = Crew()
    crew.issue_parts([whole_q()])
    crew.issue_parts(halves())
    crew.film(2, "q1")
    statuses = simulate(only: [], () => tasks.map_index(3, i => {
      reply = match i {
        0 => crew.send_revision(2, [scene("1", "Yalı", [whole_q()])])
        1 => crew.send_report(2, `[{"number":"q2"}]`)
        else => crew.send_verdict(1, :accept)
      }

      reply.status()
    }))

    expect statuses == [201, 201, 201] and crew.statuses() == ["in_review"]
    expect crew.send_verdict(2, :accept).int_at("eighths.finished") == 8
  })
}
