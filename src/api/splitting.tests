// Parts that are split into pieces.
import keys
import server/scenarios
import server/test_db
import /src/samples { piece, scene, scene_for_each, whole_q, without_split_from }
import /src/script { Scene }
import ./crew { Crew, server_keys, with_server }

with scenarios
with Keys, keys.KeyChecks = server_keys()

test "a part that was split while it was being filmed counts for its pieces" {
  with_server(() => {
    crew = Crew()
    crew.issue([scene("1", "Yalı", [whole_q(["Bir.", "İki."], 6)])])
    crew.issue([
      scene("1A", "Yalı", [piece("q1", "q", 2, ["Bir."])]),
      scene("1B", "Yalı", [piece("q2", "q", 4, ["İki."])]),
    ])
    _ = crew.send_report(1, `[{"number":"1"}]`)
    expect crew.get("/parts").text_at("parts.1.status") == "in_review"
    crew.judge(1, :accept)
    expect crew.eighths() == (6, 6, 0)
    crew.judge(1, :retake, "q2")
    expect crew.eighths() == (6, 2, 4)
    expect crew.get("/takes/1/reviews").text_at("items.1.piece") == "q2"
  })
}

test "a take's lines aren't counted twice, whether it's accepted before the split or after" {
  with_server(() => {
    crew = Crew()
    copies = [scene("1", "Yalı", [piece("q1", "q", 3, ["Git."]), piece("q2", "q", 3, ["Git."])])]
    crew.issue([scene("1", "Yalı", [whole_q(["Git."], 3)])])
    _ = crew.send_report(1, `[{"number":"1"}]`)
    crew.judge(1, :accept)
    refused = crew.send_revision(1, copies)
    expect refused.status() == 400 and refused.text_at("field") == "part q"
    expect crew.eighths() == (3, 3, 0)

    crew.judge(1, :retake)
    crew.issue(copies)
    expect crew.send_verdict(1, :accept).text_at("code") == "footage_used_twice"
    expect crew.eighths() == (6, 0, 6) and crew.get("/takes/1/reviews").int_at("items.size") == 2
  })
}

// ## Silent pieces

test "a silent piece that was turned down is remembered after it's given a line" {
  with_server(() => {
    crew = Crew()
    whole: List<Scene> = [scene("1", "Yalı", [whole_q(["Gitme."])])]
    spoken = piece("q1", "q", 4, ["Gitme."])
    crew.issue(whole)
    _ = crew.send_report(1, `[{"number":"1"}]`)
    crew.judge(1, :accept)
    crew.issue([scene("1", "Yalı", [spoken, piece("q2", "q", 4, [])])])
    crew.judge(1, :retake, "q2")
    crew.issue([scene("1", "Yalı", [spoken, piece("q2", "q", 4, ["Dur."])])])
    crew.issue(whole)
    expect crew.eighths() == (8, 0, 8)
  })
}

test "a silent piece has to fit the length that its whole was last saved with" {
  with_server(() => {
    crew = Crew()
    crew.issue([scene("1", "Yalı", [whole_q(["Gitme."], 3)])])
    crew.issue([scene("1", "Yalı", [whole_q(["Gitme."])])])
    crew.issue([])
    expect test_db.rows("select scenes->0->'parts'->0->>'eighths' from revision where number = 2")
      == [["8"]]
    expect crew.send_revision(3, [scene("1", "Yalı", [piece("q1", "q", 10, [])])]).text_at("field")
      == "part q1"
    expect crew.send_revision(3, [scene("1", "Yalı", [piece("q1", "q", 9, [])])]).status() == 201
  })
}

test "lengthening an accepted piece doesn't finish the rest of its whole" {
  with_server(() => {
    crew = Crew()
    crew.issue_parts([whole_q([])])
    crew.film(1, "q")
    crew.issue_parts([piece("q1", "q", 4, []), piece("q2", "q", 4, [])])
    crew.judge(1, :accept, "q1")
    crew.issue_parts([piece("q1", "q", 8, [])])
    expect crew.eighths() == (8, 8, 0)
    crew.issue_parts([whole_q([])])
    expect crew.statuses() == ["in_review"] and crew.eighths() == (8, 0, 8)
    crew.judge(1, :accept)
    expect crew.statuses() == ["finished"]
  })
}

test "silent pieces can't return beside another split, or beside their whole" {
  with_server(() => {
    crew = Crew()
    pieces = ["q1", "q2", "q3", "q4"].map(id => piece(id, "q", 4, []))
    crew.finish_q([])
    crew.issue_parts(pieces[..2])
    crew.issue_parts(pieces[2..])
    expect crew.send_revision(3, scene_for_each(pieces)).status() == 400

    unnamed = pieces.map(written => without_split_from(written))
    expect crew.send_revision(3, scene_for_each([whole_q([])] + unnamed[2..])).status() == 400
    crew.issue_parts(pieces[..2])
    expect crew.eighths() == (8, 8, 0)
  })
}
