// Issuing revisions, and what they do to a part that isn't split.
import json
import keys
import tasks
import server/scenarios { kill, start }
import /src/samples { four_lines, part, scene, whole_q }
import ./crew { Crew, add_episode, first_draft, server_keys, with_server }

with scenarios
with Keys, keys.KeyChecks = server_keys()

test "each revision is kept as it was issued" {
  with_server(() => {
    crew = Crew()
    expect crew.send_revision(0, first_draft()).int_at("number") == 1
    expect crew.send_revision(1, []).int_at("number") == 2
    expect crew.get("").int_at("revision") == 2
    expect crew.get("/revisions").int_at("items.size") == 2
    expect crew.get("/revisions/1").json_at("scenes") == json.encode(first_draft())
    expect crew.get("/revisions/3").status() == 404
  })
}

test "an episode's length follows its own script" {
  with_server(() => {
    crew = Crew()
    _ = add_episode(13)
    expect crew.eighths() == (0, 0, 0)
    expect crew.send_revision(0, first_draft()).int_at("eighths.open") == 16
    crew.issue([first_draft()[1]])
    expect crew.eighths() == (4, 0, 4)
    expect crew.writer.get("/episodes").int_at("items.1.eighths.length") == 0
  })
}

test "a flawed revision is refused, and the reply says where" {
  with_server(() => {
    crew = Crew()
    refused = crew.send_revision(0, [scene("1", "Yalı", [part("a", 3), part("a", 1)])])
    expect refused.status() == 400 and refused.text_at("field") == "part a"
    expect crew.get("").int_at("revision") == 0
  })
}

test "when two writers revise the same pages at once, one is told to start again" {
  with_server(() => {
    crew = Crew()
    statuses = tasks.map_index(2, _ => crew.send_revision(0, first_draft()).status())
    expect statuses.sorted() == [201, 409]
  })
}

// ## Parts that are cut or retyped

test "a cut scene's footage outlasts a restart, and counts when the scene returns" {
  with_server(() => {
    crew = Crew()
    crew.issue(first_draft())
    _ = crew.send_report(1, `[{"number":"2"}]`)
    crew.judge(1, :accept)
    crew.issue([first_draft()[0]])
    expect crew.eighths() == (12, 0, 12)

    kill()
    start([])
    crew.issue(first_draft())
    expect crew.eighths() == (16, 4, 12)
  })
}

test "a part that moves to another episode is new there, and its work waits in the first" {
  with_server(() => {
    crew = Crew()
    crew.finish_q()
    crew.issue_parts([])
    _ = add_episode(13)
    crew.issue_parts([whole_q()], episode: 13)
    expect crew.writer.get("/episodes/13/parts").text_at("parts.0.status") == "not_filmed"
    expect crew.writer.get("/episodes/13").json_at("eighths")
      == `{"length":8,"finished":0,"open":8}`
    expect crew.editor.post("/episodes/13/takes/1/reviews", `{"verdict":"accept"}`).status() == 404

    crew.issue_parts([whole_q()])
    expect crew.summary() == "finished 8/0"
  })
}

test "characters that nobody can see reopen nothing, and make no second actor" {
  with_server(() => {
    crew = Crew()
    crew.finish_q()
    pasted = part("q", 8, ["İpek\u{200b}", "Can"], ["Bi\u{ad}r.", "İki.", "Üç.", "Dört."])
    crew.issue_parts([pasted, part("r", 2)])
    expect crew.statuses() == ["finished", "not_filmed"]
    expect crew.get("/remaining").json_at("by_actor")
      == `{"İPEK":{"open":2,"to_film":2,"parts":["r"]}}`

    blank = json.encode([scene("1", "Yalı", [whole_q()])]).replace("Bir.", "\u{200b}")
    body = "\{\"based_on\":2,\"scenes\":{blank}}"
    expect crew.writer.post("/episodes/12/revisions", body).status() == 400
  })
}

test "a curly apostrophe is a change, and after a change back the take can be accepted again" {
  with_server(() => {
    crew = Crew()
    straight = ["Ali'yi gördüm."] + four_lines[1..]
    crew.finish_q(straight)
    crew.issue_parts([whole_q(["Ali’yi gördüm."] + four_lines[1..])])
    expect crew.summary() == "changed 0/8"
    refused = crew.send_verdict(1, :accept)
    expect refused.status() == 409 and refused.text_at("code") == "outdated_take"

    crew.issue_parts([whole_q(straight)])
    expect crew.summary() == "in_review 0/8"
    crew.judge(1, :accept)
    expect crew.summary() == "finished 8/0"
  })
}
