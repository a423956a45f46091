// These tests run the real server beside an empty database, on a simulated network and clock.
import json { Json }
import keys { FakeKeys }
import random
import sql
import tasks
import server/access_test { Customer }
import server/db { Schema }
import server/scenarios { Reply, TestClient, anonymous, as_user, kill, start }
import server/test_db
import ./board { Verdict }
import ./chart { Chart, Shoot }
import ./diary { Action, Dialogue, Request, View }
import ./outlook { Group }
import ./plan { PartName }
import ./samples {
  couple, four_lines, halves, name, part, piece, piece_of_lines, recast, scene, scene_for_each,
  whole_q, without_split_from,
}
import ./script { Scene, ScenePart, Setting }

with scenarios

const admin_token: Str = "the admin's token for tests"

// The test database accepts any client, so its password is empty.
with Keys, KeyChecks =
  FakeKeys.with_keys([("DATABASE_URL", "".bytes), ("ADMIN_TOKEN", admin_token.bytes)])

fn with_server(scene: fn()) { test_db.run(main, database.Migrations.steps, scene) }

fn with_token(name: Str, token: Str) -> TestClient {
  as_user(name).with_header("authorization", "Bearer {token}")
}

fn producer() -> TestClient { with_token("admin", admin_token) }

fn hire(name: Str, role: Role) -> TestClient {
  body = json.object().text("name", name).text("role", role.name).finish()
  id = producer().post("/accounts", body).int_at("id")
  with_token(name, producer().post("/accounts/{id}/token", "").text_at("token"))
}

// ## Accounts and episodes

fn add_episode(number: Int, airs_on: Str = "2027-03-05") -> Reply {
  body = json.object().int("number", number).text("title", "Lodos").text("airs_on", airs_on)
  producer().post("/episodes", body.finish())
}

test "only producers hand out tokens, and a new token ends the last one" {
  with_server(() => {
    ece = hire("ece", :writer)
    expect anonymous().post("/accounts/2/token", "").status() == 401
    expect ece.post("/accounts/2/token", "").status() == 403
    expect producer().post("/accounts/2/token", "").status() == 201
    expect ece.post("/accounts/2/token", "").status() == 401
  })
}

test "a producer can look up whose token to replace" {
  with_server(() => {
    _ = hire("ece", :writer)
    expect producer().get("/accounts").json_at("items.1") == `{"id":2,"name":"ece","role":"writer"}`
  })
}

test "an episode's number is used once" {
  with_server(() => {
    expect add_episode(12).status() == 201
    expect add_episode(12).text_at("code") == "number_taken"
    expect add_episode(0).status() == 400 and add_episode(13, "2027-02-30").status() == 400
  })
}

test "episodes are listed by air date, which a producer can move" {
  with_server(() => {
    _ = (add_episode(12, "2027-03-05"), add_episode(13, "2027-03-12"))
    expect producer().get("/episodes").int_at("items.0.number") == 12
    expect producer().patch("/episodes/12", `{"airs_on":"2027-03-19"}`).text_at("title") == "Lodos"
    expect producer().get("/episodes").int_at("items.0.number") == 13
    expect producer().get("/episodes/14").status() == 404
  })
}

// ## Revisions

// Making one hires them, and adds episode 12, which they work on unless another is named.
data Crew { writer: TestClient, director: TestClient, editor: TestClient }

fn Crew.new() -> Crew {
  _ = add_episode(12)
  Crew {
    writer: hire("ece", :writer),
    director: hire("mert", :assistant_director),
    editor: hire("nil", :editor),
  }
}

fn Crew.send_revision(self, based_on: Int, scenes: List<Scene>, episode: Int = 12) -> Reply {
  body = json.object().int("based_on", based_on).put("scenes", scenes).finish()
  @writer.post("/episodes/{episode}/revisions", body)
}

// Sends a revision of the latest pages, which has to be accepted.
fn Crew.issue(self, scenes: List<Scene>, episode: Int = 12) {
  latest = @director.get("/episodes/{episode}").int_at("revision")
  expect @send_revision(latest, scenes, episode).status() == 201
}

fn Crew.issue_parts(self, parts: [ScenePart], episode: Int = 12) {
  @issue(scene_for_each(parts), episode)
}

fn Crew.get(self, path: Str) -> Reply { @director.get("/episodes/12{path}") }

// The episode's length, finished and open eighths.
fn Crew.eighths(self) -> (Int, Int, Int) {
  reply = @get("")
  (reply.int_at("eighths.length"), reply.int_at("eighths.finished"), reply.int_at("eighths.open"))
}

fn first_draft() -> List<Scene> {
  [
    scene("1", "Yalı", [part("a", 3), part("b", 9, ["İpek", "Can"], ["Neden?", "Bilmem."])]),
    scene("2", "Vapur", [part("c", 4, ["Can"])]),
  ]
}

test "each revision is kept as it was issued" {
  with_server(() => {
    crew = Crew()
    expect crew.send_revision(0, first_draft()).int_at("number") == 1
    expect crew.send_revision(1, []).int_at("number") == 2
    expect crew.get("").int_at("revision") == 2
    expect crew.get("/revisions").int_at("items.size") == 2
    expect crew.get("/revisions/1").json_at("scenes") == json.encode(first_draft())
    expect crew.get("/revisions/3").status() == 404
  })
}

test "an episode's length follows its own script" {
  with_server(() => {
    crew = Crew()
    _ = add_episode(13)
    expect crew.eighths() == (0, 0, 0)
    expect crew.send_revision(0, first_draft()).int_at("eighths.open") == 16
    crew.issue([first_draft()[1]])
    expect crew.eighths() == (4, 0, 4)
    expect crew.writer.get("/episodes").int_at("items.1.eighths.length") == 0
  })
}

test "a producer can't stand in for the other roles" {
  with_server(() => {
    _ = add_episode(12)
    crew = Crew { writer: producer(), director: producer(), editor: producer() }
    expect crew.send_revision(0, []).status() == 403
    expect crew.send_report(1, "[]").status() == 403
    expect crew.send_verdict(1, :accept).status() == 403
  })
}

test "a flawed revision is refused, and the reply says where" {
  with_server(() => {
    crew = Crew()
    refused = crew.send_revision(0, [scene("1", "Yalı", [part("a", 3), part("a", 1)])])
    expect refused.status() == 400 and refused.text_at("field") == "part a"
    expect crew.get("").int_at("revision") == 0
  })
}

test "when two writers revise the same pages at once, one is told to start again" {
  with_server(() => {
    crew = Crew()
    statuses = tasks.map_index(2, _ => crew.send_revision(0, first_draft()).status())
    expect statuses.sorted() == [201, 409]
  })
}

// ## Reports

fn Crew.send_report(self, revision: Int, scenes: Str) -> Reply {
  body = "\{\"shot_on\":\"2027-03-01\",\"revision\":{revision},\"scenes\":{scenes}}"
  @director.post("/episodes/12/reports", body)
}

test "a report makes a take of each part that it names, or of all of a scene's" {
  with_server(() => {
    crew = Crew()
    crew.issue(first_draft())
    expect crew.send_report(1, `[{"number":"1","parts":["b"]}]`).json_at("takes")
      == `[{"id":1,"report":1,"scene":"1","part":"b"}]`
    expect crew.send_report(1, `[{"number":"1"},{"number":"2"}]`).int_at("takes.2.id") == 4
    expect crew.get("/reports").text_at("items.1.shot_on") == "2027-03-01"
    expect crew.get("/takes?report=2").int_at("items.size") == 3
  })
}

test "a report's scene numbers are those of the revision that was on set" {
  with_server(() => {
    crew = Crew()
    crew.issue(first_draft())
    crew.issue([Scene { ..first_draft()[0], number: "2" }])
    expect crew.send_report(1, `[{"number":"2"}]`).text_at("takes.0.part") == "c"
  })
}

test "a report that doesn't match its pages is refused whole" {
  with_server(() => {
    crew = Crew()
    crew.issue(first_draft())
    expect crew.send_report(2, `[{"number":"1"}]`).text_at("field") == "revision"
    expect crew.send_report(1, `[{"number":"1"},{"number":"3"}]`).text_at("field") == "scene 3"
    expect crew.send_report(1, `[{"number":"1","parts":["c"]}]`).text_at("field") == "part c"
    expect crew.send_report(1, `[{"number":"2"},{"number":"2"}]`).text_at("field") == "part c"
    expect crew.send_report(1, `[{"number":"2","parts":[]}]`).status() == 400
    expect crew.get("/reports").int_at("items.size") == 0
  })
}

test "a report that's sent again is filed once, even if a reply was lost" {
  with_server(() => {
    var crew = Crew()
    crew.issue(first_draft())
    crew.director = crew.director.with_header("idempotency-key", "monday")
    _ = simulate(only: [:lost_reply], () => crew.send_report(1, `[{"number":"2"}]`))
    expect crew.send_report(1, `[{"number":"2"}]`).int_at("number") == 1
    expect crew.get("/takes").int_at("items.size") == 1
  })
}

// ## Reviews

fn Crew.send_verdict(
  self,
  take_id: Int,
  verdict: Verdict,
  piece_id: Text? = none,
  note: Text? = none,
) -> Reply {
  var body = json.object().text("verdict", verdict.name)
  if piece_id is some(id) { body = body.text("piece", id) }
  if note is some(words) { body = body.text("note", words) }
  @editor.post("/episodes/12/takes/{take_id}/reviews", body.finish())
}

// Sends a verdict, which has to be accepted.
fn Crew.judge(self, take_id: Int, verdict: Verdict, piece_id: Text? = none) {
  expect @send_verdict(take_id, verdict, piece_id).status() == 201
}

test "an editor's latest verdict on a take counts, and the earlier ones are kept" {
  with_server(() => {
    crew = Crew()
    crew.issue(first_draft())
    _ = crew.send_report(1, `[{"number":"1"}]`)
    expect crew.send_verdict(2, :accept, note: "Seen at rushes").int_at("eighths.finished") == 9
    expect crew.eighths() == (16, 9, 7)
    crew.judge(2, :retake)
    expect crew.eighths() == (16, 0, 16)
    expect crew.get("/takes/2/reviews").text_at("items.0.verdict") == "accept"
    expect crew.get("/takes/1/reviews").int_at("items.size") == 0
    expect crew.send_verdict(3, :accept).status() == 404
      and crew.get("/takes/3/reviews").status() == 404
  })
}

test "footage from old pages can be accepted only for the parts that haven't changed" {
  with_server(() => {
    crew = Crew()
    crew.issue(first_draft())
    crew.issue([first_draft()[0], scene("2", "Vapur", [part("c", 4, ["Sıla"])])])
    _ = crew.send_report(1, `[{"number":"1"},{"number":"2"}]`)
    expect crew.send_verdict(1, :accept).status() == 201
    expect crew.send_verdict(3, :accept).text_at("code") == "outdated_take"
    expect crew.eighths() == (16, 3, 13)
  })
}

test "a cut scene's footage outlasts a restart, and counts when the scene returns" {
  with_server(() => {
    crew = Crew()
    crew.issue(first_draft())
    _ = crew.send_report(1, `[{"number":"2"}]`)
    crew.judge(1, :accept)
    crew.issue([first_draft()[0]])
    expect crew.eighths() == (12, 0, 12)

    kill()
    start([])
    crew.issue(first_draft())
    expect crew.eighths() == (16, 4, 12)
  })
}

test "a revision, reports and reviews that are sent at once all take effect" {
  with_server(() => {
    crew = Crew()
    crew.issue(first_draft())
    _ = crew.send_report(1, `[{"number":"1"},{"number":"2"}]`)
    with_sila = [first_draft()[0], scene("2", "Vapur", [part("c", 5, ["Sıla"])])]
    statuses = tasks.map_index(6, i => {
      reply = match i {
        0 => crew.send_revision(1, with_sila)
        1 | 2 => crew.send_report(1, `[{"number":"2"}]`)
        else => crew.send_verdict(i - 2, :accept)
      }

      reply.status()
    })

    // The last review is of the recast part, which ends up open whichever of the two came first.
    expect statuses[..5].all(status => status == 201) and statuses[5] is 201 | 409
    expect crew.eighths() == (17, 12, 5)
    expect crew.get("/takes").int_at("items.size") == 5
  })
}

test "in any order, a split and the verdicts and reports that race it all take effect" {
  with_server(() => {
    crew = Crew()
    crew.issue([scene("1", "Yalı", [whole_q(["Bir.", "İki."], 6), part("a", 1)])])
    _ = crew.send_report(1, `[{"number":"1"}]`)
    _ = crew.send_report(1, `[{"number":"1","parts":["q"]}]`)
    split = [
      scene("1", "Yalı", [
        piece("q1", "q", 2, ["Bir."]),
        piece("q2", "q", 4, ["İki."]),
        part("a", 1),
      ]),
    ]
    statuses = simulate(only: [], () => tasks.map_index(7, i => {
      reply = match i {
        0 | 1 => crew.send_revision(1, split)
        2 | 3 => crew.send_report(1, `[{"number":"1","parts":["a"]}]`)
        4 => crew.send_verdict(1, :accept)
        5 => crew.send_verdict(2, :accept)
        else => crew.send_verdict(3, :retake)
      }

      reply.status()
    }))

    expect statuses[..2].sorted() == [201, 409] and statuses[2..].all(status => status == 201)
    expect crew.eighths() == (7, 7, 0) and crew.get("/remaining").int_at("parts.size") == 0
    expect crew.get("/reports").int_at("items.size") == 4
    expect crew.get("/parts").json_at("parts.2.takes") == "[2,4,5]"

    // Each piece got both verdicts on q, whether they came before the split or after it.
    crew.judge(1, :retake)
    expect crew.view().parts.map(found => found.status) == ["retake", "retake", "finished"]
  })
}

// This is short, so that the simulation can try more orders.
test "in either order, a part that's recast as its take is accepted ends up open" {
  with_server(() => {
    crew = Crew()
    crew.issue([scene("2", "Vapur", [part("c", 4)])])
    _ = crew.send_report(1, `[{"number":"2"}]`)
    with_sila = [scene("2", "Vapur", [part("c", 5, ["Sıla"])])]
    statuses = simulate(only: [], () => tasks.map_index(2, i => {
      if i == 0 {
        crew.send_revision(1, with_sila).status()
      } else {
        crew.send_verdict(1, :accept).status()
      }
    }))

    reviews = crew.get("/takes/1/reviews").int_at("items.size")
    expect statuses == [201, if reviews == 1 { 201 } else { 409 }]
    expect crew.eighths() == (5, 0, 5) and crew.view().parts[0].status == "changed"
  })
}

test "a part that was split while it was being filmed counts for its pieces" {
  with_server(() => {
    crew = Crew()
    crew.issue([scene("1", "Yalı", [whole_q(["Bir.", "İki."], 6)])])
    crew.issue([
      scene("1A", "Yalı", [piece("q1", "q", 2, ["Bir."])]),
      scene("1B", "Yalı", [piece("q2", "q", 4, ["İki."])]),
    ])
    _ = crew.send_report(1, `[{"number":"1"}]`)
    expect crew.get("/parts").text_at("parts.1.status") == "in_review"
    crew.judge(1, :accept)
    expect crew.eighths() == (6, 6, 0)
    crew.judge(1, :retake, "q2")
    expect crew.eighths() == (6, 2, 4)
    expect crew.get("/takes/1/reviews").text_at("items.1.piece") == "q2"
  })
}

test "a take's lines aren't counted twice, whether it's accepted before the split or after" {
  with_server(() => {
    crew = Crew()
    copies = [scene("1", "Yalı", [piece("q1", "q", 3, ["Git."]), piece("q2", "q", 3, ["Git."])])]
    crew.issue([scene("1", "Yalı", [whole_q(["Git."], 3)])])
    _ = crew.send_report(1, `[{"number":"1"}]`)
    crew.judge(1, :accept)
    refused = crew.send_revision(1, copies)
    expect refused.status() == 400 and refused.text_at("field") == "part q"
    expect crew.eighths() == (3, 3, 0)

    crew.judge(1, :retake)
    crew.issue(copies)
    expect crew.send_verdict(1, :accept).text_at("code") == "footage_used_twice"
    expect crew.eighths() == (6, 0, 6) and crew.get("/takes/1/reviews").int_at("items.size") == 2
  })
}

// Part q has 3 eighths, then 8, and then it's cut. Episode 13 has a q of its own.
test "parts that were saved without a length get the one that they were last written with" {
  inserts: List<sql.Sql> = [
    """
      insert into episode (number, title, airs_on, revision)
      values (12, 'Lodos', '2027-03-05', 3), (13, 'Poyraz', '2027-03-12', 1)
      """,
    `
      insert into revision (episode, number, issued_by, note, scenes) values
      (12, 1, 1, '', '[{"parts":[{"id":"q","eighths":3}]}]'),
      (12, 2, 1, '', '[{"parts":[{"id":"a","eighths":2}]},{"parts":[{"id":"q","eighths":8}]}]'),
      (12, 3, 1, '', '[]'),
      (13, 1, 1, '', '[{"parts":[{"id":"q","eighths":5}]}]')
      `,
    `
      insert into part (episode, id, content, accepted, rejected)
      values (12, 'a', '{}', '{}', '{}'), (12, 'q', '{}', '{}', '{}'), (13, 'q', '{}', '{}', '{}')
      `,
  ]
  test_db.run(main, database.Migrations.steps[..11], inserts: inserts, () => {
    expect test_db.rows("select eighths from part order by episode, id") == [["2"], ["8"], ["5"]]
  })
}

// Part s is silent, gets a line and is cut. Part q is cut, and returns.
test "parts that were saved without their history get it from the revisions" {
  inserts: List<sql.Sql> = [
    "insert into episode (number, title, airs_on, revision) values (12, 'Lodos', '2027-03-05', 3)",
    `
      insert into revision (episode, number, issued_by, note, scenes) values
      (12, 1, 1, '', '[{"parts":[{"id":"q","dialogue":["Git."]},{"id":"s","dialogue":[]}]}]'),
      (12, 2, 1, '', '[{"parts":[{"id":"s","dialogue":["Dur."]}]}]'),
      (12, 3, 1, '', '[{"parts":[{"id":"q","dialogue":["Git."]}]}]')
      `,
    `
      insert into part (episode, id, content, accepted, rejected)
      values (12, 'q', '{}', '{}', '{}'), (12, 's', '{}', '{}', '{}')
      `,
  ]
  test_db.run(main, database.Migrations.steps[..12], inserts: inserts, () => {
    expect test_db.rows("select id from part where was_silent") == [["s"]]
    expect test_db.rows("select arrival from part order by id") == [["3"], ["1"]]
    expect test_db.rows("select changed_in from part order by id") == [["0"], ["2"]]
  })
}

// Part q is split, rejoined at another length and split again. Then q1 is lengthened.
test "pieces that were saved without their origins and stays get them from the revisions" {
  inserts: List<sql.Sql> = [
    "insert into episode (number, title, airs_on, revision) values (12, 'Lodos', '2027-03-05', 5)",
    `
      insert into revision (episode, number, issued_by, note, scenes) values
      (12, 1, 1, '', '[{"parts":[{"id":"q","eighths":8}]}]'),
      (12, 2, 1, '', '[{"parts":[
        {"id":"q1","eighths":3,"split_from":"q"},{"id":"q2","eighths":5,"split_from":"q"}]}]'),
      (12, 3, 1, '', '[{"parts":[{"id":"q","eighths":9}]}]'),
      (12, 4, 1, '', '[{"parts":[{"id":"q1","eighths":4,"split_from":"q"}]}]'),
      (12, 5, 1, '', '[{"parts":[{"id":"q1","eighths":9,"split_from":"q"}]}]')
      `,
    `
      insert into part (episode, id, content, wholes, accepted, rejected)
      select 12, id, '{}', array_remove(array['q'], id), '{}', '{}'
      from unnest(array['q', 'q1', 'q2']) id
      `,
  ]
  test_db.run(main, database.Migrations.steps[..17], inserts: inserts, () => {
    expect test_db.rows("select origin from part order by id") == [
      ["null"],
      [`{"whole": "q", "eighths": 4, "whole_eighths": 9}`],
      [`{"whole": "q", "eighths": 5, "whole_eighths": 8}`],
    ]
    expect test_db.rows("select arrival, stays from part order by id") == [
      ["3", "[]"],
      ["4", `[{"last": 2, "first": 2}, {"last": 5, "first": 4}]`],
      ["2", `[{"last": 2, "first": 2}]`],
    ]
  })
}

test "a cast that was saved with both spellings of İ can still be read" {
  inserts: List<sql.Sql> = [
    "insert into episode (number, title, airs_on, revision) values (12, 'Lodos', '2027-03-05', 1)",
    `
      insert into part (episode, id, content, accepted, rejected) values (12, 'q',
      '{"setting":{"location":"YALI","space":"both","light":"day"},
        "cast":["İPEK","İ\u0307PEK"],"dialogue":[]}'::jsonb::text, '{1}', '{}')
      `,
    `
      insert into revision (episode, number, issued_by, note, scenes) values (12, 1, 1, '',
      '[{"number":"1","setting":{"location":"YALI","space":"both","light":"day"},"parts":[
        {"id":"q","eighths":1,"cast":["İPEK","İ\u0307PEK"],"dialogue":[]},
        {"id":"a","eighths":1,"cast":[],"dialogue":[]}]}]')
      `,
    `
      insert into part (episode, id, content, accepted, rejected)
      select 12, 'a', (content::jsonb || '{"cast":[]}')::text, '{}', '{}' from part
      `,
    "insert into report values (12, 1, 1, '2027-03-01', 1, '')",
    "insert into take select 12, 1, 1, '1', id, content from part where id = 'q'",
  ]
  test_db.run(main, database.Migrations.steps[..14], inserts: inserts, () => {
    parts = producer().get("/episodes/12/parts")
    expect parts.json_at("parts.0.cast") == `["İPEK"]` and parts.json_at("parts.1.cast") == "[]"
    expect parts.text_at("parts.0.status") == "finished"
  })
}

test "an episode that was saved with invisible characters opens, and keeps its finished work" {
  inserts: List<sql.Sql> = [
    "insert into episode (number, title, airs_on, revision) values (12, 'Lodos', '2027-03-05', 1)",
    `
      insert into revision (episode, number, issued_by, note, scenes) values (12, 1, 1, '', '[
        {"number":"1","setting":{"location":"YA\u00adLI","space":"interior","light":"day"},
          "parts":[{"id":"q","eighths":8,
            "cast":["İPEK","\u200b","İPEK \u200b","I\u200e\u0307PEK","İ\u200f\u0307PEK","CAN"],
            "dialogue":["Gitme, \u2060 Go\u00ad\u0308ksu.","\u200b \ufeff","Dur."]}]},
        {"number":"2","setting":{"location":"\ufeff","space":"interior","light":"day"},
          "parts":[{"id":"a","eighths":1,"cast":["\u00ad"],"dialogue":["\u200b"]}]}]')
      `,
    `
      insert into part (episode, id, content, accepted, rejected)
      select 12, scene #>> '{parts,0,id}',
        jsonb_build_object('setting', scene -> 'setting', 'cast', scene #> '{parts,0,cast}',
          'dialogue', scene #> '{parts,0,dialogue}')::text,
        array[(scene ->> 'number')::bigint], '{}'
      from revision, jsonb_array_elements(scenes) scene
      `,
    "insert into report values (12, 1, 1, '2027-03-01', 1, '')",
    "insert into take select 12, accepted[1], 1, '1', id, content from part",
  ]
  test_db.run(main, database.Migrations.steps[..16], inserts: inserts, () => {
    tidied: List<Scene> = [
      scene("1", "Yalı", [part("q", 8, ["İpek", "Can"], ["Gitme, Göksu.", "Dur."])]),
      scene("2", "?", [part("a", 1, [], [])]),
    ]
    crew = Crew()
    expect crew.statuses() == ["finished", "finished"]
    expect crew.get("/revisions/1").json_at("scenes") == json.encode(tidied)
    expect crew.send_revision(1, tidied).int_at("eighths.finished") == 9
  })
}

test "a whole that was saved after its finished pieces were rejoined gets their work" {
  inserts: List<sql.Sql> = [
    """
      insert into episode (number, title, airs_on, revision, length, open)
      values (12, 'Lodos', '2027-03-05', 3, 8, 8)
      """,
    `
      insert into revision (episode, number, issued_by, note, scenes)
      select 12, number, 1, '', jsonb_build_array(jsonb_build_object('number', '1',
        'setting', '{"location":"YALI","space":"both","light":"day"}'::jsonb, 'parts', parts::jsonb))
      from (values
        (1, '[{"id":"q","eighths":8,"cast":[],"dialogue":["Git.","Dur."]}]'),
        (2, '[{"id":"q1","eighths":4,"cast":[],"dialogue":["Git."],"split_from":"q"},
          {"id":"q2","eighths":4,"cast":[],"dialogue":["Dur."],"split_from":"q"}]'),
        (3, '[{"id":"q","eighths":8,"cast":[],"dialogue":["Git.","Dur."]}]')) pages (number, parts)
      `,
    `
      insert into part (episode, id, content, eighths, wholes, accepted, rejected)
      select 12, written ->> 'id',
        jsonb_build_object('setting', scenes #> '{0,setting}', 'cast', written -> 'cast',
          'dialogue', written -> 'dialogue')::text,
        (written ->> 'eighths')::bigint, array_remove(array[written ->> 'split_from'], null),
        case when number = 2 then array[at] else '{}' end, '{}'
      from revision, jsonb_array_elements(scenes #> '{0,parts}') with ordinality as parts (written, at)
      where number < 3
      `,
    "insert into report values (12, 1, 2, '2027-03-01', 1, '')",
    "insert into take select 12, accepted[1], 1, '1', id, content from part where id <> 'q'",
  ]
  test_db.run(main, database.Migrations.steps[..16], inserts: inserts, () => {
    crew = Crew()
    expect crew.eighths() == (8, 8, 0) and crew.get("/parts").json_at("parts.0.takes") == "[1,2]"
    expect test_db.rows("select number from episode where is_unjoined").is_empty()
  })
}

test "takes that were saved without their rulings get them from the reviews" {
  inserts: List<sql.Sql> = [
    "insert into episode (number, title, airs_on, revision) values (12, 'Lodos', '2027-03-05', 2)",
    "insert into revision (episode, number, issued_by, note, scenes) values (12, 2, 1, '', '[]')",
    `
      insert into part (episode, id, content, accepted, rejected)
      values (12, 'q', '{}', '{}', '{}'), (12, 'q1', '{}', '{}', '{}')
      `,
    "insert into report values (12, 1, 2, '2027-03-01', 1, '')",
    "insert into take select 12, id, 1, '1', 'q', '' from generate_series(1, 4) id",
    """
      insert into review (episode, take, verdict, piece, note, reviewed_by)
      select 12, take, verdict, piece, '', 1 from (values
        (1, 'retake', 'q1'), (1, 'accept', 'q'), (1, 'accept', 'q1'),
        (2, 'accept', null), (2, 'retake', 'q1'), (2, 'accept', 'q1'),
        (3, 'accept', 'q1')) given (take, verdict, piece)
      """,
  ]
  test_db.run(main, database.Migrations.steps[..26], inserts: inserts, () => {
    expect test_db.rows(
      "select coalesce(rulings #>> array['0', 'verdict'], '') from take order by id"
    ) == [["accept"], ["retake"], [""], [""]]
  })
}

// This is how the last release left q2, once it had returned alone and been given q1's take.
test "a saved piece that was finished by the same words earlier in its scene is reopened" {
  inserts: List<sql.Sql> = [
    """
      insert into episode (number, title, airs_on, revision, length, finished)
      values (12, 'Lodos', '2027-03-05', 4, 2, 2)
      """,
    `
      insert into revision (episode, number, issued_by, note, scenes) values (12, 4, 1, '',
      '[{"number":"1","setting":{"location":"YALI","space":"interior","light":"day"},"parts":[
        {"id":"q2","eighths":2,"cast":["İPEK","CAN"],"dialogue":["DEFNE: Gitme."],"split_from":"q"}]}]')
      `,
    `
      insert into part (episode, id, content, eighths, wholes, arrival, stays, accepted, rejected)
      select 12, id, jsonb_build_object('cast', array['İPEK', 'CAN'],
          'setting', '{"location":"YALI","space":"interior","light":"day"}'::jsonb,
          'dialogue', (array['DEFNE: Gitme.', 'ALİ: Neden?', 'DEFNE: Gitme.'])[first:last])::text,
        2 * (last + 1 - first), array_remove(array[nullif('q', id)], null), arrival, stays::jsonb,
        accepted::bigint[], rejected::bigint[]
      from (values
        ('q', 1, 3, 3, '[]', '{}', '{}'),
        ('q1', 1, 2, 2, '[{"first":2,"last":2}]', '{1}', '{}'),
        ('q2', 3, 3, 4, '[{"first":2,"last":2},{"first":4,"last":4}]', '{}', '{2}'))
        saved (id, first, last, arrival, stays, accepted, rejected)
      `,
    `
      update part set origin = jsonb_build_object('whole', 'q', 'whole_eighths', 6, 'eighths', eighths)
      where id <> 'q'
      `,
    `
      update part set joins = '[{"content":' || content || ',"stretches":[' || case id
        when 'q' then '{"piece":"q1","from":0,"to":2,"takes":[1],"accepted":[1],"rejected":[]},
          {"piece":"q2","from":2,"to":3,"takes":[2],"accepted":[],"rejected":[2]}'
        else '{"piece":"q1","from":0,"to":1,"takes":[1],"accepted":[1],"rejected":[]}' end || ']}]'
      where id <> 'q1'
      `,
    "insert into report values (12, 1, 4, '2027-03-01', 1, '')",
    "insert into take select 12, (accepted || rejected)[1], 1, '1', id, content from part where id <> 'q'",
    """
      insert into review (episode, take, verdict, note, reviewed_by)
      values (12, 1, 'accept', '', 1), (12, 2, 'retake', '', 1)
      """,
  ]
  test_db.run(main, database.Migrations.steps[..25], inserts: inserts, () => {
    crew = Crew()
    expect crew.summary() == "retake 0/2"
    crew.issue_parts(split_plea().reversed())
    expect crew.summary() == "retake finished 4/2"
  })
}

test "an episode that was saved before there was a plan starts unplanned" {
  inserts: List<sql.Sql> = [
    """
      insert into episode (number, title, airs_on, revision, length, open)
      values (12, 'Lodos', '2027-03-05', 1, 8, 8)
      """,
    `
      insert into revision (episode, number, issued_by, note, scenes) values (12, 1, 1, '',
      '[{"number":"1","setting":{"location":"YALI","space":"both","light":"day"},
        "parts":[{"id":"a","eighths":8,"cast":["CAN"],"dialogue":[]}]}]')
      `,
    `
      insert into part (episode, id, content, eighths, accepted, rejected) values (12, 'a',
      '{"setting":{"location":"YALI","space":"both","light":"day"},"cast":["CAN"],"dialogue":[]}',
      8, '{}', '{}')
      `,
  ]
  test_db.run(main, database.Migrations.steps[..22], inserts: inserts, () => {
    crew = Crew()
    expect crew.outlook() == (0, 0, 8)
    crew.book(monday_1, ["a"])
    expect crew.outlook() == (8, 0, 0)
  })
}

test "a silent piece that was turned down is remembered after it's given a line" {
  with_server(() => {
    crew = Crew()
    whole: List<Scene> = [scene("1", "Yalı", [whole_q(["Gitme."])])]
    spoken = piece("q1", "q", 4, ["Gitme."])
    crew.issue(whole)
    _ = crew.send_report(1, `[{"number":"1"}]`)
    crew.judge(1, :accept)
    crew.issue([scene("1", "Yalı", [spoken, piece("q2", "q", 4, [])])])
    crew.judge(1, :retake, "q2")
    crew.issue([scene("1", "Yalı", [spoken, piece("q2", "q", 4, ["Dur."])])])
    crew.issue(whole)
    expect crew.eighths() == (8, 0, 8)
  })
}

test "a silent piece has to fit the length that its whole was last saved with" {
  with_server(() => {
    crew = Crew()
    crew.issue([scene("1", "Yalı", [whole_q(["Gitme."], 3)])])
    crew.issue([scene("1", "Yalı", [whole_q(["Gitme."])])])
    crew.issue([])
    expect test_db.rows("select scenes->0->'parts'->0->>'eighths' from revision where number = 2")
      == [["8"]]
    expect crew.send_revision(3, [scene("1", "Yalı", [piece("q1", "q", 10, [])])]).text_at("field")
      == "part q1"
    expect crew.send_revision(3, [scene("1", "Yalı", [piece("q1", "q", 9, [])])]).status() == 201
  })
}

// ## One part, as it's retyped, split and rejoined

fn Crew.film(self, revision: Int, id: Str) {
  expect @send_report(revision, "[\{\"number\":\"{id}\"}]").status() == 201
}

fn Crew.statuses(self) -> List<Text> { @view().parts.map(found => found.status) }

fn Crew.finish_q(self, lines: [Str] = four_lines) {
  @issue_parts([whole_q(lines)])
  @film(1, "q")
  @judge(1, :accept)
}

test "characters that nobody can see reopen nothing, and make no second actor" {
  with_server(() => {
    crew = Crew()
    crew.finish_q()
    pasted = part("q", 8, ["İpek\u{200b}", "Can"], ["Bi\u{ad}r.", "İki.", "Üç.", "Dört."])
    crew.issue_parts([pasted, part("r", 2)])
    expect crew.statuses() == ["finished", "not_filmed"]
    expect crew.get("/remaining").json_at("by_actor")
      == `{"İPEK":{"open":2,"to_film":2,"parts":["r"]}}`

    blank = json.encode([scene("1", "Yalı", [whole_q()])]).replace("Bir.", "\u{200b}")
    body = "\{\"based_on\":2,\"scenes\":{blank}}"
    expect crew.writer.post("/episodes/12/revisions", body).status() == 400
  })
}

test "a curly apostrophe is a change, and after a change back the take can be accepted again" {
  with_server(() => {
    crew = Crew()
    straight = ["Ali'yi gördüm."] + four_lines[1..]
    crew.finish_q(straight)
    crew.issue_parts([whole_q(["Ali’yi gördüm."] + four_lines[1..])])
    expect crew.summary() == "changed 0/8"
    refused = crew.send_verdict(1, :accept)
    expect refused.status() == 409 and refused.text_at("code") == "outdated_take"

    crew.issue_parts([whole_q(straight)])
    expect crew.summary() == "in_review 0/8"
    crew.judge(1, :accept)
    expect crew.summary() == "finished 8/0"
  })
}

test "a part that moves to another episode is new there, and its work waits in the first" {
  with_server(() => {
    crew = Crew()
    crew.finish_q()
    crew.issue_parts([])
    _ = add_episode(13)
    crew.issue_parts([whole_q()], episode: 13)
    expect crew.writer.get("/episodes/13/parts").text_at("parts.0.status") == "not_filmed"
    expect crew.writer.get("/episodes/13").json_at("eighths")
      == `{"length":8,"finished":0,"open":8}`
    expect crew.editor.post("/episodes/13/takes/1/reviews", `{"verdict":"accept"}`).status() == 404

    crew.issue_parts([whole_q()])
    expect crew.summary() == "finished 8/0"
  })
}

test "lengthening an accepted piece doesn't finish the rest of its whole" {
  with_server(() => {
    crew = Crew()
    crew.issue_parts([whole_q([])])
    crew.film(1, "q")
    crew.issue_parts([piece("q1", "q", 4, []), piece("q2", "q", 4, [])])
    crew.judge(1, :accept, "q1")
    crew.issue_parts([piece("q1", "q", 8, [])])
    expect crew.eighths() == (8, 8, 0)
    crew.issue_parts([whole_q([])])
    expect crew.statuses() == ["in_review"] and crew.eighths() == (8, 0, 8)
    crew.judge(1, :accept)
    expect crew.statuses() == ["finished"]
  })
}

test "silent pieces can't return beside another split, or beside their whole" {
  with_server(() => {
    crew = Crew()
    pieces = ["q1", "q2", "q3", "q4"].map(id => piece(id, "q", 4, []))
    crew.finish_q([])
    crew.issue_parts(pieces[..2])
    crew.issue_parts(pieces[2..])
    expect crew.send_revision(3, scene_for_each(pieces)).status() == 400

    unnamed = pieces.map(written => without_split_from(written))
    expect crew.send_revision(3, scene_for_each([whole_q([])] + unnamed[2..])).status() == 400
    crew.issue_parts(pieces[..2])
    expect crew.eighths() == (8, 8, 0)
  })
}

// The halves are takes 1 and 2.
fn Crew.film_apart(self, accepted: [Int] = [1, 2]) {
  @issue_parts([whole_q()])
  @issue_parts(halves())
  for id in ["q1", "q2"] { @film(2, id) }
  for id in accepted { @judge(id, :accept) }
}

test "finished pieces finish their whole, until one needs a retake" {
  with_server(() => {
    crew = Crew()
    crew.film_apart()
    crew.issue_parts([whole_q()])
    expect crew.eighths() == (8, 8, 0) and crew.get("/parts").json_at("parts.0.takes") == "[1,2]"
    expect crew.get("/remaining").int_at("parts.size") == 0
    crew.issue_parts([])
    crew.issue_parts([whole_q()])
    expect crew.statuses() == ["finished"]

    crew.judge(2, :retake)
    expect crew.statuses() == ["retake"]
    for listed in ["by_location.YALI", "by_actor.İPEK", "by_actor.CAN"] {
      expect crew.get("/remaining").json_at(listed) == `{"open":8,"to_film":8,"parts":["q"]}`
    }
  })
}

test "a whole is finished when only its ending was reshot" {
  with_server(() => {
    crew = Crew()
    crew.finish_q()
    crew.issue_parts(halves())
    crew.judge(1, :retake, "q2")
    crew.film(2, "q2")
    crew.judge(2, :accept)
    crew.issue_parts([whole_q()])
    expect crew.statuses() == ["finished"]
  })
}

test "a rejoined whole is in review once its last piece is filmed, and a verdict counts at once" {
  with_server(() => {
    crew = Crew()
    crew.issue_parts([whole_q()])
    crew.issue_parts(halves())
    crew.film(2, "q1")
    crew.judge(1, :accept)
    is_reported_late = each(false, true)
    if not is_reported_late { crew.film(2, "q2") }
    crew.issue_parts([whole_q()])
    if is_reported_late {
      expect crew.statuses() == ["not_filmed"] and crew.view().parts[0].takes.is_empty()
      expect crew.get("/remaining").int_at("by_location.YALI.to_film") == 8
      crew.film(2, "q2")
    }

    expect crew.statuses() == ["in_review"]
    expect crew.get("/remaining").json_at("by_location.YALI")
      == `{"open":8,"to_film":0,"parts":["q"]}`
    expect crew.send_verdict(2, :accept).json_at("eighths") == `{"length":8,"finished":8,"open":0}`
  })
}

test "a change reopens a rejoined whole, and after a change back its takes can be accepted again" {
  with_server(() => {
    crew = Crew()
    crew.film_apart()
    crew.issue_parts([whole_q()])
    crew.issue_parts([
      each(recast(whole_q()), whole_q(four_lines[..2]), whole_q(four_lines[2..] + four_lines[..2])),
    ])
    expect crew.statuses() == ["changed"] and crew.eighths() == (8, 0, 8)
    crew.issue_parts([whole_q()])
    expect crew.statuses() == ["in_review"]
    crew.judge(1, :accept)
    crew.issue_parts([])
    crew.issue_parts([whole_q()])
    expect crew.eighths() == (8, 0, 8)
    crew.judge(2, :accept)
    expect crew.statuses() == ["finished"]
  })
}

test "a rejoined whole keeps its work when it's split again, and a retake reopens what needs it" {
  with_server(() => {
    crew = Crew()
    crew.film_apart()
    crew.issue_parts([whole_q()])
    (first, second) = each(("q3", "q4"), ("q1", "q2"))
    crew.issue_parts([
      piece(first, "q", 6, four_lines[..3]),
      piece(second, "q", 2, four_lines[3..]),
    ])
    expect crew.statuses() == ["finished", "finished"]
    expect crew.view().parts.map(found => found.takes.keys()) == [[1, 2], [2]]
    crew.judge(1, :retake)
    expect crew.statuses() == ["retake", "finished"] and crew.eighths() == (8, 2, 6)
    crew.judge(1, :accept)
    expect crew.eighths() == (8, 8, 0)
  })
}

test "a rejoined whole lists its own takes and its pieces' in order" {
  with_server(() => {
    crew = Crew()
    crew.film_apart()
    crew.issue_parts([whole_q()])
    crew.film(3, "q")
    expect crew.get("/parts").json_at("parts.0.takes") == "[1,2,3]"
  })
}

test "the pieces of a rejoined whole that was recast are changed too" {
  with_server(() => {
    crew = Crew()
    crew.film_apart()
    crew.issue_parts([recast(whole_q())])
    crew.issue_parts([recast(piece_of_lines("q3", "q", 1, 4))])
    expect crew.statuses() == ["changed"]
  })
}

test "in any order, a rejoining and the report and verdict that race it all take effect" {
  with_server(() => {
    crew = Crew()
    crew.issue_parts([whole_q()])
    crew.issue_parts(halves())
    crew.film(2, "q1")
    statuses = simulate(only: [], () => tasks.map_index(3, i => {
      reply = match i {
        0 => crew.send_revision(2, [scene("1", "Yalı", [whole_q()])])
        1 => crew.send_report(2, `[{"number":"q2"}]`)
        else => crew.send_verdict(1, :accept)
      }

      reply.status()
    }))

    expect statuses == [201, 201, 201] and crew.statuses() == ["in_review"]
    expect crew.send_verdict(2, :accept).int_at("eighths.finished") == 8
  })
}

// ## Remaining work

test "a part's status says why it's open" {
  with_server(() => {
    crew = Crew()
    crew.issue([scene("2", "Vapur", [part("c", 4)])])
    expect crew.get("/parts").text_at("parts.0.status") == "not_filmed"
    _ = crew.send_report(1, `[{"number":"2"}]`)
    expect crew.get("/parts").text_at("parts.0.status") == "in_review"
    crew.judge(1, :retake)
    expect crew.get("/parts").text_at("parts.0.status") == "retake"
    _ = crew.send_report(1, `[{"number":"2"}]`)
    expect crew.get("/parts").text_at("parts.0.status") == "in_review"
    crew.judge(2, :accept)
    expect crew.get("/parts").text_at("parts.0.status") == "finished"
    expect crew.get("/parts").json_at("parts.0.takes") == "[1,2]"
    crew.issue([scene("2", "İskele", [part("c", 4)])])
    expect crew.get("/parts").text_at("parts.0.status") == "changed"
  })
}

test "open parts are listed by location and by actor" {
  with_server(() => {
    crew = Crew()
    expect crew.get("/remaining").int_at("parts.size") == 0
    crew.issue(first_draft() + [scene("3", "yalı", [part("d", 1, [], [])])])
    _ = crew.send_report(1, `[{"number":"1"}]`)
    crew.judge(1, :accept)

    left = crew.get("/remaining")
    expect left.int_at("eighths.open") == 14 and left.int_at("parts.size") == 3
    expect left.json_at("by_location.YALI") == `{"open":10,"to_film":1,"parts":["b","d"]}`
    expect left.json_at("by_location.VAPUR") == `{"open":4,"to_film":4,"parts":["c"]}`
    expect left.json_at("by_actor.İPEK") == `{"open":9,"to_film":0,"parts":["b"]}`
    expect left.json_at("by_actor.CAN") == `{"open":13,"to_film":4,"parts":["b","c"]}`
  })
}

// ## Absences

const monday: Str = "2027-03-01"
const tuesday: Str = "2027-03-02"

fn send_away(actor: Str, dates: [Str]) -> Reply {
  producer().put("/absences", json.object().text("actor", actor).put("dates", dates).finish())
}

test "an actor's dates away replace the last ones, and only actors who have any are listed" {
  with_server(() => {
    expect send_away(" ipek", [tuesday, monday, tuesday]).body
      == `{"actor":"İPEK","dates":["2027-03-01","2027-03-02"]}`
    expect send_away("Can", [monday]).status() == 200
    expect send_away("İpek", [tuesday]).status() == 200

    reader = hire("ece", :writer)
    first = reader.get("/absences?limit=1")
    expect first.json_at("items") == `[{"actor":"CAN","dates":["2027-03-01"]}]`
    expect reader.get("/absences?after={first.text_at("next")}").json_at("items")
      == `[{"actor":"İPEK","dates":["2027-03-02"]}]`

    expect send_away("can", []).status() == 200
    expect reader.get("/absences").int_at("items.size") == 1
  })
}

test "an absence has an actor, and up to 400 real dates" {
  with_server(() => {
    dates = List.filled_by(401, n => "{2027 + n}-03-01")
    expect send_away("Can", dates.map(date => date[..])).status() == 400
    expect send_away("Can", dates[..400].map(date => date[..])).status() == 200
    expect send_away(" ", [monday]).status() == 400
    expect send_away("Can", ["2027-02-30"]).status() == 400
    expect send_away("Can", ["0000-01-01"]).status() == 400
    expect producer().get("/absences").int_at("items.0.dates.size") == 400
  })
}

// ## Shooting days

fn whole_a(lines: [Str] = four_lines) -> ScenePart { part("a", 8, couple, lines) }

fn scene_a() -> Scene { scene("a", "Yalı", [whole_a()]) }

fn scene_b() -> Scene {
  setting = Setting { location: name("Yalı"), space: :interior, light: :night }
  Scene { number: "b", setting, parts: [part("b", 4, ["Can"])] }
}

fn scene_c(actors: [Str] = ["Sıla"]) -> Scene {
  setting = Setting { location: name("Vapur"), space: :exterior, light: :day }
  Scene { number: "c", setting, parts: [part("c", 6, actors)] }
}

// Episode 12 has a, b and c, and episode 13 has d.
fn with_two_episodes(steps: fn(Crew)) {
  with_server(() => {
    crew = Crew()
    _ = add_episode(13, "2027-03-12")
    crew.issue([scene_a(), scene_b(), scene_c()])
    crew.issue_parts([part("d", 2)], episode: 13)
    steps(crew)
  })
}

const monday_1: Str = "/days/2027-03-01/1"
const monday_2: Str = "/days/2027-03-01/2"
const tuesday_1: Str = "/days/2027-03-02/1"
const wednesday_2: Str = "/days/2027-03-03/2"
const friday_1: Str = "/days/2027-03-05/1"

fn plan_of(ids: [Str], based_on: Int = 0) -> Text {
  parts = ids.map(id => PartName { episode: if id.starts_with("d") { 13 } else { 12 }, part: id })
  json.object().int("based_on", based_on).put("parts", parts).finish()
}

fn Crew.send_plan(self, day: Str, ids: [Str], based_on: Int = 0) -> Reply {
  @director.put(day, plan_of(ids, based_on))
}

fn Crew.book(self, day: Str, ids: [Str]) {
  expect @send_plan(day, ids, @editor.get(day).int_at("version")).status() == 200
}

fn Crew.on(self, day: Str) -> List<Text> {
  sheet = @editor.get(day)
  List.filled_by(sheet.int_at("parts.size"), at => sheet.text_at("parts.{at}.id"))
}

// Episode 12's planned, at risk and unplanned eighths.
fn Crew.outlook(self) -> (Int, Int, Int) {
  left = @get("/remaining")
  (left.int_at("plan.planned"), left.int_at("plan.at_risk"), left.int_at("plan.unplanned"))
}

test "a plan replaces its day's list, and gets the call sheet" {
  with_two_episodes(crew => {
    expect crew.writer.get(monday_1).body == `{"version":0,"eighths":0,"by_actor":{},"parts":[]}`
    sheet = crew.send_plan(monday_1, ["d", "a"])
    expect sheet.status() == 200 and sheet.body == crew.writer.get(monday_1).body
    expect sheet.int_at("version") == 1 and sheet.int_at("eighths") == 10
    expect sheet.json_at("by_actor") == `{"İPEK":10,"CAN":8}`
    expect sheet.int_at("parts.0.episode") == 13 and crew.on(monday_1) == ["d", "a"]
    expect sheet.json_at("parts.1")
      .contains(crew.get("/parts").json_at("parts.0").trim_chars(ascii_set("\{}")))

    expect crew.send_plan(monday_1, ["c", "a"], based_on: 1).int_at("version") == 2
    expect crew.on(monday_1) == ["c", "a"] and crew.send_plan(tuesday_1, ["d"]).status() == 200
    expect crew.send_plan(monday_1, [], based_on: 2).int_at("version") == 3
    expect crew.on(monday_1).is_empty() and crew.on(tuesday_1) == ["d"]
  })
}

test "a plan is refused whole, for the first thing that's wrong with it" {
  with_two_episodes(crew => {
    crew.book(monday_1, ["a"])
    crew.film(1, "b")
    expect crew.send_plan(monday_1, ["a", "b", "x"]).text_at("code") == "stale_plan"
    expect crew.send_plan(tuesday_1, ["a", "b", "x"]).text_at("field") == "part x of episode 12"
    expect crew.send_plan(tuesday_1, ["a", "b", "a"]).status() == 400
    expect crew.send_plan(tuesday_1, ["a", "b"]).text_at("code") == "nothing_to_film"
    crew.judge(1, :accept)
    expect crew.send_plan(tuesday_1, ["a", "b"]).text_at("code") == "nothing_to_film"
    expect crew.send_plan(tuesday_1, ["c", "a"]).text_at("code") == "booked_twice"
    expect crew.send_plan(monday_2, ["c", "a"]).text_at("code") == "booked_twice"
    expect crew.writer.put(tuesday_1, plan_of(["c"])).status() == 403
    expect crew.writer.get(tuesday_1).int_at("version") == 0 and crew.on(tuesday_1).is_empty()

    crew.issue([scene_a(), scene_b()])
    expect crew.send_plan(tuesday_1, ["c"]).status() == 400
  })
}

test "a plan has up to 200 parts from up to five episodes, and a unit from 1 to 9" {
  with_two_episodes(crew => {
    for (size, episodes, status) in [(200, 5, 409), (201, 1, 400), (6, 6, 400)] {
      parts = List.filled_by(size, at => PartName { episode: 20 + at % episodes, part: "p{at}" })
      body = json.object().int("based_on", 7).put("parts", parts).finish()
      expect crew.director.put(monday_1, body).status() == status
    }

    elsewhere = `{"based_on":0,"parts":[{"episode":14,"part":"a"}]}`
    expect crew.director.put(monday_1, elsewhere).text_at("field") == "part a of episode 14"
    expect crew.send_plan("/days/2027-03-01/9", []).status() == 200
    for path in ["/days/2027-03-01/0", "/days/2027-03-01/10", "/days/2027-02-30/1"] {
      expect crew.send_plan(path, []).status() == 404 and crew.director.get(path).status() == 404
    }
  })
}

test "a plan that's sent again with its key is made once" {
  with_two_episodes(crew => {
    director = crew.director.with_header("idempotency-key", "monday")
    first = director.put(monday_1, plan_of(["a"]))
    expect director.put(monday_1, plan_of(["a"])).body == first.body
    expect first.int_at("version") == 1
  })
}

// Sends the plans at the same time, and returns "ok" or the code for each.
fn Crew.race(self, plans: [(Str, Str)]) -> List<Text> {
  simulate(only: [], () => tasks.map_index(plans.size, at => {
    reply = @send_plan(plans[at].0, [plans[at].1])
    if reply.status() == 200 { "ok" } else { reply.text_at("code") }
  }))
}

test "of two plans at once with the same part, or for the same day, one is refused" {
  with_two_episodes(crew => {
    wednesday_1 = "/days/2027-03-03/1"
    codes = crew.race([(tuesday_1, "c"), (wednesday_1, "c"), (monday_1, "a"), (monday_1, "d")])
    expect codes[..2].sorted() == ["booked_twice", "ok"]
      and codes[2..].sorted() == ["ok", "stale_plan"]
    expect crew.on(tuesday_1) + crew.on(wednesday_1) == ["c"]
    expect crew.on(monday_1) == [if codes[2] == "ok" { "a" } else { "d" }]
  })
}

test "a part keeps its place until it's cut or needs no filming, and comes back unplanned" {
  with_two_episodes(crew => {
    crew.book(monday_1, ["b", "d", "a", "c"])
    crew.issue([scene_c(["Can"]), Scene { ..scene_b(), number: "9" }, scene_a()])
    expect crew.on(monday_1) == ["b", "d", "a", "c"]
    expect crew.writer.get(monday_1).text_at("parts.0.scene") == "9"

    crew.issue([scene_a(), scene_b()])
    crew.film(1, "b")
    expect crew.on(monday_1) == ["d", "a"]

    crew.issue([scene_a(), scene_b(), scene_c()])
    crew.judge(1, :retake)
    expect crew.on(monday_1) == ["d", "a"] and crew.writer.get(monday_1).int_at("version") == 1

    crew.book(tuesday_1, ["b", "c"])
    crew.judge(1, :accept)
    expect crew.on(tuesday_1) == ["c"]
  })
}

// ## Days that won't work

fn Crew.problems(self, day: Str) -> List<Text> {
  sheet = @editor.get(day)
  List.filled_by(sheet.int_at("parts.size"), at => sheet.json_at("parts.{at}.problems"))
}

test "a plan can't call an actor who's away, or with another unit" {
  with_two_episodes(crew => {
    crew.book(monday_1, ["a"])
    expect crew.send_plan(monday_2, ["c", "b"]).text_at("code") == "actor_clash"
    expect crew.send_plan(monday_2, ["d"]).text_at("code") == "actor_clash"
    expect crew.send_plan(monday_2, ["b", "x"]).status() == 400
    _ = send_away("Sıla", [monday])
    expect crew.send_plan(monday_2, ["b", "c"]).text_at("code") == "actor_away"
    expect crew.send_plan(monday_2, ["c", "a"]).text_at("code") == "booked_twice"
    expect crew.writer.get(monday_2).int_at("version") == 0 and crew.on(monday_2).is_empty()

    expect crew.send_plan(monday_1, ["c"], based_on: 1).text_at("code") == "actor_away"
    expect crew.on(monday_1) == ["a"]
    crew.book(monday_1, ["a", "b"])
    crew.book(tuesday_1, ["c", "d"])
  })
}

test "an absence for MARIA isn't one for Maria, whose capitals are MARİA" {
  with_server(() => {
    crew = Crew()
    crew.issue_parts([part("q", 8, ["Maria"], four_lines)])
    expect send_away("MARIA", [monday]).status() == 200
    sheet = crew.send_plan(monday_1, ["q"])
    expect sheet.status() == 200 and sheet.json_at("by_actor") == `{"MARİA":8}`
    expect crew.problems(monday_1) == ["[]"]
    expect send_away("Maria", [monday]).status() == 200
    expect crew.problems(monday_1) == [`["actor_away"]`]
  })
}

test "of two units that call one actor at once, for different episodes, one is refused" {
  with_two_episodes(crew => {
    expect crew.race([(monday_1, "a"), (monday_2, "d")]).sorted() == ["actor_clash", "ok"]
  })
}

test "a revision or an absence is never refused for the plan, and the call sheets show the harm" {
  with_two_episodes(crew => {
    crew.book(monday_1, ["a"])
    crew.book(monday_2, ["c"])
    crew.issue([scene_a(), scene_b(), scene_c(["Sıla", "Can"])])
    expect crew.problems(monday_1) + crew.problems(monday_2)
      == [`["actor_clash"]`, `["actor_clash"]`]
    expect crew.outlook() == (0, 14, 4)
    crew.issue([scene_a(), scene_b(), scene_c()])
    expect crew.problems(monday_1) + crew.problems(monday_2) == ["[]", "[]"]
    expect crew.outlook() == (14, 0, 4)

    expect send_away("ipek", [monday]).status() == 200
    expect crew.problems(monday_1) + crew.problems(monday_2) == [`["actor_away"]`, "[]"]
    expect crew.outlook() == (6, 8, 4)
    expect crew.send_plan("/days/2027-03-01/3", ["d"]).text_at("code") == "actor_away"
    _ = send_away("İpek", [])
    expect crew.problems(monday_1) == ["[]"]
    expect crew.outlook() == (14, 0, 4)

    _ = send_away("Can", [monday])
    crew.issue([scene_a(), scene_c(["Can"])])
    _ = producer().patch("/episodes/12", `{"airs_on":"2027-02-28"}`)
    expect crew.problems(monday_1) == [`["actor_away","actor_clash","too_late"]`]
  })
}

test "a part that's planned for its air date is at risk, until that's moved" {
  with_two_episodes(crew => {
    crew.book(friday_1, ["b", "d"])
    expect crew.problems(friday_1) == [`["too_late"]`, "[]"]
    expect crew.writer.get("/days").json_at("items")
      == `[{"date":"2027-03-05","unit":1,"eighths":6,"at_risk":4}]`
    _ = producer().patch("/episodes/12", `{"airs_on":"2027-03-06"}`)
    expect crew.writer.get("/days").int_at("items.0.at_risk") == 0
    expect crew.outlook() == (4, 0, 14)
  })
}

test "the days that have parts are paged by date and unit" {
  with_two_episodes(crew => {
    crew.book(tuesday_1, ["d"])
    crew.book("/days/2027-03-01/3", [])
    crew.book(monday_2, ["c"])
    crew.book(monday_1, ["b"])
    crew.issue([scene_b(), scene_c(["Can"])])

    // The clash is with a unit on the next page.
    first = crew.writer.get("/days?limit=1")
    expect first.json_at("items") == `[{"date":"2027-03-01","unit":1,"eighths":4,"at_risk":4}]`
    expect crew.writer.get("/days?after={first.text_at("next")}").json_at("items")
      == `[{"date":"2027-03-01","unit":2,"eighths":6,"at_risk":6},`
        + `{"date":"2027-03-02","unit":1,"eighths":2,"at_risk":0}]`
  })
}

// ## Planned parts that are split and rejoined

fn halves_of_a() -> List<ScenePart> {
  [piece_of_lines("a1", "a", 1, 2), piece_of_lines("a2", "a", 3, 4)]
}

// The same, but a2 is split again.
fn nested_split_of_a() -> List<ScenePart> {
  [halves_of_a()[0], piece_of_lines("r1", "a2", 3, 3), piece_of_lines("r2", "a2", 4, 4)]
}

fn other_split_of_a() -> List<ScenePart> {
  [piece_of_lines("a3", "a", 1, 1), piece_of_lines("a4", "a", 2, 4)]
}

fn beside_b_and_c(parts: [ScenePart]) -> List<Scene> {
  scene_for_each(parts) + [scene_b(), scene_c()]
}

test "pieces take their whole's place, and it takes theirs" {
  with_two_episodes(crew => {
    crew.book(monday_1, ["b", "a", "c"])
    crew.issue(beside_b_and_c(halves_of_a()))
    expect crew.on(monday_1) == ["b", "a1", "a2", "c"]
    expect crew.writer.get(monday_1).int_at("version") == 1
    crew.issue(beside_b_and_c([whole_a()]))
    expect crew.on(monday_1) == ["b", "a", "c"]
    crew.issue([scene_a(), scene_b()])
    crew.issue(beside_b_and_c([whole_a()]))
    expect crew.on(monday_1) == ["b", "a"]
    expect crew.outlook() == (12, 0, 6)
  })
}

test "pieces come in script order, and keep their places when they're moved or split again" {
  with_two_episodes(crew => {
    crew.book(monday_1, ["a", "d"])
    crew.issue(beside_b_and_c(halves_of_a().reversed()))
    expect crew.on(monday_1) == ["a2", "a1", "d"]
    crew.issue(beside_b_and_c(halves_of_a()))
    expect crew.on(monday_1) == ["a2", "a1", "d"]
    crew.issue(beside_b_and_c([
      halves_of_a()[0],
      piece_of_lines("r1", "a2", 3, 3),
      piece_of_lines("r2", "a2", 4, 4),
    ]))
    expect crew.on(monday_1) == ["r1", "r2", "a1", "d"]
    crew.issue(beside_b_and_c([whole_a()]))
    expect crew.on(monday_1) == ["a", "d"]
  })
}

test "a whole or another split takes the earliest place, if the pieces were all on one day" {
  with_two_episodes(crew => {
    crew.issue(beside_b_and_c(halves_of_a()))
    crew.book(monday_1, ["c", "a2", "d", "a1"])
    crew.issue(beside_b_and_c(other_split_of_a()))
    expect crew.on(monday_1) == ["c", "a3", "a4", "d"]
    crew.issue(beside_b_and_c(halves_of_a()))
    expect crew.on(monday_1) == ["c", "a1", "a2", "d"]

    crew.book(monday_1, ["a1"])
    if each(false, true) { crew.book(tuesday_1, ["a2"]) }
    crew.issue(beside_b_and_c(if each(false, true) { other_split_of_a() } else { [whole_a()] }))
    expect crew.on(monday_1).is_empty() and crew.on(tuesday_1).is_empty()
    expect crew.writer.get("/days").int_at("items.size") == 0
    expect crew.outlook() == (0, 0, 18)
  })
}

test "two units on one date are two days" {
  with_two_episodes(crew => {
    with_sila = ScenePart { ..halves_of_a()[1], cast: samples.cast(["Sıla"]) }
    crew.issue(beside_b_and_c([halves_of_a()[0], with_sila]))
    crew.book(monday_1, ["a1"])
    crew.book(monday_2, ["a2"])
    crew.issue(beside_b_and_c([whole_a()]))
    expect crew.outlook() == (0, 0, 18)
  })
}

test "a piece that's been filmed doesn't keep its whole off the other's day" {
  with_two_episodes(crew => {
    crew.issue(beside_b_and_c(halves_of_a()))
    crew.book(monday_1, ["a1"])
    crew.book(tuesday_1, ["a2"])
    crew.film(2, "a1")
    crew.issue(beside_b_and_c([whole_a()]))
    expect crew.on(monday_1).is_empty() and crew.on(tuesday_1) == ["a"]
    expect crew.outlook() == (8, 0, 10)

    // Only the piece that needs filming takes the place back.
    crew.issue(beside_b_and_c(halves_of_a()))
    expect crew.on(tuesday_1) == ["a2"]
    crew.issue(beside_b_and_c([whole_a()]))
    crew.film(2, "a2")
    expect crew.on(tuesday_1).is_empty()
  })
}

test "only the pieces that leave hand on a place, and not to one that was cut from beside them" {
  with_two_episodes(crew => {
    crew.issue(beside_b_and_c(halves_of_a()))
    crew.book(monday_1, ["a1"])
    crew.book(tuesday_1, ["a2"])
    crew.issue(beside_b_and_c([
      halves_of_a()[0],
      piece_of_lines("a5", "a", 3, 3),
      piece_of_lines("a6", "a", 4, 4),
    ]))
    expect crew.on(monday_1) == ["a1"] and crew.on(tuesday_1) == ["a5", "a6"]
    crew.issue(beside_b_and_c([halves_of_a()[0]]))
    crew.issue(beside_b_and_c([
      each(piece_of_lines("a5", "a", 3, 3), piece_of_lines("r", "a5", 3, 3)),
    ]))
    expect crew.on(monday_1).is_empty() and crew.on(tuesday_1).is_empty()
  })
}

test "in any order, a plan and the changes that race it leave only what needs filming on the day" {
  with_two_episodes(crew => {
    crew.book(monday_1, ["a", "d"])
    statuses = simulate(only: [], () => tasks.map_index(4, i => {
      reply = match i {
        0 => crew.send_plan(monday_1, ["d"], based_on: 1)
        1 => crew.send_revision(1, beside_b_and_c(halves_of_a()))
        2 => crew.send_plan(tuesday_1, ["c"])
        else => crew.send_report(1, `[{"number":"c"}]`)
      }

      reply.status()
    }))

    expect statuses[..2] == [200, 201] and statuses[2] is 200 | 409 and statuses[3] == 201
    expect crew.on(monday_1) == ["d"] and crew.on(tuesday_1).is_empty()
  })
}

// ## Footage that follows its lines from one split to another

// Each part's status, and then the episode's finished and open eighths.
fn Crew.summary(self) -> Text {
  (_, finished, open) = @eighths()
  "{@statuses().join(" ")} {finished}/{open}"
}

const plea: [Str] = ["DEFNE: Gitme.", "ALİ: Neden?", "DEFNE: Gitme."]

fn whole_plea() -> ScenePart { whole_q(plea, 6) }

fn split_plea() -> List<ScenePart> {
  [piece("q1", "q", 4, plea[..2]), piece("q2", "q", 2, plea[2..])]
}

test "a turned-down closing line isn't finished by the same words earlier in its scene" {
  with_server(() => {
    crew = Crew()
    crew.issue_parts([whole_plea()])
    crew.issue_parts(split_plea())
    for id in ["q1", "q2"] { crew.film(2, id) }
    crew.judge(1, :accept)
    crew.judge(2, :retake)
    crew.issue_parts([whole_plea()])
    crew.book(monday_1, ["q"])
    crew.issue_parts(split_plea()[1..])
    expect crew.summary() == "retake 0/2" and crew.on(monday_1) == ["q2"]
    crew.issue_parts(split_plea())
    expect crew.summary() == "finished retake 4/2"
    crew.film(5, "q2")
    crew.judge(3, :accept)
    expect crew.summary() == "finished finished 6/0"
  })
}

test "a piece's own take can be accepted again, beside a piece that has its own" {
  with_server(() => {
    crew = Crew()
    (w, r4) = (piece_of_lines("w", "q", 1, 4), piece_of_lines("r4", "q", 4, 4))
    crew.issue_parts([whole_q()])
    crew.issue_parts([w, r4])
    for id in ["w", "r4"] { crew.film(2, id) }
    for id in [1, 2] { crew.judge(id, :accept) }
    crew.issue_parts([recast(w), r4])
    crew.issue_parts([w, r4])
    crew.judge(1, :accept, if each(false, true) { "w" } else { none })
    expect crew.summary() == "finished finished 10/0"
  })
}

fn thirds() -> List<ScenePart> {
  [
    piece_of_lines("r1", "q", 1, 1),
    piece_of_lines("r2", "q", 2, 2),
    piece_of_lines("r3", "q", 3, 4),
  ]
}

// Only q2 is filmed, and its take 1 is accepted.
fn Crew.film_half(self) {
  @issue_parts([whole_q()])
  @issue_parts(halves())
  @film(2, "q2")
  @judge(1, :accept)
}

test "a report of other pieces finishes nothing" {
  with_server(() => {
    crew = Crew()
    crew.film_half()
    crew.issue_parts(thirds())
    before = crew.eighths()
    for id in ["r1", "r2"] { crew.film(3, id) }
    expect crew.eighths() == before
  })
}

fn merged_thirds() -> List<ScenePart> { [piece_of_lines("m", "q", 1, 2), thirds()[2]] }

test "one piece's retake doesn't spread to finished lines that are merged" {
  with_server(() => {
    crew = Crew()
    crew.finish_q()
    crew.issue_parts(thirds())
    crew.judge(1, :retake, "r3")
    if each(false, true) {
      crew.issue_parts([thirds()[0], piece_of_lines("n", "q", 2, 4)])
      expect crew.summary() == "finished retake 2/6"
      return
    }

    crew.issue_parts(merged_thirds())
    expect crew.summary() == "finished retake 4/4"
    crew.film(3, "r3")
    expect crew.summary() == "finished in_review 4/4"
  })
}

test "nor to ones that are split again, or given a new id" {
  with_server(() => {
    crew = Crew()
    crew.finish_q()
    crew.issue_parts(halves())
    crew.judge(1, :retake, "q2")
    (pieces, expected) =
      each((thirds(), "finished finished retake 4/4"), (merged_thirds(), "finished retake 4/4"))
    crew.issue_parts(pieces)
    expect crew.summary() == expected
  })
}

test "a half-filmed scene keeps its finished half when it's split another way" {
  with_server(() => {
    crew = Crew()
    crew.film_half()
    if each(false, true) {
      crew.issue_parts([whole_q()])
      expect crew.summary() == "not_filmed 0/8"
    }

    crew.issue_parts(thirds())
    expect crew.summary() == "not_filmed not_filmed finished 4/4"
    expect crew.get("/parts").json_at("parts.2.takes") == "[1]"
    crew.judge(1, :retake)
    expect crew.summary() == "not_filmed not_filmed retake 0/8"
  })
}

test "a piece that takes in some of that half still needs filming" {
  with_server(() => {
    crew = Crew()
    crew.film_half()
    crew.issue_parts([piece_of_lines("n", "q", 1, 3), piece_of_lines("r4", "q", 4, 4)])
    expect crew.summary() == "not_filmed finished 2/6"
  })
}

fn rewritten(written: ScenePart) -> ScenePart {
  ScenePart { ..written, dialogue: samples.dialogue(["Beş."]) + written.dialogue[1..] }
}

test "a reshoot that's accepted while the other piece is rewritten counts for their scene" {
  with_server(() => {
    crew = Crew()
    crew.film_apart([1])
    crew.judge(2, :retake)
    crew.issue_parts([rewritten(halves()[0]), halves()[1]])
    crew.film(3, "q2")
    crew.judge(3, :accept)
    if each(false, true) {
      crew.issue_parts([whole_q()])
      expect crew.summary() == "finished 8/0"
      expect crew.get("/parts").json_at("parts.0.takes") == "[1,2,3]"
      return
    }

    crew.issue_parts(merged_thirds())
    expect crew.summary() == "finished finished 8/0"
    crew.judge(3, :retake)
    expect crew.summary() == "finished retake 4/4"
  })
}

test "a retake that was withdrawn doesn't count when the whole returns" {
  with_server(() => {
    crew = Crew()
    (was_accepted, is_withdrawn, expected) = each(
      (true, true, "finished 8/0"),
      (false, true, "in_review 0/8"),
      (true, false, "retake 0/8"),
    )
    crew.issue_parts([whole_q()])
    crew.film(1, "q")
    if was_accepted { crew.judge(1, :accept) }
    crew.issue_parts([halves()[0], rewritten(halves()[1])][..each(1, 2)])
    crew.judge(1, :retake, "q1")
    if is_withdrawn { crew.judge(1, :accept, "q1") }
    crew.issue_parts([whole_q()])
    expect crew.summary() == expected
  })
}

test "accepting a turned-down take for one piece leaves the rest of it turned down" {
  with_server(() => {
    crew = Crew()
    crew.issue_parts([whole_q()])
    crew.film(1, "q")
    crew.judge(1, :retake)
    crew.issue_parts(halves()[..1])
    crew.judge(1, :accept, "q1")
    expect crew.summary() == "finished 4/0"
    crew.issue_parts([whole_q()])
    expect crew.summary() == "retake 0/8"
    crew.issue_parts(halves())
    expect crew.summary() == "finished retake 4/4"
  })
}

// ## Wrapping a day

// Reports these scenes of the first revision, as shot on Monday.
fn Crew.wrap(self, number: Int, scenes: Str) -> Reply {
  body = "\{\"shot_on\":\"{monday}\",\"unit\":{number},\"revision\":1,\"scenes\":{scenes}}"
  @director.post("/episodes/12/reports", body)
}

test "a report with a unit drops what's left of its episode on that day" {
  with_two_episodes(crew => {
    crew.book(monday_1, ["a", "b", "d"])
    expect crew.wrap(1, `[{"number":"a"}]`).json_at("dropped") == `["b"]`
    expect crew.on(monday_1) == ["d"] and crew.writer.get(monday_1).int_at("version") == 1
    expect crew.send_plan(tuesday_1, ["a"]).text_at("code") == "nothing_to_film"
    expect crew.outlook() == (0, 0, 10)
    crew.judge(1, :retake)
    expect crew.on(monday_1) == ["d"]
    expect crew.outlook() == (0, 0, 18)
  })
}

test "it drops them in shooting order, from no other day, and not if it's refused" {
  with_two_episodes(crew => {
    crew.book(monday_2, ["c", "a"])
    crew.book("/days/2027-03-02/2", ["b"])
    expect crew.wrap(1, "[]").json_at("dropped") == "[]"
    expect crew.wrap(2, `[{"number":"x"}]`).status() == 400 and crew.wrap(10, "[]").status() == 400
    expect crew.wrap(2, "[]").json_at("dropped") == `["c","a"]`
    expect crew.on(monday_2).is_empty() and crew.on("/days/2027-03-02/2") == ["b"]
  })
}

test "with no unit, a part that was filmed from old pages stays on its day" {
  with_two_episodes(crew => {
    crew.book(monday_1, ["a", "b"])
    crew.issue(beside_b_and_c([whole_a(four_lines[..3] + ["Beş."])]))
    expect crew.on(monday_1) == ["a", "b"]
    expect crew.send_report(1, `[{"number":"a"},{"number":"b"}]`).json_at("dropped") == "[]"
    expect crew.on(monday_1) == ["a"]
    expect crew.writer.get(monday_1).text_at("parts.0.status") == "changed"
    expect crew.outlook() == (8, 0, 6)
  })
}

test "a report whose date is mistyped is filed, and leaves the real day unwrapped" {
  with_server(() => {
    crew = Crew()
    crew.issue_parts([whole_q()])
    crew.book(monday_1, ["q"])
    filed = crew.director.post(
      "/episodes/12/reports",
      `{"shot_on":"2072-03-01","unit":1,"revision":1,"scenes":[]}`,
    )
    expect filed.status() == 201 and filed.json_at("dropped") == "[]"
    expect crew.on(monday_1) == ["q"]
  })
}

// ## Carrying what's dropped to another day

// The date and the unit in a path such as `monday_1`.
fn day_at(path: Str) -> (Str, Int) {
  [_, _, date, unit] = path.split('/').list() else panic("{path} isn't a day's")
  (date, unit.to_int() else panic("{unit} isn't a unit"))
}

// Reports these scenes of the first revision, wrapping the day `from`.
fn Crew.carry(self, to: Str, scenes: Str = "[]", from: Str = monday_1, episode: Int = 12) -> Reply {
  (shot_on, unit) = day_at(from)
  (date, next_unit) = day_at(to)
  carry_to = json.object().text("date", date).int("unit", next_unit).finish()
  @director.post(
    "/episodes/{episode}/reports",
    """
      \{"shot_on":"{shot_on}","unit":{unit},"carry_to":{carry_to},"revision":1,"scenes":{scenes}}
      """,
  )
}

fn Crew.version(self, day: Str) -> Int { @editor.get(day).int_at("version") }

test "a report carries what it drops to the end of another day, as a new version of that" {
  with_two_episodes(crew => {
    crew.book(monday_1, ["a", "c", "b"])
    crew.book(tuesday_1, ["d"])
    filed = crew.carry(tuesday_1, `[{"number":"a"}]`)
    expect filed.status() == 201
    expect filed.json_at("dropped") == `["c","b"]` and filed.json_at("carried") == `["c","b"]`
    expect crew.on(monday_1).is_empty() and crew.version(monday_1) == 1
    expect crew.on(tuesday_1) == ["d", "c", "b"] and crew.version(tuesday_1) == 2
    expect crew.editor.get(tuesday_1).int_at("eighths") == 12
    expect crew.outlook() == (10, 0, 0)
    expect crew.send_plan(tuesday_1, ["d"], based_on: 1).text_at("code") == "stale_plan"
  })
}

test "each episode is carried by its own report, even to a day that was never planned" {
  with_two_episodes(crew => {
    crew.book(monday_1, ["d", "b", "a"])
    expect crew.carry(wednesday_2).json_at("carried") == `["b","a"]`
    expect crew.version(wednesday_2) == 1 and crew.on(monday_1) == ["d"]
    expect crew.carry(wednesday_2, episode: 13).json_at("carried") == `["d"]`
    expect crew.on(wednesday_2) == ["b", "a", "d"] and crew.version(wednesday_2) == 2
    expect crew.outlook() == (12, 0, 6)
  })
}

test "with nothing to carry, the other day is left alone" {
  with_two_episodes(crew => {
    crew.book(monday_1, ["a", "b"])
    filed = crew.carry(tuesday_1, `[{"number":"a"},{"number":"b"}]`)
    expect filed.json_at("dropped") == "[]" and filed.json_at("carried") == "[]"
    expect crew.version(tuesday_1) == 0
    expect crew.outlook() == (0, 0, 6)
  })
}

test "a part that was filmed from old pages is carried" {
  with_two_episodes(crew => {
    crew.book(monday_1, ["a", "b"])
    crew.issue(beside_b_and_c([whole_a(four_lines[..3] + ["Beş."])]))
    expect crew.carry(tuesday_1, `[{"number":"a"},{"number":"b"}]`).json_at("carried") == `["a"]`
    expect crew.editor.get(tuesday_1).text_at("parts.0.status") == "changed"
    expect crew.outlook() == (8, 0, 6)
  })
}

test "a part that's carried to its air date is at risk" {
  with_two_episodes(crew => {
    crew.book(monday_1, ["b"])
    expect crew.carry(friday_1).json_at("carried") == `["b"]`
    expect crew.problems(friday_1) == [`["too_late"]`]
    expect crew.outlook() == (0, 4, 14)
  })
}

test "parts are carried from a unit's day, to another that's no earlier" {
  with_two_episodes(crew => {
    crew.book(monday_1, ["a", "b"])
    for mistake in [
      `"unit":1,"carry_to":{"date":"2027-03-01","unit":1}`,
      `"unit":1,"carry_to":{"date":"2027-02-28","unit":1}`,
      `"unit":1,"carry_to":{"date":"2027-03-02","unit":10}`,
      `"unit":1,"carry_to":{"date":"2027-03-02"}`,
      `"unit":3,"carry_to":{"date":"2027-03-01","unit":3}`,  // There's nothing on that day.
      `"carry_to":{"date":"2027-03-02","unit":1}`,
    ] {
      body = `{"shot_on":"2027-03-01","revision":1,"scenes":[{"number":"a"}],` + "{mistake}}"
      expect crew.director.post("/episodes/12/reports", body).status() == 400
    }

    expect crew.carry(tuesday_1, `[{"number":"x"}]`).status() == 400
    expect crew.carry(tuesday_1, episode: 14).status() == 404
    expect crew.get("/reports").int_at("items.size") == 0
    expect crew.on(monday_1) == ["a", "b"] and crew.version(tuesday_1) == 0

    filed = crew.carry(monday_2, `[{"number":"a"}]`)
    expect filed.status() == 201 and filed.json_at("carried") == `["b"]`
    expect crew.outlook() == (4, 0, 6)
  })
}

test "a report that names no other day carries nothing" {
  with_two_episodes(crew => {
    crew.book(monday_1, ["a", "b"])
    filed = crew.wrap(1, `[{"number":"a"}]`)
    expect filed.json_at("dropped") == `["b"]` and filed.json_at("carried") == "[]"
    expect crew.outlook() == (0, 0, 10)
    expect crew.send_report(1, "[]").json_at("carried") == "[]"
  })
}

test "an actor who can't come doesn't stop a carry, and the call sheets show it" {
  with_two_episodes(crew => {
    tuesday_2 = "/days/2027-03-02/2"
    crew.book(monday_1, ["a", "b", "c"])
    crew.book(tuesday_2, ["d"])
    _ = send_away("Sıla", [tuesday])
    expect crew.carry(tuesday_1).json_at("carried") == `["a","b","c"]`
    expect crew.problems(tuesday_1) == [`["actor_clash"]`, "[]", `["actor_away"]`]
    expect crew.problems(tuesday_2) == [`["actor_clash"]`]
    expect crew.outlook() == (4, 14, 0)

    // Nor do the problems that a day already has.
    expect crew.carry(tuesday_1, from: tuesday_2, episode: 13).json_at("carried") == `["d"]`
    expect crew.problems(tuesday_1) == ["[]", "[]", `["actor_away"]`, "[]"]
  })
}

test "a day that's carried an actor who's away can only be planned again without that part" {
  with_server(() => {
    crew = Crew()
    crew.issue_parts([whole_q()])
    crew.book(monday_1, ["q"])
    expect send_away("Can", [tuesday]).status() == 200
    expect crew.carry(tuesday_1).json_at("carried") == `["q"]`
    refused = crew.send_plan(tuesday_1, ["q"], based_on: 1)
    expect refused.status() == 409 and refused.text_at("code") == "actor_away"
    expect crew.version(tuesday_1) == 1
    expect crew.send_plan(tuesday_1, [], based_on: 1).status() == 200
    expect crew.outlook() == (0, 0, 8)
  })
}

test "a part that's carried to a day that has been wrapped still counts as planned" {
  with_server(() => {
    crew = Crew()
    crew.issue_parts([whole_q()])
    crew.book(monday_1, ["q"])
    wrap_tuesday = `{"shot_on":"2027-03-02","unit":1,"revision":1,"scenes":[]}`
    expect crew.director.post("/episodes/12/reports", wrap_tuesday).status() == 201
    expect crew.carry(tuesday_1).json_at("carried") == `["q"]`
    expect crew.on(tuesday_1) == ["q"] and crew.problems(tuesday_1) == ["[]"]
    expect crew.outlook() == (8, 0, 0) and crew.unplanned("12").is_empty()
  })
}

test "a carry can take a day past 200 parts and five episodes" {
  with_two_episodes(crew => {
    ids = List.filled_by(40, n => "p{n}")
    var parts = List<PartName>()
    for episode in 20..25 {
      _ = add_episode(episode)
      crew.issue([scene("1", "Yalı", ids.map(id => part(id, 1)))], episode)
      parts += ids.map(id => PartName { episode, part: id })
    }

    full = json.object().int("based_on", 0).put("parts", parts).finish()
    expect crew.director.put(tuesday_1, full).status() == 200
    crew.book(monday_1, ["c", "b"])
    expect crew.carry(tuesday_1).json_at("carried") == `["c","b"]`
    expect crew.on(tuesday_1) == parts.map(named => "{named.part}") + ["c", "b"]
  })
}

test "carried parts stay last, though the others have left gaps or are split" {
  with_two_episodes(crew => {
    crew.book(tuesday_1, ["d", "c", "a"])
    crew.book(monday_1, ["b"])
    _ = crew.carry(wednesday_2, from: tuesday_1, episode: 13)
    crew.issue(scene_for_each(halves_of_a()) + [scene_b()])
    expect crew.carry(tuesday_1).json_at("carried") == `["b"]`
    expect crew.on(tuesday_1) == ["a1", "a2", "b"]
    crew.issue(beside_b_and_c([
      halves_of_a()[0],
      piece_of_lines("r1", "a2", 3, 3),
      piece_of_lines("r2", "a2", 4, 4),
    ]))
    expect crew.on(tuesday_1) == ["a1", "r1", "r2", "b"]

    // Pieces are carried like any part, and still hand their places on.
    expect crew.carry(wednesday_2, from: tuesday_1).json_at("carried") == `["a1","r1","r2","b"]`
    crew.issue(beside_b_and_c([whole_a()]))
    expect crew.on(wednesday_2) == ["d", "a", "b"] and crew.on(tuesday_1).is_empty()
  })
}

test "a report that's sent again with its key carries once, and says so again" {
  with_two_episodes(crew => {
    crew.book(monday_1, ["a", "b"])
    retrying = Crew { ..crew, director: crew.director.with_header("idempotency-key", "monday") }
    _ = simulate(only: [:lost_reply], () => retrying.carry(tuesday_1))
    expect retrying.carry(tuesday_1).json_at("carried") == `["a","b"]`
    expect crew.on(tuesday_1) == ["a", "b"] and crew.version(tuesday_1) == 1
  })
}

test "in any order, two carries and a plan for the same day lose no carried part" {
  with_two_episodes(crew => {
    crew.book(monday_1, ["a", "d", "b"])
    statuses = simulate(only: [], () => tasks.map_index(3, i => {
      reply = match i {
        0 => crew.carry(tuesday_1)
        1 => crew.carry(tuesday_1, episode: 13)
        else => crew.send_plan(tuesday_1, ["c"])
      }

      reply.status()
    }))

    expect statuses[..2] == [201, 201] and statuses[2] is 200 | 409
    planned: List<Text> = if statuses[2] == 200 { ["c"] } else { [] }
    expect [planned + ["a", "b", "d"], planned + ["d", "a", "b"]].has(crew.on(tuesday_1))
    expect crew.version(tuesday_1) == planned.size + 2 and crew.on(monday_1).is_empty()
  })
}

test "in any order, units that swap parts while one is split leave each on one day" {
  with_two_episodes(crew => {
    crew.book(monday_1, ["b", "d"])
    crew.book(monday_2, ["c"])
    crew.book(tuesday_1, ["a"])
    statuses = simulate(only: [], () => tasks.map_index(4, i => {
      reply = match i {
        0 => crew.carry(monday_2, episode: 13)
        1 => crew.carry(monday_1, from: monday_2)
        2 => crew.carry(friday_1, from: tuesday_1)
        else => crew.send_revision(1, beside_b_and_c(halves_of_a()))
      }

      reply.status()
    }))

    expect statuses.all(status => status == 201)
    expect crew.on(monday_1) == ["b", "c"] and crew.on(monday_2) == ["d"]
    expect crew.on(tuesday_1).is_empty() and crew.on(friday_1) == ["a1", "a2"]
  })
}

// ## What has no day

test "what's left to film is divided by the plan, and each open part shows its day" {
  with_two_episodes(crew => {
    expect crew.outlook() == (0, 0, 18)
    crew.book(monday_1, ["d", "a"])
    expect crew.outlook() == (8, 0, 10)
    crew.film(1, "c")
    expect crew.outlook() == (8, 0, 4)

    left = crew.get("/remaining")
    expect left.json_at("parts.0.day") == `{"date":"2027-03-01","unit":1}`
    expect left.json_at("parts.1.day") == "null" and left.json_at("parts.2.day") == "null"
    expect not crew.get("/parts").contains(`"day":`)
  })
}

test "a part isn't at risk for another episode's part with the same id" {
  with_two_episodes(crew => {
    crew.issue_parts([part("a", 2, ["Nil"])], episode: 13)
    both = `{"based_on":0,"parts":[{"episode":12,"part":"a"},{"episode":13,"part":"a"}]}`
    expect crew.director.put(monday_1, both).int_at("eighths") == 10
    _ = send_away("Nil", [monday])
    expect crew.outlook() == (8, 0, 10)
    expect crew.writer.get("/episodes/13/remaining").int_at("plan.at_risk") == 2
  })
}

// Each group's location, light and eighths, and then its parts.
fn Crew.unplanned(self, episodes: Str) -> List<Text> {
  reply = @editor.get("/unplanned?episodes={episodes}")
  json.decode<List<Group>>(reply.json_at("groups")).map(group => {
    parts = group.parts.map(named => "{named.episode}{named.part}").join(" ")
    "{group.location} {group.light.name} {group.eighths}: {parts}"
  })
}

test "unplanned parts are grouped by location and light" {
  with_two_episodes(crew => {
    expect crew.unplanned("13,12")
      == ["YALI day 10: 12a 13d", "YALI night 4: 12b", "VAPUR day 6: 12c"]
    crew.book(monday_1, ["d", "a"])
    expect crew.unplanned("13,12") == ["YALI night 4: 12b", "VAPUR day 6: 12c"]
    crew.film(1, "b")
    expect crew.writer.get("/unplanned?episodes=12,12").body
      == `{"groups":[{"location":"VAPUR","light":"day","eighths":6,"parts":[{"episode":12,"part":"c"}]}]}`
    expect crew.unplanned("13").is_empty()
  })
}

test "they go by air date, episode number and script order, whether inside or out" {
  with_two_episodes(crew => {
    outside = Setting { location: name("Yalı"), space: :exterior, light: :day }
    crew.issue([scene_c(), Scene { ..scene_b(), setting: outside }, scene_a()])
    _ = producer().patch("/episodes/12", `{"airs_on":"2027-03-12"}`)
    expect crew.unplanned("13,12") == ["VAPUR day 6: 12c", "YALI day 14: 12b 12a 13d"]
    _ = producer().patch("/episodes/12", `{"airs_on":"2027-03-13"}`)
    expect crew.unplanned("12,13") == ["YALI day 14: 13d 12b 12a", "VAPUR day 6: 12c"]
  })
}

test "they're asked for by one to five episodes, which have to exist" {
  with_two_episodes(crew => {
    for query in ["", "?episodes=", "?episodes=12,", "?episodes=a", "?episodes=1,2,3,4,5,6"] {
      expect crew.writer.get("/unplanned{query}").status() == 400
    }

    expect crew.writer.get("/unplanned?episodes=12,13,14,15,16").status() == 404
    for number in 14..=16 { _ = add_episode(number) }
    expect crew.unplanned("12,13,14,15,16").size == 3
  })
}

// ## The diary, through the routes and the database

fn Crew.replay(self, request: Request) -> Reply {
  match request {
    :revise(based_on, scenes) => @send_revision(based_on, scenes)
    :report(revision, filmed) => @send_report(revision, "[\{\"number\":\"{filmed.number}\"}]")
    :review(id, verdict, piece) => @send_verdict(id, verdict, piece.map(named => "{named}"))
  }
}

fn Crew.view(self) -> View {
  View {
    parts: json.decode<List<diary.Standing>>(@get("/parts").json_at("parts")),
    remaining: json.decode<diary.Remaining>(@get("/remaining").body),
  }
}

fn expect_agreement(dialogue: Dialogue, actions: [Action]) {
  with_server(() => {
    crew = Crew()
    for step in diary.play(dialogue, actions) {
      status = crew.replay(step.request).status()
      expect status == step.status
      expect crew.view() == step.view

      saved = step.view.remaining.eighths
      expect crew.eighths() == (saved.length, saved.finished, saved.open)
    }
  })
}

test "the server agrees with a diary" (dialogue: Dialogue, seed: u64, films_apart: Bool) {
  set_time_limit(120s)
  expect_agreement(dialogue, diary.long_story(seed, 30, films_apart))
}

// ## The wall chart, through the routes and the database

fn path_of(day: Shoot) -> Text { "/days/{day.date}/{day.unit}" }

data SheetLine is Json { id: Text, problems: List<Text> }
data Sheet is Json { version: Int, eighths: Int, by_actor: Map<Text, Int>, parts: List<SheetLine> }
data DayLine is Json { date: Text, unit: Int, eighths: Int, at_risk: Int }

fn Crew.expect_to_see(self, wall: Chart) {
  var listed = List<DayLine>()
  for day, ids in wall.days {
    (eighths, at_risk) = wall.totals(day)
    expect json.decode<Sheet>(@editor.get(path_of(day)).body) == Sheet {
      version: wall.versions[day],
      eighths,
      by_actor: wall.by_actor(day),
      parts: ids.map(id => SheetLine { id, problems: wall.problems(day, id) }),
    }

    if not ids.is_empty() {
      listed.push(DayLine { date: day.date, unit: day.unit, eighths, at_risk })
    }
  }

  expect json.decode<List<DayLine>>(@editor.get("/days").json_at("items")) == listed
  expect @outlook() == wall.outlook() and @unplanned("13,12") == wall.unplanned()
}

// Records an absence, wraps a day or sends a plan, and does the same on the chart.
fn Crew.act_on(self, edit wall: Chart, edit rng: random.Rng) {
  day = Shoot.all[rng.below(4)]
  match rng.below(10) {
    0 => {
      actor = ["İPEK", "CAN"][rng.below(2)]
      expect send_away(actor, [day.date]).status() == 200
      wall.send_away(actor, day.date)
    }
    1 => {
      body = json.object().text("shot_on", day.date).int("unit", day.unit).int("revision", 1)
      reply = @director.post("/episodes/12/reports", body.put("scenes", List<Text>()).finish())
      expect reply.json_at("dropped") == json.encode(wall.wrap(day))
    }
    else => {
      ids = wall.draw_plan(day, edit rng)
      reply = @send_plan(path_of(day), ids.map(id => id[..]), wall.versions[day])
      outcome = match reply.status() {
        200 => "ok"
        409 => reply.text_at("code")
        else => "{reply.status()}"
      }

      expect outcome == wall.plan(day, ids)
    }
  }
}

// Carries a day's parts to any other, or to itself, and does the same on the chart.
fn Crew.carry_on(self, edit wall: Chart, edit rng: random.Rng) {
  day = rng.choice(Shoot.all.filter(busy => not wall.days[busy].is_empty())) else return
  next = Shoot.all[rng.below(4)]
  reply = @carry(path_of(next), from: path_of(day))
  if wall.carry(day, next) is some(ids) {
    expect reply.json_at("carried") == json.encode(ids)
    expect reply.json_at("dropped") == json.encode(ids)
  } else {
    expect reply.status() == 400
  }
}

// The diary knows nothing of the plan, so this also shows that the plan doesn't affect the work.
test "the server agrees with a wall chart, and still with the diary" (
  dialogue: Dialogue,
  seed: u64,
) {
  set_time_limit(120s)
  with_server(() => {
    crew = Crew()
    _ = add_episode(13, "2027-03-12")
    crew.issue_parts([part("d", 2)], episode: 13)

    var wall = Chart(), rng = random.new(seed)
    for step in diary.play(dialogue, chart.story(seed, 16)) {
      expect crew.replay(step.request).status() == step.status
      expect crew.view() == step.view
      wall.follow(step)
      crew.expect_to_see(wall)
      crew.act_on(edit wall, edit rng)
      if rng.below(3) == 0 { crew.carry_on(edit wall, edit rng) }
    }

    crew.expect_to_see(wall)
  })
}

// ## Roles

fn with_episode(steps: fn()) {
  with_server(() => {
    _ = add_episode(12)
    steps()
  })
}

fn set_up_crew(name: Str) -> Customer {
  crew = Crew {
    writer: hire("{name} writer", :writer),
    director: hire("{name} director", :assistant_director),
    editor: hire("{name} editor", :editor),
  }

  _ = crew.send_revision(crew.get("").int_at("revision"), first_draft())
  _ = crew.send_report(1, `[{"number":"1","parts":["a","b"]},{"number":"2"}]`)
  _ = crew.send_verdict(1, :accept, note: "Seen at rushes")
  _ = crew.send_revision(crew.get("").int_at("revision"), [
    scene("2", "Vapur", [ScenePart { ..part("c1", 1, lines: []), split_from: "c" }]),
  ])
  _ = crew.send_verdict(3, :retake, "c1")

  _ = send_away("{name} actor", [tuesday])
  _ = crew.director.get("/unplanned?episodes=12")
  _ = crew.send_plan(monday_1, ["c1"], crew.director.get(monday_1).int_at("version"))
  _ = crew.carry(tuesday_1, from: monday_2)

  Customer {
    people: [crew.writer, crew.director, crew.editor],
    staff: [producer()],
    staff_only: ["/accounts", "POST /episodes", "PATCH /episodes/:episode", "PUT /absences"],
    refused: [
      (crew.writer, "POST PUT PATCH DELETE /* except /episodes/:episode/revisions"),
      (
        crew.director,
        "POST PUT PATCH DELETE /* except /episodes/:episode/reports /days/:date/:unit",
      ),
      (crew.editor, "POST PUT PATCH DELETE /* except /episodes/:episode/takes/:id/reviews"),
    ],
  }
}

// This finds each route by itself. The crew shares all episodes, so it's only the roles that count.
test "each role makes only its own kind of change" {
  set_time_limit(5m)
  access_test.run(with_episode, set_up_crew, [
    :shared("/*"),
    :untested("/accounts/:id/token"),  // It would sign this test's crew out. A scene above has it.
  ])
}
