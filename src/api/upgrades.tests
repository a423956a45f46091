// Episodes that an older release saved, as this one finds them when it starts.
import json
import keys
import sql
import server/db { Schema }
import server/scenarios
import server/test_db
import /src/database
import /src/samples { part, scene, split_plea }
import /src/script { Scene }
import ./crew { Crew, monday_1, producer, server_keys, with_server_on }

with scenarios
with Keys, keys.KeyChecks = server_keys()

// A step doesn't give out its name, so each is found by some words that only its statement has.
table Migration    | words: Str {
  measure_parts    | "add eighths"
  remember_silence | "add was_silent"
  one_dot          | "create function with_one_dot"
  drop_invisibles  | "create function has_invisibles"
  remember_origins | "add origin"
  create_absence   | "create table absence"
  settle_places    | "add lines_after"
  remember_rulings | "add rulings"
}

// The migrations of the last release that didn't have `next`.
fn steps_before(next: Migration) -> [db.Step] {
  steps = database.Migrations.steps
  at = steps.find_where(step => step.statement().with_placeholders().contains(next.words))
  steps[..at else panic("no step has those words")]
}

// Part q has 3 eighths, then 8, and then it's cut. Episode 13 has a q of its own.
test "parts that were saved without a length get the one that they were last written with" {
  inserts: List<sql.Sql> = [
    """
      insert into episode (number, title, airs_on, revision)
      values (12, 'Lodos', '2027-03-05', 3), (13, 'Poyraz', '2027-03-12', 1)
      """,
    `
      insert into revision (episode, number, issued_by, note, scenes) values
      (12, 1, 1, '', '[{"parts":[{"id":"q","eighths":3}]}]'),
      (12, 2, 1, '', '[{"parts":[{"id":"a","eighths":2}]},{"parts":[{"id":"q","eighths":8}]}]'),
      (12, 3, 1, '', '[]'),
      (13, 1, 1, '', '[{"parts":[{"id":"q","eighths":5}]}]')
      `,
    `
      insert into part (episode, id, content, accepted, rejected)
      values (12, 'a', '{}', '{}', '{}'), (12, 'q', '{}', '{}', '{}'), (13, 'q', '{}', '{}', '{}')
      `,
  ]
  with_server_on(steps_before(:measure_parts), inserts, () => {
    expect test_db.rows("select eighths from part order by episode, id") == [["2"], ["8"], ["5"]]
  })
}

// Part s is silent, gets a line and is cut. Part q is cut, and returns.
test "parts that were saved without their history get it from the revisions" {
  inserts: List<sql.Sql> = [
    "insert into episode (number, title, airs_on, revision) values (12, 'Lodos', '2027-03-05', 3)",
    `
      insert into revision (episode, number, issued_by, note, scenes) values
      (12, 1, 1, '', '[{"parts":[{"id":"q","dialogue":["Git."]},{"id":"s","dialogue":[]}]}]'),
      (12, 2, 1, '', '[{"parts":[{"id":"s","dialogue":["Dur."]}]}]'),
      (12, 3, 1, '', '[{"parts":[{"id":"q","dialogue":["Git."]}]}]')
      `,
    `
      insert into part (episode, id, content, accepted, rejected)
      values (12, 'q', '{}', '{}', '{}'), (12, 's', '{}', '{}', '{}')
      `,
  ]
  with_server_on(steps_before(:remember_silence), inserts, () => {
    expect test_db.rows("select id from part where was_silent") == [["s"]]
    expect test_db.rows("select arrival from part order by id") == [["3"], ["1"]]
    expect test_db.rows("select changed_in from part order by id") == [["0"], ["2"]]
  })
}

// Part q is split, rejoined at another length and split again. Then q1 is lengthened.
test "pieces that were saved without their origins and stays get them from the revisions" {
  inserts: List<sql.Sql> = [
    "insert into episode (number, title, airs_on, revision) values (12, 'Lodos', '2027-03-05', 5)",
    `
      insert into revision (episode, number, issued_by, note, scenes) values
      (12, 1, 1, '', '[{"parts":[{"id":"q","eighths":8}]}]'),
      (12, 2, 1, '', '[{"parts":[
        {"id":"q1","eighths":3,"split_from":"q"},{"id":"q2","eighths":5,"split_from":"q"}]}]'),
      (12, 3, 1, '', '[{"parts":[{"id":"q","eighths":9}]}]'),
      (12, 4, 1, '', '[{"parts":[{"id":"q1","eighths":4,"split_from":"q"}]}]'),
      (12, 5, 1, '', '[{"parts":[{"id":"q1","eighths":9,"split_from":"q"}]}]')
      `,
    `
      insert into part (episode, id, content, wholes, accepted, rejected)
      select 12, id, '{}', array_remove(array['q'], id), '{}', '{}'
      from unnest(array['q', 'q1', 'q2']) id
      `,
  ]
  with_server_on(steps_before(:remember_origins), inserts, () => {
    expect test_db.rows("select origin from part order by id") == [
      ["null"],
      [`{"whole": "q", "eighths": 4, "whole_eighths": 9}`],
      [`{"whole": "q", "eighths": 5, "whole_eighths": 8}`],
    ]
    expect test_db.rows("select arrival, stays from part order by id") == [
      ["3", "[]"],
      ["4", `[{"last": 2, "first": 2}, {"last": 5, "first": 4}]`],
      ["2", `[{"last": 2, "first": 2}]`],
    ]
  })
}

test "a cast that was saved with both spellings of İ can still be read" {
  inserts: List<sql.Sql> = [
    "insert into episode (number, title, airs_on, revision) values (12, 'Lodos', '2027-03-05', 1)",
    `
      insert into part (episode, id, content, accepted, rejected) values (12, 'q',
      '{"setting":{"location":"YALI","space":"both","light":"day"},
        "cast":["İPEK","İ\u0307PEK"],"dialogue":[]}'::jsonb::text, '{1}', '{}')
      `,
    `
      insert into revision (episode, number, issued_by, note, scenes) values (12, 1, 1, '',
      '[{"number":"1","setting":{"location":"YALI","space":"both","light":"day"},"parts":[
        {"id":"q","eighths":1,"cast":["İPEK","İ\u0307PEK"],"dialogue":[]},
        {"id":"a","eighths":1,"cast":[],"dialogue":[]}]}]')
      `,
    `
      insert into part (episode, id, content, accepted, rejected)
      select 12, 'a', (content::jsonb || '{"cast":[]}')::text, '{}', '{}' from part
      `,
    "insert into report values (12, 1, 1, '2027-03-01', 1, '')",
    "insert into take select 12, 1, 1, '1', id, content from part where id = 'q'",
  ]
  with_server_on(steps_before(:one_dot), inserts, () => {
    parts = producer().get("/episodes/12/parts")
    expect parts.json_at("parts.0.cast") == `["İPEK"]` and parts.json_at("parts.1.cast") == "[]"
    expect parts.text_at("parts.0.status") == "finished"
  })
}

test "an episode that was saved with invisible characters opens, and keeps its finished work" {
  inserts: List<sql.Sql> = [
    "insert into episode (number, title, airs_on, revision) values (12, 'Lodos', '2027-03-05', 1)",
    `
      insert into revision (episode, number, issued_by, note, scenes) values (12, 1, 1, '', '[
        {"number":"1","setting":{"location":"YA\u00adLI","space":"interior","light":"day"},
          "parts":[{"id":"q","eighths":8,
            "cast":["İPEK","\u200b","İPEK \u200b","I\u200e\u0307PEK","İ\u200f\u0307PEK","CAN"],
            "dialogue":["Gitme, \u2060 Go\u00ad\u0308ksu.","\u200b \ufeff","Dur."]}]},
        {"number":"2","setting":{"location":"\ufeff","space":"interior","light":"day"},
          "parts":[{"id":"a","eighths":1,"cast":["\u00ad"],"dialogue":["\u200b"]}]}]')
      `,
    `
      insert into part (episode, id, content, accepted, rejected)
      select 12, scene #>> '{parts,0,id}',
        jsonb_build_object('setting', scene -> 'setting', 'cast', scene #> '{parts,0,cast}',
          'dialogue', scene #> '{parts,0,dialogue}')::text,
        array[(scene ->> 'number')::bigint], '{}'
      from revision, jsonb_array_elements(scenes) scene
      `,
    "insert into report values (12, 1, 1, '2027-03-01', 1, '')",
    "insert into take select 12, accepted[1], 1, '1', id, content from part",
  ]
  with_server_on(steps_before(:drop_invisibles), inserts, () => {
    tidied: List<Scene> = [
      scene("1", "Yalı", [part("q", 8, ["İpek", "Can"], ["Gitme, Göksu.", "Dur."])]),
      scene("2", "?", [part("a", 1, [], [])]),
    ]
    crew = Crew()
    expect crew.statuses() == ["finished", "finished"]
    expect crew.get("/revisions/1").json_at("scenes") == json.encode(tidied)
    expect crew.send_revision(1, tidied).int_at("eighths.finished") == 9
  })
}

test "a whole that was saved after its finished pieces were rejoined gets their work" {
  inserts: List<sql.Sql> = [
    """
      insert into episode (number, title, airs_on, revision, length, open)
      values (12, 'Lodos', '2027-03-05', 3, 8, 8)
      """,
    `
      insert into revision (episode, number, issued_by, note, scenes)
      select 12, number, 1, '', jsonb_build_array(jsonb_build_object('number', '1',
        'setting', '{"location":"YALI","space":"both","light":"day"}'::jsonb, 'parts', parts::jsonb))
      from (values
        (1, '[{"id":"q","eighths":8,"cast":[],"dialogue":["Git.","Dur."]}]'),
        (2, '[{"id":"q1","eighths":4,"cast":[],"dialogue":["Git."],"split_from":"q"},
          {"id":"q2","eighths":4,"cast":[],"dialogue":["Dur."],"split_from":"q"}]'),
        (3, '[{"id":"q","eighths":8,"cast":[],"dialogue":["Git.","Dur."]}]')) pages (number, parts)
      `,
    `
      insert into part (episode, id, content, eighths, wholes, accepted, rejected)
      select 12, written ->> 'id',
        jsonb_build_object('setting', scenes #> '{0,setting}', 'cast', written -> 'cast',
          'dialogue', written -> 'dialogue')::text,
        (written ->> 'eighths')::bigint, array_remove(array[written ->> 'split_from'], null),
        case when number = 2 then array[at] else '{}' end, '{}'
      from revision, jsonb_array_elements(scenes #> '{0,parts}') with ordinality as parts (written, at)
      where number < 3
      `,
    "insert into report values (12, 1, 2, '2027-03-01', 1, '')",
    "insert into take select 12, accepted[1], 1, '1', id, content from part where id <> 'q'",
  ]
  with_server_on(steps_before(:drop_invisibles), inserts, () => {
    crew = Crew()
    expect crew.eighths() == (8, 8, 0) and crew.get("/parts").json_at("parts.0.takes") == "[1,2]"
    expect test_db.rows("select number from episode where is_unjoined").is_empty()
  })
}

test "takes that were saved without their rulings get them from the reviews" {
  inserts: List<sql.Sql> = [
    "insert into episode (number, title, airs_on, revision) values (12, 'Lodos', '2027-03-05', 2)",
    "insert into revision (episode, number, issued_by, note, scenes) values (12, 2, 1, '', '[]')",
    `
      insert into part (episode, id, content, accepted, rejected)
      values (12, 'q', '{}', '{}', '{}'), (12, 'q1', '{}', '{}', '{}')
      `,
    "insert into report values (12, 1, 2, '2027-03-01', 1, '')",
    "insert into take select 12, id, 1, '1', 'q', '' from generate_series(1, 4) id",
    """
      insert into review (episode, take, verdict, piece, note, reviewed_by)
      select 12, take, verdict, piece, '', 1 from (values
        (1, 'retake', 'q1'), (1, 'accept', 'q'), (1, 'accept', 'q1'),
        (2, 'accept', null), (2, 'retake', 'q1'), (2, 'accept', 'q1'),
        (3, 'accept', 'q1')) given (take, verdict, piece)
      """,
  ]
  with_server_on(steps_before(:remember_rulings), inserts, () => {
    expect test_db.rows(
      "select coalesce(rulings #>> array['0', 'verdict'], '') from take order by id"
    ) == [["accept"], ["retake"], [""], [""]]
  })
}

// This is how the last release left q2, once it had returned alone and been given q1's take.
test "a saved piece that was finished by the same words earlier in its scene is reopened" {
  inserts: List<sql.Sql> = [
    """
      insert into episode (number, title, airs_on, revision, length, finished)
      values (12, 'Lodos', '2027-03-05', 4, 2, 2)
      """,
    `
      insert into revision (episode, number, issued_by, note, scenes) values (12, 4, 1, '',
      '[{"number":"1","setting":{"location":"YALI","space":"interior","light":"day"},"parts":[
        {"id":"q2","eighths":2,"cast":["İPEK","CAN"],"dialogue":["DEFNE: Gitme."],"split_from":"q"}]}]')
      `,
    `
      insert into part (episode, id, content, eighths, wholes, arrival, stays, accepted, rejected)
      select 12, id, jsonb_build_object('cast', array['İPEK', 'CAN'],
          'setting', '{"location":"YALI","space":"interior","light":"day"}'::jsonb,
          'dialogue', (array['DEFNE: Gitme.', 'ALİ: Neden?', 'DEFNE: Gitme.'])[first:last])::text,
        2 * (last + 1 - first), array_remove(array[nullif('q', id)], null), arrival, stays::jsonb,
        accepted::bigint[], rejected::bigint[]
      from (values
        ('q', 1, 3, 3, '[]', '{}', '{}'),
        ('q1', 1, 2, 2, '[{"first":2,"last":2}]', '{1}', '{}'),
        ('q2', 3, 3, 4, '[{"first":2,"last":2},{"first":4,"last":4}]', '{}', '{2}'))
        saved (id, first, last, arrival, stays, accepted, rejected)
      `,
    `
      update part set origin = jsonb_build_object('whole', 'q', 'whole_eighths', 6, 'eighths', eighths)
      where id <> 'q'
      `,
    `
      update part set joins = '[{"content":' || content || ',"stretches":[' || case id
        when 'q' then '{"piece":"q1","from":0,"to":2,"takes":[1],"accepted":[1],"rejected":[]},
          {"piece":"q2","from":2,"to":3,"takes":[2],"accepted":[],"rejected":[2]}'
        else '{"piece":"q1","from":0,"to":1,"takes":[1],"accepted":[1],"rejected":[]}' end || ']}]'
      where id <> 'q1'
      `,
    "insert into report values (12, 1, 4, '2027-03-01', 1, '')",
    "insert into take select 12, (accepted || rejected)[1], 1, '1', id, content from part where id <> 'q'",
    """
      insert into review (episode, take, verdict, note, reviewed_by)
      values (12, 1, 'accept', '', 1), (12, 2, 'retake', '', 1)
      """,
  ]
  with_server_on(steps_before(:settle_places), inserts, () => {
    crew = Crew()
    expect crew.summary() == "retake 0/2"
    crew.issue_parts(split_plea().reversed())
    expect crew.summary() == "retake finished 4/2"
  })
}

test "an episode that was saved before there was a plan starts unplanned" {
  inserts: List<sql.Sql> = [
    """
      insert into episode (number, title, airs_on, revision, length, open)
      values (12, 'Lodos', '2027-03-05', 1, 8, 8)
      """,
    `
      insert into revision (episode, number, issued_by, note, scenes) values (12, 1, 1, '',
      '[{"number":"1","setting":{"location":"YALI","space":"both","light":"day"},
        "parts":[{"id":"a","eighths":8,"cast":["CAN"],"dialogue":[]}]}]')
      `,
    `
      insert into part (episode, id, content, eighths, accepted, rejected) values (12, 'a',
      '{"setting":{"location":"YALI","space":"both","light":"day"},"cast":["CAN"],"dialogue":[]}',
      8, '{}', '{}')
      `,
  ]
  with_server_on(steps_before(:create_absence), inserts, () => {
    crew = Crew()
    expect crew.outlook() == (0, 0, 8)
    crew.book(monday_1, ["a"])
    expect crew.outlook() == (8, 0, 0)
  })
}
