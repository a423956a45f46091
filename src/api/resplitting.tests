// Footage that follows its lines from one split to another.
import keys
import server/scenarios
import /src/samples { halves, piece_of_lines, recast, split_plea, whole_plea, whole_q }
import /src/script { ScenePart }
import ./crew { Crew, monday_1, server_keys, with_server }

with scenarios
with Keys, keys.KeyChecks = server_keys()

fn thirds() -> List<ScenePart> {
  [
    piece_of_lines("r1", "q", 1, 1),
    piece_of_lines("r2", "q", 2, 2),
    piece_of_lines("r3", "q", 3, 4),
  ]
}

fn merged_thirds() -> List<ScenePart> { [piece_of_lines("m", "q", 1, 2), thirds()[2]] }

// Only q2 is filmed, and its take 1 is accepted.
fn Crew.film_half(self) {
  @issue_parts([whole_q()])
  @issue_parts(halves())
  @film(2, "q2")
  @judge(1, :accept)
}

fn rewritten(written: ScenePart) -> ScenePart {
  ScenePart { ..written, dialogue: samples.dialogue(["Beş."]) + written.dialogue[1..] }
}

test "a turned-down closing line isn't finished by the same words earlier in its scene" {
  with_server(() => {
    crew = Crew()
    crew.issue_parts([whole_plea()])
    crew.issue_parts(split_plea())
    for id in ["q1", "q2"] { crew.film(2, id) }
    crew.judge(1, :accept)
    crew.judge(2, :retake)
    crew.issue_parts([whole_plea()])
    crew.book(monday_1, ["q"])
    crew.issue_parts(split_plea()[1..])
    expect crew.summary() == "retake 0/2" and crew.on(monday_1) == ["q2"]
    crew.issue_parts(split_plea())
    expect crew.summary() == "finished retake 4/2"
    crew.film(5, "q2")
    crew.judge(3, :accept)
    expect crew.summary() == "finished finished 6/0"
  })
}

test "a piece's own take can be accepted again, beside a piece that has its own" {
  with_server(() => {
    crew = Crew()
    (w, r4) = (piece_of_lines("w", "q", 1, 4), piece_of_lines("r4", "q", 4, 4))
    crew.issue_parts([whole_q()])
    crew.issue_parts([w, r4])
    for id in ["w", "r4"] { crew.film(2, id) }
    for id in [1, 2] { crew.judge(id, :accept) }
    crew.issue_parts([recast(w), r4])
    crew.issue_parts([w, r4])
    crew.judge(1, :accept, if each(false, true) { "w" } else { none })
    expect crew.summary() == "finished finished 10/0"
  })
}

test "a report of other pieces finishes nothing" {
  with_server(() => {
    crew = Crew()
    crew.film_half()
    crew.issue_parts(thirds())
    before = crew.eighths()
    for id in ["r1", "r2"] { crew.film(3, id) }
    expect crew.eighths() == before
  })
}

test "one piece's retake doesn't spread to finished lines that are merged" {
  with_server(() => {
    crew = Crew()
    crew.finish_q()
    crew.issue_parts(thirds())
    crew.judge(1, :retake, "r3")
    if each(false, true) {
      crew.issue_parts([thirds()[0], piece_of_lines("n", "q", 2, 4)])
      expect crew.summary() == "finished retake 2/6"
      return
    }

    crew.issue_parts(merged_thirds())
    expect crew.summary() == "finished retake 4/4"
    crew.film(3, "r3")
    expect crew.summary() == "finished in_review 4/4"
  })
}

test "one piece's retake doesn't spread to finished lines that are split again or given a new id" {
  with_server(() => {
    crew = Crew()
    crew.finish_q()
    crew.issue_parts(halves())
    crew.judge(1, :retake, "q2")
    (pieces, expected) =
      each((thirds(), "finished finished retake 4/4"), (merged_thirds(), "finished retake 4/4"))
    crew.issue_parts(pieces)
    expect crew.summary() == expected
  })
}

test "a half-filmed scene keeps its finished half when it's split another way" {
  with_server(() => {
    crew = Crew()
    crew.film_half()
    if each(false, true) {
      crew.issue_parts([whole_q()])
      expect crew.summary() == "not_filmed 0/8"
    }

    crew.issue_parts(thirds())
    expect crew.summary() == "not_filmed not_filmed finished 4/4"
    expect crew.get("/parts").json_at("parts.2.takes") == "[1]"
    crew.judge(1, :retake)
    expect crew.summary() == "not_filmed not_filmed retake 0/8"
  })
}

test "a piece that has both filmed and unfilmed lines still needs filming" {
  with_server(() => {
    crew = Crew()
    crew.film_half()
    crew.issue_parts([piece_of_lines("n", "q", 1, 3), piece_of_lines("r4", "q", 4, 4)])
    expect crew.summary() == "not_filmed finished 2/6"
  })
}

test "a reshoot that's accepted while the other piece is rewritten counts for their scene" {
  with_server(() => {
    crew = Crew()
    crew.film_apart([1])
    crew.judge(2, :retake)
    crew.issue_parts([rewritten(halves()[0]), halves()[1]])
    crew.film(3, "q2")
    crew.judge(3, :accept)
    if each(false, true) {
      crew.issue_parts([whole_q()])
      expect crew.summary() == "finished 8/0"
      expect crew.get("/parts").json_at("parts.0.takes") == "[1,2,3]"
      return
    }

    crew.issue_parts(merged_thirds())
    expect crew.summary() == "finished finished 8/0"
    crew.judge(3, :retake)
    expect crew.summary() == "finished retake 4/4"
  })
}

test "a retake that was withdrawn doesn't count when the whole returns" {
  with_server(() => {
    crew = Crew()
    (was_accepted, is_withdrawn, expected) = each(
      (true, true, "finished 8/0"),
      (false, true, "in_review 0/8"),
      (true, false, "retake 0/8"),
    )
    crew.issue_parts([whole_q()])
    crew.film(1, "q")
    if was_accepted { crew.judge(1, :accept) }
    crew.issue_parts([halves()[0], rewritten(halves()[1])][..each(1, 2)])
    crew.judge(1, :retake, "q1")
    if is_withdrawn { crew.judge(1, :accept, "q1") }
    crew.issue_parts([whole_q()])
    expect crew.summary() == expected
  })
}

test "accepting a turned-down take for one piece leaves the rest of it turned down" {
  with_server(() => {
    crew = Crew()
    crew.issue_parts([whole_q()])
    crew.film(1, "q")
    crew.judge(1, :retake)
    crew.issue_parts(halves()[..1])
    crew.judge(1, :accept, "q1")
    expect crew.summary() == "finished 4/0"
    crew.issue_parts([whole_q()])
    expect crew.summary() == "retake 0/8"
    crew.issue_parts(halves())
    expect crew.summary() == "finished retake 4/4"
  })
}
