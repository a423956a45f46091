// The places on the plan that parts hand on when they're split and rejoined.
import keys
import tasks
import server/scenarios
import /src/samples { piece_of_lines }
import /src/script { ScenePart }
import ./crew { monday_1, monday_2, server_keys, tuesday_1 }
import ./two_episodes {
  beside_b_and_c, halves_of_a, other_split_of_a, scene_a, scene_b, whole_a, with_two_episodes,
}

with scenarios
with Keys, keys.KeyChecks = server_keys()

test "pieces take their whole's place, and it takes theirs" {
  with_two_episodes(crew => {
    crew.book(monday_1, ["b", "a", "c"])
    crew.issue(beside_b_and_c(halves_of_a()))
    expect crew.on(monday_1) == ["b", "a1", "a2", "c"]
    expect crew.writer.get(monday_1).int_at("version") == 1
    crew.issue(beside_b_and_c([whole_a()]))
    expect crew.on(monday_1) == ["b", "a", "c"]
    crew.issue([scene_a(), scene_b()])
    crew.issue(beside_b_and_c([whole_a()]))
    expect crew.on(monday_1) == ["b", "a"]
    expect crew.outlook() == (12, 0, 6)
  })
}

test "pieces come in script order, and keep their places when they're moved or split again" {
  with_two_episodes(crew => {
    crew.book(monday_1, ["a", "d"])
    crew.issue(beside_b_and_c(halves_of_a().reversed()))
    expect crew.on(monday_1) == ["a2", "a1", "d"]
    crew.issue(beside_b_and_c(halves_of_a()))
    expect crew.on(monday_1) == ["a2", "a1", "d"]
    crew.issue(beside_b_and_c([
      halves_of_a()[0],
      piece_of_lines("r1", "a2", 3, 3),
      piece_of_lines("r2", "a2", 4, 4),
    ]))
    expect crew.on(monday_1) == ["r1", "r2", "a1", "d"]
    crew.issue(beside_b_and_c([whole_a()]))
    expect crew.on(monday_1) == ["a", "d"]
  })
}

test "a whole or another split takes the earliest place, if the pieces were all on one day" {
  with_two_episodes(crew => {
    crew.issue(beside_b_and_c(halves_of_a()))
    crew.book(monday_1, ["c", "a2", "d", "a1"])
    crew.issue(beside_b_and_c(other_split_of_a()))
    expect crew.on(monday_1) == ["c", "a3", "a4", "d"]
    crew.issue(beside_b_and_c(halves_of_a()))
    expect crew.on(monday_1) == ["c", "a1", "a2", "d"]

    crew.book(monday_1, ["a1"])
    if each(false, true) { crew.book(tuesday_1, ["a2"]) }
    crew.issue(beside_b_and_c(if each(false, true) { other_split_of_a() } else { [whole_a()] }))
    expect crew.on(monday_1).is_empty() and crew.on(tuesday_1).is_empty()
    expect crew.writer.get("/days").int_at("items.size") == 0
    expect crew.outlook() == (0, 0, 18)
  })
}

test "two units on one date are two days" {
  with_two_episodes(crew => {
    with_sila = ScenePart { ..halves_of_a()[1], cast: samples.cast(["Sıla"]) }
    crew.issue(beside_b_and_c([halves_of_a()[0], with_sila]))
    crew.book(monday_1, ["a1"])
    crew.book(monday_2, ["a2"])
    crew.issue(beside_b_and_c([whole_a()]))
    expect crew.outlook() == (0, 0, 18)
  })
}

test "a piece that's been filmed doesn't keep its whole off the other's day" {
  with_two_episodes(crew => {
    crew.issue(beside_b_and_c(halves_of_a()))
    crew.book(monday_1, ["a1"])
    crew.book(tuesday_1, ["a2"])
    crew.film(2, "a1")
    crew.issue(beside_b_and_c([whole_a()]))
    expect crew.on(monday_1).is_empty() and crew.on(tuesday_1) == ["a"]
    expect crew.outlook() == (8, 0, 10)

    // Only the piece that needs filming takes the place back.
    crew.issue(beside_b_and_c(halves_of_a()))
    expect crew.on(tuesday_1) == ["a2"]
    crew.issue(beside_b_and_c([whole_a()]))
    crew.film(2, "a2")
    expect crew.on(tuesday_1).is_empty()
  })
}

test "only the pieces that leave hand on a place, and not to one that was cut from beside them" {
  with_two_episodes(crew => {
    crew.issue(beside_b_and_c(halves_of_a()))
    crew.book(monday_1, ["a1"])
    crew.book(tuesday_1, ["a2"])
    crew.issue(beside_b_and_c([
      halves_of_a()[0],
      piece_of_lines("a5", "a", 3, 3),
      piece_of_lines("a6", "a", 4, 4),
    ]))
    expect crew.on(monday_1) == ["a1"] and crew.on(tuesday_1) == ["a5", "a6"]
    crew.issue(beside_b_and_c([halves_of_a()[0]]))
    crew.issue(beside_b_and_c([
      each(piece_of_lines("a5", "a", 3, 3), piece_of_lines("r", "a5", 3, 3)),
    ]))
    expect crew.on(monday_1).is_empty() and crew.on(tuesday_1).is_empty()
  })
}

test "in any order, a plan and the changes that race it leave only what needs filming on the day" {
  with_two_episodes(crew => {
    crew.book(monday_1, ["a", "d"])
    statuses = simulate(only: [], () => tasks.map_index(4, i => {
      reply = match i {
        0 => crew.send_plan(monday_1, ["d"], based_on: 1)
        1 => crew.send_revision(1, beside_b_and_c(halves_of_a()))
        2 => crew.send_plan(tuesday_1, ["c"])
        else => crew.send_report(1, `[{"number":"c"}]`)
      }

      reply.status()
    }))

    expect statuses[..2] == [200, 201] and statuses[2] is 200 | 409 and statuses[3] == 201
    expect crew.on(monday_1) == ["d"] and crew.on(tuesday_1).is_empty()
  })
}
