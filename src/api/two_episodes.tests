// The episodes that most tests of the plan start with, and some ways to split their part a.
import /src/samples { couple, four_lines, name, part, piece_of_lines, scene, scene_for_each }
import /src/script { Scene, ScenePart, Setting }
import ./crew { Crew, add_episode, with_server }

pub fn whole_a(lines: [Str] = four_lines) -> ScenePart { part("a", 8, couple, lines) }

pub fn scene_a() -> Scene { scene("a", "Yalı", [whole_a()]) }

pub fn scene_b() -> Scene {
  setting = Setting { location: name("Yalı"), space: :interior, light: :night }
  Scene { number: "b", setting, parts: [part("b", 4, ["Can"])] }
}

pub fn scene_c(actors: [Str] = ["Sıla"]) -> Scene {
  setting = Setting { location: name("Vapur"), space: :exterior, light: :day }
  Scene { number: "c", setting, parts: [part("c", 6, actors)] }
}

// Episode 12 has a, b and c, and episode 13 has d.
pub fn with_two_episodes(steps: fn(Crew)) {
  with_server(() => {
    crew = Crew()
    _ = add_episode(13, "2027-03-12")
    crew.issue([scene_a(), scene_b(), scene_c()])
    crew.issue_parts([part("d", 2)], episode: 13)
    steps(crew)
  })
}

pub fn halves_of_a() -> List<ScenePart> {
  [piece_of_lines("a1", "a", 1, 2), piece_of_lines("a2", "a", 3, 4)]
}

// The same, but a2 is split again.
pub fn nested_split_of_a() -> List<ScenePart> {
  [halves_of_a()[0], piece_of_lines("r1", "a2", 3, 3), piece_of_lines("r2", "a2", 4, 4)]
}

pub fn other_split_of_a() -> List<ScenePart> {
  [piece_of_lines("a3", "a", 1, 1), piece_of_lines("a4", "a", 2, 4)]
}

pub fn beside_b_and_c(parts: [ScenePart]) -> List<Scene> {
  scene_for_each(parts) + [scene_b(), scene_c()]
}
