// Short ways to write a script in a test.
import ./script { Cast, Dialogue, Eighths, PartId, Scene, ScenePart, Setting }
import ./spelling { Line, Name }

pub fn name(typed: Str) -> Name { Name.read(typed) else panic("not a name") }

pub fn cast(actors: [Str]) -> Cast { Set.of(actors.map(actor => name(actor))) }

pub fn dialogue(lines: [Str]) -> Dialogue {
  lines.map(line => Line.read(line) else panic("not a line"))
}

pub fn part(
  id: Str,
  eighths: Eighths,
  actors: [Str] = ["İpek"],
  lines: [Str] = ["Gitme."],
) -> ScenePart {
  ScenePart { id, eighths, cast: cast(actors), dialogue: dialogue(lines) }
}

pub fn scene(number: Str, location: Str, parts: [ScenePart]) -> Scene {
  setting = Setting { location: name(location), space: :interior, light: :day }
  Scene { number, setting, parts: copy parts }
}

pub fn piece(id: Str, whole: PartId, eighths: Eighths, lines: [Str]) -> ScenePart {
  ScenePart { ..part(id, eighths, lines: lines), split_from: whole }
}

// Puts each part in a scene of its own, whose number is the part's id.
pub fn scene_for_each(parts: [ScenePart]) -> List<Scene> {
  parts.map(written => scene(written.id, "Yalı", [written]))
}
