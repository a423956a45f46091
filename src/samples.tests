// Short ways to write a script in a test.
import ./script { Cast, Dialogue, Eighths, PartId, Scene, ScenePart, Setting }
import ./spelling { Line, Name }

pub fn name(typed: Str) -> Name { Name.read(typed) else panic("not a name") }

pub fn cast(actors: [Str]) -> Cast { Set.of(actors.map(actor => name(actor))) }

pub fn dialogue(lines: [Str]) -> Dialogue {
  lines.map(line => Line.read(line) else panic("not a line"))
}

pub fn part(
  id: Str,
  eighths: Eighths,
  actors: [Str] = ["İpek"],
  lines: [Str] = ["Gitme."],
) -> ScenePart {
  ScenePart { id, eighths, cast: cast(actors), dialogue: dialogue(lines) }
}

pub fn scene(number: Str, location: Str, parts: [ScenePart]) -> Scene {
  setting = Setting { location: name(location), space: :interior, light: :day }
  Scene { number, setting, parts: copy parts }
}

// Puts each part in a scene of its own, whose number is the part's id.
pub fn scene_for_each(parts: [ScenePart]) -> List<Scene> {
  parts.map(written => scene(written.id, "Yalı", [written]))
}

// ## Part q, and its pieces

pub const couple: [Str] = ["İpek", "Can"]
pub const four_lines: [Str] = ["Bir.", "İki.", "Üç.", "Dört."]

pub fn whole_q(lines: [Str] = four_lines, eighths: Eighths = 8) -> ScenePart {
  part("q", eighths, couple, lines)
}

// It has q's cast.
pub fn piece(id: Str, whole: PartId, eighths: Eighths, lines: [Str]) -> ScenePart {
  ScenePart { ..part(id, eighths, couple, lines), split_from: whole }
}

// The lines `first` to `last` of `four_lines`, counting from 1, at two eighths each.
pub fn piece_of_lines(id: Str, whole: PartId, first: Int, last: Int) -> ScenePart {
  piece(id, whole, 2 * (last + 1 - first), four_lines[first - 1..last])
}

pub fn halves(lines: [Str] = four_lines) -> List<ScenePart> {
  [piece("q1", "q", 4, lines[..lines.size / 2]), piece("q2", "q", 4, lines[lines.size / 2..])]
}

pub fn recast(written: ScenePart) -> ScenePart { ScenePart { ..written, cast: cast(["Can"]) } }

// A piece that has been issued is still a piece without this.
pub fn without_split_from(written: ScenePart) -> ScenePart {
  ScenePart { ..written, split_from: none }
}

// Another q, which says a line twice.
const plea: [Str] = ["DEFNE: Gitme.", "ALİ: Neden?", "DEFNE: Gitme."]

pub fn whole_plea() -> ScenePart { whole_q(plea, 6) }

pub fn split_plea() -> List<ScenePart> {
  [piece("q1", "q", 4, plea[..2]), piece("q2", "q", 2, plea[2..])]
}
