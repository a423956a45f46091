// An episode's script, as writers issue it: scenes in order, each made of parts.
import json { Json }
import ./runs { find_run, is_run_at }
import ./spelling { Line, Name }

// An episode runs to about 150 pages, so these sizes are generous.
pub const max_parts = 2000

pub type Eighths = Int where 1 <= it <= 8000
pub type Cast = Set<Name> where it.size <= 200
pub type Dialogue = List<Line> where it.size <= 500

const label_bytes = ascii_set_where(c => c is 'a'..='z' | 'A'..='Z' | '0'..='9' | '-' | '_')

// Writers choose it, and keep it for as long as the part is in the episode.
pub type PartId = Text
  where 1 <= it.size <= 64 and it.bytes.all(c => label_bytes.has(c)),
    "must be 1 to 64 ASCII letters, digits, hyphens or underscores"

// Such as "12A". It only means something within one revision.
pub type SceneNumber = Text where 1 <= it.char_count() <= 16

pub type Space = interior | exterior | both
pub type Light = dawn | day | dusk | night
pub data Setting { location: Name, space: Space, light: Light }
pub Setting is Json

// When a scene is split in the middle of a part, each piece gets a new id, and names that whole
// part as its `split_from`.
pub data ScenePart {
  id: PartId,
  eighths: Eighths,
  cast: Cast,
  dialogue: Dialogue,
  split_from: PartId? = none,
}

pub type SceneParts = List<ScenePart> where not it.is_empty(), "can't be empty"
pub data Scene { number: SceneNumber, setting: Setting, parts: SceneParts }
pub Scene is Json

// All that footage has to agree with. A part's scene, position and length aren't here, since
// changing those calls for no new footage.
pub data Content { setting: Setting, cast: Cast, dialogue: Dialogue }
pub Content is Json

// Whether `piece` is an unbroken run of these lines, with the same cast and setting.
pub fn Content.includes(self, piece: Content) -> Bool {
  claim result
    == (@setting == piece.setting
      and @cast == piece.cast
      and any start: Int { is_run_at(@dialogue, piece.dialogue, start) })

  @looks_like(piece) and find_run(@dialogue, piece.dialogue) is not none
}

pub fn Content.looks_like(self, other: Content) -> Bool {
  @setting == other.setting and @cast == other.cast
}

pub fn Content.is_silent(self) -> Bool { @dialogue.is_empty() }

// Whether two pieces of one part could be the same footage. A silent one could be from anywhere.
pub fn Content.may_overlap(self, other: Content) -> Bool {
  claim result
    == (@dialogue.size == 0
      or other.dialogue.size == 0
      or any line in @dialogue { other.dialogue.has(line) })

  lines = Set.of(@dialogue)
  @is_silent() or other.is_silent() or other.dialogue.any(line => lines.has(line))
}

// Whether there are enough of each line here for all of `parts`, with none used twice.
pub fn Content.has_lines_for(self, parts: [Part]) -> Bool {
  claim result == every line: Line { uses_of(line, parts) <= @dialogue.count_of(line) }

  @spare_lines(parts).all((_, count) => count >= 0)
}

// Whether `parts` are found to join up into these lines. If none is said twice, counting will do.
pub fn Content.is_made_of(self, parts: [Part]) -> Bool {
  claim if result {
    every line: Line { uses_of(line, parts) == @dialogue.count_of(line) }
  }

  claim if (every line: Line { uses_of(line, parts) == @dialogue.count_of(line) })
      and (not @repeats_a_line() or parts.flat_map(part => part.content.dialogue) == @dialogue) {
    result
  }

  @has_the_lines_of(parts)
    and (not @repeats_a_line()
      or parts.flat_map(part => part.content.dialogue) == @dialogue
      or join_up(@dialogue, parts.map(part => part.content.dialogue[..])) is not none)
}

pub fn Content.repeats_a_line(self) -> Bool { Set.of(@dialogue).size < @dialogue.size }

// Returns where each run starts, if they join up into `lines` in order or else longest first.
// Trying every order could take too long.
pub fn join_up(lines: [Line], runs: [[Line]]) -> List<Int>? {
  var starts = List<Int>(), at = 0
  for run in runs {
    starts.push(at)
    at += run.size
  }

  if at != lines.size { return none }
  if every n, run in runs { lines[starts[n]..].first_items(run.size) == run } { return starts }

  var unplaced = List.filled_by(runs.size, n => n).sorted_by(n => -runs[n].size)
  at = 0
  while not unplaced.is_empty() {
    next = unplaced.remove(
      try unplaced.find_where(n => lines[at..].first_items(runs[n].size) == runs[n])
    )
    starts[next] = at
    at += runs[next].size
  }

  starts
}

// Whether `parts` have just these lines between them.
fn Content.has_the_lines_of(self, parts: [Part]) -> Bool {
  claim result == every line: Line { uses_of(line, parts) == @dialogue.count_of(line) }

  @spare_lines(parts).all((_, count) => count == 0)
}

pub spec fn uses_of(line: Line, parts: [Part]) -> Int {
  parts.sum(part => part.content.dialogue.count_of(line))
}

fn Content.spare_lines(self, parts: [Part]) -> Map<Line, Int> {
  claim every line: Line {
    (result.get(line) else 0) == @dialogue.count_of(line) - uses_of(line, parts)
  }

  var spare = Map<Line, Int>()
  tally(edit spare, @dialogue, 1)
  for part in parts { tally(edit spare, part.content.dialogue, -1) }

  spare
}

fn tally(edit counts: Map<Line, Int>, lines: [Line], step: Int) {
  claim every line: Line {
    (counts.get(line) else 0) == ((old counts).get(line) else 0) + step * lines.count_of(line)
  }

  for at, counted in lines {
    invariant every line: Line {
      (counts.get(line) else 0)
        == ((old counts).get(line) else 0) + step * lines[..at].count_of(line)
    }

    counts.get_or_insert(counted, 0) += step
  }
}

// The unit that's filmed, reviewed and counted.
pub data Part {
  id: PartId,
  scene: SceneNumber,
  eighths: Eighths,
  content: Content,
  split_from: PartId?,
}

// Whether `part` has all that the writers gave for it, in this scene.
pub spec fn is_as_written(part: Part, scene: Scene, written: ScenePart) -> Bool {
  part.id == written.id
    and part.scene == scene.number
    and part.eighths == written.eighths
    and part.split_from == written.split_from
    and part.content.setting == scene.setting
    and identical(part.content.cast, written.cast)
    and part.content.dialogue == written.dialogue
}

pub fn Scene.part(self, written: ScenePart) -> Part {
  claim is_as_written(result, self, written)

  Part {
    id: written.id,
    scene: @number,
    eighths: written.eighths,
    content: Content { setting: @setting, cast: written.cast, dialogue: written.dialogue },
    split_from: written.split_from,
  }
}

// The parts of all the scenes, in order.
pub type Script { pub readonly parts: List<Part>, ids: Set<PartId> }
  claim every id in @ids { @parts.any(part => part.id == id) }
  claim every part in @parts { @ids.has(part.id) }
  claim every part in @parts { not (part.split_from is some(whole) and @ids.has(whole)) }
  claim every i in 0..@parts.size {
    every j in 0..i { @parts[i].id != @parts[j].id }
  }

pub fn Script.empty() -> Script { Script { parts: [], ids: Set() } }

pub fn Script.has(self, id: PartId) -> Bool {
  claim result == @parts.any(part => part.id == id)

  @ids.has(id)
}

// Whether `next` has just the parts of `was`, with nothing new but their scenes and their order.
pub spec fn only_moves(was: Script, next: Script) -> Bool {
  (every before in was.parts { next.has(before.id) }) and every after in next.parts {
    any before in was.parts {
      before.id == after.id and before.content == after.content and before.eighths == after.eighths
    }
  }
}

pub fn Script.is_only_moved_in(self, next: Script) -> Bool {
  claim result == only_moves(self, next)

  var positions = Map<PartId, Int>()
  for at, part in @parts {
    invariant every id, found in positions { 0 <= found < at and @parts[found].id == id }
    invariant every earlier in 0..at { positions.get(@parts[earlier].id) == some(earlier) }

    if not next.has(part.id) { return false }
    positions[part.id] = at
  }

  next.parts.all(after => {
    positions.get(after.id) is some(at)
      and @parts[at].content == after.content
      and @parts[at].eighths == after.eighths
  })
}

pub type Flaw =
  | repeated_scene(SceneNumber)
  | repeated_part(PartId)
  | too_many_parts
  | whole_remains(PartId)
  | unknown_whole(PartId)
  | piece_is_not_new(PartId)
  | footage_used_twice(PartId)
  | longer_than_whole(PartId)

spec fn parts_of(scenes: [Scene]) -> [Part] {
  scenes.flat_map(scene => scene.parts.map(written => scene.part(written)))
}

spec fn is_well_formed(scenes: [Scene]) -> Bool {
  parts = parts_of(scenes)
  parts.size <= 2000
    and (every i in 0..scenes.size {
      every j in 0..i { scenes[i].number != scenes[j].number }
    })
    and (every i in 0..parts.size {
      every j in 0..i { parts[i].id != parts[j].id }
    })
    and every piece in parts {
      every other in parts { piece.split_from != some(other.id) }
    }
}

pub fn Script.of(scenes: [Scene]) -> Script {
  claim succeeds == is_well_formed(scenes)

  // Every part is kept as it was written and in its order, and none is added.
  claim if succeeds { identical(result.parts, parts_of(scenes)) }
  claim if succeeds {
    every scene in scenes {
      every written in scene.parts {
        any part in result.parts { is_as_written(part, scene, written) }
      }
    }
  }

  parts = scenes.flat_map(scene => scene.parts.map(written => scene.part(written)))
  prove identical(parts, parts_of(scenes))
  if parts.size > max_parts { fail Flaw.too_many_parts }

  var numbers = Set<SceneNumber>(), ids = Set<PartId>()
  for at, scene in scenes {
    invariant every number in numbers {
      any earlier in scenes[..at] { earlier.number == number }
    }

    invariant every earlier in scenes[..at] { numbers.has(earlier.number) }
    invariant every i in 0..at {
      every j in 0..i { scenes[i].number != scenes[j].number }
    }

    if not numbers.add(scene.number) { fail Flaw.repeated_scene(scene.number) }
  }

  for at, part in parts {
    invariant every id in ids {
      any earlier in parts[..at] { earlier.id == id }
    }

    invariant every earlier in parts[..at] { ids.has(earlier.id) }
    invariant every i in 0..at {
      every j in 0..i { parts[i].id != parts[j].id }
    }

    if not ids.add(part.id) { fail Flaw.repeated_part(part.id) }
  }

  for part in parts {
    if part.split_from is some(whole) and ids.has(whole) { fail Flaw.whole_remains(part.id) }
  }

  Script { parts, ids }
}

pub fn Script.length(self) -> Int { @parts.sum(part => part.eighths) }
