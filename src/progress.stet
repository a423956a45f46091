// Where each part of an episode stands, and the open ones by location and by actor.
import json { Json }
import ./board { Board, TakeId, Totals }
import ./script { Eighths, Part, PartId, SceneNumber, Setting }
import ./spelling { Name }

// Every status but `finished` is open.
pub table Status | needs_filming: Bool {
  not_filmed     | true
  changed        | true  // All of its footage is from pages that have since changed.
  retake         | true  // Editors turned down all the footage that fits.
  in_review      | false
  finished       | false
}

// `takes` are those that fit the part as it's now written.
pub data Standing {
  id: PartId,
  scene: SceneNumber,
  eighths: Eighths,
  setting: Setting,
  cast: Set<Name>,
  status: Status,
  takes: List<TakeId>,
}

pub Standing is Json

// `filmed` has each part's takes.
fn standing(board: Board, part: Part, filmed: Map<PartId, List<TakeId>>) -> Standing {
  claim (result.status is :finished) == board.is_finished(part)
  claim result.eighths == part.eighths

  work = board.work_for(part)
  all_takes = (work.wholes + [part.id]).flat_map(id => filmed.get(id) else List<TakeId>())
  takes = all_takes.filter(id => board.takes[id].shows(part.id, work))
  status: Status = if board.is_finished(part) {
    :finished
  } else if all_takes.is_empty() {
    :not_filmed
  } else if takes.is_empty() {
    :changed
  } else if takes.all(id => work.rejected.has(id)) {
    :retake
  } else {
    :in_review
  }

  Standing {
    id: part.id,
    scene: part.scene,
    eighths: part.eighths,
    setting: part.content.setting,
    cast: part.content.cast,
    status,
    takes,
  }
}

// In script order.
pub fn standings(board: Board) -> List<Standing> {
  claim result.sum(part => if part.status is :finished { 0 } else { part.eighths })
    == board.script.parts.sum(part => if board.is_finished(part) { 0 } else { part.eighths })

  var filmed = Map<PartId, List<TakeId>>()
  for id, footage in board.takes { filmed.get_or_insert(footage.part, []).push(id) }

  board.script.parts.map(part => standing(board, part, filmed))
}

// The open parts at one location, or with one actor. `open` is their eighths, and `to_film` leaves
// out those that only wait for an editor.
pub data Owed { open: Int = 0, to_film: Int = 0, parts: List<PartId> = [] }

fn Owed.add(edit self, part: Standing) {
  @open += part.eighths
  if part.status.needs_filming { @to_film += part.eighths }
  @parts.push(part.id)
}

fn by_location(parts: [Standing]) -> Map<Name, Owed> {
  claim result.values().sum(owed => owed.open) == parts.sum(part => part.eighths)

  var owed = Map<Name, Owed>()
  for part in parts { owed.get_or_insert(part.setting.location, Owed {}).add(part) }

  owed
}

fn by_actor(parts: [Standing]) -> Map<Name, Owed> {
  var owed = Map<Name, Owed>()
  for part in parts {
    for actor in part.cast { owed.get_or_insert(actor, Owed {}).add(part) }
  }

  owed
}

pub data Remaining {
  eighths: Totals,
  by_location: Map<Name, Owed>,
  by_actor: Map<Name, Owed>,
  parts: List<Standing>,
}

pub Remaining is Json

pub fn remaining(board: Board) -> Remaining {
  // No open eighth is left out of the locations, or counted at two.
  claim result.by_location.values().sum(owed => owed.open) == result.eighths.open

  parts = standings(board).filter(part => part.status is not :finished)
  Remaining {
    eighths: board.totals(),
    by_location: by_location(parts),
    by_actor: by_actor(parts),
    parts,
  }
}
