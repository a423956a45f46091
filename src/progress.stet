// Where each part of an episode stands, and the open ones by location and by actor.
import json { Json }
import ./board { Board, TakeId, Totals, joins_of, stage_of, takes_by_part }
import ./script { Eighths, Part, PartId, SceneNumber, Setting }
import ./spelling { Name }

// Every status but `finished` is open.
pub table Status | needs_filming: Bool {
  not_filmed     | true
  changed        | true  // All of its footage is from pages that have since changed.
  retake         | true  // What editors haven't turned down isn't enough to finish it.
  in_review      | false
  finished       | false
}

// `takes` are those that fit the part as it's now written, alone or joined up.
pub data Standing {
  id: PartId,
  scene: SceneNumber,
  eighths: Eighths,
  setting: Setting,
  cast: Set<Name>,
  status: Status,
  takes: List<TakeId>,
}

pub Standing is Json

spec fn stands_for(standing: Standing, part: Part) -> Bool {
  standing.id == part.id
    and standing.scene == part.scene
    and standing.eighths == part.eighths
    and standing.setting == part.content.setting
    and identical(standing.cast, part.content.cast)
}

// `filmed` has each part's takes.
fn standing(board: Board, part: Part, filmed: Map<PartId, List<TakeId>>) -> Standing {
  claim (result.status is :finished) == board.is_finished(part)
  claim stands_for(result, part)

  work = board.work[part.id]
  all_takes = work.takes_of_any_version(part.id, filmed)
  showing = all_takes.filter(id => board.takes[id].shows(part.id, work))
  joins = joins_of(part.id, part.content, board.joins)
  joined = joins.flat_map(join => join.stretches.flat_map(stretch => stretch.takes))
  takes = if joins.is_empty() { showing } else { Set.of(showing + joined).keys().sorted() }
  status: Status = if board.is_finished(part) {
    :finished
  } else if takes.is_empty() {
    if work.has_been_filmed(part.id, board.joins, filmed) { :changed } else { :not_filmed }
  } else if showing.all(id => work.rejected.has(id))
      and joins.all(join => stage_of(join.stretches) is :turned_down) {
    :retake
  } else {
    :in_review
  }

  Standing {
    id: part.id,
    scene: part.scene,
    eighths: part.eighths,
    setting: part.content.setting,
    cast: part.content.cast,
    status,
    takes,
  }
}

spec fn describes(all: [Standing], board: Board) -> Bool {
  all.size == board.script.parts.size and every at, part in board.script.parts {
    stands_for(all[at], part) and (all[at].status is :finished) == board.is_finished(part)
  }
}

// In script order.
pub fn standings(board: Board) -> List<Standing> {
  claim describes(result, board)
  claim result.sum(part => if part.status is :finished { 0 } else { part.eighths })
    == board.script.parts.sum(part => if board.is_finished(part) { 0 } else { part.eighths })

  filmed = takes_by_part(board.takes)
  board.script.parts.map(part => standing(board, part, filmed))
}

// The open parts at one location, or with one actor. `open` is their eighths, and `to_film` leaves
// out those that only wait for an editor.
pub data Owed { open: Int = 0, to_film: Int = 0, parts: List<PartId> = [] }

fn Owed.add(edit self, part: Standing) {
  @open += part.eighths
  if part.status.needs_filming { @to_film += part.eighths }
  @parts.push(part.id)
}

// Whether an entry has just these parts, in order. With no parts, there's no entry.
spec fn lists(entry: Owed?, parts: [Standing]) -> Bool {
  owed = entry else return parts.size == 0
  parts.size > 0
    and owed.parts == parts.map(part => part.id)
    and owed.open == parts.sum(part => part.eighths)
    and owed.to_film == parts.sum(part => if part.status.needs_filming { part.eighths } else { 0 })
}

spec fn at_location(parts: [Standing], location: Name) -> [Standing] {
  parts.filter(part => part.setting.location == location)
}

spec fn with_actor(parts: [Standing], actor: Name) -> [Standing] {
  parts.filter(part => part.cast.has(actor))
}

fn by_location(parts: [Standing]) -> Map<Name, Owed> {
  claim every name: Name { lists(result.get(name), at_location(parts, name)) }
  claim result.values().sum(owed => owed.open) == parts.sum(part => part.eighths)

  var owed = Map<Name, Owed>()
  for at, part in parts {
    invariant every name: Name { lists(owed.get(name), at_location(parts[..at], name)) }

    owed.get_or_insert(part.setting.location, Owed {}).add(part)
  }

  owed
}

fn by_actor(parts: [Standing]) -> Map<Name, Owed> {
  claim every name: Name { lists(result.get(name), with_actor(parts, name)) }

  var owed = Map<Name, Owed>()
  for at, part in parts {
    invariant every name: Name { lists(owed.get(name), with_actor(parts[..at], name)) }

    for actor in part.cast {
      invariant every name: Name {
        lists(owed.get(name), with_actor(parts[..if _rest.has(name) { at } else { at + 1 }], name))
      }

      owed.get_or_insert(actor, Owed {}).add(part)
    }
  }

  owed
}

pub data Remaining {
  eighths: Totals,
  by_location: Map<Name, Owed>,
  by_actor: Map<Name, Owed>,
  parts: List<Standing>,
}

pub Remaining is Json

spec fn is_listed(entry: Owed?, id: PartId) -> Bool { entry is some(owed) and owed.parts.has(id) }

pub fn remaining(board: Board) -> Remaining {
  // Every open part is listed under its location and under each of its actors, and no other is.
  claim every name: Name {
    every id: PartId {
      is_listed(result.by_location.get(name), id) == any part in board.script.parts {
        part.id == id and not board.is_finished(part) and part.content.setting.location == name
      }
    }
  } by {
    open_parts_at(board, standings(board), result.by_location.get(name), name, id)
  }

  claim every name: Name {
    every id: PartId {
      is_listed(result.by_actor.get(name), id) == any part in board.script.parts {
        part.id == id and not board.is_finished(part) and part.content.cast.has(name)
      }
    }
  } by {
    open_parts_with(board, standings(board), result.by_actor.get(name), name, id)
  }

  // Each entry has its parts once and in script order, and adds up their eighths.
  claim identical(result.parts, standings(board).filter(part => part.status is not :finished))
  claim every name: Name {
    lists(result.by_location.get(name), at_location(result.parts, name))
  }

  claim every name: Name {
    lists(result.by_actor.get(name), with_actor(result.parts, name))
  }

  // No open eighth is left out of the locations, or counted at two.
  claim result.by_location.values().sum(owed => owed.open) == result.eighths.open

  parts = standings(board).filter(part => part.status is not :finished)

  // The proof that the locations add up is much quicker with this.
  prove parts.sum(part => part.eighths) == board.totals().open

  Remaining {
    eighths: board.totals(),
    by_location: by_location(parts),
    by_actor: by_actor(parts),
    parts,
  }
}

// ## Lemmas

spec fn open_ones(all: [Standing]) -> [Standing] {
  all.filter(part => part.status is not :finished)
}

proof fn open_parts_at(board: Board, all: [Standing], entry: Owed?, name: Name, id: PartId) {
  require describes(all, board), lists(entry, at_location(open_ones(all), name))
  claim is_listed(entry, id) == any part in board.script.parts {
    part.id == id and not board.is_finished(part) and part.content.setting.location == name
  }

  entry_has_its_parts(entry, at_location(open_ones(all), name), id)
  prove is_listed(entry, id) == any part in all {
    part.id == id and part.status is not :finished and part.setting.location == name
  }
}

proof fn open_parts_with(board: Board, all: [Standing], entry: Owed?, name: Name, id: PartId) {
  require describes(all, board), lists(entry, with_actor(open_ones(all), name))
  claim is_listed(entry, id) == any part in board.script.parts {
    part.id == id and not board.is_finished(part) and part.content.cast.has(name)
  }

  entry_has_its_parts(entry, with_actor(open_ones(all), name), id)
  prove is_listed(entry, id) == any part in all {
    part.id == id and part.status is not :finished and part.cast.has(name)
  }
}

proof fn entry_has_its_parts(entry: Owed?, parts: [Standing], id: PartId) {
  require lists(entry, parts)
  claim is_listed(entry, id) == any part in parts { part.id == id }
}
