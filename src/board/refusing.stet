// Refuses a revision whose splits are mistaken, or would count the same footage twice. The checks
// on parts that return are in returning.stet.
part of board

// A `split_from` that would have no effect is refused, so that a slip doesn't lose work unnoticed.
fn Board.check_split(self, part: Part) {
  claim succeeds == names_its_whole(self, part)

  whole = part.split_from else return
  if not @work.has(whole) { fail Flaw.unknown_whole(part.id) }
  if @work.get(part.id) is some(known) and not known.wholes.has(whole) {
    fail Flaw.piece_is_not_new(part.id)
  }
}

// The parts of `script` that are unchanged pieces of the part `id`, or of its pieces.
fn pieces_of(id: PartId, script: Script, work: Map<PartId, Work>) -> List<Part> {
  claim every part in result {
    script.parts.has(part) and work.get(part.id) is some(known) and known.wholes.has(id)
  }

  claim every part in script.parts {
    if work.get(id) is some(earlier) and work.get(part.id) is some(known) and known.wholes.has(id) {
      result.has(part) == earlier.content.includes(part.content)
    }
  }

  whole = work.get(id) else return []
  script.parts.filter(part => {
    work.get(part.id) is some(known)
      and known.wholes.has(id)
      and whole.content.includes(part.content)
  })
}

// Only its length can show that a silent piece was in its whole. Lengths are rounded up, so the
// pieces may come to an eighth more.
fn Board.check_lengths(self, script: Script, work: Map<PartId, Work>) {
  claim succeeds == every part in script.parts { has_room(self, part, script, work) }

  var checked = Set<PartId>()
  for at, part in script.parts {
    invariant every done in script.parts[..at] { has_room(self, done, script, work) }
    invariant every id in checked {
      work.get(id) is some(whole)
        and pieces_of(id, script, work).sum(piece => piece.eighths) <= whole.eighths + 1
    }

    id = part.split_from else continue
    whole = work.get(id) else continue
    if part.content.is_silent()
        and @is_split_off(part)
        and whole.content.includes(part.content)
        and checked.add(id)
        and pieces_of(id, script, work).sum(piece => piece.eighths) > whole.eighths + 1 {
      fail Flaw.longer_than_whole(part.id)
    }
  }
}

fn finishes(id: TakeId, footage: Take, part: Part, work: Map<PartId, Work>) -> Bool {
  work.get(part.id) is some(known) and known.accepted.has(id) and footage.shows(part.id, known)
}

// The parts of `script` that this take finishes.
fn finished_by(id: TakeId, footage: Take, script: Script, work: Map<PartId, Work>) -> List<Part> {
  claim every part in script.parts {
    result.has(part)
      == (work.get(part.id) is some(known)
        and known.accepted.has(id)
        and footage.shows(part.id, known))
  }

  script.parts.filter(part => finishes(id, footage, part, work))
}

// Only a take that's accepted for a piece can be used twice.
fn check_footage(script: Script, work: Map<PartId, Work>, takes: Map<TakeId, Take>) {
  claim succeeds == every id, footage in takes {
    uses_no_line_twice(footage, finished_by(id, footage, script, work))
  }

  var of_pieces = Set<TakeId>()
  for at, part in script.parts {
    invariant every earlier in script.parts[..at] {
      if work.get(earlier.id) is some(known) and not known.wholes.is_empty() {
        every id in known.accepted { of_pieces.has(id) }
      }
    }

    if work.get(part.id) is some(known) and not known.wholes.is_empty() {
      of_pieces.extend(known.accepted)
    }
  }

  prove every id, footage in takes {
    of_pieces.has(id)
      or every part in finished_by(id, footage, script, work) { part.id == footage.part }
  }

  for id, footage in takes {
    if of_pieces.has(id) and not footage.is_enough_for(finished_by(id, footage, script, work)) {
      fail Flaw.footage_used_twice(footage.part)
    }
  }
}

// A take may be accepted for just one piece. When that's split, its pieces have to make do with its
// lines, even if the same words are said again elsewhere in the take.
fn Board.check_heirs(self, script: Script, work: Map<PartId, Work>) {
  proved require every part in script.parts {
    work.get(part.id) is some(carried) and is_carried(self, part, carried)
  }

  claim if is_fair(self, script) { succeeds }

  var being_split = Set<PartId>()
  for part in script.parts {
    if @is_split_off(part) { being_split.extend(work[part.id].wholes) }
  }

  for id in being_split {
    whole = work[id]
    if whole.wholes.is_empty() { continue }  // Its takes have just its lines.

    for take_id in whole.accepted {
      heirs = script.parts.filter(part => is_heir(part, id, take_id, work))
      prove every line: Line {
        if is_fair(self, script) {
          uses_of(line, heirs) <= whole.content.dialogue.count_of(line)
        }
      } by {
        piece_has_each_line(self, script, work, id, take_id, line)
      }

      if heirs.size > 1 and not whole.content.has_lines_for(heirs) {
        fail Flaw.footage_used_twice(id)
      }
    }
  }
}

// Whether `part` is the part `id` or an unchanged piece of it, and has this take accepted.
fn is_heir(part: Part, id: PartId, take_id: TakeId, work: Map<PartId, Work>) -> Bool {
  work.get(part.id) is some(known)
    and known.accepted.has(take_id)
    and is_within(part.id, known, id)
    and work.get(id) is some(whole)
    and whole.content.includes(known.content)
}
