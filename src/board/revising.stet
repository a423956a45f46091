// What a revision does to the board, and when it's refused.
part of board

pub fn Board.revise(edit self, script: Script) {
  claim if succeeds { counts_no_line_twice(self) }

  credited = @credited_work()
  earlier = replace(edit @work, credited)
  @carry_work_to(script) catch flaw {
    @work = earlier
    fail flaw
  }
}

fn Board.carry_work_to(edit self, script: Script) {
  claim succeeds
    or script.parts.any(
      part => part.split_from is not none or not (old self).work_for(part).wholes.is_empty()
    )
  claim identical(@takes, old @takes)
  claim if succeeds { identical(@script, script) } else { identical(self, old self) }
  claim every part in script.parts {
    fails or identical(@work.get(part.id), some((old self).work_for(part)))
  }

  claim every part in script.parts {
    fails or @is_finished(part) == (old self).work_for(part).is_done(part.id, @takes)
  }

  claim if succeeds { counts_no_line_twice(self) }

  // The work on a part that's cut is kept as it was.
  claim every id: PartId {
    script.parts.any(part => part.id == id) or identical(@work.get(id), (old @work).get(id))
  }

  for part in script.parts { @check_split(part) }

  var work = copy @work
  for part in script.parts { work[part.id] = @work_for(part) }
  check_footage(script, work, @takes)
  @check_lengths(script, work)

  @work = work
  @script = script
}

// ## Refusing a split

// A `split_from` that would have no effect is refused, so that a slip doesn't lose work unnoticed.
fn Board.check_split(self, part: Part) {
  whole = part.split_from else return
  if not @work.has(whole) { fail Flaw.unknown_whole(part.id) }
  if @work.get(part.id) is some(known) and not known.wholes.has(whole) {
    fail Flaw.piece_is_not_new(part.id)
  }
}

// The parts of `script` that are unchanged pieces of the part `id`, or of its pieces.
fn pieces_of(id: PartId, script: Script, work: Map<PartId, Work>) -> List<Part> {
  whole = work.get(id) else return []
  script.parts.filter(part => {
    work.get(part.id) is some(known)
      and known.wholes.has(id)
      and whole.content.includes(part.content)
  })
}

// Only its length can show that a silent piece was in its whole. Lengths are rounded up, so the
// pieces may come to an eighth more.
fn Board.check_lengths(self, script: Script, work: Map<PartId, Work>) {
  var checked = Set<PartId>()
  for part in script.parts {
    id = part.split_from else continue
    whole = work.get(id) else continue
    if part.content.is_silent()
        and @is_split_off(part)
        and whole.content.includes(part.content)
        and checked.add(id)
        and pieces_of(id, script, work).sum(piece => piece.eighths) > whole.eighths + 1 {
      fail Flaw.longer_than_whole(part.id)
    }
  }
}

fn finishes(id: TakeId, footage: Take, part: Part, work: Map<PartId, Work>) -> Bool {
  work.get(part.id) is some(known) and known.accepted.has(id) and footage.shows(part.id, known)
}

// The parts of `script` that this take finishes.
fn finished_by(id: TakeId, footage: Take, script: Script, work: Map<PartId, Work>) -> List<Part> {
  script.parts.filter(part => finishes(id, footage, part, work))
}

// Only a take that's accepted for a piece can be used twice.
fn check_footage(script: Script, work: Map<PartId, Work>, takes: Map<TakeId, Take>) {
  claim succeeds == every id, footage in takes {
    uses_no_line_twice(footage, finished_by(id, footage, script, work))
  }

  var of_pieces = Set<TakeId>()
  for at, part in script.parts {
    invariant every earlier in script.parts[..at] {
      if work.get(earlier.id) is some(known) and not known.wholes.is_empty() {
        every id in known.accepted { of_pieces.has(id) }
      }
    }

    if work.get(part.id) is some(known) and not known.wholes.is_empty() {
      of_pieces.extend(known.accepted)
    }
  }

  prove every id, footage in takes {
    of_pieces.has(id)
      or every part in finished_by(id, footage, script, work) { part.id == footage.part }
  }

  for id, footage in takes {
    if of_pieces.has(id) and not footage.is_enough_for(finished_by(id, footage, script, work)) {
      fail Flaw.footage_used_twice(footage.part)
    }
  }
}

// ## Crediting a whole with its pieces

// Whether the script has all of the part `id` in pieces, and this take is accepted for each.
pub fn Board.pieces_make_up(self, id: PartId, take_id: TakeId) -> Bool {
  whole = @work.get(id) else return false
  footage = @takes.get(take_id) else return false
  pieces = pieces_of(id, @script, @work)
  length = pieces.sum(piece => piece.eighths)

  not pieces.is_empty()
    and pieces.all(piece => @work[piece.id].accepted.has(take_id))
    and footage.shows(id, whole)
    and whole.content.has_the_lines_of(pieces)
    // Lines can't show that a silent stretch is missing, or was turned down and then cut.
    and @work.all((_, work) => {
      not (work.wholes.has(id)
          and work.content.is_silent()
          and whole.content.includes(work.content))
        or (length >= whole.eighths and not work.rejected.has(take_id))
    })
}

// Each whole, with each take that's accepted for a piece of it in the script but not for it.
fn Board.partly_accepted(self) -> Set<(PartId, TakeId)> {
  var found = Set<(PartId, TakeId)>()
  for part in @script.parts {
    work = @work[part.id]
    for id in work.wholes {
      for take_id in work.accepted {
        if @work.get(id) is some(whole) and not whole.accepted.has(take_id) {
          found.add((id, take_id))
        }
      }
    }
  }

  found
}

// Accepting a take for every piece is as good as accepting it for their whole. That's recorded
// before the pieces leave the script, and it only concerns parts that are cut.
fn Board.credited_work(self) -> Map<PartId, Work> {
  var credited = copy @work
  for (whole, take_id) in @partly_accepted() {
    if not @pieces_make_up(whole, take_id) { continue }
    for id, _ in @work {
      if not @script.has(id) and @acceptance_reaches(@takes[take_id], whole, id) {
        credited[id].record(take_id, :accept)
      }
    }
  }

  credited
}
