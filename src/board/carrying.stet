// Carries each part's work and joins from one revision to the next.
part of board

// Returns the work that counts for `part` in the next revision.
fn Board.work_for(self, part: Part) -> Work {
  claim is_carried(self, part, result)

  var own = @own_work_for(part)
  if not @script.has(part.id) { own.arrival = @revision + 1 }
  if part.split_from is not none or not own.wholes.is_empty() {
    stay_for(edit own.stays, @revision + 1)
  }

  if not @is_split_off(part) { return own }
  id = part.split_from else return own
  whole = @work.get(id) else return own

  is_unchanged = whole.content.includes(part.content)
  changed_in = if is_unchanged { whole.changed_in } else { @revision + 1 }
  inherited: List<TakeId> = if is_unchanged { whole.accepted } else { [] }
  accepted = union(own.accepted, inherited)

  // A piece that returns unchanged has had its own verdicts. The whole's may be for another piece.
  rejected = if is_tracked(@work, part) {
    own.rejected
  } else {
    union(own.rejected, whole.rejected)
  }

  Work {
    ..own,
    wholes: union(own.wholes, whole.wholes + [id]),
    origin: Origin {
      whole: id,
      whole_eighths: whole.eighths,
      eighths: @length_split_off(part, id),
    },
    changed_in: if is_tracked(@work, part) { min(own.changed_in, changed_in) } else { changed_in },
    accepted,
    rejected: rejected.filter(take_id => not accepted.has(take_id)),
  }
}

fn stay_for(edit stays: List<Stay>, revision: Int) {
  if edit stays.last() is some(stay) and stay.last == revision - 1 {
    stay.last = revision
  } else {
    stays.push(Stay { first: revision, last: revision })
  }
}

// Splitting a whole again doesn't make the footage that a piece brings with it any longer.
fn Board.length_split_off(self, piece: Part, whole: PartId) -> Eighths {
  earlier = @work.get(piece.id)?.origin else return piece.eighths
  brings_its_own = (@is_finished(piece) and not @work[whole].is_finished_by_one_take(whole, @takes))
    or @takes.any((id, footage) => {
      footage.part == piece.id
        and footage.content == piece.content
        and not @work[piece.id].rejected.has(id)
    })

  if brings_its_own { min(earlier.eighths, piece.eighths) } else { piece.eighths }
}

fn Board.own_work_for(self, part: Part) -> Work {
  known = @work.get(part.id) else return Work { content: part.content, eighths: part.eighths }

  // A change ends every acceptance, so even a change back to an earlier version reopens the part.
  accepted: List<TakeId> = if known.content == part.content { known.accepted } else { [] }
  was_silent = known.has_been_silent()
  changed_in = if known.content == part.content { known.changed_in } else { @revision + 1 }
  Work { ..known, content: part.content, eighths: part.eighths, was_silent, changed_in, accepted }
}

// Whether `part` is a piece that the next revision makes: a new one, or one from a split that was
// undone, since its whole has been back in the script.
pub fn Board.is_split_off(self, part: Part) -> Bool {
  whole = part.split_from else return false
  own = @work.get(part.id) else return true
  not @script.has(part.id)
    and (@script.has(whole) or (@work.get(whole) is some(cut) and cut.arrival > own.arrival))
}

// ## Joins

// Returns the joins that count in the next revision, which has this `script` and `work`.
fn Board.joins_after_revision(self, script: Script, work: Map<PartId, Work>) -> Joins {
  proved require every part in script.parts {
    work.get(part.id) is some(carried) and is_carried(self, part, carried)
  }

  proved require every id: PartId { script.has(id) or identical(work.get(id), @work.get(id)) }
  claim are_all_joins_carried(self, script, work, result)
  claim relies_only_on_work_or_rulings(work, @rulings, @joins, result)

  by_piece = @joined_by_piece_unless_moved(script, work)
  var joins = copy by_piece
  for at, part in script.parts {
    invariant every id: PartId { script.has(id) or identical(joins.get(id), by_piece.get(id)) }
    invariant relies_only_on_work(work, by_piece, joins)
    invariant every later in script.parts[at..] {
      identical(joins.get(later.id), by_piece.get(later.id))
    }

    invariant every done in script.parts[..at] {
      are_joins_carried(self, by_piece, done, work[done.id], joins.get(done.id))
    }

    invariant every done in script.parts[..at] {
      if @script.has(done.id) {
        gains_no_join(done, by_piece.get(done.id), joins.get(done.id), @takes)
      }
    }

    known = @joins_for(part, script, work, by_piece)
    if not known.is_empty() { joins[part.id] = known }
    if @is_split_from_outdated_joins(part, by_piece) { note_old_footage(edit joins, part.id) }
  }

  prove every part in script.parts {
    if is_plain(@work, part.id) and part.split_from is none { is_plain(work, part.id) }
  } by {
    carrying_leaves_plain(self, script, work, part)
  }

  prove every part in script.parts {
    are_joins_carried(self, @joins, part, work[part.id], joins.get(part.id))
  }

  if not @script.is_only_moved_in(script) { joins = @joined_by_line(script, work, joins) }
  drop_spare_joins(edit joins, script, work, @takes)
  joins
}

// Looking again can find a join that the last request missed, and so can a new order of pieces. A
// revision that only moves parts gives them none of those.
fn Board.joined_by_piece_unless_moved(self, script: Script, work: Map<PartId, Work>) -> Joins {
  claim only_gains_joins(@joins, result, work, @takes) and relies_only_on_work(work, @joins, result)
  claim if only_moves(@script, script) {
    every part in script.parts { identical(result.get(part.id), @joins.get(part.id)) }
  }

  var joins = @joined_by_piece(script, work, @joins)
  if not @script.is_only_moved_in(script) { return joins }
  for at, part in script.parts {
    invariant only_gains_joins(@joins, joins, work, @takes)
      and relies_only_on_work(work, @joins, joins)
    invariant every done in script.parts[..at] {
      identical(joins.get(done.id), @joins.get(done.id))
    }

    match @joins.get(part.id) {
      some(known) => joins[part.id] = known
      none => _ = joins.swap_remove(part.id)
    }
  }

  joins
}

// The joins that `part` has in the next revision, given these `joins` for the last one's pages.
fn Board.joins_for(
  self,
  part: Part,
  script: Script,
  work: Map<PartId, Work>,
  joins: Joins,
) -> List<Join> {
  proved require work.get(part.id) is some(carried) and identical(carried.content, part.content)
  claim are_joins_carried(self, joins, part, work[part.id], some(result))
  claim if joins.get(part.id) is some(had) { result.size >= had.size }
  claim if @script.has(part.id) {
    gains_no_join(part, joins.get(part.id), some(result), @takes)
  }

  claim every id: TakeId {
    if any_relies_on(some(result), id) { is_take_counted(work, joins, id) }
  }

  // A change ends every acceptance here too.
  var known: List<Join> = joins.get(part.id) else []
  if not is_tracked(@work, part) { known = known.map(join => join.lapsed()) }
  spec own = known

  if @is_split_off(part) and part.split_from is some(whole) and joins.get(whole) is some(of_whole) {
    is_open = not work[part.id].is_finished(part.id, some(known), @takes)
    passed = @passed_on(of_whole, part.id, is_open, work)
    for at, join in passed {
      invariant if is_made_up(some(own), part.content, @takes)
          or (@script.has(whole) and is_made_up(some(passed[..at]), part.content, @takes)) {
        is_made_up(some(known), part.content, @takes)
      }

      invariant every id: TakeId {
        if any_relies_on(some(known), id) { is_take_counted(work, joins, id) }
      }

      is_taken =
        not @script.has(whole) and join.is_in_use(@script, @work) and join.is_in_use(script, work)
      if not is_taken { add_join(edit known, join) }
    }
  }

  known
}

// Whether `part` is being split from a whole that has had joins, and none of them fits it.
fn Board.is_split_from_outdated_joins(self, part: Part, joins: Joins) -> Bool {
  @is_split_off(part)
    and part.split_from is some(whole)
    and joins.get(whole) is some(of_whole)
    and not of_whole.any(join => join.content.includes(part.content))
}
