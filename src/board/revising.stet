// What a revision does to the board, and when it's refused.
part of board

pub fn Board.revise(edit self, script: Script) {
  claim identical(@takes, old @takes) and identical(@rulings, old @rulings)
  claim if succeeds { identical(@script, script) } else { identical(self, old self) }

  // A revision is accepted if its splits are fair, and only if they're within these limits.
  claim if is_fair(old self, script) { succeeds }
  claim if succeeds { counts_no_line_twice(self) }
  claim if succeeds {
    every part in script.parts {
      names_its_whole(old self, part) and has_room(old self, part, script, @work)
    }
  }

  // It calls no footage accepted that wasn't before.
  claim accepts_nothing_new(old @work, @work)
    and relies_only_on_work_or_rulings(@work, @rulings, old @joins, @joins)
  claim if marks_fit(old self) { marks_fit(self) }

  // A part that stays in the script is open if its cast, setting or lines change.
  claim every part in script.parts {
    if succeeds and (old @script).has(part.id) and not is_tracked(old @work, part) {
      not @is_finished(part)
    }
  }

  // Only renumbering or moving parts finishes none of them.
  claim every part in script.parts {
    if succeeds and only_moves(old @script, script) and @is_finished(part) {
      (old self).is_finished(part)
    }
  }

  // A finished part that isn't changed stays finished, even as it's cut or returns.
  claim every part: Part {
    if (old self).is_finished(part) and is_left_unchanged(part, script) { @is_finished(part) }
  }

  // The work on a part that has nothing to do with a split is kept as it was while it's cut, and
  // is all that it has when it returns.
  claim every id: PartId {
    if is_plain(old @work, id) and not mentions(script, id) { is_left_alone(old self, self, id) }
  }

  claim every part in script.parts {
    if succeeds and is_plain(old @work, part.id) {
      @is_finished(part) == (old self).is_finished(part)
    }
  }

  // Splitting a part keeps its work, and so does undoing a split.
  claim every piece in script.parts {
    every whole in (old @script).parts {
      if succeeds
          and (old self).is_finished(whole)
          and is_cut_from(whole, piece)
          and not (old @script).has(piece.id) {
        @is_finished(piece)
      }
    }
  }

  claim every whole in script.parts {
    every take_id: TakeId {
      if succeeds
          and is_tracked(old @work, whole)
          and not (old @script).has(whole.id)
          and is_accepted_in_pieces(old self, whole.id, take_id) {
        @is_finished(whole)
      }
    }
  }

  credited = @credited_work()
  earlier = replace(edit @work, credited)
  spec between = self
  proof crediting_keeps_a_script_fair(old self, between, script)
  @carry_work_to(script) catch flaw {
    @work = earlier
    fail flaw
  }

  proof revising_accepts_nothing_new(old self, between, script, self)
  proof revising_keeps_marks_fitting(old self, between, script, self)
  prove every part in script.parts {
    names_its_whole(old self, part) and has_room(old self, part, script, @work)
  }

  prove every part in script.parts {
    if ((old @script).has(part.id) and not is_tracked(old @work, part))
        or is_plain(old @work, part.id) {
      @is_finished(part) == (old self).is_finished(part)
    }
  } by {
    own_work_is_kept(old self, between, script, self, part)
  }

  prove every part in script.parts {
    if only_moves(old @script, script) and @is_finished(part) { (old self).is_finished(part) }
  } by {
    moved_part_gains_nothing(old self, between, script, self, part)
  }

  prove every part: Part {
    if (old self).is_finished(part) and is_left_unchanged(part, script) { @is_finished(part) }
  } by {
    finished_stays_finished(old self, between, script, self, part)
  }

  prove every id: PartId {
    if is_plain(old @work, id) and not mentions(script, id) { is_left_alone(old self, self, id) }
  } by {
    plain_stays_plain(old self, between, script, self, id)
  }

  prove every piece in script.parts {
    every whole in (old @script).parts {
      if (old self).is_finished(whole)
          and is_cut_from(whole, piece)
          and not (old @script).has(piece.id) {
        @is_finished(piece)
      }
    }
  } by {
    piece_of_finished_is_finished(old self, between, script, self, whole, piece)
  }

  prove every whole in script.parts {
    every take_id: TakeId {
      if is_tracked(old @work, whole)
          and not (old @script).has(whole.id)
          and is_accepted_in_pieces(old self, whole.id, take_id) {
        @is_finished(whole)
      }
    }
  } by {
    credited_whole_is_finished(old self, between, script, self, whole, take_id)
  }
}

fn Board.carry_work_to(edit self, script: Script) {
  claim if succeeds {
    identical(@script, script)
      and identical(@rulings, old @rulings)
      and is_revised(old self, script, self)
      and relies_only_on_work_or_rulings(@work, @rulings, old @joins, @joins)
  } else {
    identical(self, old self)
  }

  claim if is_fair(old self, script) { succeeds }
  claim if succeeds { counts_no_line_twice(self) }
  claim if succeeds {
    every part in script.parts {
      names_its_whole(old self, part) and has_room(old self, part, script, @work)
    }
  }

  for part in script.parts { @check_split(part) }

  placings = @placings_in(script)
  var work = copy @work
  for at, part in script.parts {
    invariant every done in script.parts[..at] {
      work.get(done.id) is some(carried) and is_carried(self, done, carried)
    }

    invariant every id: PartId { script.has(id) or identical(work.get(id), @work.get(id)) }

    var next = @work_for(part)
    if placings.get(part.id) is some(placing) { next.placing = placing }

    work[part.id] = next
  }

  proof fair_splits_use_no_line_twice(self, script, work)
  proof fair_splits_have_room(self, script, work)
  check_footage(script, work, @takes)
  @check_heirs(script, work)
  @check_lengths(script, work)
  @check_returns(script, work)

  joins = @joins_after_revision(script, work)
  if overused_takes(script, work, joins, @takes).first() is some(id) {
    fail Flaw.footage_used_twice(@takes[id].part)
  }

  @revision += 1
  @joins = joins
  @work = work
  @script = script
}

// Returns the joins that count in the next revision, which has this `script` and `work`.
fn Board.joins_after_revision(self, script: Script, work: Map<PartId, Work>) -> Joins {
  proved require every part in script.parts {
    work.get(part.id) is some(carried) and is_carried(self, part, carried)
  }

  proved require every id: PartId { script.has(id) or identical(work.get(id), @work.get(id)) }
  claim are_all_joins_carried(self, script, work, result)
  claim relies_only_on_work_or_rulings(work, @rulings, @joins, result)

  by_piece = @joined_by_piece_unless_moved(script, work)
  var joins = copy by_piece
  for at, part in script.parts {
    invariant every id: PartId { script.has(id) or identical(joins.get(id), by_piece.get(id)) }
    invariant relies_only_on_work(work, by_piece, joins)
    invariant every later in script.parts[at..] {
      identical(joins.get(later.id), by_piece.get(later.id))
    }

    invariant every done in script.parts[..at] {
      are_joins_carried(self, by_piece, done, work[done.id], joins.get(done.id))
    }

    invariant every done in script.parts[..at] {
      if @script.has(done.id) {
        gains_no_join(done, by_piece.get(done.id), joins.get(done.id), @takes)
      }
    }

    if @joins_for(part, script, work, by_piece) is some(known) { joins[part.id] = known }
  }

  prove every part in script.parts {
    if is_plain(@work, part.id) and part.split_from is none { is_plain(work, part.id) }
  } by {
    carrying_leaves_plain(self, script, work, part)
  }

  prove every part in script.parts {
    are_joins_carried(self, @joins, part, work[part.id], joins.get(part.id))
  }

  if not @script.is_only_moved_in(script) { joins = @joined_by_line(script, work, joins) }
  drop_spare_joins(edit joins, script, work, @takes)
  joins
}

// Looking again can find a join that the last request missed, and so can a new order of pieces. A
// revision that only moves parts gives them none of those.
fn Board.joined_by_piece_unless_moved(self, script: Script, work: Map<PartId, Work>) -> Joins {
  claim only_gains_joins(@joins, result, work, @takes) and relies_only_on_work(work, @joins, result)
  claim if only_moves(@script, script) {
    every part in script.parts { identical(result.get(part.id), @joins.get(part.id)) }
  }

  var joins = @joined_by_piece(script, work, @joins)
  if not @script.is_only_moved_in(script) { return joins }
  for at, part in script.parts {
    invariant only_gains_joins(@joins, joins, work, @takes)
      and relies_only_on_work(work, @joins, joins)
    invariant every done in script.parts[..at] {
      identical(joins.get(done.id), @joins.get(done.id))
    }

    match @joins.get(part.id) {
      some(known) => joins[part.id] = known
      none => _ = joins.swap_remove(part.id)
    }
  }

  joins
}

// The joins that `part` has in the next revision, given these `joins` for the last one's pages.
fn Board.joins_for(
  self,
  part: Part,
  script: Script,
  work: Map<PartId, Work>,
  joins: Joins,
) -> List<Join>? {
  proved require work.get(part.id) is some(carried) and identical(carried.content, part.content)
  claim are_joins_carried(self, joins, part, work[part.id], result)
  claim if result is none { not joins.has(part.id) }
  claim if @script.has(part.id) { gains_no_join(part, joins.get(part.id), result, @takes) }
  claim every id: TakeId {
    if any_relies_on(result, id) { is_take_counted(work, joins, id) }
  }

  // A change ends every acceptance here too.
  var known: List<Join> = joins.get(part.id) else []
  if not is_tracked(@work, part) { known = known.map(join => join.lapsed()) }
  spec own = known

  var has_any = joins.has(part.id)
  if @is_split_off(part) and part.split_from is some(whole) and joins.get(whole) is some(of_whole) {
    is_open = not work[part.id].is_finished(part.id, some(known), @takes)
    passed = @passed_on(of_whole, part.id, is_open, work)
    for at, join in passed {
      invariant if is_made_up(some(own), part.content, @takes)
          or (@script.has(whole) and is_made_up(some(passed[..at]), part.content, @takes)) {
        is_made_up(some(known), part.content, @takes)
      }

      invariant every id: TakeId {
        if any_relies_on(some(known), id) { is_take_counted(work, joins, id) }
      }

      is_taken =
        not @script.has(whole) and join.is_in_use(@script, @work) and join.is_in_use(script, work)
      if not is_taken { add_join(edit known, join) }
    }

    is_outdated = not of_whole.any(join => join.content.includes(part.content))
    has_any = has_any or is_outdated or not known.is_empty()
  }

  if has_any { known } else { none }
}

// ## Refusing a split

// A `split_from` that would have no effect is refused, so that a slip doesn't lose work unnoticed.
fn Board.check_split(self, part: Part) {
  claim succeeds == names_its_whole(self, part)

  whole = part.split_from else return
  if not @work.has(whole) { fail Flaw.unknown_whole(part.id) }
  if @work.get(part.id) is some(known) and not known.wholes.has(whole) {
    fail Flaw.piece_is_not_new(part.id)
  }
}

// The parts of `script` that are unchanged pieces of the part `id`, or of its pieces.
fn pieces_of(id: PartId, script: Script, work: Map<PartId, Work>) -> List<Part> {
  claim every part in result {
    script.parts.has(part) and work.get(part.id) is some(known) and known.wholes.has(id)
  }

  claim every part in script.parts {
    if work.get(id) is some(earlier) and work.get(part.id) is some(known) and known.wholes.has(id) {
      result.has(part) == earlier.content.includes(part.content)
    }
  }

  whole = work.get(id) else return []
  script.parts.filter(part => {
    work.get(part.id) is some(known)
      and known.wholes.has(id)
      and whole.content.includes(part.content)
  })
}

// Only its length can show that a silent piece was in its whole. Lengths are rounded up, so the
// pieces may come to an eighth more.
fn Board.check_lengths(self, script: Script, work: Map<PartId, Work>) {
  claim succeeds == every part in script.parts { has_room(self, part, script, work) }

  var checked = Set<PartId>()
  for at, part in script.parts {
    invariant every done in script.parts[..at] { has_room(self, done, script, work) }
    invariant every id in checked {
      work.get(id) is some(whole)
        and pieces_of(id, script, work).sum(piece => piece.eighths) <= whole.eighths + 1
    }

    id = part.split_from else continue
    whole = work.get(id) else continue
    if part.content.is_silent()
        and @is_split_off(part)
        and whole.content.includes(part.content)
        and checked.add(id)
        and pieces_of(id, script, work).sum(piece => piece.eighths) > whole.eighths + 1 {
      fail Flaw.longer_than_whole(part.id)
    }
  }
}

fn finishes(id: TakeId, footage: Take, part: Part, work: Map<PartId, Work>) -> Bool {
  work.get(part.id) is some(known) and known.accepted.has(id) and footage.shows(part.id, known)
}

// The parts of `script` that this take finishes.
fn finished_by(id: TakeId, footage: Take, script: Script, work: Map<PartId, Work>) -> List<Part> {
  claim every part in script.parts {
    result.has(part)
      == (work.get(part.id) is some(known)
        and known.accepted.has(id)
        and footage.shows(part.id, known))
  }

  script.parts.filter(part => finishes(id, footage, part, work))
}

// Only a take that's accepted for a piece can be used twice.
fn check_footage(script: Script, work: Map<PartId, Work>, takes: Map<TakeId, Take>) {
  claim succeeds == every id, footage in takes {
    uses_no_line_twice(footage, finished_by(id, footage, script, work))
  }

  var of_pieces = Set<TakeId>()
  for at, part in script.parts {
    invariant every earlier in script.parts[..at] {
      if work.get(earlier.id) is some(known) and not known.wholes.is_empty() {
        every id in known.accepted { of_pieces.has(id) }
      }
    }

    if work.get(part.id) is some(known) and not known.wholes.is_empty() {
      of_pieces.extend(known.accepted)
    }
  }

  prove every id, footage in takes {
    of_pieces.has(id)
      or every part in finished_by(id, footage, script, work) { part.id == footage.part }
  }

  for id, footage in takes {
    if of_pieces.has(id) and not footage.is_enough_for(finished_by(id, footage, script, work)) {
      fail Flaw.footage_used_twice(footage.part)
    }
  }
}

// A take may be accepted for just one piece. When that's split, its pieces have to make do with its
// lines, even if the same words are said again elsewhere in the take.
fn Board.check_heirs(self, script: Script, work: Map<PartId, Work>) {
  proved require every part in script.parts {
    work.get(part.id) is some(carried) and is_carried(self, part, carried)
  }

  claim if is_fair(self, script) { succeeds }

  var being_split = Set<PartId>()
  for part in script.parts {
    if @is_split_off(part) { being_split.extend(work[part.id].wholes) }
  }

  for id in being_split {
    whole = work[id]
    if whole.wholes.is_empty() { continue }  // Its takes have just its lines.

    // The stretch of each take that was accepted for this piece.
    var share = Take { id: 0, part: id, content: whole.content }
    for take_id in whole.accepted {
      share.id = take_id
      prove every line: Line {
        if is_fair(self, script) {
          uses_of(line, finished_by(take_id, share, script, work))
            <= share.content.dialogue.count_of(line)
        }
      } by {
        take_has_each_line(self, script, work, take_id, share, line)
      }

      if not share.is_enough_for(finished_by(take_id, share, script, work)) {
        fail Flaw.footage_used_twice(id)
      }
    }
  }
}
