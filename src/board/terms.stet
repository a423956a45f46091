// The terms that the board's claims use. None of this runs.
part of board

// ## Of a board

// No line of a take finishes two parts of the script.
pub spec fn counts_no_line_twice(board: Board) -> Bool {
  every id, footage in board.takes {
    uses_no_line_twice(footage, finished_by(id, footage, board.script, board.work))
  }
}

pub spec fn uses_no_line_twice(footage: Take, parts: [Part]) -> Bool {
  (every part in parts { part.id == footage.part }) or every line: Line {
    uses_of(line, parts) <= footage.content.dialogue.count_of(line)
  }
}

// A take is only accepted for parts that it shows.
pub spec fn marks_fit(board: Board) -> Bool {
  every id, work in board.work {
    every take_id in work.accepted {
      board.takes.get(take_id) is some(footage) and footage.shows(id, work)
    }
  }
}

// Whether the take is accepted for any part, even one that's cut.
pub spec fn is_take_accepted(work: Map<PartId, Work>, take_id: TakeId) -> Bool {
  any _, known in work { known.accepted.has(take_id) }
}

pub spec fn is_line_accepted(work: Map<PartId, Work>, take_id: TakeId, line: Line) -> Bool {
  any _, known in work {
    known.accepted.has(take_id) and known.content.dialogue.has(line)
  }
}

// Whether the part `id` isn't a piece, and has never been split.
pub spec fn is_plain(work: Map<PartId, Work>, id: PartId) -> Bool {
  work.get(id) is some(known)
    and known.wholes.size == 0
    and every _, other in work { not other.wholes.has(id) }
}

// Whether the part `id` still has nothing to do with a split, and has just the work that it had.
pub spec fn is_left_alone(was: Board, now: Board, id: PartId) -> Bool {
  is_plain(now.work, id)
    and identical(now.work.get(id), was.work.get(id))
    and identical(now.joins.get(id), was.joins.get(id))
}

// Whether the script's pieces of `id` have all of its lines, and this take of it is accepted for
// each. It has never had a silent piece, and if it repeats a line, its pieces are in order.
pub spec fn is_accepted_in_pieces(board: Board, id: PartId, take_id: TakeId) -> Bool {
  whole = board.work.get(id) else return false
  footage = board.takes.get(take_id) else return false
  pieces = pieces_of(id, board.script, board.work)
  footage.shows(id, whole)
    and pieces.size > 0
    and (every piece in pieces {
      board.work.get(piece.id) is some(work) and work.accepted.has(take_id)
    })
    and (every line: Line {
      uses_of(line, pieces) == whole.content.dialogue.count_of(line)
    })
    and (not whole.content.repeats_a_line()
      or pieces.flat_map(piece => piece.content.dialogue) == whole.content.dialogue)
    and every _, work in board.work {
      not work.wholes.has(id) or (work.content.dialogue.size > 0 and not work.was_silent)
    }
}

// ## Of joins

// Whether the join has accepted footage with this cast and setting, and each line is in some.
pub spec fn has_every_line(join: Join, content: Content, takes: Map<TakeId, Take>) -> Bool {
  (any stretch in join.stretches {
    any id in stretch.accepted {
      takes.get(id) is some(footage) and footage.content.looks_like(content)
    }
  })
    and every at, line in content.dialogue {
      any stretch in join.stretches {
        stretch.from <= at < stretch.to and any id in stretch.accepted {
          takes.get(id) is some(footage)
            and footage.content.looks_like(content)
            and footage.content.dialogue.has(line)
        }
      }
    }
}

spec fn relies_on(stretches: [Stretch], take_id: TakeId) -> Bool {
  any stretch in stretches { stretch.accepted.has(take_id) }
}

spec fn any_relies_on(joins: [Join]?, take_id: TakeId) -> Bool {
  joins is some(known) and any join in known { relies_on(join.stretches, take_id) }
}

// Whether the take is accepted for any part or in any of these joins.
pub spec fn is_take_counted(work: Map<PartId, Work>, joins: Joins, take_id: TakeId) -> Bool {
  is_take_accepted(work, take_id) or any id: PartId { any_relies_on(joins.get(id), take_id) }
}

spec fn has_an_acceptance(rulings: [Ruling]?) -> Bool {
  rulings is some(known) and any ruling in known { ruling.verdict is :accept }
}

// Whether each take that `now` has as accepted already was, in `work` or in the earlier joins
// `was`.
pub spec fn relies_only_on_work(work: Map<PartId, Work>, was: Joins, now: Joins) -> Bool {
  every id: PartId {
    every take_id: TakeId {
      not any_relies_on(now.get(id), take_id) or is_take_counted(work, was, take_id)
    }
  }
}

// The same, but a take may also be one that a ruling accepts, since joining by line reads those.
pub spec fn relies_only_on_work_or_rulings(
  work: Map<PartId, Work>,
  rulings: Rulings,
  was: Joins,
  now: Joins,
) -> Bool {
  every id: PartId {
    every take_id: TakeId {
      not any_relies_on(now.get(id), take_id) or is_take_backed(work, rulings, was, take_id)
    }
  }
}

spec fn is_take_backed(
  work: Map<PartId, Work>,
  rulings: Rulings,
  joins: Joins,
  take_id: TakeId,
) -> Bool {
  is_take_counted(work, joins, take_id) or has_an_acceptance(rulings.get(take_id))
}

spec fn are_backed(
  stretches: [Stretch],
  work: Map<PartId, Work>,
  rulings: Rulings,
  joins: Joins,
) -> Bool {
  every stretch in stretches {
    every take_id in stretch.accepted { is_take_backed(work, rulings, joins, take_id) }
  }
}

// Whether the board has the take as accepted anywhere, so that it may finish some part.
pub spec fn may_count(board: Board, take_id: TakeId) -> Bool {
  is_take_backed(board.work, board.rulings, board.joins, take_id)
}

// Whether the join finishes a part that's written as its `content`.
spec fn is_complete(join: Join, takes: Map<TakeId, Take>) -> Bool {
  opaque
  join.stretches.size > 0
    and (every stretch in join.stretches { is_accepted_stretch(stretch, join.content, takes) })
    and every at in 0..join.content.dialogue.size {
      any stretch in join.stretches { stretch.from <= at < stretch.to }
    }
}

spec fn is_accepted_stretch(stretch: Stretch, content: Content, takes: Map<TakeId, Take>) -> Bool {
  any id in stretch.accepted {
    takes.get(id) is some(footage) and footage.has_stretch(content, stretch)
  }
}

spec fn is_made_up(joins: [Join]?, content: Content, takes: Map<TakeId, Take>) -> Bool {
  joins is some(known)
    and any join in known { join.content == content and is_complete(join, takes) }
}

// Whether every part that `was` finishes is still finished, and only pieces and wholes differ.
spec fn only_gains_joins(
  was: Joins,
  now: Joins,
  work: Map<PartId, Work>,
  takes: Map<TakeId, Take>,
) -> Bool {
  (every id: PartId {
    every content: Content {
      not is_made_up(was.get(id), content, takes) or is_made_up(now.get(id), content, takes)
    }
  })
    and every id: PartId {
      not is_plain(work, id) or identical(now.get(id), was.get(id))
    }
}

// Whether `now` has taken no work from the part, and given it none.
spec fn is_spared(
  part: Part,
  work: Work,
  was: [Join]?,
  now: [Join]?,
  takes: Map<TakeId, Take>,
) -> Bool {
  if is_made_up(now, part.content, takes) {
    is_made_up(was, part.content, takes)
  } else {
    work.is_finished_by_one_take(part.id, takes) or not is_made_up(was, part.content, takes)
  }
}

spec fn gains_no_join(part: Part, was: [Join]?, now: [Join]?, takes: Map<TakeId, Take>) -> Bool {
  is_made_up(was, part.content, takes) or not is_made_up(now, part.content, takes)
}

spec fn have_a_line_in_common(parts: [Part], work: Map<PartId, Work>) -> Bool {
  any a in parts {
    any b in parts {
      a.id != b.id
        and share_a_line(a, b)
        and work.get(a.id) is some(first)
        and work.get(b.id) is some(second)
        and any id: PartId { is_within(a.id, first, id) and is_within(b.id, second, id) }
    }
  }
}

// Whether `now` is right for `part`, which has `work` in the revision after `board`, given `was`.
spec fn are_joins_carried(board: Board, was: Joins, part: Part, work: Work, now: [Join]?) -> Bool {
  is_unchanged = is_tracked(board.work, part)
  was_joined = is_unchanged and is_made_up(was.get(part.id), part.content, board.takes)
  is_now_joined = is_made_up(now, part.content, board.takes)
  is_cut_from_joined = board.is_split_off(part)
    and part.split_from is some(id)
    and board.script.has(id)
    and board.work.get(id) is some(whole)
    and whole.content.includes(part.content)
    and is_made_up(was.get(id), whole.content, board.takes)

  (if was_joined or is_cut_from_joined {
    is_now_joined or work.is_finished_by_one_take(part.id, board.takes)
  })
    and (if board.script.has(part.id) and not is_unchanged { not is_now_joined })
    and if is_plain(board.work, part.id) and part.split_from is none and is_now_joined {
      was_joined
    }
}

// `joins` are those of the revision after `was`, which has this `script` and `work`.
spec fn are_all_joins_carried(
  was: Board,
  script: Script,
  work: Map<PartId, Work>,
  joins: Joins,
) -> Bool {
  (every part in script.parts {
    work.get(part.id) is some(carried)
      and are_joins_carried(was, was.joins, part, carried, joins.get(part.id))
  })
    and (not only_moves(was.script, script) or every part in script.parts {
      gains_no_join(part, was.joins.get(part.id), joins.get(part.id), was.takes)
    })
    and (every id: PartId {
      every content: Content {
        script.has(id)
          or not is_made_up(was.joins.get(id), content, was.takes)
          or is_made_up(joins.get(id), content, was.takes)
      }
    })
    and every id: PartId {
      script.has(id) or not is_plain(work, id) or identical(joins.get(id), was.joins.get(id))
    }
}

// ## Of a revision

// Whether each `split_from` names a part's real whole, the pieces of a whole with a silent one are
// at most an eighth longer than it when that's split off or any of them returns, and no line is in
// two parts that come from one whole.
pub spec fn is_fair(board: Board, script: Script) -> Bool {
  (every part in script.parts { names_its_whole(board, part) })
    and (every part in script.parts {
      if part.content.dialogue.size == 0
          and board.is_split_off(part)
          and part.split_from is some(id)
          and board.work.get(id) is some(whole) {
        length_from(board, script, id) <= whole.eighths + 1
      }
    })
    and (every id: PartId { returns_fit(board, script, id) })
    and every a in script.parts {
      every b in script.parts {
        a.id == b.id or not share_a_line(a, b) or not are_related(board, a, b)
      }
    }
}

// If a cut part returns to a whole with a silent piece, that's only there in pieces, and they fit.
pub spec fn returns_fit(board: Board, script: Script, id: PartId) -> Bool {
  has_silence = any part in script.parts {
    part.content.dialogue.size == 0 and descends_from(board, part, id)
  }

  has_a_return = any part in script.parts {
    (part.id == id or descends_from(board, part, id)) and board.brings_back(part, id)
  }

  not (has_silence and has_a_return)
    or (not script.has(id)
      and board.work.get(id) is some(whole)
      and length_from(board, script, id) <= whole.eighths + 1)
}

pub spec fn length_from(board: Board, script: Script, id: PartId) -> Int {
  script.parts.sum(part => if descends_from(board, part, id) { part.eighths } else { 0 })
}

pub spec fn share_a_line(a: Part, b: Part) -> Bool {
  any line in a.content.dialogue { b.content.dialogue.has(line) }
}

pub spec fn are_related(board: Board, a: Part, b: Part) -> Bool {
  any id: PartId {
    (a.id == id or descends_from(board, a, id)) and (b.id == id or descends_from(board, b, id))
  }
}

pub spec fn names_its_whole(board: Board, part: Part) -> Bool {
  id = part.split_from else return true
  known = board.work.get(part.id) else return board.work.has(id)
  board.work.has(id) and known.wholes.has(id)
}

// If `part` is a silent piece that's split off, its whole's pieces are at most an eighth longer
// than the whole. `work` is from after the revision.
pub spec fn has_room(board: Board, part: Part, script: Script, work: Map<PartId, Work>) -> Bool {
  id = part.split_from else return true
  whole = work.get(id) else return true
  not (part.content.dialogue.size == 0
      and board.is_split_off(part)
      and whole.content.includes(part.content))
    or pieces_of(id, script, work).sum(piece => piece.eighths) <= whole.eighths + 1
}

pub spec fn is_cut_from(whole: Part, piece: Part) -> Bool {
  piece.split_from == some(whole.id) and whole.content.includes(piece.content)
}

pub spec fn is_left_unchanged(part: Part, script: Script) -> Bool {
  every other in script.parts { other.id != part.id or other.content == part.content }
}

pub spec fn mentions(script: Script, id: PartId) -> Bool {
  any part in script.parts { part.id == id or part.split_from == some(id) }
}

// Whether `work` already has the take accepted, for each line of `content`.
pub spec fn is_backed(work: Map<PartId, Work>, take_id: TakeId, content: Content) -> Bool {
  is_take_accepted(work, take_id)
    and every line in content.dialogue { is_line_accepted(work, take_id, line) }
}

pub spec fn accepts_nothing_new(was: Map<PartId, Work>, now: Map<PartId, Work>) -> Bool {
  every _, work in now {
    every take_id in work.accepted { is_backed(was, take_id, work.content) }
  }
}

spec fn only_gains(was: Work, now: Work) -> Bool {
  identical(now.content, was.content)
    and now.eighths == was.eighths
    and now.wholes == was.wholes
    and now.arrival == was.arrival
    and every take_id in was.accepted { now.accepted.has(take_id) }
}

// Whether `part` is a piece of the part `id`, or will be once it's in the script.
pub spec fn descends_from(board: Board, part: Part, id: PartId) -> Bool {
  (board.work.get(part.id) is some(own) and own.wholes.has(id))
    or (board.is_split_off(part)
      and part.split_from is some(from)
      and board.work.get(from) is some(whole)
      and (id == from or whole.wholes.has(id)))
}

spec fn inherits(board: Board, part: Part, take_id: TakeId) -> Bool {
  (board.work.get(part.id) is some(own)
      and own.content == part.content
      and own.accepted.has(take_id))
    or (board.is_split_off(part)
      and part.split_from is some(from)
      and board.work.get(from) is some(whole)
      and whole.content.includes(part.content)
      and whole.accepted.has(take_id))
}

spec fn is_carried(board: Board, part: Part, work: Work) -> Bool {
  identical(work.content, part.content)
    and work.eighths == part.eighths
    and (every id: PartId { work.wholes.has(id) == descends_from(board, part, id) })
    and every take_id: TakeId { work.accepted.has(take_id) == inherits(board, part, take_id) }
}

// `now` is `was` with each part of `script` carried into it, and every other part as it was.
spec fn is_revised(was: Board, script: Script, now: Board) -> Bool {
  identical(now.takes, was.takes)
    and are_all_joins_carried(was, script, now.work, now.joins)
    and (every part in script.parts {
      now.work.get(part.id) is some(work) and is_carried(was, part, work)
    })
    and every id: PartId {
      script.has(id) or identical(now.work.get(id), was.work.get(id))
    }
}

// `work` is the board's, with wholes credited for their pieces.
spec fn is_credited(board: Board, work: Map<PartId, Work>) -> Bool {
  (every id: PartId { work.has(id) == board.work.has(id) }) and every id, was in board.work {
    work.get(id) is some(now)
      and only_gains(was, now)
      and (identical(now, was) or not (board.script.has(id) or is_plain(board.work, id)))
      and every take_id in now.accepted {
        was.accepted.has(take_id) or may_gain(board, id, was, take_id)
      }
  }
}

spec fn is_credited_board(was: Board, now: Board) -> Bool {
  identical(now.script, was.script)
    and identical(now.takes, was.takes)
    and identical(now.joins, was.joins)
    and is_credited(was, now.work)
}

// A revision's two steps.
spec fn goes_through(was: Board, between: Board, script: Script, now: Board) -> Bool {
  is_credited_board(was, between)
    and identical(now.script, script)
    and is_revised(between, script, now)
    and every part in script.parts { names_its_whole(between, part) }
}

spec fn may_gain(board: Board, id: PartId, work: Work, take_id: TakeId) -> Bool {
  board.takes.get(take_id) is some(footage)
    and footage.shows(id, work)
    and is_backed(board.work, take_id, work.content)
}

// ## Of a review

pub spec fn is_in_take(board: Board, footage: Take, id: PartId) -> Bool {
  board.work.get(id) is some(work) and (id == footage.part or work.wholes.has(footage.part))
}

pub spec fn differs_only_in(take_id: TakeId, was: Work, now: Work) -> Bool {
  identical(now.content, was.content)
    and now.eighths == was.eighths
    and now.wholes == was.wholes
    and every other: TakeId {
      other == take_id
        or (now.accepted.has(other) == was.accepted.has(other)
          and now.rejected.has(other) == was.rejected.has(other))
    }
}

// Whether a join may have the take `other` as accepted after this verdict, given whether it `did`.
pub spec fn may_rely_on(
  take_id: TakeId,
  verdict: Verdict,
  piece: PartId?,
  other: TakeId,
  did: Bool,
) -> Bool {
  if other != take_id { did } else { verdict is :accept or (did and piece is not none) }
}

spec fn are_judged(
  take_id: TakeId,
  verdict: Verdict,
  piece: PartId?,
  was: [Join]?,
  now: [Join]?,
) -> Bool {
  every other: TakeId {
    not any_relies_on(now, other)
      or may_rely_on(take_id, verdict, piece, other, any_relies_on(was, other))
  }
}

// Which parts a verdict is about, by README.md and NOTES.md.
pub spec fn is_about(
  board: Board,
  take_id: TakeId,
  verdict: Verdict,
  piece: PartId?,
  id: PartId,
) -> Bool {
  footage = board.takes.get(take_id) else return false
  judged: PartId = piece else footage.part
  named = board.work.get(judged) else return false
  work = board.work.get(id) else return false
  is_inside = id == judged or work.wholes.has(judged)
  if verdict is :accept {
    return is_inside
      and footage.shows(id, work)
      and (judged == footage.part or named.content.includes(work.content))
  }

  may_be_the_same = named.content.dialogue.size == 0
    or work.content.dialogue.size == 0
    or find_run(footage.content.dialogue, named.content.dialogue) is none
    or any line in named.content.dialogue { work.content.dialogue.has(line) }
  is_inside
    or named.wholes.has(id)
    or (footage.shows(id, work)
      and may_be_the_same
      and not (board.script.has(judged) and board.script.has(id)))
}
