// Facts that the board's proofs need.
part of board

proof fn fewer_parts_use_fewer_lines(
  footage: Take,
  parts: [Part],
  more: fn(Part) -> Bool,
  fewer: fn(Part) -> Bool,
) {
  require every part in parts { more(part) or not fewer(part) }
  require uses_no_line_twice(footage, parts.filter(more))
  claim uses_no_line_twice(footage, parts.filter(fewer))
}

proof fn verdict_keeps_footage(footage: Take, id: PartId, take_id: TakeId, was: Work, now: Work) {
  require differs_only_in(take_id, was, now)
  claim footage.shows(id, was) == footage.shows(id, now)
}

proof fn verdict_keeps_marks_fitting(
  was: Board,
  now: Board,
  take_id: TakeId,
  verdict: Verdict,
  piece: PartId?,
) {
  require identical(now.takes, was.takes)
  require every id, after in now.work {
    was.work.get(id) is some(work)
      and differs_only_in(take_id, work, after)
      and (not after.accepted.has(take_id)
        or work.accepted.has(take_id)
        or (verdict is :accept and is_about(was, take_id, verdict, piece, id)))
  }

  claim if marks_fit(was) { marks_fit(now) }
}

proof fn retake_finishes_nothing(was: Board, now: Board, take_id: TakeId, part: Part) {
  require identical(now.takes, was.takes), is_tracked(was.work, part), not was.is_finished(part)
  require now.work.get(part.id) is some(work)
    and differs_only_in(take_id, was.work[part.id], work)
    and (was.work[part.id].accepted.has(take_id) or not work.accepted.has(take_id))
  require not is_made_up(now.joins.get(part.id), part.content, now.takes)
  claim not now.is_finished(part)

  finished_by_either(now, part)
}

// A verdict can only finish more parts with its own take, and only those that were checked.
proof fn verdict_counts_no_line_twice(
  was: Board,
  now: Board,
  take_id: TakeId,
  verdict: Verdict,
  judged: PartId,
) {
  require identical(now.takes, was.takes),
    identical(now.script, was.script),
    was.takes.has(take_id),
    was.work.has(judged)
  require every id, work in was.work {
    now.work.get(id) is some(after) and differs_only_in(take_id, work, after)
  }

  require every part in was.script.parts {
    not now.work[part.id].accepted.has(take_id)
      or was.work[part.id].accepted.has(take_id)
      or (verdict is :accept and was.acceptance_reaches(was.takes[take_id], judged, part.id))
  }

  require verdict is :retake
    or uses_no_line_twice(
      was.takes[take_id],
      was.finished_if_accepted(take_id, was.takes[take_id], judged),
    )
  require counts_no_line_twice(was)
  claim counts_no_line_twice(now)

  prove every id, footage in now.takes {
    uses_no_line_twice(footage, finished_by(id, footage, now.script, now.work))
  } by {
    prove every part in was.script.parts {
      if finishes(id, footage, part, now.work) {
        finishes(id, footage, part, was.work)
          or (id == take_id
            and verdict is :accept
            and was.acceptance_reaches(footage, judged, part.id))
      }
    } by {
      verdict_keeps_footage(footage, part.id, take_id, was.work[part.id], now.work[part.id])
    }

    if id == take_id and verdict is :accept {
      only_checked_parts_finish(was, now.work, id, footage, judged)
    } else {
      no_more_parts_finish(was, now.work, id, footage)
    }
  }
}

proof fn only_checked_parts_finish(
  was: Board,
  work: Map<PartId, Work>,
  id: TakeId,
  footage: Take,
  judged: PartId,
) {
  require uses_no_line_twice(footage, was.finished_if_accepted(id, footage, judged))
  require every part in was.script.parts {
    was.acceptance_reaches(footage, judged, part.id)
      or finishes(id, footage, part, was.work)
      or not finishes(id, footage, part, work)
  }

  claim uses_no_line_twice(footage, finished_by(id, footage, was.script, work))

  fewer_parts_use_fewer_lines(
    footage,
    was.script.parts,
    part => was.acceptance_reaches(footage, judged, part.id)
      or finishes(id, footage, part, was.work),
    part => finishes(id, footage, part, work),
  )
}

proof fn no_more_parts_finish(was: Board, work: Map<PartId, Work>, id: TakeId, footage: Take) {
  require uses_no_line_twice(footage, finished_by(id, footage, was.script, was.work))
  require every part in was.script.parts {
    finishes(id, footage, part, was.work) or not finishes(id, footage, part, work)
  }

  claim uses_no_line_twice(footage, finished_by(id, footage, was.script, work))

  fewer_parts_use_fewer_lines(
    footage,
    was.script.parts,
    part => finishes(id, footage, part, was.work),
    part => finishes(id, footage, part, work),
  )
}

proof fn includes_has_lines(outer: Content, inner: Content) {
  claim if outer.includes(inner) {
    every line in inner.dialogue { outer.dialogue.has(line) }
  }
}

proof fn includes_is_transitive(outer: Content, middle: Content, inner: Content) {
  claim if outer.includes(middle) and middle.includes(inner) { outer.includes(inner) }

  if find_run(outer.dialogue, middle.dialogue) is some(first)
      and find_run(middle.dialogue, inner.dialogue) is some(second) {
    prove is_run_at(outer.dialogue, inner.dialogue, first + second)
  }
}

proof fn accepted_pieces_back_their_whole(
  board: Board,
  pieces: [Part],
  whole: Content,
  take_id: TakeId,
) {
  require every piece in pieces { is_tracked(board.work, piece) }
  claim if pieces.size > 0
      and (every piece in pieces { board.work[piece.id].accepted.has(take_id) })
      and every line: Line { uses_of(line, pieces) == whole.dialogue.count_of(line) } {
    is_backed(board.work, take_id, whole)
  }
}

// ## Fair splits

proof fn crediting_keeps_a_script_fair(was: Board, now: Board, script: Script) {
  require is_credited_board(was, now)
  claim if is_fair(was, script) { is_fair(now, script) }

  prove every part: Part { now.is_split_off(part) == was.is_split_off(part) }
  prove every part: Part {
    every id: PartId { descends_from(now, part, id) == descends_from(was, part, id) }
  }

  prove every id: PartId { length_from(now, script, id) == length_from(was, script, id) }
  prove every part: Part { names_its_whole(now, part) == names_its_whole(was, part) }
  prove every a: Part {
    every b: Part { are_related(now, a, b) == are_related(was, a, b) }
  }
}

proof fn line_of_one_part(line: Line, parts: [Part], keep: fn(Part) -> Bool, limit: Int) {
  require limit >= 0,
    every part in parts {
      not keep(part) or part.content.dialogue.count_of(line) <= limit
    }

  require every i in 0..parts.size {
    every j in 0..i {
      not (keep(parts[i])
        and keep(parts[j])
        and parts[i].content.dialogue.has(line)
        and parts[j].content.dialogue.has(line))
    }
  }

  claim uses_of(line, parts.filter(keep)) <= limit

  if parts.last() is some(last) {
    earlier = parts[..parts.size - 1]
    if keep(last) and last.content.dialogue.has(line) {
      line_of_one_part(line, earlier, keep, 0)
    } else {
      line_of_one_part(line, earlier, keep, limit)
    }
  }
}

proof fn fair_splits_use_no_line_twice(board: Board, script: Script, work: Map<PartId, Work>) {
  require every part in script.parts {
    work.get(part.id) is some(carried) and is_carried(board, part, carried)
  }

  claim if is_fair(board, script) {
    every id, footage in board.takes {
      uses_no_line_twice(footage, finished_by(id, footage, script, work))
    }
  }

  if is_fair(board, script) {
    prove every id, footage in board.takes {
      every line: Line {
        uses_of(line, finished_by(id, footage, script, work))
          <= footage.content.dialogue.count_of(line)
      }
    } by {
      take_has_each_line(board, script, work, id, footage, line)
    }
  }
}

proof fn take_has_each_line(
  board: Board,
  script: Script,
  work: Map<PartId, Work>,
  id: TakeId,
  footage: Take,
  line: Line,
) {
  require every part in script.parts {
    work.get(part.id) is some(carried) and is_carried(board, part, carried)
  }

  require every a in script.parts {
    every b in script.parts {
      a.id == b.id or not share_a_line(a, b) or not are_related(board, a, b)
    }
  }

  claim uses_of(line, finished_by(id, footage, script, work))
    <= footage.content.dialogue.count_of(line)

  limit = footage.content.dialogue.count_of(line)

  line_of_one_part(line, script.parts, part => finishes(id, footage, part, work), limit)
}

proof fn piece_has_each_line(
  board: Board,
  script: Script,
  work: Map<PartId, Work>,
  id: PartId,
  take_id: TakeId,
  line: Line,
) {
  require work.has(id)
  require every part in script.parts {
    work.get(part.id) is some(carried) and is_carried(board, part, carried)
  }

  require every a in script.parts {
    every b in script.parts {
      a.id == b.id or not share_a_line(a, b) or not are_related(board, a, b)
    }
  }

  claim uses_of(line, script.parts.filter(part => is_heir(part, id, take_id, work)))
    <= work[id].content.dialogue.count_of(line)

  limit = work[id].content.dialogue.count_of(line)

  line_of_one_part(line, script.parts, part => is_heir(part, id, take_id, work), limit)
}

proof fn fair_splits_have_room(board: Board, script: Script, work: Map<PartId, Work>) {
  require every part in script.parts {
    work.get(part.id) is some(carried) and is_carried(board, part, carried)
  }

  require every id: PartId {
    script.has(id) or identical(work.get(id), board.work.get(id))
  }

  claim if is_fair(board, script) {
    every part in script.parts { has_room(board, part, script, work) }
  }

  prove every id: PartId {
    pieces_of(id, script, work).sum(piece => piece.eighths) <= length_from(board, script, id)
  }
}

// ## What a revision keeps

proof fn revising_accepts_nothing_new(was: Board, between: Board, script: Script, now: Board) {
  require goes_through(was, between, script, now)
  claim accepts_nothing_new(was.work, now.work)

  prove accepts_nothing_new(was.work, between.work)
  prove every part in script.parts {
    every take_id in now.work[part.id].accepted { is_backed(was.work, take_id, part.content) }
  } by {
    if part.split_from is some(id) and between.work.get(id) is some(whole) {
      includes_has_lines(whole.content, part.content)
    }
  }
}

proof fn revising_keeps_marks_fitting(was: Board, between: Board, script: Script, now: Board) {
  require goes_through(was, between, script, now)
  claim if marks_fit(was) { marks_fit(now) }

  if marks_fit(was) {
    prove marks_fit(between)
    prove every part in script.parts {
      every take_id in now.work[part.id].accepted {
        now.takes.get(take_id) is some(footage) and footage.shows(part.id, now.work[part.id])
      }
    } by {
      if now.takes.get(take_id) is some(footage) {
        carrying_keeps_footage(between, part, now.work[part.id], footage)
      }
    }
  }
}

// Footage that shows a part still does once it's carried, and shows its unchanged pieces too.
proof fn carrying_keeps_footage(board: Board, part: Part, carried: Work, footage: Take) {
  require is_carried(board, part, carried)
  claim if is_tracked(board.work, part) and footage.shows(part.id, board.work[part.id]) {
    footage.shows(part.id, carried)
  }

  claim if board.is_split_off(part)
      and part.split_from is some(id)
      and board.work.get(id) is some(whole)
      and whole.content.includes(part.content)
      and footage.shows(id, whole) {
    footage.shows(part.id, carried)
  }

  if part.split_from is some(id) and board.work.get(id) is some(whole) {
    includes_is_transitive(footage.content, whole.content, part.content)
  }
}

proof fn carrying_leaves_plain(board: Board, script: Script, work: Map<PartId, Work>, part: Part) {
  require every other in script.parts {
    work.get(other.id) is some(carried) and is_carried(board, other, carried)
  }

  require every id: PartId {
    script.has(id) or identical(work.get(id), board.work.get(id))
  }

  require any written in script.parts { identical(written, part) }
  claim if is_plain(board.work, part.id) and part.split_from is none { is_plain(work, part.id) }

  if is_plain(board.work, part.id) and part.split_from is none {
    prove every id: PartId { not descends_from(board, part, id) }
    prove work[part.id].wholes.size == 0 by {
      if work[part.id].wholes.first() is some(id) { prove work[part.id].wholes.has(id) }
    }

    prove every other in script.parts { not descends_from(board, other, part.id) }
  }
}

proof fn crediting_leaves_plain(was: Board, now: Board, id: PartId) {
  require is_credited_board(was, now)
  claim if is_plain(was.work, id) { is_plain(now.work, id) }
}

// What `is_finished` comes to.
proof fn finished_by_either(board: Board, part: Part) {
  claim board.is_finished(part)
    == (is_tracked(board.work, part)
      and (board.work[part.id].is_finished_by_one_take(part.id, board.takes)
        or is_made_up(board.joins.get(part.id), part.content, board.takes)))
}

// Whether a part is finished depends only on its id, its pages and the work that's kept for it.
pub proof fn is_as_finished(was: Board, now: Board, part: Part) {
  require identical(now.takes, was.takes),
    identical(now.work.get(part.id), was.work.get(part.id)),
    identical(now.joins.get(part.id), was.joins.get(part.id))
  claim every same: Part {
    if same.id == part.id and same.content == part.content {
      now.is_finished(same) == was.is_finished(part)
    }
  } by {
    finished_by_either(was, part)
    finished_by_either(now, same)
  }
}

proof fn own_work_is_kept(was: Board, between: Board, script: Script, now: Board, part: Part) {
  require goes_through(was, between, script, now),
    any written in script.parts { identical(written, part) }
  require (was.script.has(part.id) and not is_tracked(was.work, part))
    or is_plain(was.work, part.id)
  claim now.is_finished(part) == was.is_finished(part)

  (before, after) = (was.work[part.id], now.work[part.id])
  finished_by_either(was, part)
  finished_by_either(now, part)
  crediting_leaves_plain(was, between, part.id)
  prove identical(between.work[part.id], before) and not between.is_split_off(part)
  prove are_joins_carried(between, was.joins, part, after, now.joins.get(part.id))
  prove if is_plain(was.work, part.id) { part.split_from is none }
  if before.content == part.content {
    prove every take_id: TakeId { after.accepted.has(take_id) == before.accepted.has(take_id) }
    prove every _, footage in was.takes {
      footage.shows(part.id, after) == footage.shows(part.id, before)
    }

    prove after.is_finished_by_one_take(part.id, was.takes)
      == before.is_finished_by_one_take(part.id, was.takes)
  } else {
    prove every take_id: TakeId { not after.accepted.has(take_id) }
    prove not after.is_finished_by_one_take(part.id, was.takes)
    prove not is_made_up(now.joins.get(part.id), part.content, was.takes)
  }
}

proof fn moved_part_gains_nothing(
  was: Board,
  between: Board,
  script: Script,
  now: Board,
  part: Part,
) {
  require goes_through(was, between, script, now),
    only_moves(was.script, script),
    any written in script.parts { identical(written, part) }
  claim was.is_finished(part) or not now.is_finished(part)

  (before, after) = (was.work[part.id], now.work[part.id])
  prove was.script.has(part.id) and is_tracked(was.work, part)
  prove identical(between.work[part.id], before) and not between.is_split_off(part)
  prove every take_id: TakeId { after.accepted.has(take_id) == before.accepted.has(take_id) }
  prove every _, footage in was.takes {
    footage.shows(part.id, after) == footage.shows(part.id, before)
  }

  prove after.is_finished_by_one_take(part.id, was.takes)
    == before.is_finished_by_one_take(part.id, was.takes)
}

proof fn finished_stays_finished(
  was: Board,
  between: Board,
  script: Script,
  now: Board,
  part: Part,
) {
  require goes_through(was, between, script, now),
    was.is_finished(part),
    is_left_unchanged(part, script)
  claim now.is_finished(part)

  (before, after) = (was.work[part.id], now.work[part.id])
  prove every _, footage in was.takes {
    footage.shows(part.id, between.work[part.id]) == footage.shows(part.id, before)
  }

  if script.parts.first_where(other => other.id == part.id) is some(written) {
    prove is_tracked(between.work, written)
    prove every _, footage in was.takes {
      if footage.shows(part.id, before) { footage.shows(part.id, after) }
    } by {
      carrying_keeps_footage(between, written, after, footage)
    }

    prove are_joins_carried(between, was.joins, written, after, now.joins.get(part.id))
    prove is_made_up(now.joins.get(part.id), part.content, was.takes)
      == is_made_up(now.joins.get(part.id), written.content, was.takes)
    prove is_made_up(was.joins.get(part.id), part.content, was.takes)
      == is_made_up(was.joins.get(part.id), written.content, was.takes)
  }

  prove every take_id in before.accepted { after.accepted.has(take_id) }
  prove is_tracked(now.work, part)
  prove if before.is_finished_by_one_take(part.id, was.takes) {
    after.is_finished_by_one_take(part.id, was.takes)
  }

  prove if is_made_up(was.joins.get(part.id), part.content, was.takes) {
    after.is_finished_by_one_take(part.id, was.takes)
      or is_made_up(now.joins.get(part.id), part.content, was.takes)
  }

  finished_by_either(was, part)
  finished_by_either(now, part)
}

proof fn plain_stays_plain(was: Board, between: Board, script: Script, now: Board, id: PartId) {
  require goes_through(was, between, script, now), is_plain(was.work, id), not mentions(script, id)
  claim is_left_alone(was, now, id)

  crediting_leaves_plain(was, between, id)
  prove every part in script.parts { not descends_from(between, part, id) }
}

proof fn piece_of_finished_is_finished(
  was: Board,
  between: Board,
  script: Script,
  now: Board,
  whole: Part,
  piece: Part,
) {
  require goes_through(was, between, script, now),
    was.script.parts.has(whole),
    was.is_finished(whole)
  require any written in script.parts { identical(written, piece) },
    is_cut_from(whole, piece),
    not was.script.has(piece.id)
  claim now.is_finished(piece)

  (before, after) = (was.work[whole.id], now.work[piece.id])
  prove identical(between.work[whole.id], before) and between.is_split_off(piece)
  prove before.content.includes(piece.content)
  prove every _, footage in was.takes {
    if footage.shows(whole.id, before) { footage.shows(piece.id, after) }
  } by {
    carrying_keeps_footage(between, piece, after, footage)
  }

  prove was.script.has(whole.id)
  prove is_made_up(was.joins.get(whole.id), whole.content, was.takes)
    == is_made_up(was.joins.get(whole.id), before.content, was.takes)
  finished_by_either(was, whole)
}

proof fn credited_whole_is_finished(
  was: Board,
  between: Board,
  script: Script,
  now: Board,
  whole: Part,
  take_id: TakeId,
) {
  require goes_through(was, between, script, now),
    any written in script.parts { identical(written, whole) },
    is_tracked(was.work, whole)
  require is_accepted_in_pieces(was, whole.id, take_id),
    between.work[whole.id].accepted.has(take_id)
  claim now.is_finished(whole)

  prove was.takes[take_id].shows(whole.id, between.work[whole.id])

  carrying_keeps_footage(between, whole, now.work[whole.id], was.takes[take_id])
  prove now.work[whole.id].accepted.has(take_id)
}

// ## Joins

proof fn complete_has_every_line(join: Join, content: Content, takes: Map<TakeId, Take>) {
  claim if join.content == content and is_complete(join, takes) {
    has_every_line(join, content, takes)
  }

  if join.content == content and is_complete(join, takes) {
    prove is_accepted_stretch(join.stretches[0], join.content, takes)
    prove every stretch in join.stretches {
      every _, footage in takes {
        every at in stretch.from..stretch.to {
          if footage.has_stretch(join.content, stretch) {
            footage.content.dialogue.has(content.dialogue[at])
          }
        }
      }
    }
  }
}

proof fn more_acceptances_stay_complete(was: Join, now: Join, takes: Map<TakeId, Take>) {
  require now.content == was.content, now.stretches.size == was.stretches.size
  require every at, stretch in was.stretches {
    now.stretches[at].from == stretch.from
      and now.stretches[at].to == stretch.to
      and every id in stretch.accepted { now.stretches[at].accepted.has(id) }
  }

  claim if is_complete(was, takes) { is_complete(now, takes) }

  if is_complete(was, takes) {
    prove every at, stretch in now.stretches {
      is_accepted_stretch(stretch, now.content, takes)
    } by {
      prove is_accepted_stretch(was.stretches[at], was.content, takes)
      prove every _, footage in takes {
        footage.has_stretch(was.content, was.stretches[at])
          == footage.has_stretch(now.content, stretch)
      }
    }
  }
}

proof fn clipping_keeps_footage(
  footage: Take,
  whole: Content,
  piece: Content,
  start: Int,
  stretch: Stretch,
) {
  require whole.looks_like(piece), is_run_at(whole.dialogue, piece.dialogue, start)
  claim if footage.has_stretch(whole, stretch) {
    footage.has_stretch(piece, stretch.clipped(start, start + piece.dialogue.size))
  }

  clipped = stretch.clipped(start, start + piece.dialogue.size)
  if footage.has_stretch(whole, stretch)
      and find_run(footage.content.dialogue, whole.dialogue[stretch.from..stretch.to])
        is some(first) {
    offset = if clipped.from == clipped.to {
      0
    } else {
      first + start + clipped.from - stretch.from
    }

    prove is_run_at(footage.content.dialogue, piece.dialogue[clipped.from..clipped.to], offset)
  }
}

proof fn narrowing_stays_complete(whole: Join, piece: Join, start: Int, takes: Map<TakeId, Take>) {
  require whole.content.looks_like(piece.content),
    is_run_at(whole.content.dialogue, piece.content.dialogue, start)

  spec end = start + piece.content.dialogue.size

  require every stretch in piece.stretches {
    any source in whole.stretches {
      stretch == source.clipped(start, end) or stretch == source.without_lines()
    }
  }

  require every source in whole.stretches {
    not source.may_overlap(start, end) or piece.stretches.has(source.clipped(start, end))
  }

  claim if is_complete(whole, takes) { is_complete(piece, takes) }

  if is_complete(whole, takes) {
    prove every source in whole.stretches {
      is_accepted_stretch(source.clipped(start, end), piece.content, takes)
    } by {
      prove every _, footage in takes {
        if footage.has_stretch(whole.content, source) {
          footage.has_stretch(piece.content, source.clipped(start, end))
        }
      } by {
        clipping_keeps_footage(footage, whole.content, piece.content, start, source)
      }
    }

    prove every at in 0..piece.content.dialogue.size {
      any stretch in piece.stretches { stretch.from <= at < stretch.to }
    } by {
      prove any source in whole.stretches { source.from <= start + at < source.to }
    }
  }
}
