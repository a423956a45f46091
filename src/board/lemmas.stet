// Facts that the board's proofs need.
part of board

proof fn fewer_parts_use_fewer_lines(
  footage: Take,
  parts: [Part],
  more: fn(Part) -> Bool,
  fewer: fn(Part) -> Bool,
) {
  require every part in parts { more(part) or not fewer(part) }
  require uses_no_line_twice(footage, parts.filter(more))
  claim uses_no_line_twice(footage, parts.filter(fewer))
}

proof fn verdict_keeps_footage(footage: Take, id: PartId, take_id: TakeId, was: Work, now: Work) {
  require differs_only_in(take_id, was, now)
  claim footage.shows(id, was) == footage.shows(id, now)
}

// A verdict can only finish more parts with its own take, and only those that were checked.
proof fn verdict_counts_no_line_twice(
  was: Board,
  now: Board,
  take_id: TakeId,
  verdict: Verdict,
  judged: PartId,
) {
  require identical(now.takes, was.takes),
    identical(now.script, was.script),
    was.takes.has(take_id),
    was.work.has(judged)
  require every id, work in was.work {
    now.work.get(id) is some(after) and differs_only_in(take_id, work, after)
  }

  require every part in was.script.parts {
    not now.work[part.id].accepted.has(take_id)
      or was.work[part.id].accepted.has(take_id)
      or (verdict is :accept and was.acceptance_reaches(was.takes[take_id], judged, part.id))
  }

  require verdict is :retake
    or uses_no_line_twice(
      was.takes[take_id],
      was.finished_if_accepted(take_id, was.takes[take_id], judged),
    )
  require counts_no_line_twice(was)
  claim counts_no_line_twice(now)

  prove every id, footage in now.takes {
    uses_no_line_twice(footage, finished_by(id, footage, now.script, now.work))
  } by {
    prove every part in was.script.parts {
      if finishes(id, footage, part, now.work) {
        finishes(id, footage, part, was.work)
          or (id == take_id
            and verdict is :accept
            and was.acceptance_reaches(footage, judged, part.id))
      }
    } by {
      verdict_keeps_footage(footage, part.id, take_id, was.work[part.id], now.work[part.id])
    }

    if id == take_id and verdict is :accept {
      only_checked_parts_finish(was, now.work, id, footage, judged)
    } else {
      no_more_parts_finish(was, now.work, id, footage)
    }
  }
}

proof fn only_checked_parts_finish(
  was: Board,
  work: Map<PartId, Work>,
  id: TakeId,
  footage: Take,
  judged: PartId,
) {
  require uses_no_line_twice(footage, was.finished_if_accepted(id, footage, judged))
  require every part in was.script.parts {
    was.acceptance_reaches(footage, judged, part.id)
      or finishes(id, footage, part, was.work)
      or not finishes(id, footage, part, work)
  }

  claim uses_no_line_twice(footage, finished_by(id, footage, was.script, work))

  fewer_parts_use_fewer_lines(
    footage,
    was.script.parts,
    part => was.acceptance_reaches(footage, judged, part.id)
      or finishes(id, footage, part, was.work),
    part => finishes(id, footage, part, work),
  )
}

proof fn no_more_parts_finish(was: Board, work: Map<PartId, Work>, id: TakeId, footage: Take) {
  require uses_no_line_twice(footage, finished_by(id, footage, was.script, was.work))
  require every part in was.script.parts {
    finishes(id, footage, part, was.work) or not finishes(id, footage, part, work)
  }

  claim uses_no_line_twice(footage, finished_by(id, footage, was.script, work))

  fewer_parts_use_fewer_lines(
    footage,
    was.script.parts,
    part => finishes(id, footage, part, was.work),
    part => finishes(id, footage, part, work),
  )
}

proof fn includes_has_lines(outer: Content, inner: Content) {
  claim if outer.includes(inner) {
    every line in inner.dialogue { outer.dialogue.has(line) }
  }
}

proof fn includes_is_transitive(outer: Content, middle: Content, inner: Content) {
  claim if outer.includes(middle) and middle.includes(inner) { outer.includes(inner) }

  if find_run(outer.dialogue, middle.dialogue) is some(first)
      and find_run(middle.dialogue, inner.dialogue) is some(second) {
    prove is_run_at(outer.dialogue, inner.dialogue, first + second)
  }
}

proof fn accepted_pieces_back_their_whole(
  board: Board,
  pieces: [Part],
  whole: Content,
  take_id: TakeId,
) {
  require every piece in pieces { is_tracked(board.work, piece) }
  claim if pieces.size > 0
      and (every piece in pieces { board.work[piece.id].accepted.has(take_id) })
      and every line: Line { uses_of(line, pieces) == whole.dialogue.count_of(line) } {
    is_backed(board.work, take_id, whole)
  }
}

// ## Fair splits

proof fn crediting_keeps_a_script_fair(was: Board, now: Board, script: Script) {
  require is_credited_board(was, now)
  claim if is_fair(was, script) { is_fair(now, script) }

  prove every part: Part { now.is_split_off(part) == was.is_split_off(part) }
  prove every part: Part {
    every id: PartId { descends_from(now, part, id) == descends_from(was, part, id) }
  }

  prove every id: PartId { length_from(now, script, id) == length_from(was, script, id) }
  prove every part: Part { names_its_whole(now, part) == names_its_whole(was, part) }
  prove every a: Part {
    every b: Part { are_related(now, a, b) == are_related(was, a, b) }
  }
}

proof fn line_of_one_part(line: Line, parts: [Part], keep: fn(Part) -> Bool, limit: Int) {
  require limit >= 0,
    every part in parts {
      not keep(part) or part.content.dialogue.count_of(line) <= limit
    }

  require every i in 0..parts.size {
    every j in 0..i {
      not (keep(parts[i])
        and keep(parts[j])
        and parts[i].content.dialogue.has(line)
        and parts[j].content.dialogue.has(line))
    }
  }

  claim uses_of(line, parts.filter(keep)) <= limit

  if parts.last() is some(last) {
    earlier = parts[..parts.size - 1]
    if keep(last) and last.content.dialogue.has(line) {
      line_of_one_part(line, earlier, keep, 0)
    } else {
      line_of_one_part(line, earlier, keep, limit)
    }
  }
}

proof fn fair_splits_use_no_line_twice(board: Board, script: Script, work: Map<PartId, Work>) {
  require every part in script.parts {
    work.get(part.id) is some(carried) and is_carried(board, part, carried)
  }

  claim if is_fair(board, script) {
    every id, footage in board.takes {
      uses_no_line_twice(footage, finished_by(id, footage, script, work))
    }
  }

  if is_fair(board, script) {
    prove every id, footage in board.takes {
      every line: Line {
        uses_of(line, finished_by(id, footage, script, work))
          <= footage.content.dialogue.count_of(line)
      }
    } by {
      take_has_each_line(board, script, work, id, footage, line)
    }
  }
}

proof fn take_has_each_line(
  board: Board,
  script: Script,
  work: Map<PartId, Work>,
  id: TakeId,
  footage: Take,
  line: Line,
) {
  require every part in script.parts {
    work.get(part.id) is some(carried) and is_carried(board, part, carried)
  }

  require every a in script.parts {
    every b in script.parts {
      a.id == b.id or not share_a_line(a, b) or not are_related(board, a, b)
    }
  }

  claim uses_of(line, finished_by(id, footage, script, work))
    <= footage.content.dialogue.count_of(line)

  limit = footage.content.dialogue.count_of(line)

  line_of_one_part(line, script.parts, part => finishes(id, footage, part, work), limit)
}

proof fn fair_splits_have_room(board: Board, script: Script, work: Map<PartId, Work>) {
  require every part in script.parts {
    work.get(part.id) is some(carried) and is_carried(board, part, carried)
  }

  require every id: PartId {
    script.has(id) or identical(work.get(id), board.work.get(id))
  }

  claim if is_fair(board, script) {
    every part in script.parts { has_room(board, part, script, work) }
  }

  prove every id: PartId {
    pieces_of(id, script, work).sum(piece => piece.eighths) <= length_from(board, script, id)
  }
}

// ## What a revision keeps

proof fn revising_accepts_nothing_new(was: Board, between: Board, script: Script, now: Board) {
  require goes_through(was, between, script, now)
  claim accepts_nothing_new(was.work, now.work)

  prove accepts_nothing_new(was.work, between.work)
  prove every part in script.parts {
    every take_id in now.work[part.id].accepted { is_backed(was.work, take_id, part.content) }
  } by {
    if part.split_from is some(id) and between.work.get(id) is some(whole) {
      includes_has_lines(whole.content, part.content)
    }
  }
}

proof fn revising_keeps_marks_fitting(was: Board, between: Board, script: Script, now: Board) {
  require goes_through(was, between, script, now)
  claim if marks_fit(was) { marks_fit(now) }

  if marks_fit(was) {
    prove marks_fit(between)
    prove every part in script.parts {
      every take_id in now.work[part.id].accepted {
        now.takes.get(take_id) is some(footage) and footage.shows(part.id, now.work[part.id])
      }
    } by {
      if now.takes.get(take_id) is some(footage) {
        carrying_keeps_footage(between, part, now.work[part.id], footage)
      }
    }
  }
}

// Footage that shows a part still does once it's carried, and shows its unchanged pieces too.
proof fn carrying_keeps_footage(board: Board, part: Part, carried: Work, footage: Take) {
  require is_carried(board, part, carried)
  claim if is_tracked(board.work, part) and footage.shows(part.id, board.work[part.id]) {
    footage.shows(part.id, carried)
  }

  claim if board.is_split_off(part)
      and part.split_from is some(id)
      and board.work.get(id) is some(whole)
      and whole.content.includes(part.content)
      and footage.shows(id, whole) {
    footage.shows(part.id, carried)
  }

  if part.split_from is some(id) and board.work.get(id) is some(whole) {
    includes_is_transitive(footage.content, whole.content, part.content)
  }
}

proof fn own_work_is_kept(was: Board, between: Board, script: Script, now: Board, part: Part) {
  require goes_through(was, between, script, now), script.parts.has(part)
  require was.script.has(part.id) or is_plain(was.work, part.id)
  claim now.is_finished(part) == was.is_finished(part)

  (before, after) = (was.work[part.id], now.work[part.id])
  prove identical(between.work[part.id], before) and not between.is_split_off(part)
  if before.content == part.content {
    prove every take_id: TakeId { after.accepted.has(take_id) == before.accepted.has(take_id) }
    prove every _, footage in was.takes {
      footage.shows(part.id, after) == footage.shows(part.id, before)
    }
  } else {
    prove every take_id: TakeId { not after.accepted.has(take_id) }
  }
}

proof fn finished_stays_finished(
  was: Board,
  between: Board,
  script: Script,
  now: Board,
  part: Part,
) {
  require goes_through(was, between, script, now),
    was.is_finished(part),
    is_left_unchanged(part, script)
  claim now.is_finished(part)

  (before, after) = (was.work[part.id], now.work[part.id])
  prove every _, footage in was.takes {
    footage.shows(part.id, between.work[part.id]) == footage.shows(part.id, before)
  }

  if script.parts.first_where(other => other.id == part.id) is some(written) {
    prove is_tracked(between.work, written)
    prove every _, footage in was.takes {
      if footage.shows(part.id, before) { footage.shows(part.id, after) }
    } by {
      carrying_keeps_footage(between, written, after, footage)
    }
  }

  prove every take_id in before.accepted { after.accepted.has(take_id) }
}

proof fn plain_stays_plain(was: Board, between: Board, script: Script, now: Board, id: PartId) {
  require goes_through(was, between, script, now), is_plain(was.work, id), not mentions(script, id)
  claim is_plain(now.work, id) and identical(now.work.get(id), was.work.get(id))

  prove is_plain(between.work, id)
  prove every part in script.parts { not descends_from(between, part, id) }
}

proof fn piece_of_finished_is_finished(
  was: Board,
  between: Board,
  script: Script,
  now: Board,
  whole: Part,
  piece: Part,
) {
  require goes_through(was, between, script, now),
    was.script.parts.has(whole),
    was.is_finished(whole)
  require any written in script.parts { identical(written, piece) },
    is_cut_from(whole, piece),
    not was.script.has(piece.id)
  claim now.is_finished(piece)

  (before, after) = (was.work[whole.id], now.work[piece.id])
  prove identical(between.work[whole.id], before) and between.is_split_off(piece)
  prove before.content.includes(piece.content)
  prove every take_id in before.accepted { after.accepted.has(take_id) }
  prove every _, footage in was.takes {
    if footage.shows(whole.id, before) { footage.shows(piece.id, after) }
  } by {
    carrying_keeps_footage(between, piece, after, footage)
  }
}

proof fn credited_whole_is_finished(
  was: Board,
  between: Board,
  script: Script,
  now: Board,
  whole: Part,
  take_id: TakeId,
) {
  require goes_through(was, between, script, now),
    any written in script.parts { identical(written, whole) },
    is_tracked(was.work, whole)
  require is_accepted_in_pieces(was, whole.id, take_id),
    between.work[whole.id].accepted.has(take_id)
  claim now.is_finished(whole)

  prove was.takes[take_id].shows(whole.id, between.work[whole.id])

  carrying_keeps_footage(between, whole, now.work[whole.id], was.takes[take_id])
  prove now.work[whole.id].accepted.has(take_id)
}
