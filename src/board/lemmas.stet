// Facts that the board's proofs need.
part of board

proof fn fewer_parts_use_fewer_lines(
  footage: Take,
  parts: [Part],
  more: fn(Part) -> Bool,
  fewer: fn(Part) -> Bool,
) {
  require every part in parts { more(part) or not fewer(part) }
  require uses_no_line_twice(footage, parts.filter(more))
  claim uses_no_line_twice(footage, parts.filter(fewer))

  prove every line: Line {
    uses_of(line, parts.filter(fewer)) <= uses_of(line, parts.filter(more))
  }
}

// A verdict can only finish more parts with its own take, and only those that were checked.
proof fn verdict_counts_no_line_twice(
  was: Board,
  now: Board,
  take_id: TakeId,
  verdict: Verdict,
  judged: PartId,
) {
  require identical(now.takes, was.takes),
    identical(now.script, was.script),
    was.takes.has(take_id),
    was.work.has(judged)
  require every id, work in was.work {
    now.work.get(id) is some(after) and differs_only_in(take_id, work, after)
  }

  require every part in was.script.parts {
    not now.work[part.id].accepted.has(take_id)
      or was.work[part.id].accepted.has(take_id)
      or (verdict is :accept and was.acceptance_reaches(was.takes[take_id], judged, part.id))
  }

  require verdict is :retake
    or uses_no_line_twice(
      was.takes[take_id],
      was.finished_if_accepted(take_id, was.takes[take_id], judged),
    )
  require counts_no_line_twice(was)
  claim counts_no_line_twice(now)

  prove every id, footage in now.takes {
    uses_no_line_twice(footage, finished_by(id, footage, now.script, now.work))
  } by {
    prove every part in was.script.parts {
      footage.shows(part.id, was.work[part.id]) == footage.shows(part.id, now.work[part.id])
    }

    if id == take_id and verdict is :accept {
      prove identical(footage, was.takes[take_id])
      fewer_parts_use_fewer_lines(
        footage,
        was.script.parts,
        part => was.acceptance_reaches(footage, judged, part.id)
          or finishes(id, footage, part, was.work),
        part => finishes(id, footage, part, now.work),
      )
    } else {
      fewer_parts_use_fewer_lines(
        footage,
        was.script.parts,
        part => finishes(id, footage, part, was.work),
        part => finishes(id, footage, part, now.work),
      )
    }
  }
}
