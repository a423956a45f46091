// NOTES.md's rule 5, proved for any run of revisions, reports and verdicts, whether they're
// accepted or refused. A report's takes have no verdict, so the board has every take from the
// start. The server never calls these.
import ./board {
  Board, TakeId, Verdict, counts_no_line_twice, is_line_accepted, marks_fit, may_count,
}
import ./runs { find_run }
import ./script { PartId, Script }
import ./spelling { Line }

pub type Event = revision(Script) | report | review(TakeId, Verdict, PartId?)

spec fn accepts(event: Event, take_id: TakeId) -> Bool {
  event is :review(id, verdict, _) and id == take_id and verdict is :accept
}

fn apply(edit board: Board, event: Event) {
  claim if marks_fit(old board) { marks_fit(board) }
  claim if counts_no_line_twice(old board) { counts_no_line_twice(board) }
  claim every id: TakeId {
    if may_count(board, id) { accepts(event, id) or may_count(old board, id) }
  }

  claim every id: TakeId {
    every line: Line {
      if is_line_accepted(board.work, id, line) {
        accepts(event, id) or is_line_accepted((old board).work, id, line)
      }
    }
  }

  match event {
    :revision(script) => board.revise(script) catch _ {}
    :report => board.match_new_takes()
    :review(id, verdict, piece) => board.review(id, verdict, piece) catch _ {}
  }
}

// From an episode's start, a take is only accepted for parts that it shows, and only if an editor
// accepted it. None of its lines finishes two parts.
pub fn only_editors_finish_parts(edit board: Board, history: [Event]) {
  require board.work.is_empty(), board.joins.is_empty(), board.rulings.is_empty()
  claim marks_fit(board) and counts_no_line_twice(board)
  claim every id: TakeId {
    if may_count(board, id) {
      any event in history { accepts(event, id) }
    }
  }

  for at, event in history {
    invariant marks_fit(board) and counts_no_line_twice(board)
    invariant every id: TakeId {
      if may_count(board, id) {
        any earlier in history[..at] { accepts(earlier, id) }
      }
    }

    apply(edit board, event)
  }
}

// A take that's turned down finishes nothing until it's accepted again.
pub fn a_retake_lasts(edit board: Board, take_id: TakeId, later: [Event]) {
  proved require marks_fit(board), every event in later { not accepts(event, take_id) }
  claim if succeeds { not may_count(board, take_id) }

  board.review(take_id, :retake)
  for event in later {
    invariant not may_count(board, take_id)

    apply(edit board, event)
  }
}

// If it's turned down for one piece, it finishes no part that has one of that piece's lines,
// however the scene is split later. A rewritten piece may have had any line. That leaves out a line
// that's also in a part beside the piece.
pub fn a_retake_of_a_piece_lasts(
  edit board: Board,
  take_id: TakeId,
  piece: PartId,
  line: Line,
  later: [Event],
) {
  proved require marks_fit(board), every event in later { not accepts(event, take_id) }
  proved require board.work.get(piece) is some(work)
    and (work.content.dialogue.has(line)
      or (board.takes.get(take_id) is some(footage)
        and find_run(footage.content.dialogue, work.content.dialogue) is none))
  proved require not board.script.has(piece)
    or every part in board.script.parts { part.id == piece or not part.content.dialogue.has(line) }
  claim if succeeds { not is_line_accepted(board.work, take_id, line) }

  board.review(take_id, :retake, piece)
  for event in later {
    invariant not is_line_accepted(board.work, take_id, line)

    apply(edit board, event)
  }
}
