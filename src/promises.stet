// SPEC.md's rules about revisions, proved for every board and every script. Each function plays out
// one story, and claims that it always ends as promised. The server never calls them.
import ./board {
  Board, TakeId, are_related, is_cut_from, share_a_line, is_accepted_in_pieces, is_as_finished,
  is_left_alone, is_left_unchanged, is_plain, mentions,
}
import ./script { Part, PartId, Script, only_moves }

// `after` may be anywhere in any scene, so this covers renumbering, moving, splitting and merging.
pub fn moving_keeps_work(edit board: Board, next: Script, before: Part, after: Part) -> Bool {
  require board.script.parts.has(before), next.parts.has(after)
  require after.id == before.id, after.content == before.content
  claim if succeeds { result }

  was_finished = board.is_finished(before)
  proof is_as_finished(board, board, before)
  board.revise(next)
  board.is_finished(after) or not was_finished
}

// The part may be a piece, or a whole that has been rejoined.
pub fn moving_finishes_nothing(edit board: Board, next: Script, before: Part, after: Part) -> Bool {
  require board.script.parts.has(before), next.parts.has(after)
  require after.id == before.id, after.content == before.content
  proved require only_moves(board.script, next)
  claim if succeeds { result }

  was_finished = board.is_finished(before)
  proof is_as_finished(board, board, before)
  prove every written in next.parts {
    written != after or board.is_finished(written) == was_finished
  }

  board.revise(next)
  proof is_as_finished(board, board, after)
  was_finished or not board.is_finished(after)
}

pub fn changing_reopens(edit board: Board, next: Script, before: Part, after: Part) -> Bool {
  require board.script.parts.has(before), next.parts.has(after), after.id == before.id
  require after.content.cast != before.content.cast
    or after.content.setting != before.content.setting
    or after.content.dialogue != before.content.dialogue
  claim if succeeds { result }

  prove every written in next.parts {
    written != after
      or (board.script.has(written.id) and board.work[written.id].content != written.content)
  }

  board.revise(next)
  prove any written in next.parts { written == after and not board.is_finished(written) }
  proof is_as_finished(board, board, after)
  not board.is_finished(after)
}

// The part stays out for any number of revisions.
pub fn returning_restores_work(
  edit board: Board,
  without: [Script],
  next: Script,
  before: Part,
  after: Part,
) -> Bool {
  require board.script.parts.has(before), next.parts.has(after)
  require after.id == before.id, after.content == before.content
  require every script in without {
    every part in script.parts { part.id != before.id }
  }

  claim if succeeds { result }

  was_finished = board.is_finished(before)
  for script in without {
    invariant board.is_finished(before) or not was_finished

    board.revise(script)
  }

  proof is_as_finished(board, board, before)
  prove is_left_unchanged(after, next)
  board.revise(next)
  board.is_finished(after) or not was_finished
}

// Pieces and their wholes can gain from each other. Any other part that was open when it was cut is
// open when it returns, and so is one that returns changed.
pub fn returning_adds_no_work(
  edit board: Board,
  without: [Script],
  next: Script,
  after: Part,
) -> Bool {
  require next.parts.has(after)
  proved require is_plain(board.work, after.id)
  proved require every script in without { not mentions(script, after.id) }
  claim if succeeds { result }

  was_finished = board.is_finished(after)
  for script in without {
    // While it's cut, nothing about it changes.
    invariant is_left_alone(old board, board, after.id)

    // Nor does the footage.
    invariant identical(board.takes, (old board).takes)

    board.revise(script)
  }

  proof is_as_finished(old board, board, after)
  prove every written in next.parts {
    written != after or board.is_finished(written) == was_finished
  }

  board.revise(next)
  prove any written in next.parts {
    written == after and board.is_finished(written) == was_finished
  }

  proof is_as_finished(board, board, after)
  board.is_finished(after) == was_finished
}

// The piece's id may be new, or from a split that was undone.
pub fn pieces_stay_finished(edit board: Board, next: Script, whole: Part, piece: Part) -> Bool {
  require board.script.parts.has(whole), board.is_finished(whole)
  require next.parts.has(piece), not board.script.has(piece.id)
  require piece.split_from == some(whole.id), whole.content.includes(piece.content)
  claim if succeeds { result }

  proof is_as_finished(board, board, whole)
  prove every written in next.parts { written != piece or is_cut_from(whole, written) }
  prove any written in board.script.parts {
    written == whole
      and board.is_finished(written)
      and every other in next.parts { other != piece or is_cut_from(written, other) }
  }

  board.revise(next)
  proof is_as_finished(board, board, piece)
  board.is_finished(piece)
}

pub fn undoing_a_split_keeps_work(
  edit board: Board,
  next: Script,
  whole: Part,
  take_id: TakeId,
) -> Bool {
  require next.parts.has(whole), not board.script.has(whole.id)
  require board.work.get(whole.id) is some(work) and work.content == whole.content
  proved require is_accepted_in_pieces(board, whole.id, take_id)
  claim if succeeds { result }

  board.revise(next)
  prove any written in next.parts { written == whole and board.is_finished(written) }
  proof is_as_finished(board, board, whole)
  board.is_finished(whole)
}

// ## Revisions that are never refused, so that the promises above don't hold by refusing

pub fn unsplit_scripts_are_accepted(edit board: Board, next: Script) {
  proved require every part in next.parts {
    part.split_from is none and not (board.work.get(part.id) is some(work) and work.wholes.size > 0)
  }

  claim succeeds

  board.revise(next)
}

// The pieces may have any lengths, and any lines so long as they share none. Their ids may be new,
// or from an earlier split of that whole.
pub fn splitting_is_accepted(edit board: Board, next: Script, whole: PartId) {
  require board.work.has(whole)
  proved require every part in next.parts {
    if part.split_from is some(id) {
      id == whole
        and part.content.dialogue.size > 0
        and (board.work.get(part.id) is none or board.work[part.id].wholes.has(whole))
        and every other in next.parts {
          other.id == part.id or other.split_from is none or not share_a_line(part, other)
        }
    } else {
      is_plain(board.work, part.id)
    }
  }

  claim succeeds

  board.revise(next)
}
