// SPEC.md's rules about revisions, proved for every board and every script. Each function plays out
// one story, and claims that it always ends as promised. The server never calls them.
import ./board { Board }
import ./script { Content, Part, Script, find_run, is_run_at }

// `after` may be anywhere in any scene, so this covers renumbering, moving, splitting and merging.
pub fn moving_keeps_work(edit board: Board, next: Script, before: Part, after: Part) -> Bool {
  require board.script.parts.has(before), next.parts.has(after)
  require after.id == before.id, after.content == before.content
  claim if succeeds { result }

  was_finished = board.is_finished(before)
  proof equal_content_is_equally_finished(board, before, after)
  board.revise(next)
  board.is_finished(after) == was_finished
}

pub fn changing_reopens(edit board: Board, next: Script, before: Part, after: Part) -> Bool {
  require board.script.parts.has(before), next.parts.has(after), after.id == before.id
  require after.content.cast != before.content.cast
    or after.content.setting != before.content.setting
    or after.content.dialogue != before.content.dialogue
  claim if succeeds { result }

  inherits = board.is_finished(after)
  board.revise(next)
  not inherits and not board.is_finished(after)
}

// The part stays out for any number of revisions.
pub fn returning_restores_work(
  edit board: Board,
  without: [Script],
  next: Script,
  before: Part,
  after: Part,
) -> Bool {
  require board.script.parts.has(before), next.parts.has(after)
  require after.id == before.id, after.content == before.content
  require every script in without {
    every part in script.parts { part.id != before.id }
  }

  claim if succeeds { result }

  was_finished = board.is_finished(before)
  for script in without {
    invariant identical(board.work.get(before.id), (old board).work.get(before.id))
    invariant identical(board.takes, (old board).takes)

    board.revise(script)
  }

  prove board.is_finished(before) == was_finished
  proof equal_content_is_equally_finished(board, before, after)
  gains_from_whole = board.is_split_off(after)
  board.revise(next)
  if was_finished {
    board.is_finished(after)
  } else {
    gains_from_whole or not board.is_finished(after)
  }
}

pub fn pieces_stay_finished(edit board: Board, next: Script, whole: Part, piece: Part) -> Bool {
  require board.script.parts.has(whole), board.is_finished(whole)
  require next.parts.has(piece), not board.script.has(piece.id)
  require piece.split_from == some(whole.id), whole.content.includes(piece.content)
  claim if succeeds { result }

  proof piece_of_finished_is_finished(board, whole, piece)
  inherits = board.is_finished(piece)
  board.revise(next)
  inherits and board.is_finished(piece)
}

// ## Lemmas

// Equal contents aren't identical, since a cast may be in any order.
proof fn equal_content_is_equally_finished(board: Board, a: Part, b: Part) {
  require a.id == b.id, a.content == b.content, board.work.has(a.id)
  claim board.is_finished(a) == board.is_finished(b)

  prove board.work_for(a).accepted == board.work_for(b).accepted
  prove every _, footage in board.takes {
    footage.shows(a.id, board.work_for(a)) == footage.shows(b.id, board.work_for(b))
  }
}

proof fn includes_is_transitive(outer: Content, middle: Content, inner: Content) {
  claim if outer.includes(middle) and middle.includes(inner) { outer.includes(inner) }

  if find_run(outer.dialogue, middle.dialogue) is some(first)
      and find_run(middle.dialogue, inner.dialogue) is some(second) {
    prove is_run_at(outer.dialogue, inner.dialogue, first + second)
  }
}

proof fn piece_of_finished_is_finished(board: Board, whole: Part, piece: Part) {
  require board.script.parts.has(whole), board.is_finished(whole), not board.script.has(piece.id)
  require piece.split_from == some(whole.id), whole.content.includes(piece.content)
  claim board.is_finished(piece)

  prove board.work_for(whole).accepted == board.work_for(piece).accepted
  prove every _, footage in board.takes {
    if footage.shows(whole.id, board.work_for(whole)) {
      footage.shows(piece.id, board.work_for(piece))
    }
  } by {
    includes_is_transitive(footage.content, whole.content, piece.content)
  }
}
