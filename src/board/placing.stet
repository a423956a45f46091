// Where a piece comes in its whole. Its lines usually say, but not if the whole repeats them.
part of board

// The line of its whole that a piece starts at. A settled place also has the number of lines after
// the piece, so that it stops fitting if lines are added to either of them, or taken away.
pub type Placing = guessed(start: Int) | settled(start: Int, lines_after: Int)

// The settled place of a piece that has the lines `run`, in a whole that has these `lines`.
fn Placing.settled_at(start: Int, lines: [Line], run: [Line]) -> Placing {
  :settled(start: start, lines_after: lines.size - start - run.size)
}

pub fn Placing.start(self) -> Int {
  match self {
    :guessed(start) | :settled(start, _) => start
  }
}

// Where the piece with the lines `run` starts in its whole's `lines`, if that's clear.
fn Placing.clear_start(self, lines: [Line], run: [Line]) -> Int? {
  start = @start()
  is_still_settled = not run.is_empty()
    and self == Placing.settled_at(start, lines, run)
    and lines[start..start + run.size] == run
  if is_still_settled { start } else { only_start(lines, run) }
}

// The same, but a guess will do. It's none only if `run` isn't in `lines` at all.
fn Placing.likely_start(self, lines: [Line], run: [Line]) -> Int? {
  claim if result is some(start) {
    is_run_at(lines, run, start)
  } else {
    every start: Int { not is_run_at(lines, run, start) }
  }

  start = @start()
  fits = 0 <= start <= lines.size - run.size and lines[start..start + run.size] == run
  if fits { start } else { find_run(lines, run) }
}

// Returns where `run` starts in `lines`, if it's there just once.
fn only_start(lines: [Line], run: [Line]) -> Int? {
  start = try find_run(lines, run)
  if run.is_empty() or find_run(lines[start + 1..], run) is not none { none } else { start }
}

// ## Where a piece is in a larger whole

// The line of the part `whole` that this piece starts at with the lines `run`, if that's clear.
fn Work.start_in(self, whole: PartId, run: [Line], work: Map<PartId, Work>) -> Int? {
  if only_start(work[whole].content.dialogue, run) is some(start) { return start }

  var from = try @origin?.whole
  var start = try @placing.clear_start(work[from].content.dialogue, run)
  while from != whole {
    piece = work[from]
    from = try piece.origin?.whole
    start += try piece.placing.clear_start(work[from].content.dialogue, piece.content.dialogue)
  }

  start
}

// The place that this piece would have if it had been split straight from `whole`. A guess could
// keep those lines from the piece that has them, so this is none unless the place is clear.
fn Work.placing_in(self, whole: PartId, work: Map<PartId, Work>) -> Placing? {
  start = try @start_in(whole, @content.dialogue, work)
  Placing.settled_at(start, work[whole].content.dialogue, @content.dialogue)
}

// Where the part `id` starts in the largest of its wholes, going by any guesses on the way.
fn likely_start_in_first_whole(id: PartId, work: Map<PartId, Work>) -> Int {
  var through = id, start = 0
  while work[through].origin is some(origin) {
    start += work[through].placing.start()
    through = origin.whole
  }

  start
}

// ## Placing the pieces of a revision

// Where each piece of `script` comes in its whole. One keeps its place once that's settled, however
// it's moved, and whatever it returns beside. A silent one has no place.
fn Board.placings_in(self, script: Script) -> Map<PartId, Placing> {
  var splits = Map<PartId, List<Part>>(), placings = Map<PartId, Placing>()
  for part in script.parts {
    id = if @is_split_off(part) { part.split_from } else { @work.get(part.id)?.origin?.whole }
    if id is some(whole)
        and not part.content.is_silent()
        and @work[whole].content.includes(part.content) {
      splits.get_or_insert(whole, []).push(part)
    }
  }

  for whole, pieces in splits {
    lines = @work[whole].content.dialogue
    runs = pieces.map(piece => piece.content.dialogue[..])
    known =
      pieces.map(piece => (try @work.get(piece.id)).start_in(whole, piece.content.dialogue, @work))

    joined = fill_gaps(lines, runs, known)
    starts = joined else earliest_starts(lines, runs, known)
    latest = joined else latest_starts(lines, runs, known)
    is_in_order = every at in 1..runs.size { starts[at - 1] + runs[at - 1].size <= starts[at] }
    is_new = pieces.any(piece => @is_split_off(piece))
    for at, piece in pieces {
      start = starts[at]
      if known[at] is not none or joined is not none or (is_in_order and start == latest[at]) {
        placings[piece.id] = Placing.settled_at(start, lines, runs[at])
      } else if is_new {
        placings[piece.id] = :guessed(start: start)
      }
    }
  }

  placings
}

// Returns where each run starts, if the others join up into all that the `known` ones leave.
fn fill_gaps(lines: [Line], runs: [[Line]], known: [Int?]) -> List<Int>? {
  var gaps = List.filled_by(lines.size, at => at), others = List<[Line]>()
  for n, run in runs {
    match known[n] {
      some(start) => gaps.retain(at => not (start <= at < start + run.size))
      none => others.push(run)
    }
  }

  found = try join_up(gaps.map(at => lines[at]), others)
  var starts = List<Int>(), next = 0
  for n, run in runs {
    if known[n] is some(start) {
      starts.push(start)
      continue
    }

    (first, last) = (gaps[found[next]], gaps[found[next] + run.size - 1])
    if last - first >= run.size { return none }
    starts.push(first)
    next += 1
  }

  starts
}

// Puts each run that isn't `known` as soon as it can come after the one before, or else anywhere.
fn earliest_starts(lines: [Line], runs: [[Line]], known: [Int?]) -> List<Int> {
  var starts = List<Int>(), end = 0
  for n, run in runs {
    start = known[n]
      else find_run(lines[end..], run).map(offset => end + offset)
      else find_run(lines, run)
      else panic("these pieces are unchanged")
    starts.push(start)
    end = start + run.size
  }

  starts
}

// The same, working back from the last line.
fn latest_starts(lines: [Line], runs: [[Line]], known: [Int?]) -> List<Int> {
  backward = runs.reversed().map(run => run.reversed())
  ends = List.filled_by(runs.size, n => known[n].map(start => lines.size - start - runs[n].size))
  found =
    earliest_starts(lines.reversed(), backward.map(run => run[..]), ends.reversed()).reversed()
  List.filled_by(runs.size, n => lines.size - found[n] - runs[n].size)
}
