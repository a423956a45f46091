// Finds the ways in which pieces, cut or not, join up into their wholes, and passes those on. See
// footage.stet.
part of board

// Returns `joins`, with those that the parts of `script` and their wholes have gained.
fn Board.joined_by_piece(self, script: Script, work: Map<PartId, Work>, joins: Joins) -> Joins {
  claim only_gains_joins(joins, result, work, @takes) and relies_only_on_work(work, joins, result)

  var gained = copy joins
  @join_wholes(edit gained, script, work)
  @pass_to_pieces(edit gained, script, work)
  @without_overuse(script, work, joins, gained)
}

fn Board.join_wholes(self, edit joins: Joins, script: Script, work: Map<PartId, Work>) {
  claim only_gains_joins(old joins, joins, work, @takes)
    and relies_only_on_work(work, old joins, joins)

  joiner = Joiner(script, work, joins, @takes)
  for id in joiner.pieces.keys().sorted_by(id => -work[id].wholes.size) {
    invariant only_gains_joins(old joins, joins, work, @takes)
      and relies_only_on_work(work, old joins, joins)

    found = joiner.joins_from_pieces(id, joins)
    @gain(
      edit joins,
      id,
      found.filter(join => not (script.has(id) and join.is_in_use(script, work))),
    )
  }
}

fn Board.pass_to_pieces(self, edit joins: Joins, script: Script, work: Map<PartId, Work>) {
  claim only_gains_joins(old joins, joins, work, @takes)
    and relies_only_on_work(work, old joins, joins)

  for id in lineage_of(script, work).keys().sorted_by(id => work[id].wholes.size) {
    invariant only_gains_joins(old joins, joins, work, @takes)
      and relies_only_on_work(work, old joins, joins)

    piece = work[id]
    if piece.wholes.is_empty() { continue }
    whole = piece.origin?.whole else continue
    of_whole = joins.get(whole) else continue
    is_open = not piece.is_finished(id, joins.get(id), @takes)
    var passed = @passed_on(of_whole, id, is_open, work).filter(join => {
      not join.is_in_use(script, work) and join.stretches.all(stretch => stretch.piece != id)
    })

    // A piece that has been changed since it was split off has to be accepted again.
    if piece.changed_in > work[whole].changed_in { passed = passed.map(join => join.lapsed()) }
    @gain(edit joins, id, passed)
  }
}

// Whether one of these pieces is in the script, and is using its own lines there.
fn Join.is_in_use(self, script: Script, work: Map<PartId, Work>) -> Bool {
  @stretches.any(stretch => {
    stretch.from < stretch.to
      and script.has(stretch.piece)
      and work[stretch.piece].content.includes(stretch.of(@content))
  })
}

// `pieces` has each whole that's worth a look, with its pieces in the order that they were placed.
// `own` has each of those parts as one stretch, with the takes that show all of it.
type Joiner {
  script: read Script,
  work: read Map<PartId, Work>,
  takes: read Map<TakeId, Take>,
  filmed: Map<PartId, List<TakeId>>,
  pieces: Map<PartId, List<PartId>>,
  own: Map<PartId, Stretch>,
}
  claim every _, stretch in @own {
    every id in stretch.accepted { is_take_accepted(@work, id) }
  }

fn Joiner.new(
  script: Script,
  work: Map<PartId, Work>,
  joins: Joins,
  takes: Map<TakeId, Take>,
) -> Joiner {
  from script, work, takes

  claim identical(result.work, work)
  claim every id, _ in result.pieces { not is_plain(work, id) }

  var pieces = pieces_by_whole(lineage_of(script, work), work)

  // Most pieces have only their whole's takes and verdicts.
  filmed = takes_by_part(takes)
  rewritten = Set.of(pieces.keys().filter(id => {
    work[id].changed_in > 0
      or (filmed.get(id) is some(ids) and ids.any(at => takes[at].content != work[id].content))
  }))

  pieces.retain((id, ids) => {
    whole = work[id]
    has_old_pages = rewritten.has(id) or whole.wholes.any(outer => rewritten.has(outer))
    ids.any(piece => {
      filmed.has(piece)
        or joins.has(piece)
        or (whole.accepted.is_empty()
          and not script.has(piece)
          and (has_old_pages or work[piece].may_be_ahead_of(whole)))
    })
  })

  var own = Map<PartId, Stretch>(), starts = Map<PartId, Int>()
  for whole, edit ids in pieces {
    for id in ids + [whole] {
      if own.has(id) { continue }
      own[id] = as_one_stretch(id, work[id], filmed, takes)
      starts[id] = likely_start_in_first_whole(id, work)
    }

    ids.sort_by(id => (starts[id], id[..]))
  }

  Joiner { script, work, takes, filmed, pieces, own }
}

fn Work.may_be_ahead_of(self, whole: Work) -> Bool {
  not @accepted.is_empty() or whole.rejected.any(id => not @rejected.has(id))
}

// Pieces that join up into a whole, each with the line that it starts at.
type Split = List<(PartId, Int)>

// A split gives the whole a join once it's all filmed, if a piece has a take of its own. Other ways
// to put it together are only kept if they get it further, or there would be no end to them.
fn Joiner.joins_from_pieces(self, id: PartId, joins: Joins) -> List<Join> {
  claim every take_id: TakeId {
    if any_relies_on(some(result), take_id) { is_take_counted(@work, joins, take_id) }
  }

  splits = @splits_of(id, joins)
  var found = List<Join>(), reached = stage_of(@best_for(id, id, joins))
  for split in splits {
    if split.any(((piece, _)) => @is_filmed_apart(id, piece)) {
      as_filmed = @join(id, split, joins, is_as_filmed: true)
      stage = stage_of(as_filmed.stretches)
      if stage is not :unfilmed { found.push(as_filmed) }
      if stage.is_past(reached) { reached = stage }
    }

    // While they're all in the script, one take that's accepted for each is left to `credit`.
    if split.any(((piece, _)) => not @script.has(piece))
        and split.all(((piece, _)) => stage_of(@best_for(id, piece, joins)).is_past(reached)) {
      at_best = @join(id, split, joins, is_as_filmed: false)
      stage = stage_of(at_best.stretches)
      if stage.is_past(reached) {
        found.push(at_best)
        reached = stage
      }
    }
  }

  found
}

fn Joiner.is_filmed_apart(self, id: PartId, piece: PartId) -> Bool {
  @own[piece].takes.any(take_id => not is_within(id, @work[id], @takes[take_id].part))
}

// Changing the whole `id` ends the acceptances of its pieces as far as it's concerned, until they
// return or are accepted again.
fn Joiner.own_for(self, id: PartId, piece: PartId) -> Stretch {
  if not @predates_change(id, piece) { return @own[piece] }
  accepted = @own[piece].accepted.filter(take_id => {
    @work[piece].accepted_in.get(take_id) is some(revision) and revision >= @work[id].changed_in
  })

  Stretch { ..@own[piece], accepted }
}

fn Joiner.predates_change(self, id: PartId, piece: PartId) -> Bool {
  piece != id and @work[piece].predates_change_in(@work[id])
}

// The piece as one stretch, unless one of its joins has got further.
fn Joiner.best_for(self, id: PartId, piece: PartId, joins: Joins) -> List<Stretch> {
  claim every take_id: TakeId {
    if relies_on(result, take_id) { is_take_counted(@work, joins, take_id) }
  }

  var best: List<Stretch> = [@own_for(id, piece)]
  for join in joins_of(piece, @work[piece].content, joins) {
    invariant every take_id: TakeId {
      if relies_on(best, take_id) { is_take_counted(@work, joins, take_id) }
    }

    stretches = if @predates_change(id, piece) { lapsed(join.stretches) } else { join.stretches }
    if stage_of(stretches).is_past(stage_of(best)) { best = stretches }
  }

  best
}

// If it `is_as_filmed`, a piece with a take of its own is put in as that, however far it has got.
fn Joiner.join(self, id: PartId, split: Split, joins: Joins, is_as_filmed: Bool) -> Join {
  claim every take_id: TakeId {
    if relies_on(result.stretches, take_id) { is_take_counted(@work, joins, take_id) }
  }

  var placed = Set<Stretch>()
  for (piece, start) in split {
    invariant every stretch in placed {
      every take_id in stretch.accepted { is_take_counted(@work, joins, take_id) }
    }

    footage: List<Stretch> = if is_as_filmed and @is_filmed_apart(id, piece) {
      [@own_for(id, piece)]
    } else {
      @best_for(id, piece, joins)
    }

    placed.extend(footage.map(stretch => stretch.starting_at(start)))
  }

  faulty = @turned_down_elsewhere(id, split)
  short = @short_of_lines(id, placed)
  stretches = placed.keys().map(stretch => {
    takes = stretch.takes.filter(take_id => not short.has(take_id))
    Stretch {
      ..stretch,
      takes,
      accepted: takes.filter(take_id => stretch.accepted.has(take_id) and not faulty.has(take_id)),
      rejected: takes.filter(take_id => stretch.rejected.has(take_id) or faulty.has(take_id)),
    }
  })

  Join { content: @work[id].content, stretches }
}

// The takes that were turned down for a silent piece that the split leaves out.
fn Joiner.turned_down_elsewhere(self, id: PartId, split: Split) -> Set<TakeId> {
  var joined = Set<PartId>(), faulty = Set<TakeId>()
  for (piece, _) in split { joined.extend(@work[piece].wholes + [piece]) }
  for piece in @pieces[id] {
    if @work[piece].has_been_silent() and not joined.has(piece) {
      faulty.extend(@work[piece].rejected)
    }
  }

  faulty
}

// The takes that would have to say a line more often than they do.
fn Joiner.short_of_lines(self, id: PartId, stretches: Set<Stretch>) -> Set<TakeId> {
  content = @work[id].content
  var needed = Map<TakeId, Map<Line, Int>>(), short = Set<TakeId>()
  if not content.repeats_a_line() { return short }
  for stretch in stretches {
    for line in content.dialogue[stretch.from..stretch.to] {
      for take_id in stretch.takes { needed.get_or_insert(take_id, Map()).increment(line) }
    }
  }

  for take_id, lines in needed {
    said = @takes[take_id].content.dialogue
    if lines.any((line, count) => count > 1 and count > said.count(other => other == line)) {
      short.add(take_id)
    }
  }

  short
}

// ## Which pieces join up

// Where lines can't tell one piece from another, only pieces that were side by side are joined, and
// each in its own place.
fn Joiner.splits_of(self, id: PartId, joins: Joins) -> List<Split> {
  whole = @work[id].content
  unchanged = @pieces[id].filter(piece => whole.includes(@work[piece].content))
  has_silence = @pieces[id].any(piece => @work[piece].has_been_silent())
  places = Map.of(unchanged, piece => {
    (piece, @work[piece].start_in(id, @work[piece].content.dialogue, @work))
  })

  var splits = List<Split>()
  for pieces in @side_by_side(unchanged) {
    starts =
      join_up(whole.dialogue, pieces.map(piece => @work[piece].content.dialogue[..])) else continue
    if any at, piece in pieces { places[piece] is some(place) and place != starts[at] } { continue }
    if not has_silence or have_the_length_of(id, pieces, @work) {
      split = List.filled_by(pieces.size, at => (pieces[at], starts[at]))
      splits.push(split.sorted_by(((_, start)) => start))
    }
  }

  if not has_silence
      and not whole.repeats_a_line()
      and @furthest_split(id, unchanged, joins) is some(split) {
    splits.push_unique(split)
  }

  // Some of its old pieces may join up into a whole that's been rewritten, but that's still a
  // change.
  if @has_only_outdated_footage(id, joins) {
    splits.retain(split => split.any(((piece, _)) => {
      not @predates_change(id, piece) or @work[piece].has_been_changed()
    }))
  }

  splits
}

fn Joiner.has_only_outdated_footage(self, id: PartId, joins: Joins) -> Bool {
  stage_of(@best_for(id, id, joins)) is :unfilmed and @work[id].has_been_filmed(id, joins, @filmed)
}

fn Work.has_been_changed(self) -> Bool {
  @stays.first() is some(stay) and @changed_in >= stay.first
}

// Each set of `pieces` that has been the script's, oldest first.
fn Joiner.side_by_side(self, pieces: [PartId]) -> Set<List<PartId>> {
  var moves = Map<Int, List<Int>>()
  for at, piece in pieces {
    for stay in @work[piece].stays {
      for revision in [stay.first, stay.last + 1] { moves.get_or_insert(revision, []).push(at) }
    }
  }

  var present = Set<Int>(), sets = Set<List<PartId>>()
  for revision in moves.keys().sorted() {
    for at in moves[revision] {
      if not present.add(at) { _ = present.swap_remove(at) }
    }

    if not present.is_empty() { sets.add(present.keys().sorted().map(at => pieces[at])) }
  }

  sets
}

// Of all the ways to join `pieces` by their lines, one whose worst piece has got furthest.
fn Joiner.furthest_split(self, id: PartId, pieces: [PartId], joins: Joins) -> Split? {
  lines = @work[id].content.dialogue
  starting_at = pieces.group_by(
    piece => find_run(lines, @work[piece].content.dialogue) else panic("these pieces are unchanged")
  )

  // For each line, the best stage from there to the end, and the piece to start with.
  var stages = Map.of_pairs([(Int(lines.size), Int(Stage.accepted))]), firsts = Map<Int, PartId>()
  for start in starting_at.keys().sorted().reversed() {
    for piece in starting_at[start] {
      rest = stages.get(start + @work[piece].content.dialogue.size) else continue
      stage = min(rest, Int(stage_of(@best_for(id, piece, joins))))
      if stage > (stages.get(start) else Int(Stage.unfilmed)) {
        stages[start] = stage
        firsts[start] = piece
      }
    }
  }

  var split = Split(), at = 0
  while at < lines.size {
    piece = try firsts.get(at)
    split.push((piece, at))
    at += @work[piece].content.dialogue.size
  }

  if split.is_empty() { none } else { split }
}
