// Finds footage for an open part line by line, whatever has become of the other pieces of its
// whole. See footage.stet.
//
// Lines are counted from the start of a root, which is a whole that isn't just a known run of a
// larger one. That's usually the part that was first written.
part of board

// Returns `joins`, with those that the open parts of `script` gain in that way.
fn Board.joined_by_line(self, script: Script, work: Map<PartId, Work>, joins: Joins) -> Joins {
  claim only_gains_joins(joins, result, work, @takes)
  claim relies_only_on_work_or_rulings(work, @rulings, joins, result)
  claim every part in script.parts {
    if @is_changing(part) { identical(result.get(part.id), joins.get(part.id)) }
  }

  filmed = takes_by_part(@takes)
  roots = pieces_by_whole(roots_of(script, work), work)
  open = script.parts.filter(part => {
    (not work[part.id].wholes.is_empty() or roots.has(part.id))
      and not @is_changing(part)
      and not work[part.id].is_finished(part.id, joins.get(part.id), @takes)
  })

  by_line = @found_by_line(open, roots, script, work, joins, filmed)
  var gained = copy joins
  for part in open {
    invariant relies_only_on_work_or_rulings(work, @rulings, joins, gained)
    invariant every id: PartId {
      identical(gained.get(id), joins.get(id)) or any other in open { other.id == id }
    }

    own = work[part.id]
    var offers = List<Join>()
    if @with_retakes_withdrawn(part.id, own) is some(join) { offers.push(join) }
    if by_line.get(part.id) is some(found) { offers += found }
    @gain(edit gained, part.id, @better_ones(offers, part.id, own, joins, filmed))
  }

  @without_overuse(script, work, joins, gained)
}

fn Board.is_changing(self, part: Part) -> Bool {
  @script.has(part.id) and not is_tracked(@work, part)
}

// What each of the `open` parts could have from the `roots` that it's in, given their pieces.
fn Board.found_by_line(
  self,
  open: [Part],
  roots: Map<PartId, List<PartId>>,
  script: Script,
  work: Map<PartId, Work>,
  joins: Joins,
  filmed: Map<PartId, List<TakeId>>,
) -> Joins {
  claim relies_only_on_work_or_rulings(work, @rulings, joins, result)

  var wanting = Map<PartId, List<PartId>>(), found = Joins()
  for part in open.filter(part => not part.content.is_silent()) {
    // A piece that has been changed since it was split off gets nothing from that root. Only the
    // largest and smallest of the rest are tried, since it may be in hundreds.
    own = work[part.id]
    around = own.wholes.filter(id => roots.has(id) and own.changed_in <= work[id].changed_in)
    for id in Set.of(around.first_items(1) + around.last_items(1) + [part.id]) {
      if roots.has(id) { wanting.get_or_insert(id, []).push(part.id) }
    }
  }

  for root in wanting.keys().sorted_by(id => work[id].wholes.size) {
    invariant relies_only_on_work_or_rulings(work, @rulings, joins, found)

    pieces = roots[root]
    best = @best_of_root(root, pieces, script, work, joins, filmed) else continue

    silent = pieces.filter(id => work[id].has_been_silent())
    with_silence = Set.of(silent.flat_map(id => work[id].wholes))
    beside_silence = Set.of(silent.filter(id => script.has(id)).flat_map(id => work[id].wholes))
    for id in wanting[root] {
      invariant relies_only_on_work_or_rulings(work, @rulings, joins, found)

      // Only lengths can show that none of a part's own silence is missing, as they have if that's
      // in one of its joins.
      is_measured = joins_of(id, work[id].content, joins).any(join => join.needs_silence())
      if beside_silence.has(id) or (with_silence.has(id) and not is_measured) { continue }

      placing = work[id].placing_in(root, work) else continue
      join = best.narrowed_to(work[id].content, placing) else continue
      is_lent = join.stretches.any(stretch => {
        stretch.takes.any(at => @takes[at].part != id and @takes[at].is_of_the_script(script, work))
      })

      is_trimmed_and_reshot = id == root
        and join.stretches.any(stretch => stretch.takes.any(at => @takes[at].part != root))
        and is_trimmed(root, pieces, work)
      if not is_lent and not is_trimmed_and_reshot { found.get_or_insert(id, []).push(join) }
    }
  }

  found
}

// Whether the part that was filmed is in the script, just as it was then.
fn Take.is_of_the_script(self, script: Script, work: Map<PartId, Work>) -> Bool {
  script.has(@part) and work[@part].content == @content
}

// Of the script's parts and their wholes, those that aren't just a known run of a larger one.
fn roots_of(script: Script, work: Map<PartId, Work>) -> Set<PartId> {
  var roots = lineage_of(script, work)
  roots.retain(id => {
    own = work[id]
    whole = work[own.origin?.whole else return true]
    own.changed_in != whole.changed_in
      or not whole.content.looks_like(own.content)
      or own.placing.clear_start(whole.content.dialogue, own.content.dialogue) is none
  })

  roots
}

// Whether some of the part's lines have plainly never been in any of its `pieces`.
fn is_trimmed(id: PartId, pieces: [PartId], work: Map<PartId, Work>) -> Bool {
  whole = work[id]
  var left = Set.of(whole.content.dialogue)
  for piece in pieces {
    if work[piece].predates_change_in(whole) { continue }
    if not whole.content.includes(work[piece].content) { return false }
    for line in work[piece].content.dialogue { _ = left.swap_remove(line) }
  }

  not left.is_empty()
}

// The `offers` that get the part `id` further, or as far with a take that it doesn't have.
fn Board.better_ones(
  self,
  offers: [Join],
  id: PartId,
  work: Work,
  joins: Joins,
  filmed: Map<PartId, List<TakeId>>,
) -> List<Join> {
  claim every take_id: TakeId {
    any_relies_on(some(offers), take_id) or not any_relies_on(some(result), take_id)
  }

  if offers.is_empty() { return [] }
  own = as_one_stretch(id, work, filmed, @takes)
  var listed = Set.of(own.takes), reached = own.stage()
  for known in joins_of(id, work.content, joins) {
    listed.extend(known.stretches.flat_map(stretch => stretch.takes))
    if stage_of(known.stretches).is_past(reached) { reached = stage_of(known.stretches) }
  }

  offers.filter(join => {
    stage = stage_of(join.stretches)
    has_more = join.stretches.any(stretch => stretch.takes.any(take_id => not listed.has(take_id)))
    stage.is_past(reached) or (stage == reached and stage is not :unfilmed and has_more)
  })
}

// The takes that were turned down for this part, but that no call for a retake stands against.
fn Board.with_retakes_withdrawn(self, id: PartId, work: Work) -> Join? {
  claim every take_id: TakeId {
    if result is some(join) and relies_on(join.stretches, take_id) {
      has_an_acceptance(@rulings.get(take_id))
    }
  }

  takes = work.rejected.filter(take_id => {
    @rulings.get(take_id) is some(rulings)
      and not rulings.is_empty()
      and rulings.all(ruling => ruling.verdict is :accept)
      and @takes[take_id].shows(id, work)
  })

  if takes.is_empty() { return none }
  accepted = takes.filter(take_id => {
    @rulings[take_id].any(ruling => ruling.piece is none and ruling.revision >= work.changed_in)
  })

  stretch = Stretch {
    piece: id,
    from: 0,
    to: work.content.dialogue.size,
    takes,
    accepted,
    rejected: [],
  }

  Join { content: work.content, stretches: [stretch] }
}

// ## The best footage of each line of a root

// Returns none if a silent piece that has left the script isn't finished, since it could be in any.
fn Board.best_of_root(
  self,
  root: PartId,
  pieces: [PartId],
  script: Script,
  work: Map<PartId, Work>,
  joins: Joins,
  filmed: Map<PartId, List<TakeId>>,
) -> Join? {
  claim if result is some(best) { are_backed(best.stretches, work, @rulings, joins) }

  whole = work[root]
  var stretches = List<Stretch>()
  for id in pieces {
    invariant are_backed(stretches, work, @rulings, joins)

    piece = work[id]
    if not piece.has_been_silent() or script.has(id) { continue }
    if piece.accepted.is_empty()
        or not piece.content.is_silent()
        or not whole.content.looks_like(piece.content)
        or piece.predates_change_in(whole) {
      return none
    }

    stretches.push(accepted_stretch(id, piece))
  }

  // Changing the root ends the work of its earlier pieces, as far as it's concerned.
  var footage = List<Stretch>(), spare = List<Stretch>(), in_use = Set<(TakeId, Int)>()
  for id in [root] + pieces.filter(piece => not work[piece].predates_change_in(whole)).sorted() {
    invariant are_backed(footage, work, @rulings, joins)
      and are_backed(spare, work, @rulings, joins)

    own = work[id]
    start = if whole.content.looks_like(own.content) {
      own.start_in(root, own.content.dialogue, work)
    } else {
      none
    }

    if filmed.get(id) is some(ids) { footage += @as_ruled(id, ids, start, root, work) }

    place = start else continue
    is_using = script.has(id) and own.is_finished(id, joins.get(id), @takes)
    for stretch in accepted_stretches(id, own, joins) {
      invariant are_backed(spare, work, @rulings, joins)

      placed = stretch.starting_at(place)
      if not is_using {
        spare.push(placed)
        continue
      }

      for at in placed.from..placed.to {
        for take_id in placed.accepted { in_use.add((take_id, at)) }
      }
    }
  }

  stretches += best_for_each_line(root, whole.content.dialogue.size, footage + spare, in_use)
  Join { content: whole.content, stretches }
}

// Whether it needs a stretch with none of its lines.
fn Join.needs_silence(self) -> Bool { @stretches.any(stretch => stretch.from == stretch.to) }

fn accepted_stretch(id: PartId, work: Work) -> Stretch {
  Stretch {
    piece: id,
    from: 0,
    to: work.content.dialogue.size,
    takes: work.accepted,
    accepted: work.accepted,
    rejected: [],
  }
}

// What's accepted for the part may be more than the rulings show, since a retake spares the pieces
// beside it. A join's stretches don't stand alone if it needs silence too.
fn accepted_stretches(id: PartId, work: Work, joins: Joins) -> List<Stretch> {
  claim every take_id: TakeId {
    if relies_on(result, take_id) {
      work.accepted.has(take_id) or any_relies_on(joins.get(id), take_id)
    }
  }

  var stretches: List<Stretch> = [accepted_stretch(id, work)]
  for join in joins_of(id, work.content, joins) {
    invariant every take_id: TakeId {
      if relies_on(stretches, take_id) {
        work.accepted.has(take_id) or any_relies_on(joins.get(id), take_id)
      }
    }

    if not join.needs_silence() { stretches += join.stretches }
  }

  stretches.filter(stretch => not stretch.accepted.is_empty())
}

// Where these takes of the part `id` are in `root`, cut wherever their verdicts change. The part
// is at `start` as it was last written.
fn Board.as_ruled(
  self,
  id: PartId,
  ids: [TakeId],
  start: Int?,
  root: PartId,
  work: Map<PartId, Work>,
) -> List<Stretch> {
  claim every take_id: TakeId {
    if relies_on(result, take_id) { has_an_acceptance(@rulings.get(take_id)) }
  }

  whole = work[root]
  var found = Map<(Int, Int), Stretch>()
  for take_id in ids {
    invariant every _, stretch in found {
      every other in stretch.accepted { has_an_acceptance(@rulings.get(other)) }
    }

    footage = @takes[take_id]
    place = (if footage.content == work[id].content {
      start
    } else if id != root and whole.content.looks_like(footage.content) {
      only_start(whole.content.dialogue, footage.content.dialogue)
    } else {
      none
    }) else continue

    var from = place
    for run in footage.stages(@rulings.get(take_id) else [], whole.changed_in)
        .chunks_by(stage => stage) {
      to = from + run.size
      edit stretch = found.get_or_insert((from, to), Stretch {
        piece: id,
        from,
        to,
        takes: [],
        accepted: [],
        rejected: [],
      })

      stretch.takes.push(take_id)
      if run[0] is :accepted { stretch.accepted.push(take_id) }
      if run[0] is :turned_down { stretch.rejected.push(take_id) }
      from = to
    }
  }

  found.values()
}

// Each of the root's lines gets the first of the stretches that have got furthest, unless a part
// in the script is finished by that. If there's none, it gets one with no takes.
fn best_for_each_line(
  root: PartId,
  size: Int,
  offered: [Stretch],
  in_use: Set<(TakeId, Int)>,
) -> List<Stretch> {
  claim every id: TakeId { relies_on(offered, id) or not relies_on(result, id) }

  all = [Stretch { piece: root, from: 0, to: size, takes: [], accepted: [], rejected: [] }]
    + offered
  stages = all.map(stretch => stretch.stage())
  var best = List.filled(size, 0)
  for n, stretch in all {
    for at in stretch.from..stretch.to {
      if stages[n].is_past(stages[best[at]])
          and not stretch.accepted.any(id => in_use.has((id, at))) {
        best[at] = n
      }
    }
  }

  var chosen = List<Stretch>(), from = 0
  for run in best.chunks_by(n => n) {
    chosen.push(Stretch { ..all[run[0]], from, to: from + run.size })
    from += run.size
  }

  chosen
}
