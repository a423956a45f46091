// Finds footage for an open part line by line, whatever has become of the other pieces of its
// whole. See footage.stet.
//
// Lines are counted from the start of a root, which is a whole that isn't just a known run of a
// larger one. That's usually the part that was first written.
part of board

// Returns `joins`, with those that the open parts of `script` gain in that way.
fn Board.joined_by_line(self, script: Script, work: Map<PartId, Work>, joins: Joins) -> Joins {
  claim only_gains_joins(joins, result, work, @takes)
  claim relies_only_on_work_or_rulings(work, @rulings, joins, result)
  claim every part in script.parts {
    if @is_changing(part) { identical(result.get(part.id), joins.get(part.id)) }
  }

  filmed = takes_by_part(@takes)
  roots = pieces_by_whole(roots_of(script, work), work)
  open = script.parts.filter(part => {
    (not work[part.id].wholes.is_empty() or roots.has(part.id))
      and not @is_changing(part)
      and not work[part.id].is_finished(part.id, joins.get(part.id), @takes)
  })

  by_line = @found_by_line(open, roots, script, work, joins, filmed)
  var gained = copy joins
  for part in open {
    invariant relies_only_on_work_or_rulings(work, @rulings, joins, gained)
    invariant every id: PartId {
      identical(gained.get(id), joins.get(id)) or any other in open { other.id == id }
    }

    own = work[part.id]
    var offers = List<Join>()
    if @with_retakes_withdrawn(part.id, own) is some(join) { offers.push(join) }
    if by_line.get(part.id) is some(found) { offers += found }
    @gain(edit gained, part.id, @better_ones(offers, part.id, own, joins, filmed))
  }

  @without_overuse(script, work, joins, gained)
}

fn Board.is_changing(self, part: Part) -> Bool {
  @script.has(part.id) and not is_tracked(@work, part)
}

// What each of the `open` parts could have from the `roots` that it's in, given their pieces.
fn Board.found_by_line(
  self,
  open: [Part],
  roots: Map<PartId, List<PartId>>,
  script: Script,
  work: Map<PartId, Work>,
  joins: Joins,
  filmed: Map<PartId, List<TakeId>>,
) -> Joins {
  claim relies_only_on_work_or_rulings(work, @rulings, joins, result)

  wanting = parts_by_root(open, roots, work)
  var found = Joins()
  for root in wanting.keys().sorted_by(id => work[id].wholes.size) {
    invariant relies_only_on_work_or_rulings(work, @rulings, joins, found)

    pieces = roots[root]
    best = @best_of_root(root, pieces, script, work, joins, filmed) else continue
    for id in not_waiting_for_silence(wanting[root], pieces, script, work, joins) {
      invariant relies_only_on_work_or_rulings(work, @rulings, joins, found)

      placing = work[id].placing_in(root, work) else continue
      join = best.narrowed_to(work[id].content, placing) else continue
      if @borrows_a_take(id, join, script, work) { continue }
      if id == root and @is_trimmed_and_reshot(root, join, pieces, work) { continue }
      found.get_or_insert(id, []).push(join)
    }
  }

  found
}

// Of the script's parts and their wholes, those that aren't just a known run of a larger one.
fn roots_of(script: Script, work: Map<PartId, Work>) -> Set<PartId> {
  var roots = lineage_of(script, work)
  roots.retain(id => {
    own = work[id]
    whole = work[own.origin?.whole else return true]
    own.changed_in != whole.changed_in
      or not whole.content.looks_like(own.content)
      or own.placing.clear_start(whole.content.dialogue, own.content.dialogue) is none
  })

  roots
}

// Which of the `open` parts look in each root. A silent part has no lines to look for, and a piece
// that has been changed since it was split off gets nothing from that root. Only the largest and
// smallest of its other roots are tried, since it may be in hundreds.
fn parts_by_root(
  open: [Part],
  roots: Map<PartId, List<PartId>>,
  work: Map<PartId, Work>,
) -> Map<PartId, List<PartId>> {
  var wanting = Map<PartId, List<PartId>>()
  for part in open {
    if part.content.is_silent() { continue }
    own = work[part.id]
    around = own.wholes.filter(id => roots.has(id) and own.changed_in <= work[id].changed_in)
    for id in Set.of(around.first_items(1) + around.last_items(1) + [part.id]) {
      if roots.has(id) { wanting.get_or_insert(id, []).push(part.id) }
    }
  }

  wanting
}

// ## When footage of every line isn't enough

// Leaves out each part that has had a silent piece among `pieces`, since only lengths can show that
// none of that is missing. They have if it's in one of the part's joins, and has left the script.
fn not_waiting_for_silence(
  ids: [PartId],
  pieces: [PartId],
  script: Script,
  work: Map<PartId, Work>,
  joins: Joins,
) -> List<PartId> {
  silent = pieces.filter(id => work[id].has_been_silent())
  with_silence = Set.of(silent.flat_map(id => work[id].wholes))
  beside_silence = Set.of(silent.filter(id => script.has(id)).flat_map(id => work[id].wholes))
  ids.filter(id => {
    not with_silence.has(id)
      or (not beside_silence.has(id)
        and joins_of(id, work[id].content, joins).any(join => join.needs_silence()))
  })
}

// Whether `join` would give the part `id` a take of another part, which is in the script just as it
// was filmed, and so has the first call on it.
fn Board.borrows_a_take(
  self,
  id: PartId,
  join: Join,
  script: Script,
  work: Map<PartId, Work>,
) -> Bool {
  join.has_a_take(@takes, footage => {
    footage.part != id
      and script.has(footage.part)
      and work[footage.part].content == footage.content
  })
}

// Whether `join` has a reshoot of some of `root`, whose other lines were only trimmed away.
fn Board.is_trimmed_and_reshot(
  self,
  root: PartId,
  join: Join,
  pieces: [PartId],
  work: Map<PartId, Work>,
) -> Bool {
  join.has_a_take(@takes, footage => footage.part != root) and is_trimmed(root, pieces, work)
}

fn Join.has_a_take(self, takes: Map<TakeId, Take>, wanted: fn(Take) -> Bool) -> Bool {
  @stretches.any(stretch => stretch.takes.any(id => wanted(takes[id])))
}

// Whether some of the part's lines have plainly never been in any of its `pieces`.
fn is_trimmed(id: PartId, pieces: [PartId], work: Map<PartId, Work>) -> Bool {
  whole = work[id]
  var left = Set.of(whole.content.dialogue)
  for piece in pieces {
    if work[piece].predates_change_in(whole) { continue }
    if not whole.content.includes(work[piece].content) { return false }
    for line in work[piece].content.dialogue { _ = left.swap_remove(line) }
  }

  not left.is_empty()
}

// ## Which joins a part takes up

// The `offers` that get the part `id` further, or as far with a take that it doesn't have.
fn Board.better_ones(
  self,
  offers: [Join],
  id: PartId,
  work: Work,
  joins: Joins,
  filmed: Map<PartId, List<TakeId>>,
) -> List<Join> {
  claim every take_id: TakeId {
    any_relies_on(some(offers), take_id) or not any_relies_on(some(result), take_id)
  }

  if offers.is_empty() { return [] }
  own = as_one_stretch(id, work, filmed, @takes)
  var listed = Set.of(own.takes), reached = own.stage()
  for known in joins_of(id, work.content, joins) {
    listed.extend(known.stretches.flat_map(stretch => stretch.takes))
    if stage_of(known.stretches).is_past(reached) { reached = stage_of(known.stretches) }
  }

  offers.filter(join => {
    stage = stage_of(join.stretches)
    has_more = join.stretches.any(stretch => stretch.takes.any(take_id => not listed.has(take_id)))
    stage.is_past(reached) or (stage == reached and stage is not :unfilmed and has_more)
  })
}

// The takes that were turned down for this part, but that no call for a retake stands against.
fn Board.with_retakes_withdrawn(self, id: PartId, work: Work) -> Join? {
  claim every take_id: TakeId {
    if result is some(join) and relies_on(join.stretches, take_id) {
      has_an_acceptance(@rulings.get(take_id))
    }
  }

  takes = work.rejected.filter(take_id => {
    @rulings.get(take_id) is some(rulings)
      and not rulings.is_empty()
      and rulings.all(ruling => ruling.verdict is :accept)
      and @takes[take_id].shows(id, work)
  })

  if takes.is_empty() { return none }
  accepted = takes.filter(take_id => {
    @rulings[take_id].any(ruling => ruling.piece is none and ruling.revision >= work.changed_in)
  })

  stretch = Stretch {
    piece: id,
    from: 0,
    to: work.content.dialogue.size,
    takes,
    accepted,
    rejected: [],
  }

  Join { content: work.content, stretches: [stretch] }
}

// ## The best footage of each line of a root

// A join for all of `root`. Each line gets the best that any take's verdicts say of it, or that's
// accepted for some part, unless a finished part in the script is using that.
fn Board.best_of_root(
  self,
  root: PartId,
  pieces: [PartId],
  script: Script,
  work: Map<PartId, Work>,
  joins: Joins,
  filmed: Map<PartId, List<TakeId>>,
) -> Join? {
  claim if result is some(best) { are_backed(best.stretches, work, @rulings, joins) }

  silences = try cut_silences(root, pieces, script, work)
  var ruled = List<Stretch>(), spare = List<Stretch>(), in_use = Set<(TakeId, Int)>()
  for (id, start) in sources_of(root, pieces, work) {
    invariant are_backed(ruled, work, @rulings, joins) and are_backed(spare, work, @rulings, joins)

    if filmed.get(id) is some(ids) { ruled += @as_ruled(id, ids, start, root, work) }

    place = start else continue
    accepted = accepted_stretches(id, work[id], joins).map(stretch => stretch.starting_at(place))
    if script.has(id) and work[id].is_finished(id, joins.get(id), @takes) {
      mark_in_use(edit in_use, accepted)
    } else {
      spare += accepted
    }
  }

  content = work[root].content
  spoken = best_for_each_line(root, content.dialogue.size, ruled + spare, in_use)
  Join { content, stretches: silences + spoken }
}

// A stretch for each silent piece that has left the script. It could be in any part of `root`, so
// they all need it, and this is none unless each is still accepted.
fn cut_silences(
  root: PartId,
  pieces: [PartId],
  script: Script,
  work: Map<PartId, Work>,
) -> List<Stretch>? {
  claim if result is some(stretches) {
    every stretch in stretches {
      every take_id in stretch.accepted { is_take_accepted(work, take_id) }
    }
  }

  var stretches = List<Stretch>()
  for id in pieces {
    piece = work[id]
    if not piece.has_been_silent() or script.has(id) { continue }
    if not piece.is_accepted_silence_of(work[root]) { return none }
    stretches.push(accepted_stretch(id, piece))
  }

  stretches
}

fn Work.is_accepted_silence_of(self, whole: Work) -> Bool {
  not @accepted.is_empty()
    and @content.is_silent()
    and whole.content.looks_like(@content)
    and not @predates_change_in(whole)
}

// The parts whose footage counts for `root`, each with its start in that if it's unchanged and its
// place is clear. Changing a root ends the work of its earlier pieces, as far as it's concerned.
fn sources_of(root: PartId, pieces: [PartId], work: Map<PartId, Work>) -> List<(PartId, Int?)> {
  whole = work[root]
  current = pieces.filter(id => not work[id].predates_change_in(whole)).sorted()
  ([root] + current).map(id => {
    own = work[id]
    is_alike = whole.content.looks_like(own.content)
    (id, if is_alike { own.start_in(root, own.content.dialogue, work) } else { none })
  })
}

// Adds each take that's accepted for these stretches, with each of the root's lines that they have.
fn mark_in_use(edit in_use: Set<(TakeId, Int)>, stretches: [Stretch]) {
  for stretch in stretches {
    for at in stretch.from..stretch.to {
      for take_id in stretch.accepted { in_use.add((take_id, at)) }
    }
  }
}

// Whether it needs a stretch with none of its lines.
fn Join.needs_silence(self) -> Bool { @stretches.any(stretch => stretch.from == stretch.to) }

fn accepted_stretch(id: PartId, work: Work) -> Stretch {
  Stretch {
    piece: id,
    from: 0,
    to: work.content.dialogue.size,
    takes: work.accepted,
    accepted: work.accepted,
    rejected: [],
  }
}

// What's accepted for the part may be more than the rulings show, since a retake spares the pieces
// beside it. A join's stretches don't stand alone if it needs silence too.
fn accepted_stretches(id: PartId, work: Work, joins: Joins) -> List<Stretch> {
  claim every take_id: TakeId {
    if relies_on(result, take_id) {
      work.accepted.has(take_id) or any_relies_on(joins.get(id), take_id)
    }
  }

  var stretches: List<Stretch> = [accepted_stretch(id, work)]
  for join in joins_of(id, work.content, joins) {
    invariant every take_id: TakeId {
      if relies_on(stretches, take_id) {
        work.accepted.has(take_id) or any_relies_on(joins.get(id), take_id)
      }
    }

    if not join.needs_silence() { stretches += join.stretches }
  }

  stretches.filter(stretch => not stretch.accepted.is_empty())
}

// Where these takes of the part `id` are in `root`, cut wherever their verdicts change. The part
// is at `start` as it was last written.
fn Board.as_ruled(
  self,
  id: PartId,
  ids: [TakeId],
  start: Int?,
  root: PartId,
  work: Map<PartId, Work>,
) -> List<Stretch> {
  claim every take_id: TakeId {
    if relies_on(result, take_id) { has_an_acceptance(@rulings.get(take_id)) }
  }

  whole = work[root]
  var found = Map<(Int, Int), Stretch>()
  for take_id in ids {
    invariant every _, stretch in found {
      every other in stretch.accepted { has_an_acceptance(@rulings.get(other)) }
    }

    footage = @takes[take_id]
    place = (if footage.content == work[id].content {
      start
    } else if id != root and whole.content.looks_like(footage.content) {
      only_start(whole.content.dialogue, footage.content.dialogue)
    } else {
      none
    }) else continue

    var from = place
    for run in footage.stages(@rulings.get(take_id) else [], whole.changed_in)
        .chunks_by(stage => stage) {
      to = from + run.size
      edit stretch = found.get_or_insert((from, to), Stretch {
        piece: id,
        from,
        to,
        takes: [],
        accepted: [],
        rejected: [],
      })

      stretch.takes.push(take_id)
      if run[0] is :accepted { stretch.accepted.push(take_id) }
      if run[0] is :turned_down { stretch.rejected.push(take_id) }
      from = to
    }
  }

  found.values()
}

// Each of the root's lines gets the first of the stretches that have got furthest, unless a part
// in the script is finished by that. If there's none, it gets one with no takes.
fn best_for_each_line(
  root: PartId,
  size: Int,
  offered: [Stretch],
  in_use: Set<(TakeId, Int)>,
) -> List<Stretch> {
  claim every id: TakeId { relies_on(offered, id) or not relies_on(result, id) }

  all = [Stretch { piece: root, from: 0, to: size, takes: [], accepted: [], rejected: [] }]
    + offered
  stages = all.map(stretch => stretch.stage())
  var best = List.filled(size, 0)
  for n, stretch in all {
    for at in stretch.from..stretch.to {
      if stages[n].is_past(stages[best[at]])
          and not stretch.accepted.any(id => in_use.has((id, at))) {
        best[at] = n
      }
    }
  }

  var chosen = List<Stretch>(), from = 0
  for run in best.chunks_by(n => n) {
    chosen.push(Stretch { ..all[run[0]], from, to: from + run.size })
    from += run.size
  }

  chosen
}
