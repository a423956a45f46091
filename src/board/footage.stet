// How footage reaches a part. A take counts directly for the part that was filmed and for that
// part's unchanged pieces (`Take.shows`), and their `Work` has its verdicts. There are three other
// ways, for footage that has to go from pieces to their whole, or across to another split.
//
// 1. Crediting (crediting.stet). If one take is accepted for every piece of a whole, it's recorded
//    as accepted for the whole. This alone changes `Work`, so the whole is finished by a single
//    take, which its later pieces inherit and the claims say most about.
// 2. Joining by piece (joining_by_piece.stet). If unchanged pieces join up into a whole, their
//    takes make a `Join` for it, and that's passed down to its other pieces. It needs a complete
//    split, and in return it can account for silent pieces, and for lines that are said twice.
// 3. Joining by line (joining_by_line.stet). An open part in the script gets a `Join` of the best
//    footage of each of its lines. This works when there's no complete split, because other pieces
//    are unfilmed or rewritten, and it restores a take whose retake was withdrawn. It only places
//    lines whose place is clear, and it builds on the joins that the second way has found.
//
// They run in that order. Only a revision credits, and it does so before the old pieces leave the
// script. It then joins by piece, hands each part its joins, and joins by line
// (`joins_after_revision`), though if it only moves parts, they gain no joins. A report, a verdict
// and an upgrade each join by piece and then by line (`joined_both_ways`).
part of board

// Call this when a report has added takes. Revisions and reviews look for footage by themselves.
pub fn Board.match_new_takes(edit self) {
  claim identical(self, Board { ..old self, joins: @joins })
  claim relies_only_on_work_or_rulings(@work, @rulings, old @joins, @joins)

  // A report never finishes a part.
  claim every part in @script.parts { (old self).is_finished(part) or not @is_finished(part) }

  var joins = @joined_both_ways(@joins)
  hold_open(edit joins, @open_parts(), @takes)
  @joins = joins
}

fn Board.joined_both_ways(self, joins: Joins) -> Joins {
  claim relies_only_on_work_or_rulings(@work, @rulings, joins, result)

  @joined_by_line(@script, @work, @joined_by_piece(@script, @work, joins))
}

fn Board.open_parts(self) -> List<Part> { @script.parts.filter(part => not @is_finished(part)) }

// Looking again can find a join that the last request missed. If that would finish one of these
// `open` parts, it's left for an editor to accept.
fn hold_open(edit joins: Joins, open: [Part], takes: Map<TakeId, Take>) {
  claim every part in open { not is_made_up(joins.get(part.id), part.content, takes) }
  claim every id: PartId {
    every take_id: TakeId {
      any_relies_on((old joins).get(id), take_id) or not any_relies_on(joins.get(id), take_id)
    }
  }

  for at, part in open {
    invariant every done in open[..at] { not is_made_up(joins.get(done.id), done.content, takes) }
    invariant every id: PartId {
      every take_id: TakeId {
        any_relies_on((old joins).get(id), take_id) or not any_relies_on(joins.get(id), take_id)
      }
    }

    known = joins.get(part.id) else continue
    joins[part.id] =
      known.map(join => if join.finishes(part.content, takes) { join.lapsed() } else { join })
  }
}

// ## What both ways of joining use

// A part that was already in the script gains no join that would count a line twice, since there's
// no request to refuse for that.
fn Board.without_overuse(
  self,
  script: Script,
  work: Map<PartId, Work>,
  joins: Joins,
  take gained: Joins,
) -> Joins {
  claim every id: PartId {
    identical(result.get(id), gained.get(id)) or identical(result.get(id), joins.get(id))
  }

  overused = overused_takes(script, work, gained, @takes)
  if overused.is_empty() { return gained }
  var kept = copy gained
  for part in script.parts {
    had = joined_lines(part, joins, @takes)
    if @script.has(part.id)
        and joined_lines(part, gained, @takes)
          .any((id, lines) => overused.has(id) and had.get(id) != lines) {
      match joins.get(part.id) {
        some(known) => kept[part.id] = known
        none => _ = kept.swap_remove(part.id)
      }
    }
  }

  kept
}

// Adds the joins that were `found` to those of the part `id`.
fn Board.gain(self, edit joins: Joins, id: PartId, found: [Join]) {
  claim every other: PartId {
    other == id or identical(joins.get(other), (old joins).get(other))
  }

  claim every content: Content {
    not is_made_up((old joins).get(id), content, @takes)
      or is_made_up(joins.get(id), content, @takes)
  }

  claim every take_id: TakeId {
    if any_relies_on(joins.get(id), take_id) {
      any_relies_on((old joins).get(id), take_id) or any_relies_on(some(found), take_id)
    }
  }

  for join in found {
    invariant every take_id: TakeId {
      if any_relies_on(joins.get(id), take_id) {
        any_relies_on((old joins).get(id), take_id) or any_relies_on(some(found), take_id)
      }
    }

    invariant every other: PartId {
      other == id or identical(joins.get(other), (old joins).get(other))
    }

    invariant every content: Content {
      not is_made_up((old joins).get(id), content, @takes)
        or is_made_up(joins.get(id), content, @takes)
    }

    add_join(edit joins.get_or_insert(id, []), join)
  }
}

// The parts of `script`, and their wholes.
fn lineage_of(script: Script, work: Map<PartId, Work>) -> Set<PartId> {
  var lineage = Set<PartId>()
  for part in script.parts {
    lineage.add(part.id)
    lineage.extend(work[part.id].wholes)
  }

  lineage
}

// The pieces of each of these `wholes`, including cut ones and pieces of pieces.
fn pieces_by_whole(wholes: Set<PartId>, work: Map<PartId, Work>) -> Map<PartId, List<PartId>> {
  claim every id, _ in result { not is_plain(work, id) }

  var pieces = Map<PartId, List<PartId>>()
  for id, piece in work {
    for whole in piece.wholes {
      if wholes.has(whole) { pieces.get_or_insert(whole, []).push(id) }
    }
  }

  pieces
}

// All of the part `id`, with the takes that count for it directly.
fn as_one_stretch(
  id: PartId,
  work: Work,
  filmed: Map<PartId, List<TakeId>>,
  takes: Map<TakeId, Take>,
) -> Stretch {
  showing = work.takes_of_any_version(id, filmed).filter(take_id => takes[take_id].shows(id, work))
  Stretch {
    piece: id,
    from: 0,
    to: work.content.dialogue.size,
    takes: showing,
    accepted: work.accepted,
    rejected: work.rejected.filter(take_id => showing.has(take_id)),
  }
}

// Whether this piece hasn't been brought into the script since `whole` was last changed.
fn Work.predates_change_in(self, whole: Work) -> Bool { @arrival <= whole.changed_in }
