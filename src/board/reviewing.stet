// How an editor's verdict on a take reaches the parts that it's footage of.
part of board

pub type Refusal = unknown_take | not_in_take | outdated_take | footage_used_twice

// Whether the part `id` is `whole`, or a piece of it.
fn is_within(id: Str, work: Work, whole: PartId) -> Bool { id == whole or work.wholes.has(whole) }

// The verdict is on the part that was filmed and on all of its pieces, or else on just `piece`.
pub fn Board.review(edit self, take_id: TakeId, verdict: Verdict, piece: PartId? = none) {
  claim identical(@takes, old @takes) and identical(@script, old @script)
  claim if fails { identical(self, old self) }

  // It changes nothing but the verdicts on this take.
  claim every id: PartId { @work.has(id) == (old @work).has(id) }
  claim every id, was in old @work { differs_only_in(take_id, was, @work[id]) }

  // The parts that it's about get the verdict, and no others do.
  claim every id, was in old @work {
    if succeeds and is_about(old self, take_id, verdict, piece, id) {
      @work[id].accepted.has(take_id) == (verdict is :accept)
        and @work[id].rejected.has(take_id) == (verdict is :retake)
    } else {
      identical(@work[id], was)
    }
  }

  // No join or ruling gains an acceptance from nowhere, and none keeps a take that's turned down.
  claim every id: PartId {
    every other: TakeId {
      if succeeds and any_relies_on(@joins.get(id), other) {
        is_take_accepted(@work, other)
          or may_rely_on(take_id, verdict, piece, other, may_count(old self, other))
      }
    }
  }

  claim every other: TakeId {
    if succeeds and has_an_acceptance(@rulings.get(other)) {
      may_rely_on(take_id, verdict, piece, other, has_an_acceptance((old @rulings).get(other)))
    }
  }

  // A call for a retake never finishes a part.
  claim every part in @script.parts {
    verdict is :accept or (old self).is_finished(part) or not @is_finished(part)
  }

  claim if counts_no_line_twice(old self) { counts_no_line_twice(self) }
  claim if marks_fit(old self) { marks_fit(self) }

  // A call for a retake is never refused, if the take is of that part or its whole. Nor is an
  // acceptance that's about some part or join, unless a line would be counted twice.
  claim if (old self).takes.get(take_id) is some(filmed)
      and is_in_take(old self, filmed, piece else filmed.part) {
    succeeds
      == (verdict is :retake
        or (((any id, _ in old @work { is_about(old self, take_id, verdict, piece, id) })
            or (old self).judged_joins(take_id, verdict, piece).1)
          and (old self).has_lines_for_its_pieces(filmed, piece else filmed.part)
          and uses_no_line_twice(
            filmed,
            (old self).finished_if_accepted(take_id, filmed, piece else filmed.part),
          )
          and (old self).has_lines_for_joins(take_id, piece)))
  } else {
    fails
  }

  footage = @takes.get(take_id) else fail Refusal.unknown_take
  judged: PartId = piece else footage.part
  judged_work = @work.get(judged) else fail Refusal.not_in_take
  if not is_within(judged, judged_work, footage.part) { fail Refusal.not_in_take }

  var reached = List<PartId>()
  for id, _ in @work {
    invariant every other: PartId {
      reached.has(other)
        == (not _rest.has(other) and is_about(self, take_id, verdict, piece, other))
    }

    applies = match verdict {
      :accept => @acceptance_reaches(footage, judged, id)
      :retake => @retake_reaches(footage, judged, id)
    }

    if applies { reached.push(id) }
  }

  var (joins, reaches_a_join) = @judged_joins(take_id, verdict, piece)
  if reached.is_empty() and not reaches_a_join { fail Refusal.outdated_take }
  prove reached.is_empty()
    or (@work.has(reached[0]) and is_about(self, take_id, verdict, piece, reached[0]))
  if verdict is :accept
      and not (@has_lines_for_its_pieces(footage, judged)
        and footage.is_enough_for(@finished_if_accepted(take_id, footage, judged))
        and @has_lines_for_joins(take_id, piece)) {
    fail Refusal.footage_used_twice
  }

  open = @open_parts()
  for at, id in reached {
    invariant identical(@takes, old @takes) and identical(@script, old @script)
    invariant identical(@rulings, old @rulings)
    invariant every other: PartId { @work.has(other) == (old @work).has(other) }
    invariant every other, was in old @work { differs_only_in(take_id, was, @work[other]) }
    invariant every other, was in old @work {
      if reached[..at].has(other) {
        @work[other].accepted.has(take_id) == (verdict is :accept)
          and @work[other].rejected.has(take_id) == (verdict is :retake)
      } else {
        identical(@work[other], was)
      }
    }

    @work[id].record(take_id, verdict)
    if verdict is :accept { @work[id].accepted_in[take_id] = @revision }
  }

  @rulings[take_id] = @rulings_after(take_id, verdict, piece)
  if verdict is :accept { drop_spare_joins(edit joins, @script, @work, @takes) }
  joins = @joined_both_ways(joins)
  if verdict is :retake { hold_open(edit joins, open, @takes) }
  @joins = joins
  prove every part in @script.parts {
    if verdict is :retake and not (old self).is_finished(part) { not @is_finished(part) }
  } by {
    retake_finishes_nothing(old self, self, take_id, part)
  }

  prove if marks_fit(old self) { marks_fit(self) } by {
    verdict_keeps_marks_fitting(old self, self, take_id, verdict, piece)
  }

  prove if counts_no_line_twice(old self) { counts_no_line_twice(self) } by {
    verdict_counts_no_line_twice(old self, self, take_id, verdict, judged)
  }
}

// A piece may have been given lines from elsewhere in the take, which the editor didn't judge.
fn Board.acceptance_reaches(self, footage: Take, judged: PartId, id: PartId) -> Bool {
  @work.get(id) is some(work)
    and is_within(id, work, judged)
    and footage.shows(id, work)
    and (judged == footage.part
      or (@work.get(judged) is some(named) and named.content.includes(work.content)))
}

// The rest of the take may say the same words again, but the editor didn't judge those.
fn Board.has_lines_for_its_pieces(self, footage: Take, judged: PartId) -> Bool {
  judged == footage.part
    or (@work.get(judged) is some(named)
      and named.content.has_lines_for(
        @script.parts.filter(part => @acceptance_reaches(footage, judged, part.id))
      ))
}

fn Board.finished_if_accepted(self, take_id: TakeId, footage: Take, judged: PartId) -> List<Part> {
  @script.parts.filter(part => {
    @acceptance_reaches(footage, judged, part.id) or finishes(take_id, footage, part, @work)
  })
}

// A fault in a piece is also a fault in its whole, and in any piece of another split that has the
// same footage. Those would count again if they returned.
fn Board.retake_reaches(self, footage: Take, judged: PartId, id: PartId) -> Bool {
  work = @work[id]
  if is_within(id, work, judged) or @work[judged].wholes.has(id) { return true }

  are_side_by_side = @script.has(judged) and @script.has(id)
  not are_side_by_side
    and footage.shows(id, work)
    and footage.may_share(@work[judged].content, work.content)
}

// Whether a fault in one piece of this take may be in `other`. A piece whose lines aren't the
// take's any more could have been anywhere in it.
fn Take.may_share(self, faulty: Content, other: Content) -> Bool {
  faulty.may_overlap(other) or find_run(@content.dialogue, faulty.dialogue) is none
}

// Returns the joins with this verdict on each stretch that it reaches, and whether there are any.
fn Board.judged_joins(self, take_id: TakeId, verdict: Verdict, piece: PartId?) -> (Joins, Bool) {
  claim every id: PartId {
    are_judged(take_id, verdict, piece, @joins.get(id), result.0.get(id))
  }

  var joins = Joins(), is_reached = false
  for id, known in @joins {
    joins[id] = known.map(join => @judged_join(take_id, verdict, piece, id, join))
    is_reached = is_reached or known.any(join => {
      join.stretches.any(
        stretch => @reaches_stretch(take_id, verdict, piece, id, join.content, stretch)
      )
    })
  }

  (joins, is_reached)
}

fn Board.judged_join(
  self,
  take_id: TakeId,
  verdict: Verdict,
  piece: PartId?,
  id: PartId,
  join: Join,
) -> Join {
  claim every other: TakeId {
    if relies_on(result.stretches, other) {
      may_rely_on(take_id, verdict, piece, other, relies_on(join.stretches, other))
    }
  }

  stretches = join.stretches.map(stretch => {
    var judged = copy stretch
    if @reaches_stretch(take_id, verdict, piece, id, join.content, stretch) {
      record_verdict(edit judged.accepted, edit judged.rejected, take_id, verdict)
    }

    judged
  })

  Join { ..join, stretches }
}

// A verdict reaches a stretch of the part `id` as if that were a piece of its own. `content` is the
// version of the part that it's from.
fn Board.reaches_stretch(
  self,
  take_id: TakeId,
  verdict: Verdict,
  piece: PartId?,
  id: PartId,
  content: Content,
  stretch: Stretch,
) -> Bool {
  if not (stretch.takes.has(take_id) or stretch.accepted.has(take_id)) { return false }
  (footage, work) = (@takes[take_id], @work[id])
  if verdict is :accept and content != work.content { return false }
  judged = piece else return true
  if verdict is :retake and judged == footage.part { return true }

  named = @work[judged]
  lines = stretch.of(content)
  are_side_by_side = @script.has(judged) and @script.has(id)
  match verdict {
    :accept => is_within(id, work, judged) and named.content.includes(lines)
    :retake => is_within(id, work, judged)
      or ((named.wholes.has(id) or not are_side_by_side)
        and footage.may_share(named.content, lines))
  }
}

// Whether no join that a part needs would count a line twice, once the take is accepted.
fn Board.has_lines_for_joins(self, take_id: TakeId, piece: PartId?) -> Bool {
  if @joins.is_empty() { return true }
  footage = @takes[take_id]
  var work = copy @work
  for part in @script.parts {
    if @acceptance_reaches(footage, piece else footage.part, part.id) {
      work[part.id].record(take_id, :accept)
    }
  }

  var joins = @judged_joins(take_id, :accept, piece).0
  drop_spare_joins(edit joins, @script, work, @takes)
  overused_takes(@script, work, joins, @takes).is_empty()
}

// Replaces any earlier verdict on the take.
fn Work.record(edit self, id: TakeId, verdict: Verdict) {
  claim differs_only_in(id, old self, self)
  claim @accepted.has(id) == (verdict is :accept) and @rejected.has(id) == (verdict is :retake)

  record_verdict(edit @accepted, edit @rejected, id, verdict)
}

fn record_verdict(
  edit accepted: List<TakeId>,
  edit rejected: List<TakeId>,
  id: TakeId,
  verdict: Verdict,
) {
  accepted.retain(other => other != id)
  rejected.retain(other => other != id)
  match verdict {
    :accept => accepted.push(id)
    :retake => rejected.push(id)
  }
}
