// How an editor's verdict on a take reaches the parts that it's footage of.
part of board

pub type Refusal = unknown_take | not_in_take | outdated_take | footage_used_twice

// Whether the part `id` is `whole`, or a piece of it.
fn is_within(id: Str, work: Work, whole: PartId) -> Bool { id == whole or work.wholes.has(whole) }

// The verdict is on the part that was filmed and on all of its pieces, or else on just `piece`.
pub fn Board.review(edit self, take_id: TakeId, verdict: Verdict, piece: PartId? = none) {
  claim identical(@takes, old @takes) and identical(@script, old @script)
  claim if fails { identical(self, old self) }

  // It changes nothing but the verdicts on this take.
  claim every id: PartId { @work.has(id) == (old @work).has(id) }
  claim every id, was in old @work { differs_only_in(take_id, was, @work[id]) }

  // The parts that it's about get the verdict, and no others do.
  claim every id, was in old @work {
    if succeeds and is_about(old self, take_id, verdict, piece, id) {
      @work[id].accepted.has(take_id) == (verdict is :accept)
        and @work[id].rejected.has(take_id) == (verdict is :retake)
    } else {
      identical(@work[id], was)
    }
  }

  claim if counts_no_line_twice(old self) { counts_no_line_twice(self) }
  claim if marks_fit(old self) { marks_fit(self) }

  // A call for a retake is never refused, if the take is of that part or its whole. Nor is an
  // acceptance that's about some part, unless a line would be counted twice.
  claim if (old self).takes.get(take_id) is some(filmed)
      and is_in_take(old self, filmed, piece else filmed.part) {
    succeeds
      == (verdict is :retake
        or ((any id, _ in old @work { is_about(old self, take_id, verdict, piece, id) })
          and (old self).has_lines_for_its_pieces(filmed, piece else filmed.part)
          and uses_no_line_twice(
            filmed,
            (old self).finished_if_accepted(take_id, filmed, piece else filmed.part),
          )))
  } else {
    fails
  }

  footage = @takes.get(take_id) else fail Refusal.unknown_take
  judged: PartId = piece else footage.part
  judged_work = @work.get(judged) else fail Refusal.not_in_take
  if not is_within(judged, judged_work, footage.part) { fail Refusal.not_in_take }

  var reached = List<PartId>()
  for id, _ in @work {
    invariant every other: PartId {
      reached.has(other)
        == (not _rest.has(other) and is_about(self, take_id, verdict, piece, other))
    }

    applies = match verdict {
      :accept => @acceptance_reaches(footage, judged, id)
      :retake => @retake_reaches(footage, judged, id)
    }

    if applies { reached.push(id) }
  }

  (joins, reaches_a_join) = @judged_joins(take_id, verdict, piece)
  if reached.is_empty() and not reaches_a_join { fail Refusal.outdated_take }
  if verdict is :accept
      and not (@has_lines_for_its_pieces(footage, judged)
        and footage.is_enough_for(@finished_if_accepted(take_id, footage, judged))
        and @has_lines_for_joins(take_id, reached, joins)) {
    fail Refusal.footage_used_twice
  }

  for at, id in reached {
    invariant identical(@takes, old @takes) and identical(@script, old @script)
    invariant every other: PartId { @work.has(other) == (old @work).has(other) }
    invariant every other, was in old @work { differs_only_in(take_id, was, @work[other]) }
    invariant every other, was in old @work {
      if reached[..at].has(other) {
        @work[other].accepted.has(take_id) == (verdict is :accept)
          and @work[other].rejected.has(take_id) == (verdict is :retake)
      } else {
        identical(@work[other], was)
      }
    }

    @work[id].record(take_id, verdict)
    if verdict is :accept { @work[id].accepted_in[take_id] = @revision }
  }

  @joins = @rejoined(@script, @work, joins)
  prove if counts_no_line_twice(old self) { counts_no_line_twice(self) } by {
    verdict_counts_no_line_twice(old self, self, take_id, verdict, judged)
  }
}

// A piece may have been given lines from elsewhere in the take, which the editor didn't judge.
fn Board.acceptance_reaches(self, footage: Take, judged: PartId, id: PartId) -> Bool {
  @work.get(id) is some(work)
    and is_within(id, work, judged)
    and footage.shows(id, work)
    and (judged == footage.part
      or (@work.get(judged) is some(named) and named.content.includes(work.content)))
}

// The rest of the take may say the same words again, but the editor didn't judge those.
fn Board.has_lines_for_its_pieces(self, footage: Take, judged: PartId) -> Bool {
  judged == footage.part
    or (@work.get(judged) is some(named)
      and named.content.has_lines_for(
        @script.parts.filter(part => @acceptance_reaches(footage, judged, part.id))
      ))
}

fn Board.finished_if_accepted(self, take_id: TakeId, footage: Take, judged: PartId) -> List<Part> {
  @script.parts.filter(part => {
    @acceptance_reaches(footage, judged, part.id) or finishes(take_id, footage, part, @work)
  })
}

// A fault in a piece is also a fault in its whole, and in any piece of another split that has the
// same footage. Those would count again if they returned.
fn Board.retake_reaches(self, footage: Take, judged: PartId, id: PartId) -> Bool {
  work = @work[id]
  if is_within(id, work, judged) or @work[judged].wholes.has(id) { return true }

  are_side_by_side = @script.has(judged) and @script.has(id)
  not are_side_by_side
    and footage.shows(id, work)
    and footage.may_share(@work[judged].content, work.content)
}

// Whether a fault in one piece of this take may be in `other`. A piece whose lines aren't the
// take's any more could have been anywhere in it.
fn Take.may_share(self, faulty: Content, other: Content) -> Bool {
  faulty.may_overlap(other) or find_run(@content.dialogue, faulty.dialogue) is none
}

// Returns the joins with this verdict on each stretch that it reaches, and whether there are any.
fn Board.judged_joins(self, take_id: TakeId, verdict: Verdict, piece: PartId?) -> (Joins, Bool) {
  var joins = copy @joins, is_reached = false
  for id, edit known in joins {
    for edit join in known {
      for edit stretch in join.stretches {
        if stretch.takes.has(take_id)
            and @reaches_stretch(@takes[take_id], verdict, piece, id, join.content, stretch) {
          record_verdict(edit stretch.accepted, edit stretch.rejected, take_id, verdict)
          is_reached = true
        }
      }
    }
  }

  (joins, is_reached)
}

// A verdict reaches a stretch of the part `id` as if that were a piece of its own. `content` is the
// version of the part that it's from.
fn Board.reaches_stretch(
  self,
  footage: Take,
  verdict: Verdict,
  piece: PartId?,
  id: PartId,
  content: Content,
  stretch: Stretch,
) -> Bool {
  work = @work[id]
  if verdict is :accept and content != work.content { return false }
  judged = piece else return true
  if verdict is :retake and judged == footage.part { return true }

  named = @work[judged]
  lines = stretch.of(content)
  are_side_by_side = @script.has(judged) and @script.has(id)
  match verdict {
    :accept => is_within(id, work, judged) and named.content.includes(lines)
    :retake => is_within(id, work, judged)
      or ((named.wholes.has(id) or not are_side_by_side)
        and footage.may_share(named.content, lines))
  }
}

// Whether no line would be counted twice with these `joins`, and the take accepted for `reached`.
fn Board.has_lines_for_joins(self, take_id: TakeId, reached: [PartId], joins: Joins) -> Bool {
  if joins.is_empty() { return true }
  var work = copy @work
  for id in reached { work[id].record(take_id, :accept) }

  overused_takes(@script, work, joins, @takes).is_empty()
}

// Replaces any earlier verdict on the take.
fn Work.record(edit self, id: TakeId, verdict: Verdict) {
  claim differs_only_in(id, old self, self)
  claim @accepted.has(id) == (verdict is :accept) and @rejected.has(id) == (verdict is :retake)

  record_verdict(edit @accepted, edit @rejected, id, verdict)
}

fn record_verdict(
  edit accepted: List<TakeId>,
  edit rejected: List<TakeId>,
  id: TakeId,
  verdict: Verdict,
) {
  accepted.retain(other => other != id)
  rejected.retain(other => other != id)
  match verdict {
    :accept => accepted.push(id)
    :retake => rejected.push(id)
  }
}
