// How an editor's verdict on a take reaches the parts that it's footage of.
part of board

pub type Refusal = unknown_take | not_in_take | outdated_take | footage_used_twice

// Whether the part `id` is `whole`, or a piece of it.
fn is_within(id: Str, work: Work, whole: PartId) -> Bool { id == whole or work.wholes.has(whole) }

// The verdict is on the part that was filmed and on all of its pieces, or else on just `piece`.
pub fn Board.review(edit self, take_id: TakeId, verdict: Verdict, piece: PartId? = none) {
  footage = @takes.get(take_id) else fail Refusal.unknown_take
  judged: PartId = piece else footage.part
  judged_work = @work.get(judged) else fail Refusal.not_in_take
  if not is_within(judged, judged_work, footage.part) { fail Refusal.not_in_take }

  var reached = List<PartId>()
  for id, _ in @work {
    applies = match verdict {
      :accept => @acceptance_reaches(footage, judged, id)
      :retake => @retake_reaches(footage, judged, id)
    }

    if applies { reached.push(id) }
  }

  if reached.is_empty() { fail Refusal.outdated_take }
  if verdict is :accept and not footage.is_enough_for(@finished_if_accepted(take_id, judged)) {
    fail Refusal.footage_used_twice
  }

  for id in reached { @work[id].record(take_id, verdict) }
}

// A piece may have been given lines from elsewhere in the take, which the editor didn't judge.
fn Board.acceptance_reaches(self, footage: Take, judged: PartId, id: PartId) -> Bool {
  work = @work[id]
  is_within(id, work, judged)
    and footage.shows(id, work)
    and (judged == footage.part or @work[judged].content.includes(work.content))
}

fn Board.finished_if_accepted(self, take_id: TakeId, judged: PartId) -> List<Part> {
  footage = @takes[take_id]
  @script.parts.filter(part => {
    work = @work[part.id]
    @acceptance_reaches(footage, judged, part.id)
      or (work.accepted.has(take_id) and footage.shows(part.id, work))
  })
}

// A fault in a piece is also a fault in its whole, and in any piece of another split that has the
// same footage. Those would count again if they returned.
fn Board.retake_reaches(self, footage: Take, judged: PartId, id: PartId) -> Bool {
  work = @work[id]
  if is_within(id, work, judged) or @work[judged].wholes.has(id) { return true }

  are_side_by_side = @script.has(judged) and @script.has(id)
  not are_side_by_side
    and footage.shows(id, work)
    and @work[judged].content.may_overlap(work.content)
}

// Replaces any earlier verdict on the take.
fn Work.record(edit self, id: TakeId, verdict: Verdict) {
  @accepted.retain(other => other != id)
  @rejected.retain(other => other != id)
  match verdict {
    :accept => @accepted.push(id)
    :retake => @rejected.push(id)
  }
}
