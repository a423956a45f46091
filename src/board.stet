// The rules that match an episode's footage to its script. Nothing here touches the database.
import json { Json }
import sql { Row }
import ./script { Content, Eighths, Flaw, Part, PartId, Script }

pub type TakeId = Int

// Footage of one part from one report. `content` is from the pages that it was filmed from.
pub data Take { id: TakeId, part: PartId, content: Content }

pub type Verdict = accept | retake
pub Verdict is Json
pub Verdict is Row

// What editors have decided about a part, as it was last written. If it's a piece of another part,
// `wholes` has that one, and any that it in turn was split from.
pub data Work {
  content: Content,
  eighths: Eighths,
  wholes: List<PartId> = [],
  accepted: List<TakeId> = [],
  rejected: List<TakeId> = [],
}

// Whether this footage is of the part `id`, as `work` has it.
pub fn Take.shows(self, id: Str, work: Work) -> Bool {
  (@part == id and @content == work.content)
    or (work.wholes.has(@part) and @content.includes(work.content))
}

// Whether this footage can finish all of `parts` at once. Any but its own part is a piece of that.
fn Take.is_enough_for(self, parts: [Part]) -> Bool {
  parts.all(part => part.id == @part) or @content.has_lines_for(parts)
}

pub fn Work.is_done(self, part: Str, takes: Map<TakeId, Take>) -> Bool {
  @accepted.any(id => takes.get(id) is some(footage) and footage.shows(part, self))
}

// `work` also has the parts that were cut, so that their footage counts again if they return.
pub type Board {
  pub readonly script: Script,
  pub readonly work: Map<PartId, Work>,
  pub readonly takes: Map<TakeId, Take>,
}
  claim every part in @script.parts { is_tracked(@work, part) }

fn is_tracked(work: Map<PartId, Work>, part: Part) -> Bool {
  work.get(part.id) is some(known) and known.content == part.content
}

pub fn Board.new() -> Board { Board { script: Script.empty(), work: Map(), takes: Map() } }

// Returns none unless `work` has each of the script's parts, as `revise` leaves it.
pub fn Board.restore(
  take script: Script,
  take work: Map<PartId, Work>,
  take takes: Map<TakeId, Take>,
) -> Board? {
  if script.parts.all(part => is_tracked(work, part)) {
    Board { script, work, takes }
  } else {
    none
  }
}

// ## Carrying work from one revision to the next

// Returns the work that counts for `part`, which may be from the current script or a new one.
pub fn Board.work_for(self, part: Part) -> Work {
  own = @own_work_for(part)
  if not @is_split_off(part) { return own }
  id = part.split_from else return own
  whole = @work.get(id) else return own

  inherited: List<TakeId> = if whole.content.includes(part.content) { whole.accepted } else { [] }
  accepted = union(own.accepted, inherited)

  // A piece that returns unchanged has had its own verdicts. The whole's may be for another piece.
  rejected = if is_tracked(@work, part) {
    own.rejected
  } else {
    union(own.rejected, whole.rejected)
  }

  Work {
    ..own,
    wholes: union(own.wholes, whole.wholes + [id]),
    accepted,
    rejected: rejected.filter(take_id => not accepted.has(take_id)),
  }
}

fn Board.own_work_for(self, part: Part) -> Work {
  known = @work.get(part.id) else return Work { content: part.content, eighths: part.eighths }

  // A change ends every acceptance, so even a change back to an earlier version reopens the part.
  accepted: List<TakeId> = if known.content == part.content { known.accepted } else { [] }
  Work { ..known, content: part.content, eighths: part.eighths, accepted }
}

// Whether `part` is a piece that the next revision makes: a new one, or one from a split that was
// undone, which replaces its whole again.
pub fn Board.is_split_off(self, part: Part) -> Bool {
  whole = part.split_from else return false
  not @work.has(part.id) or (@script.has(whole) and not @script.has(part.id))
}

fn union<T: Equal + Copy>(first: [T], second: [T]) -> List<T> {
  first + second.filter(item => not first.has(item))
}

// A `split_from` that would have no effect is refused, so that a slip doesn't lose work unnoticed.
fn Board.check_split(self, part: Part) {
  whole = part.split_from else return
  if not @work.has(whole) { fail Flaw.unknown_whole(part.id) }
  if @work.get(part.id) is some(known) and not known.wholes.has(whole) {
    fail Flaw.piece_is_not_new(part.id)
  }
}

// The parts of `script` that are unchanged pieces of the part `id`, or of its pieces.
fn pieces_of(id: PartId, script: Script, work: Map<PartId, Work>) -> List<Part> {
  whole = work.get(id) else return []
  script.parts.filter(part => {
    work.get(part.id) is some(known)
      and known.wholes.has(id)
      and whole.content.includes(part.content)
  })
}

// Only its length can show that a silent piece was in its whole. Lengths are rounded up, so the
// pieces may come to an eighth more.
fn Board.check_lengths(self, script: Script, work: Map<PartId, Work>) {
  var checked = Set<PartId>()
  for part in script.parts {
    id = part.split_from else continue
    whole = work.get(id) else continue
    if part.content.is_silent()
        and @is_split_off(part)
        and whole.content.includes(part.content)
        and checked.add(id)
        and pieces_of(id, script, work).sum(piece => piece.eighths) > whole.eighths + 1 {
      fail Flaw.longer_than_whole(part.id)
    }
  }
}

// The parts of `script` that this take finishes.
fn finished_by(id: TakeId, footage: Take, script: Script, work: Map<PartId, Work>) -> List<Part> {
  script.parts.filter(part => {
    work.get(part.id) is some(known) and known.accepted.has(id) and footage.shows(part.id, known)
  })
}

// Only a take that's accepted for a piece can be used twice.
fn check_footage(script: Script, work: Map<PartId, Work>, takes: Map<TakeId, Take>) {
  var of_pieces = Set<TakeId>()
  for part in script.parts {
    if work.get(part.id) is some(known) and not known.wholes.is_empty() {
      of_pieces.extend(known.accepted)
    }
  }

  for id, footage in takes {
    if of_pieces.has(id) and not footage.is_enough_for(finished_by(id, footage, script, work)) {
      fail Flaw.footage_used_twice(footage.part)
    }
  }
}

pub fn Board.is_finished(self, part: Part) -> Bool {
  // Nothing is finished without accepted footage of these actors saying these lines in this
  // setting.
  claim if result {
    any id in @work_for(part).accepted {
      @takes.get(id) is some(footage) and footage.content.includes(part.content)
    }
  }

  // Nor is a part that differs from how it was last written, unless it's split off anew.
  claim if result and not @is_split_off(part) { is_tracked(@work, part) }

  @work_for(part).is_done(part.id, @takes)
}

pub fn Board.revise(edit self, script: Script) {
  credited = @credited_work()
  earlier = replace(edit @work, credited)
  @carry_work_to(script) catch flaw {
    @work = earlier
    fail flaw
  }
}

fn Board.carry_work_to(edit self, script: Script) {
  claim succeeds
    or script.parts.any(
      part => part.split_from is not none or not (old self).work_for(part).wholes.is_empty()
    )
  claim identical(@takes, old @takes)
  claim if succeeds { identical(@script, script) } else { identical(self, old self) }
  claim every part in script.parts {
    fails or identical(@work.get(part.id), some((old self).work_for(part)))
  }

  claim every part in script.parts { fails or @is_finished(part) == (old self).is_finished(part) }

  // The work on a part that's cut is kept as it was.
  claim every id: PartId {
    script.parts.any(part => part.id == id) or identical(@work.get(id), (old @work).get(id))
  }

  for part in script.parts { @check_split(part) }

  var work = copy @work
  for part in script.parts { work[part.id] = @work_for(part) }
  check_footage(script, work, @takes)
  @check_lengths(script, work)

  @work = work
  @script = script
}

// ## Crediting a whole with its pieces

// Whether the script has all of the part `id` in pieces, and this take is accepted for each.
pub fn Board.pieces_make_up(self, id: PartId, take_id: TakeId) -> Bool {
  whole = @work.get(id) else return false
  footage = @takes.get(take_id) else return false
  pieces = pieces_of(id, @script, @work)
  length = pieces.sum(piece => piece.eighths)

  not pieces.is_empty()
    and pieces.all(piece => @work[piece.id].accepted.has(take_id))
    and footage.shows(id, whole)
    and whole.content.has_lines_for(pieces)
    and pieces.sum(piece => piece.content.dialogue.size) == whole.content.dialogue.size
    // Lines can't show that a silent stretch is missing, or was turned down and then cut.
    and @work.all((_, work) => {
      not (work.wholes.has(id)
          and work.content.is_silent()
          and whole.content.includes(work.content))
        or (length >= whole.eighths and not work.rejected.has(take_id))
    })
}

// Each whole, with each take that's accepted for a piece of it in the script but not for it.
fn Board.partly_accepted(self) -> Set<(PartId, TakeId)> {
  var found = Set<(PartId, TakeId)>()
  for part in @script.parts {
    work = @work[part.id]
    for id in work.wholes {
      for take_id in work.accepted {
        if @work.get(id) is some(whole) and not whole.accepted.has(take_id) {
          found.add((id, take_id))
        }
      }
    }
  }

  found
}

// Accepting a take for every piece is as good as accepting it for their whole. That's recorded
// before the pieces leave the script, and it only concerns parts that are cut.
fn Board.credited_work(self) -> Map<PartId, Work> {
  var credited = copy @work
  for (whole, take_id) in @partly_accepted() {
    if not @pieces_make_up(whole, take_id) { continue }
    for id, _ in @work {
      if not @script.has(id) and @acceptance_reaches(@takes[take_id], whole, id) {
        credited[id].record(take_id, :accept)
      }
    }
  }

  credited
}

// ## Reviewing

pub type Refusal = unknown_take | not_in_take | outdated_take | footage_used_twice

// Whether the part `id` is `whole`, or a piece of it.
fn is_within(id: Str, work: Work, whole: PartId) -> Bool { id == whole or work.wholes.has(whole) }

// The verdict is on the part that was filmed and on all of its pieces, or else on just `piece`.
pub fn Board.review(edit self, take_id: TakeId, verdict: Verdict, piece: PartId? = none) {
  footage = @takes.get(take_id) else fail Refusal.unknown_take
  judged: PartId = piece else footage.part
  judged_work = @work.get(judged) else fail Refusal.not_in_take
  if not is_within(judged, judged_work, footage.part) { fail Refusal.not_in_take }

  var reached = List<PartId>()
  for id, _ in @work {
    applies = match verdict {
      :accept => @acceptance_reaches(footage, judged, id)
      :retake => @retake_reaches(footage, judged, id)
    }

    if applies { reached.push(id) }
  }

  if reached.is_empty() { fail Refusal.outdated_take }
  if verdict is :accept and not footage.is_enough_for(@finished_if_accepted(take_id, judged)) {
    fail Refusal.footage_used_twice
  }

  for id in reached { @work[id].record(take_id, verdict) }
}

// A piece may have been given lines from elsewhere in the take, which the editor didn't judge.
fn Board.acceptance_reaches(self, footage: Take, judged: PartId, id: PartId) -> Bool {
  work = @work[id]
  is_within(id, work, judged)
    and footage.shows(id, work)
    and (judged == footage.part or @work[judged].content.includes(work.content))
}

fn Board.finished_if_accepted(self, take_id: TakeId, judged: PartId) -> List<Part> {
  footage = @takes[take_id]
  @script.parts.filter(part => {
    work = @work[part.id]
    @acceptance_reaches(footage, judged, part.id)
      or (work.accepted.has(take_id) and footage.shows(part.id, work))
  })
}

// A fault in a piece is also a fault in its whole, and in any piece of another split that has the
// same footage. Those would count again if they returned.
fn Board.retake_reaches(self, footage: Take, judged: PartId, id: PartId) -> Bool {
  work = @work[id]
  if is_within(id, work, judged) or @work[judged].wholes.has(id) { return true }

  are_side_by_side = @script.has(judged) and @script.has(id)
  not are_side_by_side
    and footage.shows(id, work)
    and @work[judged].content.may_overlap(work.content)
}

// Replaces any earlier verdict on the take.
fn Work.record(edit self, id: TakeId, verdict: Verdict) {
  @accepted.retain(other => other != id)
  @rejected.retain(other => other != id)
  match verdict {
    :accept => @accepted.push(id)
    :retake => @rejected.push(id)
  }
}

// ## Totals

// In eighths of a page.
pub data Totals { length: Int, finished: Int, open: Int }
pub Totals is Json
pub Totals is Row

pub fn Board.totals(self) -> Totals {
  claim result.length == result.finished + result.open
  claim result.length == @script.parts.sum(part => part.eighths)
  claim result.open == @script.parts.sum(part => if @is_finished(part) { 0 } else { part.eighths })

  // An episode never looks ready to air while a part is owed.
  claim (result.open == 0) == @script.parts.all(part => @is_finished(part))

  var finished = 0, open = 0
  for part in @script.parts {
    if @is_finished(part) { finished += part.eighths } else { open += part.eighths }
  }

  Totals { length: @script.length(), finished, open }
}
