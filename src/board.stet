// The rules that match an episode's footage to its script. Nothing here touches the database.
import json { Json }
import sql { Row }
import ./script { Content, Part, PartId, Script }

pub type TakeId = Int

// Footage of one part from one report. `content` is from the pages that it was filmed from.
pub data Take { id: TakeId, part: PartId, content: Content }

pub type Verdict = accept | retake
pub Verdict is Json
pub Verdict is Row

// What editors have decided about a part, as it was last written.
pub data Work { content: Content, accepted: List<TakeId> = [], rejected: List<TakeId> = [] }

// Whether this footage is of the part `id`, as `work` has it.
pub fn Take.shows(self, id: Str, work: Work) -> Bool { @part == id and @content == work.content }

// `work` also has the parts that were cut, so that their footage counts again if they return.
pub data Board {
  script: Script = Script.empty(),
  work: Map<PartId, Work> = Map(),
  takes: Map<TakeId, Take> = Map(),
}

// ## Carrying work from one revision to the next

// Returns the work that counts for `part`, which may be from the current script or a new one.
pub fn Board.work_for(self, part: Part) -> Work {
  known = @work.get(part.id) else return Work { content: part.content }

  // A change ends every acceptance, so even a change back to an earlier version reopens the part.
  accepted: List<TakeId> = if known.content == part.content { known.accepted } else { [] }
  Work { ..known, content: part.content, accepted }
}

pub fn Board.is_finished(self, part: Part) -> Bool {
  // Nothing is finished without footage of these actors saying these lines in this setting.
  claim if result {
    any _, footage in @takes { footage.content == part.content }
  }

  work = @work_for(part)
  work.accepted.any(id => @takes.get(id) is some(footage) and footage.shows(part.id, work))
}

pub fn Board.revise(edit self, script: Script) {
  claim identical(@script, script) and identical(@takes, old @takes)
  claim every part in script.parts {
    identical(@work.get(part.id), some((old self).work_for(part)))
  }

  // The work on a part that's cut is kept as it was.
  claim every id: PartId {
    script.parts.any(part => part.id == id) or identical(@work.get(id), (old @work).get(id))
  }

  var work = copy @work
  for part in script.parts { work[part.id] = @work_for(part) }
  @work = work
  @script = script
}

// ## Reviewing

pub type Refusal = unknown_take | outdated_take

pub fn Board.review(edit self, id: TakeId, verdict: Verdict) {
  footage = @takes.get(id) else fail Refusal.unknown_take
  edit work = @work.get(footage.part) else panic("a take is of a part that some revision had")
  if verdict is :accept and not footage.shows(footage.part, work) { fail Refusal.outdated_take }
  work.record(id, verdict)
}

// Replaces any earlier verdict on the take.
fn Work.record(edit self, id: TakeId, verdict: Verdict) {
  @accepted.retain(other => other != id)
  @rejected.retain(other => other != id)
  match verdict {
    :accept => @accepted.push(id)
    :retake => @rejected.push(id)
  }
}

// ## Totals

// In eighths of a page.
pub data Totals { length: Int, finished: Int, open: Int }
pub Totals is Json
pub Totals is Row

pub fn Board.totals(self) -> Totals {
  claim result.length == result.finished + result.open
  claim result.length == @script.parts.sum(part => part.eighths)

  // An episode never looks ready to air while a part is owed.
  claim (result.open == 0) == @script.parts.all(part => @is_finished(part))

  var finished = 0, open = 0
  for part in @script.parts {
    if @is_finished(part) { finished += part.eighths } else { open += part.eighths }
  }

  Totals { length: @script.length(), finished, open }
}
