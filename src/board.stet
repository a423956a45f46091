// The rules that match an episode's footage to its script. Nothing here touches the database.
// board/footage.stet says how a take comes to count for a part, and is the place to start.
part board/carrying
part board/crediting
part board/footage
part board/joining_by_line
part board/joining_by_piece
part board/joins
part board/lemmas
part board/placing
part board/refusing
part board/returning
part board/reviewing
part board/revising
part board/rulings
part board/terms
part board/upgrading

import json { Json }
import sql { Row }
import ./runs { find_run, is_run_at }
import ./script { Content, Eighths, Flaw, Part, PartId, Script, join_up, only_moves, uses_of }
import ./spelling { Line }

pub type TakeId = Int

// Footage of one part from one report. `content` is from the pages that it was filmed from.
pub data Take { id: TakeId, part: PartId, content: Content }

pub type Verdict = accept | retake
pub Verdict is Json
pub Verdict is Row

// The part that a piece was last split from, and how long each of them was then.
pub data Origin { whole: PartId, whole_eighths: Eighths, eighths: Eighths }
pub Origin is Json

// A run of revisions that all had a piece.
pub data Stay { first: Int, last: Int }
pub Stay is Json

// What editors have decided about a part, as it was last written. If it's a piece of another part,
// `wholes` has that one, and any that it in turn was split from. `was_silent` says that an earlier
// version of it had no lines. `arrival` is the last revision to bring it into the script, and
// `changed_in` the last to change it or what it was split from. Only pieces have `stays`, and a
// `placing` in the whole of their `origin`. `accepted_in` has the revision that was the latest when
// an editor last accepted each take.
pub data Work {
  content: Content,
  eighths: Eighths,
  wholes: List<PartId> = [],
  origin: Origin? = none,
  was_silent: Bool = false,
  arrival: Int = 0,
  changed_in: Int = 0,
  stays: List<Stay> = [],
  placing: Placing = :guessed(start: 0),
  accepted: List<TakeId> = [],
  accepted_in: Map<TakeId, Int> = Map(),
  rejected: List<TakeId> = [],
}

fn Work.has_been_silent(self) -> Bool { @was_silent or @content.is_silent() }

fn Work.is_silence_in(self, whole: PartId) -> Bool { @has_been_silent() and @wholes.has(whole) }

// Whether this footage is of the part `id`, as `work` has it.
pub fn Take.shows(self, id: Str, work: Work) -> Bool {
  claim if result {
    @content.includes(work.content) and (@part == id or work.wholes.has(@part))
  }

  claim if @part == id and @content == work.content { result }
  claim if work.wholes.has(@part) and @content.includes(work.content) { result }

  (@part == id and @content == work.content)
    or (work.wholes.has(@part) and @content.includes(work.content))
}

// Whether this footage can finish all of `parts` at once. Any but its own part is a piece of that.
fn Take.is_enough_for(self, parts: [Part]) -> Bool {
  claim result == uses_no_line_twice(self, parts)

  parts.all(part => part.id == @part) or @content.has_lines_for(parts)
}

// Whether the part `id` is finished as it was last written, by one take or by one of its `joins`.
fn Work.is_finished(self, id: PartId, joins: [Join]?, takes: Map<TakeId, Take>) -> Bool {
  claim every content: Content {
    if content == @content {
      result == (@is_finished_by_one_take(id, takes) or is_made_up(joins, content, takes))
    }
  }

  @is_finished_by_one_take(id, takes)
    or (joins is some(known) and known.any(join => join.finishes(@content, takes)))
}

fn Work.is_finished_by_one_take(self, part: Str, takes: Map<TakeId, Take>) -> Bool {
  @accepted.any(id => takes.get(id) is some(footage) and footage.shows(part, self))
}

pub fn takes_by_part(takes: Map<TakeId, Take>) -> Map<PartId, List<TakeId>> {
  var filmed = Map<PartId, List<TakeId>>()
  for id, footage in takes { filmed.get_or_insert(footage.part, []).push(id) }

  filmed
}

// The takes of the part `id` and of its wholes, whether or not they fit it.
pub fn Work.takes_of_any_version(
  self,
  id: PartId,
  filmed: Map<PartId, List<TakeId>>,
) -> List<TakeId> {
  (@wholes + [id]).flat_map(part => filmed.get(part) else List<TakeId>())
}

// `work` also has the parts that were cut, so that their footage counts again if they return.
pub type Board {
  pub readonly revision: Int,
  pub readonly script: Script,
  pub readonly work: Map<PartId, Work>,
  pub readonly joins: Joins,
  pub readonly takes: Map<TakeId, Take>,
  pub readonly rulings: Rulings,
}
  claim every part in @script.parts { is_tracked(@work, part) }

fn is_tracked(work: Map<PartId, Work>, part: Part) -> Bool {
  work.get(part.id) is some(known) and known.content == part.content
}

pub fn Board.new() -> Board {
  Board {
    revision: 0,
    script: Script.empty(),
    work: Map(),
    joins: Map(),
    takes: Map(),
    rulings: Map(),
  }
}

// Returns none unless `work` has each of the script's parts, as `revise` leaves it.
pub fn Board.restore(
  revision: Int,
  take script: Script,
  take work: Map<PartId, Work>,
  take joins: Joins,
  take takes: Map<TakeId, Take>,
  take rulings: Rulings,
) -> Board? {
  if script.parts.all(part => is_tracked(work, part)) {
    Board { revision, script, work, joins, takes, rulings }
  } else {
    none
  }
}

pub fn Board.is_finished(self, part: Part) -> Bool {
  // Nothing is finished without accepted footage of these actors saying these lines in this
  // setting, in one take or else in several that have each line between them.
  claim if result {
    (any id in @work[part.id].accepted {
      @takes.get(id) is some(footage) and footage.content.includes(part.content)
    }) or any join in @joins[part.id] { has_every_line(join, part.content, @takes) }
  }

  // Nor is a part that differs from how it was last written.
  claim if result {
    @work.get(part.id) is some(known) and known.content == part.content
  }

  // But accepted footage of a part, as it's now written, always finishes it.
  claim every id, footage in @takes {
    if is_tracked(@work, part)
        and @work[part.id].accepted.has(id)
        and footage.shows(part.id, @work[part.id]) {
      result
    }
  }

  prove every join in @joins.get(part.id) else [] {
    if join.content == part.content and is_complete(join, @takes) {
      has_every_line(join, part.content, @takes)
    }
  } by {
    complete_has_every_line(join, part.content, @takes)
  }

  is_tracked(@work, part) and @work[part.id].is_finished(part.id, @joins.get(part.id), @takes)
}

fn union<T: Equal + Copy>(first: [T], second: [T]) -> List<T> {
  claim every item: T { result.has(item) == (first.has(item) or second.has(item)) }

  first + second.filter(item => not first.has(item))
}

// ## Totals

// In eighths of a page.
pub data Totals { length: Int, finished: Int, open: Int }
pub Totals is Json
pub Totals is Row

pub fn Board.totals(self) -> Totals {
  claim result.length == result.finished + result.open
  claim result.length == @script.parts.sum(part => part.eighths)
  claim result.open == @script.parts.sum(part => if @is_finished(part) { 0 } else { part.eighths })

  // An episode never looks ready to air while a part is owed.
  claim (result.open == 0) == @script.parts.all(part => @is_finished(part))

  var finished = 0, open = 0
  for at, part in @script.parts {
    // The proof is much quicker with this.
    invariant finished + open == @script.parts[..at].sum(counted => counted.eighths)

    if @is_finished(part) { finished += part.eighths } else { open += part.eighths }
  }

  Totals { length: @script.length(), finished, open }
}
