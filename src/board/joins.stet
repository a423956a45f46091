// Footage that's put together from the takes of several pieces.
part of board

// How far some footage has got, worst first.
pub type Stage = unfilmed | turned_down | unreviewed | accepted

// The lines `from..to` of a part, and the takes that have them as footage of `piece`. It keeps
// verdicts of its own, since that piece may be changed, or its id used for another split.
pub data Stretch {
  piece: PartId,
  from: Int,
  to: Int,
  takes: List<TakeId>,
  accepted: List<TakeId>,
  rejected: List<TakeId>,
}

// One way to put together a part that's written as `content`. It needs every stretch, even one that
// has none of its lines.
pub data Join { content: Content, stretches: List<Stretch> }
pub Join is Json

// A part has an entry once there's joined footage of any version of it, even if none is left that
// fits. That's saved, and it's what tells a part that has changed from one that was never filmed.
pub type Joins = Map<PartId, List<Join>>

// Records that there's joined footage of another version of the part `id`.
fn note_old_footage(edit joins: Joins, id: PartId) {
  if not joins.has(id) { joins[id] = [] }
}

// Whether there's footage of any version of the part `id`, its own, its wholes' or joined up.
pub fn Work.has_been_filmed(
  self,
  id: PartId,
  joins: Joins,
  filmed: Map<PartId, List<TakeId>>,
) -> Bool {
  joins.has(id) or filmed.has(id) or @wholes.any(whole => filmed.has(whole))
}

fn Stretch.of(self, content: Content) -> Content {
  Content { ..content, dialogue: copy content.dialogue[@from..@to] }
}

// Where this stretch of a piece is in the whole. A silent one has no place, and is kept at 0.
fn Stretch.starting_at(self, line: Int) -> Stretch {
  if @from == @to { self } else { Stretch { ..self, from: line + @from, to: line + @to } }
}

fn Stretch.stage(self) -> Stage {
  if not @accepted.is_empty() { return :accepted }
  if @takes.any(id => not @rejected.has(id)) { return :unreviewed }
  if @takes.is_empty() { :unfilmed } else { :turned_down }
}

pub fn stage_of(stretches: [Stretch]) -> Stage {
  stretches.map(stretch => stretch.stage()).min_by(stage => Int(stage)) else :unfilmed
}

fn Stage.is_past(self, other: Stage) -> Bool { Int(self) > Int(other) }

// The joins that fit the part `id`, when it's written as `content`.
pub fn joins_of(id: PartId, content: Content, joins: Joins) -> List<Join> {
  known = joins.get(id) else return []
  known.filter(join => join.content == content)
}

// Whether this footage has that stretch of `content`.
fn Take.has_stretch(self, content: Content, stretch: Stretch) -> Bool {
  0 <= stretch.from <= stretch.to <= content.dialogue.size
    and @content.looks_like(content)
    and find_run(@content.dialogue, content.dialogue[stretch.from..stretch.to]) is not none
}

// Whether every line is in a stretch, and every stretch is in an accepted take.
fn Join.finishes(self, content: Content, takes: Map<TakeId, Take>) -> Bool {
  claim result == (@content == content and is_complete(self, takes))

  @content == content
    and not @stretches.is_empty()
    and @stretches.all(stretch => {
      stretch.accepted.any(
        id => takes.get(id) is some(footage) and footage.has_stretch(@content, stretch)
      )
    })
    and every at in 0..@content.dialogue.size {
      @stretches.any(stretch => stretch.from <= at < stretch.to)
    }
}

fn Join.lapsed(self) -> Join {
  claim every takes: Map<TakeId, Take> { not is_complete(result, takes) }
  claim every id: TakeId { not relies_on(result.stretches, id) }

  Join { ..self, stretches: lapsed(@stretches) }
}

fn lapsed(stretches: [Stretch]) -> List<Stretch> {
  stretches.map(stretch => Stretch { ..stretch, accepted: [] })
}

fn Join.has_the_pieces_of(self, other: Join) -> Bool {
  @content == other.content
    and @stretches.size == other.stretches.size
    and every at, stretch in other.stretches {
      @stretches[at].piece == stretch.piece
        and @stretches[at].from == stretch.from
        and @stretches[at].to == stretch.to
    }
}

// If there's a join of the same pieces, each take in that gets the better of its two verdicts.
fn add_join(edit known: List<Join>, join: Join) {
  claim every takes: Map<TakeId, Take> {
    every content: Content {
      if is_made_up(some(old known), content, takes)
          or (join.content == content and is_complete(join, takes)) {
        is_made_up(some(known), content, takes)
      }
    }
  }

  claim every id: TakeId {
    if any_relies_on(some(known), id) {
      any_relies_on(some(old known), id) or relies_on(join.stretches, id)
    }
  }

  at = known.find_where(other => other.has_the_pieces_of(join)) else return known.push(join)
  known[at] = known[at].merged(join)
}

fn Join.merged(self, other: Join) -> Join {
  proved require @has_the_pieces_of(other)
  claim identical(result.content, @content)
  claim every id: TakeId {
    if relies_on(result.stretches, id) {
      relies_on(@stretches, id) or relies_on(other.stretches, id)
    }
  }

  claim every takes: Map<TakeId, Take> {
    if is_complete(self, takes) or is_complete(other, takes) { is_complete(result, takes) }
  }

  stretches = List.filled_by(@stretches.size, at => @stretches[at].merged(other.stretches[at]))
  joined = Join { ..self, stretches }
  prove every takes: Map<TakeId, Take> {
    if is_complete(self, takes) or is_complete(other, takes) { is_complete(joined, takes) }
  } by {
    more_acceptances_stay_complete(self, joined, takes)
    more_acceptances_stay_complete(other, joined, takes)
  }

  joined
}

fn Stretch.merged(self, other: Stretch) -> Stretch {
  Stretch {
    ..self,
    takes: union(@takes, other.takes),
    accepted: union(@accepted, other.accepted),
    rejected: union(@rejected, other.rejected)
      .filter(id => not @may_use(id) and not other.may_use(id)),
  }
}

fn Stretch.may_use(self, id: TakeId) -> Bool { @takes.has(id) and not @rejected.has(id) }

// ## Passing a join on to a piece

// The stretches that `piece` needs, if it's unchanged. If it could be in several places, it counts
// the lines at one, but it and its own pieces need every stretch that has any of them.
fn Join.narrowed_to(self, piece: Content, placing: Placing) -> Join? {
  claim (result is not none) == @content.includes(piece)
  claim if result is some(narrowed) {
    identical(narrowed.content, piece) and every takes: Map<TakeId, Take> {
      if is_complete(self, takes) { is_complete(narrowed, takes) }
    }
  }

  claim every id: TakeId {
    if result is some(narrowed) and relies_on(narrowed.stretches, id) { relies_on(@stretches, id) }
  }

  if not @content.looks_like(piece) { return none }
  (lines, run) = (@content.dialogue, piece.dialogue)
  start = try placing.likely_start(lines, run)
  end = start + run.size
  var stretches = @stretches
    .filter(stretch => stretch.may_overlap(start, end))
    .map(stretch => stretch.clipped(start, end))

  if placing.clear_start(lines, run) is none {
    said = Set.of(run)
    stretches += @stretches
      .filter(stretch => lines[stretch.from..stretch.to].any(line => said.has(line)))
      .map(stretch => stretch.without_lines())
  }

  narrowed = Join { content: piece, stretches }
  prove every takes: Map<TakeId, Take> {
    if is_complete(self, takes) { is_complete(narrowed, takes) }
  } by {
    narrowing_stays_complete(self, narrowed, start, takes)
  }

  narrowed
}

// A silent stretch could be anywhere in the whole, and so could a silent piece.
fn Stretch.may_overlap(self, start: Int, end: Int) -> Bool {
  start == end or @from == @to or (@from < end and start < @to)
}

fn Stretch.clipped(self, start: Int, end: Int) -> Stretch {
  Stretch { ..self, from: @from.clamp(start, end) - start, to: @to.clamp(start, end) - start }
}

fn Stretch.without_lines(self) -> Stretch { Stretch { ..self, from: 0, to: 0 } }

// Whether the part `id` is one of the pieces that this was joined from, or is a whole of some.
fn Join.is_joined_from(self, id: PartId, work: Map<PartId, Work>) -> Bool {
  @stretches.any(stretch => {
    work[stretch.piece].wholes.has(id)
      or (stretch.piece == id
        and @content.dialogue[stretch.from..stretch.to] == work[id].content.dialogue)
  })
}

// What the piece `id` gets of its whole's joins. One that it's in would only list it with the takes
// of the pieces beside it, so that's left out unless it finishes a piece that `is_open`.
fn Board.passed_on(
  self,
  of_whole: [Join],
  id: PartId,
  is_open: Bool,
  work: Map<PartId, Work>,
) -> List<Join> {
  claim every content: Content {
    if is_open
        and is_made_up(some(of_whole), content, @takes)
        and content.includes(work[id].content) {
      is_made_up(some(result), work[id].content, @takes)
    }
  }

  claim every take_id: TakeId {
    if any_relies_on(some(result), take_id) { any_relies_on(some(of_whole), take_id) }
  }

  piece = work[id]
  var passed = List<Join>()
  for at, join in of_whole {
    invariant every earlier in of_whole[..at] {
      if is_open and is_complete(earlier, @takes) and earlier.content.includes(piece.content) {
        is_made_up(some(passed), piece.content, @takes)
      }
    }

    narrowed = join.narrowed_to(piece.content, piece.placing) else continue
    if not join.is_joined_from(id, work) or (is_open and narrowed.finishes(piece.content, @takes)) {
      passed.push(narrowed)
    }
  }

  passed
}

// ## Counting a line twice

// Which of the part's lines each take finishes through its joins, by their positions.
fn joined_lines(part: Part, joins: Joins, takes: Map<TakeId, Take>) -> Map<TakeId, Set<Int>> {
  var lines = Map<TakeId, Set<Int>>()
  for join in joins_of(part.id, part.content, joins) {
    if not join.finishes(part.content, takes) { continue }
    for stretch in join.stretches {
      for at in stretch.from..stretch.to {
        for id in stretch.accepted { lines.get_or_insert(id, Set()).add(at) }
      }
    }
  }

  lines
}

// The takes that a join would have finish two parts of the script with the same line.
fn overused_takes(
  script: Script,
  work: Map<PartId, Work>,
  joins: Joins,
  takes: Map<TakeId, Take>,
) -> List<TakeId> {
  claim if result.size > 0 { have_a_line_in_common(script.parts, work) }

  var uses = Map<TakeId, Map<PartId, Part>>()
  for part in script.parts {
    for id, lines in joined_lines(part, joins, takes) {
      dialogue = lines.keys().map(at => part.content.dialogue[at])
      uses.get_or_insert(id, Map())[part.id] = Part {
        ..part,
        content: Content { ..part.content, dialogue },
      }
    }
  }

  for part in script.parts {
    for id in work[part.id].accepted {
      if edit uses.get(id) is some(users) { users[part.id] = part }
    }
  }

  // One part may have a line in two of its joins, since it only needs one of them.
  uses.keys().filter(id => {
    not takes[id].content.has_lines_for(uses[id].values())
      and have_a_line_twice(script.parts.filter(part => uses[id].has(part.id)), work)
  })
}

// Takes away the joins that would count a line twice, from parts that are finished without them.
fn drop_spare_joins(
  edit joins: Joins,
  script: Script,
  work: Map<PartId, Work>,
  takes: Map<TakeId, Take>,
) {
  proved require every part in script.parts { is_tracked(work, part) }
  claim every id: PartId {
    script.has(id) or identical(joins.get(id), (old joins).get(id))
  }

  claim relies_only_on_work(work, old joins, joins)

  claim every part in script.parts {
    is_spared(part, work[part.id], (old joins).get(part.id), joins.get(part.id), takes)
  }

  overused = Set.of(overused_takes(script, work, joins, takes))
  if overused.is_empty() { return }
  for at, part in script.parts {
    invariant every id: PartId {
      script.has(id) or identical(joins.get(id), (old joins).get(id))
    }

    invariant relies_only_on_work(work, old joins, joins)

    invariant every other in script.parts[at..] {
      identical(joins.get(other.id), (old joins).get(other.id))
    }

    invariant every other in script.parts[..at] {
      is_spared(other, work[other.id], (old joins).get(other.id), joins.get(other.id), takes)
    }

    known = joins.get(part.id) else continue
    joins[part.id] = without_spares(known, overused, part, work[part.id], takes)
  }
}

fn without_spares(
  known: [Join],
  overused: Set<TakeId>,
  part: Part,
  work: Work,
  takes: Map<TakeId, Take>,
) -> List<Join> {
  proved require work.content == part.content
  claim is_spared(part, work, some(known), some(result), takes)
  claim every id: TakeId {
    if any_relies_on(some(result), id) { any_relies_on(some(known), id) }
  }

  var kept = known.filter(join => not join.uses_any(overused))
  finishing = known.filter(join => join.finishes(part.content, takes))

  // One that needs stretches with none of the part's lines may be from before its place was clear.
  if not work.is_finished(part.id, some(kept), takes)
      and finishing.min_by(join => join.stretches.count(stretch => stretch.from == stretch.to))
        is some(needed) {
    kept.push(needed)
  }

  kept
}

fn Join.uses_any(self, takes: Set<TakeId>) -> Bool {
  stage_of(@stretches) is :accepted
    and @stretches.any(stretch => stretch.accepted.any(id => takes.has(id)))
}

// Whether two of `parts` come from one whole, and have the same line.
fn have_a_line_twice(parts: [Part], work: Map<PartId, Work>) -> Bool {
  claim if result { have_a_line_in_common(parts, work) }

  parts.any(a => {
    lines = Set.of(a.content.dialogue)
    parts.any(b => {
      a.id != b.id
        and b.content.dialogue.any(line => lines.has(line))
        and (work[a.id].wholes + [a.id]).any(whole => is_within(b.id, work[b.id], whole))
    })
  })
}
