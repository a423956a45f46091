// Footage that's put together from the takes of several pieces.
part of board

// How far some footage has got, worst first.
pub type Stage = unfilmed | turned_down | unreviewed | accepted

// The lines `from..to` of a part, and the takes that have them as footage of `piece`. It keeps
// verdicts of its own, since that piece may be changed, or its id used for another split.
pub data Stretch {
  piece: PartId,
  from: Int,
  to: Int,
  takes: List<TakeId>,
  accepted: List<TakeId>,
  rejected: List<TakeId>,
}

// One way to put together a part that's written as `content`. It needs every stretch, even one that
// has none of its lines.
pub data Join { content: Content, stretches: List<Stretch> }
pub Join is Json

// A part has an empty list if it was changed as it was split off a whole that has some.
pub type Joins = Map<PartId, List<Join>>

fn Stretch.of(self, content: Content) -> Content {
  Content { ..content, dialogue: copy content.dialogue[@from..@to] }
}

fn Stretch.stage(self) -> Stage {
  if not @accepted.is_empty() { return :accepted }
  if @takes.any(id => not @rejected.has(id)) { return :unreviewed }
  if @takes.is_empty() { :unfilmed } else { :turned_down }
}

pub fn stage_of(stretches: [Stretch]) -> Stage {
  stretches.map(stretch => stretch.stage()).min_by(stage => Int(stage)) else :unfilmed
}

fn Stage.is_past(self, other: Stage) -> Bool { Int(self) > Int(other) }

// The joins that fit the part `id`, when it's written as `content`.
pub fn joins_of(id: PartId, content: Content, joins: Joins) -> List<Join> {
  known = joins.get(id) else return []
  known.filter(join => join.content == content)
}

// Whether this footage has that stretch of `content`.
fn Take.has_stretch(self, content: Content, stretch: Stretch) -> Bool {
  0 <= stretch.from <= stretch.to <= content.dialogue.size
    and @content.looks_like(content)
    and find_run(@content.dialogue, content.dialogue[stretch.from..stretch.to]) is not none
}

// Whether every line is in a stretch, and every stretch is in an accepted take.
fn Join.is_accepted(self, takes: Map<TakeId, Take>) -> Bool {
  not @stretches.is_empty()
    and @stretches.all(stretch => {
      stretch.accepted.any(
        id => takes.get(id) is some(footage) and footage.has_stretch(@content, stretch)
      )
    })
    and every at in 0..@content.dialogue.size {
      @stretches.any(stretch => stretch.from <= at < stretch.to)
    }
}

fn Join.finishes(self, content: Content, takes: Map<TakeId, Take>) -> Bool {
  @content == content and @is_accepted(takes)
}

fn is_joined(id: PartId, content: Content, joins: Joins, takes: Map<TakeId, Take>) -> Bool {
  joins.get(id) is some(known) and known.any(join => join.finishes(content, takes))
}

fn Join.lapsed(self) -> Join { Join { ..self, stretches: lapsed(@stretches) } }

fn lapsed(stretches: [Stretch]) -> List<Stretch> {
  stretches.map(stretch => Stretch { ..stretch, accepted: [] })
}

fn Join.has_the_pieces_of(self, other: Join) -> Bool {
  @content == other.content
    and @stretches.size == other.stretches.size
    and every at, stretch in other.stretches {
      @stretches[at].piece == stretch.piece
        and @stretches[at].from == stretch.from
        and @stretches[at].to == stretch.to
    }
}

// If the part has a join of the same pieces, each take in that gets the better of its two verdicts.
fn add_join(edit joins: Joins, id: PartId, join: Join) {
  edit known = joins.get_or_insert(id, [])
  at = known.find_where(other => other.has_the_pieces_of(join)) else return known.push(join)
  earlier = known[at].stretches
  known[at].stretches = List.filled_by(earlier.size, n => earlier[n].merged(join.stretches[n]))
}

fn Stretch.merged(self, other: Stretch) -> Stretch {
  Stretch {
    ..self,
    takes: union(@takes, other.takes),
    accepted: union(@accepted, other.accepted),
    rejected: union(@rejected, other.rejected)
      .filter(id => not @may_use(id) and not other.may_use(id)),
  }
}

fn Stretch.may_use(self, id: TakeId) -> Bool { @takes.has(id) and not @rejected.has(id) }

// ## Passing a join on to a piece

// The stretches that `piece` needs, if it's unchanged. A silent stretch could be anywhere in the
// whole, and so could a silent piece.
fn Join.narrowed_to(self, piece: Work) -> Join? {
  if not @content.looks_like(piece.content) { return none }
  (lines, run) = (@content.dialogue, piece.content.dialogue)
  is_as_placed =
    0 <= piece.start <= lines.size - run.size and lines[piece.start..piece.start + run.size] == run
  start = if is_as_placed { piece.start } else { try find_run(lines, run) }

  end = start + run.size
  stretches = @stretches
    .filter(stretch => {
      run.is_empty() or stretch.from == stretch.to or (stretch.from < end and start < stretch.to)
    })
    .map(stretch => Stretch {
      ..stretch,
      from: stretch.from.clamp(start, end) - start,
      to: stretch.to.clamp(start, end) - start,
    })

  Join { content: piece.content, stretches }
}

// Whether the part `id` is one of the pieces that this was joined from, or is a whole of some.
fn Join.is_joined_from(self, id: PartId, work: Map<PartId, Work>) -> Bool {
  @stretches.any(stretch => {
    work[stretch.piece].wholes.has(id)
      or (stretch.piece == id
        and @content.dialogue[stretch.from..stretch.to] == work[id].content.dialogue)
  })
}

// What the piece `id` gets of its whole's joins. One that it's in would only list it with the takes
// of the pieces beside it, so it's left out unless it finishes the piece.
fn Board.joins_from_whole(
  self,
  id: PartId,
  whole: PartId,
  work: Map<PartId, Work>,
  joins: Joins,
) -> List<Join> {
  known = joins.get(whole) else return []
  piece = work[id]
  known.filter_map(join => {
    narrowed = try join.narrowed_to(piece)
    is_needed = not join.is_joined_from(id, work)
      or (narrowed.is_accepted(@takes)
        and not piece.is_done(id, @takes)
        and not is_joined(id, piece.content, joins, @takes))
    if is_needed { narrowed } else { none }
  })
}

// ## Counting a line twice

// Which of the part's lines each take finishes through its joins, by their positions.
fn joined_lines(part: Part, joins: Joins, takes: Map<TakeId, Take>) -> Map<TakeId, Set<Int>> {
  var lines = Map<TakeId, Set<Int>>()
  for join in joins_of(part.id, part.content, joins) {
    if not join.is_accepted(takes) { continue }
    for stretch in join.stretches {
      for at in stretch.from..stretch.to {
        for id in stretch.accepted { lines.get_or_insert(id, Set()).add(at) }
      }
    }
  }

  lines
}

// The takes that a join would have finish two parts of the script with the same line.
fn overused_takes(
  script: Script,
  work: Map<PartId, Work>,
  joins: Joins,
  takes: Map<TakeId, Take>,
) -> List<TakeId> {
  var uses = Map<TakeId, Map<PartId, Part>>()
  for part in script.parts {
    for id, lines in joined_lines(part, joins, takes) {
      dialogue = lines.keys().map(at => part.content.dialogue[at])
      uses.get_or_insert(id, Map())[part.id] = Part {
        ..part,
        content: Content { ..part.content, dialogue },
      }
    }
  }

  for part in script.parts {
    for id in work[part.id].accepted {
      if edit uses.get(id) is some(users) { users[part.id] = part }
    }
  }

  // One part may have a line in two of its joins, since it only needs one of them.
  uses.keys().filter(id => {
    not takes[id].content.has_lines_for(uses[id].values())
      and have_a_line_twice(script.parts.filter(part => uses[id].has(part.id)), work)
  })
}

// Takes away the joins that would count a line twice, from parts that are finished without them.
fn drop_spare_joins(
  edit joins: Joins,
  script: Script,
  work: Map<PartId, Work>,
  takes: Map<TakeId, Take>,
) {
  overused = Set.of(overused_takes(script, work, joins, takes))
  if overused.is_empty() { return }
  for part in script.parts {
    edit known = joins.get(part.id) else continue
    (spare, kept) = (
      known.filter(join => join.uses_any(overused)),
      known.filter(join => not join.uses_any(overused)),
    )
    known = kept
    if not work[part.id].is_done(part.id, takes)
        and not kept.any(join => join.finishes(part.content, takes))
        and spare.first_where(join => join.finishes(part.content, takes)) is some(needed) {
      known.push(needed)
    }
  }
}

fn Join.uses_any(self, takes: Set<TakeId>) -> Bool {
  stage_of(@stretches) is :accepted
    and @stretches.any(stretch => stretch.accepted.any(id => takes.has(id)))
}

// Whether two of `parts` come from one whole, and have the same line.
fn have_a_line_twice(parts: [Part], work: Map<PartId, Work>) -> Bool {
  parts.any(a => {
    lines = Set.of(a.content.dialogue)
    parts.any(b => {
      a.id != b.id
        and b.content.dialogue.any(line => lines.has(line))
        and (work[a.id].wholes + [a.id]).any(whole => is_within(b.id, work[b.id], whole))
    })
  })
}
