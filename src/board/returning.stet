// Refuses a revision that would count silent footage twice by bringing back a cut part.
part of board

// Parts that have been side by side have had their lengths checked, and may since have grown.
fn Board.check_returns(self, script: Script, work: Map<PartId, Work>) {
  proved require every part in script.parts {
    work.get(part.id) is some(carried) and is_carried(self, part, carried)
  }

  proved require every id: PartId { script.has(id) or identical(work.get(id), @work.get(id)) }
  claim if every id: PartId { returns_fit(self, script, id) } { succeeds }

  var returning = Set<PartId>(), lengths = Map<(PartId, Bool), Int>()
  for part in script.parts {
    returning.extend((work[part.id].wholes + [part.id]).filter(id => @brings_back(part, id)))
  }

  for piece in script.parts {
    invariant every (id, _), length in lengths {
      script.has(id) or length <= length_from(self, script, id)
    }

    if not piece.content.is_silent() { continue }
    silent = work[piece.id]
    var overfull = List<PartId>()
    for id in silent.wholes {
      invariant every (measured, _), length in lengths {
        script.has(measured) or length <= length_from(self, script, measured)
      }

      invariant every full in overfull {
        script.has(full)
          or (work.get(full) is some(known) and length_from(self, script, full) > known.eighths + 1)
      }

      whole = work[id]
      if not (returning.has(id) and silent.has_footage_of(whole)) { continue }

      is_current = whole.content.looks_like(piece.content)
      length =
        lengths.get_or_insert_by((id, is_current), () => length_of(id, is_current, script, work))
      if length > whole.eighths + 1 { overfull.push(id) }
    }

    if overfull.is_empty() { continue }
    for other in script.parts {
      if @first_meeting(piece, other, work) is some(id) and overfull.has(id) {
        prove not returns_fit(self, script, id)
        fail Flaw.longer_than_whole(piece.id)
      }
    }
  }
}

// Whether `part` was cut, or is new and comes from a piece of `whole` that was.
pub fn Board.brings_back(self, part: Part, whole: PartId) -> Bool {
  if @work.has(part.id) { return not @script.has(part.id) }
  part.split_from is some(id) and id != whole and not @script.has(id)
}

// Whether this is an unchanged piece of `whole`, as that's written now or was before a change.
fn Work.has_footage_of(self, whole: Work) -> Bool {
  whole.content.includes(@content)
    or (@stays.first() is some(stay) and @changed_in < min(stay.first, whole.changed_in))
}

// How much the script has of the part `id` and its unchanged pieces, either with its current cast
// and setting or else with earlier ones.
fn length_of(id: PartId, is_current: Bool, script: Script, work: Map<PartId, Work>) -> Int {
  whole = work[id]
  script.parts.sum(part => {
    counts = work.get(part.id) is some(known)
      and is_within(part.id, known, id)
      and known.has_footage_of(whole)
      and whole.content.looks_like(part.content) == is_current
    if counts { part.eighths } else { 0 }
  })
}

// If a return puts `piece` beside `other`, which is its whole or has never been in the script with
// it, this is the smallest whole that they're both in.
fn Board.first_meeting(self, piece: Part, other: Part, work: Map<PartId, Work>) -> PartId? {
  wholes = work[piece.id].wholes
  beside = work[other.id]
  if other.id == piece.id or not is_within(other.id, beside, try wholes.first()) { return none }
  if not wholes.has(other.id) and @have_met(piece, other) { return none }

  id = try wholes.last_where(whole => is_within(other.id, beside, whole))
  if @brings_back(piece, id) or @brings_back(other, id) { id } else { none }
}

// A new piece has been wherever its whole has.
fn Board.have_met(self, one: Part, other: Part) -> Bool {
  first = @work.get(one.id) else @work.get(one.split_from else one.id) else return false
  second = @work.get(other.id) else @work.get(other.split_from else other.id) else return false
  first.has_met(second)
}

// Whether these two pieces have been in the script together.
pub fn Work.has_met(self, other: Work) -> Bool {
  @stays.any(stay => {
    next = other.stays.partition_point(earlier => earlier.last < stay.first)
    other.stays.get(next) is some(found) and found.first <= stay.last
  })
}
