// Credits a whole with a take that's accepted for each of its pieces. See footage.stet.
part of board

// Whether the script has all of the part `id` in pieces, and this take is accepted for each.
pub fn Board.pieces_make_up(self, id: PartId, take_id: TakeId) -> Bool {
  claim if is_accepted_in_pieces(self, id, take_id) { result }
  claim if result {
    @work.get(id) is some(work) and may_gain(self, id, work, take_id) and not is_plain(@work, id)
  }

  whole = @work.get(id) else return false
  footage = @takes.get(take_id) else return false
  pieces = pieces_of(id, @script, @work)
  proof accepted_pieces_back_their_whole(self, pieces, whole.content, take_id)

  not pieces.is_empty()
    and pieces.all(piece => @work[piece.id].accepted.has(take_id))
    and footage.shows(id, whole)
    and whole.content.is_made_of(pieces)
    // Lines can't show that a silent stretch is missing, or was turned down and then rewritten.
    and (not @work.any((_, work) => work.is_silence_in(id))
      or (have_the_length_of(id, pieces.map(piece => piece.id), @work)
        and not @work.any((_, work) => work.is_silence_in(id) and work.rejected.has(take_id))))
}

// Whether `pieces` have all of the length that the part `id` had when it was split. Neither a piece
// nor its own pieces count for more than it had when it was split off.
fn have_the_length_of(id: PartId, pieces: [PartId], work: Map<PartId, Work>) -> Bool {
  var uncounted = Map<PartId, Int>(), length = 0, needed = 1
  for piece in pieces {
    var through = piece, eighths: Int = work[piece].eighths
    while work[through].origin is some(origin) {
      edit left = uncounted.get_or_insert(through, origin.eighths)
      eighths = min(eighths, left)
      left -= eighths
      if origin.whole == id {
        length += eighths
        needed = max(needed, origin.whole_eighths)
        break
      }

      through = origin.whole
    }
  }

  length >= needed
}

// Each whole, with each take that's accepted for a piece of it in the script but not for it.
fn Board.partly_accepted(self) -> Set<(PartId, TakeId)> {
  claim every part in @script.parts {
    every id in @work[part.id].wholes {
      every take_id in @work[part.id].accepted {
        result.has((id, take_id)) or not @work.has(id) or @work[id].accepted.has(take_id)
      }
    }
  }

  var found = Set<(PartId, TakeId)>()
  for part in @script.parts {
    work = @work[part.id]
    for id in work.wholes {
      for take_id in work.accepted {
        if @work.get(id) is some(whole) and not whole.accepted.has(take_id) {
          found.add((id, take_id))
        }
      }
    }
  }

  found
}

// Accepting a take for every piece is as good as accepting it for their whole. That's recorded
// before the pieces leave the script, and it only concerns parts that are cut.
fn Board.credited_work(self) -> Map<PartId, Work> {
  claim is_credited(self, result)
  claim every id, _ in @work {
    every take_id: TakeId {
      if is_accepted_in_pieces(self, id, take_id) and not @script.has(id) {
        result[id].accepted.has(take_id)
      }
    }
  }

  var credited = copy @work
  candidates = @partly_accepted()
  for (whole, take_id) in candidates {
    invariant is_credited(self, credited)
    invariant every (id, done) in candidates {
      if not _rest.has((id, done))
          and is_accepted_in_pieces(self, id, done)
          and not @script.has(id) {
        credited[id].accepted.has(done)
      }
    }

    // Crediting a whole also credits those inside it, which then needn't be looked at.
    if not credited[whole].accepted.has(take_id) and @pieces_make_up(whole, take_id) {
      @credit(edit credited, whole, take_id)
    }
  }

  prove every id, work in @work {
    every take_id: TakeId {
      if is_accepted_in_pieces(self, id, take_id) {
        candidates.has((id, take_id)) or work.accepted.has(take_id)
      }
    }
  } by {
    if is_accepted_in_pieces(self, id, take_id) {
      first = pieces_of(id, @script, @work)[0]
      prove @script.parts.has(first)
        and @work[first.id].wholes.has(id)
        and @work[first.id].accepted.has(take_id)
    }
  }

  credited
}

fn Board.credit(self, edit credited: Map<PartId, Work>, whole: PartId, take_id: TakeId) {
  proved require is_credited(self, credited)
  proved require @work.get(whole) is some(work)
    and may_gain(self, whole, work, take_id)
    and not is_plain(@work, whole)
  claim is_credited(self, credited)
  claim every id, was in old credited { only_gains(was, credited[id]) }
  claim @script.has(whole) or credited[whole].accepted.has(take_id)

  footage = @takes[take_id]
  for id, work in @work {
    invariant is_credited(self, credited)
    invariant every other, was in old credited { only_gains(was, credited[other]) }
    invariant _rest.has(whole) or @script.has(whole) or credited[whole].accepted.has(take_id)

    is_run_of_whole = is_within(id, work, whole) and @work[whole].content.includes(work.content)
    if is_run_of_whole and footage.shows(id, work) and not @script.has(id) {
      proof includes_has_lines(@work[whole].content, work.content)
      prove may_gain(self, id, work, take_id) and not is_plain(@work, id)
      credited[id].record(take_id, :accept)
    }
  }
}
