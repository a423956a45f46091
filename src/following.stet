// How an episode's plan follows its work. This only reads the work, and never refuses a change.
import ./board { Work }
import ./plan { Place }
import ./progress { Standing }
import ./script { PartId }

// Returns the places that an episode's parts have after a change, which left them with this `work`.
pub fn follow(
  places: Map<PartId, Place>,
  before: [Standing],
  after: [Standing],
  work: Map<PartId, Work>,
) -> Map<PartId, Place> {
  // No unit is sent to film a part that's cut, finished or in review.
  claim every id, _ in result {
    any part in after { part.id == id and part.status.needs_filming }
  }

  // A part that stays in the script and needs filming has just the place that it had, if any.
  claim every part in after {
    if part.status.needs_filming and (any was in before { was.id == part.id }) {
      result.get(part.id) == places.get(part.id)
    }
  }

  (was_there, is_there) = (ids_of(before), ids_of(after))
  inherited = handed_on(
    places,
    before.filter(part => not is_there.has(part.id)),
    after.filter(part => not was_there.has(part.id)).map(part => part.id),
    work,
  )

  var next = Map<PartId, Place>()
  for at, part in after {
    invariant every id, place in next { not was_there.has(id) or places.get(id) == some(place) }
    invariant every done in after[..at] {
      if done.status.needs_filming and was_there.has(done.id) and places.has(done.id) {
        next.has(done.id)
      }
    }

    found = if was_there.has(part.id) { places.get(part.id) } else { inherited.get(part.id) }
    if part.status.needs_filming and found is some(place) { next[part.id] = place }
  }

  next
}

fn ids_of(parts: [Standing]) -> Set<PartId> {
  claim every id: PartId {
    result.has(id) == any part in parts { part.id == id }
  }

  Set.of(parts.map(part => part.id))
}

// The places that the parts `arriving` in the script take from those `leaving` it. Each part is
// put with the smallest whole that it shares with one going the other way, which may be itself.
fn handed_on(
  places: Map<PartId, Place>,
  leaving: [Standing],
  arriving: [PartId],
  work: Map<PartId, Work>,
) -> Map<PartId, Place> {
  losing = Set.of(leaving.flat_map(part => lineage(part.id, work)))
  gaining = Set.of(arriving.flat_map(id => lineage(id, work)))
  replaced = leaving.group_by(part => lineage(part.id, work).last_where(id => gaining.has(id)))
  heirs = arriving.group_by(heir => lineage(heir, work).last_where(id => losing.has(id)))

  var inherited = Map<PartId, Place>()
  for shared, ids in heirs {
    whole = shared else continue
    gone = replaced.get(shared) else continue
    is_split = gone.any(part => part.id == whole)
    place =
      (if is_split { copy places.get(whole) } else { earliest_place(gone, places) }) else continue
    old_split = gone.map(part => branch_of(whole, part.id, work))
    for at, id in ids {
      // A piece that was cut from beside those pieces is only returning.
      branch = work[branch_of(whole, id, work)]
      if is_split or id == whole or not old_split.all(other => branch.has_met(work[other])) {
        inherited[id] = Place { ..place, position: place.position + [at] }
      }
    }
  }

  inherited
}

// Returns none unless all of the pieces that needed filming were on one day.
fn earliest_place(pieces: [Standing], places: Map<PartId, Place>) -> Place? {
  claim if result is some(first) {
    every piece in pieces {
      not piece.status.needs_filming
        or (places.get(piece.id) is some(place) and place.day == first.day)
    }
  }

  var found = List<Place>()
  for at, piece in pieces {
    invariant every done in pieces[..at] {
      not done.status.needs_filming or (places.get(done.id) is some(place) and found.has(place))
    }

    if piece.status.needs_filming { found.push(try places.get(piece.id)) }
  }

  earliest = try found.min_by(place => place.position)
  if found.all(place => place.day == earliest.day) { earliest } else { none }
}

// The part's wholes, largest first, and then itself.
fn lineage(id: PartId, work: Map<PartId, Work>) -> List<PartId> { work[id].wholes + [id] }

// The piece that was split straight from `whole`, and that the part `id` is or comes from.
fn branch_of(whole: PartId, id: PartId, work: Map<PartId, Work>) -> PartId {
  work[id].wholes.get(work[whole].wholes.size + 1) else id
}
