// How an episode's plan follows its work. This only reads the work, and never refuses a change.
import ./plan { Place }
import ./progress { Standing }
import ./script { PartId }

// Returns the places that an episode's parts have once they stand as `after`.
pub fn follow(places: Map<PartId, Place>, after: [Standing]) -> Map<PartId, Place> {
  var next = Map<PartId, Place>()
  for part in after {
    if part.status.needs_filming and places.get(part.id) is some(place) { next[part.id] = place }
  }

  next
}
