// What's left to film, by whether it has a day that will work. Nothing here touches the database.
import json { Json }
import ./plan { PartName, Place }
import ./progress { Standing }
import ./script { Light, PartId }
import ./spelling { Name }

// In eighths of a page.
pub data Division { planned: Int = 0, at_risk: Int = 0, unplanned: Int = 0 }
pub Division is Json

pub fn divide(parts: [Standing], places: Map<PartId, Place>, at_risk: Set<PartId>) -> Division {
  // Every eighth that's still to film counts exactly once.
  claim result.planned + result.at_risk + result.unplanned
    == parts.sum(part => if part.status.needs_filming { part.eighths } else { 0 })

  // None is called planned unless it has a day with no problem, or unplanned if it has any day.
  claim result.planned == parts.sum(part => {
    if part.status.needs_filming and places.has(part.id) and not at_risk.has(part.id) {
      part.eighths
    } else {
      0
    }
  })

  claim result.unplanned == parts.sum(part => {
    if part.status.needs_filming and not places.has(part.id) { part.eighths } else { 0 }
  })

  var eighths = Division {}
  for part in parts {
    if not part.status.needs_filming { continue }
    if not places.has(part.id) {
      eighths.unplanned += part.eighths
    } else if at_risk.has(part.id) {
      eighths.at_risk += part.eighths
    } else {
      eighths.planned += part.eighths
    }
  }

  eighths
}

// Unplanned parts that could be shot together.
pub data Group { location: Name, light: Light, eighths: Int = 0, parts: List<PartName> = [] }
pub Group is Json

// By location and light, in the order of their first parts.
pub type Groups = Map<(Name, Light), Group>

pub fn add_unplanned(
  edit groups: Groups,
  episode: Int,
  parts: [Standing],
  places: Map<PartId, Place>,
) {
  for part in parts {
    if not part.status.needs_filming or places.has(part.id) { continue }
    (location, light) = (part.setting.location, part.setting.light)
    edit group = groups.get_or_insert((location, light), Group { location, light })
    group.eighths += part.eighths
    group.parts.push(PartName { episode, part: part.id })
  }
}
