// What's left to film, by whether it has a day that will work. Nothing here touches the database.
import json { Json }
import ./plan { Place }
import ./progress { Standing }
import ./script { PartId }

// In eighths of a page.
pub data Division { planned: Int = 0, at_risk: Int = 0, unplanned: Int = 0 }
pub Division is Json

pub fn divide(parts: [Standing], places: Map<PartId, Place>, at_risk: Set<PartId>) -> Division {
  var eighths = Division {}
  for part in parts {
    if not part.status.needs_filming { continue }
    if not places.has(part.id) {
      eighths.unplanned += part.eighths
    } else if at_risk.has(part.id) {
      eighths.at_risk += part.eighths
    } else {
      eighths.planned += part.eighths
    }
  }

  eighths
}
