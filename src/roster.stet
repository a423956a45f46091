// Who is called on one date, by all of the units. Nothing here touches the database.
import json
import sql { Row }
import time { Date }
import ./plan { PartName, UnitNumber }
import ./script { Cast, Eighths }

// A part that's on one of the date's days, as it's now written.
pub data Call { name: PartName, unit: UnitNumber, eighths: Eighths, cast: json.AsText<Cast> }
pub Call is Row

// `calls` are in shooting order.
pub type Roster { pub readonly date: Date, pub readonly calls: List<Call> }

pub fn Roster.new(date: Date, take calls: List<Call>) -> Roster { Roster { date, calls } }

pub fn Roster.calls_of(self, unit: UnitNumber) -> List<Call> {
  @calls.filter(call => call.unit == unit)
}
