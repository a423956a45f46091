// Who is called on one date, by all of the units, and what stands in the way. Nothing here touches
// the database.
import json { Json }
import sql { Row }
import time { Date }
import ./plan { PartName, UnitNumber }
import ./script { Cast, Eighths }
import ./spelling { Name }

// A part that's on one of the date's days, as it's now written.
pub data Call {
  name: PartName,
  unit: UnitNumber,
  eighths: Eighths,
  cast: json.AsText<Cast>,
  airs_on: Date,
}

pub Call is Row

pub type Problem = actor_away | actor_clash | too_late
pub Problem is Json

// `calls` are in shooting order, and `units` has those that call each actor.
pub type Roster {
  pub readonly date: Date,
  pub readonly calls: List<Call>,
  pub readonly away: Set<Name>,
  units: Map<Name, List<UnitNumber>>,
}

pub fn Roster.new(date: Date, take calls: List<Call>, take away: Set<Name>) -> Roster {
  var units = Map<Name, List<UnitNumber>>()
  for call in calls {
    for actor in call.cast.value { units.get_or_insert(actor, []).push_unique(call.unit) }
  }

  Roster { date, calls, away, units }
}

pub fn Roster.calls_of(self, unit: UnitNumber) -> List<Call> {
  @calls.filter(call => call.unit == unit)
}

pub fn Roster.problems(self, call: Call) -> List<Problem> {
  cast = call.cast.value
  var found = List<Problem>()
  if cast.any(actor => @away.has(actor)) { found.push(:actor_away) }
  if cast.any(actor => @units.get(actor) is some(units) and units.any(unit => unit != call.unit)) {
    found.push(:actor_clash)
  }

  if @date >= call.airs_on { found.push(:too_late) }
  found
}

pub fn Roster.is_at_risk(self, call: Call) -> Bool { not @problems(call).is_empty() }
