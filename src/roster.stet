// Who is called on one date, by all of the units, and what stands in the way. Nothing here touches
// the database.
import json { Json }
import sql { Row }
import time { Date }
import ./plan { PartName, UnitNumber }
import ./script { Cast, Eighths }
import ./spelling { Name }

// A part that's on one of the date's days, as it's now written.
pub data Call {
  name: PartName,
  unit: UnitNumber,
  eighths: Eighths,
  cast: json.AsText<Cast>,
  airs_on: Date,
}

pub Call is Row

pub type Problem = actor_away | actor_clash | too_late
pub Problem is Json

// `calls` are in shooting order, and `units` has those that call each actor.
pub type Roster {
  pub readonly date: Date,
  pub readonly calls: List<Call>,
  pub readonly away: Set<Name>,
  units: Map<Name, List<UnitNumber>>,
}
  claim every actor: Name {
    every unit: UnitNumber { lists(@units, actor, unit) == is_called(@calls, actor, unit) }
  }

spec fn lists(units: Map<Name, List<UnitNumber>>, actor: Name, unit: UnitNumber) -> Bool {
  units.get(actor) is some(listed) and listed.has(unit)
}

spec fn is_called(calls: [Call], actor: Name, unit: UnitNumber) -> Bool {
  any call in calls { call.unit == unit and call.cast.value.has(actor) }
}

pub fn Roster.new(date: Date, take calls: List<Call>, take away: Set<Name>) -> Roster {
  claim result.date == date
    and identical(result.calls, old calls)
    and identical(result.away, old away)

  var units = Map<Name, List<UnitNumber>>()
  for at, call in calls {
    invariant every name: Name {
      every unit: UnitNumber {
        lists(units, name, unit) == is_called(calls[..at], name, unit)
      }
    }

    for actor in call.cast.value {
      invariant every name: Name {
        every unit: UnitNumber {
          lists(units, name, unit)
            == (is_called(calls[..at], name, unit)
              or (unit == call.unit and call.cast.value.has(name) and not _rest.has(name)))
        }
      }

      units.get_or_insert(actor, []).push_unique(call.unit)
    }
  }

  Roster { date, calls, away, units }
}

pub fn Roster.calls_of(self, unit: UnitNumber) -> List<Call> {
  @calls.filter(call => call.unit == unit)
}

pub fn Roster.problems(self, call: Call) -> List<Problem> {
  claim result.has(:actor_away) == any actor in call.cast.value { @away.has(actor) }
  claim result.has(:actor_clash) == any other in @calls {
    other.unit != call.unit and any actor in call.cast.value { other.cast.value.has(actor) }
  }

  claim result.has(:too_late) == not (@date < call.airs_on)

  cast = call.cast.value
  var found = List<Problem>()
  if cast.any(actor => @away.has(actor)) { found.push(:actor_away) }
  if cast.any(actor => @units.get(actor) is some(units) and units.any(unit => unit != call.unit)) {
    found.push(:actor_clash)
  }

  if @date >= call.airs_on { found.push(:too_late) }
  found
}

pub fn Roster.is_at_risk(self, call: Call) -> Bool { not @problems(call).is_empty() }

// Two units never count on the same actor unless both are warned.
pub proof fn a_clash_shows_on_both_days(roster: Roster, one: Int, other: Int, actor: Name) {
  require 0 <= one < roster.calls.size, 0 <= other < roster.calls.size
  require roster.calls[one].unit != roster.calls[other].unit
  require roster.calls[one].cast.value.has(actor), roster.calls[other].cast.value.has(actor)
  claim roster.problems(roster.calls[one]).has(:actor_clash)
  claim roster.problems(roster.calls[other]).has(:actor_clash)
}
