// Assistant directors plan each unit's shooting days, and the crew reads their call sheets.
import error
import format
import json { Json }
import time { Date }
import server/db { Page, Tx }
import server/http
import server/row_ids
import server/verbs { Verbs }
import ./access { AssistantDirector, Crew, EpisodeNumber }
import ./bookings
import ./episodes { Paging }
import ./plan { Day, PartName, UnitNumber }
import ./progress { Standing }
import ./refusals { about_part }
import ./roster { Problem, Roster }
import ./spelling { Name }
import ./storage

pub fn add_routes(edit router: http.Router<Text>) {
  router.change("PUT /days/:date/:unit", plan_day)
  router.query("GET /days/:date/:unit", show_day)
  router.query("GET /days", list_days)
}

// ## Call sheets

data Entry { episode: Int, standing: format.Flat<Standing>, problems: List<Problem> }

data CallSheet is Json { version: Int, eighths: Int, by_actor: Map<Name, Int>, parts: List<Entry> }

// Parts are never deleted, so a repeat may show them.
CallSheet is row_ids.Searchable {
  skip by_actor
  skip parts
}

// Leaves out any that isn't in its episode's script.
fn standings_of(edit tx: Tx, names: Set<PartName>) -> Map<PartName, Standing> {
  var found = Map<PartName, Standing>()
  for number in episodes_of(names.keys()) {
    episode = episodes.find(edit tx, EpisodeNumber(number))
    for standing in progress.standings(storage.load(edit tx, episode)) {
      name = PartName { episode: number, part: standing.id }
      if names.has(name) { found[name] = standing }
    }
  }

  found
}

fn episodes_of(parts: [PartName]) -> Set<Int> { Set.of(parts.map(name => name.episode)) }

fn call_sheet(
  version: Int,
  roster: Roster,
  unit: UnitNumber,
  standings: Map<PartName, Standing>,
) -> CallSheet {
  var sheet = CallSheet { version, eighths: 0, by_actor: Map(), parts: [] }
  for call in roster.calls_of(unit) {
    standing = standings.get(call.name) else panic("a part leaves its day when it's cut")
    sheet.eighths += standing.eighths
    for actor in standing.cast { sheet.by_actor.get_or_insert(actor, 0) += standing.eighths }
    sheet.parts.push(Entry {
      episode: call.name.episode,
      standing: format.Flat(standing),
      problems: roster.problems(call),
    })
  }

  sheet
}

fn show_day(_: Crew, edit tx: Tx, date: Date, unit: UnitNumber) -> CallSheet {
  roster = bookings.roster_on(edit tx, date)
  standings = standings_of(edit tx, Set.of(roster.calls_of(unit).map(call => call.name)))
  call_sheet(bookings.version(edit tx, Day { date, unit }), roster, unit, standings)
}

data Summary is Json { date: Date, unit: UnitNumber, eighths: Int, at_risk: Int }

fn list_days(_: Crew, edit tx: Tx, paging: Paging) -> Page<Summary> {
  planned = access.days().where("""
    exists (select 1 from {access.bookings()} where booking.date = day.date and booking.unit = day.unit)
    """)
  page = tx.page<Day>(planned, "date, unit", paging.page())

  var items = List<Summary>()
  for days in page.items.chunks_by(day => day.date) {
    roster = bookings.roster_on(edit tx, days[0].date)
    for day in days {
      calls = roster.calls_of(day.unit)
      items.push(Summary {
        date: day.date,
        unit: day.unit,
        eighths: calls.sum(call => call.eighths),
        at_risk: calls.sum(call => if roster.is_at_risk(call) { call.eighths } else { 0 }),
      })
    }
  }

  Page { items, next: page.next }
}

// ## Planning

type Listed = List<PartName>
  where it.size <= 200 and episodes_of(it).size <= 5,
    "must have at most 200 parts, from at most five episodes"

// `based_on` is the version that the assistant director started from.
data NewPlan is Json { based_on: Int, parts: Listed }

fn plan_day(
  director: AssistantDirector,
  edit tx: Tx,
  date: Date,
  unit: UnitNumber,
  new: NewPlan,
) -> CallSheet {
  day = Day { date, unit }
  locked = access.lock_day(edit tx, director, day, episodes_of(new.parts).keys())
  version = bookings.version(edit tx, day)
  if new.based_on != version {
    fail error.conflict("the day's version is {version}", code: "stale_plan")
  }

  standings =
    standings_of(edit tx, Set.of(new.parts.filter(name => locked.episodes.has(name.episode))))
  check_parts(new.parts, standings)
  check_other_days(edit tx, day, new.parts)
  bookings.replace_day(edit tx, locked, new.parts)

  // A refusal undoes the plan.
  sheet = call_sheet(version + 1, bookings.roster_on(edit tx, date), unit, standings)
  check_actors(sheet)
  sheet
}

fn check_parts(parts: [PartName], standings: Map<PartName, Standing>) {
  var seen = Set<PartName>()
  for name in parts {
    if not seen.add(name) { fail about_part(name, error.bad_request("is listed twice")) }
    if not standings.has(name) {
      fail about_part(name, error.bad_request("isn't in that episode's script"))
    }
  }

  if parts.first_where(name => not standings[name].status.needs_filming) is some(name) {
    fail about_part(name, error.conflict("is finished or in review", code: "nothing_to_film"))
  }
}

fn check_other_days(edit tx: Tx, day: Day, parts: [PartName]) {
  for number in episodes_of(parts) {
    places = bookings.places(edit tx, EpisodeNumber(number))
    for name in parts {
      if name.episode == number and places.get(name.part) is some(place) and place.day != day {
        fail about_part(name, error.conflict("is on another day", code: "booked_twice"))
      }
    }
  }
}

fn check_actors(sheet: CallSheet) {
  if sheet.first_with(:actor_away) is some(name) {
    fail about_part(name, error.conflict("has an actor who's away", code: "actor_away"))
  }

  if sheet.first_with(:actor_clash) is some(name) {
    fail about_part(
      name,
      error.conflict("has an actor who's with another unit", code: "actor_clash"),
    )
  }
}

fn CallSheet.first_with(self, problem: Problem) -> PartName? {
  entry = try @parts.first_where(found => found.problems.has(problem))
  PartName { episode: entry.episode, part: entry.standing.value.id }
}
