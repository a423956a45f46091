// Shows the crew what an episode still needs.
import error
import format
import json { Json }
import server/db { Tx }
import server/http
import server/verbs { Verbs }
import ./access { Crew, EpisodeNumber }
import ./board { Totals }
import ./bookings
import ./episodes { Episode }
import ./outlook { Division, Group, Groups }
import ./plan { Day, Place }
import ./progress { Owed, Standing }
import ./script { PartId }
import ./spelling { Name }
import ./storage

pub fn add_routes(edit router: http.Router<Text>) {
  router.query("GET /episodes/:episode/parts", list_parts)
  router.query("GET /episodes/:episode/remaining", show_remaining)
  router.query("GET /unplanned", list_unplanned)
}

// Each reply says which revision its scene numbers are from.
data PartsReply is Json { revision: Int, parts: List<Standing> }

data RemainingReply is Json {
  revision: Int,
  eighths: Totals,
  plan: Division,
  by_location: Map<Name, Owed>,
  by_actor: Map<Name, Owed>,
  parts: List<OpenPart>,
}

data OpenPart { standing: format.Flat<Standing>, day: Day? }
OpenPart is Json { writes_null = true }

fn list_parts(_: Crew, edit tx: Tx, episode: EpisodeNumber) -> PartsReply {
  current = episodes.find(edit tx, episode)
  parts = progress.standings(storage.load(edit tx, current))
  PartsReply { revision: current.revision, parts }
}

fn show_remaining(_: Crew, edit tx: Tx, episode: EpisodeNumber) -> RemainingReply {
  current = episodes.find(edit tx, episode)
  remaining = progress.remaining(storage.load(edit tx, current))
  places = bookings.places(edit tx, episode)
  RemainingReply {
    revision: current.revision,
    eighths: remaining.eighths,
    plan: outlook.divide(remaining.parts, places, parts_at_risk(edit tx, episode, places)),
    by_location: remaining.by_location,
    by_actor: remaining.by_actor,
    parts: remaining.parts.map(part => OpenPart {
      standing: format.Flat(part),
      day: places.get(part.id)?.day,
    }),
  }
}

fn parts_at_risk(edit tx: Tx, episode: EpisodeNumber, places: Map<PartId, Place>) -> Set<PartId> {
  var at_risk = Set<PartId>()
  for date in Set.of(places.map((_, place) => place.day.date)) {
    roster = bookings.roster_on(edit tx, date)
    for call in roster.calls {
      if call.name.episode == episode.value and roster.is_at_risk(call) {
        at_risk.add(call.name.part)
      }
    }
  }

  at_risk
}

// As in `?episodes=12,13`.
data Chosen is http.Query { episodes: Text }

fn Chosen.numbers(self) -> Set<Int>? {
  var numbers = Set<Int>()
  for number in @episodes.split(',') { numbers.add(try number.to_int()) }

  if numbers.size <= 5 { numbers } else { none }
}

data UnplannedReply is Json { groups: List<Group> }

fn list_unplanned(_: Crew, edit tx: Tx, chosen: Chosen) -> UnplannedReply {
  var found = List<Episode>()
  for number in error.check_field("episodes", chosen.numbers(), "must be one to five numbers") {
    found.push(episodes.find(edit tx, EpisodeNumber(number)))
  }

  var groups = Groups()
  for episode in found.sorted_by(listed => (listed.airs_on, listed.number.value)) {
    parts = progress.standings(storage.load(edit tx, episode))
    places = bookings.places(edit tx, episode.number)
    outlook.add_unplanned(edit groups, episode.number.value, parts, places)
  }

  UnplannedReply { groups: groups.values() }
}
