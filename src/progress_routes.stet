// Shows the crew what an episode still needs.
import format
import json { Json }
import server/db { Tx }
import server/http
import server/verbs { Verbs }
import ./access { Crew, EpisodeNumber }
import ./episodes
import ./progress { Remaining, Standing }
import ./storage

pub fn add_routes(edit router: http.Router<Text>) {
  router.query("GET /episodes/:episode/parts", list_parts)
  router.query("GET /episodes/:episode/remaining", show_remaining)
}

// Each reply says which revision its scene numbers are from.
data PartsReply is Json { revision: Int, parts: List<Standing> }
data RemainingReply is Json { revision: Int, remaining: format.Flat<Remaining> }

fn list_parts(_: Crew, edit tx: Tx, episode: EpisodeNumber) -> PartsReply {
  current = episodes.find(edit tx, episode)
  parts = progress.standings(storage.load(edit tx, current))
  PartsReply { revision: current.revision, parts }
}

fn show_remaining(_: Crew, edit tx: Tx, episode: EpisodeNumber) -> RemainingReply {
  current = episodes.find(edit tx, episode)
  remaining = progress.remaining(storage.load(edit tx, current))
  RemainingReply { revision: current.revision, remaining: format.Flat(remaining) }
}
