// Loads an episode's board from the database, and saves what a change did to it.
import error
import json
import sql { Row }
import server/db { Tx }
import ./access { EpisodeNumber, Locked }
import ./board {
  Board, Join, Joins, Origin, Placing, Ruling, Rulings, Stay, Take, TakeId, Totals, Work,
}
import ./bookings
import ./episodes { Episode }
import ./following
import ./progress
import ./script { Content, Eighths, PartId, Scene, Script }

// A piece's place is only a guess if its `lines_after` is null.
data PartRow is Row {
  episode: EpisodeNumber,
  id: PartId,
  content: json.AsText<Content>,
  eighths: Eighths,
  wholes: List<PartId>,
  origin: json.AsText<Origin?>,
  was_silent: Bool,
  arrival: Int,
  changed_in: Int,
  stays: json.AsText<List<Stay>>,
  start: Int,
  lines_after: Int?,
  accepted: List<TakeId>,
  accepted_in: json.AsText<Map<TakeId, Int>>,
  rejected: List<TakeId>,
  joins: json.AsText<List<Join>?>,
}

fn PartRow.of(episode: EpisodeNumber, id: PartId, work: Work, joins: List<Join>?) -> PartRow {
  claim result.episode == episode and result.id == id and identical(result.work(), work)

  PartRow {
    episode,
    id,
    content: json.AsText(work.content),
    eighths: work.eighths,
    wholes: work.wholes,
    origin: json.AsText(work.origin),
    was_silent: work.was_silent,
    arrival: work.arrival,
    changed_in: work.changed_in,
    stays: json.AsText(work.stays),
    start: work.placing.start(),
    lines_after: if work.placing is :settled(_, after) { after } else { none },
    accepted: work.accepted,
    accepted_in: json.AsText(work.accepted_in),
    rejected: work.rejected,
    joins: json.AsText(joins),
  }
}

fn PartRow.work(self) -> Work {
  placing: Placing = match @lines_after {
    none => :guessed(start: @start)
    some(after) => :settled(start: @start, lines_after: after)
  }

  Work {
    content: @content.value,
    eighths: @eighths,
    wholes: @wholes,
    origin: @origin.value,
    was_silent: @was_silent,
    arrival: @arrival,
    changed_in: @changed_in,
    stays: @stays.value,
    placing,
    accepted: @accepted,
    accepted_in: @accepted_in.value,
    rejected: @rejected,
  }
}

data TakeRow is Row {
  id: TakeId,
  part: PartId,
  content: json.AsText<Content>,
  rulings: json.AsText<List<Ruling>>,
}

fn TakeRow.footage(self) -> Take { Take { id: @id, part: @part, content: @content.value } }

pub fn scenes(edit tx: Tx, episode: EpisodeNumber, revision: Int) -> List<Scene>? {
  stored = try tx.one<json.AsText<List<Scene>>>(
    "select scenes from {access.revisions(episode)} where number = {revision}"
  )
  stored.value
}

pub fn load(edit tx: Tx, episode: Episode) -> Board {
  if episode.revision == 0 { return Board() }

  latest =
    scenes(edit tx, episode.number, episode.revision) else panic("revisions are never deleted")
  parts = tx.all<PartRow>("select * from {access.parts(episode.number)}")
  takes = tx.all<TakeRow>(
    "select id, part, content, rulings from {access.takes(episode.number)} order by id"
  )
  pages = Script.of(latest) catch _ { panic("a script is checked before it's saved") }
  Board.restore(
    episode.revision,
    pages,
    Map.of(parts, row => (row.id, row.work())),
    Map.of_pairs(parts.filter_map(row => row.joins.value.map(joins => (row.id, joins)))),
    Map.of(takes, row => (row.id, row.footage())),
    Map.of(takes, row => (row.id, row.rulings.value)),
  ) else panic("a revision is saved along with its parts")
}

// Whether any of these parts is a piece, or has ever been split.
pub fn has_piece_or_whole(edit tx: Tx, episode: EpisodeNumber, ids: [PartId]) -> Bool {
  tx.one<Text>("""
    select id from {access.parts(episode)}
    where cardinality(wholes) > 0 and (id = any({ids}) or wholes && {ids}::text[]) limit 1
    """)
    is not none
}

// Makes a change to the episode's board, has its plan follow, and returns its new totals.
pub fn update(
  edit tx: Tx,
  locked: Locked,
  change: pure fn(edit Board) fails error.Error,
) -> Totals {
  episode = episodes.find(edit tx, locked.episode)
  var loaded = load(edit tx, episode)
  places = bookings.places(edit tx, locked.episode)
  before = if places.is_empty() { none } else { some(progress.standings(loaded)) }
  (work, joins, rulings) = (copy loaded.work, copy loaded.joins, copy loaded.rulings)
  change(edit loaded)
  save_work(edit tx, locked, work, joins, loaded)
  save_rulings(edit tx, locked, rulings, loaded.rulings)
  if before is some(standings) {
    followed = following.follow(places, standings, progress.standings(loaded), loaded.work)
    bookings.save_places(edit tx, locked, places, followed)
  }

  // These are kept so that a list of episodes doesn't have to load each one.
  totals = loaded.totals()
  tx.must_change("""
    update {locked.episode_row()}
    set length = {totals.length}, finished = {totals.finished}, open = {totals.open}
    """)
  totals
}

// Has the episode's plan follow takes that have just been saved, and leaves its work as it is.
pub fn update_plan(edit tx: Tx, locked: Locked) {
  _ = update(edit tx, locked, _ => {})
}

// Runs `Board.upgrade` on each episode that a migration has marked `is_unjoined`. That can take
// joins away as well as add them, so it may finish or reopen parts, and their plan follows. An
// episode that would go over its quota is left as it was.
pub fn upgrade_saved_episodes() {
  for episode in db.all<EpisodeNumber>("select number from {access.episodes()} where is_unjoined") {
    db.transaction(tx => {
      locked = access.lock_episode(edit tx, episode)
      _ = update(edit tx, locked, loaded => loaded.upgrade())
      tx.must_change("update {locked.episode_row()} set is_unjoined = false")
    }) catch error.Error { status: 409, .. } {
      Log.line("episode {episode} has no room to join its pieces")
    }
  }
}

fn save_work(
  edit tx: Tx,
  locked: Locked,
  saved: Map<PartId, Work>,
  saved_joins: Joins,
  now: Board,
) {
  var changed = List<PartRow>()
  for id, work in now.work {
    joins = now.joins.get(id)
    if saved.get(id) != work or saved_joins.get(id) != joins {
      changed.push(PartRow.of(locked.episode, id, work, joins))
    }
  }

  _ = tx.insert_all(locked.parts(), changed, on_conflict: """
    (episode, id) do update
    set content = excluded.content, eighths = excluded.eighths, wholes = excluded.wholes,
      origin = excluded.origin, was_silent = excluded.was_silent, arrival = excluded.arrival,
      changed_in = excluded.changed_in, stays = excluded.stays, start = excluded.start,
      accepted = excluded.accepted, accepted_in = excluded.accepted_in, rejected = excluded.rejected,
      lines_after = excluded.lines_after, joins = excluded.joins
    """)
}

fn save_rulings(edit tx: Tx, locked: Locked, saved: Rulings, now: Rulings) {
  for id, rulings in now {
    if saved.get(id) == rulings { continue }
    tx.must_change("update {locked.takes()} set rulings = {json.AsText(rulings)} where id = {id}")
  }
}
