// Loads an episode's board from the database, and saves what a change did to it.
import json
import sql { Row }
import server/db { Tx }
import ./access { EpisodeNumber, Locked }
import ./board { Board, Take, TakeId, Work }
import ./episodes { Episode }
import ./script { Content, PartId, Scene, Script }

data PartRow is Row {
  episode: EpisodeNumber,
  id: PartId,
  content: json.AsText<Content>,
  wholes: List<PartId>,
  accepted: List<TakeId>,
  rejected: List<TakeId>,
}

fn PartRow.of(episode: EpisodeNumber, id: PartId, work: Work) -> PartRow {
  Work { content, wholes, accepted, rejected } = work
  PartRow { episode, id, content: json.AsText(content), wholes, accepted, rejected }
}

fn PartRow.work(self) -> Work {
  Work { content: @content.value, wholes: @wholes, accepted: @accepted, rejected: @rejected }
}

data TakeRow is Row { id: TakeId, part: PartId, content: json.AsText<Content> }

fn TakeRow.footage(self) -> Take { Take { id: @id, part: @part, content: @content.value } }

pub fn scenes(edit tx: Tx, episode: EpisodeNumber, revision: Int) -> List<Scene>? {
  stored = try tx.one<json.AsText<List<Scene>>>(
    "select scenes from {access.revisions(episode)} where number = {revision}"
  )
  stored.value
}

pub fn load(edit tx: Tx, episode: Episode) -> Board {
  if episode.revision == 0 { return Board {} }

  latest =
    scenes(edit tx, episode.number, episode.revision) else panic("revisions are never deleted")
  parts = tx.all<PartRow>("select * from {access.parts(episode.number)}")
  takes =
    tx.all<TakeRow>("select id, part, content from {access.takes(episode.number)} order by id")
  Board {
    script: Script.of(latest) catch _ { panic("a script is checked before it's saved") },
    work: Map.of(parts, row => (row.id, row.work())),
    takes: Map.of(takes, row => (row.id, row.footage())),
  }
}

// Saves the work that differs, and the totals that the list of episodes shows.
pub fn save(edit tx: Tx, locked: Locked, before: Board, after: Board) {
  var changed = List<PartRow>()
  for id, work in after.work {
    if before.work.get(id) != work { changed.push(PartRow.of(locked.episode, id, work)) }
  }

  _ = tx.insert_all(locked.parts(), changed, on_conflict: """
    (episode, id) do update
    set content = excluded.content, accepted = excluded.accepted, rejected = excluded.rejected
    """)

  totals = after.totals()
  tx.must_change("""
    update {locked.episode_row()}
    set length = {totals.length}, finished = {totals.finished}, open = {totals.open}
    """)
}
