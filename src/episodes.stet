// Producers plan the episodes.
import error
import json { Json }
import sql { Row }
import time { Date }
import server/db { Page, Tx }
import server/http { Created }
import server/owned
import server/verbs { Verbs }
import ./access { Crew, EpisodeNumber, Producer }
import ./board { Totals }

pub fn add_routes(edit router: http.Router<Text>) {
  router.change("POST /episodes", add_episode)
  router.read("GET /episodes", list_episodes)
  router.query("GET /episodes/:episode", show_episode)
  router.change("PATCH /episodes/:episode", replan)
}

// Reads a list's `after` and `limit` from the query string.
pub type Paging = owned.Wanted<100>
pub type Note = Text where it.char_count() <= 2000

type Number = Int where it >= 1
type Title = Text where 1 <= it.char_count() <= 200

data NewEpisode is Json { number: Number, title: Title, airs_on: Date }

// `revision` is the latest one's number, or 0 before the first draft.
pub data Episode {
  number: EpisodeNumber,
  title: Title,
  airs_on: Date,
  revision: Int,
  eighths: Totals,
}

pub Episode is Json
pub Episode is Row

fn add_episode(producer: Producer, edit tx: Tx, new: NewEpisode) -> Created<Episode> {
  added = tx.execute_one<Episode>("""
    insert into {access.episodes_to_plan(producer)} (number, title, airs_on)
    values ({new.number}, {new.title}, {new.airs_on})
    on conflict (number) do nothing returning *
    """)
  Created(added else fail error.conflict("episode {new.number} exists", code: "number_taken"))
}

// Fails with 404 if there's no such episode.
pub fn find(edit tx: Tx, episode: EpisodeNumber) -> Episode {
  error.found(tx.one<Episode>("select * from {access.episodes()} where number = {episode}"))
}

fn show_episode(_: Crew, edit tx: Tx, episode: EpisodeNumber) -> Episode { find(edit tx, episode) }

fn list_episodes(_: Crew, paging: Paging) -> Page<Episode> {
  db.page<Episode>(access.episodes(), "airs_on, number", paging.page())
}

data Plan is Json { title: Title, airs_on: Date }

fn replan(_: Producer, edit tx: Tx, episode: EpisodeNumber, patch: http.Patch<Plan>) -> Episode {
  locked = access.lock_episode(edit tx, episode)
  before = find(edit tx, episode)
  plan = patch.applied_to(Plan { title: before.title, airs_on: before.airs_on })
  error.found(tx.execute_one<Episode>("""
    update {locked.episode_row()} set title = {plan.title}, airs_on = {plan.airs_on} returning *
    """))
}
