// Producers plan the episodes.
import error
import json { Json }
import sql { Row }
import time { Date }
import server/db { Tx }
import server/http { Created }
import server/verbs { Verbs }
import ./access { EpisodeNumber, Producer }

pub fn add_routes(edit router: http.Router<Text>) { router.change("POST /episodes", add_episode) }

type Number = Int where it >= 1
type Title = Text where 1 <= it.char_count() <= 200

data NewEpisode is Json { number: Number, title: Title, airs_on: Date }
data Episode is Json, Row { number: EpisodeNumber, title: Text, airs_on: Date }

fn add_episode(producer: Producer, edit tx: Tx, new: NewEpisode) -> Created<Episode> {
  added = tx.execute_one<Episode>("""
    insert into {access.episodes_to_plan(producer)} (number, title, airs_on)
    values ({new.number}, {new.title}, {new.airs_on})
    on conflict (number) do nothing returning *
    """)
  Created(added else fail error.conflict("episode {new.number} exists", code: "number_taken"))
}
