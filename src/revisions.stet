// Writers issue revisions. Each is the episode's whole script, and is kept as it was issued, since
// a shooting report may refer to pages that have since been replaced.
import error
import json { Json }
import sql { Row }
import server/db { Page, Tx }
import server/http { Created }
import server/verbs { Verbs }
import ./access { Crew, EpisodeNumber, Writer }
import ./board { Totals }
import ./episodes { Note, Paging }
import ./refusals { bad_part, bad_scene }
import ./script { Flaw, Scene, Script }
import ./storage

pub fn add_routes(edit router: http.Router<Text>) {
  router.with(http.Options { max_body: 2 << 20 }, group => {
    group.change("POST /episodes/:episode/revisions", issue)
  })

  router.query("GET /episodes/:episode/revisions", list_revisions)
  router.query("GET /episodes/:episode/revisions/:number", show_revision)
}

// `based_on` is the revision that the writer started from, or 0 for a first draft.
data NewRevision is Json { based_on: Int, note: Note = "", scenes: List<Scene> }
data Issued is Json { number: Int, eighths: Totals }

fn issue(writer: Writer, edit tx: Tx, episode: EpisodeNumber, new: NewRevision) -> Created<Issued> {
  locked = access.lock_episode(edit tx, episode)
  latest = episodes.find(edit tx, episode).revision
  if new.based_on != latest {
    fail error.conflict("the latest revision is {latest}", code: "stale_revision")
  }

  eighths = storage.update(edit tx, locked, board => {
    board.revise(Script.of(new.scenes)) catch flaw { fail refusal(flaw) }
  })

  number = latest + 1
  tx.execute("""
    insert into {access.revisions_to_issue(writer)} (episode, number, issued_by, note, scenes)
    values ({episode}, {number}, {writer.id}, {new.note}, {json.AsText(new.scenes)})
    """)
  tx.must_change("update {locked.episode_row()} set revision = {number}")
  Created(Issued { number, eighths })
}

fn refusal(flaw: Flaw) -> error.Error {
  match flaw {
    :repeated_scene(number) => bad_scene(number, "is listed twice")
    :repeated_part(id) => bad_part(id, "is listed twice")
    :too_many_parts => error.bad_request("a script has at most {script.max_parts} parts")
    :whole_remains(id) => bad_part(id, "is split from a part that's still in the script")
    :unknown_whole(id) => bad_part(id, "is split from a part that no revision had")
    :piece_is_not_new(id) => bad_part(id, "needs a new id, to be split from that part")
    :footage_used_twice(id) => bad_part(id, "has a line that more than one piece would count")
    :longer_than_whole(id) => bad_part(id, "has no lines, and there's no room for it in its whole")
  }
}

data Heading is Json, Row { number: Int, issued_by: Int, issued_at: Moment, note: Text }

fn list_revisions(_: Crew, edit tx: Tx, episode: EpisodeNumber, paging: Paging) -> Page<Heading> {
  _ = episodes.find(edit tx, episode)
  tx.page<Heading>(access.revisions(episode), "number", paging.page())
}

data Pages is Json { scenes: List<Scene> }

fn show_revision(_: Crew, edit tx: Tx, episode: EpisodeNumber, number: Int) -> Pages {
  Pages { scenes: error.found(storage.scenes(edit tx, episode, number)) }
}
