// Editors accept takes, or call for retakes.
import error
import json { Json }
import sql { Row }
import server/db { Page, Tx }
import server/http { Created }
import server/verbs { Verbs }
import ./access { Crew, Editor, EpisodeNumber }
import ./board { Refusal, TakeId, Totals, Verdict }
import ./episodes { Note, Paging }
import ./script { PartId }
import ./storage

pub fn add_routes(edit router: http.Router<Text>) {
  router.change("POST /episodes/:episode/takes/:id/reviews", review)
  router.query("GET /episodes/:episode/takes/:id/reviews", list_reviews)
}

// If the part has been split since it was filmed, `piece` limits the verdict to one of its pieces.
data NewReview is Json { verdict: Verdict, piece: PartId?, note: Note = "" }
data Reviewed is Json { eighths: Totals }

fn review(
  editor: Editor,
  edit tx: Tx,
  episode: EpisodeNumber,
  id: TakeId,
  new: NewReview,
) -> Created<Reviewed> {
  locked = access.lock_episode(edit tx, episode)
  eighths = storage.update(edit tx, locked, board => {
    board.review(id, new.verdict, new.piece) catch reason { fail refusal(reason) }
  })

  tx.execute("""
    insert into {access.reviews_to_add(editor)} (episode, take, piece, verdict, note, reviewed_by)
    values ({episode}, {id}, {new.piece}, {new.verdict}, {new.note}, {editor.id})
    """)
  Created(Reviewed { eighths })
}

fn refusal(reason: Refusal) -> error.Error {
  match reason {
    :unknown_take => error.not_found()
    :not_in_take => error.with_field(error.bad_request("isn't in that take"), "piece")
    :outdated_take =>
      error.conflict("the part has changed since it was filmed", code: "outdated_take")
    :footage_used_twice =>
      error.conflict("more than one piece would count the same line", code: "footage_used_twice")
  }
}

data Review is Json, Row {
  id: Int,
  verdict: Verdict,
  piece: Text?,
  note: Text,
  reviewed_by: Int,
  reviewed_at: Moment,
}

fn list_reviews(
  _: Crew,
  edit tx: Tx,
  episode: EpisodeNumber,
  id: TakeId,
  paging: Paging,
) -> Page<Review> {
  _ = error.found(tx.one<Int>("select id from {access.takes(episode)} where id = {id}"))
  tx.page<Review>(access.reviews(episode).where("take = {id}"), "id", paging.page())
}
