// Assistant directors report what was filmed each day. A report names the revision that was on set,
// which may no longer be the latest, and uses that revision's scene numbers.
import error
import json { Json }
import sql { Row }
import time { Date }
import server/db { Page, Tx }
import server/http { Created }
import server/row
import server/row_ids
import server/verbs { Verbs }
import ./access { AssistantDirector, Crew, EpisodeNumber, Locked, LockedDay }
import ./board { TakeId }
import ./bookings
import ./episodes { Note, Paging }
import ./plan { Day, PartName, UnitNumber }
import ./refusals { bad_part, bad_scene }
import ./script { Content, Part, PartId, Scene, SceneNumber, is_as_written }
import ./storage

pub fn add_routes(edit router: http.Router<Text>) {
  router.change("POST /episodes/:episode/reports", file_report)
  router.query("GET /episodes/:episode/reports", list_reports)
  router.query("GET /episodes/:episode/takes", list_takes)
}

type PartIds = List<PartId> where not it.is_empty(), "can't be empty"

// With no `parts`, the whole scene was filmed.
data Filmed { number: SceneNumber, parts: PartIds? }

// A `unit` wraps that unit's day, and `carry_to` is the day that gets what it dropped.
data NewReport is Json {
  shot_on: Date,
  unit: UnitNumber?,
  carry_to: Day?,
  revision: Int,
  note: Note = "",
  scenes: List<Filmed>,
}

fn NewReport.check_carry_to(self) {
  next = @carry_to else return
  unit = error.check_field("unit", @unit, "is needed with carry_to")
  if next.date < @shot_on or next == (Day { date: @shot_on, unit }) {
    fail error.with_field(error.bad_request("must be another day, on or after shot_on"), "carry_to")
  }
}

spec fn names(filmed: Filmed, scene: Scene, id: PartId) -> Bool {
  listed = filmed.parts else return filmed.number == scene.number
  filmed.number == scene.number and listed.has(id)
}

// Whether `part` is one that the report names, just as the pages have it.
spec fn was_filmed(part: Part, pages: [Scene], report: [Filmed]) -> Bool {
  any scene in pages {
    (any filmed in report { names(filmed, scene, part.id) })
      and any written in scene.parts { is_as_written(part, scene, written) }
  }
}

// Finds the parts that a report names, in the pages that they were filmed from.
fn match_parts(pages: [Scene], report: [Filmed]) -> List<Part> {
  claim if succeeds {
    every part in result { was_filmed(part, pages, report) }
  }

  var matched = Map<PartId, Part>()
  for filmed in report {
    invariant every _, part in matched { was_filmed(part, pages, report) }

    scene = pages.first_where(found => found.number == filmed.number)
      else fail bad_scene(filmed.number, "isn't in that revision")

    for id in filmed.parts else scene.parts.map(written => written.id) {
      written = scene.parts.first_where(found => found.id == id)
        else fail bad_part(id, "isn't in that scene")
      if matched.has(id) { fail bad_part(id, "is listed twice") }

      matched[id] = scene.part(written)
    }
  }

  matched.values()
}

// `scene` is the number that was on the slate.
data Slate is Json, Row { id: TakeId, report: Int, scene: Text, part: Text }
data TakeRow is Row { episode: EpisodeNumber, slate: Slate, content: json.AsText<Content> }

data Filed is Json { number: Int, takes: List<Slate>, dropped: List<PartId>, carried: List<PartId> }

// Takes and parts are never deleted, so a repeat may show them.
Filed is row_ids.Searchable {
  skip takes
  skip dropped
  skip carried
}

fn file_report(
  director: AssistantDirector,
  edit tx: Tx,
  episode: EpisodeNumber,
  new: NewReport,
) -> Created<Filed> {
  new.check_carry_to()

  // A date has to be locked before any episode.
  next_day = new.carry_to.map(day => access.lock_day(edit tx, director, day, [episode.value]))
  locked = access.lock_episode(edit tx, episode)
  pages = error.check_field(
    "revision",
    storage.scenes(edit tx, episode, new.revision),
    "hasn't been issued",
  )
  parts = match_parts(pages, new.scenes)

  number = save_report(edit tx, director, locked, new)
  takes = save_takes(edit tx, locked, number, parts)
  follow_takes(edit tx, locked, parts.map(part => part.id))

  dropped: List<PartId> = match new.unit {
    some(unit) => bookings.wrap(edit tx, locked, Day { date: new.shot_on, unit })
    none => []
  }

  carried: List<PartId> = match next_day {
    some(day) => carry(edit tx, episode, dropped, day)
    none => []
  }

  Created(Filed { number, takes, dropped, carried })
}

// Returns the report's number.
fn save_report(edit tx: Tx, director: AssistantDirector, locked: Locked, new: NewReport) -> Int {
  episode = locked.episode
  number = row.required(tx.one<Int>("select count(*) + 1 from {access.reports(episode)}"))
  tx.execute("""
    insert into {access.reports_to_file(director)} (episode, number, revision, shot_on, filed_by, note)
    values ({episode}, {number}, {new.revision}, {new.shot_on}, {director.id}, {new.note})
    """)
  number
}

// Makes a take of each part.
fn save_takes(edit tx: Tx, locked: Locked, report: Int, parts: [Part]) -> List<Slate> {
  episode = locked.episode
  first_id = row.required(tx.one<Int>("select count(*) + 1 from {access.takes(episode)}"))
  var rows = List<TakeRow>()
  for at, part in parts {
    slate = Slate { id: first_id + at, report, scene: part.scene, part: part.id }
    rows.push(TakeRow { episode, slate, content: json.AsText(part.content) })
  }

  _ = tx.insert_all(locked.takes(), rows)
  rows.map(added => added.slate)
}

// Has the work and the plan follow new takes of these parts. No editor has accepted those yet, but
// one may be the last piece of a whole to be filmed. Most reports needn't load the episode at all.
fn follow_takes(edit tx: Tx, locked: Locked, filmed: [PartId]) {
  if storage.has_piece_or_whole(edit tx, locked.episode, filmed) {
    _ = storage.update(edit tx, locked, loaded => loaded.match_new_takes())
  } else if bookings.has_any(edit tx, locked.episode, filmed) {
    // Looking for joins just for the plan's sake could change what's finished.
    storage.update_plan(edit tx, locked)
  }
}

// Puts the `dropped` parts at the end of `day`, and returns them. A plan's refusals don't apply,
// since they'd block the report. The call sheets show any problem.
fn carry(edit tx: Tx, episode: EpisodeNumber, dropped: [PartId], day: LockedDay) -> List<PartId> {
  if dropped.is_empty() { return [] }
  bookings.add_to_day(edit tx, day, dropped.map(part => PartName { episode: episode.value, part }))
  copy dropped
}

data Report is Json, Row { number: Int, revision: Int, shot_on: Date, filed_by: Int, note: Text }

fn list_reports(_: Crew, edit tx: Tx, episode: EpisodeNumber, paging: Paging) -> Page<Report> {
  _ = episodes.find(edit tx, episode)
  tx.page<Report>(access.reports(episode), "number", paging.page())
}

data Filter is http.Query { report: Int? = none }

fn list_takes(
  _: Crew,
  edit tx: Tx,
  episode: EpisodeNumber,
  filter: Filter,
  paging: Paging,
) -> Page<Slate> {
  _ = episodes.find(edit tx, episode)
  var rows = access.takes(episode)
  if filter.report is some(report) { rows = rows.where("report = {report}") }
  tx.page<Slate>(rows, "id", paging.page())
}
