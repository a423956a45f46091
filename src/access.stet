// Who is calling, and which rows they may reach. The whole crew reads every episode, and each role
// makes its own kind of change. A statement takes each table from one of these functions.

import error
import json { Json }
import keys
import sql { Row }
import server/auth
import server/db { Tx }
import server/http { SignedIn, Staff }
import server/row_ids
import server/tables
import server/verbs
import ./plan { Day }

// ## Callers

// The library knows a role by its number, and takes the last one here for its `Staff`.
pub type Role = writer | assistant_director | editor | producer
pub Role is Json
pub Role is Row

pub type Crew = SignedIn<Text>
pub type Producer = Staff<Text>

// Returns the caller's account id. These roles aren't ranks, so none stands in for another.
fn id_in_role(caller: Crew, role: Role) -> Int {
  if caller.role != Int(role) { fail error.forbidden("this needs the role {role}") }
  caller.id.to_int() else panic("sign_in gives each caller their account's id")
}

pub check Writer { pub id: Int }

pub Writer is verbs.Caller<Text> {
  checks = ["writer"]
  fn admit(take by: Crew, _given: (), edit _tx: verbs.NoDatabase) -> Writer {
    Writer { id: id_in_role(by, :writer) }
  }
}

pub check AssistantDirector { pub id: Int }

pub AssistantDirector is verbs.Caller<Text> {
  checks = ["assistant_director"]
  fn admit(take by: Crew, _given: (), edit _tx: verbs.NoDatabase) -> AssistantDirector {
    AssistantDirector { id: id_in_role(by, :assistant_director) }
  }
}

pub check Editor { pub id: Int }

pub Editor is verbs.Caller<Text> {
  checks = ["editor"]
  fn admit(take by: Crew, _given: (), edit _tx: verbs.NoDatabase) -> Editor {
    Editor { id: id_in_role(by, :editor) }
  }
}

// The first migration adds this account, which is a producer's.
const admin_id: Str = "1"

data TokenOwner is Row { id: Int, role: Role }

// The admin's token is a setting. Every other is stored, as its hash.
pub fn sign_in(request: http.SignInRequest, admin_token: keys.Key) -> auth.SignIn<Text> {
  proof = auth.verify_key("ADMIN_TOKEN", request.bearer(), admin_token) catch e {
    return auth.key_unavailable(e)
  }

  if proof is not none {
    return auth.by_proof_lookup(proof, _ => :found(copy admin_id, Int(Role.producer)))
  }

  auth.by_hash(request.bearer(), hash => {
    owner = Accounts.whole().find_by_token<TokenOwner>("token_hash", hash) else return :unknown
    :found("{owner.id}", Int(owner.role))
  })
}

// ## Accounts

pub type Accounts {}

Accounts is tables.OfMember {
  name = "account"
  member_column = "id"
}

pub fn accounts(producer: Producer) -> sql.Writable<Accounts, sql.Everyone> {
  Accounts.whole().for_staff(producer)
}

// ## Episodes

pub type Episodes {}

Episodes is tables.Shared {
  name = "episode"
  fixed = ["number"]
}

pub Episodes is row_ids.Table {
  Key = Int
  fn column() -> row_ids.Column { Episodes.whole().ids_in("number") }
}

pub type EpisodeNumber = row_ids.Id<Episodes>

pub fn episodes() -> sql.Rows<Episodes> { Episodes.rows().read_only() }

pub fn episodes_to_plan(_: Producer) -> sql.Writable<Episodes, sql.Everyone> { Episodes.rows() }

// Changes to one episode take turns, so what one has read is still true when it commits.
pub check Locked { pub episode: EpisodeNumber }

// Fails with 404 if there's no such episode.
pub fn lock_episode(edit tx: Tx, episode: EpisodeNumber) -> Locked {
  _ = error.found(
    tx.one<Int>("select number from {Episodes.rows()} where number = {episode} for update")
  )
  Locked { episode }
}

pub fn Locked.episode_row(self) -> sql.Writable<Episodes, sql.Everyone> {
  Episodes.rows().where("number = {@episode}")
}

// ## Revisions

pub type Revisions {}

Revisions is tables.Shared {
  name = "revision"
  fixed = ["episode", "number", "scenes"]
}

pub fn revisions(episode: EpisodeNumber) -> sql.Rows<Revisions> {
  Revisions.rows().where("episode = {episode}").read_only()
}

pub fn revisions_to_issue(_: Writer) -> sql.Writable<Revisions, sql.Everyone> { Revisions.rows() }

// ## Parts

pub type Parts {}

Parts is tables.Shared {
  name = "part"
  fixed = ["episode", "id"]
}

pub fn parts(episode: EpisodeNumber) -> sql.Rows<Parts> {
  Parts.rows().where("episode = {episode}").read_only()
}

pub fn every_part() -> sql.Rows<Parts> { Parts.rows().read_only() }

pub fn Locked.parts(self) -> sql.Writable<Parts, sql.Everyone> {
  Parts.rows().restrict_to("part.episode = {@episode}")
}

// ## Reports and their takes

pub type Reports {}
Reports is tables.Shared { name = "report" }

pub fn reports(episode: EpisodeNumber) -> sql.Rows<Reports> {
  Reports.rows().where("episode = {episode}").read_only()
}

pub fn reports_to_file(_: AssistantDirector) -> sql.Writable<Reports, sql.Everyone> {
  Reports.rows()
}

pub type Takes {}

Takes is tables.Shared {
  name = "take"
  fixed = ["episode", "id", "part", "content"]
}

pub fn takes(episode: EpisodeNumber) -> sql.Rows<Takes> {
  Takes.rows().where("episode = {episode}").read_only()
}

pub fn Locked.takes(self) -> sql.Writable<Takes, sql.Everyone> {
  Takes.rows().restrict_to("take.episode = {@episode}")
}

// ## Reviews

pub type Reviews {}
Reviews is tables.Shared { name = "review" }

pub fn reviews(episode: EpisodeNumber) -> sql.Rows<Reviews> {
  Reviews.rows().where("episode = {episode}").read_only()
}

pub fn reviews_to_add(_: Editor) -> sql.Writable<Reviews, sql.Everyone> { Reviews.rows() }

// ## Days and their bookings

pub type Days {}
Days is tables.Shared { name = "day" }

pub fn days() -> sql.Rows<Days> { Days.rows().read_only() }

pub type Bookings {}
Bookings is tables.Shared { name = "booking" }

pub fn bookings() -> sql.Rows<Bookings> { Bookings.rows().read_only() }

pub fn Locked.bookings(self) -> sql.Writable<Bookings, sql.Everyone> {
  Bookings.rows().restrict_to("booking.episode = {@episode}")
}

// Plans for one date, and reports that carry parts to it, take turns with each other and with
// changes to the episodes that they add or remove. Each locks one date before any episode, and then
// its episodes in order, so none can deadlock.
pub check LockedDay { pub day: Day, pub episodes: List<Int> }

// Any of `added` that doesn't exist is left out of `episodes`.
pub fn lock_day(edit tx: Tx, _: AssistantDirector, day: Day, added: [Int]) -> LockedDay {
  tx.execute("select pg_advisory_xact_lock({day.date.day_number()})")

  // Putting another episode on the day takes that lock, so these are all that it will have.
  booked = tx.all<Int>(
    "select distinct episode from {bookings()} where date = {day.date} and unit = {day.unit}"
  )
  episodes = tx.all<Int>("""
    select number from {Episodes.rows()} where number = any({booked + added})
    order by number for update
    """)
  LockedDay { day, episodes }
}

pub fn LockedDay.day_row(self) -> sql.Writable<Days, sql.Everyone> {
  Days.rows().restrict_to("day.date = {@day.date} and day.unit = {@day.unit}")
}

pub fn LockedDay.bookings(self) -> sql.Writable<Bookings, sql.Everyone> {
  Bookings.rows().restrict_to("booking.date = {@day.date} and booking.unit = {@day.unit}")
}

// ## Absences

pub type Absences {}
Absences is tables.Shared { name = "absence" }

pub fn absences() -> sql.Rows<Absences> { Absences.rows().read_only() }

pub fn absences_to_record(_: Producer) -> sql.Writable<Absences, sql.Everyone> { Absences.rows() }
