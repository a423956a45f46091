// What the tests in this folder share. They run the real server beside an empty database, on a
// simulated network and clock. A helper named `send_…` returns its reply, while `issue`, `film`,
// `judge` and `book` expect their request to be accepted.
import json
import keys { FakeKeys }
import sql
import server/db { Schema }
import server/scenarios { Reply, TestClient, as_user }
import server/test_db
import /src/access { Role }
import /src/board { Verdict }
import /src/database
import /src/diary { View }
import /src/main
import /src/outlook { Group }
import /src/plan { PartName }
import /src/samples { four_lines, halves, part, scene, scene_for_each, whole_q }
import /src/script { Scene, ScenePart }

// ## The server

const admin_token: Str = "the admin's token for tests"

// The test database accepts any client, so its password is empty.
pub fn server_keys() -> FakeKeys {
  FakeKeys.with_keys([("DATABASE_URL", "".bytes), ("ADMIN_TOKEN", admin_token.bytes)])
}

// Starts the server on a database that has had these migrations, and then these `inserts`.
pub fn with_server_on(migrations: [db.Step], inserts: [sql.Sql], steps: fn()) {
  test_db.run(main.main, migrations, inserts: inserts, steps)
}

pub fn with_server(steps: fn()) { with_server_on(database.Migrations.steps, [], steps) }

fn with_token(name: Str, token: Str) -> TestClient {
  as_user(name).with_header("authorization", "Bearer {token}")
}

pub fn producer() -> TestClient { with_token("admin", admin_token) }

pub fn hire(name: Str, role: Role) -> TestClient {
  body = json.object().text("name", name).text("role", role.name).finish()
  id = producer().post("/accounts", body).int_at("id")
  with_token(name, producer().post("/accounts/{id}/token", "").text_at("token"))
}

pub fn add_episode(number: Int, airs_on: Str = "2027-03-05") -> Reply {
  body = json.object().int("number", number).text("title", "Lodos").text("airs_on", airs_on)
  producer().post("/episodes", body.finish())
}

// Making one hires them, and adds episode 12, which they work on unless another is named.
pub data Crew { writer: TestClient, director: TestClient, editor: TestClient }

pub fn Crew.new() -> Crew {
  _ = add_episode(12)
  Crew {
    writer: hire("ece", :writer),
    director: hire("mert", :assistant_director),
    editor: hire("nil", :editor),
  }
}

// ## Revisions

pub fn Crew.send_revision(self, based_on: Int, scenes: List<Scene>, episode: Int = 12) -> Reply {
  body = json.object().int("based_on", based_on).put("scenes", scenes).finish()
  @writer.post("/episodes/{episode}/revisions", body)
}

// Sends a revision of the latest pages, which has to be accepted.
pub fn Crew.issue(self, scenes: List<Scene>, episode: Int = 12) {
  latest = @director.get("/episodes/{episode}").int_at("revision")
  expect @send_revision(latest, scenes, episode).status() == 201
}

pub fn Crew.issue_parts(self, parts: [ScenePart], episode: Int = 12) {
  @issue(scene_for_each(parts), episode)
}

pub fn first_draft() -> List<Scene> {
  [
    scene("1", "Yalı", [part("a", 3), part("b", 9, ["İpek", "Can"], ["Neden?", "Bilmem."])]),
    scene("2", "Vapur", [part("c", 4, ["Can"])]),
  ]
}

// ## Reports

pub fn Crew.send_report(self, revision: Int, scenes: Str) -> Reply {
  body = "\{\"shot_on\":\"2027-03-01\",\"revision\":{revision},\"scenes\":{scenes}}"
  @director.post("/episodes/12/reports", body)
}

pub fn Crew.film(self, revision: Int, id: Str) {
  expect @send_report(revision, "[\{\"number\":\"{id}\"}]").status() == 201
}

// Reports these scenes of the first revision, as shot on Monday.
pub fn Crew.wrap(self, number: Int, scenes: Str) -> Reply {
  body = "\{\"shot_on\":\"{monday}\",\"unit\":{number},\"revision\":1,\"scenes\":{scenes}}"
  @director.post("/episodes/12/reports", body)
}

// The date and the unit in a path such as `monday_1`.
fn day_at(path: Str) -> (Str, Int) {
  [_, _, date, unit] = path.split('/').list() else panic("{path} isn't a day's")
  (date, unit.to_int() else panic("{unit} isn't a unit"))
}

// Reports these scenes of the first revision, wrapping the day `from`.
pub fn Crew.carry(
  self,
  to: Str,
  scenes: Str = "[]",
  from: Str = monday_1,
  episode: Int = 12,
) -> Reply {
  (shot_on, unit) = day_at(from)
  (date, next_unit) = day_at(to)
  carry_to = json.object().text("date", date).int("unit", next_unit).finish()
  @director.post(
    "/episodes/{episode}/reports",
    """
      \{"shot_on":"{shot_on}","unit":{unit},"carry_to":{carry_to},"revision":1,"scenes":{scenes}}
      """,
  )
}

// ## Verdicts

pub fn Crew.send_verdict(
  self,
  take_id: Int,
  verdict: Verdict,
  piece_id: Text? = none,
  note: Text? = none,
) -> Reply {
  var body = json.object().text("verdict", verdict.name)
  if piece_id is some(id) { body = body.text("piece", id) }
  if note is some(words) { body = body.text("note", words) }
  @editor.post("/episodes/12/takes/{take_id}/reviews", body.finish())
}

// Sends a verdict, which has to be accepted.
pub fn Crew.judge(self, take_id: Int, verdict: Verdict, piece_id: Text? = none) {
  expect @send_verdict(take_id, verdict, piece_id).status() == 201
}

pub fn Crew.finish_q(self, lines: [Str] = four_lines) {
  @issue_parts([whole_q(lines)])
  @film(1, "q")
  @judge(1, :accept)
}

// The halves are takes 1 and 2.
pub fn Crew.film_apart(self, accepted: [Int] = [1, 2]) {
  @issue_parts([whole_q()])
  @issue_parts(halves())
  for id in ["q1", "q2"] { @film(2, id) }
  for id in accepted { @judge(id, :accept) }
}

// ## What the episode shows

pub fn Crew.get(self, path: Str) -> Reply { @director.get("/episodes/12{path}") }

// The episode's length, finished and open eighths.
pub fn Crew.eighths(self) -> (Int, Int, Int) {
  reply = @get("")
  (reply.int_at("eighths.length"), reply.int_at("eighths.finished"), reply.int_at("eighths.open"))
}

pub fn Crew.view(self) -> View {
  View {
    parts: json.decode<List<diary.Standing>>(@get("/parts").json_at("parts")),
    remaining: json.decode<diary.Remaining>(@get("/remaining").body),
  }
}

pub fn Crew.statuses(self) -> List<Text> { @view().parts.map(found => found.status) }

// Each part's status, and then the episode's finished and open eighths.
pub fn Crew.summary(self) -> Text {
  (_, finished, open) = @eighths()
  "{@statuses().join(" ")} {finished}/{open}"
}

// ## The plan

pub const monday: Str = "2027-03-01"
pub const tuesday: Str = "2027-03-02"
pub const monday_1: Str = "/days/2027-03-01/1"
pub const monday_2: Str = "/days/2027-03-01/2"
pub const tuesday_1: Str = "/days/2027-03-02/1"
pub const wednesday_2: Str = "/days/2027-03-03/2"
pub const friday_1: Str = "/days/2027-03-05/1"

pub fn send_away(actor: Str, dates: [Str]) -> Reply {
  producer().put("/absences", json.object().text("actor", actor).put("dates", dates).finish())
}

pub fn plan_of(ids: [Str], based_on: Int = 0) -> Text {
  parts = ids.map(id => PartName { episode: if id.starts_with("d") { 13 } else { 12 }, part: id })
  json.object().int("based_on", based_on).put("parts", parts).finish()
}

pub fn Crew.send_plan(self, day: Str, ids: [Str], based_on: Int = 0) -> Reply {
  @director.put(day, plan_of(ids, based_on))
}

pub fn Crew.book(self, day: Str, ids: [Str]) {
  expect @send_plan(day, ids, @editor.get(day).int_at("version")).status() == 200
}

pub fn Crew.on(self, day: Str) -> List<Text> {
  sheet = @editor.get(day)
  List.filled_by(sheet.int_at("parts.size"), at => sheet.text_at("parts.{at}.id"))
}

pub fn Crew.version(self, day: Str) -> Int { @editor.get(day).int_at("version") }

pub fn Crew.problems(self, day: Str) -> List<Text> {
  sheet = @editor.get(day)
  List.filled_by(sheet.int_at("parts.size"), at => sheet.json_at("parts.{at}.problems"))
}

// Episode 12's planned, at risk and unplanned eighths.
pub fn Crew.outlook(self) -> (Int, Int, Int) {
  left = @get("/remaining")
  (left.int_at("plan.planned"), left.int_at("plan.at_risk"), left.int_at("plan.unplanned"))
}

// Each group's location, light and eighths, and then its parts.
pub fn Crew.unplanned(self, episodes: Str) -> List<Text> {
  reply = @editor.get("/unplanned?episodes={episodes}")
  json.decode<List<Group>>(reply.json_at("groups")).map(group => {
    parts = group.parts.map(named => "{named.episode}{named.part}").join(" ")
    "{group.location} {group.light.name} {group.eighths}: {parts}"
  })
}
