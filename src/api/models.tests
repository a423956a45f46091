// Generated stories, played through the routes and the database, and compared with plain models.
import json { Json }
import keys
import random
import server/scenarios { Reply }
import /src/chart { Chart, Shoot }
import /src/diary { Action, Dialogue, Request }
import /src/samples { part }
import ./crew { Crew, add_episode, send_away, server_keys, with_server }

with scenarios
with Keys, keys.KeyChecks = server_keys()

// ## The diary

fn Crew.replay(self, request: Request) -> Reply {
  match request {
    :revise(based_on, scenes) => @send_revision(based_on, scenes)
    :report(revision, filmed) => @send_report(revision, "[\{\"number\":\"{filmed.number}\"}]")
    :review(id, verdict, piece) => @send_verdict(id, verdict, piece.map(named => "{named}"))
  }
}

fn expect_agreement(dialogue: Dialogue, actions: [Action]) {
  with_server(() => {
    crew = Crew()
    for step in diary.play(dialogue, actions) {
      status = crew.replay(step.request).status()
      expect status == step.status
      expect crew.view() == step.view

      saved = step.view.remaining.eighths
      expect crew.eighths() == (saved.length, saved.finished, saved.open)
    }
  })
}

test "the server agrees with a diary" (dialogue: Dialogue, seed: u64, films_apart: Bool) {
  set_time_limit(120s)
  expect_agreement(dialogue, diary.long_story(seed, 30, films_apart))
}

// ## The wall chart

fn path_of(day: Shoot) -> Text { "/days/{day.date}/{day.unit}" }

data SheetLine is Json { id: Text, problems: List<Text> }
data Sheet is Json { version: Int, eighths: Int, by_actor: Map<Text, Int>, parts: List<SheetLine> }
data DayLine is Json { date: Text, unit: Int, eighths: Int, at_risk: Int }

fn Crew.expect_to_see(self, wall: Chart) {
  var listed = List<DayLine>()
  for day, ids in wall.days {
    (eighths, at_risk) = wall.totals(day)
    expect json.decode<Sheet>(@editor.get(path_of(day)).body) == Sheet {
      version: wall.versions[day],
      eighths,
      by_actor: wall.by_actor(day),
      parts: ids.map(id => SheetLine { id, problems: wall.problems(day, id) }),
    }

    if not ids.is_empty() {
      listed.push(DayLine { date: day.date, unit: day.unit, eighths, at_risk })
    }
  }

  expect json.decode<List<DayLine>>(@editor.get("/days").json_at("items")) == listed
  expect @outlook() == wall.outlook() and @unplanned("13,12") == wall.unplanned()
}

// Records an absence, wraps a day or sends a plan, and does the same on the chart.
fn Crew.act_on(self, edit wall: Chart, edit rng: random.Rng) {
  day = Shoot.all[rng.below(4)]
  match rng.below(10) {
    0 => {
      actor = ["İPEK", "CAN"][rng.below(2)]
      expect send_away(actor, [day.date]).status() == 200
      wall.send_away(actor, day.date)
    }
    1 => {
      body = json.object().text("shot_on", day.date).int("unit", day.unit).int("revision", 1)
      reply = @director.post("/episodes/12/reports", body.put("scenes", List<Text>()).finish())
      expect reply.json_at("dropped") == json.encode(wall.wrap(day))
    }
    else => {
      ids = wall.draw_plan(day, edit rng)
      reply = @send_plan(path_of(day), ids.map(id => id[..]), wall.versions[day])
      outcome = match reply.status() {
        200 => "ok"
        409 => reply.text_at("code")
        else => "{reply.status()}"
      }

      expect outcome == wall.plan(day, ids)
    }
  }
}

// Carries a day's parts to any other, or to itself, and does the same on the chart.
fn Crew.carry_on(self, edit wall: Chart, edit rng: random.Rng) {
  day = rng.choice(Shoot.all.filter(busy => not wall.days[busy].is_empty())) else return
  next = Shoot.all[rng.below(4)]
  reply = @carry(path_of(next), from: path_of(day))
  if wall.carry(day, next) is some(ids) {
    expect reply.json_at("carried") == json.encode(ids)
    expect reply.json_at("dropped") == json.encode(ids)
  } else {
    expect reply.status() == 400
  }
}

// The diary knows nothing of the plan, so this also shows that the plan doesn't affect the work.
test "the server agrees with a wall chart, and still with the diary" (
  dialogue: Dialogue,
  seed: u64,
) {
  set_time_limit(120s)
  with_server(() => {
    crew = Crew()
    _ = add_episode(13, "2027-03-12")
    crew.issue_parts([part("d", 2)], episode: 13)

    var wall = Chart(), rng = random.new(seed)
    for step in diary.play(dialogue, chart.story(seed, 16)) {
      expect crew.replay(step.request).status() == step.status
      expect crew.view() == step.view
      wall.follow(step)
      crew.expect_to_see(wall)
      crew.act_on(edit wall, edit rng)
      if rng.below(3) == 0 { crew.carry_on(edit wall, edit rng) }
    }

    crew.expect_to_see(wall)
  })
}
