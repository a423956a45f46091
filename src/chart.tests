// A plain model of the plan, as a wall chart with a list of parts for each day. It shares none of
// the plan's code. Episode 12 is a story from diary.tests, and episode 13 has just the part d.
import random
import ./diary { Action, Step }

// Episode 12 airs on Friday.
pub table Shoot | date: Str    | unit: Int {
  monday_1      | "2027-03-01" | 1
  monday_2      | "2027-03-01" | 2
  tuesday_1     | "2027-03-02" | 1
  friday_1      | "2027-03-05" | 1
}

data Card { eighths: Int, cast: List<Text>, location: Text, needs_filming: Bool }

// `cards` are in script order, `scripts` has each revision's parts, and `away` each actor's date.
pub type Chart {
  pub readonly days: Map<Shoot, List<Text>> = Map.of(Shoot.all, day => (day, List<Text>())),
  pub readonly versions: Map<Shoot, Int> = Map.of(Shoot.all, day => (day, 0)),
  cards: Map<Text, Card> = Map(),
  scripts: List<List<Text>> = [],
  away: Map<Text, Text> = Map(),
}

pub fn Chart.new() -> Chart { Chart {} }

fn Chart.card(self, id: Str) -> Card? {
  if id != "d" { return @cards.get(id) }
  Card { eighths: 2, cast: ["İPEK"], location: "YALI", needs_filming: true }
}

fn Chart.known(self, id: Str) -> Card { @card(id) else panic("{id} isn't in the script") }

pub fn Chart.day_of(self, id: Str) -> Shoot? { Shoot.all.first_where(day => @days[day].has(id)) }

fn Chart.to_film(self) -> List<Text> { @cards.keys().filter(id => @cards[id].needs_filming) }

// ## Following the work

// The part, and then its wholes.
fn family(id: Str) -> List<Text> {
  if id.starts_with("r") { return [id, "q2", "q"] }
  if id.size == 2 { [id, "q"] } else { [id] }
}

fn Chart.were_together(self, whole: Text, one: Text, other: Text) -> Bool {
  sides = [one, other].map(id => if whole == "q" and id.starts_with("r") { "q2" } else { id[..] })
  @scripts.any(ids => sides.all(id => ids.has(id)))
}

// The part whose place `new` takes.
fn Chart.predecessor(self, new: Text, gone: [Text], come: [Text]) -> Text? {
  whole = try family(new).first_where(id => gone.any(left => family(left).has(id)))
  if gone.has(whole) { return whole }

  pieces = gone.filter(left => {
    family(left).first_where(id => come.any(other => family(other).has(id))) == whole
  })

  if new != whole and pieces.all(left => @were_together(whole, new, left)) { return none }
  unfilmed = pieces.filter(id => @cards[id].needs_filming)
  day = try Shoot.all.first_where(day => unfilmed.all(id => @days[day].has(id)))
  @days[day].first_where(id => unfilmed.has(id))
}

pub fn Chart.follow(edit self, step: Step) {
  if step.status != 201 { return }
  before = copy self
  if step.request is :revise(_, scenes) {
    @cards = Map.of(scenes, scene => {
      written = scene.parts[0]
      cast = written.cast.map(actor => actor.text())
      location = scene.setting.location.text()
      ("{written.id}", Card { eighths: written.eighths, cast, location, needs_filming: true })
    })

    @scripts.push(@cards.keys())
  }

  for part in step.view.parts {
    @cards[part.id].needs_filming = part.status != "finished" and part.status != "in_review"
  }

  gone = before.cards.keys().filter(id => not @cards.has(id))
  come = @cards.keys().filter(id => not before.cards.has(id))
  for day, ids in before.days {
    @days[day] = ids
      .flat_map(id => [id] + come.filter(new => before.predecessor(new, gone, come) == id))
      .filter(id => @card(id)?.needs_filming is some(true))
  }

  @expect_no_harm(before)
}

// Whatever the rules above say, no part is on two days or changes its day, and one only gets a day
// from a relative that has just left it.
fn Chart.expect_no_harm(self, before: Chart) {
  booked = @days.values().flat_map(ids => ids)
  expect Set.of(booked).size == booked.size
  for day, ids in @days {
    for id in ids.filter(id => not before.days[day].has(id)) {
      expect not before.cards.has(id)
      expect before.days[day].any(
        left => not @cards.has(left) and family(left).last() == family(id).last()
      )
    }
  }
}

// ## What the crew can do

// Returns "ok", or why the plan is refused.
pub fn Chart.plan(edit self, day: Shoot, ids: List<Text>) -> Text {
  if Set.of(ids).size < ids.size or ids.any(id => @card(id) is none) { return "400" }
  if ids.any(id => not @known(id).needs_filming) { return "nothing_to_film" }
  if ids.any(id => @day_of(id) is some(other) and other != day) { return "booked_twice" }
  for problem in ["actor_away", "actor_clash"] {
    if ids.any(id => @problems(day, id).has(problem)) { return problem }
  }

  @days[day] = ids
  @versions[day] += 1
  "ok"
}

pub fn Chart.send_away(edit self, actor: Text, date: Text) { @away[actor] = date }

pub fn Chart.wrap(edit self, day: Shoot) -> List<Text> {
  dropped = @days[day].filter(id => id != "d")
  @days[day].retain(id => id == "d")
  dropped
}

// Wraps `day`, and returns what's carried to `next`, or none if the report is refused.
pub fn Chart.carry(edit self, day: Shoot, next: Shoot) -> List<Text>? {
  if next == day or next.date < day.date { return none }
  carried = @wrap(day)
  @days[next] += carried
  if not carried.is_empty() { @versions[next] += 1 }
  carried
}

// Mostly adds parts that have no day to those on this one, and now and then one that can't be
// added.
pub fn Chart.draw_plan(self, day: Shoot, edit rng: random.Rng) -> List<Text> {
  var ids = @days[day].filter(_ => rng.below(8) > 0)
  for id in @to_film() + ["d"] {
    if @day_of(id) is none and rng.below(4) > 0 { ids.push(id) }
  }

  if rng.below(8) == 0 { ids.push(["a", "d", "q", "q1"][rng.below(4)]) }
  rng.shuffle(edit ids)
  ids
}

// It has few acceptances, so that there's something to plan.
pub fn story(seed: u64, length: Int) -> List<Action> {
  drawn = diary.long_story(seed, length, films_apart: seed % 4 == 0)
  [Action.judge(0, :retake)] + drawn.filter(action => action is not :accept_each(_))
}

// ## What the crew should see

pub fn Chart.problems(self, day: Shoot, id: Str) -> List<Text> {
  cast = @known(id).cast
  elsewhere = Shoot.all
    .filter(other => other != day and other.date == day.date)
    .flat_map(other => @days[other].flat_map(called => @known(called).cast))

  var found = List<Text>()
  if cast.any(actor => @away.get(actor) == day.date) { found.push("actor_away") }
  if cast.any(actor => elsewhere.has(actor)) { found.push("actor_clash") }
  if day is :friday_1 and id != "d" { found.push("too_late") }
  found
}

fn Chart.length(self, ids: [Text]) -> Int { ids.sum(id => @known(id).eighths) }

fn Chart.is_at_risk(self, id: Str) -> Bool {
  @day_of(id) is some(day) and not @problems(day, id).is_empty()
}

// The day's eighths, and those at risk.
pub fn Chart.totals(self, day: Shoot) -> (Int, Int) {
  (@length(@days[day]), @length(@days[day].filter(id => @is_at_risk(id))))
}

pub fn Chart.by_actor(self, day: Shoot) -> Map<Text, Int> {
  Map.of(@days[day].flat_map(id => @known(id).cast), actor => {
    (actor, @length(@days[day].filter(id => @known(id).cast.has(actor))))
  })
}

// Episode 12's planned, at risk and unplanned eighths.
pub fn Chart.outlook(self) -> (Int, Int, Int) {
  (
    @length(@to_film().filter(id => @day_of(id) is not none and not @is_at_risk(id))),
    @length(@to_film().filter(id => @is_at_risk(id))),
    @length(@to_film().filter(id => @day_of(id) is none)),
  )
}

// Each group of both episodes, as in "YALI day 10: 12a 13d".
pub fn Chart.unplanned(self) -> List<Text> {
  left = (@to_film() + ["d"]).filter(id => @day_of(id) is none)
  Set.of(left.map(id => @known(id).location)).keys().map(location => {
    ids = left.filter(id => @known(id).location == location)
    named = ids.map(id => if id == "d" { "13d" } else { "12{id}" })
    "{location} day {@length(ids)}: {named.join(" ")}"
  })
}
