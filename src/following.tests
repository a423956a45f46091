// Compares an episode's places with the wall chart in chart.tests, after each request of a story.
import random
import time { Date }
import ./board { Board }
import ./chart { Chart, Shoot }
import ./diary { Dialogue }
import ./plan { Day }

fn as_day(shoot: Shoot) -> Day {
  Day { date: Date.parse(shoot.date) else panic("not a date"), unit: shoot.unit }
}

fn expect_agreement(dialogue: Dialogue, seed: u64) {
  var board = Board(), wall = Chart(), places = Map<PartId, Place>(), rng = random.new(seed)
  for step in diary.play(dialogue, chart.story(seed, 60)) {
    before = progress.standings(board)
    if step.status == 201 { progress.send(edit board, step.request) }
    places = follow(places, before, progress.standings(board), board.work)
    wall.follow(step)
    for shoot, ids in wall.days {
      booked = places.keys().filter(id => places[id].day == as_day(shoot))
      expect booked.sorted_by(id => places[id].position).map(id => "{id}")
        == ids.filter(id => id != "d")
    }

    shoot = Shoot.all[rng.below(4)]
    if wall.plan(shoot, wall.draw_plan(shoot, edit rng)) != "ok" { continue }
    places.retain((_, place) => place.day != as_day(shoot))
    for at, id in wall.days[shoot] {
      if id != "d" { places[id] = Place { day: as_day(shoot), position: [at] } }
    }
  }
}

test "the plan follows the work as a wall chart does" (dialogue: Dialogue, seed: u64) {
  set_time_limit(120s)
  expect_agreement(dialogue, seed)
}
