import ./samples { part, scene }
import ./script { Scene, Setting }

fn Board.issue(edit self, scenes: [Scene]) { @revise(Script.of(scenes)) }

// Films a part from the current pages.
fn Board.film(edit self, id: Str) -> TakeId {
  written = @script.parts.first_where(found => found.id == id) else panic("no such part")
  footage = Take { id: @takes.size + 1, part: id, content: written.content }
  @takes[footage.id] = footage
  footage.id
}

fn Board.open_ids(self) -> List<Text> {
  @script.parts.filter(found => not @is_finished(found)).map(found => "{found.id}")
}

fn mansion() -> Scene {
  scene("1", "Yalı", [part("a", 3), part("b", 9, ["İpek", "Can"])])
}

fn ferry() -> Scene { scene("2", "Vapur", [part("c", 4)]) }

fn finished_board() -> Board {
  var board = Board {}
  board.issue([mansion(), ferry()])
  for id in ["a", "b", "c"] {
    filmed = board.film(id)
    board.review(filmed, :accept)
  }

  board
}

test "a part is open until an editor accepts it, and again after a call for a retake" {
  var board = Board {}
  board.issue([mansion(), ferry()])
  filmed = board.film("b")
  expect board.totals() == Totals { length: 16, finished: 0, open: 16 }
  board.review(filmed, :accept)
  expect board.totals() == Totals { length: 16, finished: 9, open: 7 }
  board.review(filmed, :retake)
  expect board.totals() == Totals { length: 16, finished: 0, open: 16 }
  expect board.review(99, :accept) fails :unknown_take
}

test "renumbering, moving, splitting and merging scenes reopens nothing" {
  var board = finished_board()
  board.issue([Scene { ..ferry(), number: "1" }, Scene { ..mansion(), number: "2" }])
  expect board.open_ids() == []
  board.issue([
    scene("1B", "Yalı", mansion().parts[1..]),
    ferry(),
    scene("1A", "Yalı", mansion().parts[..1]),
  ])
  expect board.open_ids() == []
  board.issue([mansion(), ferry()])
  expect board.totals() == Totals { length: 16, finished: 16, open: 0 }
}

test "a change of cast or dialogue reopens just that part" {
  var board = finished_board()
  changed = each(
    part("b", 9, ["İpek"]),
    part("b", 9, ["İpek", "Can", "Sıla"]),
    part("b", 9, ["İpek", "Can"], ["Git."]),
    part("b", 9, ["İpek", "Can"], []),
  )
  board.issue([scene("1", "Yalı", [part("a", 3), changed]), ferry()])
  expect board.open_ids() == ["b"]
  expect board.review(2, :accept) fails :outdated_take
}

test "a change of setting reopens the whole scene" {
  var board = finished_board()
  setting = each(
    ferry().setting,
    Setting { ..mansion().setting, light: :night },
    Setting { ..mansion().setting, space: :exterior },
  )
  board.issue([Scene { ..mansion(), setting }, ferry()])
  expect board.open_ids() == ["a", "b"]
}

test "a new length, or the cast in another order, reopens nothing" {
  var board = finished_board()
  board.issue([scene("1", "Yalı", [part("b", 10, ["Can", "İpek"])])])
  expect board.totals() == Totals { length: 10, finished: 10, open: 0 }
}

test "a cut scene's footage counts again only if it returns unchanged" {
  var board = finished_board()
  board.issue([ferry()])
  expect board.totals() == Totals { length: 4, finished: 4, open: 0 }
  board.issue([])
  board.issue([mansion(), scene("2", "Vapur", [part("c", 4, ["Can"])])])
  expect board.open_ids() == ["c"]
}

test "changing a cast back reopens the part too, but its first take can be accepted again" {
  var board = finished_board()
  board.issue([scene("2", "Vapur", [part("c", 4, ["Can"])])])
  reshot = board.film("c")
  board.review(reshot, :accept)
  board.issue([ferry()])
  expect board.open_ids() == ["c"]
  board.review(3, :accept)
  expect board.open_ids() == []
}

test "a new part gets nothing from one that looks the same" {
  var board = finished_board()
  board.issue([ferry(), scene("3", "Vapur", [part("d", 4)])])
  expect board.open_ids() == ["d"]
}
