import ./samples {
  four_lines, halves, part, piece, recast, scene, scene_for_each, whole_q, without_split_from,
}
import ./script { Scene, ScenePart, Setting }

fn Board.issue(edit self, scenes: [Scene]) { @revise(Script.of(scenes)) }

fn Board.issue_parts(edit self, parts: [ScenePart]) { @issue(scene_for_each(parts)) }

// Films a part from the current pages.
fn Board.film(edit self, id: Str) -> TakeId {
  written = @script.parts.first_where(found => found.id == id) else panic("no such part")
  footage = Take { id: @takes.size + 1, part: id, content: written.content }
  @takes[footage.id] = footage
  @match_new_takes()
  footage.id
}

fn Board.open_ids(self) -> List<Text> {
  @script.parts.filter(found => not @is_finished(found)).map(found => "{found.id}")
}

fn mansion() -> Scene {
  scene("1", "Yalı", [part("a", 3), part("b", 9, ["İpek", "Can"])])
}

fn ferry() -> Scene { scene("2", "Vapur", [part("c", 4)]) }

fn finished_board() -> Board {
  var board = Board()
  board.issue([mansion(), ferry()])
  for id in ["a", "b", "c"] {
    filmed = board.film(id)
    board.review(filmed, :accept)
  }

  board
}

test "a part is open until an editor accepts it, and again after a call for a retake" {
  var board = Board()
  board.issue([mansion(), ferry()])
  filmed = board.film("b")
  expect board.totals() == Totals { length: 16, finished: 0, open: 16 }
  board.review(filmed, :accept)
  expect board.totals() == Totals { length: 16, finished: 9, open: 7 }
  board.review(filmed, :retake)
  expect board.totals() == Totals { length: 16, finished: 0, open: 16 }
  expect board.review(99, :accept) fails :unknown_take
}

test "renumbering, moving, splitting and merging scenes reopens nothing" {
  var board = finished_board()
  board.issue([Scene { ..ferry(), number: "1" }, Scene { ..mansion(), number: "2" }])
  expect board.open_ids() == []
  board.issue([
    scene("1B", "Yalı", mansion().parts[1..]),
    ferry(),
    scene("1A", "Yalı", mansion().parts[..1]),
  ])
  expect board.open_ids() == []
  board.issue([mansion(), ferry()])
  expect board.totals() == Totals { length: 16, finished: 16, open: 0 }
}

test "a change of cast or dialogue reopens just that part" {
  var board = finished_board()
  changed = each(
    part("b", 9, ["İpek"]),
    part("b", 9, ["İpek", "Can", "Sıla"]),
    part("b", 9, ["İpek", "Can"], ["Git."]),
    part("b", 9, ["İpek", "Can"], []),
  )
  board.issue([scene("1", "Yalı", [part("a", 3), changed]), ferry()])
  expect board.open_ids() == ["b"]
  expect board.review(2, :accept) fails :outdated_take
}

test "a change of setting reopens the whole scene" {
  var board = finished_board()
  setting = each(
    ferry().setting,
    Setting { ..mansion().setting, light: :night },
    Setting { ..mansion().setting, space: :exterior },
  )
  board.issue([Scene { ..mansion(), setting }, ferry()])
  expect board.open_ids() == ["a", "b"]
}

test "a new length, or the cast in another order, reopens nothing" {
  var board = finished_board()
  board.issue([scene("1", "Yalı", [part("b", 10, ["Can", "İpek"])])])
  expect board.totals() == Totals { length: 10, finished: 10, open: 0 }
}

test "a cut scene's footage counts again only if it returns unchanged" {
  var board = finished_board()
  board.issue([ferry()])
  expect board.totals() == Totals { length: 4, finished: 4, open: 0 }
  board.issue([])
  board.issue([mansion(), scene("2", "Vapur", [part("c", 4, ["Can"])])])
  expect board.open_ids() == ["c"]
}

test "changing a cast back reopens the part too, but its first take can be accepted again" {
  var board = finished_board()
  board.issue([scene("2", "Vapur", [part("c", 4, ["Can"])])])
  reshot = board.film("c")
  board.review(reshot, :accept)
  board.issue([ferry()])
  expect board.open_ids() == ["c"]
  board.review(3, :accept)
  expect board.open_ids() == []
}

test "a new part gets nothing from one that looks the same" {
  var board = finished_board()
  board.issue([ferry(), scene("3", "Vapur", [part("d", 4)])])
  expect board.open_ids() == ["d"]
}

// ## Splitting a scene in the middle of a part

fn unfilmed_q(lines: [Str] = four_lines) -> Board {
  var board = Board()
  board.issue_parts([whole_q(lines)])
  board
}

// Its one take is number 1.
fn filmed_q(lines: [Str] = four_lines) -> Board {
  var board = unfilmed_q(lines)
  _ = board.film("q")
  board
}

fn finished_q(lines: [Str] = four_lines) -> Board {
  var board = filmed_q(lines)
  board.review(1, :accept)
  board
}

// Two pieces of q, cut after this many lines.
fn split_q(first: Str, second: Str, after: Int, lines: [Str] = four_lines) -> List<ScenePart> {
  [piece(first, "q", 4, lines[..after]), piece(second, "q", 4, lines[after..])]
}

test "the pieces of a finished part are finished, and so are their pieces" {
  var board = finished_q()
  board.issue_parts(halves())
  expect board.totals() == Totals { length: 8, finished: 8, open: 0 }
  board.issue_parts([halves()[0], piece("q3", "q2", 2, ["Dört."])])
  expect board.totals() == Totals { length: 6, finished: 6, open: 0 }
}

test "a piece that's changed as it's split off is open" {
  var board = finished_q()
  changed = each(
    piece("q2", "q", 4, ["Üç.", "Beş."]),
    piece("q2", "q", 4, ["Dört.", "Üç."]),
    piece("q2", "q", 4, ["İki.", "Dört."]),
    piece("q2", "q", 4, four_lines + ["Beş.", "Altı."]),
    recast(piece("q2", "q", 4, ["Üç."])),
  )
  board.issue_parts([halves()[0], changed])
  expect board.open_ids() == ["q2"]
  expect board.review(1, :accept, "q2") fails :outdated_take
}

test "a verdict on a take reaches the pieces that its part has become" {
  var board = filmed_q()
  board.issue_parts(halves())
  board.review(1, :accept)
  expect board.open_ids() == []
  board.review(1, :retake)
  expect board.open_ids() == ["q1", "q2"]
}

test "a retake of one piece leaves the other finished, and isn't lost if the split is undone" {
  var board = finished_q()
  board.issue(scene_for_each(halves()) + [ferry()])
  expect board.review(1, :retake, each("c", "z")) fails :not_in_take
  board.review(1, :retake, "q2")
  expect board.open_ids() == ["q2", "c"]
  board.issue_parts([whole_q()])
  expect board.open_ids() == ["q"]
}

test "a piece is a new part, and replaces a whole that an earlier revision had" {
  var board = finished_board()
  expect board.issue_parts(halves()) fails :unknown_whole("q1")
  board.issue_parts([whole_q()])
  expect board.issue_parts([whole_q()] + halves()) fails :whole_remains("q1")
  expect board.issue_parts([halves()[0], piece("a", "q", 4, [])]) fails :piece_is_not_new("a")
}

// ## Splits that are undone, or made again

test "a retake of a piece reaches the same footage in another split" {
  var board = finished_q()
  board.issue_parts(halves())
  board.issue_parts(split_q("q3", "q4", 2))
  board.review(1, :retake, each("q4", "q2"))
  expect board.open_ids() == ["q4"]
  board.issue_parts(halves())
  expect board.open_ids() == ["q2"]
}

test "a retake of a piece reaches each piece of another split that it may overlap" {
  var board = finished_q()
  board.issue_parts(halves())
  board.issue_parts(split_q("q3", "q4", each(1, 4)))  // After line 4, q4 is silent.
  board.review(1, :retake, "q4")
  board.issue_parts(halves())
  expect board.open_ids() == ["q1", "q2"]
}

test "a retake of a piece that has been rewritten still reaches its footage in another split" {
  var board = finished_q()
  board.issue_parts(split_q("q3", "q4", 2))
  pieces = halves()
  board.issue_parts(pieces)
  board.issue_parts([pieces[0], piece("q2", "q", 4, ["Beş."])])
  board.review(1, :retake, "q2")
  expect board.open_ids() == ["q2"]
  board.issue_parts(split_q("q3", "q4", 2))
  expect board.open_ids().has("q4")
}

test "a retake of a piece spares the one beside it, even if they look alike" {
  lines = ["Git.", "Git."][..each(0, 2)]
  var board = finished_q(lines)
  board.issue_parts(halves(lines))
  board.review(1, :retake, "q2")
  expect board.open_ids() == ["q2"]
}

test "accepting a piece accepts no lines outside it" {
  var board = filmed_q()
  board.issue_parts(halves())
  board.issue_parts([piece("q3", "q2", 2, ["Bir."]), piece("q4", "q2", 2, ["Dört."])])
  board.review(1, :accept, "q2")
  expect board.open_ids() == ["q3"]
}

test "a finished part can be split again at any line, with the same ids" {
  var board = finished_q()
  board.issue_parts(halves())
  board.issue_parts([whole_q()])
  board.issue_parts(split_q("q1", "q2", each(0..=4)))
  expect board.totals() == Totals { length: 8, finished: 8, open: 0 }
}

test "a finished part that was cut after its split was undone can be split at another line" {
  var board = finished_q()
  board.issue_parts(halves())
  board.issue_parts([whole_q()])
  board.issue_parts([])
  board.issue_parts(split_q("q1", "q2", 3))
  expect board.open_ids() == []
}

test "splitting again keeps an unchanged piece's own work, and doesn't undo a retake" {
  var board = finished_q()
  board.issue_parts(halves())
  board.review(1, :retake, "q2")
  board.issue_parts([whole_q()])
  after = each(2, 3)
  board.issue_parts(split_q("q1", "q2", after))
  expect board.open_ids().join(" ") == if after == 2 { "q2" } else { "q1 q2" }
}

test "moving lines between pieces is a change of dialogue, if the split isn't undone first" {
  var board = finished_q()
  board.issue_parts(halves())
  if each(true, false) { board.issue_parts([]) }
  board.issue_parts(split_q("q1", "q2", 3))
  expect board.open_ids() == ["q1", "q2"]
  board.review(1, :accept)
  expect board.open_ids() == []
}

// ## Using the same footage twice

fn copies_of_q() -> List<ScenePart> {
  [piece("q1", "q", 8, four_lines), piece("q2", "q", 8, four_lines)]
}

test "a revision can't finish two pieces with the same line of a take" {
  var board = finished_q()
  overlapping = [split_q("q1", "q2", 3)[0], halves()[1]]
  expect board.issue_parts(each(copies_of_q(), overlapping)) fails :footage_used_twice("q")
  expect board.totals() == Totals { length: 8, finished: 8, open: 0 }
}

test "a later revision can't count a line twice by adding a piece or bringing back the whole" {
  var board = finished_q()
  board.issue_parts(halves())
  first = without_split_from(halves()[0])
  again = each([whole_q()], [piece("q3", "q", 1, ["İki."])])
  expect board.issue_parts([first] + again) fails :footage_used_twice("q")
}

test "an editor has to say which piece a line is for, if two have it" {
  var board = filmed_q()
  board.issue_parts(copies_of_q())
  expect board.review(1, :accept) fails :footage_used_twice
  board.review(1, :accept, "q1")
  expect board.review(1, :accept, "q2") fails :footage_used_twice
  expect board.open_ids() == ["q2"]

  reshot = board.film("q2")
  board.review(reshot, :accept)
  board.issue_parts(copies_of_q())
  expect board.open_ids() == []
}

fn with_silence(eighths: Eighths) -> List<ScenePart> {
  [piece("q1", "q", 6, four_lines), piece("q2", "q", eighths, [])]
}

test "a silent piece is split off only if its whole has room for it" {
  var board = each(filmed_q(), finished_q())
  if each(true, false) { board.issue_parts([]) }
  expect board.issue_parts(with_silence(each(4, 400))) fails :longer_than_whole("q2")
  expect board.issue_parts(with_silence(3)) succeeds
}

test "two copies and a long silence don't turn 8 finished eighths into 416" {
  var board = finished_q()
  expect board.issue_parts(copies_of_q() + [piece("q3", "q", 400, [])]) fails _
  expect board.totals() == Totals { length: 8, finished: 8, open: 0 }
}

test "a piece's length can change like any part's, and a piece with lines can have any" {
  var board = finished_q()
  board.issue_parts(with_silence(2))
  board.issue_parts(with_silence(5))
  expect board.totals() == Totals { length: 11, finished: 11, open: 0 }
  board.issue_parts([piece("q3", "q", 20, four_lines)])
  expect board.totals() == Totals { length: 20, finished: 20, open: 0 }
}

// ## Accepting a take piece by piece

test "a take that's accepted for each piece counts for their whole, and for its other splits" {
  lines = each(four_lines, ["Git.", "Git.", "Git.", "Git."], [])
  var board = filmed_q(lines)
  board.issue_parts(split_q("q3", "q4", lines.size / 4, lines))
  board.issue_parts(halves(lines))
  board.review(1, :accept, "q1")
  board.review(1, :accept, "q2")
  if each(true, false) { board.issue_parts([]) }
  board.issue_parts(
    each(
      [whole_q(lines)],
      split_q("q3", "q4", lines.size / 4, lines),
      split_q("q5", "q6", lines.size, lines),
    )
  )
  expect board.totals() == Totals { length: 8, finished: 8, open: 0 }
}

test "a take doesn't count for a whole while a piece is unreviewed, turned down or missing" {
  lines = each(four_lines, ["Git.", "Git."], [])
  var board = filmed_q(lines)
  pieces = split_q("q1", "q2", each(lines.size / 2, lines.size), lines)
  board.issue_parts(pieces)
  board.review(1, :accept, "q1")
  if each(true, false) { board.review(1, :retake, "q2") }
  if each(true, false) { board.issue_parts(pieces[..1]) }
  board.issue_parts([whole_q(lines)])
  expect board.open_ids() == ["q"]
}

test "a whole stays open if the other pieces grow to fill the place of a turned-down silent one" {
  var board = finished_q()
  board.issue_parts(with_silence(2))
  board.review(1, :retake, "q2")
  board.issue_parts([piece("q1", "q", 8, four_lines)])
  board.issue_parts([whole_q()])
  expect board.open_ids() == ["q"]
}

test "a piece that's accepted after all gives the whole its take back" {
  var board = finished_q()
  board.issue_parts(halves())
  board.review(1, :retake, "q2")
  board.review(1, :accept, "q2")
  board.issue_parts([whole_q()])
  expect board.open_ids() == []
}

test "a silent piece that wasn't accepted still holds its whole back once it's rewritten" {
  var board = filmed_q()
  board.issue_parts(with_silence(2))
  board.review(1, :accept, "q1")
  if each(true, false) { board.review(1, :retake, "q2") }
  rewritten =
    each(piece("q2", "q", 2, ["Beş."]), without_split_from(recast(piece("q2", "q", 2, []))))
  board.issue_parts([piece("q1", "q", 6, four_lines), rewritten])
  board.issue_parts([whole_q()])
  expect board.open_ids() == ["q"]
}

// ## Lines that are said twice

const refrain: [Str] = ["Bir.", "Git.", "İki.", "Git."]

test "pieces that overlap don't make up a whole whose ending nobody accepted" {
  var board = filmed_q(refrain)
  board.issue_parts([piece("q1", "q", 4, refrain[..2]), piece("q2", "q", 4, refrain[1..3])])
  board.review(1, :accept, "q1")
  board.review(1, :accept, "q2")
  board.issue_parts([whole_q(refrain)])
  expect board.open_ids() == ["q"]
}

test "a piece's line can't stand in for the same words in a piece that was turned down" {
  var board = finished_q(refrain)
  board.issue_parts(split_q("q1", "q2", 3, refrain))
  board.review(1, :retake, "q2")
  again = [piece("r1", "q1", 4, refrain[..3]), piece("r2", "q1", 4, ["Git."])]
  expect board.issue_parts(again) fails :footage_used_twice("q1")

  board.review(1, :retake)
  board.issue_parts(again)
  expect board.review(1, :accept, "q1") fails :footage_used_twice
}

fn each_run_of(lines: [Str]) -> [Str] {
  start = each(0..lines.size)
  lines[start..each(start + 1..=lines.size)]
}

// Whether each line is in one of the `runs`, and that run couldn't be anywhere else.
fn plainly_cover(runs: [[Str]], lines: [Str]) -> Bool {
  every at in 0..lines.size {
    runs.any(run => {
      starts = List
        .filled_by(lines.size, start => start)
        .filter(start => lines[start..].first_items(run.size) == run)
      starts.size == 1 and starts[0] <= at < starts[0] + run.size
    })
  }
}

test "two accepted pieces make up their whole just if they join up into it or cover it" {
  lines = each(refrain, four_lines, ["Git.", "Dur.", "Git.", "Dur."])
  (first, second) = (each_run_of(lines), each_run_of(lines))
  var board = filmed_q(lines)
  board.issue_parts([piece("q1", "q", 4, first), piece("q2", "q", 4, second)])
  board.review(1, :accept, "q1")
  board.review(1, :accept, "q2") catch :footage_used_twice {}
  accepted = [first, second][..2 - board.open_ids().size]
  board.issue_parts([whole_q(lines)])
  expect board.open_ids().is_empty()
    == (first + second == lines or second + first == lines or plainly_cover(accepted, lines))
}

test "an accepted piece finishes two of its own just if it has the lines for both" {
  accepted = refrain[..each(1..=4)]
  (first, second) = (each_run_of(accepted), each_run_of(accepted))
  var board = filmed_q(refrain)
  board.issue_parts([piece("q1", "q", 4, accepted)])
  if each(true, false) { board.review(1, :accept, "q1") }
  again = [piece("r1", "q1", 3, first), piece("r2", "q1", 3, second)]
  board.issue_parts(again) catch :footage_used_twice(_) {}
  board.review(1, :accept, "q1") catch :footage_used_twice {}

  used = first + second
  expect (board.totals().finished == 6)
    == used.all(line => used.count(said => said == line) <= accepted.count(said => said == line))
}

// ## Silent footage

test "however lengths change, a piece makes up a silent whole just if it was split off as all of it" {
  (at_first, later) = (each(4, 7, 8), each(8, 9))
  var board = filmed_q([])
  board.issue_parts([piece("q1", "q", at_first, [])])
  board.review(1, :accept, "q1")
  board.issue_parts([piece("q1", "q", later, [])])

  // The new length may go through another split, or the same one again.
  match each(0..4) {
    0 => {}
    1 => board.issue_parts([piece("r1", "q1", later, [])])
    2 => board.issue_parts([piece("r1", "q1", 4, []), piece("r2", "q1", later - 4, [])])
    else => {
      board.issue_parts([whole_q([])])
      board.issue_parts([piece("q1", "q", later, [])])
    }
  }

  board.issue_parts([whole_q([], each(4, 8, 12))])
  expect board.open_ids().is_empty() == (at_first == 8)
}

test "any of a silent part's splits can return together just if they fit in it" {
  splits: List<List<ScenePart>> = [
    [piece("q1", "q", 4, []), piece("q2", "q", 4, [])],
    [piece("q1", "q", 4, []), piece("r1", "q2", 2, []), piece("r2", "q2", 2, [])],
    [piece("q3", "q", 3, []), piece("q4", "q", 5, [])],
  ]
  var board = finished_q([])
  for split in splits { board.issue_parts(split) }
  if each(false, true) { board.issue_parts([]) }

  all = [whole_q([])] + splits[0] + splits[1][1..] + splits[2]
  var chosen = List<ScenePart>()
  for written in all {
    if each(false, true) { chosen.push(without_split_from(written)) }
  }

  in_q2 = chosen.filter(written => ["q2", "r1", "r2"].has(written.id))
  if chosen.sum(written => written.eighths) <= 9 and in_q2.sum(written => written.eighths) <= 5 {
    board.issue_parts(chosen)
    expect board.open_ids() == []
  } else {
    expect board.issue_parts(chosen) fails :longer_than_whole(_)
  }
}

test "silent footage isn't counted twice by recasting its whole, or by returning in pieces" {
  (first, second) = (halves([]), split_q("q3", "q4", 0, []))
  var board = finished_q([])
  board.issue_parts(first)
  board.issue_parts(second)
  if each(false, true) { board.issue_parts([recast(whole_q([]))]) }
  returning = each(first[1], piece("r1", "q2", 4, []))
  expect board.issue_parts(second + [returning]) fails :longer_than_whole(_)
}

test "silent pieces that have been side by side can return at any length" {
  var board = finished_q([])
  board.issue_parts(halves([]))
  longer = [piece("q1", "q", 8, []), piece("q2", "q", 8, [])]
  board.issue_parts(longer[..each(0..=2)])
  board.issue_parts(longer[each(0..=2)..])
  board.issue_parts(longer)
  expect board.totals() == Totals { length: 16, finished: 16, open: 0 }
}

// ## Rejoining pieces that were filmed apart

fn thirds_of_q(lines: [Str], first: Int, second: Int) -> List<ScenePart> {
  [
    piece("q1", "q", 2, lines[..first]),
    piece("q2", "q", 3, lines[first..second]),
    piece("q3", "q", 3, lines[second..]),
  ]
}

test "a whole is finished just if each piece has an accepted take, whenever the verdicts come" {
  lines = each(four_lines, refrain, ["Git.", "Git.", "Git."], [])
  first = each(0..=lines.size)
  pieces = thirds_of_q(lines, first, each(first..=lines.size))
  var board = filmed_q(lines), has_all = true
  board.issue_parts(pieces)
  for written in pieces { _ = board.film(written.id) }

  is_rejoined_first = each(false, true)
  if is_rejoined_first { board.issue_parts([whole_q(lines)]) }
  for at, written in pieces {
    match each(0..3) {
      0 => board.review(2 + at, :accept)
      1 => board.review(1, :accept, written.id)
      else => has_all = false
    }
  }

  if not is_rejoined_first { board.issue_parts([whole_q(lines)]) }
  expect board.open_ids().is_empty() == has_all
}

fn Board.finish(edit self, pieces: [ScenePart]) {
  @issue_parts(pieces)
  for written in pieces {
    filmed = @film(written.id)
    @review(filmed, :accept)
  }
}

test "two pieces that were filmed apart finish their whole just if they join up into it or cover it" {
  lines = each(refrain, four_lines, ["Git.", "Dur.", "Git.", "Dur."])
  (first, second) = (each_run_of(lines), each_run_of(lines))
  var board = unfilmed_q(lines)
  board.finish([piece("q1", "q", 4, first), piece("q2", "q", 4, second)])
  board.issue_parts([whole_q(lines)])
  expect board.open_ids().is_empty()
    == (first + second == lines or second + first == lines or plainly_cover([first, second], lines))
}

test "pieces of pieces join up, and so do the pieces of different splits" {
  var board = unfilmed_q()
  board.issue_parts(halves())
  board.finish(halves()[..1])
  whole = each("q", "q2")
  board.finish([piece("r1", whole, 2, ["Üç."])])
  board.finish([piece("r2", whole, 2, ["Dört."])])
  board.issue_parts([whole_q()])
  expect board.open_ids() == []
}

test "pieces that repeat a line join up once they've been in the right order" {
  lines: [Str] = ["Git.", "Git.", "Dur.", "Git.", "Git."]
  pieces = thirds_of_q(lines, 1, 3)
  var board = unfilmed_q(lines)
  board.finish(pieces.reversed())
  board.issue_parts(pieces)
  board.issue_parts(pieces.reversed())
  board.issue_parts([whole_q(lines)])
  expect board.open_ids() == []
}

test "a silent piece's own take counts for no more of its whole than it was filmed as" {
  var board = unfilmed_q([])
  board.finish(halves([]))
  if each(false, true) {
    board.issue_parts([whole_q([])])
    board.issue_parts([piece("q1", "q", 8, [])])
    board.review(2, :retake)
  } else {
    board.review(2, :retake)
    board.issue_parts([piece("q1", "q", 8, [])])
  }

  board.issue_parts([whole_q([])])
  expect board.open_ids() == ["q"]
}

test "a rejoined whole can't count the same take as a piece beside it" {
  var board = unfilmed_q()
  board.finish(halves())
  beside = [whole_q(), without_split_from(halves()[0])]
  expect board.issue_parts(beside) fails :footage_used_twice("q1")

  board.review(2, :retake)
  board.issue_parts(beside)
  expect board.review(2, :accept) fails :footage_used_twice
}

test "after a change back, each piece has to be accepted again, by its own take or the whole's" {
  var board = filmed_q()
  board.finish(halves())
  board.review(1, :accept)
  if each(false, true) { board.issue_parts([whole_q()]) }
  board.issue_parts([recast(whole_q())])
  for id in 1..=3 { board.review(id, :accept) }
  expect board.open_ids() == ["q"]

  board.issue_parts([whole_q()])
  for at, written in halves() {
    expect board.open_ids() == ["q"]
    if each(false, true) {
      board.review(2 + at, :accept)
    } else {
      board.review(1, :accept, written.id)
    }
  }

  expect board.open_ids() == []
}

test "a whole that takes on its pieces' changes is open until their takes are accepted again" {
  rewritten = ["Bir.", "İki.", "Beş.", "Altı."]
  var board = finished_q()
  board.issue_parts(halves())
  board.finish(halves(rewritten))
  board.issue_parts([whole_q(rewritten)])
  for id in [2, 3] {
    expect board.open_ids() == ["q"]
    board.review(id, :accept)
  }

  expect board.open_ids() == []
}

// ## Splitting a rejoined whole

// Splits q in two after each line in turn. The pieces' ids may be those that were filmed.
fn each_split_of(lines: [Str]) -> List<ScenePart> {
  (first, second) = each(("q3", "q4"), ("q1", "q2"), ("q2", "q1"))
  split_q(first, second, each(0..=lines.size), lines)
}

test "a whole that was finished in pieces can be split again at any line, and rejoined" {
  lines = each(four_lines, refrain, ["Git.", "Git.", "Git.", "Git."], [])
  var board = unfilmed_q(lines)
  board.finish(halves(lines))
  board.issue_parts([whole_q(lines)])
  if each(false, true) { board.issue_parts([]) }
  pieces = each_split_of(lines)
  for parts in [pieces, pieces.reversed(), [whole_q(lines)], split_q("q5", "q6", 0, lines)] {
    board.issue_parts(parts)
    expect board.totals() == Totals { length: 8, finished: 8, open: 0 }
  }
}

test "a retake reopens just the new pieces that have a line of that take, or are silent" {
  var board = unfilmed_q()
  board.finish(halves())
  if each(false, true) { board.issue_parts([whole_q()]) }
  after = each(0..=4)
  board.issue_parts(split_q("q3", "q4", after))
  faulty = each(1, 2)
  board.review(faulty, :retake)
  is_open = if faulty == 1 {
    [true, after < 2 or after == 4]
  } else {
    [after > 2 or after == 0, true]
  }

  expect ["q3", "q4"].map(id => board.open_ids().has(id)) == is_open
}

test "a reshoot of a new piece joins up with the takes that its neighbor was given" {
  var board = unfilmed_q()
  board.finish(halves())
  board.issue_parts(split_q("q3", "q4", 3))
  board.review(1, :retake)
  reshot = board.film("q3")
  board.review(reshot, :accept)
  board.issue_parts([whole_q()])
  expect board.open_ids() == []
  board.review(2, :retake)
  expect board.open_ids() == ["q"]
}

test "recasting a new piece reopens it, and after a change back its takes can be accepted again" {
  var board = unfilmed_q()
  board.finish(halves())
  pieces = [piece("q3", "q", 6, four_lines[..3]), piece("q4", "q", 2, four_lines[3..])]
  if each(false, true) { board.issue_parts(pieces) }
  board.issue_parts([recast(pieces[0]), pieces[1]])
  for id in [1, 2] { board.review(id, :accept) }
  expect board.open_ids() == ["q3"]

  board.issue_parts(pieces)
  for id in [1, 2] {
    expect board.open_ids() == ["q3"]
    board.review(id, :accept)
  }

  expect board.open_ids() == []
}

test "the new pieces of a rejoined whole can't count a line twice" {
  var board = unfilmed_q()
  board.finish(halves())
  overlapping = [split_q("q3", "q4", 3)[0], split_q("q3", "q4", 2)[1]]
  expect board.issue_parts(overlapping) fails :footage_used_twice("q2")
}

test "a piece that has the same lines as another, and a take of its own, can still be split" {
  var board = unfilmed_q()
  pieces = halves() + [piece("q3", "q", 4, four_lines[2..])]
  board.finish(pieces)
  board.issue_parts(pieces[2..] + [piece("r1", "q2", 2, ["Üç."]), piece("r2", "q2", 2, ["Dört."])])
  board.issue_parts(pieces[..2] + [piece("r3", "q3", 2, ["Üç."]), piece("r4", "q3", 2, ["Dört."])])
  expect board.open_ids() == []
}

test "two pieces that each have a take of their own can always be finished by them" {
  (first, second) = (each_run_of(four_lines), each_run_of(four_lines))
  pieces = [piece("q1", "q", 4, first), piece("q2", "q", 4, second)]
  var board = unfilmed_q()
  board.finish(pieces)
  if each(false, true) { board.review(1, :retake) }
  board.issue_parts(
    each(pieces[1..], [recast(pieces[0]), pieces[1]], [piece("q1", "q", 4, ["Beş."]), pieces[1]])
  )
  board.issue_parts(pieces)
  board.review(1, :accept)
  expect board.open_ids() == []
}

test "a whole can be split when one take could be either of two stretches with the same lines" {
  lines: [Str] = ["Git.", "Dur.", "Git.", "Dur."]
  thirds = ["q1", "q2", "q3"].map(id => piece(id, "q", 4, lines[..2]))
  var board = unfilmed_q(lines)
  board.finish(thirds[..2])
  board.issue_parts(thirds[1..])
  filmed = board.film("q3")
  board.review(filmed, :accept)
  board.issue_parts([whole_q(lines)])
  board.issue_parts(split_q("q4", "q5", each(0..=4), lines))
  expect board.open_ids() == []
}

test "a retake that names the part that was filmed is about all of that take" {
  var board = unfilmed_q()
  board.finish(halves())
  board.issue_parts([whole_q()])
  board.issue_parts([piece("q1", "q", 2, ["Dört."])])
  board.review(1, :retake, "q1")
  board.issue_parts(split_q("q3", "q4", 1))
  expect board.open_ids() == ["q3", "q4"]
}

test "a piece keeps its place among the same words, however it returns" {
  pieces = halves(["Git.", "Git."])
  var board = unfilmed_q(["Git.", "Git."])
  board.finish(pieces)
  board.review(2, :retake)
  board.issue_parts([whole_q(["Git.", "Git."])])
  board.issue_parts(each(pieces[1..], pieces.reversed(), [
    pieces[1],
    piece("q3", "q", 4, ["Git."]),
  ]))
  expect board.open_ids() == ["q2"]
}

test "a new piece that could be in either of two places needs the footage of both" {
  lines: [Str] = ["Git.", "Dur.", "Git."]
  pieces = [piece("q1", "q", 4, lines[..2]), piece("q2", "q", 4, lines[2..])]
  var board = unfilmed_q(lines)
  board.finish(pieces)
  unclear = piece("q3", "q", 4, ["Git."])
  board.issue_parts([unclear])
  expect board.open_ids() == []
  faulty = each(1, 2)
  board.review(faulty, :retake)
  expect board.open_ids() == ["q3"]

  board.issue_parts([pieces[0], unclear])
  expect board.open_ids() == [if faulty == 1 { "q1" } else { "q3" }]
}

test "the pieces of a piece that could be in either of two places need the footage of both" {
  lines: [Str] = ["Git.", "Dur.", "Git.", "Dur."]
  var board = unfilmed_q(lines)
  board.finish([piece("q1", "q", 2, lines[..1]), piece("q2", "q", 6, lines[1..])])
  board.review(2, :retake)
  board.issue_parts([piece("q3", "q", 4, lines[2..])])
  board.issue_parts([piece("r1", "q3", 2, ["Git."]), piece("r2", "q3", 2, ["Dur."])])
  expect board.open_ids() == ["r1", "r2"]
}

// ## Footage of some of a scene

test "a trimmed scene isn't finished by a reshoot of what was left, but its trimmed lines are" {
  var board = finished_q()
  board.issue_parts(halves()[..1])
  board.review(1, :retake, "q1")
  board.finish(halves()[..1])
  board.issue_parts([whole_q()])
  expect board.open_ids() == ["q"]
  board.issue_parts(halves())
  expect board.open_ids() == []
}

test "when a split is moved after a rewrite, only the unchanged lines keep their work" {
  changed = ["Bir.", "İki.", "Üç.", "Beş."]
  var board = unfilmed_q()
  board.finish(halves(changed))
  board.issue_parts(split_q("r1", "r2", 1, changed))
  expect board.open_ids() == ["r2"]
}

test "a finished piece's lines stay finished when a rewritten piece beside it is turned down" {
  var board = finished_q()
  faulty = piece("q2", "q", 4, ["Beş."])
  board.issue_parts([halves()[0], faulty])
  board.review(1, :retake, "q2")
  board.issue_parts([piece("r1", "q", 2, ["Bir."]), piece("r2", "q", 2, ["İki."]), faulty])
  expect board.open_ids() == ["q2"]
}

test "finished lines count for a new piece if a silent piece is finished, or is still there" {
  silent = piece("s", "q", 1, [])
  var board = unfilmed_q()
  board.issue_parts(halves() + [silent])
  is_filmed = each(false, true)
  for id in ["q2", "s"][..if is_filmed { 2 } else { 1 }] {
    filmed = board.film(id)
    board.review(filmed, :accept)
  }

  stays = each(false, true)
  board.issue_parts([piece("r3", "q", 4, four_lines[2..]), silent][..if stays { 2 } else { 1 }])
  expect board.open_ids().has("r3") == not (is_filmed or stays)
}

test "a reshoot beside a rewritten piece counts for a whole with a silent piece, if that's finished" {
  silent = piece("s", "q", 1, [])
  var board = unfilmed_q()
  board.finish(halves() + [silent])
  board.review(2, :retake)
  board.issue_parts([piece("q1", "q", 4, ["Beş."]), halves()[1], silent])
  reshot = board.film("q2")
  board.review(reshot, :accept)
  board.issue_parts([whole_q()])
  expect board.open_ids() == []
  board.review(3, :retake)
  expect board.open_ids() == ["q"]
}

test "a withdrawn retake doesn't count, even of a silent piece or one that repeats a line" {
  lines = each(refrain, [])
  var board = finished_q(lines)
  board.issue_parts([piece("q1", "q", 2, lines[each(lines.size, max(lines.size - 1, 0))..])])
  board.review(1, :retake, "q1")
  board.review(1, :accept, "q1")
  board.issue_parts([whole_q(lines)])
  expect board.open_ids() == []
}

test "a piece doesn't take up a line that a finished piece beside it counts" {
  var board = filmed_q()
  board.issue_parts(halves())
  board.review(1, :accept, "q1")
  board.issue_parts(halves() + [piece("r1", "q", 2, ["Bir."])])
  expect board.open_ids() == ["q2", "r1"]
}

test "a piece has its line of a take whose own id now has the same words elsewhere" {
  lines: [Str] = ["Git.", "Dur.", "Git.", "Bir."]
  pieces = [piece("q1", "q", 6, lines[..3]), piece("q2", "q", 2, lines[3..])]
  var board = unfilmed_q(lines)
  board.issue_parts(pieces)
  board.finish(pieces[..each(1, 2)])
  board.issue_parts([whole_q(lines)])
  board.issue_parts([piece("q1", "q", 4, lines[..2]), piece("q3", "q", 2, ["Git."]), pieces[1]])
  expect board.open_ids().all(id => id == "q2")

  // It keeps that if it was saved with no place settled.
  for _, edit work in board.work { work.placing = :guessed(start: work.placing.start()) }
  board.upgrade()
  expect board.open_ids().all(id => id == "q2")
}

test "accepting a take that fits only cut pieces finishes nothing once their whole has changed" {
  var board = unfilmed_q()
  board.finish(halves())
  board.issue_parts([whole_q(four_lines[..2])])
  board.review(1, :accept)
  expect board.open_ids() == ["q"]
}

// ## The verdicts on each line of a take

fn Board.stages(self, since: Int = 0) -> Text {
  @takes[1].stages(@rulings[1], since).map(stage => stage.name[..1]).join("")
}

test "each line of a take has the latest verdict that reaches it, whatever becomes of its pieces" {
  var board = filmed_q()
  board.issue_parts(halves())
  board.review(1, :accept, "q1")
  expect board.stages() == "aauu" and board.stages(since: 3) == "uuuu"
  board.review(1, :accept)
  board.review(1, :retake, "q2")
  board.issue_parts(thirds_of_q(four_lines, 1, 3))
  expect board.stages() == "aatt"
  board.review(1, :accept, "q3")
  expect board.stages() == "aata"
}

test "a retake reaches any line that its piece may be, until it's withdrawn" {
  var board = finished_q(refrain)
  (lines, reached) = each((refrain[3..], "atat"), (refrain[..0], "tttt"))
  board.issue_parts([piece("q1", "q", 2, lines)])
  board.review(1, :retake, "q1")
  expect board.stages() == reached
  board.review(1, :accept, "q1")
  expect board.stages() == "aaaa"

  board.review(1, :retake)
  board.review(1, :accept, "q1")
  expect board.stages() == "tttt"
}

// ## Only moving parts

fn Board.expect_moving_changes_nothing(edit self, parts: [ScenePart]) {
  open = @open_ids().sorted()
  moved = if each(false, true) { parts.reversed() } else { copy parts }
  @issue_parts(moved)
  expect @open_ids().sorted() == open
}

test "renumbering or moving doesn't finish a rejoined whole that's open" {
  var board = filmed_q()
  shortened = [whole_q(four_lines[..2]), part("a", 1)]
  board.issue_parts(halves())
  board.issue_parts(shortened)
  board.review(1, :accept)
  board.issue_parts(split_q("q3", "q4", 1, four_lines[..2]))
  board.issue_parts(shortened)
  expect board.open_ids() == ["q", "a"]
  board.expect_moving_changes_nothing(shortened)
}

test "renumbering or moving doesn't finish an open piece, though old pieces have some of it" {
  var board = filmed_q()
  board.issue_parts(halves())
  board.issue_parts([whole_q(), piece("r1", "q2", 2, ["Üç."]), piece("r2", "q2", 2, ["Dört."])])
  for id in ["r1", "r2"] { board.review(1, :accept, id) }
  recut = [piece("q1", "q", 6, four_lines[..3]), piece("q2", "q", 2, four_lines[3..])]
  board.issue_parts(recut)
  expect board.open_ids() == ["q1"]
  board.expect_moving_changes_nothing(recut)
}
