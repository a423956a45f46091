// A script supervisor's notes on one scene, q. Unlike the board and the diary, they know where each
// piece really comes, and they have no rules for splits or joins: just the latest verdict on each
// place in each take. Generated stories are played on the board, and checked against them.
import random { Rng }
import ./board { Board, Verdict }
import ./progress
import ./samples { piece, scene, whole_q }
import ./script { ScenePart, Script }

// The places `from..to` of q, under this id. A piece's id is its whole's, a hyphen, and some more.
data Span { id: Text, from: Int, to: Int }

fn Span.is_piece_of(self, whole: Span) -> Bool { @id.starts_with("{whole.id}-") }

fn Span.has(self, place: Int) -> Bool { @from <= place < @to }

// `in_order` has the pieces that have been issued in order with all the rest of the scene, and
// `done` the places that have been in a finished part since the last call for a retake of them. A
// piece that's `rewritten` is never changed back, and isn't in `pages` or `issued` any more.
type Notes {
  lines: List<Text>,
  rng: Rng,
  board: Board = Board(),
  pages: List<Span> = [],
  issued: List<Span> = [],
  in_order: List<Span> = [],
  rewritten: List<Span> = [],
  takes: List<Span> = [],
  verdicts: Map<(Int, Int), Verdict> = Map(),
  done: Set<Int> = Set(),
}

// Each letter is a line.
fn Notes.new(letters: Str, seed: u64) -> Notes {
  var notes = Notes { lines: letters.char_list().map(letter => "{letter}"), rng: random.new(seed) }
  notes.issue([notes.whole()])
  notes
}

fn Notes.whole(self) -> Span { Span { id: "q", from: 0, to: @lines.size } }

fn Notes.written(self, span: Span) -> ScenePart {
  lines = @lines[span.from..span.to].map(line => line[..])
  if span.id == "q" { return whole_q(lines, 2 * lines.size) }
  piece(span.id, span.id.cut_last('-').0, 2 * lines.size, lines)
}

fn Notes.is_unclear(self, span: Span) -> Bool {
  run = @lines[span.from..span.to]
  not @in_order.has(span) and any at in 0..@lines.size {
    at != span.from and @lines[at..].first_items(run.size) == run
  }
}

// If the board has to guess where a piece comes, that may put it on another's lines. README.md says
// that a request can then be refused.
fn Notes.may_be_misplaced(self, pages: [Span]) -> Bool {
  pages.size > 1 and pages.any(span => @is_unclear(span))
}

// ## What the crew does

// No two of these parts have the same place.
fn Notes.issue(edit self, pages: List<Span>, others: [ScenePart] = []) {
  parts = pages.map(span => @written(span)) + others
  scenes = List.filled_by(parts.size, at => scene("{at}", "Yalı", [parts[at]]))
  @board.revise(Script.of(scenes)) catch flaw {
    expect flaw is :footage_used_twice(_) and @may_be_misplaced(pages)
    return
  }

  for span in pages { @issued.push_unique(span) }
  @pages = pages
}

// Cuts `whole` at random lines. Each run of lines has two ids.
fn Notes.cut_up(edit self, whole: Span) -> List<Span> {
  var pieces = List<Span>(), from = whole.from
  for to in whole.from + 1..=whole.to {
    if to < whole.to and @rng.below(2) == 0 { continue }
    twin = if @rng.below(5) == 0 { "b" } else { "a" }
    var span = Span { id: "{whole.id}-{from}{to}{twin}", from, to }
    while @rewritten.has(span) { span.id += "x" }
    pieces.push(span)
    from = to
  }

  pieces
}

// Splits q, and may leave some pieces out.
fn Notes.split(edit self) {
  pages = @cut_up(@whole())
  if @rng.below(2) == 0 { return @issue(pages.filter(_ => @rng.below(3) > 0)) }
  is_moved = pages.all(span => @in_order.has(span)) and @rng.below(2) == 0
  @in_order += pages
  @issue(if is_moved { pages.reversed() } else { pages })
}

// Puts a piece, or else new pieces of it, in the place of any parts with its lines.
fn Notes.recut(edit self) {
  whole = @rng.choice(
    @issued[1..].filter(span => not @rewritten.any(other => span.is_piece_of(other)))
  ) else return
  arriving: List<Span> = if whole.id.size > 12 or @rng.below(2) == 0 {
    [whole]
  } else {
    @cut_up(whole)
  }

  staying = @pages.filter(span => span.to <= whole.from or whole.to <= span.from)
  @issue((staying + arriving).sorted_by(span => span.from))
}

fn Notes.rewrite(edit self) {
  span = @rng.choice(@pages.filter(other => other.id != "q")) else return
  @issue(@pages.filter(other => other != span), [
    ScenePart { ..@written(span), dialogue: samples.dialogue(["x"]) },
  ])
  @issued.retain(other => other != span)
  @rewritten.push(span)
}

// Returns the take's id.
fn Notes.film(edit self, span: Span) -> Int {
  filmed = scene("1", "Yalı", [@written(span)])
  expect progress.send(edit @board, :report(revision: 0, filmed: filmed)) succeeds
  @takes.push(span)
  @takes.size
}

fn Notes.judge(edit self, id: Int, verdict: Verdict, named: Span? = none) {
  span = named else @takes[id - 1]
  @board.review(id, verdict, named?.id) catch reason {
    expect verdict is :accept
    expect (reason is :outdated_take and @rewritten.has(span))
      or (reason is :footage_used_twice and @may_be_misplaced(@pages))
    return
  }

  for place in span.from..span.to { @verdicts[(id, place)] = verdict }
  if verdict is :retake { @done.retain(place => not span.has(place)) }
}

fn Notes.act(edit self) {
  verdict: Verdict = if @rng.below(3) == 0 { :retake } else { :accept }
  match @rng.below(13) {
    0 => @issue([@whole()])
    1..=4 => @split()
    5..=6 => for span in copy @pages {
      if @rng.below(3) == 0 { continue }
      id = @film(span)
      if @rng.below(4) > 0 {
        @judge(id, if @rng.below(3) == 0 { :retake } else { :accept })
      }
    }
    7 => @rewrite()
    8..=9 => @recut()
    else => if not @takes.is_empty() {
      id = 1 + @rng.below(@takes.size)
      named = @rng.choice(@issued.filter(span => span.is_piece_of(@takes[id - 1])))
      @judge(id, verdict, if @rng.below(4) == 0 { none } else { named })
    }
  }
}

// ## What has to be so

fn Notes.is_finished(self, span: Span) -> Bool {
  @board.script.parts.any(found => found.id == span.id and @board.is_finished(found))
}

fn Notes.has_accepted(self, span: Span) -> Bool {
  every place in span.from..span.to {
    @verdicts.any(((_, judged), verdict) => judged == place and verdict is :accept)
  }
}

table Refrain | letters: Str {
  none_at_all | "abcd"
  closing     | "aba"
  couplet     | "abab"
  chant       | "aaa"
}

fn play(refrain: Refrain, seed: u64) {
  var notes = Notes(refrain.letters, seed)
  for _ in 0..30 {
    notes.act()
    for span in notes.pages {
      expect notes.has_accepted(span) or not notes.is_finished(span)
    }
  }
}

test "a part is only finished by accepted footage of its own place" (refrain: Refrain, seed: u64) {
  play(refrain, seed)
}

// A whole that was trimmed may be left open, as README.md's limits of splitting say.
fn Notes.is_trimmed(self, span: Span) -> Bool {
  span.id == "q" and @rewritten.is_empty() and any place in 0..@lines.size {
    not @issued.any(other => other.id != "q" and other.has(place))
  }
}

test "lines that were finished are finished in any part, until they're turned down" (seed: u64) {
  var notes = Notes("abcd", seed)
  for _ in 0..30 {
    notes.act()
    for span in copy notes.pages {
      places = List.filled_by(span.to - span.from, at => span.from + at)
      if notes.is_finished(span) {
        notes.done.extend(places)
      } else {
        expect notes.is_trimmed(span) or not places.all(place => notes.done.has(place))
      }
    }
  }
}

fn Notes.has_usable(self, span: Span) -> Bool {
  every place in span.from..span.to {
    any at, filmed in @takes {
      filmed.has(place) and @verdicts.get((at + 1, place)) is not some(:retake)
    }
  }
}

fn Notes.expect_the_latest_verdicts(self) {
  for found in progress.standings(@board) {
    span = @pages.first_where(other => other.id == found.id) else continue
    if @is_trimmed(span) and @takes.any(filmed => filmed.id != "q") { continue }
    expect (found.status is :finished) == @has_accepted(span)
    expect found.status.needs_filming != @has_usable(span)
  }
}

test "if no line is repeated, a part stands as the latest verdicts on its lines say" (seed: u64) {
  var notes = Notes("abcd", seed)
  for _ in 0..30 {
    notes.act()
    notes.expect_the_latest_verdicts()
  }
}

// Whether the piece, or one that it was split from, may not have been placed.
fn Notes.may_be_unplaced(self, span: Span) -> Bool {
  @issued.any(other => (other == span or span.is_piece_of(other)) and @is_unclear(other))
}

fn expect_no_loss(refrain: Refrain, seed: u64) {
  var notes = Notes(refrain.letters, seed)
  for _ in 0..30 {
    finished =
      notes.pages.filter(span => notes.is_finished(span) and not notes.may_be_unplaced(span))
    revision = notes.board.revision
    notes.act()
    for span in notes.pages {
      if notes.board.revision == revision or notes.may_be_unplaced(span) { continue }
      expect notes.is_finished(span)
        or any place in span.from..span.to { not finished.any(other => other.has(place)) }
    }
  }
}

test "a revision costs no finished lines whose places are clear" (refrain: Refrain, seed: u64) {
  expect_no_loss(refrain, seed)
}
