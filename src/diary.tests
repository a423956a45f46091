// A plain model of an episode, written from README.md and NOTES.md. It shares none of the board's
// code. A test plays generated actions on it, sends the same requests to the real thing, and
// compares the two.
import json { Json }
import random
import ./board { Verdict }
import ./samples { part, scene }
import ./script { Scene, ScenePart }

// ## The pages

// q can be split into q1 and q2 or into q3 and q4, and q2 into r1 and r2.
pub type Beat = a | q | q1 | q2 | q3 | q4 | r1 | r2

pub table Split | whole: Beat | first: Beat | second: Beat {
  usual         | :q          | :q1         | :q2
  other         | :q          | :q3         | :q4
  nested        | :q2         | :r1         | :r2
}

fn Beat.whole(self) -> Beat? {
  Split.all.first_where(split => split.first == self or split.second == self)?.whole
}

fn Beat.is_piece_of(self, other: Beat) -> Bool {
  @whole() is some(whole) and (whole == other or whole.is_piece_of(other))
}

fn Beat.is_within(self, other: Beat) -> Bool { self == other or @is_piece_of(other) }

// Each letter of `lines` is a line of dialogue.
data Look { location: Text = "YALI", actors: Text = "İPEK CAN", lines: Text }

fn Look.includes(self, piece: Look) -> Bool {
  @location == piece.location and @actors == piece.actors and @lines.contains(piece.lines)
}

fn letters(text: Str) -> List<Text> { text.char_list().map(letter => "{letter}") }

data Written { beat: Beat, look: Look, eighths: Int, names_whole: Bool = false }

fn Written.shows(self, written: Written) -> Bool {
  if @beat == written.beat { return @look == written.look }
  written.beat.is_piece_of(@beat) and @look.includes(written.look)
}

fn Written.as_scene(self, number: Int) -> Scene {
  plain = part(@beat.name, @eighths, @look.actors.words().list(), letters(@look.lines))
  whole = if @names_whole { @beat.whole() } else { none }
  scene("{number}", @look.location, [ScenePart { ..plain, split_from: whole?.name }])
}

fn uses_a_line_twice(filmed: Look, parts: [Written]) -> Bool {
  used = parts.map(written => written.look.lines).join("")
  letters(used).any(line => used.count(line) > filmed.lines.count(line))
}

fn repeats_a_line(lines: Str) -> Bool { letters(lines).any(line => lines.count(line) > 1) }

// Whether some order of `runs` spells `lines`.
fn can_join(runs: [Text], lines: Str) -> Bool {
  for at, run in runs {
    if lines.strip_prefix(run) is some(rest) and can_join(runs[..at] + runs[at + 1..], rest) {
      return true
    }
  }

  runs.is_empty() and lines == ""
}

// ## What the crew can do

pub table Dialogue | lines: Str {
  plain            | "abcd"
  repeating        | "abab"
  silent           | ""
}

// Each but the last two undoes itself when it's made again.
pub type Change = recast | relocate | rewrite | lengthen | first_half | all_lines

// A u8 picks among the parts, revisions or takes that there are.
pub type Action =
  | split(Split, u8)
  | undo(Split)
  | change(u8, Change)
  | cut(u8)
  | bring_back(Beat, Bool)
  | reorder
  | film(u8, u8)
  | judge(u8, Verdict)
  | judge_piece(u8, Verdict, u8)
  | accept_each(u8)
  | film_apart(u8)

pub type Request =
  | revise(based_on: Int, scenes: List<Scene>)
  | report(revision: Int, filmed: Scene)
  | review(take_id: Int, verdict: Verdict, piece: Text?)

// `status` is the one that the request should get.
pub data Step { request: Request, status: Int, view: View }

// ## What the crew should see

pub data Eighths is Json { length: Int, finished: Int, open: Int }
pub data Owed is Json { open: Int, to_film: Int, parts: List<Text> }
pub data Standing is Json { id: Text, scene: Text, eighths: Int, status: Text, takes: Set<Int> }

pub data Remaining is Json {
  eighths: Eighths,
  by_location: Map<Text, Owed>,
  by_actor: Map<Text, Owed>,
  parts: List<Standing>,
}

pub data View { parts: List<Standing>, remaining: Remaining }

// ## The rules

// The lines that an editor's verdict on a take was about.
data Judged { take_id: Int, verdict: Verdict, lines: Text, finds_fault: Bool }

// A verdict that stands on a take, and the `piece` that it named, as that was then written.
data Ruling { take_id: Int, verdict: Verdict, revision: Int, piece: (Beat, Text)? }

// `last` has each part as it was last written, and `verdicts` what counts for it now. `changed_at`
// has the last revision to change it, or what it was split from. `split_at`
// has each piece's length when it was split off, and its whole's. `starts` has the line of its
// whole that it starts at, and `lines_after` how many follow it, if that's more than a guess.
// `accepted_at` has the latest revision when a take was last accepted for a part.
type Diary {
  revisions: List<List<Written>> = [[]],
  last: Map<Beat, Written> = Map(),
  split_at: Map<Beat, (Int, Int)> = Map(),
  changed_at: Map<Beat, Int> = Map.of(Beat.all, beat => (beat, 0)),
  takes: Map<Int, Written> = Map(),
  verdicts: Map<(Beat, Int), Verdict> = Map(),
  starts: Map<Beat, Int> = Map.of(Beat.all, beat => (beat, 0)),
  lines_after: Map<Beat, Int> = Map(),
  accepted_at: Map<(Beat, Int), Int> = Map(),
  joins: Map<Beat, List<Join>> = Map(),
  rulings: List<Ruling> = [],
  log: List<Judged> = [],
  steps: List<Step> = [],
}

fn Diary.pages(self) -> List<Written> { @revisions[@revisions.size - 1] }

fn Diary.has(self, beat: Beat) -> Bool { @pages().any(written => written.beat == beat) }

fn Diary.finishes(self, id: Int, written: Written) -> Bool {
  @verdicts.get((written.beat, id)) is some(:accept) and @takes[id].shows(written)
}

fn Diary.is_finished(self, written: Written) -> Bool {
  @last.get(written.beat)?.look == written.look
    and (@takes.any((id, _) => @finishes(id, written))
      or not @finished_joins(written.beat).is_empty())
}

fn Diary.pieces_of(self, whole: Written) -> List<Written> {
  @pages().filter(written => written.beat != whole.beat and whole.shows(written))
}

fn Diary.counts_a_line_twice(self) -> Bool {
  @takes.any((id, filmed) => {
    uses_a_line_twice(filmed.look, @pages().filter(written => @finishes(id, written)))
      or @is_overused(id)
  })
}

// How much of `beat` is in `pieces`.
fn Diary.length_in(self, beat: Beat, pieces: [Written]) -> Int {
  inside = @split_at.keys().filter(piece => piece.whole() == beat)
  pieces.filter(written => written.beat == beat).sum(written => written.eighths)
    + inside.sum(piece => min(@split_at[piece].0, @length_in(piece, pieces)))
}

fn Diary.is_filled_by(self, whole: Beat, pieces: [Written]) -> Bool {
  @split_at.all((beat, lengths) => {
    beat.whole() != whole
      or not pieces.any(written => written.beat.is_within(beat))
      or @length_in(whole, pieces) >= lengths.1
  })
}

fn Diary.is_accepted_in_pieces(self, whole: Written, id: Int) -> Bool {
  pieces = @pieces_of(whole)
  silent = @silences_in(whole)
  not pieces.is_empty()
    and @takes[id].shows(whole)
    and not @finishes(id, whole)
    and pieces.all(written => @finishes(id, written))
    and can_join(pieces.map(written => written.look.lines), whole.look.lines)
    and (silent.is_empty() or @is_filled_by(whole.beat, pieces))
    and silent.all(written => @verdicts.get((written.beat, id)) is not some(:retake))
}

// The diary, with each take that's accepted for all of a whole's pieces accepted for the whole.
fn Diary.settled(self) -> Diary {
  var next = copy self
  for _, whole in @last {
    for id, _ in @takes {
      if not @is_accepted_in_pieces(whole, id) { continue }
      for beat in @reached(id, :accept, whole.beat) {
        if not @has(beat) { next.verdicts[(beat, id)] = :accept }
      }
    }
  }

  next
}

// The last revision that brought the part into the script, or 0.
fn Diary.joined_at(self, beat: Beat) -> Int {
  is_in = @revisions.map(pages => pages.any(written => written.beat == beat))
  for at in reverse 1..is_in.size {
    if is_in[at] and not is_in[at - 1] { return at }
  }

  0
}

fn Diary.is_split_off(self, written: Written) -> Bool {
  written.names_whole
    and written.beat.whole() is some(whole)
    and not @has(written.beat)
    and (@has(whole) or @joined_at(whole) > @joined_at(written.beat))
}

fn Diary.verdict_carried(self, written: Written, id: Int) -> Verdict? {
  is_unchanged = @last.get(written.beat)?.look == written.look
  if @is_split_off(written) and written.beat.whole() is some(whole) {
    match @verdicts.get((whole, id)) {
      some(:accept) if @last[whole].look.includes(written.look) => return :accept
      some(:retake) if not is_unchanged => return :retake
      else => {}
    }
  }

  own = try @verdicts.get((written.beat, id))
  if own is :accept and not is_unchanged { none } else { own }
}

fn Diary.revisions_with(self, beat: Beat) -> List<Int> {
  List
    .filled_by(@revisions.size, at => at)
    .filter(at => @revisions[at].any(written => written.beat == beat))
}

// Whether the part is the same footage as `whole`, or was until that was changed.
fn Diary.is_footage_of(self, written: Written, whole: Written) -> Bool {
  first = @revisions_with(written.beat)[0]
  whole.shows(written)
    or (written.beat.is_piece_of(whole.beat)
      and @changed_at[written.beat] < min(first, @changed_at[whole.beat]))
}

// Whether a cut part's return puts a silent piece beside `other`, with no room in their whole.
fn Diary.is_crowded(self, next: Diary, silent: Written, other: Beat) -> Bool {
  var whole = silent.beat.whole() else return false
  while not other.is_within(whole) { whole = whole.whole() else return false }

  // A new piece stands for what it was split from.
  known =
    [silent.beat, other].map(beat => if @last.has(beat) { beat } else { beat.whole() else beat })
  returns = [silent.beat, other].any(beat => {
    if @last.has(beat) {
      not @has(beat)
    } else {
      beat.whole() is some(from) and from != whole and not @has(from)
    }
  })

  have_met = @revisions_with(known[0]).any(at => @revisions_with(known[1]).has(at))
  now = next.last[whole]
  counted = next.pages().filter(written => {
    next.is_footage_of(written, now)
      and now.look.includes(Look { ..written.look, lines: "" }) == now.look.includes(silent.look)
  })

  silent.look.lines == ""
    and silent.beat != other
    and returns
    and (other == whole or not have_met)
    and counted.has(silent)
    and counted.sum(written => written.eighths) > now.eighths + 1
}

// Returns none if the revision should be refused.
fn Diary.revised(self, pages: List<Written>) -> Diary? {
  before = @settled()
  var next = copy before
  next.revisions.push(pages)
  for written in pages {
    next.last[written.beat] = written
    if @last.get(written.beat) is some(was) and was.look != written.look {
      next.changed_at[written.beat] = @revisions.size
    }

    if @is_split_off(written) and written.beat.whole() is some(whole) {
      var eighths = written.eighths
      has_own_take = @takes.any((id, filmed) => {
        filmed.beat == written.beat
          and filmed.look == written.look
          and before.verdicts.get((written.beat, id)) is not some(:retake)
      })

      if has_own_take
          or (before.is_finished(written)
            and not @takes.any((id, _) => before.finishes(id, @last[whole]))) {
        eighths = min(eighths, @split_at[written.beat].0)
      }

      next.split_at[written.beat] = (eighths, @last[whole].eighths)
      var changed_at = if @last[whole].shows(written) {
        @changed_at[whole]
      } else {
        @revisions.size
      }

      if @last.get(written.beat)?.look == written.look {
        changed_at = min(changed_at, @changed_at[written.beat])
      }

      next.changed_at[written.beat] = changed_at
    }

    for id, _ in @takes {
      _ = next.verdicts.swap_remove((written.beat, id))
      if before.verdict_carried(written, id) is some(verdict) {
        next.verdicts[(written.beat, id)] = verdict
      }
    }
  }

  for written in pages.filter(written => written.names_whole) {
    whole = @last[written.beat.whole() else continue]
    if next.has(whole.beat) { return none }

    is_silent_piece = @is_split_off(written) and written.look.lines == "" and whole.shows(written)
    length = next.pieces_of(whole).sum(piece => piece.eighths)
    if is_silent_piece and length > whole.eighths + 1 { return none }
  }

  if pages.any(silent => pages.any(other => @is_crowded(next, silent, other.beat))) { return none }

  for beat, whole in next.last {
    if not pages.any(written => @is_split_off(written) and written.beat.is_piece_of(beat)) {
      continue
    }

    for id, _ in @takes {
      heirs = pages.filter(written => whole.shows(written) and next.finishes(id, written))
      if next.finishes(id, whole) and uses_a_line_twice(whole.look, heirs) { return none }
    }
  }

  for _, whole in @last { next.place_pieces(whole, self) }
  next.rejoin(self)

  // Only moving parts gives them no new joins.
  is_only_moved = pages.size == @pages().size
    and pages.all(
      now => @pages().any(was => Written { ..was, names_whole: now.names_whole } == now)
    )
  if is_only_moved {
    for written in pages { next.take_back_joins(written.beat, self) }
  }

  for written in pages {
    if @last.get(written.beat)?.look != written.look
        and edit next.joins.get(written.beat) is some(joins) {
      for edit join in joins { join.slots = without_acceptances(join.slots) }
    }

    if @is_split_off(written) and written.beat.whole() is some(whole) and next.joins.has(whole) {
      if next.joins[whole].all(join => not join.look.includes(written.look)) {
        _ = next.joins.get_or_insert(written.beat, [])
      }

      for join in next.joins_passed_on(written) {
        if @has(whole) or not @is_in_use(join) or not next.is_in_use(join) {
          next.add_join(written.beat, join)
        }
      }
    }
  }

  if not is_only_moved { next.gather(self) }
  next.drop_spare_joins()
  if next.counts_a_line_twice() { none } else { next }
}

fn may_overlap(filmed: Str, faulty: Str, other: Str) -> Bool {
  faulty == ""
    or other == ""
    or not filmed.contains(faulty)
    or letters(faulty).any(line => other.contains(line))
}

fn Diary.reached(self, id: Int, verdict: Verdict, judged: Beat) -> List<Beat> {
  (filmed, look) = (@takes[id], @last[judged].look)
  @last.keys().filter(beat => {
    other = @last[beat]
    if verdict is :accept {
      return beat.is_within(judged)
        and filmed.shows(other)
        and (judged == filmed.beat or look.includes(other.look))
    }

    beat.is_within(judged)
      or judged.is_piece_of(beat)
      or (filmed.shows(other)
        and may_overlap(filmed.look.lines, look.lines, other.look.lines)
        and not (@has(judged) and @has(beat)))
  })
}

// Returns none if the review should be refused.
fn Diary.reviewed(self, id: Int, verdict: Verdict, piece: Beat?) -> Diary? {
  judged = piece else @takes[id].beat
  if not judged.is_within(@takes[id].beat) { return none }
  reached = @reached(id, verdict, judged)
  var next = copy self
  for beat in reached {
    next.verdicts[(beat, id)] = verdict
    if verdict is :accept { next.accepted_at[(beat, id)] = @revisions.size - 1 }
  }

  reaches_a_join = next.judge_joins(id, verdict, piece)
  if verdict is :accept { next.drop_spare_joins() }
  if (reached.is_empty() and not reaches_a_join) or next.counts_a_line_twice() { return none }
  next.rule(id, verdict, judged)
  next.rejoin(self)
  next.gather(self)
  if verdict is :retake { next.hold_open(self) }

  heirs = @pages().filter(written => reached.has(written.beat))
  if verdict is :accept
      and judged != @takes[id].beat
      and uses_a_line_twice(@last[judged].look, heirs) {
    return none
  }

  // A line that's also in a part beside the piece may be that part's.
  var lines = letters(
    if judged == @takes[id].beat { @takes[id].look.lines } else { @last[judged].look.lines }
  )
  if verdict is :retake and judged != @takes[id].beat and @has(judged) {
    lines.retain(
      line => @pages().all(other => other.beat == judged or not other.look.lines.contains(line))
    )
  }

  finds_fault = verdict is :retake and not next.is_spare(id, @last[judged])
  next.log.push(Judged { take_id: id, verdict, lines: lines.join(""), finds_fault })
  next
}

// Whether a piece has no footage of its own, as finished parts have each line that it could be.
fn Diary.is_spare(self, id: Int, piece: Written) -> Bool {
  filmed = @takes[id].look.lines
  used = @pages().filter(other => @finishes(id, other)).map(other => other.look.lines).join("")
  piece.look.lines != ""
    and letters(if filmed.contains(piece.look.lines) { piece.look.lines } else { filmed })
      .all(line => used.count(line) == filmed.count(line))
}

fn Diary.standing(self, at: Int, written: Written) -> Standing {
  fitting = @takes.keys().filter(id => @takes[id].shows(written))
  joins = @joins_at(written.beat)
  status = if @is_finished(written) {
    "finished"
  } else if fitting.any(id => @verdicts.get((written.beat, id)) is none)
      or joins.any(join => mark_of(join.slots) == unreviewed) {
    "in_review"
  } else if not fitting.is_empty() or not joins.is_empty() {
    "retake"
  } else if @takes.any((_, filmed) => written.beat.is_within(filmed.beat))
      or @joins.has(written.beat) {
    "changed"
  } else {
    "not_filmed"
  }

  Standing {
    id: written.beat.name,
    scene: "{at}",
    eighths: written.eighths,
    status,
    takes: Set.of(fitting + joins.flat_map(join => join.slots.flat_map(slot => slot.marks.keys()))),
  }
}

fn Diary.view(self) -> View {
  pages = @pages()
  parts = List.filled_by(pages.size, at => @standing(at, pages[at]))
  open = parts.filter(found => found.status != "finished")
  var by_location = Map<Text, Owed>(), by_actor = Map<Text, Owed>()
  for at, written in pages {
    if parts[at].status == "finished" { continue }
    owe(edit by_location, written.look.location, parts[at])
    for actor in written.look.actors.words() { owe(edit by_actor, actor, parts[at]) }
  }

  eighths = Eighths {
    length: parts.sum(found => found.eighths),
    finished: parts.sum(found => if found.status == "finished" { found.eighths } else { 0 }),
    open: open.sum(found => found.eighths),
  }

  View { parts, remaining: Remaining { eighths, by_location, by_actor, parts: open } }
}

fn owe(edit listed: Map<Text, Owed>, under: Str, open: Standing) {
  edit owed = listed.get_or_insert(under, Owed { open: 0, to_film: 0, parts: [] })
  owed.open += open.eighths
  if open.status != "in_review" { owed.to_film += open.eighths }
  owed.parts.push(open.id)
}

// ## Joining the pieces' takes

// A take's mark in a slot. The higher, the further it has got.
const turned_down = 1
const unreviewed = 2
const accepted = 3

// The lines `from..to` of a part, with the marks of the takes that have them as `piece`.
data Slot { piece: Beat, from: Int, to: Int, marks: Map<Int, Int> }
data Join { look: Look, slots: List<Slot> }

// This is 0 if a slot has no take.
fn mark_of(slots: [Slot]) -> Int {
  slots.map(slot => slot.marks.values().max() else 0).min() else 0
}

fn without_acceptances(slots: [Slot]) -> List<Slot> {
  slots.map(slot => Slot {
    ..slot,
    marks: Map.of_pairs(slot.marks.map((id, mark) => (id, min(mark, unreviewed)))),
  })
}

// The pieces in the order that spells `lines`: as they are, or else longest first.
fn in_order(pieces: [Written], lines: Str) -> List<Written>? {
  if pieces.map(written => written.look.lines).join("") == lines { return copy pieces }
  var left = pieces.sorted_by(written => -written.look.lines.size)
  var ordered = List<Written>()
  var rest = lines
  while left.find_where(written => rest.starts_with(written.look.lines)) is some(at) {
    rest = rest[left[at].look.lines.size..]
    ordered.push(left.remove(at))
  }

  if left.is_empty() and rest == "" { ordered } else { none }
}

fn every_way_to_spell(pieces: [Written], lines: Str) -> List<List<Written>> {
  if lines == "" { return [[]] }
  pieces.filter(first => lines.starts_with(first.look.lines)).flat_map(first => {
    every_way_to_spell(pieces, lines[first.look.lines.size..]).map(rest => [first] + rest)
  })
}

fn starts_of(run: Str, lines: Str) -> List<Int> {
  List.filled_by(lines.size, at => at).filter(at => run != "" and lines[at..].starts_with(run))
}

// Where a piece may start in these lines of its whole.
fn Diary.places_in(self, lines: Str, piece: Written) -> List<Int> {
  (places, start) = (starts_of(piece.look.lines, lines), @starts[piece.beat])
  is_settled = @lines_after.get(piece.beat) == lines.size - start - piece.look.lines.size
  if is_settled and places.has(start) { [start] } else { places }
}

// Where a piece starts in any of its wholes, if that's clear.
fn Diary.place_in(self, whole: Written, piece: Written) -> Int? {
  if starts_of(piece.look.lines, whole.look.lines)[..] is [only] { return only }
  from = @last[try piece.beat.whole()]
  [start] = @places_in(from.look.lines, piece)[..] else return none
  if from.beat == whole.beat { start } else { start + try @place_in(whole, from) }
}

// Every way for runs of these sizes to come in order, each at one of its `places`.
fn every_way_to_place(places: [List<Int>], sizes: [Int], from: Int = 0) -> List<List<Int>> {
  if places.is_empty() { return [[]] }
  places[0].filter(start => start >= from).flat_map(start => {
    every_way_to_place(places[1..], sizes[1..], start + sizes[0]).map(rest => [start] + rest)
  })
}

// The starts of the pieces with no place yet, if they join up into the lines that the others leave.
fn fill_in(pieces: [Written], known: Map<Beat, Int>, lines: Str) -> Map<Beat, Int>? {
  var gaps = List.filled_by(lines.size, at => at).filter(at => {
    not pieces.any(
      piece => known.get(piece.beat) is some(start) and start <= at < start + piece.look.lines.size
    )
  })

  var starts = Map<Beat, Int>()
  left = gaps.map(at => lines[at..at + 1]).join("")
  for piece in try in_order(pieces.filter(piece => not known.has(piece.beat)), left) {
    size = piece.look.lines.size
    if gaps[size - 1] != gaps[0] + size - 1 { return none }
    starts[piece.beat] = gaps[0]
    gaps.remove_range(0, size)
  }

  starts
}

// A piece's place is settled once it's clear, and until then it's guessed whenever one is new.
fn Diary.place_pieces(edit self, whole: Written, before: Diary) {
  lines = whole.look.lines
  pieces = @pages().filter(written => {
    written.beat.whole() == whole.beat and whole.shows(written) and written.look.lines != ""
  })

  var known = Map<Beat, Int>()
  for piece in pieces.filter(piece => before.last.has(piece.beat)) {
    if before.places_in(lines, piece)[..] is [only] { known[piece.beat] = only }
  }

  filled = fill_in(pieces, known, lines)
  ways = every_way_to_place(
    pieces.map(piece => if known.get(piece.beat) is some(start) {
      List.filled(1, start)
    } else {
      starts_of(piece.look.lines, lines)
    }),
    pieces.map(piece => Int(piece.look.lines.size)),
  )

  var end = 0
  for at, piece in pieces {
    places = starts_of(piece.look.lines, lines)
    start = known.get(piece.beat)
      else filled.map(starts => starts[piece.beat])
      else places.first_where(place => place >= end)
      else places[0]
    end = start + piece.look.lines.size
    if known.has(piece.beat)
        or filled is not none
        or (not ways.is_empty() and ways.all(way => way[at] == start)) {
      @starts[piece.beat] = start
      @lines_after[piece.beat] = lines.size - end
    } else if pieces.any(other => before.is_split_off(other)) {
      @starts[piece.beat] = start
      _ = @lines_after.swap_remove(piece.beat)
    }
  }
}

fn Diary.are_in_place(self, whole: Written, pieces: [Written]) -> Bool {
  every at, piece in pieces {
    @place_in(whole, piece) is none
      or @place_in(whole, piece) == pieces[..at].sum(earlier => earlier.look.lines.size)
  }
}

fn Diary.start_in_q(self, beat: Beat) -> Int {
  if beat.whole() is some(whole) { @start_in_q(whole) + @starts[beat] } else { 0 }
}

// The joins that fit the part as it was last written.
fn Diary.joins_at(self, beat: Beat) -> List<Join> {
  (@joins.get(beat) else List<Join>()).filter(join => join.look == @last[beat].look)
}

fn Diary.finished_joins(self, beat: Beat) -> List<Join> {
  @joins_at(beat).filter(join => mark_of(join.slots) == accepted)
}

fn Diary.predates(self, piece: Written, whole: Written) -> Bool {
  piece != whole and @joined_at(piece.beat) <= @changed_at[whole.beat]
}

// The takes that show all of `piece`, as they count for `whole`.
fn Diary.unjoined(self, whole: Written, piece: Written) -> List<Slot> {
  marks = Map.of(@takes.keys().filter(id => @takes[id].shows(piece)), id => {
    counts = not @predates(piece, whole)
      or (@accepted_at.get((piece.beat, id)) else -1) >= @changed_at[whole.beat]
    mark = match @verdicts.get((piece.beat, id)) {
      some(:accept) if counts => accepted
      some(:retake) => turned_down
      else => unreviewed
    }

    (id, mark)
  })

  [Slot { piece: piece.beat, from: 0, to: piece.look.lines.size, marks }]
}

fn Diary.best_of(self, whole: Written, piece: Written) -> List<Slot> {
  var best = @unjoined(whole, piece)
  for join in @joins_at(piece.beat) {
    slots = if @predates(piece, whole) { without_acceptances(join.slots) } else { join.slots }
    if mark_of(slots) > mark_of(best) { best = slots }
  }

  best
}

fn Diary.is_filmed_apart(self, whole: Written, piece: Written) -> Bool {
  @takes.any((_, filmed) => filmed.beat.is_piece_of(whole.beat) and filmed.shows(piece))
}

fn Diary.silences_in(self, whole: Written) -> List<Written> {
  @revisions.flat_map(pages => {
    pages.filter(written => written.beat.is_piece_of(whole.beat) and written.look.lines == "")
  })
}

fn Diary.put_together(self, whole: Written, pieces: [Written], is_as_filmed: Bool) -> Join {
  var slots = List<Slot>(), start = 0
  for piece in pieces {
    is_own = is_as_filmed and @is_filmed_apart(whole, piece)
    for slot in if is_own { @unjoined(whole, piece) } else { @best_of(whole, piece) } {
      from = if slot.from == slot.to { 0 } else { start + slot.from }
      slots.push_unique(Slot { ..slot, from, to: from + slot.to - slot.from })
    }

    start += piece.look.lines.size
  }

  for id, filmed in @takes {
    said = slots
      .filter(slot => slot.marks.has(id))
      .map(slot => whole.look.lines[slot.from..slot.to])
      .join("")
    is_held_back = @silences_in(whole).any(silent => {
      @verdicts.get((silent.beat, id)) is some(:retake)
        and not pieces.any(piece => piece.beat.is_within(silent.beat))
    })

    for edit slot in slots {
      if is_held_back and slot.marks.has(id) { slot.marks[id] = turned_down }
      if letters(said).any(line => said.count(line) > filmed.look.lines.count(line)) {
        _ = slot.marks.swap_remove(id)
      }
    }
  }

  Join { look: whole.look, slots }
}

fn Diary.splits_of(self, whole: Written) -> List<List<Written>> {
  unchanged = @last.values()
    .filter(written => written.beat != whole.beat and whole.shows(written))
    .sorted_by(written => (@start_in_q(written.beat), written.beat.name))

  has_silence = not @silences_in(whole).is_empty()
  var splits = List<List<Written>>()
  for at in 0..@revisions.size {
    together = unchanged.filter(written => @revisions_with(written.beat).has(at))
    if not together.is_empty()
        and (not has_silence or @is_filled_by(whole.beat, together))
        and in_order(together, whole.look.lines) is some(pieces)
        and @are_in_place(whole, pieces) {
      splits.push_unique(pieces)
    }
  }

  if has_silence or repeats_a_line(whole.look.lines) { return splits }

  // The best way, and of those the one whose rest is best.
  var best = List<Written>(), rest = whole.look.lines[..]
  while rest != "" {
    way = every_way_to_spell(unchanged, rest)
        .max_by(pieces => pieces.map(piece => mark_of(@best_of(whole, piece))).min() else 0)
      else return splits

    best.push(way[0])
    rest = rest[way[0].look.lines.size..]
  }

  if not best.is_empty() { splits.push_unique(best) }
  splits
}

fn Diary.joins_found(self, whole: Written) -> List<Join> {
  is_changed = @standing(0, whole).status == "changed"
  var found = List<Join>()
  for pieces in @splits_of(whole) {
    are_as_they_were = pieces.all(piece => {
      @predates(piece, whole) and @changed_at[piece.beat] < @revisions_with(piece.beat)[0]
    })

    if is_changed and are_as_they_were { continue }
    if pieces.any(piece => @is_filmed_apart(whole, piece)) {
      found.push(@put_together(whole, pieces, true))
    }

    at_best = @put_together(whole, pieces, false)
    so_far = found.map(join => join.slots) + [@best_of(whole, whole)]
    if pieces.any(piece => not @has(piece.beat))
        and so_far.all(slots => mark_of(at_best.slots) > mark_of(slots)) {
      found.push(at_best)
    }
  }

  found.filter(join => mark_of(join.slots) > 0)
}

// The slots that a piece with these `lines` needs, if it's taken to be at `start`.
fn Join.slots_for(self, lines: Str, start: Int, is_unclear: Bool) -> List<Slot> {
  var slots = List<Slot>()
  for slot in @slots {
    (from, to) = (max(slot.from - start, 0), min(slot.to - start, lines.size))
    if from < to {
      slots.push(Slot { ..slot, from, to })
    } else if lines == "" or slot.from == slot.to {
      slots.push(Slot { ..slot, from: 0, to: 0 })
    }
  }

  for slot in @slots {
    if is_unclear and letters(@look.lines[slot.from..slot.to]).any(line => lines.contains(line)) {
      slots.push(Slot { ..slot, from: 0, to: 0 })
    }
  }

  slots
}

// The joins of the piece's whole, with just the slots that the piece needs.
fn Diary.joins_passed_on(self, piece: Written) -> List<Join> {
  (lines, placed_at) = (piece.look.lines, @starts[piece.beat])
  var passed = List<Join>()
  for join in @joins.get(piece.beat.whole() else return []) else return [] {
    if not join.look.includes(piece.look) { continue }
    start = if join.look.lines.slice(placed_at, placed_at + lines.size) == lines {
      placed_at
    } else {
      join.look.lines.find_bytes(lines) else 0
    }

    slots = join.slots_for(lines, start, @places_in(join.look.lines, piece).size > 1)
    is_in_it = join.slots.any(slot => {
      slot.piece.is_piece_of(piece.beat)
        or (slot.piece == piece.beat and join.look.lines[slot.from..slot.to] == lines)
    })

    if not is_in_it or (mark_of(slots) == accepted and not @is_finished(piece)) {
      passed.push(Join { look: piece.look, slots })
    }
  }

  passed
}

fn Diary.add_join(edit self, beat: Beat, join: Join) {
  edit joins = @joins.get_or_insert(beat, [])
  shape = join.slots.map(slot => (slot.piece, slot.from, slot.to))
  same = joins.find_where(known => {
    known.look == join.look and known.slots.map(slot => (slot.piece, slot.from, slot.to)) == shape
  }) else return joins.push(join)

  for at, edit slot in joins[same].slots {
    for id, mark in join.slots[at].marks { slot.marks[id] = max(mark, slot.marks.get(id) else 0) }
  }
}

// The lines of the part that this take finishes through its joins.
fn Diary.joined_lines(self, id: Int, written: Written) -> Text {
  slots = @finished_joins(written.beat)
    .flat_map(join => join.slots.filter(slot => slot.marks.get(id) == accepted))
  var lines = ""
  for at, line in letters(written.look.lines) {
    if slots.any(slot => slot.from <= at < slot.to) { lines += line }
  }

  lines
}

fn Diary.is_overused(self, id: Int) -> Bool {
  users = @pages().filter(written => @finishes(id, written) or @joined_lines(id, written) != "")
  used = users
    .map(written => if @finishes(id, written) {
      written.look.lines
    } else {
      @joined_lines(id, written)
    })
    .join("")
  users.any(written => @joined_lines(id, written) != "")
    and letters(used).any(line => used.count(line) > @takes[id].look.lines.count(line))
    and users.any(one => users.any(other => {
      one != other and letters(one.look.lines).any(line => other.look.lines.contains(line))
    }))
}

// A part gives up the joins that count a line twice, but for one if it has nothing else. That's
// the first of those with the fewest slots that have none of its lines.
fn Diary.drop_spare_joins(edit self) {
  before = copy self
  overused = @takes.keys().filter(id => @is_overused(id))
  for written in before.pages() {
    spare = before.finished_joins(written.beat)
      .filter(join => join.slots.any(slot => overused.any(id => slot.marks.get(id) == accepted)))
    first = spare.min_by(join => join.slots.count(slot => slot.from == slot.to)) else continue
    @joins[written.beat].retain(join => not spare.has(join))
    if not @is_finished(written) { @joins[written.beat].push(first) }
  }
}

fn Diary.is_in_use(self, join: Join) -> Bool {
  join.slots.any(slot => {
    lines = join.look.lines[slot.from..slot.to]
    lines != ""
      and @has(slot.piece)
      and @last[slot.piece].look.includes(Look { ..join.look, lines })
  })
}

fn Diary.rejoin(edit self, earlier: Diary) {
  before = copy self
  in_use = Beat.all.filter(beat => before.pages().any(written => written.beat.is_within(beat)))
  for beat in in_use.reversed() {
    if not @last.any((piece, _) => piece.is_piece_of(beat)) { continue }
    for join in @joins_found(before.last[beat]) {
      if not (@has(beat) and @is_in_use(join)) { @add_join(beat, join) }
    }
  }

  for beat in in_use {
    whole = beat.whole() else continue
    for join in @joins_passed_on(before.last[beat]) {
      has_changed = @changed_at[beat] > @changed_at[whole]
      slots = if has_changed { without_acceptances(join.slots) } else { join.slots }
      if not @is_in_use(join) and join.slots.all(slot => slot.piece != beat) {
        @add_join(beat, Join { ..join, slots })
      }
    }
  }

  @take_back_overuse(earlier, before)
}

// A part that the `earlier` script had gives back its gains, if they'd count a line twice.
fn Diary.take_back_overuse(edit self, earlier: Diary, before: Diary) {
  overused = @takes.keys().filter(id => @is_overused(id))
  for written in before.pages() {
    if earlier.has(written.beat)
        and overused.any(id => @joined_lines(id, written) != before.joined_lines(id, written)) {
      @take_back_joins(written.beat, before)
    }
  }
}

fn Diary.hold_open(edit self, before: Diary) {
  for written in before.pages().filter(written => not before.is_finished(written)) {
    edit joins = @joins.get(written.beat) else continue
    for edit join in joins {
      if join.look == written.look and mark_of(join.slots) == accepted {
        join.slots = without_acceptances(join.slots)
      }
    }
  }
}

fn Diary.take_back_joins(edit self, beat: Beat, before: Diary) {
  _ = @joins.swap_remove(beat)
  if before.joins.get(beat) is some(joins) { @joins[beat] = joins }
}

// Returns whether any slot got the verdict.
fn Diary.judge_joins(edit self, id: Int, verdict: Verdict, piece: Beat?) -> Bool {
  before = copy self
  var is_reached = false
  for beat, edit joins in @joins {
    for edit join in joins {
      for edit slot in join.slots {
        if slot.marks.has(id) and before.reaches_slot(id, verdict, piece, beat, join.look, slot) {
          slot.marks[id] = if verdict is :accept { accepted } else { turned_down }
          is_reached = true
        }
      }
    }
  }

  is_reached
}

fn Diary.reaches_slot(
  self,
  id: Int,
  verdict: Verdict,
  piece: Beat?,
  beat: Beat,
  look: Look,
  slot: Slot,
) -> Bool {
  if verdict is :accept and look != @last[beat].look { return false }
  judged = piece else return true
  if verdict is :retake and judged == @takes[id].beat { return true }
  (named, lines) = (@last[judged].look, look.lines[slot.from..slot.to])
  is_beside = @has(judged) and @has(beat)
  if verdict is :accept {
    return beat.is_within(judged) and named.includes(Look { ..look, lines })
  }

  beat.is_within(judged)
    or (may_overlap(@takes[id].look.lines, named.lines, lines)
      and (judged.is_piece_of(beat) or not is_beside))
}

// ## Finding footage line by line

fn Diary.rule(edit self, id: Int, verdict: Verdict, judged: Beat) {
  lines = @last[judged].look.lines
  piece = if judged == @takes[id].beat { none } else { some((judged, lines)) }
  if verdict is :accept and piece is not none and not @takes[id].look.lines.contains(lines) {
    return
  }

  @rulings.retain(other => other.take_id != id or (piece is not none and other.piece != piece))
  @rulings.push(Ruling { take_id: id, verdict, revision: @revisions.size - 1, piece })
}

// The mark of the take's line `at`, in a scene that was last changed by the revision `since`.
fn Diary.mark_at(self, id: Int, at: Int, since: Int) -> Int {
  filmed = @takes[id].look.lines
  latest = @rulings.filter(ruling => ruling.take_id == id).last_where(ruling => {
    (_, lines) = ruling.piece else return true
    if ruling.verdict is :retake { return may_overlap(filmed, lines, filmed[at..at + 1]) }
    starts_of(lines, filmed)[..] is [only] and only <= at < only + lines.size
  }) else return unreviewed

  if latest.verdict is :retake { return turned_down }
  if latest.revision >= since { accepted } else { unreviewed }
}

fn Diary.is_scene(self, written: Written) -> Bool {
  whole = @last[written.beat.whole() else return true]
  @changed_at[written.beat] != @changed_at[whole.beat]
    or not whole.shows(written)
    or @places_in(whole.look.lines, written).size != 1
}

fn Diary.place_in_scene(self, scene: Written, written: Written) -> Int? {
  if written.beat == scene.beat { return 0 }
  if scene.shows(written) { @place_in(scene, written) } else { none }
}

// The scene, and then those of its pieces that have come into the script since it was changed.
fn Diary.members_of(self, scene: Written) -> List<Written> {
  [scene]
    + @last.values()
      .filter(written => written.beat.is_piece_of(scene.beat) and not @predates(written, scene))
      .sorted_by(written => written.beat.name)
}

// The member's takes, where they come in the scene, with a slot for each run of one mark.
fn Diary.filmed_slots(self, scene: Written, member: Written) -> List<Slot> {
  var slots = List<Slot>()
  for id, filmed in @takes {
    if filmed.beat != member.beat or not scene.shows(filmed) { continue }
    places = starts_of(filmed.look.lines, scene.look.lines)
    place = (if filmed.look == member.look {
      @place_in_scene(scene, member)
    } else if places.size == 1 {
      some(places[0])
    } else {
      none
    }) else continue

    marks = List.filled_by(filmed.look.lines.size, at => @mark_at(id, at, @changed_at[scene.beat]))
    var from = place
    for run in marks.chunks_by(mark => mark) {
      to = from + run.size
      if not slots.any(slot => slot.from == from and slot.to == to) {
        slots.push(Slot { piece: member.beat, from, to, marks: Map() })
      }

      for edit slot in slots {
        if slot.from == from and slot.to == to { slot.marks[id] = run[0] }
      }

      from = to
    }
  }

  slots
}

fn Diary.accepted_slot(self, written: Written) -> Slot {
  ids = @takes.keys().filter(id => @finishes(id, written))
  Slot {
    piece: written.beat,
    from: 0,
    to: written.look.lines.size,
    marks: Map.of(ids, id => (id, accepted)),
  }
}

// What's accepted for the member, alone or in its joins, where it comes in the scene.
fn Diary.accepted_slots(self, scene: Written, member: Written) -> List<Slot> {
  place = @place_in_scene(scene, member) else return []
  joins = @joins_at(member.beat).filter(join => join.slots.all(slot => slot.from < slot.to))
  ([@accepted_slot(member)] + joins.flat_map(join => join.slots))
    .filter(slot => mark_of([slot]) == accepted)
    .map(slot => Slot { ..slot, from: place + slot.from, to: place + slot.to })
}

// The scene with the best slot for each line, and one for each silent piece that isn't in the
// script.
fn Diary.best_by_line(self, scene: Written) -> Join? {
  var slots = List<Slot>()
  for beat, piece in @last {
    if @has(beat) or not @silences_in(scene).any(silent => silent.beat == beat) { continue }
    if piece.look.lines != "" or not scene.shows(piece) or @predates(piece, scene) { return none }
    slots.push(@accepted_slot(piece))
  }

  members = @members_of(scene)
  using = members.filter(member => @has(member.beat) and @is_finished(member))
  in_use = using.flat_map(member => @accepted_slots(scene, member))
  offered = members.flat_map(member => @filmed_slots(scene, member))
    + members
      .filter(member => not using.has(member))
      .flat_map(member => @accepted_slots(scene, member))

  choices = List.filled_by(scene.look.lines.size, at => {
    taken = in_use.filter(slot => slot.from <= at < slot.to)
    List
      .filled_by(offered.size, n => n)
      .filter(n => {
        offered[n].from <= at < offered[n].to and not offered[n].marks.any((id, mark) => {
          mark == accepted and taken.any(slot => slot.marks.get(id) == accepted)
        })
      })
      .min_by(n => -mark_of([offered[n]]))
  })

  var from = 0
  for run in choices.chunks_by(choice => choice) {
    unfilmed = Slot { piece: scene.beat, from: 0, to: 0, marks: Map() }
    slots.push(Slot { ..run[0].map(n => offered[n]) else unfilmed, from, to: from + run.size })
    from += run.size
  }

  Join { look: scene.look, slots }
}

fn Diary.gathered_from(self, scene: Written, written: Written) -> Join? {
  if not written.beat.is_within(scene.beat)
      or not @is_scene(scene)
      or not @last.any((piece, _) => piece.is_piece_of(scene.beat))
      or not scene.shows(written)
      or written.look.lines == ""
      or @changed_at[written.beat] > @changed_at[scene.beat]
      or @silences_in(written).any(silent => @has(silent.beat))
      or (not @silences_in(written).is_empty()
        and @joins_at(written.beat).all(join => join.slots.all(slot => slot.from < slot.to))) {
    return none
  }

  lines = written.look.lines
  slots = (try @best_by_line(scene)).slots_for(lines, try @place_in_scene(scene, written), false)
  used = slots.flat_map(slot => slot.marks.keys()).map(id => @takes[id])
  if @pages().any(
    other => other != written
      and used.any(filmed => filmed.beat == other.beat and filmed.look == other.look)
  ) {
    return none
  }

  // A whole that was only trimmed isn't joined up with a reshoot of the rest.
  pieces = @members_of(scene)[1..]
  is_trimmed = pieces.all(piece => scene.shows(piece))
    and letters(lines).any(line => pieces.all(piece => not piece.look.lines.contains(line)))
  has_a_reshoot = slots.any(slot => slot.marks.any((id, _) => @takes[id].beat != scene.beat))
  if written.beat == scene.beat and is_trimmed and has_a_reshoot { return none }

  Join { look: written.look, slots }
}

// The takes that were turned down for this part by calls that have all been withdrawn.
fn Diary.withdrawn(self, written: Written) -> Join {
  var marks = Map<Int, Int>()
  for id, filmed in @takes {
    rulings = @rulings.filter(ruling => ruling.take_id == id)
    if filmed.shows(written)
        and @verdicts.get((written.beat, id)) is some(:retake)
        and rulings.all(ruling => ruling.verdict is :accept) {
      counts =
        rulings.any(ruling => ruling.piece is none and ruling.revision >= @changed_at[written.beat])
      marks[id] = if counts { accepted } else { unreviewed }
    }
  }

  Join {
    look: written.look,
    slots: [Slot { piece: written.beat, from: 0, to: written.look.lines.size, marks }],
  }
}

fn Diary.is_better(self, written: Written, join: Join) -> Bool {
  (mark, so_far) = (mark_of(join.slots), mark_of(@best_of(written, written)))
  listed = @standing(0, written).takes
  has_more = join.slots.any(slot => slot.marks.any((id, _) => not listed.has(id)))
  mark > so_far or (mark > 0 and mark == so_far and has_more)
}

fn Diary.gather(edit self, earlier: Diary) {
  before = copy self
  for written in before.pages() {
    is_changing = earlier.has(written.beat) and earlier.last[written.beat].look != written.look
    if is_changing or before.is_finished(written) { continue }
    by_line = Beat.all.filter_map(beat => before.gathered_from(try before.last.get(beat), written))
    for join in [before.withdrawn(written)] + by_line {
      if before.is_better(written, join) { @add_join(written.beat, join) }
    }
  }

  @take_back_overuse(earlier, before)
}

// ## Harm that must never happen, whatever the rules above say

// Each finished part has an accepted take with its cast and setting. Each of its lines is in one,
// and the last verdict on that line there accepts it.
fn Diary.expect_only_accepted_lines(self) {
  for written in @pages().filter(written => @is_finished(written)) {
    fitting =
      @takes.keys().filter(id => @takes[id].look.includes(Look { ..written.look, lines: "" }))
    expect @log.any(judged => fitting.has(judged.take_id) and judged.verdict is :accept)
    for line in letters(written.look.lines) {
      expect fitting.any(id => @last_verdict(id, line) is some(:accept))
    }

    // Unless it's joined up, one take has them all.
    expect not @finished_joins(written.beat).is_empty() or fitting.any(id => {
      @takes[id].look.includes(written.look)
        and letters(written.look.lines).all(line => @last_verdict(id, line) is some(:accept))
    })
  }
}

fn Diary.last_verdict(self, id: Int, line: Str) -> Verdict? {
  @log.last_where(judged => judged.take_id == id and judged.lines.contains(line))?.verdict
}

// A take whose last verdict found a fault anywhere in it doesn't finish the part that was filmed.
fn Diary.expect_faults_to_last(self) {
  for id, filmed in @takes {
    if @log.last_where(judged => judged.take_id == id)?.finds_fault is some(true) {
      expect not @finishes(id, @last[filmed.beat])
    }
  }
}

// Splitting a finished part is allowed, and leaves both pieces finished, even if it was cut first.
fn Diary.expect_split_is_free(self, before: Diary, split: Split, pages: [Written]) {
  last_seen = before.revisions.last_where(revision => {
    revision.any(written => written.beat.is_within(split.whole))
  }) else return

  // Pieces that return may be refused if the script already has too much of q.
  (q, pieces) = (before.last[:q], pages.filter(written => written.beat.is_piece_of(:q)))
  is_too_long = pieces.any(written => written.look.lines == "")
    and pieces.sum(written => written.eighths) > q.eighths + 1
  if not @has(split.first)
      and before.last.has(split.first)
      and (is_too_long or uses_a_line_twice(q.look, pieces)) {
    return
  }

  // So may any, if a take of repeated lines could be in either of two places. README.md says so.
  joins = before.joins_at(:q)
  if not @has(split.first)
      and repeats_a_line(q.look.lines)
      and (joins.size > 1 or (joins.size == 1 and before.last.has(split.first))) {
    return
  }

  // Pieces that have been back since their cut whole was are only being changed.
  last_back = max(before.joined_at(split.first), before.joined_at(split.second))
  if not before.has(split.whole) and last_back > before.joined_at(split.whole) { return }

  // Another split may have taken a cut part's place, and be using its footage.
  if (before.has(split.whole) or before.pages().all(written => written.beat == :a))
      and before.is_finished(before.last[split.whole])
      and last_seen.all(written => not written.beat.is_piece_of(split.whole)) {
    expect @has(split.first)
      and @is_finished(@last[split.first])
      and @is_finished(@last[split.second])
  }
}

// Undoing a split leaves the whole finished, if its pieces were, and have all of its lines.
fn Diary.expect_undoing_is_free(self, before: Diary, whole: Written) {
  pieces = before.pages().filter(written => written.beat.is_piece_of(whole.beat))
  if before.revisions.all(pages => pages.all(written => written.look.lines != ""))
      and pieces.map(written => written.look.lines).join("") == whole.look.lines
      and pieces.all(written => whole.shows(written) and before.is_finished(written)) {
    expect @has(whole.beat) and @is_finished(whole)
  }
}

// ## Playing a story

fn Diary.send(edit self, request: Request, take outcome: Diary?, if_refused: Int = 400) {
  status = if outcome is none { if_refused } else { 201 }
  open = @pages().filter(written => not @is_finished(written))
  if take outcome is some(next) { self = next }
  if request is :report(_, _) | :review(_, :retake, _) {
    expect not open.any(written => @is_finished(written))
  }

  @expect_only_accepted_lines()
  @expect_faults_to_last()
  @steps.push(Step { request, status, view: @view() })
}

fn Diary.issue(edit self, pages: List<Written>) {
  scenes = List.filled_by(pages.size, at => pages[at].as_scene(at))
  @send(:revise(based_on: @revisions.size - 1, scenes: scenes), @revised(pages))
}

fn Diary.judge(edit self, id: Int, verdict: Verdict, piece: Beat?) {
  request = Request.review(take_id: id, verdict: verdict, piece: piece?.name)
  judged = piece else @takes[id].beat
  if_refused = if judged.is_within(@takes[id].beat) { 409 } else { 400 }
  @send(request, @reviewed(id, verdict, piece), if_refused)
}

fn pick<T: Copy>(items: [T], n: u8) -> T? {
  if items.is_empty() { none } else { items[Int(n) % items.size] }
}

fn Written.changed(self, change: Change) -> Written {
  var next = copy self
  edit look = next.look
  match change {
    :recast => look.actors = if look.actors == "CAN" { "İPEK CAN" } else { "CAN" }
    :relocate => look.location = if look.location == "VAPUR" { "YALI" } else { "VAPUR" }
    :rewrite => look.lines = if look.lines.ends_with("x") {
      look.lines.trim_suffix("x")
    } else {
      look.lines + "x"
    }
    :lengthen => next.eighths = if @eighths > 8 { @eighths - 8 } else { @eighths + 8 }
    :first_half => look.lines = "ab"
    :all_lines => look.lines = "abcd"
  }

  next
}

fn Diary.act(edit self, action: Action) {
  before = copy self
  var pages = @pages()
  match action {
    :split(split, n) => {
      whole = before.last.get(split.whole) else return
      at = (Int(n) + whole.look.lines.size / 2) % (whole.look.lines.size + 1)
      pages.retain(written => not written.beat.is_within(split.whole))
      for (beat, lines) in [
        (split.first, whole.look.lines[..at]),
        (split.second, whole.look.lines[at..]),
      ] {
        pages.push(Written {
          beat,
          look: Look { ..whole.look, lines },
          eighths: whole.eighths.ceil_div(2),
          names_whole: true,
        })
      }

      // Now and then, the pieces come to much more than their whole.
      if n >= 224 {
        pages[pages.size - 1].eighths += 8
        return @issue(pages)
      }

      @issue(pages)
      if before.pages()
          .all(written => written.beat == :a or written.beat.whole() == split.whole.whole()) {
        @expect_split_is_free(before, split, pages)
      }
    }
    :undo(split) => {
      whole = before.last.get(split.whole) else return
      if @has(whole.beat) { return }
      @issue(pages.filter(written => not written.beat.is_piece_of(whole.beat)) + [whole])
      if split.whole is :q { @expect_undoing_is_free(before, whole) }
    }
    :change(n, change) => {
      chosen = pick(pages, n) else return
      @issue(pages.map(written => if written == chosen {
        written.changed(change)
      } else {
        written
      }))
    }
    :cut(n) => @issue(pages.filter(written => written != pick(pages, n)))
    :bring_back(beat, names_whole) => if not @has(beat) and before.last.get(beat) is some(written) {
      @issue(pages + [Written { ..written, names_whole }])
    }
    :reorder => {
      @issue(pages.reversed())
      expect @pages() == pages.reversed()
      expect pages.all(
        written => @standing(0, written).status == before.standing(0, written).status
      )
    }
    :film(n, age) => {
      revision = @revisions.size - 1 - Int(age) % (@revisions.size - 1)
      on_set = before.revisions[revision]
      filmed = pick(on_set, n) else return
      var next = copy self
      next.takes[@takes.size + 1] = filmed
      next.rejoin(self)
      next.gather(self)
      next.hold_open(self)
      @send(:report(revision: revision, filmed: filmed.as_scene(Int(n) % on_set.size)), next)
    }
    :judge(n, verdict) => @judge(pick(@takes.keys(), n) else return, verdict, none)
    :judge_piece(n, verdict, piece) => {
      id = pick(@takes.keys(), n) else return
      @judge(id, verdict, pick(@last.keys().reversed(), piece))
    }
    :film_apart(n) => for at, written in pages {
      if written.beat.whole() is none or @is_finished(written) { continue }
      @act(:film(u8(at), 0))
      if Int(n) % 8 != at { @judge(@takes.size, :accept, none) }
    }
    :accept_each(n) => {
      id = pick(@takes.keys(), n) else return
      for written in pages.filter(written => written.beat.is_piece_of(before.takes[id].beat)) {
        @judge(id, :accept, written.beat)
      }
    }
  }
}

// Returns each request of a story that begins with q written and filmed, and how it should end.
pub fn play(dialogue: Dialogue, actions: [Action]) -> List<Step> {
  var diary = Diary {}
  diary.issue([
    Written { beat: :q, look: Look { lines: dialogue.lines }, eighths: 8 },
    Written { beat: :a, look: Look { lines: "yz" }, eighths: 3 },
  ])
  diary.act(:film(0, 0))
  for action in actions { diary.act(action) }

  diary.steps
}

// Generated lists are mostly short. This draws a long one, with many splits and verdicts.
pub fn long_story(seed: u64, length: Int, films_apart: Bool = false) -> List<Action> {
  var rng = random.new(seed)
  List.filled_by(length, _ => {
    (n, m) = (u8(rng.below(256)), u8(rng.below(256)))
    split = Split.all[Int(m) % Split.all.size]

    // Most verdicts are on the first take, so that they meet.
    take_n = if rng.below(3) == 0 { n } else { 0 }
    verdict: Verdict = if rng.below(2) == 0 { :accept } else { :retake }
    match rng.below(if films_apart { 26 } else { 20 }) {
      0..=2 => :split(split, 0)
      3..=4 => :split(split, n)
      5..=7 => :undo(split)
      8..=9 => :change(n, Change.all[Int(m) % Change.all.size])
      10 => if m < 128 { :cut(n) } else { :reorder }
      11 => :bring_back(Beat.all[Int(n) % Beat.all.size], m < 128)
      12 => :film(n, if m < 128 { 0 } else { m })
      13..=14 => :judge(take_n, verdict)
      15..=17 => :judge_piece(take_n, verdict, m)
      18..=19 => :accept_each(take_n)
      20..=23 => :film_apart(n)
      else => :judge(n, verdict)
    }
  })
}
