// The verdicts that stand on each take. Unlike a part's, they outlast any change to the script.
part of board

// A verdict on all of a take, or else on a `piece`. That had `size` lines, and they first come at
// the take's line `start`, unless it had been rewritten. `revision` was the latest at the time.
pub data Ruling { verdict: Verdict, revision: Int, piece: PartId?, start: Int?, size: Int }
pub Ruling is Json

// Each take's are in the order that they were given.
pub type Rulings = Map<TakeId, List<Ruling>>

// The rulings on this take, once it has had this verdict. One on a piece replaces the last on that
// piece, if it has the same lines, so accepting it withdraws a retake.
fn Board.rulings_after(self, take_id: TakeId, verdict: Verdict, piece: PartId?) -> List<Ruling> {
  claim if has_an_acceptance(some(result)) {
    may_rely_on(take_id, verdict, piece, take_id, has_an_acceptance(@rulings.get(take_id)))
  }

  footage = @takes[take_id]
  judged: PartId = piece else footage.part
  if judged == footage.part {
    return [Ruling { verdict, revision: @revision, piece: none, start: none, size: 0 }]
  }

  lines = @work[judged].content.dialogue
  start = find_run(footage.content.dialogue, lines)
  var rulings: List<Ruling> = @rulings.get(take_id) else []
  if verdict is :accept and start is none { return rulings }

  rulings.retain(other => (other.piece, other.start, other.size) != (piece, start, lines.size))
  rulings.push(Ruling { verdict, revision: @revision, piece, start, size: lines.size })
  rulings
}

// How far each line of this take has got, if only acceptances from the revision `since` count.
fn Take.stages(self, rulings: [Ruling], since: Int) -> List<Stage> {
  claim has_an_acceptance(some(rulings)) or every stage in result { stage is not :accepted }

  lines = @content.dialogue
  var stages = List.filled(lines.size, Stage.unreviewed)
  for ruling in rulings {
    start = ruling.start else 0
    run = lines[start..start + if ruling.start is none { 0 } else { ruling.size }]
    match ruling.verdict {
      // A fault in a silent or rewritten piece could be anywhere, and any other wherever its words
      // are.
      :retake => {
        faulty = Set.of(run)
        for at, line in lines {
          if run.is_empty() or faulty.has(line) { stages[at] = :turned_down }
        }
      }
      :accept => if ruling.piece is none or only_start(lines, run) is not none {
        end = if ruling.piece is none { lines.size } else { start + run.size }
        for at in start..end {
          stages[at] = if ruling.revision >= since { :accepted } else { :unreviewed }
        }
      }
    }
  }

  stages
}
