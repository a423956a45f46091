// Compares the board with a diary, which keeps every revision and every verdict, and works out the
// open parts from those each time that it's asked.
import ./board { Take, Verdict }
import ./samples { name, part, scene }
import ./script { Script }

type Beat = a | b

table Version | location: Str | actors: Str | line: Str | eighths: Eighths {
  first       | "YALI"        | "İPEK CAN"  | "Gitme."  | 3
  longer      | "YALI"        | "İPEK CAN"  | "Gitme."  | 5
  recast      | "YALI"        | "CAN"       | "Gitme."  | 3
  relocated   | "VAPUR"       | "İPEK CAN"  | "Gitme."  | 3
  rewritten   | "YALI"        | "İPEK CAN"  | "Git."    | 3
}

fn Version.looks_like(self, other: Version) -> Bool {
  @location == other.location and @actors == other.actors and @line == other.line
}

type Action = write(Beat, Version) | cut(Beat) | reorder | film(Beat, u8) | judge(u8, Verdict)

data Written { beat: Beat, version: Version }
data Judged { take_id: Int, verdict: Verdict, revision: Int }

data Diary {
  revisions: List<List<Written>>,
  takes: List<Written> = [],
  verdicts: List<Judged> = [],
}

fn Diary.pages(self) -> List<Written> { @revisions[@revisions.size - 1] }

// Some take's last verdict accepts it, and the part has looked like that take ever since.
fn Diary.is_finished(self, beat: Beat) -> Bool {
  any id, filmed in @takes {
    filmed.beat == beat
      and @verdicts.last_where(judged => judged.take_id == id) is some(last)
      and last.verdict is :accept
      and every revision in last.revision..@revisions.size {
        @version_at(beat, revision).looks_like(filmed.version)
      }
  }
}

// A part that's cut stays as it was last written.
fn Diary.version_at(self, beat: Beat, revision: Int) -> Version {
  for pages in reverse @revisions[..revision + 1] {
    if pages.first_where(written => written.beat == beat) is some(found) { return found.version }
  }

  panic("a part is written before it is filmed")
}

fn script_of(pages: [Written]) -> Script {
  Script.of(List.filled_by(pages.size, at => {
    Written { beat, version } = pages[at]
    scene("{at}", version.location, [
      part(beat.name, version.eighths, version.actors.words().list(), [version.line]),
    ])
  }))
}

fn act(edit board: Board, edit diary: Diary, action: Action) {
  var pages = diary.pages()
  match action {
    :write(beat, version) => {
      pages.retain(written => written.beat != beat)
      pages.push(Written { beat, version })
    }
    :cut(beat) => pages.retain(written => written.beat != beat)
    :reorder => pages.reverse()
    :film(beat, pick) => {
      on_set = diary.revisions[Int(pick) % diary.revisions.size]
      filmed = on_set.first_where(written => written.beat == beat) else return
      footage = Take {
        id: diary.takes.size,
        part: beat.name,
        content: script_of([filmed]).parts[0].content,
      }

      var takes = copy board.takes
      takes[footage.id] = footage
      board = Board.restore(board.script, board.work, takes) else panic("only the takes differ")
      diary.takes.push(filmed)
      return
    }
    :judge(pick, verdict) => {
      take_id = Int(pick) % diary.takes.size
      (filmed, revision) = (diary.takes[take_id], diary.revisions.size - 1)
      if verdict is :accept
          and not diary.version_at(filmed.beat, revision).looks_like(filmed.version) {
        expect board.review(take_id, verdict) fails :outdated_take
      } else {
        board.review(take_id, verdict)
        diary.verdicts.push(Judged { take_id, verdict, revision })
      }

      return
    }
  }

  board.revise(script_of(pages))
  diary.revisions.push(pages)
}

fn expect_listed(listed: Map<Name, Owed>, under: Str, open: [Written]) {
  expect listed.has(name(under)) == not open.is_empty()
  if listed.get(name(under)) is some(owed) {
    expect owed.parts.join(" ") == open.map(written => written.beat.name).join(" ")
    expect owed.open == open.sum(written => written.version.eighths)
  }
}

test "the remaining work agrees with a diary" (actions: List<Action>) {
  var board = Board(), diary = Diary { revisions: [[]] }
  opening: List<Action> = [
    :write(:a, :first),
    :write(:b, :first),
    :film(:a, 2),
    :film(:b, 2),
    :judge(0, :accept),
  ]
  for action in opening + actions {
    act(edit board, edit diary, action)

    left = remaining(board)
    open = diary.pages().filter(written => not diary.is_finished(written.beat))
    expect left.eighths.length == diary.pages().sum(written => written.version.eighths)
    expect left.eighths.open == open.sum(written => written.version.eighths)
    for location in ["YALI", "VAPUR"] {
      expect_listed(
        left.by_location,
        location,
        open.filter(written => written.version.location == location),
      )
    }

    for actor in ["İPEK", "CAN"] {
      expect_listed(
        left.by_actor,
        actor,
        open.filter(written => written.version.actors.contains(actor)),
      )
    }
  }
}
