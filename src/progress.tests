// Compares the board with the diary in diary.tests, after each request.
import json
import ./board { Take }
import ./diary { Action, Change, Dialogue, Request, View }
import ./script { Script }

pub fn send(edit board: Board, request: Request) {
  match request {
    :revise(_, scenes) => board.revise(Script.of(scenes))
    :report(_, filmed) => {
      shot = filmed.part(filmed.parts[0])
      var takes = copy board.takes
      takes[takes.size + 1] = Take { id: takes.size + 1, part: shot.id, content: shot.content }
      board = Board.restore(
        board.revision, board.script, board.work, board.joins, takes, board.rulings,
      ) else panic("only the takes differ")
      board.match_new_takes()
    }
    :review(id, verdict, piece) => board.review(id, verdict, piece)
  }
}

fn expect_agreement(dialogue: Dialogue, actions: [Action]) {
  var board = Board()
  for step in diary.play(dialogue, actions) {
    is_allowed = {
      send(edit board, step.request)
      true
    } catch _ {
      false
    }

    expect is_allowed == (step.status == 201)
    expect step.view == View {
      parts: json.decode<List<diary.Standing>>(json.encode(standings(board))),
      remaining: json.decode<diary.Remaining>(json.encode(remaining(board))),
    }
  }
}

test "the remaining work agrees with a diary" (dialogue: Dialogue, actions: List<Action>) {
  set_time_limit(120s)
  expect_agreement(dialogue, actions)
}

test "the diary agrees after a long run of splits and verdicts" (dialogue: Dialogue, seed: u64) {
  set_time_limit(120s)
  expect_agreement(dialogue, diary.long_story(seed, 60))
}

test "the diary agrees when pieces are often filmed apart" (dialogue: Dialogue, seed: u64) {
  set_time_limit(120s)
  expect_agreement(dialogue, diary.long_story(seed, 40, films_apart: true))
}

test "the diary agrees whatever becomes of a piece that was turned down" {
  expect_agreement(each(Dialogue.all), [
    :judge(0, :accept),
    :split(:usual, u8(each(0..5))),
    :judge_piece(0, :retake, u8(each(0, 1))),
    :change(u8(each(1, 2)), each(Change.all)),
    :undo(:usual),
  ])
}

test "the diary agrees whatever comes between undoing a split and making it again" {
  expect_agreement(each(Dialogue.all), [
    :judge(0, :accept),
    :split(:usual, 0),
    :undo(:usual),
    each(:reorder, :cut(1), :split(:other, 0), :change(1, :lengthen), :change(1, :recast)),
    :split(:usual, u8(each(0..5))),
  ])
}

test "the diary agrees when a cut piece is split beside the pieces that replaced it" {
  expect_agreement(:plain, [
    :judge(0, :accept),
    :split(:usual, 0),
    :split(:other, 0),
    :split(:nested, 0),
  ])
}

test "the diary agrees when a leftover piece is turned down beside a whole split" {
  expect_agreement(:repeating, diary.long_story(10, 60))
}

test "the diary agrees when a retake reaches a cut piece that was once silent" {
  expect_agreement(:plain, [
    :split(:other, 3),
    :split(:other, 1),
    :split(:usual, 0),
    :judge(0, :retake),
    :accept_each(0),
    :undo(:usual),
  ])
}

test "the diary agrees when old pages of a piece show its own pieces, but not it" {
  expect_agreement(:plain, diary.long_story(1098, 40, films_apart: true))
}

test "the diary agrees when a piece's id is used again, or a silent piece is split with no room" {
  expect_agreement(:plain, diary.long_story(each(1958, 3221, 6482), 40, films_apart: true))
  expect_agreement(:silent, diary.long_story(9325, 40, films_apart: true))
}

test "the diary agrees when pieces with the same lines are filmed in different places" {
  expect_agreement(:repeating, diary.long_story(each(126, 134, 698, 1613), 40, films_apart: true))
}

// The diary expects each part to keep its status when the script is put in another order.
fn expect_moving_is_free(dialogue: Dialogue, seed: u64) {
  story = diary.long_story(seed, 40, films_apart: true)
  expect_agreement(dialogue, story.flat_map(action => [action, Action.reorder]))
}

test "moving parts after each step of a story changes no status" (dialogue: Dialogue, seed: u64) {
  set_time_limit(120s)
  expect_moving_is_free(dialogue, seed)
}

test "moving parts changes no status in the stories where it once finished a part" {
  set_time_limit(120s)
  expect_moving_is_free(:plain, each(64, 349, 797, 991, 1798, 1881, 1984))
}
