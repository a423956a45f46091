// What an episode that an older release saved goes through, once.
part of board

// Gives the board the work that this release would have found, and takes away what it can tell was
// footage of another place.
pub fn Board.upgrade(edit self) {
  placings = @placings_in(@script)
  for id in @work.keys() {
    whole = @work[id].origin?.whole else continue
    (lines, run) = (@work[whole].content.dialogue, @work[id].content.dialogue)
    if run.is_empty() or @work[id].placing.clear_start(lines, run) is not none { continue }

    saved = @work[id].placing.start()
    is_as_saved = placings.get(id) is some(:settled(found, _)) and found == saved
    start = @first_joined_at(id, whole) else if is_as_saved { saved } else { continue }
    @work[id].placing = Placing.settled_at(start, lines, run)
    if @joins.get(id) is some(known) {
      @joins[id] = known.filter(join => not @is_misplaced(join, id, whole))
    }
  }

  @joins = @joined_both_ways(@joins)
}

// Where the piece `id` was when it first joined up into `whole`. Its start may have moved since.
fn Board.first_joined_at(self, id: PartId, whole: PartId) -> Int? {
  content = @work[whole].content
  stretches = joins_of(whole, content, @joins).flat_map(join => join.stretches)
  stretches.first_where(
    stretch => stretch.piece == id and stretch.of(content) == @work[id].content
  )?.from
}

// Whether the piece `id` has this from a piece that was beside it, and not from its own place.
fn Board.is_misplaced(self, join: Join, id: PartId, whole: PartId) -> Bool {
  piece = @work[id]
  of_whole = @joins.get(whole) else return false
  join.content == piece.content
    and join.stretches.any(stretch => stretch.piece != id and piece.has_met(@work[stretch.piece]))
    and not of_whole.any(
      other => other.narrowed_to(piece.content, piece.placing) is some(own)
        and own.has_the_pieces_of(join)
    )
}
