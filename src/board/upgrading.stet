// What an episode that an older release saved goes through, once.
part of board

// Gives the board the work that this release would have found, and takes away what it can tell was
// footage of another place.
pub fn Board.upgrade(edit self) {
  placings = @placings_in(@script)
  for id in @work.keys() {
    whole = @work[id].origin?.whole else continue
    (lines, run) = (@work[whole].content.dialogue, @work[id].content.dialogue)
    if run.is_empty() or @work[id].start_among(lines, run) is not none { continue }

    is_as_saved = placings.get(id) is some(placing)
      and placing.start == @work[id].start
      and placing.lines_after is not none
    start = @first_joined_at(id, whole) else if is_as_saved { @work[id].start } else { continue }
    lines_after = lines.size - start - run.size
    @work[id].start = start
    @work[id].lines_after = lines_after
    if @joins.get(id) is some(known) {
      @joins[id] = known.filter(join => not @is_misplaced(join, id, whole))
    }
  }

  @joins = @joined_both_ways(@joins)
}

// Where the piece `id` was when it first joined up into `whole`. Its start may have moved since.
fn Board.first_joined_at(self, id: PartId, whole: PartId) -> Int? {
  content = @work[whole].content
  stretches = joins_of(whole, content, @joins).flat_map(join => join.stretches)
  stretches.first_where(
    stretch => stretch.piece == id and stretch.of(content) == @work[id].content
  )?.from
}

// Whether the piece `id` has this from a piece that was beside it, and not from its own place.
fn Board.is_misplaced(self, join: Join, id: PartId, whole: PartId) -> Bool {
  piece = @work[id]
  of_whole = @joins.get(whole) else return false
  join.content == piece.content
    and join.stretches.any(stretch => stretch.piece != id and piece.has_met(@work[stretch.piece]))
    and not of_whole.any(
      other => other.narrowed_to(piece) is some(own) and own.has_the_pieces_of(join)
    )
}
