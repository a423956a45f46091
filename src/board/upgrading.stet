// What an episode that an older release saved goes through, once.
part of board

// Gives the board the work that this release would have found, and takes away what it can tell was
// footage of another place.
pub fn Board.upgrade(edit self) {
  placings = @placings_in(@script)
  for id in @work.keys() {
    whole = @work[id].origin?.whole else continue
    (lines, run) = (@work[whole].content.dialogue, @work[id].content.dialogue)
    if run.is_empty() or @work[id].start_among(lines, run) is not none { continue }

    // Pieces that have been side by side are from different places.
    if edit @joins.get(id) is some(known) {
      known.retain(join => {
        join.stretches.all(stretch => {
          stretch.from == stretch.to
            or stretch.piece == id
            or not @work[id].has_met(@work[stretch.piece])
        })
      })
    }

    placing = placings.get(id)
    start = @first_joined_at(id, whole)
      else if placing?.start == @work[id].start and placing?.lines_after is not none {
        @work[id].start
      } else {
        continue
      }

    lines_after = lines.size - start - run.size
    @work[id].start = start
    @work[id].lines_after = lines_after
  }

  @joins = @refreshed(@joins)
}

// Where the piece `id` was when it first joined up into `whole`. Its start may have moved since.
fn Board.first_joined_at(self, id: PartId, whole: PartId) -> Int? {
  content = @work[whole].content
  stretches = joins_of(whole, content, @joins).flat_map(join => join.stretches)
  stretches.first_where(
    stretch => stretch.piece == id and stretch.of(content) == @work[id].content
  )?.from
}
