// What a revision does to the board, in order: it credits wholes with their pieces
// (crediting.stet), carries each part's work over (carrying.stet), and keeps that unless it's
// refused (refusing.stet).
part of board

pub fn Board.revise(edit self, script: Script) {
  claim identical(@takes, old @takes) and identical(@rulings, old @rulings)
  claim if succeeds { identical(@script, script) } else { identical(self, old self) }

  // A revision is accepted if its splits are fair, and only if they're within these limits.
  claim if is_fair(old self, script) { succeeds }
  claim if succeeds { counts_no_line_twice(self) }
  claim if succeeds {
    every part in script.parts {
      names_its_whole(old self, part) and has_room(old self, part, script, @work)
    }
  }

  // It calls no footage accepted that wasn't before.
  claim accepts_nothing_new(old @work, @work)
    and relies_only_on_work_or_rulings(@work, @rulings, old @joins, @joins)
  claim if marks_fit(old self) { marks_fit(self) }

  // A part that stays in the script is open if its cast, setting or lines change.
  claim every part in script.parts {
    if succeeds and (old @script).has(part.id) and not is_tracked(old @work, part) {
      not @is_finished(part)
    }
  }

  // Only renumbering or moving parts finishes none of them.
  claim every part in script.parts {
    if succeeds and only_moves(old @script, script) and @is_finished(part) {
      (old self).is_finished(part)
    }
  }

  // A finished part that isn't changed stays finished, even as it's cut or returns.
  claim every part: Part {
    if (old self).is_finished(part) and is_left_unchanged(part, script) { @is_finished(part) }
  }

  // The work on a part that has nothing to do with a split is kept as it was while it's cut, and
  // is all that it has when it returns.
  claim every id: PartId {
    if is_plain(old @work, id) and not mentions(script, id) { is_left_alone(old self, self, id) }
  }

  claim every part in script.parts {
    if succeeds and is_plain(old @work, part.id) {
      @is_finished(part) == (old self).is_finished(part)
    }
  }

  // Splitting a part keeps its work, and so does undoing a split.
  claim every piece in script.parts {
    every whole in (old @script).parts {
      if succeeds
          and (old self).is_finished(whole)
          and is_cut_from(whole, piece)
          and not (old @script).has(piece.id) {
        @is_finished(piece)
      }
    }
  }

  claim every whole in script.parts {
    every take_id: TakeId {
      if succeeds
          and is_tracked(old @work, whole)
          and not (old @script).has(whole.id)
          and is_accepted_in_pieces(old self, whole.id, take_id) {
        @is_finished(whole)
      }
    }
  }

  credited = @credited_work()
  earlier = replace(edit @work, credited)
  spec between = self
  proof crediting_keeps_a_script_fair(old self, between, script)
  @carry_work_to(script) catch flaw {
    @work = earlier
    fail flaw
  }

  proof revising_accepts_nothing_new(old self, between, script, self)
  proof revising_keeps_marks_fitting(old self, between, script, self)
  prove every part in script.parts {
    names_its_whole(old self, part) and has_room(old self, part, script, @work)
  }

  prove every part in script.parts {
    if ((old @script).has(part.id) and not is_tracked(old @work, part))
        or is_plain(old @work, part.id) {
      @is_finished(part) == (old self).is_finished(part)
    }
  } by {
    own_work_is_kept(old self, between, script, self, part)
  }

  prove every part in script.parts {
    if only_moves(old @script, script) and @is_finished(part) { (old self).is_finished(part) }
  } by {
    moved_part_gains_nothing(old self, between, script, self, part)
  }

  prove every part: Part {
    if (old self).is_finished(part) and is_left_unchanged(part, script) { @is_finished(part) }
  } by {
    finished_stays_finished(old self, between, script, self, part)
  }

  prove every id: PartId {
    if is_plain(old @work, id) and not mentions(script, id) { is_left_alone(old self, self, id) }
  } by {
    plain_stays_plain(old self, between, script, self, id)
  }

  prove every piece in script.parts {
    every whole in (old @script).parts {
      if (old self).is_finished(whole)
          and is_cut_from(whole, piece)
          and not (old @script).has(piece.id) {
        @is_finished(piece)
      }
    }
  } by {
    piece_of_finished_is_finished(old self, between, script, self, whole, piece)
  }

  prove every whole in script.parts {
    every take_id: TakeId {
      if is_tracked(old @work, whole)
          and not (old @script).has(whole.id)
          and is_accepted_in_pieces(old self, whole.id, take_id) {
        @is_finished(whole)
      }
    }
  } by {
    credited_whole_is_finished(old self, between, script, self, whole, take_id)
  }
}

fn Board.carry_work_to(edit self, script: Script) {
  claim if succeeds {
    identical(@script, script)
      and identical(@rulings, old @rulings)
      and is_revised(old self, script, self)
      and relies_only_on_work_or_rulings(@work, @rulings, old @joins, @joins)
  } else {
    identical(self, old self)
  }

  claim if is_fair(old self, script) { succeeds }
  claim if succeeds { counts_no_line_twice(self) }
  claim if succeeds {
    every part in script.parts {
      names_its_whole(old self, part) and has_room(old self, part, script, @work)
    }
  }

  for part in script.parts { @check_split(part) }

  placings = @placings_in(script)
  var work = copy @work
  for at, part in script.parts {
    invariant every done in script.parts[..at] {
      work.get(done.id) is some(carried) and is_carried(self, done, carried)
    }

    invariant every id: PartId { script.has(id) or identical(work.get(id), @work.get(id)) }

    var next = @work_for(part)
    if placings.get(part.id) is some(placing) { next.placing = placing }

    work[part.id] = next
  }

  proof fair_splits_use_no_line_twice(self, script, work)
  proof fair_splits_have_room(self, script, work)
  check_footage(script, work, @takes)
  @check_heirs(script, work)
  @check_lengths(script, work)
  @check_returns(script, work)

  joins = @joins_after_revision(script, work)
  if overused_takes(script, work, joins, @takes).first() is some(id) {
    fail Flaw.footage_used_twice(@takes[id].part)
  }

  @revision += 1
  @joins = joins
  @work = work
  @script = script
}
