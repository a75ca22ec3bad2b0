// Trying an extra clue, and counting those that hold.
part of work

pub fn Work.try_repair(edit self, puzzle: Board, extra: Clue) -> Verdict {
  claim result == judge(puzzle, extra)
  claim if result is :mended(_) { @repairs.has(extra) } else { @repairs == old @repairs }
  claim every repair in @repairs { repair == extra or (old @repairs).has(repair) }
  claim if has_no_repeats(old @repairs) { has_no_repeats(@repairs) }
  claim @marks == old @marks and @is_surveyed == old @is_surveyed
  claim loses_only(
    old self,
    self,
    :clean_repair,
    result is not :mended(_) and old @stage() != :mended,
  )

  // Looking for another repair never costs a repair or a star.
  claim every earlier in old @repairs { @repairs.has(earlier) }
  claim every star: Star {
    if old @has_earned(star) { @has_earned(star) }
  }

  outcome = judge(puzzle, extra)
  if outcome is :mended(_) {
    if not @repairs.has(extra) { @repairs.push(extra) }
  } else if @stage() != :mended {
    @has_failed_repair = true
  }

  outcome
}

// This is why the receipt can tell that every repair has been found by counting them.
pub proof fn full_count_has_every_repair(found: [Clue], puzzle: Board) {
  require are_different_repairs(found, puzzle)
  claim found.size <= puzzle.repairs.size
  claim (found.size == puzzle.repairs.size) == every repair in puzzle.repairs { found.has(repair) }

  pigeonhole(found, it => it, puzzle.repairs)
  if every repair in puzzle.repairs { found.has(repair) } {
    pigeonhole(puzzle.repairs, it => it, found)
  }
}
