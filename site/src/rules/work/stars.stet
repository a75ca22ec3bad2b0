// A job's three stars, and the price of a hint. A check and a repair charge for themselves.
part of work

pub table Star | title: Str {
  clean_survey | "Marks right first time"
  clean_repair | "Repair right first time"
  unaided      | "No hints"
}

pub fn Work.has_lost(self, star: Star) -> Bool {
  match star {
    :clean_survey => @has_failed_check
    :clean_repair => @has_failed_repair
    :unaided => @has_had_help
  }
}

pub fn Work.has_earned(self, star: Star) -> Bool {
  claim result == (@is_surveyed and @repairs.size >= 1 and not @has_lost(star))

  @stage() == :mended and not @has_lost(star)
}

pub fn Work.stars(self) -> Int { Star.all.count(star => @has_earned(star)) }

// Help is free once the puzzle is mended. There's none to pay for while the paper is down.
pub fn Work.take_help(edit self) {
  claim identical(self, Work { ..old self, has_had_help: @has_had_help })
  claim loses_only(old self, self, :unaided, old @stage() != :mended and not old @is_tracing())
  claim every star: Star {
    if old @has_earned(star) { @has_earned(star) }
  }

  if @stage() != :mended and not @is_tracing() { @has_had_help = true }
}
