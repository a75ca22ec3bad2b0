// Lists the answers of a puzzle, by a search that's proved to miss none.
import ./clue { Shading, count_shaded }

// A clue with its geometry worked out: exactly `count` of `squares` are shaded.
pub data Quota { squares: List<Size>, count: Int }

pub fn meets_all(quotas: [Quota], size: Size, shading: [Bool]) -> Bool {
  shading.size == size and quotas.all(quota => count_shaded(quota.squares, shading) == quota.count)
}

pub spec fn are_distinct(shadings: [Shading]) -> Bool {
  every later in 0..shadings.size {
    every earlier in 0..later { shadings[earlier] != shadings[later] }
  }
}

// The shadings of `size` squares that meet every quota. The search stops early once it has found
// more than `limit`, and otherwise the list is complete.
pub fn solve(quotas: [Quota], size: Size, limit: Size) -> List<Shading> {
  claim every answer in result { meets_all(quotas, size, answer) }
  claim are_distinct(result)
  claim if result.size <= limit {
    every shading: Shading {
      if meets_all(quotas, size, shading) { result.has(shading) }
    }
  }

  nothing_decided: List<Bool?> = List.filled(size, none)
  completions(quotas, limit, nothing_decided).sorted()
}

// The answers that agree with `partial`, in which a square that's still open is none.
fn completions(quotas: [Quota], limit: Size, partial: [Bool?]) -> List<Shading> {
  decreases partial.count(choice => choice is none)
  claim every answer in result {
    meets_all(quotas, partial.size, answer) and agrees(answer, partial)
  }

  claim are_distinct(result)
  claim if result.size <= limit {
    every shading: Shading {
      if meets_all(quotas, partial.size, shading) and agrees(shading, partial) {
        result.has(shading)
      }
    }
  }

  if quotas.first_where(quota => slack(quota, partial) < 0) is some(missed) {
    prove every shading: Shading {
      if agrees(shading, partial) { count_shaded(missed.squares, shading) != missed.count }
    } by {
      count_is_bounded(missed.squares, partial, shading)
    }

    return []
  }

  square = square_to_try(quotas, partial) else {
    finished = partial.map(choice => choice == true)
    return if meets_all(quotas, partial.size, finished) { [finished] } else { [] }
  }

  when_clear = completions(quotas, limit, deciding(partial, square, false))
  if when_clear.size > limit { return when_clear }
  when_clear + completions(quotas, limit, deciding(partial, square, true))
}

fn deciding(partial: [Bool?], square: Size, is_shaded: Bool) -> List<Bool?> {
  var next = partial.list()
  next[square] = is_shaded
  next
}

// Any open square would give the same answers. One from the tightest quota gives them far sooner,
// since a wrong choice there soon fails.
fn square_to_try(quotas: [Quota], partial: [Bool?]) -> Size? {
  claim if result is some(square) {
    is_open(square, partial)
  } else {
    every choice in partial { choice is not none }
  }

  var best: Size = try partial.find_where(choice => choice is none)
  var tightest = (Int.max_value(), 0)
  for quota in quotas {
    square = quota.squares.first_where(it => is_open(it, partial)) else continue
    looseness = (slack(quota, partial), quota.squares.count(it => is_open(it, partial)))
    if looseness < tightest { (best, tightest) = (square, looseness) }
  }

  best
}

fn is_open(square: Size, partial: [Bool?]) -> Bool {
  square < partial.size and partial[square] is none
}

// This is 0 if the quota's open squares must all go one way, and less if it can't be met.
fn slack(quota: Quota, partial: [Bool?]) -> Int {
  min(
    quota.count - least_shaded(quota.squares, partial),
    most_shaded(quota.squares, partial) - quota.count,
  )
}

fn least_shaded(squares: [Size], partial: [Bool?]) -> Int {
  squares.count(square => square < partial.size and partial[square] == true)
}

fn most_shaded(squares: [Size], partial: [Bool?]) -> Int {
  squares.count(square => square < partial.size and partial[square] != false)
}

spec fn agrees(shading: [Bool], partial: [Bool?]) -> Bool {
  shading.size == partial.size
    and every square, choice in partial { choice is none or choice == shading[square] }
}

// This is why the search may give up once a quota is out of reach.
proof fn count_is_bounded(squares: [Size], partial: [Bool?], shading: [Bool]) {
  require agrees(shading, partial)
  claim least_shaded(squares, partial) <= count_shaded(squares, shading)
  claim count_shaded(squares, shading) <= most_shaded(squares, partial)
}
