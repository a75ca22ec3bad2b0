// Lists the answers of a puzzle, by a search that's proved to miss none.
import ./clue { Shading, count_shaded }

// A clue with its geometry worked out: exactly `count` of `squares` are shaded.
pub data Quota { squares: List<Size>, count: Int }

pub fn meets_all(quotas: [Quota], size: Size, shading: [Bool]) -> Bool {
  shading.size == size and quotas.all(quota => count_shaded(quota.squares, shading) == quota.count)
}

pub spec fn are_distinct(shadings: [Shading]) -> Bool {
  every later in 0..shadings.size {
    every earlier in 0..later { shadings[earlier] != shadings[later] }
  }
}

// The shadings of `size` squares that meet every quota. The search stops early once it has found
// more than `limit`, and otherwise the list is complete.
pub fn solve(quotas: [Quota], size: Size, limit: Size) -> List<Shading> {
  claim every answer in result { meets_all(quotas, size, answer) }
  claim are_distinct(result)
  claim if result.size <= limit {
    every shading: Shading {
      if meets_all(quotas, size, shading) { result.has(shading) }
    }
  }

  completions(quotas, size, limit, [])
}

// The answers that begin with `start`.
fn completions(quotas: [Quota], size: Size, limit: Size, start: [Bool]) -> List<Shading> {
  claim every answer in result { meets_all(quotas, size, answer) and begins(answer, start) }
  claim are_distinct(result)
  claim if result.size <= limit {
    every shading: Shading {
      if meets_all(quotas, size, shading) and begins(shading, start) { result.has(shading) }
    }
  }

  if start.size >= size {
    return if meets_all(quotas, size, start) { [start.list()] } else { [] }
  }

  if quotas.first_where(quota => not is_in_reach(quota, start)) is some(missed) {
    prove every shading: Shading {
      if begins(shading, start) { count_shaded(missed.squares, shading) != missed.count }
    } by {
      count_is_bounded(missed.squares, start, shading)
    }

    return []
  }

  when_clear = completions(quotas, size, limit, start + [false])
  if when_clear.size > limit { return when_clear }
  when_clear + completions(quotas, size, limit, start + [true])
}

fn is_in_reach(quota: Quota, start: [Bool]) -> Bool {
  count_shaded(quota.squares, start) <= quota.count <= most_shaded(quota.squares, start)
}

// How many of `squares` would be shaded if everything after `start` were.
fn most_shaded(squares: [Size], start: [Bool]) -> Int {
  squares.count(square => square >= start.size or start[square])
}

spec fn begins(shading: [Bool], start: [Bool]) -> Bool {
  start.size <= shading.size and every square in 0..start.size { shading[square] == start[square] }
}

// This is why the search may give up on a start that puts a quota out of reach.
proof fn count_is_bounded(squares: [Size], start: [Bool], shading: [Bool]) {
  require begins(shading, start)
  claim count_shaded(squares, start) <= count_shaded(squares, shading)
  claim count_shaded(squares, shading) <= most_shaded(squares, start)
}
