// What a hint says when it gives the reason for a step. These are only for claims, and share no
// helper with the code that finds the step.
import ./deduction { Deduction }
import ./solver { Quota }
import ./survey { Mark }

pub spec fn is_explained(step: Deduction, quotas: [Quota], marks: [Mark]) -> Bool {
  match step.reason {
    :satisfied(clue) => clue < quotas.size
      and lacks(quotas[clue], marks) == 0
      and step.clear == left(quotas[clue], marks)
      and step.shaded.is_empty()
    :starved(clue) => clue < quotas.size
      and lacks(quotas[clue], marks) == step.shaded.size
      and step.shaded == left(quotas[clue], marks)
      and step.clear.is_empty()
    :overlap(needy, needed, limiter, allowed) => needy < quotas.size
      and limiter < quotas.size
      and needed == lacks(quotas[needy], marks)
      and allowed == lacks(quotas[limiter], marks)
      and needed - allowed == step.shaded.size
      and step.shaded == outside(left(quotas[needy], marks), left(quotas[limiter], marks))
      and step.clear == outside(left(quotas[limiter], marks), left(quotas[needy], marks))
    :dead_end(chain, broken) => chain.size <= 3
      and step.shaded.size + step.clear.size == 1
      and (every square in step.shaded {
        square < marks.size and breaks(quotas, marks.with_item_at(square, :clear), chain, broken)
      })
      and (every square in step.clear {
        square < marks.size and breaks(quotas, marks.with_item_at(square, :shaded), chain, broken)
      })
  }
}

// How many more shaded squares the clue needs.
pub spec fn lacks(quota: Quota, marks: [Mark]) -> Int {
  quota.count - quota.squares.count(square => marks.get(square) == :shaded)
}

// The clue's squares that have no color.
pub spec fn left(quota: Quota, marks: [Mark]) -> [Size] {
  quota.squares.filter(square => marks.get(square) == :blank or marks.get(square) == :either)
}

pub spec fn outside(squares: [Size], others: [Size]) -> [Size] {
  squares.filter(square => not others.has(square))
}

// Each clue of the chain in turn forces all that it has left, and then `broken` can't be met.
pub spec fn breaks(quotas: [Quota], marks: [Mark], chain: [Size], broken: Size) -> Bool {
  quota = quotas.get(chain.first() else broken) else return false
  (needed, open) = (lacks(quota, marks), left(quota, marks))
  if chain.is_empty() { return needed < 0 or needed > open.size }

  color: Mark = if needed == 0 { :clear } else { :shaded }
  open.size >= 1
    and (needed == 0 or needed == open.size)
    and breaks(quotas, colored(marks, open, color), chain[1..], broken)
}

pub spec fn colored(marks: [Mark], squares: [Size], color: Mark) -> [Mark] {
  range_list(0, marks.size).map(square => if squares.has(square) { color } else { marks[square] })
}
