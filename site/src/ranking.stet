// The orders that the chefs can line up in, and who wins.
import ./stack { Stack }

pub table Order | label: Str {
  points        | "Points"
  stolen        | "Food stolen"
  peril         | "Peril"
  knees         | "Longest knees"
  alphabet      | "A to Z"
}

// The higher this is, the further left a stack stands.
fn score(stack: Stack, order: Order) -> Int {
  match order {
    :points => stack.points()
    :stolen => stack.ounces()
    :peril => stack.lean().tenths
    :knees => stack.crew[1].points
    :alphabet => -stack.id
  }
}

// Stacks that tie stay in the order that they were given.
pub fn lined_up(stacks: [Stack], order: Order) -> List<Stack> {
  claim is_permutation(result, stacks)
  claim every i in 1..result.size { score(result[i - 1], order) >= score(result[i], order) }

  stacks.sorted_by(stack => -score(stack, order))
}

// Stacks that tie share a rank.
pub fn rank(stack: Stack, stacks: [Stack], order: Order) -> Int {
  1 + stacks.count(other => score(other, order) > score(stack, order))
}

// Only a stack that still passes for a chef can win.
pub fn winner(stacks: [Stack]) -> Stack? {
  claim (result is none) == every stack in stacks { stack.is_toppled() }
  claim if result is some(best) {
    stacks.has(best)
      and not best.is_toppled()
      and every other in stacks { other.is_toppled() or other.points() <= best.points() }
  }

  stacks.filter(stack => not stack.is_toppled()).max_by(stack => stack.points())
}
