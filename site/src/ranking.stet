// The orders that the chefs can line up in, and who wins.
import ./stack { Stack, are_in_id_order }

pub table Order | label: Str {
  points        | "Points"
  stolen        | "Food stolen"
  peril         | "Peril"
  knees         | "Longest knees"
  alphabet      | "A to Z"
}

// The higher this is, the further left a stack stands.
fn score(stack: Stack, order: Order) -> Int {
  match order {
    :points => stack.points()
    :stolen => stack.ounces()
    :peril => stack.lean().tenths
    :knees => stack.crew[1].points
    :alphabet => -stack.id
  }
}

// The higher score goes first, and the alphabet settles a tie.
pub spec fn goes_before(one: Stack, other: Stack, order: Order) -> Bool {
  score(one, order) > score(other, order)
    or (score(one, order) == score(other, order) and one.id < other.id)
}

pub fn lined_up(stacks: [Stack], order: Order) -> List<Stack> {
  claim is_permutation(result, stacks)
  claim every i in 1..result.size { score(result[i - 1], order) >= score(result[i], order) }
  claim if are_in_id_order(stacks) {
    every later in 0..result.size {
      every earlier in 0..later { goes_before(result[earlier], result[later], order) }
    }
  }

  stacks.sorted_by(stack => -score(stack, order))
}

// Where each stack comes in the lineup, counting from 0.
pub fn places(stacks: [Stack], order: Order) -> List<Int> {
  claim result.size == stacks.size and every place in result { 0 <= place < stacks.size }
  claim if are_in_id_order(stacks) {
    every one in 0..stacks.size {
      every other in 0..stacks.size {
        if goes_before(stacks[one], stacks[other], order) { result[one] < result[other] }
      }
    }
  }

  lineup = lined_up(stacks, order)
  found = stacks.map(
    stack => Int(lineup.find_where(it => it.id == stack.id) else panic("a lineup has every stack"))
  )

  // No two stacks share an id, so the search finds the very stack that it was after.
  prove if are_in_id_order(stacks) {
    every id in 0..stacks.size { identical(lineup[found[id]], stacks[id]) }
  }

  found
}

// Stacks that tie share a rank.
pub fn rank(stack: Stack, stacks: [Stack], order: Order) -> Int {
  1 + stacks.count(other => score(other, order) > score(stack, order))
}

// The signs never contradict the figures: only a higher score gets a better number.
pub proof fn ranks_follow_scores(stacks: [Stack], one: Stack, other: Stack, order: Order) {
  require stacks.has(one) and stacks.has(other)
  claim (rank(one, stacks, order) < rank(other, stacks, order))
    == (score(one, order) > score(other, order))
  claim (rank(one, stacks, order) == 1)
    == every stack in stacks { score(stack, order) <= score(one, order) }
}

// Only a stack that still passes for a chef can win.
pub fn winner(stacks: [Stack]) -> Stack? {
  claim (result is none) == every stack in stacks { stack.is_toppled() }
  claim if result is some(best) {
    stacks.has(best)
      and not best.is_toppled()
      and every other in stacks { other.is_toppled() or other.points() <= best.points() }
  }

  stacks.filter(stack => not stack.is_toppled()).max_by(stack => stack.points())
}

// Those who share the lead are just the standing diners whom no standing diner beats, in the order
// that they were given.
pub fn leaders(stacks: [Stack]) -> List<Stack> {
  claim result == stacks.filter(stack => is_unbeaten_chef(stack, stacks))
  claim result.is_empty() == every stack in stacks { stack.is_toppled() }

  best = winner(stacks) else return []
  stacks.filter(stack => not stack.is_toppled() and stack.points() == best.points())
}

spec fn is_unbeaten_chef(stack: Stack, stacks: [Stack]) -> Bool {
  not stack.is_toppled()
    and every other in stacks { other.is_toppled() or other.points() <= stack.points() }
}
