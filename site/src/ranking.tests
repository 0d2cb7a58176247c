import ./stack { stacks_at }

fn final_ids(order: Order) -> List<Int> {
  lined_up(stacks_at(:handshake), order).map(stack => Int(stack.id))
}

test "each order lines the chefs up by its own figure" {
  expect final_ids(:points) == [10, 2, 9, 4, 1, 7, 0, 3, 6, 8, 11, 5]
  expect final_ids(:stolen) == [4, 9, 2, 10, 1, 0, 8, 7, 6, 3, 11, 5]
  expect final_ids(:peril) == [2, 6, 1, 10, 9, 4, 7, 8, 0, 3, 11, 5]
  expect final_ids(:knees) == [0, 2, 4, 10, 9, 1, 7, 3, 6, 8, 11, 5]  // Four tie on 24.
  expect final_ids(:alphabet) == [0, 1, 2, 3, 4, 5, 6, 7, 8, 9, 10, 11]
}

test "a tie shares a rank, and the next rank is skipped" {
  stacks = lined_up(stacks_at(:door), :points)
  expect stacks.map(stack => rank(stack, stacks, :points))
    == [1, 2, 3, 3, 5, 6, 7, 8, 9, 10, 10, 12]
}

test "hats can't win, however many points they have" {
  stacks = stacks_at(:handshake)
  expect winner(stacks)?.name == "Ringtail Room"
  expect winner(stacks.filter(stack => stack.is_toppled())) is none
}

test "chefs that tie for the lead share it, in alphabetical order" {
  tied = stacks_at(:door).filter(stack => stack.points() <= 47)
  expect leaders(tied).map(stack => stack.name) == ["Dave's, Really", "Loose Lid"]
}

test "no two final scores tie, so there's never more than one winner" {
  expect Set.of(stacks_at(:handshake).map(stack => stack.points())).size == 12
}
