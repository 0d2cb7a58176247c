import ./stack { stacks_at }

test "the news names only those who have just fallen or got up" {
  expect news(stacks_at(:icebox), stacks_at(:griddle), false)
    == "Sudden hats at Bandit's Rest and One Guy Grill! Tall Paul's leads with 82 points."
  expect news(stacks_at(:pies), stacks_at(:bins), false)
    == "Sudden hats at Chez Poubelle! The chef is back at One Guy Grill. Tall Paul's leads with 97 points."
}

test "a margin under one ounce keeps its side of the edge" {
  expect margin(stacks_at(:bins)[10]) == "0.1 oz to spare"
  expect margin(stacks_at(:handshake)[10]) == "0.9 oz too far"
}

test "nobody wins if everyone is down" {
  fallen = stacks_at(:handshake).filter(stack => stack.is_toppled())
  expect standing(fallen, true) == "There is nobody here but hats."
}
