test "weight right on the edge of the shoulders stands, and an ounce more falls" {
  side = each(-1, 1)
  level = each(1, 2, 3)
  var slips: Slips = [0, 0, 0, 0]
  slips[level] = 24 * side
  expect not topples(slips) and worst_lean(slips).spare_tenths() == 0
  slips[level] = 25 * side
  expect topples(slips) and worst_lean(slips).bearer == level - 1
}

test "small slips to one side add up, and a slip to the other side offsets them" {
  expect topples([0, 13, 13, 13])
  expect not topples([0, 30, -12, 0])
}

test "the feet can't fall off the floor" { expect not topples([160, 0, 0, 0]) }

test "stolen food counts as weight" {
  // On the feet: (180 × 20 + 160 × 20 + 172 × 32) / 512 = 24.03. Equal weights would give just 24.
  expect worst_lean([0, 20, 0, 12]) == Lean { bearer: 0, tenths: 241, is_leftward: false }
  expect worst_lean([0, -20, 0, -12]) == Lean { bearer: 0, tenths: 241, is_leftward: true }
}

test "a stack can break in the middle while it's balanced over its feet" {
  expect topples([0, -20, 20, 20]) and worst_lean([0, -20, 20, 20]).bearer == 1
}
