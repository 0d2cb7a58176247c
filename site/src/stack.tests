import ./helpers { handed_out, to_crew }

test "points and thefts add up through the scene, and no further" {
  al = stacks_at(:icebox)[0]
  expect al.crew.map(raccoon => raccoon.points) == [14, 20, 14, 13]
  expect al.slips() == [0, 24, 0, 6]
  expect al.points() == 61 and al.ounces() == 30
}

test "thefts to opposite sides both count as stolen" {
  al = stacks_at(:pies)[0]
  expect al.slips() == [0, 24, -12, 6] and al.ounces() == 42
}

test "a raccoon has its alibi until it steals, and then the excuse for its latest theft" {
  expect stacks_at(:door)[0].crew[1].excuse == "The knees knew nothing."
  expect stacks_at(:pantry)[0].crew[1].excuse == "The knees were only rinsing those carrots."
  expect stacks_at(:bins)[0].crew[1].excuse == "The knees had found a ham."
}

test "a thief is holding the goods only in the scene where it took them" {
  expect stacks_at(:icebox)[0].crew[1].holding == :ham
  expect stacks_at(:griddle)[0].crew[1].holding is none
}

// These were worked out apart from the program, with centers of mass in floating point.
test "the stacks that are down in each scene" {
  down = Scene.all.map(
    scene => stacks_at(scene).filter(it => it.is_toppled()).map(it => "{it.id}").join(" ")
  )
  expect down == ["", "", "6", "0 6", "0 1 6 8", "1 6 8", "1 2 6", "1 2 6 10"]
}

test "the six best performers, and Loose Lid, end fallen or within three steps of it" {
  for stack in stacks_at(:handshake) {
    expect (stack.points() >= 84 or stack.name == "Loose Lid") == (stack.lean().spare_tenths() < 30)
  }
}

test "a bun adds three ounces on its raccoon's own side, in every scene" {
  buns = handed_out(to_crew(0, [0, 1, 2, 0]))
  expect stacks_at(:door, buns: buns)[0].slips() == [0, 3, -6, 6]
  expect stacks_at(:pies, buns: buns)[0].slips() == [0, 27, -18, 6]
}
