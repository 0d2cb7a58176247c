test "there are twelve diners in alphabetical order, and 48 raccoons with names of their own" {
  names = diners.map(diner => diner.name)
  expect names.size == 12 and names == names.sorted()
  expect Set.of(diners.flat_map(diner => diner.crew.map(raccoon => raccoon.name))).size == 48
}

test "each diner's thefts are listed in the order that they happen" {
  for diner in diners {
    scenes = diner.thefts.map(theft => Int(theft.scene))
    expect scenes == scenes.sorted()
  }
}

test "no diner has two thefts in a scene, so a frame of its file needs room for only one" {
  for diner in diners {
    expect Set.of(diner.thefts.map(theft => theft.scene)).size == diner.thefts.size
  }
}
