import ./scenes { Scene }
import ./stack { stacks_at }

test "the news names only those who have just fallen or got up" {
  expect news(stacks_at(:icebox), stacks_at(:griddle), false)
    == "Sudden hats at Bandit's Rest and One Guy Grill! Tall Paul's leads with 82 points."
  expect news(stacks_at(:pies), stacks_at(:bins), false)
    == "Sudden hats at Chez Poubelle! The chef is back at One Guy Grill. Tall Paul's leads with 97 points."
}

test "a margin under one step keeps its side of the edge" {
  expect margin(stacks_at(:bins)[10]) == "0.1 steps to spare"
  expect margin(stacks_at(:handshake)[10]) == "0.9 steps too far"
}

test "nobody wins if everyone is down" {
  fallen = stacks_at(:handshake).filter(stack => stack.is_toppled())
  expect standing(fallen, true) == "There is nobody here but hats."
}

test "in each scene, whoever is down, the caption names just the chefs that no chef beats" {
  set_time_limit(2m)
  scene = Scene.all[each(0..8)]
  var stacks = stacks_at(scene)

  // Each bit says whether one diner is standing.
  for bits in 1..4096 {
    var chefs = List<(Text, Int)>()
    for edit stack in stacks {
      for edit raccoon in stack.crew { raccoon.slip = 0 }
      if ((bits >> stack.id) & 1) == 1 {
        chefs.push((stack.name, stack.points()))
      } else {
        stack.crew[3].slip = 25
      }
    }

    unbeaten = chefs.filter(chef => not chefs.any(other => other.1 > chef.1)).sorted()
    alone = if scene == :handshake { "wins" } else { "leads" }
    verb = if unbeaten.size == 1 { alone } else { "share the lead" }
    expect standing(stacks, scene == :handshake)
      == "{unbeaten.map(chef => chef.0).join(" and ")} {verb} with {unbeaten[0].1} points."
  }
}
