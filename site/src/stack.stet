// Each diner's figures at one moment of the inspection, added up from the script.
import ./balance { Lean, Level, Slip, Slips, crew_size }
import ./buns { Buns, bun_ounces }
import ./cast { DinerId, RaccoonId, diner_count }
import ./diner { Diner, Food, Part, Side }
import ./scenes { Scene }

pub data Figures {
  key part: Part,
  name: Text,
  side: Side,
  points: u16,
  slip: Slip,
  excuse: Text,
  holding: Food?,  // What it stole in this very scene.
}

pub fn Figures.ounces(self) -> Int { @slip.abs() }

pub data Stack { key id: DinerId, name: Text, chef: Text, crew: [Figures; crew_size] }

pub fn Stack.points(self) -> Int {
  claim result == @crew[0].points + @crew[1].points + @crew[2].points + @crew[3].points

  @crew.sum(raccoon => raccoon.points)
}

// Thefts to opposite sides don't cancel out.
pub fn Stack.ounces(self) -> Int {
  claim result
    == @crew[0].slip.abs() + @crew[1].slip.abs() + @crew[2].slip.abs() + @crew[3].slip.abs()

  @crew.sum(raccoon => raccoon.ounces())
}

pub fn Stack.lean(self) -> Lean { balance.worst_lean(@slips()) }

pub fn Stack.is_toppled(self) -> Bool {
  claim result == any bearer in 0..3 { balance.is_past_shoulders(@slips(), bearer) }

  balance.topples(@slips())
}

// It's standing, with less than three steps to spare.
pub fn Stack.is_teetering(self) -> Bool { 0 <= @lean().spare_tenths() < 30 }

pub fn Stack.slips(self) -> Slips { [@crew[0].slip, @crew[1].slip, @crew[2].slip, @crew[3].slip] }

// What the script says that a raccoon has earned by the end of a scene.
pub spec fn earned(script: Diner, level: Level, scene: Scene) -> Int {
  range_list(0, Int(scene) + 1).sum(earlier => script.crew[level].points[earlier])
}

// All that a raccoon has stolen by the end of a scene, with 3 oz for each bun, to its own side.
pub spec fn slipped(script: Diner, level: Level, scene: Scene, bun_count: Int) -> Int {
  ounces = 3 * bun_count + script.thefts.sum(theft => {
    if Int(theft.part) == level and Int(theft.scene) <= Int(scene) { Int(theft.ounces) } else { 0 }
  })

  if script.crew[level].side == :left { -ounces } else { ounces }
}

pub spec fn follows_script(stack: Stack, id: DinerId, scene: Scene, buns: Buns) -> Bool {
  script = cast.diners[id]
  stack.id == id and stack.name == script.name and every level in 0..crew_size {
    raccoon = stack.crew[level]
    bun_count = buns.held_by(RaccoonId { diner: id, part: raccoon.part })
    Int(raccoon.part) == level
      and raccoon.name == script.crew[level].name
      and raccoon.points == earned(script, level, scene)
      and raccoon.slip == slipped(script, level, scene, bun_count)
  }
}

// That's the order of the cast, which is alphabetical.
pub spec fn are_in_id_order(stacks: [Stack]) -> Bool {
  every id in 0..stacks.size { stacks[id].id == id }
}

// Every diner's stack at the end of a scene, in the order of their ids.
pub fn stacks_at(scene: Scene, buns: Buns = Buns()) -> List<Stack> {
  claim result.size == 12 and are_in_id_order(result)
  claim every id in 0..12 { follows_script(result[id], id, scene, buns) }

  List.filled_by(diner_count, id => stack_at(id, scene, buns))
}

// The id of the first diner in the alphabet that was standing before, and is down after.
pub fn first_toppled(before: [Stack], after: [Stack]) -> DinerId? {
  require before.size == after.size
  claim (result is none) == every id in 0..after.size { not falls(before[id], after[id]) }
  claim if result is some(first) {
    first < after.size
      and falls(before[first], after[first])
      and every id in 0..first { not falls(before[id], after[id]) }
  }

  for id, stack in after {
    if stack.is_toppled() and not before[id].is_toppled() { return id }
  }

  none
}

spec fn falls(before: Stack, after: Stack) -> Bool {
  not before.is_toppled() and after.is_toppled()
}

fn stack_at(id: DinerId, scene: Scene, buns: Buns) -> Stack {
  claim follows_script(result, id, scene, buns)

  script = cast.diners[id]
  crew = Part.all.map(part => figures_at(script, part, scene, buns.held_by(RaccoonId {
    diner: id,
    part,
  })))

  Stack { id, name: script.name, chef: script.chef, crew: [crew[0], crew[1], crew[2], crew[3]] }
}

fn figures_at(script: Diner, part: Part, scene: Scene, bun_count: Int) -> Figures {
  claim result.part == part and result.name == script.crew[Int(part)].name
  claim result.points == earned(script, Int(part), scene)
  claim result.slip == slipped(script, Int(part), scene, bun_count)

  raccoon = script.crew[part.level]
  thefts = script.thefts.filter(theft => theft.part == part and Int(theft.scene) <= Int(scene))
  ounces = thefts.sum(theft => theft.ounces) + bun_count * bun_ounces
  Figures {
    part,
    name: raccoon.name,
    side: raccoon.side,
    points: u16(raccoon.points[..Int(scene) + 1].sum()),
    slip: ounces * raccoon.side.sign,
    excuse: "The {part.name} {thefts.last()?.excuse else raccoon.alibi}",
    holding: thefts.last_where(theft => theft.scene == scene)?.food,
  }
}

// Whatever the buns, nobody falls or gets up in a scene in which its diner has no theft.
pub proof fn only_a_theft_tips_a_stack(id: DinerId, earlier: Scene, scene: Scene, buns: Buns) {
  require Int(scene) == Int(earlier) + 1
  require every theft in cast.diners[id].thefts { theft.scene != scene }
  claim if stacks_at(earlier, buns: buns) returns before {
    if stacks_at(scene, buns: buns) returns after {
      before[id].is_toppled() == after[id].is_toppled()
    }
  }
}
