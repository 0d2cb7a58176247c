// Each diner's figures at one moment of the inspection, added up from the script.
import ./balance { Lean, Slip, Slips, crew_size }
import ./buns { Buns, bun_ounces }
import ./cast
import ./diner { Diner, Food, Part, RaccoonId, Side }
import ./scenes { Scene }

pub data Figures {
  key part: Part,
  name: Text,
  side: Side,
  points: u16,
  slip: Slip,
  excuse: Text,
  holding: Food?,  // What it stole in this very scene.
}

pub fn Figures.ounces(self) -> Int { @slip.abs() }

pub data Stack { key id: Size, name: Text, chef: Text, crew: [Figures; crew_size] }

pub fn Stack.points(self) -> Int { @crew.sum(raccoon => raccoon.points) }
pub fn Stack.ounces(self) -> Int { @crew.sum(raccoon => raccoon.ounces()) }
pub fn Stack.lean(self) -> Lean { balance.worst_lean(@slips()) }
pub fn Stack.is_toppled(self) -> Bool { balance.topples(@slips()) }

// It's standing, with less than three ounces to spare.
pub fn Stack.is_teetering(self) -> Bool { 0 <= @lean().spare_tenths() < 30 }

pub fn Stack.slips(self) -> Slips { [@crew[0].slip, @crew[1].slip, @crew[2].slip, @crew[3].slip] }

// Every diner's stack at the end of a scene, in the order of their ids.
pub fn stacks_at(scene: Scene, extras: Buns = Buns()) -> List<Stack> {
  List.filled_by(cast.diners.size, id => stack_at(id, scene, extras))
}

fn stack_at(id: Size, scene: Scene, extras: Buns) -> Stack {
  script = cast.diners[id]
  crew = Part.all.map(part => figures_at(script, part, scene, extras.held_by(RaccoonId {
    diner: id,
    part,
  })))

  Stack { id, name: script.name, chef: script.chef, crew: [crew[0], crew[1], crew[2], crew[3]] }
}

fn figures_at(script: Diner, part: Part, scene: Scene, bun_count: Int) -> Figures {
  raccoon = script.crew[part.level]
  thefts = script.thefts.filter(theft => theft.part == part and Int(theft.scene) <= Int(scene))
  ounces = thefts.sum(theft => theft.ounces) + bun_count * bun_ounces
  Figures {
    part,
    name: raccoon.name,
    side: raccoon.side,
    points: u16(raccoon.points[..Int(scene) + 1].sum()),
    slip: ounces * raccoon.side.sign,
    excuse: "The {part.name} {thefts.last()?.excuse else raccoon.alibi}",
    holding: thefts.last_where(theft => theft.scene == scene)?.food,
  }
}
