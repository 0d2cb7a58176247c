// What a diner's file says about each scene.
import ./cast
import ./day { Round }
import ./diner { Theft }
import ./passing { passes }
import ./scenes { Scene }
import ./stack { Stack, stacks_at }

pub data Gains { points: Int, ounces: Int }

// The names are those of the scene's thief.
pub type Upset = arrived_as_hats | brought_down(Text) | saved(Text)

pub data Frame {
  key scene: Scene,
  stack: Stack,
  gains: Gains?,  // The Door has none.
  theft: Theft?,
  upset: Upset?,
  is_down_without_buns: Bool,
  passed: List<Size>,  // These are ids, so their order is alphabetical.
  passed_by: List<Size>,
}

pub fn frames(id: Size, rounds: [Round]) -> List<Frame> {
  List.filled_by(rounds.size, at => frame_of(id, rounds, at))
}

fn frame_of(id: Size, rounds: [Round], at: Size) -> Frame {
  now = rounds[at]
  stack = now.stacks[id]
  before = if at == 0 { none } else { some(rounds[at - 1].stacks[id]) }
  theft = cast.diners[id].thefts.first_where(it => it.scene == now.scene)
  ids: List<Size> = List.filled_by(now.stacks.size, other => other)
  Frame {
    scene: now.scene,
    stack,
    gains: before.map(was => Gains {
      points: stack.points() - was.points(),
      ounces: stack.ounces() - was.ounces(),
    }),
    theft,
    upset: upset_of(before, stack, theft),
    is_down_without_buns: stacks_at(now.scene)[id].is_toppled(),
    passed: ids.filter(other => passes(rounds, at, id, other)),
    passed_by: ids.filter(other => passes(rounds, at, other, id)),
  }
}

fn upset_of(before: Stack?, stack: Stack, theft: Theft?) -> Upset? {
  was = before else return if stack.is_toppled() { Upset.arrived_as_hats } else { none }
  if was.is_toppled() == stack.is_toppled() { return none }

  // The buns are the same in every scene, so nothing but a theft can have tipped the balance.
  part = theft?.part else panic("a stack only leans when someone steals")
  thief = stack.crew[part.level].name
  if stack.is_toppled() { Upset.brought_down(thief) } else { Upset.saved(thief) }
}
