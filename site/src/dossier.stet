// What a diner's file says about each scene.
import ./cast
import ./day { Round }
import ./diner { Theft }
import ./scenes { Scene }
import ./stack { Stack, stacks_at }

pub data Gains { points: Int, ounces: Int }

// The names are those of the scene's thief.
pub type Upset = arrived_as_hats | brought_down(Text) | saved(Text)

pub data Frame {
  key scene: Scene,
  stack: Stack,
  gains: Gains?,  // The Door has none.
  theft: Theft?,
  upset: Upset?,
  is_down_without_buns: Bool,
}

// Each frame is made without sight of the rounds that come after it.
pub fn frames(id: Size, rounds: [Round]) -> List<Frame> {
  List.filled_by(rounds.size, at => frame_of(id, rounds[..at], rounds[at]))
}

fn frame_of(id: Size, earlier: [Round], now: Round) -> Frame {
  stack = now.stacks[id]
  before = if earlier.is_empty() { none } else { some(earlier[earlier.size - 1].stacks[id]) }
  theft = cast.diners[id].thefts.first_where(it => it.scene == now.scene)
  Frame {
    scene: now.scene,
    stack,
    gains: before.map(was => Gains {
      points: stack.points() - was.points(),
      ounces: stack.ounces() - was.ounces(),
    }),
    theft,
    upset: upset_of(before, stack, theft),
    is_down_without_buns: stacks_at(now.scene)[id].is_toppled(),
  }
}

fn upset_of(before: Stack?, stack: Stack, theft: Theft?) -> Upset? {
  was = before else return if stack.is_toppled() { Upset.arrived_as_hats } else { none }
  if was.is_toppled() == stack.is_toppled() { return none }

  // The buns are the same in every scene, so nothing but a theft can have tipped the balance.
  part = theft?.part else panic("a stack only leans when someone steals")
  thief = stack.crew[part.level].name
  if stack.is_toppled() { Upset.brought_down(thief) } else { Upset.saved(thief) }
}
