// What a diner's file says about each scene.
import ./cast
import ./day { Round }
import ./diner { Theft }
import ./scenes { Scene }
import ./stack { Stack }

pub data Gains { points: Int, ounces: Int }

pub data Frame {
  key scene: Scene,
  stack: Stack,
  gains: Gains?,  // The Door has none.
  theft: Theft?,
}

// Each frame is made without sight of the rounds that come after it.
pub fn frames(id: Size, rounds: [Round]) -> List<Frame> {
  List.filled_by(rounds.size, at => frame_of(id, rounds[..at], rounds[at]))
}

fn frame_of(id: Size, earlier: [Round], now: Round) -> Frame {
  stack = now.stacks[id]
  before = if earlier.is_empty() { none } else { some(earlier[earlier.size - 1].stacks[id]) }
  Frame {
    scene: now.scene,
    stack,
    gains: before.map(was => Gains {
      points: stack.points() - was.points(),
      ounces: stack.ounces() - was.ounces(),
    }),
    theft: cast.diners[id].thefts.first_where(theft => theft.scene == now.scene),
  }
}
