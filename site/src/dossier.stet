// What a diner's file says about each scene.
import ./cast { DinerId, diner_count }
import ./day { Round }
import ./diner { Theft }
import ./passing { passes, passes_at }
import ./scenes { Scene }
import ./stack { Stack, stacks_at }

const diner_ids: List<DinerId> = List.filled_by(diner_count, id => id)

pub data Gains { points: Int, ounces: Int }

// The names are those of the scene's thief.
pub type Upset = arrived_as_hats | brought_down(Text) | saved(Text)

pub data Frame {
  key scene: Scene,
  stack: Stack,
  gains: Gains?,  // The Door has none.
  theft: Theft?,
  upset: Upset?,
  is_down_without_buns: Bool,
  passed: List<DinerId>,  // These are ids, so their order is alphabetical.
  passed_by: List<DinerId>,
}

pub fn frames(id: DinerId, rounds: [Round]) -> List<Frame> {
  claim result.size == rounds.size
  claim every at in 0..rounds.size { is_true_to(result[at], id, rounds, at) }

  List.filled_by(rounds.size, at => frame_of(id, rounds, at))
}

spec fn is_true_to(frame: Frame, id: DinerId, rounds: [Round], at: Int) -> Bool {
  require 0 <= at < rounds.size

  frame.scene == rounds[at].scene
    and frame.stack == rounds[at].stacks[id]
    and frame.passed == diner_ids.filter(other => passes_at(rounds, at, id, other))
    and frame.passed_by == diner_ids.filter(other => passes_at(rounds, at, other, id))
}

fn frame_of(id: DinerId, rounds: [Round], at: Size) -> Frame {
  require at < rounds.size
  claim is_true_to(result, id, rounds, at)

  // A fall or a recovery is reported just where there is one.
  spec is_down = rounds[at].stacks[id].is_toppled()
  spec was_down = at > 0 and rounds[at - 1].stacks[id].is_toppled()
  claim (result.upset is some(:arrived_as_hats)) == (at == 0 and is_down)
  claim (result.upset is some(:brought_down(_))) == (at > 0 and is_down and not was_down)
  claim (result.upset is some(:saved(_))) == (was_down and not is_down)

  now = rounds[at]
  stack = now.stacks[id]
  before = if at == 0 { none } else { some(rounds[at - 1].stacks[id]) }
  theft = cast.diners[id].thefts.first_where(it => it.scene == now.scene)
  Frame {
    scene: now.scene,
    stack,
    gains: before.map(was => Gains {
      points: stack.points() - was.points(),
      ounces: stack.ounces() - was.ounces(),
    }),
    theft,
    upset: upset_of(before, stack, theft),
    is_down_without_buns: stacks_at(now.scene)[id].is_toppled(),
    passed: diner_ids.filter(other => passes(rounds, at, id, other)),
    passed_by: diner_ids.filter(other => passes(rounds, at, other, id)),
  }
}

fn upset_of(before: Stack?, stack: Stack, theft: Theft?) -> Upset? {
  was = before else return if stack.is_toppled() { Upset.arrived_as_hats } else { none }
  if was.is_toppled() == stack.is_toppled() { return none }

  // The buns are the same in every scene, so nothing but a theft can have tipped the balance.
  part = theft?.part else panic("a stack only leans when someone steals")
  thief = stack.crew[part.level].name
  if stack.is_toppled() { Upset.brought_down(thief) } else { Upset.saved(thief) }
}

// Every pass is in both diners' files, in the same scene.
pub proof fn passes_are_in_both_files(rounds: [Round], at: Size, one: DinerId, other: DinerId) {
  require at < rounds.size
  claim if frames(one, rounds) returns mine {
    if frames(other, rounds) returns theirs {
      mine[at].passed.has(other) == theirs[at].passed_by.has(one)
    }
  }
}

// If a file has two passes of the same diner, it has a frame between them that's passed by that
// one.
pub proof fn files_never_pass_twice(
  rounds: [Round],
  first: Size,
  second: Size,
  id: DinerId,
  other: DinerId,
) {
  require first < second < rounds.size
  claim if frames(id, rounds) returns file {
    if file[first].passed.has(other) and file[second].passed.has(other) {
      any between in first + 1..second { file[between].passed_by.has(other) }
    }
  }

  if passes_at(rounds, first, id, other) and passes_at(rounds, second, id, other) {
    passing.passes_alternate(rounds, first, second, id, other)
  }
}

// Nothing in a frame depends on what comes after its scene.
pub proof fn nothing_is_given_away(id: DinerId, rounds: [Round], at: Size) {
  require at < rounds.size
  claim if frames(id, rounds) returns whole_day {
    if frames(id, rounds[..at + 1]) returns so_far { so_far[at] == whole_day[at] }
  }

  prove every other in 0..diner_count {
    passes_at(rounds[..at + 1], at, id, other) == passes_at(rounds, at, id, other)
      and passes_at(rounds[..at + 1], at, other, id) == passes_at(rounds, at, other, id)
  }
}
