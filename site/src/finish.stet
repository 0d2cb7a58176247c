// How a diner's day ends.
import ./buns { Buns }
import ./cast { DinerId }
import ./day { Round, rounds_through }
import ./ranking { Order }
import ./stack { stacks_at }

pub type Finish = won(points: Int) | standing(behind: Int, winner: Text) | hats(points: Int)

// `latest` is the furthest round that has been reached.
pub fn finish_of(id: DinerId, latest: Round) -> Finish? {
  spec mine = latest.stacks[id]

  // Nothing is given away before The Handshake, and there everyone has a finish.
  claim (result is none) == (latest.scene != :handshake)
  claim match result {
    some(:hats(points)) => mine.is_toppled() and points == mine.points()
    some(:won(points)) => not mine.is_toppled() and points == mine.points()
    some(:standing(behind, _)) => not mine.is_toppled() and behind >= 0
    none => true
  }

  if latest.scene != :handshake { return none }
  stack = latest.stacks[id]
  if stack.is_toppled() { return Finish.hats(stack.points()) }

  best = ranking.winner(latest.stacks) else panic("there's a winner while anyone stands")
  if best.id == id { return Finish.won(stack.points()) }
  Finish.standing(best.points() - stack.points(), best.name)
}

// Whatever the order, a diner has won just if it's the one that the chart crowns with the same
// buns, and the others that stand are measured from that one.
pub proof fn the_winner_is_the_charts(id: DinerId, order: Order, buns: Buns) {
  claim if rounds_through(:handshake, order, buns) returns rounds {
    if stacks_at(:handshake, buns: buns) returns stacks {
      if finish_of(id, rounds[7]) returns finish {
        crowned = ranking.winner(stacks)
        (finish is some(:won(_))) == (crowned?.id == id)
          and (if finish is some(:standing(behind, name)) {
            crowned?.name == name and crowned?.points() == stacks[id].points() + behind
          })
      }
    }
  }
}

pub proof fn two_never_win(one: DinerId, other: DinerId, latest: Round) {
  claim if finish_of(one, latest) returns some(:won(_)) {
    if finish_of(other, latest) returns some(:won(_)) { one == other }
  }
}
