// The day so far: how the diners stood at the end of each scene that has been reached.
import ./buns { Buns }
import ./cast { diner_count }
import ./ranking { Order }
import ./scenes { Scene }
import ./stack { Stack, stacks_at }

// Each list is in the order of the diners' ids. A row is a place in the lineup, counting from 0.
pub data Round { key scene: Scene, stacks: List<Stack>, ranks: List<Int>, rows: List<Int> }
  where stacks.size == diner_count and ranks.size == diner_count and rows.size == diner_count

// These are the figures that the chart is drawn from, the ranks on its signs, and its lanes.
pub spec fn is_as_charted(round: Round, order: Order, buns: Buns) -> Bool {
  round.ranks == round.stacks.map(stack => ranking.rank(stack, round.stacks, order))
    and (if stacks_at(round.scene, buns: buns) returns stacks { round.stacks == stacks })
    and (if ranking.places(round.stacks, order) returns lanes { round.rows == lanes })
}

pub fn rounds_through(furthest: Scene, order: Order, buns: Buns) -> List<Round> {
  // There's one for each scene from The Door on, and none beyond the furthest.
  claim result.size == Int(furthest) + 1
  claim every at in 0..result.size { Int(result[at].scene) == at }
  claim every round in result { is_as_charted(round, order, buns) }

  List.filled_by(Int(furthest) + 1, at => round_at(Scene.all[at], order, buns))
}

fn round_at(scene: Scene, order: Order, buns: Buns) -> Round {
  claim result.scene == scene and is_as_charted(result, order, buns)

  stacks = stacks_at(scene, buns: buns)
  ranks = stacks.map(stack => ranking.rank(stack, stacks, order))
  Round { scene, stacks, ranks, rows: ranking.places(stacks, order) }
}
