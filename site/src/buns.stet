// The buns that the audience has slipped to the raccoons. They count as stolen in every scene.
import ./cast { RaccoonId }

pub const bun_ounces = 3

// That's enough to topple even the most honest chef by way of one raccoon.
pub const max_buns = 9

pub type Count = Int where 0 <= it <= max_buns

pub type Buns { counts: Map<RaccoonId, Count> }

pub fn Buns.new() -> Buns {
  claim every raccoon: RaccoonId { result.held_by(raccoon) == 0 }

  Buns { counts: Map() }
}

pub fn Buns.held_by(self, raccoon: RaccoonId) -> Count { @counts.get(raccoon) else 0 }
pub fn Buns.total(self) -> Int { @counts.values().sum() }

pub fn Buns.give(edit self, raccoon: RaccoonId) {
  claim @held_by(raccoon) == min(old @held_by(raccoon) + 1, 9)
  claim every other: RaccoonId {
    other == raccoon or @held_by(other) == (old self).held_by(other)
  }

  if Count.of(@held_by(raccoon) + 1) is some(count) { @counts[raccoon] = count }
}

pub fn Buns.take_back(edit self, raccoon: RaccoonId) {
  claim @held_by(raccoon) == max(old @held_by(raccoon) - 1, 0)
  claim every other: RaccoonId {
    other == raccoon or @held_by(other) == (old self).held_by(other)
  }

  if Count.of(@held_by(raccoon) - 1) is some(count) { @counts[raccoon] = count }
}
