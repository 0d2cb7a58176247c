import ./day { rounds_through }
import ./helpers { Handout, handed_out }
import ./ranking { Order }

// The model goes forward through the day, and remembers which of each two was last ahead.
test "both files have just the passes that a watcher would see" (
  order: Order,
  handouts: List<Handout>,
) {
  rounds = rounds_through(:handshake, order, handed_out(handouts))
  files = List.filled_by(12, id => frames(id, rounds))
  for one in 0..12 {
    for other in 0..12 {
      var is_behind = false
      for at, round in rounds {
        (mine, theirs) = (round.ranks[one], round.ranks[other])
        expect files[one][at].passed.has(other) == (is_behind and mine < theirs)
        expect files[other][at].passed_by.has(one) == (is_behind and mine < theirs)
        if mine != theirs { is_behind = mine > theirs }
      }
    }
  }
}

test "a frame says the same however far the day has gone" (
  furthest: Scene,
  order: Order,
  handouts: List<Handout>,
) {
  buns = handed_out(handouts)
  (so_far, whole_day) =
    (rounds_through(furthest, order, buns), rounds_through(:handshake, order, buns))
  for id in 0..12 {
    expect frames(id, so_far) == frames(id, whole_day)[..Int(furthest) + 1]
  }
}
