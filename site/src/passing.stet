// Who overtakes whom. The lower a rank's number is, the better.
import ./cast { DinerId }
import ./day { Round }

// It has the better rank in this round, and had the worse in the last one in which they differed.
pub spec fn passes_at(rounds: [Round], at: Int, one: DinerId, other: DinerId) -> Bool {
  0 <= at < rounds.size and lead(rounds[at], one, other) > 0 and any last in 0..at {
    lead(rounds[last], one, other) < 0
      and every since in last + 1..at { lead(rounds[since], one, other) == 0 }
  }
}

spec fn lead(round: Round, one: DinerId, other: DinerId) -> Int {
  round.ranks[other] - round.ranks[one]
}

pub fn passes(rounds: [Round], at: Size, one: DinerId, other: DinerId) -> Bool {
  require at < rounds.size
  claim result == passes_at(rounds, at, one, other)

  if rounds[at].ranks[one] >= rounds[at].ranks[other] { return false }
  for round in reverse rounds[..at] {
    if round.ranks[one] != round.ranks[other] { return round.ranks[one] > round.ranks[other] }
  }

  false
}

// Nobody passes the same diner twice without being passed by it in between.
pub proof fn passes_alternate(
  rounds: [Round],
  first: Int,
  second: Int,
  one: DinerId,
  other: DinerId,
) {
  require first < second
  require passes_at(rounds, first, one, other) and passes_at(rounds, second, one, other)
  claim any between in first + 1..second { passes_at(rounds, between, other, one) }

  a_turned_lead_is_a_pass(rounds, first, first + 1, second, other, one)
}

// One was behind in round `last`, and level from then until `at`. If it's ahead at some time before
// `end`, it has passed the other by then.
proof fn a_turned_lead_is_a_pass(
  rounds: [Round],
  last: Int,
  at: Int,
  end: Int,
  one: DinerId,
  other: DinerId,
) {
  require 0 <= last < at <= end <= rounds.size and lead(rounds[last], one, other) < 0
  require every since in last + 1..at { lead(rounds[since], one, other) == 0 }
  require any later in at..end { lead(rounds[later], one, other) > 0 }
  claim any later in at..end { passes_at(rounds, later, one, other) }

  // If it's ahead already, that's the pass.
  if lead(rounds[at], one, other) <= 0 {
    behind = if lead(rounds[at], one, other) < 0 { at } else { last }
    a_turned_lead_is_a_pass(rounds, behind, at + 1, end, one, other)
  }
}
