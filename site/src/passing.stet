// Who overtakes whom. The lower a rank's number is, the better.
import ./day { Round }

// It has the better rank in this round, and had the worse in the last one in which they differed.
pub spec fn passes_at(rounds: [Round], at: Int, one: Size, other: Size) -> Bool {
  0 <= at < rounds.size and lead(rounds[at], one, other) > 0 and any last in 0..at {
    lead(rounds[last], one, other) < 0
      and every since in last + 1..at { lead(rounds[since], one, other) == 0 }
  }
}

spec fn lead(round: Round, one: Size, other: Size) -> Int { round.ranks[other] - round.ranks[one] }

pub fn passes(rounds: [Round], at: Size, one: Size, other: Size) -> Bool {
  require at < rounds.size
  claim result == passes_at(rounds, at, one, other)

  if rounds[at].ranks[one] >= rounds[at].ranks[other] { return false }
  for round in reverse rounds[..at] {
    if round.ranks[one] != round.ranks[other] { return round.ranks[one] > round.ranks[other] }
  }

  false
}

// Nobody passes the same diner twice without being passed by it in between.
pub proof fn passes_alternate(rounds: [Round], first: Int, second: Int, one: Size, other: Size) {
  require first < second
  require passes_at(rounds, first, one, other) and passes_at(rounds, second, one, other)
  claim any between in first + 1..second { passes_at(rounds, between, other, one) }
}
