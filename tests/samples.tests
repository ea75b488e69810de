// Later rounds that several test files start from.

import ../helpers { Round, applicant_with, promise_of, signed_at, workshop_with }
import ../rankings { Promise }

// 1 and 2 want the one seat at 10, which ranks them in these tiers and has promised one of them.
pub fn two_for_one_seat(tiers: [List<Int>], promised: Int) -> Round {
  Round {
    applicants: [1, 2].map(id => applicant_with(id, [[10]])),
    workshops: [workshop_with(10, 1, tiers)],
    promises: [promise_of(promised, 10)],
  }
}

// 1 was promised 10 and has withdrawn. 2 was promised 20 but would rather have 10, and 3 wants 20.
pub fn chain() -> Round {
  Round {
    applicants: [
      applicant_with(1, [[10]]),
      applicant_with(2, [[10], [20]]),
      applicant_with(3, [[20]]),
    ],
    workshops: [workshop_with(10, 1, [[1], [2]]), workshop_with(20, 1, [[2], [3]])],
    promises: [promise_of(1, 10), promise_of(2, 20)],
    withdrawn: [1],
  }
}

// The chain, with more promises or withdrawals.
pub fn chain_with(promises: [Promise] = [], withdrawn: [Int] = []) -> Round {
  var round = chain()
  round.promises.extend(promises)
  round.withdrawn.extend(withdrawn)
  round
}

// The chain, after 2 has signed at 20.
pub fn signed_chain() -> Round {
  Round { ..chain(), promises: [promise_of(1, 10), signed_at(2, 20)] }
}
