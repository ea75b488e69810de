// Why a later round keeps its rules, though what's decided is its contest, sorted by ID.

part of rules

// The same valid later round, with the sign-ups in another order.
pub spec fn is_valid_and_permuted(given: Listing, sorted: Listing, withdrawn: [Int]) -> Bool {
  rankings.is_valid_later(given.applicants, given.workshops, given.promises, withdrawn)
    and is_permutation(given.applicants, sorted.applicants)
    and is_permutation(given.workshops, sorted.workshops)
    and given.promises == sorted.promises
}

// A valid round can be decided in any order, whoever withdraws or signs.
pub proof fn contest_can_be_decided(given: Listing, sorted: Listing, withdrawn: [Int]) {
  require is_valid_and_permuted(given, sorted, withdrawn)
  claim rankings.can_be_decided(sorted.contest(withdrawn).applicants, sorted.workshops)

  rankings.stays_valid(given.applicants, given.workshops, sorted.applicants, sorted.workshops)
  signing_stays_decidable(sorted.without(withdrawn))
}

// The rules of every round hold in any order, and those on promises and signers follow from them.
pub proof fn later_rules_follow(
  given: Listing,
  sorted: Listing,
  withdrawn: [Int],
  outcome: Outcome,
  seed: u64,
) {
  spec remaining = given.without(withdrawn)
  spec contest = given.contest(withdrawn)

  require is_valid_and_permuted(given, sorted, withdrawn)
  require keeps_every_rule(sorted.contest(withdrawn), outcome, seed)
  require is_stable(sorted.contest(withdrawn), outcome.placements)

  claim keeps_every_rule(contest, outcome, seed)
  claim is_stable(contest, outcome.placements)
  claim keeps_promises(remaining, outcome.placements)
  claim moves_nobody_who_signed(given, outcome.placements)
  claim tells_unplaced_signers_why(given, outcome.placements)

  contest_can_be_decided(given, sorted, withdrawn)
  keeps_every_rule_in_any_order(sorted.contest(withdrawn), contest, outcome, seed)
  stability_keeps_promises(contest, outcome.placements, seed)
  signing_keeps_promises(remaining, outcome.placements)
  signing_stops_moves(remaining, outcome.placements)
  signing_leaves_a_reason(given, withdrawn, outcome.placements)
}
