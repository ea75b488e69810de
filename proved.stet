// Rules that compare two outcomes, or that follow from several of the others.

import ./outcome { LaterOutcome, Outcome }
import ./placements { place, place_later }
import ./rankings {
  Applicant, Promise, Workshop, applicants_by_id, is_valid, is_valid_later, workshops_by_id,
}
import ./rules { Listing, keeps_every_rule, not_withdrawn }

// The rules leave no choice: an outcome that keeps them all is the one that `place` gives. So a
// later version that keeps the rules, the tickets and the wording agrees with this one, however it
// works.
pub proof fn rules_allow_only_one_outcome(
  applicants: [Applicant],
  workshops: [Workshop],
  seed: u64,
  other: Outcome,
) {
  spec round = Listing { applicants, workshops, promises: [] }

  require keeps_every_rule(round, other, seed)

  claim if place(applicants, workshops, seed) returns one { one == other }

  if place(applicants, workshops, seed) returns one {
    rules.outcomes_agree(round, one, other, seed)
  }
}

// The order of a ranking's lines makes no difference, even if the sign-ups are reordered with it.
pub proof fn line_order_is_ignored(
  applicants: [Applicant],
  workshops: [Workshop],
  other_applicants: [Applicant],
  other_workshops: [Workshop],
  seed: u64,
) {
  spec round = Listing { applicants, workshops, promises: [] }
  spec reordered = Listing {
    applicants: other_applicants,
    workshops: other_workshops,
    promises: [],
  }

  require rules.is_reordering(round, reordered), is_valid(applicants, workshops)

  claim is_valid(other_applicants, other_workshops)
  claim if place(applicants, workshops, seed) returns one {
    if place(other_applicants, other_workshops, seed) returns other { one == other }
  }

  rules.reordering_is_alike(round, reordered)
  if place(applicants, workshops, seed) returns one {
    rules.still_keeps_every_rule(round, reordered, one, seed)
    rules_allow_only_one_outcome(other_applicants, other_workshops, seed, one)
  }
}

// The order in which applicants and workshops signed up makes no difference to the outcome. This is
// the case of `line_order_is_ignored` that SPEC.md asks for.
pub proof fn sign_up_order_is_ignored(
  applicants: [Applicant],
  workshops: [Workshop],
  other_applicants: [Applicant],
  other_workshops: [Workshop],
  seed: u64,
) {
  require is_permutation(applicants, other_applicants), is_permutation(workshops, other_workshops)
  require is_valid(applicants, workshops)
  claim is_valid(other_applicants, other_workshops)
  claim if place(applicants, workshops, seed) returns one {
    if place(other_applicants, other_workshops, seed) returns other { one == other }
  }

  line_order_is_ignored(applicants, workshops, other_applicants, other_workshops, seed)
}

// Like `rules_allow_only_one_outcome`, for a later round and its changes.
pub proof fn later_rules_allow_only_one_outcome(
  applicants: [Applicant],
  workshops: [Workshop],
  seed: u64,
  promises: [Promise],
  withdrawn: [Int],
  other: LaterOutcome,
) {
  spec round = Listing { applicants, workshops, promises }

  require keeps_every_rule(round.contest(withdrawn), other.outcome, seed)
  require rules.lists_changes(round, withdrawn, other.outcome.placements, other.changes)

  claim if place_later(applicants, workshops, seed, promises, withdrawn) returns one {
    one == other
  }

  if place_later(applicants, workshops, seed, promises, withdrawn) returns one {
    rules.signing_stays_decidable(round.without(withdrawn))
    rules.outcomes_agree(round.contest(withdrawn), one.outcome, other.outcome, seed)
    rules.changes_agree(round, withdrawn, one.outcome.placements, one.changes, other.changes)
  }
}

// Someone who has signed stays, with no misses and no change, provided their promise still stands
// and the workshop has openings for all such promises.
pub proof fn whoever_signed_stays(
  applicants: [Applicant],
  workshops: [Workshop],
  seed: u64,
  promises: [Promise],
  withdrawn: [Int],
  promise: Promise,
  workshop: Workshop,
) {
  spec remaining = not_withdrawn(applicants, withdrawn)
  spec standing = promises.filter(other => rules.still_stands(other, remaining, workshop))

  require promises.size <= Size.max_items()  // No call can be given a longer list.
  require promise.signed, standing.has(promise)
  require workshops.has(workshop), standing.size <= workshop.openings

  claim if place_later(applicants, workshops, seed, promises, withdrawn) returns later {
    (any placement in later.outcome.placements {
      placement.applicant == promise.applicant
        and placement.workshop == promise.workshop
        and placement.misses.is_empty()
    }) and every change in later.changes { change.applicant != promise.applicant }
  }

  if place_later(applicants, workshops, seed, promises, withdrawn) returns later {
    placed = later.outcome.placements
    contest = Listing { applicants, workshops, promises }.contest(withdrawn)
    prove promises.has(promise) and rules.still_stands(promise, remaining, workshop)
    prove any applicant in contest.applicants { applicant.id == promise.applicant }
    prove every placement in placed {
      if placement.applicant == promise.applicant { placement.workshop == promise.workshop }
    }

    rules.staying_leaves_no_misses(contest, promise, placed)
  }
}

// If nobody has signed, the rules hold of everyone's whole ranking.
pub proof fn nothing_signed_leaves_every_choice(
  applicants: [Applicant],
  workshops: [Workshop],
  seed: u64,
  promises: [Promise],
  withdrawn: [Int],
) {
  spec round = Listing { applicants, workshops, promises }.without(withdrawn)

  require every promise in promises { not promise.signed }

  claim if place_later(applicants, workshops, seed, promises, withdrawn) returns later {
    keeps_every_rule(round, later.outcome, seed)
      and rules.is_stable(round, later.outcome.placements)
  }

  rules.unsigned_rankings_stay_whole(round)
}

// With no promises or withdrawals, a later round gives a first round's placements, misses and
// vacancies.
pub proof fn nothing_promised_is_a_first_round(
  applicants: [Applicant],
  workshops: [Workshop],
  seed: u64,
) {
  claim is_valid_later(applicants, workshops, [], []) == is_valid(applicants, workshops)
  claim if place_later(applicants, workshops, seed, [], []) returns later {
    if place(applicants, workshops, seed) returns first { first == later.outcome }
  }

  if place_later(applicants, workshops, seed, [], []) returns later {
    nothing_signed_leaves_every_choice(applicants, workshops, seed, [], [])
    rules_allow_only_one_outcome(applicants, workshops, seed, later.outcome)
  }
}

// No order makes a difference to a later round: not that of the sign-ups, a ranking's lines, the
// promises or the withdrawals.
pub proof fn later_order_is_ignored(
  applicants: [Applicant],
  workshops: [Workshop],
  promises: [Promise],
  withdrawn: [Int],
  other_applicants: [Applicant],
  other_workshops: [Workshop],
  other_promises: [Promise],
  other_withdrawn: [Int],
  seed: u64,
) {
  spec round = Listing { applicants, workshops, promises }
  spec reordered = Listing {
    applicants: other_applicants,
    workshops: other_workshops,
    promises: other_promises,
  }

  require rules.is_reordering(round, reordered), is_permutation(withdrawn, other_withdrawn)
  require is_valid_later(applicants, workshops, promises, withdrawn)

  claim is_valid_later(other_applicants, other_workshops, other_promises, other_withdrawn)
  claim if place_later(applicants, workshops, seed, promises, withdrawn) returns one {
    if place_later(
      other_applicants, other_workshops, seed, other_promises, other_withdrawn,
    ) returns other {
      one == other
    }
  }

  rules.reordering_is_alike(round, reordered)
  rules.stays_valid_later(round, reordered, withdrawn, other_withdrawn)
  rules.the_rest_are_alike(round, reordered, withdrawn, other_withdrawn)
  rules.signing_stays_alike(round.without(withdrawn), reordered.without(other_withdrawn))
  if place_later(applicants, workshops, seed, promises, withdrawn) returns one {
    rules.still_keeps_every_rule(
      round.contest(withdrawn),
      reordered.contest(other_withdrawn),
      one.outcome,
      seed,
    )
    rules.still_lists_changes(
      round, reordered, withdrawn, other_withdrawn, one.outcome.placements, one.changes,
    )
    later_rules_allow_only_one_outcome(
      other_applicants, other_workshops, seed, other_promises, other_withdrawn, one,
    )
  }
}

// When some applicants withdraw, everyone else fares as if they weren't there.
pub proof fn withdrawing_is_like_never_applying(
  applicants: [Applicant],
  workshops: [Workshop],
  promises: [Promise],
  withdrawn: [Int],
  other_applicants: [Applicant],
  other_workshops: [Workshop],
  other_promises: [Promise],
  seed: u64,
) {
  spec round = Listing { applicants, workshops, promises }
  spec erased = Listing {
    applicants: other_applicants,
    workshops: other_workshops,
    promises: other_promises,
  }

  require rules.has_no_trace_of(withdrawn, round, erased)
  require is_valid_later(applicants, workshops, promises, withdrawn)

  claim is_valid_later(other_applicants, other_workshops, other_promises, [])
  claim if place_later(applicants, workshops, seed, promises, withdrawn) returns one {
    if place_later(other_applicants, other_workshops, seed, other_promises, []) returns other {
      one.outcome == other.outcome
    }
  }

  rules.erasing_stays_valid(round, withdrawn, erased)
  rules.erasing_is_alike(round, withdrawn, erased)
  rules.signing_stays_alike(round.without(withdrawn), erased)
  rules.signing_stays_decidable(erased)
  if place_later(applicants, workshops, seed, promises, withdrawn) returns one {
    rules.still_keeps_every_rule(
      round.contest(withdrawn),
      erased.after_signing(),
      one.outcome,
      seed,
    )
    if place_later(other_applicants, other_workshops, seed, other_promises, []) returns other {
      prove not_withdrawn(other_applicants, []) == other_applicants
      rules.outcomes_agree(erased.after_signing(), one.outcome, other.outcome, seed)
    }
  }
}
