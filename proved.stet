// Rules that compare two outcomes.

import ./outcome { Outcome }
import ./placements { place }
import ./rankings { Applicant, Workshop, applicants_by_id, is_valid, workshops_by_id }
import ./rules { Listing, keeps_every_rule }

// The rules leave no choice: an outcome that keeps them all is the one that `place` gives. So a
// later version that keeps the rules, the tickets and the wording agrees with this one, however it
// works.
pub proof fn rules_allow_only_one_outcome(
  applicants: [Applicant],
  workshops: [Workshop],
  seed: u64,
  other: Outcome,
) {
  spec round = Listing { applicants, workshops, promises: [] }

  require keeps_every_rule(round, other, seed)

  claim if place(applicants, workshops, seed) returns one { one == other }

  if place(applicants, workshops, seed) returns one {
    rules.outcomes_agree(round, one, other, seed)
  }
}

// The order of a ranking's lines makes no difference, even if the sign-ups are reordered with it.
pub proof fn line_order_is_ignored(
  applicants: [Applicant],
  workshops: [Workshop],
  other_applicants: [Applicant],
  other_workshops: [Workshop],
  seed: u64,
) {
  spec round = Listing { applicants, workshops, promises: [] }
  spec reordered = Listing {
    applicants: other_applicants,
    workshops: other_workshops,
    promises: [],
  }

  require rules.is_reordering(round, reordered), is_valid(applicants, workshops)

  claim is_valid(other_applicants, other_workshops)
  claim if place(applicants, workshops, seed) returns one {
    if place(other_applicants, other_workshops, seed) returns other { one == other }
  }

  rules.reordering_is_alike(round, reordered)
  if place(applicants, workshops, seed) returns one {
    rules.still_keeps_every_rule(round, reordered, one, seed)
    rules_allow_only_one_outcome(other_applicants, other_workshops, seed, one)
  }
}

// The order in which applicants and workshops signed up makes no difference to the outcome.
pub proof fn sign_up_order_is_ignored(
  applicants: [Applicant],
  workshops: [Workshop],
  other_applicants: [Applicant],
  other_workshops: [Workshop],
  seed: u64,
) {
  require is_permutation(applicants, other_applicants), is_permutation(workshops, other_workshops)
  require is_valid(applicants, workshops)
  claim is_valid(other_applicants, other_workshops)
  claim if place(applicants, workshops, seed) returns one {
    if place(other_applicants, other_workshops, seed) returns other { one == other }
  }

  rankings.stays_valid(applicants, workshops, other_applicants, other_workshops)
  applicants_sort_alike(applicants, other_applicants)
  workshops_sort_alike(workshops, other_workshops)
}

proof fn applicants_sort_alike(one: [Applicant], other: [Applicant]) {
  require is_permutation(one, other), one.all_distinct(applicant => applicant.id)
  claim applicants_by_id(one) == applicants_by_id(other)

  permutation_sorted(applicants_by_id(other), applicants_by_id(one), (a, b) => a.id < b.id)
}

proof fn workshops_sort_alike(one: [Workshop], other: [Workshop]) {
  require is_permutation(one, other), one.all_distinct(workshop => workshop.id)
  claim workshops_by_id(one) == workshops_by_id(other)

  permutation_sorted(workshops_by_id(other), workshops_by_id(one), (a, b) => a.id < b.id)
}
