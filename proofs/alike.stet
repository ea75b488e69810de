// The rules go by IDs, ranks and openings, so they can't tell two listings of one round apart.

part of rules

spec fn rank_alike(one: [Choice], other: [Choice]) -> Bool {
  every id: Int { rank_in(one, id) == rank_in(other, id) }
}

spec fn has_applicants_like(ones: [Applicant], others: [Applicant]) -> Bool {
  every one in ones {
    any other in others {
      one.id == other.id and rank_alike(one.ranking, other.ranking)
    }
  }
}

spec fn has_workshops_like(ones: [Workshop], others: [Workshop]) -> Bool {
  every one in ones {
    any other in others {
      one.id == other.id
        and one.openings == other.openings
        and rank_alike(one.ranking, other.ranking)
    }
  }
}

pub spec fn are_alike(one: Listing, other: Listing) -> Bool {
  one.applicants.size == other.applicants.size
    and has_applicants_like(one.applicants, other.applicants)
    and has_applicants_like(other.applicants, one.applicants)
    and has_workshops_like(one.workshops, other.workshops)
    and has_workshops_like(other.workshops, one.workshops)
}

proof fn stays_allowed(one: Listing, other: Listing, placements: [Placement], seed: u64) {
  require are_alike(one, other), is_allowed(one.applicants, one.workshops, placements, seed)
  claim covers_everyone(other.applicants, placements)
  claim is_mutual(other.applicants, other.workshops, placements)
  claim is_within_openings(other.workshops, placements)
  claim is_stable_after_draw(other.applicants, other.workshops, placements, seed)
}

proof fn stays_best(one: Listing, other: Listing, placements: [Placement], seed: u64) {
  require are_alike(one, other),
    is_best_for_applicants(one.applicants, one.workshops, placements, seed)
  claim is_best_for_applicants(other.applicants, other.workshops, placements, seed)

  prove every rival: Alternative {
    if is_allowed(other.applicants, other.workshops, rival.placements, seed) {
      is_no_better(other.applicants, rival.placements, placements, seed)
    }
  } by {
    stays_allowed(other, one, rival.placements, seed)
  }
}

pub proof fn stays_best_in_any_order(
  one: Listing,
  other: Listing,
  placements: [Placement],
  seed: u64,
) {
  require is_permutation(other.applicants, one.applicants),
    is_permutation(other.workshops, one.workshops)
  require is_best_for_applicants(one.applicants, one.workshops, placements, seed)
  claim is_best_for_applicants(other.applicants, other.workshops, placements, seed)

  stays_best(one, other, placements, seed)
}

proof fn applicants_are_alike(one: Listing, other: Listing) {
  require is_reordering(one, other), rankings.is_valid(one.applicants, one.workshops)
  claim other.applicants.all_distinct(applicant => applicant.id)
  claim every same in other.applicants { same.ranking.all_distinct(choice => choice.id) }
  claim has_applicants_like(one.applicants, other.applicants)
  claim has_applicants_like(other.applicants, one.applicants)

  pigeonhole(one.applicants, applicant => applicant.id, other.applicants.map(same => same.id))
}

proof fn workshops_are_alike(one: Listing, other: Listing) {
  require is_reordering(one, other), rankings.is_valid(one.applicants, one.workshops)
  claim other.workshops.all_distinct(workshop => workshop.id)
  claim every same in other.workshops { same.ranking.all_distinct(choice => choice.id) }
  claim has_workshops_like(one.workshops, other.workshops)
  claim has_workshops_like(other.workshops, one.workshops)

  pigeonhole(one.workshops, workshop => workshop.id, other.workshops.map(same => same.id))
}

pub proof fn reordering_is_alike(one: Listing, other: Listing) {
  require is_reordering(one, other), rankings.is_valid(one.applicants, one.workshops)
  claim are_alike(one, other), rankings.is_valid(other.applicants, other.workshops)

  applicants_are_alike(one, other)
  workshops_are_alike(one, other)
  prove every same in other.applicants {
    every choice in same.ranking {
      any workshop in one.workshops { workshop.id == choice.id }
    }
  } by {
    prove rank_in(same.ranking, choice.id) is not none
  }

  prove every same in other.workshops {
    every choice in same.ranking {
      any applicant in one.applicants { applicant.id == choice.id }
    }
  } by {
    prove rank_in(same.ranking, choice.id) is not none
  }
}

proof fn stays_explained(one: Listing, other: Listing, placements: [Placement], seed: u64) {
  require are_alike(one, other), is_explained(one, placements, seed)
  claim explains_higher_choices(other.applicants, placements)
  claim lists_misses_in_order(other.applicants, placements)
  claim gives_true_reasons(other.workshops, placements, seed)
}

pub proof fn still_keeps_every_rule(one: Listing, other: Listing, outcome: Outcome, seed: u64) {
  require are_alike(one, other), keeps_every_rule(one, outcome, seed)
  claim keeps_every_rule(other, outcome, seed)

  stays_best(one, other, outcome.placements, seed)
  stays_explained(one, other, outcome.placements, seed)
}
