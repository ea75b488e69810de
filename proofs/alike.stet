// The rules go by IDs, ranks and openings, so they can't tell two listings of one round apart.

part of rules

spec fn rank_alike(one: [Choice], other: [Choice]) -> Bool {
  every id: Int { rank_in(one, id) == rank_in(other, id) }
}

spec fn has_applicants_like(ones: [Applicant], others: [Applicant]) -> Bool {
  every one in ones {
    any other in others {
      one.id == other.id and rank_alike(one.ranking, other.ranking)
    }
  }
}

spec fn has_workshops_like(ones: [Workshop], others: [Workshop]) -> Bool {
  every one in ones {
    any other in others {
      one.id == other.id
        and one.openings == other.openings
        and rank_alike(one.ranking, other.ranking)
    }
  }
}

// Like `has_workshops_like`, but it only matters how the workshops rank these applicants.
spec fn has_workshops_like_for(
  applicants: [Applicant],
  ones: [Workshop],
  others: [Workshop],
) -> Bool {
  every one in ones {
    any other in others {
      one.id == other.id and one.openings == other.openings and every applicant in applicants {
        rank_in(one.ranking, applicant.id) == rank_in(other.ranking, applicant.id)
      }
    }
  }
}

// The two differ only in order, and in what they say of those who aren't in the round.
pub spec fn are_alike(one: Listing, other: Listing) -> Bool {
  one.applicants.size == other.applicants.size
    and has_applicants_like(one.applicants, other.applicants)
    and has_applicants_like(other.applicants, one.applicants)
    and has_workshops_like_for(one.applicants, one.workshops, other.workshops)
    and has_workshops_like_for(other.applicants, other.workshops, one.workshops)
    and every applicant in one.applicants {
      promised_to(one.promises, applicant.id) == promised_to(other.promises, applicant.id)
    }
}

proof fn stays_allowed(one: Listing, other: Listing, placements: [Placement], seed: u64) {
  require are_alike(one, other), is_allowed(one, placements, seed)
  claim covers_everyone(other, placements)
  claim is_mutual(other, placements)
  claim is_within_openings(other, placements)
  claim is_stable_after_draw(other, placements, seed)
}

proof fn stays_best(one: Listing, other: Listing, placements: [Placement], seed: u64) {
  require are_alike(one, other), is_best_for_applicants(one, placements, seed)
  claim is_best_for_applicants(other, placements, seed)

  prove every rival: Alternative {
    if is_allowed(other, rival.placements, seed) {
      is_no_better(other, rival.placements, placements, seed)
    }
  } by {
    stays_allowed(other, one, rival.placements, seed)
  }
}

proof fn applicants_are_alike(one: Listing, other: Listing) {
  require is_reordering(one, other), rankings.is_valid(one.applicants, one.workshops)
  claim other.applicants.all_distinct(applicant => applicant.id)
  claim every same in other.applicants { same.ranking.all_distinct(choice => choice.id) }
  claim has_applicants_like(one.applicants, other.applicants)
  claim has_applicants_like(other.applicants, one.applicants)

  pigeonhole(one.applicants, applicant => applicant.id, other.applicants.map(same => same.id))
}

proof fn workshops_are_alike(one: Listing, other: Listing) {
  require is_reordering(one, other), rankings.is_valid(one.applicants, one.workshops)
  claim other.workshops.all_distinct(workshop => workshop.id)
  claim every same in other.workshops { same.ranking.all_distinct(choice => choice.id) }
  claim has_workshops_like(one.workshops, other.workshops)
  claim has_workshops_like(other.workshops, one.workshops)

  pigeonhole(one.workshops, workshop => workshop.id, other.workshops.map(same => same.id))
}

pub proof fn reordering_is_alike(one: Listing, other: Listing) {
  require is_reordering(one, other), rankings.is_valid(one.applicants, one.workshops)
  require one.promises.all_distinct(promise => promise.applicant)
  claim are_alike(one, other), rankings.is_valid(other.applicants, other.workshops)

  applicants_are_alike(one, other)
  workshops_are_alike(one, other)
  prove every same in other.applicants {
    every choice in same.ranking {
      any workshop in one.workshops { workshop.id == choice.id }
    }
  } by {
    prove rank_in(same.ranking, choice.id) is not none
  }

  prove every same in other.workshops {
    every choice in same.ranking {
      any applicant in one.applicants { applicant.id == choice.id }
    }
  } by {
    prove rank_in(same.ranking, choice.id) is not none
  }
}

proof fn stays_explained(one: Listing, other: Listing, placements: [Placement], seed: u64) {
  require are_alike(one, other), is_explained(one, placements, seed)
  require every placement in placements {
    any applicant in one.applicants { applicant.id == placement.applicant }
  }

  claim explains_higher_choices(other, placements)
  claim lists_misses_in_order(other, placements)
  claim gives_true_reasons(other, placements, seed)
}

pub proof fn still_keeps_every_rule(one: Listing, other: Listing, outcome: Outcome, seed: u64) {
  require are_alike(one, other), keeps_every_rule(one, outcome, seed)
  require one.applicants.all_distinct(applicant => applicant.id)
  claim keeps_every_rule(other, outcome, seed)

  places_only_applicants(one, outcome.placements)
  stays_allowed(one, other, outcome.placements, seed)
  stays_best(one, other, outcome.placements, seed)
  stays_explained(one, other, outcome.placements, seed)
}

pub proof fn keeps_every_rule_in_any_order(
  one: Listing,
  other: Listing,
  outcome: Outcome,
  seed: u64,
) {
  require is_permutation(other.applicants, one.applicants),
    is_permutation(other.workshops, one.workshops)
  require one.promises == other.promises, keeps_every_rule(one, outcome, seed)
  require one.applicants.all_distinct(applicant => applicant.id)
  require is_stable(one, outcome.placements)
  claim keeps_every_rule(other, outcome, seed)
  claim is_stable(other, outcome.placements)

  still_keeps_every_rule(one, other, outcome, seed)
}

pub proof fn stays_valid_later(
  one: Listing,
  other: Listing,
  withdrawn: [Int],
  other_withdrawn: [Int],
) {
  require are_alike(one, other), rankings.is_valid(other.applicants, other.workshops)
  require is_permutation(one.promises, other.promises), is_permutation(withdrawn, other_withdrawn)
  require rankings.is_valid_later(one.applicants, one.workshops, one.promises, withdrawn)
  claim rankings.is_valid_later(other.applicants, other.workshops, other.promises, other_withdrawn)

  permutation_distinct(one.promises, other.promises, promise => promise.applicant)
  permutation_has_same_items(withdrawn, other_withdrawn)
  signers_still_list_their_workshops(one, other, withdrawn, other_withdrawn)
}

proof fn signers_still_list_their_workshops(
  one: Listing,
  other: Listing,
  withdrawn: [Int],
  other_withdrawn: [Int],
) {
  require has_applicants_like(other.applicants, one.applicants)
  require is_permutation(one.promises, other.promises), is_permutation(withdrawn, other_withdrawn)
  require rankings.signers_list_their_workshops(one.applicants, one.promises, withdrawn)
  claim rankings.signers_list_their_workshops(other.applicants, other.promises, other_withdrawn)

  prove every applicant in other.applicants {
    every promise in one.promises {
      if promise.signed and promise.applicant == applicant.id and not withdrawn.has(applicant.id) {
        rank_in(applicant.ranking, promise.workshop) is not none
      }
    }
  }
}

pub proof fn the_rest_are_alike(
  one: Listing,
  other: Listing,
  withdrawn: [Int],
  other_withdrawn: [Int],
) {
  require are_alike(one, other), is_permutation(withdrawn, other_withdrawn)
  require one.applicants.all_distinct(applicant => applicant.id)
  require other.applicants.all_distinct(applicant => applicant.id)
  claim are_alike(one.without(withdrawn), other.without(other_withdrawn))

  ones = not_withdrawn(one.applicants, withdrawn)
  others = not_withdrawn(other.applicants, other_withdrawn)
  permutation_has_same_items(withdrawn, other_withdrawn)
  prove has_applicants_like(ones, others)
  prove has_applicants_like(others, ones)
  pigeonhole(ones, applicant => applicant.id, others.map(applicant => applicant.id))
  pigeonhole(others, applicant => applicant.id, ones.map(applicant => applicant.id))
}

pub proof fn still_lists_changes(
  one: Listing,
  other: Listing,
  withdrawn: [Int],
  other_withdrawn: [Int],
  placements: [Placement],
  changes: [Change],
) {
  require are_alike(one, other), is_permutation(withdrawn, other_withdrawn)
  require lists_changes(one, withdrawn, placements, changes)
  claim lists_changes(other, other_withdrawn, placements, changes)
}

pub proof fn erasing_is_alike(round: Listing, withdrawn: [Int], erased: Listing) {
  require rankings.is_valid_later(round.applicants, round.workshops, round.promises, withdrawn)
  require has_no_trace_of(withdrawn, round, erased)
  claim are_alike(round.without(withdrawn), erased)

  prove every at, workshop in round.workshops {
    every id: Int {
      withdrawn.has(id)
        or rank_in(erased.workshops[at].ranking, id) == rank_in(workshop.ranking, id)
    }
  }
}

proof fn erased_ranking_is_sound(ranking: [Choice], applicants: [Applicant], withdrawn: [Int]) {
  spec erased = ranking.filter(choice => not withdrawn.has(choice.id))

  require rankings.is_sound(ranking, applicants.map(applicant => applicant.id))

  claim rankings.is_sound(
    erased,
    not_withdrawn(applicants, withdrawn).map(applicant => applicant.id),
  )
}

pub proof fn erasing_stays_valid(round: Listing, withdrawn: [Int], erased: Listing) {
  require rankings.is_valid_later(round.applicants, round.workshops, round.promises, withdrawn)
  require has_no_trace_of(withdrawn, round, erased)
  claim rankings.is_valid_later(erased.applicants, erased.workshops, erased.promises, [])

  applicant_ids = erased.applicants.map(applicant => applicant.id)
  prove erased.workshops.map(workshop => workshop.id)
    == round.workshops.map(workshop => workshop.id)
  prove every at, workshop in erased.workshops {
    rankings.is_sound(workshop.ranking, applicant_ids)
  } by {
    erased_ranking_is_sound(round.workshops[at].ranking, round.applicants, withdrawn)
  }

  prove every promise in erased.promises { applicant_ids.has(promise.applicant) }
}
