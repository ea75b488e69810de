// Why only one outcome keeps all of the rules: they fix the places, and the places fix the rest.

part of rules

spec fn have_same_places(ones: [Placement], others: [Placement]) -> Bool {
  ones.size == others.size and every at, one in ones {
    one.applicant == others[at].applicant and one.workshop == others[at].workshop
  }
}

// There are as many placements as applicants, so none is left over for a stranger.
proof fn places_only_applicants(round: Listing, placements: [Placement]) {
  require round.applicants.all_distinct(applicant => applicant.id),
    covers_everyone(round, placements)
  claim every placement in placements {
    any applicant in round.applicants { applicant.id == placement.applicant }
  }

  pigeonhole(
    round.applicants,
    applicant => applicant.id,
    placements.map(placement => placement.applicant),
  )
}

proof fn applicants_agree(round: Listing, ones: [Placement], others: [Placement]) {
  require round.applicants.all_distinct(applicant => applicant.id)
  require covers_everyone(round, ones), covers_everyone(round, others)
  claim every at, one in ones { one.applicant == others[at].applicant }

  places_only_applicants(round, ones)
  places_only_applicants(round, others)
  same_members_sorted(
    ones.map(one => one.applicant),
    others.map(other => other.applicant),
    (a, b) => a < b,
  )
}

// Neither of an applicant's places is better than the other, and the draw leaves no ties.
proof fn places_agree(round: Listing, ones: [Placement], others: [Placement], seed: u64) {
  require round.applicants.all_distinct(applicant => applicant.id)
  require is_allowed(round, ones, seed)
  require is_allowed(round, others, seed)
  require is_best_for_applicants(round, ones, seed)
  require is_best_for_applicants(round, others, seed)
  claim have_same_places(ones, others)

  applicants_agree(round, ones, others)
}

spec fn comes_before(ranking: [Choice], id: Int, other: Int) -> Bool {
  prefers(ranking, id, other) or (rank_in(ranking, id) == rank_in(ranking, other) and id < other)
}

proof fn missed_workshops_agree(ranking: [Choice], got: Int?, ones: [Miss], others: [Miss]) {
  require every id: Int {
    prefers(ranking, id, got) == any miss in ones { miss.workshop == id }
  }

  require every id: Int {
    prefers(ranking, id, got) == any miss in others { miss.workshop == id }
  }

  require are_in_order(ones, ranking), are_in_order(others, ranking)
  claim ones.size == others.size and every at, one in ones { one.workshop == others[at].workshop }

  same_members_sorted(
    ones.map(one => one.workshop),
    others.map(other => other.workshop),
    (a, b) => comes_before(ranking, a, b),
  )
}

proof fn reason_agrees(
  one: Reason,
  other: Reason,
  applicant: Int,
  workshop: Workshop,
  ones: [Placement],
  others: [Placement],
  promises: [Promise],
  seed: u64,
) {
  require have_same_places(ones, others)
  require is_first_true_reason(one, applicant, workshop, ones, promises, seed),
    is_first_true_reason(other, applicant, workshop, others, promises, seed)
  claim one == other
}

proof fn misses_agree(round: Listing, ones: [Placement], others: [Placement], at: Int, seed: u64) {
  require rankings.can_be_decided(round.applicants, round.workshops), covers_everyone(round, ones)
  require have_same_places(ones, others), 0 <= at < ones.size
  require is_explained(round, ones, seed), is_explained(round, others, seed)
  claim ones[at].misses == others[at].misses

  places_only_applicants(round, ones)
  if round.applicants.first_where(applicant => applicant.id == ones[at].applicant)
      is some(applicant) {
    missed_workshops_agree(applicant.ranking, ones[at].workshop, ones[at].misses, others[at].misses)
    prove every i, miss in ones[at].misses { miss == others[at].misses[i] } by {
      prove prefers(applicant.ranking, miss.workshop, ones[at].workshop)
      prove any workshop in round.workshops { workshop.id == miss.workshop }
      if round.workshops.first_where(workshop => workshop.id == miss.workshop) is some(workshop) {
        reason_agrees(
          miss.reason,
          others[at].misses[i].reason,
          applicant.id,
          workshop,
          ones,
          others,
          round.promises,
          seed,
        )
      }
    }
  }
}

pub proof fn outcomes_agree(round: Listing, one: Outcome, other: Outcome, seed: u64) {
  require rankings.can_be_decided(round.applicants, round.workshops)
  require keeps_every_rule(round, one, seed), keeps_every_rule(round, other, seed)
  claim one == other

  places_agree(round, one.placements, other.placements, seed)
  prove every at, placement in one.placements {
    placement.misses == other.placements[at].misses
  } by {
    misses_agree(round, one.placements, other.placements, at, seed)
  }

  prove one.placements == other.placements
}

pub proof fn changes_agree(
  round: Listing,
  withdrawn: [Int],
  placements: [Placement],
  ones: [Change],
  others: [Change],
) {
  require round.applicants.all_distinct(applicant => applicant.id)
  require lists_changes(round, withdrawn, placements, ones)
  require lists_changes(round, withdrawn, placements, others)
  claim ones == others

  same_members_sorted(ones, others, (a, b) => a.applicant < b.applicant)
}
