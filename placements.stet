// Places apprentices with workshops, from both sides' rankings.

must only panic explicitly

import ./changes { changes_of }
import ./competing { competitors_among }
import ./outcome { LaterOutcome, Outcome }
import ./rankings { Applicant, Problem, Promise, Workshop }
import ./round
import ./rules { Listing }

// Runs deferred acceptance with applicants proposing. `seed` decides the draw that breaks ties, so
// the same rankings and seed always give the same outcome, in whatever order they're listed.
// For a fair draw, choose the seed at random once the IDs and rankings are final, and save it.
export fn place(applicants: [Applicant], workshops: [Workshop], seed: u64) -> Outcome
    fails Problem {
  spec given = Listing { applicants, workshops, promises: [] }

  claim succeeds == rankings.is_valid(applicants, workshops)
  claim if fails Problem(problem) { rankings.has_mistake(applicants, workshops, problem) }
  claim if succeeds { rules.is_stable(given, result.placements) }
  claim if succeeds { rules.is_stable_after_draw(given, result.placements, seed) }
  claim if succeeds { rules.is_best_for_applicants(given, result.placements, seed) }
  claim if succeeds { rules.covers_everyone(given, result.placements) }
  claim if succeeds { rules.is_mutual(given, result.placements) }
  claim if succeeds { rules.is_within_openings(given, result.placements) }
  claim if succeeds {
    rules.reports_vacancies(given, result.placements, result.vacancies)
  }

  claim if succeeds { rules.explains_higher_choices(given, result.placements) }
  claim if succeeds { rules.lists_misses_in_order(given, result.placements) }
  claim if succeeds { rules.gives_true_reasons(given, result.placements, seed) }

  claim terminates
  claim never panics

  rankings.check(applicants, workshops)

  // Sorting drops the order of the sign-ups, so nothing after it can depend on that.
  sorted_applicants = rankings.applicants_by_id(applicants)
  sorted_workshops = rankings.workshops_by_id(workshops)
  proof rankings.stays_valid(applicants, workshops, sorted_applicants, sorted_workshops)
  decided = round.decide(sorted_applicants, sorted_workshops, [], seed)
  spec sorted = Listing { ..given, applicants: sorted_applicants, workshops: sorted_workshops }
  proof rules.keeps_every_rule_in_any_order(sorted, given, decided, seed)
  decided
}

// Runs a round after the letters have gone out, with both sides as they now stand. A workshop takes
// those it promised before anyone else, and an applicant takes their promised workshop before any
// other of equal rank. The rest is as in `place`, and a fair draw needs a new random seed.
// Someone who has signed goes to no other workshop, so they're unplaced if the promise can't be
// kept. They have to list the promised workshop, unless they've withdrawn. Those who have withdrawn
// stay among `applicants`, and rankings and promises may still name them.
export fn place_later(
  applicants: [Applicant],
  workshops: [Workshop],
  seed: u64,
  promises: [Promise],
  withdrawn: [Int],
) -> LaterOutcome fails Problem {
  spec given = Listing { applicants, workshops, promises }
  spec contest = given.contest(withdrawn)

  claim succeeds == rankings.is_valid_later(applicants, workshops, promises, withdrawn)
  claim if fails Problem(problem) {
    rankings.has_later_mistake(applicants, workshops, promises, withdrawn, problem)
  }

  claim if succeeds { rules.is_stable(contest, result.outcome.placements) }
  claim if succeeds { rules.keeps_every_rule(contest, result.outcome, seed) }
  claim if succeeds {
    rules.keeps_promises(given.without(withdrawn), result.outcome.placements)
  }

  claim if succeeds {
    rules.moves_nobody_who_signed(given, result.outcome.placements)
  }

  claim if succeeds {
    rules.lists_changes(given, withdrawn, result.outcome.placements, result.changes)
  }

  claim if succeeds {
    rules.signers_give_up_only_by_withdrawing(given, withdrawn, result.changes)
  }

  claim if succeeds {
    rules.tells_unplaced_signers_why(given, result.outcome.placements)
  }

  claim terminates
  claim never panics

  rankings.check_later(applicants, workshops, promises, withdrawn)

  sorted_applicants = rankings.applicants_by_id(applicants)
  sorted_workshops = rankings.workshops_by_id(workshops)
  competitors = competitors_among(sorted_applicants, promises, withdrawn)

  spec sorted = Listing { applicants: sorted_applicants, workshops: sorted_workshops, promises }
  proof rules.contest_can_be_decided(given, sorted, withdrawn)
  decided = round.decide(competitors, sorted_workshops, promises, seed)
  proof rules.later_rules_follow(given, sorted, withdrawn, decided, seed)

  changed = changes_of(sorted_applicants, promises, withdrawn, decided.placements)
  LaterOutcome { outcome: decided, changes: changed }
}
