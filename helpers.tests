// Short ways to write a made-up round, run it and read its outcome.

import ./outcome { ChangeKind, LaterOutcome, Outcome, Reason }
import ./placements { place_later }
import ./rankings { Applicant, Choice, Problem, Promise, Workshop }

// The best tier comes first, and the IDs in one tier are tied.
pub fn ranking_of(tiers: [List<Int>]) -> List<Choice> {
  var ranking = List<Choice>()
  for rank, tier in tiers {
    for id in tier { ranking.push(Choice { id, rank }) }
  }

  ranking
}

pub fn applicant_with(id: Int, tiers: [List<Int>]) -> Applicant {
  Applicant { id, ranking: ranking_of(tiers) }
}

pub fn workshop_with(id: Int, openings: Int, tiers: [List<Int>]) -> Workshop {
  Workshop { id, openings, ranking: ranking_of(tiers) }
}

pub fn promise_of(applicant: Int, workshop: Int) -> Promise { Promise { applicant, workshop } }

pub fn signed_at(applicant: Int, workshop: Int) -> Promise {
  Promise { applicant, workshop, signed: true }
}

// All that a later round is given, but for the seed.
pub data Round {
  applicants: List<Applicant> = [],
  workshops: List<Workshop> = [],
  promises: List<Promise> = [],
  withdrawn: List<Int> = [],
}

// With this seed, applicant 3 has a better ticket than 1, and 1 than 2.
pub fn Round.run(self) -> LaterOutcome fails Problem {
  place_later(@applicants, @workshops, 2027, @promises, @withdrawn)
}

// The words that the round is refused with, or none if it isn't refused.
pub fn Round.refusal(self) -> Text? {
  _ = @run() catch problem { return problem.text() }
  none
}

// Each applicant, and their workshop.
pub fn places_in(placed: Outcome) -> List<(Int, Int?)> {
  placed.placements.map(placement => (placement.applicant, placement.workshop))
}

// Everyone's misses, each as an applicant, a workshop and a reason.
pub fn misses_in(placed: Outcome) -> List<(Int, Int, Reason)> {
  placed.placements.flat_map(placement => {
    placement.misses.map(miss => (placement.applicant, miss.workshop, miss.reason))
  })
}

// Each workshop that has seats left, and how many.
pub fn vacancies_in(placed: Outcome) -> List<(Int, Int)> {
  placed.vacancies.map(vacancy => (vacancy.workshop, vacancy.seats))
}

// Each change as an applicant, its kind, the promised workshop and the new one.
pub fn changes_in(later: LaterOutcome) -> List<(Int, ChangeKind, Int?, Int?)> {
  later.changes.map(change => (change.applicant, change.kind, change.promised, change.workshop))
}
