// Short ways to write made-up applicants and workshops.

import ./rankings { Applicant, Choice, Promise, Workshop }

// The best tier comes first, and the IDs in one tier are tied.
pub fn ranking_of(tiers: [List<Int>]) -> List<Choice> {
  var ranking = List<Choice>()
  for rank, tier in tiers {
    for id in tier { ranking.push(Choice { id, rank }) }
  }

  ranking
}

pub fn applicant_with(id: Int, tiers: [List<Int>]) -> Applicant {
  Applicant { id, ranking: ranking_of(tiers) }
}

pub fn workshop_with(id: Int, openings: Int, tiers: [List<Int>]) -> Workshop {
  Workshop { id, openings, ranking: ranking_of(tiers) }
}

pub fn promise_of(applicant: Int, workshop: Int) -> Promise { Promise { applicant, workshop } }

pub fn signed_at(applicant: Int, workshop: Int) -> Promise {
  Promise { applicant, workshop, signed: true }
}
