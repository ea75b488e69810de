// Who competes in a later round, and for which workshops.

import ./rankings { Applicant, Promise }
import ./rules

// Leaves out those who have withdrawn, and the choices that anyone turned down by signing.
pub fn competitors_among(
  applicants: [Applicant],
  promises: [Promise],
  withdrawn: [Int],
) -> List<Applicant> {
  proved require promises.all_distinct(promise => promise.applicant)
  claim result == rules.not_withdrawn(applicants, withdrawn)
    .map(applicant => rules.after_signing(applicant, promises))
  claim never panics

  gone = Set.of(withdrawn)
  var competitors = applicants.filter(applicant => not gone.has(applicant.id))
  drop_other_choices(edit competitors, promises)
  competitors
}

// Leaves each applicant who has signed with no choice but the promised workshop.
fn drop_other_choices(edit applicants: List<Applicant>, promises: [Promise]) {
  proved require promises.all_distinct(promise => promise.applicant)
  claim applicants == (old applicants).map(applicant => rules.after_signing(applicant, promises))
  claim never panics

  promise_of = rankings.promises_by_applicant(promises)
  for edit applicant in applicants {
    if promise_of.get(applicant.id) is some(promise) and promise.signed {
      applicant.ranking.retain(choice => choice.id == promise.workshop)
    }
  }
}
