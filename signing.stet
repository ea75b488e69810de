// By signing, an applicant turns down their other choices.

import ./rankings { Applicant, Promise }
import ./rules

// Leaves each applicant who has signed with no choice but the promised workshop.
pub fn drop_other_choices(edit applicants: List<Applicant>, promises: [Promise]) {
  proved require promises.all_distinct(promise => promise.applicant)
  claim applicants == (old applicants).map(applicant => rules.after_signing(applicant, promises))
  claim never panics

  promise_of = rankings.promises_by_applicant(promises)
  for edit applicant in applicants {
    if promise_of.get(applicant.id) is some(promise) and promise.signed {
      applicant.ranking.retain(choice => choice.id == promise.workshop)
    }
  }
}
