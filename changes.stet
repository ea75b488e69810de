// Compares a later round's places with its promises, to find who gets a new letter.

import ./outcome { Change, ChangeKind, Placement }
import ./rankings { Applicant, Choice, Promise }
import ./round

// Takes all of the applicants in order of ID, whether or not they have withdrawn.
pub fn changes_of(
  applicants: [Applicant],
  promises: [Promise],
  withdrawn: Set<Int>,
  placements: [Placement],
) -> List<Change> {
  proved require promises.all_distinct(promise => promise.applicant)

  promised_to = round.promises_by_applicant(promises)
  places = Map.of(placements, placement => (placement.applicant, placement.workshop))
  var changes = List<Change>()
  for applicant in applicants {
    promised = promised_to.get(applicant.id)
    workshop = places.get(applicant.id) else none
    if workshop == promised { continue }
    kind = kind_of(applicant.ranking, withdrawn.has(applicant.id), promised, workshop)
    changes.push(Change { applicant: applicant.id, promised, workshop, kind })
  }

  changes
}

fn kind_of(ranking: [Choice], has_withdrawn: Bool, promised: Int?, got: Int?) -> ChangeKind {
  if promised is none { return :newly_placed }
  if has_withdrawn { return :gave_up }
  before = ranking.first_where(choice => choice.id == promised) else return :gave_up
  after = ranking.first_where(choice => choice.id == got) else return :displaced
  if after.rank < before.rank { :moved_up } else { :displaced }
}
