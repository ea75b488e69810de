// Compares a later round's places with its promises, to find who gets a new letter.

import ./outcome { Change, ChangeKind, Placement }
import ./rankings { Applicant, Choice, Promise }
import ./rules

// Takes all of the applicants in order of ID, whether or not they have withdrawn.
pub fn changes_of(
  applicants: [Applicant],
  promises: [Promise],
  withdrawn: [Int],
  placements: [Placement],
) -> List<Change> {
  // The changes don't depend on the workshops.
  spec given = rules.Listing { applicants, workshops: [], promises }

  proved require promises.all_distinct(promise => promise.applicant)
  proved require placements.all_distinct(placement => placement.applicant)
  proved require applicants.strictly_sorted((a, b) => a.id < b.id)
  proved require every applicant in applicants {
    applicant.ranking.all_distinct(choice => choice.id)
  }

  claim rules.lists_changes(given, withdrawn, placements, result)
  claim never panics

  gone = Set.of(withdrawn)
  promise_of = rankings.promises_by_applicant(promises)
  places = Map.of(placements, placement => (placement.applicant, placement.workshop))
  var changes = List<Change>()
  for at, applicant in applicants {
    invariant rules.lists_changes(
      rules.Listing { ..given, applicants: applicants[..at] },
      withdrawn,
      placements,
      changes,
    )

    promised = promise_of.get(applicant.id)?.workshop
    workshop = places.get(applicant.id) else none
    prove workshop == rules.place_of(placements, applicant.id)
    if workshop == promised { continue }
    kind = kind_of(applicant.ranking, gone.has(applicant.id), promised, workshop)
    changes.push(Change { applicant: applicant.id, promised, workshop, kind })
  }

  changes
}

fn kind_of(ranking: [Choice], has_withdrawn: Bool, promised: Int?, got: Int?) -> ChangeKind {
  proved require ranking.all_distinct(choice => choice.id)
  claim result == rules.first_true_kind(ranking, has_withdrawn, promised, got)

  if promised is none { return :newly_placed }
  if has_withdrawn { return :gave_up }
  before = ranking.first_where(choice => choice.id == promised) else return :gave_up
  after = ranking.first_where(choice => choice.id == got) else return :displaced
  if after.rank < before.rank { :moved_up } else { :displaced }
}
