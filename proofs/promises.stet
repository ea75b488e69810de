// Why stable placements keep their promises.

part of rules

// A workshop that turned away someone it promised is full of others that it promised. With that
// applicant, it has more promises than openings.
proof fn promised_too_many(
  round: Listing,
  placements: [Placement],
  workshop: Workshop,
  broken: Promise,
  seed: u64,
) {
  spec standing =
    round.promises.filter(promise => still_stands(promise, round.applicants, workshop))

  require round.promises.all_distinct(promise => promise.applicant), standing.has(broken)
  require round.workshops.all_distinct(other => other.id), round.workshops.has(workshop)
  require covers_everyone(round, placements), is_mutual(round, placements)
  require every placement in placements {
    if placement.workshop == workshop.id { placement.applicant != broken.applicant }
  }

  require not would_take_after_draw(workshop, broken.applicant, placements, round.promises, seed)

  claim standing.size > workshop.openings

  seated = placements.filter(placement => placement.workshop == workshop.id)
  owed = standing.map(promise => promise.applicant)

  // Only someone with a promise can come before the one who was turned away.
  prove promised_to(round.promises, broken.applicant) == workshop.id
  prove every placement in seated { owed.has(placement.applicant) } by {
    prove promised_to(round.promises, placement.applicant) == workshop.id
  }

  pigeonhole(seated, placement => placement.applicant, owed)
}

proof fn stability_keeps_promises(round: Listing, placements: [Placement], seed: u64) {
  require round.applicants.all_distinct(applicant => applicant.id)
  require round.workshops.all_distinct(workshop => workshop.id)
  require round.promises.all_distinct(promise => promise.applicant)
  require is_allowed(round, placements, seed)
  claim keeps_promises(round, placements)

  prove every workshop in round.workshops {
    every promise in round.promises {
      every applicant in round.applicants {
        every placement in placements {
          if still_stands(promise, round.applicants, workshop)
              and applicant.id == promise.applicant
              and placement.applicant == promise.applicant
              and applicant_prefers(applicant, workshop.id, placement.workshop, workshop.id, seed) {
            round.promises.filter(other => still_stands(other, round.applicants, workshop)).size
              > workshop.openings
          }
        }
      }
    }
  } by {
    promised_too_many(round, placements, workshop, promise, seed)
  }
}
