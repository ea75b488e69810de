// What an outcome has to be like, in terms of the IDs and rankings that the caller handed in.
// Only claims use this, and it knows nothing of how the outcome was found.

import ./outcome { Outcome, Placement, Vacancy }
import ./rankings { Applicant, Choice, Workshop }

// The rank that a ranking gives an ID, or none if it isn't listed.
pub spec fn rank_in(ranking: [Choice], id: Int) -> Int? {
  opaque

  claim (result is none) == every choice in ranking { choice.id != id }
  claim result is none or any choice in ranking { choice.id == id and choice.rank == result }

  ranking.first_where(choice => choice.id == id)?.rank
}

// Whoever made this ranking listed `id`, and would strictly rather have it than `other`.
pub spec fn prefers(ranking: [Choice], id: Int, other: Int?) -> Bool {
  rank = rank_in(ranking, id) else return false
  other_id = other else return true
  other_rank = rank_in(ranking, other_id) else return true
  rank < other_rank
}

pub spec fn seats_taken(workshop: Int, placements: [Placement]) -> Int {
  placements.count(placement => placement.workshop == workshop)
}

// The workshop would gladly take the applicant, into an empty seat or over someone that it got.
pub spec fn would_take(workshop: Workshop, applicant: Int, placements: [Placement]) -> Bool {
  rank_in(workshop.ranking, applicant) is not none
    and (seats_taken(workshop.id, placements) < workshop.openings or any other in placements {
      other.workshop == workshop.id and prefers(workshop.ranking, applicant, other.applicant)
    })
}

// No applicant would rather be at a workshop that would gladly take them.
pub spec fn is_stable(
  applicants: [Applicant],
  workshops: [Workshop],
  placements: [Placement],
) -> Bool {
  every applicant in applicants {
    every placement in placements {
      every workshop in workshops {
        if placement.applicant == applicant.id
            and prefers(applicant.ranking, workshop.id, placement.workshop) {
          not would_take(workshop, applicant.id, placements)
        }
      }
    }
  }
}

// There's exactly one placement for each applicant, in order of ID.
pub spec fn covers_everyone(applicants: [Applicant], placements: [Placement]) -> Bool {
  placements.size == applicants.size
    and (every applicant in applicants {
      any placement in placements { placement.applicant == applicant.id }
    })
    and every j in 0..placements.size {
      every i in 0..j { placements[i].applicant < placements[j].applicant }
    }
}

// Nobody is placed unless both sides listed each other.
pub spec fn is_mutual(
  applicants: [Applicant],
  workshops: [Workshop],
  placements: [Placement],
) -> Bool {
  every placement in placements {
    if placement.workshop is some(got) {
      (any applicant in applicants {
        applicant.id == placement.applicant and rank_in(applicant.ranking, got) is not none
      })
        and any workshop in workshops {
          workshop.id == got and rank_in(workshop.ranking, placement.applicant) is not none
        }
    }
  }
}

// No workshop gets more apprentices than it asked for.
pub spec fn is_within_openings(workshops: [Workshop], placements: [Placement]) -> Bool {
  every workshop in workshops { seats_taken(workshop.id, placements) <= workshop.openings }
}
