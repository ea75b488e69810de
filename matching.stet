// Deferred acceptance, with applicants proposing. Here applicants and workshops are positions in
// lists, and not IDs.

// How a workshop sees an applicant. Lower is better, and the ticket only matters between equal
// ranks.
pub data Standing { rank: Int, ticket: u64 }

Standing is Ordered

// An applicant's request for a seat.
pub data Proposal { workshop: Size, standing: Standing }

pub data Seat { applicant: Size, standing: Standing }

pub data Matching {
  // For each applicant, how many of their proposals have been turned down.
  refusals: List<Size>,
  // For each applicant, the workshop that holds their next proposal.
  workshop_of: List<Size?>,
  // For each workshop, the seats that are taken.
  seats: List<List<Seat>>,
}

// `proposals` has a list for each applicant, in the order that they would make them.
pub fn deferred_acceptance(proposals: [List<Proposal>], openings: [Int]) -> Matching {
  var matching = Matching {
    refusals: List.filled(proposals.size, Size(0)),
    workshop_of: List<Size?>.filled(proposals.size, none),
    seats: List.filled(openings.size, List<Seat>()),
  }

  for newcomer in 0..proposals.size {
    // Whoever is turned down proposes next, until someone takes an empty seat or has nowhere to
    // try.
    var applicant: Size = newcomer
    while proposals[applicant].get(matching.refusals[applicant]) is some(proposal) {
      applicant = matching.propose(applicant, proposal, openings[proposal.workshop]) else break
      matching.refusals[applicant] += 1
    }
  }

  matching
}

// Returns who is turned down, which is the applicant, someone that they displace or nobody.
fn Matching.propose(edit self, applicant: Size, proposal: Proposal, openings: Int) -> Size? {
  edit seats = @seats[proposal.workshop]
  seat = Seat { applicant, standing: proposal.standing }
  if seats.size < openings {
    seats.push(seat)
    @workshop_of[applicant] = proposal.workshop
    return none
  }

  weakest = seats.find_max_by(taken => taken.standing) else return applicant
  if seats[weakest].standing <= seat.standing { return applicant }

  displaced = replace(edit seats[weakest], seat).applicant
  @workshop_of[displaced] = none
  @workshop_of[applicant] = proposal.workshop
  displaced
}
