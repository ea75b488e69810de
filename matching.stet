// Deferred acceptance, with applicants proposing. Here applicants and workshops are positions in
// lists, and not IDs.

part proofs/matching

// How a workshop sees an applicant. Lower is better, so those it promised come first. The rank only
// matters within each of the two groups, and the ticket only between equal ranks.
pub data Standing { lacks_promise: Bool, rank: Int, ticket: u64 }

Standing is Ordered

// An applicant's request for a seat.
pub data Proposal { workshop: Size, standing: Standing }

// A workshop keeps the lowest seats. Between equal standings the earlier position wins, so no two
// applicants ever tie, and it doesn't matter who proposed first.
pub data Seat { standing: Standing, applicant: Size }

Seat is Ordered

// The same order as a flat tuple of numbers, which the generated Go compares faster.
fn Seat.key(self) -> (Int, Int, u64, Size) {
  (Int(@standing.lacks_promise), @standing.rank, @standing.ticket, @applicant)
}

pub data Matching {
  // For each applicant, how many of their proposals have been turned down.
  refusals: List<Size>,
  // For each applicant, the workshop that holds their next proposal.
  workshop_of: List<Size?>,
  // For each workshop, the seats that are taken.
  seats: List<List<Seat>>,
}

// `proposals` has a list for each applicant, in the order that they would make them.
pub fn deferred_acceptance(proposals: [List<Proposal>], openings: [Int]) -> Matching {
  proved require is_market(proposals, openings)
  claim result.is_sound(proposals, openings)
  claim every applicant in 0..proposals.size { result.is_settled(proposals, applicant) }
  claim are_forced(result.refusals, proposals, openings)
  claim terminates
  claim never panics

  var matching = Matching {
    refusals: List.filled(proposals.size, Size(0)),
    workshop_of: List<Size?>.filled(proposals.size, none),
    seats: List.filled(openings.size, List<Seat>()),
  }

  for newcomer in 0..proposals.size {
    // Everyone who has had a turn is seated or out of choices, so in the end everyone is.
    invariant every other in 0..newcomer { matching.is_settled(proposals, other) }
    invariant are_forced(matching.refusals, proposals, openings)

    // Whoever is turned down proposes next, until someone takes an empty seat or has nowhere to
    // try.
    var applicant: Size = newcomer
    while matching.refusals[applicant] < proposals[applicant].size {
      invariant matching.is_sound(proposals, openings)
      invariant applicant <= newcomer and matching.workshop_of[applicant] is none
      invariant every other in 0..newcomer + 1 {
        other == applicant or matching.is_settled(proposals, other)
      }

      invariant every other in newcomer + 1..proposals.size { matching.workshop_of[other] is none }
      decreases proposals.sum(list => list.size) - matching.refusals.sum()

      spec before = matching.refusals
      applicant = matching.propose(applicant, proposals, openings) else break
      proof refusal_is_forced(before, matching, applicant, proposals, openings)
    }
  }

  matching
}

// Makes the applicant's next proposal. Returns who is turned down, which is the applicant, someone
// that they displace or nobody.
fn Matching.propose(
  edit self,
  applicant: Size,
  proposals: [List<Proposal>],
  openings: [Int],
) -> Size? {
  proved require @is_sound(proposals, openings), applicant < proposals.size
  proved require not @is_settled(proposals, applicant)
  claim @fits(proposals, openings)
  claim @has_seats_for_the_placed()
  claim @has_only_the_placed_in_seats(proposals)
  claim @has_room(openings)
  claim @has_grounds_for_refusals(proposals, openings)
  claim if result is some(refused) {
    refused < proposals.size
      and (refused == applicant or (old @workshop_of)[refused] is not none)
      and @workshop_of[refused] is none
      and @refusals.sum() == (old @refusals).sum() + 1
  }

  claim match result {
    some(refused) => has_one_more(old @refusals, @refusals, refused)
    none => @refusals == old @refusals
  }

  claim result == applicant or @workshop_of[applicant] is not none
  claim every other in 0..proposals.size {
    if other != applicant and result != other {
      @workshop_of[other] == (old @workshop_of)[other]
        and @refusals[other] == (old @refusals)[other]
    }
  }

  Proposal { workshop, standing } = proposals[applicant][@refusals[applicant]]
  wanted = Seat { standing, applicant }
  edit seats = @seats[workshop]
  if seats.size < openings[workshop] {
    seats.push(wanted)
    @workshop_of[applicant] = workshop
    return none
  }

  var refused = applicant
  if seats.find_max_by(seat => seat.key()) is some(weakest) and wanted < seats[weakest] {
    refused = replace(edit seats[weakest], wanted).applicant
    @workshop_of[refused] = none
    @workshop_of[applicant] = workshop
  }

  @refusals[refused] += 1
  refused
}

// Every proposal goes to a workshop that exists, and no workshop has fewer than 0 openings.
pub spec fn is_market(proposals: [List<Proposal>], openings: [Int]) -> Bool {
  (every count in openings { count >= 0 }) and every list in proposals {
    every proposal in list { proposal.workshop < openings.size }
  }
}

// A workshop would rather have the first applicant than the second.
pub spec fn beats(
  standing: Standing,
  applicant: Int,
  other_standing: Standing,
  other: Int,
) -> Bool {
  standing < other_standing or (standing == other_standing and applicant < other)
}

// The workshop has no empty seat, and would rather have everyone in it than this applicant.
pub spec fn is_closed_to(seats: [Seat], openings: Int, standing: Standing, applicant: Int) -> Bool {
  seats.size == openings
    and every seat in seats { beats(seat.standing, seat.applicant, standing, applicant) }
}

// What stays true from the first proposal to the last.
pub spec fn Matching.is_sound(self, proposals: [List<Proposal>], openings: [Int]) -> Bool {
  @fits(proposals, openings)
    and @has_seats_for_the_placed()
    and @has_only_the_placed_in_seats(proposals)
    and @has_room(openings)
    and @has_grounds_for_refusals(proposals, openings)
}

pub spec fn Matching.fits(self, proposals: [List<Proposal>], openings: [Int]) -> Bool {
  is_market(proposals, openings)
    and @refusals.size == proposals.size
    and @workshop_of.size == proposals.size
    and @seats.size == openings.size
    and every applicant in 0..proposals.size { @refusals[applicant] <= proposals[applicant].size }
}

pub spec fn Matching.has_seats_for_the_placed(self) -> Bool {
  every applicant, got in @workshop_of {
    if got is some(workshop) {
      workshop < @seats.size and any seat in @seats[workshop] { seat.applicant == applicant }
    }
  }
}

// Each seat holds a different applicant, by the first of their proposals that wasn't refused.
pub spec fn Matching.has_only_the_placed_in_seats(self, proposals: [List<Proposal>]) -> Bool {
  require @refusals.size == proposals.size, @workshop_of.size == proposals.size

  every workshop, seats in @seats {
    seats.all_distinct(seat => seat.applicant) and every seat in seats {
      seat.applicant < proposals.size
        and @workshop_of[seat.applicant] == workshop
        and proposals[seat.applicant].get(@refusals[seat.applicant]) is some(proposal)
        and proposal.workshop == workshop
        and proposal.standing == seat.standing
    }
  }
}

pub spec fn Matching.has_room(self, openings: [Int]) -> Bool {
  require @seats.size == openings.size

  every workshop, seats in @seats {
    seats.size <= openings[workshop] and seats.size == @workshop_of.count(got => got == workshop)
  }
}

// A workshop only trades up, so it never comes to regret a refusal.
pub spec fn Matching.has_grounds_for_refusals(
  self,
  proposals: [List<Proposal>],
  openings: [Int],
) -> Bool {
  require @fits(proposals, openings)

  every applicant, list in proposals {
    every at in 0..@refusals[applicant] {
      Proposal { workshop, standing } = list[at]
      is_closed_to(@seats[workshop], openings[workshop], standing, applicant)
    }
  }
}

// The applicant has a seat, or has nowhere left to try.
pub spec fn Matching.is_settled(self, proposals: [List<Proposal>], applicant: Int) -> Bool {
  require 0 <= applicant < proposals.size
  require @refusals.size == proposals.size, @workshop_of.size == proposals.size

  @workshop_of[applicant] is not none or @refusals[applicant] == proposals[applicant].size
}

// The applicant has been refused once more, and nobody else has.
spec fn has_one_more(before: [Size], after: [Size], refused: Int) -> Bool {
  before.size == after.size and 0 <= refused < after.size and every applicant, count in after {
    count == before[applicant] + if applicant == refused { 1 } else { 0 }
  }
}

// Some other way to place the applicants.
pub spec data Rival { workshop_of: [Int?] }

// No workshop is over its openings, and nobody is left wanting one that would take them over
// someone it got. Every stable assignment is like this.
pub spec fn Rival.is_fair(self, proposals: [List<Proposal>], openings: [Int]) -> Bool {
  @workshop_of.size == proposals.size
    and (every workshop, count in openings { @workshop_of.count(got => got == workshop) <= count })
    and every applicant, list in proposals {
      every at, proposal in list {
        if @leaves_wanting(proposals, applicant, at) {
          not @takes_over(proposals, proposal.workshop, proposal.standing, applicant)
        }
      }
    }
}

// The applicant gets neither this proposal nor one that they'd make before it.
pub spec fn Rival.leaves_wanting(
  self,
  proposals: [List<Proposal>],
  applicant: Int,
  at: Int,
) -> Bool {
  require 0 <= applicant < proposals.size == @workshop_of.size, at < proposals[applicant].size

  every earlier in 0..at + 1 {
    @workshop_of[applicant] != proposals[applicant][earlier].workshop
  }
}

// The workshop would take this applicant over someone that it got.
pub spec fn Rival.takes_over(
  self,
  proposals: [List<Proposal>],
  workshop: Int,
  standing: Standing,
  applicant: Int,
) -> Bool {
  require proposals.size == @workshop_of.size

  any other, list in proposals {
    @workshop_of[other] == workshop and any held in list {
      held.workshop == workshop and beats(standing, applicant, held.standing, other)
    }
  }
}

// Nobody is placed by a proposal that has been refused.
pub spec fn Rival.avoids(self, refusals: [Size], proposals: [List<Proposal>]) -> Bool {
  @workshop_of.size == proposals.size == refusals.size and every applicant, list in proposals {
    every at, proposal in list {
      if at < refusals[applicant] { @workshop_of[applicant] != proposal.workshop }
    }
  }
}

// No fair assignment could have granted any of the refused proposals.
pub spec fn are_forced(refusals: [Size], proposals: [List<Proposal>], openings: [Int]) -> Bool {
  opaque

  every rival: Rival {
    if rival.is_fair(proposals, openings) { rival.avoids(refusals, proposals) }
  }
}
