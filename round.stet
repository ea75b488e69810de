// Turns rankings into proposals, and the matching that they lead to into an outcome.

import ./draw
import ./matching { Matching, Proposal, Seat, Standing, deferred_acceptance }
import ./outcome { Miss, Outcome, Placement, Reason, Vacancy, explain }
import ./rankings { Applicant, Choice, Workshop }

// The input has to be valid. The outcome lists applicants and workshops in the order given.
pub fn decide(applicants: [Applicant], workshops: [Workshop], seed: u64) -> Outcome {
  directory = Directory.of(workshops)
  proposals = applicants.map(applicant => proposals_of(applicant, directory, seed))
  matched = deferred_acceptance(proposals, directory.openings)

  var placements = List<Placement>()
  for at, applicant in applicants {
    workshop = matched.workshop_of[at].map(position => workshops[position].id)
    misses = misses_of(applicant, workshop, directory, matched)
    placements.push(Placement { applicant: applicant.id, workshop, misses })
  }

  Outcome { placements, vacancies: vacancies_of(workshops, matched) }
}

// Finds a workshop by its ID, and an applicant in its ranking, without a search.
type Directory { positions: Map<Int, Size>, openings: List<Int>, ranks: List<Map<Int, Int>> }

fn Directory.of(workshops: [Workshop]) -> Directory {
  var directory = Directory { positions: Map(), openings: [], ranks: [] }
  for position, workshop in workshops {
    directory.positions[workshop.id] = position
    directory.openings.push(workshop.openings)
    directory.ranks.push(Map.of(workshop.ranking, choice => (choice.id, choice.rank)))
  }

  directory
}

fn Directory.position_of(self, workshop: Int) -> Size {
  @positions.get(workshop) else panic("a valid ranking names only known workshops")
}

// An applicant proposes only to the workshops that listed them too.
fn proposals_of(applicant: Applicant, directory: Directory, seed: u64) -> List<Proposal> {
  ticket = draw.applicant_ticket(seed, applicant.id)
  var proposals = List<Proposal>()
  for choice in best_first(applicant, seed) {
    workshop = directory.position_of(choice.id)
    rank = directory.ranks[workshop].get(applicant.id) else continue
    proposals.push(Proposal { workshop, standing: Standing { rank, ticket } })
  }

  proposals
}

// The applicant's choices, with their ties broken by the draw.
fn best_first(applicant: Applicant, seed: u64) -> List<Choice> {
  var drawn = applicant.ranking.map(choice => {
    (choice, draw.workshop_ticket(seed, applicant.id, choice.id))
  })

  drawn.sort_by(((choice, ticket)) => (choice.rank, ticket, choice.id))
  drawn.map(((choice, _)) => choice)
}

fn misses_of(
  applicant: Applicant,
  got: Int?,
  directory: Directory,
  matched: Matching,
) -> List<Miss> {
  var misses = List<Miss>()
  for choice in higher_choices(applicant.ranking, got) {
    position = directory.position_of(choice.id)
    rank = directory.ranks[position].get(applicant.id)
    reason = reason_for(directory.openings[position], rank, matched.seats[position])
    misses.push(Miss { workshop: choice.id, reason, explanation: explain(reason) })
  }

  misses
}

// The choices that beat the one that the applicant got, by rank and then by ID.
fn higher_choices(ranking: [Choice], got: Int?) -> List<Choice> {
  var higher = match ranking.first_where(choice => choice.id == got) {
    some(placed) => ranking.filter(choice => choice.rank < placed.rank)
    none => copy ranking
  }

  higher.sort_by(choice => (choice.rank, choice.id))
  higher
}

// Why a workshop that gave someone this rank, or none, didn't take them. It goes by the final
// seats, since someone who lost a draw along the way may have been outranked in the end anyway.
fn reason_for(openings: Int, rank: Int?, seats: [Seat]) -> Reason {
  if openings == 0 { return :no_openings }
  if rank is none { return :not_listed }
  if seats.any(seat => seat.standing.rank == rank) { :lost_draw } else { :outranked }
}

fn vacancies_of(workshops: [Workshop], matched: Matching) -> List<Vacancy> {
  var vacancies = List<Vacancy>()
  for position, workshop in workshops {
    seats = workshop.openings - matched.seats[position].size
    if seats > 0 { vacancies.push(Vacancy { workshop: workshop.id, seats }) }
  }

  vacancies
}
