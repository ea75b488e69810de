// Turns rankings into proposals, and the matching that they lead to into an outcome.

import ./draw
import ./matching { Matching, Proposal, Standing, deferred_acceptance }
import ./outcome { Outcome, Placement, Vacancy }
import ./rankings { Applicant, Choice, Workshop }

// The input has to be valid. The outcome lists applicants and workshops in the order given.
pub fn decide(applicants: [Applicant], workshops: [Workshop], seed: u64) -> Outcome {
  directory = Directory.of(workshops)
  proposals = applicants.map(applicant => proposals_of(applicant, directory, seed))
  matched = deferred_acceptance(proposals, workshops.map(workshop => workshop.openings))

  var placements = List<Placement>()
  for at, applicant in applicants {
    workshop = matched.workshop_of[at].map(position => workshops[position].id)
    placements.push(Placement { applicant: applicant.id, workshop })
  }

  Outcome { placements, vacancies: vacancies_of(workshops, matched) }
}

// Finds a workshop by its ID, and an applicant in its ranking, without a search.
type Directory { positions: Map<Int, Size>, ranks: List<Map<Int, Int>> }

fn Directory.of(workshops: [Workshop]) -> Directory {
  var directory = Directory { positions: Map(), ranks: [] }
  for position, workshop in workshops {
    directory.positions[workshop.id] = position
    directory.ranks.push(Map.of(workshop.ranking, choice => (choice.id, choice.rank)))
  }

  directory
}

fn Directory.position_of(self, workshop: Int) -> Size {
  @positions.get(workshop) else panic("a valid ranking names only known workshops")
}

// An applicant proposes only to the workshops that listed them too.
fn proposals_of(applicant: Applicant, directory: Directory, seed: u64) -> List<Proposal> {
  ticket = draw.applicant_ticket(seed, applicant.id)
  var proposals = List<Proposal>()
  for choice in best_first(applicant, seed) {
    workshop = directory.position_of(choice.id)
    rank = directory.ranks[workshop].get(applicant.id) else continue
    proposals.push(Proposal { workshop, standing: Standing { rank, ticket } })
  }

  proposals
}

// The applicant's choices, with their ties broken by the draw.
fn best_first(applicant: Applicant, seed: u64) -> List<Choice> {
  var drawn = applicant.ranking.map(choice => {
    (choice, draw.workshop_ticket(seed, applicant.id, choice.id))
  })

  drawn.sort_by(((choice, ticket)) => (choice.rank, ticket, choice.id))
  drawn.map(((choice, _)) => choice)
}

fn vacancies_of(workshops: [Workshop], matched: Matching) -> List<Vacancy> {
  var vacancies = List<Vacancy>()
  for position, workshop in workshops {
    seats = workshop.openings - matched.seats[position].size
    if seats > 0 { vacancies.push(Vacancy { workshop: workshop.id, seats }) }
  }

  vacancies
}
