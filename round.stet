// Turns rankings into proposals, and the matching that they lead to into an outcome.

part proofs/best_place, proofs/round

import ./draw
import ./matching { Matching, Proposal, Rival, Seat, Standing, deferred_acceptance }
import ./outcome { Miss, Outcome, Placement, Reason, Vacancy, explain }
import ./rankings { Applicant, Choice, Promise, Workshop }
import ./rules { applicant_prefers, prefers, promised_to, rank_in, seats_taken }

// Takes the applicants who are still in a valid round, with both sides in order of ID. A first
// round has no promises.
pub fn decide(
  applicants: [Applicant],
  workshops: [Workshop],
  promises: [Promise],
  seed: u64,
) -> Outcome {
  spec given = rules.Listing { applicants, workshops, promises }

  proved require rankings.can_be_decided(applicants, workshops)
  proved require promises.all_distinct(promise => promise.applicant)
  proved require every j in 0..applicants.size {
    every i in 0..j { applicants[i].id <= applicants[j].id }
  }

  proved require every j in 0..workshops.size {
    every i in 0..j { workshops[i].id <= workshops[j].id }
  }

  claim rules.covers_everyone(given, result.placements)
  claim rules.is_mutual(given, result.placements)
  claim rules.is_within_openings(given, result.placements)
  claim rules.is_stable(given, result.placements)
  claim rules.is_stable_after_draw(given, result.placements, seed)
  claim rules.is_best_for_applicants(given, result.placements, seed)
  claim rules.reports_vacancies(given, result.placements, result.vacancies)
  claim rules.explains_higher_choices(given, result.placements)
  claim rules.lists_misses_in_order(given, result.placements)
  claim rules.gives_true_reasons(given, result.placements, seed)
  claim never panics

  directory = Directory.of(workshops)
  promise_of = rankings.promises_by_applicant(promises)
  var proposals = List<List<Proposal>>()
  for at, applicant in applicants {
    invariant proposals.size == at
    invariant every i in 0..at {
      are_proposals_of(
        proposals[i],
        applicants[i],
        workshops,
        promised_to(promises, applicants[i].id),
        seed,
      )
    }

    promised = promise_of.get(applicant.id)?.workshop
    proposals.push(proposals_of(applicant, promised, workshops, directory, seed))
  }

  matched = deferred_acceptance(proposals, workshops.map(workshop => workshop.openings))

  worst_promised = matched.seats.map(seats => worst_promised_rank(seats))
  var placements = List<Placement>()
  for at, applicant in applicants {
    invariant placements.size == at
    invariant every i in 0..at {
      reports(placements[i], applicants[i], matched.workshop_of[i], workshops)
        and are_misses_of(
          placements[i].misses,
          applicants[i],
          placements[i].workshop,
          workshops,
          promised_to(promises, applicants[i].id),
          matched.seats,
        )
    }

    workshop = matched.workshop_of[at].map(position => workshops[position].id)
    promised = promise_of.get(applicant.id)?.workshop
    misses = misses_of(applicant, promised, workshop, workshops, directory, matched, worst_promised)
    placements.push(Placement { applicant: applicant.id, workshop, misses })
  }

  spec run = Run { applicants, workshops, promises, seed, proposals, matched, placements }
  proof gives_a_stable_matching(run)
  proof follows_the_draw(run)
  proof gives_the_best_places(run)
  proof explains_every_miss(run)
  Outcome { placements, vacancies: vacancies_of(workshops, matched) }
}

// Finds a workshop by its ID, and an applicant in its ranking, without a search.
type Directory { positions: Map<Int, Size>, ranks: List<Map<Int, Int>> }

fn Directory.of(workshops: [Workshop]) -> Directory {
  proved require every workshop in workshops { workshop.ranking.all_distinct(choice => choice.id) }
  claim result.describes(workshops)
  claim never panics

  var directory = Directory { positions: Map(), ranks: [] }
  for position, workshop in workshops {
    directory.positions[workshop.id] = position
    directory.ranks.push(ranks_by_id(workshop.ranking))
  }

  directory
}

fn ranks_by_id(ranking: [Choice]) -> Map<Int, Int> {
  proved require ranking.all_distinct(choice => choice.id)
  claim every id: Int { result.get(id) == rank_in(ranking, id) }

  Map.of(ranking, choice => (choice.id, choice.rank))
}

fn Directory.position_of(self, workshop: Int) -> Size {
  @positions.get(workshop) else panic("a valid ranking names only known workshops")
}

// An applicant proposes only to the workshops that listed them too.
fn proposals_of(
  applicant: Applicant,
  promised: Int?,
  workshops: [Workshop],
  directory: Directory,
  seed: u64,
) -> List<Proposal> {
  proved require directory.describes(workshops), workshops.all_distinct(workshop => workshop.id)
  proved require applicant.ranking.all_distinct(choice => choice.id)
  proved require every choice in applicant.ranking { directory.positions.has(choice.id) }
  claim are_proposals_of(result, applicant, workshops, promised, seed)
  claim never panics

  ticket = draw.applicant_ticket(seed, applicant.id)
  choices = best_first(applicant, promised, seed)
  var proposals = List<Proposal>()
  for at, choice in choices {
    invariant every proposal in proposals {
      is_proposal_of(proposal, applicant, workshops, promised, seed)
    }

    invariant is_best_first(proposals, applicant, workshops, promised, seed)
    invariant every proposal in proposals {
      every later in at..choices.size {
        applicant_prefers(
          applicant,
          workshops[proposal.workshop].id,
          choices[later].id,
          promised,
          seed,
        )
      }
    }

    invariant every done in 0..at {
      every position, shop in workshops {
        if shop.id == choices[done].id and rank_in(shop.ranking, applicant.id) is not none {
          any proposal in proposals { proposal.workshop == position }
        }
      }
    }

    workshop = directory.position_of(choice.id)
    rank = directory.ranks[workshop].get(applicant.id) else continue
    standing = Standing { lacks_promise: promised != choice.id, rank, ticket }
    proposals.push(Proposal { workshop, standing })
  }

  proposals
}

// The applicant's choices, with their ties broken by their promise and then by the draw.
fn best_first(applicant: Applicant, promised: Int?, seed: u64) -> List<Choice> {
  proved require applicant.ranking.all_distinct(choice => choice.id)
  claim every choice in result { applicant.ranking.has(choice) }
  claim every choice in applicant.ranking { result.has(choice) }
  claim every j in 0..result.size {
    every i in 0..j {
      applicant_prefers(applicant, result[i].id, result[j].id, promised, seed)
    }
  }

  var drawn = applicant.ranking.map(choice => {
    (choice, draw.workshop_ticket(seed, applicant.id, choice.id))
  })

  drawn.sort_by(((choice, ticket)) => (choice.rank, promised != choice.id, ticket, choice.id))
  drawn.map(((choice, _)) => choice)
}

fn misses_of(
  applicant: Applicant,
  promised: Int?,
  got: Int?,
  workshops: [Workshop],
  directory: Directory,
  matched: Matching,
  worst_promised: [Int?],
) -> List<Miss> {
  proved require directory.describes(workshops), workshops.all_distinct(workshop => workshop.id)
  proved require applicant.ranking.all_distinct(choice => choice.id)
  proved require matched.seats.size == workshops.size == worst_promised.size
  proved require every position, seats in matched.seats {
    is_worst_promised(worst_promised[position], seats)
  }

  proved require every choice in applicant.ranking { directory.positions.has(choice.id) }
  claim are_misses_of(result, applicant, got, workshops, promised, matched.seats)
  claim never panics

  choices = higher_choices(applicant.ranking, got)
  var misses = List<Miss>()
  for at, choice in choices {
    invariant misses.size == at
    invariant every i in 0..at {
      misses[i].workshop == choices[i].id
        and is_miss_of(misses[i], applicant.id, workshops, promised, matched.seats)
    }

    position = directory.position_of(choice.id)
    rank = directory.ranks[position].get(applicant.id)
    lacks_promise = promised != choice.id
    reason = reason_for(
      workshops[position].openings,
      rank,
      lacks_promise,
      worst_promised[position],
      matched.seats[position],
    )
    misses.push(Miss { workshop: choice.id, reason, explanation: explain(reason) })
  }

  misses
}

// The choices that beat the one that the applicant got, by rank and then by ID.
fn higher_choices(ranking: [Choice], got: Int?) -> List<Choice> {
  proved require ranking.all_distinct(choice => choice.id)
  claim every id: Int {
    prefers(ranking, id, got) == any choice in result { choice.id == id }
  }

  claim every choice in result { rank_in(ranking, choice.id) == choice.rank }
  claim every j in 0..result.size {
    every i in 0..j {
      (result[i].rank, result[i].id) < (result[j].rank, result[j].id)
    }
  }

  var higher = match ranking.first_where(choice => choice.id == got) {
    some(placed) => ranking.filter(choice => choice.rank < placed.rank)
    none => copy ranking
  }

  higher.sort_by(choice => (choice.rank, choice.id))
  higher
}

// Why a workshop that gave someone this rank, or none, didn't take them. It goes by the final
// seats, since someone who lost a draw along the way may have been outranked in the end anyway.
fn reason_for(
  openings: Int,
  rank: Int?,
  lacks_promise: Bool,
  worst_promised: Int?,
  seats: [Seat],
) -> Reason {
  proved require is_worst_promised(worst_promised, seats)
  claim fits_seats(result, openings, rank, lacks_promise, seats)

  if openings == 0 { return :no_openings }
  own = rank else return :not_listed
  if lacks_promise and worst_promised is some(worst) and worst >= own { return :promised }
  if seats.any(seat => seat.standing.rank == own) { :lost_draw } else { :outranked }
}

// The worst rank of anyone that a workshop both promised and got. It's found once for each
// workshop, so that a miss needn't search the seats for it.
fn worst_promised_rank(seats: [Seat]) -> Int? {
  claim is_worst_promised(result, seats)

  seats.filter(seat => not seat.standing.lacks_promise).map(seat => seat.standing.rank).max()
}

fn vacancies_of(workshops: [Workshop], matched: Matching) -> List<Vacancy> {
  proved require matched.seats.size == workshops.size
  proved require every j in 0..workshops.size {
    every i in 0..j { workshops[i].id < workshops[j].id }
  }

  proved require every workshop in workshops { workshop.openings >= 0 }
  claim are_vacancies_of(result, workshops, matched.seats)
  claim never panics

  var vacancies = List<Vacancy>()
  for position, workshop in workshops {
    seats = workshop.openings - matched.seats[position].size
    if seats > 0 { vacancies.push(Vacancy { workshop: workshop.id, seats }) }
  }

  vacancies
}
