// Why the matching's facts about positions give the rules' facts about IDs.

part of round

spec fn Directory.describes(self, workshops: [Workshop]) -> Bool {
  @ranks.size == workshops.size
    and (every workshop in workshops { @positions.has(workshop.id) })
    and (every id, position in @positions {
      position < workshops.size and workshops[position].id == id
    })
    and every position, workshop in workshops {
      every id: Int { @ranks[position].get(id) == rank_in(workshop.ranking, id) }
    }
}

// Both sides listed each other, and the proposal has the applicant's true rank and ticket.
spec fn is_proposal_of(
  proposal: Proposal,
  applicant: Applicant,
  workshops: [Workshop],
  seed: u64,
) -> Bool {
  proposal.workshop < workshops.size
    and rank_in(applicant.ranking, workshops[proposal.workshop].id) is not none
    and rank_in(workshops[proposal.workshop].ranking, applicant.id) == proposal.standing.rank
    and proposal.standing.ticket == draw.applicant_ticket(seed, applicant.id)
}

spec fn is_best_first(
  proposals: [Proposal],
  applicant: Applicant,
  workshops: [Workshop],
  seed: u64,
) -> Bool {
  require every proposal in proposals { proposal.workshop < workshops.size }

  every j in 0..proposals.size {
    every i in 0..j {
      applicant_prefers(
        applicant,
        workshops[proposals[i].workshop].id,
        workshops[proposals[j].workshop].id,
        seed,
      )
    }
  }
}

spec fn are_proposals_of(
  proposals: [Proposal],
  applicant: Applicant,
  workshops: [Workshop],
  seed: u64,
) -> Bool {
  (every proposal in proposals { is_proposal_of(proposal, applicant, workshops, seed) })
    and is_best_first(proposals, applicant, workshops, seed)
    and every position, workshop in workshops {
      if rank_in(applicant.ranking, workshop.id) is not none
          and rank_in(workshop.ranking, applicant.id) is not none {
        any proposal in proposals { proposal.workshop == position }
      }
    }
}

// The placement gives the IDs of this applicant, and of the workshop at this position.
spec fn reports(
  placement: Placement,
  applicant: Applicant,
  got: Size?,
  workshops: [Workshop],
) -> Bool {
  placement.applicant == applicant.id and match got {
    some(position) => position < workshops.size and placement.workshop == workshops[position].id
    none => placement.workshop is none
  }
}

// All that one call of `decide` was given and worked out.
spec data Run {
  applicants: [Applicant],
  workshops: [Workshop],
  seed: u64,
  proposals: [List<Proposal>],
  matched: Matching,
  placements: [Placement],
}

spec fn Run.is_finished(self) -> Bool {
  (every j in 0..@applicants.size {
    every i in 0..j { @applicants[i].id < @applicants[j].id }
  })
    and @workshops.all_distinct(workshop => workshop.id)
    and @proposals.size == @applicants.size
    and @placements.size == @applicants.size
    and @matched.is_sound(@proposals, @workshops.map(workshop => workshop.openings))
    and every at, applicant in @applicants {
      are_proposals_of(@proposals[at], applicant, @workshops, @seed)
        and @matched.is_settled(@proposals, at)
        and reports(@placements[at], applicant, @matched.workshop_of[at], @workshops)
    }
}

// The seat is this applicant's, with the rank that the workshop gave them and their own ticket.
spec fn is_seat_of(seat: Seat, applicant: Int, workshop: Workshop, seed: u64) -> Bool {
  rank_in(workshop.ranking, applicant) == seat.standing.rank
    and seat.standing.ticket == draw.applicant_ticket(seed, applicant)
}

// The seats are those of the applicants who are placed at this workshop.
spec fn are_seats_of(
  seats: [Seat],
  workshop: Workshop,
  placements: [Placement],
  seed: u64,
) -> Bool {
  seats.size == seats_taken(workshop.id, placements)
    and (every placement in placements {
      if placement.workshop == workshop.id {
        any seat in seats { is_seat_of(seat, placement.applicant, workshop, seed) }
      }
    })
    and every seat in seats {
      any placement in placements {
        placement.workshop == workshop.id and is_seat_of(seat, placement.applicant, workshop, seed)
      }
    }
}

// The workshop didn't list the applicant, or is full of those who stand at least as high.
spec fn turns_away(workshop: Workshop, seats: [Seat], applicant: Int, seed: u64) -> Bool {
  rank = rank_in(workshop.ranking, applicant) else return true
  seats.size == workshop.openings and every seat in seats {
    seat.standing.rank < rank
      or (seat.standing.rank == rank
        and seat.standing.ticket <= draw.applicant_ticket(seed, applicant))
  }
}

proof fn seats_are_the_placed(run: Run, position: Int) {
  require run.is_finished(), 0 <= position < run.workshops.size
  claim are_seats_of(run.matched.seats[position], run.workshops[position], run.placements, run.seed)

  workshop = run.workshops[position]
  prove every seat in run.matched.seats[position] {
    run.placements[seat.applicant].workshop == workshop.id
      and is_seat_of(seat, run.placements[seat.applicant].applicant, workshop, run.seed)
  }
}

// A proposal that an applicant prefers to their place came earlier, and was refused.
proof fn was_refused(run: Run, at: Int, tried: Int) {
  spec applicant = run.applicants[at]
  spec list = run.proposals[at]

  require run.is_finished(), 0 <= at < run.applicants.size, 0 <= tried < list.size
  require applicant_prefers(
    applicant,
    run.workshops[list[tried].workshop].id,
    run.placements[at].workshop,
    run.seed,
  )

  claim tried < run.matched.refusals[at]
}

// An applicant proposed to each workshop that they prefer and that listed them, and was refused.
proof fn higher_choice_turned_away(run: Run, at: Int, position: Int) {
  require run.is_finished(), 0 <= at < run.applicants.size, 0 <= position < run.workshops.size
  require prefers(
    run.applicants[at].ranking,
    run.workshops[position].id,
    run.placements[at].workshop,
  )
  claim turns_away(
    run.workshops[position],
    run.matched.seats[position],
    run.applicants[at].id,
    run.seed,
  )

  if run.proposals[at].find_where(proposal => proposal.workshop == position) is some(tried) {
    was_refused(run, at, tried)
  }
}

proof fn keeps_the_rules(run: Run) {
  require run.is_finished()
  claim every position, workshop in run.workshops {
    run.matched.seats[position].size == seats_taken(workshop.id, run.placements)
  }

  claim rules.is_mutual(run.applicants, run.workshops, run.placements)
  claim rules.is_within_openings(run.workshops, run.placements)
  claim rules.is_stable(run.applicants, run.workshops, run.placements)

  prove every position, workshop in run.workshops {
    are_seats_of(run.matched.seats[position], workshop, run.placements, run.seed)
  } by {
    seats_are_the_placed(run, position)
  }

  prove every at, applicant in run.applicants {
    every position, workshop in run.workshops {
      if prefers(applicant.ranking, workshop.id, run.placements[at].workshop) {
        not rules.would_take(workshop, applicant.id, run.placements)
      }
    }
  } by {
    higher_choice_turned_away(run, at, position)
  }
}

// Like `higher_choice_turned_away`, with ties broken. Positions are in order of ID, so they settle
// equal tickets as the IDs would.
proof fn drawn_choice_turned_away(run: Run, at: Int, position: Int) {
  spec applicant = run.applicants[at]
  spec workshop = run.workshops[position]

  require run.is_finished(), 0 <= at < run.applicants.size, 0 <= position < run.workshops.size
  require applicant_prefers(applicant, workshop.id, run.placements[at].workshop, run.seed)

  claim not rules.would_take_after_draw(workshop, applicant.id, run.placements, run.seed)

  if run.proposals[at].find_where(proposal => proposal.workshop == position) is some(tried) {
    was_refused(run, at, tried)
    standing = run.proposals[at][tried].standing
    prove matching.is_closed_to(run.matched.seats[position], workshop.openings, standing, at)
    prove every seat in run.matched.seats[position] {
      is_seat_of(seat, run.applicants[seat.applicant].id, workshop, run.seed)
    }

    prove every seat in run.matched.seats[position] {
      not rules.workshop_prefers(
        workshop,
        applicant.id,
        run.applicants[seat.applicant].id,
        run.seed,
      )
    }
  }
}

proof fn follows_the_draw(run: Run) {
  require run.is_finished()
  claim rules.is_stable_after_draw(run.applicants, run.workshops, run.placements, run.seed)

  prove every at, applicant in run.applicants {
    every position, workshop in run.workshops {
      if applicant_prefers(applicant, workshop.id, run.placements[at].workshop, run.seed) {
        not rules.would_take_after_draw(workshop, applicant.id, run.placements, run.seed)
      }
    }
  } by {
    drawn_choice_turned_away(run, at, position)
  }
}

// The reason that `reason_for` gives is the one that the workshop's final seats bear out.
spec fn fits_seats(reason: Reason, openings: Int, rank: Int?, seats: [Seat]) -> Bool {
  match reason {
    :no_openings => openings == 0
    :not_listed => openings != 0 and rank is none
    :promised => false
    :outranked => openings != 0
      and rank is not none
      and every seat in seats { seat.standing.rank != rank }
    :lost_draw => openings != 0 and any seat in seats { seat.standing.rank == rank }
  }
}

spec fn is_miss_of(miss: Miss, applicant: Int, workshops: [Workshop], seats: [List<Seat>]) -> Bool {
  miss.explanation == explain(miss.reason)
    and seats.size == workshops.size
    and every position, workshop in workshops {
      if workshop.id == miss.workshop {
        fits_seats(
          miss.reason,
          workshop.openings,
          rank_in(workshop.ranking, applicant),
          seats[position],
        )
      }
    }
}

spec fn are_misses_of(
  misses: [Miss],
  applicant: Applicant,
  got: Int?,
  workshops: [Workshop],
  seats: [List<Seat>],
) -> Bool {
  (every id: Int {
    prefers(applicant.ranking, id, got) == any miss in misses { miss.workshop == id }
  })
    and rules.are_in_order(misses, applicant.ranking)
    and every miss in misses { is_miss_of(miss, applicant.id, workshops, seats) }
}

proof fn reason_is_true(
  reason: Reason,
  applicant: Int,
  workshop: Workshop,
  seats: [Seat],
  placements: [Placement],
  seed: u64,
) {
  require are_seats_of(seats, workshop, placements, seed),
    turns_away(workshop, seats, applicant, seed)
  require fits_seats(reason, workshop.openings, rank_in(workshop.ranking, applicant), seats)
  claim rules.is_true(reason, applicant, workshop, placements, seed)
}

proof fn explains_every_miss(run: Run) {
  require run.is_finished()
  require every at, placement in run.placements {
    are_misses_of(
      placement.misses,
      run.applicants[at],
      placement.workshop,
      run.workshops,
      run.matched.seats,
    )
  }

  claim rules.explains_higher_choices(run.applicants, run.placements)
  claim rules.lists_misses_in_order(run.applicants, run.placements)
  claim rules.gives_true_reasons(run.workshops, run.placements, run.seed)

  prove every at, placement in run.placements {
    every miss in placement.misses {
      every position, workshop in run.workshops {
        if workshop.id == miss.workshop {
          rules.is_true(miss.reason, placement.applicant, workshop, run.placements, run.seed)
        }
      }
    }
  } by {
    seats_are_the_placed(run, position)
    higher_choice_turned_away(run, at, position)
    reason_is_true(
      miss.reason,
      placement.applicant,
      workshop,
      run.matched.seats[position],
      run.placements,
      run.seed,
    )
  }
}

spec fn are_vacancies_of(vacancies: [Vacancy], workshops: [Workshop], seats: [List<Seat>]) -> Bool {
  workshops.size <= seats.size
    and (every position, workshop in workshops {
      seats[position].size >= workshop.openings
        or any vacancy in vacancies { vacancy.workshop == workshop.id }
    })
    and (every vacancy in vacancies {
      vacancy.seats > 0 and any position, workshop in workshops {
        workshop.id == vacancy.workshop
          and seats[position].size + vacancy.seats == workshop.openings
      }
    })
    and every j in 0..vacancies.size {
      every i in 0..j { vacancies[i].workshop < vacancies[j].workshop }
    }
}
