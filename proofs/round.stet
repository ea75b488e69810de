// Why the matching's facts about positions give the rules' facts about IDs.

part of round

spec fn Directory.describes(self, workshops: [Workshop]) -> Bool {
  @ranks.size == workshops.size
    and (every workshop in workshops { @positions.has(workshop.id) })
    and (every id, position in @positions {
      position < workshops.size and workshops[position].id == id
    })
    and every position, workshop in workshops {
      every id: Int { @ranks[position].get(id) == rank_in(workshop.ranking, id) }
    }
}

// Both sides listed each other, and the proposal has the applicant's true standing.
spec fn is_proposal_of(
  proposal: Proposal,
  applicant: Applicant,
  workshops: [Workshop],
  promised: Int?,
  seed: u64,
) -> Bool {
  proposal.workshop < workshops.size
    and rank_in(applicant.ranking, workshops[proposal.workshop].id) is not none
    and rank_in(workshops[proposal.workshop].ranking, applicant.id) == proposal.standing.rank
    and proposal.standing.lacks_promise == (promised != workshops[proposal.workshop].id)
    and proposal.standing.ticket == draw.applicant_ticket(seed, applicant.id)
}

spec fn is_best_first(
  proposals: [Proposal],
  applicant: Applicant,
  workshops: [Workshop],
  promised: Int?,
  seed: u64,
) -> Bool {
  require every proposal in proposals { proposal.workshop < workshops.size }

  every j in 0..proposals.size {
    every i in 0..j {
      applicant_prefers(
        applicant,
        workshops[proposals[i].workshop].id,
        workshops[proposals[j].workshop].id,
        promised,
        seed,
      )
    }
  }
}

spec fn are_proposals_of(
  proposals: [Proposal],
  applicant: Applicant,
  workshops: [Workshop],
  promised: Int?,
  seed: u64,
) -> Bool {
  (every proposal in proposals {
    is_proposal_of(proposal, applicant, workshops, promised, seed)
  })
    and is_best_first(proposals, applicant, workshops, promised, seed)
    and every position, workshop in workshops {
      if rank_in(applicant.ranking, workshop.id) is not none
          and rank_in(workshop.ranking, applicant.id) is not none {
        any proposal in proposals { proposal.workshop == position }
      }
    }
}

// The placement gives the IDs of this applicant, and of the workshop at this position.
spec fn reports(
  placement: Placement,
  applicant: Applicant,
  got: Size?,
  workshops: [Workshop],
) -> Bool {
  placement.applicant == applicant.id and match got {
    some(position) => position < workshops.size and placement.workshop == workshops[position].id
    none => placement.workshop is none
  }
}

// All that one call of `decide` was given and worked out.
spec data Run {
  applicants: [Applicant],
  workshops: [Workshop],
  promises: [Promise],
  seed: u64,
  proposals: [List<Proposal>],
  matched: Matching,
  placements: [Placement],
}

spec fn Run.listing(self) -> rules.Listing {
  rules.Listing { applicants: @applicants, workshops: @workshops, promises: @promises }
}

spec fn Run.promised(self, at: Int) -> Int? {
  require 0 <= at < @applicants.size

  promised_to(@promises, @applicants[at].id)
}

spec fn Run.is_finished(self) -> Bool {
  (every j in 0..@applicants.size {
    every i in 0..j { @applicants[i].id < @applicants[j].id }
  })
    and @workshops.all_distinct(workshop => workshop.id)
    and @proposals.size == @applicants.size
    and @placements.size == @applicants.size
    and @matched.is_sound(@proposals, @workshops.map(workshop => workshop.openings))
    and every at, applicant in @applicants {
      are_proposals_of(@proposals[at], applicant, @workshops, @promised(at), @seed)
        and @matched.is_settled(@proposals, at)
        and reports(@placements[at], applicant, @matched.workshop_of[at], @workshops)
    }
}

// The seat is this applicant's, with their true standing.
spec fn is_seat_of(
  seat: Seat,
  applicant: Int,
  workshop: Workshop,
  promises: [Promise],
  seed: u64,
) -> Bool {
  rank_in(workshop.ranking, applicant) == seat.standing.rank
    and seat.standing.lacks_promise == rules.lacks_promise(promises, applicant, workshop.id)
    and seat.standing.ticket == draw.applicant_ticket(seed, applicant)
}

// The seats are those of the applicants who are placed at this workshop.
spec fn are_seats_of(
  seats: [Seat],
  workshop: Workshop,
  placements: [Placement],
  promises: [Promise],
  seed: u64,
) -> Bool {
  seats.size == seats_taken(workshop.id, placements)
    and (every placement in placements {
      if placement.workshop == workshop.id {
        any seat in seats {
          is_seat_of(seat, placement.applicant, workshop, promises, seed)
        }
      }
    })
    and every seat in seats {
      any placement in placements {
        placement.workshop == workshop.id
          and is_seat_of(seat, placement.applicant, workshop, promises, seed)
      }
    }
}

// The workshop didn't list the applicant, or is full of those who stand at least as high.
spec fn turns_away(
  workshop: Workshop,
  seats: [Seat],
  applicant: Int,
  promises: [Promise],
  seed: u64,
) -> Bool {
  rank = rank_in(workshop.ranking, applicant) else return true
  lacks_promise = rules.lacks_promise(promises, applicant, workshop.id)
  seats.size == workshop.openings and every seat in seats {
    (seat.standing.lacks_promise, seat.standing.rank, seat.standing.ticket)
      <= (lacks_promise, rank, draw.applicant_ticket(seed, applicant))
  }
}

proof fn seats_are_the_placed(run: Run, position: Int) {
  require run.is_finished(), 0 <= position < run.workshops.size
  claim are_seats_of(
    run.matched.seats[position],
    run.workshops[position],
    run.placements,
    run.promises,
    run.seed,
  )

  workshop = run.workshops[position]
  prove every seat in run.matched.seats[position] {
    run.placements[seat.applicant].workshop == workshop.id
      and is_seat_of(
        seat,
        run.placements[seat.applicant].applicant,
        workshop,
        run.promises,
        run.seed,
      )
  }
}

// A proposal that an applicant prefers to their place came earlier, and was refused.
proof fn was_refused(run: Run, at: Int, tried: Int) {
  spec applicant = run.applicants[at]
  spec list = run.proposals[at]

  require run.is_finished(), 0 <= at < run.applicants.size, 0 <= tried < list.size
  require applicant_prefers(
    applicant,
    run.workshops[list[tried].workshop].id,
    run.placements[at].workshop,
    run.promised(at),
    run.seed,
  )

  claim tried < run.matched.refusals[at]
}

// An applicant proposed to each workshop that they prefer and that listed them, and was refused.
proof fn higher_choice_turned_away(run: Run, at: Int, position: Int) {
  require run.is_finished(), 0 <= at < run.applicants.size, 0 <= position < run.workshops.size
  require prefers(
    run.applicants[at].ranking,
    run.workshops[position].id,
    run.placements[at].workshop,
  )
  claim turns_away(
    run.workshops[position],
    run.matched.seats[position],
    run.applicants[at].id,
    run.promises,
    run.seed,
  )

  if run.proposals[at].find_where(proposal => proposal.workshop == position) is some(tried) {
    was_refused(run, at, tried)
  }
}

proof fn gives_a_stable_matching(run: Run) {
  require run.is_finished()
  claim every position, workshop in run.workshops {
    run.matched.seats[position].size == seats_taken(workshop.id, run.placements)
  }

  claim rules.is_mutual(run.listing(), run.placements)
  claim rules.is_within_openings(run.listing(), run.placements)
  claim rules.is_stable(run.listing(), run.placements)

  prove every position, workshop in run.workshops {
    are_seats_of(run.matched.seats[position], workshop, run.placements, run.promises, run.seed)
  } by {
    seats_are_the_placed(run, position)
  }

  prove every at, applicant in run.applicants {
    every position, workshop in run.workshops {
      if prefers(applicant.ranking, workshop.id, run.placements[at].workshop) {
        not rules.would_take(workshop, applicant.id, run.placements, run.promises)
      }
    }
  } by {
    higher_choice_turned_away(run, at, position)
  }
}

// Like `higher_choice_turned_away`, with ties broken. Positions are in order of ID, so they settle
// equal tickets as the IDs would.
proof fn drawn_choice_turned_away(run: Run, at: Int, position: Int) {
  spec applicant = run.applicants[at]
  spec workshop = run.workshops[position]

  require run.is_finished(), 0 <= at < run.applicants.size, 0 <= position < run.workshops.size
  require applicant_prefers(
    applicant,
    workshop.id,
    run.placements[at].workshop,
    run.promised(at),
    run.seed,
  )

  claim not rules.would_take_after_draw(
    workshop, applicant.id, run.placements, run.promises, run.seed,
  )

  if run.proposals[at].find_where(proposal => proposal.workshop == position) is some(tried) {
    was_refused(run, at, tried)
    standing = run.proposals[at][tried].standing
    prove matching.is_closed_to(run.matched.seats[position], workshop.openings, standing, at)
    prove every seat in run.matched.seats[position] {
      is_seat_of(seat, run.applicants[seat.applicant].id, workshop, run.promises, run.seed)
    }

    prove every seat in run.matched.seats[position] {
      not rules.workshop_prefers(
        workshop,
        applicant.id,
        run.applicants[seat.applicant].id,
        run.promises,
        run.seed,
      )
    }
  }
}

proof fn follows_the_draw(run: Run) {
  require run.is_finished()
  claim rules.is_stable_after_draw(run.listing(), run.placements, run.seed)

  prove every at, applicant in run.applicants {
    every position, workshop in run.workshops {
      if applicant_prefers(
        applicant,
        workshop.id,
        run.placements[at].workshop,
        run.promised(at),
        run.seed,
      ) {
        not rules.would_take_after_draw(
          workshop, applicant.id, run.placements, run.promises, run.seed,
        )
      }
    }
  } by {
    drawn_choice_turned_away(run, at, position)
  }
}

spec fn is_worst_promised(worst: Int?, seats: [Seat]) -> Bool {
  rank = worst else return every seat in seats { seat.standing.lacks_promise }
  (any seat in seats {
    not seat.standing.lacks_promise and seat.standing.rank == rank
  }) and every seat in seats { seat.standing.lacks_promise or seat.standing.rank <= rank }
}

// The reason that `reason_for` gives is the one that the workshop's final seats bear out.
spec fn fits_seats(
  reason: Reason,
  openings: Int,
  rank: Int?,
  lacks_promise: Bool,
  seats: [Seat],
) -> Bool {
  if openings == 0 { return reason is :no_openings }
  own = rank else return reason is :not_listed
  if lacks_promise and any seat in seats {
    not seat.standing.lacks_promise and seat.standing.rank >= own
  } {
    return reason is :promised
  }

  if any seat in seats { seat.standing.rank == own } {
    reason is :lost_draw
  } else {
    reason is :outranked
  }
}

spec fn is_miss_of(
  miss: Miss,
  applicant: Int,
  workshops: [Workshop],
  promised: Int?,
  seats: [List<Seat>],
) -> Bool {
  miss.explanation == explain(miss.reason)
    and seats.size == workshops.size
    and every position, workshop in workshops {
      if workshop.id == miss.workshop {
        fits_seats(
          miss.reason,
          workshop.openings,
          rank_in(workshop.ranking, applicant),
          promised != workshop.id,
          seats[position],
        )
      }
    }
}

spec fn are_misses_of(
  misses: [Miss],
  applicant: Applicant,
  got: Int?,
  workshops: [Workshop],
  promised: Int?,
  seats: [List<Seat>],
) -> Bool {
  (every id: Int {
    prefers(applicant.ranking, id, got) == any miss in misses { miss.workshop == id }
  })
    and rules.are_in_order(misses, applicant.ranking)
    and every miss in misses { is_miss_of(miss, applicant.id, workshops, promised, seats) }
}

proof fn reason_is_true(
  reason: Reason,
  applicant: Int,
  workshop: Workshop,
  seats: [Seat],
  placements: [Placement],
  promises: [Promise],
  seed: u64,
) {
  require are_seats_of(seats, workshop, placements, promises, seed),
    turns_away(workshop, seats, applicant, promises, seed)
  require fits_seats(
    reason,
    workshop.openings,
    rank_in(workshop.ranking, applicant),
    rules.lacks_promise(promises, applicant, workshop.id),
    seats,
  )
  claim rules.is_first_true_reason(reason, applicant, workshop, placements, promises, seed)
}

proof fn explains_every_miss(run: Run) {
  require run.is_finished()
  require every at, placement in run.placements {
    are_misses_of(
      placement.misses,
      run.applicants[at],
      placement.workshop,
      run.workshops,
      run.promised(at),
      run.matched.seats,
    )
  }

  claim rules.explains_higher_choices(run.listing(), run.placements)
  claim rules.lists_misses_in_order(run.listing(), run.placements)
  claim rules.gives_true_reasons(run.listing(), run.placements, run.seed)

  prove every at, placement in run.placements {
    every miss in placement.misses {
      every position, workshop in run.workshops {
        if workshop.id == miss.workshop {
          rules.is_first_true_reason(
            miss.reason, placement.applicant, workshop, run.placements, run.promises, run.seed,
          )
        }
      }
    }
  } by {
    seats_are_the_placed(run, position)
    higher_choice_turned_away(run, at, position)
    reason_is_true(
      miss.reason,
      placement.applicant,
      workshop,
      run.matched.seats[position],
      run.placements,
      run.promises,
      run.seed,
    )
  }
}

spec fn are_vacancies_of(vacancies: [Vacancy], workshops: [Workshop], seats: [List<Seat>]) -> Bool {
  workshops.size <= seats.size
    and (every position, workshop in workshops {
      seats[position].size >= workshop.openings
        or any vacancy in vacancies { vacancy.workshop == workshop.id }
    })
    and (every vacancy in vacancies {
      vacancy.seats > 0 and any position, workshop in workshops {
        workshop.id == vacancy.workshop
          and seats[position].size + vacancy.seats == workshop.openings
      }
    })
    and every j in 0..vacancies.size {
      every i in 0..j { vacancies[i].workshop < vacancies[j].workshop }
    }
}
