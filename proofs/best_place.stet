// Why no stable placements are better for an applicant. The matching proves that of positions, so
// this turns other placements into one of its rivals.

part of round

spec fn Run.rival_of(self, others: [Placement]) -> Rival {
  Rival { workshop_of: others.map(other => @position_of(other.workshop)) }
}

spec fn Run.position_of(self, id: Int?) -> Int? {
  opaque

  claim if result is some(at) { 0 <= at < @workshops.size and @workshops[at].id == id }
  claim if result is none {
    every workshop in @workshops { workshop.id != id }
  }

  @workshops.find_where(workshop => workshop.id == id)
}

// The rival has the positions of the workshops that these placements name.
spec fn Run.stands_for(self, rival: Rival, others: [Placement]) -> Bool {
  others.size == @applicants.size == rival.workshop_of.size and every at, other in others {
    other.applicant == @applicants[at].id and every position, workshop in @workshops {
      (rival.workshop_of[at] == position) == (other.workshop == workshop.id)
    }
  }
}

// Both lists are in order of ID, and neither has anyone that the other lacks.
proof fn placements_line_up(listing: rules.Listing, placements: [Placement]) {
  require listing.applicants.strictly_sorted((a, b) => a.id < b.id)
  require rules.covers_everyone(listing, placements)
  claim every at, placement in placements { placement.applicant == listing.applicants[at].id }

  ids = listing.applicants.map(applicant => applicant.id)
  placed = placements.map(placement => placement.applicant)
  pigeonhole(ids, id => id, placed)

  // Two sorted lists of the same IDs are the same list.
  same_members_sorted(ids, placed, (a, b) => a < b)
}

// If the rival gives an applicant none of their proposals up to this one, they prefer this one.
proof fn wanting_is_preferring(run: Run, rival: Rival, others: [Placement], at: Int, tried: Int) {
  spec applicant = run.applicants[at]
  spec list = run.proposals[at]

  require run.is_finished(), 0 <= at < run.applicants.size, 0 <= tried < list.size
  require run.stands_for(rival, others), rules.is_mutual(run.listing(), others)
  require rival.leaves_wanting(run.proposals, at, tried)

  claim applicant_prefers(
    applicant,
    run.workshops[list[tried].workshop].id,
    others[at].workshop,
    run.promised(at),
    run.seed,
  )
}

proof fn rival_turns_away(run: Run, rival: Rival, others: [Placement], at: Int, tried: Int) {
  spec proposal = run.proposals[at][tried]

  require run.is_finished(), 0 <= at < run.applicants.size, 0 <= tried < run.proposals[at].size
  require run.stands_for(rival, others), rules.is_allowed(run.listing(), others, run.seed)
  require rival.leaves_wanting(run.proposals, at, tried)

  claim not rival.takes_over(run.proposals, proposal.workshop, proposal.standing, at)

  // The applicant prefers this workshop, so by stability it wouldn't take them.
  wanting_is_preferring(run, rival, others, at, tried)
  workshop = run.workshops[proposal.workshop]
  prove not rules.would_take_after_draw(
    workshop,
    run.applicants[at].id,
    others,
    run.promises,
    run.seed,
  )
  prove every other, list in run.proposals {
    every held in list {
      if rival.workshop_of[other] == proposal.workshop and held.workshop == proposal.workshop {
        not matching.beats(proposal.standing, at, held.standing, other)
      }
    }
  } by {
    prove is_proposal_of(proposal, run.applicants[at], run.workshops, run.promised(at), run.seed)
  }
}

proof fn rival_is_fair(run: Run, rival: Rival, others: [Placement]) {
  require run.is_finished(), run.stands_for(rival, others)
  require rules.is_allowed(run.listing(), others, run.seed)
  claim rival.is_fair(run.proposals, run.workshops.map(workshop => workshop.openings))

  prove every at, list in run.proposals {
    every tried, proposal in list {
      if rival.leaves_wanting(run.proposals, at, tried) {
        not rival.takes_over(run.proposals, proposal.workshop, proposal.standing, at)
      }
    }
  } by {
    rival_turns_away(run, rival, others, at, tried)
  }
}

// A better place would be one that refused the applicant, and a fair rival avoids those.
proof fn rival_is_no_better(run: Run, rival: Rival, others: [Placement], at: Int) {
  require run.is_finished(), 0 <= at < run.applicants.size, run.stands_for(rival, others)
  require rules.is_mutual(run.listing(), others)
  require rival.avoids(run.matched.refusals, run.proposals)
  claim if others[at].workshop is some(id) {
    not applicant_prefers(
      run.applicants[at],
      id,
      run.placements[at].workshop,
      run.promised(at),
      run.seed,
    )
  }

  if run.position_of(others[at].workshop) is some(position) {
    if run.proposals[at].find_where(proposal => proposal.workshop == position) is some(tried) {
      if applicant_prefers(
        run.applicants[at],
        run.workshops[position].id,
        run.placements[at].workshop,
        run.promised(at),
        run.seed,
      ) {
        was_refused(run, at, tried)
      }
    }
  }
}

proof fn others_are_no_better(run: Run, others: [Placement]) {
  spec openings = run.workshops.map(workshop => workshop.openings)

  require run.is_finished(), matching.are_forced(run.matched.refusals, run.proposals, openings)
  require rules.is_allowed(run.listing(), others, run.seed)

  claim rules.is_no_better(run.listing(), others, run.placements, run.seed)

  rival = run.rival_of(others)
  placements_line_up(run.listing(), others)
  rival_is_fair(run, rival, others)
  prove every at, other in others {
    if other.workshop is some(id) {
      not applicant_prefers(
        run.applicants[at],
        id,
        run.placements[at].workshop,
        run.promised(at),
        run.seed,
      )
    }
  } by {
    rival_is_no_better(run, rival, others, at)
  }
}

proof fn gives_the_best_places(run: Run) {
  spec openings = run.workshops.map(workshop => workshop.openings)

  require run.is_finished(), matching.are_forced(run.matched.refusals, run.proposals, openings)

  claim rules.is_best_for_applicants(run.listing(), run.placements, run.seed)

  prove every other: rules.Alternative {
    if rules.is_allowed(run.listing(), other.placements, run.seed) {
      rules.is_no_better(run.listing(), other.placements, run.placements, run.seed)
    }
  } by {
    others_are_no_better(run, other.placements)
  }
}
