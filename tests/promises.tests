// Later rounds: what a promise holds, what a withdrawal frees, and the changes that follow.

import ../helpers {
  Round, applicant_with, changes_in, misses_in, places_in, promise_of, signed_at, vacancies_in,
  workshop_with,
}
import ../placements { place }
import ./samples { chain, chain_with, two_for_one_seat }

test "with nothing promised, a later round gives a first round's outcome" {
  round = Round {
    applicants: [1, 2].map(id => applicant_with(id, [[10], [20]])),
    workshops: [workshop_with(10, 1, [[1, 2]]), workshop_with(20, 2, [[2]])],
  }

  later = round.run()
  expect places_in(later.outcome) == [(1, 10), (2, 20)]
  expect misses_in(later.outcome) == [(2, 10, :lost_draw)]
    and vacancies_in(later.outcome) == [(20, 1)]
  expect changes_in(later) == [(1, :newly_placed, none, 10), (2, :newly_placed, none, 20)]
  expect later.outcome == place(round.applicants, round.workshops, 2027)
}

test "a promise keeps its seat from a late applicant, however the workshop ranks the two" {
  favorite = two_for_one_seat([[2], [1]], promised: 1).run()
  expect places_in(favorite.outcome) == [(1, 10), (2, none)]
  expect misses_in(favorite.outcome) == [(2, 10, :promised)]
    and vacancies_in(favorite.outcome) == []
  expect favorite.outcome.placements[1].misses[0].explanation
    == "This workshop is full, and had already promised a seat to someone else."

  second = two_for_one_seat([[1], [2]], promised: 1).run()
  expect places_in(second.outcome) == [(1, 10), (2, none)]
  expect misses_in(second.outcome) == [(2, 10, :outranked)] and vacancies_in(second.outcome) == []

  tied = two_for_one_seat([[1, 2]], promised: 2).run()
  expect places_in(tied.outcome) == [(1, none), (2, 10)]
  expect misses_in(tied.outcome) == [(1, 10, :promised)] and vacancies_in(tied.outcome) == []
  expect favorite.changes == [] and second.changes == [] and tied.changes == []
}

test "a promise beats a late favorite, but only at its own workshop" {
  round = Round {
    applicants: [
      applicant_with(1, [[20], [10]]),
      applicant_with(2, [[10]]),
      applicant_with(3, [[20]]),
    ],
    workshops: [workshop_with(10, 1, [[2], [1]]), workshop_with(20, 1, [[3], [1]])],
    promises: [promise_of(1, 10)],
  }

  expect places_in(round.run().outcome) == [(1, 10), (2, none), (3, 20)]
}

test "nobody moves to a tied choice while their promise can be kept" {
  var round = Round {
    applicants: [applicant_with(1, [[10, 20]])],
    workshops: [workshop_with(10, 1, [[1]]), workshop_with(20, 1, [[1]])],
  }

  drawn = round.run()
  expect places_in(drawn.outcome) == [(1, 10)]
  expect misses_in(drawn.outcome) == [] and vacancies_in(drawn.outcome) == [(20, 1)]
  expect changes_in(drawn) == [(1, :newly_placed, none, 10)]

  round.promises = [promise_of(1, 20)]
  kept = round.run()
  expect places_in(kept.outcome) == [(1, 20)]
  expect misses_in(kept.outcome) == [] and vacancies_in(kept.outcome) == [(10, 1)]
  expect kept.changes == []

  round.workshops[1].openings = 0
  moved = round.run()
  expect places_in(moved.outcome) == [(1, 10)]
  expect misses_in(moved.outcome) == [] and vacancies_in(moved.outcome) == []
  expect changes_in(moved) == [(1, :displaced, 20, 10)]
}

test "two people swap places, unless a workshop would rather have a third" {
  var round = Round {
    applicants: [applicant_with(1, [[20], [10]]), applicant_with(2, [[10], [20]])],
    workshops: [workshop_with(10, 1, [[1], [2]]), workshop_with(20, 1, [[2], [1]])],
    promises: [promise_of(1, 10), promise_of(2, 20)],
  }

  swapped = round.run()
  expect places_in(swapped.outcome) == [(1, 20), (2, 10)]
  expect misses_in(swapped.outcome) == [] and vacancies_in(swapped.outcome) == []
  expect changes_in(swapped) == [(1, :moved_up, 10, 20), (2, :moved_up, 20, 10)]

  round.applicants.push(applicant_with(3, [[10]]))
  round.workshops[0] = workshop_with(10, 1, [[1], [3], [2]])
  stopped = round.run()
  expect places_in(stopped.outcome) == [(1, 10), (2, 20), (3, none)]
  expect misses_in(stopped.outcome)
    == [(1, 20, :outranked), (2, 10, :outranked), (3, 10, :outranked)]
  expect vacancies_in(stopped.outcome) == []
  expect stopped.changes == []
}

// The first round's draw sends 3 to 30 first, which stops the swap. The promise then keeps 3 away.
test "people can move up even though nothing has changed" {
  var round = Round {
    applicants: [
      applicant_with(1, [[20], [30]]),
      applicant_with(2, [[30], [20]]),
      applicant_with(3, [[10, 30]]),
    ],
    workshops: [
      workshop_with(10, 1, [[3]]),
      workshop_with(20, 1, [[2], [1]]),
      workshop_with(30, 1, [[1], [3], [2]]),
    ],
  }

  expect places_in(round.run().outcome) == [(1, 30), (2, 20), (3, 10)]

  round.promises = [promise_of(1, 30), promise_of(2, 20), promise_of(3, 10)]
  expect changes_in(round.run()) == [(1, :moved_up, 30, 20), (2, :moved_up, 20, 30)]
}

test "a workshop's openings include the seats that it has promised" {
  var round = Round {
    applicants: [1, 2, 3].map(id => applicant_with(id, [[10]])),
    workshops: [workshop_with(10, 2, [[3], [1], [2]])],
    promises: [promise_of(1, 10), promise_of(2, 10)],
  }

  full = round.run()
  expect places_in(full.outcome) == [(1, 10), (2, 10), (3, none)]
  expect misses_in(full.outcome) == [(3, 10, :promised)] and vacancies_in(full.outcome) == []
  expect full.changes == []

  round.workshops[0].openings = 3
  grown = round.run()
  expect changes_in(grown) == [(3, :newly_placed, none, 10)] and vacancies_in(grown.outcome) == []

  round.workshops[0].openings = 1
  cut = round.run()
  expect places_in(cut.outcome) == [(1, 10), (2, none), (3, none)]
  expect misses_in(cut.outcome) == [(2, 10, :outranked), (3, 10, :promised)]
  expect changes_in(cut) == [(2, :displaced, 10, none)] and vacancies_in(cut.outcome) == []
}

test "a workshop that cuts a seat displaces someone, who can't take a seat promised elsewhere" {
  round = Round {
    applicants: [
      applicant_with(1, [[10]]),
      applicant_with(2, [[10], [20]]),
      applicant_with(3, [[10]]),
      applicant_with(4, [[20]]),
    ],
    workshops: [workshop_with(10, 1, [[3], [1, 2]]), workshop_with(20, 1, [[2], [4]])],
    promises: [promise_of(1, 10), promise_of(2, 10), promise_of(4, 20)],
  }

  later = round.run()
  expect places_in(later.outcome) == [(1, 10), (2, none), (3, none), (4, 20)]
  expect misses_in(later.outcome) == [(2, 10, :lost_draw), (2, 20, :promised), (3, 10, :promised)]
  expect vacancies_in(later.outcome) == []
  expect changes_in(later) == [(2, :displaced, 10, none)]
}

test "a workshop closes by having no openings, and can't be taken out from under a promise" {
  var round = Round {
    applicants: [applicant_with(1, [[10]])],
    workshops: [workshop_with(10, 0, [[1]])],
    promises: [each(promise_of(1, 10), signed_at(1, 10))],
  }

  closed = round.run()
  expect misses_in(closed.outcome) == [(1, 10, :no_openings)]
  expect changes_in(closed) == [(1, :displaced, 10, none)]

  round.workshops.clear()
  round.applicants[0].ranking.clear()
  expect round.refusal() == "applicant 1 is promised workshop 10, which isn't in this round"

  // README.md warns that deleting the promise hides the loss.
  round.promises.clear()
  hidden = round.run()
  expect places_in(hidden.outcome) == [(1, none)] and hidden.changes == []
}

test "a promise is the reason before a lost draw, unless its holder is ranked higher" {
  var round = Round {
    applicants: [1, 2, 3].map(id => applicant_with(id, [[10]])),
    workshops: [workshop_with(10, 2, [[1, 3], [2]])],
    promises: [promise_of(2, 10)],
  }

  expect misses_in(round.run().outcome) == [(1, 10, :promised)]

  round.workshops[0] = workshop_with(10, 2, [[2], [1, 3]])
  expect misses_in(round.run().outcome) == [(1, 10, :lost_draw)]
}

test "a promise isn't blamed once its holder has moved up" {
  round = Round {
    applicants: [
      applicant_with(1, [[10]]),
      applicant_with(2, [[20], [10]]),
      applicant_with(3, [[10]]),
    ],
    workshops: [workshop_with(10, 1, [[3], [1], [2]]), workshop_with(20, 1, [[2]])],
    promises: [promise_of(2, 10)],
  }

  later = round.run()
  expect places_in(later.outcome) == [(1, none), (2, 20), (3, 10)]
  expect misses_in(later.outcome) == [(1, 10, :outranked)]
}

test "someone is displaced if their workshop drops them, and gave up if they drop it" {
  var round = Round {
    applicants: [applicant_with(1, [[10], [20]])],
    workshops: [workshop_with(10, 1, []), workshop_with(20, 1, [[1]])],
    promises: [promise_of(1, 10)],
  }

  dropped = round.run()
  expect places_in(dropped.outcome) == [(1, 20)]
  expect misses_in(dropped.outcome) == [(1, 10, :not_listed)]
    and vacancies_in(dropped.outcome) == [(10, 1)]
  expect changes_in(dropped) == [(1, :displaced, 10, 20)]

  round.applicants[0] = applicant_with(1, [[20]])
  round.workshops[0] = workshop_with(10, 1, [[1]])
  left = round.run()
  expect places_in(left.outcome) == [(1, 20)]
  expect misses_in(left.outcome) == [] and vacancies_in(left.outcome) == [(10, 1)]
  expect changes_in(left) == [(1, :gave_up, 10, 20)]
}

test "giving up comes before being displaced, when both sides stop listing each other" {
  round = Round {
    applicants: [applicant_with(1, [])],
    workshops: [workshop_with(10, 0, [])],
    promises: [promise_of(1, 10)],
  }

  expect changes_in(round.run()) == [(1, :gave_up, 10, none)]
}

test "a higher choice is a move up, even if the promise couldn't have been kept" {
  round = Round {
    applicants: [applicant_with(1, [[20], [10]])],
    workshops: [workshop_with(10, 0, []), workshop_with(20, 1, [[1]])],
    promises: [promise_of(1, 10)],
  }

  expect changes_in(round.run()) == [(1, :moved_up, 10, 20)]
}

test "a withdrawal frees a seat, and whoever moves up to it frees another" {
  later = chain().run()
  expect places_in(later.outcome) == [(2, 10), (3, 20)]
  expect misses_in(later.outcome) == [] and vacancies_in(later.outcome) == []
  expect changes_in(later)
    == [(1, :gave_up, 10, none), (2, :moved_up, 20, 10), (3, :newly_placed, none, 20)]
}

test "someone who withdraws with no promise isn't among the changes" {
  later = chain_with(withdrawn: [3]).run()
  expect places_in(later.outcome) == [(2, 10)]
  expect changes_in(later) == [(1, :gave_up, 10, none), (2, :moved_up, 20, 10)]
}

test "if everyone withdraws, there are no placements and the seat is vacant" {
  later = Round { ..two_for_one_seat([[1], [2]], promised: 1), withdrawn: [1, 2] }.run()
  expect places_in(later.outcome) == [] and vacancies_in(later.outcome) == [(10, 1)]
  expect changes_in(later) == [(1, :gave_up, 10, none)]
}

test "someone who comes back after withdrawing can't take back a seat that's now promised" {
  round = Round {
    applicants: [applicant_with(1, [[10], [20]]), applicant_with(2, [[10]])],
    workshops: [workshop_with(10, 1, [[1], [2]]), workshop_with(20, 1, [[1]])],
  }

  away = Round { ..round, promises: [promise_of(1, 10)], withdrawn: [1] }.run()
  expect changes_in(away) == [(1, :gave_up, 10, none), (2, :newly_placed, none, 10)]

  back = Round { ..round, promises: [promise_of(2, 10)] }.run()
  expect places_in(back.outcome) == [(1, 20), (2, 10)]
  expect misses_in(back.outcome) == [(1, 10, :promised)]
  expect changes_in(back) == [(1, :newly_placed, none, 20)]
}

test "a new round keeps a place that a letter gave, where a rerun would take it back" {
  round = Round {
    applicants: [
      applicant_with(1, [[10], [20]]),
      applicant_with(2, [[10]]),
      applicant_with(3, [[20]]),
    ],
    workshops: [workshop_with(10, 1, [[2], [1]]), workshop_with(20, 1, [[1], [3]])],
    promises: [signed_at(1, 10), promise_of(2, 10)],
  }

  expect changes_in(round.run()) == [(1, :displaced, 10, none), (3, :newly_placed, none, 20)]

  next = Round { ..round, promises: [promise_of(2, 10), promise_of(3, 20)] }.run()
  expect places_in(next.outcome) == [(1, none), (2, 10), (3, 20)]
  expect misses_in(next.outcome) == [(1, 10, :outranked), (1, 20, :promised)]
  expect next.changes == []

  rerun = Round { ..round, promises: [promise_of(1, 10), promise_of(2, 10)] }.run()
  expect places_in(rerun.outcome) == [(1, 20), (2, 10), (3, none)]
  expect changes_in(rerun) == [(1, :displaced, 10, 20)]
}
