// Later rounds. The numbered cases are the owner's. With their seed, applicant 3 has a better
// ticket than 1, and 1 than 2.

import ../helpers {
  Round, applicant_with, changes_in, misses_in, places_in, promise_of, signed_at, vacancies_in,
  workshop_with,
}
import ../outcome { Reason }
import ../placements { place }
import ../rankings { Promise }

fn two_for_one_seat(tiers: [List<Int>], promised: Int) -> Round {
  Round {
    applicants: [1, 2].map(id => applicant_with(id, [[10]])),
    workshops: [workshop_with(10, 1, tiers)],
    promises: [promise_of(promised, 10)],
  }
}

test "case 1: a late favorite" {
  favorite = two_for_one_seat([[2], [1]], promised: 1).run()
  expect places_in(favorite.outcome) == [(1, 10), (2, none)]
  expect misses_in(favorite.outcome) == [(2, 10, :promised)]
    and vacancies_in(favorite.outcome) == []
  expect favorite.outcome.placements[1].misses[0].explanation
    == "This workshop is full, and had already promised a seat to someone else."

  second = two_for_one_seat([[1], [2]], promised: 1).run()
  expect places_in(second.outcome) == [(1, 10), (2, none)]
  expect misses_in(second.outcome) == [(2, 10, :outranked)] and vacancies_in(second.outcome) == []

  tied = two_for_one_seat([[1, 2]], promised: 2).run()
  expect places_in(tied.outcome) == [(1, none), (2, 10)]
  expect misses_in(tied.outcome) == [(1, 10, :promised)] and vacancies_in(tied.outcome) == []
  expect favorite.changes == [] and second.changes == [] and tied.changes == []
}

fn chain() -> Round {
  Round {
    applicants: [
      applicant_with(1, [[10]]),
      applicant_with(2, [[10], [20]]),
      applicant_with(3, [[20]]),
    ],
    workshops: [workshop_with(10, 1, [[1], [2]]), workshop_with(20, 1, [[2], [3]])],
    promises: [promise_of(1, 10), promise_of(2, 20)],
    withdrawn: [1],
  }
}

test "case 2: a withdrawal frees a chain" {
  later = chain().run()
  expect places_in(later.outcome) == [(2, 10), (3, 20)]
  expect misses_in(later.outcome) == [] and vacancies_in(later.outcome) == []
  expect changes_in(later)
    == [(1, :gave_up, 10, none), (2, :moved_up, 20, 10), (3, :newly_placed, none, 20)]
}

test "case 3: a workshop cuts a seat" {
  round = Round {
    applicants: [
      applicant_with(1, [[10]]),
      applicant_with(2, [[10], [20]]),
      applicant_with(3, [[10]]),
      applicant_with(4, [[20]]),
    ],
    workshops: [workshop_with(10, 1, [[3], [1, 2]]), workshop_with(20, 1, [[2], [4]])],
    promises: [promise_of(1, 10), promise_of(2, 10), promise_of(4, 20)],
  }

  later = round.run()
  expect places_in(later.outcome) == [(1, 10), (2, none), (3, none), (4, 20)]
  expect misses_in(later.outcome) == [(2, 10, :lost_draw), (2, 20, :promised), (3, 10, :promised)]
  expect vacancies_in(later.outcome) == []
  expect changes_in(later) == [(2, :displaced, 10, none)]
}

test "case 4: no move sideways" {
  var round = Round {
    applicants: [applicant_with(1, [[10, 20]])],
    workshops: [workshop_with(10, 1, [[1]]), workshop_with(20, 1, [[1]])],
  }

  drawn = round.run()
  expect places_in(drawn.outcome) == [(1, 10)]
  expect misses_in(drawn.outcome) == [] and vacancies_in(drawn.outcome) == [(20, 1)]
  expect changes_in(drawn) == [(1, :newly_placed, none, 10)]

  round.promises = [promise_of(1, 20)]
  kept = round.run()
  expect places_in(kept.outcome) == [(1, 20)]
  expect misses_in(kept.outcome) == [] and vacancies_in(kept.outcome) == [(10, 1)]
  expect kept.changes == []

  round.workshops[1].openings = 0
  moved = round.run()
  expect places_in(moved.outcome) == [(1, 10)]
  expect misses_in(moved.outcome) == [] and vacancies_in(moved.outcome) == []
  expect changes_in(moved) == [(1, :displaced, 20, 10)]
}

test "case 5: one side stops listing the other" {
  var round = Round {
    applicants: [applicant_with(1, [[10], [20]])],
    workshops: [workshop_with(10, 1, []), workshop_with(20, 1, [[1]])],
    promises: [promise_of(1, 10)],
  }

  dropped = round.run()
  expect places_in(dropped.outcome) == [(1, 20)]
  expect misses_in(dropped.outcome) == [(1, 10, :not_listed)]
    and vacancies_in(dropped.outcome) == [(10, 1)]
  expect changes_in(dropped) == [(1, :displaced, 10, 20)]

  round.applicants[0] = applicant_with(1, [[20]])
  round.workshops[0] = workshop_with(10, 1, [[1]])
  left = round.run()
  expect places_in(left.outcome) == [(1, 20)]
  expect misses_in(left.outcome) == [] and vacancies_in(left.outcome) == [(10, 1)]
  expect changes_in(left) == [(1, :gave_up, 10, 20)]
}

test "case 6: a swap, and what stops it" {
  var round = Round {
    applicants: [applicant_with(1, [[20], [10]]), applicant_with(2, [[10], [20]])],
    workshops: [workshop_with(10, 1, [[1], [2]]), workshop_with(20, 1, [[2], [1]])],
    promises: [promise_of(1, 10), promise_of(2, 20)],
  }

  swapped = round.run()
  expect places_in(swapped.outcome) == [(1, 20), (2, 10)]
  expect misses_in(swapped.outcome) == [] and vacancies_in(swapped.outcome) == []
  expect changes_in(swapped) == [(1, :moved_up, 10, 20), (2, :moved_up, 20, 10)]

  round.applicants.push(applicant_with(3, [[10]]))
  round.workshops[0] = workshop_with(10, 1, [[1], [3], [2]])
  stopped = round.run()
  expect places_in(stopped.outcome) == [(1, 10), (2, 20), (3, none)]
  expect misses_in(stopped.outcome)
    == [(1, 20, :outranked), (2, 10, :outranked), (3, 10, :outranked)]
  expect vacancies_in(stopped.outcome) == []
  expect stopped.changes == []
}

fn chain_with(promises: [Promise] = [], withdrawn: [Int] = []) -> Round {
  var round = chain()
  round.promises.extend(promises)
  round.withdrawn.extend(withdrawn)
  round
}

test "case 7: mistakes" {
  expect chain_with([promise_of(9, 10)]).run() fails :unknown_promised_applicant(9, 10)
  expect chain_with([promise_of(3, 30)]).run() fails :unknown_promised_workshop(3, 30)
  expect chain_with([promise_of(2, 20)]).run() fails :promised_twice(2)
  expect chain_with(withdrawn: [9]).run() fails :unknown_withdrawal(9)
  expect chain_with(withdrawn: [1]).run() fails :withdrawn_twice(1)

  var round = chain()
  round.applicants[0] = applicant_with(1, [[10], [30]])
  expect round.run() fails :unknown_workshop(1, 30)
}

test "case 8: nothing promised" {
  round = Round {
    applicants: [1, 2].map(id => applicant_with(id, [[10], [20]])),
    workshops: [workshop_with(10, 1, [[1, 2]]), workshop_with(20, 2, [[2]])],
  }

  later = round.run()
  expect places_in(later.outcome) == [(1, 10), (2, 20)]
  expect misses_in(later.outcome) == [(2, 10, :lost_draw)]
    and vacancies_in(later.outcome) == [(20, 1)]
  expect changes_in(later) == [(1, :newly_placed, none, 10), (2, :newly_placed, none, 20)]
  expect later.outcome == place(round.applicants, round.workshops, 2027)
}

test "a promise beats a late favorite, but only at its own workshop" {
  round = Round {
    applicants: [
      applicant_with(1, [[20], [10]]),
      applicant_with(2, [[10]]),
      applicant_with(3, [[20]]),
    ],
    workshops: [workshop_with(10, 1, [[2], [1]]), workshop_with(20, 1, [[3], [1]])],
    promises: [promise_of(1, 10)],
  }

  expect places_in(round.run().outcome) == [(1, 10), (2, none), (3, 20)]
}

test "a promise is the reason before a lost draw, unless its holder is ranked higher" {
  var round = Round {
    applicants: [1, 2, 3].map(id => applicant_with(id, [[10]])),
    workshops: [workshop_with(10, 2, [[1, 3], [2]])],
    promises: [promise_of(2, 10)],
  }

  expect misses_in(round.run().outcome) == [(1, 10, :promised)]

  round.workshops[0] = workshop_with(10, 2, [[2], [1, 3]])
  expect misses_in(round.run().outcome) == [(1, 10, :lost_draw)]
}

test "a promise isn't blamed once its holder has moved up" {
  round = Round {
    applicants: [
      applicant_with(1, [[10]]),
      applicant_with(2, [[20], [10]]),
      applicant_with(3, [[10]]),
    ],
    workshops: [workshop_with(10, 1, [[3], [1], [2]]), workshop_with(20, 1, [[2]])],
    promises: [promise_of(2, 10)],
  }

  later = round.run()
  expect places_in(later.outcome) == [(1, none), (2, 20), (3, 10)]
  expect misses_in(later.outcome) == [(1, 10, :outranked)]
}

test "someone who withdraws with no promise gets no letter" {
  later = chain_with(withdrawn: [3]).run()
  expect places_in(later.outcome) == [(2, 10)]
  expect changes_in(later) == [(1, :gave_up, 10, none), (2, :moved_up, 20, 10)]
}

test "giving up comes before being displaced, when both sides stop listing each other" {
  round = Round {
    applicants: [applicant_with(1, [])],
    workshops: [workshop_with(10, 0, [])],
    promises: [promise_of(1, 10)],
  }

  expect changes_in(round.run()) == [(1, :gave_up, 10, none)]
}

test "a higher choice is a move up, even if the promise couldn't have been kept" {
  round = Round {
    applicants: [applicant_with(1, [[20], [10]])],
    workshops: [workshop_with(10, 0, []), workshop_with(20, 1, [[1]])],
    promises: [promise_of(1, 10)],
  }

  expect changes_in(round.run()) == [(1, :moved_up, 10, 20)]
}

// The first round's draw sends 3 to 30 first, which stops the swap. The promise then keeps 3 away.
test "people can move up even though nothing has changed" {
  var round = Round {
    applicants: [
      applicant_with(1, [[20], [30]]),
      applicant_with(2, [[30], [20]]),
      applicant_with(3, [[10, 30]]),
    ],
    workshops: [
      workshop_with(10, 1, [[3]]),
      workshop_with(20, 1, [[2], [1]]),
      workshop_with(30, 1, [[1], [3], [2]]),
    ],
  }

  expect places_in(round.run().outcome) == [(1, 30), (2, 20), (3, 10)]

  round.promises = [promise_of(1, 30), promise_of(2, 20), promise_of(3, 10)]
  expect changes_in(round.run()) == [(1, :moved_up, 30, 20), (2, :moved_up, 20, 30)]
}

fn signed_chain() -> Round {
  Round { ..chain(), promises: [promise_of(1, 10), signed_at(2, 20)] }
}

test "signed case 1: a better seat opens" {
  later = signed_chain().run()
  expect places_in(later.outcome) == [(2, 20), (3, none)]
  expect misses_in(later.outcome) == [(3, 20, :outranked)]
    and vacancies_in(later.outcome) == [(10, 1)]
  expect changes_in(later) == [(1, :gave_up, 10, none)]
}

test "signed case 2: the seat goes to the next in line" {
  var round = signed_chain()
  round.applicants[2] = applicant_with(3, [[10], [20]])
  round.workshops[0] = workshop_with(10, 1, [[1], [2], [3]])
  later = round.run()
  expect places_in(later.outcome) == [(2, 20), (3, 10)]
  expect misses_in(later.outcome) == [] and vacancies_in(later.outcome) == []
  expect changes_in(later) == [(1, :gave_up, 10, none), (3, :newly_placed, none, 10)]
}

test "signed case 3: signed and unsigned side by side" {
  var round = Round {
    applicants: [1, 2].map(id => applicant_with(id, [[10], [20]])),
    workshops: [workshop_with(10, 1, [[1], [2]]), workshop_with(20, 2, [[1], [2]])],
    promises: [signed_at(1, 20), promise_of(2, 20)],
  }

  signed = round.run()
  expect places_in(signed.outcome) == [(1, 20), (2, 10)]
  expect misses_in(signed.outcome) == [] and vacancies_in(signed.outcome) == [(20, 1)]
  expect changes_in(signed) == [(2, :moved_up, 20, 10)]

  round.promises[0] = promise_of(1, 20)
  unsigned = round.run()
  expect places_in(unsigned.outcome) == [(1, 10), (2, 20)]
  expect misses_in(unsigned.outcome) == [(2, 10, :outranked)]
    and vacancies_in(unsigned.outcome) == [(20, 1)]
  expect changes_in(unsigned) == [(1, :moved_up, 20, 10)]
}

test "signed case 4: a swap needs both" {
  round = Round {
    applicants: [applicant_with(1, [[20], [10]]), applicant_with(2, [[10], [20]])],
    workshops: [workshop_with(10, 1, [[1], [2]]), workshop_with(20, 1, [[2], [1]])],
    promises: [signed_at(1, 10), promise_of(2, 20)],
  }

  later = round.run()
  expect places_in(later.outcome) == [(1, 10), (2, 20)]
  expect misses_in(later.outcome) == [(2, 10, :outranked)] and vacancies_in(later.outcome) == []
  expect later.changes == []
}

fn late_favorite_after_signing() -> Round {
  Round { ..two_for_one_seat([[2], [1]], promised: 1), promises: [signed_at(1, 10)] }
}

test "signed case 5: a late favorite" {
  later = late_favorite_after_signing().run()
  expect places_in(later.outcome) == [(1, 10), (2, none)]
  expect misses_in(later.outcome) == [(2, 10, :promised)] and vacancies_in(later.outcome) == []
  expect later.outcome.placements[1].misses[0].explanation
    == "This workshop is full, and had already promised a seat to someone else."
  expect later.changes == []
}

test "signed case 6: signed, and then withdrew" {
  later = Round { ..late_favorite_after_signing(), withdrawn: [1] }.run()
  expect places_in(later.outcome) == [(2, 10)]
  expect misses_in(later.outcome) == [] and vacancies_in(later.outcome) == []
  expect changes_in(later) == [(1, :gave_up, 10, none), (2, :newly_placed, none, 10)]
}

test "signed case 7: mistakes" {
  var round = signed_chain()
  round.applicants[1] = applicant_with(2, [[10], [20], [30]])
  expect round.run() fails :unknown_workshop(2, 30)

  round = signed_chain()
  round.promises.push(promise_of(2, 20))
  expect round.run() fails :promised_twice(2)

  round = signed_chain()
  round.promises.push(signed_at(9, 10))
  expect round.run() fails :unknown_promised_applicant(9, 10)
}

test "a signed place that can't be kept leaves its holder unplaced, with a letter" {
  var round = Round {
    applicants: [applicant_with(1, each([[20], [10]], [[10, 20]], [[10], [20]]))],
    workshops: [workshop_with(10, 0, [[1]]), workshop_with(20, 1, [[1]])],
    promises: [signed_at(1, 10)],
  }

  closed = round.run()
  expect places_in(closed.outcome) == [(1, none)]
  expect misses_in(closed.outcome) == [(1, 10, :no_openings)]
    and vacancies_in(closed.outcome) == [(20, 1)]
  expect changes_in(closed) == [(1, :displaced, 10, none)]

  round.workshops[0] = workshop_with(10, 1, [])
  dropped = round.run()
  expect places_in(dropped.outcome) == [(1, none)]
  expect misses_in(dropped.outcome) == [(1, 10, :not_listed)]
    and vacancies_in(dropped.outcome) == [(10, 1), (20, 1)]
  expect changes_in(dropped) == [(1, :displaced, 10, none)]

  round.applicants[0] = applicant_with(1, [[20]])
  round.workshops[0] = workshop_with(10, 1, [[1]])
  expect round.run() fails :signed_but_not_listed(1, 10)
}

test "a workshop with too many promises goes by its ranking and the draw, whoever has signed" {
  (tiers, reason): (List<List<Int>>, Reason) =
    each(([[1], [2]], :outranked), ([[1, 2]], :lost_draw))
  var round = two_for_one_seat(tiers, promised: 1)
  round.promises[0].signed = each(false, true)
  round.promises.push(signed_at(2, 10))
  later = round.run()
  expect places_in(later.outcome) == [(1, 10), (2, none)]
  expect misses_in(later.outcome) == [(2, 10, reason)] and vacancies_in(later.outcome) == []
  expect changes_in(later) == [(2, :displaced, 10, none)]
}

// 1 has signed at 10, but their ranking leaves it out.
fn slip_in_a_ranking() -> Round {
  Round {
    applicants: [applicant_with(1, [[20]]), applicant_with(2, [[10], [20]])],
    workshops: [workshop_with(10, 1, [[2], [1]]), workshop_with(20, 1, [[1], [2]])],
    promises: [signed_at(1, 10)],
  }
}

test "a round is refused if someone has signed at a workshop that they don't list" {
  var round = slip_in_a_ranking()
  if each(false, true) { round.applicants[0].ranking.clear() }
  round.workshops[0].openings = each(1, 0)
  expect round.refusal() == "applicant 1 has signed at workshop 10, but doesn't list it"
}

test "unmarking the promise mends that round" {
  later = Round { ..slip_in_a_ranking(), promises: [promise_of(1, 10)] }.run()
  expect changes_in(later) == [(1, :gave_up, 10, 20), (2, :newly_placed, none, 10)]
}

test "so does withdrawing, with the promise still marked" {
  later = Round { ..slip_in_a_ranking(), withdrawn: [1] }.run()
  expect changes_in(later) == [(1, :gave_up, 10, none), (2, :newly_placed, none, 10)]
  expect vacancies_in(later.outcome) == [(20, 1)]
}

test "so does listing the workshop, even last" {
  var round = slip_in_a_ranking()
  round.applicants[0] = applicant_with(1, [[20], [10]])
  later = round.run()
  expect places_in(later.outcome) == [(1, 10), (2, 20)]
  expect misses_in(later.outcome) == [(2, 10, :promised)]
  expect changes_in(later) == [(2, :newly_placed, none, 20)]
}

test "any other mistake is reported before a slip in a signer's ranking" {
  slip = slip_in_a_ranking()
  expect Round { ..slip, withdrawn: [9] }.run() fails :unknown_withdrawal(9)
  expect Round { ..slip, withdrawn: [2, 2] }.run() fails :withdrawn_twice(2)
  expect Round { ..slip, promises: [signed_at(1, 30)] }.run() fails :unknown_promised_workshop(
    1,
    30,
  )
  expect Round { ..slip, promises: slip.promises + slip.promises }.run() fails :promised_twice(1)

  var mistyped = slip_in_a_ranking()
  mistyped.applicants[0] = applicant_with(1, [[11]])
  expect mistyped.run() fails :unknown_workshop(1, 11)
}

test "a workshop that drops a signer displaces them, and the round isn't refused" {
  round = Round {
    applicants: [1, 2].map(id => applicant_with(id, [[10], [20]])),
    workshops: [workshop_with(10, 1, [[2]]), workshop_with(20, 1, [[1], [2]])],
    promises: [signed_at(1, 10)],
  }

  later = round.run()
  expect misses_in(later.outcome) == [(1, 10, :not_listed)]
    and vacancies_in(later.outcome) == [(20, 1)]
  expect changes_in(later) == [(1, :displaced, 10, none), (2, :newly_placed, none, 10)]
}

test "a new round keeps a place that a letter gave, where a rerun would take it back" {
  round = Round {
    applicants: [
      applicant_with(1, [[10], [20]]),
      applicant_with(2, [[10]]),
      applicant_with(3, [[20]]),
    ],
    workshops: [workshop_with(10, 1, [[2], [1]]), workshop_with(20, 1, [[1], [3]])],
    promises: [signed_at(1, 10), promise_of(2, 10)],
  }

  expect changes_in(round.run()) == [(1, :displaced, 10, none), (3, :newly_placed, none, 20)]

  next = Round { ..round, promises: [promise_of(2, 10), promise_of(3, 20)] }.run()
  expect places_in(next.outcome) == [(1, none), (2, 10), (3, 20)]
  expect misses_in(next.outcome) == [(1, 10, :outranked), (1, 20, :promised)]
  expect next.changes == []

  rerun = Round { ..round, promises: [promise_of(1, 10), promise_of(2, 10)] }.run()
  expect places_in(rerun.outcome) == [(1, 20), (2, 10), (3, none)]
  expect changes_in(rerun) == [(1, :displaced, 10, 20)]
}

test "a workshop closes by having no openings, and can't be taken out from under a promise" {
  var round = Round {
    applicants: [applicant_with(1, [[10]])],
    workshops: [workshop_with(10, 0, [[1]])],
    promises: [each(promise_of(1, 10), signed_at(1, 10))],
  }

  closed = round.run()
  expect misses_in(closed.outcome) == [(1, 10, :no_openings)]
  expect changes_in(closed) == [(1, :displaced, 10, none)]

  round.workshops.clear()
  round.applicants[0].ranking.clear()
  expect round.refusal() == "applicant 1 is promised workshop 10, which isn't in this round"

  // README.md warns that deleting the promise hides the loss.
  round.promises.clear()
  hidden = round.run()
  expect places_in(hidden.outcome) == [(1, none)] and hidden.changes == []
}
