// Later rounds in which someone has signed, and so has turned down their other choices.

import ../helpers {
  Round, applicant_with, changes_in, misses_in, places_in, promise_of, signed_at, vacancies_in,
  workshop_with,
}
import ../outcome { Reason }
import ./samples { signed_chain, two_for_one_seat }

test "a signer stays when a better seat opens" {
  later = signed_chain().run()
  expect places_in(later.outcome) == [(2, 20), (3, none)]
  expect misses_in(later.outcome) == [(3, 20, :outranked)]
    and vacancies_in(later.outcome) == [(10, 1)]
  expect changes_in(later) == [(1, :gave_up, 10, none)]
}

test "a seat that a signer turned down goes to the next in line" {
  var round = signed_chain()
  round.applicants[2] = applicant_with(3, [[10], [20]])
  round.workshops[0] = workshop_with(10, 1, [[1], [2], [3]])
  later = round.run()
  expect places_in(later.outcome) == [(2, 20), (3, 10)]
  expect misses_in(later.outcome) == [] and vacancies_in(later.outcome) == []
  expect changes_in(later) == [(1, :gave_up, 10, none), (3, :newly_placed, none, 10)]
}

test "of two who are promised one workshop, only someone unsigned moves up" {
  var round = Round {
    applicants: [1, 2].map(id => applicant_with(id, [[10], [20]])),
    workshops: [workshop_with(10, 1, [[1], [2]]), workshop_with(20, 2, [[1], [2]])],
    promises: [signed_at(1, 20), promise_of(2, 20)],
  }

  signed = round.run()
  expect places_in(signed.outcome) == [(1, 20), (2, 10)]
  expect misses_in(signed.outcome) == [] and vacancies_in(signed.outcome) == [(20, 1)]
  expect changes_in(signed) == [(2, :moved_up, 20, 10)]

  round.promises[0] = promise_of(1, 20)
  unsigned = round.run()
  expect places_in(unsigned.outcome) == [(1, 10), (2, 20)]
  expect misses_in(unsigned.outcome) == [(2, 10, :outranked)]
    and vacancies_in(unsigned.outcome) == [(20, 1)]
  expect changes_in(unsigned) == [(1, :moved_up, 20, 10)]
}

test "a workshop that joins late draws away someone with a promise, but not a signer" {
  round = Round {
    applicants: [
      applicant_with(1, [[30], [10]]),
      applicant_with(2, [[30], [20]]),
      applicant_with(3, [[10], [20]]),
    ],
    workshops: [
      workshop_with(10, 1, [[1], [3]]),
      workshop_with(20, 1, [[2], [3]]),
      workshop_with(30, 2, [[1], [2]]),
    ],
    promises: [signed_at(1, 10), promise_of(2, 20)],
  }

  later = round.run()
  expect places_in(later.outcome) == [(1, 10), (2, 30), (3, 20)]
  expect misses_in(later.outcome) == [(3, 10, :outranked)]
  expect vacancies_in(later.outcome) == [(30, 1)]
  expect changes_in(later) == [(2, :moved_up, 20, 30), (3, :newly_placed, none, 20)]
}

test "two people don't swap places if one of them has signed" {
  round = Round {
    applicants: [applicant_with(1, [[20], [10]]), applicant_with(2, [[10], [20]])],
    workshops: [workshop_with(10, 1, [[1], [2]]), workshop_with(20, 1, [[2], [1]])],
    promises: [signed_at(1, 10), promise_of(2, 20)],
  }

  later = round.run()
  expect places_in(later.outcome) == [(1, 10), (2, 20)]
  expect misses_in(later.outcome) == [(2, 10, :outranked)] and vacancies_in(later.outcome) == []
  expect later.changes == []
}

fn late_favorite_after_signing() -> Round {
  Round { ..two_for_one_seat([[2], [1]], promised: 1), promises: [signed_at(1, 10)] }
}

test "a late favorite hears that a signed seat was promised, and not that it was signed" {
  later = late_favorite_after_signing().run()
  expect places_in(later.outcome) == [(1, 10), (2, none)]
  expect misses_in(later.outcome) == [(2, 10, :promised)] and vacancies_in(later.outcome) == []
  expect later.outcome.placements[1].misses[0].explanation
    == "This workshop is full, and had already promised a seat to someone else."
  expect later.changes == []
}

test "a signer who withdraws gives up the seat" {
  later = Round { ..late_favorite_after_signing(), withdrawn: [1] }.run()
  expect places_in(later.outcome) == [(2, 10)]
  expect misses_in(later.outcome) == [] and vacancies_in(later.outcome) == []
  expect changes_in(later) == [(1, :gave_up, 10, none), (2, :newly_placed, none, 10)]
}

test "a signed place that can't be kept leaves its holder unplaced, and among the changes" {
  var round = Round {
    applicants: [applicant_with(1, each([[20], [10]], [[10, 20]], [[10], [20]]))],
    workshops: [workshop_with(10, 0, [[1]]), workshop_with(20, 1, [[1]])],
    promises: [signed_at(1, 10)],
  }

  closed = round.run()
  expect places_in(closed.outcome) == [(1, none)]
  expect misses_in(closed.outcome) == [(1, 10, :no_openings)]
    and vacancies_in(closed.outcome) == [(20, 1)]
  expect changes_in(closed) == [(1, :displaced, 10, none)]

  round.workshops[0] = workshop_with(10, 1, [])
  dropped = round.run()
  expect places_in(dropped.outcome) == [(1, none)]
  expect misses_in(dropped.outcome) == [(1, 10, :not_listed)]
    and vacancies_in(dropped.outcome) == [(10, 1), (20, 1)]
  expect changes_in(dropped) == [(1, :displaced, 10, none)]
}

test "a workshop that drops a signer displaces them, and the round isn't refused" {
  round = Round {
    applicants: [1, 2].map(id => applicant_with(id, [[10], [20]])),
    workshops: [workshop_with(10, 1, [[2]]), workshop_with(20, 1, [[1], [2]])],
    promises: [signed_at(1, 10)],
  }

  later = round.run()
  expect misses_in(later.outcome) == [(1, 10, :not_listed)]
    and vacancies_in(later.outcome) == [(20, 1)]
  expect changes_in(later) == [(1, :displaced, 10, none), (2, :newly_placed, none, 10)]
}

test "a workshop with too many promises goes by its ranking and the draw, whoever has signed" {
  (tiers, reason): (List<List<Int>>, Reason) =
    each(([[1], [2]], :outranked), ([[1, 2]], :lost_draw))
  var round = two_for_one_seat(tiers, promised: 1)
  round.promises[0].signed = each(false, true)
  round.promises.push(signed_at(2, 10))
  later = round.run()
  expect places_in(later.outcome) == [(1, 10), (2, none)]
  expect misses_in(later.outcome) == [(2, 10, reason)] and vacancies_in(later.outcome) == []
  expect changes_in(later) == [(2, :displaced, 10, none)]
}
