// Later rounds that are refused, and how to mend them. rankings.tests has more on each mistake.

import ../helpers {
  Round, applicant_with, changes_in, misses_in, places_in, promise_of, signed_at, vacancies_in,
  workshop_with,
}
import ./samples { chain, chain_with, signed_chain }

test "a mistake in the promises, the withdrawals or a withdrawn ranking stops the round" {
  expect chain_with([promise_of(9, 10)]).run() fails :unknown_promised_applicant(9, 10)
  expect chain_with([promise_of(3, 30)]).run() fails :unknown_promised_workshop(3, 30)
  expect chain_with([promise_of(2, 20)]).run() fails :promised_twice(2)
  expect chain_with(withdrawn: [9]).run() fails :unknown_withdrawal(9)
  expect chain_with(withdrawn: [1]).run() fails :withdrawn_twice(1)

  var round = chain()
  round.applicants[0] = applicant_with(1, [[10], [30]])
  expect round.run() fails :unknown_workshop(1, 30)
}

test "signing doesn't excuse a mistake in a ranking or a promise" {
  var round = signed_chain()
  round.applicants[1] = applicant_with(2, [[10], [20], [30]])
  expect round.run() fails :unknown_workshop(2, 30)

  round = signed_chain()
  round.promises.push(promise_of(2, 20))
  expect round.run() fails :promised_twice(2)

  round = signed_chain()
  round.promises.push(signed_at(9, 10))
  expect round.run() fails :unknown_promised_applicant(9, 10)
}

// 1 has signed at 10, but their ranking leaves it out.
fn slip_in_a_ranking() -> Round {
  Round {
    applicants: [applicant_with(1, [[20]]), applicant_with(2, [[10], [20]])],
    workshops: [workshop_with(10, 1, [[2], [1]]), workshop_with(20, 1, [[1], [2]])],
    promises: [signed_at(1, 10)],
  }
}

test "a round is refused if someone has signed at a workshop that they don't list" {
  var round = slip_in_a_ranking()
  if each(false, true) { round.applicants[0].ranking.clear() }
  round.workshops[0].openings = each(1, 0)
  expect round.refusal() == "applicant 1 has signed at workshop 10, but doesn't list it"
}

test "a signer who doesn't list their workshop stops the round, even with no rival there" {
  round = Round {
    applicants: [applicant_with(1, [[20]])],
    workshops: [10, 20].map(id => workshop_with(id, 1, [[1]])),
    promises: [signed_at(1, 10)],
  }

  expect round.run() fails :signed_but_not_listed(1, 10)
}

test "any other mistake is reported before a slip in a signer's ranking" {
  slip = slip_in_a_ranking()
  expect Round { ..slip, withdrawn: [9] }.run() fails :unknown_withdrawal(9)
  expect Round { ..slip, withdrawn: [2, 2] }.run() fails :withdrawn_twice(2)
  expect Round { ..slip, promises: [signed_at(1, 30)] }.run() fails :unknown_promised_workshop(
    1,
    30,
  )
  expect Round { ..slip, promises: slip.promises + slip.promises }.run() fails :promised_twice(1)

  var mistyped = slip_in_a_ranking()
  mistyped.applicants[0] = applicant_with(1, [[11]])
  expect mistyped.run() fails :unknown_workshop(1, 11)
}

test "a slip in a signer's ranking is mended by unmarking the promise" {
  later = Round { ..slip_in_a_ranking(), promises: [promise_of(1, 10)] }.run()
  expect changes_in(later) == [(1, :gave_up, 10, 20), (2, :newly_placed, none, 10)]
}

test "a slip in a signer's ranking is mended by withdrawing, with the promise still marked" {
  later = Round { ..slip_in_a_ranking(), withdrawn: [1] }.run()
  expect changes_in(later) == [(1, :gave_up, 10, none), (2, :newly_placed, none, 10)]
  expect vacancies_in(later.outcome) == [(20, 1)]
}

test "a slip in a signer's ranking is mended by listing the workshop, even last" {
  var round = slip_in_a_ranking()
  round.applicants[0] = applicant_with(1, [[20], [10]])
  later = round.run()
  expect places_in(later.outcome) == [(1, 10), (2, 20)]
  expect misses_in(later.outcome) == [(2, 10, :promised)]
  expect changes_in(later) == [(2, :newly_placed, none, 20)]
}
