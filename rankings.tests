import ./helpers { Round, applicant_with, promise_of, workshop_with }

test "an empty round, empty rankings and no openings are all valid" {
  check([], [])
  check([applicant_with(1, [])], [workshop_with(10, 0, [])])
}

test "an applicant and a workshop may have the same ID" {
  check([applicant_with(1, [[1]])], [workshop_with(1, 1, [[1]])])
}

test "an ID can't sign up twice" {
  ann = applicant_with(1, [])
  bakery = workshop_with(10, 1, [])
  expect check([ann, applicant_with(2, []), ann], []) fails :duplicate_applicant(1)
  expect check([], [bakery, bakery]) fails :duplicate_workshop(10)
}

test "openings can't be negative" {
  expect check([], [workshop_with(10, -1, [])]) fails :negative_openings(10)
}

test "a ranking can't name someone who isn't in the round" {
  expect check(
    [applicant_with(1, [[10], [11]])],
    [workshop_with(10, 1, [])],
  ) fails :unknown_workshop(1, 11)
  expect check([applicant_with(1, [])], [workshop_with(10, 1, [[1, 2]])]) fails :unknown_applicant(
    10,
    2,
  )
}

test "a ranking can't name someone twice" {
  expect check(
    [applicant_with(1, [[10], [10]])],
    [workshop_with(10, 1, [])],
  ) fails :workshop_listed_twice(1, 10)
  expect check(
    [applicant_with(1, [])],
    [workshop_with(10, 1, [[1, 1]])],
  ) fails :applicant_listed_twice(10, 1)
}

// The coordinator mends her records from these, so each has to name the right side and IDs.
test "each mistake is put into words" {
  ann = applicant_with(1, [])
  bakery = workshop_with(10, 1, [])
  expect Round { applicants: [ann, ann] }.refusal() == "two applicants have the ID 1"
  expect Round { workshops: [bakery, bakery] }.refusal() == "two workshops have the ID 10"
  expect Round { workshops: [workshop_with(10, -1, [])] }.refusal()
    == "workshop 10 has a negative number of openings"
  expect Round { applicants: [applicant_with(1, [[11]])], workshops: [bakery] }.refusal()
    == "applicant 1 ranks workshop 11, which isn't in this round"
  expect Round { applicants: [ann], workshops: [workshop_with(10, 1, [[2]])] }.refusal()
    == "workshop 10 ranks applicant 2, who isn't in this round"
  expect Round { applicants: [applicant_with(1, [[10], [10]])], workshops: [bakery] }.refusal()
    == "applicant 1 ranks workshop 10 twice"
  expect Round { applicants: [ann], workshops: [workshop_with(10, 1, [[1, 1]])] }.refusal()
    == "workshop 10 ranks applicant 1 twice"
}

// Nobody lists anyone, and there are no openings.
fn unranked_round() -> Round {
  Round {
    applicants: [1, 2].map(id => applicant_with(id, [])),
    workshops: [10, 20].map(id => workshop_with(id, 0, [])),
  }
}

test "a promise is valid even if it can't be kept, or its applicant has withdrawn" {
  promises = [promise_of(1, 10), promise_of(2, 10)]
  expect Round { ..unranked_round(), promises, withdrawn: [1] }.refusal() is none
}

test "an applicant can't have two promises, even from different workshops" {
  promises = [promise_of(1, 10), promise_of(2, 10), promise_of(1, each(10, 20))]
  expect Round { ..unranked_round(), promises }.run() fails :promised_twice(1)
}

test "withdrawing doesn't excuse a mistake in a promise" {
  round = Round { ..unranked_round(), promises: [promise_of(1, 30)], withdrawn: [1] }
  expect round.run() fails :unknown_promised_workshop(1, 30)
}

test "each mistake in the promises and withdrawals is put into words" {
  round = unranked_round()
  expect Round { ..round, promises: [promise_of(9, 10)] }.refusal()
    == "workshop 10 is promised to applicant 9, who isn't in this round"
  expect Round { ..round, promises: [promise_of(1, 30)] }.refusal()
    == "applicant 1 is promised workshop 30, which isn't in this round"
  expect Round { ..round, promises: [promise_of(1, 10), promise_of(1, 20)] }.refusal()
    == "applicant 1 has two promises"
  expect Round { ..round, withdrawn: [9] }.refusal()
    == "applicant 9 has withdrawn, but isn't among the applicants"
  expect Round { ..round, withdrawn: [1, 2, 1] }.refusal() == "applicant 1 has withdrawn twice"
}
