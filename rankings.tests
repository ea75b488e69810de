import ./helpers { applicant_with, promise_of, workshop_with }

test "an empty round, empty rankings and no openings are all valid" {
  check([], [])
  check([applicant_with(1, [])], [workshop_with(10, 0, [])])
}

test "an applicant and a workshop may have the same ID" {
  check([applicant_with(1, [[1]])], [workshop_with(1, 1, [[1]])])
}

test "an ID can't sign up twice" {
  ann = applicant_with(1, [])
  bakery = workshop_with(10, 1, [])
  expect check([ann, applicant_with(2, []), ann], []) fails :duplicate_applicant(1)
  expect check([], [bakery, bakery]) fails :duplicate_workshop(10)
}

test "openings can't be negative" {
  expect check([], [workshop_with(10, -1, [])]) fails :negative_openings(10)
}

test "a ranking can't name someone who isn't in the round" {
  expect check(
    [applicant_with(1, [[10], [11]])],
    [workshop_with(10, 1, [])],
  ) fails :unknown_workshop(1, 11)
  expect check([applicant_with(1, [])], [workshop_with(10, 1, [[1, 2]])]) fails :unknown_applicant(
    10,
    2,
  )
}

test "a ranking can't name someone twice" {
  expect check(
    [applicant_with(1, [[10], [10]])],
    [workshop_with(10, 1, [])],
  ) fails :workshop_listed_twice(1, 10)
  expect check(
    [applicant_with(1, [])],
    [workshop_with(10, 1, [[1, 1]])],
  ) fails :applicant_listed_twice(10, 1)
}

fn message_for(applicants: [Applicant], workshops: [Workshop]) -> Text {
  check(applicants, workshops) catch problem { return problem.text() }
  panic("the round has no mistake")
}

// The coordinator mends her records from these, so each has to name the right side and IDs.
test "each mistake is put into words" {
  ann = applicant_with(1, [])
  bakery = workshop_with(10, 1, [])
  expect message_for([ann, ann], []) == "two applicants have the ID 1"
  expect message_for([], [bakery, bakery]) == "two workshops have the ID 10"
  expect message_for([], [workshop_with(10, -1, [])])
    == "workshop 10 has a negative number of openings"
  expect message_for([applicant_with(1, [[11]])], [bakery])
    == "applicant 1 ranks workshop 11, which isn't in this round"
  expect message_for([ann], [workshop_with(10, 1, [[2]])])
    == "workshop 10 ranks applicant 2, who isn't in this round"
  expect message_for([applicant_with(1, [[10], [10]])], [bakery])
    == "applicant 1 ranks workshop 10 twice"
  expect message_for([ann], [workshop_with(10, 1, [[1, 1]])])
    == "workshop 10 ranks applicant 1 twice"
}

fn check_later_with(promises: [Promise], withdrawn: [Int]) fails Problem {
  applicants = [1, 2].map(id => applicant_with(id, []))
  check_later(applicants, [10, 20].map(id => workshop_with(id, 0, [])), promises, withdrawn)
}

test "a promise is valid even if it can't be kept, or its applicant has withdrawn" {
  check_later_with([promise_of(1, 10), promise_of(2, 10)], [1])
}

test "an applicant can't have two promises, even from different workshops" {
  promises = [promise_of(1, 10), promise_of(2, 10), promise_of(1, each(10, 20))]
  expect check_later_with(promises, []) fails :promised_twice(1)
}

test "withdrawing doesn't excuse a mistake in a promise" {
  expect check_later_with([promise_of(1, 30)], [1]) fails :unknown_promised_workshop(1, 30)
}

fn later_message_for(promises: [Promise], withdrawn: [Int]) -> Text {
  check_later_with(promises, withdrawn) catch problem { return problem.text() }
  panic("the round has no mistake")
}

test "each mistake in the promises and withdrawals is put into words" {
  expect later_message_for([promise_of(9, 10)], [])
    == "workshop 10 is promised to applicant 9, who isn't in this round"
  expect later_message_for([promise_of(1, 30)], [])
    == "applicant 1 is promised workshop 30, which isn't in this round"
  expect later_message_for([promise_of(1, 10), promise_of(1, 20)], [])
    == "applicant 1 has two promises"
  expect later_message_for([], [9]) == "applicant 9 has withdrawn, but isn't among the applicants"
  expect later_message_for([], [1, 2, 1]) == "applicant 1 has withdrawn twice"
}
