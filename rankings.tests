import ./helpers { applicant_with, workshop_with }

test "an empty round, empty rankings and no openings are all valid" {
  check([], [])
  check([applicant_with(1, [])], [workshop_with(10, 0, [])])
}

test "an applicant and a workshop may have the same ID" {
  check([applicant_with(1, [[1]])], [workshop_with(1, 1, [[1]])])
}

test "an ID can't sign up twice" {
  ann = applicant_with(1, [])
  bakery = workshop_with(10, 1, [])
  expect check([ann, applicant_with(2, []), ann], []) fails :duplicate_applicant(1)
  expect check([], [bakery, bakery]) fails :duplicate_workshop(10)
}

test "openings can't be negative" {
  expect check([], [workshop_with(10, -1, [])]) fails :negative_openings(10)
}

test "a ranking can't name someone who isn't in the round" {
  expect check(
    [applicant_with(1, [[10], [11]])],
    [workshop_with(10, 1, [])],
  ) fails :unknown_workshop(1, 11)
  expect check([applicant_with(1, [])], [workshop_with(10, 1, [[1, 2]])]) fails :unknown_applicant(
    10,
    2,
  )
}

test "a ranking can't name someone twice" {
  expect check(
    [applicant_with(1, [[10], [10]])],
    [workshop_with(10, 1, [])],
  ) fails :workshop_listed_twice(1, 10)
  expect check(
    [applicant_with(1, [])],
    [workshop_with(10, 1, [[1, 1]])],
  ) fails :applicant_listed_twice(10, 1)
}

fn message_for(applicants: [Applicant], workshops: [Workshop]) -> Text {
  check(applicants, workshops) catch problem { return problem.text() }
  panic("the round has no mistake")
}

// The coordinator mends her records from these, so each has to name the right side and IDs.
test "each mistake is put into words" {
  ann = applicant_with(1, [])
  bakery = workshop_with(10, 1, [])
  expect message_for([ann, ann], []) == "two applicants have the ID 1"
  expect message_for([], [bakery, bakery]) == "two workshops have the ID 10"
  expect message_for([], [workshop_with(10, -1, [])])
    == "workshop 10 has a negative number of openings"
  expect message_for([applicant_with(1, [[11]])], [bakery])
    == "applicant 1 ranks workshop 11, which isn't in this round"
  expect message_for([ann], [workshop_with(10, 1, [[2]])])
    == "workshop 10 ranks applicant 2, who isn't in this round"
  expect message_for([applicant_with(1, [[10], [10]])], [bakery])
    == "applicant 1 ranks workshop 10 twice"
  expect message_for([ann], [workshop_with(10, 1, [[1, 1]])])
    == "workshop 10 ranks applicant 1 twice"
}
