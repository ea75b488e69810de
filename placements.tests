import ./helpers { applicant_with, workshop_with }
import ./outcome { Vacancy }

const bakery = 10
const cabinets = 20
const bikes = 30

fn Outcome.pairs(self) -> List<(Int, Int?)> {
  @placements.map(placement => (placement.applicant, placement.workshop))
}

test "an empty round has an empty outcome" {
  expect place([], [], 1) == Outcome { placements: [], vacancies: [] }
}

test "a mistake stops the round" {
  expect place([], [workshop_with(bakery, -1, [])], 1) fails :negative_openings(10)
}

test "placements and unfilled seats come back in order of ID" {
  applicants = [
    applicant_with(3, [[bakery]]),
    applicant_with(1, [[bakery], [bikes]]),
    applicant_with(2, [[bakery], [bikes]]),
  ]
  workshops = [
    workshop_with(bikes, 3, [[1], [2]]),
    workshop_with(cabinets, 1, []),
    workshop_with(bakery, 1, [[2], [3], [1]]),
  ]
  placed = place(applicants, workshops, 1)
  expect placed.pairs() == [(1, bikes), (2, bakery), (3, none)]
  expect placed.vacancies
    == [Vacancy { workshop: cabinets, seats: 1 }, Vacancy { workshop: bikes, seats: 2 }]
}

test "a seat stays empty unless both sides listed each other" {
  applicants = [applicant_with(1, [[bakery]]), applicant_with(2, [])]
  placed = place(applicants, [workshop_with(bakery, 2, [[2]])], 1)
  expect placed.pairs() == [(1, none), (2, none)]
  expect placed.vacancies == [Vacancy { workshop: bakery, seats: 2 }]
}

test "ranks count, and not the order of a ranking's lines" {
  ranking = [
    rankings.Choice { id: bakery, rank: Int.max_value() },
    rankings.Choice { id: bikes, rank: Int.min_value() },
  ]
  workshops = [workshop_with(bakery, 1, [[1]]), workshop_with(bikes, Int.max_value(), [[1]])]
  expect place([Applicant { id: 1, ranking }], workshops, 1).pairs() == [(1, bikes)]
}

// With this seed, draw.tests shows that 1 has the lower ticket.
test "a workshop's tie goes to the lower ticket" {
  applicants = [applicant_with(2, [[bakery]]), applicant_with(1, [[bakery]])]
  placed = place(applicants, [workshop_with(bakery, 1, [[2, 1]])], 2027)
  expect placed.pairs() == [(1, bakery), (2, none)]
}

// A fair draw gives each of them 300 wins, with a standard deviation of 14.
test "the first to sign up wins a tie no more often than the last" {
  applicants = [0, 1, 2].map(id => applicant_with(id, [[bakery]]))
  var wins = [0; 3]
  for seed in 0..900 {
    for placement in place(
      applicants,
      [workshop_with(bakery, 1, [[0, 1, 2]])],
      u64(seed),
    ).placements {
      if placement.workshop is not none { wins[placement.applicant] += 1 }
    }
  }

  expect wins.all(count => 250 <= count <= 350)
}

test "the undecided are spread among their tied choices" {
  ids = List.filled_by(400, id => id)
  applicants = ids.map(id => applicant_with(id, [[bakery, bikes]]))
  placed =
    place(applicants, [workshop_with(bakery, 400, [ids]), workshop_with(bikes, 400, [ids])], 1)
  expect 160 <= placed.placements.count(placement => placement.workshop == bakery) <= 240
}
