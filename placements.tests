import ./draw
import ./helpers { applicant_with, places_in, workshop_with }
import ./outcome { Reason, Vacancy }

const bakery = 10
const cabinets = 20
const bikes = 30
const pottery = 40

fn Outcome.misses(self, at: Size) -> List<(Int, Reason)> {
  @placements[at].misses.map(miss => (miss.workshop, miss.reason))
}

test "an empty round has an empty outcome" {
  expect place([], [], 1) == Outcome { placements: [], vacancies: [] }
}

test "a mistake stops the round" {
  expect place([], [workshop_with(bakery, -1, [])], 1) fails :negative_openings(10)
}

test "placements and unfilled seats come back in order of ID" {
  applicants = [
    applicant_with(3, [[bakery]]),
    applicant_with(1, [[bakery], [bikes]]),
    applicant_with(2, [[bakery], [bikes]]),
  ]
  workshops = [
    workshop_with(bikes, 3, [[1], [2]]),
    workshop_with(cabinets, 1, []),
    workshop_with(bakery, 1, [[2], [3], [1]]),
  ]
  placed = place(applicants, workshops, 1)
  expect places_in(placed) == [(1, bikes), (2, bakery), (3, none)]
  expect placed.vacancies
    == [Vacancy { workshop: cabinets, seats: 1 }, Vacancy { workshop: bikes, seats: 2 }]
}

test "a seat stays empty unless both sides listed each other" {
  applicants = [applicant_with(1, [[bakery]]), applicant_with(2, [])]
  placed = place(applicants, [workshop_with(bakery, 2, [[2]])], 1)
  expect places_in(placed) == [(1, none), (2, none)]
  expect placed.vacancies == [Vacancy { workshop: bakery, seats: 2 }]
}

test "ranks count, and not the order of a ranking's lines" {
  ranking = [
    rankings.Choice { id: bakery, rank: Int.max_value() },
    rankings.Choice { id: bikes, rank: Int.min_value() },
  ]
  workshops = [workshop_with(bakery, 1, [[1]]), workshop_with(bikes, Int.max_value(), [[1]])]
  expect places_in(place([Applicant { id: 1, ranking }], workshops, 1)) == [(1, bikes)]
}

// With this seed, draw.tests shows that 1 has the lower ticket.
test "a workshop's tie goes to the lower ticket" {
  applicants = [applicant_with(2, [[bakery]]), applicant_with(1, [[bakery]])]
  placed = place(applicants, [workshop_with(bakery, 1, [[2, 1]])], 2027)
  expect places_in(placed) == [(1, bakery), (2, none)]
}

// `printf '2027 applicant 1 workshop 10' | sha256sum` and the like give applicant 1 the tickets
// 043e… and 2885… for these two workshops, and applicant 2 the tickets ccd6… and 86b8….
test "an applicant's own tie goes to the lower ticket" {
  applicants = [1, 2].map(id => applicant_with(id, [[bakery, cabinets]]))
  workshops = [bakery, cabinets].map(id => workshop_with(id, 2, [[1, 2]]))
  expect places_in(place(applicants, workshops, 2027)) == [(1, bakery), (2, cabinets)]
}

// A fair draw gives each of them 300 wins, with a standard deviation of 14.
test "the first to sign up wins a tie no more often than the last" {
  applicants = [0, 1, 2].map(id => applicant_with(id, [[bakery]]))
  var wins = [0; 3]
  for seed in 0..900 {
    for placement in place(
      applicants,
      [workshop_with(bakery, 1, [[0, 1, 2]])],
      u64(seed),
    ).placements {
      if placement.workshop is not none { wins[placement.applicant] += 1 }
    }
  }

  expect wins.all(count => 250 <= count <= 350)
}

test "the undecided are spread among their tied choices" {
  ids = List.filled_by(400, id => id)
  applicants = ids.map(id => applicant_with(id, [[bakery, bikes]]))
  placed =
    place(applicants, [workshop_with(bakery, 400, [ids]), workshop_with(bikes, 400, [ids])], 1)
  expect 160 <= placed.placements.count(placement => placement.workshop == bakery) <= 240
}

test "someone who isn't placed hears about every choice, best first" {
  applicants = [
    applicant_with(1, [[bakery]]),
    applicant_with(2, [[pottery], [bikes, cabinets], [bakery]]),
    applicant_with(3, [[bikes]]),
  ]
  workshops = [
    workshop_with(bakery, 1, [[1, 2]]),
    workshop_with(cabinets, 1, []),
    workshop_with(bikes, 1, [[3], [2]]),
    workshop_with(pottery, 0, []),
  ]
  expect place(applicants, workshops, 2027).misses(1)
    == [(pottery, :no_openings), (cabinets, :not_listed), (bikes, :outranked), (bakery, :lost_draw)]
}

test "tied choices that fall through are listed once each, in order of ID" (seed: u64) {
  applicants = [applicant_with(1, [[pottery], [cabinets, bikes, bakery]])]
  workshops = [bikes, pottery, bakery, cabinets].map(id => workshop_with(id, 1, []))
  missed = place(applicants, workshops, seed).placements[0].misses.map(miss => miss.workshop)
  expect missed == [pottery, bakery, cabinets, bikes]
}

test "an equal or lower choice needs no explanation" {
  applicants = [applicant_with(1, [[bakery], [cabinets, bikes], [pottery]])]
  workshops = [
    workshop_with(bakery, 1, []),
    workshop_with(cabinets, 1, []),
    workshop_with(bikes, 1, [[1]]),
    workshop_with(pottery, 1, []),
  ]
  expect place(applicants, workshops, 1).misses(0) == [(bakery, :not_listed)]
}

test "the draw isn't blamed when its winner was displaced too" {
  applicants = [1, 2, 3].map(id => applicant_with(id, [[bakery]]))
  placed = place(applicants, [workshop_with(bakery, 1, [[3], [1, 2]])], 2027)
  expect placed.misses(each(0, 1)) == [(bakery, :outranked)]
}

test "an explanation doesn't change with the order of those who got in, or of those who didn't" {
  applicants = [1, 2, 3, 4, 5].map(id => applicant_with(id, [[bakery]]))
  one = workshop_with(bakery, 2, [[1], [2], [3], [4], [5]])
  other = workshop_with(bakery, 2, [[2], [1], [5], [4], [3]])
  expect place(applicants, [one], 1) == place(applicants, [other], 1)
}

// A search found these IDs, whose tickets are equal with the seed 2027.
const low_twin = 3551069356004791575
const high_twin = 7635804989286649253
const low_twin_shop = 2050847294973625735
const high_twin_shop = 2062595956291397479

test "a workshop's tie between equal tickets goes to the lower ID" {
  expect draw.applicant_ticket(2027, low_twin) == draw.applicant_ticket(2027, high_twin)

  // The lower twin comes to the bakery either first, or last, after losing a seat at the bike shop.
  last = Int.max_value()
  applicants = [
    applicant_with(high_twin, [[bakery]]),
    applicant_with(low_twin, each([[bakery]], [[bikes], [bakery]])),
    applicant_with(last, [[bikes]]),
  ]
  workshops = [
    workshop_with(bakery, 1, [[high_twin, low_twin]]),
    workshop_with(bikes, 1, [[last], [low_twin]]),
  ]
  placed = place(applicants, workshops, 2027)
  expect places_in(placed) == [(low_twin, bakery), (high_twin, none), (last, bikes)]
  expect placed.misses(1) == [(bakery, :lost_draw)]
}

test "an applicant's tie between equal tickets goes to the lower ID" {
  expect draw.workshop_ticket(2027, 1, low_twin_shop)
    == draw.workshop_ticket(2027, 1, high_twin_shop)

  ids = each([low_twin_shop, high_twin_shop], [high_twin_shop, low_twin_shop])
  workshops = ids.map(id => workshop_with(id, 1, [[1]]))
  expect places_in(place([applicant_with(1, [ids])], workshops, 2027)) == [(1, low_twin_shop)]
}
