// Compares `place` and `place_later` with a search of every possible assignment, on small rounds
// that are full of ties. The search knows nothing of deferred acceptance, and shares only the
// tickets with the code.

import random
import ../draw
import ../outcome { LaterOutcome }
import ../placements { place, place_later }
import ../rankings { Applicant, Choice, Promise, Workshop }

// An applicant's ID and a workshop's ID are their positions here.
data Round {
  applicants: List<Applicant>,
  workshops: List<Workshop>,
  seed: u64,
  promises: List<Promise> = [],
  withdrawn: List<Int> = [],
}

fn made_up_ranking(edit rng: random.Rng, others: Int) -> List<Choice> {
  var ranking = List<Choice>()
  for id in 0..others {
    if rng.below(8) > 0 { ranking.push(Choice { id, rank: rng.below(4) }) }
  }

  ranking
}

fn made_up_round(seed: u64) -> Round {
  var rng = random.new(seed)
  applicant_count = 3 + rng.below(2)
  var round = Round { applicants: [], workshops: [], seed }
  for id in 0..applicant_count {
    round.applicants.push(Applicant { id, ranking: made_up_ranking(edit rng, 3) })
  }

  for id in 0..3 {
    openings = [0, 1, 1, 1, 1, 1, 2, 2][rng.below(8)]
    ranking = made_up_ranking(edit rng, applicant_count)
    round.workshops.push(Workshop { id, openings, ranking })
  }

  round
}

// The promises take no notice of the rankings or the openings, so many can't be kept.
fn made_up_later_round(seed: u64) -> Round {
  var round = made_up_round(seed), rng = random.new(~seed)
  for applicant in 0..round.applicants.size {
    if rng.below(2) == 0 {
      round.promises.push(Promise { applicant, workshop: rng.below(3) })
    }

    if rng.below(8) == 0 { round.withdrawn.push(applicant) }
  }

  round
}

// The marks take no notice of the rankings either, so some of these rounds are refused.
fn made_up_marked_round(seed: u64) -> Round {
  var round = made_up_later_round(seed), rng = random.new(seed +% (1 << 32))
  for edit promise in round.promises { promise.signed = rng.below(2) == 0 }
  round
}

// The promise is signed, and its holder hasn't withdrawn but doesn't list the workshop.
fn Round.is_slip(self, promise: Promise) -> Bool {
  promise.signed
    and not @withdrawn.has(promise.applicant)
    and @applicants[promise.applicant].ranking.all(choice => choice.id != promise.workshop)
}

// Each slip is mended by unmarking the promise.
fn made_up_signed_round(seed: u64) -> Round {
  var round = made_up_marked_round(seed)
  for at in 0..round.promises.size {
    if round.is_slip(round.promises[at]) { round.promises[at].signed = false }
  }

  round
}

fn Round.run_later(self) -> LaterOutcome {
  place_later(@applicants, @workshops, @seed, @promises, @withdrawn)
}

// Each applicant's workshop, or none if they weren't placed or have withdrawn.
fn Round.later_places(self) -> List<Int?> {
  var places = List<Int?>.filled(@applicants.size, none)
  for placement in @run_later().outcome.placements {
    places[placement.applicant] = placement.workshop
  }

  places
}

// Those with a promise are in the first group.
fn Round.group(self, applicant: Int, workshop: Int) -> Int {
  if @promises.any(one => one.applicant == applicant and one.workshop == workshop) { 1 } else { 2 }
}

fn Round.has_turned_down(self, applicant: Int, workshop: Int) -> Bool {
  @promises.any(one => one.signed and one.applicant == applicant and one.workshop != workshop)
}

fn rank_in(ranking: [Choice], id: Int) -> Int {
  ranking.first_where(choice => choice.id == id)?.rank else panic("{id} isn't listed")
}

// Whether the applicant prefers `one` to `other`, once their ties are broken.
fn Round.applicant_prefers(self, applicant: Int, one: Int?, other: Int?) -> Bool {
  first = one else return false
  second = other else return true
  ranking = @applicants[applicant].ranking
  (rank_in(ranking, first), @group(applicant, first), draw.workshop_ticket(@seed, applicant, first))
    < (
      rank_in(ranking, second),
      @group(applicant, second),
      draw.workshop_ticket(@seed, applicant, second),
    )
}

fn Round.workshop_prefers(self, workshop: Int, one: Int, other: Int) -> Bool {
  ranking = @workshops[workshop].ranking
  (@group(one, workshop), rank_in(ranking, one), draw.applicant_ticket(@seed, one))
    < (@group(other, workshop), rank_in(ranking, other), draw.applicant_ticket(@seed, other))
}

// The workshops that the applicant listed and hasn't turned down, and that listed them.
fn Round.options(self, applicant: Int) -> List<Int> {
  if @withdrawn.has(applicant) { return [] }
  @applicants[applicant].ranking.map(choice => choice.id).filter(workshop => {
    @workshops[workshop].ranking.any(choice => choice.id == applicant)
      and not @has_turned_down(applicant, workshop)
  })
}

// Each assignment gives a workshop, or none, for each applicant.
fn Round.assignments(self) -> List<List<Int?>> {
  var assignments: List<List<Int?>> = [[]]
  for applicant in @applicants {
    var longer = List<List<Int?>>()
    for start in assignments {
      longer.push(start + [none])
      for workshop in @options(applicant.id) {
        has_room = start.count(got => got == workshop) < @workshops[workshop].openings
        if has_room { longer.push(start + [some(workshop)]) }
      }
    }

    assignments = longer
  }

  assignments
}

fn Round.is_stable(self, assignment: [Int?]) -> Bool {
  for applicant, got in assignment {
    for workshop in @options(applicant) {
      if not @applicant_prefers(applicant, workshop, got) { continue }
      taken = @applicants.filter(other => assignment[other.id] == workshop)
      if taken.size < @workshops[workshop].openings { return false }
      if taken.any(other => @workshop_prefers(workshop, applicant, other.id)) { return false }
    }
  }

  true
}

// Returns how many stable assignments there are.
fn Round.expect_best(self, placed: [Int?]) -> Int {
  stable = @assignments().filter(assignment => @is_stable(assignment))
  expect stable.has(placed)
  for other in stable {
    for applicant, got in placed {
      expect not @applicant_prefers(applicant, other[applicant], got)
    }
  }

  stable.size
}

test "a first round gives each applicant the best place that any stable assignment does" {
  var rounds_with_a_choice = 0
  for seed in 0..3000 {
    round = made_up_round(u64(seed))
    placed =
      place(round.applicants, round.workshops, round.seed).placements.map(one => one.workshop)
    if round.expect_best(placed) > 1 { rounds_with_a_choice += 1 }
  }

  // A round with only one stable assignment doesn't show which side proposed.
  expect rounds_with_a_choice >= 50
}

test "a later round gives each applicant the best place that any stable assignment does" {
  var rounds_with_a_choice = 0
  for seed in 0..3000 {
    round = made_up_later_round(u64(seed))
    if round.expect_best(round.later_places()) > 1 { rounds_with_a_choice += 1 }
  }

  expect rounds_with_a_choice >= 50
}

test "a round with signers gives each applicant the best place that any stable assignment does" {
  var rounds_that_differ = 0
  for seed in 0..3000 {
    round = made_up_signed_round(u64(seed))
    places = round.later_places()
    _ = round.expect_best(places)
    if places != made_up_later_round(u64(seed)).later_places() { rounds_that_differ += 1 }
  }

  // A round that ends the same unsigned doesn't show that signing was heeded.
  expect rounds_that_differ >= 500
}

test "just the rounds with a slip in a signer's ranking are refused" {
  var refused = 0
  for seed in 0..3000 {
    round = made_up_marked_round(u64(seed))
    slips = round.promises.filter(promise => round.is_slip(promise))
    _ = round.run_later() catch problem {
      expect slips.any(slip => problem == :signed_but_not_listed(slip.applicant, slip.workshop))
      refused += 1
      continue
    }

    expect slips == []
  }

  expect refused >= 200
}

test "shuffling the sign-ups and the lines of each ranking changes nothing" (seed: u64) {
  round = made_up_round(seed)
  var rng = random.new(seed), shuffled = copy round
  rng.shuffle(edit shuffled.applicants)
  rng.shuffle(edit shuffled.workshops)
  for edit applicant in shuffled.applicants { rng.shuffle(edit applicant.ranking) }
  for edit workshop in shuffled.workshops { rng.shuffle(edit workshop.ranking) }
  expect place(shuffled.applicants, shuffled.workshops, seed)
    == place(round.applicants, round.workshops, seed)
}

test "shuffling the promises and withdrawals changes nothing" (seed: u64) {
  round = each(made_up_later_round(seed), made_up_signed_round(seed))
  var rng = random.new(seed), shuffled = copy round
  rng.shuffle(edit shuffled.applicants)
  rng.shuffle(edit shuffled.promises)
  rng.shuffle(edit shuffled.withdrawn)
  expect shuffled.run_later() == round.run_later()
}

test "withdrawing is the same to everyone else as never having applied" (seed: u64) {
  round = each(made_up_later_round(seed), made_up_signed_round(seed))
  var without = Round { ..round, withdrawn: [] }
  without.applicants.retain(applicant => not round.withdrawn.has(applicant.id))
  without.promises.retain(promise => not round.withdrawn.has(promise.applicant))
  for edit workshop in without.workshops {
    workshop.ranking.retain(choice => not round.withdrawn.has(choice.id))
  }

  var later = round.run_later()
  later.changes.retain(change => not round.withdrawn.has(change.applicant))
  expect later == without.run_later()
}

test "round after round, no late applicant costs anyone their place" (seed: u64) {
  var round = made_up_round(seed)
  round.withdrawn = round.applicants.map(applicant => applicant.id)
  while round.withdrawn.pop() is not none {
    round.seed +%= 1
    later = round.run_later()
    expect later.changes.all(change => change.kind is :newly_placed | :moved_up)
    round.promises = later.outcome.placements.filter_map(placement => {
      Promise { applicant: placement.applicant, workshop: try placement.workshop }
    })
  }
}
