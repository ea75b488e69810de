// What both sides hand in, and the mistakes that stop a round.

// One line of a ranking. A lower rank is better, and equal ranks are a tie.
pub data Choice { id: Int, rank: Int }

// An applicant, and the workshops that they would go to.
pub data Applicant { id: Int, ranking: List<Choice> }

// A workshop, and the applicants that it would take.
pub data Workshop { id: Int, openings: Int, ranking: List<Choice> }

// A place that an applicant has been told is theirs.
pub data Promise {
  applicant: Int,
  workshop: Int,
  // They've signed a contract there, and so have turned down their other choices.
  signed: Bool = false,
}

// A mistake in the input. Guessing what was meant could cost someone a place.
pub type Problem =
  | duplicate_applicant(applicant: Int)
  | duplicate_workshop(workshop: Int)
  | negative_openings(workshop: Int)
  | unknown_workshop(applicant: Int, workshop: Int)
  | unknown_applicant(workshop: Int, applicant: Int)
  | workshop_listed_twice(applicant: Int, workshop: Int)
  | applicant_listed_twice(workshop: Int, applicant: Int)
  | unknown_promised_applicant(applicant: Int, workshop: Int)
  | unknown_promised_workshop(applicant: Int, workshop: Int)
  | promised_twice(applicant: Int)
  | unknown_withdrawal(applicant: Int)
  | withdrawn_twice(applicant: Int)
  | signed_but_not_listed(applicant: Int, workshop: Int)

Problem is Shown {
  fn text(self) -> Text {
    match self {
      :duplicate_applicant(id) => "two applicants have the ID {id}"
      :duplicate_workshop(id) => "two workshops have the ID {id}"
      :negative_openings(id) => "workshop {id} has a negative number of openings"
      :unknown_workshop(by, id) => "applicant {by} ranks workshop {id}, which isn't in this round"
      :unknown_applicant(by, id) => "workshop {by} ranks applicant {id}, who isn't in this round"
      :workshop_listed_twice(by, id) => "applicant {by} ranks workshop {id} twice"
      :applicant_listed_twice(by, id) => "workshop {by} ranks applicant {id} twice"
      :unknown_promised_applicant(id, at) =>
        "workshop {at} is promised to applicant {id}, who isn't in this round"
      :unknown_promised_workshop(to, id) =>
        "applicant {to} is promised workshop {id}, which isn't in this round"
      :promised_twice(id) => "applicant {id} has two promises"
      :unknown_withdrawal(id) => "applicant {id} has withdrawn, but isn't among the applicants"
      :withdrawn_twice(id) => "applicant {id} has withdrawn twice"
      :signed_but_not_listed(id, at) =>
        "applicant {id} has signed at workshop {at}, but doesn't list it"
    }
  }
}

// The ranking names only IDs that are known, and none of them twice.
pub spec fn is_sound(ranking: [Choice], known: [Int]) -> Bool {
  ranking.all_distinct(choice => choice.id) and every choice in ranking { known.has(choice.id) }
}

// All that deciding a round needs. A workshop may still rank someone who has left it.
pub spec fn can_be_decided(applicants: [Applicant], workshops: [Workshop]) -> Bool {
  workshop_ids = workshops.map(workshop => workshop.id)
  applicants.all_distinct(applicant => applicant.id)
    and workshops.all_distinct(workshop => workshop.id)
    and (every applicant in applicants { is_sound(applicant.ranking, workshop_ids) })
    and (every workshop in workshops { workshop.ranking.all_distinct(choice => choice.id) })
    and (every workshop in workshops { workshop.openings >= 0 })
}

// The round can be decided, and the workshops rank only its applicants.
pub spec fn is_valid(applicants: [Applicant], workshops: [Workshop]) -> Bool {
  applicant_ids = applicants.map(applicant => applicant.id)
  can_be_decided(applicants, workshops)
    and every workshop in workshops { is_sound(workshop.ranking, applicant_ids) }
}

// The round really has this mistake, at the IDs that it names.
pub spec fn has_mistake(applicants: [Applicant], workshops: [Workshop], problem: Problem) -> Bool {
  applicant_ids = applicants.map(applicant => applicant.id)
  workshop_ids = workshops.map(workshop => workshop.id)
  match problem {
    :duplicate_applicant(id) => has_twice(applicant_ids, id)
    :duplicate_workshop(id) => has_twice(workshop_ids, id)
    :negative_openings(id) => any workshop in workshops {
      workshop.id == id and workshop.openings < 0
    }
    :unknown_workshop(by, id) => not workshop_ids.has(id)
      and any applicant in applicants { applicant.id == by and ids_in(applicant.ranking).has(id) }
    :unknown_applicant(by, id) => not applicant_ids.has(id)
      and any workshop in workshops { workshop.id == by and ids_in(workshop.ranking).has(id) }
    :workshop_listed_twice(by, id) => any applicant in applicants {
      applicant.id == by and has_twice(ids_in(applicant.ranking), id)
    }
    :applicant_listed_twice(by, id) => any workshop in workshops {
      workshop.id == by and has_twice(ids_in(workshop.ranking), id)
    }
    // A first round has no promises or withdrawals.
    else => false
  }
}

pub spec fn is_valid_later(
  applicants: [Applicant],
  workshops: [Workshop],
  promises: [Promise],
  withdrawn: [Int],
) -> Bool {
  applicant_ids = applicants.map(applicant => applicant.id)
  workshop_ids = workshops.map(workshop => workshop.id)
  is_valid(applicants, workshops)
    and promises.all_distinct(promise => promise.applicant)
    and (every promise in promises {
      applicant_ids.has(promise.applicant) and workshop_ids.has(promise.workshop)
    })
    and withdrawn.all_distinct(id => id)
    and (every id in withdrawn { applicant_ids.has(id) })
    and signers_list_their_workshops(applicants, promises, withdrawn)
}

pub spec fn signers_list_their_workshops(
  applicants: [Applicant],
  promises: [Promise],
  withdrawn: [Int],
) -> Bool {
  every applicant in applicants {
    every promise in promises { not is_signed_but_not_listed(applicant, promise, withdrawn) }
  }
}

// The applicant has signed this promise and hasn't withdrawn, but doesn't list its workshop.
spec fn is_signed_but_not_listed(applicant: Applicant, promise: Promise, withdrawn: [Int]) -> Bool {
  promise.signed
    and promise.applicant == applicant.id
    and not withdrawn.has(applicant.id)
    and every choice in applicant.ranking { choice.id != promise.workshop }
}

pub spec fn has_later_mistake(
  applicants: [Applicant],
  workshops: [Workshop],
  promises: [Promise],
  withdrawn: [Int],
  problem: Problem,
) -> Bool {
  applicant_ids = applicants.map(applicant => applicant.id)
  workshop_ids = workshops.map(workshop => workshop.id)
  match problem {
    :unknown_promised_applicant(id, at) => not applicant_ids.has(id)
      and any promise in promises { promise.applicant == id and promise.workshop == at }
    :unknown_promised_workshop(to, id) => not workshop_ids.has(id)
      and any promise in promises { promise.applicant == to and promise.workshop == id }
    :promised_twice(id) => has_twice(promises.map(promise => promise.applicant), id)
    :unknown_withdrawal(id) => withdrawn.has(id) and not applicant_ids.has(id)
    :withdrawn_twice(id) => has_twice(withdrawn, id)
    :signed_but_not_listed(id, at) => any applicant in applicants {
      applicant.id == id and any promise in promises {
        promise.workshop == at and is_signed_but_not_listed(applicant, promise, withdrawn)
      }
    }
    else => has_mistake(applicants, workshops, problem)
  }
}

spec fn ids_in(ranking: [Choice]) -> [Int] { ranking.map(choice => choice.id) }

spec fn has_twice(ids: [Int], id: Int) -> Bool {
  any at, later in ids { later == id and ids[..at].has(id) }
}

// A valid round is valid in any order.
pub proof fn stays_valid(
  applicants: [Applicant],
  workshops: [Workshop],
  other_applicants: [Applicant],
  other_workshops: [Workshop],
) {
  require is_permutation(applicants, other_applicants), is_permutation(workshops, other_workshops)
  require is_valid(applicants, workshops)
  claim is_valid(other_applicants, other_workshops)

  permutation_distinct(applicants, other_applicants, applicant => applicant.id)
  permutation_distinct(workshops, other_workshops, workshop => workshop.id)
  permutation_has_same_items(applicants, other_applicants)
  permutation_has_same_items(workshops, other_workshops)
}

// Fails with the first mistake that it finds.
pub fn check(applicants: [Applicant], workshops: [Workshop]) fails Problem {
  claim succeeds == is_valid(applicants, workshops)
  claim if fails Problem(problem) { has_mistake(applicants, workshops, problem) }
  claim never panics

  applicant_ids = applicants.map(applicant => applicant.id)
  workshop_ids = workshops.map(workshop => workshop.id)
  if first_repeat(applicant_ids) is some(id) { fail :duplicate_applicant(id) }
  if first_repeat(workshop_ids) is some(id) { fail :duplicate_workshop(id) }

  known_workshops = Set.of(workshop_ids)
  for at, applicant in applicants {
    // The prover can find this and the next loop's invariant, but only by a long search.
    invariant every i in 0..at { is_sound(applicants[i].ranking, workshop_ids) }

    if first_flaw(applicant.ranking, known_workshops) is some(flaw) {
      fail match flaw {
        :unknown(listed) => :unknown_workshop(applicant.id, listed)
        :twice(listed) => :workshop_listed_twice(applicant.id, listed)
      }
    }
  }

  known_applicants = Set.of(applicant_ids)
  for at, workshop in workshops {
    invariant every i in 0..at {
      workshops[i].openings >= 0 and is_sound(workshops[i].ranking, applicant_ids)
    }

    if workshop.openings < 0 { fail :negative_openings(workshop.id) }
    if first_flaw(workshop.ranking, known_applicants) is some(flaw) {
      fail match flaw {
        :unknown(listed) => :unknown_applicant(workshop.id, listed)
        :twice(listed) => :applicant_listed_twice(workshop.id, listed)
      }
    }
  }
}

// Like `check`, for a later round. Those who have withdrawn are checked with everyone else.
pub fn check_later(
  applicants: [Applicant],
  workshops: [Workshop],
  promises: [Promise],
  withdrawn: [Int],
) fails Problem {
  claim succeeds == is_valid_later(applicants, workshops, promises, withdrawn)
  claim if fails Problem(problem) {
    has_later_mistake(applicants, workshops, promises, withdrawn, problem)
  }

  claim never panics

  check(applicants, workshops)

  known_applicants = Set.of(applicants.map(applicant => applicant.id))
  known_workshops = Set.of(workshops.map(workshop => workshop.id))
  for promise in promises {
    Promise { applicant, workshop, signed: _ } = promise
    if not known_applicants.has(applicant) { fail :unknown_promised_applicant(applicant, workshop) }
    if not known_workshops.has(workshop) { fail :unknown_promised_workshop(applicant, workshop) }
  }

  promised = promises.map(promise => promise.applicant)
  if first_repeat(promised) is some(id) { fail :promised_twice(id) }

  for id in withdrawn {
    if not known_applicants.has(id) { fail :unknown_withdrawal(id) }
  }

  if first_repeat(withdrawn) is some(id) { fail :withdrawn_twice(id) }

  // This comes last, since another mistake, such as a mistyped ID, may be its cause.
  check_signers(applicants, promises, withdrawn)
}

// If a signer doesn't list their workshop, nobody can tell whether the mark or the ranking is
// wrong.
fn check_signers(applicants: [Applicant], promises: [Promise], withdrawn: [Int]) fails Problem {
  proved require promises.all_distinct(promise => promise.applicant)
  claim succeeds == signers_list_their_workshops(applicants, promises, withdrawn)
  claim if fails Problem(problem) {
    problem is :signed_but_not_listed(id, at) and any applicant in applicants {
      applicant.id == id and any promise in promises {
        promise.workshop == at and is_signed_but_not_listed(applicant, promise, withdrawn)
      }
    }
  }

  claim never panics

  gone = Set.of(withdrawn)
  promise_of = promises_by_applicant(promises)
  for applicant in applicants {
    promise = promise_of.get(applicant.id) else continue
    if promise.signed
        and not gone.has(applicant.id)
        and not applicant.ranking.any(choice => choice.id == promise.workshop) {
      fail :signed_but_not_listed(applicant.id, promise.workshop)
    }
  }
}

pub fn applicants_by_id(applicants: [Applicant]) -> List<Applicant> {
  claim is_permutation(applicants, result)

  applicants.sorted_by(applicant => applicant.id)
}

pub fn workshops_by_id(workshops: [Workshop]) -> List<Workshop> {
  claim is_permutation(workshops, result)

  workshops.sorted_by(workshop => workshop.id)
}

// Finds an applicant's promise without a search.
pub fn promises_by_applicant(promises: [Promise]) -> Map<Int, Promise> {
  proved require promises.all_distinct(promise => promise.applicant)
  claim every id: Int {
    result.get(id) == promises.first_where(promise => promise.applicant == id)
  }

  Map.of(promises, promise => (promise.applicant, promise))
}

type Flaw = unknown(Int) | twice(Int)

fn first_flaw(ranking: [Choice], known: Set<Int>) -> Flaw? {
  claim (result is none)
    == (ranking.all_distinct(choice => choice.id)
      and every choice in ranking { known.has(choice.id) })
  claim if result is some(:unknown(id)) { ids_in(ranking).has(id) and not known.has(id) }
  claim if result is some(:twice(id)) { has_twice(ids_in(ranking), id) }

  if ranking.first_where(choice => not known.has(choice.id)) is some(choice) {
    return :unknown(choice.id)
  }

  :twice(try first_repeat(ranking.map(choice => choice.id)))
}

fn first_repeat(ids: [Int]) -> Int? {
  claim (result is none) == ids.all_distinct(id => id)
  claim if result is some(id) { has_twice(ids, id) }

  var seen = Set<Int>()
  for at, id in ids {
    invariant every other: Int { seen.has(other) == ids[..at].has(other) }

    if seen.has(id) { return id }
    seen.add(id)
  }

  none
}
