// What both sides hand in, and the mistakes that stop a round.

// One line of a ranking. A lower rank is better, and equal ranks are a tie.
pub data Choice { id: Int, rank: Int }

// An applicant, and the workshops that they would go to.
pub data Applicant { id: Int, ranking: List<Choice> }

// A workshop, and the applicants that it would take.
pub data Workshop { id: Int, openings: Int, ranking: List<Choice> }

// A mistake in the input. Guessing what was meant could cost someone a place.
pub type Problem =
  | duplicate_applicant(applicant: Int)
  | duplicate_workshop(workshop: Int)
  | negative_openings(workshop: Int)
  | unknown_workshop(applicant: Int, workshop: Int)
  | unknown_applicant(workshop: Int, applicant: Int)
  | workshop_listed_twice(applicant: Int, workshop: Int)
  | applicant_listed_twice(workshop: Int, applicant: Int)

Problem is Shown {
  fn text(self) -> Text {
    match self {
      :duplicate_applicant(id) => "two applicants have the ID {id}"
      :duplicate_workshop(id) => "two workshops have the ID {id}"
      :negative_openings(id) => "workshop {id} has a negative number of openings"
      :unknown_workshop(by, id) => "applicant {by} ranks workshop {id}, which isn't in this round"
      :unknown_applicant(by, id) => "workshop {by} ranks applicant {id}, who isn't in this round"
      :workshop_listed_twice(by, id) => "applicant {by} ranks workshop {id} twice"
      :applicant_listed_twice(by, id) => "workshop {by} ranks applicant {id} twice"
    }
  }
}

// The ranking names only IDs that are known, and none of them twice.
pub spec fn is_sound(ranking: [Choice], known: [Int]) -> Bool {
  ranking.all_distinct(choice => choice.id) and every choice in ranking { known.has(choice.id) }
}

pub spec fn is_valid(applicants: [Applicant], workshops: [Workshop]) -> Bool {
  applicant_ids = applicants.map(applicant => applicant.id)
  workshop_ids = workshops.map(workshop => workshop.id)
  applicants.all_distinct(applicant => applicant.id)
    and workshops.all_distinct(workshop => workshop.id)
    and (every applicant in applicants { is_sound(applicant.ranking, workshop_ids) })
    and (every workshop in workshops { is_sound(workshop.ranking, applicant_ids) })
    and (every workshop in workshops { workshop.openings >= 0 })
}

// The round really has this mistake, at the IDs that it names.
pub spec fn has_mistake(applicants: [Applicant], workshops: [Workshop], problem: Problem) -> Bool {
  applicant_ids = applicants.map(applicant => applicant.id)
  workshop_ids = workshops.map(workshop => workshop.id)
  match problem {
    :duplicate_applicant(id) => has_twice(applicant_ids, id)
    :duplicate_workshop(id) => has_twice(workshop_ids, id)
    :negative_openings(id) => any workshop in workshops {
      workshop.id == id and workshop.openings < 0
    }
    :unknown_workshop(by, id) => not workshop_ids.has(id)
      and any applicant in applicants { applicant.id == by and ids_in(applicant.ranking).has(id) }
    :unknown_applicant(by, id) => not applicant_ids.has(id)
      and any workshop in workshops { workshop.id == by and ids_in(workshop.ranking).has(id) }
    :workshop_listed_twice(by, id) => any applicant in applicants {
      applicant.id == by and has_twice(ids_in(applicant.ranking), id)
    }
    :applicant_listed_twice(by, id) => any workshop in workshops {
      workshop.id == by and has_twice(ids_in(workshop.ranking), id)
    }
  }
}

spec fn ids_in(ranking: [Choice]) -> [Int] { ranking.map(choice => choice.id) }

spec fn has_twice(ids: [Int], id: Int) -> Bool {
  any at, later in ids { later == id and ids[..at].has(id) }
}

// A valid round is valid in any order.
pub proof fn stays_valid(
  applicants: [Applicant],
  workshops: [Workshop],
  other_applicants: [Applicant],
  other_workshops: [Workshop],
) {
  require is_permutation(applicants, other_applicants), is_permutation(workshops, other_workshops)
  require is_valid(applicants, workshops)
  claim is_valid(other_applicants, other_workshops)

  permutation_distinct(applicants, other_applicants, applicant => applicant.id)
  permutation_distinct(workshops, other_workshops, workshop => workshop.id)
  permutation_has_same_items(applicants, other_applicants)
  permutation_has_same_items(workshops, other_workshops)
}

// Fails with the first mistake that it finds.
pub fn check(applicants: [Applicant], workshops: [Workshop]) fails Problem {
  claim succeeds == is_valid(applicants, workshops)
  claim if fails Problem(problem) { has_mistake(applicants, workshops, problem) }
  claim never panics

  applicant_ids = applicants.map(applicant => applicant.id)
  workshop_ids = workshops.map(workshop => workshop.id)
  if first_repeat(applicant_ids) is some(id) { fail :duplicate_applicant(id) }
  if first_repeat(workshop_ids) is some(id) { fail :duplicate_workshop(id) }

  known_workshops = Set.of(workshop_ids)
  for at, applicant in applicants {
    // The prover can find this and the next loop's invariant, but only by a long search.
    invariant every i in 0..at { is_sound(applicants[i].ranking, workshop_ids) }

    if first_flaw(applicant.ranking, known_workshops) is some(flaw) {
      fail match flaw {
        :unknown(listed) => :unknown_workshop(applicant.id, listed)
        :twice(listed) => :workshop_listed_twice(applicant.id, listed)
      }
    }
  }

  known_applicants = Set.of(applicant_ids)
  for at, workshop in workshops {
    invariant every i in 0..at {
      workshops[i].openings >= 0 and is_sound(workshops[i].ranking, applicant_ids)
    }

    if workshop.openings < 0 { fail :negative_openings(workshop.id) }
    if first_flaw(workshop.ranking, known_applicants) is some(flaw) {
      fail match flaw {
        :unknown(listed) => :unknown_applicant(workshop.id, listed)
        :twice(listed) => :applicant_listed_twice(workshop.id, listed)
      }
    }
  }
}

pub fn applicants_by_id(applicants: [Applicant]) -> List<Applicant> {
  claim is_permutation(applicants, result)

  applicants.sorted_by(applicant => applicant.id)
}

pub fn workshops_by_id(workshops: [Workshop]) -> List<Workshop> {
  claim is_permutation(workshops, result)

  workshops.sorted_by(workshop => workshop.id)
}

type Flaw = unknown(Int) | twice(Int)

fn first_flaw(ranking: [Choice], known: Set<Int>) -> Flaw? {
  claim (result is none)
    == (ranking.all_distinct(choice => choice.id)
      and every choice in ranking { known.has(choice.id) })
  claim if result is some(:unknown(id)) { ids_in(ranking).has(id) and not known.has(id) }
  claim if result is some(:twice(id)) { has_twice(ids_in(ranking), id) }

  if ranking.first_where(choice => not known.has(choice.id)) is some(choice) {
    return :unknown(choice.id)
  }

  :twice(try first_repeat(ranking.map(choice => choice.id)))
}

fn first_repeat(ids: [Int]) -> Int? {
  claim (result is none) == ids.all_distinct(id => id)
  claim if result is some(id) { has_twice(ids, id) }

  var seen = Set<Int>()
  for at, id in ids {
    invariant every other: Int { seen.has(other) == ids[..at].has(other) }

    if seen.has(id) { return id }
    seen.add(id)
  }

  none
}
