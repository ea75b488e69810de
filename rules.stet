// What an outcome has to be like, in terms of the IDs and rankings that the caller handed in.
// Only claims use this, and it knows nothing of how the outcome was found.
//
// Section 1 has the common terms. Sections 2 to 6 are the rules of every round, and 7 to 9 add
// those of a later one. A term that serves one rule comes just after it.

part proofs/alike, proofs/later, proofs/promises, proofs/signing, proofs/unique

import ./draw
import ./outcome { Change, ChangeKind, Miss, Outcome, Placement, Reason, Vacancy, explain }
import ./rankings { Applicant, Choice, Promise, Workshop }

// ---- 1. A round, and how to read it ----

// A round, with its lists in any order. A first round has no promises.
pub spec data Listing { applicants: [Applicant], workshops: [Workshop], promises: [Promise] }

// The rank that a ranking gives an ID, or none if it isn't listed.
pub spec fn rank_in(ranking: [Choice], id: Int) -> Int? {
  opaque

  claim (result is none) == every choice in ranking { choice.id != id }
  claim result is none or any choice in ranking { choice.id == id and choice.rank == result }

  ranking.first_where(choice => choice.id == id)?.rank
}

// Whoever made this ranking listed `id`, and would strictly rather have it than `other`.
pub spec fn prefers(ranking: [Choice], id: Int, other: Int?) -> Bool {
  rank = rank_in(ranking, id) else return false
  other_id = other else return true
  other_rank = rank_in(ranking, other_id) else return true
  rank < other_rank
}

// The workshop that an applicant was promised, or none.
pub spec fn promised_to(promises: [Promise], id: Int) -> Int? {
  opaque

  claim (result is none) == every promise in promises { promise.applicant != id }
  claim result is none
    or any promise in promises { promise.applicant == id and promise.workshop == result }

  promises.first_where(promise => promise.applicant == id)?.workshop
}

// This is false for someone whom the workshop promised a place, so they sort first by it.
pub spec fn lacks_promise(promises: [Promise], applicant: Int, workshop: Int) -> Bool {
  promised_to(promises, applicant) != workshop
}

pub spec fn seats_taken(workshop: Int, placements: [Placement]) -> Int {
  placements.count(placement => placement.workshop == workshop)
}

// Where an applicant goes, or none if they weren't placed or have withdrawn.
pub spec fn place_of(placements: [Placement], id: Int) -> Int? {
  placement = try placements.first_where(placement => placement.applicant == id)
  placement.workshop
}

// ---- 2. The main rule: the placements are stable ----

// No applicant would rather be at a workshop that would gladly take them.
pub spec fn is_stable(round: Listing, placements: [Placement]) -> Bool {
  every applicant in round.applicants {
    every placement in placements {
      every workshop in round.workshops {
        if placement.applicant == applicant.id
            and prefers(applicant.ranking, workshop.id, placement.workshop) {
          not would_take(workshop, applicant.id, placements, round.promises)
        }
      }
    }
  }
}

// The workshop would gladly take the applicant, into an empty seat or over someone that it got.
pub spec fn would_take(
  workshop: Workshop,
  applicant: Int,
  placements: [Placement],
  promises: [Promise],
) -> Bool {
  rank_in(workshop.ranking, applicant) is not none
    and (seats_taken(workshop.id, placements) < workshop.openings or any other in placements {
      other.workshop == workshop.id and takes_before(workshop, applicant, other.applicant, promises)
    })
}

// A workshop takes those it promised before anyone else, and goes by its ranking within each group.
pub spec fn takes_before(workshop: Workshop, id: Int, other: Int, promises: [Promise]) -> Bool {
  rank = rank_in(workshop.ranking, id) else return false
  other_rank = rank_in(workshop.ranking, other) else return true
  (lacks_promise(promises, id, workshop.id), rank)
    < (lacks_promise(promises, other, workshop.id), other_rank)
}

// ---- 3. Places and seats ----

// There's exactly one placement for each applicant, in order of ID.
pub spec fn covers_everyone(round: Listing, placements: [Placement]) -> Bool {
  placements.size == round.applicants.size
    and (every applicant in round.applicants {
      any placement in placements { placement.applicant == applicant.id }
    })
    and every j in 0..placements.size {
      every i in 0..j { placements[i].applicant < placements[j].applicant }
    }
}

// Nobody is placed unless both sides listed each other.
pub spec fn is_mutual(round: Listing, placements: [Placement]) -> Bool {
  every placement in placements {
    if placement.workshop is some(got) {
      (any applicant in round.applicants {
        applicant.id == placement.applicant and rank_in(applicant.ranking, got) is not none
      })
        and any workshop in round.workshops {
          workshop.id == got and rank_in(workshop.ranking, placement.applicant) is not none
        }
    }
  }
}

// No workshop gets more apprentices than it asked for.
pub spec fn is_within_openings(round: Listing, placements: [Placement]) -> Bool {
  every workshop in round.workshops { seats_taken(workshop.id, placements) <= workshop.openings }
}

// Each workshop with seats left is listed once, in order of ID, with the right number.
pub spec fn reports_vacancies(
  round: Listing,
  placements: [Placement],
  vacancies: [Vacancy],
) -> Bool {
  (every workshop in round.workshops {
    seats_taken(workshop.id, placements) == workshop.openings
      or any vacancy in vacancies { vacancy.workshop == workshop.id }
  })
    and (every vacancy in vacancies {
      vacancy.seats > 0 and any workshop in round.workshops {
        workshop.id == vacancy.workshop
          and seats_taken(workshop.id, placements) + vacancy.seats == workshop.openings
      }
    })
    and every j in 0..vacancies.size {
      every i in 0..j { vacancies[i].workshop < vacancies[j].workshop }
    }
}

// ---- 4. The draw, and the best stable place ----

// The draw settles both sides' ties: the placements are stable even if winning it counts as being
// preferred.
pub spec fn is_stable_after_draw(round: Listing, placements: [Placement], seed: u64) -> Bool {
  every applicant in round.applicants {
    every placement in placements {
      every workshop in round.workshops {
        if placement.applicant == applicant.id
            and applicant_prefers(
              applicant,
              workshop.id,
              placement.workshop,
              promised_to(round.promises, applicant.id),
              seed,
            ) {
          not would_take_after_draw(workshop, applicant.id, placements, round.promises, seed)
        }
      }
    }
  }
}

// The applicant's preference once their ties are broken: by their promise, then the lower ticket
// and then the lower ID.
pub spec fn applicant_prefers(
  applicant: Applicant,
  id: Int,
  other: Int?,
  promised: Int?,
  seed: u64,
) -> Bool {
  rank = rank_in(applicant.ranking, id) else return false
  other_id = other else return true
  other_rank = rank_in(applicant.ranking, other_id) else return true
  (rank, promised != id, draw.workshop_ticket(seed, applicant.id, id), id)
    < (
      other_rank,
      promised != other_id,
      draw.workshop_ticket(seed, applicant.id, other_id),
      other_id,
    )
}

// Like `would_take`, but also over someone that the applicant ties with and beats in the draw.
pub spec fn would_take_after_draw(
  workshop: Workshop,
  applicant: Int,
  placements: [Placement],
  promises: [Promise],
  seed: u64,
) -> Bool {
  rank_in(workshop.ranking, applicant) is not none
    and (seats_taken(workshop.id, placements) < workshop.openings or any other in placements {
      other.workshop == workshop.id
        and workshop_prefers(workshop, applicant, other.applicant, promises, seed)
    })
}

// Like `takes_before`, with ties broken by the lower ticket and then the lower ID.
pub spec fn workshop_prefers(
  workshop: Workshop,
  id: Int,
  other: Int,
  promises: [Promise],
  seed: u64,
) -> Bool {
  rank = rank_in(workshop.ranking, id) else return false
  other_rank = rank_in(workshop.ranking, other) else return true
  (lacks_promise(promises, id, workshop.id), rank, draw.applicant_ticket(seed, id), id)
    < (
      lacks_promise(promises, other, workshop.id),
      other_rank,
      draw.applicant_ticket(seed, other),
      other,
    )
}

// Any other way to place the applicants.
pub spec data Alternative { placements: [Placement] }

// Each applicant gets the best place that any stable placements give them, once ties are broken.
pub spec fn is_best_for_applicants(round: Listing, placements: [Placement], seed: u64) -> Bool {
  opaque

  every other: Alternative {
    if is_allowed(round, other.placements, seed) {
      is_no_better(round, other.placements, placements, seed)
    }
  }
}

// The round could end with these placements, if it didn't matter which side proposes.
pub spec fn is_allowed(round: Listing, placements: [Placement], seed: u64) -> Bool {
  covers_everyone(round, placements)
    and is_mutual(round, placements)
    and is_within_openings(round, placements)
    and is_stable_after_draw(round, placements, seed)
}

// No applicant prefers their place in `others` to their place in `placements`.
pub spec fn is_no_better(
  round: Listing,
  others: [Placement],
  placements: [Placement],
  seed: u64,
) -> Bool {
  every applicant in round.applicants {
    every other in others {
      every placement in placements {
        if other.applicant == applicant.id
            and placement.applicant == applicant.id
            and other.workshop is some(id) {
          not applicant_prefers(
            applicant,
            id,
            placement.workshop,
            promised_to(round.promises, applicant.id),
            seed,
          )
        }
      }
    }
  }
}

// ---- 5. Misses and their reasons ----

// Each applicant hears about all the choices that they prefer to what they got, and no others.
pub spec fn explains_higher_choices(round: Listing, placements: [Placement]) -> Bool {
  every applicant in round.applicants {
    every placement in placements {
      if placement.applicant == applicant.id {
        every id: Int {
          prefers(applicant.ranking, id, placement.workshop)
            == any miss in placement.misses { miss.workshop == id }
        }
      }
    }
  }
}

// An applicant's misses are listed best first, and tied ones in order of ID. So none comes twice.
pub spec fn lists_misses_in_order(round: Listing, placements: [Placement]) -> Bool {
  every applicant in round.applicants {
    every placement in placements {
      if placement.applicant == applicant.id { are_in_order(placement.misses, applicant.ranking) }
    }
  }
}

pub spec fn are_in_order(misses: [Miss], ranking: [Choice]) -> Bool {
  every j in 0..misses.size {
    every i in 0..j {
      prefers(ranking, misses[i].workshop, misses[j].workshop)
        or (rank_in(ranking, misses[i].workshop) == rank_in(ranking, misses[j].workshop)
          and misses[i].workshop < misses[j].workshop)
    }
  }
}

// Each reason is true, and its wording depends on nothing else.
pub spec fn gives_true_reasons(round: Listing, placements: [Placement], seed: u64) -> Bool {
  every placement in placements {
    every miss in placement.misses {
      miss.explanation == explain(miss.reason) and every workshop in round.workshops {
        if workshop.id == miss.workshop {
          is_first_true_reason(
            miss.reason, placement.applicant, workshop, placements, round.promises, seed,
          )
        }
      }
    }
  }
}

// This is the first true reason why the workshop didn't take the applicant.
pub spec fn is_first_true_reason(
  reason: Reason,
  applicant: Int,
  workshop: Workshop,
  placements: [Placement],
  promises: [Promise],
  seed: u64,
) -> Bool {
  if workshop.openings == 0 { return reason is :no_openings }
  rank = rank_in(workshop.ranking, applicant) else return reason is :not_listed
  is_full = seats_taken(workshop.id, placements) == workshop.openings
  if lacks_promise(promises, applicant, workshop.id) and any other in placements {
    other.workshop == workshop.id
      and promised_to(promises, other.applicant) == workshop.id
      and not prefers(workshop.ranking, other.applicant, applicant)
  } {
    return is_full and reason is :promised
  }

  match reason {
    :no_openings | :not_listed | :promised => false
    :outranked => is_full and every other in placements {
      if other.workshop == workshop.id { prefers(workshop.ranking, other.applicant, applicant) }
    }
    :lost_draw => is_full
      and (any other in placements {
        other.workshop == workshop.id and rank_in(workshop.ranking, other.applicant) == rank
      })
      and every other in placements {
        if other.workshop == workshop.id
            and not prefers(workshop.ranking, other.applicant, applicant) {
          rank_in(workshop.ranking, other.applicant) == rank
            and draw.applicant_ticket(seed, other.applicant)
              <= draw.applicant_ticket(seed, applicant)
        }
      }
  }
}

// All three rules on misses.
pub spec fn is_explained(round: Listing, placements: [Placement], seed: u64) -> Bool {
  explains_higher_choices(round, placements)
    and lists_misses_in_order(round, placements)
    and gives_true_reasons(round, placements, seed)
}

// ---- 6. The rules of every round, together ----

// All that `place` claims of an outcome. `is_stable` follows from `is_stable_after_draw`.
pub spec fn keeps_every_rule(round: Listing, outcome: Outcome, seed: u64) -> Bool {
  is_allowed(round, outcome.placements, seed)
    and is_best_for_applicants(round, outcome.placements, seed)
    and is_explained(round, outcome.placements, seed)
    and reports_vacancies(round, outcome.placements, outcome.vacancies)
}

// ---- 7. Who competes in a later round, and for what ----

// What's left to decide in a later round. The rules of every round hold of this.
pub spec fn Listing.contest(self, withdrawn: [Int]) -> Listing {
  @without(withdrawn).after_signing()
}

// The round without those who have withdrawn. Rankings and promises may still name them.
pub spec fn Listing.without(self, withdrawn: [Int]) -> Listing {
  Listing { ..self, applicants: not_withdrawn(@applicants, withdrawn) }
}

pub spec fn not_withdrawn(applicants: [Applicant], withdrawn: [Int]) -> [Applicant] {
  applicants.filter(applicant => not withdrawn.has(applicant.id))
}

// The round without the choices that anyone turned down by signing.
pub spec fn Listing.after_signing(self) -> Listing {
  Listing { ..self, applicants: @applicants.map(applicant => after_signing(applicant, @promises)) }
}

// The applicant, with only the choices that they still want.
pub spec fn after_signing(applicant: Applicant, promises: [Promise]) -> Applicant {
  opaque

  claim result.id == applicant.id

  ranking =
    applicant.ranking.filter(choice => not has_turned_down(promises, applicant.id, choice.id))
  Applicant { id: applicant.id, ranking }
}

// The applicant has signed somewhere else.
pub spec fn has_turned_down(promises: [Promise], applicant: Int, workshop: Int) -> Bool {
  any promise in promises {
    promise.signed and promise.applicant == applicant and promise.workshop != workshop
  }
}

// ---- 8. Promises and signers ----

// Where a workshop has openings for all of its promises that still stand, each of those applicants
// keeps their place or gets one that they rank strictly higher. Here the round leaves out those who
// have withdrawn.
pub spec fn keeps_promises(round: Listing, placements: [Placement]) -> Bool {
  every workshop in round.workshops {
    standing = round.promises.filter(promise => still_stands(promise, round.applicants, workshop))
    standing.size > workshop.openings or every promise in standing {
      every applicant in round.applicants {
        every placement in placements {
          if applicant.id == promise.applicant and placement.applicant == promise.applicant {
            placement.workshop is some(got)
              and (got == workshop.id or prefers(applicant.ranking, got, workshop.id))
          }
        }
      }
    }
  }
}

// The applicant is still in the round, and they and the workshop still list each other.
pub spec fn still_stands(promise: Promise, applicants: [Applicant], workshop: Workshop) -> Bool {
  promise.workshop == workshop.id
    and rank_in(workshop.ranking, promise.applicant) is not none
    and any applicant in applicants {
      applicant.id == promise.applicant and rank_in(applicant.ranking, workshop.id) is not none
    }
}

// Someone who has signed isn't placed at any other workshop, and gets no miss for one.
pub spec fn moves_nobody_who_signed(round: Listing, placements: [Placement]) -> Bool {
  every promise in round.promises {
    every placement in placements {
      if promise.signed and placement.applicant == promise.applicant {
        (placement.workshop is none or placement.workshop == promise.workshop)
          and every miss in placement.misses { miss.workshop == promise.workshop }
      }
    }
  }
}

// Someone who has signed and is left unplaced hears why they lost that workshop.
pub spec fn tells_unplaced_signers_why(round: Listing, placements: [Placement]) -> Bool {
  every promise in round.promises {
    every placement in placements {
      if promise.signed
          and placement.applicant == promise.applicant
          and placement.workshop is none {
        any miss in placement.misses { miss.workshop == promise.workshop }
      }
    }
  }
}

// Someone who has signed is listed as having given up only if they've withdrawn.
pub spec fn signers_give_up_only_by_withdrawing(
  round: Listing,
  withdrawn: [Int],
  changes: [Change],
) -> Bool {
  every promise in round.promises {
    every change in changes {
      if promise.signed and change.applicant == promise.applicant and change.kind is :gave_up {
        withdrawn.has(promise.applicant)
      }
    }
  }
}

// ---- 9. Changes ----

// There's one change for each applicant whose place differs from their promise, in order of ID, and
// no other. Here the round includes those who have withdrawn.
pub spec fn lists_changes(
  round: Listing,
  withdrawn: [Int],
  placements: [Placement],
  changes: [Change],
) -> Bool {
  (every applicant in round.applicants {
    place_of(placements, applicant.id) == promised_to(round.promises, applicant.id)
      or any change in changes { change.applicant == applicant.id }
  })
    and (every change in changes {
      any applicant in round.applicants {
        is_change_of(change, applicant, round.promises, withdrawn, placements)
      }
    })
    and every j in 0..changes.size {
      every i in 0..j { changes[i].applicant < changes[j].applicant }
    }
}

// The change gives this applicant's promise, a place that differs from it, and the first true kind.
pub spec fn is_change_of(
  change: Change,
  applicant: Applicant,
  promises: [Promise],
  withdrawn: [Int],
  placements: [Placement],
) -> Bool {
  change.applicant == applicant.id
    and change.promised == promised_to(promises, applicant.id)
    and change.workshop == place_of(placements, applicant.id)
    and change.workshop != change.promised
    and change.kind == first_true_kind(
      applicant.ranking,
      withdrawn.has(applicant.id),
      change.promised,
      change.workshop,
    )
}

pub spec fn first_true_kind(
  ranking: [Choice],
  has_withdrawn: Bool,
  promised: Int?,
  got: Int?,
) -> ChangeKind {
  before = promised else return :newly_placed
  if has_withdrawn or rank_in(ranking, before) is none { return :gave_up }
  if got is some(after) and prefers(ranking, after, before) { :moved_up } else { :displaced }
}

// ---- 10. Two rounds that proved.stet compares ----

// The same round, with the sign-ups, the promises and the lines of each ranking in any order.
pub spec fn is_reordering(one: Listing, other: Listing) -> Bool {
  one.applicants.size == other.applicants.size
    and one.workshops.size == other.workshops.size
    and is_permutation(one.promises, other.promises)
    and (every applicant in one.applicants {
      any same in other.applicants {
        same.id == applicant.id and is_permutation(same.ranking, applicant.ranking)
      }
    })
    and every workshop in one.workshops {
      any same in other.workshops {
        same.id == workshop.id
          and same.openings == workshop.openings
          and is_permutation(same.ranking, workshop.ranking)
      }
    }
}

// `erased` is the round as it would be if these applicants had never applied, been ranked or been
// promised a place.
pub spec fn has_no_trace_of(withdrawn: [Int], round: Listing, erased: Listing) -> Bool {
  erased.applicants == not_withdrawn(round.applicants, withdrawn)
    and erased.promises == round.promises.filter(promise => not withdrawn.has(promise.applicant))
    and erased.workshops.size == round.workshops.size
    and every at, workshop in round.workshops {
      erased.workshops[at].id == workshop.id
        and erased.workshops[at].openings == workshop.openings
        and erased.workshops[at].ranking
          == workshop.ranking.filter(choice => not withdrawn.has(choice.id))
    }
}
