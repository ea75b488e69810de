// What stays true of a round when those who have signed lose their other choices.

part of rules

proof fn signing_keeps_ranks(applicant: Applicant, promises: [Promise]) {
  require applicant.ranking.all_distinct(choice => choice.id)
  claim every id: Int {
    rank_in(after_signing(applicant, promises).ranking, id)
      == if has_turned_down(promises, applicant.id, id) {
        none
      } else {
        rank_in(applicant.ranking, id)
      }
  }
}

pub proof fn signing_stays_decidable(round: Listing) {
  require rankings.can_be_decided(round.applicants, round.workshops)
  claim rankings.can_be_decided(round.after_signing().applicants, round.workshops)

  known = round.workshops.map(workshop => workshop.id)
  prove every applicant in round.applicants {
    rankings.is_sound(after_signing(applicant, round.promises).ranking, known)
  }
}

pub proof fn signing_stays_alike(one: Listing, other: Listing) {
  require are_alike(one, other)
  require every applicant in one.applicants { applicant.ranking.all_distinct(choice => choice.id) }
  require every applicant in other.applicants {
    applicant.ranking.all_distinct(choice => choice.id)
  }

  require every applicant in one.applicants {
    every id: Int {
      has_turned_down(one.promises, applicant.id, id)
        == has_turned_down(other.promises, applicant.id, id)
    }
  }

  claim are_alike(one.after_signing(), other.after_signing())

  prove every applicant in one.applicants {
    every same in other.applicants {
      if applicant.id == same.id and rank_alike(applicant.ranking, same.ranking) {
        rank_alike(
          after_signing(applicant, one.promises).ranking,
          after_signing(same, other.promises).ranking,
        )
      }
    }
  } by {
    signing_keeps_ranks(applicant, one.promises)
    signing_keeps_ranks(same, other.promises)
  }
}

// Nobody turns down the workshop that promised them, so the same promises still stand.
proof fn signing_keeps_promises(round: Listing, placements: [Placement]) {
  spec signed = round.after_signing()

  require rankings.can_be_decided(round.applicants, round.workshops)
  require round.promises.all_distinct(promise => promise.applicant)
  require keeps_promises(signed, placements)

  claim keeps_promises(round, placements)

  prove every applicant in round.applicants {
    every id: Int {
      rank_in(after_signing(applicant, round.promises).ranking, id)
        == if has_turned_down(round.promises, applicant.id, id) {
          none
        } else {
          rank_in(applicant.ranking, id)
        }
    }
  }

  prove every workshop in round.workshops {
    round.promises.filter(promise => still_stands(promise, round.applicants, workshop))
      == round.promises.filter(promise => still_stands(promise, signed.applicants, workshop))
  } by {
    filter_same(
      round.promises,
      promise => still_stands(promise, round.applicants, workshop),
      promise => still_stands(promise, signed.applicants, workshop),
    )
  }
}

pub proof fn unsigned_rankings_stay_whole(round: Listing) {
  require every promise in round.promises { not promise.signed }
  claim round.after_signing().applicants == round.applicants
}

// Places and misses come only from the choices that an applicant still wants.
proof fn signing_stops_moves(round: Listing, placements: [Placement]) {
  spec contest = round.after_signing()

  require rankings.can_be_decided(round.applicants, round.workshops)
  require covers_everyone(contest, placements), is_mutual(contest, placements)
  require explains_higher_choices(contest, placements)

  claim moves_nobody_who_signed(round, placements)

  places_only_applicants(contest, placements)
  prove every at, applicant in contest.applicants {
    every id: Int {
      if has_turned_down(round.promises, applicant.id, id) {
        rank_in(applicant.ranking, id) is none
      }
    }
  } by {
    signing_keeps_ranks(round.applicants[at], round.promises)
  }

  prove every applicant in contest.applicants {
    every placement in placements {
      if placement.applicant == applicant.id {
        every miss in placement.misses {
          prefers(applicant.ranking, miss.workshop, placement.workshop)
        }
      }
    }
  }
}

// A signer still wants their workshop, so if they're unplaced it's a choice that fell through.
proof fn signing_leaves_a_reason(round: Listing, withdrawn: [Int], placements: [Placement]) {
  spec contest = round.contest(withdrawn)

  require rankings.is_valid_later(round.applicants, round.workshops, round.promises, withdrawn)
  require covers_everyone(contest, placements), explains_higher_choices(contest, placements)

  claim tells_unplaced_signers_why(round, placements)

  places_only_applicants(contest, placements)
  prove every at, applicant in contest.applicants {
    every promise in round.promises {
      if promise.signed and promise.applicant == applicant.id {
        prefers(applicant.ranking, promise.workshop, none)
      }
    }
  } by {
    signing_keeps_ranks(round.without(withdrawn).applicants[at], round.promises)
  }
}

// The only workshop that they could miss is the one that they got.
pub proof fn staying_leaves_no_misses(round: Listing, promise: Promise, placements: [Placement]) {
  require promise.signed, round.promises.has(promise)
  require any applicant in round.applicants { applicant.id == promise.applicant }
  require explains_higher_choices(round, placements), moves_nobody_who_signed(round, placements)
  claim every placement in placements {
    if placement.applicant == promise.applicant and placement.workshop == promise.workshop {
      placement.misses.is_empty()
    }
  } by {
    prove if placement.misses.size > 0 { placement.misses[0].workshop == promise.workshop }
  }
}
