// Why no applicant is ever turned down by a workshop that a stable assignment could give them.

part of matching

// This is Gale and Shapley's argument. The workshop is full of applicants that it prefers, and the
// rival gives none of them a better choice. So if the rival seated the refused applicant here, it
// would have to seat all of those here too, which is one too many.
proof fn rival_has_no_room(
  before: [Size],
  after: Matching,
  refused: Int,
  proposals: [List<Proposal>],
  openings: [Int],
  rival: Rival,
) {
  require after.is_sound(proposals, openings), has_one_more(before, after.refusals, refused)
  require after.workshop_of[refused] is none
  require rival.is_fair(proposals, openings), rival.avoids(before, proposals)
  claim rival.workshop_of[refused] != proposals[refused][before[refused]].workshop

  Proposal { workshop, standing } = proposals[refused][before[refused]]
  seats = after.seats[workshop]
  prove is_closed_to(seats, openings[workshop], standing, refused)
  if rival.workshop_of[refused] == workshop {
    prove every seat in seats { rival.workshop_of[seat.applicant] == workshop } by {
      prove seat.applicant != refused
      prove rival.takes_over(proposals, workshop, seat.standing, seat.applicant)
      prove not rival.leaves_wanting(proposals, seat.applicant, before[seat.applicant])
    }

    seats_are_counted(rival.workshop_of.with_item_at(refused, none), workshop, seats)
  }
}

proof fn seats_are_counted(workshop_of: [Int?], workshop: Int, seats: [Seat]) {
  require seats.all_distinct(seat => seat.applicant)
  require every seat in seats {
    seat.applicant < workshop_of.size and workshop_of[seat.applicant] == workshop
  }

  claim seats.size <= workshop_of.count(got => got == workshop)
  decreases seats.size

  if seats.last() is some(last) {
    others = workshop_of.with_item_at(last.applicant, none)
    seats_are_counted(others, workshop, seats[..seats.size - 1])
  }
}

proof fn refusal_is_forced(
  before: [Size],
  after: Matching,
  refused: Int,
  proposals: [List<Proposal>],
  openings: [Int],
) {
  require after.is_sound(proposals, openings), has_one_more(before, after.refusals, refused)
  require after.workshop_of[refused] is none, are_forced(before, proposals, openings)
  claim are_forced(after.refusals, proposals, openings)

  prove every rival: Rival {
    if rival.is_fair(proposals, openings) { rival.avoids(after.refusals, proposals) }
  } by {
    rival_has_no_room(before, after, refused, proposals, openings, rival)
  }
}
