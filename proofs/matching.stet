// Why no applicant is ever turned down by a workshop that a stable assignment could give them.

part of matching

// This is Gale and Shapley's argument. The workshop is full of applicants that it prefers, and the
// rival gives none of them a better choice. So if the rival seated the refused applicant here, it
// would have to seat all of those here too, which is one too many.
proof fn rival_has_no_room(
  before: [Size],
  after: Matching,
  refused: Int,
  proposals: [List<Proposal>],
  openings: [Int],
  rival: Rival,
) {
  require after.is_sound(proposals, openings), has_one_more(before, after.refusals, refused)
  require after.workshop_of[refused] is none
  require rival.is_fair(proposals, openings), rival.avoids(before, proposals)
  claim rival.workshop_of[refused] != proposals[refused][before[refused]].workshop

  Proposal { workshop, standing } = proposals[refused][before[refused]]
  seats = after.seats[workshop]

  // The workshop is full of applicants that it prefers.
  prove is_closed_to(seats, openings[workshop], standing, refused)

  // Anyone seated here that the rival left out would be wanting, and would beat the refused one.
  prove if rival.workshop_of[refused] == workshop {
    every seat in seats { rival.workshop_of[seat.applicant] == workshop }
  }
}

proof fn refusal_is_forced(
  before: [Size],
  after: Matching,
  refused: Int,
  proposals: [List<Proposal>],
  openings: [Int],
) {
  require after.is_sound(proposals, openings), has_one_more(before, after.refusals, refused)
  require after.workshop_of[refused] is none, are_forced(before, proposals, openings)
  claim are_forced(after.refusals, proposals, openings)

  prove every rival: Rival {
    if rival.is_fair(proposals, openings) { rival.avoids(after.refusals, proposals) }
  } by {
    rival_has_no_room(before, after, refused, proposals, openings, rival)
  }
}
