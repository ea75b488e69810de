// What a round gives back.

pub data Outcome {
  // One for each applicant, in order of ID.
  placements: List<Placement>,
  // One for each workshop that has seats left, in order of ID.
  vacancies: List<Vacancy>,
}

// What a later round gives back.
pub data LaterOutcome {
  // Those who have withdrawn have no entry among its placements.
  outcome: Outcome,
  // One for each applicant whose place differs from their promise, withdrawn or not, in order of
  // ID.
  changes: List<Change>,
}

// Where one applicant goes, and why they don't go anywhere better.
pub data Placement {
  applicant: Int,
  // This is none if they weren't placed.
  workshop: Int?,
  // The choices that they ranked higher, or all of them if they weren't placed. The best is first.
  // Those that they turned down by signing are left out.
  misses: List<Miss>,
}

// A choice that fell through. The applicant gets to see this, so it mustn't hold another applicant,
// a rank or a count of proposals.
pub data Miss {
  workshop: Int,
  reason: Reason,
  // The reason as a sentence for the applicant's letter, to follow the workshop's name.
  explanation: Text,
}

// Why a choice fell through. If several reasons are true, the first is given.
pub type Reason =
  // The workshop asked for no apprentices.
  | no_openings
  // The applicant isn't in the workshop's ranking.
  | not_listed
  // The applicant has no promise there, and the workshop got someone whom it had promised and
  // doesn't rank above the applicant. Only a later round gives this.
  | promised
  // The workshop is full, and ranked everyone that it got above the applicant.
  | outranked
  // The workshop is full, and the applicant tied with someone who got in by the draw.
  | lost_draw

pub table explain(reason: Reason) -> Str {
  :no_openings => "This workshop had no openings this time."
  :not_listed  => "A placement needs both sides to list each other, and this workshop didn't list you."
  :promised    => "This workshop is full, and had already promised a seat to someone else."
  :outranked   => "This workshop listed you, but its seats went to applicants it preferred."
  :lost_draw   => "You tied for a seat at this workshop, and the draw went to someone else."
}

// A workshop's unfilled seats.
pub data Vacancy { workshop: Int, seats: Int }

// Someone who needs a new letter.
pub data Change {
  applicant: Int,
  // This is none if they had no promise.
  promised: Int?,
  // Where they go now, or none if they weren't placed or have withdrawn.
  workshop: Int?,
  kind: ChangeKind,
}

// How a place differs from the promise. If several kinds are true, the first is given.
pub type ChangeKind =
  // They had no promise.
  | newly_placed
  // They withdrew, or no longer list the promised workshop.
  | gave_up
  // They rank the new workshop strictly higher.
  | moved_up
  // Anything else.
  | displaced
