// What a round gives back.

pub data Outcome {
  // One for each applicant, in order of ID.
  placements: List<Placement>,
  // One for each workshop that has seats left, in order of ID.
  vacancies: List<Vacancy>,
}

// Where one applicant goes. The workshop is none if they weren't placed.
pub data Placement { applicant: Int, workshop: Int? }

// A workshop's unfilled seats.
pub data Vacancy { workshop: Int, seats: Int }
