package main

// Makes each round's promises from the round before. A service can copy this file as it is.

import (
	"slices"

	"stet/placements"
)

// The coordinator says who has signed, and at which workshop.
type signature struct{ applicant, workshop int }

// One round's placements are the next one's promises. A signature counts only while its holder's
// promise is at that workshop, so old ones can stay on the list.
func promisesOf(outcome placements.Outcome, signatures []signature) (promises []placements.Promise) {
	for _, placement := range outcome.Placements {
		if placement.Workshop != nil {
			promises = append(promises, placements.Promise{
				Applicant: placement.Applicant,
				Workshop:  *placement.Workshop,
				Signed:    slices.Contains(signatures, signature{placement.Applicant, *placement.Workshop}),
			})
		}
	}
	return promises
}
