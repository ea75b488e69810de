package main

// Makes up springs of a real size and larger, for the other tests to run.

import (
	"maps"
	"math/rand"
	"slices"
	"testing"

	"stet/placements"
)

type spring struct {
	applicants []placements.Applicant
	workshops  []placements.Workshop
	// Only a later round has these. They go by the applicant's ID.
	promised  map[int]int
	signed    map[int]bool
	withdrawn map[int]bool
}

// Each applicant lists `listed` workshops, and each of those lists nine in ten of them back.
// There are few ranks, so ties are common. An ID is also a position in its slice.
func madeUpSpring(applicantCount, workshopCount, listed int) spring {
	random := rand.New(rand.NewSource(1))
	var s spring
	for id := range workshopCount {
		openings := random.Intn(2*applicantCount/workshopCount + 1)
		s.workshops = append(s.workshops, placements.Workshop{ID: id, Openings: openings})
	}
	for id := range applicantCount {
		applicant := placements.Applicant{ID: id}
		for _, chosen := range random.Perm(workshopCount)[:listed] {
			applicant.Ranking = append(applicant.Ranking, placements.Choice{ID: chosen, Rank: random.Intn(listed)})
			if workshop := &s.workshops[chosen]; random.Intn(10) > 0 {
				workshop.Ranking = append(workshop.Ranking, placements.Choice{ID: id, Rank: random.Intn(5)})
			}
		}
		s.applicants = append(s.applicants, applicant)
	}
	return s
}

func (s spring) place(t testing.TB, seed uint64) placements.Outcome {
	outcome, err := placements.Place(s.applicants, s.workshops, seed)
	if err != nil {
		t.Error(err)
	}
	return outcome
}

func rankIn(list ranking, id int) (rank int, listed bool) {
	at := slices.IndexFunc(list, func(choice placements.Choice) bool { return choice.ID == id })
	if at < 0 {
		return 0, false
	}
	return list[at].Rank, true
}

// Spreads the IDs and ranks over all the integers, so that an ID isn't a position, the sign-ups
// aren't in order of ID, and subtracting two ranks can overflow.
func (s spring) scattered() spring {
	scatter := func(n int) int { return n * 0x61c8864680b583eb } // It's odd, so numbers stay distinct.
	scatterAll := func(list ranking) {
		for at, choice := range list {
			list[at] = placements.Choice{ID: scatter(choice.ID), Rank: scatter(choice.Rank)}
		}
	}
	for at := range s.applicants {
		s.applicants[at].ID = scatter(s.applicants[at].ID)
		scatterAll(s.applicants[at].Ranking)
	}
	for at := range s.workshops {
		s.workshops[at].ID = scatter(s.workshops[at].ID)
		scatterAll(s.workshops[at].Ranking)
	}
	return s
}

// The maps give the promises and withdrawals in a different order on each call.
func (s spring) placeLater(t testing.TB, seed uint64) placements.LaterOutcome {
	var promises []placements.Promise
	for applicant, workshop := range s.promised {
		promises = append(promises, placements.Promise{Applicant: applicant, Workshop: workshop, Signed: s.signed[applicant]})
	}
	later, err := placements.PlaceLater(s.applicants, s.workshops, seed, promises, slices.Collect(maps.Keys(s.withdrawn)))
	if err != nil {
		t.Error(err)
	}
	return later
}

// Runs a first round without a tenth of the applicants, who then apply late. Meanwhile some others
// withdraw, some on both sides cross off a choice, and some workshops gain or lose a seat.
func (s spring) afterTheLetters(t testing.TB) spring {
	random := rand.New(rand.NewSource(2))
	someApplicants := func(oneIn int) map[int]bool {
		ids := map[int]bool{}
		for _, applicant := range s.applicants {
			if random.Intn(oneIn) == 0 {
				ids[applicant.ID] = true
			}
		}
		return ids
	}
	crossOff := func(list ranking) ranking {
		return slices.DeleteFunc(list, func(placements.Choice) bool { return random.Intn(20) == 0 })
	}

	s.withdrawn = someApplicants(10)
	first := s.placeLater(t, 1)
	s.withdrawn, s.promised = someApplicants(20), map[int]int{}
	for _, promise := range promisesOf(first.Outcome, nil) {
		s.promised[promise.Applicant] = promise.Workshop
	}
	for at, applicant := range s.applicants {
		s.applicants[at].Ranking = crossOff(applicant.Ranking)
	}
	for at, workshop := range s.workshops {
		s.workshops[at].Ranking = crossOff(workshop.Ranking)
		s.workshops[at].Openings = max(0, workshop.Openings+random.Intn(3)-1)
	}
	return s
}

// Half of those with a promise sign, whether or not it can still be kept. That leaves out anyone who
// has crossed the workshop off without withdrawing, since the round would be refused.
func (s spring) afterSigning() spring {
	random := rand.New(rand.NewSource(3))
	s.signed = map[int]bool{}
	for _, applicant := range slices.Sorted(maps.Keys(s.promised)) {
		s.signed[applicant] = random.Intn(2) == 0
	}
	for _, applicant := range s.applicants {
		if _, isListed := rankIn(applicant.Ranking, s.promised[applicant.ID]); !isListed && !s.withdrawn[applicant.ID] {
			delete(s.signed, applicant.ID)
		}
	}
	return s
}
