package main

// The proofs are about the Stet source, and take the tickets as given. So this compares what reaches
// Go with the plain version in plain_test.go.

import (
	"math"
	"reflect"
	"slices"
	"testing"

	"stet/placements"
)

// Each call makes new springs, since a test may edit them.
func springsToCompare() map[string]spring {
	return map[string]spring{
		"usual":                    madeUpSpring(400, 120, 8),
		"scattered IDs and ranks":  madeUpSpring(400, 120, 8).scattered(),
		"a few large workshops":    madeUpSpring(500, 6, 3).scattered(),
		"everyone ranks everyone":  madeUpSpring(120, 60, 60).scattered(),
		"far more than one spring": madeUpSpring(3000, 500, 10).scattered(),
	}
}

func (s spring) compareWithPlain(t *testing.T, got placements.Outcome, seed uint64) {
	want := s.placePlainly(seed)
	if len(got.Placements) != len(want.Placements) || !slices.Equal(got.Vacancies, want.Vacancies) {
		t.Fatalf("seed %d: got %d placements and %v, want %d and %v",
			seed, len(got.Placements), got.Vacancies, len(want.Placements), want.Vacancies)
	}
	for at, one := range got.Placements {
		other := want.Placements[at]
		if one.Applicant != other.Applicant || !reflect.DeepEqual(one.Workshop, other.Workshop) || !slices.Equal(one.Misses, other.Misses) {
			t.Fatalf("seed %d: applicant %d's placement isn't the plain version's", seed, other.Applicant)
		}
	}
}

func TestAgreesWithPlainVersion(t *testing.T) {
	for name, s := range springsToCompare() {
		t.Run(name, func(t *testing.T) {
			for _, seed := range []uint64{0, 2027, math.MaxUint64} {
				s.compareWithPlain(t, s.place(t, seed), seed)
			}
		})
	}
}

func (s spring) compareLaterWithPlain(t *testing.T) {
	later := s.placeLater(t, 2027)
	s.compareWithPlain(t, later.Outcome, 2027)
	if !reflect.DeepEqual(later.Changes, s.changesPlainly(later.Outcome)) {
		t.Error("the changes aren't the plain version's")
	}
	for _, kind := range placements.ChangeKindCases() {
		if !slices.ContainsFunc(later.Changes, func(change placements.Change) bool { return change.Kind == kind }) {
			t.Errorf("no change is %s, so this spring doesn't test that", kind)
		}
	}
}

func TestLaterRoundAgreesWithPlainVersion(t *testing.T) {
	for name, s := range springsToCompare() {
		t.Run(name, func(t *testing.T) {
			s := s.afterTheLetters(t)
			t.Run("nobody has signed", s.compareLaterWithPlain)
			t.Run("half have signed", s.afterSigning().compareLaterWithPlain)
		})
	}
}
