package main

// Later rounds at the size of a real spring, and larger.

import (
	"reflect"
	"sync"
	"testing"

	"stet/placements"
)

// An ID is a position here.
func TestOnlyAWorkshopsOwnChangeBreaksAPromise(t *testing.T) {
	s := madeUpSpring(20_000, 1000, 10).afterTheLetters(t)
	isLive, owed := map[int]bool{}, map[int]int{}
	for applicant, workshop := range s.promised {
		_, wanted := rankIn(s.applicants[applicant].Ranking, workshop)
		_, listed := rankIn(s.workshops[workshop].Ranking, applicant)
		if wanted && listed && !s.withdrawn[applicant] {
			isLive[applicant] = true
			owed[workshop]++
		}
	}
	for _, change := range s.placeLater(t, 2027).Changes {
		isOwed := isLive[change.Applicant] && owed[*change.Promised] <= s.workshops[*change.Promised].Openings
		if isOwed && change.Kind != placements.ChangeKindMovedUp {
			t.Fatalf("applicant %d lost the place that workshop %d promised", change.Applicant, *change.Promised)
		}
	}
}

func TestNobodyWhoHasSignedIsMoved(t *testing.T) {
	s := madeUpSpring(20_000, 1000, 10).afterTheLetters(t).afterSigning()
	for _, placement := range s.placeLater(t, 2027).Outcome.Placements {
		if s.signed[placement.Applicant] && placement.Workshop != nil && *placement.Workshop != s.promised[placement.Applicant] {
			t.Fatalf("applicant %d has signed, but was moved to workshop %d", placement.Applicant, *placement.Workshop)
		}
	}
}

func TestSigningLeavesTheServicesRankingsAlone(t *testing.T) {
	signed := func() spring { return madeUpSpring(400, 120, 8).afterTheLetters(t).afterSigning() }
	s := signed()
	s.placeLater(t, 2027)
	if !reflect.DeepEqual(s, signed()) {
		t.Fatal("PlaceLater changed its arguments")
	}
}

func TestLaterRerunsAtTheSameTimeAgree(t *testing.T) {
	s := madeUpSpring(400, 120, 8).afterTheLetters(t)
	want := s.placeLater(t, 2027)
	var reruns sync.WaitGroup
	for range 16 {
		reruns.Add(1)
		go func() {
			defer reruns.Done()
			if !reflect.DeepEqual(s.placeLater(t, 2027), want) {
				t.Error("a rerun differs")
			}
		}()
	}
	reruns.Wait()
}

func BenchmarkUsualLaterRound(b *testing.B) {
	s := madeUpSpring(400, 120, 8).afterTheLetters(b)
	for b.Loop() {
		s.placeLater(b, 2027)
	}
}
