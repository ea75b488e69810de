package main

// Later rounds at the size of a real spring.

import (
	"cmp"
	"maps"
	"math/rand"
	"reflect"
	"slices"
	"sync"
	"testing"

	"stet/placements"
)

// The maps give the promises and withdrawals in a different order on each call.
func (s spring) placeLater(t testing.TB, seed uint64) placements.LaterOutcome {
	var promises []placements.Promise
	for applicant, workshop := range s.promised {
		promises = append(promises, placements.Promise{Applicant: applicant, Workshop: workshop, Signed: s.signed[applicant]})
	}
	later, err := placements.PlaceLater(s.applicants, s.workshops, seed, promises, slices.Collect(maps.Keys(s.withdrawn)))
	if err != nil {
		t.Error(err)
	}
	return later
}

// Runs a first round without a tenth of the applicants, who then apply late. Meanwhile some others
// withdraw, some on both sides cross off a choice, and some workshops gain or lose a seat.
func (s spring) afterTheLetters(t testing.TB) spring {
	random := rand.New(rand.NewSource(2))
	someApplicants := func(oneIn int) map[int]bool {
		ids := map[int]bool{}
		for _, applicant := range s.applicants {
			if random.Intn(oneIn) == 0 {
				ids[applicant.ID] = true
			}
		}
		return ids
	}
	crossOff := func(list ranking) ranking {
		return slices.DeleteFunc(list, func(placements.Choice) bool { return random.Intn(20) == 0 })
	}

	s.withdrawn = someApplicants(10)
	first := s.placeLater(t, 1)
	s.withdrawn, s.promised = someApplicants(20), map[int]int{}
	for _, promise := range promisesOf(first.Outcome, nil) {
		s.promised[promise.Applicant] = promise.Workshop
	}
	for at, applicant := range s.applicants {
		s.applicants[at].Ranking = crossOff(applicant.Ranking)
	}
	for at, workshop := range s.workshops {
		s.workshops[at].Ranking = crossOff(workshop.Ranking)
		s.workshops[at].Openings = max(0, workshop.Openings+random.Intn(3)-1)
	}
	return s
}

// Half of those with a promise sign, whether or not it can still be kept. That leaves out anyone who
// has crossed the workshop off without withdrawing, since the round would be refused.
func (s spring) afterSigning() spring {
	random := rand.New(rand.NewSource(3))
	s.signed = map[int]bool{}
	for _, applicant := range slices.Sorted(maps.Keys(s.promised)) {
		s.signed[applicant] = random.Intn(2) == 0
	}
	for _, applicant := range s.applicants {
		if _, isListed := rankIn(applicant.Ranking, s.promised[applicant.ID]); !isListed && !s.withdrawn[applicant.ID] {
			delete(s.signed, applicant.ID)
		}
	}
	return s
}

func (s spring) changesPlainly(outcome placements.Outcome) (changes []placements.Change) {
	placeOf := map[int]*int{}
	for _, placement := range outcome.Placements {
		placeOf[placement.Applicant] = placement.Workshop
	}
	for _, applicant := range s.applicants {
		change := placements.Change{Applicant: applicant.ID, Workshop: placeOf[applicant.ID], Kind: placements.ChangeKindNewlyPlaced}
		if promised, hasPromise := s.promised[applicant.ID]; hasPromise {
			change.Promised, change.Kind = &promised, placements.ChangeKindDisplaced
			before, isListed := rankIn(applicant.Ranking, promised)
			if s.withdrawn[applicant.ID] || !isListed {
				change.Kind = placements.ChangeKindGaveUp
			} else if change.Workshop != nil {
				if after, _ := rankIn(applicant.Ranking, *change.Workshop); after < before {
					change.Kind = placements.ChangeKindMovedUp
				}
			}
		}
		if !reflect.DeepEqual(change.Promised, change.Workshop) {
			changes = append(changes, change)
		}
	}
	slices.SortFunc(changes, func(a, b placements.Change) int { return cmp.Compare(a.Applicant, b.Applicant) })
	return changes
}

func (s spring) compareLaterWithPlain(t *testing.T) {
	later := s.placeLater(t, 2027)
	s.compareWithPlain(t, later.Outcome, 2027)
	if !reflect.DeepEqual(later.Changes, s.changesPlainly(later.Outcome)) {
		t.Error("the changes aren't the plain version's")
	}
	for _, kind := range placements.ChangeKindCases() {
		if !slices.ContainsFunc(later.Changes, func(change placements.Change) bool { return change.Kind == kind }) {
			t.Errorf("no change is %s, so this spring doesn't test that", kind)
		}
	}
}

func TestLaterRoundAgreesWithPlainVersion(t *testing.T) {
	for name, s := range map[string]spring{
		"usual":                    madeUpSpring(400, 120, 8),
		"scattered IDs and ranks":  madeUpSpring(400, 120, 8).scattered(),
		"a few large workshops":    madeUpSpring(500, 6, 3).scattered(),
		"everyone ranks everyone":  madeUpSpring(120, 60, 60).scattered(),
		"far more than one spring": madeUpSpring(3000, 500, 10).scattered(),
	} {
		t.Run(name, func(t *testing.T) {
			s := s.afterTheLetters(t)
			t.Run("nobody has signed", s.compareLaterWithPlain)
			t.Run("half have signed", s.afterSigning().compareLaterWithPlain)
		})
	}
}

// An ID is a position here.
func TestOnlyAWorkshopsOwnChangeBreaksAPromise(t *testing.T) {
	s := madeUpSpring(20_000, 1000, 10).afterTheLetters(t)
	isLive, owed := map[int]bool{}, map[int]int{}
	for applicant, workshop := range s.promised {
		_, wanted := rankIn(s.applicants[applicant].Ranking, workshop)
		_, listed := rankIn(s.workshops[workshop].Ranking, applicant)
		if wanted && listed && !s.withdrawn[applicant] {
			isLive[applicant] = true
			owed[workshop]++
		}
	}
	for _, change := range s.placeLater(t, 2027).Changes {
		isOwed := isLive[change.Applicant] && owed[*change.Promised] <= s.workshops[*change.Promised].Openings
		if isOwed && change.Kind != placements.ChangeKindMovedUp {
			t.Fatalf("applicant %d lost the place that workshop %d promised", change.Applicant, *change.Promised)
		}
	}
}

func TestNobodyWhoHasSignedIsMoved(t *testing.T) {
	s := madeUpSpring(20_000, 1000, 10).afterTheLetters(t).afterSigning()
	for _, placement := range s.placeLater(t, 2027).Outcome.Placements {
		if s.signed[placement.Applicant] && placement.Workshop != nil && *placement.Workshop != s.promised[placement.Applicant] {
			t.Fatalf("applicant %d has signed, but was moved to workshop %d", placement.Applicant, *placement.Workshop)
		}
	}
}

func TestSigningLeavesTheServicesRankingsAlone(t *testing.T) {
	signed := func() spring { return madeUpSpring(400, 120, 8).afterTheLetters(t).afterSigning() }
	s := signed()
	s.placeLater(t, 2027)
	if !reflect.DeepEqual(s, signed()) {
		t.Fatal("PlaceLater changed its arguments")
	}
}

func TestLaterRerunsAtTheSameTimeAgree(t *testing.T) {
	s := madeUpSpring(400, 120, 8).afterTheLetters(t)
	want := s.placeLater(t, 2027)
	var reruns sync.WaitGroup
	for range 16 {
		reruns.Add(1)
		go func() {
			defer reruns.Done()
			if !reflect.DeepEqual(s.placeLater(t, 2027), want) {
				t.Error("a rerun differs")
			}
		}()
	}
	reruns.Wait()
}

func BenchmarkUsualLaterRound(b *testing.B) {
	s := madeUpSpring(400, 120, 8).afterTheLetters(b)
	for b.Loop() {
		s.placeLater(b, 2027)
	}
}
