package main

// First rounds at the size of a real spring, and larger.

import (
	"reflect"
	"slices"
	"sync"
	"testing"

	"stet/placements"
)

// Checks the spec's rules on what reaches Go, without the library's help.
func (s spring) check(t *testing.T, outcome placements.Outcome) {
	if len(outcome.Placements) != len(s.applicants) {
		t.Fatalf("%d placements for %d applicants", len(outcome.Placements), len(s.applicants))
	}

	ranksTaken := make([][]int, len(s.workshops))
	for _, placement := range outcome.Placements {
		if placement.Workshop == nil {
			continue
		}
		id := *placement.Workshop
		_, wanted := rankIn(s.applicants[placement.Applicant].Ranking, id)
		rank, listed := rankIn(s.workshops[id].Ranking, placement.Applicant)
		if !wanted || !listed {
			t.Fatalf("applicant %d and workshop %d didn't both list each other", placement.Applicant, id)
		}
		ranksTaken[id] = append(ranksTaken[id], rank)
	}

	unfilled := make([]int, len(s.workshops))
	for _, vacancy := range outcome.Vacancies {
		unfilled[vacancy.Workshop] = vacancy.Seats
	}
	for id, workshop := range s.workshops {
		if unfilled[id] < 0 || len(ranksTaken[id])+unfilled[id] != workshop.Openings {
			t.Fatalf("workshop %d's seats don't add up", id)
		}
	}

	for _, placement := range outcome.Placements {
		higher := slices.Clone(s.applicants[placement.Applicant].Ranking)
		if placement.Workshop != nil {
			got, _ := rankIn(higher, *placement.Workshop)
			higher = slices.DeleteFunc(higher, func(choice placements.Choice) bool { return choice.Rank >= got })
		}
		if len(placement.Misses) != len(higher) {
			t.Fatalf("applicant %d has misses %v for %v", placement.Applicant, placement.Misses, higher)
		}
		for _, choice := range higher {
			rank, listed := rankIn(s.workshops[choice.ID].Ranking, placement.Applicant)
			isWorse := func(other int) bool { return other > rank }
			if listed && (unfilled[choice.ID] > 0 || slices.ContainsFunc(ranksTaken[choice.ID], isWorse)) {
				t.Fatalf("applicant %d and workshop %d would rather have each other", placement.Applicant, choice.ID)
			}
		}
	}
}

func TestSpringKeepsTheRules(t *testing.T) {
	for name, s := range map[string]spring{
		"usual":                    madeUpSpring(400, 120, 8),
		"everyone ranks everyone":  madeUpSpring(900, 300, 300),
		"far more than one spring": madeUpSpring(20_000, 1000, 10),
	} {
		t.Run(name, func(t *testing.T) { s.check(t, s.place(t, 2027)) })
	}
}

func TestRerunsAtTheSameTimeAgree(t *testing.T) {
	s := madeUpSpring(400, 120, 8)
	want := []placements.Outcome{s.place(t, 0), s.place(t, 1)}
	if reflect.DeepEqual(want[0], want[1]) {
		t.Fatal("the seed makes no difference")
	}

	var reruns sync.WaitGroup
	for rerun := range 16 {
		reruns.Add(1)
		go func() {
			defer reruns.Done()
			if seed := rerun % 2; !reflect.DeepEqual(s.place(t, uint64(seed)), want[seed]) {
				t.Errorf("a rerun with seed %d differs", seed)
			}
		}()
	}
	reruns.Wait()
}

func TestInputIsLeftInItsOrder(t *testing.T) {
	s, untouched := madeUpSpring(400, 120, 8), madeUpSpring(400, 120, 8)
	slices.Reverse(s.applicants)
	slices.Reverse(untouched.applicants)
	s.place(t, 2027)
	if !reflect.DeepEqual(s, untouched) {
		t.Fatal("Place changed its arguments")
	}
}

func BenchmarkUsualSpring(b *testing.B) {
	s := madeUpSpring(400, 120, 8)
	for b.Loop() {
		s.place(b, 2027)
	}
}

func BenchmarkEveryoneRanksEveryone(b *testing.B) {
	s := madeUpSpring(900, 300, 300)
	for b.Loop() {
		s.place(b, 2027)
	}
}
