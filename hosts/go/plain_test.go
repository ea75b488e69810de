package main

// A plain, slow version of both rounds. It follows README.md, and shares no code with the library.

import (
	"cmp"
	"crypto/sha256"
	"encoding/binary"
	"fmt"
	"maps"
	"reflect"
	"slices"

	"stet/placements"
)

func ticket(format string, numbers ...any) uint64 {
	digest := sha256.Sum256(fmt.Appendf(nil, format, numbers...))
	return binary.BigEndian.Uint64(digest[:])
}

// The IDs in a ranking, by rank, then by ticket and then by ID.
func bestFirst(list ranking, ticketOf func(id int) uint64) (ids []int) {
	for _, choice := range slices.SortedFunc(slices.Values(list), func(a, b placements.Choice) int {
		return cmp.Or(cmp.Compare(a.Rank, b.Rank), cmp.Compare(ticketOf(a.ID), ticketOf(b.ID)), cmp.Compare(a.ID, b.ID))
	}) {
		ids = append(ids, choice.ID)
	}
	return ids
}

func (s spring) isPromised(applicant, workshop int) bool {
	promised, hasPromise := s.promised[applicant]
	return hasPromise && promised == workshop
}

// An applicant's choices, without those that they turned down by signing.
func (s spring) stillWanted(applicant placements.Applicant) ranking {
	return slices.DeleteFunc(slices.Clone(applicant.Ranking), func(choice placements.Choice) bool {
		return s.signed[applicant.ID] && !s.isPromised(applicant.ID, choice.ID)
	})
}

// Moves some of the IDs to the front, and keeps the order within both groups.
func putFirst(ids []int, isFirst func(id int) bool) []int {
	var first, rest []int
	for _, id := range ids {
		if isFirst(id) {
			first = append(first, id)
		} else {
			rest = append(rest, id)
		}
	}
	return append(first, rest...)
}

// Everyone asks their best remaining choice at once, and crosses it off if they're turned down.
// Returns each workshop's apprentices.
func (s spring) matchPlainly(seed uint64) map[int][]int {
	remaining, favorites := map[int][]int{}, map[int][]int{}
	for _, applicant := range s.applicants {
		drawn := bestFirst(s.stillWanted(applicant), func(id int) uint64 {
			return ticket("%d applicant %d workshop %d", seed, applicant.ID, id)
		})
		choices := putFirst(drawn, func(id int) bool { return s.isPromised(applicant.ID, id) })
		rankOf := func(id int) int { rank, _ := rankIn(applicant.Ranking, id); return rank }
		slices.SortStableFunc(choices, func(a, b int) int { return cmp.Compare(rankOf(a), rankOf(b)) })
		remaining[applicant.ID] = choices
	}
	for _, workshop := range s.workshops {
		drawn := bestFirst(workshop.Ranking, func(id int) uint64 {
			return ticket("%d applicant %d", seed, id)
		})
		favorites[workshop.ID] = putFirst(drawn, func(id int) bool { return s.isPromised(id, workshop.ID) })
	}

	for {
		taken, isFinal := map[int][]int{}, true
		for _, workshop := range s.workshops {
			for _, id := range favorites[workshop.ID] {
				isAsking := len(remaining[id]) > 0 && remaining[id][0] == workshop.ID
				if isAsking && len(taken[workshop.ID]) < workshop.Openings {
					taken[workshop.ID] = append(taken[workshop.ID], id)
				}
			}
		}
		for id, choices := range remaining {
			if len(choices) > 0 && !slices.Contains(taken[choices[0]], id) {
				remaining[id], isFinal = choices[1:], false
			}
		}
		if isFinal {
			return taken
		}
	}
}

func (s spring) missOf(applicant int, workshop placements.Workshop, taken []int) placements.Miss {
	miss := func(reason placements.Reason, explanation string) placements.Miss {
		return placements.Miss{Workshop: workshop.ID, Reason: reason, Explanation: explanation}
	}
	rank, listed := rankIn(workshop.Ranking, applicant)
	isTied := func(id int) bool { other, _ := rankIn(workshop.Ranking, id); return other == rank }
	isInByPromise := func(id int) bool {
		other, _ := rankIn(workshop.Ranking, id)
		return s.isPromised(id, workshop.ID) && other >= rank
	}
	switch {
	case workshop.Openings == 0:
		return miss(placements.ReasonNoOpenings, "This workshop had no openings this time.")
	case !listed:
		return miss(placements.ReasonNotListed, "A placement needs both sides to list each other, and this workshop didn't list you.")
	case !s.isPromised(applicant, workshop.ID) && slices.ContainsFunc(taken, isInByPromise):
		return miss(placements.ReasonPromised, "This workshop is full, and had already promised a seat to someone else.")
	case !slices.ContainsFunc(taken, isTied):
		return miss(placements.ReasonOutranked, "This workshop listed you, but its seats went to applicants it preferred.")
	default:
		return miss(placements.ReasonLostDraw, "You tied for a seat at this workshop, and the draw went to someone else.")
	}
}

func (s spring) placePlainly(seed uint64) (outcome placements.Outcome) {
	s.applicants = slices.DeleteFunc(slices.Clone(s.applicants), func(a placements.Applicant) bool { return s.withdrawn[a.ID] })
	taken := s.matchPlainly(seed)
	workshops, placeOf := map[int]placements.Workshop{}, map[int]*int{}
	for _, workshop := range s.workshops {
		workshops[workshop.ID] = workshop
		for _, id := range taken[workshop.ID] {
			placeOf[id] = &workshop.ID
		}
	}

	byID := func(a, b placements.Applicant) int { return cmp.Compare(a.ID, b.ID) }
	for _, applicant := range slices.SortedFunc(slices.Values(s.applicants), byID) {
		placement := placements.Placement{Applicant: applicant.ID, Workshop: placeOf[applicant.ID]}
		higher := s.stillWanted(applicant)
		if placement.Workshop != nil {
			got, _ := rankIn(higher, *placement.Workshop)
			higher = slices.DeleteFunc(higher, func(choice placements.Choice) bool { return choice.Rank >= got })
		}
		for _, id := range bestFirst(higher, func(int) uint64 { return 0 }) {
			placement.Misses = append(placement.Misses, s.missOf(applicant.ID, workshops[id], taken[id]))
		}
		outcome.Placements = append(outcome.Placements, placement)
	}

	for _, id := range slices.Sorted(maps.Keys(workshops)) {
		if seats := workshops[id].Openings - len(taken[id]); seats > 0 {
			outcome.Vacancies = append(outcome.Vacancies, placements.Vacancy{Workshop: id, Seats: seats})
		}
	}
	return outcome
}

func (s spring) changesPlainly(outcome placements.Outcome) (changes []placements.Change) {
	placeOf := map[int]*int{}
	for _, placement := range outcome.Placements {
		placeOf[placement.Applicant] = placement.Workshop
	}
	for _, applicant := range s.applicants {
		change := placements.Change{Applicant: applicant.ID, Workshop: placeOf[applicant.ID], Kind: placements.ChangeKindNewlyPlaced}
		if promised, hasPromise := s.promised[applicant.ID]; hasPromise {
			change.Promised, change.Kind = &promised, placements.ChangeKindDisplaced
			before, isListed := rankIn(applicant.Ranking, promised)
			if s.withdrawn[applicant.ID] || !isListed {
				change.Kind = placements.ChangeKindGaveUp
			} else if change.Workshop != nil {
				if after, _ := rankIn(applicant.Ranking, *change.Workshop); after < before {
					change.Kind = placements.ChangeKindMovedUp
				}
			}
		}
		if !reflect.DeepEqual(change.Promised, change.Workshop) {
			changes = append(changes, change)
		}
	}
	slices.SortFunc(changes, func(a, b placements.Change) int { return cmp.Compare(a.Applicant, b.Applicant) })
	return changes
}
