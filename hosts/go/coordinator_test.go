package main

// One round after another through promises.go and letters.go, as the coordinator would run them.

import (
	"fmt"
	"maps"
	"math/rand"
	"regexp"
	"slices"
	"strings"
	"testing"

	"stet/placements"
)

// What the coordinator keeps from one round to the next.
type records struct {
	applicants []placements.Applicant
	workshops  []placements.Workshop
	late       []placements.Applicant
	signatures []signature
	withdrawn  []int
	outcome    placements.Outcome // The latest round's.
}

func (r *records) runFirst(t *testing.T) (printed string) {
	t.Helper()
	outcome, err := placements.Place(r.applicants, r.workshops, 2027)
	if err != nil {
		t.Fatal(err)
	}
	r.outcome = outcome
	var out strings.Builder
	letterPrinter{&out, applicantNames, workshopNames}.printOutcome(outcome)
	return out.String()
}

func (r *records) runLater(t *testing.T) (printed string) {
	t.Helper()
	later, err := placements.PlaceLater(r.applicants, r.workshops, 2027, promisesOf(r.outcome, r.signatures), r.withdrawn)
	if err != nil {
		t.Fatal(err)
	}
	r.outcome = later.Outcome
	var out strings.Builder
	letterPrinter{&out, applicantNames, workshopNames}.printLaterOutcome(later, r.late)
	return out.String()
}

// A ranking with no ties, best first.
func inOrder(ids ...int) (list ranking) {
	for rank, id := range ids {
		list = append(list, placements.Choice{ID: id, Rank: rank})
	}
	return list
}

func expectLines(t *testing.T, printed string, lines ...string) {
	t.Helper()
	if want := strings.Join(lines, "\n") + "\n"; printed != want {
		t.Fatalf("got:\n%swant:\n%s", printed, want)
	}
}

func TestLinesWithNoRankAreTied(t *testing.T) {
	r := records{
		applicants: []placements.Applicant{{ID: ada, Ranking: ranking{{ID: cabinets}, {ID: bakery}}}},
		workshops: []placements.Workshop{
			{ID: bakery, Openings: 1, Ranking: inOrder(ada)},
			{ID: cabinets, Openings: 1, Ranking: inOrder(ada)},
		},
	}
	expectLines(t, r.runFirst(t),
		"Dear Ada, you have a place at Rye Street Bakery.",
		"Unfilled seats at Dovetail Cabinets: 1")

	r.applicants[0].Ranking = ranking{{ID: cabinets, Rank: 1}, {ID: bakery, Rank: 2}}
	expectLines(t, r.runFirst(t),
		"Dear Ada, you have a place at Dovetail Cabinets.",
		"Unfilled seats at Rye Street Bakery: 1")
}

func TestSignatureDoesNotFollowItsHolderElsewhere(t *testing.T) {
	r := records{
		applicants: []placements.Applicant{
			{ID: ada, Ranking: inOrder(bakery, cabinets)},
			{ID: ben, Ranking: inOrder(bakery, cabinets)},
		},
		workshops: []placements.Workshop{
			{ID: bakery, Openings: 2, Ranking: inOrder(ben, ada)},
			{ID: cabinets, Openings: 1, Ranking: inOrder(ada, ben)},
		},
	}
	expectLines(t, r.runFirst(t),
		"Dear Ada, you have a place at Rye Street Bakery.",
		"Dear Ben, you have a place at Rye Street Bakery.",
		"Unfilled seats at Dovetail Cabinets: 1")

	r.signatures = []signature{{ada, bakery}}
	r.workshops[0].Openings = 1
	expectLines(t, r.runLater(t),
		"[Ada: displaced, from Rye Street Bakery to no place]",
		"Dear Ada, we're sorry that we couldn't place you.",
		"  Rye Street Bakery: This workshop listed you, but its seats went to applicants it preferred.",
		"Unfilled seats at Dovetail Cabinets: 1")
	expectLines(t, r.runLater(t),
		"[Ada: newly_placed, from no place to Dovetail Cabinets]",
		"Dear Ada, you have a place at Dovetail Cabinets.",
		"  Rye Street Bakery: This workshop listed you, but its seats went to applicants it preferred.")

	r.withdrawn = []int{ben}
	expectLines(t, r.runLater(t),
		"[Ada: moved_up, from Dovetail Cabinets to Rye Street Bakery]",
		"Dear Ada, you have a place at Rye Street Bakery.",
		"[Ben: gave_up, from Rye Street Bakery to no place]",
		"Dear Ben, thank you for telling us that you've withdrawn.",
		"Unfilled seats at Dovetail Cabinets: 1")
}

func TestSignatureLasts(t *testing.T) {
	r := records{
		applicants: []placements.Applicant{
			{ID: ada, Ranking: inOrder(bakery)},
			{ID: ben, Ranking: inOrder(bakery, cabinets)},
		},
		workshops: []placements.Workshop{
			{ID: bakery, Openings: 1, Ranking: inOrder(ada, ben)},
			{ID: cabinets, Openings: 1, Ranking: inOrder(ben)},
		},
	}
	expectLines(t, r.runFirst(t),
		"Dear Ada, you have a place at Rye Street Bakery.",
		"Dear Ben, you have a place at Dovetail Cabinets.",
		"  Rye Street Bakery: This workshop listed you, but its seats went to applicants it preferred.")

	r.signatures, r.withdrawn = []signature{{ben, cabinets}}, []int{ada}
	expectLines(t, r.runLater(t),
		"[Ada: gave_up, from Rye Street Bakery to no place]",
		"Dear Ada, thank you for telling us that you've withdrawn.",
		"Unfilled seats at Rye Street Bakery: 1")
	expectLines(t, r.runLater(t), "Unfilled seats at Rye Street Bakery: 1")
}

func TestSignatureCountsAgainWhenItsSeatComesBack(t *testing.T) {
	r := records{
		applicants: []placements.Applicant{{ID: ada, Ranking: inOrder(cabinets, bakery)}},
		workshops: []placements.Workshop{
			{ID: bakery, Openings: 1, Ranking: inOrder(ada)},
			{ID: cabinets, Openings: 0, Ranking: inOrder(ada)},
		},
	}
	expectLines(t, r.runFirst(t),
		"Dear Ada, you have a place at Rye Street Bakery.",
		"  Dovetail Cabinets: This workshop had no openings this time.")

	r.signatures = []signature{{ada, bakery}}
	r.workshops[0].Openings = 0
	expectLines(t, r.runLater(t),
		"[Ada: displaced, from Rye Street Bakery to no place]",
		"Dear Ada, we're sorry that we couldn't place you.",
		"  Rye Street Bakery: This workshop had no openings this time.")

	r.workshops[0].Openings = 1
	expectLines(t, r.runLater(t),
		"[Ada: newly_placed, from no place to Rye Street Bakery]",
		"Dear Ada, you have a place at Rye Street Bakery.",
		"  Dovetail Cabinets: This workshop had no openings this time.")

	r.workshops[1].Openings = 1
	expectLines(t, r.runLater(t), "Unfilled seats at Dovetail Cabinets: 1")
}

// Where each applicant goes. Those who have no place are left out.
func placesIn(outcome placements.Outcome) map[int]int {
	places := map[int]int{}
	for _, placement := range outcome.Placements {
		if placement.Workshop != nil {
			places[placement.Applicant] = *placement.Workshop
		}
	}
	return places
}

// Tries many springs of the small caller's people, with drawn rankings and openings, until one fails.
func forDrawnSprings(t *testing.T, try func(*testing.T, *records, *rand.Rand)) {
	people, shops := []int{ada, ben, cleo, dev, edith, finn, gus}, []int{bakery, cabinets, bikes, pottery}
	for seed := range int64(300) {
		random := rand.New(rand.NewSource(seed))
		rankSome := func(ids []int) (list ranking) {
			for _, id := range ids {
				if random.Intn(5) > 0 {
					list = append(list, placements.Choice{ID: id, Rank: random.Intn(4)})
				}
			}
			return list
		}
		var r records
		for _, id := range people {
			r.applicants = append(r.applicants, placements.Applicant{ID: id, Ranking: rankSome(shops)})
		}
		for _, id := range shops {
			r.workshops = append(r.workshops, placements.Workshop{ID: id, Openings: random.Intn(3), Ranking: rankSome(people)})
		}
		if !t.Run(fmt.Sprint("spring ", seed), func(t *testing.T) { try(t, &r, random) }) {
			return
		}
	}
}

const laterRounds = 8

// Between rounds, some sign where they're placed, a few withdraw, and some workshops change their
// openings or close. Nothing is ever taken off a list.
func (r *records) drawNews(random *rand.Rand) {
	for _, placement := range r.outcome.Placements {
		if placement.Workshop != nil && random.Intn(3) == 0 {
			r.signatures = append(r.signatures, signature{placement.Applicant, *placement.Workshop})
		}
		if random.Intn(20) == 0 {
			r.withdrawn = append(r.withdrawn, placement.Applicant)
		}
	}
	for at := range r.workshops {
		if random.Intn(3) == 0 {
			r.workshops[at].Openings = random.Intn(3)
		}
	}
}

// Here people lose the seat that they signed for, sign for another, and come back to the first.
func TestPeopleAreHeldJustWhereTheySigned(t *testing.T) {
	forDrawnSprings(t, func(t *testing.T, r *records, random *rand.Rand) {
		r.runFirst(t)
		for range laterRounds {
			r.drawNews(random)
			plain := spring{r.applicants, r.workshops, placesIn(r.outcome), map[int]bool{}, map[int]bool{}}
			for _, signed := range r.signatures {
				if plain.isPromised(signed.applicant, signed.workshop) {
					plain.signed[signed.applicant] = true
				}
			}
			for _, id := range r.withdrawn {
				plain.withdrawn[id] = true
			}
			r.runLater(t)
			plain.compareWithPlain(t, r.outcome, 2027)
		}
	})
}

var opening = regexp.MustCompile(`(?m)^Dear (\w+), (?:you have a place at (.*)\.)?`)

// For each name, the workshop that each of their letters gives them, or "" if it gives none.
func lettersIn(printed string) map[string][]string {
	letters := map[string][]string{}
	for _, match := range opening.FindAllStringSubmatch(printed, -1) {
		letters[match[1]] = append(letters[match[1]], match[2])
	}
	return letters
}

// The coordinator does as README.md says: once letters have gone out she runs a new round, and she
// closes a workshop by giving it no openings.
func TestEveryonesLastLetterGivesTheirPlace(t *testing.T) {
	forDrawnSprings(t, func(t *testing.T, r *records, random *rand.Rand) {
		told := lettersIn(r.runFirst(t))
		for range laterRounds {
			r.drawNews(random)
			maps.Copy(told, lettersIn(r.runLater(t)))
			places := placesIn(r.outcome)
			for id, name := range applicantNames {
				if place := workshopNames[places[id]]; !slices.Equal(told[name], []string{place}) {
					t.Fatalf("%s was last told %q, but has %q", name, told[name], place)
				}
			}
		}
	})
}

func TestDisplacedLateApplicantGetsOneLetter(t *testing.T) {
	r := records{workshops: []placements.Workshop{{ID: bakery, Openings: 2, Ranking: inOrder(ada, ben, cleo)}}}
	for _, id := range []int{ada, ben, cleo} {
		r.applicants = append(r.applicants, placements.Applicant{ID: id, Ranking: inOrder(bakery)})
	}
	r.runFirst(t)

	r.workshops[0].Openings, r.late = 1, r.applicants[1:]
	expectLines(t, r.runLater(t),
		"[Ben: displaced, from Rye Street Bakery to no place]",
		"Dear Ben, we're sorry that we couldn't place you.",
		"  Rye Street Bakery: This workshop listed you, but its seats went to applicants it preferred.",
		"Dear Cleo, we're sorry that we couldn't place you.",
		"  Rye Street Bakery: This workshop listed you, but its seats went to applicants it preferred.")
}

func TestRefusalIsRepeatedOnlyWhileOnTheLateList(t *testing.T) {
	r := records{
		applicants: []placements.Applicant{{ID: ada, Ranking: inOrder(bakery)}},
		workshops:  []placements.Workshop{{ID: bakery, Openings: 1, Ranking: inOrder(ada)}},
	}
	expectLines(t, r.runFirst(t), "Dear Ada, you have a place at Rye Street Bakery.")

	r.late = []placements.Applicant{{ID: ben, Ranking: inOrder(bakery)}}
	r.applicants = append(r.applicants, r.late...)
	r.workshops[0].Ranking = inOrder(ben, ada)
	for range 2 {
		expectLines(t, r.runLater(t),
			"Dear Ben, we're sorry that we couldn't place you.",
			"  Rye Street Bakery: This workshop is full, and had already promised a seat to someone else.")
	}

	r.late = nil
	if printed := r.runLater(t); printed != "" {
		t.Fatalf("got %q, want no letters", printed)
	}
}

// The list of late applicants is never cleared here, and may name anyone, even more than once.
func TestWhoeverIsOwedALetterGetsJustOne(t *testing.T) {
	forDrawnSprings(t, func(t *testing.T, r *records, random *rand.Rand) {
		r.runFirst(t)
		isLate := map[int]bool{}
		for range laterRounds {
			r.drawNews(random)
			late := r.applicants[random.Intn(len(r.applicants))]
			r.late, isLate[late.ID] = append(r.late, late), true

			before := placesIn(r.outcome)
			letters := lettersIn(r.runLater(t))
			after := placesIn(r.outcome)
			for id, name := range applicantNames {
				_, isPlaced := after[id]
				isWaiting := isLate[id] && !isPlaced && !slices.Contains(r.withdrawn, id)
				owed := 0
				if before[id] != after[id] || isWaiting {
					owed = 1
				}
				if len(letters[name]) != owed {
					t.Fatalf("%s got %d letters, and is owed %d", name, len(letters[name]), owed)
				}
			}
		}
	})
}
