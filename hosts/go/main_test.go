package main

import (
	"errors"
	"os"
	"strings"
	"testing"

	"stet/placements"
)

func Example() {
	outcome, err := placements.Place(applicants, workshops, 2027)
	if err != nil {
		panic(err)
	}
	letterPrinter{os.Stdout, applicantNames, workshopNames}.printOutcome(outcome)
	// Output:
	// Dear Ada, you have a place at Rye Street Bakery.
	// Dear Ben, you have a place at Spoke & Chain.
	//   Rye Street Bakery: You tied for a seat at this workshop, and the draw went to someone else.
	// Dear Cleo, you have a place at Dovetail Cabinets.
	//   Millpond Pottery: This workshop had no openings this time.
	// Dear Dev, you have a place at Spoke & Chain.
	//   Dovetail Cabinets: This workshop listed you, but its seats went to applicants it preferred.
	// Dear Edith, we're sorry that we couldn't place you.
	//   Dovetail Cabinets: This workshop listed you, but its seats went to applicants it preferred.
	//   Rye Street Bakery: A placement needs both sides to list each other, and this workshop didn't list you.
	// Unfilled seats at Spoke & Chain: 1
}

func printLaterLetters(signatures ...signature) {
	first, err := placements.Place(applicants, workshops, 2027)
	if err != nil {
		panic(err)
	}
	later, err := runDemoLaterRound(first, signatures, 2028)
	if err != nil {
		panic(err)
	}
	letterPrinter{os.Stdout, applicantNames, workshopNames}.printLaterOutcome(later, lateApplicants)
}

func Example_later() {
	printLaterLetters(signature{ada, bakery})
	// Output:
	// [Cleo: gave_up, from Dovetail Cabinets to no place]
	// Dear Cleo, thank you for telling us that you've withdrawn.
	// [Dev: moved_up, from Spoke & Chain to Dovetail Cabinets]
	// Dear Dev, you have a place at Dovetail Cabinets.
	// [Finn: newly_placed, from no place to Spoke & Chain]
	// Dear Finn, you have a place at Spoke & Chain.
	//   Rye Street Bakery: This workshop is full, and had already promised a seat to someone else.
	// Dear Gus, we're sorry that we couldn't place you.
	//   Millpond Pottery: This workshop had no openings this time.
	// Unfilled seats at Spoke & Chain: 1
}

// Dev stays, and gets no new letter. The seat that Cleo leaves goes to the next in line.
func Example_signed() {
	printLaterLetters(signature{dev, bikes})
	// Output:
	// [Cleo: gave_up, from Dovetail Cabinets to no place]
	// Dear Cleo, thank you for telling us that you've withdrawn.
	// [Edith: newly_placed, from no place to Dovetail Cabinets]
	// Dear Edith, you have a place at Dovetail Cabinets.
	// [Finn: newly_placed, from no place to Spoke & Chain]
	// Dear Finn, you have a place at Spoke & Chain.
	//   Rye Street Bakery: This workshop is full, and had already promised a seat to someone else.
	// Dear Gus, we're sorry that we couldn't place you.
	//   Millpond Pottery: This workshop had no openings this time.
}

func TestLateApplicantWhoWithdrewGetsNoLetter(t *testing.T) {
	late := []placements.Applicant{{ID: gus}}
	later, err := placements.PlaceLater(late, nil, 2028, nil, []int{gus})
	var letters strings.Builder
	letterPrinter{&letters, applicantNames, workshopNames}.printLaterOutcome(later, late)
	if err != nil || letters.Len() != 0 {
		t.Fatalf("got %q, %v", letters.String(), err)
	}
}

func TestEmptyRound(t *testing.T) {
	outcome, err := placements.Place(nil, nil, 0)
	if err != nil || len(outcome.Placements) != 0 || len(outcome.Vacancies) != 0 {
		t.Fatalf("got %v, %v", outcome, err)
	}
}

// A service may go by an error's fields and not its words, so those mustn't be swapped either.
func TestErrorsNameTheirIDs(t *testing.T) {
	round := func(byAda ranking, openings int, byBakery ranking) spring {
		return spring{
			applicants: []placements.Applicant{{ID: ada, Ranking: byAda}},
			workshops:  []placements.Workshop{{ID: bakery, Openings: openings, Ranking: byBakery}},
		}
	}
	for want, s := range map[error]spring{
		placements.ProblemDuplicateApplicant{Applicant: ada}:                     {applicants: []placements.Applicant{{ID: ada}, {ID: ada}}},
		placements.ProblemDuplicateWorkshop{Workshop: bakery}:                    {workshops: []placements.Workshop{{ID: bakery}, {ID: bakery}}},
		placements.ProblemNegativeOpenings{Workshop: bakery}:                     round(nil, -1, nil),
		placements.ProblemUnknownWorkshop{Applicant: ada, Workshop: bikes}:       round(ranking{{ID: bikes}}, 1, nil),
		placements.ProblemUnknownApplicant{Workshop: bakery, Applicant: ben}:     round(nil, 1, ranking{{ID: ben}}),
		placements.ProblemWorkshopListedTwice{Applicant: ada, Workshop: bakery}:  round(ranking{{ID: bakery}, {ID: bakery}}, 1, nil),
		placements.ProblemApplicantListedTwice{Workshop: bakery, Applicant: ada}: round(nil, 1, ranking{{ID: ada}, {ID: ada}}),
	} {
		if _, err := placements.Place(s.applicants, s.workshops, 2027); !errors.Is(err, want) {
			t.Errorf("got %#v, want %#v", err, want)
		}
	}
}

func TestLaterErrorsNameTheirIDs(t *testing.T) {
	type promises = []placements.Promise
	for want, given := range map[error]struct {
		promises  promises
		withdrawn []int
	}{
		placements.ProblemUnknownPromisedApplicant{Applicant: finn, Workshop: bakery}: {promises: promises{{Applicant: finn, Workshop: bakery}}},
		placements.ProblemUnknownPromisedWorkshop{Applicant: ada, Workshop: 50}:       {promises: promises{{Applicant: ada, Workshop: 50}}},
		placements.ProblemPromisedTwice{Applicant: ada}:                               {promises: promises{{Applicant: ada, Workshop: bakery}, {Applicant: ada, Workshop: bikes}}},
		placements.ProblemUnknownWithdrawal{Applicant: finn}:                          {withdrawn: []int{finn}},
		placements.ProblemWithdrawnTwice{Applicant: ada}:                              {withdrawn: []int{ada, ada}},
		placements.ProblemSignedButNotListed{Applicant: ada, Workshop: cabinets}:      {promises: promises{{Applicant: ada, Workshop: cabinets, Signed: true}}},
	} {
		if _, err := placements.PlaceLater(applicants, workshops, 2027, given.promises, given.withdrawn); !errors.Is(err, want) {
			t.Errorf("got %#v, want %#v", err, want)
		}
	}
}

func TestErrorSaysWhatToMend(t *testing.T) {
	withoutEdith := applicants[:4]
	_, err := placements.Place(withoutEdith, workshops, 2027)

	var unknown placements.ProblemUnknownApplicant
	if !errors.As(err, &unknown) || unknown.Workshop != cabinets || unknown.Applicant != edith {
		t.Fatalf("got %#v", err)
	}
	if want := "workshop 20 ranks applicant 5, who isn't in this round"; err.Error() != want {
		t.Fatalf("got %q, want %q", err, want)
	}
}
