package main

// Works out who is owed a letter, and prints it. A service can copy this file and change the wording.

import (
	"fmt"
	"io"

	"stet/placements"
)

// The names stay here, and the library sees only ID numbers.
type letterPrinter struct {
	out            io.Writer
	applicantNames map[int]string
	workshopNames  map[int]string
}

// Prints a first round's letters, one for each applicant, and its vacancies.
func (p letterPrinter) printOutcome(outcome placements.Outcome) {
	for _, placement := range outcome.Placements {
		p.printLetter(placement)
	}
	p.printVacancies(outcome.Vacancies)
}

// Prints a later round's letters, at most one for each applicant, and its vacancies.
func (p letterPrinter) printLaterOutcome(later placements.LaterOutcome, late []placements.Applicant) {
	placementOf := map[int]placements.Placement{}
	for _, placement := range later.Outcome.Placements {
		placementOf[placement.Applicant] = placement
	}
	hasLetter := map[int]bool{}
	for _, change := range later.Changes {
		hasLetter[change.Applicant] = true
		name := p.applicantNames[change.Applicant]
		fmt.Fprintf(p.out, "[%s: %s, from %s to %s]\n", name, change.Kind, p.nameOf(change.Promised), p.nameOf(change.Workshop))
		if placement, isStaying := placementOf[change.Applicant]; isStaying {
			p.printLetter(placement)
		} else {
			fmt.Fprintf(p.out, "Dear %s, thank you for telling us that you've withdrawn.\n", name)
		}
	}
	// A late applicant who isn't placed may have no change, but is still owed an answer.
	for _, applicant := range late {
		if placement, isStaying := placementOf[applicant.ID]; isStaying && placement.Workshop == nil && !hasLetter[applicant.ID] {
			hasLetter[applicant.ID] = true
			p.printLetter(placement)
		}
	}
	p.printVacancies(later.Outcome.Vacancies)
}

func (p letterPrinter) printLetter(placement placements.Placement) {
	name := p.applicantNames[placement.Applicant]
	if placement.Workshop != nil {
		fmt.Fprintf(p.out, "Dear %s, you have a place at %s.\n", name, p.workshopNames[*placement.Workshop])
	} else {
		fmt.Fprintf(p.out, "Dear %s, we're sorry that we couldn't place you.\n", name)
	}
	for _, miss := range placement.Misses {
		fmt.Fprintf(p.out, "  %s: %s\n", p.workshopNames[miss.Workshop], miss.Explanation)
	}
}

func (p letterPrinter) printVacancies(vacancies []placements.Vacancy) {
	for _, vacancy := range vacancies {
		fmt.Fprintf(p.out, "Unfilled seats at %s: %d\n", p.workshopNames[vacancy.Workshop], vacancy.Seats)
	}
}

func (p letterPrinter) nameOf(workshop *int) string {
	if workshop == nil {
		return "no place"
	}
	return p.workshopNames[*workshop]
}
