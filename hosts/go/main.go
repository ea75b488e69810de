// Letters places some made-up apprentices, and prints a letter for each. Then it runs a later
// round, and prints the new letters.
// The names stay here, and the library sees only ID numbers.
package main

import (
	"flag"
	"fmt"
	"io"
	"log"
	"os"
	"slices"

	"stet/placements"
)

const ada, ben, cleo, dev, edith, finn, gus = 1, 2, 3, 4, 5, 6, 7
const bakery, cabinets, bikes, pottery = 10, 20, 30, 40

var applicantNames = map[int]string{ada: "Ada", ben: "Ben", cleo: "Cleo", dev: "Dev", edith: "Edith", finn: "Finn", gus: "Gus"}

var workshopNames = map[int]string{
	bakery:   "Rye Street Bakery",
	cabinets: "Dovetail Cabinets",
	bikes:    "Spoke & Chain",
	pottery:  "Millpond Pottery",
}

// A lower rank is better, and equal ranks are a tie.
type ranking = []placements.Choice

var applicants = []placements.Applicant{
	{ID: ada, Ranking: ranking{{ID: bakery, Rank: 1}, {ID: bikes, Rank: 2}}},
	{ID: ben, Ranking: ranking{{ID: bakery, Rank: 1}, {ID: bikes, Rank: 2}}},
	{ID: cleo, Ranking: ranking{{ID: pottery, Rank: 1}, {ID: cabinets, Rank: 2}}},
	{ID: dev, Ranking: ranking{{ID: cabinets, Rank: 1}, {ID: bikes, Rank: 2}}},
	{ID: edith, Ranking: ranking{{ID: cabinets, Rank: 1}, {ID: bakery, Rank: 2}}},
}

var lateApplicants = []placements.Applicant{
	{ID: finn, Ranking: ranking{{ID: bakery, Rank: 1}, {ID: bikes, Rank: 2}}},
	{ID: gus, Ranking: ranking{{ID: pottery, Rank: 1}}},
}

var workshops = []placements.Workshop{
	{ID: bakery, Openings: 1, Ranking: ranking{{ID: ada, Rank: 1}, {ID: ben, Rank: 1}}},
	{ID: cabinets, Openings: 1, Ranking: ranking{{ID: cleo, Rank: 1}, {ID: dev, Rank: 2}, {ID: edith, Rank: 3}}},
	{ID: bikes, Openings: 3, Ranking: ranking{{ID: dev, Rank: 1}, {ID: ada, Rank: 2}, {ID: ben, Rank: 3}}},
	{ID: pottery, Openings: 0},
}

func main() {
	// The defaults suit only made-up applicants. Each real round needs a random seed (see README.md).
	seed := flag.Uint64("seed", 2027, "decides the draw that breaks ties")
	laterSeed := flag.Uint64("later-seed", 2028, "decides the later round's draw")
	flag.Parse()

	outcome, err := placements.Place(applicants, workshops, *seed)
	if err != nil {
		log.Fatal(err)
	}
	printOutcome(os.Stdout, outcome)

	later, err := placeLater(outcome, []signature{{ada, bakery}}, *laterSeed)
	if err != nil {
		log.Fatal(err)
	}
	fmt.Println("\nLater, Ada signs, Cleo withdraws, and Finn and Gus apply.")
	printLaterOutcome(os.Stdout, later, lateApplicants)
}

// The bakery would now rather have Finn than anyone, but it has given its word.
func placeLater(first placements.Outcome, signatures []signature, seed uint64) (placements.LaterOutcome, error) {
	workshopsNow := slices.Clone(workshops)
	for at, workshop := range workshopsNow {
		if workshop.ID == bakery || workshop.ID == bikes {
			workshopsNow[at].Ranking = append(ranking{{ID: finn, Rank: 0}}, workshop.Ranking...)
		}
	}

	// Cleo stays among the applicants, and in the rankings and promises.
	applicantsNow := slices.Concat(applicants, lateApplicants)
	return placements.PlaceLater(applicantsNow, workshopsNow, seed, promisesOf(first, signatures), []int{cleo})
}

// The coordinator says who has signed, and at which workshop.
type signature struct{ applicant, workshop int }

// One round's placements are the next one's promises. A signature counts only while its holder's
// promise is at that workshop, so old ones can stay on the list.
func promisesOf(outcome placements.Outcome, signatures []signature) (promises []placements.Promise) {
	for _, placement := range outcome.Placements {
		if placement.Workshop != nil {
			promises = append(promises, placements.Promise{
				Applicant: placement.Applicant,
				Workshop:  *placement.Workshop,
				Signed:    slices.Contains(signatures, signature{placement.Applicant, *placement.Workshop}),
			})
		}
	}
	return promises
}

func printLaterOutcome(out io.Writer, later placements.LaterOutcome, late []placements.Applicant) {
	placementOf := map[int]placements.Placement{}
	for _, placement := range later.Outcome.Placements {
		placementOf[placement.Applicant] = placement
	}
	hasLetter := map[int]bool{}
	for _, change := range later.Changes {
		hasLetter[change.Applicant] = true
		name := applicantNames[change.Applicant]
		fmt.Fprintf(out, "[%s: %s, from %s to %s]\n", name, change.Kind, nameOf(change.Promised), nameOf(change.Workshop))
		if placement, isStaying := placementOf[change.Applicant]; isStaying {
			printLetter(out, placement)
		} else {
			fmt.Fprintf(out, "Dear %s, thank you for telling us that you've withdrawn.\n", name)
		}
	}
	// A late applicant who isn't placed may have no change, but is still owed an answer.
	for _, applicant := range late {
		if placement, isStaying := placementOf[applicant.ID]; isStaying && placement.Workshop == nil && !hasLetter[applicant.ID] {
			hasLetter[applicant.ID] = true
			printLetter(out, placement)
		}
	}
	printVacancies(out, later.Outcome.Vacancies)
}

func nameOf(workshop *int) string {
	if workshop == nil {
		return "no place"
	}
	return workshopNames[*workshop]
}

func printOutcome(out io.Writer, outcome placements.Outcome) {
	for _, placement := range outcome.Placements {
		printLetter(out, placement)
	}
	printVacancies(out, outcome.Vacancies)
}

func printVacancies(out io.Writer, vacancies []placements.Vacancy) {
	for _, vacancy := range vacancies {
		fmt.Fprintf(out, "Unfilled seats at %s: %d\n", workshopNames[vacancy.Workshop], vacancy.Seats)
	}
}

func printLetter(out io.Writer, placement placements.Placement) {
	name := applicantNames[placement.Applicant]
	if placement.Workshop != nil {
		fmt.Fprintf(out, "Dear %s, you have a place at %s.\n", name, workshopNames[*placement.Workshop])
	} else {
		fmt.Fprintf(out, "Dear %s, we're sorry that we couldn't place you.\n", name)
	}
	for _, miss := range placement.Misses {
		fmt.Fprintf(out, "  %s: %s\n", workshopNames[miss.Workshop], miss.Explanation)
	}
}
