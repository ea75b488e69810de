// Letters places some made-up apprentices, and prints a letter for each. Then it runs a later
// round, and prints the new letters.
//
// This file is only the demo. What a service should copy is in promises.go and letters.go.
package main

import (
	"flag"
	"fmt"
	"log"
	"os"
	"slices"

	"stet/placements"
)

const ada, ben, cleo, dev, edith, finn, gus = 1, 2, 3, 4, 5, 6, 7
const bakery, cabinets, bikes, pottery = 10, 20, 30, 40

var applicantNames = map[int]string{ada: "Ada", ben: "Ben", cleo: "Cleo", dev: "Dev", edith: "Edith", finn: "Finn", gus: "Gus"}

var workshopNames = map[int]string{
	bakery:   "Rye Street Bakery",
	cabinets: "Dovetail Cabinets",
	bikes:    "Spoke & Chain",
	pottery:  "Millpond Pottery",
}

// A lower rank is better, and equal ranks are a tie.
type ranking = []placements.Choice

var applicants = []placements.Applicant{
	{ID: ada, Ranking: ranking{{ID: bakery, Rank: 1}, {ID: bikes, Rank: 2}}},
	{ID: ben, Ranking: ranking{{ID: bakery, Rank: 1}, {ID: bikes, Rank: 2}}},
	{ID: cleo, Ranking: ranking{{ID: pottery, Rank: 1}, {ID: cabinets, Rank: 2}}},
	{ID: dev, Ranking: ranking{{ID: cabinets, Rank: 1}, {ID: bikes, Rank: 2}}},
	{ID: edith, Ranking: ranking{{ID: cabinets, Rank: 1}, {ID: bakery, Rank: 2}}},
}

var lateApplicants = []placements.Applicant{
	{ID: finn, Ranking: ranking{{ID: bakery, Rank: 1}, {ID: bikes, Rank: 2}}},
	{ID: gus, Ranking: ranking{{ID: pottery, Rank: 1}}},
}

var workshops = []placements.Workshop{
	{ID: bakery, Openings: 1, Ranking: ranking{{ID: ada, Rank: 1}, {ID: ben, Rank: 1}}},
	{ID: cabinets, Openings: 1, Ranking: ranking{{ID: cleo, Rank: 1}, {ID: dev, Rank: 2}, {ID: edith, Rank: 3}}},
	{ID: bikes, Openings: 3, Ranking: ranking{{ID: dev, Rank: 1}, {ID: ada, Rank: 2}, {ID: ben, Rank: 3}}},
	{ID: pottery, Openings: 0},
}

func main() {
	// The defaults suit only made-up applicants. Each real round needs a random seed (see README.md).
	seed := flag.Uint64("seed", 2027, "decides the draw that breaks ties")
	laterSeed := flag.Uint64("later-seed", 2028, "decides the later round's draw")
	flag.Parse()

	outcome, err := placements.Place(applicants, workshops, *seed)
	if err != nil {
		log.Fatal(err)
	}
	printer := letterPrinter{os.Stdout, applicantNames, workshopNames}
	printer.printOutcome(outcome)

	later, err := runDemoLaterRound(outcome, []signature{{ada, bakery}}, *laterSeed)
	if err != nil {
		log.Fatal(err)
	}
	fmt.Println("\nLater, Ada signs, Cleo withdraws, and Finn and Gus apply.")
	printer.printLaterOutcome(later, lateApplicants)
}

// Cleo withdraws, and Finn and Gus apply. The bakery would now rather have Finn than anyone, but it
// has given its word.
func runDemoLaterRound(first placements.Outcome, signatures []signature, seed uint64) (placements.LaterOutcome, error) {
	workshopsNow := slices.Clone(workshops)
	for at, workshop := range workshopsNow {
		if workshop.ID == bakery || workshop.ID == bikes {
			workshopsNow[at].Ranking = append(ranking{{ID: finn, Rank: 0}}, workshop.Ranking...)
		}
	}

	// Cleo stays among the applicants, and in the rankings and promises.
	applicantsNow := slices.Concat(applicants, lateApplicants)
	return placements.PlaceLater(applicantsNow, workshopsNow, seed, promisesOf(first, signatures), []int{cleo})
}
