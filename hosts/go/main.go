// Letters places some made-up apprentices, and prints a letter for each.
// The names stay here, and the library sees only ID numbers.
package main

import (
	"flag"
	"fmt"
	"io"
	"log"
	"os"

	"stet/placements"
)

const ada, ben, cleo, dev, edith = 1, 2, 3, 4, 5
const bakery, cabinets, bikes, pottery = 10, 20, 30, 40

var applicantNames = map[int]string{ada: "Ada", ben: "Ben", cleo: "Cleo", dev: "Dev", edith: "Edith"}

var workshopNames = map[int]string{
	bakery:   "Rye Street Bakery",
	cabinets: "Dovetail Cabinets",
	bikes:    "Spoke & Chain",
	pottery:  "Millpond Pottery",
}

// A lower rank is better, and equal ranks are a tie.
type ranking = []placements.Choice

var applicants = []placements.Applicant{
	{ID: ada, Ranking: ranking{{ID: bakery, Rank: 1}, {ID: bikes, Rank: 2}}},
	{ID: ben, Ranking: ranking{{ID: bakery, Rank: 1}, {ID: bikes, Rank: 2}}},
	{ID: cleo, Ranking: ranking{{ID: pottery, Rank: 1}, {ID: cabinets, Rank: 2}}},
	{ID: dev, Ranking: ranking{{ID: cabinets, Rank: 1}, {ID: bikes, Rank: 2}}},
	{ID: edith, Ranking: ranking{{ID: cabinets, Rank: 1}, {ID: bakery, Rank: 2}}},
}

var workshops = []placements.Workshop{
	{ID: bakery, Openings: 1, Ranking: ranking{{ID: ada, Rank: 1}, {ID: ben, Rank: 1}}},
	{ID: cabinets, Openings: 1, Ranking: ranking{{ID: cleo, Rank: 1}, {ID: dev, Rank: 2}, {ID: edith, Rank: 3}}},
	{ID: bikes, Openings: 3, Ranking: ranking{{ID: dev, Rank: 1}, {ID: ada, Rank: 2}, {ID: ben, Rank: 3}}},
	{ID: pottery, Openings: 0},
}

func main() {
	// The default suits only made-up applicants. A real round needs a random seed (see README.md).
	seed := flag.Uint64("seed", 2027, "decides the draw that breaks ties")
	flag.Parse()

	outcome, err := placements.Place(applicants, workshops, *seed)
	if err != nil {
		log.Fatal(err)
	}
	printOutcome(os.Stdout, outcome)
}

func printOutcome(out io.Writer, outcome placements.Outcome) {
	for _, placement := range outcome.Placements {
		printLetter(out, placement)
	}
	for _, vacancy := range outcome.Vacancies {
		fmt.Fprintf(out, "Unfilled seats at %s: %d\n", workshopNames[vacancy.Workshop], vacancy.Seats)
	}
}

func printLetter(out io.Writer, placement placements.Placement) {
	name := applicantNames[placement.Applicant]
	if placement.Workshop != nil {
		fmt.Fprintf(out, "Dear %s, you have a place at %s.\n", name, workshopNames[*placement.Workshop])
	} else {
		fmt.Fprintf(out, "Dear %s, we're sorry that we couldn't place you.\n", name)
	}
	for _, miss := range placement.Misses {
		fmt.Fprintf(out, "  %s: %s\n", workshopNames[miss.Workshop], miss.Explanation)
	}
}
