# Fair Apprentice Placements

This library matches apprentices to workshops, for a Go service. You give it both sides' rankings,
each workshop's number of openings, and a seed, which is a random number for breaking ties. It returns
the placements, the unfilled seats and why each higher choice fell through. It sees only ID numbers,
so names, records and letters stay in your service. After the letters go out, it can run
[a later round](#a-later-round) that keeps promised places.

Its method is called *deferred acceptance*. Each applicant asks for their first choice. A workshop
holds its seats for the best of those who have asked so far, and turns the others away. Whoever is
turned away asks for their next choice, and no seat is final until nobody has anywhere left to ask.
In the end, no applicant would rather be at a workshop that would gladly take them.

## Build it
The library is written in Stet, and builds to a plain Go package, which needs Go 1.24 and no cgo.

```sh
stet release placements.stet --lib go -o dist/go
cd hosts/go
go run . -seed 2027   # prints letters for five made-up applicants, and then a later round's
go test .
```

The program in hosts/go is *the small caller*, an example of what your service does around the
library. Its main.go only holds made-up people, and its other two files are the ones to copy:
- [promises.go](hosts/go/promises.go) makes each round's promises from the round before.
- [letters.go](hosts/go/letters.go) works out who is owed a letter, and prints it.

## Call it
To run a first round, call `Place`. To try this example, build the library as above, and make a new
folder in hosts/. Copy [hosts/go/go.mod](hosts/go/go.mod) into it, save the example there as main.go,
and run `go run .`. Your own service's go.mod needs the same `require` and `replace` lines, with its
path to dist/go.

```go
package main

import (
	"fmt"
	"log"

	"stet/placements"
)

func main() {
	// A lower rank is better, and equal ranks are a tie. Leave out anyone who isn't acceptable.
	applicants := []placements.Applicant{
		{ID: 1, Ranking: []placements.Choice{{ID: 10, Rank: 1}, {ID: 20, Rank: 2}}},
		{ID: 2, Ranking: []placements.Choice{{ID: 10, Rank: 1}, {ID: 20, Rank: 2}}},
	}
	workshops := []placements.Workshop{
		{ID: 10, Openings: 1, Ranking: []placements.Choice{{ID: 1, Rank: 1}, {ID: 2, Rank: 1}}},
		{ID: 20, Openings: 2, Ranking: []placements.Choice{{ID: 2, Rank: 1}}},
	}

	const seed = 2027 // Only for this example. A real one must be random: see "The seed" below.
	outcome, err := placements.Place(applicants, workshops, seed)
	if err != nil {
		log.Fatal(err)
	}
	for _, placement := range outcome.Placements {
		if placement.Workshop != nil {
			fmt.Println(placement.Applicant, "goes to", *placement.Workshop)
		}
		for _, miss := range placement.Misses {
			fmt.Println("  missed", miss.Workshop, "-", miss.Explanation)
		}
	}
	fmt.Printf("%+v\n", outcome.Vacancies)
}
```

It prints:
```
1 goes to 10
2 goes to 20
  missed 10 - You tied for a seat at this workshop, and the draw went to someone else.
[{Workshop:20 Seats:1}]
```

Only `Rank` orders a ranking. **Lines whose `Rank` is left out are all tied, whatever their order,**
since Go gives each of them the rank 0.

Placements and vacancies come in order of ID. `Place` returns a `Problem`, which names the IDs, if
two applicants or two workshops share an ID, if openings are negative, or if a ranking names someone
twice or someone who isn't in the round. Several goroutines may call it at once. It takes about 4 ms
for 400 applicants with 8 choices each, and 0.3 s for 900 who each rank 300 workshops.

## Explanations
An applicant gets a `Miss` for each workshop that they ranked above the one they got, or for all
their choices if they weren't placed. That leaves out any that they turned down by signing. The best
comes first. A `Miss` has a sentence for the letter, and the first of these reasons that's true:

| Reason | The workshop |
|-|-|
| `ReasonNoOpenings` | asked for no apprentices |
| `ReasonNotListed` | didn't list the applicant |
| `ReasonPromised` | is full, made the applicant no promise, and got someone whom it had promised and doesn't rank above the applicant |
| `ReasonOutranked` | is full, and ranked everyone it got above the applicant |
| `ReasonLostDraw` | is full, and the applicant tied with someone who got in by the draw |

It names no other applicant and gives no rank. It does tell applicants how a workshop saw *them*.
With the seed and the IDs of those who got in, someone who lost a draw can sometimes also tell which
of those the workshop ranked higher. So the service must keep other people's IDs from applicants.

## A later round
When people withdraw or apply late, or workshops change their openings, call `PlaceLater` with both
sides as they now stand. A *promise* is a place that an applicant has been told is theirs. One round's
placements can be the next one's promises, as `promisesOf` shows in
[hosts/go/promises.go](hosts/go/promises.go).

```go
promises := []placements.Promise{{Applicant: 1, Workshop: 10}, {Applicant: 2, Workshop: 20}}
withdrawn := []int{1}
later, err := placements.PlaceLater(applicants, workshops, laterSeed, promises, withdrawn)
// With the rankings above, 1 gave up 10, and 2 moved up from 20 to 10.
```

**A workshop's openings include the seats that it has promised.** A workshop that has promised both of
its two seats still has two openings. If you give it none, both of those people lose their places.

Someone who has withdrawn stays among the applicants, and may still be named in rankings and
promises. They get no entry among the placements. The library remembers nothing between calls, so
list them as withdrawn in every round after that too.

Apart from [signing](#signed-promises), two things differ from a first round:
- A workshop takes those it promised before anyone else. Within each of those two groups, its ranking
  decides and then the draw.
- An applicant takes their promised workshop before any other of equal rank.

A promise counts only at its own workshop, only while both sides list each other, and never beyond
the openings. Unless they've signed, its holder still competes for their higher choices, and a seat
that they leave is open to others.

`later.Outcome` has the placements, misses and vacancies. `later.Changes` says who gets a new letter.
It has a `Change` for each applicant whose place differs from their promise, withdrawn or not, in
order of ID. That gives the promised workshop and the new one, either of which may be nil, and the
first of these kinds that's true:

| Kind | The applicant |
|-|-|
| `ChangeKindNewlyPlaced` | had no promise |
| `ChangeKindGaveUp` | withdrew, or no longer lists the promised workshop |
| `ChangeKindMovedUp` | ranks the new workshop strictly higher |
| `ChangeKindDisplaced` | lost the promised place in any other way |

A late applicant who isn't placed has no change, so look among the placements for their first letter,
as `printLaterOutcome` does in [hosts/go/letters.go](hosts/go/letters.go). Skip anyone who already has a
letter from this round, such as a late applicant who had a promise and lost it.

`PlaceLater` refuses all that `Place` does, even in the ranking of someone who has withdrawn. It also
refuses a promise with an unknown applicant or workshop, two promises for one applicant, and a
withdrawn ID that's unknown or repeated. Last, it refuses a round in which someone has signed and
hasn't withdrawn, but doesn't list that workshop. It takes about as long as `Place`.

### Signed promises
A promise is unsigned unless you mark it, and you have to mark it again in each round.

```go
promises[1].Signed = true
// Now 1 still gives up 10, but 2 stays at 20, and 10 has a vacancy.
```

Someone who has signed has turned down their other choices. They get no misses for those, and leave
the seats there to others. You needn't edit their ranking, and all of it is still checked for
mistakes. They can still withdraw. Anyone who misses their workshop hears the same reason as for any
promise.

Their ranking has to list that workshop, at any rank, unless they've withdrawn. Otherwise the round is
refused with "applicant 1 has signed at workshop 10, but doesn't list it". Find out which is wrong,
and then mend the ranking, unmark the promise or list them as withdrawn.

Signing gives no stronger hold on the seat than any promise does. Where a workshop has too few
openings for its promises, its ranking decides and then the draw, whoever has signed. If they lose
there, or the workshop no longer lists them, **someone who has signed is left unplaced**, and is
among the changes. They have no promise in the next round, so there they compete for all their choices
again. If none of this run's letters have gone out, you can instead unmark the promise and
[rerun the round](#a-rerun-or-a-new-round).

`promisesOf` takes a list of signatures, each of which names an applicant and a workshop. A signature
counts whenever its holder's promise is at that workshop, and nowhere else, so you needn't take it off
the list.

### A rerun or a new round
A rerun runs the same round again, with the same seed and any corrections. **It replaces the earlier
run, and is safe only while none of that run's letters have gone out.** It knows nothing of that run,
so it can give a seat to someone else, and list no change for whoever was told that they had it.

Once any of the letters have gone out, send the rest, and run a new later round with a new seed. Its
promises are the places in those letters, along with the places of those who stayed and so got no
letter. `promisesOf` makes them all from that run's outcome.

### Closing a workshop
Give it no openings, and leave the rankings and promises as they are. Everyone who was promised a place
there is then among the changes.

Don't take the workshop out: a round is refused if a promise names a workshop that isn't in it. And
don't delete the promise to get past that. **Deleting a promise hides the loss from the changes,** so
its holder can be left unplaced with no new letter.

## Ties
Each applicant draws one ticket, which counts at every workshop, and the lower ticket wins a tie. A
ticket is the first 16 hex digits of a SHA-256 hash of the seed and the ID, so anyone can check it:

```sh
printf '2027 applicant 1' | sha256sum   # 4e8a4fad7fd398d9…
```

An applicant's own ties are broken in the same way, by the hash of `2027 applicant 1 workshop 10`.
If two tickets are equal, the lower ID wins. The draw doesn't try to fill seats, so another seed may
place more people, or fewer.

## The seed
The draw is fair only if nobody could guess the seed, and the library can't check that. Once the IDs
and rankings are final, draw one from Go's `crypto/rand`, or roll a die 19 times and write the digits
in a row. Save it, and use it for every rerun of that round. A later round needs a new one, since by
then the first may be known.

Don't use the year, last spring's seed or a roll or two of a die. Whoever knows the seed in advance
knows which IDs are lucky: with 2027, ID 86 wins every tie among IDs 1 to 300. And whoever may try
several seeds can pick who wins a tie.

## What's proved
Stet's compiler proves the statements below for every possible input, when you run `stet prove`. They're
written as claims in [placements.stet](placements.stet) and [proved.stet](proved.stet), in terms that
[rules.stet](rules.stet) and [rankings.stet](rankings.stet) define. The arguments are in proofs/.

**In every round:**
- The placements are *stable*: no applicant would rather be at a workshop that would gladly take
  them, into an empty seat or over someone it got.
- The draw settles both sides' ties. The placements are still stable if winning it counts as being
  preferred, and no other placements that are stable in that sense give anyone a better place.
- Every applicant appears exactly once, and is placed only if both sides listed each other.
- No workshop gets more apprentices than it asked for, and the unfilled seats are exactly right.
- Each applicant gets one miss for each higher choice, and none for any other workshop. The best
  comes first, and tied ones come in order of ID.
- Each reason is the first true one in the table, and its sentence depends only on the reason. If
  it's a lost draw, nobody of the same rank got in with a higher ticket.
- Only one outcome keeps all of the rules above. So a later version that keeps them, with the same
  tickets and wording, gives the same outcome.
- The order of the input makes no difference to the outcome or the changes. That goes for the
  applicants, the workshops, each ranking's lines, the promises and the withdrawals.
- A round is refused if it has one of the mistakes listed for it above, and only then. The error
  names a mistake that the round really has.
- Unless it runs out of memory, every call ends without a panic.

**In a later round,** the rules on places and misses are read with three differences:
- Promises come first. A workshop takes those it promised even over someone it ranks higher, and an
  applicant takes their promised workshop before any other of equal rank.
- Those who have withdrawn are left out.
- Someone who has signed wants only their promised workshop. Everyone else's whole ranking counts.

It's also proved of a later round that:
- A promise is kept, or its holder gets a place that they rank strictly higher, on three conditions:
  they haven't withdrawn, both sides still list each other, and the workshop has openings for all of
  its promises that meet the first two.
- Someone who has signed isn't placed at another workshop, and gets no miss for one. On those three
  conditions they stay, have no misses and aren't among the changes. Otherwise they can be left
  unplaced.
- Someone who has signed and hasn't withdrawn is never listed as *gave up*. If they're left unplaced,
  they get a miss for the workshop where they signed.
- Someone who has withdrawn has no placement. The placements, misses and vacancies are the same as if
  they had never applied, been ranked or been promised a place.
- With no promises or withdrawals, the placements, misses and vacancies are a first round's.
- The changes are exactly as described above, each with the first true kind.

**What the proofs leave out.** They cover the Stet source of `place` and `place_later`, and not the
Go that's made from it.
- Each round knows only the promises, signed marks and withdrawals that you pass to it. If you leave
  one out, a promised seat can be given away, a signer moved or someone who withdrew placed, with no
  error.
- They take the seed, the tickets and the sentences as given. They would still hold for a draw that
  favored low IDs, a seed that was picked to favor someone, or a sentence that said the wrong thing.

## What's only tested
These are checked on examples, and aren't proved. `stet test --scripts` runs all of the tests.
- The tickets are the hashes described above, and over many seeds a low ID wins a tie no more often
  than a high one. That matters if the service hands out IDs in order of sign-up.
- The five explanations and the thirteen errors have the right wording. The explanations name nobody,
  and never mention signing.
- The generated Go works, even when several goroutines call it. Go tests check a first round's
  placements and seats, and a later round's promises, again for up to 20,000 applicants. For up to
  3,000, they compare the whole outcome and the changes with a plain version that works out its own
  tickets.
- The small caller makes the right promises and letters. In 300 random springs of nine rounds, people
  are held just where they signed, whoever is owed a letter gets just one, and everyone's last letter
  gives the place that they have.

As a check on the claims themselves, the places are also compared with a search of every assignment
on 3,000 small first rounds, as many later ones, and as many again in which some have signed.
