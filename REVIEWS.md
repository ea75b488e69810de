# Reviews
Of the points for the owner below, 1, 2, 3, 6, 7 and 10 have since been settled, as README.md describes.

## 2027-01-06, after signed promises
**No bug found.** All of this went through a release build of the Go package.
- It agreed with a model written from README.md on 100,200 later rounds and as many first ones, of
  up to 500 applicants. They had many ties, empty rankings, signed promises, promises that can't be
  kept, withdrawals, and extreme IDs, ranks, openings and seeds.
- In 3,000 springs of six rounds, chained by `promisesOf` with a new seed each time, people signed
  and withdrew. Nobody was displaced, and no signer was moved.
- The ticket's seven cases, and the answers in README.md's later-round examples, are right.
- Sixteen goroutines shared one input under the race detector. No call changed its input, and
  editing one answer changed no other.
- 900 applicants who each rank 300 workshops take 0.5 s, tied or not. 2,000 who each rank 1,000 take
  4 s, and 40,000 for one workshop's 20,000 seats take 3 s.

### For the owner to decide
These follow the rules as written, but could hurt someone. The seed is 2027, "1: 10, 20" is a
ranking, and each workshop has one opening. The first two are NOTES.md's open questions.

1. **A signer can lose their seat to someone who hasn't signed.** 1: 10, 20. 2: 10, 20. 10: 2, 1.
   20: 1, 2. Both were promised 10, which has cut a seat, and only 1 has signed. Then 2 keeps 10, and
   1 is *displaced* with no place, though 2 could have had 20. If 10 ranks the two equally, the draw
   decides, and can go against the signer too. The ticket says, with no exception, that someone who
   has signed stays. Should a signed promise come first?
2. **A signer whose promise can't be kept gets nothing, even with a seat free.** In that case 20 stays
   empty, and 1's letter doesn't mention it. Unsigned, 1 would have got it. It's the same if 10 stops
   listing 1. And if a signer's own ranking leaves out the workshop they signed with, they're listed
   as *gave up*, the seat goes to someone else, and their letter says "we couldn't place you" with no
   reason. No error is given. Should such a round be refused, or the signer compete again?
3. **The small caller remembers who signed, but not where.** Go on from case 1 with
   `promisesOf(outcome, []int{1})`, as README.md suggests. The next round drops 1's promise and places
   them at 20, though nobody unmarked it. The round after marks them as signed at 20. If 2 then
   withdraws, 1 stays at 20, and 10, where they really signed, has a vacancy. Should the caller keep
   the workshop with each signature?
4. **A forgotten mark or withdrawal gives no warning.** 1: 10. 2: 10, 20. 10: 1, 2. 20: 2. 1 has
   withdrawn, and 2 has signed at 20. If the next round leaves out the mark, 2 is *moved up* to 10. If
   it leaves out the withdrawal, 1 is *newly placed* at 10. README.md says to repeat both, but an
   outcome carries neither. Does the service store them?
5. **A guessable seed is accepted.** With the small caller's default of 2027, ID 86 wins a tie among
   IDs 1 to 300. README.md warns of it. Does the service draw its own?

Two other gaps are as README.md describes them, and the owner has already accepted both: what a lost
draw can reveal, and that the draw doesn't try to fill seats.

## 2027-01-06, a second look
**No bug found.** This tried what the review above didn't, through a release build of the Go package.
- **Refusals.** Of 400,000 calls, 169,000 had mistakes, some of them several. Just those were
  refused, each with a true mistake, the right IDs and words, and no outcome. All twelve errors came up.
- **Gaming.** In 3,000 small rounds, each applicant tried every ranking of the three workshops, and
  none got a better place by lying. An extra seat or someone else's withdrawal left nobody worse off.
- **The draw** agrees with Go's SHA-256 for an applicant's ties, with seeds and IDs of every length.
- **Hard input.** 900 applicants who each rank 300 workshops take under 0.4 s, even if each newcomer
  pushes someone out, all are promised one seat, or the IDs differ only in their high bits. One
  withdrawal that moves 20,000 people up takes 0.07 s, and a signer stops that chain at the right spot.
- **In a service.** Memory stayed level over 9,600 calls from eight goroutines. A call that's stopped
  by `SetMemoryLimit` gives an error and no outcome, and the next call is right. An outcome survives
  JSON and later edits to the input, and rankings may share one array.
- **Elsewhere.** README.md's commands and first example work in a fresh clone. The library gives the
  same answers on 32-bit x86, though the small caller doesn't compile there, since it uses `int`.

### For the owner to decide
The five above are still open. These too follow the rules as written, and use the same notation.

6. **Removing a workshop that has closed can leave its apprentice untold.** 1: 10. 10: 1. 1 is
   promised 10, which closes and is taken out of the workshops and rankings. The round is refused:
   "applicant 1 is promised workshop 10, which isn't in this round". If that's mended by deleting the
   promise, 1 is unplaced with no change, so their last letter still says that they have a place. If
   10 stays with no openings but is struck from 1's ranking, 1 *gave up*, and is given no reason. Only
   setting the openings to 0 and leaving the rest gives *displaced* and a reason. Should README.md
   say so?
7. **A rerun can take back a place without listing a change.** 1: 10, 20. 2: 10. 3: 20. 10: 2, 1.
   20: 1, 3. 1 and 2 are promised 10, and 1 has signed. Then 1 is *displaced*, and 3 is *newly placed*
   at 20. Unmark 1 and rerun, as README.md advises, and 1 takes 20. Now 3 is unplaced and isn't among
   the changes. If the first run's letters went out, 1 and 3 have both been told that they have the
   one seat. Does the service hold its letters until the last rerun?
8. **A later round's openings include the promised seats, which README.md doesn't spell out.** 1: 10.
   2: 10. 10 has two openings and lists 1, 2. Both are placed. If 10 then reports no openings, meaning
   that it's full, both are *displaced*, with no error. Which number does the coordinator ask for?
9. **The order of a ranking's lines counts for nothing if `Rank` is left out.** Go fills in 0, so all
   are tied. With `[]Choice{{ID: 20}, {ID: 10}}` and both workshops listing them, 1 is drawn to 10,
   gets no miss for 20, and 20 stays empty. Does the service always number its lines?
10. **The small caller can print one letter twice.** 1: 10. 2: 10. 10: 1, 2. Both are promised 10,
    which has cut a seat. If 2 applied late for an earlier round and is still on the list given to
    `printLaterOutcome`, their refusal is printed twice. The demo has only one later round, so it
    can't get there. Is that list meant to hold just this round's late applicants?
