# Reviews

## 2027-01-06, after signed promises
**No bug found.** All of this went through a release build of the Go package.
- It agreed with a model written from README.md on 100,200 later rounds and as many first ones, of
  up to 500 applicants. They had many ties, empty rankings, signed promises, promises that can't be
  kept, withdrawals, and extreme IDs, ranks, openings and seeds.
- In 3,000 springs of six rounds, chained by `promisesOf` with a new seed each time, people signed
  and withdrew. Nobody was displaced, and no signer was moved.
- The ticket's seven cases, and the answers in README.md's later-round examples, are right.
- Sixteen goroutines shared one input under the race detector. No call changed its input, and
  editing one answer changed no other.
- 900 applicants who each rank 300 workshops take 0.5 s, tied or not. 2,000 who each rank 1,000 take
  4 s, and 40,000 for one workshop's 20,000 seats take 3 s.

### For the owner to decide
These follow the rules as written, but could hurt someone. The seed is 2027, "1: 10, 20" is a
ranking, and each workshop has one opening. The first two are NOTES.md's open questions.

1. **A signer can lose their seat to someone who hasn't signed.** 1: 10, 20. 2: 10, 20. 10: 2, 1.
   20: 1, 2. Both were promised 10, which has cut a seat, and only 1 has signed. Then 2 keeps 10, and
   1 is *displaced* with no place, though 2 could have had 20. If 10 ranks the two equally, the draw
   decides, and can go against the signer too. The ticket says, with no exception, that someone who
   has signed stays. Should a signed promise come first?
2. **A signer whose promise can't be kept gets nothing, even with a seat free.** In that case 20 stays
   empty, and 1's letter doesn't mention it. Unsigned, 1 would have got it. It's the same if 10 stops
   listing 1. And if a signer's own ranking leaves out the workshop they signed with, they're listed
   as *gave up*, the seat goes to someone else, and their letter says "we couldn't place you" with no
   reason. No error is given. Should such a round be refused, or the signer compete again?
3. **The small caller remembers who signed, but not where.** Go on from case 1 with
   `promisesOf(outcome, []int{1})`, as README.md suggests. The next round drops 1's promise and places
   them at 20, though nobody unmarked it. The round after marks them as signed at 20. If 2 then
   withdraws, 1 stays at 20, and 10, where they really signed, has a vacancy. Should the caller keep
   the workshop with each signature?
4. **A forgotten mark or withdrawal gives no warning.** 1: 10. 2: 10, 20. 10: 1, 2. 20: 2. 1 has
   withdrawn, and 2 has signed at 20. If the next round leaves out the mark, 2 is *moved up* to 10. If
   it leaves out the withdrawal, 1 is *newly placed* at 10. README.md says to repeat both, but an
   outcome carries neither. Does the service store them?
5. **A guessable seed is accepted.** With the small caller's default of 2027, ID 86 wins a tie among
   IDs 1 to 300. README.md warns of it. Does the service draw its own?

Two other gaps are as README.md describes them, and the owner has already accepted both: what a lost
draw can reveal, and that the draw doesn't try to fill seats.
