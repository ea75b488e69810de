# Notes

## Rules that must always hold
They hold in a first round and in a later one. In a later round, a workshop takes those it promised
before anyone else, and an applicant takes their promised workshop before any other of equal rank.
"Would gladly take them", the draw and the best stable place are read by those orders. Someone who has
signed has turned down their other choices, so "would rather" and "higher choice" leave those out.
Everyone else's whole ranking counts.

1. No applicant would rather be at a workshop that would gladly take them, into an empty seat or
   over someone it got.
2. Nobody is placed unless both sides listed each other, and nobody is placed twice or forgotten.
3. No workshop gets more apprentices than it asked for, and every seat left over is reported.
4. A promise is the only advantage of signing up earlier, and coming earlier among a ranking's
   lines, the promises or the withdrawals gives none. If IDs follow the order of sign-up, this needs
   a seed that nobody could guess.
5. The same input and the same seed give the same result, in later versions too.
6. Every higher choice that fell through gets a true reason, once.
7. An explanation names no other applicant and gives nobody's rank, and no letter says that anyone
   has signed. A signed place gives the same reasons as any promise.
8. The draw settles the ties on both sides, and each applicant then gets the best place that any
   stable assignment gives them.
9. An error names a mistake that the round really has.
10. Someone who hasn't withdrawn keeps their promised place or gets one that they rank strictly
    higher, provided both sides still list each other and the workshop has openings for all such
    promises. Someone who has signed is never moved to another workshop, and never gets a miss for
    one. So on those conditions they stay, and aren't among the changes.
11. Someone who has withdrawn gets no entry among the placements, and everyone else fares as if they
    weren't there.
12. With no promises or withdrawals, a later round gives a first round's placements, misses and
    vacancies.
13. Each applicant whose place differs from their promise is listed once among the changes, with the
    first kind that's true, and nobody else is. So someone who withdraws with no promise isn't listed.
14. Nobody is treated as having signed at a workshop where they didn't sign. A promise is unsigned
    unless it's marked, and the small caller in hosts/go marks it just when its holder has a signature
    at that workshop.
15. Someone who has signed is listed as *gave up* only if they've withdrawn. If they're left
    unplaced, they get a miss for the workshop where they signed.
16. Nobody gets two letters from one round.

## Other rules
- A tie is not a preference: "would rather", "over someone" and "higher choice" are all strict. So a
  choice that the applicant tied with the one they got has no miss, even if they were promised it.
- If a round has several mistakes, any one of them may be reported. Which one can depend on the order
  of the input. But a signer who doesn't list their workshop is reported only if the round has no
  other kind of mistake.
- In the small caller, someone who is unplaced gets a refusal in each round while they're on the list
  of late applicants.
