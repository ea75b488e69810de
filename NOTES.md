# Notes

## Open questions
- **How much may an applicant learn of a workshop's ranking?** The spec wants to know why a choice
  fell through, without exposing other people's rankings. We tell applicants that a workshop didn't
  list them, preferred those it took, or tied them with someone who won the draw. Someone who also
  knows the seed and the IDs of those who went there can learn how it ranked *them*. Say that the
  seed is 2027, two seats go to 2 and 3, and 1 hears of a lost draw. 1's ticket beats 2's, so the tie
  was with 3, and the workshop ranked 2 above 3. If that's too much, the service can keep the seed or
  other people's IDs from applicants, who then can't check the draw, or word those three reasons alike.
- **Should a ranking that names an unknown ID stop the round?** We refuse it, since a mistyped ID
  would otherwise cost someone a place unnoticed. So when someone withdraws, the service has to take
  them out of the rankings too. Only one mistake is reported at a time, so mending that by hand takes
  a rerun for each ranking that names them.
- **Should ties be broken so as to place more people?** We leave them to the draw alone. Say that Ada
  likes the bakery and the bike shop equally, Ben lists only the bakery, and each has one seat. The
  bakery prefers Ada to Ben, and the bike shop lists Ada. Half of all seeds send Ada to the bakery,
  which leaves Ben unplaced and the bike shop empty. The spec allows that. Swaps after the draw could
  place both, but would change rules 5 and 8, and could reward those who misstate their rankings.

## Rules that must always hold
1. No applicant would rather be at a workshop that would gladly take them, into an empty seat or
   over someone it got.
2. Nobody is placed unless both sides listed each other, and nobody is placed twice or forgotten.
3. No workshop gets more apprentices than it asked for, and every seat left over is reported.
4. Signing up earlier gives no advantage, and nor does coming earlier among a ranking's lines. If
   IDs follow the order of sign-up, this needs a seed that nobody could guess.
5. The same rankings and the same seed give the same result, in later versions too.
6. Every higher choice that fell through gets a true reason, once.
7. An explanation names no other applicant, and gives nobody's rank.
8. The draw settles the ties on both sides, and each applicant then gets the best place that any
   stable assignment gives them.
9. An error names a mistake that the round really has.

## Other rules
- "Would rather" and "over someone" are strict: a tie is not a preference.
- If a round has several mistakes, only one is reported. Which one can depend on the order of the
  input.
- A choice that the applicant tied with the one they got isn't a higher choice, and gets no reason.
