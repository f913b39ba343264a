# Notes

## Open questions about the spec
- **Which format does the counting program read?** The spec doesn't say, so the same rankings are
  written both as CSV and as BLT.
- **Is a ballot's identifier unique in the contest, or only in its batch?** Taken as the contest, so
  that a ballot entered in two batches is held instead of counted twice. Batches that each number
  from 1 need a prefix.
- **Is a name repeated if its earlier mark was discarded in a tie?** Taken as no: a name is repeated
  only when it's already in the ballot's ranking.
- **Can a fault below the rank where a rule says `stop` still void the ballot?** Taken as no: those
  marks are discarded unread.
- **Is a marked ballot with no preference left blank or invalid?** Taken as invalid. Blank means
  that it has no marks, after corrections.

## Rules that must always hold
1. Exported, blank, invalid and held ballots add up exactly to those received, in every batch, and
   the rankings count exactly the exported ones.
2. No ranking contains a candidate twice, or one who withdrew.
3. No ranking contains a preference that the voter didn't mark, or changes the voter's order.
4. Every mark is exported, discarded for a stated reason, or held with its ballot.
5. A ballot that the supplied rules don't settle is held. Nothing is guessed.
6. Ballot identifiers never enter the rankings, and neither does the order of the ballots.
7. The results are written whole or not at all, and never over earlier results.
