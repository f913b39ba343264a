# Notes

## Open questions about the spec
- **Which format does the counting program read?** The spec doesn't say, so the same rankings are
  written both as CSV and as BLT.
- **Is a ballot's identifier unique in the contest, or only in its batch?** Taken as the contest, so
  that a ballot entered in two batches is held instead of counted twice. Batches that each number
  from 1 need a prefix.
- **Is a name repeated if its earlier mark was discarded in a tie?** Taken as no: a name is repeated
  only when it's already in the ballot's ranking.
- **Can a fault below the rank where a rule says `stop` still void the ballot?** Taken as no: those
  marks are discarded unread.
- **Is a marked ballot with no preference left blank or invalid?** Taken as invalid. Blank means
  that it has no marks, after corrections.
- **Are `N-1` and `n-1` the same ballot?** Taken as no, since online receipts may differ only in
  case. So a ballot that's entered both ways counts twice, unless a manifest shows it.
- **Should the manifest be required?** Taken as no. Without one, nothing shows that a ballot file was
  left out, or cut short between two rows.
- **Should names that look alike be refused?** Taken as no. So a batch can be named `all batches`,
  like the total in the last row. And two candidates can differ only by an invisible character, or by
  `"` and `'`, which gives them the same name in the BLT file, under different numbers.

## Rules that must always hold
1. Exported, blank, invalid and held ballots add up exactly to those received, in every batch, and
   the rankings count exactly the exported ones.
2. No ranking contains a candidate twice, or one who withdrew.
3. No ranking contains a preference that the voter didn't mark, or changes the voter's order.
4. Every mark is exported, discarded for a stated reason, or held with its ballot.
5. A ballot that the supplied rules don't settle is held. Nothing is guessed.
6. Ballot identifiers never enter the rankings, and neither does the order of the ballots.
7. The results are written whole or not at all, and never over earlier results.

## Other rules that a user would notice
- A ballot is held if it has an unclear mark anywhere, an unknown layout, or a grid of the wrong
  shape. `X` is a mark too, and any other symbol is unclear. A wrong shape is mended in the ballot file.
- Every ballot that shares an identifier is held, and its corrections aren't applied.
- Identifiers, batches and layouts are compared exactly, apart from space around a CSV cell.
- A row with no batch or identifier stops the run. A row with nothing in it isn't a ballot.
- A second header stops the run, since the rows below it may have their columns in another order.
- A quoted cell may span lines. But if two of a row's lines each have enough commas for the columns
  that are read (three in a ballot file), it stops the run, since stray `"` may have joined rows.
- Corrections have no order, and identical ones count once. A ballot is held as entered if a reviewer
  holds it, if one box is both marked and erased, if it's given two layouts, if `invalid` comes with
  any other correction, or if a correction is outside the grid or erases an empty box.
- A correction for an unknown ballot, or with a cell that its action doesn't use, stops the run.
- Ballots that the manifest counts but nobody entered are held. They're in the reconciliation's
  `held_as_missing` column, and in no other file. A batch with more entered than received, or that
  the manifest doesn't list, stops the run.
- A rank whose marks the rules discarded isn't a skipped rank, but one that a reviewer emptied is.
  Empty ranks at the end aren't skipped.
- The contest's rule that voids or holds a ballot is the only one of them that counts it in rules.csv.
  Marks below a `stop` are put down to the rule that stopped.
- Where the rules have no order and every order agrees, marks are put down to withdrawals first, then
  to repeated names, and then to ties.
- A layout may leave out only withdrawn candidates. Candidates' names must differ by more than case.
- Rankings are sorted by count, and then by the contest's list of candidates. The BLT file is for one
  seat, and has `'` for any `"` in a name.
- The reports are written for spreadsheets: they start with a byte-order mark, and a cell that could
  run as a formula gets a leading `'`. The rankings have neither.
- The result files can be read only by the user who ran the command. `--out` can't be `.` or a link.
- A run that's killed may leave `.partial-tree-of-NAME` beside the folder NAME, with private files in
  it. The next run into that folder removes it.
