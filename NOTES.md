# Notes

## Open questions about the spec
- **What if a ruling's `candidate` could mean two candidates?** With both `-Cy` and `'-Cy` standing,
  the cell `'-Cy` is one's name, and is how held.csv writes the other's. Taken as stopping the run
  (rule 16), like any other cell that could mean two things. `-Cy` and `''-Cy` each mean just one.

## Rules that must always hold
1. Exported, blank, invalid and held ballots add up exactly to those received, in every batch, and
   the rankings count exactly the exported ones.
2. No ranking contains a candidate twice, or one who withdrew.
3. No ranking contains a preference that the voter didn't mark, or changes the voter's order.
4. Every mark is exported, discarded for a stated reason, or held with its ballot.
5. A ballot that the supplied rules and rulings don't settle is held. Nothing is guessed.
6. Ballot identifiers never enter the rankings, and neither does the order of the ballots.
7. The results are written whole or not at all, and never over earlier results.
8. At most one copy of an identifier is exported.
9. The order of files and rows changes no ranking or figure.
10. Rulings never change the number received, and a file of rulings never adds a ballot.
11. A correction is overruled only as the table of rulings in README.md says, and a ruling affects
    only its own identifier's ballots.
12. With `--max-choices N`, no ranking has more than N preferences, and each is the start of the
    ranking that its ballot has without the option.
13. `--max-choices` never changes whether a ballot is exported, blank, invalid or held.
14. `invalid` never voids more copies than its file has rows for.
15. In a file that's accepted, every line below the header is read as its own row, unless it has
    nothing in it.
16. No applied ruling names one candidate and changes another's box.

## Other rules that a user would notice
- A ballot is held if it has an unclear mark anywhere, an unknown layout, or a grid of the wrong
  shape. `X` is a mark too, and any other symbol is unclear.
- Ballots with one identifier are copies even in different batches, so batches that each number from
  1 need a prefix.
- Identifiers, batches, layouts and entered grids are compared exactly, apart from space around a CSV
  cell. So `N-1` and `n-1` are two ballots.
- Names that look alike are accepted: a batch named `all batches`, or two candidates who differ only
  by an invisible character, or by `"` and `'`.
- A row with no batch or identifier stops the run. A row with nothing in it isn't a ballot.
- A second header stops the run, since the rows below it may have their columns in another order.
  So does the header of a file of rulings below ballots: a row with `ballot`, `action` and `by`.
- Corrections have no order, and identical ones count once. A ballot is held as entered if a reviewer
  holds it, if one box is both marked and erased, if it's given two layouts, if `invalid` comes with
  any other correction, or if a correction is outside the grid or erases an empty box.
- A correction or a ruling for an unknown ballot, or with a cell that its action doesn't use, stops
  the run. `hold` isn't a ruling, and `grid` and `count` aren't corrections.
- No ruling overrules another, so `count` with `invalid` is a conflict. That copy still stands.
- Too few `invalid` rows for copies that are alike stop the run even if there's a `count` for them too,
  or another file has enough.
- Two `grid` rulings that differ only by `x` and `X` agree. One that doesn't have its layout's shape
  is applied, and the ballot is then held as `wrong_shape`.
- Voiding one copy doesn't make another stand, and a copy that's ruled `invalid` still counts as one
  of its preferred batch's copies.
- A ruling's cell could mean two things if, with and without its `'`, it names two identifiers, or two
  batches, layouts or grids among the copies. The row's other cells aren't used to choose.
- A ruling's `candidate` isn't checked if its row prints nobody, because the layout is unknown or has
  no such row. That ballot is held anyway.
- In decisions.csv, a reviewer's `hold` is `applied` when it's what holds the ballot.
- A correction shows as `overruled` even if its ballot is held as entered. But when no copy stands,
  it's `unused` unless all are voided.
- Ballots that the manifest counts but nobody entered are held. They're in the reconciliation's
  `held_as_missing` column, and in no other file. A batch with more entered than received, or that
  the manifest doesn't list, stops the run.
- A ballot is blank if it has no marks, after corrections and rulings. A marked one with no preference
  left is invalid.
- A name is repeated only when it's already in the ballot's ranking, so not after a discarded tie.
- A rank whose marks the rules discarded isn't a skipped rank, but one that a reviewer emptied is.
  Empty ranks at the end aren't skipped.
- The contest's rule that voids or holds a ballot is the only one of them that counts it in rules.csv.
  Marks below a `stop` are put down to the rule that stopped, and can't void the ballot.
- Where the rules have no order and every order agrees, marks are put down to withdrawals first, then
  to repeated names, and then to ties.
- A layout may leave out only withdrawn candidates. Candidates' names must differ by more than case.
- Rankings are sorted by count, and then by the contest's list of candidates. The BLT file is for one
  seat, and has `'` for any `"` in a name.
- The N of `--max-choices` is written in digits alone, so `02` is 2 and `+2` is refused. It can be of
  any size. rules.csv has a row for `max_choices` only when the option is given, even if it cuts nothing.
- The reports are written for spreadsheets: they start with a byte-order mark, and a cell that could
  run as a formula gets a leading `'`. The rankings have neither.
- The result files can be read only by the user who ran the command. `--out` can't be `.` or a link.
- A run that's killed may leave `.partial-tree-of-NAME` beside the folder NAME, with private files in
  it. The next run into that folder removes it.
