# Notes

## Open questions about the spec
There are none.

## Rules that must always hold
1. Exported, blank, invalid and held ballots add up exactly to those received, in every batch, and
   the rankings count exactly the exported ones.
2. A ranking has only preferences that the voter marked, in the voter's order. It has no candidate
   twice, and none who withdrew.
3. Every mark is exported, discarded for a stated reason, or held with its ballot.
4. A ballot that the supplied rules and rulings don't settle is held. Nothing is guessed.
5. Ballot identifiers never enter the rankings, and the order of files and rows changes no ranking
   or figure.
6. The results are written whole or not at all, and never over earlier results.
7. At most one copy of an identifier is exported, and `invalid` never voids more copies than its file
   has rows for.
8. No ruling, and no file of rulings, adds a ballot or changes the number received.
9. A ruling affects only its own identifier's ballots, and overrules a correction only as the table
   of rulings in README.md says. No applied ruling names one candidate and changes another's box.
10. `--max-choices N` only cuts each ranking down to its first N preferences. It never changes whether
    a ballot is exported, blank, invalid or held.
11. In a file that's accepted, every line below the header is read as its own row, unless it has
    nothing in it.

## Other rules that a user would notice
### Input
- Identifiers, batches, layouts and entered grids are compared exactly, apart from space around a CSV
  cell. So `N-1` and `n-1` are two ballots, and a batch may be named `all batches`.
- Candidates' names must differ by more than case, but an invisible character, or `"` against `'`, is
  enough. A layout may leave out only withdrawn candidates.
- A ballot's row stops the run if it has no batch or identifier. So does the header of a file of
  rulings that's joined below ballots: a row with `ballot`, `action` and `by`.
- A batch that the manifest doesn't list, or that has more entered than received, stops the run.
- The N of `--max-choices` is written in digits alone, so `02` is 2 and `+2` is refused. It can be of
  any size.

### Marks and the contest's rules
- `X` is a mark too, and any symbol but `x`, `X` and `.` is unclear.
- Unless it's voided or superseded, a ballot is held if it has an unclear mark anywhere, an unknown
  layout, or a grid of the wrong shape, even one that a ruling gave it.
- A ballot is blank if it has no marks, after corrections and rulings. A marked one with no preference
  left is invalid.
- A name that was discarded in a tie isn't repeated when it's marked again.
- A rank whose marks the rules discarded isn't a skipped rank, but one that a reviewer emptied is.
- Marks below a `stop` are put down to the rule that stopped, and can't void the ballot.
- Where the rules have no order and every order agrees, marks are put down to withdrawals first, then
  to repeated names, and then to ties.

### Corrections and rulings
- A correction for an unknown ballot stops the run. So does a correction or a ruling with an action
  that isn't in its own table, or with a cell that its action doesn't use.
- They have no order, and no ruling overrules another. Identical ones count once, as do two `grid`
  rulings that differ only by `x` and `X`.
- They conflict if one box is both marked and erased, if they give two layouts, or if `invalid` comes
  with anything else, even `count`. One doesn't fit if it's outside the grid or erases an empty box.
  A reviewer's `hold` also leaves the ballot as entered.
- A ruling's cell could mean two things if, with and without its `'`, it names two identifiers, two
  candidates, or two batches, layouts or grids among the copies. The row's other cells aren't used to
  choose. So if `-Cy` and `'-Cy` are both candidates, write `-Cy` or `''-Cy`.
- A ruling's `candidate` isn't checked if its row prints nobody, because the layout is unknown or has
  no such row. That ballot is held anyway.

### Copies
- Ballots with one identifier are copies even in different batches, so batches that each number from
  1 need a prefix.
- `invalid` has no say in which copy stands. Voiding one doesn't make another stand, and a copy that's
  ruled `invalid` still stands by its `count`, or counts as one of its preferred batch's copies.
- Too few `invalid` rows for copies that are alike stop the run even if there's a `count` for them too,
  or another file has enough.

### Results
- Ballots that the manifest counts but nobody entered are held. They're in the reconciliation's
  `held_as_missing` column, and in no other file.
- In rules.csv, the contest's rule that voids or holds a ballot is the only one of them that counts it.
  There's a row for `max_choices` only when that option is given, even if it cuts nothing.
- In decisions.csv, a reviewer's `hold` is `applied` when it's what holds the ballot. A correction
  shows as `overruled` even if its ballot is held as entered. But when no copy stands, it's `unused`
  unless all are voided.
- Rankings are sorted by count, and then by the contest's list of candidates. The BLT file is for one
  seat, and has `'` for any `"` in a name.
- The reports are written for spreadsheets: they start with a byte-order mark, and a cell that could
  run as a formula gets a leading `'`. The rankings have neither.
- The result files can be read only by the user who ran the command. `--out` can't be `.` or a link.
- A run that's killed may leave `.partial-tree-of-NAME` beside the folder NAME, with private files in
  it. The next run into that folder removes it.
