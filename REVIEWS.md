# Reviews

## 2027-01-08, at 843fe81

Three bugs, all in reading the input. None was found in the rules, the rulings or `--max-choices`.

**Tried, on the built program**
- 1,500 generated contests of 120 ballots, with copies, corrections, rulings and limits, against a
  model written from README.md. The rankings and totals agreed, and `held.csv` read back each time.
- Stray quotes, line endings, encodings, odd names, repeated columns and keys, files that were cut
  short, joined, linked, piped or given twice, and the program's own reports as its input.
- Bad values of `--max-choices` and `--out`, two runs into one folder, and runs killed while saving.
- 600,000 ballots of 15 candidates cut to one choice (7 s, 1.5 GB), 500,000 copies of one identifier,
  300,000 batches, 5,000 files, and grids with every box marked or unclear.

### Bugs
Each uses `example/contest.json`.

**1. A stray quote in a header silently loses the rows below it, down to the next stray quote.**

    batch,ballot,layout,grid,"note
    p,1,web,x../.../...,torn
    p,2,web,x../.../...,"
    p,3,web,.../x../...,

- Right: three ballots, two of them for Ben, or else a refusal with exit code 2. NOTES.md says that
  quotes which may have joined rows stop the run, and they do if the first one is a line lower.
- Seen: exit code 0, one ballot received, and the only ranking is `1,Chloé Martin`. A ditto mark as
  the last heading does the same. With a manifest, the two are held as never entered.

Corrections and rulings are lost in the same way, and there a manifest doesn't help. With two clean
ballots `1` and `2`, these corrections give exit code 0, both exported and no row in `decisions.csv`:

    ballot,action,"note
    1,invalid,signed
    2,invalid,"

So is a row below a good header, if the first ditto mark's row leaves off its last cells. Here ballot
2 is exported, with exit code 0:

    ballot,action,note,row,rank
    1,invalid,"
    2,invalid,",,

**2. A filled-in `held.csv` is taken for a file of ballots, so rulings are dropped and ballots made up.**
README.md says to keep passing the earlier rulings, and `--rulings held*.csv` is a natural way to do
it. Every file after the first then lands among the ballot files.

    ballots.csv  batch,ballot,layout,grid
                 p,1,web,x../.x./...
                 p,1,web,.../x../...
    held1.csv    p,1,web,x../.x./...,duplicate_id,,,,count,,,RO       (each below held.csv's header)
    held2.csv    p,1,web,x../.x./...,duplicate_id,,2,2,erase,,,RO

    ballot-grids example/contest.json ballots.csv --rulings held1.csv held2.csv --out results

- Right: a refusal, or what `--rulings held1.csv --rulings held2.csv` gives, which is two received and
  the ranking `1,Ben Lindqvist`. The program's own list of held ballots isn't more ballots, and rulings
  never change the number received (NOTES.md, rule 10).
- Seen: exit code 0 and no warning, three received, two invalid, and `1,Ben Lindqvist,Chloé Martin`,
  which has the preference that the officer erased. `decisions.csv` doesn't mention held2.csv. A
  manifest does stop this run.

**3. Two extra columns with the same heading stop the run.** This one is minor, since nothing is lost.

    batch,ballot,layout,grid,Initials,Initials
    p,1,web,x../.../...,JK,LM

- Right: one ballot exported, since README.md says that "any extra columns are ignored".
- Seen: exit code 2, and "two columns have the same name, on line 1", which doesn't say which.

### For the owner to decide
Each was seen, follows README.md or NOTES.md, and could hurt a user.
- **A `count` that voided another copy can be recorded as `unused`.** With two copies, an `erase`
  correction and `count` on one, that copy is held and the other becomes invalid as `superseded`.
  `decisions.csv` calls the ruling `unused`, which its ticket kept for one that "had no effect".
- **`erase` can't reject a mark that a reviewer added.** It overrules the `mark`, and then misfits,
  since the entered box is empty. The ballot is held until a `grid` ruling is given in its place.
- **A double vote is counted twice if its identifiers only look alike.** `N-1`, `n-1` and `N-1` with
  a zero-width space were all exported, with exit code 0.
- **A ruling on `007` that a spreadsheet saved as `7` falls on ballot `7`,** if there is one and the
  row's other cells fit it.
- **A correction's `batch` column is ignored.** A row that names the wrong batch still voids the
  ballot with that identifier, where a ruling would stop the run.
- **A ruling with a grid and a signature, but no action, is passed over** without a word. The ballot
  stays held.
- **Two candidates can have one name in `rankings.blt`,** as `O"B` and `O'B` do.
- **`reconciliation.csv` is accepted as a manifest.** Its `all batches` row doubles the number received,
  and the extra ballots are held as never entered.

## 2027-01-08, second review, at ed66351

One new bug, which needs an unusual heading. None was found in the reports. The code is as it was for
the first review, so its three bugs are still open.

**Tried, on the built program**
- The six reports, which the first review's model didn't cover: 1,000 generated contests of 100
  ballots, which met all 22 reasons. Each row, figure and status agreed with a separate model.
- 3,567 held ballots with quotes, formula signs, line breaks and invisible characters in their four
  cells. Each one's `held.csv` read back as a ruling, and settled it.
- Rulings over several rounds, rulings on copies that are alike, and copies together with a manifest.
- Odd headings, blank rows, huge numbers, and the file names and line numbers in `decisions.csv`.
- Exit codes after an interrupt, a limit on file size and a full standard output. None misleads.
- 200,000 layouts, 100 candidates, 5,000 preferred batches, 500,000 corrections, 16,000 columns, and
  every way of naming a copy among 500,000 ballots. Each took under 3 s.

### Bugs
The numbers go on from the first review's, and the contest is `example/contest.json`.

**4. A no-break space after a heading hides an optional column, or a second header.** Text that's
pasted from a web page can have one. Here `~` stands for it (U+00A0).

    ballots.csv  batch,ballot,layout,grid       rulings.csv  ballot,batch~,action,by
                 p,1,web,x../.x./...                         1,q,invalid,RO

- Right: exit code 2, since batch `q` has no ballot `1`, and README.md says that a ruling that matches
  no ballot stops the run. It does stop if the space is an ordinary one, and below the header a
  no-break space around a cell is dropped like any other.
- Seen: exit code 0 and no warning. Batch `p`'s ballot is voided, and the ruling is `applied`.

Likewise the correction `1,invalid,2` below `ballot,action,row~` voids the whole ballot with exit code
0, where NOTES.md has it refused, and `reviewer~` leaves `by` empty in `decisions.csv`.

    batch,ballot,layout,grid
    p,1,web,x../.../...
    ballot~,batch,layout,grid
    1,q,web,x../.../...

- Right: exit code 2, since NOTES.md says that a second header stops the run.
- Seen: exit code 1 and three received. The header is held as a ballot, and both copies of ballot `1`
  are exported, as `2,Ben Lindqvist`.

### For the owner to decide
Each was seen, follows README.md or NOTES.md, and could hurt a user.
- **Voiding one of two identical copies voids both, with exit code 0.** `held.csv` gives each its own
  row, so it's natural to write `invalid` on just the second, and the voter then has no vote. With
  `count` on the first as well, the ballot stays held. Only `count` alone keeps the vote.
- **A ballot that's entered twice hides one that was never entered.** With three received and the rows
  `1`, `2` and `1`, a `count` on `1` gives exit code 0 and none missing. If nothing was missed, and the
  manifest rightly says two, the run is refused even with that ruling, until a file is edited.
- **A ballot can't be voided after an earlier ruling on it,** if the earlier rulings are still passed
  as README.md says. `mark` in one round and `invalid` in the next leave it held as
  `corrections_conflict`, so the first ruling has to come off the record.
- **The `candidate` cell of `held.csv` isn't checked.** Changing Ben to Chloé there, and ruling `mark`
  without changing `row`, exports a vote for Ben, with exit code 0.
- **`decisions.csv` is accepted as rulings.** A reviewer's `invalid` that it lists as `overruled` is then
  applied as a ruling, with exit code 0.
- **Spaces between boxes count as marks.** `x . ./. x ./. . .` has eight marks entered. After a `grid`
  ruling, `discards.csv` names a candidate for six of them, two for Amara, whose row was empty.
- **A wrong symbol for the empty box makes a huge `held.csv`.** 100,000 ballots of 10 candidates with `o`
  for `.` (12 MB) took 12 s and 3 GB of memory, and wrote 1.4 GB, since each box's row repeats the grid.
