# ballot-grids

Converts the marked grids of a leadership contest's paper and online ballots into strict rankings
for a counting program. It applies the reviewers' corrections, the returning officer's rulings and
the contest's own rules, accounts for every discarded mark, and holds any ballot that they don't settle.

Build it with `stet build -o tmp/ballot-grids`, and try the example:

    tmp/ballot-grids example/contest.json example/paper.csv example/online.csv \
      --corrections example/corrections.csv --manifest example/manifest.csv --out tmp/results

    batch        received  exported  blank  invalid  held
    north               6         5      1        0     0
    south               6         4      0        0     2
    online              3         3      0        0     0
    all batches        15        12      1        0     2
    Held includes 1 received but never entered.

To settle a held ballot, add a rule, a correction or a ruling, and run it again into a new folder. A
double vote, a wrong shape or a dispute between reviewers is settled by a ruling, with no edit to the
evidence. For a start, fill in a copy of `private/held.csv`, and pass it with `--rulings`. The next
`held.csv` lists only what's still held, so keep passing the earlier rulings too.

| Exit code | Meaning |
|-|-|
| 0 | The results are written, and no ballot is held. |
| 1 | The results are written, but some ballots are held. |
| 2 | The command line or an input file was refused. Nothing is written. |
| 3 | The results couldn't be saved. The folder has to be new or empty, and its parent has to exist. |
| 101 | The summary couldn't be printed, or the program crashed. The results may be written. |

## Input
The files are UTF-8. CSV files have one header, and a second one stops the run. Extra columns are
ignored, but two columns with one heading are refused even if they're extra. Any space that's dropped
around a cell, such as a no-break space, is dropped around a heading too, in a first header or a second.

Each row is one line. A heading or a cell with a line break (CR or LF) stops the run, even in an extra
column, since it can't be told from rows that stray quotes have hidden. The message gives the line
where that row starts. Within a line, a quoted cell may have commas and doubled quotes.

**Ballots** have the columns `batch`, `ballot` (an identifier, which only copies share), `layout`
and `grid`. A grid gives the printed rows from the top, separated by `/`, with one symbol for each
rank: `x` for a mark, `.` for an empty box, and `?` for an unclear one. So `.x./.../x..` ranks the
third printed candidate first, and the top one second. A file that has both an `action` and a `by`
column holds rulings, so as a ballot file it stops the run, even with no rows. Either column alone
is ignored.

**The contest** ([example](example/contest.json)) has a `title`, the `candidates`, those `withdrawn`,
the `layouts` and the `rules`. A layout is one printing: its number of `ranks`, and its `rows` in order.

| Rule | Applies when |
|-|-|
| `tie` | several candidates share a rank |
| `skipped_rank` | a rank is empty, and a later one is marked |
| `two_skipped_ranks` | two or more in a row are skipped. If it's left out, `skipped_rank` applies. |
| `repeated_name` | a candidate who is already in the ranking is marked again |
| `withdrawal` | a withdrawn candidate is marked |

A ballot is read from its first rank down, and each rule has one of these actions. There are no
defaults: a ballot that needs a rule that's left out is held.

| Action | Effect |
|-|-|
| `skip` | Discards the marks at fault and reads on, so that later preferences move up. |
| `stop` | Keeps the preferences so far, and discards the rest. |
| `invalid` | Discards the whole ballot. |
| `hold` | Holds the ballot for the reviewers. |

Rules can meet at one rank, as in a tie with a withdrawn candidate. To say which goes first, add
`"order": ["withdrawal", "repeated_name", "tie"]` to the rules, in the order you want. Without it,
the ballot is held unless every order gives the same result.

**Corrections** ([example](example/corrections.csv)) are optional, and `--corrections` can be repeated.
Each names a `ballot` and an `action`. They're applied before the rules.

| Action | Other columns | Effect |
|-|-|-|
| `mark`, `erase` | `row`, `rank` | Says that the voter did, or didn't, mark that box. Both count from 1, as printed. |
| `layout` | `layout` | Says which layout the ballot really has. |
| `invalid`, `hold` | | Rules on the whole ballot. |

**Rulings** ([example](example/rulings.csv)) are optional, and each file needs its own `--rulings`. A
ruling names a `ballot` and an `action`, and says who it's `by`. A row with no action is passed over. The
columns `batch`, `entered_layout` and `entered_grid`, where filled, say which copy is meant. A ruling
that matches no ballot, or matches copies that differ in any of those three, stops the run. An empty
cell fits any copy, so a copy entered with an empty layout or grid can't be named unless something else
tells it apart.

| Action | Other columns | Effect | Corrections that it overrules |
|-|-|-|-|
| `mark`, `erase` | `row`, `rank` | As a correction. | Those for that box |
| `layout` | `layout` | As a correction. | `layout` |
| `invalid` | | As a correction. | All |
| `grid` | `grid` | Replaces the entered grid. It may have only `x`, `X`, `.` and `/`. | `mark`, `erase` |
| `count` | | This ballot stands, and the rules read it. | `hold`, `invalid` |

A ballot's rulings and remaining corrections apply together, and it's held as entered if they
conflict or don't fit. `grid` conflicts with a different `grid`, and with a `mark` or `erase` ruling.
Its new marks count as added, and entered marks that it lacks are discarded as `reviewer_grid`.

A `mark` or `erase` ruling that would be `applied` stops the run if its `candidate` is filled, and its
`row` prints someone else in the ballot's layout, after corrections and rulings. Names are compared
exactly. An empty or absent `candidate` isn't checked, nor is one in any other ruling or in a correction.

In `held.csv`, clear a row's `row` and `rank` to give it any action but `mark` or `erase`. A leading
`'` can stay, unless the cell could then mean two things, which stops the run. Have a spreadsheet
open the columns as text, or it may save the identifier `007` as `7`.

**Copies** are ballots that share an identifier.
- The copy that's ruled `count` stands, or the first if several are alike. If unlike copies are
  ruled `count`, none stands.
- With no `count`, a rule such as `"preferred_batches": ["online", "post"]` finds the earliest listed
  batch that has a copy. If it has just one, that stands. Listing a batch that no ballot or manifest
  names stops the run.
- When one stands, whatever becomes of it, the others are invalid as `superseded`, and their rulings
  aren't applied. Corrections don't say which copy they mean, so the standing one is held as
  `duplicate_id` until its rulings overrule them all.
- When none stands, they're held as `duplicate_id`, except that those ruled only `invalid` are voided.
- Copies that are alike share their rulings. So an `invalid` that matches several stops the run, unless
  its own file has at least as many `invalid` rows for them as there are copies. To keep one, rule
  `count` alone.

**The manifest** ([example](example/manifest.csv)) is optional, and says how many ballots each `batch`
`received`. One file has to list every batch. Without it, the ballots received are the rows of the
ballot files.

## Output
| File | Contents |
|-|-|
| `rankings.csv`, `rankings.blt` | Each ranking, and how many ballots share it. |
| `reconciliation.csv` | For each batch, and last for all: received = exported + blank + invalid + held, and marks entered + added by corrections and rulings = exported + discarded + held. |
| `rules.csv` | How many ballots each rule affected, how they ended, and how many marks it discarded. A ballot can be under several rules. |
| `private/exceptions.csv` | Each entered ballot that wasn't exported just as it was marked, and why. |
| `private/discards.csv` | Each discarded mark, and why. |
| `private/held.csv` | Each entered ballot that's held and the reason that holds it, with columns to fill in as rulings. For `unclear_mark`, there's a row for each box that's still unclear. |
| `private/decisions.csv` | Each correction and then each ruling, with its file and line, who it's by (a correction's `reviewer`, if any) and its status: `applied`, `overruled`, or `unused` because its ballot was superseded or held as entered. |

Only the files in `private/` name ballots. They can show how one was marked, so keep them to the
reviewers.

**If the counting program takes only a few choices,** add `--max-choices N`, where N is a whole number
from 1. Each exported ranking keeps its first N preferences, and those that become the same form one
group. `rankings.csv` has N choice columns, or one for each standing candidate if that's fewer.
`rankings.blt` still lists every candidate.

The limit counts preferences, and not printed ranks. It comes after the corrections, rulings and rules,
which still read the whole ballot, so a fault far down still voids or holds it. The marks that it cuts
off count as discarded in the reports, for the reason `max_choices`.

## Limits
- An `erase` ruling can't reject a mark that a reviewer added to an empty box, so use `grid`.
- `invalid` conflicts with a different ruling from an earlier round, which has to be removed.
- A `count` shows as `unused` if its copy is held as entered, even though it superseded the others.
- A correction's `batch` is ignored, so a row that names the wrong batch still applies.
- Spaces between boxes are unclear marks. So is a wrong symbol for the empty box, and that makes
  `held.csv` huge, since each unclear box gets a row.
- Only counts are compared with the manifest, so a ballot that's typed twice can hide one that was
  never entered.
- `reconciliation.csv` is accepted as a manifest, and `decisions.csv` as rulings, but neither should be
  used so. The first doubles the number received, and the second turns corrections into rulings.

## What's proved, and what's tested
### Proved
These hold for any contest, and for the ballots, corrections and rulings as the program has read them.
Reading the files, and finding the ballot that each correction or ruling names, are only tested. So
the figures would still add up if a row were lost or made up there. The proofs end at the text of the
rankings and the figures for the reports. They don't rule out a panic or running out of memory.

**Copies and rulings**
- At most one copy of an identifier is exported.
- A copy stands, is superseded, or is held or voided as a copy, just as "Copies" says above. The
  refusal of too few `invalid` rows is only tested.
- A correction is overruled just as the table of rulings says.
- No change to the rulings on other identifiers changes what becomes of a ballot.
- Results are saved only if each applied `mark` or `erase` ruling with a `candidate` names whoever its
  row prints, if anyone, and could mean no other candidate. This is checked on every run, and the check
  refuses nothing else. Reading that cell, and looking up the name that a row prints, are only tested.
- Whatever the rulings, each entered ballot is received exactly once.

**Each ballot, before any `--max-choices`**

Here a ruling counts as a correction, and the returning officer as a reviewer. Corrections that were
overruled are left out.
- A ballot that isn't superseded or held as a copy is held if a reviewer holds it, or if its
  corrections conflict or don't fit. Unless a reviewer voids it, it's also held if it's left with an
  unknown layout, a wrong shape or an unclear box. Otherwise the contest's rules decide.
- The rules keep, discard, void and hold just what the [rulebook](src/rulebook.stet) says. That's the
  tables of rules and actions above, written out for the prover. That the two agree is only tested.
- A ballot that reaches the rules is held if it needs one that's left out, even for a skipped rank, or
  if its outcome or ranking depends on an `order` that wasn't given.
- A ballot that reaches the rules with no tie, skipped rank, repeated name or withdrawn candidate is
  exported whole, or is blank. No preference passes a gap or wins a tie unless a rule says so.
- Unless its ballot is superseded, only a reviewer or a supplied rule discards a mark. The ballot
  really has that rule's fault: at the mark for `skip`, at its rank or an earlier one for `stop`, and
  anywhere for `invalid`.
- No ranking has a candidate twice, or one who withdrew.
- Each preference comes from a mark in the row where the layout prints that candidate. The mark was
  entered as `x` or `X`, or given by a reviewer, and no reviewer erased it or left it out of a new grid.
- Preferences keep the order of their ranks.
- Each mark that was entered, or added by a correction that was applied, is exported, discarded or
  held exactly once. No other mark is, and a mark is held only with its ballot.

**With `--max-choices N`**
- Each ballot's ranking is the first N preferences of the one that it has without the option, or all
  of them if it has no more. No exported ranking is left empty.
- The option never changes whether a ballot is exported, blank, invalid or held.
- Just the marks that are cut off are discarded as `max_choices`, and no longer count as exported. So
  each mark is still exported, discarded or held exactly once.
- A ballot that's shortened gains the reason `max_choices`. Nothing about any other ballot changes.

**The figures**
- In each batch and in the total, exported, blank, invalid and held ballots add up to those received,
  and marks entered and added add up to those exported, discarded and held.
- Each of a batch's figures counts that batch's own ballots, and the total is the sum of the batches.
- A manifest changes nothing but to add the ballots that nobody entered, as received and held. Once
  it's read, it's refused just if it leaves out an entered batch or has too few ballots for one.
- The table of rules counts a ballot under each of the contest's five rules that it met, or under
  just the one that voided or held it. One that's held for their order, or never reached them, is
  under none of the five.
- Once the input is accepted, a run exits with 0 only if saving reported no failure and the figures
  count no ballot as held.

**The rankings**
- Each exported ranking has one group, whose count is the number of ballots with that ranking. The
  counts add up to the reconciliation's exported ballots.
- Read back, `rankings.csv` and `rankings.blt` give each group's count and its candidates in order,
  and no other group. The BLT file also gives the withdrawals, and the names in their numbers' order.
- Both files depend only on the contest, any `--max-choices` and the exported rankings, and not on the
  order of those rankings.
- An identifier affects a ballot's ranking only by finding its corrections, rulings and copies.

### Checked at run time
- No layout prints a candidate twice, each name is one line, and an `order` lists its three rules
  once each. A contest that breaks one of these is refused, and the proofs rely on that.

### Only tested
- Parsing the options and the files, gathering the ballots from all of them, matching corrections and
  rulings to ballots, and that the command applies the manifest, checks the preferred batches and
  hands the figures to the reports.
- That the order of the ballots, corrections and rulings changes no figure, nor which rankings are
  exported. Generated contests are run both ways round, and compared with a separate plain model.
- That `invalid` never voids more copies than its file has rows for.
- That each line of an accepted file is read as its own row, wherever its quotes are.
- That neither a second header nor a file of rulings is taken for ballots.
- That the rulebook means what this page says. The rules are compared with a separate plain model on
  every grid of three rows and four ranks, under generated rules and in each order.
- The reasons in the reports other than the contest's five rules and those of discarded marks.
- The boxes in `held.csv`, that it reads back as rulings, and the statuses in `decisions.csv`.
- The text of the summary and the six reports, and that only `private/` names ballots.
- The CSV header, its number of choice columns and the padding of its rows, the BLT title, and a BLT
  name that had a `"`.
- That each text reaches its file, and that the results are whole or absent after a crash, a failing
  disk or two runs at once, and never replace earlier ones.
- The other exit codes, including 2 for input that's refused.
- A contest of 500,000 ballots, which takes about 2 seconds and 450 MB with or without
  `--max-choices`, and one with 75,000 rulings.
