# ballot-grids

This command is for the organizers of a leadership contest. Voters rank the candidates by marking a
grid, on paper or online, but a counting program accepts only strict rankings. The command turns the
grids into those rankings, and accounts for every ballot and every discarded mark.

Three things decide what a ballot means. The contest's **rules** say what to do about ties, skipped
ranks, repeated names and withdrawals. Reviewers make **corrections**, such as confirming a faint mark.
The returning officer makes **rulings**, which can overrule corrections. A ballot that these don't
settle is **held**: it stays out of the rankings until someone decides.

## An example
Build the program, and run it on the ballots in [example](example). The results go in a new folder.

    $ stet build -o tmp/ballot-grids
    $ tmp/ballot-grids example/contest.json example/paper.csv example/online.csv \
        --corrections example/corrections.csv --out tmp/first
    batch        received  exported  blank  invalid  held
    north               6         5      1        0     0
    south               5         4      0        0     1
    online              3         3      0        0     0
    all batches        14        12      1        0     1

One ballot is held, so the exit code is 1. The results say which it is, and why.

    $ cat tmp/first/private/held.csv
    batch,ballot,entered_layout,entered_grid,reason,candidate,row,rank,action,layout,grid,by
    south,S-004,A,x.../.x../..../.x..,order_of_rules,,,,,,,

Its grid has a row for each candidate and a column for each rank. It ranks Amara first, and then ties
Ben with Dev, who has withdrawn. The contest doesn't say whether its rule for ties or for withdrawals
goes first, and here that matters. The returning officer looks at the paper, and rules that the mark
beside Dev, in row 4 at rank 2, is only ink from the fold.

    $ cat example/rulings.csv
    ballot,action,row,rank,by,note
    S-004,erase,4,2,Returning officer,ink from the fold

Run it again with that ruling. Nothing is held now, so the exit code is 0.

    $ tmp/ballot-grids example/contest.json example/paper.csv example/online.csv \
        --corrections example/corrections.csv --rulings example/rulings.csv --out tmp/second
    batch        received  exported  blank  invalid  held
    north               6         5      1        0     0
    south               5         5      0        0     0
    online              3         3      0        0     0
    all batches        14        13      1        0     0

The rankings are ready for the counting program. S-004 is the one ballot that has just Amara and Ben.

    $ cat tmp/second/rankings.csv
    ballots,choice_1,choice_2,choice_3
    3,Amara Okafor,Ben Lindqvist,Chloé Martin
    3,Chloé Martin,Ben Lindqvist,
    2,Amara Okafor,,
    2,Ben Lindqvist,,
    1,Amara Okafor,Ben Lindqvist,
    1,Amara Okafor,Chloé Martin,
    1,Ben Lindqvist,Amara Okafor,

A new rule or a correction can settle a held ballot too. A double vote, a wrong shape or a dispute
between reviewers is settled by a ruling, with no edit to the evidence. The easiest way to write rulings
is to fill in a copy of `held.csv`. The next `held.csv` lists only what's still held, so keep passing
the earlier rulings too.

| Exit code | Meaning |
|-|-|
| 0 | The results are written, and no ballot is held. |
| 1 | The results are written, but some ballots are held. |
| 2 | The command line or an input file was refused. Nothing is written. |
| 3 | The results couldn't be saved. The folder has to be new or empty, and its parent has to exist. |
| 101 | The summary couldn't be printed, or the program crashed. The results may be written. |

## Input
The files are UTF-8. CSV files have one header, and a second one stops the run. Extra columns are
ignored, but two columns with one heading are refused even if they're extra. Any space that's dropped
around a cell, such as a no-break space, is dropped around a heading too, in a first header or a second.

Each row is one line. A heading or a cell with a line break (CR or LF) stops the run, even in an extra
column, since it can't be told from rows that stray quotes have hidden. The message gives the line
where that row starts. Within a line, a quoted cell may have commas and doubled quotes.

**Ballots** have the columns `batch`, `ballot` (an identifier, which only copies share), `layout`
and `grid`. A grid gives the printed rows from the top, separated by `/`, with one symbol for each
rank: `x` for a mark, `.` for an empty box, and `?` for an unclear one. So `.x./.../x..` ranks the
third printed candidate first, and the top one second. A file that has both an `action` and a `by`
column holds rulings, so as a ballot file it stops the run, even with no rows. Either column alone
is ignored.

**The contest** ([example](example/contest.json)) has a `title`, the `candidates`, those `withdrawn`,
the `layouts` and the `rules`. A layout is one printing: its number of `ranks`, and its `rows` in order.
A contest is refused if a layout prints a candidate twice, if a name isn't one line, or if an `order`
doesn't list its three rules once each.

| Rule | Applies when |
|-|-|
| `tie` | several candidates share a rank |
| `skipped_rank` | a rank is empty, and a later one is marked |
| `two_skipped_ranks` | two or more in a row are skipped. If it's left out, `skipped_rank` applies. |
| `repeated_name` | a candidate who is already in the ranking is marked again |
| `withdrawal` | a withdrawn candidate is marked |

A ballot is read from its first rank down, and each rule has one of these actions. There are no
defaults: a ballot that needs a rule that's left out is held.

| Action | Effect |
|-|-|
| `skip` | Discards the marks at fault and reads on, so that later preferences move up. |
| `stop` | Keeps the preferences so far, and discards the rest. |
| `invalid` | Discards the whole ballot. |
| `hold` | Holds the ballot for the reviewers. |

Rules can meet at one rank, as in a tie with a withdrawn candidate. To say which goes first, add
`"order": ["withdrawal", "repeated_name", "tie"]` to the rules, in the order you want. Without it,
the ballot is held unless every order gives the same result.

**Corrections** ([example](example/corrections.csv)) are optional, and `--corrections` can be repeated.
Each names a `ballot` and an `action`. They're applied before the rules.

| Action | Other columns | Effect |
|-|-|-|
| `mark`, `erase` | `row`, `rank` | Says that the voter did, or didn't, mark that box. Both count from 1, as printed. |
| `layout` | `layout` | Says which layout the ballot really has. |
| `invalid`, `hold` | | Voids or holds the whole ballot. |

**Rulings** ([example](example/rulings.csv)) are optional, and each file needs its own `--rulings`. A
ruling names a `ballot` and an `action`, and says who it's `by`. A row with no action is passed over. The
columns `batch`, `entered_layout` and `entered_grid`, where filled, say which copy is meant. A ruling
that matches no ballot, or matches copies that differ in any of those three, stops the run. An empty
cell fits any copy, so a copy entered with an empty layout or grid can't be named unless something else
tells it apart.

| Action | Other columns | Effect | Corrections that it overrules |
|-|-|-|-|
| `mark`, `erase` | `row`, `rank` | As a correction. | Those for that box |
| `layout` | `layout` | As a correction. | `layout` |
| `invalid` | | As a correction. | All |
| `grid` | `grid` | Replaces the entered grid. It may have only `x`, `X`, `.` and `/`. | `mark`, `erase` |
| `count` | | This ballot stands, and the rules read it. | `hold`, `invalid` |

A ballot's rulings and remaining corrections apply together, and it's held as entered if they
conflict or don't fit. `grid` conflicts with a different `grid`, and with a `mark` or `erase` ruling.
Its new marks count as added, and entered marks that it lacks are discarded as `reviewer_grid`.

A `mark` or `erase` ruling that would be `applied` stops the run if its `candidate` is filled, and its
`row` prints someone else in the ballot's layout, after corrections and rulings. Names are compared
exactly. An empty or absent `candidate` isn't checked, nor is one in any other ruling or in a correction.

In `held.csv`, clear a row's `row` and `rank` to give it any action but `mark` or `erase`. A leading
`'` can stay, unless the cell could then mean two things, which stops the run. Have a spreadsheet
open the columns as text, or it may save the identifier `007` as `7`.

**Copies** are ballots that share an identifier.
- The copy that's ruled `count` stands, or the first if several are alike. If unlike copies are
  ruled `count`, none stands.
- With no `count`, a rule such as `"preferred_batches": ["online", "post"]` finds the earliest listed
  batch that has a copy. If it has just one, that stands. Listing a batch that no ballot or manifest
  names stops the run.
- When one stands, whatever becomes of it, the others are invalid as `superseded`, and their rulings
  aren't applied. Corrections don't say which copy they mean, so the standing one is held as
  `duplicate_id` until its rulings overrule them all.
- When none stands, they're held as `duplicate_id`, except that those ruled only `invalid` are voided.
- Copies that are alike share their rulings. So an `invalid` that matches several stops the run, unless
  its own file has at least as many `invalid` rows for them as there are copies. To keep one, rule
  `count` alone.

**The manifest** ([example](example/manifest.csv)) is optional, and is given with `--manifest`. It says
how many ballots each `batch` `received`, and one file has to list every batch. Without it, the ballots
received are the rows of the ballot files.

## Output
| File | Contents |
|-|-|
| `rankings.csv`, `rankings.blt` | Each ranking, and how many ballots share it. |
| `reconciliation.csv` | For each batch, and last for all: received = exported + blank + invalid + held, and marks entered + added by corrections and rulings = exported + discarded + held. |
| `rules.csv` | How many ballots each rule affected, how they ended, and how many marks it discarded. A ballot can be under several rules. |
| `private/exceptions.csv` | Each entered ballot that wasn't exported just as it was marked, and why. |
| `private/discards.csv` | Each discarded mark, and why. |
| `private/held.csv` | Each entered ballot that's held and the reason that holds it, with columns to fill in as rulings. For `unclear_mark`, there's a row for each box that's still unclear. |
| `private/decisions.csv` | Each correction and then each ruling, with its file and line, who it's by (a correction's `reviewer`, if any) and its status: `applied`, `overruled`, or `unused` because its ballot was superseded or held as entered. |

Only the files in `private/` name ballots. They can show how one was marked, so keep them to the
reviewers.

**If the counting program takes only a few choices,** add `--max-choices N`, where N is a whole number
from 1. Each exported ranking keeps its first N preferences, and those that become the same form one
group. `rankings.csv` has N choice columns, or one for each standing candidate if that's fewer.
`rankings.blt` still lists every candidate.

The limit counts preferences, and not printed ranks. It comes after the corrections, rulings and rules,
which still read the whole ballot, so a fault far down still voids or holds it. The marks that it cuts
off count as discarded in the reports, for the reason `max_choices`.

## Limits
- An `erase` ruling can't reject a mark that a reviewer added to an empty box, so use `grid`.
- `invalid` conflicts with a different ruling from an earlier round, which has to be removed.
- A `count` shows as `unused` if its copy is held as entered, even though it superseded the others.
- A correction's `batch` is ignored, so a row that names the wrong batch still applies.
- Spaces between boxes are unclear marks. So is a wrong symbol for the empty box, and that makes
  `held.csv` huge, since each unclear box gets a row.
- Only counts are compared with the manifest, so a ballot that's typed twice can hide one that was
  never entered.
- `reconciliation.csv` is accepted as a manifest, and `decisions.csv` as rulings, but neither should be
  used so. The first doubles the number received, and the second turns corrections into rulings.

## What's proved, and what's only tested
The proofs start from the ballots, corrections and rulings as the program has read them, so the figures
would still add up if it had misread a file. They don't rule out a crash or running out of memory.

**These are proved** for every contest:
- Exported, blank, invalid and held ballots add up to those received, in each batch and in total. Each
  mark is exported, discarded or held exactly once.
- No ranking has a candidate twice, or one who withdrew. Each preference comes from a mark in that
  candidate's row, after corrections and rulings, and they keep the order of their ranks.
- A ballot that reaches the contest's rules gets just what the [rulebook](src/rulebook.stet) says. It's
  held if it needs a rule or an `order` that wasn't given.
- At most one copy of an identifier is exported, and a ruling affects no other identifier's ballots.
- `--max-choices` only shortens rankings, and never changes whether a ballot is exported.
- The text of both rankings files gives each exported ranking and the number of ballots that share it.
  No ballot's identifier goes into it.

**This is checked on every run:** an applied `mark` or `erase` ruling with a `candidate` names whoever
its row prints, if anyone. It's proved that the results can't be saved without passing that check, but
looking up the printed name is only tested.

**These are only tested:**
- The options and files are read correctly, bad ones are refused, and each correction and ruling finds
  its ballot.
- The rulebook means what this page's tables of rules and actions say.
- The order of the files and their rows changes no ranking or figure.
- The summary and the reports are written correctly, and only those in `private/` name ballots.
- The results are saved whole or not at all, and never replace earlier ones.
- A contest of 500,000 ballots works. It takes about 2 seconds and 450 MB.

`stet prove --list-claims` lists all that's proved, exactly. To check a change, run
`stet prove --thorough` and then `stet test --thorough --scripts`. [NOTES.md](NOTES.md) has the rules
that must always hold, and the finer ones that this page leaves out.
