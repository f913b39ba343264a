# ballot-grids

Converts the marked grids of a leadership contest's paper and online ballots into strict rankings
for a counting program. It applies the reviewers' corrections and the contest's own rules, accounts
for every discarded mark, and holds any ballot that the rules don't settle.

Build it with `stet build -o tmp/ballot-grids`, and try the example:

    tmp/ballot-grids example/contest.json example/paper.csv example/online.csv \
      --corrections example/corrections.csv --manifest example/manifest.csv --out tmp/results

    batch        received  exported  blank  invalid  held
    north               6         5      1        0     0
    south               6         4      0        0     2
    online              3         3      0        0     0
    all batches        15        12      1        0     2
    Held includes 1 received but never entered.

To settle a held ballot, add a rule or a correction, and run it again into a new folder.

| Exit code | Meaning |
|-|-|
| 0 | The results are written, and no ballot is held. |
| 1 | The results are written, but some ballots are held. |
| 2 | The command line or an input file was refused. Nothing is written. |
| 3 | The results couldn't be saved. The folder has to be new or empty, and its parent has to exist. |

## Input
The files are UTF-8. CSV files have a header, and any extra columns are ignored.

**Ballots** have the columns `batch`, `ballot` (an identifier that's unique in the contest), `layout`
and `grid`. A grid gives the printed rows from the top, separated by `/`, with one symbol for each
rank: `x` for a mark, `.` for an empty box, and `?` for an unclear one. So `.x./.../x..` ranks the
third printed candidate first, and the top one second.

**The contest** ([example](example/contest.json)) has a `title`, the `candidates`, those `withdrawn`,
the `layouts` and the `rules`. A layout is one printing: its number of `ranks`, and its `rows` in order.

| Rule | Applies when |
|-|-|
| `tie` | several candidates share a rank |
| `skipped_rank` | a rank is empty, and a later one is marked |
| `two_skipped_ranks` | two or more in a row are skipped. If it's left out, `skipped_rank` applies. |
| `repeated_name` | a candidate who is already in the ranking is marked again |
| `withdrawal` | a withdrawn candidate is marked |

A ballot is read from its first rank down, and each rule has one of these actions. There are no
defaults: a ballot that needs a rule that's left out is held.

| Action | Effect |
|-|-|
| `skip` | Discards the marks at fault and reads on, so that later preferences move up. |
| `stop` | Keeps the preferences so far, and discards the rest. |
| `invalid` | Discards the whole ballot. |
| `hold` | Holds the ballot for the reviewers. |

Rules can meet at one rank, as in a tie with a withdrawn candidate. To say which goes first, add
`"order": ["withdrawal", "repeated_name", "tie"]` to the rules, in the order you want. Without it,
the ballot is held unless every order gives the same result.

**Corrections** ([example](example/corrections.csv)) are optional, and `--corrections` can be repeated.
Each names a `ballot` and an `action`. They're applied before the rules.

| Action | Other columns | Effect |
|-|-|-|
| `mark`, `erase` | `row`, `rank` | Says that the voter did, or didn't, mark that box. Both count from 1, as printed. |
| `layout` | `layout` | Says which layout the ballot really has. |
| `invalid`, `hold` | | Rules on the whole ballot. |

**The manifest** ([example](example/manifest.csv)) is optional, and says how many ballots each `batch`
`received`. Without it, the ballots received are the rows of the ballot files.

## Output
| File | Contents |
|-|-|
| `rankings.csv`, `rankings.blt` | Each ranking, and how many ballots share it. |
| `reconciliation.csv` | For each batch, and last for all: received = exported + blank + invalid + held, and marks entered + added by reviewers = exported + discarded + held. |
| `rules.csv` | How many ballots each rule affected, how they ended, and how many marks it discarded. A ballot can be under several rules. |
| `private/exceptions.csv` | Each entered ballot that wasn't exported just as it was marked, and why. |
| `private/discards.csv` | Each discarded mark, and why. |

Only the files in `private/` name ballots. They can show how one was marked, so keep them to the
reviewers.

## What's proved, and what's tested
Proved, for any grids, rules and corrections, once they've been read:
- Exported, blank, invalid and held ballots add up to those received in each batch, which is the
  number entered, or the manifest's number.
- Each group's count is the number of ballots with that ranking, and the counts add up to the
  exported ballots.
- No ballot's ranking has a candidate twice, or one who withdrew.
- Each preference has a mark in that candidate's row, which was entered as clear or given by a
  reviewer, and which no reviewer erased. Preferences keep the order of their ranks.
- Each mark that was entered is exported, discarded or held, exactly once.
- A rule that the contest didn't supply never discards a mark.

Only tested:
- That the rules keep, discard and hold just what's described above. They're compared with a plain
  model on every grid of three rows and four ranks, under generated rules.
- Reading the files, matching corrections to ballots, and holding duplicates and conflicts.
- The totals of marks, the table of rules, and the text of every output file.
- That identifiers stay out of the rankings, which don't change if ballots are renamed or reordered.
- That the results are whole or absent after a crash, a failing disk or two runs at once.
- A contest of 500,000 ballots, which takes about 2 seconds and 450 MB.
