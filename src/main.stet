// The command: it reads the input files, settles the ballots and saves the results.
import cli
import io
import system
import ./ballots { Ballot }
import ./candidate_column
import ./choices { MaxChoices }
import ./contest
import ./corrections { Corrections }
import ./input { BadInput, bad_input }
import ./job { Job }
import ./manifest
import ./matching { Finder }
import ./reading { Rules }
import ./reconciliation { Reconciliation }
import ./reports
import ./results { Results }
import ./rulings { Rulings }
import ./settling

table Exit    | code: u8 {
  all_settled | 0
  some_held   | 1
  bad_input   | 2
  not_saved   | 3
}

type Files = List<cli.File> where it.size > 0

// Converts ranking grids into the grouped rankings that a counting program accepts.
data Options {
  contest: cli.File,            // the candidates, layouts and rules, as JSON
  ballots: Files,               // CSV files with the columns batch, ballot, layout and grid
  corrections: List<cli.File>,  // a CSV file of reviewers' corrections
  rulings: List<cli.File>,      // a CSV file of the returning officer's rulings
  manifest: cli.File?,          // a CSV file of how many ballots each batch received
  max_choices: MaxChoices?,     // keep only the first N preferences of each ranking
  out: cli.File,                // a new or empty folder for the results
}

Options is cli.Cli {
  contest as "CONTEST",
  ballots as "BALLOTS",
  max_choices as "--max-choices N",
  out as "-o --out FOLDER"
}

fn read_input<T: Owned>(file: cli.File, parse: fn(Str) -> T fails BadInput) -> T {
  text = io.read_text(file.path()) catch e { fail bad_input("{e.unquoted()}") }
  parse(text) catch e { fail e.in_file("{file}") }
}

fn read_corrections(files: [cli.File], entered: [Ballot]) -> Corrections {
  ballot_ids = Set.of(entered.map(ballot => ballot.id))
  var all_corrections = Corrections {}
  for file in files {
    read_input(file, text => all_corrections.add_file("{file}", text, ballot_ids))
  }

  all_corrections
}

fn read_rulings(files: [cli.File], entered: [Ballot]) -> Rulings {
  var all_rulings = Rulings {}, finder = Finder(entered)
  for file in files {
    read_input(file, text => all_rulings.add_file("{file}", text, edit finder))
  }

  all_rulings
}

fn read_job_and_ballots(options: Options) -> (Job, List<Ballot>) {
  claim if succeeds { result.0.max_choices == options.max_choices }

  election = read_input(options.contest, text => contest.parse(text))
  var entered = List<Ballot>()
  for file in options.ballots { entered += read_input(file, text => ballots.parse(text)) }

  job = Job {
    contest: election,
    corrections: read_corrections(options.corrections, entered),
    rulings: read_rulings(options.rulings, entered),
    max_choices: options.max_choices,
  }

  (job, entered)
}

// A misspelled batch is refused, or a later one's copies would stand in place of its own.
fn check_preferred_batches(rules: Rules, counts: Reconciliation) {
  if rules.preferred_batches.first_where(name => not counts.batches.has(name)) is some(name) {
    fail bad_input("preferred_batches has \"{name}\", which isn't a batch")
  }
}

fn report(exit: Exit, message: Str) -> u8 {
  io.report(exit.code, "ballot-grids: {system.unquoted_line(message)}")
}

fn run(options: Options) -> u8 {
  // What's saved is what was settled, with the limit that the user gave.
  claim before settling.settle_all(job, _) { job.max_choices == options.max_choices }
  claim before results.save(_, saved) {
    last settling.settle_all(saved.job, _) returned settled and identical(saved.decisions, settled)
  }

  // Exit code 0 says that the results were saved, and that no ballot is held.
  claim if succeeds and result == 0 {
    any results.save(_, saved) returned _ { saved.counts.total.held == 0 }
  }

  (job, entered) = read_job_and_ballots(options)
  decisions = settling.settle_all(job, entered)
  candidate_column.check(job.contest, job.rulings.entries, decisions)
  var counts = reconciliation.reconcile(decisions)
  if options.manifest is some(file) {
    counts = read_input(file, text => reconciliation.with_manifest(counts, manifest.parse(text)))
  }

  check_preferred_batches(job.contest.rules, counts) catch e { fail e.in_file("{options.contest}") }

  found = Results { job, decisions, counts }
  results.save(options.out.path(), found) catch e {
    why = if e.code == "exists" { "it already exists, so name a new folder" } else { "{e}" }
    return report(:not_saved, "can't save {options.out}: {why}")
  }

  Console.print(reports.summary(found.counts).trim_end())
  if found.counts.total.held > 0 { Exit.some_held.code } else { Exit.all_settled.code }
}

fn main() -> u8 {
  options = cli.read<Options>("ballot-grids", reject_repeats: true) catch e { return cli.report(e) }
  run(options) catch e { report(:bad_input, e.message) }
}
