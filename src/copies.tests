// Compares whole contests with a plain model of README.md's rules for rulings and copies.
import ./contest { Candidate, Contest }
import ./input { BadInput }
import ./job { Job }
import ./matching { Finder }
import ./rankings
import ./reconciliation
import ./reports
import ./samples { ballot, sample_contest, sample_job }
import ./settling
import ./verdict { Outcome }

// Few values are used, so that copies, corrections and rulings often meet.
type Id = one | two | three
type Batch = hall | post | online

table Entered | layout: Str | grid: Str {
  clean       | "web"       | "x../.../..."
  faint       | "web"       | "x../.?./..."
  torn        | "web"       | "x../."
  mislabeled  | "A"         | ".x./x../..."
}

// `offset` is where the box is in a grid's text.
table Deed     | action: Str | details: Str     | offset: Int {
  count        | "count"     | ",,,"            | -1
  invalid      | "invalid"   | ",,,"            | -1
  hold         | "hold"      | ",,,"            | -1
  mark_first   | "mark"      | "1,1,,"          | 0
  erase_first  | "erase"     | "1,1,,"          | 0
  mark_second  | "mark"      | "2,2,,"          | 5
  erase_second | "erase"     | "2,2,,"          | 5
  right_layout | "layout"    | ",,web,"         | -1
  wrong_layout | "layout"    | ",,B,"           | -1
  short_grid   | "grid"      | ",,,.../.../x.." | -1
  long_grid    | "grid"      | ",,,x../..x/.x." | -1
}

data Vote { id: Id, batch: Batch, entered: Entered, is_counted: Bool, deeds: [Deed?; 2] }
data World { votes: [Vote?; 6], corrections: [(Id, Deed)?; 4], preferred: [Batch?; 2] }

fn Vote.ballot(self) -> Ballot {
  ballot(@id.name, @entered.layout, @entered.grid, @batch.name)
}

fn Vote.rulings(self) -> List<Deed> {
  var deeds = @deeds.filter_map(deed => deed).filter(deed => deed is not :hold)
  if @is_counted { deeds.push(:count) }
  deeds
}

fn World.cast(self) -> List<Vote> { @votes.filter_map(vote => vote) }

fn World.ballots(self) -> List<Ballot> { @cast().map(vote => vote.ballot()) }

fn World.allowed_corrections(self) -> List<(Id, Deed)> {
  @corrections
    .filter_map(correction => correction)
    .filter(correction => correction.1.action is not "count" | "grid")
}

fn World.rulings_on(self, vote: Vote) -> List<Deed> {
  @cast().filter(other => other.ballot() == vote.ballot()).flat_map(other => other.rulings())
}

fn World.lacks_invalid_rows(self) -> Bool {
  @cast().any(vote => {
    alike = @cast().count(other => other.ballot() == vote.ballot())
    0 < @rulings_on(vote).count(deed => deed is :invalid) < alike
  })
}

fn World.standing(self, id: Id) -> Int? {
  votes = @cast()
  counted = votes.filter(vote => vote.id == id and vote.rulings().has(:count))
  if Set.of(counted.map(vote => vote.ballot())).size > 1 { return none }
  if counted.first() is some(first) {
    return votes.find_where(vote => vote.ballot() == first.ballot())
  }

  for batch in @preferred {
    found = votes.count(vote => vote.id == id and vote.batch == batch)
    if found == 1 {
      return votes.find_where(vote => vote.id == id and vote.batch == batch)
    }

    if found > 1 { return none }
  }

  none
}

fn clash(one: Deed, other: Deed) -> Bool {
  one != other and match one.action {
    "invalid" => true
    "layout" => other.action == "layout"
    "grid" => other.action is "grid" | "mark" | "erase"
    else => one.offset >= 0 and one.offset == other.offset
  }
}

// Edits the evidence by hand, and has the rules read what's left.
fn World.expected(self, election: Contest, at: Int) -> (Outcome, List<Candidate>) {
  vote = @cast()[at]
  rulings = @rulings_on(vote)
  var deeds = @allowed_corrections()
    .filter(correction => correction.0 == vote.id)
    .map(correction => correction.1)
  for ruling in rulings {
    deeds.retain(correction => match ruling.action {
      "invalid" => false
      "layout" => correction.action != "layout"
      "grid" => correction.offset < 0
      "count" => correction is not :hold | :invalid
      else => correction.offset != ruling.offset
    })
  }

  if @cast().count(other => other.id == vote.id) > 1 {
    standing = @standing(vote.id)
      else return (if Set.of(rulings) == Set.of([Deed.invalid]) { :invalid } else { :held }, [])
    if standing != at { return (:invalid, []) }
    if deeds.size > 0 { return (:held, []) }
  }

  deeds += rulings
  if deeds.has(:hold) or deeds.any(one => deeds.any(other => clash(one, other))) {
    return (:held, [])
  }

  if deeds.has(:invalid) { return (:invalid, []) }

  var edited = vote.ballot()
  for deed in deeds {
    if deed.action == "layout" { edited.layout = deed.details.trim_chars(",") }
    if deed.action == "grid" { edited.grid = deed.details.trim_chars(",") }
    if deed.offset < 0 { continue }

    box = vote.entered.grid.get(deed.offset)
    if box is none or (box == '.' and deed.action == "erase") { return (:held, []) }
    symbol = if deed.action == "mark" { "x" } else { "." }
    edited.grid = edited.grid[..deed.offset] + symbol + edited.grid[deed.offset + 1..]
  }

  decision = settling.settle_all(Job { ..sample_job(), contest: election }, [edited])[0]
  (decision.verdict.outcome, decision.ranking)
}

// Each ruling is written on `repeats` rows.
fn World.job(self, election: Contest, repeats: Size) -> Job {
  var correction_rows = "ballot,action,row,rank,layout,note\n"
  for (id, deed) in @allowed_corrections() {
    correction_rows.add("{id.name},{deed.action},{deed.details}\n")
  }

  var ruling_rows = "batch,ballot,entered_layout,entered_grid,action,row,rank,layout,grid,by\n"
  for vote in @cast() {
    named = "{vote.batch.name},{vote.id.name},{vote.entered.layout},{vote.entered.grid}"
    for deed in vote.rulings() {
      ruling_rows.add("{named},{deed.action},{deed.details},RO\n".repeat(repeats))
    }
  }

  received = @ballots()
  var job = Job { ..sample_job(), contest: election }, finder = Finder(received)
  job.corrections.add_file("corrections.csv", correction_rows, Set.of(["one", "two", "three"]))
  job.rulings.add_file("rulings.csv", ruling_rows, edit finder)
  job
}

test "rulings and copies match the model, in any order, and add up" (worlds: List<World>) {
  var election = sample_contest()
  for world in worlds {
    election.rules.preferred_batches =
      world.preferred.filter_map(batch => batch).map(batch => copy batch.name)
    var repeats = 1
    if world.lacks_invalid_rows() {
      expect world.job(election, repeats) fails BadInput { .. }
      repeats = world.cast().size
    }

    job = world.job(election, repeats)
    decisions = settling.settle_all(job, world.ballots())
    for at, decision in decisions {
      expect (decision.verdict.outcome, decision.ranking) == world.expected(election, at)
    }

    counts = reconciliation.reconcile(decisions)
    expect counts.total.received == world.cast().size

    var reordered = copy world
    reordered.votes.reverse()
    reordered.corrections.reverse()
    for edit vote in reordered.votes {
      if edit vote is some(cast) { cast.deeds.reverse() }
    }

    reordered_job = reordered.job(election, repeats)
    again = settling.settle_all(reordered_job, reordered.ballots())
    expect reconciliation.reconcile(again) == counts
    expect reports.rules_csv(reordered_job, again) == reports.rules_csv(job, decisions)
    expect rankings.group(again.map(each => each.ranking))
      == rankings.group(decisions.map(each => each.ranking))
  }
}
