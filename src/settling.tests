import ./samples { ballot, sample_job }

// Describes each decision by its outcome, its candidates' initials and its reasons.
fn decide(received: [Ballot], job: Job = sample_job()) -> List<Text> {
  settle_all(job, received).map(decision => {
    var words: List<Text> = [decision.verdict.outcome.name]
    for candidate in decision.ranking { words.push(job.contest.name(candidate).first_bytes(1)) }
    for reason in decision.verdict.reasons { words.push(reason.name) }
    words.join(" ")
  })
}

test "the same grid means different things on different layouts" {
  grid = "x.../.x../..x./...."
  expect decide([ballot("1", "A", grid), ballot("2", "B", grid)])
    == ["exported A B C", "exported C B withdrawal"]
}

test "a ballot that can't be read is held" {
  expect decide([ballot("1", "Z", "x../.../...")]) == ["held unknown_layout"]
  expect decide([ballot("1", "A", each("x../.../...", ""))]) == ["held wrong_shape"]
  expect decide([ballot("1", "web", "x../.../..?")]) == ["held unclear_mark"]
}

test "every copy of an identifier is held, even in another batch" {
  grid = "x../.../..."
  expect decide([
    ballot("1", "web", grid),
    ballot("2", "web", grid),
    ballot("1", "web", grid, "south"),
  ]) == ["held duplicate_id", "exported B", "held duplicate_id"]
}

fn correct(layout: Str, grid: Str, corrections: [Change], rulings: [Change] = []) -> Text {
  var job = sample_job()
  job.corrections.by_ballot["1"] = corrections
  job.rulings.by_copy[ballot("1", layout, grid)] = rulings
  decide([ballot("1", layout, grid)], job)[0]
}

fn box(row: Int, rank: Int) -> Mark { Mark { row, rank } }

test "corrections are applied before the rules" {
  expect correct("web", "x../.?./...", [:mark(box(2, 2))]) == "exported B C reviewer_mark"
  expect correct("web", "x../.?./...", [:erase(box(2, 2))]) == "exported B reviewer_erase"
  expect correct("web", "x../.../...", [:erase(box(1, 1))]) == "blank reviewer_erase"
  expect correct("web", "x../.x./...", [:mark(box(3, 2))]) == "exported B tie reviewer_mark"
  expect correct("", "x../.../...", [:layout("web")]) == "exported B reviewer_layout"
  expect correct("web", "x../.../...", [:layout("Z")]) == "held unknown_layout reviewer_layout"
}

test "a reviewer can void or hold a ballot, even one that can't be read" {
  (layout, grid) = each(("web", "x../.../..."), ("Z", "torn"))
  expect correct(layout, grid, [:invalid]) == "invalid reviewer_invalid"
  expect correct(layout, grid, [:invalid, :hold]) == "held reviewer_hold"
}

test "corrections that conflict or don't fit hold the ballot" {
  grid = "x../.../..."
  expect correct("web", grid, [:mark(box(1, 1)), :erase(box(1, 1))]) == "held corrections_conflict"
  expect correct("web", grid, [:layout("web"), :layout("A")]) == "held corrections_conflict"
  expect correct("web", grid, [:mark(box(2, 2)), :invalid]) == "held corrections_conflict"
  expect correct("web", grid, [:mark(each(box(4, 1), box(1, 4)))]) == "held correction_misfit"
  expect correct("web", grid, [:erase(box(2, 1))]) == "held correction_misfit"
}

test "a ruling overrules the corrections that it's about, and the others apply with it" {
  grid = "x../.?./..x"
  expect correct(
    "web",
    grid,
    [:mark(box(2, 2)), :erase(box(2, 2)), :erase(box(3, 3))],
    [:mark(box(2, 2))],
  ) == "exported B C reviewer_erase reviewer_mark ruling"
  expect correct("Z", grid, [:layout("A"), :layout("B"), :mark(box(2, 2))], [:layout("web")])
    == "exported B C A reviewer_mark reviewer_layout ruling"
  expect correct("web", grid, [:hold, :invalid, :mark(box(2, 2))], [:count])
    == "exported B C A reviewer_mark ruling"
  expect correct("web", grid, [:hold, :layout("A"), :mark(box(9, 9))], [:invalid])
    == "invalid reviewer_invalid ruling"
}

test "rulings conflict and misfit as corrections do, and a count doesn't bypass the rules" {
  grid = "x../.?./..."
  expect correct("web", grid, [:hold], [:mark(box(2, 2))]) == "held reviewer_hold ruling"
  expect correct("web", grid, [:invalid], [:mark(box(2, 2))]) == "held corrections_conflict ruling"
  expect correct("web", grid, [], [:count, :invalid]) == "held corrections_conflict ruling"
  expect correct("web", grid, [], [:erase(box(3, 3))]) == "held correction_misfit ruling"
  expect correct("web", grid, [], [:count]) == "held unclear_mark ruling"
}

fn new_grid(text: Str) -> Change { :grid(Grid.parse(text)) }

test "a new grid overrules marks and erasures, and conflicts with rulings on the boxes" {
  mended = new_grid(".x./x../...")
  expect correct("web", "x?", [:mark(box(9, 9)), :erase(box(2, 1))], [mended])
    == "exported C B reviewer_grid ruling"
  expect correct("web", "x../.../...", [], [new_grid("x")])
    == "held wrong_shape reviewer_grid ruling"

  other = each(new_grid("x../.../..."), Change.mark(box(1, 2)), Change.erase(box(1, 1)))
  expect correct("web", "x?", [], [mended, other]) == "held corrections_conflict ruling"
}

const north = ballot("1", "web", "x../.../...")
const south = ballot("1", "web", ".../x../...", "south")

// Settles a copy from the north, and two from the south that are alike.
fn rule_on_copies(
  on_north: [Change],
  on_south: [Change],
  corrections: [Change] = [],
) -> List<Text> {
  var job = sample_job()
  job.corrections.by_ballot["1"] = corrections
  job.rulings.by_copy[north] = on_north
  job.rulings.by_copy[south] = on_south
  decide([north, south, south], job)
}

test "the first copy that's ruled count stands, and the others' rulings aren't applied" {
  expect rule_on_copies([:mark(box(2, 2))], [:count])
    == ["invalid superseded ruling", "exported C ruling", "invalid superseded ruling"]
  expect rule_on_copies([:count, :invalid], [])
    == ["held corrections_conflict ruling", "invalid superseded", "invalid superseded"]
}

test "the standing copy is held until its own rulings overrule every correction" {
  corrections: List<Change> = [:hold, :mark(box(2, 2))]
  expect rule_on_copies([:count], [:invalid], corrections)[..2]
    == ["held duplicate_id ruling", "invalid superseded ruling"]
  expect rule_on_copies([:count, :mark(box(2, 2))], [], corrections)[0]
    == "exported B C reviewer_mark ruling"
}

test "when no copy stands, only those that are ruled just invalid aren't held" {
  held = "held duplicate_id ruling"
  voided = "invalid reviewer_invalid ruling"
  expect rule_on_copies([:count], [:count]) == [held, held, held]
  expect rule_on_copies([], [:invalid], [:hold]) == ["held duplicate_id", voided, voided]
  expect rule_on_copies([:invalid], [:invalid, :layout("A")]) == [voided, held, held]
}

fn limit_to(count: Int, grid: Str) -> Text {
  decide([ballot("1", "A", grid)], Job { ..sample_job(), max_choices: MaxChoices { count } })[0]
}

test "a ranking keeps its first preferences, or all of them if it has no more" {
  grid = "..x./x.../.x../...."
  expect limit_to(1, grid) == "exported B max_choices"
  expect limit_to(2, grid) == "exported B C max_choices"
  expect limit_to(each(3, 4), grid) == "exported B C A"
}

test "a withdrawn candidate, a gap or a repeated name takes up no place" {
  expect limit_to(2, ".x../..x./...x/x...") == "exported A B withdrawal max_choices"
  expect limit_to(2, ".x../...x/..../....") == "exported A B skipped_rank"
  expect limit_to(2, "xx../..x./..../....") == "exported A B repeated_name"
}

test "the rules still read the marks below the limit" {
  expect limit_to(1, "x.../.x../..?./....") == "held unclear_mark"
  expect limit_to(1, "x.../.x../..../.x..") == "held order_of_rules"
  expect limit_to(1, "x.../.x../.x../....") == "exported A tie"
}
