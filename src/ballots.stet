// The ballot files, which have one row for each ballot.
import ./input { Sheet }

// The layout and the grid aren't checked here, since a mistake in them holds only that ballot.
pub data Ballot { batch: Text, id: Text, layout: Text, grid: Text }

pub fn parse(text: Str) -> List<Ballot> {
  var sheet = Sheet.open(text, ["batch", "ballot", "layout", "grid"]), ballots = List<Ballot>()
  while sheet.next() {
    ballots.push(Ballot {
      batch: sheet.required("batch"),
      id: sheet.required("ballot"),
      layout: sheet.cell("layout"),
      grid: sheet.cell("grid"),
    })
  }

  ballots
}
