// The ballot files, which have one row for each ballot.
import ./input { Header, Sheet }
import ./rulings

// The layout and the grid aren't checked here, since a mistake in them holds only that ballot.
pub data Ballot { batch: Text, id: Text, layout: Text, grid: Text }

const needed_columns: List<Text> = ["batch", "ballot", "layout", "grid"]
const rulings_message = "these are rulings, and each file of rulings needs its own --rulings"

// held.csv has every column of a ballot file, so only those that rulings alone need tell them
// apart.
fn is_for_rulings(header: Header) -> Bool {
  rulings.needed_columns.all(column => needed_columns.has(column) or header.has(column))
}

pub fn parse(text: Str) -> List<Ballot> {
  // This comes first, since it says more than that a column is missing.
  header = Header.read(text)
  if is_for_rulings(header) { fail header.mistake(rulings_message) }

  var sheet = Sheet.below(header, needed_columns), ballots = List<Ballot>()
  while sheet.next() {
    if sheet.is_at_header(rulings.needed_columns) { fail sheet.mistake(rulings_message) }
    ballots.push(Ballot {
      batch: sheet.required("batch"),
      id: sheet.required("ballot"),
      layout: sheet.cell("layout"),
      grid: sheet.cell("grid"),
    })
  }

  ballots
}
