// The ballot files, which have one row for each ballot.
import ./input { Sheet }

// The layout and the grid aren't checked here, since a mistake in them holds only that ballot.
pub data Ballot { batch: Text, id: Text, layout: Text, grid: Text }

// held.csv has every column of a ballot file, so only these tell the two apart.
const ruling_columns: List<Text> = ["action", "by"]
const rulings_header: List<Text> = ["action", "by", "ballot"]
const rulings_message = "these are rulings, and each file of rulings needs its own --rulings"

pub fn parse(text: Str) -> List<Ballot> {
  // This comes first, since it says more than that a column is missing.
  header = Sheet.open(text, [])
  if header.has_columns(ruling_columns) { fail header.mistake(rulings_message) }

  var sheet = Sheet.open(text, ["batch", "ballot", "layout", "grid"]), ballots = List<Ballot>()
  while sheet.next() {
    if sheet.is_at_header(rulings_header) { fail sheet.mistake(rulings_message) }
    ballots.push(Ballot {
      batch: sheet.required("batch"),
      id: sheet.required("ballot"),
      layout: sheet.cell("layout"),
      grid: sheet.cell("grid"),
    })
  }

  ballots
}
