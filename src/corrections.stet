// The reviewers' corrections.
import ./changes { Change }
import ./entries { Entry }
import ./input { Sheet }

pub data Corrections { by_ballot: Map<Text, List<Change>> = Map(), entries: List<Entry> = [] }

pub fn Corrections.of(self, ballot_id: Str) -> [Change] {
  if @by_ballot.get(ballot_id) is some(found) { found } else { [] }
}

// An unknown identifier is refused, or the ballot that was meant would be counted uncorrected.
pub fn Corrections.add_file(edit self, file: Str, text: Str, ballot_ids: Set<Text>) {
  var sheet = Sheet.open(text, ["ballot", "action"])
  while sheet.next() {
    id = sheet.required("ballot")
    if not ballot_ids.has(id) { fail sheet.mistake("there's no ballot \"{id}\"") }
    entry = Entry.parse(sheet, :correction, file, id)
    @by_ballot.get_or_insert(id, []).push_unique(entry.change)
    @entries.push(entry)
  }
}
