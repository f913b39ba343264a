// The organizers' own count of the ballots that arrived in each batch.
import ./input { Sheet }

pub data Manifest { received: Map<Text, Size> }

pub fn parse(text: Str) -> Manifest {
  var sheet = Sheet.open(text, ["batch", "received"]), received = Map<Text, Size>()
  var total: Size = 0
  while sheet.next() {
    batch = sheet.required("batch")
    if received.has(batch) { fail sheet.mistake("batch \"{batch}\" is listed twice") }

    number =
      sheet.required("received").to_int() else fail sheet.mistake("received isn't a whole number")
    count = Size.of(number) else fail sheet.mistake("received is out of range")
    total = Size.of(total + count) else fail sheet.mistake("the total is out of range")
    received[batch] = count
  }

  Manifest { received }
}
