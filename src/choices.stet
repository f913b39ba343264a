// How many of a ballot's preferences the counting program accepts.

pub data MaxChoices { count: Int } where count >= 1

pub MaxChoices is Shown {
  fn text(self) -> Text { "{@count}" }
}

pub MaxChoices is FromText {
  misfit = "must be a whole number from 1"

  // Any whole number is allowed. No list is longer than the largest Size, so that stands exactly
  // for all the numbers above it.
  fn read(text: Str) -> MaxChoices? {
    count = try text.bytes.parse_size_clamped()
    if count >= 1 { MaxChoices { count } } else { none }
  }
}
