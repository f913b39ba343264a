// How many of a ballot's preferences the counting program accepts.

pub data MaxChoices { count: Int } where count >= 1
