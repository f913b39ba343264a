{
  "title": "Leadership contest 2027",
  "candidates": ["Amara Okafor", "Ben Lindqvist", "Chloé Martin", "Dev Patel"],
  "withdrawn": ["Dev Patel"],
  "layouts": {
    "A": {"ranks": 4, "rows": ["Amara Okafor", "Ben Lindqvist", "Chloé Martin", "Dev Patel"]},
    "B": {"ranks": 4, "rows": ["Chloé Martin", "Dev Patel", "Ben Lindqvist", "Amara Okafor"]},
    "web": {"ranks": 3, "rows": ["Ben Lindqvist", "Chloé Martin", "Amara Okafor"]}
  },
  "rules": {
    "tie": "stop",
    "skipped_rank": "skip",
    "two_skipped_ranks": "stop",
    "repeated_name": "skip",
    "withdrawal": "skip"
  }
}
