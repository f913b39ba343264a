import ./grid { Mark }
import ./input { BadInput }

fn parse_rows(rows: Str) -> Corrections {
  var all = Corrections {}
  all.add_file("corrections.csv", "ballot,action,row,rank,layout,reviewer\n{rows}", Set.of([
    "1", "2", "3",
  ]))
  all
}

test "each action is read, and reviewers who agree count once" {
  all = parse_rows(
    "1,mark,2,3,,JK\n2,Erase,1,1,,JK\n1,mark,2,3,,LM\n1,layout,,,B,JK\n2,invalid,,,,\n2,hold,,,,"
  )
  expect all.of("1") == [:mark(Mark { row: 2, rank: 3 }), :layout("B")]
  expect all.of("2") == [:erase(Mark { row: 1, rank: 1 }), :invalid, :hold]
  expect all.of("3").is_empty()
}

test "a note may have many commas, but can't span lines" {
  all = parse_rows("1,hold,,,,\"JK, LM, AO, BL, CM, DP\"\n2,hold,,,,")
  expect all.of("1") == [:hold] and all.of("2") == [:hold]
  expect parse_rows("1,hold,,,,\"JK, LM\nsmudged, but clear\"\n2,hold,,,,") fails BadInput {
    message: "line 2: a cell has a line break, so a stray quote may be hiding rows",
  }
}

test "a correction that can't be understood stops the run" {
  (row, message) = each(
    ("9,hold,,,,", `there's no ballot "9"`),
    ("1,void,,,,", "action must be mark, erase, layout, invalid or hold"),
    ("1,count,,,,", "action must be mark, erase, layout, invalid or hold"),
    ("1,mark,1,,,", "rank is empty"),
    ("1,mark,0,1,,", "row must be a whole number from 1"),
    ("1,invalid,1,1,,", "invalid takes no row"),
    ("1,mark,1,1,B,", "mark takes no layout"),
  )
  expect parse_rows(row) fails BadInput { message: "line 2: {message}" }
}
