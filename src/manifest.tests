import ./input { BadInput }

test "a manifest's mistakes are refused" {
  (row, message) = each(
    ("north,1", `batch "north" is listed twice`),
    ("south,1.5", "received isn't a whole number"),
    ("south,-1", "received is out of range"),
    ("south,{Size.largest()}", "the total is out of range"),
  )
  expect parse("batch,received\nnorth,1\n{row}") fails BadInput { message: "line 3: {message}" }
}
