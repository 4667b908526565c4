test "a profile is written as a table" {
  points = [Point { time_ms: 0, position_mm: 9000 }, Point { time_ms: 4000, position_mm: 500 }]
  expect Profile.of("7", points).text() == """
    line set: 7

    # time (ms)  position (mm)
              0           9000
           4000            500

    """
}

test "the points that are written are the ones that are read" (points: List<Point>) {
  lines = Profile.read(Profile.of("Main rag", points).text()).lines.map(line => parse_line(line))
  expect lines[..3] == [:line_set("Main rag"), :blank, :blank]
  expect lines[3..] == points.map(point => Line.point(point))
}

test "only the program's own comments are dropped" {
  text = "\u{feff}#> Cue 1\r\n# mine\r\n\r\n0 10  # slow  #> down\r\n  #> gone\r\n5 x"
  expect Profile.read(text).lines == ["# mine", "", "0 10  # slow", "5 x"]
}

test "a row may have tabs, a comment or a position below the stop" {
  expect parse_line("\t5\t-20# low") == :point(Point { time_ms: 5, position_mm: -20 })
  expect parse_line("line set:7 # the drop") == :line_set("7")
}

test "a row is never guessed at" {
  expect parse_line(each("5", "5 6 7", "5,6", "5 6 mm")) == :unreadable(:not_a_row)
}

test "a time is a whole number in range" {
  time = each("-1", "1.5", "1,000", "1e3", "2s", "1000000001", "99999999999999999999")
  expect parse_line("{time} 5") == :unreadable(:bad_time)
}

test "a position is a whole number in range" {
  position = each("1.5", "1,000", "0x10", "1000000001", "-99999999999999999999")
  expect parse_line("5 {position}") == :unreadable(:bad_position)
}

table Piece | text: Str {
  line_set  | "line set: 7"
  row       | "0 5000"
  number    | "-20"
  space     | " "
  tab       | "\t"
  newline   | "\n"
  crlf      | "\r\n"
  hash      | "#"
  marker    | "#>"
}

test "dropping the program's comments never changes what a text says" (pieces: List<Piece>) {
  text = pieces.map(piece => piece.text).join("")
  typed = text.lines().map(line => parse_line(line)).filter(line => line is not :blank)
  kept = Profile.read(text).lines.map(line => parse_line(line)).filter(line => line is not :blank)
  expect kept == typed
}
