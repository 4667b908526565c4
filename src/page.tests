import ./samples { sample_rig }

fn page_for(text: Str) -> Text {
  draft = Profile.read(text)
  render("12", :saved_cue, draft, Review.of(draft, sample_rig()))
}

test "problems are listed above the table, by the editor's line numbers" {
  expect page_for("line set: heavy\n0 4000\n1000 5600 # out\n2000 5600\nx\n7000 600") == """
    #> Cue 12. Close the editor to check it, and it's saved if it passes.
    #> To give up, leave its problems unchanged, or quit with an error (vim's :cq).
    #> Positions are heights above the arbor's bottom stop.
    #> Text after #> is rewritten. Your own # comments last until the cue is saved.
    #>
    #> Travel 0 to 10000 mm, at up to 1500 mm/s.
    #> Load 400 kg, which brakes at 500 mm/s².
    #>
    #> 3 problems to fix:
    #>   line 16: the move to here is at 1600 mm/s, and the limit is 1500 mm/s
    #>   line 18: expected a time and a position, with a space between them
    #>   line 19: the descent to here takes 1000 mm to stop with 400 kg, and only 600 mm is left below
    #>
    line set: heavy
    0 4000
    1000 5600 # out             #> up 1600 mm/s
    2000 5600                   #> hold
    x
    7000 600                    #> down 1000 mm/s, stopping margin -400 mm

    """
}

test "a problem that's been fixed is no longer listed" {
  fixed = page_for("line set: heavy\n0 5600\n5000 600").replace("5000 600", "10000 600")
  expect not page_for(fixed).contains("to fix")
  expect page_for(fixed).contains("#> down 500 mm/s, stopping margin 350 mm\n")
}

test "without a line set, the line numbers are still right and no margin is shown" {
  lines = page_for("line set: 9\n0 5600\n5000 600").lines().map(line => "{line}")
  expect lines[6] == `#>   line 9: the rig has no line set "9"`
  expect lines[8] == "line set: 9"
  expect lines[10].ends_with("#> down 1000 mm/s")
}

table Piece | text: Str {
  line_set  | "line set: heavy"
  high      | "0 5000"
  low       | "1000 200"
  space     | " "
  newline   | "\n"
  cr        | "\r"
  hash      | "#"
  arrow     | ">"
  word      | "é"
}

test "a page reads back as the lines that the operator typed" (pieces: List<Piece>) {
  text = pieces.map(piece => piece.text).join("")
  expect Profile.read(page_for(text)) == Profile.read(text)
}
