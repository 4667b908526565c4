// What the editor opens: a profile, with its limits and problems in comments above the table, and
// each move's speed beside its row.
import ./profile { Profile, marker }
import ./review { Review }
import ./safety { Limits, Point }

// The notes beside the rows start after this many characters, which clears a standard row.
const row_width = 26

// Where the profile came from when this sitting began.
pub type Origin = new_cue | saved_cue | earlier_draft

pub fn render(cue_name: Str, origin: Origin, draft: Profile, checked: Review) -> Text {
  var page = ""
  for comment in comments_above(cue_name, origin, checked) {
    page.add("{marker} {comment}".trim_end() + "\n")
  }

  notes = row_notes(checked)
  for index, line in draft.lines {
    if notes.get(index) is some(note) {
      page.add("{line.pad_end(row_width)}  {marker} {note}\n")
    } else {
      page.add("{line}\n")
    }
  }

  page
}

fn comments_above(cue_name: Str, origin: Origin, checked: Review) -> List<Text> {
  var comments: List<Text> = [
    "Cue {cue_name}. Close the editor to check it, and it's saved if it passes.",
    "To give up, leave its problems unchanged, or quit with an error (vim's :cq).",
    "Positions are heights above the arbor's bottom stop.",
    "Text after {marker} is rewritten. Your own # comments last until the cue is saved.",
    "",
  ]

  // An operator who only came to look mustn't take an abandoned draft for the cue in the show.
  if origin is :earlier_draft {
    comments.push("This is the DRAFT that you left earlier, and not what's in the show.")
    comments.push("")
  }

  if checked.limits is some(limits) { comments.append(describe_limits(limits)) }
  if checked.findings.is_empty() { return comments }

  comments.push("{checked.findings.size.with_noun("problem", "problems")} to fix:")

  // The editor counts lines from 1, and counts these comments and the empty one that ends them.
  first_line = comments.size + checked.findings.size + 2
  for finding in checked.findings.sorted_by(finding => finding.line else -1) {
    place = if finding.line is some(line) { "line {first_line + line}: " } else { "" }
    comments.push("  {place}{finding.message}")
  }

  comments + [""]
}

fn describe_limits(limits: Limits) -> List<Text> {
  [
    "Travel 0 to {limits.travel_mm} mm, at up to {limits.max_speed_mm_per_s} mm/s.",
    "Load {limits.load_kg} kg, which brakes at {limits.braking_mm_per_s2} mm/s².",
    "",
  ]
}

// Returns a note for each line that ends a move.
fn row_notes(checked: Review) -> Map<Size, Text> {
  var notes = Map<Size, Text>()
  for i in 1..checked.rows.size {
    row = checked.rows[i]
    note = describe_move(checked.rows[i - 1].point, row.point, checked.limits) else continue
    notes[row.line] = note
  }

  notes
}

fn describe_move(from: Point, to: Point, limits: Limits?) -> Text? {
  move = try safety.move_between(from, to)
  if to.position_mm == from.position_mm { return "hold" }
  if to.position_mm > from.position_mm { return "up {move.speed()} mm/s" }

  if limits is some(known) and safety.stopping_margin(from, to, known) is some(margin) {
    "down {move.speed()} mm/s, stopping margin {margin} mm"
  } else {
    "down {move.speed()} mm/s"
  }
}
