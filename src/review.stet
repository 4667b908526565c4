// Checks a profile against the rig, and puts what's wrong with it in the operator's words.
import ./cue { Cue }
import ./profile { Profile, are_readable, line_sets_in, points_in }
import ./rig { Rig, Unusable }
import ./safety { Limits, Point, Problem }

// Each `line` is an index into the profile's lines.
pub data Row { line: Size, point: Point }
pub data Finding { line: Size?, message: Text }

pub data Review {
  rows: List<Row>,
  limits: Limits?,  // This is none unless the profile names a line set that can be used.
  findings: List<Finding>,
  cue: Cue?,  // This is none unless the profile passes.
}

// What a profile's lines say, before the rig is consulted.
data Contents { line_set: (Size, Text)?, rows: List<Row>, findings: List<Finding> }

pub fn Review.of(draft: Profile, stage: Rig) -> Review {
  // Only a profile with nothing to report passes, and it does so under the rig's own limits.
  claim if result.cue is some(cue) {
    result.findings.is_empty()
      and stage.has_limits(cue.line_set, cue.limits)
      and cue.points == result.rows.map(row => row.point)
  }

  // The cue is the one that was typed: no row is dropped, added or moved.
  claim if result.cue is some(cue) { draft.says(cue.line_set, cue.points) }

  // A safe profile is never refused, and one that's refused has a problem to show.
  claim every line_set: Text, limits: Limits {
    if draft.says(line_set, points_in(draft.lines))
        and points_in(draft.lines).size >= 2
        and stage.has_limits(line_set, limits)
        and safety.is_safe(points_in(draft.lines), limits) {
      result.cue is not none
    }
  }

  claim result.cue is not none or not result.findings.is_empty()

  var contents = parse(draft)
  (line, name) = contents.line_set else return contents.refused(
    none,
    "a line such as \"line set: 7\" has to say which arbor flies",
  )

  limits = stage.limits(name) catch reason {
    return contents.refused(line, why_unusable(name, reason))
  }

  points = contents.rows.map(row => row.point)
  spec was_well_formed = contents.findings.is_empty()
  for index, row in contents.rows {
    invariant contents.findings.is_empty()
      == (was_well_formed and safety.is_safe(points[..index], limits))

    for problem in safety.problems_at(points, index, limits) {
      contents.findings.push(Finding {
        line: row.line,
        message: describe(problem, row.point, limits),
      })
    }
  }

  cue = if contents.findings.is_empty() { Cue.checked(name, limits, points) } else { none }
  Review { rows: contents.rows, limits, findings: contents.findings, cue }
}

fn Contents.refused(self, line: Size?, message: Str) -> Review {
  Review { rows: @rows, limits: none, findings: @findings + [Finding { line, message }], cue: none }
}

fn parse(draft: Profile) -> Contents {
  claim result.rows.map(row => row.point) == points_in(draft.lines)
  claim result.line_set.map(found => found.1) == line_sets_in(draft.lines).first()
  claim result.findings.is_empty()
    == (are_readable(draft.lines) and line_sets_in(draft.lines).size <= 1 and result.rows.size >= 2)

  var contents = Contents { line_set: none, rows: [], findings: [] }
  for line, text in draft.lines {
    invariant contents.rows.map(row => row.point) == points_in(draft.lines[..line])
    invariant contents.line_set.map(found => found.1) == line_sets_in(draft.lines[..line]).first()
    invariant contents.findings.is_empty()
      == (are_readable(draft.lines[..line]) and line_sets_in(draft.lines[..line]).size <= 1)

    match profile.parse_line(text) {
      :blank => {}
      :point(point) => contents.rows.push(Row { line, point })
      :line_set(name) if contents.line_set is none => contents.line_set = (line, name)
      :line_set(_) =>
        contents.findings.push(Finding { line, message: "a cue has only one line set" })
      :unreadable(mistake) => contents.findings.push(Finding { line, message: mistake.message })
    }
  }

  if contents.rows.size < 2 {
    contents.findings.push(Finding { line: none, message: "the table needs at least two rows" })
  }

  contents
}

pub fn why_unusable(name: Str, reason: Unusable) -> Text {
  match reason {
    :unknown => "the rig has no line set \"{name}\""
    :overloaded(load_kg) => "line set {name} has no braking rate for its load of {load_kg} kg"
  }
}

fn describe(problem: Problem, point: Point, limits: Limits) -> Text {
  match problem {
    :outside_travel =>
      "{point.position_mm} mm is outside the travel, which is 0 to {limits.travel_mm} mm"
    :not_later(previous_ms) =>
      "{point.time_ms} ms has to be later than the row before, at {previous_ms} ms"
    :too_fast(speed) =>
      "the move to here is at {speed} mm/s, and the limit is {limits.max_speed_mm_per_s} mm/s"
    :overrun(distance) => "the descent to here takes {distance} mm to stop with {limits.load_kg} kg, and only {max(point.position_mm, 0)} mm is left below"
  }
}
