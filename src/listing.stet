// The list of a show's cues. The rig may have changed since a cue passed, so each is checked again.
import unicode
import ./cue { Cue }
import ./rig { Rig }
import ./safety
import ./show { Show }

pub table Standing | label: Str {
  current          | "passes"
  outdated         | "passes, but its figures are from before the rig changed"
  failing          | "FAILS with the rig as it is now"
}

pub fn standing(passed: Cue, stage: Rig) -> Standing {
  // A cue is shown as passing only if it's safe with the rig as it is now.
  claim result is :failing or any limits: safety.Limits {
    stage.has_limits(passed.line_set, limits) and safety.is_safe(passed.points, limits)
  }

  // A cue that's safe is never shown as failing, and is current just if its limits haven't changed.
  claim every limits: safety.Limits {
    if stage.has_limits(passed.line_set, limits) and safety.is_safe(passed.points, limits) {
      result == if limits == passed.limits { :current } else { :outdated }
    }
  }

  limits = stage.limits(passed.line_set) catch _ { return :failing }
  if not safety.passes(passed.points, limits) { return :failing }
  if limits == passed.limits { :current } else { :outdated }
}

pub fn render(saved: Show, stage: Rig) -> Text {
  var rows: List<List<Text>> = [["cue", "line set", "peak mm/s", "margin mm", "status"]]
  for name, passed in saved.cues {
    margin = passed.smallest_margin_mm.map(mm => "{mm}") else "-"
    status = standing(passed, stage).label
    rows.push([name, passed.line_set, "{passed.peak_speed_mm_per_s}", margin, status])
  }

  unicode.format_table(rows, [:left, :left, :right, :right])
}
