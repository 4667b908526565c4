// A cue that has passed, which is the only kind that a show can hold.
import json { Json }
import ./safety { Limits, Point, can_stop, is_safe, keeps_to_speed }

pub type Cue {
  pub readonly line_set: Text,
  pub readonly limits: Limits,  // Those that it passed under.
  pub readonly peak_speed_mm_per_s: Int,
  pub readonly smallest_margin_mm: Int?,  // This is none if the cue never descends.
  pub readonly points: List<Point>,
}
  claim @points.size >= 2 and safety.passes(@points, @limits), "it doesn't pass its own limits"
  claim @peak_speed_mm_per_s == peak_speed(@points), "its peak speed is wrong"
  claim @smallest_margin_mm == smallest_margin(@points, @limits), "its smallest margin is wrong"

pub Cue is Json { writes_null = true }

// Returns none if the points don't pass.
pub fn Cue.checked(line_set: Str, limits: Limits, points: [Point]) -> Cue? {
  claim (result is not none) == (points.size >= 2 and is_safe(points, limits))
  claim if result is some(cue) {
    cue.line_set == line_set and cue.limits == limits and cue.points == points
  }

  if points.size < 2 or not safety.passes(points, limits) { return none }
  Cue {
    line_set,
    limits,
    peak_speed_mm_per_s: peak_speed(points),
    smallest_margin_mm: smallest_margin(points, limits),
    points: copy points,
  }
}

// Returns the speed of the fastest move, rounded up.
fn peak_speed(points: [Point]) -> Int {
  // No move is faster than the result, and one is faster than 1 mm/s less.
  claim every i in 1..points.size {
    if points[i].time_ms > points[i - 1].time_ms {
      keeps_to_speed(points[i - 1], points[i], result)
    }
  }

  claim result == 0
    or any i in 1..points.size { not keeps_to_speed(points[i - 1], points[i], result - 1) }

  var peak = 0
  for i in 1..points.size {
    move = safety.move_between(points[i - 1], points[i]) else continue
    peak = max(peak, move.speed())
  }

  peak
}

// Whether the move to the point at `i` is either no descent, or leaves `margin` mm after a stop.
spec fn leaves(points: [Point], i: Int, limits: Limits, margin: Int) -> Bool {
  points[i].position_mm >= points[i - 1].position_mm
    or can_stop(points[i - 1], points[i], limits, points[i].position_mm - margin)
}

// Returns the least travel that would be left after a stop from any descent, rounded down.
fn smallest_margin(points: [Point], limits: Limits) -> Int? {
  require safety.passes(points, limits)

  // Every descent leaves the result or any less, and some descent doesn't leave any more.
  claim every spare: Int {
    (spare <= (result else spare)) == every i in 1..points.size { leaves(points, i, limits, spare) }
  }

  var smallest: Int? = none
  for i in 1..points.size {
    // The claim above holds of the moves so far.
    invariant every spare: Int {
      (spare <= (smallest else spare)) == every j in 1..i { leaves(points, j, limits, spare) }
    }

    prove safety.is_safe_move(points[i - 1], points[i], limits)
    margin = Int(safety.stopping_margin(points[i - 1], points[i], limits) else continue)
    smallest = min(margin, smallest else margin)
  }

  smallest
}
