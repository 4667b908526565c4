// The rules that a cue's points have to keep to, and the problems that come of breaking them.
import json { Json }
import ./motion { BrakingRate, Millimetres, Milliseconds, Move, is_no_faster, stops_within }

pub type Speed = Int where 1 <= it <= 1_000_000_000  // In mm/s.
pub type Kilograms = Int where 0 <= it <= 1_000_000_000

// A height above the arbor's bottom stop. It can be negative, since that's for the rules to refuse.
pub type Position = Int where -1_000_000_000 <= it <= 1_000_000_000

pub data Point is Json { time_ms: Milliseconds, position_mm: Position }

// What one line set allows, with the load that's on its arbor.
pub data Limits is Json {
  travel_mm: Millimetres,
  max_speed_mm_per_s: Speed,
  load_kg: Kilograms,
  braking_mm_per_s2: BrakingRate,
}

pub type Problem =
  | outside_travel
  | not_later(previous_ms: Milliseconds)
  | too_fast(speed: Int)
  | overrun(stopping_distance: i128)

pub spec fn is_in_travel(point: Point, limits: Limits) -> Bool {
  0 <= point.position_mm <= limits.travel_mm
}

pub spec fn keeps_to_speed(from: Point, to: Point, limit: Int) -> Bool {
  duration = to.time_ms - from.time_ms
  duration > 0
    and is_no_faster(to.position_mm - from.position_mm, duration, limit)
    and is_no_faster(from.position_mm - to.position_mm, duration, limit)
}

// Whether an arbor that's descending between these points can stop in `room` mm.
pub spec fn can_stop(from: Point, to: Point, limits: Limits, room: Int) -> Bool {
  drop = from.position_mm - to.position_mm
  stops_within(drop, to.time_ms - from.time_ms, limits.braking_mm_per_s2, room)
}

pub spec fn is_safe_move(from: Point, to: Point, limits: Limits) -> Bool {
  keeps_to_speed(from, to, limits.max_speed_mm_per_s)
    and (to.position_mm >= from.position_mm or can_stop(from, to, limits, to.position_mm))
}

pub spec fn is_safe(points: [Point], limits: Limits) -> Bool {
  (every point in points { is_in_travel(point, limits) })
    and every i in 1..points.size { is_safe_move(points[i - 1], points[i], limits) }
}

// Returns none unless `to` comes later than `from`.
pub fn move_between(from: Point, to: Point) -> Move? {
  if to.time_ms <= from.time_ms { return none }
  Move { distance: (to.position_mm - from.position_mm).abs(), duration: to.time_ms - from.time_ms }
}

// Returns the travel that would be left after a stop from this move, rounded down, which is
// negative for an overrun. The speed is steady, so the end of a descent is where the least is left.
// Returns none if the move isn't a descent.
pub fn stopping_margin(from: Point, to: Point, limits: Limits) -> i128? {
  claim (result is not none) == (to.time_ms > from.time_ms and to.position_mm < from.position_mm)
  claim if result is some(margin) {
    every spare: Int {
      (spare <= margin) == can_stop(from, to, limits, to.position_mm - spare)
    }
  }

  if to.position_mm >= from.position_mm { return none }
  move = try move_between(from, to)
  to.position_mm - move.stopping_distance(limits.braking_mm_per_s2)
}

// Returns what's wrong with one point, and with the move that ends there.
pub fn problems_at(points: [Point], index: Size, limits: Limits) -> List<Problem> {
  require index < points.size
  claim result.is_empty()
    == (is_in_travel(points[index], limits)
      and (index == 0 or is_safe_move(points[index - 1], points[index], limits)))

  var problems = List<Problem>()
  to = points[index]
  if not (0 <= to.position_mm <= limits.travel_mm) { problems.push(:outside_travel) }
  if index == 0 { return problems }

  from = points[index - 1]
  move = move_between(from, to) else return problems + [:not_later(from.time_ms)]
  if move.speed() > limits.max_speed_mm_per_s { problems.push(:too_fast(move.speed())) }
  if stopping_margin(from, to, limits) is some(margin) and margin < 0 {
    problems.push(:overrun(to.position_mm - margin))
  }

  problems
}

pub fn passes(points: [Point], limits: Limits) -> Bool {
  claim result == is_safe(points, limits)

  for index in 0..points.size {
    if not problems_at(points, index, limits).is_empty() { return false }
  }

  true
}

// The harm that the rules are there to prevent: wherever in a descent the brake comes on, and not
// only at the points of the table, the arbor stops before it hits the bottom.
pub proof fn never_hits_the_bottom(points: [Point], limits: Limits, i: Int, height: Int) {
  require is_safe(points, limits), 1 <= i < points.size
  require points[i].position_mm < points[i - 1].position_mm
  require points[i].position_mm <= height <= points[i - 1].position_mm
  claim can_stop(points[i - 1], points[i], limits, height)

  from = points[i - 1]
  to = points[i]
  motion.more_room_is_enough(
    from.position_mm - to.position_mm,
    to.time_ms - from.time_ms,
    limits.braking_mm_per_s2,
    to.position_mm,
    height,
  )
}
