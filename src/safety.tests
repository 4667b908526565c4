// From 1,000 mm/s, this arbor takes 1,000 mm to stop.
const heavy = Limits {
  travel_mm: 10_000,
  max_speed_mm_per_s: 1000,
  load_kg: 400,
  braking_mm_per_s2: 500,
}

// Returns the problems of a move that starts at 1,000 ms.
fn problems(from_mm: Position, to_mm: Position, to_ms: Milliseconds) -> List<Problem> {
  points = [
    Point { time_ms: 1000, position_mm: from_mm },
    Point { time_ms: to_ms, position_mm: to_mm },
  ]

  problems_at(points, 1, heavy)
}

test "both ends of the travel can be used, and nothing beyond them" {
  expect problems(9999, 10_000, 2000) == []
  expect problems(0, 0, 2000) == []
  expect problems(9999, 10_001, 2000) == [:outside_travel]
  expect problems(-1, -1, 2000) == [:outside_travel]
}

test "the first point is checked too" {
  points = [Point { time_ms: 0, position_mm: -1 }, Point { time_ms: 1000, position_mm: 0 }]
  expect not passes(points, heavy)
}

test "times have to rise" {
  expect problems(500, 500, 1000) == [:not_later(1000)]
  expect problems(500, 400, 999) == [:not_later(1000)]
}

test "a move may reach the speed limit in either direction, but not pass it by a fraction" {
  expect problems(1000, 6000, 6000) == []
  expect problems(9000, 4000, 6000) == []
  expect problems(1000, 6001, 6000) == [:too_fast(1001)]
  expect problems(9001, 4000, 6000) == [:too_fast(1001)]
}

test "a descent may use all of the travel below it to stop, but no more" {
  expect problems(2000, 1000, 2000) == []
  expect problems(1999, 999, 2000) == [:overrun(1000)]
}

test "the slowest descent can't end on the bottom stop" {
  expect problems(1, 0, 1_000_000_000) == [:overrun(1)]
  expect problems(2, 1, 2000) == []
}

test "a rise needs no room to stop" { expect problems(9000, 10_000, 2000) == [] }

test "one move can have several problems" {
  expect problems(1995, -5, 2000) == [:outside_travel, :too_fast(2000), :overrun(4000)]
}

// This checks the formula against the physics, by braking a millisecond at a time.
test "an arbor that's braked at the end of a descent stops at its margin" (
  drop: u8,
  seconds: u8,
  end_mm: u16,
) {
  from = Point { time_ms: 0, position_mm: Int(end_mm) + 10 * (Int(drop) + 1) }
  to = Point { time_ms: 1000 * (Int(seconds) % 4 + 1), position_mm: end_mm }
  var speed = F64(from.position_mm - to.position_mm) / F64(to.time_ms / 1000)
  var height = F64(end_mm)
  while speed > 0.0 {
    slower = max(speed - 0.5, 0.0)
    height -= (speed + slower) / 2.0 * 0.001
    speed = slower
  }

  margin = F64(Int(stopping_margin(from, to, heavy) else panic("it's a descent")))
  expect margin - 0.01 <= height < margin + 1.01
}
