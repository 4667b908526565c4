const limits = Limits {
  travel_mm: 10_000,
  max_speed_mm_per_s: 1500,
  load_kg: 400,
  braking_mm_per_s2: 500,
}

fn checked(rows: [(Int, Int)]) -> Cue? {
  Cue.checked("7", limits, rows.map(((time_ms, position_mm)) => Point { time_ms, position_mm }))
}

fn passing(rows: [(Int, Int)]) -> Cue { checked(rows) else panic("the cue should pass") }

test "the smallest margin needn't be at the lowest point, or in the fastest move" {
  cue = passing([(0, 1500), (1000, 3000), (2000, 2000), (10_000, 1200)])
  expect cue.peak_speed_mm_per_s == 1500
  expect cue.smallest_margin_mm == 1000
}

test "a cue that never descends has no margin" {
  expect passing([(0, 0), (1000, 100)]).smallest_margin_mm is none
  expect passing([(0, 50), (1000, 50)]).peak_speed_mm_per_s == 0
}

test "a cue needs two points that pass" {
  expect checked([]) is none
  expect checked([(0, 500)]) is none
  expect checked([(0, 1500), (1000, 500)]) is none
}

test "a cue that was changed by hand to break a rule can't be read" {
  cue = passing([(0, 3000), (1000, 2000)])
  saved = json.encode(cue)
  expect json.decode<Cue>(saved) == cue

  (before, after) = each(
    (`"position_mm":2000`, `"position_mm":-1000000000`),
    (`"time_ms":1000`, `"time_ms":0`),
    (`"travel_mm":10000`, `"travel_mm":2999`),
    (`"peak_speed_mm_per_s":1000`, `"peak_speed_mm_per_s":999`),
    (`"smallest_margin_mm":1000`, `"smallest_margin_mm":1001`),
  )
  expect json.decode<Cue>(saved.replace(before, after)) fails json.Error { .. }
}
