import ./samples { sample_rig }

fn review_of(text: Str) -> Review { Review.of(Profile.read(text), sample_rig()) }

fn findings(text: Str) -> List<(Size?, Text)> {
  result = review_of(text)
  expect (result.cue is none) == (result.findings.size > 0)
  result.findings.map(finding => (finding.line, finding.message))
}

test "a descent that passes with a light load is refused with a heavy one" {
  rows = "0 5600\n5000 600"
  expect review_of("line set: light\n{rows}").cue?.smallest_margin_mm == 350
  expect findings("line set: heavy\n{rows}")
    == [(2, "the descent to here takes 1000 mm to stop with 400 kg, and only 600 mm is left below")]
}

test "every problem is reported at once, each with its line" {
  expect findings("line set: light\n0 10001\n\n1000 8000\n1000 7000\nsoon 5\nline set: heavy") == [
    (5, "the time has to be a whole number of ms, from 0 to 1000000000"),
    (6, "a cue has only one line set"),
    (1, "10001 mm is outside the travel, which is 0 to 10000 mm"),
    (3, "the move to here is at 2001 mm/s, and the limit is 1500 mm/s"),
    (4, "1000 ms has to be later than the row before, at 1000 ms"),
  ]
}

test "a row that can't be read isn't skipped" {
  expect findings("line set: light\n0 500\n1000\n2000 500")
    == [(2, "expected a time and a position, with a space between them")]
}

test "a cue needs two rows, and a line set that can be used" {
  rows = "0 500\n1000 600"
  expect findings("line set: light\n0 500") == [(none, "the table needs at least two rows")]
  expect findings(rows) == [(none, `a line such as "line set: 7" has to say which arbor flies`)]
  expect findings("line set: 9\n{rows}") == [(0, `the rig has no line set "9"`)]
  expect findings("line set: overloaded\n{rows}")
    == [(0, "line set overloaded has no braking rate for its load of 600 kg")]
}

// These steps are near enough to the limits that tables often pass and often fail. The durations
// are powers of two in seconds, so the model's floats are exact.
type Step { half_seconds_log: Exponent, rise_mm: Rise }
type Exponent = Int where 0 <= it <= 3
type Rise = Int where -1600 <= it <= 1600
type Start = Int where -10 <= it <= 10_010

test "matches a model of the spec" (start: Start, first: Step, rest: List<Step>, is_heavy: Bool) {
  rate = if is_heavy { 500.0 } else { 2000.0 }
  var text = "line set: {if is_heavy { "heavy" } else { "light" }}\n0 {start}\n"
  var time = 0, height: Int = start, is_allowed = 0 <= start <= 10_000
  var speeds = List<Int>(), margins = List<Int>()
  for step in [first] + rest {
    duration = 500 << step.half_seconds_log
    time += duration
    height += step.rise_mm
    text.add("{time} {height}\n")

    speed = F64(step.rise_mm.abs()) / (F64(duration) / 1000.0)
    margin = F64(height) - speed * speed / (2.0 * rate)
    speeds.push(speed.ceil().to_int() else panic("it's finite"))
    if step.rise_mm < 0 {
      margins.push(margin.floor().to_int() else panic("it's finite"))
    }

    if height < 0 or height > 10_000 or speed > 1500.0 or (step.rise_mm < 0 and margin < 0.0) {
      is_allowed = false
    }
  }

  expect findings(text).is_empty() == is_allowed
  if review_of(text).cue is some(cue) {
    expect cue.peak_speed_mm_per_s == speeds.max()
    expect cue.smallest_margin_mm == margins.min()
  }
}

test "a damaged profile either passes or is told why not" (position: u16, byte: u8) {
  var bytes = copy "#> x\nline set: heavy\n0 5000 # é\n4000 1000\n".bytes
  bytes[Int(position) % bytes.size] = byte
  _ = findings(bytes.utf8_lossy())
}
