import ./profile { Profile }

const example = """
  \{"line_sets": \{"7": \{
    "travel_mm": 10000, "max_speed_mm_per_s": 1500, "load_kg": 400,
    "braking": [\{"up_to_kg": 200, "mm_per_s2": 2000}, \{"up_to_kg": 500, "mm_per_s2": 500}]
  }}}
  """

fn read_with(before: Str, after: Str) -> Rig {
  json.decode_strict<Rig>(example.replace(before, after))
}

fn rate_for(load_kg: Int) -> Int { read_with("400", "{load_kg}").limits("7").braking_mm_per_s2 }

test "a line set's limits are those in the file" {
  rig = json.decode_strict<Rig>(example)
  expect rig.limits("7")
    == Limits { travel_mm: 10_000, max_speed_mm_per_s: 1500, load_kg: 400, braking_mm_per_s2: 500 }
  expect rig.limits("8") fails Unusable.unknown
}

test "a load takes the rate of the first row that covers it" {
  expect rate_for(0) == 2000
  expect rate_for(200) == 2000
  expect rate_for(201) == 500
  expect rate_for(500) == 500
  expect rate_for(501) fails Unusable.overloaded(501)
}

test "a rig that's unclear is refused" {
  (before, after) = each(
    (`"up_to_kg": 200`, `"up_to_kg": 500`),
    (`"up_to_kg": 200`, `"up_to_kg": 600`),
    (`"mm_per_s2": 500`, `"mm_per_s2": 0`),
    (`"load_kg": 400`, `"load_kg": -400`),
    (`"load_kg": 400`, `"load_kg": 400, "load_kg": 100`),
    (`"load_kg": 400`, `"load_kg": 400, "load_lb": 100`),
    (`"load_kg": 400,`, ""),
    (`"7"`, `""`),
    (`"7"`, `"7 "`),
    (`"7"`, `"#7"`),
    (`"7"`, `"7\n8"`),
    (
      `"7": {`,
      `"7": {"travel_mm": 1, "max_speed_mm_per_s": 1, "load_kg": 1, "braking": []}, "7": {`,
    ),
  )
  expect read_with(before, after) fails json.Error { .. }
}

test "a profile can give any name that the rig allows" (name: Text) {
  if is_line_set_name(name) {
    expect Profile.read(Profile.of(name, []).text()).names_line_set(name)
  }
}
