// What the tests of several modules share.
import json
import ./rig { Rig }

// Three line sets that differ only in their loads. From 1,000 mm/s, "light" takes 250 mm to stop
// and "heavy" takes 1,000 mm.
pub fn rig_json(heavy_kg: Int = 400) -> Text {
  line_sets = [("light", 100), ("heavy", heavy_kg), ("overloaded", 600)].map(((name, kg)) => """
    "{name}": \{
      "travel_mm": 10000, "max_speed_mm_per_s": 1500, "load_kg": {kg},
      "braking": [\{"up_to_kg": 200, "mm_per_s2": 2000}, \{"up_to_kg": 500, "mm_per_s2": 500}]
    }
    """)

  "\{\"line_sets\": \{{line_sets.join(",")}}}"
}

pub fn sample_rig() -> Rig { json.decode_strict<Rig>(rig_json()) }
