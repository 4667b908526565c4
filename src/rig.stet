// The stage's line sets, as rig.json describes them.
import json { Json }
import ./motion { BrakingRate, Millimetres }
import ./safety { Kilograms, Limits, Speed }

pub data Rig is Json { line_sets: Map<Text, LineSet> }
  where line_sets.all((name, _) => is_line_set_name(name)),
    "a line set's name can't be blank, have a space at either end, or have # or a control character"

pub data LineSet is Json {
  travel_mm: Millimetres,
  max_speed_mm_per_s: Speed,
  load_kg: Kilograms,
  braking: BrakingTable,
}

pub type BrakingTable = List<BrakingRow>
  where every i in 1..it.size { it[i - 1].up_to_kg < it[i].up_to_kg },
    "has to go from the lightest load to the heaviest, with no load twice"

// The braking rate for a load that's too heavy for the row before, and is no more than `up_to_kg`.
pub data BrakingRow is Json { up_to_kg: Kilograms, mm_per_s2: BrakingRate }

// Why a line set can't fly any cue.
pub type Unusable = unknown | overloaded(load_kg: Kilograms)

// A profile has to be able to give the name, on a line that may end with a comment.
fn is_line_set_name(name: Str) -> Bool {
  not name.is_empty()
    and name == name.trim()
    and not name.chars.any(char => char == '#' or char.is_unsafe_to_print())
}

pub fn Rig.limits(self, name: Str) -> Limits fails Unusable {
  claim succeeds == (@line_sets.get(name) is some(set) and set.is_within_braking_table())
  claim if succeeds { @has_limits(name, result) }

  // A rig is never ambiguous: no other limits fit the line set, and none do if this fails.
  claim every limits: Limits {
    if @has_limits(name, limits) { succeeds and result == limits }
  }

  set = @line_sets.get(name) else fail Unusable.unknown
  row = set.braking.first_where(row => set.load_kg <= row.up_to_kg)
    else fail Unusable.overloaded(set.load_kg)

  Limits {
    travel_mm: set.travel_mm,
    max_speed_mm_per_s: set.max_speed_mm_per_s,
    load_kg: set.load_kg,
    braking_mm_per_s2: row.mm_per_s2,
  }
}

pub spec fn Rig.has_limits(self, name: Str, limits: Limits) -> Bool {
  @line_sets.get(name) is some(set) and set.allows(limits)
}

spec fn LineSet.is_within_braking_table(self) -> Bool {
  any row in @braking { @load_kg <= row.up_to_kg }
}

// Whether these are the line set's own limits, with the rate from the row that its load falls in.
spec fn LineSet.allows(self, limits: Limits) -> Bool {
  limits.travel_mm == @travel_mm
    and limits.max_speed_mm_per_s == @max_speed_mm_per_s
    and limits.load_kg == @load_kg
    and any i, row in @braking {
      limits.braking_mm_per_s2 == row.mm_per_s2
        and @load_kg <= row.up_to_kg
        and (i == 0 or @braking[i - 1].up_to_kg < @load_kg)
    }
}
