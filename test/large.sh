#!/bin/sh
# Takes a cue of 200,000 rows through the built program: first with a problem in every move, and
# then with none. The numbers are the largest that are allowed.
set -eu
unset VISUAL

cat > rig.json <<'END'
{"line_sets": {"7": {
  "travel_mm": 1000000000, "max_speed_mm_per_s": 1000000000, "load_kg": 1000000000,
  "braking": [{"up_to_kg": 1000000000, "mm_per_s2": 1}]
}}}
END

cat > editor <<'END'
if grep -q '^#> 299,999 problems to fix' "$1"; then
  awk 'BEGIN { for (i = 0; i <= 200000; i++) printf "%d %d\n", i * 5000, 1000000000 - i * 5 }'
else
  awk 'BEGIN { for (i = 0; i < 200000; i++) printf "%d %d\n", i, (i + 1) % 2 * 1000000000 }'
fi > rows
{ echo 'line set: 7'; cat rows; } > "$1"
END

EDITOR='sh editor' "$PROGRAM" edit 1 --line 7 > out
grep -qF 'peak speed 1 mm/s, smallest stopping margin 998999999 mm' out
"$PROGRAM" list > out
grep -q '998999999  passes$' out
