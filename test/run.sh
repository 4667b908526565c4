#!/bin/sh
# Runs the built program, $PROGRAM, with real programs as its editor. It starts in an empty folder.
set -eu
unset VISUAL

# Runs a command, saves what it prints in the files out and err, and checks its exit code.
expect_exit() {
  expected_code=$1
  shift
  code=0
  "$@" > out 2> err || code=$?
  if [ "$code" != "$expected_code" ]; then
    echo "$*: expected exit code $expected_code, but got $code: $(cat err)"
    exit 1
  fi
}

expect_text() {
  grep -qF -- "$2" "$1" || { echo "expected '$2' in $1, but got: $(cat "$1")"; exit 1; }
}

# Runs a command as a terminal's shell does, in a process group of its own that can be interrupted.
in_own_group() { perl -e 'setpgrp; $SIG{INT} = "DEFAULT"; exec @ARGV' "$@"; }

cat > rig.json <<'END'
{"line_sets": {"7": {
  "travel_mm": 10000, "max_speed_mm_per_s": 1500, "load_kg": 400,
  "braking": [{"up_to_kg": 200, "mm_per_s2": 2000}, {"up_to_kg": 500, "mm_per_s2": 500}]
}}}
END

# This editor adds a descent that overruns, and then slows the line that the problem names.
cat > learning <<'END'
line=$(sed -n 's/^#>   line \([0-9]*\): the descent.*/\1/p' "$1")
if [ -z "$line" ]; then
  printf '0 5600\n5000 600\n' >> "$1"
else
  sed "${line}s/^5000/10000/" "$1" > edited && mv edited "$1"
fi
END
expect_exit 0 env EDITOR='sh learning' "$PROGRAM" edit 12 --line 7
expect_text out 'peak speed 500 mm/s, smallest stopping margin 350 mm'
cp show.json saved.json

# This one puts in the same overrun each time, and so gives up.
cat > stubborn <<'END'
printf 'line set: 7\n0 5600\n5000 600\n' > "$1"
END
expect_exit 1 env EDITOR='sh stubborn' "$PROGRAM" edit 12
cmp show.json saved.json
expect_text drafts/12.cue '5000 600'

# This one saves its work, and then quits with an error.
cat > aborting <<'END'
echo '# ask about the weight' >> "$1"
exit 1
END
expect_exit 1 env EDITOR='sh aborting' "$PROGRAM" edit 12
cmp show.json saved.json
expect_text drafts/12.cue '# ask about the weight'
[ "$(ls -A drafts)" = 12.cue ]

expect_exit 0 env EDITOR='sh learning' "$PROGRAM" edit 12
[ -z "$(ls -A drafts)" ]

# The program is told to stop while this editor is open, as it is when a terminal closes.
cat > interrupted <<'END'
echo '# half done' >> "$1"
kill -HUP "$PPID"
exec sleep 10
END
cp show.json saved.json
expect_exit 129 env EDITOR='sh interrupted' "$PROGRAM" edit 12
cmp show.json saved.json
expect_text drafts/12.cue '# half done'

# The program is killed while this one is open, so the next sitting has to find what it had saved.
cat > killed <<'END'
echo '# nearly there' >> "$1"
kill -KILL "$PPID"
END
expect_exit 137 env EDITOR='sh killed' "$PROGRAM" edit 12
expect_exit 1 env EDITOR=false "$PROGRAM" edit 12
cmp show.json saved.json
expect_text drafts/12.cue '# nearly there'
[ "$(ls -A drafts)" = 12.cue ]

# Ctrl-C goes to every process in the terminal's group. Here it ends the editor, after a cue that
# would pass has been typed.
cat > ctrl_c <<'END'
printf 'line set: 7\n0 100\n1000 200\n' > "$1"
kill -INT 0
END
expect_exit 1 in_own_group env EDITOR='exec sh ctrl_c' "$PROGRAM" edit 12
cmp show.json saved.json
expect_text drafts/12.cue '1000 200'

# An editor that carries on after Ctrl-C can still finish the cue.
expect_exit 0 in_own_group env EDITOR='trap "" INT; sh ctrl_c' "$PROGRAM" edit 12
expect_text out 'peak speed 100 mm/s'

# An editor that can't be started is trouble, and isn't the operator giving up.
expect_exit 2 env EDITOR=no-such-editor "$PROGRAM" edit 12
expect_text err "your editor couldn't be started"

# That's so whatever stops it, for a new cue, a saved one or a draft, and nothing is changed.
echo 'exit 0' > not_executable
printf '#!/no/such/shell\n' > no_interpreter
chmod +x no_interpreter
mkdir folder
expect_exit 1 env EDITOR='sh stubborn' "$PROGRAM" edit 13 --line 7
cat show.json drafts/13.cue > before
for editor in 'no-such-editor --wait' ./missing ./not_executable ./no_interpreter ./folder; do
  for cue in 11 12 13; do
    expect_exit 2 env EDITOR="$editor" "$PROGRAM" edit "$cue" --line 7
    expect_text err "your editor couldn't be started"
    cat show.json drafts/13.cue | cmp - before
    [ "$(ls -A drafts)" = 13.cue ]
  done
done

# Output that's lost is trouble too, though the cue is saved. Only some systems have /dev/full.
if [ -c /dev/full ]; then
  expect_exit 2 env EDITOR='sh learning' sh -c '"$0" edit 13 > /dev/full' "$PROGRAM"
  expect_text err 'the cue is saved, but'
  expect_text show.json '"13"'
  expect_exit 2 sh -c '"$0" list > /dev/full' "$PROGRAM"
fi
