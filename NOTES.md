# Notes

## Open questions
- **Can a descent end on the bottom stop?** Not here. The spec wants the stopping distance to fit at
  every point of a descent, and that includes the last one, where no travel would be left. A slow
  last move can end 1 mm above the stop.
- **Which way is down?** Positions are the arbor's, in millimetres above its bottom stop, and a
  descent is a move toward 0. On a counterweight set, that's the batten going *out*. As in the spec,
  no stopping distance is checked on the way up.
- **Where do the travel, the speed limit, the load and the braking rates come from?** From rig.json,
  which the program only reads. So the operator can't make a cue pass by changing a limit in the
  profile.
- **What if the load is heavier than every row of the braking table?** No braking rate is allowed
  for it, so every cue on that line set is refused, even one that only rises.
- **Should acceleration be limited?** The spec gives no limit, so the arbor is taken to move at a
  steady speed from each point to the next, and a sudden change of speed passes.

## Rules that must always hold
1. No saved cue takes the arbor outside its travel.
2. No saved cue moves the arbor faster than its line set's limit.
3. Anywhere in a saved descent, the arbor can stop in the travel that's left below it, at the
   braking rate for its load.
4. The peak speed and the smallest margin that are saved never make a cue look safer than it is.
5. The show file changes only when a cue passes, and then only that cue changes. Giving up leaves
   the earlier version untouched.
6. What I typed is still there when the editor reopens, and in the draft if I give up.
