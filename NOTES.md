# Notes

## Open questions
- **Can a descent end on the bottom stop?** Not here. The spec wants the stopping distance to fit at
  every point of a descent, and that includes the last one, where no travel would be left. A slow
  last move can end 1 mm above the stop.
- **Which way is down?** Positions are the arbor's, in millimetres above its bottom stop, and a
  descent is a move toward 0. On a counterweight set, that's the batten going *out*. As in the spec,
  no stopping distance is checked on the way up.
- **Where do the travel, the speed limit, the load and the braking rates come from?** From rig.json,
  which the program only reads. So the operator can't make a cue pass by changing a limit in the
  profile.
- **What if the load is heavier than every row of the braking table?** No braking rate is allowed
  for it, so every cue on that line set is refused, even one that only rises.
- **Should acceleration be limited?** The spec gives no limit, so the arbor is taken to move at a
  steady speed from each point to the next, and a sudden change of speed passes.
- **Should closing an abandoned draft unchanged save it?** It does, if the draft passes. So someone
  who quit with `:cq`, and later opens the cue just to look and quits with `:q`, replaces the cue in
  the show. The page says that it's a draft. The alternative is to ask first.
- **Should a comment that's typed after a row's `#>` note be kept?** It's dropped with the note, as
  the page warns, though the end of the line is where one would type it. The alternative is to keep
  whatever follows a second `#`.
- **Is a show.json that links to a missing file an empty show?** It is here, as a missing one is. So
  if it links to a drive that isn't mounted, `list` shows no cues and exits with 0. The alternative
  is to refuse it, and then the link couldn't be made before the first cue is saved.
- **Does the gap at the end of README.md matter?** It lasts a few milliseconds. Closing it means
  starting the editor ourselves, in place of the `user` module that the spec advises.

## Rules that must always hold
1. No saved cue takes the arbor outside its travel.
2. No saved cue moves the arbor faster than its line set's limit.
3. Anywhere in a saved descent, the arbor can stop in the travel that's left below it, at the
   braking rate for its load.
4. The peak speed and the smallest margin that are saved never make a cue look safer than it is.
5. The show file changes only when a cue passes, and then only that cue changes. Giving up leaves
   the earlier version untouched.
6. What I typed is still there when the editor reopens, and in the draft if I give up.

## Other rules
- A cue has at least two rows. Its times rise from row to row, and needn't start at 0.
- Every number is whole and no more than 1,000,000,000, which keeps the arithmetic exact.
- A move exactly at the speed limit passes, and so does a stopping margin of 0.
- A cue that never descends has no margin, which is null in show.json.
- Whatever passes when the editor closes normally is saved, even if it wasn't changed. That finishes
  a draft that passes, and updates a cue's figures after the rig has changed.
- If the editor ends with an error, or the program gets SIGHUP or SIGTERM while it's open, the cue
  isn't saved even if it would pass. What the editor had saved becomes the draft.
- An editor that can't be found or run is trouble (exit code 2), and doesn't count as giving up.
- While the editor is open, Ctrl-C and Ctrl-\ are the editor's. If one ends it, that's an error like
  any other, and if it carries on, so does the sitting.
- If the program is killed while the editor is open, what the editor had saved waits in
  drafts/CUE.tmp/, and becomes the draft when that cue is next edited. Other files there, such as
  vim's swap file or a copy of the page, are left alone.
- If the draft was changed after such a page was, and they differ, `edit` is refused until one of
  them is deleted.
- A page that comes back empty never replaces the draft, however the editor ended.
- No draft is made if nothing was typed. If the disk won't take one, the profile is printed instead.
- The operator's own `#` comments are kept in the draft, but not in the show.
- A cue is moved to another line set by editing its `line set:` line. A `--line` that disagrees with
  that line is refused.
- Only one cue at a time can be edited in a folder. A second `edit` is refused, and `list` still works.
- A change to the rig never changes the show, so a saved cue that no longer passes stays there.
- A name can't be blank, or have a space at either end or a control character. A line set's can't
  have `#`. A cue's is percent-encoded in the name of its draft, and shortened if it has to be.
- Names that differ only in case are different cues. On a disk that ignores case, one of them can't
  be edited while the other has a draft or a folder in drafts/.
