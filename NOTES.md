# Notes

## Rules that must always hold
They hold under any hold and margin, where inputs are legal only if they obey the hold.

1. A position is marked safe, and a starting spot is called fair, exactly if some legal sequence of
   inputs survives from it to the end.
2. A spark hits in every frame of its life in which it touches the player, however far off the field
   it began or has been.
3. The supplied recording replays without a hit, under the same options and under any lower ones.
4. Making the player's shape larger, or raising the hold or the margin, never adds a safe position.
5. A player who respawns where the report says can keep still for the grace period, and then still
   finish the stage. With `--tile`, that place is on the field, and is the middle of the tile that
   its line names.
6. `--tile` changes only the lines under "Places to respawn", and never the rest of the report, the
   exit code or the recording.
7. Keeping only checkpoints never changes an answer.
8. A mistake in a stage or a recording is refused and pointed out, and never gets a verdict. A setting
   under a commented-out heading is such a mistake, so it never changes another swarm.
9. Saving a recording or a picture never replaces a stage.

## Other rules
These are the ones that neither SPEC.md nor README.md gives.

### The game
- A diagonal push slides along a wall. The player's shape may hang over the edge, and be hit there.
- Sparks don't aim, and the player has no inertia.
- A velocity that's exactly halfway rounds as the floating-point sine happens to fall.
- Sparks that would be fired after the last frame are ignored.

### The report
- A tight moment is a run of frames with equal room, and more room on each side that has a frame.
  A wide-open field isn't one, and nor is frame 0 by itself. Its area is that of its first frame.
- A tight moment that's under 60 frames from a tighter one is left out, and a tie goes to the earlier.
  One that a hold leaves out displaces no other.
- Home is the middle of the first `start` statement. The recording begins at the fair start that's
  nearest to home. It waits whenever the hold allows that and it's safe, so it dodges at the last
  moment.
- The best place to respawn has the most pixels to spare, up to 16, and then is nearest to home.
  The field's edge doesn't count against it. A grace period is cut short by the stage's end.
- Having nowhere to respawn is reported, but doesn't change the verdict or the exit code.
- An impossible stage gets no tight moments, respawns or recording, and a file that `--record`
  names is left as it was.

### Files
- A line of a stage or a recording ends at LF, CR LF or CR.
- Extra slashes aren't a word, so `/// swarm` and `// // swarm` are commented-out headings too.
- `--record` and `--picture` refuse an ordinary file that can't be read, since it may be a stage. They
  look at the file again just before they save, so a stage that was put there during the run is kept.
- `replay` numbers the swarms from 1, in the order that they're written.
- `replay` refuses an input that's too short even if it comes after a hit.
- A recording that stops before the stage's end is refused for that, however short its last input is.
