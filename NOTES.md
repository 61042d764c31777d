# Notes

## Open questions
SPEC.md is a brief, so these were decided here. Each has to match the real cabinet, or the answers
are about a different game.

- **What happens at a wall?** The player's anchor stops at the edge of the field, and a diagonal
  push slides along it. The rest of the shape may hang over the edge, and can be hit there. If the
  walls stopped the shape instead, a larger shape would stop on different pixels, and could gain a
  safe position, which rule 3 forbids.
- **When is a hit tested?** Once a frame, on whole pixels. A spark and a player that pass each other
  between two frames don't hit, so a wall has to be thick enough for their closing speed. A falling
  wall that's one pixel thick is FAIR even with no gap. The alternative is to test the whole path.
- **Can sparks aim at the player?** No. Danger has to depend on the frame alone.
- **Does the player have inertia, or a reaction time?** No. Any input can follow any other, so
  "safe" means that perfect play survives. Only respawns allow time to react.
- **Which way does a velocity that's exactly halfway round?** As the floating-point sine happens to
  fall. At speed 0.0001, a spark at 60 degrees moves right, but one at 120 doesn't move left. That's
  a pixel in 10,000 frames. The alternative is to use the cabinet's own sine table.
- **Should a stage have a limit on its sparks, or a lower one on its drawings?** There's none, so
  a million volleys of a million sparks run for hours, or until memory runs out. A 4096-pixel player
  with a sprite as large would take about half an hour. The alternative is to refuse what the cabinet
  can't run.

## Rules that must always hold
1. A position is marked safe only if some legal sequence of inputs survives from it to the end.
2. The supplied recording replays without a hit.
3. Making the player's shape larger never adds a safe position.
4. A spot is never called unfair if a player could have survived from it.
5. A player who respawns where the report says can keep still for the grace period, and then still
   finish the stage.
6. Keeping only checkpoints never changes an answer.
7. A mistake in a stage or a recording is refused and pointed out, and never gets a verdict.

## Other rules
- A tight moment is a run of frames with equal room, and more room on each side that has a frame.
  A wide-open field isn't one, and nor is frame 0 by itself. One that's under 60 frames from a
  tighter one is left out, and a tie goes to the earlier. Its area is that of its first frame.
- Home is the middle of the first `start` statement. The recording begins at the fair start that's
  nearest to home. It waits whenever waiting is safe, so it dodges at the last moment.
- The best place to respawn has the most pixels to spare, up to 16, and then is nearest to home.
  The field's edge doesn't count against it. A grace period is cut short by the stage's end.
- Having nowhere to respawn is reported, but doesn't change the verdict or the exit code.
- An impossible stage gets no tight moments, respawns or recording, and a file that `--record`
  names is left as it was.
- `--record` and `--picture` replace a file that exists, unless it's the stage.
- Sparks that would be fired after the last frame are ignored.
- A line of a stage or a recording ends at LF, CR LF or CR.
- `replay` numbers the swarms from 1, in the order that they're written.
