# Notes

## Open questions
- Is `/// swarm wall` or `// // swarm wall` a commented-out heading, or just another comment? Rule 11
  decides it for now: extra slashes aren't a word, so each of those ends the swarm above it.

## Rules that must always hold
They hold under any hold and margin, where inputs are legal only if they obey the hold.

1. A position is marked safe exactly if some legal sequence of inputs survives from it to the end.
2. The supplied recording replays without a hit, under the same options and under any lower ones.
3. Making the player's shape larger, or raising the hold or the margin, never adds a safe position.
4. A spot is never called unfair if a player could have survived from it.
5. A player who respawns where the report says can keep still for the grace period, and then still
   finish the stage.
6. Keeping only checkpoints never changes an answer.
7. A mistake in a stage or a recording is refused and pointed out, and never gets a verdict.
8. With `--tile`, each place that's reported is on the field, and is the middle of the tile that its
   line names.
9. `--tile` changes only the lines under "Places to respawn". The rest of the report, the exit code
   and the recording stay the same.
10. Saving a recording or a picture never replaces a stage.
11. A setting under a commented-out heading never changes another swarm.
12. A spark hits in every frame of its life in which it touches the player, however far off the field
    it began or has been.

## Other rules
- A diagonal push slides along a wall. The player's shape may hang over the edge, and be hit there.
- Sparks don't aim, and the player has no inertia.
- A velocity that's exactly halfway rounds as the floating-point sine happens to fall.
- `--margin P` counts each pixel within P of a solid one, along both axes, as the player's.
- `--hold N` keeps each input, even a wait, for at least N frames, or to the stage's end. A player
  begins an input in frame 0, in a map's frame and on respawning. With a grace period, that's a wait.
- Under a hold of N over 1, a frame's room includes players who are partway through an input, and a
  tight moment that ends by frame 3N is left out, and displaces no other.
- `replay` refuses an input that's too short, at the line where it begins, even after a hit.
- A tight moment is a run of frames with equal room, and more room on each side that has a frame.
  A wide-open field isn't one, and nor is frame 0 by itself. One that's under 60 frames from a
  tighter one is left out, and a tie goes to the earlier. Its area is that of its first frame.
- Home is the middle of the first `start` statement. The recording begins at the fair start that's
  nearest to home. It waits whenever the hold allows that and it's safe, so it dodges at the last
  moment.
- The best place to respawn has the most pixels to spare, up to 16, and then is nearest to home.
  The field's edge doesn't count against it. A grace period is cut short by the stage's end.
- With `--tile`, the place is the tile's middle that's nearest to the best place, in a straight line,
  of those that obey rule 5. A tie goes to the upper tile, and then to the left one. Its pixels to
  spare are its own, and play no part in the choice.
- Having nowhere to respawn is reported, but doesn't change the verdict or the exit code.
- An impossible stage gets no tight moments, respawns or recording, and a file that `--record`
  names is left as it was.
- `--record` and `--picture` refuse an ordinary file that can't be read, since it may be a stage. They
  look at the file again just before they save, so a stage that was put there during the run is kept.
- Sparks that would be fired after the last frame are ignored.
- A line of a stage or a recording ends at LF, CR LF or CR.
- `replay` numbers the swarms from 1, in the order that they're written.
- A recording that stops before the stage's end is refused for that, however short its last input is.
