# Notes

## Open questions
SPEC.md is a brief, so these were decided here. Each has to match the real cabinet, or the answers
are about a different game.

- **What happens at a wall?** The player's anchor stops at the edge of the field, and a diagonal
  push slides along it. The rest of the shape may hang over the edge, and can be hit there. If the
  walls stopped the shape instead, a larger shape would stop on different pixels, and could gain a
  safe position, which rule 3 forbids.
- **When is a hit tested?** Once a frame, on whole pixels. A spark and a player that pass each other
  between two frames don't hit, so a wall has to be thick enough for their closing speed.
- **Can sparks aim at the player?** No. Danger has to depend on the frame alone.
- **Does the player have inertia, or a reaction time?** No. Any input can follow any other, so
  "safe" means that perfect play survives. Only respawns allow time to react.

## Rules that must always hold
1. A position is marked safe only if some legal sequence of inputs survives from it to the end.
2. The supplied recording replays without a hit.
3. Making the player's shape larger never adds a safe position.
4. A spot is never called unfair if a player could have survived from it.
5. A player who respawns where the report says can keep still for the grace period, and then still
   finish the stage.
6. Keeping only checkpoints never changes an answer.
7. A mistake in a stage or a recording is refused and pointed out, and never gets a verdict.
