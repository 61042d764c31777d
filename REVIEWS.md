# Reviews

## 2027-01-08, at 9826d5d
One bug, which is about time. No wrong answer, panic or lost file was found.

### Bug: under a hold, `map` takes minutes to draw a frame near a long stage's end

    awk -v width=1920 -v height=1080 -v frames=36000 -v scale=4 -v seed=1 -f test/game.awk > hd.stage
    dodge map hd.stage --frame 35999 --hold 16
    dodge map hd.stage --frame 35900 --hold 16

- **Right:** each map within seconds, since what's safe depends only on that frame and the later
  ones. The first is of the last frame, where a hold changes nothing: without `--hold`, the same
  bytes come in 0.4 s. The second's bytes come in 10 s from a copy of the stage that has only its
  last 1,500 frames.
- **Seen:** the right maps, after 142 s and 152 s on four cores. With `--hold 8` they take 72 s and
  75 s. A designer who steps through a finale pays that for each frame. README.md gives a hold's cost
  only for `check`.

### For the owner to decide
Each of these was seen, and agrees with README.md and NOTES.md, but could hurt a user.

1. **A wall with no gap can be FAIR.** In stages/gate.stage, draw the wall as one solid row. It's FAIR,
   even with `--hold 8`, and the recording steps up through it. With two rows it's IMPOSSIBLE.
   README.md warns of this, but the report doesn't. Does the cabinet let a player through too?
2. **A stage that's cut short can be FAIR.** Without its last line, stages/gate.stage goes from UNFAIR
   to FAIR, with exit code 0. Nothing marks a stage's end, and an unused sprite gets no warning.
3. **`--tile` can give a distant place with nothing to spare.** In the hour's game with `--tile 16`,
   frame 132600 moves from 0,271, with 5 pixels to spare, to 168,56, with 0. Of the 359 lines, 45 have
   0 to spare, against 1 without the option.
4. **`nowhere to keep still` leaves a stage FAIR, with exit code 0,** so a cabinet's table can have
   holes. That game has 3 such lines with `--tile 16`, and 30 with `--tile 32`. Each of those frames
   has a place without the option, which is NOTES.md's open question.
5. **A place to respawn can be where no player could go.** Take a 60 by 3 field with `joystick 1`,
   `start 2,1` and a lasting wall over columns 10 to 12. The place is 29,1, behind the wall.
6. **A hold can hide a real tight moment near the start.** With `--hold 2`, stages/gate.stage lists
   none, though the wall still has to be passed.
7. **An impossible stage leaves an older `--record` file in place.** The exit code is 1, as it is for
   an unfair stage whose recording was saved, so a script could ship the old one.

### What was tried
- 12,679 random stages against a model written for this review, with holds up to 30, margins, tiles,
  odd joysticks and widths around each multiple of 32 up to 96. The whole report, the exit code and
  one map's safe and hit positions matched each time. Each recording was legal and unhit in the model.
- 429 stages at the limits: a million frames, sparks or volleys, fields and drawings of 1 and 4096
  pixels, and the largest speeds, pulls and options. None panicked or took 40 s.
- The two games with tiles, wide margins and a respawn in every frame. A field that's split in two,
  and mazes whose checkpoints pack badly. A picture against its text map.
- Odd numbers, names, indents and line ends, a stage cut at every byte, doubled and swapped files,
  and options out of range.
- Output over the stage through links, to a folder and to a full disk, and input from pipes and from
  the program itself.
