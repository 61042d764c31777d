# Reviews

## 2027-01-08, at 9826d5d
One bug, which is about time. No wrong answer, panic or lost file was found.

### Bug: under a hold, `map` takes minutes to draw a frame near a long stage's end

    awk -v width=1920 -v height=1080 -v frames=36000 -v scale=4 -v seed=1 -f test/game.awk > hd.stage
    dodge map hd.stage --frame 35999 --hold 16
    dodge map hd.stage --frame 35900 --hold 16

- **Right:** each map within seconds, since what's safe depends only on that frame and the later
  ones. The first is of the last frame, where a hold changes nothing: without `--hold`, the same
  bytes come in 0.4 s. The second's bytes come in 10 s from a copy of the stage that has only its
  last 1,500 frames.
- **Seen:** the right maps, after 142 s and 152 s on four cores. With `--hold 8` they take 72 s and
  75 s. A designer who steps through a finale pays that for each frame. README.md gives a hold's cost
  only for `check`.

### For the owner to decide
Each of these was seen, and agrees with README.md and NOTES.md, but could hurt a user.

1. **A wall with no gap can be FAIR.** In stages/gate.stage, draw the wall as one solid row. It's FAIR,
   even with `--hold 8`, and the recording steps up through it. With two rows it's IMPOSSIBLE.
   README.md warns of this, but the report doesn't. Does the cabinet let a player through too?
2. **A stage that's cut short can be FAIR.** Without its last line, stages/gate.stage goes from UNFAIR
   to FAIR, with exit code 0. Nothing marks a stage's end, and an unused sprite gets no warning.
3. **`--tile` can give a distant place with nothing to spare.** In the hour's game with `--tile 16`,
   frame 132600 moves from 0,271, with 5 pixels to spare, to 168,56, with 0. Of the 359 lines, 45 have
   0 to spare, against 1 without the option.
4. **`nowhere to keep still` leaves a stage FAIR, with exit code 0,** so a cabinet's table can have
   holes. That game has 3 such lines with `--tile 16`, and 30 with `--tile 32`. Each of those frames
   has a place without the option, which is NOTES.md's open question.
5. **A place to respawn can be where no player could go.** Take a 60 by 3 field with `joystick 1`,
   `start 2,1` and a lasting wall over columns 10 to 12. The place is 29,1, behind the wall.
6. **A hold can hide a real tight moment near the start.** With `--hold 2`, stages/gate.stage lists
   none, though the wall still has to be passed.
7. **An impossible stage leaves an older `--record` file in place.** The exit code is 1, as it is for
   an unfair stage whose recording was saved, so a script could ship the old one.

### What was tried
- 12,679 random stages against a model written for this review, with holds up to 30, margins, tiles,
  odd joysticks and widths around each multiple of 32 up to 96. The whole report, the exit code and
  one map's safe and hit positions matched each time. Each recording was legal and unhit in the model.
- 429 stages at the limits: a million frames, sparks or volleys, fields and drawings of 1 and 4096
  pixels, and the largest speeds, pulls and options. None panicked or took 40 s.
- The two games with tiles, wide margins and a respawn in every frame. A field that's split in two,
  and mazes whose checkpoints pack badly. A picture against its text map.
- Odd numbers, names, indents and line ends, a stage cut at every byte, doubled and swapped files,
  and options out of range.
- Output over the stage through links, to a folder and to a full disk, and input from pipes and from
  the program itself.

## 2027-01-08, at 801e10d
A second review of the same code, which looked where the first didn't. Two more bugs, both about time.
No wrong answer or panic was found. The times are on four cores.

### Bug: scenery that waits off the field makes `check` take minutes
These give the hour's game side walls that scroll down. In one stage, the bricks are stacked above the
field from frame 0. In the other, each is fired just before it comes into view.

    awk -v width=224 -v height=288 -v frames=216000 -v scale=1 -v seed=1 -f test/game.awk > hour.stage
    walls() { for x in 0 7 216 223; do printf 'swarm orb7\n  from %s,-8  angle 90  speed 2  %s\n' $x "$1"; done; }
    { cat hour.stage; walls 'count 54000  gap 0,-8'; } > stacked.stage
    { cat hour.stage; walls 'volleys 54000  every 4'; } > fired.stage
    dodge check stacked.stage --record stacked.txt

- **Right:** the report within seconds. Both stages have the same 150 or so bricks on the field in
  each frame, and fired.stage gives the same report and recording, byte for byte, in 0.9 s.
- **Seen:** the right report after 212 s, with no hold. `map` takes 41 s, against 0.4 s. README.md says
  that time grows with the sparks in flight, but not that those far off the field count, or how to
  avoid that.

### Bug: under a hold, `check` takes minutes to say that a long stage is lost at once
This adds a wall that bursts out of the floor to hd.stage, from the first review.

    { cat hd.stage; printf 'swarm orb15\n  from 0,1140  angle 270  speed 40  count 61  gap 32,0  volleys 4\n'; } > early.stage
    dodge check early.stage --hold 16

- **Right:** IMPOSSIBLE by frame 7, within seconds, since no later frame can change a line of that
  report. With `frames 300` in place of `frames 36000`, the same bytes come in 3.4 s.
- **Seen:** the right report after 205 s, or 86 s with `--hold 8`. It's the lesser bug, since README.md
  does say that a hold takes minutes on this game, though for a version that can be survived.

### For the owner to decide
Each of these was seen, and could hurt a user. The numbers go on from the first review's.

8. **`--record` can destroy another stage.** With the file's name forgotten, `dodge check --record
   stages/*.stage` replaces foundry.stage with gate.stage's recording, and says nothing of it. NOTES.md
   allows that. Should only a recording be replaced?
9. **Commenting out a `swarm` line gives its settings to the swarm above,** even across a blank line,
   unless that swarm has one of them already. Add a second `swarm wall` with `at 13` to
   stages/gate.stage, and it's still UNFAIR. Comment out just that heading, and the first wall waits
   until frame 13, so it's FAIR.
10. **A swarm that never appears gets no warning.** With `at 14` on its only swarm, stages/gate.stage is
    FAIR. NOTES.md says that late sparks are ignored, but when a whole swarm is late, that's likely a typo.
11. **A mistyped folder in `--record` costs the whole run.** `dodge check hour.stage --hold 8 --record
    nodir/run.txt` works for 37 s, and then exits with 3 and prints no report.

### What was tried
- 1,787 long or large random stages against a new model that keeps every frame. They had up to 12,000
  frames, fields up to 700 by 520 or 4096 long, sprites up to 200 by 170, far-off sparks, lasting walls
  and late dead ends, with holds, margins and tiles, on one to four cores. The whole report, the exit
  code and all four symbols of one map matched each time, and each recording was legal and unhit.
- Three made-up recordings for each of those stages, with split lines and comments. `replay` gave the
  model's frame, position and swarm for each hit, and its line for each input that was too short.
- The time taken by empty stages, a single starting spot, a border drawn as one sprite, a tunnel with
  the widest margin, and long lists of moments.
- Repeated and misplaced options, exponents and foreign digits, and files that aren't UTF-8.
- Saving to a named pipe, to standard output and over a hard link, six runs that save to one file at
  once, an interrupted run, and a stage that's replaced during a run.
