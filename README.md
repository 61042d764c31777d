# Can This Wave Be Dodged

An arcade cabinet shouldn't take a coin for a stage that nobody can survive. `dodge` is a command that
checks a stage for its designer. It works backward through the stage's sparks, and finds every position
from which the player can still survive. It reports unfair starting spots, the tightest moments, safe
places to respawn and a recording of inputs that gets through.

Its verdicts and its safe positions are proved to follow the game's rules. Reading the files, choosing
the tightest moments and printing the answers are only tested. [How far to trust it](#how-far-to-trust-it)
has the details.

## A first stage
A stage is a text file that gives the field, the joystick's speeds, the starting spots, the player's
shape and the swarms of sparks. This one is stages/gate.stage:

    // A wall falls, and only those who can reach its gap in time get through.
    field 24 10
    frames 14
    joystick 1
    start 2,9 to 21,9

    player
      #@#

    sprite wall
      ############.....#######
      @###########.....#######

    swarm wall
      from 0,0  angle 90  speed 1

From the top of this project, build the program and check that stage:

    stet build -o dodge
    mkdir -p tmp
    ./dodge check stages/gate.stage --respawn-every 8 --record tmp/run.txt

Two of the starting spots are too far from the gap, so it prints this report and exits with 1:

    UNFAIR: the stage can't be survived from 2 of 20 starting spots.
    A recording gets through, and was replayed without a hit. --record FILE saves it.

    Tightest moments
      frame 6: 43 positions, within 10,3 to 18,9

    Places to respawn
      frame 8: 11,0, with 6 pixels to spare (best of 177)

    Unfair starting spots
      2,9 to 3,9

You can then play the recording back, and draw a map of any frame:

    ./dodge replay stages/gate.stage tmp/run.txt
    ./dodge map stages/gate.stage --frame 3

The first prints `Got through frames 0 to 13 without a hit.` The second prints this map, in which a
player on an `x` can no longer reach the gap:

    ........................
    ........................
    ############+...+#######
    ############+...+#######
    xxxxxxx...............xx
    xxxxxxx...............xx
    xxxxxxx...............xx
    xxxxxxx...............xx
    xxxxxxx...............xx
    xxxxxxx...............xx

stages/foundry.stage is a stage of real size, whose maps are easier to see as pictures:

    ./dodge check stages/foundry.stage
    ./dodge map stages/foundry.stage --frame 2000 --picture tmp/frame.bmp

## Writing a stage
These are all of the statements that a stage can have:

    field 224 288             // width and height, up to 4096
    frames 600                // up to 1,000,000, numbered from 0
    joystick 1                // a speed: up to 63 pixels a frame, in eight directions
    joystick 3 diagonal 2     // another speed. With diagonal 0, it has only four directions
    start 100,250 to 124,270  // or a single X,Y. There can be several

    player                    // # is solid and . is empty
      .#.
      #@#                     // @ is the anchor. Use + for one that isn't solid

    sprite orb
      ##
      #@

    swarm orb                 // a sprite that's drawn above
      from 112,60  speed 1.5
      count 12  fan 30
      volleys 40  every 10  spin 7

A drawing's rows all have the same length and the same indent, with no blank line between them.

An unindented comment whose first word is `swarm`, as in `// swarm orb` or `//swarm orb`, ends the
swarm above it. A setting that follows, before another heading, is a mistake, so comment out the whole
swarm. Other comments and blank lines end no swarm. **A deleted heading can't be noticed:** its
settings go to the swarm above.

A position is where the player's anchor is, and 0,0 is the top left. Between two frames, the player
waits, or pushes in one direction at one speed. The field's edges stop the anchor. The player is hit
in a frame if one of their solid pixels is also a spark's.

**A player can pass through a thin wall.** Hits are tested once a frame, so a spark and a player that
pass each other between two frames don't hit. A falling wall that's one pixel thick is FAIR even with
no gap. Make a wall at least as thick as it and the player can close in one frame.

| A swarm's setting | Default | Meaning |
|-|-|-|
| `from X,Y` | 0,0 | where the first spark starts |
| `at FRAME` | 0 | when it starts |
| `angle DEGREES` | 0 | its heading, where 0 is right and 90 is down |
| `speed PIXELS` | 0 | how far a spark goes in a frame |
| `pull X,Y` | 0,0 | added to a spark's velocity after each frame |
| `life FRAMES` | no end | how long a spark lasts |
| `count N` | 1 | sparks in a volley |
| `gap X,Y`, `fan DEGREES` | 0 | added to the start and the heading, for each spark of a volley |
| `volleys N`, `every FRAMES` | 1 | how many volleys there are, and how far apart |
| `drift X,Y`, `spin DEGREES` | 0 | added to the start and the heading, for each volley |

Distances and angles can have four decimals, and go up to ±10,000, or ±100 for a pull. Each part of
a spark's first velocity is rounded to four decimals, and its position is rounded down to a pixel.

## The three commands
The exit code is 0 if all is well, 1 for an unfair start or a replay that's hit, 2 for a mistake in
the input, and 3 if output couldn't be written. A closed pipe ends the program quietly, with 141.

### `check` reports on a whole stage
- The verdict is FAIR if the stage can be survived from every starting spot, and UNFAIR if it can only
  from some. Otherwise it's IMPOSSIBLE, and says by which frame every player is hit.
- **Tightest moments** are the frames with the least room, which is the number of positions that
  winning games can be in. The report lists up to 5, or as many as `--moments` says.
- **Places to respawn** are found every 600 frames, or as often as `--respawn-every` says. A player
  there can keep still for a grace period and then still finish, and so can one who's off by the pixels
  to spare. The grace period is 30 frames, or as many as `--grace` says.
- `--record FILE` saves a recording that gets through.

### `map` draws one frame
It draws frame 0, or the one that `--frame` names. `--picture FILE` saves a BMP picture in place of
printing the text.

| Text | Picture | A player whose anchor is here |
|-|-|-|
| `.` | blue | is safe: some inputs survive to the end |
| `x` | pink | is doomed: not hit yet, but no inputs survive |
| `+` | brown | is hit |
| `#` | cream | is hit, and there's a spark on this pixel |

### `replay` plays a recording
It says where the player is first hit, or that they got through.

A recording has a start, and then an input for each frame but the last. A push names the pixels
that it covers along each axis, and a diagonal is written as in `up-left 2 for 5`.

    start 11,9
    wait for 7
    right 1 for 2
    wait for 4

### Saving never replaces a stage
`--record` and `--picture` replace a file that exists, unless it's a stage. Any ordinary file with a
line whose first word is `field` counts as one, whatever its name, and through a link too. That's
refused before any solving, with exit code 2. They can also save to a pipe, a device or /dev/stdout.

## A human hand
By default, FAIR means that perfect play survives. `check`, `map` and `replay` have two options,
which combine, to ask whether a person could get through:

- **`--margin P`**, from 0 (the default) to 63, makes the player larger. A pixel counts as theirs if
  it's within P of a solid one, along both axes. The anchor stays where it is.
- **`--hold N`**, from 1 (the default) to 30, keeps each input for at least N frames. It may then
  change in any frame, and only the stage's end cuts it short. Waiting is an input. Another direction
  or speed is another input, even against a wall, but the same push from two joystick lines is one.

If either isn't its default, the report's second line says so, as in `Judged with hold 8 and margin
1.` The foundry has 426 unfair spots for perfect play, and 492 with those options. With hold 4 and
margin 2, it's IMPOSSIBLE.

Under a hold, only games that obey it count:
- The player begins an input in frame 0. `map` marks a position safe if a player who begins an input
  there, in that frame, can survive.
- A frame's room includes players who are partway through an input. The hold itself narrows the
  opening, so if N is over 1, a tight moment that ends at or before frame 3N is left out.
- A respawned player begins an input too. If the grace period is above 0, that's a wait, for at least
  the grace period and at least N frames, or to the stage's end.
- The recording obeys it. `replay` refuses one with an input that's too short, and names the line
  where that begins. Neighboring lines with the same input count as one.

## Respawning on tiles
A cabinet's table of respawns holds a tile's column and row. `check --tile N`, from 1 to 64, gives
the places for square tiles of N pixels. With `--tile 4`, the gate's report above has:

    Places to respawn
      frame 8: 10,2, with 4 pixels to spare (tile 2,0)

- Columns and rows are numbered from 0, at the top left. The middle of tile C,R is the pixel at
  C×N + H, R×N + H, where H is half of N, rounded down. A tile may hang over the field's edge, but one
  whose middle is off the field is never used.
- Each place moves to the nearest middle, in a straight line, **where a player can keep still and
  then finish**. Nearer middles where they can't are passed over, so it may be far from the pixel
  that's reported without the option. A tie goes to the upper tile, and then to the left one.
- The pixels to spare are those of that middle, up to 16.
- If no middle will do, the line says `nowhere to keep still`, even if some other pixel would.

The option combines with all of `check`'s other options, and changes nothing but these lines.

## How far to trust it
src/rules.stet says what it means to be hit and to survive, with no bitboards. The proofs tie the
code that runs to those rules, including the vector code. Their lemmas are in src/proofs/.

### What is proved
These hold for every stage, hold and margin. Inputs count as legal only if they obey the hold.
- Each command uses the hold that was asked for, and a player with exactly the pixels that are within
  the margin of a drawn one.
- The map marks a position safe exactly if some legal inputs survive from it to the end.
- It marks a position hit exactly if a living spark touches a player there, however far off the field
  that spark began or has been.
- Making the player's shape larger never adds a safe position to the map. Nor does raising the hold
  or the margin.
- A recording that's legal and never hit stays so under any lower hold and margin.
- A starting spot is found to be unfair exactly if no legal inputs survive from it. A stage is found
  to be fair exactly if no spot is unfair, and impossible only if they all are.
- If a place to respawn is given, a player there, or off it by the pixels to spare, can keep still
  for the grace period and then finish. That holds with `--tile` too.
- With `--tile`, each place is on the field, and is the middle of the tile that it names, at the size
  that was asked for.
- All of that holds however the work is shared among the cores, and whichever frames are kept as
  checkpoints.
- `replay` accepts a recording only if it begins on a starting spot, has exactly the stage's length
  and uses only legal inputs. It then finds the earliest hit, and finds none only if there's none.
- No verdict is printed and no file is saved until the files have been read with no mistake found.
  A stage that's accepted has a joystick, starts that are on the field and a sprite for each swarm.

### Where the proofs stop
- The proofs begin with the stage and the recording as they have been read. Reading the files and
  options as they're meant, finding each kind of mistake and accepting every good file are only tested.
- They end with what's found. Turning that into the printed report, the picture and the program's
  exit code is only tested, and so is writing the output.
- They count hits once a frame, so they let a player pass through a thin wall.
- They're about runs that finish. That the program doesn't panic or hang is only tested.
- They take a spark's first velocity from the program's own tables of sines and cosines. That those
  are accurate enough is tested, for each of the 3,600,000 angles.

### What is checked on every run
- A recording is saved only after its text has been read back and has passed the proved replay. If it
  failed, the program would stop with no verdict. That a good one is always found is only tested.
- No file is saved without a check that it isn't this stage or another. That check itself is only
  tested.
- The budget for checkpoints is within 16 MB, or else a thousand whole frames. A hold is allowed up to
  seven times that. The memory that's really used isn't checked.

### What is only tested
The tests compare random stages with a plain model that has no bitboards, and longer ones with plain
bitboards that keep every frame. A hold has a plain model of its own. Only those tests show the
following.
- The tightest moments are right, and so is the frame by which every player of an impossible stage is
  hit. Nothing that's worked out forward in time is proved, apart from `replay`.
- The right frames get a place to respawn, each place is the best, and the number to choose from is
  right. Where the report says `nowhere to keep still`, that's true.
- With `--tile`, a tile is found if any will do, it's the nearest, and no pixels to spare are left out.
  The option changes neither the tightest moments nor the recording.
- The recording is the one that NOTES.md describes.
- Checkpoints change none of these.

Examples test that checkpoints are thinned out to their budget, and the budget's size for the three
stages below. test/run.sh puts time limits on stages with a million swarms, on sparks that are far off
the field, on maps of late frames and on long grace periods.
slow/hold.sh, which is run by hand, limits the hour with a hold of 8 to two minutes and 500 MB.
Otherwise, time and memory are measured by hand.

## Time and memory
`check` cuts a stage into stretches, and works through them on all cores. It keeps only checkpoints,
which are packed small, and thins them out if they grow large. On four cores with AVX-512, it takes:

| Field | Frames | Sparks | Time | Memory | With every frame kept |
|-|-|-|-|-|-|
| 224 by 288 | 216,000 (an hour) | a whole game | 0.4 s | 15 MB | 2 GB |
| 1920 by 1080 | 36,000 | a whole game | 0.7 s | 16 MB | 9 GB |
| 4096 by 4096 | 50,000 | one endless spiral | 11 s | 45 MB | 105 GB |

test/game.awk writes the two games. With only AVX2, they take 0.55 s and 1.2 s.

The fastest step needs a field that's over 32 pixels wide, and one or two speeds of under 32 pixels,
of which one is the same along its diagonals. Other stages use a general step, which is slower. So
is a stage that keeps a part of the field cut off for long, since its stretches wait for each other.

A margin costs what drawing the player that much larger would. A hold costs far more: each frame takes
2N - 1 passes over the field for each of the joystick's inputs, and these games have 17.

| Stage | Options | Time | Memory |
|-|-|-|-|
| The foundry | `--hold 8 --margin 1` | 0.4 s | 22 MB |
| The hour | `--margin 1` | 0.5 s | 18 MB |
| The hour | `--hold 2` | 8 s | 35 MB |
| The hour | `--hold 8` | 33 s | 100 MB |
| The hour | `--hold 8 --margin 1` | 33 s | 110 MB |
| The hour | `--hold 16` | 90 s | 190 MB |
| The game at 1920 by 1080 | `--hold 8` | 250 s | 410 MB |
| 300 frames of the spiral at 4096 by 4096 | `--hold 8` | 200 s | 520 MB |

`map` solves only the frames from its own to the end. With `--hold 8`, frame 35,900 of the game at 1920
by 1080 takes 0.7 s.

Time and memory also grow with the sparks that are on or near the field: six million at once take
400 MB. Those that wait or fly far off cost little. With 216,000 bricks stacked above the field as
scrolling walls, the hour takes about 1 s. They cost most if a swarm's neighbors arrive hundreds of
frames apart: ten million of those took 34 s and up to 800 MB.

Preparing a sprite takes time for each pair of its pixels and the player's, which comes to half a
second if both are 512 pixels square, and 8 s at 1024.
