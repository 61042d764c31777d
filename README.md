# Can This Wave Be Dodged

`dodge` works backward through an arcade stage's sparks, and finds every position from which the
player can still survive. It reports unfair starting spots, the tightest moments, safe places to
respawn and an input recording that gets through.

    stet build -o dodge
    ./dodge check stages/foundry.stage --record tmp/run.txt
    ./dodge replay stages/foundry.stage tmp/run.txt
    ./dodge map stages/gate.stage --frame 7
    ./dodge map stages/foundry.stage --frame 2000 --picture tmp/frame.bmp

The exit code is 0 if all is well, 1 for an unfair start or a replay that's hit, 2 for a mistake in
the input, and 3 if output couldn't be written.

## The report
`./dodge check stages/gate.stage --respawn-every 8` prints:

    UNFAIR: the stage can't be survived from 2 of 20 starting spots.
    A recording gets through, and was replayed without a hit. --record FILE saves it.

    Tightest moments
      frame 6: 43 positions, within 10,3 to 18,9

    Places to respawn
      frame 8: 11,0, with 6 pixels to spare (best of 177)

    Unfair starting spots
      2,9 to 3,9

- The verdict is FAIR, UNFAIR or IMPOSSIBLE. The last says by which frame every player is hit.
- **Tightest moments** are where winning games have the fewest positions to be in. `--moments` says
  how many to list (5).
- **Places to respawn** are found every `--respawn-every` frames (600). A player there can keep
  still for `--grace` frames (30) and then still finish, and so can one who's off by the pixels to
  spare.

`map` draws one frame:

| Text | Picture | A player whose anchor is here |
|-|-|-|
| `.` | blue | is safe: some inputs survive to the end |
| `x` | pink | is doomed: not hit yet, but no inputs survive |
| `+` | brown | is hit |
| `#` | cream | is hit, and there's a spark on this pixel |

## Writing a stage
    field 224 288             // width and height, up to 4096
    frames 600                // up to 1,000,000, numbered from 0
    joystick 1                // a speed: up to 63 pixels a frame, in eight directions
    joystick 3 diagonal 2     // another speed. With diagonal 0, it has only four directions
    start 100,250 to 124,270  // or a single X,Y. There can be several

    player                    // # is solid and . is empty
      .#.
      #@#                     // @ is the anchor. Use + for one that isn't solid

    sprite orb
      ##
      #@

    swarm orb                 // a sprite that's drawn above
      from 112,60  speed 1.5
      count 12  fan 30
      volleys 40  every 10  spin 7

A position is where the player's anchor is, and 0,0 is the top left. Between two frames, the player
waits, or pushes in one direction at one speed. The field's edges stop the anchor. The player is hit
in a frame if one of their solid pixels is also a spark's.

| A swarm's setting | Default | Meaning |
|-|-|-|
| `from X,Y` | 0,0 | where the first spark starts |
| `at FRAME` | 0 | when it starts |
| `angle DEGREES` | 0 | its heading, where 0 is right and 90 is down |
| `speed PIXELS` | 0 | how far a spark goes in a frame |
| `pull X,Y` | 0,0 | added to a spark's velocity after each frame |
| `life FRAMES` | no end | how long a spark lasts |
| `count N` | 1 | sparks in a volley |
| `gap X,Y`, `fan DEGREES` | 0 | added to the start and the heading, for each spark of a volley |
| `volleys N`, `every FRAMES` | 1 | how many volleys there are, and how far apart |
| `drift X,Y`, `spin DEGREES` | 0 | added to the start and the heading, for each volley |

Distances and angles can have four decimals, and go up to ±10,000, or ±100 for a pull. Each part of
a spark's first velocity is rounded to four decimals, and its position is rounded down to a pixel.

A recording has a start, and then an input for each frame but the last. A push names the pixels
that it covers along each axis, and a diagonal is written as in `up-left 2 for 5`.

    start 11,9
    wait for 7
    right 1 for 2
    wait for 4

## Time and memory
`check` cuts a stage into stretches, and works through them on all cores. It keeps only checkpoints,
which are packed small, and thins them out if they grow large. On four cores with AVX-512, it takes:

| Field | Frames | Sparks | Time | Memory | With every frame kept |
|-|-|-|-|-|-|
| 224 by 288 | 216,000 (an hour) | a whole game | 0.4 s | 15 MB | 2 GB |
| 1920 by 1080 | 36,000 | a whole game | 0.7 s | 16 MB | 9 GB |
| 4096 by 4096 | 50,000 | one endless spiral | 11 s | 40 MB | 105 GB |

test/game.awk writes the two games. With only AVX2, they take 0.55 s and 1.2 s.

The fastest step needs a field that's over 32 pixels wide, and one or two speeds of under 32 pixels,
of which one is the same along its diagonals. Other stages use a general step, which is slower. So
is a stage that keeps a part of the field cut off for long, since its stretches wait for each other.

## How far to trust it
**Checked on every run:** before a recording is handed over, its text is read back and replayed
pixel by pixel, with no bitboards. If that failed, the program would stop with no verdict.

**Proved:**
- For each spark that it follows, the replay finds the first frame in which that spark shares a
  pixel with the player, and finds none only if there's none. Listing the sparks, tracing the
  player's path and choosing the earliest hit are only tested.
- A spark that's found to have left the field's surroundings can never come back. Using that to
  choose which sparks to draw in a frame is only tested.
- A recording is accepted only if it begins on a starting spot, has exactly the stage's length and
  uses only inputs from the joystick's list. Making that list is only tested.
- No move takes the player's anchor off the field.
- The column masks, and the general step's sideways shift of one word, are right in every bit. The
  fastest step is only tested, against the general one.

**Only tested,** on random stages, against a plain model with no bitboards or checkpoints: that a
position is marked safe exactly if some inputs survive from it, that a larger player never gains a
safe position, that checkpoints change no answer, and the unfair starts, the room in each frame and
the respawns. Longer stages are tested against plain bitboards that keep every frame. The table of
sines and cosines, which the solver and the replay share, is tested against working them out.
Choosing the tightest moments, reading files and drawing maps are tested by examples.
