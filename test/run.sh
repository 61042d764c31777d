#!/bin/sh
# Tries the built program, $PROGRAM, on stages of real size. The checks are listed at the bottom.
set -eu

tests=$(cd "$(dirname "$0")" && pwd)
foundry=$tests/../stages/foundry.stage
gate=$tests/../stages/gate.stage
. "$tests/helpers.sh"

foundry_is_unfair() {
  dodge 1 check "$foundry" --record foundry.inputs
  expect_line "UNFAIR: the stage can't be survived from 426 of 4608 starting spots."
  dodge 0 replay "$foundry" foundry.inputs

  # A player who keeps still doesn't get through.
  printf 'start 111,259\nwait for 2399\n' > idle.inputs
  dodge 1 replay "$foundry" idle.inputs

  # The map of frame 0 has the same 426 spots.
  dodge 0 map "$foundry"
  [ "$(sed -n 249,272p out | cut -c 17-208 | tr -d '.\n' | wc -c)" -eq 426 ]

  # A human hand has more unfair spots, or no way through.
  dodge 1 check "$foundry" --hold 8 --margin 1 --record human.inputs
  expect_line "UNFAIR: the stage can't be survived from 492 of 4608 starting spots."
  dodge 0 replay "$foundry" human.inputs --hold 8 --margin 1
  dodge 0 replay "$foundry" human.inputs
  dodge 2 replay "$foundry" foundry.inputs --hold 2
  dodge 1 check "$foundry" --hold 4 --margin 2
  expect_line "IMPOSSIBLE: whatever they do, every player is hit by frame 1556."
}

# Prints a stage with an endless spiral, given its width, height, frames and sparks in a volley.
spiral() {
  cat <<END
field $1 $2
frames $3
joystick 1
joystick 3 diagonal 2
start 0,$(($2 - 1)) to $(($1 - 1)),$(($2 - 1))
player
  .#.
  #@#
  .#.
sprite orb
  .###.
  #####
  ##@##
  #####
  .###.
swarm orb
  from $(($1 / 2)),$(($2 / 4))  speed 1.5  count $4  fan 13.7  volleys 1000000  every 4  spin 7.3
END
}

# Checks a spiral, and replays its recording.
survive_spiral() {
  spiral "$@" > spiral.stage
  dodge 0 check spiral.stage --record spiral.inputs
  dodge 0 replay spiral.stage spiral.inputs
  expect_line "Got through frames 0 to $(($3 - 1)) without a hit."
}

spirals_are_survived() {
  survive_spiral 224 288 216000 30 # an hour on an arcade screen
  survive_spiral 4096 4096 300 10  # the largest field
  survive_spiral 64 64 1000000 3   # the longest stage
}

# Checks game.stage, and saves game.inputs. The argument is the checksum of the report and the
# recording, as the program wrote them before it was tuned.
expect_game_answers() {
  dodge 0 check game.stage --record game.inputs
  [ "$(cat out game.inputs | cksum)" = "$1" ] || fail "the answers changed: $(head out)"
}

without_places() {
  sed '/^Places to respawn$/,/^$/s/:.*//'
}

# Checks game.stage again with each of the tile sizes that are given. Only the places to respawn may
# change, and each has to be the middle of the tile that it names.
expect_tiled_answers() {
  dodge 0 check game.stage
  without_places < out > rest
  for size in "$@"; do
    dodge 0 check game.stage --tile "$size" --record tiled.inputs
    cmp game.inputs tiled.inputs
    without_places < out | cmp rest -
    awk -F '[^0-9]+' -v size="$size" '/to spare/ {
      places++
      if (NF != 8 || $3 != $6 * size + int(size / 2) || $4 != $7 * size + int(size / 2)) wrong++
    } END { exit wrong || !places }' out || fail "wrong places with --tile $size"
  done
}

hour_game_keeps_its_answers() {
  hour_game > game.stage
  expect_game_answers "337372506 327675"
  expect_tiled_answers 1 5 8 64
}

wide_game_keeps_its_answers() {
  wide_game > game.stage
  expect_game_answers "1506419208 44148"
  expect_tiled_answers 16
}

# Prints all the answers for the hour's game with scrolling side walls, given their last settings.
answers_with_walls() {
  hour_game > walls.stage
  for x in 0 7 216 223; do
    printf 'swarm orb7\n from %s,-8 angle 90 speed 2 %s\n' "$x" "$1" >> walls.stage
  done

  dodge 0 check walls.stage --record walls.inputs
  cat out walls.inputs
  dodge 0 map walls.stage --frame 1000
  cat out
  dodge 0 replay walls.stage walls.inputs
  cat out
}

stacked_walls_match_fired_ones() {
  answers_with_walls "volleys 54000 every 4" > fired
  answers_with_walls "count 54000 gap 0,-8" > stacked
  cmp fired stacked
}

# A shaft's bricks all wait above the field from frame 0.
waiting_bricks_are_quick() {
  {
    opening 24 16 100000 "1,15 to 12,15"
    printf 'sprite brick\n @###\n ####\n ####\n ####\n'
    printf 'swarm brick\n from %s,-4 angle 90 speed 4 count 100000 gap 0,-4\n' 0 4 16 20
  } > shaft.stage
  dodge 1 check shaft.stage --moments 0 --respawn-every 50000
  cmp out - <<END
UNFAIR: the stage can't be survived from 3 of 12 starting spots.
A recording gets through, and was replayed without a hit. --record FILE saves it.

Places to respawn
  frame 50000: 11,15, with 3 pixels to spare (best of 128)

Unfair starting spots
  1,15 to 3,15
END
}

# Sparks wait on each side, at a slant and under a pull. Others are thrown out and fall back,
# together or one by one, or pass by far away. None comes near the player's corner.
far_sparks_are_quick() {
  while read -r settings; do
    { opening 40 8 500000 0,0; dot_sprite; printf 'swarm dot\n %s\n' "$settings"; } > far.stage
    dodge 0 check far.stage --record far.inputs
    dodge 0 map far.stage
    dodge 0 replay far.stage far.inputs
  done <<END
from -9,4 angle 0 speed 1 count 500000 gap -1,0
from 50,4 angle 180 speed 1 count 500000 gap 1,0
from 20,9 angle 270 speed 1 volleys 250000 drift 0,1 count 2 gap 1,0
from 20,0 angle 30 speed 2 count 500000 gap -1.7321,-1
from 20,-9 pull 0,0.0001 count 1000000 gap 0,-12
from 20,4 angle 270 speed 12 pull 0,0.0001 volleys 500000 count 2 gap 1,0
from 20,4 angle 270 speed 12 pull 0,0.0001 volleys 20000 count 50 gap 0,-9000
from -9000,4 angle 80 speed 1 count 1000000 gap 0,-0.01 volleys 2
END
}

# Prints the longest stage, with a swarm that flashes in each frame. The first has the settings
# that are given, and so does one in every so many after it.
flashes() {
  opening 40 8 1000000 0,0
  dot_sprite
  awk -v settings="$1" -v period="$2" 'BEGIN {
    for (at = 0; at < 1000000; at++)
      print "swarm dot\n from 5,5 at", at, (at % period ? "life 2" : settings)
  }'
}

a_million_swarms_are_quick() {
  # One spark that stays doesn't slow the search for the swarms that are in flight.
  flashes "life 1000000" 1000000 > flashes.stage
  dodge 0 check flashes.stage

  # Nor do swarms all through the stage that last in any other way.
  for settings in "life 300000" "life 2 volleys 1000000" "life 2 volleys 2 every 300000"; do
    flashes "$settings" 100000 > flashes.stage
    dodge 0 check flashes.stage
  done
}

# A map of the game's finale doesn't wait for the frames before it.
late_maps_are_quick() {
  wide_game > game.stage
  dodge 0 map game.stage --frame 35999
  mv out last.map
  dodge 0 map game.stage --frame 35999 --hold 8
  cmp last.map out
  dodge 0 map game.stage --frame 35900 --hold 8
  [ "$(cksum < out)" = "2427179267 2074680" ]
}

# Prints the longest stage, in whose last frame alone a wall covers all but 0,0.
corner() {
  opening 8 8 1000000 7,7
  printf 'sprite wall\n +#######\n'
  for _ in 1 2 3 4 5 6 7; do echo ' ########'; done
  printf 'swarm wall\n at 999999\n'
}

overlapping_grace_periods_are_quick() {
  corner > corner.stage
  dodge 0 check corner.stage --respawn-every 60 --grace 1000000
  expect_line "  frame 60: 0,0, with 0 pixels to spare (best of 1)"

  # It doesn't matter how many of them overlap, or whether the stage's end cuts them short.
  for every in 1 7 500; do
    for grace in 0 5000 300000 72057594037927936; do
      dodge 0 check corner.stage --respawn-every "$every" --grace "$grace"
      expected=$(awk -v every="$every" -v grace="$grace" 'BEGIN {
        for (frame = every; frame < 1000000; frame += every) count += frame + grace >= 999999
        print count
      }')
      [ "$(grep -c '(best of 1)' out)" = "$expected" ] || fail "wrong: $every $grace"
    done
  done

  # In every frame, 0,0 is the only place. It's the middle of a tile of one pixel, but not of two.
  dodge 0 check corner.stage --respawn-every 1 --grace 1000000 --tile 1
  [ "$(grep -cF ': 0,0, with 0 pixels to spare (tile 0,0)' out)" = 999999 ]
  dodge 0 check corner.stage --respawn-every 1 --grace 1000000 --tile 2
  [ "$(grep -c 'nowhere to keep still' out)" = 999999 ]
}

# A spark stays just off a corner of the widest margin, so the replay tests it in every frame.
the_widest_margin_is_quick() {
  {
    opening 1 1 1000000 0,0 '@#\n #.'
    dot_sprite
    printf 'swarm dot\n from 64,64 count 10\n'
  } > near.stage
  dodge 0 check near.stage --margin 63
}

a_missing_stage_is_refused() {
  dodge 2 check absent.stage
}

# Solving would take many minutes here.
a_stage_is_refused_as_the_output_before_solving() {
  wide_game > game.stage
  cp "$gate" kept.stage
  dodge 2 check game.stage --hold 30 --record kept.stage
  dodge 2 map game.stage --hold 30 --picture kept.stage
  cmp "$gate" kept.stage
}

# A pipe or a device isn't searched for a field line.
pipes_and_devices_can_be_saved_to() {
  dodge 1 check "$gate" --record gate.inputs
  dodge 1 check "$gate" --record /dev/null
  mkfifo pipe
  timeout "$time_limit" cat pipe > piped.inputs &
  dodge 1 check "$gate" --record pipe
  wait
  cmp gate.inputs piped.inputs
}

# A file that standard output is added to isn't searched for a field line, unless it's named itself.
redirected_output_can_be_saved_to() {
  dodge 0 map "$gate" --picture gate.bmp
  ln -s /dev/stdout stdout.link
  for output in /dev/stdout /dev/fd/1 stdout.link; do
    cp "$gate" log
    "$PROGRAM" map "$gate" --picture "$output" >> log
    cat "$gate" gate.bmp | cmp log -
  done

  cp "$gate" kept.stage
  expect_exit 2 map "$gate" --picture kept.stage >> kept.stage
  cmp "$gate" kept.stage
}

lost_output_is_no_verdict() {
  [ -w /dev/full ] || return 0

  expect_exit 3 check "$gate" > /dev/full
  for command in "" check map replay; do
    expect_exit 3 $command --help > /dev/full
    [ "$(cat err)" = "dodge: standard output: the disk is full" ] \
      || fail "dodge $command --help: $(cat err)"
  done
}

# The checks take turns, since each uses every core and has a time limit. No run in these first ones
# takes more than a few seconds, unless something has become quadratic.
check foundry_is_unfair 120
check spirals_are_survived 120
check hour_game_keeps_its_answers 120
check wide_game_keeps_its_answers 120
check stacked_walls_match_fired_ones 120

# Each run in these takes about a second, and minutes if its time is quadratic.
check waiting_bricks_are_quick 30
check far_sparks_are_quick 30
check a_million_swarms_are_quick 30
check late_maps_are_quick 30
check overlapping_grace_periods_are_quick 30
check the_widest_margin_is_quick 30

# These need real files, pipes and devices.
check a_missing_stage_is_refused 30
check a_stage_is_refused_as_the_output_before_solving 30
check pipes_and_devices_can_be_saved_to 30
check redirected_output_can_be_saved_to 30
check lost_output_is_no_verdict 30
