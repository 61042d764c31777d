# What the checks in run.sh share. It has to set $tests to this file's folder.

fail() {
  echo "$*" >&2
  exit 1
}

# check NAME SECONDS calls the function NAME in an empty folder and a shell of its own, so that no
# check can rely on another. Each of its runs of dodge may take that many seconds.
check() (
  readonly name="$1" time_limit="$2"
  trap '[ $? = 0 ] || echo "failed: $name" >&2' EXIT
  mkdir "$name"
  cd "$name"
  "$name"
)

# expect_exit CODE ARGUMENT... runs dodge and checks its exit code. Its messages go in the file err.
expect_exit() {
  expected_code=$1
  shift
  code=0
  timeout "$time_limit" "$PROGRAM" "$@" 2> err || code=$?
  [ "$code" = "$expected_code" ] \
    || fail "dodge $*: expected exit code $expected_code, but got $code: $(cat err)"
}

# Like expect_exit, and also saves what dodge prints in the file out.
dodge() {
  expect_exit "$@" > out
}

expect_line() {
  grep -qxF -- "$1" out || fail "expected '$1', but got: $(head -20 out)"
}

# opening WIDTH HEIGHT FRAMES START [DRAWING] prints a whole stage that has no sparks yet. The player
# is one pixel, unless they're drawn.
opening() {
  printf 'field %s %s\nframes %s\njoystick 1\nstart %s\nplayer\n %b\n' "$1" "$2" "$3" "$4" "${5-@}"
}

dot_sprite() {
  printf 'sprite dot\n @\n'
}

# game WIDTH HEIGHT FRAMES SCALE prints a whole game's stage.
game() {
  awk -v width="$1" -v height="$2" -v frames="$3" -v scale="$4" -v seed=1 -f "$tests/game.awk"
}

# These are the two games that README.md gives times for.
hour_game() { game 224 288 216000 1; }
wide_game() { game 1920 1080 36000 4; }
