// The text that most of the tests' stages begin with.

// A sprite of one pixel.
pub const dot_sprite = "sprite dot\n  @\n"

// Returns a whole stage that has no sparks yet. `player` is a drawing of one row.
pub fn opening(
  width: Int,
  height: Int,
  frames: Int,
  start: Str = "0,0",
  joystick: Str = "1",
  player: Str = "@",
) -> Text {
  """
    field {width} {height}
    frames {frames}
    joystick {joystick}
    start {start}
    player
      {player}

    """
}
