// Turns "some legal input" into the shifts that a step makes.
part of motion

// Whether one of a speed's pushes leads from x,y to one of the positions.
pub spec fn pushes_onto(speed: Speed, positions: Board, x: Int, y: Int) -> Bool {
  Speed { straight, diagonal } = speed
  by_straight = lands_on(positions, x - straight, y)
    or lands_on(positions, x + straight, y)
    or lands_on(positions, x, y - straight)
    or lands_on(positions, x, y + straight)
  by_diagonal = lands_on(positions, x - diagonal, y - diagonal)
    or lands_on(positions, x + diagonal, y - diagonal)
    or lands_on(positions, x - diagonal, y + diagonal)
    or lands_on(positions, x + diagonal, y + diagonal)
  (straight > 0 and by_straight) or (diagonal > 0 and by_diagonal)
}

// Whether waiting does, or a push at one of the first `count` speeds.
pub spec fn leads_by_first(speeds: [Speed], count: Int, positions: Board, x: Int, y: Int) -> Bool {
  lands_on(positions, x, y)
    or any index in 0..min(count, speeds.size) { pushes_onto(speeds[index], positions, x, y) }
}

pub proof fn inputs_are_pushes(speeds: [Speed], positions: Board, x: Int, y: Int) {
  about leads_to(speeds, positions, x, y), leads_by_first(speeds, speeds.size, positions, x, y)
  claim leads_to(speeds, positions, x, y) == leads_by_first(speeds, speeds.size, positions, x, y)

  prove if leads_to(speeds, positions, x, y) {
    leads_by_first(speeds, speeds.size, positions, x, y)
  } by {
    unfold leads_to(speeds, positions, x, y)
  }

  leads_by(speeds, :wait, positions, x, y)
  prove every speed in speeds {
    if pushes_onto(speed, positions, x, y) { leads_to(speeds, positions, x, y) }
  } by {
    leads_by(speeds, :push(:left, u8(speed.straight)), positions, x, y)
    leads_by(speeds, :push(:right, u8(speed.straight)), positions, x, y)
    leads_by(speeds, :push(:up, u8(speed.straight)), positions, x, y)
    leads_by(speeds, :push(:down, u8(speed.straight)), positions, x, y)
    leads_by(speeds, :push(:up_left, u8(speed.diagonal)), positions, x, y)
    leads_by(speeds, :push(:up_right, u8(speed.diagonal)), positions, x, y)
    leads_by(speeds, :push(:down_left, u8(speed.diagonal)), positions, x, y)
    leads_by(speeds, :push(:down_right, u8(speed.diagonal)), positions, x, y)
  }
}

proof fn leads_by(speeds: [Speed], input: Input, positions: Board, x: Int, y: Int) {
  claim if is_legal(speeds, input) and lands_on(positions, x + input.dx(), y + input.dy()) {
    leads_to(speeds, positions, x, y)
  }
}
