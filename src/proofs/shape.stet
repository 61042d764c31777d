// Why smearing a shape with a square adds a margin.
part of shape

proof fn square_touches_near(drawn: Shape, square: Shape, margin: Margin, x: Int, y: Int) {
  require square.is_square(margin)
  claim touches(square, drawn, -x, -y) == drawn.is_near(margin, x, y)

  unfold touches(square, drawn, -x, -y)
  prove every solid_x: Int {
    every solid_y: Int {
      if drawn.is_solid(solid_x, solid_y)
          and (x - solid_x).abs() <= margin
          and (y - solid_y).abs() <= margin {
        touches(square, drawn, -x, -y)
      }
    }
  } by {
    prove square.is_solid(solid_x - x, solid_y - y)
  }
}
