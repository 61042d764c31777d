// Why smearing a shape with a square adds a margin.
part of shape

proof fn square_touches_near(drawn: Shape, square: Shape, margin: Margin, x: Int, y: Int) {
  require square.is_square(margin)
  claim touches(square, drawn, -x, -y) == drawn.is_near(margin, x, y)
}
