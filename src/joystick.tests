test "each speed adds eight pushes, or four if it has no diagonals" {
  expect legal_inputs([]) == [:wait]
  expect legal_inputs([Speed { straight: 2, diagonal: 0 }])
    == [:wait, :push(:left, 2), :push(:right, 2), :push(:up, 2), :push(:down, 2)]

  inputs = legal_inputs([Speed { straight: 3, diagonal: 2 }])
  expect inputs.size == 9 and inputs.has(:push(:up_left, 2)) and not inputs.has(:push(:up_left, 3))
}

test "a wall stops a push, and a diagonal slides along it" {
  field = Area.of_size(10, 10)
  from = Point { x: 8, y: 5 }
  expect moved(field, from, :wait) == from
  expect moved(field, from, :push(:down_left, 3)) == Point { x: 5, y: 8 }
  expect moved(field, from, :push(:right, 3)) == Point { x: 9, y: 5 }
  expect moved(field, from, :push(:up_right, 3)) == Point { x: 9, y: 2 }
}
