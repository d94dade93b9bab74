expect evening_shift([3.0, -40.0], [0, 0]) == -6
expect evening_shift([3.0, -40.0], [10, 0]) == -12

// A zero has no size, however far it's shifted.
expect evening_shift([0.0, 0.25], [100, 0]) == 1
expect evening_shift([0.0, 0.0], [100, 0]) == 0

fn grid_of(values: [F64; 4]) -> Grid { Grid { height: 2, width: 2, values: copy values[..] } }

test "a scale is undone in an inverse and in a determinant" {
  grid = grid_of([8.0, 1.0, 0.0, 0.25])
  scale = Scale.with_even_rows(grid, [0, 2])
  expect scale.apply(grid) == grid_of([0.5, 0.25, 0.0, 0.5])
  expect scale.undo_in_inverse(grid_of([2.0, -1.0, 0.0, 2.0])) == grid_of([0.125, -0.5, 0.0, 4.0])
  expect scale.undo_in_determinant([0.5, 0.5]) == 2.0
}
