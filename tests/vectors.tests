// Compares vectors, and the matrices that are made from them, with arithmetic by hand.

import dimensioned { Matrix, Vector }
import ./by_hand { Cell, Halves, Table, agrees, all_samples, all_sides }

// A column for each way of choosing its dimensions. The numbers have both signs.
fn all_columns(size: Size) -> List<Table> {
  sides = all_sides(size)
  List.filled_by(sides.size, n => List.filled_by(size, i => [
    Cell { value: (n + 3 * i) % 11 - 5, halves: sides[n][i] },
  ]))
}

fn vector_of(column: Table) -> Vector { Vector.of(column.map(row => row[0].quantity())) }

fn as_row(column: Table) -> Table { [column.map(row => row[0])] }

test "a vector gives back what it was made from" {
  for column in all_columns(each(1..=4)) {
    vector = vector_of(column)
    given = column.map(row => row[0].quantity())
    expect vector.entries() == given and agrees(vector.as_column(), column)
    expect vector.values() == given.map(entry => entry.value)
    expect vector.dimensions() == given.map(entry => entry.dimension)
  }
}

test "one vector followed by another has the entries of both, whatever their dimensions" {
  rests = all_columns(each(1..=3))
  for first in all_columns(each(1..=3)) {
    for rest in rests {
      expect vector_of(first).followed_by(vector_of(rest)) == vector_of(first + rest)
    }
  }
}

test "scaling multiplies every entry, by a factor of either sign" {
  factor = Cell { value: each(-3, 0, 2), halves: Halves { length: 1, time: 2 } }
  for column in all_columns(each(1..=4)) {
    expected: Table = column.map(row => [row[0].times(factor)])
    expect agrees(vector_of(column).scaled(factor.quantity()).as_column(), expected)
  }
}

test "sums and differences agree with those done by hand" {
  for left in all_columns(each(1..=3)) {
    for right in all_columns(left.size) {
      // Each column has its own dimensions, so this gives like columns different numbers.
      other: Table = right.map(row => [Cell { ..row[0], value: 1 - 2 * row[0].value }])
      if by_hand.sum(left, other) is some(expected) {
        expect agrees(vector_of(left).plus(vector_of(other)).as_column(), expected)
        expect agrees(vector_of(expected).minus(vector_of(other)).as_column(), left)
      } else {
        expect vector_of(left).plus(vector_of(other)) fails :unlike_entries(_, _, _)
        expect vector_of(left).minus(vector_of(other)) fails :unlike_entries(_, _, _)
      }
    }
  }
}

test "dot and outer products agree with those done by hand" {
  rights = all_columns(each(1..=3))
  for left in all_columns(each(1..=3)) {
    for right in rights {
      outer = by_hand.product(left, as_row(right)) else panic("an outer product has no sums")
      expect agrees(vector_of(left).outer(vector_of(right)), outer)

      if by_hand.product(as_row(left), right) is some(dot) {
        expect vector_of(left).dot(vector_of(right)) == dot[0][0].quantity()
      } else if left.size == right.size {
        expect vector_of(left).dot(vector_of(right)) fails :unlike_terms(_, _, _)
      } else {
        expect vector_of(left).dot(vector_of(right)) fails :different_inner_sizes(_, _)
      }
    }
  }
}

test "a matrix is applied to a vector as it is by hand" {
  (height, width) = each((1, 3), (3, 1), (3, 2))
  for sample in all_samples(height, width) {
    for column in all_columns(width) {
      if by_hand.product(sample.table, column) is some(expected) {
        expect agrees(sample.matrix.apply(vector_of(column)).as_column(), expected)
      } else {
        expect sample.matrix.apply(vector_of(column)) fails :unlike_terms(_, _, _)
      }
    }
  }
}

test "a covariance has each deviation's square on its diagonal, and zeros elsewhere" {
  size = each(1..=5)
  for column in all_columns(size) {
    expected = List.filled_by(size, i => List.filled_by(size, j => Cell {
      value: if i == j { column[i][0].value.pow(2) } else { 0 },
      halves: column[i][0].halves.plus(column[j][0].halves),
    }))

    expect agrees(Matrix.covariance(vector_of(column)), expected)
  }
}

test "an identity leaves a vector as it was" {
  for column in all_columns(each(1..=5)) {
    vector = vector_of(column)
    expect Matrix.identity(vector.dimensions()).apply(vector) == vector
  }
}
