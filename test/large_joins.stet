// Joins the halves of a 1000x1000 matrix, and of 100,000 measurements. Each takes milliseconds.

import dimensioned { Dimension, Matrix, Quantity, Vector }
import dimensioned/units { meter, second }

const size = 1000

// Every row and column has its own dimension, and every entry its own number.
fn block(top: Size, left: Size, height: Size, width: Size) -> Matrix {
  Matrix.filled_by(
    List<Dimension>.filled_by(height, i => meter.power(top + i, 3)),
    List<Dimension>.filled_by(width, j => second.power(left + j, 7)),
    (i, j) => F64((top + i) * size + left + j),
  )
}

fn readings(first: Size, count: Size) -> Vector {
  Vector.of(List.filled_by(count, i => Quantity(F64(first + i), meter.power(first + i))))
}

fn check<T: Equal, E>(name: Str, expected: T, join: fn() -> T fails E) {
  start = Clock.monotonic()
  joined = join()
  elapsed = Clock.monotonic() - start
  Console.print("{name} took {elapsed}")
  if joined != expected { panic("{name} is wrong") }
  if elapsed > 1s { panic("{name} is too slow") }
}

fn main() {
  half = size / 2
  whole = block(0, 0, size, size)

  (top, bottom) = (block(0, 0, half, size), block(half, 0, half, size))
  check("one half above the other", whole, () => top.above(bottom))

  (left, right) = (block(0, 0, size, half), block(0, half, size, half))
  check("one half beside the other", whole, () => left.beside(right))

  (early, late) = (readings(0, 50_000), readings(50_000, 50_000))
  check("one half followed by the other", readings(0, 100_000), () => early.followed_by(late))
}
