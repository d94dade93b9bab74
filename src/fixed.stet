// Arithmetic to any number of binary places. A whole number n with p places stands for n / 2^p, so
// a product has the places of both its factors.

import big { Integer }
import ./wholes { Wholes }
import ./wide { Wide }

// A float from 0.5 up to 1 has this many places, so they hold it exactly.
internal const float_places = 53

// Rounds a finite value down to this many places.
internal fn of_float(value: F64, places: Int) -> Integer {
  (fraction, power) = value.frexp()
  digits = Integer.from_float(fraction.ldexp(float_places)) else panic("the value is finite")
  shift = power + places - float_places
  if shift >= 0 { digits.shl(shift) } else { digits.shr(-shift) }
}

// Overflows or underflows only if the value that the number stands for does.
internal fn to_wide(number: Integer, places: Int) -> Wide {
  dropped = max(number.magnitude.bit_length() - 120, 0)
  leading = number.shr(dropped)
  high = leading.to_float() else panic("120 bits fit a float")
  low = leading.sub(of_float(high, 0)).to_float() else panic("120 bits fit a float")
  Wide { high, low }.shifted(dropped - places)
}

// Rounds down. The divisor has to be positive.
internal fn quotient(number: Integer, divisor: Integer) -> Integer {
  (number.div_rem_floor(divisor) else panic("the divisor is positive")).quotient
}

// A lower triangle with a positive diagonal. Each of `rows` stops short of that diagonal.
internal type FixedCholesky { rows: List<Wholes>, diagonal: List<Integer> }

// Factors a symmetric matrix, of which only the lower half is read. The factor has half as many
// places. Returns none if the matrix isn't positive definite, as far as those places show.
internal fn FixedCholesky.of(size: Size, entry_at: fn(Size, Size) -> Integer) -> FixedCholesky? {
  var factor = FixedCholesky { rows: [], diagonal: [] }
  for i in 0..size {
    row = Wholes.of(factor.solve(j => entry_at(i, j)))
    rest = entry_at(i, i).sub(row.dot(row))
    if rest.sign() <= 0 { return none }
    factor.rows.push(row)
    factor.diagonal.push(rest.magnitude.sqrt().to_integer())
  }

  factor
}

// Applies the triangle's inverse to some values. The result has their places, less the triangle's.
// Sums are exact, so each value is missed by less than its diagonal entry times the last place.
internal fn FixedCholesky.solve(self, value_at: fn(Size) -> Integer) -> List<Integer> {
  var solved = List<Integer>(), known = Wholes()
  for i, row in @rows {
    number = quotient(value_at(i).sub(row.dot(known)), @diagonal[i])
    known.push(number)
    solved.push(number)
  }

  solved
}
