// Whitening divides values by their noise, which leaves errors that are independent and have a
// deviation of 1. It's done in 32 digits, or to any number of places.

import big { Integer }
import ./cholesky { Cholesky }
import ./errors { EstimateError }
import ./fixed { FixedCholesky, float_places }
import ./grid { Grid }
import ./wholes { Wholes }
import ./wide { Wide }

internal type Whitener = independent(Deviations) | correlated(Cholesky)

// Each deviation's shift takes it to its fraction, which is from 0.5 up to 1. The variances aren't
// worked out, since they might overflow.
internal type Deviations { fractions: List<F64>, shifts: List<Int> }

internal fn Whitener.of_deviations(deviations: [F64]) -> Whitener fails EstimateError {
  claim if fails EstimateError(e) { e.fault() == :noise_numbers }

  if deviations.find_where(value => not (value > 0.0 and value.is_finite())) is some(i) {
    fail :bad_deviation(i)
  }

  :independent(Deviations {
    fractions: deviations.map(value => value.frexp().0),
    shifts: deviations.map(value => -value.frexp().1),
  })
}

internal fn Whitener.of_covariance(covariance: Grid) -> Whitener fails EstimateError {
  claim if fails EstimateError(e) { e.fault() == :noise_numbers }

  :correlated(Cholesky.of(covariance))
}

// For each measurement, the shift that brings its deviation near 1.
internal fn Whitener.shifts(self) -> [Int] {
  match self {
    :independent(deviations) => deviations.shifts
    :correlated(factor) => factor.shifts
  }
}

// Whitens the values in 32 digits. They're all given this shift first, so that they don't overflow.
internal fn Whitener.whiten(self, values: [F64], shift: Int) -> List<Wide> {
  shifts = @shifts()
  var whitened = List.filled_by(values.size, i => Wide(values[i].ldexp(shifts[i] + shift)))
  match self {
    :independent(deviations) => {
      for i, fraction in deviations.fractions { whitened[i] = whitened[i].per(Wide(fraction)) }
    }
    :correlated(factor) => factor.solve(edit whitened)
  }

  whitened
}

// Whitens values to some number of places.
internal type FixedWhitener {
  divisor: Divisor,
  shifts: List<Int>,
  // Dividing takes away the divisor's places, so values start with those as well as the ones that
  // are wanted.
  starting_places: Size,
}

type Divisor = independent(List<Integer>) | correlated(FixedCholesky)

internal fn Whitener.to_places(self, places: Size) -> FixedWhitener {
  (divisor, divisor_places): (Divisor, Size) = match self {
    :independent(deviations) => {
      exact = deviations.fractions.map(fraction => fixed.of_float(fraction, float_places))
      (:independent(exact), float_places)
    }
    :correlated(factor) => (:correlated(factor.to_places(places)), places)
  }

  FixedWhitener { divisor, shifts: copy @shifts(), starting_places: places + divisor_places }
}

// The values are all given this shift first.
internal fn FixedWhitener.whiten(self, values: [F64], shift: Int) -> Wholes {
  match @divisor {
    :independent(fractions) => {
      var whitened = Wholes()
      for i, fraction in fractions {
        whitened.push(fixed.quotient(@starting_value(values, i, shift), fraction))
      }

      whitened
    }
    :correlated(factor) => Wholes.of(factor.solve(i => @starting_value(values, i, shift)))
  }
}

fn FixedWhitener.starting_value(self, values: [F64], i: Size, shift: Int) -> Integer {
  fixed.of_float(values[i], @starting_places + @shifts[i] + shift)
}
