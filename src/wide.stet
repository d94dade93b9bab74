// Numbers with about 32 digits, which are known as double-doubles. Nearly dependent columns and
// very precise measurements can each use up most of a float's 16.

// The number is the sum of the two parts, and `high` is the float that's nearest to it. An overflow
// leaves `high` infinite or NaN.
internal data Wide { high: F64, low: F64 }

// An operation is off by about `wide_epsilon` of its operands' sizes.
internal const wide_places = 104
internal const wide_epsilon: F64 = 1.0.ldexp(-wide_places)

internal fn Wide.new(value: F64) -> Wide { Wide { high: value, low: 0.0 } }

// The low part is what rounding drops from the sum.
inline fn exact_sum(a: F64, b: F64) -> Wide {
  high = a + b
  from_b = high - a
  Wide { high, low: (a - (high - from_b)) + (b - from_b) }
}

// The same in fewer steps, for a correction that's no larger than the value.
inline fn corrected(value: F64, correction: F64) -> Wide {
  high = value + correction
  Wide { high, low: correction - (high - value) }
}

internal inline fn Wide.negated(self) -> Wide { Wide { high: -@high, low: -@low } }

internal inline fn Wide.plus(self, other: Wide) -> Wide {
  sum = exact_sum(@high, other.high)
  corrected(sum.high, sum.low + (@low + other.low))
}

internal inline fn Wide.minus(self, other: Wide) -> Wide { @plus(other.negated()) }

internal inline fn Wide.times(self, other: Wide) -> Wide {
  product = @high * other.high
  dropped = @high.mul_add(other.high, -product)
  corrected(product, dropped + (@high * other.low + @low * other.high))
}

internal fn Wide.per(self, other: Wide) -> Wide {
  quotient = @high / other.high
  corrected(quotient, @minus(other.times(Wide(quotient))).high / other.high)
}

// The number has to be positive.
internal fn Wide.sqrt(self) -> Wide {
  root = @high.sqrt()
  corrected(root, @minus(Wide(root).times(Wide(root))).high / (2.0 * root))
}

// Multiplies by 2 to this power.
internal fn Wide.shifted(self, power: Int) -> Wide {
  Wide { high: @high.ldexp(power), low: @low.ldexp(power) }
}

// Adding 0 turns a -0 into a 0, which reads better when it's printed.
internal fn Wide.rounded(self) -> F64 { @high + 0.0 }

internal simd fn subtract_multiple(edit target: [Wide], factor: Wide, source: [Wide]) {
  require target.size == source.size

  if factor.high == 0.0 { return }
  for i, value in source { target[i] = target[i].minus(factor.times(value)) }
}

internal simd fn dot(left: [Wide], right: [Wide]) -> Wide {
  require left.size == right.size

  var total = Wide(0.0)
  for i, value in left { total = total.plus(value.times(right[i])) }
  total
}

internal simd fn largest_size(numbers: [Wide]) -> F64 {
  var largest = 0.0
  for number in numbers { largest = max(largest, number.high.abs()) }
  largest
}
