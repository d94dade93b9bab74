type Denominator = Int where it > 0

expect Exponent.fraction(6, 4) == Exponent.fraction(3, 2)
expect Exponent.fraction(-8, 4) == Exponent.whole(-2)
expect Exponent.fraction(0, 7) == Exponent.whole(0)
expect "{Exponent.fraction(-6, 4)} {Exponent.whole(3)}" == "-3/2 3"

test "tenths add up exactly, as floats wouldn't" {
  expect Exponent.fraction(1, 10).plus(Exponent.fraction(2, 10)) == Exponent.fraction(3, 10)
}

test "an exponent can outgrow an Int, and come back" {
  largest = Exponent.whole(Int.max_value())
  beyond = largest.plus(Exponent.whole(1))
  expect "{beyond}" == "9223372036854775808"
  expect beyond.plus(Exponent.whole(-1)) == largest
  expect beyond.negated() == Exponent.whole(Int.min_value())
  expect Exponent.whole(Int.min_value()).negated() == beyond
}

test "adding and subtracting leaves no trace" (a: Int, b: Denominator, c: Int, d: Denominator) {
  start = Exponent.fraction(a, b)
  step = Exponent.fraction(c, d)
  expect start.plus(step).plus(step.negated()) == start
}

test "a fraction times its denominator is its numerator" (n: Int, d: Denominator) {
  expect Exponent.fraction(n, d).times(Exponent.whole(d)) == Exponent.whole(n)
}
