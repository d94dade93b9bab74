import random

// A third are 0, and many of the rest have all their digits full, or all but the highest empty.
fn any_number(edit rng: random.Rng) -> Integer {
  power = Integer.from_int(1).shl(rng.below(300))
  size = match rng.below(6) {
    0 | 1 => Integer.from_int(0)
    2 => power
    3 => power.sub_int(1)
    else => Integer.from_int(3 + rng.below(1000)).pow(rng.below(30))
  }

  size.mul_int(2 * rng.below(2) - 1)
}

test "a dot product is the sum of the numbers' products" {
  var rng = random.new(each(1..=300))
  left = List.filled_by(rng.below(8), _ => any_number(edit rng))
  right = List.filled_by(rng.below(8), _ => any_number(edit rng))
  var expected = Integer.from_int(0)
  for i in 0..min(left.size, right.size) { expected = expected.add(left[i].mul(right[i])) }
  expect Wholes.of(left).dot(Wholes.of(right)) == expected
}

test "a long sum of full digits carries into new places" {
  full = Integer.from_int(1).shl(2 * digit_bits).sub_int(1)
  other = full.mul_int(each(1, -1))
  expect Wholes.of(List.filled(70_000, full)).dot(Wholes.of(List.filled(70_000, other)))
    == full.mul(other).mul_int(70_000)
}
