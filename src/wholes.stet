// Lists of whole numbers of any size, whose dot products are exact and quick.

import big { Integer }

// The product of two digits leaves room in an i128 to add up 2^31 of them.
const digit_bytes = 6
const digit_bits = 8 * digit_bytes

// One digit from each number, with that number's sign. The zeros at both ends are left out, which
// saves most of the work where the numbers are banded, or a few are far larger than the rest.
data Place { start: Size = 0, digits: List<Int> = [] }

// The lowest place comes first.
internal type Wholes { size: Size, places: List<Place> }

internal fn Wholes.new() -> Wholes { Wholes { size: 0, places: [] } }

internal fn Wholes.of(numbers: [Integer]) -> Wholes {
  var wholes = Wholes()
  for number in numbers { wholes.push(number) }
  wholes
}

internal fn Wholes.push(edit self, number: Integer) {
  count = number.magnitude.bit_length().ceil_div(digit_bits)
  @places.grow_to(count, Place {})
  for k, edit place in @places[..count] {
    digit = digit_of(number.magnitude.limbs, k)
    if digit == 0 { continue }
    if place.digits.is_empty() { place.start = @size }
    place.digits.grow_to(@size - place.start, 0)
    place.digits.push(if number.negative { -digit } else { digit })
  }

  @size += 1
}

fn digit_of(limbs: [u64], place: Size) -> Int {
  (limb, offset) = (place * digit_bits / 64, place * digit_bits % 64)
  from_next = if offset == 0 { 0 } else { (limbs.get(limb + 1) else 0) <<% (64 - offset) }
  Int(((limbs[limb] >> offset) | from_next) & ((1 << digit_bits) - 1))
}

// The shorter list counts as ending in zeros.
internal fn Wholes.dot(self, other: Wholes) -> Integer {
  // The last two places are for the carries, and the sign.
  var totals = List.filled(@places.size + other.places.size + 2, i128(0))
  for j, left in @places {
    for k, right in other.places { totals[j + k] += left.dot(right) }
  }

  var bytes = List.filled(totals.size * digit_bytes, u8(0)), carry = i128(0)
  for k, total in totals {
    carry += total
    end = bytes.size - k * digit_bytes
    for n in 0..digit_bytes { bytes[end - 1 - n] = u8.wrap(carry >> (8 * n)) }
    carry >>= digit_bits
  }

  Integer.from_signed_bytes(bytes)
}

fn Place.dot(self, other: Place) -> i128 {
  start = max(@start, other.start)
  end = min(@start + @digits.size, other.start + other.digits.size)
  if start >= end { return 0 }

  var total = i128(0)
  others = other.digits[start - other.start..end - other.start]
  for i, digit in @digits[start - @start..end - @start] { total += i128(digit) * others[i] }
  total
}
