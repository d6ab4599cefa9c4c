// Amounts as 16-bit floats.
//
// Snapping a threshold to a 16-bit float isn't enough to keep its verdicts: 99.99 is below 100, but
// its nearest 16-bit float is 100, which isn't. So amounts are rounded down, and all that's asked
// of one is its whole part, and whether it's below a threshold. Rounding down changes neither.

import half { F16 }

// A gray level or an angle in degrees.
pub type Amount = F64 where 0.0 <= it <= 255.0

const bits_of_255 = 0x5bf8

// The bits of an F16 that's an Amount.
pub type Half = u16 where it <= bits_of_255

// Every F16 is a whole number of the smallest one, which is 2^-24.
const units_in_one = 16_777_216.0

// This is F16's own conversion, written out so that proofs can follow it.
pub fn value(bits: Half) -> Amount {
  claim never panics

  F64(units(bits)) / units_in_one
}

fn units(bits: Half) -> u32 {
  claim result <= 255 << 24

  (exponent, fraction) = (Int(bits) / 1024, Int(bits) % 1024)
  u32(if exponent == 0 { fraction } else { (1024 + fraction) << (exponent - 1) })
}

const matches_f16: Bool = List
  .filled_by(bits_of_255 + 1, bits => u16(bits))
  .all(bits => value(bits) == F64(F16.from_bits(bits).to_f32()))

claim matches_f16

pub fn is_below(amount: Amount, threshold: Half) -> Bool { amount < value(threshold) }

// Returns the largest 16-bit float that isn't above the amount.
pub fn round_down(amount: Amount) -> Half {
  claim every threshold: Half { (result < threshold) == (amount < value(threshold)) }
  claim every threshold: Half {
    is_below(value(result), threshold) == is_below(amount, threshold)
  }

  claim never panics
  claim terminates

  // The nearest F16 is at most one step from the answer. `abs` is for -0, whose sign bit is set.
  var bits: Half = min(F16.from_f64(amount.abs()).bits(), bits_of_255)
  while bits < bits_of_255 and value(bits + 1) <= amount { bits += 1 }
  while value(bits) > amount { bits -= 1 }

  prove every other: Half { (bits < other) == (value(bits) < value(other)) }

  prove every other: Half {
    if bits < other { amount < value(other) }
  } by {
    if bits < other { values_rise(other, bits + 1) }
  }

  bits
}

// Every whole amount is a 16-bit float, so rounding down first doesn't change the answer.
pub fn whole_part(amount: Amount) -> u8 { u8(units(round_down(amount)) >> 24) }

proof fn values_rise(first: Half, second: Half) {
  claim (first < second) == (value(first) < value(second))

  prove (first < second) == (units(first) < units(second))
}
