test "amounts round down, worked by hand" {
  expect round_down(0.0) == 0 and round_down(-0.0) == 0 and round_down(1e-9) == 0
  expect round_down(1.0) == 0x3c00
  expect value(round_down(99.99)) == 99.9375
  expect value(round_down(0.1)) == 0.0999755859375
  expect value(round_down(255.0)) == 255.0
}

test "the nearest 16-bit float would cross a threshold that rounding down doesn't" {
  hundred = round_down(100.0)
  expect F16.from_f64(99.99).bits() == hundred
  expect is_below(value(round_down(99.99)), hundred)
}

test "every 16-bit float is kept, and an amount just under it goes to the one before" {
  for bits in 1..=bits_of_255 {
    amount = value(u16(bits))
    expect round_down(amount) == bits
    expect round_down(amount.nextafter(0.0)) == bits - 1
  }
}

test "an amount's whole part is exact on both sides of each whole number" {
  for whole in 1..=255 {
    expect whole_part(F64(whole)) == whole
    expect whole_part(F64(whole).nextafter(0.0)) == whole - 1
  }
}
