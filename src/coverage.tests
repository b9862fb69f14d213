test reach {
  0  => 100
  9  => 187
  10 => 200
  46 => 2_432
  60 => 6_400
}

test "each reach is within half a percent of doubling every 10 dB" {
  power = each(0..=60)
  exact = 100.0 * F64(2).pow(F64(power) / 10.0)
  expect (F64(reach(power)) - exact).abs() < exact * 0.005
}

fn at(x: Int, y: Int, power: Int, channel: Int = 1) -> Signal { Signal { x, y, power, channel } }

test "disks overlap when they're closer than the sum of their reaches" {
  // These reach 100 m and 400 m, and (300, 400) is 500 m away.
  expect not overlap(at(0, 0, 0), at(300, 400, 20))
  expect overlap(at(0, 0, 0), at(300, 399, 20))
  expect overlap(at(0, 0, 0), at(-299, -400, 20))
  expect not overlap(at(-1_000_000, -1_000_000, 60), at(1_000_000, 1_000_000, 60))
}

test "cells on different channels never overlap" {
  expect not overlap(at(0, 0, 60, channel: 1), at(0, 0, 60, channel: 2))
}
