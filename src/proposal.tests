import ./samples { sample_proposal, scheduled }

test "a steady proposal's cut changes its rate alone" {
  expect sample_proposal().highest_rate() == 1000.0
  expect sample_proposal().cut_to(727) == Proposal { ..sample_proposal(), rate_m3_per_day: 727.0 }
}

test "a schedule's rates are cut in proportion to its highest, wherever that is" {
  sent = scheduled([(245, 400.0), (120, 1600.0), (5, 0.0), (1, 1600.0), (2, 800.0)], 10)
  expect sent.highest_rate() == 1600.0
  expect sent.cut_to(1099)
    == scheduled([(245, 274.75), (120, 1099.0), (5, 0.0), (1, 1099.0), (2, 549.5)], 10)
  expect sent.cut_to(0) == scheduled([(245, 0.0), (120, 0.0), (5, 0.0), (1, 0.0), (2, 0.0)], 10)
}

test "rounding doesn't move the highest rate off its whole number" {
  sent = scheduled([(1, 1000.1)])
  for whole in 0..=1000 { expect sent.cut_to(whole) == scheduled([(1, F64(whole))]) }
}

type UnderTheTop = Int where 0 <= it < 1_000_000_000

test "even the smallest cut raises no rate, and leaves none above the highest" (
  whole: UnderTheTop,
  other: Rate,
) {
  to = F64(whole)
  from = to.nextafter(1e9)
  for rate in [min(other, to), to, from, min(5e-324, to)] {
    expect in_proportion(rate, from, whole) <= min(rate, to)
  }
}
